// Proves what a calendar's masks hold where nothing is marked, and that they only have real days.

part of calendar

internal proof fn Calendar.works_on_real_days(self, month: months.MonthNumber) {
  claim @working_days(Month(month)) & ~Month(month).all_days() == 0
  claim @working_days(Month(month)) < 1 << 31

  working = @working_days(Month(month))
  prove every bit in 28..32 {
    if masks.has(working, bit) { bit < months.size_of(month) }
  } by {
    prove @is_open(32 * month + bit) == masks.has(working, bit)
    prove (32 * month + bit) / 32 == month and (32 * month + bit) % 32 == bit
  }

  has_only_real_days(working, Month(month))
}

// This is about bits alone. Proving it apart keeps the search short, which an importer needs.
proof fn has_only_real_days(days: Mask, month: Month) {
  require every bit in 28..32 {
    if masks.has(days, bit) { bit < 31 - month.lacks }
  }

  claim days & ~month.all_days() == 0 and days < 1 << 31 by bits
}

internal spec fn Calendar.differs_only_in(
  self,
  other: Calendar,
  month: months.MonthNumber,
) -> Bool {
  every number: months.MonthNumber {
    number == month or @working_days(Month(number)) == other.working_days(Month(number))
  }
}
