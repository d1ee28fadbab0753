// Proves what a calendar's masks hold where nothing is marked, and that they only have real days.

part of calendar

internal proof fn Calendar.works_on_real_days(self, month: months.MonthNumber) {
  claim @working_days(Month(month)) & ~Month(month).all_days() == 0
  claim @working_days(Month(month)) < 1 << 31

  prove every bit in 28..32 {
    if @is_open(32 * month + bit) { scan.has_date(32 * month + bit) }
  }
}

internal spec fn Calendar.differs_only_in(
  self,
  other: Calendar,
  month: months.MonthNumber,
) -> Bool {
  every number: months.MonthNumber {
    number == month or @working_days(Month(number)) == other.working_days(Month(number))
  }
}
