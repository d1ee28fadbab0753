// Proves that the table of months and the beats agree with the dates.

part of months

// The table agrees with the calendar of the time module.
pub proof fn lies_in_its_month(date: Date) {
  month = Month(month_of(date))

  claim 31 - month.lacks == time.days_in_month(date.year, date.month)
  claim date.day_number() == month.first_day().day_number() + date.day - 1
  claim (month.phase + date.day - 1) % days_in_beat
    == (date.day_number() + 3).floor_mod(days_in_beat)
  claim (month.phase + date.day - 1) % days_in_beat % 7 == date.weekday() - 1
}

// A weekly beat falls on the weekdays that its first seven bits name.
pub proof fn falls_by_weekday(beat: Beat, date: Date) {
  require is_weekly(beat)

  month = Month(month_of(date))

  claim masks.has(month.on_beat(beat), date.day - 1) == masks.has(beat, Int(weekday_of(date)))

  lies_in_its_month(date)
  has_its_weekday(beat, date)
}

proof fn repeats_each_week(beat: Beat, phase: Phase) {
  require is_weekly(beat)
  claim is_beat(beat) and masks.has(beat, phase) == masks.has(beat, phase % 7) by bits
}

// Each month starts where the one before it ends.
pub proof fn follows_on(number: MonthNumber) {
  require number < last_month

  (month, next) = (Month(number), Month(number + 1))

  claim next.phase == (month.phase + 31 - month.lacks) % days_in_beat

  time.day_number_matches_epoch_day(month.first_day())
  time.day_number_matches_epoch_day(next.first_day())
  prove next.first_day().day_number() == month.first_day().day_number() + 31 - month.lacks
}

pub proof fn Month.wraps_around(self, beat: Beat, bit: Int) {
  require 0 <= bit < 32
  claim masks.has(@on_beat(beat), bit)
    == (masks.has(beat, @phase + bit) or masks.has(beat, @phase + bit - days_in_beat))
}

pub proof fn has_its_weekday(beat: Beat, date: Date) {
  require is_weekly(beat)
  claim is_beat(beat)
  claim masks.has(beat, phase_of(i32(date.day_number()))) == masks.has(beat, Int(weekday_of(date)))

  repeats_each_week(beat, phase_of(i32(date.day_number())))
}

pub proof fn ends_with_its_month(days: Mask, month: YearMonth) {
  require days & ~Month(number_of(month)).all_days() == 0
  claim days >> time.days_in_month(month.year, month.month) == 0
}
