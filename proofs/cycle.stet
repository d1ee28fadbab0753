// Proves that a compiled cycle has its interval's days.

part of cycle

pub spec fn Cycle.has(self, day: Date) -> Bool {
  match self {
    :unbroken => true
    :of_days(teeth) => teeth.has(day.day_number())
    :of_months(period, anchor) => (months.month_of(day) - anchor).floor_mod(period) == 0
  }
}

spec fn Teeth.has(self, day_number: Int) -> Bool {
  (@tooth_end - day_number).floor_mod(@period) < width_of(@comb)
}

spec fn is_set(comb: u64, bit: Int) -> Bool { 0 <= bit < 64 and (comb >> bit) & 1 == 1 }

// Only a tooth that's a week wide reaches down to bit 0.
spec fn width_of(comb: u64) -> Int {
  if is_set(comb, 0) { 7 } else { 1 }
}

// Says that the comb has each tooth that's less than `end` from its first one, and nothing else.
spec fn has_teeth(comb: u64, period: Int, width: Int, end: Int) -> Bool {
  period >= 1 and every bit in 0..31 + first_tooth_end {
    is_set(comb, bit) == is_in_tooth(bit - first_tooth_end, period, width, end)
  }
}

spec fn is_in_tooth(day: Int, period: Int, width: Int, end: Int) -> Bool {
  require period >= 1

  days_left = (-day).floor_mod(period)
  days_left < width and 0 <= day + days_left < end
}

proof fn adds_a_tooth(comb: u64, period: Int, width: Int, offset: Int) {
  require width == 1 or width == 7, width <= period, 0 <= offset < 31 + first_tooth_end
  require offset % period == 0, has_teeth(comb, period, width, offset)

  tooth = u64(masks.below(width)) << (first_tooth_end + 1 - width)

  claim has_teeth(comb | u64(tooth << offset), period, width, offset + period)
  claim (offset + period) % period == 0
}

proof fn is_complete(comb: u64, period: Int, width: Int, end: Int) {
  require width == 1 or width == 7,
    width <= period,
    end >= 31 + first_tooth_end,
    has_teeth(comb, period, width, end)
  claim has_teeth(comb, period, width, 31 + first_tooth_end) and width_of(comb) == width
}

// With a tooth's end slid to the day `end`, the comb has the days that are in a tooth.
proof fn Teeth.slides(self, end: Int, day: Int) {
  require 0 <= end < min(Int(@period), 31 + first_tooth_end), 0 <= day < 31
  claim masks.has(u32.wrap((@comb <<% end) >> first_tooth_end), day)
    == ((end - day).floor_mod(@period) < width_of(@comb))
}

proof fn has_its_days(cycle: Cycle, interval: Interval, day: Date) {
  require interval.is_possible()
  require match interval {
    :days(count, anchor) => cycle is :of_days(teeth)
      and teeth.period == count
      and width_of(teeth.comb) == 1
      and teeth.tooth_end == anchor.day_number()
    :weeks(count, anchor) => cycle is :of_days(teeth)
      and teeth.period == 7 * count
      and width_of(teeth.comb) == 7
      and teeth.tooth_end == anchor.day_number() + 6
    :months(count, anchor) =>
      cycle is :of_months(period, month) and period == count and month == months.number_of(anchor)
  }

  claim cycle.has(day) == interval.has(day)

  if interval is :weeks(count, anchor) {
    is_in_nth_week(day.day_number() - anchor.day_number(), count)
  }
}

proof fn divides_either_way(distance: Int, count: Int) {
  require count >= 1
  claim ((-distance).floor_mod(count) == 0) == (distance.floor_mod(count) == 0)
  claim (distance % count == 0) == (distance.floor_mod(count) == 0)
}

proof fn is_in_nth_week(distance: Int, count: Int) {
  require count >= 1
  claim ((6 - distance).floor_mod(7 * count) < 7) == (distance.floor_div(7).floor_mod(count) == 0)
}

pub proof fn Cycle.masks_its_days(self, day: Date) {
  month = Month(months.month_of(day))

  claim masks.has(@mask(month), day.day - 1) == @has(day)

  months.lies_in_its_month(day)
  prove masks.has(month.all_days(), day.day - 1)
  if self is :of_months(period, anchor) { divides_either_way(month.number - anchor, period) }
  if self is :of_days(teeth) {
    distance = teeth.tooth_end - month.first_day().day_number()
    end = distance.floor_mod(teeth.period)
    prove (end - (day.day - 1)).floor_mod(teeth.period)
      == (distance - (day.day - 1)).floor_mod(teeth.period)
    if end < 31 + first_tooth_end { teeth.slides(end, day.day - 1) }
  }
}
