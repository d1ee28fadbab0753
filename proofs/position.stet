part of position

// The day that's picked in this month, if any.
pub spec fn Position.picked(self, month: MonthNumber, matching: fn(Month) -> Mask) -> Mask {
  (first, last) = @months_counted_before(Month(month))
  if first < 0 or last > months.last_month { return 0 }
  masks.nth(matching(Month(month)), @skipped - count_in(first, last + 1, matching), @is_from_end)
}

// Counts the matching days in the months from `first` up to `end`, not including `end`.
pub spec fn count_in(first: Int, end: Int, matching: fn(Month) -> Mask) -> Int {
  require 0 <= first, end <= months.last_month + 1
  decreases end - first
  claim result >= 0

  if end <= first {
    0
  } else {
    count_in(first, end - 1, matching) + matching(Month(end - 1)).count_ones()
  }
}

proof fn count_grows(first: Int, middle: Int, end: Int, matching: fn(Month) -> Mask) {
  require 0 <= first <= middle <= end <= months.last_month + 1
  decreases end - middle
  claim count_in(first, end, matching)
    == count_in(first, middle, matching) + count_in(middle, end, matching)

  if middle < end { count_grows(first, middle, end - 1, matching) }
}
