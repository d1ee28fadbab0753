// Describes the day that a position picks, for the proofs.

part of position

// The day that's picked in this month, if any.
pub spec fn Position.picked(self, month: MonthNumber, matching: fn(Month) -> Mask) -> Mask {
  (first, last) = @months_counted_before(Month(month))
  if first < 0 or last > months.last_month { return 0 }
  masks.nth(matching(Month(month)), @skipped - count_in(first, last + 1, matching), @is_from_end)
}

// Counts the matching days in the months from `first` up to `end`, not including `end`.
pub spec fn count_in(first: Int, end: Int, matching: fn(Month) -> Mask) -> Int {
  require 0 <= first, end <= months.last_month + 1
  decreases end - first
  claim result >= 0

  if end <= first {
    0
  } else {
    count_in(first, end - 1, matching) + matching(Month(end - 1)).count_ones()
  }
}

proof fn count_grows(first: Int, middle: Int, end: Int, matching: fn(Month) -> Mask) {
  require 0 <= first <= middle <= end <= months.last_month + 1
  decreases end - middle
  claim count_in(first, end, matching)
    == count_in(first, middle, matching) + count_in(middle, end, matching)

  if middle < end { count_grows(first, middle, end - 1, matching) }
}

// A whole number of years later, the same candidates give the same day.
pub proof fn Position.repeats(self, month: MonthNumber, gap: Int, matching: fn(Month) -> Mask) {
  require gap % 12 == 0,
    11 <= month <= months.last_month - 11,
    11 <= month + gap <= months.last_month - 11
  require every near in month - 11..month + 12 {
    matching(Month(near)) == matching(Month(near + gap))
  }

  claim @picked(month, matching) == @picked(month + gap, matching)

  (first, last) = @months_counted_before(Month(month))
  prove (month + gap + 12 - @term_start) % Int(@term_size)
    == (month + 12 - @term_start) % Int(@term_size)

  count_repeats(first, last + 1, gap, matching)
}

proof fn count_repeats(first: Int, end: Int, gap: Int, matching: fn(Month) -> Mask) {
  require 0 <= first,
    end <= months.last_month + 1,
    0 <= first + gap,
    end + gap <= months.last_month + 1
  require every month in first..end { matching(Month(month)) == matching(Month(month + gap)) }
  decreases end - first
  claim count_in(first, end, matching) == count_in(first + gap, end + gap, matching)

  if first < end { count_repeats(first, end - 1, gap, matching) }
}

// The same candidates give the same day, however they're worked out.
pub proof fn Position.picks_alike(
  self,
  month: MonthNumber,
  one: fn(Month) -> Mask,
  other: fn(Month) -> Mask,
) {
  require every near: MonthNumber { one(Month(near)) == other(Month(near)) }
  claim @picked(month, one) == @picked(month, other)

  (first, last) = @months_counted_before(Month(month))
  if first >= 0 and last <= months.last_month { counts_alike(first, last + 1, one, other) }
}

proof fn counts_alike(first: Int, end: Int, one: fn(Month) -> Mask, other: fn(Month) -> Mask) {
  require 0 <= first, end <= months.last_month + 1
  require every near: MonthNumber { one(Month(near)) == other(Month(near)) }
  decreases end - first
  claim count_in(first, end, one) == count_in(first, end, other)

  if first < end { counts_alike(first, end - 1, one, other) }
}

pub spec fn Position.is_of(self, nth: Nth, year_starts_in: Int) -> Bool {
  nth.place() == (if @is_from_end { -1 - @skipped } else { 1 + @skipped })
    and @term_size == nth.months()
    and @term_start == year_starts_in - 1
}

// A day is picked if it matches, and just the right number of others lie between it and the edge.
pub proof fn Position.picks_by_count(
  self,
  nth: Nth,
  year_starts_in: Int,
  month: MonthNumber,
  bit: Int,
  matching: fn(Month) -> Mask,
) {
  require @is_of(nth, year_starts_in), 0 <= bit < 32

  first = month - (month % 12 + 1 - year_starts_in).floor_mod(nth.months())
  end = first + nth.months()
  days = matching(Month(month))

  claim masks.has(@picked(month, matching), bit)
    == (masks.has(days, bit)
      and if nth.place() > 0 {
        first >= 0
          and count_in(first, month, matching)
              + (days & masks.ahead_of(bit, false)).count_ones()
              + 1
            == nth.place()
      } else {
        end <= months.last_month + 1
          and count_in(month + 1, end, matching)
              + (days & masks.ahead_of(bit, true)).count_ones()
              + 1
            == -nth.place()
      })

  prove first == month - (month + 12 - @term_start) % Int(@term_size)
  prove @months_counted_before(Month(month))
    == if @is_from_end { (month + 1, end - 1) } else { (first, month - 1) }
  if @is_from_end and end <= months.last_month + 1 {
    masks.nth_counts(days, @skipped - count_in(month + 1, end, matching), true, bit)
  }

  if not @is_from_end and first >= 0 {
    masks.nth_counts(days, @skipped - count_in(first, month, matching), false, bit)
  }
}
