// Proves how a pattern's matching days are counted.

part of meetmask

// Of two matching days in a term, one is counted after the other, so they don't have the same
// place.
internal proof fn Pattern.has_one_nth(self, nth: Nth, calendar: Calendar, early: Date, late: Date) {
  require slot_of(early) < slot_of(late), @matches(calendar, early), @matches(calendar, late)
  require @first_month_of_term(nth, early) == @first_month_of_term(nth, late)
  claim not (@is_nth(nth, calendar, early) and @is_nth(nth, calendar, late))

  start = 32 * @first_month_of_term(nth, early)
  end = start + 32 * nth.months()
  (from, to) = (slot_of(early), slot_of(late))
  @counts_a_match(calendar, early)
  @counts_a_match(calendar, late)

  // From the term's start, the later day's count is the earlier one's and at least one more.
  if start >= 0 {
    @adds_up(calendar, start, from + 1, to)
    @adds_up(calendar, start, to, to + 1)
  }

  if end <= scan.last_slot + 1 {
    @adds_up(calendar, from, from + 1, end)
    @adds_up(calendar, from + 1, to, end)
  }
}

proof fn Pattern.counts_a_match(self, calendar: Calendar, day: Date) {
  require @matches(calendar, day)
  claim @count(calendar, slot_of(day), slot_of(day) + 1) == 1
}

internal proof fn Pattern.adds_up(self, calendar: Calendar, start: Int, middle: Int, end: Int) {
  require 0 <= start <= middle <= end <= scan.last_slot + 1
  decreases end - middle
  claim @count(calendar, start, end)
    == @count(calendar, start, middle) + @count(calendar, middle, end)

  if middle < end { @adds_up(calendar, start, middle, end - 1) }
}
