// Picks one of a rule's days in each month, quarter or year.

part proofs/folding, proofs/position

import time
import ./calendar { Calendar }
import ./masks { Mask }
import ./meetmask { Nth, Weekday }
import ./months { Month, MonthNumber }
import ./stencil { Stencil }

// A compiled Nth. A term is the month, quarter or year that the days are counted in.
pub type Position {
  skipped: u16,  // How many days are passed over before the one that's picked.
  is_from_end: Bool,
  term_size: u8 where it == 1 or it == 3 or it == 12,  // In months.
  term_start: u8 where it < 12,                        // January is 0.
}

// Returns none if no term has that many days. `year_start` is the month when a year begins.
pub fn Position.compile(nth: Nth, year_start: time.Month) -> Position? {
  claim (result is not none) == nth.is_possible()
  claim if result is some(position) { position.is_of(nth, year_start) }

  (term_size, most_days) = match nth {
    :in_month(_) => (1, 31)
    :in_quarter(_) => (3, 92)
    :in_year(_) => (12, 366)
  }

  place = nth.place()
  if place == 0 or not (-most_days <= place <= most_days) { return none }
  Position {
    skipped: u16(place.abs() - 1),
    is_from_end: place < 0,
    term_size: u8(term_size),
    term_start: u8(year_start - 1),
  }
}

// Returns a stencil that picks the same days as this does from `base`, if there is one.
pub fn Position.folded_into(self, base: Stencil) -> Stencil? {
  claim if result is some(folded) and base.place == 0 { @is_folded(base, folded) }

  if @skipped >= 31 { return none }
  if @term_size == 1 { return @picking_in_month(base) }

  // A longer term is like the month where its count starts, if the count can't run past that month.
  if base.days_from_start != masks.below(31) or base.months_of_year != stencil.every_month {
    return none
  }

  edge = Int(@term_start) - Int(@is_from_end)
  at_edge = Stencil { ..base, months_of_year: try stencil.every_nth_month(@term_size, edge) }
  if base.scope is :any_day {
    fewest_days = (base.beat & masks.below(months.days_in_beat)).count_ones()
    if @skipped < fewest_days { return @picking_in_month(at_edge) }
  } else if base.beat == months.every_day and @skipped == 0 {
    return @picking_in_month(Stencil { ..at_edge, scope: :working_term })
  }

  none
}

fn Position.picking_in_month(self, base: Stencil) -> Stencil {
  require @skipped < 31
  claim if base.place == 0 { @picks_in_month(base, result) }

  // A second Tuesday is a Tuesday from the 8th to the 14th, which takes no counting.
  is_one_weekday = Weekday.all.any(weekday => base.beat == months.beat_of([weekday]))
  prove if is_one_weekday { is_one_day_a_week(base.beat) }

  if is_one_weekday and base.scope is :any_day and base.days_from_start == masks.below(31) {
    first = 7 * Int(@skipped)
    folded = if @is_from_end {
      Stencil { ..base, days_from_start: 0, days_from_end: masks.span(24 - first, 30 - first) }
    } else {
      Stencil { ..base, days_from_start: masks.span(first, first + 6), days_from_end: 0 }
    }

    prove every month: Month {
      folded.matching_days(month, 0)
        == masks.nth(base.matching_days(month, 0), @skipped, @is_from_end)
    } by {
      is_in_its_week(base, folded, month, @skipped, @is_from_end)
    }

    return folded
  }

  Stencil { ..base, place: if @is_from_end { -1 - i8(@skipped) } else { 1 + i8(@skipped) } }
}

// Returns the day that's picked, if it's in this month. `matching` gives any month's candidates.
pub inline fn Position.pick(self, month: Month, matching: fn(Month) -> Mask) -> Mask {
  claim if month == Month(month.number) { result == @picked(month.number, matching) }

  candidates = matching(month)
  if candidates == 0 { return 0 }

  var skipped = Int(@skipped)
  if @term_size > 1 {
    (first, last) = @months_counted_before(month)

    // A term that begins or ends beyond the limits of a Date can't be counted from that side.
    if first < 0 or last > months.last_month { return 0 }
    for number in first..last + 1 {
      invariant 0 <= skipped and skipped == @skipped - count_in(first, number, matching)

      skipped -= matching(Month(number)).count_ones()
      proof count_grows(first, number + 1, last + 1, matching)
      if skipped < 0 { return 0 }
    }
  }

  proof if skipped >= candidates.count_ones() {
    masks.nth_runs_out(candidates, skipped, @is_from_end)
  }

  if skipped >= candidates.count_ones() { return 0 }
  if @is_from_end {
    masks.nth_highest(candidates, skipped)
  } else {
    masks.nth_lowest(candidates, skipped)
  }
}

// Returns the first and last of the term's months that the count passes on its way to this one.
inline fn Position.months_counted_before(self, month: Month) -> (Int, Int) {
  term_first = month.number - (month.number + 12 - @term_start) % Int(@term_size)
  if @is_from_end {
    (month.number + 1, term_first + @term_size - 1)
  } else {
    (term_first, month.number - 1)
  }
}
