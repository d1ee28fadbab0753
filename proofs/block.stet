// Proves that one lane of a block holds what a month at a time would.

part of block

// Bit 31 is no day, so it doesn't matter.
spec fn same_days(one: Mask, other: Mask) -> Bool { (one ^ other) & 0x7fff_ffff == 0 }

proof fn are_opposite(one: Mask, other: Mask) {
  require every bit in 0..31 { masks.has(one, bit) != masks.has(other, bit) }
  claim same_days(one, ~other) by bits
}

proof fn month_bit_is(months_of_year: u16, first: MonthNumber, lane: Int) {
  require 0 <= lane < max_size
  claim (month_bits[first % 12 + lane] & u32(months_of_year) != 0)
    == masks.has(months_of_year, (first + lane) % 12)

  at = first % 12 + lane
  prove at % 12 == (first + lane) % 12
}

proof fn is_usual(part: Part, calendar: Calendar, month: MonthNumber) {
  require not calendar.may_close_for_a_month

  working = calendar.working_days(Month(month))

  claim part.rule().days(calendar, month) == part.stencil.usual_days(month, working)

  calendar.works_on_real_days(month)
  unfold part.rule().days(calendar, month)
  part.stencil.matches_on_pattern(Month(month), working)
  prove not part.stencil.stands_in(calendar, month, 1)
  prove if part.stencil.is_in(month) {
    part.stencil.usual_candidates(month, working) == part.stencil.candidates(calendar, month)
  }

  prove part.stencil.placed(0) == 0
}

proof fn lane_is_held(series: Series, calendar: Calendar, month: MonthNumber, uncanceled: Mask) {
  require not calendar.may_close_for_a_month, 0 < month < months.last_month
  require same_days(uncanceled, ~series.canceled_days(month))

  due = series.due_in(calendar, month)
  working = calendar.working_days(Month(month))
  displaced_up = displace.slide_up(
    due.later,
    working,
    displace.leaves_up(
      series.due_in(calendar, month - 1).later,
      calendar.working_days(Month(month - 1)),
    ),
  )
  displaced_down = displace.slide_down(
    due.earlier,
    working,
    displace.leaves_down(
      series.due_in(calendar, month + 1).earlier,
      calendar.working_days(Month(month + 1)),
    ),
  )

  claim (due.all | displaced_up | displaced_down) & working & uncanceled
    == series.held_in(calendar, month)

  series.depends_on_neighbors(calendar, month)
  calendar.works_on_real_days(month)
  regroup(due.all, displaced_up, displaced_down, working, uncanceled, series.canceled_days(month))
}

proof fn regroup(due: Mask, up: Mask, down: Mask, working: Mask, uncanceled: Mask, canceled: Mask) {
  require (up | down) & ~working == 0, working < 1 << 31, same_days(uncanceled, ~canceled)
  claim (due | up | down) & working & uncanceled == (due & working | down | up) & ~canceled by bits
}

proof fn keeps_its_tally(series: Series, calendar: Calendar, month: MonthNumber, kept: Mask) {
  tally = series.tally(calendar, month, series.parts.rules().size)
  due = series.due_in(calendar, month)

  require same_days(kept, tally.kept), series.parts is not :as_entries(_)

  claim tally.all & kept == due.all
    and tally.earlier & kept == due.earlier
    and tally.later & kept == due.later

  series.is_due_by_rule(calendar, month)
  keeps_the_same(tally.all, tally.all, kept, tally.kept)
  keeps_the_same(tally.earlier, tally.all, kept, tally.kept)
  keeps_the_same(tally.later, tally.all, kept, tally.kept)
}

proof fn keeps_the_same(days: Mask, all: Mask, one: Mask, other: Mask) {
  require days & ~all == 0, all < 1 << 31, same_days(one, other)
  claim days & one == days & other by bits
}

proof fn runs_in_its_window(rule: Stencil, month: MonthNumber, days: Mask) {
  require days < 1 << 31
  claim days & Window { first: rule.starts, last: rule.ends }.mask(month)
    == days & rule.running(month)
}
