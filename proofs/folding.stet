// Proves that a stencil with a position folded into it picks the days that the position would.

part of position

// Says that `folded` has the one day of each month that this picks from the days of `base`.
spec fn Position.picks_in_month(self, base: Stencil, folded: Stencil) -> Bool {
  folded == Stencil {
    ..base,
    days_from_start: folded.days_from_start,
    days_from_end: folded.days_from_end,
    place: folded.place,
  }
    and (base.scope is :any_day or (folded.place < 0) == @is_from_end)
    and every month: Month {
      every working: Mask {
        folded.placed(folded.matching_days(month, working))
          == masks.nth(base.matching_days(month, working), @skipped, @is_from_end)
      }
    }
}

pub spec fn Position.is_folded(self, base: Stencil, folded: Stencil) -> Bool {
  if @term_size == 1 { return @picks_in_month(base, folded) }

  at_edge = Stencil { ..base, months_of_year: folded.months_of_year }
  base.days_from_start == masks.below(31)
    and base.months_of_year == stencil.every_month
    and @has_the_edges(folded.months_of_year)
    and if base.scope is :any_day {
      @skipped < (base.beat & masks.below(months.days_in_beat)).count_ones()
        and @picks_in_month(at_edge, folded)
    } else {
      base.beat == months.every_day
        and @skipped == 0
        and @picks_in_month(Stencil { ..at_edge, scope: :working_term }, folded)
    }
}

// Says that these are the months where a term's count starts.
spec fn Position.has_the_edges(self, months_of_year: stencil.MonthsOfYear) -> Bool {
  edge = Int(@term_start) - Int(@is_from_end)
  every bit in 0..12 {
    masks.has(months_of_year, bit) == (bit % Int(@term_size) == edge.floor_mod(@term_size))
  }
}

spec fn is_one_day_a_week(beat: months.Beat) -> Bool {
  beat != 0 and beat.trailing_zeros() < 7 and beat == u32(0x1020_4081) <<% beat.trailing_zeros()
}

proof fn is_in_its_week(
  base: Stencil,
  folded: Stencil,
  month: Month,
  skipped: Int,
  is_from_end: Bool,
) {
  require 0 <= skipped < 31,
    is_one_day_a_week(base.beat),
    base.scope is :any_day,
    base.days_from_start == masks.below(31)
  require folded
    == if is_from_end {
      Stencil {
        ..base,
        days_from_start: 0,
        days_from_end: masks.span(24 - 7 * skipped, 30 - 7 * skipped),
      }
    } else {
      Stencil {
        ..base,
        days_from_start: masks.span(7 * skipped, 7 * skipped + 6),
        days_from_end: 0,
      }
    }

  claim folded.matching_days(month, 0)
    == masks.nth(base.matching_days(month, 0), skipped, is_from_end)

  beat = month.on_beat(base.beat)
  prove base.matching_days(month, 0) == beat & month.all_days()
  prove folded.matching_days(month, 0)
    == beat & month.all_days() & week(month.lacks, skipped, is_from_end)
  week_is_nth(beat, month.lacks, skipped, is_from_end)
}

proof fn week_is_nth(beat: months.Beat, lacks: Int, skipped: Int, is_from_end: Bool) {
  require is_one_day_a_week(beat), 0 <= lacks <= 3, 0 <= skipped < 31

  days = beat & (u32(0x7fff_ffff) >> lacks)
  in_week = days & week(lacks, skipped, is_from_end)

  claim in_week == masks.nth(days, skipped, is_from_end)

  prove every bit in 0..32 {
    masks.has(in_week, bit) == masks.has(masks.nth(days, skipped, is_from_end), bit)
  } by {
    masks.nth_counts(days, skipped, is_from_end, bit)
    counts_weeks(beat.trailing_zeros(), lacks, is_from_end, bit)
  }

  masks.have_the_same_bits(in_week, masks.nth(days, skipped, is_from_end))
}

spec fn week(lacks: Int, skipped: Int, is_from_end: Bool) -> Mask {
  require 0 <= lacks <= 3, 0 <= skipped < 31

  if is_from_end {
    masks.span(24 - 7 * skipped, 30 - 7 * skipped) >> lacks
  } else {
    masks.span(7 * skipped, 7 * skipped + 6)
  }
}

spec fn weeks_ahead(lacks: Int, is_from_end: Bool, bit: Int) -> Int {
  if is_from_end { (30 - lacks - bit) / 7 } else { bit / 7 }
}

proof fn counts_weeks(first: Int, lacks: Int, is_from_end: Bool, bit: Int) {
  require 0 <= first < 7, 0 <= lacks <= 3, 0 <= bit < 32

  days = (u32(0x1020_4081) <<% first) & (u32(0x7fff_ffff) >> lacks)

  claim if masks.has(days, bit) {
    bit < 31 - lacks
      and (days & masks.ahead_of(bit, is_from_end)).count_ones()
        == weeks_ahead(lacks, is_from_end, bit)
  }
}

pub proof fn Position.folds_exactly(
  self,
  base: Stencil,
  folded: Stencil,
  calendar: Calendar,
  month: MonthNumber,
  matching: fn(Month) -> Mask,
) {
  require base.is_unplaced(), @is_folded(base, folded)
  require every other: MonthNumber { matching(Month(other)) == base.matched(calendar, other) }
  claim folded.days(calendar, month) == @picked(month, matching) & base.running(month)

  unfold folded.days(calendar, month)
  prove folded.running(month) == base.running(month)
  in_month = masks.nth(base.candidates(calendar, month), @skipped, @is_from_end)
  prove folded.placed(folded.candidates(calendar, month)) == in_month by {
    @places_alike(base, folded, Month(month), calendar.working_days(Month(month)))
  }

  is_picked_here = folded.is_in(month) or folded.stands_in(calendar, month, 1)
  prove @picked(month, matching) == if is_picked_here { in_month } else { 0 } by {
    if @term_size == 1 {
      prove not folded.stands_in(calendar, month, 1)
      prove masks.nth(0, @skipped, @is_from_end) == 0
      prove @months_counted_before(Month(month))
        == if @is_from_end { (month + 1, month) } else { (month, month - 1) }
    } else if base.scope is :any_day {
      prove not folded.stands_in(calendar, month, 1)
      @picks_at_the_edge(base, folded, calendar, month, matching)
    } else {
      @picks_the_first_working_day(base, folded, calendar, month, matching)
    }
  }
}

// Within one month, the folded stencil picks the day that the position would.
proof fn Position.places_alike(self, base: Stencil, folded: Stencil, month: Month, working: Mask) {
  require @is_folded(base, folded)
  claim folded.placed(folded.matching_days(month, working))
    == masks.nth(base.matching_days(month, working), @skipped, @is_from_end)

  at_edge = Stencil { ..base, months_of_year: folded.months_of_year }
  if @term_size > 1 and base.scope is :any_day {
    prove @picks_in_month(at_edge, folded)
    prove at_edge.matching_days(month, working) == base.matching_days(month, working)
  } else if @term_size > 1 {
    in_term = Stencil { ..at_edge, scope: :working_term }
    prove @picks_in_month(in_term, folded)
  }
}

proof fn Position.picks_at_the_edge(
  self,
  base: Stencil,
  folded: Stencil,
  calendar: Calendar,
  month: MonthNumber,
  matching: fn(Month) -> Mask,
) {
  require base.is_unplaced(), base.scope is :any_day, base.days_from_start == masks.below(31)
  require @term_size > 1, @has_the_edges(folded.months_of_year)
  require @skipped < (base.beat & masks.below(months.days_in_beat)).count_ones()
  require every other: MonthNumber { matching(Month(other)) == base.candidates(calendar, other) }
  claim @picked(month, matching)
    == if folded.is_in(month) {
      masks.nth(matching(Month(month)), @skipped, @is_from_end)
    } else {
      0
    }

  (first, last) = @months_counted_before(Month(month))
  @finds_the_edge(folded, month, 0)
  if folded.is_in(month) {
    prove 0 <= first and last <= months.last_month and count_in(first, last + 1, matching) == 0
  } else if 0 <= first and last <= months.last_month {
    edge = if @is_from_end { last } else { first }
    has_four_weeks(base, Month(edge), calendar.working_days(Month(edge)))
    count_has(first, edge, last + 1, matching)
    prove count_in(first, last + 1, matching) > @skipped
  }
}

proof fn Position.picks_the_first_working_day(
  self,
  base: Stencil,
  folded: Stencil,
  calendar: Calendar,
  month: MonthNumber,
  matching: fn(Month) -> Mask,
) {
  require base.beat == months.every_day,
    base.scope is not :any_day,
    base.days_from_start == masks.below(31)
  require @term_size > 1, @has_the_edges(folded.months_of_year), @skipped == 0
  require folded.scope is :working_term, (folded.place < 0) == @is_from_end
  require every other: MonthNumber { matching(Month(other)) == base.candidates(calendar, other) }
  claim @picked(month, matching)
    == if folded.is_in(month) or folded.stands_in(calendar, month, 1) {
      masks.nth(matching(Month(month)), 0, @is_from_end)
    } else {
      0
    }

  prove every other: MonthNumber {
    matching(Month(other)) == calendar.working_days(Month(other))
  } by {
    calendar.works_on_real_days(other)
    has_working_days(base, Month(other), calendar.working_days(Month(other)))
  }

  (first, last) = @months_counted_before(Month(month))
  @finds_the_edge(folded, month, 0)
  if folded.is_in(month) {
    prove 0 <= first and last <= months.last_month and count_in(first, last + 1, matching) == 0
  } else {
    @is_closed_to_the_edge(folded, calendar, month, 1, matching)
    prove folded.stands_in(calendar, month, 1)
      == (0 <= first and last <= months.last_month and count_in(first, last + 1, matching) == 0)
  }
}

// The number of months that a count passes on its way to this one.
spec fn Position.distance_to_edge(self, month: MonthNumber) -> Int {
  (first, last) = @months_counted_before(Month(month))
  last + 1 - first
}

proof fn Position.finds_the_edge(self, folded: Stencil, month: MonthNumber, distance: Int) {
  other = if @is_from_end { month + distance } else { month - distance }

  require @term_size > 1,
    @has_the_edges(folded.months_of_year),
    0 <= distance <= @distance_to_edge(month)
  require 0 <= other <= months.last_month

  claim folded.is_in(other) == (distance == @distance_to_edge(month))

  edge = Int(@term_start) - Int(@is_from_end)
  prove folded.is_in(other) == masks.has(folded.months_of_year, other % 12)
  prove (other % 12 % Int(@term_size) == edge.floor_mod(@term_size))
    == (distance == @distance_to_edge(month))
}

proof fn Position.is_closed_to_the_edge(
  self,
  folded: Stencil,
  calendar: Calendar,
  month: MonthNumber,
  distance: Int,
  matching: fn(Month) -> Mask,
) {
  first = @months_counted_before(Month(month)).0
  last = @months_counted_before(Month(month)).1
  other = if @is_from_end { month + distance } else { month - distance }

  require @term_size > 1,
    @has_the_edges(folded.months_of_year),
    1 <= distance <= @distance_to_edge(month)
  require folded.scope is :working_term, (folded.place < 0) == @is_from_end
  require every each: MonthNumber { matching(Month(each)) == calendar.working_days(Month(each)) }
  decreases 12 - distance

  claim folded.stands_in(calendar, month, distance)
    == (0 <= first
      and last <= months.last_month
      and if @is_from_end {
        count_in(other, last + 1, matching) == 0
      } else {
        count_in(first, other + 1, matching) == 0
      })

  prove @distance_to_edge(month) < 12
  if 0 <= other <= months.last_month {
    @finds_the_edge(folded, month, distance)
    prove count_in(other, other + 1, matching) == calendar.working_days(Month(other)).count_ones()
    masks.counts_none(calendar.working_days(Month(other)))
    if distance < @distance_to_edge(month) {
      @is_closed_to_the_edge(folded, calendar, month, distance + 1, matching)
    }

    if @is_from_end and last <= months.last_month {
      count_grows(other, other + 1, last + 1, matching)
    }
  }
}

proof fn count_has(first: Int, month: Int, end: Int, matching: fn(Month) -> Mask) {
  require 0 <= first <= month < end <= months.last_month + 1
  claim count_in(first, end, matching) >= matching(Month(month)).count_ones()

  count_grows(first, month + 1, end, matching)
}

proof fn has_working_days(base: Stencil, month: Month, working: Mask) {
  require base.beat == months.every_day,
    base.days_from_start == masks.below(31),
    base.scope is not :any_day
  require working & ~month.all_days() == 0
  claim base.matching_days(month, working) == working
}

// Any month has each day of a beat at least once.
proof fn has_four_weeks(base: Stencil, month: Month, working: Mask) {
  require base.is_unplaced(), base.days_from_start == masks.below(31), base.scope is :any_day
  claim base.matching_days(month, working).count_ones()
    >= (base.beat & masks.below(28)).count_ones()

  beat = month.on_beat(base.beat)
  turns(base.beat, month.phase)
  prove base.matching_days(month, working) == beat & month.all_days()
  has_more(beat, month.lacks)
}

proof fn turns(beat: months.Beat, phase: months.Phase) {
  require months.is_beat(beat)
  claim (((beat >> phase) | (beat <<% (28 - phase))) & 0xfff_ffff).count_ones()
    == (beat & 0xfff_ffff).count_ones()
}

proof fn has_more(days: Mask, lacks: Int) {
  require 0 <= lacks <= 3
  claim (days & (u32(0x7fff_ffff) >> lacks)).count_ones()
    >= (days & 0xfff_ffff).count_ones() by bits
}
