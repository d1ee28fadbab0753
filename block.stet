// Works out a series' masks for a block of months at once, with a month in each lane of a vector.
// It's the same job as Series.meeting_days, for the series and calendars that nearly everyone has.

part proofs/block

import ./calendar { Calendar }
import ./displace
import ./masks { Mask }
import ./months { Month, MonthNumber, Shape, days_in_beat }
import ./parts { Part }
import ./scan { Window }
import ./series { Series }
import ./stencil { Stencil }

// The `n` months from `first` on.
pub type Block<n> { first: MonthNumber, shapes: [Shape; n] }
  where first + n <= months.last_month + 1
  claim every k in 0..n { @shapes[k] == months.shape_of(@first + k) }

// The most months that a block can have.
pub const max_size = 32

pub inline fn Block.new(first: MonthNumber) -> Block<n> {
  require first + n <= months.last_month + 1

  var shapes: [Shape; n] = [0; n]
  for k in 0..n { shapes[k] = months.shape_of(first + k) }
  Block { first, shapes }
}

// Returns the days when the series meets, given its `simple_parts`. The first and last lanes are
// only there to send meetings into their neighbors, and their own answers mean nothing.
pub inline fn Block.meeting_days(
  self,
  series: Series,
  parts: [Part],
  calendar: Calendar,
) -> [Mask; n] {
  proved require not calendar.may_close_for_a_month and series.parts.are(parts)
  claim every k in 1..n - 1 { result[k] == series.held_in(calendar, @first + k) }

  working = @working_days(calendar)
  uncanceled = @uncanceled_days(series)
  prove every k in 0..n { same_days(uncanceled[k], ~series.canceled_days(@first + k)) } by {
    are_opposite(uncanceled[k], series.canceled_days(@first + k))
  }

  (due, earlier, later) = @due(series, parts, calendar, working, uncanceled)
  var all = copy due
  if series.flags.displaces_later {
    (before, working_before) = (rotated(later, n - 1), rotated(working, n - 1))
    all = row<n>(k => {
      is_arriving = displace.leaves_up(before[k], working_before[k])
      all[k] | displace.slide_up(later[k], working[k], is_arriving)
    })
  }

  spec with_later = all
  prove every k in 1..n - 1 {
    all[k]
      == due[k]
        | displace.slide_up(later[k], working[k], displace.leaves_up(later[k - 1], working[k - 1]))
  }

  if series.flags.displaces_earlier {
    (after, working_after) = (rotated(earlier, 1), rotated(working, 1))
    all = row<n>(k => {
      is_arriving = displace.leaves_down(after[k], working_after[k])
      all[k] | displace.slide_down(earlier[k], working[k], is_arriving)
    })
  }

  prove every k in 1..n - 1 {
    all[k]
      == with_later[k] | displace.slide_down(
        earlier[k],
        working[k],
        displace.leaves_down(earlier[k + 1], working[k + 1]),
      )
  }

  prove every k in 1..n - 1 {
    all[k] & working[k] & uncanceled[k] == series.held_in(calendar, @first + k)
  } by {
    lane_is_held(series, calendar, @first + k, uncanceled[k])
  }

  row<n>(k => all[k] & working[k] & uncanceled[k])
}

// Returns the days when meetings are due, and those of them that would be displaced earlier and
// later.
inline fn Block.due(
  self,
  series: Series,
  parts: [Part],
  calendar: Calendar,
  working: [Mask; n],
  uncanceled: [Mask; n],
) -> ([Mask; n], [Mask; n], [Mask; n]) {
  proved require not calendar.may_close_for_a_month and series.parts.are(parts)
  proved require every k in 0..n { working[k] == calendar.working_days(Month(@first + k)) }
  proved require every k in 0..n { same_days(uncanceled[k], ~series.canceled_days(@first + k)) }
  claim every k in 0..n {
    spec due = series.due_in(calendar, @first + k)
    result.0[k] == due.all and result.1[k] == due.earlier and result.2[k] == due.later
  }

  var all: [Mask; n] = [0; n], earlier: [Mask; n] = [0; n], later: [Mask; n] = [0; n]
  var kept = copy uncanceled
  for at, part in parts {
    invariant every k in 0..n { all[k] == series.tally(calendar, @first + k, at).all }
    invariant every k in 0..n { earlier[k] == series.tally(calendar, @first + k, at).earlier }
    invariant every k in 0..n { later[k] == series.tally(calendar, @first + k, at).later }
    invariant every k in 0..n {
      same_days(kept[k], series.tally(calendar, @first + k, at).kept)
    }

    days = @due_days(part, working)
    prove series.parts.rules()[at].0 == part.role
    prove every k in 0..n { days[k] == series.parts.days(at, calendar, @first + k) } by {
      is_usual(part, calendar, @first + k)
      series.parts.keeps_its_days(at, calendar, @first + k)
    }

    if part.role is :exception {
      kept = row<n>(k => kept[k] & ~days[k])
    } else if part.role is :limit {
      kept = row<n>(k => kept[k] & days[k])
    } else {
      all = row<n>(k => all[k] | days[k])
      if part.role is :displacing_earlier { earlier = row<n>(k => earlier[k] | days[k]) }
      if part.role is :displacing_later { later = row<n>(k => later[k] | days[k]) }
    }
  }

  prove every k in 0..n {
    spec due = series.due_in(calendar, @first + k)
    all[k] & kept[k] == due.all
      and earlier[k] & kept[k] == due.earlier
      and later[k] & kept[k] == due.later
  } by {
    keeps_its_tally(series, calendar, @first + k, kept[k])
  }

  (
    row<n>(k => all[k] & kept[k]),
    row<n>(k => earlier[k] & kept[k]),
    row<n>(k => later[k] & kept[k]),
  )
}

inline fn Block.working_days(self, calendar: Calendar) -> [Mask; n] {
  claim every k in 0..n { result[k] == calendar.working_days(Month(@first + k)) }

  stored = calendar.working.by_month[..]
  at = @first - calendar.working.first_month
  if 0 <= at <= stored.size - n { return row<n>(k => stored[at + k]) }

  var days = row<n>(k => @on_beat(calendar.work_week, k) & @all_days(k))
  if -n < at < stored.size {
    days[max(-at, 0)..min(stored.size - at, n)].copy_from(
      stored[max(at, 0)..min(at + n, stored.size)]
    )
  }

  days
}

inline fn Block.uncanceled_days(self, series: Series) -> [Mask; n] {
  claim every k in 0..n {
    every bit in 0..31 {
      masks.has(result[k], bit) != series.canceled.has(32 * (@first + k) + bit)
    }
  }

  var days = [u32.max_value(); n]
  if series.canceled_months.rotate_right(@first % 32) <<% (max_size - n) == 0 { return days }
  :few(slots) = series.canceled else return row<n>(k => ~series.canceled.mask(@first + k))

  for at, slot in slots {
    invariant every k in 0..n {
      every bit in 0..31 {
        masks.has(days[k], bit) == every done in 0..at { slots[done] != 32 * (@first + k) + bit }
      }
    }

    days = row<n>(k => days[k] & all_but(slot, @first_slot(k)))
  }

  days
}

// Returns the days of the month that starts at `first_slot`, less the slot if it's one of them.
inline fn all_but(slot: u32, first_slot: i32) -> Mask {
  require first_slot >= 0
  claim every bit in 0..31 { masks.has(result, bit) == (slot != first_slot + bit) }

  // A slot in another month comes out as bit 31, which is no day.
  ~(u32(1) << Int(min(slot -% u32(first_slot), 31)))
}

inline fn Block.due_days(self, part: Part, working: [Mask; n]) -> [Mask; n] {
  claim every k in 0..n { result[k] == part.stencil.usual_days(@first + k, working[k]) }

  rule = part.stencil
  var days = row<n>(k => {
    @on_beat(rule.beat, k) & (rule.days_from_start | rule.days_from_end >> @lacks(k)) & @all_days(k)
  })

  spec on_pattern = days
  prove every k in 0..n { days[k] == rule.on_pattern(Month(@first + k)) }

  if part.is_plain { return days }

  if rule.months_of_year != stencil.every_month {
    january = @first % 12
    days =
      row<n>(k => if month_bits[january + k] & u32(rule.months_of_year) != 0 { days[k] } else { 0 })
  }

  prove every k in 0..n {
    days[k] == if rule.is_in(@first + k) { on_pattern[k] } else { 0 }
  } by {
    month_bit_is(rule.months_of_year, @first, k)
  }

  if rule.scope is not :any_day { days = row<n>(k => days[k] & working[k]) }
  prove every k in 0..n { days[k] == rule.usual_candidates(@first + k, working[k]) }

  if rule.place > 0 {
    days = nth_lowest(days, rule.place - 1)
  } else if rule.place < 0 {
    days = nth_highest(days, -1 - rule.place)
  }

  prove every k in 0..n {
    days[k] == rule.placed(rule.usual_candidates(@first + k, working[k]))
  }

  prove every k in 0..n { days[k] < 1 << 31 } by {
    masks.is_no_larger(days[k], rule.usual_candidates(@first + k, working[k]))
  }

  prove every k in 0..n {
    days[k] & Window { first: rule.starts, last: rule.ends }.mask(@first + k)
      == days[k] & rule.running(@first + k)
  } by {
    runs_in_its_window(rule, @first + k, days[k])
  }

  if rule.starts <= 32 * @first and rule.ends >= 32 * (@first + n) {
    prove every k in 0..n { days[k] == days[k] & rule.running(@first + k) }
    return days
  }

  @within(days, Window { first: rule.starts, last: rule.ends })
}

// Does what masks.nth_lowest does, in each lane.
inline fn nth_lowest<n>(lanes: [Mask; n], skipped: Size) -> [Mask; n] {
  claim every k in 0..n { result[k] == masks.nth(lanes[k], skipped, false) }

  var rest = copy lanes
  for _done in 0..skipped {
    invariant every k in 0..n {
      masks.nth(rest[k], skipped - _done, false) == masks.nth(lanes[k], skipped, false)
    }

    prove every k in 0..n {
      masks.nth(rest[k] & (rest[k] -% 1), skipped - _done - 1, false)
        == masks.nth(rest[k], skipped - _done, false)
    } by {
      masks.nth_lowest_step(rest[k], skipped - _done)
    }

    rest = row<n>(k => rest[k] & (rest[k] -% 1))
  }

  row<n>(k => rest[k] & (0 -% rest[k]))
}

// Does what masks.nth_highest does, in each lane.
inline fn nth_highest<n>(lanes: [Mask; n], skipped: Size) -> [Mask; n] {
  claim every k in 0..n { result[k] == masks.nth(lanes[k], skipped, true) }

  var rest = copy lanes
  for _done in 0..skipped {
    invariant every k in 0..n {
      masks.nth(rest[k], skipped - _done, true) == masks.nth(lanes[k], skipped, true)
    }

    rest = row<n>(k => rest[k] & below_highest(rest[k]))
  }

  row<n>(k => rest[k] & ~below_highest(rest[k]))
}

// Keeps the days that are in the window.
pub inline fn Block.within(self, days: [Mask; n], window: Window) -> [Mask; n] {
  claim every k in 0..n { result[k] == days[k] & window.mask(@first + k) }

  row<n>(k => {
    before = (i32(window.first) - @first_slot(k)).clamp(0, 31)
    after = (@first_slot(k) + 30 - i32(window.last)).clamp(0, 31)
    days[k] & (u32.max_value() <<% Int(before)) & (u32(0x7fff_ffff) >> Int(after))
  })
}

inline fn Block.first_slot(self, lane: Int) -> i32 {
  require 0 <= lane < n

  i32(32 * @first) + i32(32 * lane)
}

inline fn Block.lacks(self, lane: Int) -> Int {
  require 0 <= lane < n

  Int(@shapes[lane] / 32)
}

inline fn Block.all_days(self, lane: Int) -> Mask {
  require 0 <= lane < n

  u32(0x7fff_ffff) >> @lacks(lane)
}

inline fn Block.on_beat(self, beat: months.Beat, lane: Int) -> Mask {
  require 0 <= lane < n

  phase = u32(@shapes[lane]) % 32
  (beat >> Int(phase)) | (beat <<% Int(days_in_beat - phase))
}

// Returns all the bits below the highest one that's set. Not every vector unit can count zeros.
inline fn below_highest(mask: Mask) -> Mask {
  claim mask & result == mask ^ masks.only_highest(mask) by bits
  claim mask & ~result == masks.only_highest(mask) by bits

  var bits = mask >> 1
  for step in 0..5 { bits |= bits >> (1 << step) }
  bits
}

// Each month's bit in a MonthsOfYear, from January on, for a block that starts in any month.
const month_bits = row<44>(k => u32(1) << (k % 12))

pub inline fn row<n>(lane: pure fn(Int) -> u32) -> [u32; n] {
  claim every k in 0..n { result[k] == lane(k) }

  var lanes: [u32; n] = [0; n]
  for k in 0..n { lanes[k] = lane(k) }
  lanes
}

// Gives each lane the value of the one that's `distance` after it.
inline fn rotated<n>(lanes: [u32; n], distance: Size) -> [u32; n] {
  claim if distance == 1 {
    every k in 0..n - 1 { result[k] == lanes[k + 1] }
  }

  claim if distance == n - 1 {
    every k in 1..n { result[k] == lanes[k - 1] }
  }

  row<n>(k => lanes[(k + distance) % n])
}
