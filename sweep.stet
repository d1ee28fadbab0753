// Finds the first or last day in a window when one or more schedules all meet.

import ./block { Block }
import ./masks { Mask }
import ./months { MonthNumber }
import ./scan { Slot, Window }
import ./schedule { Schedule, all_meet }
import ./steady

const lanes = block.max_size

// A block answers for all but its first and last months.
const stride = lanes - 2

pub type Direction = forward | backward

// Says that this is the first day when all the schedules meet that a search of the window comes to,
// or that there's none.
pub spec fn is_nearest(
  found: Slot?,
  schedules: [Schedule],
  window: Window,
  direction: Direction,
) -> Bool {
  match found {
    some(day) => window.has(day) and all_meet(schedules, day) and every slot: Slot {
      if window.has(slot) and all_meet(schedules, slot) {
        if direction is :forward { day <= slot } else { day >= slot }
      }
    }
    none => has_none(schedules, window)
  }
}

spec fn has_none(schedules: [Schedule], window: Window) -> Bool {
  every slot: Slot { not (window.has(slot) and all_meet(schedules, slot)) }
}

// Says that whenever the schedules all meet in the window, that's in the rest of it.
spec fn is_left_in(schedules: [Schedule], window: Window, rest: Window) -> Bool {
  window.first <= rest.first and rest.last <= window.last and every slot: Slot {
    if window.has(slot) and all_meet(schedules, slot) { rest.has(slot) }
  }
}

// Returns the day that a search in this direction comes to first.
pub inline fn nearest(schedules: [Schedule], window: Window, direction: Direction) -> Slot? {
  claim is_nearest(result, schedules, window, direction)

  if window.last < window.first { return none }
  if window.last / 32 - window.first / 32 < stride {
    return nearest_in_block(schedules, window, direction)
  }

  nearest_in_long(schedules, window, direction)
}

fn nearest_in_long(schedules: [Schedule], window: Window, direction: Direction) -> Slot? {
  claim is_nearest(result, schedules, window, direction)

  var narrowed = window
  for schedule in schedules {
    invariant is_left_in(schedules, window, narrowed)

    narrowed = schedule.narrow(narrowed)
  }

  if narrowed.last < narrowed.first { return none }

  // Most searches end in their first block, and needn't find out what they could skip.
  var (start, rest) = split(narrowed, stride, direction)
  if nearest_in_block(schedules, start, direction) is some(slot) { return slot }

  size =
    steady.months_of_every_kind(schedules) else return nearest_by_block(schedules, rest, direction)
  while rest.first <= rest.last {
    invariant is_left_in(schedules, window, rest)
    decreases rest.last - rest.first

    (sample, beyond) = split(rest, size, direction)
    if nearest_by_block(schedules, sample, direction) is some(slot) { return slot }
    rest = without_repeats(schedules, sample, beyond, direction)
  }

  none
}

// Cuts from `beyond` the months that only repeat those of `sample`, where nothing was found.
fn without_repeats(
  schedules: [Schedule],
  sample: Window,
  beyond: Window,
  direction: Direction,
) -> Window {
  spec size = sample.last / 32 - sample.first / 32 + 1

  proved require has_none(schedules, sample)
  proved require beyond.last < beyond.first
    or (steady.is_enough(schedules, size)
      and if direction is :forward {
        sample.last < beyond.first
      } else {
        beyond.last < sample.first
      })

  claim is_left_in(schedules, beyond, result)

  if beyond.last < beyond.first or sample.last < sample.first { return beyond }

  same = steady.around(schedules, sample.first / 32)
  if same.first > sample.first / 32 or same.last < sample.last / 32 { return beyond }

  prove every slot: Slot {
    if same.first + steady.margin <= slot / 32 <= same.last - steady.margin {
      not all_meet(schedules, slot)
    }
  } by {
    if all_meet(schedules, slot) { same.repeats(schedules, sample.first / 32, size, slot) }
  }

  match direction {
    :forward => Window { ..beyond, first: max(beyond.first, 32 * (same.last - steady.margin)) }
    :backward => Window { ..beyond, last: min(beyond.last, 32 * (same.first + steady.margin) + 31) }
  }
}

fn nearest_by_block(schedules: [Schedule], window: Window, direction: Direction) -> Slot? {
  claim is_nearest(result, schedules, window, direction)

  var rest = window
  while rest.first <= rest.last {
    invariant is_left_in(schedules, window, rest)
    decreases rest.last - rest.first

    (piece, beyond) = split(rest, stride, direction)
    if nearest_in_block(schedules, piece, direction) is some(slot) { return slot }
    rest = beyond
  }

  none
}

// Returns the first `size` months that a search in this direction comes to, and then the others.
inline fn split(window: Window, size: Int, direction: Direction) -> (Window, Window) {
  match direction {
    :forward => {
      cut = min(window.first / 32 * 32 + 32 * size, window.last + 1)
      (Window { first: window.first, last: cut - 1 }, Window { first: cut, last: window.last })
    }
    :backward => {
      cut = max(window.last / 32 * 32 + 32 - 32 * size, window.first)
      (Window { first: cut, last: window.last }, Window { first: window.first, last: cut - 1 })
    }
  }
}

simd fn nearest_in_block(schedules: [Schedule], window: Window, direction: Direction) -> Slot? {
  proved require window.last / 32 - window.first / 32 < stride
  claim is_nearest(result, schedules, window, direction)

  first = window.first / 32 - 1
  if not (0 <= first <= months.last_month + 1 - lanes) {
    return nearest_by_month(schedules, window, direction)
  }

  run = Block<lanes>.new(first)
  var shared = run.within([u32.max_value(); lanes], window)
  for at, schedule in schedules {
    invariant every k in 0..lanes {
      every bit in 0..32 {
        masks.has(shared[k], bit)
          == (window.has(32 * (first + k) + bit)
            and all_meet(schedules[..at], 32 * (first + k) + bit))
      }
    }

    parts = schedule.series.simple_parts(schedule.calendar)
      else return nearest_by_month(schedules, window, direction)
    days = run.meeting_days(schedule.series, parts, schedule.calendar)
    shared = block.row<lanes>(k => shared[k] & days[k])
  }

  prove every slot: Slot {
    if window.has(slot) and all_meet(schedules, slot) {
      masks.has(shared[slot / 32 - first], slot % 32)
    }
  }

  busy = busy_lanes(shared)
  if busy == 0 { return none }
  lane = direction.first_bit(busy)
  32 * (first + lane) + direction.first_bit(shared[lane])
}

inline fn busy_lanes(days: [Mask; lanes]) -> u32 {
  claim every k in 0..lanes { masks.has(result, k) == (days[k] != 0) }

  var busy: u32 = 0
  for k in 0..lanes {
    busy |= if days[k] != 0 { u32(1) << k } else { 0 }
  }

  busy
}

inline fn Direction.first_bit(self, mask: Mask) -> Int {
  proved require mask != 0
  claim masks.has(mask, result)
  claim every bit in 0..32 {
    if masks.has(mask, bit) {
      if self is :forward { result <= bit } else { result >= bit }
    }
  }

  // A bit at the far end doesn't change the answer, and saves a guard.
  if self is :forward { masks.lowest(mask | 1 << 31) } else { masks.highest(mask | 1) }
}

fn nearest_by_month(schedules: [Schedule], window: Window, direction: Direction) -> Slot? {
  claim is_nearest(result, schedules, window, direction)

  match direction {
    :forward => window.first_set(month => shared_days(schedules, month))
    :backward => window.last_set(month => shared_days(schedules, month))
  }
}

fn shared_days(schedules: [Schedule], month: MonthNumber) -> Mask {
  claim every bit in 0..31 {
    masks.has(result, bit) == all_meet(schedules, 32 * month + bit)
  }

  var days = u32.max_value()
  for at, schedule in schedules {
    invariant every bit in 0..31 {
      masks.has(days, bit) == all_meet(schedules[..at], 32 * month + bit)
    }

    days &= schedule.meeting_days(month)
    if days == 0 { break }
  }

  days
}
