// Moves meetings off unavailable days, a whole month of them at a time.

import ./calendar { Calendar }
import ./masks { Mask, has }
import ./months { Month }

// Returns where meetings are held if each moves later until it reaches a working day. `due` gives
// the days when they're due in any month.
pub inline fn later(
  calendar: Calendar,
  month: Month,
  working: Mask,
  due: fn(Month) -> Mask,
) -> Mask {
  claim if result != 0 {
    any start in 0..=month.number {
      due(Month(start)) != 0 and calendar.is_closed(start + 1, month.number)
    } or due(month) != 0
  }

  slide_up(due(month), working, arrives_from_before(calendar, month, due))
}

// Does the same for meetings that move earlier.
pub inline fn earlier(
  calendar: Calendar,
  month: Month,
  working: Mask,
  due: fn(Month) -> Mask,
) -> Mask {
  claim if result != 0 {
    any start in month.number..=months.last_month {
      due(Month(start)) != 0 and calendar.is_closed(month.number + 1, start)
    } or due(month) != 0
  }

  slide_down(due(month), working, arrives_from_after(calendar, month, due))
}

// Moves each bit of `due` up to the nearest bit of `working`. If `is_arriving`, one more comes in
// from below.
inline fn slide_up(due: Mask, working: Mask, is_arriving: Bool) -> Mask {
  claim every day in 0..32 {
    has(result, day)
      == (has(working, day)
        and ((is_arriving and is_closed(working, 0, day)) or any start in 0..32 {
          start <= day and has(due, start) and is_closed(working, start, day)
        }))
  } by bits

  // A run of unavailable days is a run of ones. Adding any of its own bits to it sends a single
  // carry out of its top, onto the next working day. A carry that leaves the word is another
  // month's to find.
  carried = ~working +% (due & ~working) +% u32(is_arriving)
  (carried | due) & working
}

// Carries only run upward, so this works on the mirror image.
inline fn slide_down(due: Mask, working: Mask, is_arriving: Bool) -> Mask {
  claim every day in 0..32 {
    has(result, day)
      == (has(working, day)
        and ((is_arriving and is_closed(working, day + 1, 32)) or any start in 0..32 {
          start >= day and has(due, start) and is_closed(working, day + 1, start + 1)
        }))
  } by bits

  if due & ~working == 0 and not is_arriving { return due }
  slide_up(due.reverse_bits(), working.reverse_bits(), is_arriving).reverse_bits()
}

// Says that there's no working day from `first` up to `end`, not including `end`.
spec fn is_closed(working: Mask, first: Int, end: Int) -> Bool {
  every day in 0..32 { not (first <= day < end and has(working, day)) }
}

// Says whether a meeting is due between the last working day before this month and the month's
// start. That only looks past one month if the whole of it is unavailable.
inline fn arrives_from_before(calendar: Calendar, month: Month, due: fn(Month) -> Mask) -> Bool {
  for number in reverse 0..month.number {
    invariant calendar.is_closed(number, month.number)

    other = Month(number)
    working = calendar.working_days(other)
    closing_days = other.all_days() & ~masks.below(working.bit_width())
    if closing_days != 0 and due(other) & closing_days != 0 { return true }
    if working != 0 { break }
  }

  false
}

// Says whether a meeting is due between this month's end and the first working day after it.
inline fn arrives_from_after(calendar: Calendar, month: Month, due: fn(Month) -> Mask) -> Bool {
  for number in month.number + 1..months.last_month + 1 {
    invariant calendar.is_closed(month.number + 1, number)

    other = Month(number)
    working = calendar.working_days(other)
    opening_days = masks.below(working.trailing_zeros())
    if opening_days != 0 and due(other) & opening_days != 0 { return true }
    if working != 0 { break }
  }

  false
}
