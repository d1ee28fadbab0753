// Moves single meetings to other dates, and finds those that have been moved to a month.

part of series

// What came of moving a date's meetings. `:unavailable` and `:canceled` are about the new date.
pub type MoveOutcome = moved | no_meeting | unavailable | canceled

// Moves the meetings that are held on one date to another. They're then due there with any
// calendar, and not where their rules put them. A move that's refused changes nothing.
pub fn Series.move(edit self, calendar: Calendar, from: Date, to: Date) -> MoveOutcome {
  meetings = @held_on(calendar, from)
  if meetings.is_empty() { return :no_meeting }
  if not calendar.is_available(to) { return :unavailable }
  if @cancels(to) { return :canceled }

  for held in meetings {
    was_working = calendar.is_available(held.due)
    @move_one(held.at, Move { original: held.due, was_working, to })
  }

  :moved
}

// Returns every meeting whose latest move was to this date to its rule, as if it had never been
// moved. One that's called off stays off.
pub fn Series.put_back(edit self, date: Date) { @parts.put_back(date) }

fn Series.move_one(edit self, at: Size, move: Move) {
  if at >= @parts.size() { return }

  shift = shift_chosen(@parts.role(at))
  if shift is :earlier { @moves_earlier = true }
  if shift is :later { @moves_later = true }
  @has_moves = true
  @parts.move(at, move)
}

// Returns the shift that was given to `add`, which is the one that a moved meeting follows.
fn shift_chosen(role: Role) -> Shift {
  match role {
    :moving_earlier | :working_or_earlier => :earlier
    :moving_later | :working_or_later => :later
    :skipping | :exception | :limit => :skip
  }
}

// Adds the meetings that have been moved to these days of the month, and haven't been dropped.
fn Series.with_moved(
  self,
  by_rule: Due,
  calendar: Calendar,
  month: MonthNumber,
  wanted: Mask,
) -> Due {
  uncanceled = wanted & ~@canceled_days(month)
  var due = by_rule
  for entry in @parts.entries() {
    days = @moved_days(entry, calendar, month, uncanceled)
    due.all |= days
    if shift_chosen(entry.role) is :earlier { due.earlier |= days }
    if shift_chosen(entry.role) is :later { due.later |= days }
  }

  due
}

// Returns the wanted days that one rule has a meeting moved to, which hasn't been dropped.
fn Series.moved_days(
  self,
  entry: Entry,
  calendar: Calendar,
  month: MonthNumber,
  wanted: Mask,
) -> Mask {
  moves = entry.moves else return 0
  var days = moves.new_days_in(month) & wanted
  if days == 0 { return 0 }

  for bit in 0..32 {
    if masks.has(days, bit) and not @has_move_to(entry, calendar, 32 * month + bit) {
      days = masks.with_bit(days, bit, false)
    }
  }

  days
}

fn Series.has_move_to(self, entry: Entry, calendar: Calendar, day: Slot) -> Bool {
  moves = entry.moves else return false
  meetings = moves.meetings_on(day) else return false
  meetings.any(meeting => @live_move(entry, calendar, meeting) is not none)
}

// Returns the meeting's move, unless it's called off or an exception or a limit drops it.
fn Series.live_move(self, entry: Entry, calendar: Calendar, meeting: Slot) -> Move? {
  move = try entry.move_of(meeting)
  if entry.is_called_off(meeting) { return none }
  if @keeps(calendar, move.original, move.was_working) { move } else { none }
}

// Says whether the exceptions and limits keep a meeting whose rule has it due on this day. If
// `was_working`, a limit doesn't drop it just because the day is now unavailable.
fn Series.keeps(self, calendar: Calendar, day: Date, was_working: Bool) -> Bool {
  for at in 0..@parts.size() {
    role = @parts.role(at)
    if role is :exception and @parts.is_due(at, calendar, day) { return false }
    if role is :limit and not @parts.is_due(at, calendar, day) {
      if not (was_working and @parts.rule(at).is_due_if_working(calendar, day)) { return false }
    }
  }

  true
}
