// Moves single meetings to other dates, and finds those that have been moved to a month.

part of series

// Moves the meetings that are held on one date to another. They're then due there with any
// calendar, and not where their rules put them. A move that's refused changes nothing.
pub fn Series.move(edit self, calendar: Calendar, from: Date, to: Date) -> MoveOutcome {
  claim result
    == if not (old self).meets(calendar, from) {
      :no_meeting
    } else if not calendar.is_available(to) {
      :unavailable
    } else if (old self).is_canceled(to) {
      :canceled
    } else {
      :moved
    }

  claim result is :moved or identical(self, old self)
  claim every at: Int {
    every meeting: Date {
      spec before = (old self).move_of(at, meeting)
      if result is :moved and (old self).holds(at, meeting, calendar, from) {
        @move_of(at, meeting) is some(move)
          and move.to == to
          and (old self).holds_as(at, move.original, calendar, from)
      } else {
        @move_of(at, meeting) == before
      }
    }
  }

  claim @parts.rules() == (old @parts).rules()
  claim @cancels_the_same(old self) and @calls_off_the_same(old self)

  meetings = @held_on(calendar, from)
  proof @lists_what_it_holds(calendar, from, meetings)
  if meetings.is_empty() { return :no_meeting }
  if not calendar.is_available(to) { return :unavailable }
  if @cancels(to) { return :canceled }

  for done, held in meetings {
    invariant are_moved(old @parts, @parts, meetings[..done], to)

    @parts.move(held.at, Move { original: held.due, to })
    @flags.set_for(held.role, has_moves: true)
  }

  proof @moves_what_it_held(old self, calendar, from, meetings, to)
  :moved
}

// Returns every meeting whose latest move was to this date to its rule, as if it had never been
// moved. One that's called off stays off.
pub fn Series.put_back(edit self, date: Date) {
  claim every at: Int {
    every meeting: Date {
      spec before = (old self).move_of(at, meeting)
      @move_of(at, meeting) == if before?.to == date { none } else { before }
    }
  }

  claim @parts.rules() == (old @parts).rules()
  claim @cancels_the_same(old self) and @calls_off_the_same(old self)

  @parts.put_back(date)
}

// Adds the meetings that have been moved to these days of the month, and haven't been dropped.
fn Series.with_moved(
  self,
  by_rule: Due,
  calendar: Calendar,
  month: MonthNumber,
  wanted: Mask,
) -> Due {
  claim if by_rule == @ruled_in(calendar, month) {
    result.agrees(@due_in(calendar, month), wanted)
  } by {
    @has_all_moved(result, calendar, month, wanted)
  }

  uncanceled = wanted & ~@canceled_days(month)
  var due = by_rule
  for at, entry in @parts.entries() {
    invariant every bit in 0..32 {
      @adds_moved(by_rule, due, calendar, 32 * month + bit, wanted, at)
    }

    days = @moved_days(entry, calendar, month, uncanceled)
    due.all |= days
    if entry.role.goes_earlier() { due.earlier |= days }
    if entry.role.goes_later() { due.later |= days }
  }

  due
}

// Returns the wanted days that one rule has a meeting moved to, which hasn't been dropped.
fn Series.moved_days(
  self,
  entry: Entry,
  calendar: Calendar,
  month: MonthNumber,
  wanted: Mask,
) -> Mask {
  claim every bit in 0..32 {
    masks.has(result, bit)
      == (masks.has(wanted, bit) and @brings(entry, calendar, 32 * month + bit))
  }

  moves = entry.moves else return 0
  var days = moves.new_days_in(month) & wanted
  if days == 0 { return 0 }

  for bit in 0..32 {
    invariant every other in 0..32 {
      masks.has(days, other)
        == (masks.has(moves.new_days_in(month) & wanted, other)
          and (other >= bit or @brings(entry, calendar, 32 * month + other)))
    }

    if masks.has(days, bit) and not @has_move_to(entry, calendar, 32 * month + bit) {
      days = masks.with_bit(days, bit, false)
    }
  }

  days
}

fn Series.has_move_to(self, entry: Entry, calendar: Calendar, day: Slot) -> Bool {
  claim result == @brings(entry, calendar, day)

  moves = entry.moves else return false
  meetings = moves.meetings_on(day) else return false
  meetings.any(meeting => @live_move(entry, calendar, meeting) is not none)
}

// Returns the meeting's move, unless it's absent or an exception or a limit drops it.
fn Series.live_move(self, entry: Entry, calendar: Calendar, meeting: Slot) -> Move? {
  claim result == if @is_live(entry, calendar, meeting) { entry.move_of(meeting) } else { none }

  move = try entry.move_of(meeting)
  if entry.is_absent(meeting) { return none }
  if @keeps_moved(calendar, move) { move } else { none }
}

// Says whether the exceptions and limits keep a moved meeting. They look at its original date,
// which a limit counts as a working day.
fn Series.keeps_moved(self, calendar: Calendar, move: Move) -> Bool {
  claim result == @allows_moved(calendar, move)

  for at in 0..@parts.size() {
    // No exception or limit so far drops it.
    invariant every (role, rule) in @parts.rules()[..at] {
      (role is not :exception or not rule.is_due(calendar, move.original))
        and (role is not :limit or rule.would_be_due(calendar, move.original))
    }

    proof @leaves_as_meant(at, calendar, move.original)
    role = @parts.role(at)
    if role is :exception and @parts.is_due(at, calendar, move.original) { return false }
    if role is :limit and not @parts.rule(at).is_due_if_working(calendar, move.original) {
      return false
    }
  }

  true
}
