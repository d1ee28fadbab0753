# meetmask
meetmask is a Stet package for calendar apps whose users juggle repeating meetings, as an executive assistant does. You give it rules such as "second Tuesdays" or "the last working day of each quarter", and say which days are unavailable. It answers when the next meeting is, when the last one was, which days of a month have one, and when two series first clash. A single meeting can be called off or moved.

**A `Series`, a `Calendar` and a `Rule` can't be saved.** To survive a restart, an app has to [keep what it built them from](#surviving-a-restart).

## A first program
Make a project and add the package to it, where DIR is this folder.

```sh
stet new planner tool empty
cd planner
stet add DIR scope/meetmask
```

Put this in src/main.stet, and run it with `stet run src/main.stet`.

```stet
import scope/meetmask { Calendar, Pattern, Rule, Schedule, Series }
import time { Date }

fn main() {
  var calendar = Calendar()  // Monday to Friday are working days.
  calendar.mark_unavailable(Date { year: 2027, month: 1, day: 12 })

  // The board meets on second Tuesdays, or else on the next working day.
  var board = Series(), staff = Series()
  board.add(Rule.compile(Pattern { weekdays: [:tuesday], nth: :in_month(2) }), :later)
  staff.add(Rule.compile(Pattern { weekdays: [:wednesday] }), :skip)

  today = Date { year: 2027, month: 1, day: 7 }
  schedule = Schedule(board, calendar)
  match schedule.next(today) {
    :found(date) => Console.print("The board meets on {date}")
    :nothing_as_far_as(date) => Console.print("No meeting up to {date}")
  }

  if schedule.first_clash(Schedule(staff, calendar), today) is :found(date) {
    Console.print("It clashes with the staff meeting on {date}")
  }
}
```

The second Tuesday is unavailable, so it prints:

```text
The board meets on 2027-01-13
It clashes with the staff meeting on 2027-01-13
```

Your first `stet release` takes a minute or so longer, while it proves the package's claims again. demo/main.stet is a longer program, which prints a quarter's calendar and its clashes.

## Four words
- A meeting is *due* on the day that its rule names, unless you've moved it. The board's is due on January 12.
- It's *held* on the day when it takes place, which is January 13. A series meets on the days when one of its meetings is held.
- It's *displaced* if it's due on an unavailable day, and so is held on the nearest working day in its rule's direction. That changes whenever the calendar does. A rule can skip such a meeting instead.
- It's *moved* only if you give it a new date with `move`. From then on it's due on that date, with any calendar. Its *original date* is the day when it was due just before its first move.

## Rules
A `Pattern` starts as every day, and each field narrows it. `Rule.compile` fails with a `PatternError` if a number is out of range, a list is empty or the rule ends before it starts.

| Rule | Pattern |
|-|-|
| Second Tuesdays | `weekdays: [:tuesday], nth: :in_month(2)` |
| Alternate Fridays | `weekdays: [:friday], interval: :weeks(2, first_friday)` |
| The last working Thursday | `weekdays: [:thursday], working_days_only: true, nth: :in_month(-1)` |
| The last working day of each quarter | `working_days_only: true, nth: :in_quarter(-1)` |
| The first Monday of a year that starts in April | `weekdays: [:monday], nth: :in_year(1), year_starts_in: 4` |
| The 15th and the last day, in June and December | `days: [15, -1], months: [6, 12]` |
| Every tenth day, for a while | `interval: :days(10, start), starts: start, ends: end` |

An interval runs both ways from its date, so give `starts` too if nothing comes before it. With `:weeks`, each week begins on that date's weekday, so give a Monday for "Monday and Friday of every other week". A month that lacks the day, such as a 31st or a fifth Friday, has no meeting. Dates run from the year 0 to 9999, and have no time of day.

## Calls
| Call | What it does |
|-|-|
| `Calendar(work_week)` | Makes a calendar. The work week is Monday to Friday unless it's given, and other days are unavailable. `Calendar([])` is a [rota](#rotas). |
| `calendar.mark_unavailable(date)`, `mark_available(date)` | Overrides the work week for one day. |
| `calendar.is_available(date)`, `mask(month)` | Reads the working days. A *mask* has a bit for each day of a month, and bit 0 is the 1st. |
| `rule.mask(calendar, month)` | Returns the days that a rule names. |
| `series.add(rule, shift)` | Adds a rule's meetings. One that's due on an unavailable day is displaced `:earlier` or `:later`, or with `:skip` isn't held. |
| `series.except(rule)`, `limit_to(rule)` | Drops the meetings that are due on the rule's days, or those that aren't. |
| `series.cancel(date)`, `restore(date)` | Drops any meeting that's due on that date or is displaced onto it, or undoes that. |
| `series.call_off(calendar, date)`, `reinstate(date)` | [Drops the meetings](#dropping-a-meeting) that are held on that date, or undoes that. |
| `series.move(calendar, from, to)`, `put_back(to)` | [Moves the meetings](#moving-a-meeting) that are held on one date to another, or undoes that. |
| `series.clear_past(calendar, date)` | [Drops past meetings](#clearing-out-the-past) for good, and frees their memory. |
| `Schedule(series, calendar)` | Borrows the two, to answer the questions below. |
| `schedule.mask(month)`, `meets_on(date)` | Reads the days when the series meets. |
| `schedule.meetings_on(date)` | [Lists the meetings](#listing-a-days-meetings) that are held on a date. |
| `schedule.next(date)`, `previous(date)` | Finds the nearest meeting after or before a date. |
| `schedule.on_or_after(date)`, `on_or_before(date)` | Does the same, but includes the date. |
| `schedule.first_clash(other, date)` | Finds the first day, from that date on, when both meet. Each has its own calendar, and times of day are left to your app. |

A search returns `:found(date)` or `:nothing_as_far_as(date)`. It goes to the end of the dates, unless you pass a `limit` date, which it includes. If the limit lies behind the start, the search covers no days and still reports that limit. So don't carry on from a reported date that's behind where you started, or you may see a meeting twice.

### Where meetings are held
- Meetings of one series that are held on one day merge, and none is displaced further to find a free day. So three weeks away turn four weekly meetings into one.
- An exception or a limit ignores where a meeting is displaced to. So "the 1st, except in December" keeps a January meeting that's displaced to December 31.
- A displaced meeting may be held outside its rule's start and end.

### Rotas
A *rota* is a calendar with no work week, whose working days you mark as they become known. It *covers* the whole months from the first to the last in which a date has ever been marked available, and marking a date unavailable never changes that.
- A meeting that's due in a month that isn't covered isn't held or displaced until that month is covered.
- Any other is displaced however far it has to go. So if you fill in January and March, February counts as closed, and its meetings are displaced into those months.
- **On a partly filled rota, the last working day of a quarter or a year is the last one filled in so far.** With only January 2027 filled in, the quarter's meeting is due on January 29. Calling that day off calls off the whole quarter's meeting, and it stays off once February and March are filled in.

### Dropping a meeting
**Use `call_off` when the meeting isn't to happen.** Give it the date when the meeting is held, on that calendar. From then on it isn't held on any date, with any calendar, so you can go on to mark the day unavailable.
- It calls off all the meetings that have merged on the date, and answers true. If the series doesn't meet then, it answers false and changes nothing.
- A meeting belongs to one rule, and is known by the date that the rule names. If the rule has `nth`, it's known instead by the month, quarter or year that it's counted in, whichever date that comes to.
- Nothing else is dropped. Another meeting may still be displaced onto the date, and a rule that's added afterward keeps all of its meetings.
- `reinstate` takes the date that you gave `call_off`, and brings back every meeting that was called off by it.

**Use `cancel` to keep a date free** of the series. It remembers the date, and not a meeting. If the calendar then changes so that the meeting is neither due on that date nor displaced onto it, the meeting is held again. `reinstate` doesn't undo `cancel`, and `restore` doesn't undo `call_off`.

### Moving a meeting
This finds a clash, and settles it by holding one of the two meetings a day early.

```stet
import scope/meetmask { Calendar, Pattern, Rule, Schedule, Series }
import time { Date }

fn main() {
  calendar = Calendar()
  var close = Series(), review = Series()
  close.add(Rule.compile(Pattern { working_days_only: true, nth: :in_month(-1) }), :earlier)
  review.add(Rule.compile(Pattern { weekdays: [:friday], nth: :in_month(-1) }), :earlier)

  today = Date { year: 2027, month: 1, day: 7 }
  :found(clash) =
    Schedule(close, calendar).first_clash(Schedule(review, calendar), today) else return
  day_before = clash.plus_days(-1) else return
  match close.move(calendar, clash, day_before) {
    :moved => {}
    :no_meeting => Console.print("There's no meeting on {clash}")
    :unavailable | :canceled => Console.print("{day_before} isn't free")
  }

  for meeting in Schedule(close, calendar).meetings_on(day_before) {
    if meeting.moved_to is some(date) {
      Console.print("Moved from {meeting.due} to {date}")  // 2027-01-29 to 2027-01-28
    }
  }

  if Schedule(close, calendar).first_clash(Schedule(review, calendar), today) is :found(next) {
    Console.print("The first clash is now on {next}")  // 2027-02-26
  }
}
```

`move` takes every meeting that's held on the first date, on that calendar. It answers `:moved`, or else changes nothing and gives the first of these that applies: `:no_meeting` on the first date, or a new date that's `:unavailable` or `:canceled`.
- A meeting may be moved any distance, even outside its rule's start and end, and merges with any that's there. Moving it to the date that it's on counts as a move.
- If the new date becomes unavailable, the meeting is displaced from there or skipped, by the shift that you gave `add`. So choose that with care even for a rule that names only working days.
- Canceling its original date, or marking that unavailable, doesn't drop it.
- Exceptions and limits, old or new, look only at its original date, which a limit always counts as a working day. They go by the calendar that you ask about, so if one counts working days, marking some other date can drop the meeting.
- If it's called off and reinstated, it's still moved.

`put_back` takes the date of a meeting's latest move, and not a day that it's been displaced to. Every such meeting goes back to its rule as if it had never been moved, but one that's called off stays off.

### Clearing out the past
An app that only looks ahead can call `series.clear_past(calendar, today)`, to get back the memory and the speed that old meetings cost once they've been called off or moved. **It can't be undone,** even by `reinstate` or `put_back`, so keep a copy of the series if you'll need its history.

The *past* is everything up to and including the last working day before the date, on that calendar. If there's no such day, nothing changes.
- The meetings that are due in the past are gone, with any calendar. Those that are due later are kept, even if they're displaced into the past, and any that's called off can still be reinstated.
- So a meeting that was moved into the past is gone, even if its original date is still to come. One that was moved out of the past is kept, until you put it back there.
- Exceptions, limits, canceled dates and the rules' numbers stay as they are. A rule that's added afterward has all of its meetings, past ones too.
- If a rule has `nth` and `working_days_only`, changing the calendar can take an unmoved meeting into the past or out of it. Clear "the first working day" with January 5, 2027, and then mark January 1 and 4 unavailable, and January's meeting is back, on the 5th. Clear "the last working day" with January 29 and then mark that day, and January's meeting is gone.

### Listing a day's meetings
`meetings_on` gives a `Meeting` for each one that's held on the date, so merged meetings are listed one by one. They're in the order of `due`, and then of `rule`.

| Field | What it is |
|-|-|
| `rule` | Which rule it belongs to, counting from 1 in the order added. Exceptions and limits aren't counted. |
| `due` | The date when it's due, or its original date if it's moved. |
| `moved_to` | The date that it was last moved to, or none. |

## Surviving a restart
A series, a calendar and a rule can't be written as JSON, bytes or anything else, and no call lists what's been canceled, called off or moved.
- For a rule, keep its `Pattern`. Patterns, shifts, weekdays and dates are plain data, which your own `Json` or `Bytes` type can hold.
- For calendars and series, keep each work week, and one log of every call that changed either, with its arguments. Make those calls again in the same order, since `call_off`, `move` and `clear_past` go by the series and the calendar as they were at the time.
- Keep the calls that were later undone, too. For one, a date that was ever marked available still counts toward what a rota covers. Clearing out the past doesn't shorten the log.

## From another language
A library of your own can import the package, and be released for Python, Rust or Go. Its `export fn`s can take and return any of the plain data, which is `Pattern`, `Weekday`, `Interval`, `Nth`, `PatternError`, `Shift`, `Search`, `Meeting`, `MoveOutcome` and `Mask`. test/hosts/ has such a library and its Python caller. To hand out a series, a calendar or a rule, keep it in a private field of your own type.

## Speed
Most series are quick. On one x86-64 core, a month's mask or the next meeting takes 10 to 50 ns, a first clash takes 50 to 100 ns, and finding nothing in 8,000 years takes a few microseconds. Such a series takes 64 bytes if it has one rule. bench/main.stet times single calls, and bench/firm.stet a firm of 2,000 people.

Any of these makes masks and searches about three to five times slower, and a first clash about ten times:

| What slows a series | What cures it |
|-|-|
| It has had a meeting called off or moved, even if that was undone. Each also takes 100 to 250 bytes. | Call `clear_past` once their dates are past. If the rule counts working days, their month, quarter or year may have to be past too. `cancel` doesn't slow a series in this way. |
| Its calendar is a rota, or has ever had a whole month unavailable. | Use a new calendar with a work week, once you no longer need that month. |
| It has an interval that doesn't repeat in four weeks or in a year, such as every third week. | Nothing does. |
| It counts in a quarter or a year, other than for the first or last working day, or for one of the first or last four Mondays (or another weekday) with no `working_days_only`. | Nothing does. |

With such an interval, finding nothing in 8,000 years takes 3 to 15 ms. A long search can also take milliseconds if marked, canceled, called-off or moved dates lie thousands of years apart. The cure for both is to pass a `limit`.

Masks and searches also take longer with more rules, exceptions and limits, even those that have ended. Clearing keeps them, so build a new series to be rid of them.

## What's proved
These hold for every pattern, series, calendar and date, and they're proved of the code that callers run.

**Calendars and rules**
- A new calendar's working days are its work week. Marking a date takes effect, and leaves the other dates as they were.
- A calendar with a work week covers every month, and a rota covers just the months given [above](#rotas).
- Every valid pattern compiles, and no other does. A rule's mask has the days that its pattern names, and no others.
- A meeting is known by the date that its rule names. With `nth`, it's known instead by its month, quarter or year, and the rule never has two there.

**Where meetings are held**
- A meeting that's due on a working day is held there, and one that's due in a month that isn't covered isn't held. Any other is skipped, or is displaced to the nearest working day in its rule's direction, however far off that is. So none is ever held on an unavailable day.
- The only others that aren't held are those that are called off or cleared out, that an exception or a limit rules out, or that are due on or displaced onto a canceled date.
- Adding a rule, an exception or a limit, or canceling or restoring a date, does that and nothing else.
- `mask` and `meets_on` give just the days when the series meets. A day's list has just the meetings that are held then, once each and in order, with their rules' numbers and their dates.

**Searches**
- Each search finds a day in its range when the series meets, and misses no nearer one. From one meeting to another, `previous` undoes `next`.
- The first clash is a day in the range when both series meet, and there's no earlier one. It's the same whichever of the two is asked.
- A search that finds nothing reports its limit, and there's nothing up to there.
- No call panics, and a search always ends and never allocates.

**Calling off and moving**
- `call_off` and `move` answer as described above, and change nothing if they refuse.
- The meetings that are called off are held on no day, with any calendar. `reinstate` brings back just those that were called off by its date, and no other call does.
- The meetings that are moved are held on the new date, with that calendar, and keep their original dates. With any calendar, each is held on one day at most, which is its new date or the day that it's displaced to from there.
- `put_back` undoes just the moves whose latest date is the one given. A meeting that's moved and put back is held as if it had never been moved, and no other call but `clear_past` changes a move.
- Calling off, moving and putting back leave every other meeting held just where it would have been, with any calendar. That includes each one that's due in a month that a rota doesn't cover. Neither they nor `reinstate` change the rules or the canceled dates.
- A limit keeps a moved meeting just if it would name the original date once that's marked available. Marking that date unavailable doesn't drop a moved meeting that's held on some other day.

**Clearing**
- On any calendar that has it due in the past, a meeting is no longer held, and no run of `reinstate` and `put_back` brings it back. One that's due later is held just where it would have been, and keeps its move and the date that reinstates it.
- On the calendar that was given, each day from the date on has just the meetings that it had.
- The rules lose their days in the past and no others, and keep their numbers and their shifts. Exceptions, limits and canceled dates are unchanged.
- With no working day before the date, nothing changes. Nor does any rule, canceled date or record of a meeting if you clear again, with that calendar and the same or an earlier date.

The proofs are only as right as the definitions that they use. naming.stet says which patterns are valid and which days they name, and meaning.stet says when a series meets. They rely on `max_count` in values.stet, `count_adding` in parts.stet, `covers` in calendar.stet, and Stet's `time` module. proved.stet has the laws that span several calls, and proofs/ has lemmas, which a reader can skip. The proofs also use two facts about months and years that are checked for every date when the package is built. None relies on a check at run time.

## What's only tested
- Tests check that those definitions say what this page does. They compare the package with worked examples, and with a plain version that steps through the days and shares no code with it (tests/plain.tests), on random rules, calendars and runs of changes. test/all_dates.stet runs it through all 10,000 years.
- It's only tested which `PatternError` a bad pattern gets, and that the defaults are a week of Monday to Friday and a search to the end of the dates.
- It's only tested that most series take the quick path, that a long search skips centuries, that a rota's first and last months are as quick as the others, and that clearing gives back the memory and the speed. The times above are measured by hand.
- test/hosts.sh checks that the plain data can cross to Python, Rust and Go. It builds a wrapper for all three, and calls it from Python.
- slow/importers.sh checks that this page's programs run as shown, and that a program which imports the package can be released, even under `must not panic`. It takes about ten minutes, so run it by hand after changing the code or the proofs.
