# meetmask
A Stet package for repeating meetings. It compiles a rule such as "the last working Thursday" into seven words, and builds a 31-bit mask of its days for any month. Rules combine, take exceptions and shift off unavailable days, a single meeting can be called off or moved, and what's over can be cleared out. The next meeting, the previous one and the first clash between two series are found by scanning those masks, up to 30 months at once.

**A `Series`, a `Calendar` and a `Rule` can't be saved,** as JSON, bytes or anything else, and no call lists what's been canceled, called off or moved. To survive a restart, an app has to keep what it built them from:
- For a rule, keep its `Pattern`. Patterns, shifts, weekdays and dates are plain data, which your own `Json` or `Bytes` type can hold.
- For calendars and series, keep each work week, and one log of every call that changed either, with its arguments. Make those calls again in the same order, since `call_off`, `move` and `clear_past` go by the series and the calendar as they were at the time.
- Keep the calls that were later undone, too. For one, a date that was ever marked available still counts toward what a [rota](#rotas) covers. Clearing out the past doesn't shorten the log.

Add the package with `stet add DIR scope/meetmask`, where DIR is this folder. Your first `stet release` takes up to a minute longer, while it proves the package's claims again.

```stet
import scope/meetmask { Calendar, Pattern, Rule, Schedule, Series }
import time { Date }

fn main() {
  var calendar = Calendar()  // Monday to Friday are working days.
  calendar.mark_unavailable(Date { year: 2027, month: 1, day: 12 })

  // The board meets on second Tuesdays, or else on the next working day.
  var board = Series()
  board.add(Rule.compile(Pattern { weekdays: [:tuesday], nth: :in_month(2) }), :later)

  today = Date { year: 2027, month: 1, day: 7 }
  match Schedule(board, calendar).next(today) {
    :found(date) => Console.print("The board meets on {date}")  // 2027-01-13
    :nothing_as_far_as(date) => Console.print("No meeting up to {date}")
  }
}
```

demo/main.stet is a longer program, which prints a quarter's calendar and its clashes. Build it with `stet build demo/main.stet -o tmp/demo`.

## Rules
A `Pattern` starts as every day, and each field narrows it. `Rule.compile` fails with a `PatternError` if a number is out of range, a list is empty or the rule ends before it starts.

| Rule | Pattern |
|-|-|
| Second Tuesdays | `weekdays: [:tuesday], nth: :in_month(2)` |
| Alternate Fridays | `weekdays: [:friday], interval: :weeks(2, first_friday)` |
| The last working Thursday | `weekdays: [:thursday], working_days_only: true, nth: :in_month(-1)` |
| The last working day of each quarter | `working_days_only: true, nth: :in_quarter(-1)` |
| The first Monday of a year that starts in April | `weekdays: [:monday], nth: :in_year(1), year_starts_in: 4` |
| The 15th and the last day, in June and December | `days: [15, -1], months: [6, 12]` |
| Every tenth day, for a while | `interval: :days(10, start), starts: start, ends: end` |

An interval runs both ways from its date, so give `starts` too if nothing comes before it. With `:weeks`, each week begins on that date's weekday, so give a Monday for "Monday and Friday of every other week". A month that lacks the day, such as a 31st or a fifth Friday, has no meeting. Dates run from the year 0 to 9999, and have no time of day.

## Calls
| Call | What it does |
|-|-|
| `Calendar(work_week)` | Makes a calendar. The work week is Monday to Friday unless it's given, and other days are unavailable. `Calendar([])` is a [rota](#rotas). |
| `calendar.mark_unavailable(date)`, `mark_available(date)` | Overrides the work week for one day. |
| `calendar.is_available(date)`, `mask(month)` | Reads the working days. |
| `rule.mask(calendar, month)` | Returns the days when a rule's meetings are due, before any is displaced or moved. |
| `series.add(rule, shift)` | Adds a rule's meetings. One that's due on an unavailable day moves to the nearest working day `:earlier` or `:later`, or with `:skip` isn't held. Meetings on one day become one. |
| `series.except(rule)`, `limit_to(rule)` | Drops the meetings that are due on the rule's days, or those that aren't. |
| `series.cancel(date)`, `restore(date)` | Drops any meeting that's due on that date or moves onto it, or undoes that. |
| `series.call_off(calendar, date)` | Drops the meetings that are held on that date, however the calendar then changes. It answers whether there were any. |
| `series.reinstate(date)` | Brings back every meeting that was called off by that date. |
| `series.move(calendar, from, to)` | Moves the meetings that are held on one date to another. It answers `:moved`, or why it didn't. |
| `series.put_back(date)` | Undoes the moves of every meeting that was last moved to that date. |
| `series.clear_past(calendar, date)` | Drops the meetings that are due up to the last working day before that date, and frees their memory. It can't be undone. |
| `Schedule(series, calendar)` | Borrows the two, to answer the questions below. |
| `schedule.mask(month)`, `meets_on(date)` | Reads the days when the series meets. In a mask, bit 0 is the 1st. |
| `schedule.meetings_on(date)` | Lists the meetings that are held on a date, each with its rule, its due date and where it was moved to. |
| `schedule.next(date)`, `previous(date)` | Finds the nearest meeting after or before a date. |
| `schedule.on_or_after(date)`, `on_or_before(date)` | Does the same, but includes the date. |
| `schedule.first_clash(other, date)` | Finds the first day, from that date on, when both meet. Each has its own calendar. |

A search returns `:found(date)` or `:nothing_as_far_as(date)`. It goes to the end of the dates, unless you pass a `limit` date, which it includes. If the limit lies behind the start, the search covers no days and still reports that limit. So don't carry on from a reported date that's behind where you started, or you may see a meeting twice.

### Where meetings fall
- A day outside the work week is unavailable, just as a marked one is.
- Meetings of one series that land on one day merge, and none moves on to a free day. So three weeks away turn four weekly meetings into one. None is held on a canceled date, even if it's displaced there.
- An exception or a limit looks only at the day when a meeting is due. So "the 1st, except in December" keeps a January meeting that moves back to December 31.
- A displaced meeting may fall outside its rule's start and end, since it's still owed.
- A clash is a shared day. An app that keeps times of day has to compare them itself.

### Rotas
A *rota* is a calendar with no work week, `Calendar([])`, whose working days you mark as they become known. It can't tell a closed month from one that isn't filled in, so it goes by one rule.
- A rota *covers* the whole months from the first to the last in which a date has ever been marked available. Marking a date unavailable never changes that.
- A meeting that's due in a month that isn't covered isn't held, or displaced. A moved meeting goes by its new date. Nothing is forgotten, so it's held as usual once that month is covered.
- A meeting that's due in a covered month is displaced however far it has to go, as is every meeting on a calendar that has a work week. So if you fill in January and March, February counts as closed, and its meetings are displaced into those months.

None of this changes the days when a rule is due.

### Dropping a meeting
**Use `call_off` when the meeting isn't to happen.** Give it the date when the meeting is held, on that calendar. From then on it isn't held on any date, with any calendar, so you can go on to mark the day unavailable.
- If several meetings have merged on the date, it calls off all of them. If the series doesn't meet then, it answers false and changes nothing, even if a meeting was due that day and has moved.
- A meeting belongs to one rule, and is known by the date when it's due. If the rule has `nth`, it's known instead by the month, quarter or year that it's counted in, whichever date that comes to.
- Nothing else is dropped. Another meeting may still be displaced onto the date, and a rule that's added afterward keeps all of its meetings.
- `reinstate` takes the date that you gave `call_off`. Those meetings then fall where the calendar puts them, or from their new dates if they've been moved, and exceptions, limits and canceled dates apply as ever.

**Use `cancel` to keep a date free** of the series. It remembers the date, and not a meeting. If the calendar then changes so that the meeting neither is due on that date nor lands on it, the meeting is held again.

`reinstate` doesn't undo `cancel`, and `restore` doesn't undo `call_off`.

### Moving a meeting
This finds a clash, and settles it by holding one of the two meetings a day early.

```stet
import scope/meetmask { Calendar, Pattern, Rule, Schedule, Series }
import time { Date }

fn main() {
  calendar = Calendar()
  var close = Series(), review = Series()
  close.add(Rule.compile(Pattern { working_days_only: true, nth: :in_month(-1) }), :earlier)
  review.add(Rule.compile(Pattern { weekdays: [:friday], nth: :in_month(-1) }), :earlier)

  today = Date { year: 2027, month: 1, day: 7 }
  :found(clash) =
    Schedule(close, calendar).first_clash(Schedule(review, calendar), today) else return
  day_before = clash.plus_days(-1) else return
  match close.move(calendar, clash, day_before) {
    :moved => {}
    :no_meeting => Console.print("There's no meeting on {clash}")
    :unavailable | :canceled => Console.print("{day_before} isn't free")
  }

  for meeting in Schedule(close, calendar).meetings_on(day_before) {
    if meeting.moved_to is some(date) {
      Console.print("Moved from {meeting.due} to {date}")  // 2027-01-29 to 2027-01-28
    }
  }

  if Schedule(close, calendar).first_clash(Schedule(review, calendar), today) is :found(next) {
    Console.print("The first clash is now on {next}")  // 2027-02-26
  }
}
```

`move` takes every meeting that's held on the first date, on that calendar. It answers `:moved`, or else changes nothing and gives the first of these that applies: `:no_meeting` on the first date, or a new date that's `:unavailable` or `:canceled`.
- A meeting is known as it is for calling off. Its *original date* is the day when it was due just before its first move, and moving it again doesn't change that.
- It may go any distance either way, past other meetings or outside its rule's start and end, and merges with any that's there. Moving it to the date that it's on counts as a move.
- From then on it's due on the new date, with any calendar. Marking its original date unavailable, or canceling that date, doesn't drop it.
- If the new date is unavailable, the meeting is displaced from there or skipped, by the shift that you gave `add`. So choose that with care even for a rule that names only working days.
- It isn't held while the new date, or the day where it lands, is canceled.
- Exceptions and limits, old or new, look only at its original date. A limit always counts that as a working day, whatever it is now or was at the time of the move.
- `call_off` takes the date when it's held, as ever, and it's still moved once it's reinstated.

`put_back` takes the date of a meeting's latest move, and not a day that it's been displaced to. Every such meeting goes back to its rule as if it had never been moved, but one that's called off stays off.

### Clearing out the past
An app that only looks ahead can call `series.clear_past(calendar, today)`, to give back the memory and the speed that old meetings cost once they've been called off or moved. **It can't be undone.** Neither `reinstate` nor `put_back` brings back a meeting that's gone, so keep a copy of the series if you'll need its history.

The *past* is everything up to and including the last working day before the date, on that calendar. If there's no such day, nothing changes. On that calendar, no meeting that's held on the date or later is lost, even one that was displaced there.
- The rules that the series has now no longer have meetings due in the past, with any calendar. It's as if none of them started before the day after. A meeting that's due later is kept, even if it's displaced into the past.
- A moved meeting goes by its new date. One that was moved out of the past is kept, and lists its original date as before, but it's gone if you put it back into the past. One that was moved into the past is gone, wherever it came from.
- A meeting that's kept and is called off stays off, and can be reinstated as ever.
- Exceptions, limits, canceled dates and the rules' numbers stay as they are. A rule that's added afterward has all of its meetings, past ones too.
- Masks, searches, clashes and lists all follow. A search that finds nothing reports its limit, as ever.
- Clearing again straight away, with that calendar and the same or an earlier date, changes nothing.

### Listing a day's meetings
`meetings_on` gives a `Meeting` for each one that's held on the date, so merged meetings are listed one by one. They're in the order of `due`, and then of `rule`.

| Field | What it is |
|-|-|
| `rule` | Which rule it belongs to, counting from 1 in the order added. Exceptions and limits aren't counted. |
| `due` | The date when it's due by its rule, or its original date if it's moved. |
| `moved_to` | The date that it was last moved to, or none. |

### From another language
A library of your own can import the package, and be released for Python, Rust or Go. Its `export fn`s can take and return any of the plain data, which is `Pattern`, `Weekday`, `Interval`, `Nth`, `PatternError`, `Shift`, `Search`, `Meeting`, `MoveOutcome` and `Mask`. test/hosts/ has such a library and its Python caller. To hand out a series, a calendar or a rule, keep it in a private field of your own type.

## Speed
On one x86-64 core with AVX-512, bench/firm.stet takes about 0.5 s and 12 MB. It builds 40 series for each of 2,000 people, and asks for 4.8 million masks, 18 million next or previous meetings and 1.6 million first clashes. With only AVX2 it takes about 0.6 s.

bench/main.stet times single calls, on series of one rule:

| | Usual series and calendars | Others |
|-|-|-|
| A month's mask | 8 ns | 25 ns |
| The next or previous meeting | 15 to 30 ns | 50 to 140 ns |
| A first clash | 50 ns | 400 to 700 ns |

The usual ones are worked out with a month in each lane of a vector. These go a month at a time:
- a series with an interval that doesn't repeat in four weeks or in a year, such as every tenth day or every third week
- a series that counts in a quarter or a year, unless that's for its first or last working day, or for one of its first or last four Mondays (or another weekday) with no `working_days_only`
- a series that has ever had a meeting called off or moved, even if it's been reinstated or put back, until it's cleared and left with no record of one
- any series on a rota, or on a calendar that has ever had a whole month unavailable

A long search skips the centuries that only repeat what it has seen, so finding nothing in 8,000 years takes about 2 µs. With an interval of that first kind it can't skip, and takes about 3 to 15 ms. Nor can it skip between a calendar's first and last marked dates, or between a series' first and last canceled dates once it has had more than five, or between the first and last meetings that a rule has had called off, or had moved, or between the first and last dates that it's had them moved to. Otherwise the time grows with the number of rules in a series, and not with the number of marked or canceled dates or of meetings called off, apart from whole months that a displaced meeting has to cross. A rota's first and last months are about as quick as the others, and a long search skips the months that it doesn't cover.

**Calling off** moves a usual series to the "Others" column until it's cleared. Its masks and searches take about three times as long, a first clash with it about ten times, and finding nothing in 8,000 years about 50 µs. `cancel` keeps a series in the first column. A `call_off` and its `reinstate` take about 0.2 µs together, however many there have been, and longer beside a long closure. Each date takes about 100 bytes, and a rule takes 48 more for each year from its first meeting called off to its last. A series that has never had one called off pays none of this.

**Moving** also puts a series in the "Others" column until it's cleared. Its masks and searches take about four times as long as a usual one's, and a first clash with it about twelve times. A month's mask takes about 15 ns more for each of its dates that has had a meeting moved to it. Moves to other months add nothing, unless they're to unavailable days of the months that a meeting could be displaced from. Of the meetings that are moved to one date, a mask stops at the first that's still held, so it only goes through them all if they've all been called off or dropped. A search that crosses 7,000 years between two new dates takes about 2 ms. A `move` and its `put_back` take about 0.3 µs together for each meeting, and longer beside a long closure. Each moved meeting takes about 250 bytes, and a rule takes 48 more for each year that its moved meetings span, and 48 for each year that their new dates do. A series that has never had one moved pays none of this.

**Clearing** leaves a series that has no record of a meeting called off or moved just as quick and as small as a new one whose rules start after the past. With a meeting from 2025 moved in each of its series that has one, bench/firm.stet takes about five times as long and three times the memory, and once they're cleared it's back to within 10% of its time, in the same memory. A call takes about 35 ns for a series of one rule, 15 ns more for each record that it drops and 0.1 to 0.3 µs for each that it keeps. It builds those afresh, so for a moment they take their memory twice. It keeps a record of:
- a meeting whose new date isn't in the past
- a meeting that's called off, or was moved into the past, while its rule may still have it due later. If the rule has `nth` and `working_days_only`, another calendar could make it due on a later day of its month, quarter or year. So that record stays until the past includes the last such day that has the rule's weekdays and days of the month.

The next clearing drops a record that's no longer needed.

A day's list takes about 0.1 µs for one meeting, and allocates. It doesn't change a series' column.

A series takes 64 bytes, and allocates nothing if it has one usual rule, up to five canceled dates and nothing called off or moved. A calendar takes 48 bytes for each year from its first marked date to its last. The package adds a 120 KB table of months to a program.

## What's proved
These hold for every pattern, series, calendar and date. They're proved of the code that callers run, with its vectors and its skipped centuries.

**Calendars and rules**
- A new calendar's working days are its work week. Marking a date takes effect, and leaves the other dates as they were.
- A calendar with a work week covers every month, and a new rota covers none. Marking a date available adds just its month and those between it and the ones that were covered. Marking one unavailable adds and removes none.
- A rule's mask has the days that its pattern names and no others, whatever form compiling gives it.
- Every valid pattern compiles, and no other does.
- A meeting is known by its due date. With `nth`, it's known instead by the month, quarter or year that it's counted in, and the rule never has two there.

**Series**
- A series meets on a day exactly when one of its meetings lands there and hasn't been dropped. A meeting is dropped if it's called off or cleared out, if an exception or a limit rules out its due date, or if its due date or the day where it lands is canceled.
- A moved meeting is due on its new date, but exceptions and limits look at its original one.
- A meeting that's due on a working day stays there, and one that's due in a month that isn't covered isn't held. Any other is skipped, or lands on the nearest working day in its own rule's direction, however many months away that is. So none is ever on an unavailable day.
- Adding a rule, an exception or a limit, or canceling or restoring a date, does that and changes nothing else.
- `mask` and `meets_on` both give the days when the series meets. No mask has a day past its month's end.

**Calling off**
- `call_off` answers whether the series meets on that date, and changes nothing if it doesn't.
- The meetings that were held on that date are then held on no day, with any calendar. Every other meeting is held just where it would have been, so on the same calendar only that date changes.
- `reinstate` brings back the meetings that were called off by its date, and no others. No other call brings one back, and a rule that's added has none called off.
- Neither call changes the rules, the canceled dates or any move.
- On a rota, neither `call_off` nor `move` touches a meeting that's due in a month that isn't covered. It's held just where it would have been, with any calendar.

**Moving and listing**
- `move` gives the first refusal that applies, and then changes nothing. Otherwise every meeting that was held on the first date is held on the new one, with that calendar, and keeps its original date.
- With any calendar, a moved meeting is held on one day at most. That's its new date, or else the nearest working day in the direction that `add` was given, if the new date is unavailable and its month is covered.
- Moving or putting back leaves every other meeting held just where it would have been, with any calendar. Neither call changes the rules, the canceled dates or what's called off.
- `put_back` undoes the moves whose latest date is the one given, and no others. A meeting that's moved and put back is held as if it had never been moved. No call but these two and `clear_past` changes a move.
- A limit keeps a moved meeting just if it would name the original date once that's marked available. So whether that date is available never decides whether a limit drops it.
- Marking a moved meeting's original date unavailable doesn't drop it, if it's held on some other day. Marking another date can drop it, if an exception or a limit counts working days.
- A day's list has every meeting that's held that day, once each and in order, with its rule's number and its dates. It has nothing else, and is empty exactly when the series doesn't meet.

**Clearing**
- With any calendar, a meeting that's due in the past is no longer held, and no run of `reinstate` and `put_back` brings it back. A moved meeting goes by its new date.
- With any calendar, a meeting that's due later is held just where it would have been. It keeps its move, and if it's called off, it keeps the date that reinstates it.
- On the calendar that was given, each day from the date on has just the meetings that it had.
- The rules that make meetings lose their days in the past and no others. They keep their numbers and their shifts, and exceptions, limits and canceled dates are unchanged. With no working day before the date, nothing changes at all.
- Clearing again with that calendar and the same or an earlier date changes no rule, no canceled date and no record of a meeting called off or moved.

The first two of those go by when the meeting is due on the calendar that you ask about. If its rule has `nth` and `working_days_only` and it hasn't been moved, changing the calendar can take it into the past or out of it. Clear "the first working day" with January 5, 2027, and then mark January 1 and 4 unavailable, and January's meeting is back, on the 5th. Clear "the last working day" with January 29 and then mark that day, and January's meeting is gone.

**Searches**
- Each of the four searches finds a day in its range when the series meets, and misses no nearer one.
- The first clash is a day in the range when both series meet, and there's no earlier one. It's the same whichever of the two is asked.
- A search that finds nothing reports its limit, and there's nothing up to there.
- From one meeting to another, `previous` undoes `next`.
- No call panics, and a search always ends and never allocates.

### Where the proofs stop
They're only as right as the two files that say what the words mean. naming.stet says which patterns are valid, which days they name and when two days stand for one meeting, along with the longest interval in values.stet. meaning.stet says when a series meets, what a day's list has and what the past is, along with `count_adding` in parts.stet, which numbers the rules, and `covers` in calendar.stet. proved.stet has the laws that span several calls, and proofs/ has the lemmas, which a reader can skip. Weekdays and the lengths of months are those of Stet's `time` module.

Two facts are checked for every date when the package is built, and the proofs rely on them. One is that the table of months is right. The other is that any 68 years in a row have every kind of year, or any 248 for a rule that repeats in four weeks, which is what lets a search skip centuries. No proof relies on a check at run time.

## What's only tested
- That naming.stet and meaning.stet say what this page does. The package is compared with worked examples, and with a plain version that steps through the days and shares no code with it (tests/plain.tests). That runs on random rules and calendars, for up to seven years anywhere in the dates, and with closures of up to two years or no work week at all. It's also compared after each of a random run of steps that move, put back, call off, reinstate, cancel, add rules, exceptions and limits, and change the calendar. Those that move also compare each day's list, some of them clear the past every few steps, and some are on a rota that's being filled in.
- Which `PatternError` a bad pattern gets.
- The defaults, which are a week of Monday to Friday and a search to the end of the dates.
- That the usual series take the quick path, and that a long search does skip. A slower way would give the same answers. The times above are measured by hand, as is that moves to other months don't slow a mask.
- That a rota's first and last months are quick. test/rota_speed.stet times them against the month between.
- That clearing gives back the memory and the speed. series.tests compares cleared series with new ones, for the memory that they hold and the path that they take.
- That a program which imports the package can be released, even under `must not panic`. slow/importers.sh releases four, and a wrapper for Python, Rust and Go, and checks that no proof is near the prover's limit. It takes up to ten minutes, so run it by hand after changing the code or the proofs.
- That the plain data can cross to those languages. test/hosts.sh builds the wrapper for all three, and calls it from Python.

Searches over centuries are also compared with a scan of every month, for many kinds of rare rule and anywhere in the dates (sweep.tests). test/all_dates.stet runs a few series forward and backward through all 10,000 years, calls off, reinstates, moves and puts back a meeting on each of their days, clears half of them and then the rest, and fills in a rota through all their months.
