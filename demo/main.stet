// Prints the last quarter of an executive's year, and answers a few questions about it.

import meetmask { Calendar, Pattern, Rule, Schedule, Search, Series, Shift }
import time { Date, YearMonth }

const today = Date { year: 2027, month: 10, day: 1 }
const year_end = Date { year: 2027, month: 12, day: 31 }

// The letter stands for the series on the printed calendar.
data Meeting { letter: Text, name: Text, series: Series }

fn meeting(letter: Str, name: Str, pattern: Pattern, if_unavailable: Shift) -> Meeting {
  var series = Series()
  series.add(Rule.compile(pattern), if_unavailable)
  Meeting { letter, name, series }
}

fn meetings() -> List<Meeting> {
  second_tuesday = Pattern { weekdays: [:tuesday], nth: :in_month(2) }
  alternate_fridays = Pattern { weekdays: [:friday], interval: :weeks(2, today) }
  last_thursday = Pattern { weekdays: [:thursday], working_days_only: true, nth: :in_month(-1) }
  quarter_end = Pattern { working_days_only: true, nth: :in_quarter(-1) }
  [
    meeting("B", "Board", second_tuesday, :later),
    meeting("S", "Staff", alternate_fridays, :earlier),
    meeting("F", "Finance", last_thursday, :skip),
    meeting("Q", "Quarter close", quarter_end, :skip),
  ]
}

fn office_calendar() -> Calendar {
  var calendar = Calendar()
  for (month, day) in [(10, 12), (10, 13), (11, 25), (11, 26), (12, 24), (12, 31)] {
    calendar.mark_unavailable(Date { year: 2027, month, day })
  }

  calendar
}

// Draws a month, with a dot on each unavailable day and letters beside each day that has meetings.
fn grid(month: YearMonth, meetings: [Meeting], calendar: Calendar) -> Text {
  masks = meetings.map(meeting => Schedule(meeting.series, calendar).mask(month))
  var text = "{month}\nMo    Tu    We    Th    Fr    Sa    Su\n"
  var row = " ".repeat(6 * (month.first_day().weekday() - 1))
  for date in month.first_day().through(month.last_day()) {
    var cell = (if calendar.is_available(date) { "{date.day}" } else { "." }).pad_start(2)
    for at, meeting in meetings {
      if (masks[at] >> (date.day - 1)) & 1 == 1 { cell.add(meeting.letter) }
    }

    row.add(cell.pad_end(6))
    if date.weekday() == 7 or date == month.last_day() {
      text.add("{row.trim_end()}\n")
      row = ""
    }
  }

  text
}

fn describe(search: Search) -> Text {
  match search {
    :found(date) => "{date}"
    :nothing_as_far_as(date) => "none as far as {date}"
  }
}

fn report() -> Text {
  calendar = office_calendar()
  all = meetings()
  var text = ""
  for month in today.year_month().through(year_end.year_month()) {
    text.add("{grid(month, all, calendar)}\n")
  }

  for at, meeting in all {
    schedule = Schedule(meeting.series, calendar)
    text.add("{meeting.letter}  {meeting.name}: last {describe(schedule.previous(today))}")
    text.add(", next {describe(schedule.on_or_after(today))}\n")
    for other in all[at + 1..] {
      clash = schedule.first_clash(Schedule(other.series, calendar), today, limit: year_end)
      text.add("   clash with {other.name}: {describe(clash)}\n")
    }
  }

  text
}

fn main() { Console.print(report().trim_end()) }
