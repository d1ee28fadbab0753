// A library for other languages that wraps the package. hosts.sh builds it in a project of its own.

import meetmask { Calendar, Pattern, PatternError, Rule, Schedule, Search, Series }
import time { Date }

export fn next_meeting(pattern: Pattern, after: Date) -> Search fails PatternError {
  var series = Series()
  series.add(Rule.compile(pattern), :later)
  Schedule(series, Calendar()).next(after)
}
