"""Calls wrapper.stet, as a user's Python program would."""

from datetime import date

import stet_wrapper
from stet_wrapper import Interval, Meeting, MoveOutcome, Nth, Pattern, PatternError, Search, Shift
from stet_wrapper import Weekday, next_meeting

today = date(2027, 1, 7)
second_tuesdays = Pattern(weekdays=[Weekday.tuesday], nth=Nth.in_month(2))
assert next_meeting(second_tuesdays, today) == Search.found(date(2027, 1, 12))

try:
    next_meeting(Pattern(months=[13]), today)
except PatternError.no_such_month as error:
    assert error.args == (13,)
    assert error.text() == "a month is 1 to 12, and not 13"
else:
    raise AssertionError("month 13 was accepted")

# Each arrives as data that Python can build and compare, and not as a handle.
for name, value in {
    "interval": Interval.weeks(2, today),
    "meeting": Meeting(rule=1, due=today, moved_to=date(2027, 1, 8)),
    "moveoutcome": MoveOutcome.no_meeting,
    "nth": Nth.in_quarter(-1),
    "pattern": second_tuesdays,
    "search": Search.nothing_as_far_as(today),
    "shift": Shift.later,
    "weekday": Weekday.friday,
}.items():
    assert getattr(stet_wrapper, "pass_" + name)(value) == value, name

assert stet_wrapper.pass_patternerror(PatternError.bad_nth(0)).args == (0,)
