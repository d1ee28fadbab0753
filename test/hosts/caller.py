"""Calls wrapper.stet, as a user's Python program would."""

from datetime import date

from stet_wrapper import Nth, Pattern, PatternError, Search, Weekday, next_meeting

today = date(2027, 1, 7)
second_tuesdays = Pattern(weekdays=[Weekday.tuesday], nth=Nth.in_month(2))
assert next_meeting(second_tuesdays, today) == Search.found(date(2027, 1, 12))

try:
    next_meeting(Pattern(months=[13]), today)
except PatternError.no_such_month as error:
    assert error.args == (13,)
    assert error.text() == "a month is 1 to 12, and not 13"
else:
    raise AssertionError("month 13 was accepted")
