# Notes

## Open questions
There are none.

## Rules that must always hold
1. My meetings fall on the days that their rules name, and on no others, unless they're displaced or I moved them.
2. Going forward or backward, I see the same meetings, each exactly once.
3. No meeting is ever on an unavailable day.
4. A displaced meeting moves in its rule's direction, to the nearest working day, however far off that is. On a rota, one that's due in a month that isn't covered isn't held or displaced, until that month is covered.
5. No meeting is on a date that I canceled, and one that an exception drops doesn't turn up on another day.
6. The first clash that I'm told of is a day when both series meet, and there's no earlier one.
7. A search that finds nothing tells me how far it looked, and there really is nothing up to there.
8. A meeting that I called off isn't held on any day until I reinstate it, however the calendar changes.
9. Calling off a meeting drops no other meeting.
10. I can release a program that imports the package and makes any of its calls, even if it says `must not panic`.
11. A meeting that I moved is held on one day at most, however the calendar changes, and that's the date I chose or the day it's displaced to from there.
12. Moving a meeting, or putting it back, changes no other meeting.
13. A day's list has every meeting that's held that day, once each, and is empty exactly when the series doesn't meet.
14. Whether a moved meeting's original date is available never decides whether a limit drops it.
15. On the calendar that I gave, clearing loses no meeting that's held on my date or later.
16. Clearing again straight away, with that calendar and the same or an earlier date, changes nothing.
17. A meeting that's been cleared out can't be brought back by reinstating or putting back.
18. On a rota, calling off or moving a day's meetings never touches one that's due in a month that the rota doesn't cover.
19. I can release a library for Python, Rust or Go that passes any of the package's plain data.

## Other rules
- A rule's start and end don't change how `nth` counts, so a second Tuesday is still counted from the 1st.
- A meeting that would be displaced before the year 0 or past the year 9999 isn't held. Nor is one in a quarter or a year whose count would start beyond those dates.
- `call_off` and `move` only take meetings that are held at the time. One that would have merged with them, but for an exception, a limit or a canceled due date, is left as it was, and is held if that stops applying.
- A meeting that's already called off stays under the date that it was called off by, even if it would now land on a date that's called off later.
- Exceptions and limits are worked out for a moved meeting on the calendar that's asked about. So if one counts working days, marking some other date can make it drop the meeting, as it can any meeting.
- A meeting that was moved into the past is cleared out even if its original date is still to come, and doesn't return to that date.
- Clearing on a rota also drops the meetings that are due in the months before it begins, since those are in the past. They don't return if those months are filled in.
- Clearing doesn't close the past. A meeting can still be moved there afterward, and is held until the series is next cleared.
- If a rule counts working days, a meeting that's in the past on one calendar may be due later on another. It's kept there, and if it's called off, it stays off until it's reinstated.
