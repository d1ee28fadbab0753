# Notes

## Open questions
There are none.

## Rules that must always hold
1. My meetings are held on the days that their rules name, and on no others, unless they're displaced or I moved them.
2. No meeting is ever held on an unavailable day. One that's displaced goes in its rule's direction to the nearest working day, however far off that is.
3. On a rota, a meeting that's due in a month that isn't covered isn't held or displaced until that month is covered.
4. No meeting is held on a date that I canceled, and one that an exception drops doesn't turn up on another day.
5. Going forward or backward, I see the same meetings, each exactly once. A search that finds nothing tells me how far it looked, and there really is nothing up to there.
6. The first clash that I'm told of is a day when both series meet, and there's no earlier one.
7. A day's list has every meeting that's held that day, once each, and is empty exactly when the series doesn't meet.
8. A meeting that I called off isn't held on any day until I reinstate it, however the calendar changes.
9. A meeting that I moved is held on one day at most, however the calendar changes, and that's the date I chose or the day it's displaced to from there. Whether its original date is available never decides whether a limit drops it.
10. Calling off, moving or putting back a meeting changes no other meeting, such as one that's due in a month that a rota doesn't cover.
11. On the calendar that I gave, clearing loses no meeting that's held on my date or later. Clearing again straight away, with that calendar and the same or an earlier date, changes nothing.
12. A meeting that's been cleared out can't be brought back by reinstating or putting back.
13. I can release a program that imports the package and makes any of its calls, even if it says `must not panic`, and a library for Python, Rust or Go that passes any of its plain data.

## Other rules
- A rule's start and end don't change how `nth` counts, so a second Tuesday is still counted from the 1st.
- A meeting that would be displaced before the year 0 or past the year 9999 isn't held. Nor is one in a quarter or a year whose count would start beyond those dates.
- `call_off` and `move` leave alone a meeting that would have merged with the day's others, but for an exception, a limit or a canceled due date. It's held if that stops applying.
- A meeting that's already called off stays under the date that it was called off by, even if it would now land on a date that's called off later.
- Clearing on a rota also drops the meetings that are due in the months before it begins, since those are in the past. They don't return if those months are filled in.
- Clearing doesn't close the past. A meeting can still be moved there afterward, and is held until the series is next cleared.
- If a meeting was called off before it was cleared, and another calendar makes it due after the past, it stays off there until it's reinstated.
