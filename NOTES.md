# Notes

## Open questions
- **Is a clash a shared day, or a shared hour?** The spec speaks only of days, so two series clash when both meet on the same day. An app that keeps times of day has to compare them itself.
- **Is a weekend "unavailable"?** Here it is. A day is unavailable if it's outside the calendar's work week or has been marked, and every other day is a working day.
- **What if a displaced meeting lands on a day when its series already meets?** The two become one occurrence. It doesn't move on to a free day.
- **Does an exception name the day that a meeting was due, or the day that it moved to?** Canceling a date drops the meeting either way. A rule that's an exception only looks at the day when it was due, so that "the 1st, except in December" keeps a January meeting that moves back to December 31.

## Rules that must always hold
1. My meetings fall on the days that their rules name, and on no others, unless they're displaced.
2. Going forward or backward, I see the same meetings, each exactly once.
3. No meeting is ever on an unavailable day.
4. A displaced meeting moves in its rule's direction, to the nearest working day, however far off that is.
5. No meeting is on a date that I canceled, and one that an exception drops doesn't turn up on another day.
6. The first clash that I'm told of is a day when both series meet, and there's no earlier one.
7. A search that finds nothing tells me how far it looked, and there really is nothing up to there.

## Other rules
- A rule's start and end limit the days when its meetings are due, so a displaced one may fall outside them.
- A meeting that would move before the year 0 or past the year 9999 isn't held. Nor is one that's counted from the end of a quarter or a year that lies beyond those dates.
- A search whose limit lies behind its start covers no days, and reports nothing as far as that limit.
