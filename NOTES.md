# Notes

## Open questions
- **Should a canceled meeting stay canceled when the calendar changes?** Here a date is canceled, and not a meeting, so it can come back. A meeting that's due on January 12 and moves to the 13th is dropped by canceling the 13th, but turns up on the 14th if the 13th is then marked unavailable. A canceled last working Thursday comes back a week earlier in the same way. The alternative is a call that cancels one occurrence, which needs a name for it that doesn't depend on the calendar.
- **Is a clash a shared day, or a shared hour?** The spec speaks only of days, so two series clash when both meet on the same day. An app that keeps times of day has to compare them itself.
- **Is a weekend "unavailable"?** Here it is. A day is unavailable if it's outside the calendar's work week or has been marked, and every other day is a working day.
- **What if a displaced meeting lands on a day when its series already meets?** The two become one occurrence. It doesn't move on to a free day, so three weeks away turn four weekly meetings into one. If that day was canceled, the displaced meeting is dropped too.
- **Does an exception name the day that a meeting was due, or the day that it moved to?** Canceling a date drops the meeting either way. A rule that's an exception only looks at the day when it was due, so that "the 1st, except in December" keeps a January meeting that moves back to December 31.
- **May a displaced meeting fall outside its rule's start and end?** Here it may, since they limit the days when meetings are due. A series that ends on August 2 meets on August 23 if the days between are unavailable. The alternative is to drop that meeting.
- **What should a search report if its limit lies behind its start?** Here it covers no days, and reports nothing as far as that limit. A caller that carries on from the reported date then goes backward, and may see a meeting twice. The alternatives are to report the start, or to refuse the call.

## Rules that must always hold
1. My meetings fall on the days that their rules name, and on no others, unless they're displaced.
2. Going forward or backward, I see the same meetings, each exactly once.
3. No meeting is ever on an unavailable day.
4. A displaced meeting moves in its rule's direction, to the nearest working day, however far off that is.
5. No meeting is on a date that I canceled, and one that an exception drops doesn't turn up on another day.
6. The first clash that I'm told of is a day when both series meet, and there's no earlier one.
7. A search that finds nothing tells me how far it looked, and there really is nothing up to there.
8. I can release a program that imports the package, even if it says `must not panic`.

## Other rules
- A rule's start and end don't change how `nth` counts, so a second Tuesday is still counted from the 1st.
- A meeting that would move before the year 0 or past the year 9999 isn't held. Nor is one in a quarter or a year whose count would start beyond those dates.
