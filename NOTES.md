# Notes

## Open questions
- **Should a canceled meeting stay canceled when the calendar changes?** Here a date is canceled, and not a meeting, so it can come back. A meeting that's due on January 12 and moves to the 13th is dropped by canceling the 13th, but turns up on the 14th if the 13th is then marked unavailable. A canceled last working Thursday comes back a week earlier in the same way. The alternative is a call that cancels one occurrence, which needs a name for it that doesn't depend on the calendar.

## Rules that must always hold
1. My meetings fall on the days that their rules name, and on no others, unless they're displaced.
2. Going forward or backward, I see the same meetings, each exactly once.
3. No meeting is ever on an unavailable day.
4. A displaced meeting moves in its rule's direction, to the nearest working day, however far off that is.
5. No meeting is on a date that I canceled, and one that an exception drops doesn't turn up on another day.
6. The first clash that I'm told of is a day when both series meet, and there's no earlier one.
7. A search that finds nothing tells me how far it looked, and there really is nothing up to there.
8. I can release a program that imports the package, even if it says `must not panic`.

## Other rules
- A rule's start and end don't change how `nth` counts, so a second Tuesday is still counted from the 1st.
- A meeting that would move before the year 0 or past the year 9999 isn't held. Nor is one in a quarter or a year whose count would start beyond those dates.
