# Reviews

## 2027-01-07, at 2c65282
**No bug found.**

### What I tried
- An optimized program that imports the package, against a day-by-day model that I wrote in Python. About 15,000 random runs mixed the calls that change a series, on two calendars, with closures of up to four months, odd work weeks, and dates around 2027, 2100 and both ends of the range. All 8 million masks, lists, searches, clashes and outcomes agreed.
- Patterns with extreme numbers, clearing on the first and last dates, and moving merged meetings twice and putting them back.
- Size and ties. With 3.6 million meetings merged on one day, listing, moving, calling off, putting back and clearing each took under a second. Clearing daily through ten years of called-off meetings took 0.16 s in all.
- bench/firm.stet as it is, with a move in each series, and then cleared. The answers were the same, and clearing gave back the time and the memory (46 MB to 12 MB).
- slow/importers.sh, which passes.

### For the owner to decide
None of these breaks SPEC.md, the ticket or NOTES.md, but each could surprise a user. Dates are in 2027, and the week is Monday to Friday.

1. **A cleared meeting can come back, if its rule counts working days.** Take the first working day of each month, and clear with January 5. January's meeting, on the 1st, is gone. Mark January 1 and 4 unavailable, and it's held on January 5. If it had been called off before clearing, it stays off until `reinstate`, which then brings it back on that calendar.
2. **Likewise, one that clearing kept can vanish.** Take the last working day of each month, and clear with January 29, when it's held. Mark January 29 unavailable, and January has no meeting. Without clearing, it's on the 28th.
3. **Marking an unrelated date can drop a moved meeting.** Take every Monday, limited to the month's second working Monday, and move January 11 to 13. Mark January 4 unavailable. The meeting on the 13th is dropped, and there's one on the 18th.
4. **An exception for working days lapses when the day is marked.** Take every Monday, move January 11 to 13, and except the working days from January 11 to 15, which drops the meeting. Mark January 11 unavailable, and it's held on the 13th again.
5. **A limit to working days can still drop a moved meeting whose original date wasn't one.** Take every Monday, or else later. With January 11 unavailable, move January 12 to 14, and then limit the series to working days. The meeting is held if the 11th is made available, and dropped when it's marked again. Rule 14 in NOTES.md doesn't have this condition, though README.md does.
6. **A mistyped year and a clearing lose a future meeting.** Move Monday, January 11 to January 12, 2026, and clear with January 7. The meeting is gone for good, and neither call warns of it.
7. **A search with no limit is 2,000 times slower for every third week than for every second.** Finding that such Mondays never clash with weekly Thursdays takes 7 ms, against 4 µs, and 160 ms if the series has 100 exceptions. An app that compares many pairs has to pass a limit.
8. **A day's list takes time by the square of the number of rules that meet on it.** That's 0.4 ms for 1,000 rules and 0.7 s for 40,000, or 9 s once those meetings are moved. I doubt that a real series has so many.
