# Reviews

## 2027-01-07, at 2c65282
**No bug found.**

### What I tried
- An optimized program that imports the package, against a day-by-day model that I wrote in Python. About 15,000 random runs mixed the calls that change a series, on two calendars, with closures of up to four months, odd work weeks, and dates around 2027, 2100 and both ends of the range. All 8 million masks, lists, searches, clashes and outcomes agreed.
- Patterns with extreme numbers, clearing on the first and last dates, and moving merged meetings twice and putting them back.
- Size and ties. With 3.6 million meetings merged on one day, listing, moving, calling off, putting back and clearing each took under a second. Clearing daily through ten years of called-off meetings took 0.16 s in all.
- bench/firm.stet as it is, with a move in each series, and then cleared. The answers were the same, and clearing gave back the time and the memory (46 MB to 12 MB).
- slow/importers.sh, which passes.

### For the owner to decide
None of these breaks SPEC.md, the ticket or NOTES.md, but each could surprise a user. Dates are in 2027, and the week is Monday to Friday.

1. **A cleared meeting can come back, if its rule counts working days.** Take the first working day of each month, and clear with January 5. January's meeting, on the 1st, is gone. Mark January 1 and 4 unavailable, and it's held on January 5. If it had been called off before clearing, it stays off until `reinstate`, which then brings it back on that calendar.
2. **Likewise, one that clearing kept can vanish.** Take the last working day of each month, and clear with January 29, when it's held. Mark January 29 unavailable, and January has no meeting. Without clearing, it's on the 28th.
3. **Marking an unrelated date can drop a moved meeting.** Take every Monday, limited to the month's second working Monday, and move January 11 to 13. Mark January 4 unavailable. The meeting on the 13th is dropped, and there's one on the 18th.
4. **An exception for working days lapses when the day is marked.** Take every Monday, move January 11 to 13, and except the working days from January 11 to 15, which drops the meeting. Mark January 11 unavailable, and it's held on the 13th again.
5. **A limit to working days can still drop a moved meeting whose original date wasn't one.** Take every Monday, or else later. With January 11 unavailable, move January 12 to 14, and then limit the series to working days. The meeting is held if the 11th is made available, and dropped when it's marked again. Rule 14 in NOTES.md doesn't have this condition, though README.md does.
6. **A mistyped year and a clearing lose a future meeting.** Move Monday, January 11 to January 12, 2026, and clear with January 7. The meeting is gone for good, and neither call warns of it.
7. **A search with no limit is 2,000 times slower for every third week than for every second.** Finding that such Mondays never clash with weekly Thursdays takes 7 ms, against 4 µs, and 160 ms if the series has 100 exceptions. An app that compares many pairs has to pass a limit.
8. **A day's list takes time by the square of the number of rules that meet on it.** That's 0.4 ms for 1,000 rules and 0.7 s for 40,000, or 9 s once those meetings are moved. I doubt that a real series has so many.

## 2027-01-07, at aaf100d
**No bug found.** The code is the same as in the review above, so I looked at other builds, other kinds of importer, and calendars and series that an app has kept for a while.

### What I tried
- One random importer, built seven ways: development, plain, release, without AVX-512, `--min`, JavaScript and Wasm. All gave the same checksum of 320,000 answers. Valgrind found nothing in a shorter run.
- 8,000 runs of its release, anywhere in the dates, with meetings moved thousands of years and then cleared. Searches and clashes with no limit agreed with a scan of every month's mask, and changing a series or a calendar never changed a copy of it. This compares the package with itself, and not with a model.
- Releasing slow/caller.stet with `--thorough`, without AVX-512, and for 64-bit ARM, Wasm and JavaScript. I also released a server that imports the package, and libraries for Python and JavaScript that wrap it. All passed, but see point 14. I didn't run the ARM build, and had no runtime for a Mac or Windows.
- A series and a search worked out as constants at build time, and 500 tasks that each cleared a copy of that series.
- demo/main.stet, whose calendar and clashes I checked by hand.

### For the owner to decide
These carry on from the eight above, worst first, and break no stated rule either. Dates are in 2027, and the week is Monday to Friday unless it's given.

9. **On a rota, one `call_off` can end a series.** Take `Calendar([])`, with the weekdays of January to March marked available, and every Monday from January 4, or else earlier. All 415,998 Mondays from April to the year 9999 are displaced to March 31. Call off that day, which just answers true, and then mark April to June available. The series has no meeting after March 29, until March 31 is reinstated. If you move March 31 to 30 instead, and clear with April 1, they're all gone for good.
10. **An app can't save a series.** `Series`, `Calendar` and `Rule` can't be written as bytes or JSON, and no call lists what's been canceled, called off or moved. To survive a restart, an app has to keep its own log of calls, and replay each on the calendar as it was then. README.md doesn't say so, and clearing doesn't shorten that log.
11. **Moving a meeting back takes any that it merged with.** Take every Monday, move January 11 to 18, and then move January 18 to 11. Both meetings are now on the 11th, and the next is on the 25th. `put_back` is the way to undo a move. No call moves or calls off just one of two merged meetings.
12. **Clearing doesn't help with rules and exceptions that have ended.** A weekly series with 1,000 one-day exceptions, all in the past, still takes 33 KB once it's cleared, and 1.8 µs for `next` against 21 ns. One that met every third week until the end of 2025, and weekly since, still takes 4.6 ms to find that it never clashes, against 1.2 µs. And "the year's first working day", with `months: [1]`, keeps the record of a meeting called off in January until the year is over.
13. **On a rota, the first and last months can be 10,000 to 50,000 times slower than the others.** Take the rota of point 9, marked up to June, and Mondays that end on June 1, or else earlier. A mask or a `meets_on` in June takes 0.7 ms, against 14 ns for March's mask. With "or else later", January's mask takes 0.2 ms. README.md allows for months that a displaced meeting has to cross, but here none crosses any.
14. **A wrapper for Python, Rust or Go can't pass on `Pattern`, `Search` or `Meeting`.** An `export fn` that takes or returns one is refused as `not-exportable`, since the type "isn't pub, or is in a private module". The same wrapper builds for C and JavaScript, and one for Python that keeps to dates and Bools releases.
