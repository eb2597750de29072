# Notes

## Open questions

- **What do the real registers serve?** SPEC.md names no API, so the program defines a small one, and expects it of both. It takes it that they spell flocks, holdings and movement documents alike, and give a time of day. With dates alone, a flock that left home and met the complaint at market on one day would seem to have had it at home.
- **Which holdings are to be visited?** We list those where a flock in contact is, or may be, today. A market or a pasture that all of them have left appears only in the chains.
- **Is a flock that has been split still one flock?** We say that it is, so a contact of one part counts for every part. That can add a visit, but never drops one.

## Rules that must always hold

1. Every chain of contacts starts at the affected flock and runs forward in time.
2. No flock that shared ground within my window is left off the list, however long its chain.
3. A move that both registers report counts once.
4. If the reports of a move give different animal counts, I'm shown them all.
5. An arrival that can't be found leaves the contact possible, and never clears the flock.
6. If a register didn't answer, the list is never passed off as complete.
