# Notes

## Open questions

- **Should a smaller count mean that sheep stayed behind?** We go by `some_stayed` alone, and take it as false if it's left out. So if 200 sheep go to a hill and 5 leave it with no such mark, the hill is dropped without a warning. So is a home that part of a flock left, if only the market reported the move and didn't know. Keeping such holdings as possible would add a visit after every death or miscount.
- **Should a time or a holding that nobody contradicts be trusted?** We trust it. A departure that's typed a year early takes the flock off its holding for that year, and hides its contacts there. A limit on time on the road would show that as a discrepancy. A move that neither register reports can hide contacts too.
- **Should names that nearly match be joined?** We compare them exactly. So "Hill" and "hill" are two holdings, as are the two ways to encode the accent in "Àird", and a contact between them is missed without a warning. Joining them could merge two real holdings.
- **When do sheep that were sold or slaughtered leave their flock?** Never, since the registers don't say. So two flocks that sent lambs to one abattoir, years apart, are a recorded contact, and both their homes are listed. On a real island that could list nearly everyone. Ending it needs a mark on such moves or holdings.
- **What do the real registers serve?** SPEC.md names no API, so the program defines a small one, and expects it of both. It takes it that they spell flocks, holdings and movement documents alike, and give a time of day. With dates alone, a flock that left home and met the complaint at market on one day would seem to have had it at home, and one that came back that day stays possible at the market. A move that the two registers number differently counts twice, and its counts aren't compared.
- **Which holdings are to be visited?** We list those where a flock in contact is, or may be, today. A market or a pasture that all of them have left appears only in the chains.
- **Is a flock that has been split still one flock?** We say that it is, so a contact of one part counts for every part. That can add a visit, but never drops one, so long as each move has a report, and one that leaves sheep behind says `some_stayed`.
- **How long can sheep be on the road?** We set no limit. So once two lots of a flock have left a holding together, a later missing departure from it leaves the flock possible there, however long afterward. A limit would save those visits. And if a later lot overtakes one whose departure is missing, a stay can be called recorded though the holding was empty for part of it.

## Rules that must always hold

1. Every chain of contacts starts at the affected flock and runs forward in time.
2. No flock that shared ground within my window is left off the list, however long its chain.
3. A move that both registers report counts once.
4. If the reports of a listed flock's move give different animal counts, I'm shown them all.
5. An arrival that can't be found leaves the contact possible, and never clears the flock.
6. If a register didn't answer, the list is never passed off as complete.

## Other rules

- Sharing ground means being on the same holding. Lorries and ferries aren't in the registers.
- A flock can pass the complaint on from the moment that it's exposed, and never recovers. It passes nothing to ground that it leaves at that same instant.
- The window runs from when the source flock left, and includes its last moment. It doesn't reach back to flocks that had already gone.
- A flock only leaves a holding by a reported move out of it. If it turns up elsewhere without one, it's possible at both.
- With no arrival, a flock is possible at the destination from when it set out until it's reported to leave. If another lot of the same flock could account for that departure, it's possible there still.
- With no departure, a flock is possible at the old holding until it arrived at the new one.
- Lots may cross. On a holding where two lots of a flock could have shared a move out, a departure that's missing, or is at the very instant that a lot came, doesn't take that lot off. It's possible there until a later departure is reported.
- A flock that leaves a holding where nothing shows it arriving is possible there since it last left, or else from the beginning. One that a register lists on a holding with no move to show for it is possible there at all times.
- If reports give different times, a stay covers them all. If they name different holdings, each is followed as possible, with the times of all the move's reports, and a move that may have started on either of two holdings takes the flock off neither. If a move arrives before it departs, the stays at both ends are possible.
- If the times don't show whether a move off a holding came before or after a move onto it, the flock is possible there until it next leaves.
- A report dated in the future is shown as a discrepancy, and counts as neither a departure nor an arrival.
- Differing counts don't change who is listed. Sheep count as left behind only if a report says `some_stayed`.
- Each flock is shown with its earliest recorded chain, or if it has none, its earliest possible one.
- Names are compared exactly. One that's empty, has any kind of space or invisible character at either end, or has a control character makes the whole answer count as not given.
- A call gets up to three tries of 10 seconds. After three unanswered questions in a row, a register is asked nothing more.
