# Notes

## Open questions

- **Should sheep that come and go again count each time?** They do, as the rule is worded. So if 20 ewes stay on a hill while other lots bring 180 sheep and take them off again, the ewes are only a tenth of those that came, and the hill can be dropped without a word. Judging by the most that were there at once would keep it, and would add visits where small miscounts add up.
- **Does the rule for moves that only the market reports outlast a flock's first time at home?** We take it to end once the flock has been clear of its first holding. From then on the counts judge such a move, as they do anywhere else.

## Rules that must always hold

1. Every chain of contacts starts at the affected flock and runs forward in time.
2. No flock that shared ground within my window is left off the list, however long its chain.
3. A move that both registers report counts once.
4. If the reports of a listed flock's move give different animal counts, I'm shown them all.
5. An arrival that can't be found leaves the contact possible, and never clears the flock.
6. If a register didn't answer, the list is never passed off as complete.
7. Where the counts leave more than a tenth of a listed flock's sheep on a holding, that holding is never dropped without a word.
8. The three rules for papers that leave sheep behind, in README.md, only add to my list. They lose no flock or holding, and turn none from recorded to possible.

## Other rules

- Sharing ground means being on the same holding. Lorries and ferries aren't in the registers.
- A flock can pass the complaint on from the moment that it's exposed, and never recovers. It passes nothing to ground that it leaves at that same instant.
- The window runs from when the source flock left, and includes its last moment. It doesn't reach back to flocks that had already gone.
- A flock only leaves a holding by a reported move out of it. If it turns up elsewhere without one, it's possible at both.
- With no arrival, a flock is possible at the destination from when it set out until it's reported to leave. If another lot of the same flock could account for that departure, it's possible there still.
- With no departure, a flock is possible at the old holding until it arrived at the new one.
- Lots may cross, though sheep that only the counts or a market's report leave behind don't count as a lot. On a holding where two lots of a flock could have shared a move out, a departure that's missing, or is at the very instant that a lot came, doesn't take that lot off. It's possible there until a later departure is reported.
- A flock that leaves a holding where nothing shows it arriving is possible there since it last left, or else from the beginning. One that a register lists on a holding with no move to show for it is possible there at all times.
- If reports give different times, a stay covers them all. If they name different holdings, each is followed as possible, with the times of all the move's reports, and a move that may have started on either of two holdings takes the flock off neither. If a move arrives before it departs, the stays at both ends are possible.
- If the times don't show whether a move off a holding came before or after a move onto it, the flock is possible there until it next leaves.
- A report dated in the future is shown as a discrepancy, and counts as neither a departure nor an arrival.
- If one report of a move gives `some_stayed` as true, sheep stayed, whatever the others say.
- Sheep count on every holding that they may have been sent to, even if their arrival is missing. A move whose origin is disputed counts as leaving neither holding, and one that's dated wholly in the future doesn't count.
- A flock isn't clear of a holding while a lot that came may have missed the move out. Sheep that come at the very instant of a move out count after it, unless they were on the road first or the holding had no others.
- Each count has at most one shortfall line, with the number still missing, however long before `--since` it arose. Later moves have made it up once they've taken off some of its sheep and left a tenth or less. After a move that says that none stayed, only moves out before more sheep come can do that.
- If neither register names a first holding, any holding that the flock may have been on from the beginning is treated as one for moves that only the market reports. Sheep that moves bring there are counted all the same.
- A move of over 7 days leaves the flock possible on every holding that its reports name.
- Each flock is shown with its earliest recorded chain, or if it has none, its earliest possible one.
- Names are compared exactly. One that's empty, has any kind of space or invisible character at either end, or has a control character makes the whole answer count as not given.
- A call gets up to three tries of 10 seconds. After three unanswered questions in a row, a register is asked nothing more.
