# Notes

## Rules that must always hold

1. Every chain of contacts starts at the affected flock and runs forward in time.
2. No flock that shared ground within my window is left off the list, however long its chain, unless it has no sheep left alive.
3. A move that both registers report counts once.
4. If the reports of a listed flock's move give different animal counts, I'm shown them all.
5. An arrival that can't be found leaves the contact possible, and never clears the flock, even where the only sign of an earlier lot is the counts.
6. If a register didn't answer, the list is never passed off as complete.
7. Where the counts leave more than a tenth of a listed flock's sheep on a holding, that holding is never dropped without a word.
8. The three rules for papers that leave sheep behind, in README.md, only add to my list. They lose no flock or holding, and turn none from recorded to possible.
9. If the stays and moves behind my list, recorded or possible, could have carried the complaint to sheep now on a holding, it's never called linked by name only.
10. Every holding on my list is in the plan exactly once.
11. Every chain in the plan, moves included, runs forward in time.
12. No chain has a contact with slaughtered sheep.
13. Naming an abattoir never adds a flock or a holding to my list.
14. Without `--abattoir`, no sheep count as slaughtered, so no answer changes.
15. A flock with no count on its first holding is never cleared from it by a move that doesn't give `some_stayed`.
16. The order in which a register sends its reports never changes a holding, a label, a "here since" or the order of my plan.

## Other rules

- Sharing ground means being on the same holding. Lorries and ferries aren't in the registers.
- A flock can pass the complaint on from the moment that it's exposed, and never recovers. It passes nothing to ground that it leaves at that same instant.
- The window runs from when the source flock left, and includes its last moment. It doesn't reach back to flocks that had already gone.
- A flock only leaves a holding by a reported move out of it. If it turns up elsewhere without one, it's possible at both.
- With no arrival, a flock is possible at the destination from when it set out until it's reported to leave. If another lot of the same flock could account for that departure, it's possible there still. Sheep that may have been left behind are such a lot. So are those that the counts left whenever the flock was taken off, however long ago, if they're enough for that departure. It also shows another lot if over a tenth more have left than came.
- With no departure, a flock is possible at the old holding until it arrived at the new one.
- Lots may cross. On a holding where two lots of a flock could have shared a move out, a departure that's missing, or is at the very instant that a lot came, doesn't take that lot off. It's possible there until a later departure is reported. For this rule, sheep that only the counts or a missing `some_stayed` leave behind don't count as a lot.
- The counts leave enough for a later move if all the sheep that ever came, less all that have left, make it up. That takes the smallest count coming and the largest going, and includes sheep that were too few to keep the flock there, or were said not to have stayed. Every report of the move has to be dated after the move that left them.
- Otherwise, a flock that leaves a holding where nothing shows it arriving is possible there since it last left, or else from the beginning. One that a register lists on a holding with no move to show for it is possible there at all times.
- If reports give different times, a stay covers them all. If they name different holdings, each is followed as possible, with the times of all the move's reports. If a move arrives before it departs, the stays at both ends are possible.
- A move whose origin is disputed doesn't take the flock off an origin where it was known to be, but leaves it only possible there. On an origin where nothing else puts it, the flock is possible until that move, and is then off it unless some stayed.
- If the times don't show whether a move off a holding came before or after a move onto it, the flock is possible there until it next leaves.
- A report dated in the future is shown as a discrepancy, and counts as neither a departure nor an arrival.
- If one report of a move gives `some_stayed` as true, sheep stayed, whatever the others say.
- Sheep count on every holding that they may have been sent to, even if their arrival is missing. A move whose origin is disputed counts as leaving neither holding, and one that's dated wholly in the future doesn't count.
- A flock isn't clear of a holding while a lot that came may have missed the move out. Sheep that come at the very instant of a move out count after it, unless they were on the road first or the holding had no others.
- Each count has at most one shortfall line, with the number still missing, however long before `--since` it arose. Later moves have made it up once they've taken off some of its sheep and left a tenth or less. After a move that says that none stayed, only moves out before more sheep come can do that.
- If neither register names a first holding, any holding that the flock may have been on from the beginning is treated as one for moves that don't give `some_stayed`. Sheep that moves bring there are counted all the same.
- A move of over 7 days leaves the flock possible on every holding that its reports name.
- Of several moves off a holding at one time, one with a reported departure ends the stay, so that it can be recorded.
- For "here since", lots are equally sure if they'd give the flock the same label. But sheep that may only have been left behind, or that turned up with no move, give way to a lot that's surely there. In a plan, a lot that the complaint has reached by mixing carries it.
- Each flock is shown with its earliest recorded chain, or if it has none, its earliest possible one.
- Names are compared exactly. One that's empty, has any kind of space or invisible character at either end, or has a control character makes the whole answer count as not given.
- A call gets up to three tries of 10 seconds. After three unanswered questions in a row, a register is asked nothing more.

At an abattoir:

- A flock that a register lists there with no move is possible there, like sheep whose arrival can't be found. Either can be a possible contact there with other sheep that don't count as slaughtered.
- A move's sheep are slaughtered if any of its reports has them arriving there, and isn't dated in the future. They're still possible on any other destination that its reports name. If it took over 7 days, they're possible in between at its origin, but not at the abattoir.
- A flock has a move off an abattoir if any report names it as an origin, even one that's disputed or dated in the future. It was first kept there if either register says so.
- A flock with no sheep left alive has its discrepancies and missing arrivals shown if any chain leads to it, even if none goes on from it. They come after those of the listed flocks.
- The registers are only asked who else has been there if sheep of an exposed flock may have been there alive.

In a plan:

- The affected flock carries the complaint wherever it is. Another carries it from a contact, on that holding alone, where its lots mix. A move that leaves while it's carried there takes it along, and a flock that turns up with no move carries it once any of its sheep do.
- A flock that turns up at home again with no move, after it has been clear of it, carries the complaint there as possible.
- Each listed holding goes under the first that fits of Seen already, Linked by flock name only, Off the island, Visits and No time for.
- A move may have gone from any origin that its reports name to any destination that they name, at any time from its first report to its last departure. One of over 7 days may have left as late as it arrived, which is only possible.
- A move with no departure is taken to leave when it arrived, and is recorded if the stays at both ends are. Unless it took the last of the flock off, it may also have left during any earlier stay there, which is only possible.
- Sheep that may have been left behind by a lot that came with no move count as having come with none.
- Lots that mix, and sheep that turn up with no move, have no line in a chain and don't count as contacts. If no line of a chain gives one of its reasons for being possible, the flock's own line does. Grazing after the flock's own sheep counts as a contact.
- A chain is the earliest to each stay on its way. Of two that get there together, it's the one with the earlier last contact, and then the one with fewer contacts.
- Names are put in order by their characters' codes, so "H10" comes before "H2", and "Z" before "a". A `--seen` or `--off-island` name that no register could give, such as an empty one, is a wrong option.
