# Notes

## Rules that must always hold

- Every chain, in the list or the plan, starts at the affected flock and runs forward in time, moves included.
- No flock that shared ground within my window is left off the list, however long its chain, unless it has no sheep left alive.
- A move that both registers report counts once. If the reports of a listed flock's move give different animal counts, I'm shown them all.
- An arrival that can't be found leaves the contact possible, and never clears the flock, even where the only sign of an earlier lot is the counts.
- If a register didn't answer, the list is never passed off as complete.
- Where the counts leave more than a tenth of a listed flock's sheep on a holding, that holding is never dropped without a word.
- A flock with no count on its first holding is never cleared from it by a move that doesn't give `some_stayed`.
- Allowing for sheep that the papers may leave behind only adds to my list. It loses no flock or holding, and turns none from recorded to possible.
- If the stays and moves behind my list, recorded or possible, could have carried the complaint to sheep now on a holding, it's never called linked by name only.
- Every holding on my list is in the plan exactly once.
- Sheep only count as slaughtered at an abattoir that I name, and no chain has a contact with them.
- Naming an abattoir never adds a flock or a holding to my list.
- The order in which a register sends its reports never changes a holding, a label, a "here since" or the order of my plan.

## Other rules

### Contacts

- Sharing ground means being on the same holding. Lorries and ferries aren't in the registers.
- A flock can pass the complaint on from the moment that it's exposed, and never recovers. It passes nothing to ground that it leaves at that same instant.
- The window runs from when the source flock left, and includes its last moment. It doesn't reach back to flocks that had already gone.
- For "here since", lots are equally sure if they'd give the flock the same label. But sheep that may only have been left behind, or that turned up with no move, give way to a lot that's surely there. In a plan, a lot that the complaint has reached by mixing carries it.

### Reports that are missing or at odds

- A flock only leaves a holding by a reported move out of it. If it turns up elsewhere without one, it's possible at both.
- A flock that leaves a holding where nothing shows it arriving, and where the counts don't leave enough, is possible there since it last left, or else from the beginning. One that a register lists on a holding with no move to show for it is possible there at all times, even at an abattoir.
- With no arrival, a flock is possible at the destination from when it set out until it's reported to leave. If another lot of the same flock could account for that departure, it's possible there still. Sheep that may have been left behind are such a lot. So are those that the counts left whenever the flock was taken off, however long ago, if they're enough for that departure. It also shows another lot if over a tenth more have left than came.
- With no departure, a flock is possible at the old holding until it arrived at the new one. But of several moves off at one time, one with a reported departure ends the stay, so that it can be recorded.
- Lots may cross. On a holding where two lots of a flock could have shared a move out, a departure that's missing, or is at the very instant that a lot came, doesn't take that lot off. It's possible there until a later departure is reported. For this rule, sheep that only the counts or a missing `some_stayed` leave behind don't count as a lot.
- If reports give different times, a stay covers them all. If they name different holdings, each is followed as possible, with the times of all the move's reports. If a move arrives before it departs, the stays at both ends are possible.
- A move whose origin is disputed doesn't take the flock off an origin where it was known to be, but leaves it only possible there. On an origin where nothing else puts it, the flock is possible until that move, and is then off it unless some stayed. The move's sheep come off the count of neither.
- If the times don't show whether a move off a holding came before or after a move onto it, the flock is possible there until it next leaves.
- A report dated in the future counts as neither a departure nor an arrival, and a move that's dated wholly in the future is in no count.
- If one report of a move gives `some_stayed` as true, sheep stayed, whatever the others say.

### Counts

- Sheep count on every holding that they may have been sent to, even if their arrival is missing.
- A flock isn't clear of a holding while a lot that came may have missed the move out. Sheep that come at the very instant of a move out count after it, unless they were on the road first or the holding had no others.
- Each count has at most one shortfall line, with the number still missing, however long before `--since` it arose. Later moves have made it up once they've taken off some of its sheep and left a tenth or less. After a move that says that none stayed, only moves out before more sheep come can do that.
- The counts leave enough for a later move if all the sheep that ever came, less all that have left, make it up. That includes sheep that were too few to keep the flock there, or were said not to have stayed. Every report of the move has to be dated after the move that left them.
- If neither register names a first holding, any holding that the flock may have been on from the beginning is treated as one for moves that don't give `some_stayed`. Sheep that moves bring there are counted all the same.

### Abattoirs

- A move's sheep are slaughtered if any of its reports has them arriving there. They're still possible on any other destination that its reports name. If it took over 7 days, they're possible in between at its origin, but not at the abattoir.
- Sheep whose arrival there can't be found, and flocks that are listed there with no move, can be possible contacts there of any others that don't count as slaughtered.
- A flock has a move off an abattoir if any report names it as an origin, even one that's disputed or dated in the future. It was first kept there if either register says so.
- A flock with no sheep left alive has its discrepancies and missing arrivals shown if any chain leads to it, even if none goes on from it. They come after those of the listed flocks.
- The registers are only asked who else has been there if sheep of an exposed flock may have been there alive.

### Plans

- A flock that turns up at home again with no move, after it has been clear of it, carries the complaint there as possible. Sheep that may have been left behind by a lot that came with no move count as having come with none.
- A move may have gone from any origin that its reports name to any destination that they name, at any time from its first report to its last departure. One of over 7 days may have left as late as it arrived, which is only possible.
- A move with no departure is taken to leave when it arrived, and is recorded if the stays at both ends are. Unless it took the last of the flock off, it may also have left during any earlier stay there, which is only possible.
- Lots that mix, and sheep that turn up with no move, have no line in a chain and don't count as contacts. If no line of a chain gives one of its reasons for being possible, the flock's own line does. Grazing after the flock's own sheep counts as a contact.
- A chain is the earliest to each stay on its way. Of two that get there together, it's the one with the earlier last contact, and then the one with fewer contacts.

### Names and calls

- A name can't be empty, have any kind of space or invisible character at either end, or have a control character. From a register, such a name makes the whole answer count as not given. After `--seen` or `--off-island`, it's a wrong option.
- Names are put in order by their characters' codes, so "H10" comes before "H2", and "Z" before "a".
- A call to a register gets up to three tries of 10 seconds.
