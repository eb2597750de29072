# Reviews

## 2027-01-08, of commit 5f55633

Unless a case says otherwise, it asks about A with `--since 2026-10-01 --window 0`, and exits with 0. A is first kept at HA and B at HB, and dates are in October 2026. The farm register reports both ends of each move, which leaves at 08:00 and arrives at 09:00.

### What was tried

All of it ran the built program against stand-in registers.

- About 12,000 random islands were compared with a model that follows each sheep, as a list and as a plan, with an abattoir. They had split flocks, crossing lots, lost reports, and wrong repeats in the other register. Nine lost a holding. The five smallest were read, and all are question 4 below. Naming the abattoir never added anything, and shuffling the reports changed no holding or label.
- In 14,000 more, departures could tie with arrivals. Shuffling changed a label on four, which led to bug 3. On two others it changed only the plan's order, which wasn't followed up.
- Odd names, time zones, extreme dates, counts and windows, repeated options and tokens. Answers that were cut short, empty, redirected, refused or never came were all marked INCOMPLETE.
- Abattoirs together with disputed, slow and market-only moves, and with a register that's down.
- A dealer with 5,000 moves took about a second, and a year of 3,000 flocks at five markets took 5 to 10.

### Bugs

**1. Old lots at an abattoir make a list take minutes.**
- Input: 2,000 flocks, each at its own home, have each sent 10 lambs to Works every 120 days for ten years, with `some_stayed` true. That's 30 moves each, the last on 2 October.
- Right: the list in seconds. With just the last move of each flock, the same 2,001 holdings take 2 seconds, and the same 8,002 calls.
- Seen: without `--abattoir`, it took 180 seconds, nearly all of it computing, and printed nothing meanwhile. With `--abattoir Works`, but only the departures reported, it took 109. For 1,000 flocks without `--abattoir`, the list took 45 seconds and a plan 81. With the abattoir named and its arrivals reported, it's instant.

**2. "Here since" can give a later lot's date, which the flock's own chain contradicts.**
- Input: part of A goes to Hill on the 2nd. Part of B goes there on the 5th, which only the market reports, and another part on the 20th. All give `some_stayed` as true, and nobody leaves Hill.
- Right: B has been at Hill since `2026-10-05 09:00`. That's what is printed if the farm reports both of B's moves, oldest first. Neither the order of reports nor the register that they're in should matter.
- Seen: the list and the plan both have the lines below, so the sheep seem to have come 15 days later than they did. The same happens if the farm reports both moves, newest first.

      B, recorded contact, here since 2026-10-20 09:00
        2026-10-05 09:00 at Hill: B was with A

**3. The order of a register's reports can decide whether a contact is recorded.** It takes two times that are equal, as they often would be if a register rounds them.
- Input: 40 of A and 40 of B go to Mart on the 2nd, and B goes home on the 3rd. Those moves give `some_stayed` as false. On the 3rd, 20 of A go from Mart to HA on move X. The other 20 go to Hill on move Y, whose only report is an arrival at 08:00. Neither gives `some_stayed`.
- Right: the same label for HB, whichever of X and Y the register sends first, since README.md asks for no order.
- Seen: with X first, HB is recorded. With Y first, it's possible, with "no departure found for A". That goes for the list and the plan, which both put recorded holdings first.

### For the owner to decide

README.md or NOTES.md names each of these gaps. Each was tried, and could hurt. The worst come first.

1. **Should a flock drop off the list when no report says that all of it went to the abattoir?** 10 of A go from HA to Works on the 2nd, without `some_stayed`. B visits HA on the 10th. With `--abattoir Works`, it prints `Holdings to visit: 0 recorded, 0 possible.` and no warning, though the ewes are at home. If a contact sends lambs in that way, its name appears nowhere in the output.
2. **Should selling the year's lambs clear their home?** 100 of A went to Hill and came home in the summer. On the 2nd, the market alone reports 95 going from HA to Mart, and then on to Works, without `some_stayed`. Lambs born there aren't counted, so with `--abattoir Works` there's again nothing to visit, and no warning.
3. **Should a holding be called linked by name only while its lot has no move off the market?** Part of B meets A at Mart on the 2nd, and goes home without papers. The plan has Mart as a recorded visit, and HB as linked by flock name only. README.md warns of it, but the plan doesn't.
4. **Should sheep that only the counts leave behind count as a lot?** 200 of A go to Hill on the 2nd, and 150 come home on the 5th, without `some_stayed`. On the 10th, 20 more set out for Hill at 08:00 with no arrival, and the other 50 leave it at 09:00 with `some_stayed` false. B goes to Hill on the 20th. Only HA is listed, though the 20 may have come after the 50 left. Their move is under "Arrivals not found". If the move of the 5th gives `some_stayed` as true, Hill and B are possible. NOTES.md allows this, but SPEC.md says that a missing arrival never clears the flock.
5. **Should sheep whose arrival at a named abattoir is missing stay there for ever?** This is the open question in NOTES.md. Part of B left for Works in August 2025, and part of A on the 2nd, and neither has an arrival. With `--abattoir Works`, Works and HB are possible, and a plan spends a visit on Works.
6. **Should a lot that was turned away long ago keep later lots alive?** A and B each had 5 sheep sent back from Works in 2025. Then the ticket's first case has Works and HB as recorded, even with `--abattoir Works`, and nothing printed says why. The ticket asks for this.

These limits of the papers also hid sheep or a contact, as README.md says, and the owner has already accepted them: 20 of 200 left on a hill, "Hill" and "hill", a wrong year on both ends of a move, and a wrong `some_stayed` of false, which shows only a shortfall.
