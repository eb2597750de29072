# Reviews

## 2027-01-08, of commit 5f55633

Unless a case says otherwise, it asks about A with `--since 2026-10-01 --window 0`, and exits with 0. A is first kept at HA and B at HB, and dates are in October 2026. The farm register reports both ends of each move, which leaves at 08:00 and arrives at 09:00.

### What was tried

All of it ran the built program against stand-in registers.

- About 12,000 random islands were compared with a model that follows each sheep, as a list and as a plan, with an abattoir. They had split flocks, crossing lots, lost reports, and wrong repeats in the other register. Nine lost a holding. The five smallest were read, and all are question 4 below. Naming the abattoir never added anything, and shuffling the reports changed no holding or label.
- In 14,000 more, departures could tie with arrivals. Shuffling changed a label on four, which led to bug 3. On two others it changed only the plan's order, which wasn't followed up.
- Odd names, time zones, extreme dates, counts and windows, repeated options and tokens. Answers that were cut short, empty, redirected, refused or never came were all marked INCOMPLETE.
- Abattoirs together with disputed, slow and market-only moves, and with a register that's down.
- A dealer with 5,000 moves took about a second, and a year of 3,000 flocks at five markets took 5 to 10.

### Bugs

**1. Old lots at an abattoir make a list take minutes.**
- Input: 2,000 flocks, each at its own home, have each sent 10 lambs to Works every 120 days for ten years, with `some_stayed` true. That's 30 moves each, the last on 2 October.
- Right: the list in seconds. With just the last move of each flock, the same 2,001 holdings take 2 seconds, and the same 8,002 calls.
- Seen: without `--abattoir`, it took 180 seconds, nearly all of it computing, and printed nothing meanwhile. With `--abattoir Works`, but only the departures reported, it took 109. For 1,000 flocks without `--abattoir`, the list took 45 seconds and a plan 81. With the abattoir named and its arrivals reported, it's instant.

**2. "Here since" can give a later lot's date, which the flock's own chain contradicts.**
- Input: part of A goes to Hill on the 2nd. Part of B goes there on the 5th, which only the market reports, and another part on the 20th. All give `some_stayed` as true, and nobody leaves Hill.
- Right: B has been at Hill since `2026-10-05 09:00`. That's what is printed if the farm reports both of B's moves, oldest first. Neither the order of reports nor the register that they're in should matter.
- Seen: the list and the plan both have the lines below, so the sheep seem to have come 15 days later than they did. The same happens if the farm reports both moves, newest first.

      B, recorded contact, here since 2026-10-20 09:00
        2026-10-05 09:00 at Hill: B was with A

**3. The order of a register's reports can decide whether a contact is recorded.** It takes two times that are equal, as they often would be if a register rounds them.
- Input: 40 of A and 40 of B go to Mart on the 2nd, and B goes home on the 3rd. Those moves give `some_stayed` as false. On the 3rd, 20 of A go from Mart to HA on move X. The other 20 go to Hill on move Y, whose only report is an arrival at 08:00. Neither gives `some_stayed`.
- Right: the same label for HB, whichever of X and Y the register sends first, since README.md asks for no order.
- Seen: with X first, HB is recorded. With Y first, it's possible, with "no departure found for A". That goes for the list and the plan, which both put recorded holdings first.

### For the owner to decide

README.md or NOTES.md names each of these gaps. Each was tried, and could hurt. The worst come first.

1. **Should a flock drop off the list when no report says that all of it went to the abattoir?** 10 of A go from HA to Works on the 2nd, without `some_stayed`. B visits HA on the 10th. With `--abattoir Works`, it prints `Holdings to visit: 0 recorded, 0 possible.` and no warning, though the ewes are at home. If a contact sends lambs in that way, its name appears nowhere in the output.
2. **Should selling the year's lambs clear their home?** 100 of A went to Hill and came home in the summer. On the 2nd, the market alone reports 95 going from HA to Mart, and then on to Works, without `some_stayed`. Lambs born there aren't counted, so with `--abattoir Works` there's again nothing to visit, and no warning.
3. **Should a holding be called linked by name only while its lot has no move off the market?** Part of B meets A at Mart on the 2nd, and goes home without papers. The plan has Mart as a recorded visit, and HB as linked by flock name only. README.md warns of it, but the plan doesn't.
4. **Should sheep that only the counts leave behind count as a lot?** 200 of A go to Hill on the 2nd, and 150 come home on the 5th, without `some_stayed`. On the 10th, 20 more set out for Hill at 08:00 with no arrival, and the other 50 leave it at 09:00 with `some_stayed` false. B goes to Hill on the 20th. Only HA is listed, though the 20 may have come after the 50 left. Their move is under "Arrivals not found". If the move of the 5th gives `some_stayed` as true, Hill and B are possible. NOTES.md allows this, but SPEC.md says that a missing arrival never clears the flock.
5. **Should sheep whose arrival at a named abattoir is missing stay there for ever?** This is the open question in NOTES.md. Part of B left for Works in August 2025, and part of A on the 2nd, and neither has an arrival. With `--abattoir Works`, Works and HB are possible, and a plan spends a visit on Works.
6. **Should a lot that was turned away long ago keep later lots alive?** A and B each had 5 sheep sent back from Works in 2025. Then the ticket's first case has Works and HB as recorded, even with `--abattoir Works`, and nothing printed says why. The ticket asks for this.

These limits of the papers also hid sheep or a contact, as README.md says, and the owner has already accepted them: 20 of 200 left on a hill, "Hill" and "hill", a wrong year on both ends of a move, and a wrong `some_stayed` of false, which shows only a shortfall.

## 2027-01-08, a second review, of commit 8f7fac0

The code is the same, so the bugs and questions above still stand, and the numbers here go on from theirs. Cases have the same defaults.

### What was tried

All of it ran the built program against stand-in registers.

- Ordinary papers that don't fit one move at a time: a sale in two lots, a booked move, a move of no sheep, one move under two numbers, a round trip under one, and slips from years before `--since`.
- Registers that fail and recover: dropped connections, late and trickled answers, busy statuses and `Retry-After`. Also bad records among good ones, nulls, wrong types, repeated keys, gzip, chunks, and answers of up to 100 MB. Each was read, or marked INCOMPLETE. Signals, a full disk and odd addresses gave fitting exit codes.
- On 9,000 random islands with many equal times, repeating every report in the market's register changed no plan's visits, labels or order. A longer window or an earlier `--since` lost no holding, and made none less sure. No plan called a holding recorded that the list didn't.
- Reversing those islands' reports lost no holding, though it often changed the list's order. It changed a label or a plan's order only on islands with bug 3's tie, which may explain the two plans that weren't followed up above.
- A chain of 1,000 flocks, a dealer with 3,000 moves that each lack an end, and ten years of sales by 1,000 flocks each took under 3 seconds.

### Bugs

**4. A sale in two lots, however long ago, makes the seller's home only possible, for a departure that isn't missing.**
- Input: 40 of B go from HB to Mart on 2 September 2019, with `some_stayed` true. On the 3rd, 20 go on to X, without `some_stayed`. On the 4th, the other 20 go to Y. In October 2026, A goes to HB on the 2nd and home on the 9th, and C goes from HC to HA on the 12th and home on the 13th. These, and the move to Y, give `some_stayed` as false. Ask with `--visits 1 --seen HA`.
- Right: HB is recorded, and gets the visit, as the earlier contact. README.md calls a contact possible if a report is missing, or it's unclear where the sheep were. Here every report is in, the counts add up, and the only move off HB says that some stayed. At most, B's second day at Mart in 2019 is in doubt. HB does get the visit if the move to X gives `some_stayed` as true.
- Seen: HC gets the visit, and HB is under "No time for", as below. Nothing printed names the 2019 sale, so the veterinarian can't check the reason. The list has HB, X and Y as possible too.

      2. HB (possible)
        B, possible contact [possible: no departure found for B]
          2026-10-02 09:00 at HB: B was with A [possible: no departure found for B]

- Where 1,000 flocks sell like that each year, the list has `0 recorded, 1001 possible`, against `1001 recorded, 0 possible` if each first lot gives `some_stayed` as true.
- A flock that comes to Mart between two such lots is fairly called possible, but the reason given is "no arrival found", though every arrival is reported.

### For the owner to decide

Each follows from a rule in README.md or NOTES.md, was tried, and could hurt. The first two lose a holding with no warning.

7. **Should one move under two document numbers be able to clear a holding?** 200 of A go to Hill on the 2nd. On the 5th, 100 go to Mart without `some_stayed`, and each register gives that move its own number. B goes to Hill on the 20th. Only Mart is listed, with no shortfall, though 100 are still on the hill. With one number, Hill and B are possible. README.md gives this slip only as a cause of needless visits.
8. **Should an old sale switch off the rule for moves that only the market reports?** The farm reported 10 of A leaving HA in 2019 without `some_stayed`, and 10 more on 1 September 2026 with it true. On the 2nd of October, the market alone reports 10 leaving, without it. B visits HA on the 10th. Neither HA nor HB is listed, though the farm's last word is that sheep stayed. Without the 2019 move, both are possible. The owner has decided that the rule ends once a flock has been clear of home, but here a later report shows it there again.
9. **Should a flock that met the affected one be ranked by a longer, earlier chain?** The complaint reaches D at HD on the 5th, through B, C and E. Part of A then grazes HD from the 7th to the 28th. With `--visits 2 --seen HA`, HD is under "No time for", behind a second-hand contact, and D's chain doesn't show its three weeks with A.
10. **Should a missing arrival outlast every later departure?** In 2019, two lots of 20 of A went to Mart, one with no arrival, and all 40 came home with `some_stayed` false. A went and left again in 2020 and 2025, with full papers. A is still "possibly here since 2019-09-02", so B, at Mart on the 20th, is a possible contact, as any other visitor would be.
11. **Should `some_stayed` be believed when the counts leave none?** README.md says that it's whether only part of the flock went, so a register could give it as true on each move of a lot. 40 of A go to Mart on the 2nd and on to Works on the 3rd, both in that way. With `--abattoir Works`, Mart is a recorded visit, and B, there on the 20th, is a recorded contact of lambs that are dead. No discrepancy is shown.
12. **Should three damaged answers stop all questions to a register that's up?** A to H meet at Mart and go home. C, D and E each have a move from 2015 to `"Common "`, with a stray space. The farm register is then asked nothing more, so HF, HG and HH are missing too, though their records are sound. It's marked INCOMPLETE and exits with 3, but asking again can't help.
13. **Should a move that hasn't happened make contacts?** 10 of A are booked to leave for Mart on 15 January 2027, a week ahead. A is then possible at Mart for all past time, and B, there on 20 October, is a possible contact. The date is shown as a discrepancy. A move of 0 animals from HA to HB, as a canceled one might be reported, makes B a recorded contact, with no discrepancy.
