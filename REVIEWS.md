# Reviews

## 2027-01-08, after retiming was added (a5f54e5)

**No bug was found.**

### What was tried

These ran on the built server, and the page in Chromium. Those that needed a later date ran as scenes.

- Awards, retimings, moves and fills against a separate model: 5,500 random steps over months that close in any order, with different limits, clock changes in six zones, the year's end and kills. One more run stopped on Havana in February 2027, where the program's time zone data (2026f) and the model's (2025b) differ by an hour.
- The retiming form while another planner retimes, moves or cancels the trip, and while the server is down. Twenty retimings of one trip at once, and a repeated call across a restart.
- Planners' queries from a visitor and from a pilot, and a planner's changes to an admin.
- Imports with seconds, offsets, open quotes and repeated headings. Years 0 and 9999, names with markup or a formula, both downloads, and a screen 320 pixels wide.
- A mail relay that keeps refusing two pilots, which didn't delay a third's mail.
- Three months of 1,000 trips, with 150 pilots who ranked 200 each. Closing took 0.2 seconds, and the roster and bidding screens opened within 2.

### For the owner to decide

README.md or NOTES.md allows each of these, and each could hurt someone. A to E are the retiming ticket's trips, with a maximum of 30 hours and a rest of 12.

1. **Flying that's already been done stops counting if its trip is moved or canceled.** Ann has A and C, which make 30:00. On 7 April at 17:59, a minute before A's release, the planner cancels it or moves it to Cy. Ann can then be given a 15:00 trip that reports at 18:00. The roster shows 30:00 and no warning, though she'd have had no rest and would fly about 45:00.
2. **A trip that really runs late can't be recorded if it breaks a limit.** Ann has A, and B at 06:00 the next day. At 17:59, moving A's release to 20:00 is refused for lack of rest, and from 18:00 A can't be changed at all. Unless B is taken off her and A is retimed before then, the roster goes on showing 12:00 of rest where she has 10:00. This is the open question in NOTES.md.
3. **A pilot can end up over next month's maximum, which SPEC.md rules out.** May is open with a maximum of 20. Bob is awarded a trip from 30 April 12:00 to 5 May 12:00, with 30:00 of flying, or has D retimed to that. His May then reads "27:00 of 20:00", and the roster gives no warning. Once May is awarded, even cutting that trip to 25:00 is refused, since he'd still be over.
4. **A trip can be assigned on dates that the planner didn't choose it for.** One planner picks Ann for C, on 12 to 14 April. Another retimes it to 24 to 26 April. The first one's Assign is saved without a question, though a retiming from that screen would have been stopped. It does have to fit her.
5. **A time in the hour that the clocks repeat always means the first.** In Denver, a release on 7 November at 01:30 and a report at 12:30 are granted together, as 12 hours apart. If the second 01:30 was meant, the rest is 11 hours, and there's no way to enter that.
6. **Very large bids can't be closed early.** With 1,000 trips of 40 stops, between two awarded months, and 150 pilots who ranked them all, the planner is told to "ask for less at once". That month did close at its deadline. README.md reports one that couldn't be closed at all, which I didn't reproduce. With 30 such pilots, closing early worked.
7. **Disabling a pilot by mistake loses their seniority,** since they come back at the bottom and the old order isn't kept. Meanwhile the list of months counts their trips as covered, and only the roster warns of them.
8. **Two pilots with the same name can't be told apart** on the seniority list, or when choosing who gets a trip, except by their hours.
