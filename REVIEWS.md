# Reviews

## 2027-01-08, after retiming was added (a5f54e5)

**No bug was found.**

### What was tried

These ran on the built server, and the page in Chromium. Those that needed a later date ran as scenes.

- Awards, retimings, moves and fills against a separate model: 5,500 random steps over months that close in any order, with different limits, clock changes in six zones, the year's end and kills. One more run stopped on Havana in February 2027, where the program's time zone data (2026f) and the model's (2025b) differ by an hour.
- The retiming form while another planner retimes, moves or cancels the trip, and while the server is down. Twenty retimings of one trip at once, and a repeated call across a restart.
- Planners' queries from a visitor and from a pilot, and a planner's changes to an admin.
- Imports with seconds, offsets, open quotes and repeated headings. Years 0 and 9999, names with markup or a formula, both downloads, and a screen 320 pixels wide.
- A mail relay that keeps refusing two pilots, which didn't delay a third's mail.
- Three months of 1,000 trips, with 150 pilots who ranked 200 each. Closing took 0.2 seconds, and the roster and bidding screens opened within 2.

### For the owner to decide

README.md or NOTES.md allows each of these, and each could hurt someone. A to E are the retiming ticket's trips, with a maximum of 30 hours and a rest of 12.

1. **Flying that's already been done stops counting if its trip is moved or canceled.** Ann has A and C, which make 30:00. On 7 April at 17:59, a minute before A's release, the planner cancels it or moves it to Cy. Ann can then be given a 15:00 trip that reports at 18:00. The roster shows 30:00 and no warning, though she'd have had no rest and would fly about 45:00.
2. **A trip that really runs late can't be recorded if it breaks a limit.** Ann has A, and B at 06:00 the next day. At 17:59, moving A's release to 20:00 is refused for lack of rest, and from 18:00 A can't be changed at all. Unless B is taken off her and A is retimed before then, the roster goes on showing 12:00 of rest where she has 10:00. This is the open question in NOTES.md.
3. **A pilot can end up over next month's maximum, which SPEC.md rules out.** May is open with a maximum of 20. Bob is awarded a trip from 30 April 12:00 to 5 May 12:00, with 30:00 of flying, or has D retimed to that. His May then reads "27:00 of 20:00", and the roster gives no warning. Once May is awarded, even cutting that trip to 25:00 is refused, since he'd still be over.
4. **A trip can be assigned on dates that the planner didn't choose it for.** One planner picks Ann for C, on 12 to 14 April. Another retimes it to 24 to 26 April. The first one's Assign is saved without a question, though a retiming from that screen would have been stopped. It does have to fit her.
5. **A time in the hour that the clocks repeat always means the first.** In Denver, a release on 7 November at 01:30 and a report at 12:30 are granted together, as 12 hours apart. If the second 01:30 was meant, the rest is 11 hours, and there's no way to enter that.
6. **Very large bids can't be closed early.** With 1,000 trips of 40 stops, between two awarded months, and 150 pilots who ranked them all, the planner is told to "ask for less at once". That month did close at its deadline. README.md reports one that couldn't be closed at all, which I didn't reproduce. With 30 such pilots, closing early worked.
7. **Disabling a pilot by mistake loses their seniority,** since they come back at the bottom and the old order isn't kept. Meanwhile the list of months counts their trips as covered, and only the roster warns of them.
8. **Two pilots with the same name can't be told apart** on the seniority list, or when choosing who gets a trip, except by their hours.

## 2027-01-08, a second look at the same code (a126c51)

**No bug was found.** This review looked where the one above didn't, mostly at what comes before the award.

### What was tried

These ran on the built server and in Chromium, apart from the lost, repeated and expired invitations, which ran as scenes.

- Bidding with double clicks, by dragging and by keyboard, and offline for 5 and 40 seconds. Back after signing out, with another pilot signing in on that browser. With 1,000 wishes, a move took a second.
- Setting up a month with a half-typed time zone, renumbering a draft's trip, and editing or opening a draft while another planner changes it.
- Invitations that were lost, repeated, expired or withdrawn, to an address in other capitals, and from a planner to someone who outranks them. ADMIN_EMAIL set to a pilot's address.
- 25 more imports, with a byte-order mark, tabs, semicolons, a notes column, "24:00" and "6:00 PM". A file whose lines end in a bare carriage return is refused as "Its cells don't match the headings".
- Upgrading from three earlier releases' own files (e1933a4, 7e2951a and 062e1e5), after a kill, with a deadline that passed while the server was down. The old reasons were kept, and their trips could be retimed.
- Data files that were cut short, altered, missing, behind a link or in use by another server. Each either gave the same history or stopped the start.
- 150 pilots following a month of 1,000 trips while each added a wish every 3 seconds. None was refused, and the slowest took 0.6 seconds.

### For the owner to decide

Each of these was seen, and each could hurt someone. The numbers go on from the list above, and A to E are the same trips.

9. **A month can get the wrong time zone, and no screen shows it afterward.** The first month's form starts with the planner's own zone. One in New York who types DEN and leaves that gets a month that says "Times are local to DEN". Ann's calendar file then has A reporting at 04:00 in Denver, not 06:00, and bidding is due to close two hours early. With May set up in the right zone, she was granted a trip at 22:00 on 1 May, 10 hours after E's release, against a minimum of 12. A month's zone can't be changed, and a month that has opened can't be deleted.
10. **Starting with a wrong mail setting throws away the mail that's waiting.** The relay is down, and A is taken off Ann. The server is restarted without SITE_URL, and E is taken off her too. Once the setting is right, neither mail comes, though NOTES.md says that she gets one for each change. Without the bad start, the first did come. The log only warns that "nobody can join, be invited or reset a password, since mail can't be sent", and the planner is told nothing. This is the nearest to a bug, but a server with no mail settings is meant to carry on without mail.
11. **Fill gives trips to someone who has never accepted their invitation.** Cy is invited at a mistyped address. With no flying and the least seniority, Cy is Fill's first choice, and gets B. The roster says "Every trip has a pilot", though Cy can't sign in or get the mail. Neither the proposal nor the roster marks Cy as only invited.
12. **A pilot whose wishes have all been withdrawn still counts as having bid.** Bob ranks only D, and the planner withdraws it, which mails nobody. Closing early then says "Every pilot has bid", and Bob is awarded nothing. Telling the planner would give away part of his bid, but Bob could be told.
13. **A month that's too large to award is stuck, and only the log says so.** This reproduces what README.md reports and gap 6 didn't, with 200 pilots who each ranked 1,000 trips of 40 stops. After the deadline, the planner's and the pilots' screens still say "Open for bids". Closing, moving the deadline, withdrawing a trip and removing a wish are all refused with "Bidding for April 2027 has closed". The retries held up other saves for up to 3.6 seconds, though another month still closed. It was awarded once the 15 most junior pilots were disabled, which costs them their bids and their seniority.
14. **A schedule can have no day off.** Bob was granted six trips that touch all 30 days of April, with 38:05 of flying and 12 hours or more between them. His own screen says "Days off 0", and the roster gives no warning. NOTES.md leaves weekly limits to the planner, who isn't shown that figure.
