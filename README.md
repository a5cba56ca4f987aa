# Crew Bidding

Monthly trip bidding for a small airline. A planner posts next month's trips, by hand or from a spreadsheet, and keeps the seniority list. Pilots rank trips in private, with a preview of what would fit. At the deadline the app goes down the list, and grants each wish that still fits. Each pilot gets a schedule with a reason for every refusal, and the planner gets the roster, the uncovered trips and who has room for them.

After the award, the planner covers the month from the roster. They assign, move, take off, retime, cancel and add trips, or have **Fill the gaps** propose a pilot for each uncovered one. A trip has to fit its pilot as a wish would, when it's assigned and when it's retimed. The award stays as it was, each month keeps a history of its changes, and pilots are mailed about their own.

The maximum limits a pilot's flying in a calendar month. **For a trip that runs past the end of its month, that's an estimate.** The app has no hours for single days, so it shares the trip's flying between the two months by the time that passes before and after midnight at base.

NOTES.md has the rules in full.

## Starting it

    stet build
    ADMIN_EMAIL=you@example.com ADMIN_PASSWORD=… SMTP=log tmp/main

Open http://127.0.0.1:8080, sign in, invite your pilots under People, and set up a month. `SMTP=log` prints each mail, with its invitation link, in place of sending it. An admin is a planner who also gives out roles, and can demote or disable any other admin.

`stet prove --thorough` and `stet test --thorough --scripts` check everything. The tests need Node 22.15 or later, Chromium and Python 3.

## What's proved

Of every award that the server can save, at the deadline or early, given the trips that pilots have when it's made (src/promises.stet):

- The schedules and the reasons are the award of the saved bids, in the seniority order of that moment, and each is saved for its own pilot.
- A pilot gets an answer for each trip that they ranked, in their order, and is awarded just those that were granted. A wish is granted if it fits with those granted above it, and no senior got it. Otherwise it has a reason that's true, which only mentions a senior if the trip would have fitted.
- No trip goes to two pilots.
- No wish is granted that takes a pilot's flying in a calendar month past the maximum, counting what's carried in. The part that runs on fits the next month's maximum, with the pilot's flying there, if that month has been awarded, and otherwise fits this month's by itself. A refusal for too much flying has the earlier month that would be over, its total and the maximum that was used.
- No schedule has overlapping trips or too little rest. Both count the pilot's trips in every other month, and between trips of two months the longer minimum applies, which is the one that a refusal gives. The code only looks at the months on either side, and the proof that this is enough fails if the longest trip or the longest rest is raised too far (src/neighbors.stet).
- A junior pilot's bid changes neither the trips nor the reasons that are saved for a senior in that month (src/privacy.stet).

Of every change after an award, whether it's made by hand or as part of a fill (src/cover_promises.stet):

- A trip only goes to a pilot on the seniority list. A trip that's given or retimed leaves its pilot their rest beside all the other trips that they then have, in any month, and takes no calendar month that it adds flying to past the maximum.
- The history says truly which planner made the change, when, which pilot had the trip, if any, and what its figures were. The trip hadn't been released, withdrawn or canceled.
- An added trip starts uncovered, reports in its month, lasts up to 14 days and has a new number.
- A retimed trip keeps its number and its stops, and differs in its times or its flying. It reports in its month, lasts up to 14 days, has time for its flying and ends in the future.
- After a retiming, each pilot has the same trips, and only that one has new figures, provided that the award gave no trip twice.
- No history gives a trip to two pilots, even with different figures, unless the award already did (src/history.stet).

Of everything that the server can save (src/state.stet and src/validity.stet):

- Only its pilot can change a bid, and only while bidding is open and the deadline hasn't come. A bid ranks only that month's posted trips, each just once.
- Only a planner can change the seniority list, someone else's name, a month or its history, apart from the award at the deadline. Nobody is on that list twice.
- A month's trips report in it, last up to 14 days and have different numbers. Once bidding opens, a posted trip can only be withdrawn.
- An award, the reasons that are saved with it and past history never change.

Of single calls:

- A pilot on the seniority list can change their bid in time for any posted trip, apart from adding a withdrawn one. That wish ends up where they put it, and their other wishes all stay, in the same order. A move on the seniority list leaves the other pilots in order too.
- Every minute of a trip counts in exactly one of the two months, and the later one's part is its share of the trip's time, rounded down (share/trip.stet).
- A pilot who asks for their schedule is sent the answers that were saved for them. The trips that they're sent are their award with the month's history applied in order, each with its latest figures. Their line on the planner's roster has those same trips, and an uncovered trip has its latest figures there too.
- A planner's move that's saved moves just that trip, from where they saw it. A retiming adds one entry to the history, for that trip, where they saw it. That it has the figures that they typed, and is refused if those that they saw are out of date, is only tested. Accepting a proposal saves just the assignments that it showed, each of an uncovered trip.
- Given a month's history and the time, Fill never proposes a pilot who was left out, one whom the trip was taken off, or a trip whose latest report time has come. Its rule for one trip picks, of those who could take it, the pilot with the least flying, and the last on the list in a tie. That it applies that rule to each trip in order, with the right totals, is only tested.
- When the closing job runs on a month that's due, it builds the award. Saving it can still fail, if it's too large (see below).
- The rule by which the preview calls a wish "Ruled out" holds just when the trip is withdrawn, or wouldn't fit even as the pilot's only trip that month.

That bids stay secret (src/privacy.stet):

- What a query about months, bids, schedules, history, proposals, seniority or your own name sends you, even as a refusal, doesn't depend on anyone else's saved bid or reasons. A planner is only told who has bid.
- Nor does the reply to a change of your own bid, or to a planner's change to a month, a trip, the seniority list or an existing account, including an import, a change after the award and a fill. What those save doesn't either. The reply to closing early depends only on who has bid.
- A saved schedule says which trips its pilot got, and not how they ranked them.
- The compiler checks that bids and reasons are opened only for their own pilot, by the closing, and by the store's checks.

Where the proofs stop:

- They trust Stet's libraries, such as the store, and that sign-in found the right person. They're about calls that return, so they don't rule out a panic, or running out of memory. A month is awarded in one change, of up to 64 MB. With 1,000 trips, 250 pilots who ranked 300 each closed in 1.4 seconds, on trips of 8 stops. 150 who ranked all 1,000, on trips of 40 stops, couldn't be closed at all. On such trips, between two awarded months, 30 pilots could be closed early with 800 wishes each, but not with 1,000.
- They say that a change which is saved fits. That one which fits is accepted, and that a refusal's figures are right, is only tested. With three months of 1,000 trips of 40 stops, accepting a fill of nearly all of one took 0.2 seconds for 250 pilots, and 1.5 for five pilots on very short trips. A month's history is saved whole at each change, which took 0.1 seconds with 1,000 entries, or with 1,500 of which most were retimings.
- They take a trip's times as they were saved. Reading those from what the planner typed, in the base's time zone, is only tested, and so is finding the midnight that ends a month there.
- Which reason is given when several kinds are true is only tested, apart from a senior's coming last.
- The proofs of secrecy cover the exports that src/privacy.stet lists, and not one that's added later, or mail, or how long a reply takes.
- Closing is meant to give something away. A schedule shows the planner which wishes were granted, and a refusal may tell a junior that some senior got a trip. Whoever runs the server can read its files.

## What's checked at run time

The store also checks each of the rules about everything that it saves, and that an award is the award of the saved bids. A separate check, which shares only the splitting of a trip's flying with the award, refuses one that isn't legal beside all the other months or gives a trip twice. It also refuses a later change that doesn't start from where its trip is and its latest figures, gives or retimes a trip that doesn't fit, or changes more in a retiming than the times and flying. That these checks refuse a bad change is tested. That the separate one accepts a good award or change is only tested too.

A new release checks the saved trips, bids and seniority list, and that each history's trips belong in its month, before it starts. It doesn't check again the awards that an earlier release made, beyond that their trips were posted, so those keep their trips and reasons even where they break today's limits. Once a month has been changed after its award, going back to a release without histories takes a backup. So does going back to a release without retiming, once a trip has been retimed, and to the first releases, once a refusal for rest or flying has been saved. Schedules that the first release saved are put in order of date as they're read, which is only tested.

## What's only tested

- The way from a request to an export and back. Tests compare bids and their award with plain models, through the whole server, including three months with different limits that close in any order, with changes, retimings and fills in between.
- That an earlier release's awards are sent as they were saved, and stop neither another month's nor a change. Starting on that release's own files was tried by hand.
- That the list of people, invitations and sign-in give no bid away. The tests play a scene twice with different bids, and compare what the others are sent by every route, including a planner's edits and imports. Mail is only compared with its expected wording.
- That a pilot sees only the changes to their own schedule, with no other pilot's name, and gets one mail for each change or fill.
- Who may call what, that pilots can't see a draft, and that the seniority list has just the pilots who aren't disabled.
- That the closing job runs at the deadline, and what happens with races, crashes, lost replies and stale screens.
- The roster, the planner's list of uncovered trips, and who has room for them, which are compared with the plain model as pilots come and go.
- Time zones, the import, the mail, the downloads, and all that the page shows. That includes a pilot's total for a month, their calendar file, which trips are marked as assigned, the wording of a reason, and that it can be read whole on screens from 320 to 1,280 pixels wide.

## The page's parts

It uses Stet's look, data tables, sortable lists, dialogs, menus, tabs, toasts, tooltips, combobox, uploads and icons. The calendar and the roster's timeline are drawn by hand, since their bars run across days, which a data table's cells can't. extra/panes isn't used for the bidding screen, which scrolls as a page and turns into tabs when it's narrow, and nor is extra/zoomable for the timeline, whose names have to stay in view. A trip's pilot is chosen in the browser's own select, and not a combobox, since it groups the pilots by who has room and opens a phone's picker.

## Putting it online
Stet's pages are experimental, and `stet doc KNOWN.pages` lists their known bugs.

For a hosting service, run `stet release --verify --target x86_64-linux-gnu` and then `stet deploy docker`, which adds a Dockerfile and out/backup. Ship everything in out/, and give it these settings. `stet doc DEPLOY BACKUPS` has the rest.
- HOST=0.0.0.0 serves other machines, and PORT is 8080 by default. HOSTS lists the names that people call it by, separated by commas, such as notes.example.com or a router's nas.lan or nas.fritz.box. The server refuses any other, apart from an address or a local name such as localhost.
- STET_BEHIND_PROXY=https says that a proxy in front of it handles TLS. With no proxy, as on a local network, set it to `none`. Passwords and cookies then travel unencrypted.
- DATA is the folder that it saves in, which has to be on a disk that lasts. After the first start, set DATA_THERE=1, so that it won't start empty if that disk is missing. Back it up with `out/backup --from FOLDER --to NEW_FOLDER`, and never with cp.
- ADMIN_EMAIL and ADMIN_PASSWORD add an admin. Use an address that's yours, since its mail can reset the password. If no admin can sign in, a new address adds another.
- SMTP is the mail relay's HOST:PORT, and SMTP_LOGIN is user:password@HOST if it needs a login. MAIL_FROM is the sender's address, and SITE_URL is where a mail's links lead.
