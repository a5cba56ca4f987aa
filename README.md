# Crew Bidding

Monthly trip bidding for a small airline. A planner posts next month's trips, by hand or from a spreadsheet, and keeps the seniority list. Pilots rank trips in private, with a preview of what would fit. At the deadline the app goes down the list, and grants each wish that still fits. Each pilot gets a schedule with a reason for every refusal, and the planner gets the roster, the uncovered trips and who has room for them.

After the award, the planner covers the month from the roster. They assign, move, take off, retime, cancel and add trips, or have **Fill the gaps** propose a pilot for each uncovered one. A trip has to fit its pilot as a wish would, when it's assigned and when it's retimed. The award stays as it was, each month keeps a history of its changes, and pilots are mailed about their own.

The maximum limits a pilot's flying in a calendar month. **For a trip that runs past the end of its month, that's an estimate.** The app has no hours for single days, so it shares the trip's flying between the two months by the time that passes before and after midnight at base.

NOTES.md has the rules in full.

## Limits that remain

- **A trip's flying is what the planner enters.** The app can't know what was really flown, so once a pilot's trip has reported, it can only be retimed. If it was cut short, retime it to what was flown and add a trip for the rest. If it hasn't really begun, retime it to report later, and it can be moved again.
- **A delay that breaks a limit can't be recorded until the clash is removed,** as by taking the pilot's next trip off them. Until then the roster has the old figures. If the trips that clash have all really been flown, the true figures can't be entered.
- **Mail about bidding and schedules can wait for any length of time.** While a mail setting is missing or malformed, it's held, and the log says so at the start. If the relay is down or refuses it, as for a wrong login or sender, it's tried again after waits of up to about ten minutes, and the log has the failures. A start with good settings sends it at once. Mail to an address that doesn't exist is tried until that person is disabled or their invitation is withdrawn. Invitations and password resets are still given up, after three days of failing or once the relay refuses them.
- **The server can't tell that a setting is wrong if the relay takes the mail.** So a SITE_URL for the wrong site sends links that lead there, and `SMTP=log` counts a mail as sent once it's printed.

## Starting it

    stet build
    ADMIN_EMAIL=you@example.com ADMIN_PASSWORD=… SMTP=log tmp/main

Open http://127.0.0.1:8080, sign in, invite your pilots under People, and set up a month. `SMTP=log` prints each mail, with its invitation link, in place of sending it. An admin is a planner who also gives out roles, and can demote or disable any other admin.

`stet prove --thorough` and `stet test --thorough --scripts` check everything. The tests need Node 22.15 or later, Chromium and Python 3.

## What's proved

A trip **fits** a pilot if all of these hold:

- It overlaps none of their other trips, in any month, and leaves the minimum rest beside each. Between trips of two months, the longer minimum applies.
- Their flying in its month stays within the maximum, counting what's carried in from the month before.
- Any part that runs into the next month fits that month's maximum, with their flying there. Until the next month opens, that part has to fit this month's maximum instead.

Of every award, at the deadline or early, given the trips that pilots have when it's made (src/promises.stet):

- The schedules and the reasons come from the saved bids, in the seniority order of that moment, and each is saved for its own pilot.
- A pilot gets an answer for each trip that they ranked, in their order, and is awarded just those that were granted.
- A wish is granted just when its trip isn't withdrawn, no senior got it, and it fits with the wishes granted above it.
- A refusal's reason is true, and so are its figures. It only mentions a senior if the trip would have fitted. If two months would have too much flying, it names the earlier.
- No trip goes to two pilots.
- A junior pilot's bid changes neither a senior's trips nor their reasons in that month (src/privacy.stet).

Of every change after an award, by hand or as part of a fill (src/cover_promises.stet):

- A trip is only given to a pilot on the seniority list. A trip that's given or retimed fits its pilot.
- The history says truly which planner made the change, when, who had the trip and what its figures were. The trip hadn't been withdrawn or canceled. Unless it was being retimed, it hadn't ended either.
- Once a pilot's trip has reported, no assignment, move, taking off or cancellation takes it from them or changes its figures.
- An added trip starts uncovered, reports in its month, lasts up to 14 days and has a new number.
- A retimed trip keeps its number and its stops, and differs in its times or its flying. It reports in its month, lasts up to 14 days and has time for its flying.
- A retiming leaves each pilot with the same trips, and changes no other trip's figures.
- No change gives a trip to two pilots (src/history.stet). This rule and the last rely on the award having given no trip twice.

Of every change to a month's limits (src/limit_promises.stet):

- A month doesn't open, and an open month's maximum isn't lowered, if any pilot carries in more than that maximum. That it's allowed otherwise, and that a refusal has the right name and figures, is only tested.

Of everything that the server can save (src/state.stet and src/validity.stet):

- Only its pilot can change a bid, and only while bidding is open and the deadline hasn't come. A bid ranks only that month's posted trips, each just once.
- Only a planner can change the seniority list, someone else's name, a month or its history, apart from the award at the deadline. Nobody is on that list twice.
- A month's trips report in it, last up to 14 days and have different numbers. While bidding is open, a posted trip can be withdrawn, but not edited or removed.
- An award, its reasons and past history never change.

Of what pilots and planners do and are sent:

- Until bidding closes, a pilot on the seniority list can add, move or remove any posted trip in their bid, apart from adding a withdrawn one. That wish ends up where they put it, and their others stay in the same order.
- A move on the seniority list leaves the other pilots in order.
- The rule behind the preview's "Ruled out" holds just when the trip is withdrawn, or wouldn't fit even as the pilot's only trip that month.
- The job that closes a month builds its award once the deadline has come. Saving it can still fail, if it's too large (see below).
- A pilot is sent the answers that were saved for them. The trips that they're sent are their award with the month's changes applied in order, each with its latest figures.
- Each line on the roster has the same trips that its pilot is sent, and each trip listed as uncovered has its latest figures. That the roster leaves out no pilot or trip, and that those listed as uncovered really have no pilot, is only tested.
- Every minute of a trip's flying counts in exactly one month. The later month's part is its share of the trip's time, rounded down (share/trip.stet).
- A planner's move changes just that trip, and is only saved if the trip is still where they saw it.
- A retiming adds one entry to the history, and is only saved if the trip is still where the planner saw it. That it saves the figures that they typed, and is refused if those that they saw are out of date, is only tested.
- Accepting a fill saves just the assignments that it showed, each of an uncovered trip, and none to a pilot who hasn't accepted their invitation.
- Fill's rules never propose a pilot who was left out or is only invited, a pilot whom the trip was taken off, or a trip whose report time has come. For each trip they pick the pilot with room who has the least flying, and the last on the list in a tie. That Fill takes the trips in order, and gives those rules the right pilots, totals, history and time, is only tested.

That bids stay secret (src/privacy.stet):

- What you're sent about months, bids, schedules, history, proposals, seniority or your own name doesn't depend on anyone else's bid or reasons, even if you're refused. A planner is only told who has bid.
- When you change your bid, neither the reply nor what's saved depends on anyone else's. The same goes for a planner's change to a month, a trip, the seniority list or an existing account, including an import, a change after the award and a fill.
- The reply to closing early depends on who has bid, and not on what they bid.
- A saved schedule says which trips its pilot got, and not how they ranked them.
- The compiler checks that bids and reasons are opened only for their own pilot, by the closing, and by the store's checks.

Where the proofs stop:

- Rest and flying go by each trip's latest figures, and not by what was really flown. A trip that's retimed to report later can be moved again.
- They take a trip's times as they were saved. Reading those from what the planner typed, in the base's time zone, is only tested, and so is finding the midnight that ends a month there.
- After the award, they say that a change which is saved fits. That one which fits is accepted, and that its refusal would have the right figures, is only tested.
- Which reason a pilot is given when several are true is only tested, except that a senior's getting the trip comes last.
- The proofs of secrecy cover the calls that src/privacy.stet lists, and for a proposal, the function that its query hands the saved data to. They don't cover invitations, the list of people, signing in, mail, how long a reply takes, or a call that's added later.
- Closing is meant to give something away. A schedule shows the planner which wishes were granted, and a refusal may tell a junior that some senior got a trip. Whoever runs the server can read its files.
- They trust Stet's libraries, such as the store, and that sign-in found the right person. They don't rule out a panic, or running out of memory.

Sizes and times were measured, on months of 1,000 trips:

- A month is awarded in one change, of up to 64 MB. On trips of 8 stops, 250 pilots who ranked 300 each closed in 1.4 seconds.
- On trips of 40 stops, 150 pilots who ranked all 1,000 couldn't be closed at all. Between two awarded months, 30 pilots could be closed early with 800 wishes each, but not with 1,000. These limits vary with the trips and the bids.
- With three months of such trips, accepting a fill of nearly all of one took 0.2 seconds for 250 pilots, and 1.5 for five pilots on very short trips.
- A month's history is saved whole at each change. That took 0.1 seconds with 1,000 entries, or with 1,500 of which most were retimings.

## What's checked at run time

The store also checks each of the rules about everything that it saves, and that an award is the award of the saved bids. A separate check, which shares only the splitting of a trip's flying with the award, refuses one that isn't legal beside all the other months or gives a trip twice. It also refuses a later change that doesn't start from where its trip is and its latest figures, gives or retimes a trip that doesn't fit, or changes more in a retiming than the times and flying. That these checks refuse a bad change is tested. That the separate one accepts a good award or change is only tested too.

A new release checks the saved trips, bids and seniority list, and that each history's trips belong in its month, before it starts. It doesn't check again the awards that an earlier release made, beyond that their trips were posted, so those keep their trips and reasons even where they break today's limits. Once a month has been changed after its award, going back to a release without histories takes a backup. So does going back to a release without retiming, once a trip has been retimed, and to the first releases, once a refusal for rest or flying has been saved. Schedules that the first release saved are put in order of date as they're read, which is only tested.

## What's only tested

- The way from a request to an export and back. Tests compare bids and their award with plain models, through the whole server, including three months with different limits that open and close in any order, with new maximums, changes, retimings and fills in between, and more changes while the trips are flown.
- That an earlier release's awards are sent as they were saved, and stop neither another month's nor a change, even where a pilot carries more than its maximum into an open month. Starting on that release's own files was tried by hand.
- That the list of people, invitations and sign-in give no bid away. The tests play a scene twice with different bids, and compare what the others are sent by every route, including a planner's edits and imports. Mail is only compared with its expected wording.
- That a pilot sees only the changes to their own schedule, with no other pilot's name, and gets one mail for each change or fill.
- Who may call what, that pilots can't see a draft, and that the seniority list has just the pilots who aren't disabled.
- That mail outlasts a missing or wrong setting.
- That the closing job runs at the deadline, and what happens with races, crashes, lost replies and stale screens.
- The roster, the planner's list of uncovered trips, and who has room for them, which are compared with the plain model as pilots come and go.
- Time zones, the import, the mail, the downloads, and all that the page shows. That includes a pilot's total for a month, their calendar file, which trips are marked as assigned, which pilots as only invited, the wording of a reason, and that it can be read whole on screens from 320 to 1,280 pixels wide.

## The page's parts

It uses Stet's look, data tables, sortable lists, dialogs, menus, tabs, toasts, tooltips, combobox, uploads and icons. The calendar and the roster's timeline are drawn by hand, since their bars run across days, which a data table's cells can't. extra/panes isn't used for the bidding screen, which scrolls as a page and turns into tabs when it's narrow, and nor is extra/zoomable for the timeline, whose names have to stay in view. A trip's pilot is chosen in the browser's own select, and not a combobox, since it groups the pilots by who has room and opens a phone's picker.

## Putting it online
Stet's pages are experimental, and `stet doc KNOWN.pages` lists their known bugs.

For a hosting service, run `stet release --verify --target x86_64-linux-gnu` and then `stet deploy docker`, which adds a Dockerfile and out/backup. Ship everything in out/, and give it these settings. `stet doc DEPLOY BACKUPS` has the rest.
- HOST=0.0.0.0 serves other machines, and PORT is 8080 by default. HOSTS lists the names that people call it by, separated by commas, such as notes.example.com or a router's nas.lan or nas.fritz.box. The server refuses any other, apart from an address or a local name such as localhost.
- STET_BEHIND_PROXY=https says that a proxy in front of it handles TLS. With no proxy, as on a local network, set it to `none`. Passwords and cookies then travel unencrypted.
- DATA is the folder that it saves in, which has to be on a disk that lasts. After the first start, set DATA_THERE=1, so that it won't start empty if that disk is missing. Back it up with `out/backup --from FOLDER --to NEW_FOLDER`, and never with cp.
- ADMIN_EMAIL and ADMIN_PASSWORD add an admin. Use an address that's yours, since its mail can reset the password. If no admin can sign in, a new address adds another.
- SMTP is the mail relay's HOST:PORT, and SMTP_LOGIN is user:password@HOST if it needs a login. MAIL_FROM is the sender's address, and SITE_URL is where a mail's links lead. Without them the server still runs, but holds its mail, and nobody can be invited or reset a password.
