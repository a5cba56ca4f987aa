# Crew Bidding

Crew Bidding is a web app in which a small airline's pilots bid for next month's trips. A planner posts the trips and keeps the seniority list, and each pilot ranks trips in private. At the deadline the app goes down the list, and grants each wish that still fits. Each pilot gets a schedule with a reason for every refusal, and the planner gets the roster and the trips that are left uncovered.

After the award, the planner covers the month from the roster. They can assign, move, take off, retime, cancel and add trips, or have **Fill the gaps** propose a pilot for each uncovered one. The award stays as it was, the month keeps a history of its changes, and pilots are mailed about their own.

NOTES.md has the finer rules, and AGENTS.md shows a programmer around the code.

## Try a month

These commands build the app, write four trips for next month to tmp/trips.csv, and start the server. Run them in this folder, with Stet and Python 3 installed.

```sh
stet build
month=$(python3 -c 'from datetime import *; print(f"{date.today().replace(day=1) + timedelta(31):%Y-%m}")')
cat > tmp/trips.csv <<END
trip,report,release,flying,stops
A,$month-16 06:00,$month-18 18:00,15:00,ORD BOS
B,$month-19 05:59,$month-19 18:00,6:00,SFO
C,$month-22 06:00,$month-24 18:00,15:00,SEA ANC
D,$month-26 06:00,$month-26 18:00,5:00,PHX
END
DATA=tmp/example ADMIN_EMAIL=admin@example.com ADMIN_PASSWORD=a-password SMTP=log tmp/main
```

`SMTP=log` prints each mail in the terminal in place of sending it. The server keeps its data in tmp/example, so delete that folder to start again.

1. **Sign in.** Open http://127.0.0.1:8080, and sign in as admin@example.com with the password `a-password`. An admin is a planner who also gives out roles, and can demote or disable any other admin.
2. **Invite two pilots.** Under **People**, use **Invite someone** for Ann, at ann@example.com, and then for Bob, at bob@example.com. Ann is the senior, since she was invited first.
3. **Set up the month.** Under **Months**, press **Set up a month**, which offers next month first. Enter DEN as the airport, choose America/Denver as the time zone, and have bidding close late on the last day of this month. Leave the rest at 12 hours and the maximum at 85, and press **Create month**.
4. **Import the trips.** Press **Import**, and choose tmp/trips.csv. Then press **Open bidding** and **Open now**.
5. **Bid as Ann.** Open the link in her invitation, which is in the terminal. Choose a password of at least 8 characters, and sign in with it. Open the month, and add A and then B. A bid is saved as it's made.
6. **Bid as Bob.** Do the same with his link, and add A, B and C.
7. **Close bidding.** Sign out, and sign in as the admin again. Open the month, and press **Close bidding** and **Close and award**. The roster shows that Ann has A, Bob has B and C, and D is uncovered.
8. **Read the schedules.** Sign in as each pilot, and open the month. Beside their schedule is what became of each wish:

| Pilot | Wish | Answer | Reason |
|-|-|-|-|
| Ann | A | Granted | |
| Ann | B | Refused | Leaves only 11:59 of rest after A, which you ranked higher. You need 12:00. |
| Bob | A | Refused | A more senior pilot got it. |
| Bob | B | Granted | |
| Bob | C | Granted | |

src/example.tests follows these steps.

## When a trip fits

A trip **fits** a pilot if all of these hold. The same test applies to a wish, an assignment and a retiming.

- It overlaps none of their other trips, in any month, and leaves the minimum rest beside each. Between trips of two months, the longer minimum applies.
- Their flying in its month stays within the maximum, counting what's carried in from the month before.
- Any part that runs into the next month fits that month's maximum, with their flying there. Until the next month opens, that part has to fit this month's maximum instead.

The maximum limits a pilot's flying in a calendar month. **For a trip that runs past the end of its month, that's an estimate.** The app has no hours for single days, so it shares the trip's flying between the two months by the time that passes before and after midnight at base.

## Limits to know about

- **Check the time zone when you set up a month.** The first month's zone starts as the planner's own, and not the airport's. A month's zone is never shown afterward and can't be changed. A wrong one shifts the deadline, the calendar files and the rest beside other months' trips.
- **A schedule may have no day off, and nothing warns of that.** The app only enforces the rest between trips and the monthly maximum. The planner answers for the rest inside a trip, and for any weekly or yearly limit.
- **A trip's flying is what the planner enters.** The app can't know what was really flown, so once a pilot's trip has reported, it can only be retimed. If it was cut short, retime it to what was flown and add a trip for the rest. If it hasn't really begun, retime it to report later, and it can be moved again.
- **A delay that breaks a limit can't be recorded until the clash is removed,** as by taking the pilot's next trip off them. Until then the roster has the old figures. If the trips that clash have all really been flown, the true figures can't be entered.
- **A month that's too large to award still says "Open for bids".** After its deadline it takes no bids or changes and has no schedules, and only the log says why. "Sizes and times" has the figures.
- **Mail about bidding and schedules can wait for any length of time.** While a mail setting is missing or malformed, it's held, and the log says so at the start. If the relay is down or refuses it, it's tried again after waits of up to about ten minutes, and the log has the failures. A start with good settings sends it at once. Mail to an address that doesn't exist is tried until that person is disabled or their invitation is withdrawn. Invitations and password resets are given up, after three days of failing or once the relay refuses them.
- **The server can't tell that a setting is wrong if the relay takes the mail.** So a SITE_URL for the wrong site sends links that lead there, and `SMTP=log` counts a mail as sent once it's printed.

## What's proved

A proof covers every input, where a test covers only those that it tries. Each group below lists its proved promises, and then what's only tested on the same subject. To check them all, run `stet prove --thorough` and then `stet test --thorough --scripts`. The tests need Node 22.15 or later, Chromium and Python 3.

### Bids stay secret

- What you're sent about months, bids, schedules, history, proposals, seniority or your own name doesn't depend on anyone else's bid or reasons, even if you're refused. A planner is only told who has bid.
- When you change your bid, neither the reply nor what's saved depends on anyone else's. The same goes for a planner's change to a month, a trip, the seniority list or an existing account, including an import, a change after the award and a fill.
- The reply to closing early depends on who has bid, and not on what they bid.
- A saved schedule says which trips its pilot got, and not how they ranked them.
- The compiler checks that bids and reasons are opened only for their own pilot, by the closing, and by the store's checks.

These proofs cover the calls that src/privacy.stet lists, and not one that's added later. For a proposal the proof has two parts: the function that works it out gives no bid away, and the query sends just that function's answer or refusal for the saved data, unless the store's read fails. The proofs don't cover invitations, the list of people, signing in, mail or how long a reply takes. For the first three, tests play a scene twice with different bids, and compare what the others are sent by every route. Mail is only compared with its expected wording.

Closing is meant to give something away. A schedule shows the planner which wishes were granted, and a refusal may tell a junior that some senior got a trip. Whoever runs the server can read its files.

### A bid is its pilot's own

- Only its pilot can change a bid, and only while bidding is open and the deadline hasn't come. A bid ranks only that month's posted trips, each just once.
- Until then, a pilot on the seniority list can add, move or remove any posted trip, apart from adding a withdrawn one. That wish ends up where they put it, and their others stay in the same order.
- While bidding is open, a posted trip can be withdrawn, but not edited or removed.
- The rule behind the preview's "Ruled out" holds just when the trip is withdrawn, or wouldn't fit even as the pilot's only trip that month.

### The award is fair, and its reasons are true

These hold of every award, at the deadline or early, given the trips that pilots have when it's made (src/award_promises.stet).

- The schedules and the reasons come from the saved bids, in the seniority order of that moment, and each is saved for its own pilot.
- A junior pilot's bid changes neither a senior's trips nor their reasons in that month.
- A pilot gets an answer for each trip that they ranked, in their order, and is awarded just those that were granted.
- A wish is granted just when its trip isn't withdrawn, no senior got it, and it fits with the wishes granted above it.
- A refusal's reason is true, and so are its figures. It only mentions a senior if the trip would have fitted. If two months would have too much flying, it names the earlier.
- No trip goes to two pilots.
- An award and its reasons never change.
- The job that closes a month builds its award once the deadline has come. Saving it can still fail, if it's too large.

That the job runs at the deadline is only tested. So is which reason a pilot is given when several are true, except that a senior's getting the trip comes last.

### Flying stays within each month's maximum

- Every award, assignment and retiming keeps to the maximums in "When a trip fits".
- Every minute of a trip's flying counts in exactly one month. The later month's part is its share of the trip's time, rounded down.
- A month doesn't open, and an open month's maximum isn't lowered, if any pilot carries in more than that maximum (src/limit_promises.stet).

That a month may open or be lowered otherwise, and that a refusal has the right name and figures, is only tested.

### A change after the award keeps schedules legal

These hold of every change, whether it's made by hand or as part of a fill (src/cover_promises.stet).

- A trip is only given to a pilot on the seniority list. A trip that's given or retimed fits its pilot.
- Once a pilot's trip has reported, no assignment, move, taking off or cancellation takes it from them or changes its figures.
- A planner's move changes just that trip, and a retiming adds just one entry to the history. Each is only saved if the trip is still where the planner saw it.
- An added trip starts uncovered, reports in its month, lasts up to 14 days and has a new number.
- A retimed trip keeps its number and its stops, and differs in its times or its flying. It reports in its month, lasts up to 14 days and has time for its flying.
- No change gives a trip to two pilots. A retiming leaves each pilot with the same trips, and changes no other trip's figures. Both rely on the award having given no trip twice.
- The history says truly which planner made the change, when, who had the trip and what its figures were. The trip hadn't been withdrawn or canceled. Unless it was being retimed, it hadn't ended either.
- Past history never changes.

These say that a change which is saved fits. That one which fits is accepted, and that a refusal has the right figures, is only tested. It's also only tested that a retiming saves the figures that were typed, and is refused if those that the planner saw are out of date.

### Fill saves what it showed

- Accepting a fill saves just the assignments that it showed, each of an uncovered trip, and none to a pilot who hasn't accepted their invitation.
- Fill's rules never propose a pilot who was left out or is only invited, a pilot whom the trip was taken off, or a trip whose report time has come.
- For each trip they pick the pilot with room who has the least flying, and the last on the list in a tie.

That Fill takes the trips in order, and gives those rules the right pilots, totals, history and time, is only tested.

### Pilots and planners are sent the same schedules

- A pilot is sent the answers that were saved for them. The trips that they're sent are their award with the month's changes applied in order, each with its latest figures.
- Each line on the roster has the same trips that its pilot is sent, and each trip listed as uncovered has its latest figures.

That the roster leaves out no pilot or trip, that those listed as uncovered really have no pilot, and who has room for them, are only tested, against a plain model as pilots come and go. It's also only tested that a pilot sees just the changes to their own schedule, with no other pilot's name, and gets one mail for each change or fill.

### Only planners run the month

- Only a planner can change the seniority list, someone else's name, a month or its history, apart from the award at the deadline.
- Nobody is on the seniority list twice, and a move on it leaves the other pilots in order.
- A month's trips report in it, last up to 14 days and have different numbers.

Who may call what, that pilots can't see a draft, and that the list has just the pilots who aren't disabled, are only tested.

### Where all of the proofs stop

- Rest and flying go by each trip's latest figures, and not by what was really flown. A trip that's retimed to report later can be moved again.
- The proofs take a trip's times as they were saved. Reading those from what the planner typed, in the base's time zone, is only tested, and so is finding the midnight that ends a month there.
- They trust Stet's libraries, such as the store, and that sign-in found the right person. They don't rule out a panic, or running out of memory.

## What else is only tested

- The way from a request to the code and back is only tested. Tests compare bids and their award with plain models, through the whole server. One model has three months with different limits that open and close in any order, with changes of every kind before and while the trips are flown.
- Races, crashes, lost replies and stale screens are simulated, and so is mail outlasting a missing or wrong setting.
- Time zones, the import, the mail, the downloads and all that the page shows are only tested. That includes a pilot's total for a month, their calendar file, which trips are marked as assigned and which pilots as only invited. It also includes the wording of a reason, and that it can be read whole on screens from 320 to 1,280 pixels wide.
- Tests show that an earlier release's awards are sent as they were saved, and stop neither another month's nor a change, even where a pilot carries more than its maximum into an open month. Starting on that release's own files was tried by hand.

## What's checked at run time

Before it saves anything, the store checks again who may change what, that bids and trips are proper, that awards and past history stay as they were, and that an award is the award of the saved bids.

A separate check, which shares only the splitting of a trip's flying with the award, refuses an award that isn't legal beside all the other months or gives a trip twice. It also refuses a later change that doesn't start from where its trip is and its latest figures, gives or retimes a trip that doesn't fit, or changes more in a retiming than the times and flying. That these checks refuse a bad change is only tested, and so is that the separate one accepts a good award or change.

Before it starts, a new release checks the saved trips, bids and seniority list, and that each history's trips belong in its month. It doesn't check an earlier release's awards again, beyond that their trips were posted, so those keep their trips and reasons even where they break today's limits. Schedules that the first release saved are put in order of date as they're read, which is only tested.

## Sizes and times

These were measured on months of 1,000 trips, which is the most that a month can have.

- A month is awarded in one change, of up to 64 MB. On trips of 8 stops, 250 pilots who ranked 300 each closed in 1.4 seconds.
- On trips of 40 stops, 150 pilots who ranked all 1,000 couldn't be closed at all. Between two awarded months, 30 pilots could be closed early with 800 wishes each, but not with 1,000. These limits vary with the trips and the bids.
- With three months of such trips, accepting a fill of nearly all of one took 0.2 seconds for 250 pilots, and 1.5 for five pilots on very short trips.
- A month's history is saved whole at each change. That took 0.1 seconds with 1,000 entries, or with 1,500 of which most were retimings.

## The page's parts

The page uses Stet's look, data tables, sortable lists, dialogs, menus, tabs, toasts, tooltips, combobox, uploads and icons. The calendar and the roster's timeline are drawn by hand, since their bars run across days, which a data table's cells can't. extra/panes isn't used for the bidding screen, which scrolls as a page and turns into tabs when it's narrow, and nor is extra/zoomable for the timeline, whose names have to stay in view. A trip's pilot is chosen in the browser's own select, and not a combobox, since it groups the pilots by who has room and opens a phone's picker.

## Putting it online

Stet's pages are experimental, and `stet doc KNOWN.pages` lists their known bugs.

For a hosting service, run `stet release --verify --target x86_64-linux-gnu` and then `stet deploy docker`, which adds a Dockerfile and out/backup. Ship everything in out/, and give it these settings. `stet doc DEPLOY BACKUPS` has the rest.
- HOST=0.0.0.0 serves other machines, and PORT is 8080 by default. HOSTS lists the names that people call it by, separated by commas, such as notes.example.com or a router's nas.lan or nas.fritz.box. The server refuses any other, apart from an address or a local name such as localhost.
- STET_BEHIND_PROXY=https says that a proxy in front of it handles TLS. With no proxy, as on a local network, set it to `none`. Passwords and cookies then travel unencrypted.
- DATA is the folder that it saves in, which has to be on a disk that lasts. After the first start, set DATA_THERE=1, so that it won't start empty if that disk is missing. Back it up with `out/backup --from FOLDER --to NEW_FOLDER`, and never with cp.
- ADMIN_EMAIL and ADMIN_PASSWORD add an admin, whose password needs at least 8 characters. Use an address that's yours, since its mail can reset the password. If no admin can sign in, a new address adds another.
- SMTP is the mail relay's HOST:PORT, and SMTP_LOGIN is user:password@HOST if it needs a login. MAIL_FROM is the sender's address, and SITE_URL is where a mail's links lead. Without them the server still runs, but holds its mail, and nobody can be invited or reset a password.

Going back to an earlier release can take a backup. It does for a release without histories once a month has been changed after its award, for one without retiming once a trip has been retimed, and for the first releases once a refusal for rest or flying has been saved.
