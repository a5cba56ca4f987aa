# Crew Bidding

Monthly trip bidding for a small airline. A planner posts next month's trips, by hand or from a spreadsheet, and keeps the seniority list. Pilots rank trips in private, with a preview of what would fit. At the deadline the app goes down the list, and grants each wish that still fits. Each pilot gets a schedule with a reason for every refusal, and the planner gets the roster, the uncovered trips and who has room for them.

NOTES.md has the rules in full, and the questions that the brief left open.

## Starting it

    stet build
    ADMIN_EMAIL=you@example.com ADMIN_PASSWORD=… SMTP=log tmp/main

Open http://127.0.0.1:8080, sign in, invite your pilots under People, and set up a month. `SMTP=log` prints each mail, with its invitation link, in place of sending it. An admin is a planner who also gives out roles, and can demote or disable any other admin.

`stet prove --thorough` and `stet test --thorough --scripts` check everything. The tests need Node 22.15 or later, Chromium and Python 3.

## What's proved

For any trips, limits and bids that the award is given (share/fitting.stet and src/awarding.stet):

- A junior pilot's bid changes neither the trips nor the reasons that a senior gets in that month.
- No trip goes to two pilots.
- No schedule has overlapping trips, too little rest or too much flying. Overlaps and rest count the trips that the pilot is given as having in the months on either side.
- Each wish is answered in the pilot's order. It's granted if it fits with those granted above it, and otherwise has a reason that's true. Nobody gets a trip that they didn't ask for.

For every change that the server can save (src/state.stet):

- Only its pilot can change a bid, and only while bidding is open and the deadline hasn't come.
- Only a planner can change the seniority list or a month, apart from the award at the deadline.
- An award, and the reasons that are saved with it, never change.

The compiler also checks that bids and refusals are opened in just two functions. One is proved to open only the given user's own, and the other is private to the closing.

## What's checked at each save

These aren't proved of the whole server, but a change that breaks one isn't saved: an award is legal beside all the other months and gives each trip once, a trip that's open to bids can only be withdrawn, and nobody is on the seniority list twice.

## What's only tested

- Gathering the bids, the seniority order and the neighboring months' trips for the award, and saving each result for the right pilot.
- That no reply gives a bid away. The tests play a scene twice with different bids, and compare what the others are sent. A schedule does show the planner which wishes were granted, and whoever runs the server can read its files.
- Closing at the deadline, and what happens with races, crashes, lost replies and stale screens.
- Time zones, the import, the mail, the downloads, and all that the page shows, including the wording of a reason.

## The page's parts

It uses Stet's look, data tables, sortable lists, dialogs, menus, tabs, toasts, tooltips, combobox, uploads and icons. The calendar and the roster's timeline are drawn by hand, since their bars run across days, which a data table's cells can't. extra/panes isn't used for the bidding screen, which scrolls as a page and turns into tabs when it's narrow, and nor is extra/zoomable for the timeline, whose names have to stay in view.

## Putting it online
Stet's pages are experimental, and `stet doc KNOWN.pages` lists their known bugs.

For a hosting service, run `stet release --verify --target x86_64-linux-gnu` and then `stet deploy docker`, which adds a Dockerfile and out/backup. Ship everything in out/, and give it these settings. `stet doc DEPLOY BACKUPS` has the rest.
- HOST=0.0.0.0 serves other machines, and PORT is 8080 by default. HOSTS lists the names that people call it by, separated by commas, such as notes.example.com or a router's nas.lan or nas.fritz.box. The server refuses any other, apart from an address or a local name such as localhost.
- STET_BEHIND_PROXY=https says that a proxy in front of it handles TLS. With no proxy, as on a local network, set it to `none`. Passwords and cookies then travel unencrypted.
- DATA is the folder that it saves in, which has to be on a disk that lasts. After the first start, set DATA_THERE=1, so that it won't start empty if that disk is missing. Back it up with `out/backup --from FOLDER --to NEW_FOLDER`, and never with cp.
- ADMIN_EMAIL and ADMIN_PASSWORD add an admin. Use an address that's yours, since its mail can reset the password. If no admin can sign in, a new address adds another.
- SMTP is the mail relay's HOST:PORT, and SMTP_LOGIN is user:password@HOST if it needs a login. MAIL_FROM is the sender's address, and SITE_URL is where a mail's links lead.
