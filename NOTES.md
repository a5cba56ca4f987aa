# Notes

## Rules that always hold

Who may see and do what:

- A **visitor** can only sign in or reset a password. Nobody joins without an invitation.
- A **pilot** sees the seniority list, each month that has been opened, and their own bid, schedule
  and refusals, with the changes to that schedule. They change only their own bid.
- A **planner** sets up months, posts trips, opens and closes bidding, orders the seniority list,
  and invites and disables pilots. They see who has bid, every schedule and the uncovered trips.
  In an awarded month they assign, take off, move, retime, cancel and add trips, and see all of its
  history.
- An **admin** is a planner who also gives out roles.
- A planner can't bid. Someone who does both jobs needs two accounts.

Bids:

- Nobody else, not even a planner, sees how I ranked the trips, or which of my wishes were refused.
- Nobody else changes my bid, and it can't change once bidding has closed.
- My bid ranks only that month's posted trips, each just once. Adding, removing or moving one wish
  leaves my others in their order.
- A trip that I bid for is the trip that I'm awarded. While bidding is open, a posted trip can't be
  edited, though the planner may add a trip or withdraw one.
- No change after the award, proposal, refusal or mail depends on a bid, except through the awarded
  schedules.

A month's award, given the trips that pilots have when it's made:

- A junior pilot's bid never changes what I'm awarded.
- I get each wish that still fits, in the order that I ranked them, and nothing that I didn't ask for.
- I'm given a true reason for every wish that was refused, and I can read all of it on any screen.
- A month is awarded once, and its award and reasons never change afterward.

Schedules, even when two planners act at once or another month is closing:

- My schedule is my award with its history applied in order, and past history never changes.
- No trip goes to two pilots.
- Once my trip has reported, it counts toward my rest and flying, and only a retiming changes by how
  much.
- A retiming changes just that trip's times and flying. Who has which trip stays as it was.
- My schedule, my total, my calendar file and the planner's roster agree on a trip's latest figures.
- None of my trips overlap, and I have the minimum rest between them. Between trips of two months,
  that's the longer of their minimums, whichever month is awarded first.
- No award, change or new limit takes my flying past the maximum of a month that has opened. Every
  minute of a trip counts in exactly one month.
- What an earlier release saved may break these limits. That doesn't stop the server, another award,
  moving a deadline, raising a maximum, taking a trip off, canceling one, or assigning or retiming
  one that itself fits.
- Nobody is on the seniority list twice.

Mail:

- A wrong setting can delay the mail about my schedule, but never throws it away.

## Other rules that a user would notice

- Every time is the local time at base. Rest is the time that really passes from one trip's release
  to the next one's report, even when the clocks change.
- Rest is only needed between trips. The planner answers for the rest inside a trip, and for any
  weekly or yearly limit.
- Exactly the minimum rest is enough, and exactly the maximum of flying is allowed.
- A trip that runs past the midnight that ends its month, at that month's base, has its flying shared
  by the time that really passes before and after. The later part is rounded down to a minute.
- A wish has to fit each month that it adds flying to. Once the next month has opened, the part that
  runs on has to fit its maximum, with the pilot's flying there. Until then, that part by itself may
  not pass this month's maximum, whatever a draft of the next month has.
- A month can't open, or have its maximum lowered while it's open, if someone carries in more than
  that, even someone who has left the seniority list. The refusal names whoever carries in the most,
  and both figures.
- A pilot whom an earlier release let carry in more than the maximum is granted nothing, and the
  award goes ahead.
- A refusal gives the first of these that applies: withdrawn, an overlap, too little rest, this
  month's maximum, the next month's, and a senior pilot. It has the figures that applied.
- A pilot's total for a month is their flying in that calendar month, and follows a later award of
  the month before. A trip's own flying is shown whole, as are the planner's totals of trips.
- A trip that's released at 00:00 still takes that date, in its length and in the days off.
- A refusal never says who got a trip. It says that a senior pilot did only if the trip would
  otherwise have fitted. The second pilot on the list can then tell that the first bid for it.
- Bidding closes by itself at the deadline, which is before the month begins. Until
  then, the planner may move the deadline, correct the limits, or close at once.
- A bid is saved as it's made, with nothing to submit. A pilot who ranks nothing is awarded nothing.
- A bid's length isn't limited. If the bids together are too large to award (README.md has figures),
  the month stays closed to bids and has no schedules.
- Moving a wish ahead of one that has just been removed, as on another device, leaves it where it is.
- The seniority order that counts is the one at the moment of the award.
- A new pilot starts at the bottom of the seniority list. One who is disabled or made a planner
  leaves it, is awarded nothing more, and starts at the bottom if they come back.
- The trips of a pilot who has left count as covered until a planner takes them off, on the roster,
  in its download and in the list of months. The roster warns of them.
- Two pilots may have the same name, and then look alike on the seniority list and the roster. A name
  can't be corrected once its invitation has been accepted.
- Those who have room for an uncovered trip come from today's seniority list, in its order.
- A withdrawn or canceled trip keeps its number, so one that replaces it needs another. It still
  counts toward the month's 1,000.
- Pilots are mailed when bidding opens, when its deadline or limits change, and at the award, and
  planners at the award. Nobody is mailed when a trip is added or withdrawn.
- Mail about bidding and schedules that has had to wait is still sent, in no set order, even if its
  news is out of date by then. Someone who has been disabled meanwhile doesn't get it.
- A month has up to 1,000 trips, and a trip lasts up to 14 days. An import with one mistake adds none.
- An imported report or release needs its hours and minutes. A date by itself is a mistake.
- When the clocks change, a time that they repeat means the first, and one that they skip moves on.

After the award:

- A trip that has a pilot can be moved, taken off or canceled until its present report time, even if
  that pilot has left. The refusal then says to retime it, to what was flown or to report later.
- An uncovered trip can be assigned or canceled until its present release time. One that's assigned
  after its report time stays with that pilot from then on, like any other that has reported.
- An added trip has to end in the future, and starts uncovered. Canceling is for good, and the trip
  is then neither covered nor uncovered.
- A trip can go to any pilot on today's seniority list, even one who joined after the award. It has
  to fit as a wish would, beside the trips that they now have in any month. There's no override.
- A refused change gives its reason and figures, and saves nothing. A change is refused if the trip
  is no longer where the planner saw it, but not if it has moved away and back. One that has only
  been retimed since can still be moved, taken off or canceled, and goes by its new figures.
- A trip that isn't withdrawn or canceled can be retimed any number of times, even after its release
  and to times that have passed. It has to report in its month, last up to 14 days and have time for
  its flying.
- A retimed trip has to fit beside its pilot's other trips as an assigned one would, even if that
  pilot has left the seniority list or was already over a limit, or the trip really ran that late.
- A retiming is refused if it changes nothing, or if the trip's figures or its pilot aren't what the
  planner saw.
- Retiming is neither assigning nor taking off. It doesn't mark a trip as assigned, or bar a pilot
  from getting it by Fill. Its one entry in the history has the old and new figures.
- Fill takes the uncovered trips whose report time hasn't come, by report and then by number as text.
  Each goes to the pilot with room who has the least flying in that calendar month, counting what's
  carried in and what's been proposed. A tie goes to the most junior on today's list.
- Fill skips the pilots whom the planner leaves out, for that proposal only. It never gives a pilot a
  trip that was ever taken or moved off them, though a planner may by hand.
- Fill also skips anyone who hasn't accepted their invitation, and the proposal names them. A planner
  may assign them by hand. Until they accept, they're marked as only invited in a trip's choice of
  pilots, and the roster warns while they have a trip. That trip counts as covered.
- Accepting saves all of a proposal or none. It's refused if anything that was shown would now be
  different, even a report time, a total, who is skipped or what stays uncovered.
- The roster, who has room, the list of months, calendars, totals, downloads, previews and later
  awards all go by the trips as they now stand. A pilot who joined later is on the roster while they
  have a trip in it.
- A trip that a planner gave me is marked as assigned, on my schedule and in my calendar file, even
  if I was first awarded it. A file that I downloaded earlier doesn't follow a change.
- What became of my wishes stays as it was at the award, with each trip's figures then. It says so
  while my trips differ from my award, or a reason names a trip that's now retimed or no longer mine.
- I see when a trip was assigned to me, taken off me, or retimed or canceled while it was mine, and
  by which planner. I'm not told where it came from or went. A month's count of trips follows every
  addition and cancellation.
- Each pilot whose schedule changes gets one mail with a link, and just one for a whole fill. Someone
  who is disabled gets none, and nobody is mailed about an uncovered trip.
- Someone whose invitation is withdrawn keeps their name in any history that has them.
