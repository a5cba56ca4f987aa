# Notes

There are no open questions about the spec. README.md says when a trip **fits** a pilot.

## Rules that always hold

Who may see and do what:

- A **visitor** can only sign in or reset a password. Nobody joins without an invitation.
- A **pilot** sees the seniority list, each month that has been opened, and their own bid, schedule
  and refusals, with the changes to that schedule. They change only their own bid.
- A **planner** runs the months, orders the seniority list, and invites and disables pilots. They see
  who has bid, every schedule, the uncovered trips and all of a month's history. They can't bid, so
  someone who does both jobs needs two accounts. Only an **admin** gives out roles.
- Nobody is on the seniority list twice.

Bids:

- Nobody else, not even a planner, sees how I ranked the trips, or which of my wishes were refused.
  No later change, proposal, refusal or mail depends on a bid, except through the awarded schedules.
- Nobody else changes my bid, and it can't change once bidding has closed.
- My bid ranks only that month's posted trips, each just once. Adding, removing or moving one wish
  leaves my others in their order.
- A trip that I bid for is the trip that I'm awarded. While bidding is open, the planner may add or
  withdraw a trip, but not edit one.

A month's award, given the trips that pilots have when it's made:

- A junior pilot's bid never changes what I'm awarded.
- I get each wish that still fits, in the order that I ranked them, and nothing that I didn't ask for.
- I'm given a true reason for every wish that was refused, and I can read all of it on any screen.
- A month is awarded once, and its award and reasons never change afterward.

Schedules, even when two planners act at once or another month is closing:

- My schedule is my award with its history applied in order, and past history never changes. Every
  schedule, total, list, download, preview and later award goes by the trips as they then stand.
- No trip goes to two pilots.
- None of my trips overlap, and I have the minimum rest between them. Between trips of two months,
  that's the longer of their minimums, whichever month is awarded first.
- No award, change or new limit takes my flying past the maximum of a month that has opened. Every
  minute of a trip counts in exactly one month.
- From its present report time, a trip that I have stays mine and counts toward my rest and flying,
  even if I've left or was assigned it after that time. It can then only be retimed.
- A retiming changes just that trip's times and flying, and never who has which trip.
- What an earlier release saved may break these limits. That never stops the server, another award,
  moving a deadline, raising a maximum, taking a trip off, canceling one, or assigning or retiming
  one that itself fits. A pilot whom it let carry in more than the maximum is granted nothing.

Mail:

- Mail about bidding and schedules is never given up, whatever is wrong with the settings or the
  relay. Once it has waited it goes in no set order, even if its news is out of date, unless its
  reader has been disabled meanwhile.

## Other rules that a user would notice

Times and limits:

- Every time is the local time at base. Rest and a trip's length are the time that really passes. A
  time that the clocks repeat means the first, and one that they skip moves on.
- Exactly the minimum rest is enough, and exactly the maximum of flying is allowed.
- An open next month's maximum applies to what runs on even if it's higher than this month's, and a
  draft's never does. When a month opens or its maximum is lowered, a pilot who has left counts too.
  The refusal names whoever carries in the most, and both figures.
- A pilot's total for a month is their flying in that calendar month, and follows a later award of
  the month before. A trip's own flying is shown whole, as are the planner's totals of trips.
- A trip that's released at 00:00 still takes that date, in its length and in the days off.

Posting and bidding:

- A withdrawn or canceled trip keeps its number, so one that replaces it needs another. It counts
  toward the month's 1,000, but not in the list of months, which counts added trips too.
- An import with one mistake adds no trips. A report or release with no time of day is a mistake.
- The deadline is before the month begins. Until then, the planner may move it, correct the limits,
  or close at once.
- A bid's length isn't limited. A pilot whose wishes have all been withdrawn still counts as having
  bid.
- Moving a wish ahead of one that has just been removed, as on another device, leaves it where it is.
- A refusal gives the first of these that applies: withdrawn, an overlap, too little rest, this
  month's maximum, the next month's, and a senior pilot. It never says which senior, though the
  second pilot on the list can tell.
- Pilots are mailed when bidding opens, when its deadline or limits change, and at the award, and
  planners at the award. Nobody is mailed about a trip that's added, withdrawn or uncovered. A mail
  has a link, and not the trips.

People:

- A new pilot starts at the bottom of the seniority list. One who is disabled or made a planner
  leaves it, is awarded nothing more, and starts at the bottom if they come back.
- The trips of a pilot who has left count as covered until a planner takes them off, and the roster
  warns of them. Someone whose invitation is withdrawn keeps their name in any history that has them.
- A pilot who is only invited is on the list, and a planner may assign them a trip by hand, which
  then counts as covered. They're marked as only invited in a trip's choice of pilots, in a proposal,
  and in the roster's warning while they have a trip. "Who has room" and "Leave out" don't mark them.
- Two pilots may have the same name, and then look alike on the seniority list and the roster. A name
  can't be corrected once its invitation has been accepted.

After the award:

- A trip can go to any pilot on today's seniority list whom it fits, and there's no override. Those
  who have room are listed in that order. One who joined after the award is on the roster while they
  have a trip in it.
- An uncovered trip can be assigned or canceled until its present release time, and an added trip
  has to end in the future. Canceling is for good, and the trip is then neither covered nor uncovered.
- A refused change gives its reason and figures, and saves nothing. A trip that has moved away and
  back is still where the planner saw it. One that has only been retimed since can still be moved,
  taken off or canceled, and goes by its new figures.
- A trip can be retimed any number of times, even after its release and to times that have passed.
  It has to fit even if its pilot has left or was already over a limit.
- Retiming is neither assigning nor taking off. It doesn't mark a trip as assigned, or bar a pilot
  from getting it by Fill. Its entry in the history has the old and new figures.
- Fill takes the uncovered trips by report time, and then by number as text. A pilot's flying is
  their total for the month, with what's been proposed so far. Leaving a pilot out lasts for that
  proposal only, and a planner may give by hand a trip that Fill wouldn't.
- Accepting saves all of a proposal or none. It's refused if anything that was shown would now be
  different, even a report time, a total, who is skipped or what stays uncovered.

What a pilot sees of changes:

- I see when a trip was assigned to me, taken off me, or retimed or canceled while it was mine, and
  by which planner. I'm not told where it came from or went.
- A trip that a planner gave me is marked as assigned, on my schedule and in my calendar file, even
  if I was first awarded it. A file that I downloaded earlier doesn't follow a change.
- What became of my wishes keeps each trip's figures at the award. It says so while my trips differ
  from my award, or a reason names a trip that's now retimed or no longer mine.
