// How a planner posts a month's trips.
import calls { Edit, Seen }
import time { YearMonth }
import server/backend { Now, Staff }
import ../share/trip { Trip, TripDetails }
import ./access
import ./base { Base }
import ./state { Month, State }
import ./trip_details { read_trip }

const max_trips = 1_000

export mutation add(staff: Staff, now: Now, edit db: State, id: YearMonth, details: TripDetails) {
  var month = access.month_to_plan(db, staff, id, now)
  post(edit month, id, details)
  db.months.put(id, month)
}

export mutation update(
  staff: Staff,
  now: Now,
  edit db: State,
  id: YearMonth,
  code: Text,
  change: Edit<TripDetails>,
) -> TripDetails {
  var month = access.draft_month(db, staff, id, now)
  earlier = month.trips.remove(position(month, code))
  trip = post(edit month, id, change.over(TripDetails(earlier)))
  db.months.put(id, month)
  TripDetails(trip)
}

export mutation remove(staff: Staff, now: Now, edit db: State, id: YearMonth, seen: Seen<Trip>) {
  var month = access.draft_month(db, staff, id, now)
  seen.check_unchanged(month.trips.remove(position(month, seen.value.code)))
  db.months.put(id, month)
}

// The trip stays in the month, so that those who ranked it are told what became of it.
export mutation withdraw(staff: Staff, now: Now, edit db: State, id: YearMonth, code: Text) {
  var month = access.month_to_plan(db, staff, id, now)
  if month.stage is :draft {
    fail calls.invalid("Bidding hasn't opened, so remove the trip instead.")
  }

  index = position(month, code)
  month.trips[index].is_withdrawn = true
  db.months.put(id, month)
}

fn position(month: Month, code: Str) -> Int {
  month.trips.find_where(trip => trip.code == code)
    else fail calls.not_found("That trip has been removed.")
}

pub fn post(edit month: Month, id: YearMonth, details: TripDetails) -> ignorable Trip {
  claim if succeeds { result.belongs_in(id) and not (old month).posts(result.code) }
  claim if succeeds and (old month).is_valid(id) { month.is_valid(id) }
  claim if succeeds {
    month == Month { ..old month, trips: old month.trips + [result] }
  }

  trip = read_new_trip(details, id, month.base, month.trips)
  month.trips.push(trip)
  trip
}

// `others` are all the trips that the month has had, even those that were withdrawn or canceled.
pub fn read_new_trip(details: TripDetails, id: YearMonth, home: Base, others: [Trip]) -> Trip {
  claim if succeeds {
    result.belongs_in(id) and every other in others { other.code != result.code }
  }

  trip = read_trip(details, id, home)
  if others.any(other => other.code == trip.code) {
    fail calls.invalid("This month already has a trip {trip.code}.", field: "code")
  }

  if others.size >= max_trips {
    fail calls.invalid("A month can have up to {max_trips.with_commas()} trips.")
  }

  trip
}
