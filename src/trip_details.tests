import ./fixtures { april, denver, details, local }

test "a trip is read however its code and route are spelled" {
  stops = each("ord bos", "DEN-ORD-BOS-DEN", "ORD, BOS", "DEN–ORD–BOS–DEN")
  typed = TripDetails { ..details(" a1 ", "04-30 06:00", "05-02 18:30", "14:05"), stops }
  trip = read_trip(typed, april, denver)
  expect trip.code == "A1" and trip.route("DEN") == "DEN–ORD–BOS–DEN"
  expect trip.flying_minutes == 845 and trip.dates().size == 3
  expect read_trip(TripDetails(trip), april, denver) == trip
}

test "time away is the time that passes, even when the clocks go forward" {
  march = YearMonth { year: 2027, month: 3 }
  trip = read_trip(details("1", "03-13 22:00", "03-14 10:00", "5"), march, denver)
  expect trip.release.at - trip.report.at == 11h
}

test "flying is shared by the time that really passes, when the clocks change on the way" {
  // Denver's go back on 7 November, so 12 hours pass before midnight and 229 after it.
  october = YearMonth { year: 2027, month: 10 }
  trip = read_trip(details("1", "10-31 12:00", "11-10 12:00", "241"), october, denver)
  expect trip.flying_before(denver.end_of(october)) == 12 * 60
  expect trip.flying_after(denver.end_of(october)) == 229 * 60
}

test "a mistake is shown at its field" {
  good = details("1", "04-01 06:00", "04-01 18:00", "12")
  _ = read_trip(good, april, denver)
  for (typed, field) in [
    (TripDetails { ..good, code: " " }, "code"),
    (TripDetails { ..good, report: local("03-31 23:59") }, "report"),
    (TripDetails { ..good, release: good.report }, "release"),
    (TripDetails { ..good, release: local("04-15 06:01") }, "release"),
    (TripDetails { ..good, flying: "12:01" }, "flying"),
    (TripDetails { ..good, flying: "lots" }, "flying"),
    (TripDetails { ..good, stops: "DEN" }, "stops"),
    (TripDetails { ..good, stops: "Chicago" }, "stops"),
  ] {
    expect read_trip(typed, april, denver) fails e and e.field == field
  }
}
