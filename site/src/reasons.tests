import time
import ../../share/base_time { BaseTime }
import ../../share/fitting { Verdict }

fn trip_on(code: Str, report: Str) -> Trip {
  at = time.parse("{report}:00Z") else panic("that isn't a time")
  Trip {
    code,
    report: BaseTime { at, offset_minutes: 0 },
    release: BaseTime { at: at + 8h, offset_minutes: 0 },
    flying_minutes: 60,
    stops: ["ORD"],
  }
}

fn in_words(verdict: Verdict) -> Text? {
  limits = Limits { min_rest_hours: 12, max_flying_hours: 85 }
  reason(Decision { trip: trip_on("B", "2027-12-31T20:00"), verdict }, limits)
}

test "a reason that an earlier release saved reads as it did" {
  expect in_words(:over_maximum(9_600))
    == "Would bring your flying to 160:00, over the maximum of 85:00."
  expect in_words(:too_little_rest(trip_on("A", "2027-12-31T08:00")))
    == "Leaves only 4:00 of rest after A, which you ranked higher. You need 12:00."
}

test "a December trip runs on into January" {
  expect in_words(:too_much_flying(:next, 4_801, 80))
    == "Would bring your January flying to 80:01, over the maximum of 80:00."
}
