fn end_in_utc(zone_name: Str, year: Int, month: Int) -> Text {
  zone.format("%F %H:%M", Base { airport: "XXX", zone_name }.end_of(YearMonth { year, month }))
}

test "a month ends at midnight by the base's clocks, even on a day when they change" {
  expect end_in_utc("America/Denver", 2027, 4) == "2027-05-01 06:00"
  expect end_in_utc("America/Denver", 2027, 12) == "2028-01-01 07:00"
  expect end_in_utc("Europe/Berlin", 2027, 10) == "2027-10-31 23:00"

  // Havana repeats that midnight, Asunción skipped it, and Cairo repeated the hour before it.
  expect end_in_utc("America/Havana", 2026, 10) == "2026-11-01 04:00"
  expect end_in_utc("America/Asuncion", 2023, 9) == "2023-10-01 04:00"
  expect end_in_utc("Africa/Cairo", 2024, 10) == "2024-10-31 22:00"

  // No month follows this one.
  expect end_in_utc("Asia/Tokyo", 9999, 12) == "9999-12-31 15:00"
}
