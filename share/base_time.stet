// Crews work by the clock at their base, wherever their phones happen to be.
import time
import zone

// An instant, and how far the base's clocks are ahead of UTC then. Rules compare `at`, and people
// are shown what the clocks say.
pub data BaseTime { at: Moment, offset_minutes: time.Offset }

// The instant at which UTC shows what the base's clocks do now.
fn BaseTime.as_utc(self) -> Moment { @at + 1m * @offset_minutes }

pub fn BaseTime.date(self) -> time.Date { time.date(@as_utc()) }

pub fn BaseTime.local(self) -> zone.LocalTime {
  zone.LocalTime { date: @date(), time: time.time_of_day(@as_utc()) }
}

pub fn BaseTime.label(self) -> Text { zone.format("%a %-d %b, %H:%M", @as_utc()) }

pub fn BaseTime.short_label(self) -> Text { zone.format("%a %-d, %H:%M", @as_utc()) }

pub fn BaseTime.for_sheet(self) -> Text { zone.format("%F %H:%M", @as_utc()) }

pub fn month_name(month: time.YearMonth) -> Text { time.month_names[month.month - 1] }

pub fn month_title(month: time.YearMonth) -> Text { "{month_name(month)} {month.year}" }

expect BaseTime { at: Moment.epoch(), offset_minutes: -420 }.label() == "Wed 31 Dec, 17:00"
expect month_title(time.YearMonth { year: 2027, month: 12 }) == "December 2027"
