// Times are counted in whole minutes, from the midnight that begins a show's day.
import time

pub const minutes_per_day = 24 * 60

pub type Minutes = Int where 1 <= it <= 240, "Enter whole minutes, from 1 to 240."
pub type MinuteOfDay = Int where 0 <= it < 24 * 60

// What a device's clock says. It can be wrong by any amount that a calendar has room for.
pub type ClockMinute = Int where -6_000_000_000 <= it <= 6_000_000_000

// A stretch of time, which includes `from` and stops just short of `until`.
pub data Span { from: Int, until: Int }

pub fn Span.minutes(self) -> Int { @until - @from }

pub fn Span.contains(self, other: Span) -> Bool { @from <= other.from and other.until <= @until }

pub fn Span.overlaps(self, other: Span) -> Bool { @from < other.until and other.from < @until }

// If they have no minute in common, this ends no later than it starts.
pub fn Span.shared_with(self, other: Span) -> Span {
  Span { from: max(@from, other.from), until: min(@until, other.until) }
}

pub fn Span.label(self) -> Text { "{clock(@from)}–{clock(@until)}" }

pub fn minute_of(time_of_day: time.TimeOfDay) -> MinuteOfDay {
  Int(time_of_day.hour) * 60 + time_of_day.minute
}

// Studios keep a 24-hour clock, whatever the reader's language.
pub fn clock(minute: Int) -> Text {
  "{(minute / 60 % 24).zero_pad(2)}:{(minute % 60).zero_pad(2)}"
}

expect clock(7 * 60 + 5) == "07:05"
expect clock(24 * 60 + 30) == "00:30"
expect Span { from: 0, until: 5 }.overlaps(Span { from: 4, until: 9 })
expect not Span { from: 0, until: 5 }.overlaps(Span { from: 5, until: 9 })
