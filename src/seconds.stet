// Whole seconds of UTC, which is the unit that everything is counted in.
import time

pub const earliest = -62_167_219_200
pub const latest = 253_402_300_799

// Seconds since 1970, in the years 0 to 9999 that a timestamp can name.
pub type Second = Int where earliest <= it <= latest

// The seconds from `from` up to, but not including, `to`.
pub data Span { from: Second, to: Second } where from <= to

pub fn Span.size(self) -> Size { @to - @from }

pub spec fn Span.has(self, second: Second) -> Bool { @from <= second < @to }

pub spec fn Span.seconds_shared(self, other: Span) -> Int {
  max(min(@to, other.to) - max(@from, other.from), 0)
}

// The seconds that are in both spans, or none if they share none.
pub fn Span.shared_with(self, other: Span) -> Span? {
  claim every second: Second {
    (result is some(both) and both.has(second)) == (@has(second) and other.has(second))
  }

  claim (result?.size() else 0) == @seconds_shared(other) and result?.size() != 0

  from = max(@from, other.from)
  to = min(@to, other.to)
  if from < to { Span { from, to } } else { none }
}

// As in 2027-01-05T17:00:00Z.
pub fn timestamp(second: Second) -> Text { "{time.Timestamp.of(Moment.from_seconds(second))}" }

// As in 17:00:00.
pub fn time_of_day(second: Second) -> Text { timestamp(second)[11..19] }

expect time_of_day(-1) == "23:59:59"
expect timestamp(86_461) == "1970-01-02T00:01:01Z"
expect timestamp(253_402_300_799) == "9999-12-31T23:59:59Z"
