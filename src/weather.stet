// The quantities that the rest of the program works with.
import time

pub type Degrees = Decimal(2)

// Wider than any air temperature on record, but not as wide as a logger's error codes, such as -99.
pub type Celsius = Degrees where -90 <= it <= 70

// Warmth counts from `base` up to `cap`, and an hour that's colder than `frost` is a frost hour.
pub data Thresholds { base: Celsius, cap: Celsius, frost: Celsius } where base < cap

pub data Reading { at: Moment, temperature: Celsius }

// A logger whose clock is outside these years has lost track of the time.
pub type Date = time.Date where 1970 <= it.year <= 2099

// The date on which a night ends. The evening before it has to be a Date too.
pub type Morning = Date where it.day_number() >= 1, "must be from 1970-01-02 to 2099-12-31"

pub fn evening_before(morning: Morning) -> Date {
  claim time.days_between(result, morning) == 1

  morning.plus_days(-1) else panic("a Date is long after the year 0")
}

// The dates from one to another, including both.
pub data DateRange { from: Date, to: Date } where from <= to

pub fn DateRange.size(self) -> Int {
  // The claims about a backfill's days rest on this, so the last date mustn't be left out.
  claim @from.plus_days(result - 1) == @to

  time.days_between(@from, @to) + 1
}

// Counts from 0.
pub fn DateRange.nth(self, index: Int) -> Date {
  require 0 <= index < @size()

  claim time.days_between(@from, result) == index

  @from.plus_days(index) else panic("it's between two dates")
}

pub type Instant = Moment where Date.of(time.date(it)) is not none

// Reads RFC 3339. `instant_rule` tells whoever sent the text what it has to be.
pub fn parse_instant(text: Str) -> Instant? { Instant.of(try time.parse(text)) }

pub const instant_rule: Literal =
  "must be from 1970 to 2099 and have an offset, as in 2026-04-01T05:00:00+02:00"

// The time from one instant to another, including both.
pub data Period { from: Instant, to: Instant } where from <= to

pub fn Period.has(self, at: Moment) -> Bool { @from <= at <= @to }

pub fn Period.utc_dates(self) -> DateRange {
  DateRange { from: time.date(@from), to: time.date(@to) }
}
