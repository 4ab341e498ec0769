// The times in a feed's entries, which are compared as instants, in whole seconds.
import time

// Seconds since the start of 1970.
pub type Date = Int

pub type Seconds = Int where it >= 1

// Undated is older than any date.
pub const undated: Date = Int.min_value()

pub fn of(moment: Moment) -> Date { moment.seconds() }

// Reads an RFC 3339 time.
pub fn parse(text: Str) -> Date? { of(try time.parse(text)) }

expect parse("2026-03-01T09:00:00+01:00") == parse("2026-03-01T08:00:00.900Z")
expect parse("1970-01-01T00:01:00Z") == 60
expect parse("1969-12-31T23:59:59.9Z") == -1
expect parse(each("yesterday", "", "2026-03-01T08:00:00", "2026-02-30T08:00:00Z")) is none
