import time

// Reads a time such as "2027-01-09T12:00", in UTC.
pub fn at(text: Str) -> Moment { time.parse("{text}:00Z") else panic("a test has a bad time") }

// The start of 2027, from which most tests count.
pub const new_year: Moment = at("2027-01-01T00:00")
