import ./helpers { at, new_year }

fn month(begins: Str, ends: Str) -> Month {
  Month { begins: at("{begins}T00:00"), ends: at("{ends}T00:00") }
}

test "a month begins at midnight on the reset day" {
  expect month_at(at("2027-01-14T23:59"), 15) == month("2026-12-15", "2027-01-15")
  expect month_at(at("2027-01-15T00:00"), 15) == month("2027-01-15", "2027-02-15")
}

test "a short month resets on its last day" {
  expect month_at(at("2027-02-27T12:00"), 31) == month("2027-01-31", "2027-02-28")
  expect month_at(at("2027-02-28T12:00"), 31) == month("2027-02-28", "2027-03-31")
  expect month_at(at("2028-02-28T12:00"), 30) == month("2028-01-30", "2028-02-29")
}

test "months follow each other with no gap or overlap" (hours: u16, reset_day: ResetDay) {
  now = new_year + 1h * Int(hours)
  current = month_at(now, reset_day)
  expect current.begins <= now < current.ends
  expect 24h * 28 <= current.ends - current.begins <= 24h * 31
  expect month_at(current.ends - 1us, reset_day) == current
  expect month_at(current.ends, reset_day).begins == current.ends
}
