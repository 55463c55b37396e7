import ./helpers { new_year, steady_demand }

fn next_days(demand: Demand, now: Moment, days: Int) -> Int {
  demand.expected(now, now, now + 24h * days)
}

test "a steady pace is expected to go on" {
  per_day = each(10, 100, 1000)
  expected = next_days(steady_demand(per_day), new_year, 10)
  expect (expected - 10 * per_day).abs() <= per_day / 4
}

test "a single download is no trend" {
  var demand = Demand.new(new_year)
  demand.count_request(new_year)
  expect next_days(demand, new_year, 31) == 0
}

test "a surge shows within minutes, and isn't expected to last all month" {
  var demand = Demand.new(new_year)
  for second in 0..600 { demand.count_request(new_year + 1s * second) }
  now = new_year + 10m
  expect demand.expected(now, now, now + 2h) > 900
  expect next_days(demand, now, 30) < 10_000  // At this pace it would be 2,592,000.
}

test "a file that nobody asks for any more is forgotten" {
  expect next_days(steady_demand(100), new_year + 24h * 30, 30) == 0
}

test "a later start never expects more, and an empty period expects none" (from: u8, until: u8) {
  demand = steady_demand(24)
  end = new_year + 1h * Int(until)
  expected = demand.expected(new_year, new_year + 1h * Int(from), end)
  expect expected <= demand.expected(new_year, new_year, end)
  if until <= from { expect expected == 0 }
}

// Relief counts only the downloads after a copy is done, so none may be counted on both sides.
test "the forecasts before and after any moment add up to the whole" (crowd: u8, minutes: u16) {
  var demand = steady_demand(24)
  for _ in 0..Int(crowd) { demand.count_request(new_year) }
  (split, end) = (new_year + 1m * Int(minutes), new_year + 24h * 50)
  parts = demand.expected(new_year, new_year, split) + demand.expected(new_year, split, end)
  expect 0 <= demand.expected(new_year, new_year, end) - parts <= 1  // Each part is rounded down.
}

test "real requests take over from the history that a file began with" {
  per_day = each(0, 10, 1000)
  start = new_year - 24h * 30
  var demand = Demand.steady(100.0, start)
  for request in 1..=30 * per_day { demand.count_request(start + 24h * request / per_day) }
  expect (next_days(demand, new_year, 10) - next_days(steady_demand(per_day), new_year, 10)).abs()
    <= 1
}

// The forecast with no shortcuts.
fn plainly_expected(demand: Demand, now: Moment, from: Moment, until: Moment) -> Int {
  age = (now - demand.updated).float_seconds()
  usual = max(demand.usual * (-age / 259_200.0).exp() - 1.0, 0.0) / 259_200.0
  recent = max(demand.recent * (-age / 3600.0).exp() - 1.0, 0.0) / 3600.0
  share = (-(from - now).float_seconds() / 21_600.0).exp()
    - (-(until - now).float_seconds() / 21_600.0).exp()
  downloads = usual * (until - from).float_seconds() + max(recent - usual, 0.0) * 21_600.0 * share
  downloads.to_int() else panic("it's a small number")
}

test "the shortcuts change no forecast" (tenths_a_day: u8, gaps: List<u16>, seconds: u16) {
  var now = new_year, demand = Demand.steady(F64(tenths_a_day) / 10.0, now)
  for gap in gaps {
    now += 1s * Int(gap)
    demand.count_request(now)
  }

  for age in [0s, 1us, 1s * Int(seconds), 1m * Int(seconds)] {
    (later, end) = (now + age, now + age + 24h * 31)
    expect demand.expected(later, later + 1h, end)
      == plainly_expected(demand, later, later + 1h, end)
  }
}
