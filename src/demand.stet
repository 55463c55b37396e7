// Forecasts a file's downloads from the pace that the scenario gives it at the start, if any, and
// from the requests that it has had since, whether or not they were served.

// The usual pace is averaged over days, and is expected to go on. A pace above it in the last hour
// or so is a surge, which is expected to fade.
const usual_window = 72h
const recent_window = 1h
const surge_fade = 6h

// Each count weighs a request less as it ages, and is correct as of `updated`.
pub type Demand { usual: F64 = 0.0, recent: F64 = 0.0, updated: Moment }

pub fn Demand.new(now: Moment) -> Demand { Demand { updated: now } }

// The history of a file that has been wanted at this pace, with no surge.
pub fn Demand.steady(per_day: F64, now: Moment) -> Demand {
  if per_day == 0.0 { return Demand.new(now) }

  // `pace` leaves one request out. The margin stops rounding from making 310 downloads 309.
  count = per_day * (usual_window.float_seconds() / 86_400.0) + 1.0
  Demand { usual: count * (1.0 + 8.0 * F64.epsilon()), updated: now }
}

pub fn Demand.count_request(edit self, now: Moment) {
  @usual = @usual * fading(now - @updated, usual_window) + 1.0
  @recent = @recent * fading(now - @updated, recent_window) + 1.0
  @updated = now
}

// The whole downloads expected between `from` and `until`, as it looks `now`.
pub fn Demand.expected(self, now: Moment, from: Moment, until: Moment) -> Size {
  if until <= from { return 0 }
  usual_pace = pace(@usual, now - @updated, usual_window)
  surge_pace = max(pace(@recent, now - @updated, recent_window) - usual_pace, 0.0)
  var downloads = usual_pace * (until - from).float_seconds()
  if surge_pace > 0.0 {
    surge_share = fading(from - now, surge_fade) - fading(until - now, surge_fade)
    downloads += surge_pace * surge_fade.float_seconds() * surge_share
  }

  downloads.to_int(0, 1 << 56) else panic("no file has had that many requests")
}

// Downloads a second. One request is left out of the count, since a single download is no trend.
fn pace(count: F64, age: Duration, window: Duration) -> F64 {
  // Most counts have faded to below that one request. Since e^x is above 1 + x / 2, this test finds
  // most of them without the cost of `fading`.
  if (count - 1.0) * window.float_seconds() < max(age, 0s).float_seconds() / 2.0 { return 0.0 }
  max(count * fading(age, window) - 1.0, 0.0) / window.float_seconds()
}

// The share of something that is left at this age. Nothing fades before it has happened.
fn fading(age: Duration, window: Duration) -> F64 {
  (-max(age, 0s).float_seconds() / window.float_seconds()).exp()
}
