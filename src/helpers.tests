import time
import ./demand { Demand }
import ./trade { Cost, Deal, Load, Outlook }

// Reads a time such as "2027-01-09T12:00", in UTC.
pub fn at(text: Str) -> Moment { time.parse("{text}:00Z") else panic("a test has a bad time") }

// The start of 2027, from which most tests count.
pub const new_year: Moment = at("2027-01-01T00:00")

// A file's demand at the new year, after a month of requests at an even pace.
pub fn steady_demand(per_day: Int) -> Demand {
  start = new_year - 24h * 30
  var demand = Demand.new(start)
  for request in 1..=30 * per_day { demand.count_request(start + 24h * request / per_day) }
  demand
}

// A move that costs 10 bytes, for a relief of 900.
pub fn deal() -> Deal {
  short = Outlook { room: 100, reserve: 0, forecast: 1000, resets: new_year + 240h }
  rich = Outlook { ..short, room: 100_000 }
  trade.appraise(
    Load { size: 10, demand: steady_demand(10) },
    Cost { bytes: 10, time: 1m },
    short,
    rich,
    new_year,
  ) else panic("the move is worth it")
}
