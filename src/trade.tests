import ./helpers { new_year, steady_demand }

fn outlook(room: Amount, forecast: Estimate, days_left: Int = 10) -> Outlook {
  Outlook { room, reserve: 0, forecast, resets: new_year + 24h * days_left }
}

// A file of 10 bytes, with 1,000 bytes of downloads to come.
const popular = Stakes { size: 10, cost: 10, here: 1000, there: 1000, soon: 50 }

fn whole(time: Duration) -> Cost { Cost { bytes: 10, time } }

fn relief(stakes: Stakes, from: Outlook, to: Outlook) -> Int? {
  weigh(stakes, from, to).map(deal => Int(deal.relief))
}

test "relief has to exceed the cost, and a tie stays put" {
  expect relief(popular, outlook(989, 1000), outlook(5000, 0)) == 11
  expect relief(popular, outlook(990, 1000), outlook(5000, 0)) is none
}

test "a mirror that will last the month keeps its files" {
  expect relief(popular, outlook(1000, 1000), outlook(1_000_000, 0)) is none
}

test "a quiet file isn't worth copying, however short its mirror is" {
  quiet = Stakes { size: 10, cost: 10, here: 10, there: 10, soon: 0 }
  expect relief(quiet, outlook(20, 1000), outlook(5000, 0)) is none
}

test "a peer's own forecast and reserves come first" {
  expect relief(popular, outlook(5, 1000), outlook(5000, 4970)) == 20
  expect relief(popular, outlook(5, 1000), Outlook { ..outlook(5000, 4970), reserve: 1 }) is none
}

test "bytes that wouldn't pay for a whole download are no relief" {
  expect relief(popular, outlook(5, 1000), outlook(49, 0)) == 30
  expect relief(popular, outlook(5, 1000), outlook(50, 0)) == 40
}

test "a file that nobody can carry is passed along late, and only to a much richer peer" {
  expect relief(popular, outlook(50, 1000), outlook(500, 0)) is none
  expect relief(popular, outlook(49, 1000), outlook(500, 0)) == 490
  expect relief(popular, outlook(49, 1000), outlook(108, 0)) is none
}

test "an allowance that is about to reset goes further than one that has to last" {
  load = Load { size: 10, demand: steady_demand(10) }
  from = outlook(800, 2000, days_left: 20)
  expect appraise(load, whole(1m), from, outlook(500, 0, days_left: 2), new_year) is not none
  expect appraise(load, whole(1m), from, outlook(500, 0, days_left: 20), new_year) is none
}

test "a copy that would finish after the reset brings no relief" {
  load = Load { size: 10, demand: steady_demand(100) }
  from = outlook(100, 1000, days_left: 1)
  expect appraise(load, whole(1h), from, outlook(100_000, 0), new_year) is not none
  expect appraise(load, whole(24h), from, outlook(100_000, 0), new_year) is none
}

test "a report from a month that has ended is ignored" {
  load = Load { size: 10, demand: steady_demand(100) }
  expect appraise(load, whole(1m), outlook(100, 9000), outlook(100_000, 0, days_left: 0), new_year)
    is none
}

test "a file doesn't move straight back" (rooms: (u16, u16), forecasts: (u8, u8), soon: u8) {
  stakes = Stakes { ..popular, soon }
  from = Outlook { ..outlook(rooms.0, i128(forecasts.0) + 1000), reserve: 10 }
  to = outlook(rooms.1, forecasts.1)
  if weigh(stakes, from, to) is not none and rooms.0 >= 10 {
    new_owner = Outlook { ..outlook(rooms.1, i128(forecasts.1) + 1000), reserve: 10 }
    expect weigh(stakes, new_owner, outlook(rooms.0 - 10, forecasts.0)) is none
  }
}

test "a peer that can just carry a file gets it at once" {
  expect relief(popular, outlook(900, 1000), outlook(1010, 0)) == 100
  expect relief(popular, outlook(900, 1000), outlook(1009, 0)) is none
}

test "a peer has to afford only the downloads that come after the copy" {
  load = Load { size: 10, demand: steady_demand(240) }  // 24,000 bytes in 10 days
  expect appraise(load, whole(120h), outlook(23_000, 24_000), outlook(13_000, 0), new_year)
    is not none
  expect appraise(load, whole(1h), outlook(23_000, 24_000), outlook(13_000, 0), new_year) is none
}

test "a file is passed along once its share won't last the copy and 2 hours more" {
  load = Load { size: 10, demand: steady_demand(240) }  // 100 bytes an hour
  forecast = load.expected_bytes(new_year, new_year, new_year + 240h)

  // The share is what's left after the hour's downloads during the copy.
  expect appraise(load, whole(1h), outlook(100 + 270, forecast), outlook(5000, 0), new_year)
    is not none
  expect appraise(load, whole(1h), outlook(100 + 330, forecast), outlook(5000, 0), new_year) is none
}

test "the best gain is that of a move to a peer with plenty" (room: u16, hours: u8) {
  load = Load { size: 10, demand: steady_demand(240) }
  (from, cost) = (outlook(room, 24_000), Cost { bytes: each(0, 4, 10), time: 1h * Int(hours) })
  deal = appraise(load, cost, from, outlook(1_000_000, 0), new_year)
  expect best_gain(load, cost, from, new_year) == deal.map(d => i128(d.relief) - d.cost)
}

test "the rest of a copy is what the relief has to exceed" {
  resumed = Stakes { ..popular, cost: 4 }
  expect relief(resumed, outlook(995, 1000), outlook(5000, 0)) == 5
  expect relief(resumed, outlook(996, 1000), outlook(5000, 0)) is none
}

test "a peer with a part still needs room for a whole copy onward" {
  resumed = Stakes { ..popular, cost: 4 }
  expect relief(resumed, outlook(4, 1000), outlook(20, 0)) == 10
  expect relief(resumed, outlook(4, 1000), outlook(19, 0)) is none
}
