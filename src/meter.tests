import ./helpers { at, new_year }

test "a flow across a reset is split between the two bills" {
  var meter = Meter.new(new_year, 4, 3, 7)
  flow = Flow { purpose: :download, size: 1000, began: at("2027-01-02T23:59"), speed: 10 }
  meter.record(flow, flow.ends())
  expect meter.bills().map(bill => bill.daily_totals) == [[7, 607], [400, 400]]
}

test "a copy that is cut short is billed for what left" {
  var meter = Meter.new(new_year, 1, 1, 0)
  meter.record(
    Flow { purpose: :copy_to_peer, size: 1000, began: new_year, speed: 10 },
    new_year + 25s,
  )
  expect meter.bills().map(bill => (bill.downloads, bill.copies)) == [(0, 250)]
}

test "the bills add up to what was sent" (size: u32, speed: u8, minutes: u16, day: ResetDay) {
  var meter = Meter.new(new_year, 50, day, 0)
  flow = Flow { purpose: :download, size, began: new_year + 7h, speed: Int(speed) + 1 }
  meter.record(flow, flow.began + 1m * Int(minutes))
  expect meter.bills().sum(bill => bill.total()) == min(Int(size), flow.speed * 60 * minutes)
}

test "a bill has what was unsent as its month ended, unless the flow had stopped" {
  (stopped, unsent) = each((59s, [0, 0]), (60s, [400, 0]), (100s, [400, 0]))
  var meter = Meter.new(new_year, 4, 3, 7)
  flow = Flow { purpose: :download, size: 1000, began: at("2027-01-02T23:59"), speed: 10 }
  meter.record(flow, flow.began + stopped)
  expect meter.bills().map(bill => bill.unsent) == unsent
}

test "a cut excuses only what was begun before it, so a later overdraft shows" {
  (offset, allowance) = each((1us, 1107), (0s, 500))
  var meter = Meter.new(new_year, 4, 1, 7)
  began = at("2027-01-02T12:00")
  meter.record(Flow { purpose: :download, size: 1000, began, speed: 10 }, began + 1h)
  slow = Flow { purpose: :download, size: 100, began: began - 1h, speed: 1 }
  meter.record(slow, began + 24h)
  expect meter.bills()[0].allowance_after(began + offset, 500) == allowance
}
