import ./helpers { at, new_year }

fn ledger_of_100(spent: Amount) -> Ledger { Ledger.new(100, 15, spent, new_year) }

test "promises count against the allowance, to the last byte" {
  var ledger = ledger_of_100(30)
  expect ledger.promise(60) is not none
  expect ledger.promise(11) is none
  expect ledger.promise(10) is not none
  expect ledger.room() == 0
}

test "a broken transfer is charged once, for what it sent" {
  var ledger = ledger_of_100(0)
  ticket = ledger.promise(60) else panic("it fits")
  ledger.settle(ticket, 25)
  ledger.settle(ticket, 25)
  expect ledger.spent == 25 and ledger.room() == 75
}

test "a reset clears what was spent and keeps what is promised" {
  var ledger = ledger_of_100(30)
  _ = ledger.promise(60)
  ledger.advance(at("2027-01-14T23:59"))
  expect ledger.room() == 10
  ledger.advance(at("2027-01-15T00:00"))
  expect ledger.room() == 40 and ledger.resets == at("2027-02-15T00:00")
}

test "a crash charges open promises in full, to the month in which it came" {
  (went_down, back, spent) = each(
    ("01-14T23:58", "01-14T23:59", 90),
    ("01-14T23:59", "01-15T00:00", 0),
    ("01-15T00:00", "01-15T00:05", 60),
    ("01-15T00:00", "02-15T00:00", 0),
  )

  var ledger = ledger_of_100(30)
  ticket = ledger.promise(60) else panic("it fits")
  ledger.recover(at("2027-{went_down}"), at("2027-{back}"))
  ledger.settle(ticket, 1)
  expect ledger.spent == spent and ledger.room() == 100 - spent
}

test "a change replaces the allowance, and what's spent and promised still counts" {
  (wanted, allowance, room) =
    each((200, 200, 110), (91, 91, 1), (90, 90, 0), (89, 90, 0), (0, 90, 0))
  var ledger = ledger_of_100(30)
  _ = ledger.promise(60)
  ledger.change_allowance(wanted)
  expect ledger.allowance == allowance and ledger.room() == room
  expect ledger.resets == at("2027-01-15T00:00")
}

test "after a deep cut, what a broken transfer frees goes back to the donor" {
  (sent, allowance, room) = each((60, 90, 0), (25, 55, 0), (5, 50, 15))
  var ledger = ledger_of_100(30)
  ticket = ledger.promise(60) else panic("it fits")
  ledger.change_allowance(50)
  ledger.settle(ticket, sent)
  expect ledger.allowance == allowance and ledger.room() == room
}

test "the month after a deep cut has the new size, or what's still promised" {
  (wanted, allowance) = each((70, 70), (50, 60))
  var ledger = ledger_of_100(30)
  _ = ledger.promise(60)
  ledger.change_allowance(wanted)
  ledger.advance(at("2027-01-15T00:00"))
  expect ledger.allowance == allowance and ledger.room() == allowance - 60
  ledger.recover(at("2027-01-15T00:01"), at("2027-02-15T00:00"))
  expect ledger.allowance == wanted and ledger.room() == wanted
}
