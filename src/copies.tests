import ./helpers { deal, new_year }

const iso = FileId(0)
const origin = MirrorId(0)
const moved = Outcome.moved(new_year)

// The usual arrival, at a mirror that didn't have the file.
const first = Arrival { receiver_had_file: false, receiver_has_copy: true, sender_has_copy: true }
const repeated = Arrival { ..first, receiver_had_file: true }

fn CopyLog.start(edit self, from: Int, to: Int) -> Row {
  @note_start(iso, origin, MirrorId(from), MirrorId(to), deal(), new_year)
}

fn CopyLog.send(edit self, from: Int, to: Int, seen: Arrival = first) {
  row = @start(from, to)
  @note_arrival(row, seen, new_year)
}

fn CopyLog.let_go(edit self, mirror: Int) { @note_let_go(iso, origin, MirrorId(mirror), new_year) }

fn CopyLog.outcomes(self) -> List<Outcome> { @moves().map(move => move.outcome) }

test "a copy isn't surplus if its mirror gave way while handing it on" {
  var log = CopyLog.new()
  for to in [1, 2] { log.send(0, to) }
  onward = log.start(1, 3)
  for mirror in [1, 2] { log.let_go(mirror) }
  expect log.outcomes() == [Outcome.unconfirmed, :surplus, :copying]

  log.let_go(0)
  log.note_arrival(onward, Arrival { ..first, sender_has_copy: false }, new_year + 1m)
  expect log.outcomes() == [moved, :surplus, :moved(new_year + 1m)]
}

test "letting go of a file settles no move of another, or of another holder's copy" {
  var log = CopyLog.new()
  log.send(0, 1)
  (file, other_origin) = each((FileId(1), origin), (iso, MirrorId(2)))
  other = log.note_start(file, other_origin, MirrorId(0), MirrorId(1), deal(), new_year)
  log.note_arrival(other, first, new_year)
  (mirror, outcome) = each((0, moved), (1, Outcome.surplus))
  log.let_go(mirror)
  expect log.outcomes() == [outcome, :unconfirmed]
}

test "only a mirror's latest copy of a file is surplus" {
  var log = CopyLog.new()
  for (from, to) in [(0, 1), (1, 0)] {
    log.send(from, to)
    log.let_go(from)
  }

  log.send(0, 1)
  log.let_go(1)
  expect log.outcomes() == [moved, moved, :surplus]
}

test "a surplus that a slow copy brings back doesn't undo the move that was handed on" {
  var log = CopyLog.new()
  slow = log.start(2, 1)
  for (from, to) in [(0, 1), (1, 3)] {
    log.send(from, to)
    log.let_go(from)
  }

  log.note_arrival(slow, first, new_year)
  log.let_go(1)
  expect log.outcomes() == [Outcome.surplus, moved, moved]
}

test "of two copies that reach one mirror, only the one that gave it the file has moved" {
  var log = CopyLog.new()
  for to in [1, 2] { log.send(0, to) }
  log.send(1, 3)
  log.send(2, 3, each(repeated, Arrival { ..repeated, receiver_has_copy: false }))
  for mirror in [0, 1, 2] { log.let_go(mirror) }
  expect log.outcomes() == [moved, :surplus, moved, :surplus]
}

test "while both senders keep the file, a surplus is put down to the duplicate alone" {
  var log = CopyLog.new()
  for to in [1, 2] { log.send(0, to) }
  log.send(2, 1, repeated)
  log.let_go(1)
  expect log.outcomes() == [Outcome.unconfirmed, :unconfirmed, :surplus]
}
