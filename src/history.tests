import ./helpers { deal, new_year }

const iso = FileId(0)
const origin = MirrorId(0)

fn move(from: Int, to: Int, outcome: Outcome) -> Move {
  Move {
    file: iso,
    origin,
    from: MirrorId(from),
    to: MirrorId(to),
    began: new_year,
    deal: deal(),
    outcome,
  }
}

test "a copy isn't surplus if its mirror gave way while handing it on" {
  moves: List<Move> = [move(0, 1, :unconfirmed), move(0, 2, :unconfirmed), move(1, 3, :copying)]
  var history = History { meters: [], tallies: [], moves }
  for mirror in [1, 2, 0] { history.let_go(iso, origin, MirrorId(mirror), new_year) }
  expect history.moves.map(each_move => each_move.outcome)
    == [Outcome.moved(new_year), :surplus, :copying]
}

test "letting go of a file settles no move of another, or of another holder's copy" {
  same = move(0, 1, :unconfirmed)
  other = each(Move { ..same, file: FileId(1) }, Move { ..same, origin: MirrorId(2) })
  var history = History { meters: [], tallies: [], moves: [same, other] }
  (mirror, outcome) = each((0, Outcome.moved(new_year)), (1, Outcome.surplus))
  history.let_go(iso, origin, MirrorId(mirror), new_year)
  expect history.moves.map(each_move => each_move.outcome) == [outcome, :unconfirmed]
}

test "only a mirror's latest copy of a file is surplus" {
  done = Outcome.moved(new_year)
  moves: List<Move> = [move(0, 1, done), move(1, 0, done), move(0, 1, :unconfirmed)]
  var history = History { meters: [], tallies: [], moves }
  history.let_go(iso, origin, MirrorId(1), new_year)
  expect history.moves.map(each_move => each_move.outcome) == [done, done, :surplus]
}

test "a spare that a slow copy brings back doesn't undo the move that was handed on" {
  done = Outcome.moved(new_year)
  onward = Move { ..move(1, 3, :copying), source: 1 }
  moves: List<Move> = [move(2, 1, :copying), move(0, 1, done), onward]
  var history = History { meters: [], tallies: [], moves }
  history.give_file(1)
  for row in [2, 0] {
    history.give_file(row)
    history.moves[row].outcome = :unconfirmed
    history.let_go(iso, origin, MirrorId(1), new_year)
  }

  history.settle_moves()
  expect history.moves.map(each_move => each_move.outcome) == [Outcome.surplus, done, done]
}

fn refusal(mirror: Int, reason: Reason) -> Refusal { Refusal { mirror: MirrorId(mirror), reason } }

test "a spell ends when the mirror or the reason changes, or a download gets through" {
  var history = History { meters: [], tallies: [Tally {}] }
  history.turn_away(iso, [refusal(0, :down)], new_year)
  history.turn_away(iso, [refusal(0, :down)], new_year + 1m)
  history.turn_away(iso, [refusal(1, :down)], new_year + 2m)
  history.turn_away(iso, [refusal(1, :reserved)], new_year + 3m)
  history.admit(iso)
  history.turn_away(iso, [refusal(1, :reserved)], new_year + 4m)
  expect history.spells.map(spell => spell.downloads) == [2, 1, 1, 1]
  expect history.spells[0].first == new_year and history.spells[0].last == new_year + 1m
}

test "a spell goes on whichever holder was tried first, and ends when any holder's reason changes" {
  var history = History { meters: [], tallies: [Tally {}] }
  history.turn_away(iso, [refusal(2, :reserved), refusal(0, :down)], new_year)
  history.turn_away(iso, [refusal(0, :down), refusal(2, :reserved)], new_year)
  history.turn_away(iso, [refusal(0, :exhausted), refusal(2, :reserved)], new_year)
  history.turn_away(iso, [refusal(2, :reserved)], new_year)
  expect history.spells.map(spell => spell.downloads) == [2, 1, 1]
  expect history.spells[0].refusals == [refusal(0, :down), refusal(2, :reserved)]
}
