import ./helpers { new_year }

const iso = FileId(0)

fn refusal(mirror: Int, reason: Reason) -> Refusal { Refusal { mirror: MirrorId(mirror), reason } }

test "a spell ends when the mirror or the reason changes, or a download gets through" {
  var history = History { meters: [], tallies: [Tally {}] }
  history.turn_away(iso, [refusal(0, :down)], new_year)
  history.turn_away(iso, [refusal(0, :down)], new_year + 1m)
  history.turn_away(iso, [refusal(1, :down)], new_year + 2m)
  history.turn_away(iso, [refusal(1, :reserved)], new_year + 3m)
  history.admit(iso)
  history.turn_away(iso, [refusal(1, :reserved)], new_year + 4m)
  expect history.spells.map(spell => spell.downloads) == [2, 1, 1, 1]
  expect history.spells[0].first == new_year and history.spells[0].last == new_year + 1m
}

test "a spell goes on whichever holder was tried first, and ends when any holder's reason changes" {
  var history = History { meters: [], tallies: [Tally {}] }
  history.turn_away(iso, [refusal(2, :reserved), refusal(0, :down)], new_year)
  history.turn_away(iso, [refusal(0, :down), refusal(2, :reserved)], new_year)
  history.turn_away(iso, [refusal(0, :exhausted), refusal(2, :reserved)], new_year)
  history.turn_away(iso, [refusal(2, :reserved)], new_year)
  expect history.spells.map(spell => spell.downloads) == [2, 1, 1]
  expect history.spells[0].refusals == [refusal(0, :down), refusal(2, :reserved)]
}
