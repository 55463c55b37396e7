import ./helpers { new_year, steady_demand }
import ./trade { Load, Outlook }

const iso = FileId(0)

fn move(from: Int, to: Int, outcome: Outcome) -> Move {
  short = Outlook { room: 100, reserve: 0, forecast: 1000, resets: new_year + 240h }
  rich = Outlook { ..short, room: 100_000 }
  deal = trade.appraise(Load { size: 10, demand: steady_demand(10) }, 1m, short, rich, new_year)
    else panic("the move is worth it")
  Move { file: iso, from: MirrorId(from), to: MirrorId(to), began: new_year, deal, outcome }
}

test "a copy isn't surplus if its mirror gave way while handing it on" {
  moves: List<Move> = [move(0, 1, :unconfirmed), move(0, 2, :unconfirmed), move(1, 3, :copying)]
  var history = History { meters: [], tallies: [], moves }
  for mirror in [1, 2, 0] { history.let_go(iso, MirrorId(mirror), new_year) }
  expect history.moves.map(each_move => each_move.outcome)
    == [Outcome.moved(new_year), :surplus, :copying]
}
