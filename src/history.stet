// What happened in a run, as seen from outside the mirrors.
import ./meter { Meter }
import ./trade { Deal }
import ./units { Amount, FileId, MirrorId }

pub data History {
  meters: List<Meter>,   // by mirror
  tallies: List<Tally>,  // by file
  moves: List<Move> = [],
  spells: List<Spell> = [],
  open_spells: Map<FileId, Int> = Map(),  // the place in `spells` of each that may go on
  // the place in `moves` of the copy that gave each holder its file, unless it started there
  sources: Map<(FileId, MirrorId), Int> = Map(),
}

// What became of the requests for one file, and where it was at the end.
pub data Tally {
  requested: Int = 0,
  served: Int = 0,
  under_way: Int = 0,
  cut_off: Int = 0,
  turned_away: Int = 0,
  holders: List<MirrorId> = [],
}

// One copy that was started.
pub data Move {
  file: FileId,
  origin: MirrorId,  // the first mirror whose copy this hands on
  from: MirrorId,
  to: MirrorId,
  began: Moment,
  deal: Deal,
  source: Int? = none,      // the copy that had given the sender the file when this one began
  gave_file: Bool = false,  // its receiver didn't have the file until this was complete
  outcome: Outcome = :copying,
}

pub type Outcome =
  | copying
  | broken(sent: Amount, Fault)
  | unconfirmed    // the receiver has the whole file, and the sender still keeps it
  | moved(Moment)  // when the sender let go
  | surplus        // the receiver had the file already, or it led to no copy that has lasted

pub type Fault = link_lost | sender_down | receiver_down

pub type Reason = exhausted | reserved | down

// Why one holder didn't serve a download.
pub data Refusal { mirror: MirrorId, reason: Reason }

// A run of requests for one file that were all turned away, by the same holders for the same
// reasons.
pub data Spell {
  file: FileId,
  refusals: List<Refusal>,  // in the scenario's order
  first: Moment,
  last: Moment,
  downloads: Int = 1,
}

pub fn History.admit(edit self, file: FileId) { @open_spells.swap_remove(file) }

pub fn History.turn_away(edit self, file: FileId, take refusals: List<Refusal>, now: Moment) {
  refusals.sort_by(refusal => Int(refusal.mirror))
  @tallies[Int(file)].turned_away += 1
  if @open_spells.get(file) is some(index) {
    edit spell = @spells[index]
    if spell.refusals == refusals {
      spell.last = now
      spell.downloads += 1
      return
    }
  }

  @open_spells[file] = @spells.size
  @spells.push(Spell { file, refusals, first: now, last: now })
}

// A copy is complete, and has given its receiver the file.
pub fn History.give_file(edit self, row: Int) {
  edit move = @moves[row]
  move.gave_file = true
  @sources[(move.file, move.to)] = row
}

// A mirror has deleted its copy of a file. Unless it was handing that on, it was one too many.
pub fn History.let_go(edit self, file: FileId, origin: MirrorId, mirror: MirrorId, now: Moment) {
  source = @sources.swap_remove((file, mirror))
  var was_handed_on = false
  for edit move in @moves {
    if move.file != file or move.origin != origin or move.from != mirror { continue }
    if move.outcome is :copying | :unconfirmed { was_handed_on = true }
    if move.outcome is :unconfirmed { move.outcome = :moved(now) }
  }

  if was_handed_on { return }
  arrival = @moves.find_last_where(move => {
    move.file == file
      and move.origin == origin
      and move.to == mirror
      and move.outcome is :unconfirmed | :moved(_)
  }) else panic("a mirror let go of a file that it had neither sent nor received")

  // A slow copy may bring the file back after a later one has come and been handed on.
  spare = if @moves[arrival].gave_file { source else panic("the file was given") } else { arrival }
  @moves[spare].outcome = :surplus
}

// Only the end of a run shows which moves led anywhere: those that gave a holder its file, those
// that gave their senders theirs, and so on back to a first mirror.
pub fn History.settle_moves(edit self) {
  var leading = Set<Int>()
  for _, last in @sources {
    var step: Int? = last
    while step is some(row) {
      leading.add(row)
      step = @moves[row].source
    }
  }

  for row, edit move in @moves {
    if move.outcome is :moved(_) and not leading.has(row) { move.outcome = :surplus }
  }
}

pub fn History.turned_away(self) -> Int { @tallies.sum(tally => tally.turned_away) }
