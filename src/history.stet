// What happened in a run, as seen from outside the mirrors.
import ./copies { Move }
import ./meter { Meter }
import ./units { FileId, MirrorId }

pub data History {
  meters: List<Meter>,   // by mirror
  tallies: List<Tally>,  // by file
  moves: List<Move> = [],
  spells: List<Spell> = [],
  open_spells: Map<FileId, Int> = Map(),  // the place in `spells` of each that may go on
}

// What became of the requests for one file, and where it was at the end.
pub data Tally {
  requested: Int = 0,
  served: Int = 0,
  under_way: Int = 0,
  cut_off: Int = 0,
  turned_away: Int = 0,
  holders: List<MirrorId> = [],
}

pub type Reason = exhausted | reserved | down

// Why one holder didn't serve a download.
pub data Refusal { mirror: MirrorId, reason: Reason }

// A run of requests for one file that were all turned away, by the same holders for the same
// reasons.
pub data Spell {
  file: FileId,
  refusals: List<Refusal>,  // in the scenario's order
  first: Moment,
  last: Moment,
  downloads: Int = 1,
}

pub fn History.admit(edit self, file: FileId) { @open_spells.swap_remove(file) }

pub fn History.turn_away(edit self, file: FileId, take refusals: List<Refusal>, now: Moment) {
  refusals.sort_by(refusal => Int(refusal.mirror))
  @tallies[Int(file)].turned_away += 1
  if @open_spells.get(file) is some(index) {
    edit spell = @spells[index]
    if spell.refusals == refusals {
      spell.last = now
      spell.downloads += 1
      return
    }
  }

  @open_spells[file] = @spells.size
  @spells.push(Spell { file, refusals, first: now, last: now })
}

pub fn History.turned_away(self) -> Int { @tallies.sum(tally => tally.turned_away) }
