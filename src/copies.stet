// What became of each copy. The simulation tells a log what it sees, and the log notes it. Only at
// the end of a run does `Attempt.outcome` decide what to list.
//
// A copy is *surplus* if it was complete, but turned out to be one too many.
import ./trade { Deal }
import ./units { Amount, FileId, MirrorId }

// One copy, as the report lists it.
pub data Move {
  file: FileId,
  origin: MirrorId,  // the first mirror whose copy this hands on
  from: MirrorId,
  to: MirrorId,
  began: Moment,
  deal: Deal,
  outcome: Outcome,
}

pub type Outcome =
  | copying
  | broken(sent: Amount, Fault)
  | unconfirmed    // the receiver got the whole file, and the sender still keeps it
  | moved(Moment)  // when the sender let go
  | surplus

pub type Fault = link_lost | sender_down | receiver_down

// A copy's place in the log, and among the report's handovers.
pub type Row = Int

// One copy, while the run goes on.
type Attempt {
  file: FileId,
  origin: MirrorId,
  from: MirrorId,
  to: MirrorId,
  began: Moment,
  deal: Deal,
  source: Row?,  // the copy that this hands on, unless the sender's was there from the start
  state: State = :on_its_way,
  sender_let_go: Moment? = none,  // never before the copy was complete
}

type State =
  | on_its_way
  | broken(sent: Amount, Fault)
  | held       // it gave its receiver the file, which is still there
  | given_up   // it gave its receiver the file, which has since gone
  | duplicate  // its receiver had the file already, from the same origin
  | deleted    // its receiver dropped it, or let it go without handing it on

// The rule for "moved": the copy is complete, its sender has let go, and it leads to a holder.
fn Attempt.outcome(self, leads_to_holder: Bool) -> Outcome {
  match @state {
    :on_its_way => :copying
    :broken(sent, fault) => :broken(sent, fault)
    :deleted => :surplus
    :held | :given_up | :duplicate => {
      at = @sender_let_go else return :unconfirmed
      if leads_to_holder { :moved(at) } else { :surplus }
    }
  }
}

fn Attempt.is_delivered(self) -> Bool { @state is :held | :given_up | :duplicate }

// `by_origin` has the rows that hand on each first mirror's copy of a file, oldest first.
pub type CopyLog {
  attempts: List<Attempt> = [],
  by_origin: Map<(FileId, MirrorId), List<Row>> = Map(),
}

pub fn CopyLog.new() -> CopyLog { CopyLog {} }

pub fn CopyLog.size(self) -> Int { @attempts.size }

// Every copy, with the outcome that it has if the run ends now.
pub fn CopyLog.moves(self) -> List<Move> {
  leading = @rows_leading_to_holders()
  List.filled_by(@size(), row => {
    attempt = @attempts[row]
    Attempt { file, origin, from, to, began, deal, .. } = attempt
    Move { file, origin, from, to, began, deal, outcome: attempt.outcome(leading.has(row)) }
  })
}

// The copies that gave each holder its file, those that gave their senders theirs, and so on back
// to a first mirror.
fn CopyLog.rows_leading_to_holders(self) -> Set<Row> {
  var leading = Set<Row>()
  for last, attempt in @attempts {
    if attempt.state is not :held { continue }
    var step: Row? = last
    while step is some(row) {
      leading.add(row)
      step = @attempts[row].source
    }
  }

  leading
}

// The latest of the copies that hand on one first mirror's, of those that `is_wanted` picks.
fn CopyLog.latest(self, file: FileId, origin: MirrorId, is_wanted: fn(Attempt) -> Bool) -> Row? {
  (try @by_origin.get((file, origin))).last_where(row => is_wanted(@attempts[row]))
}

// The copy that gave a mirror the file that it holds, unless that was there from the start.
fn CopyLog.source_of(self, file: FileId, origin: MirrorId, mirror: MirrorId) -> Row? {
  @latest(file, origin, attempt => attempt.to == mirror and attempt.state is :held)
}

pub fn CopyLog.note_start(
  edit self,
  file: FileId,
  origin: MirrorId,
  from: MirrorId,
  to: MirrorId,
  deal: Deal,
  now: Moment,
) -> Row {
  row = @size()
  source = @source_of(file, origin, from)
  @attempts.push(Attempt { file, origin, from, to, began: now, deal, source })
  @by_origin.get_or_insert((file, origin), []).push(row)
  row
}

pub fn CopyLog.note_break(edit self, row: Row, sent: Amount, fault: Fault) {
  @attempts[row].state = :broken(sent, fault)
}

// What can be seen as a whole copy arrives. A mirror "has the copy" if it has the file from the
// same origin. The sender may have given way to another mirror while this one was on its way.
pub data Arrival { receiver_had_file: Bool, receiver_has_copy: Bool, sender_has_copy: Bool }

pub fn CopyLog.note_arrival(edit self, row: Row, seen: Arrival, now: Moment) {
  edit attempt = @attempts[row]
  attempt.state = state_on_arrival(seen.receiver_has_copy, seen.receiver_had_file)
  if not seen.sender_has_copy { attempt.sender_let_go = now }
}

table state_on_arrival(receiver_has_copy: Bool, receiver_had_file: Bool) -> State {
  false | _     => :deleted
  true  | false => :held
  true  | true  => :duplicate
}

// A mirror has deleted its copy of a file. Unless it was handing that on, it was surplus.
pub fn CopyLog.note_let_go(
  edit self,
  file: FileId,
  origin: MirrorId,
  mirror: MirrorId,
  now: Moment,
) {
  var was_handing_on = false
  for row in @by_origin[(file, origin)] {
    edit attempt = @attempts[row]
    if attempt.from != mirror or attempt.sender_let_go is not none { continue }
    if attempt.state is :on_its_way or attempt.is_delivered() { was_handing_on = true }
    if attempt.is_delivered() { attempt.sender_let_go = now }
  }

  if not was_handing_on {
    @attempts[@surplus_on(file, origin, mirror)].state = :deleted
  }

  if @source_of(file, origin, mirror) is some(row) { @attempts[row].state = :given_up }
}

// The one copy that counts as deleted when a mirror's file turns out to be surplus. That's the
// latest that it was sent, if that was a duplicate, and otherwise the one that gave it the file.
fn CopyLog.surplus_on(self, file: FileId, origin: MirrorId, mirror: MirrorId) -> Row {
  latest = @latest(file, origin, attempt => attempt.to == mirror and attempt.is_delivered())
  if latest is some(row) and @attempts[row].state is :duplicate { return row }
  @source_of(file, origin, mirror)
    else panic("a mirror let go of a file that it had neither sent nor received")
}
