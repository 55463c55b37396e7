// The rules that each mirror follows. A mirror uses no ports: it's told what has happened and when,
// and it answers with what to do. All that it knows of its peers comes from their messages.
import ./demand { Demand }
import ./ledger { Ledger, Ticket }
import ./shelf { Shelf, Title }
import ./trade { Estimate, Load }
import ./units { Amount, FileId, MirrorId }

pub data Settings {
  id: MirrorId,
  peers: List<MirrorId>,  // empty if this mirror doesn't trade
}

// The ledger and the shelf are on disk. A change to them is saved before the mirror acts on it.
pub type Mirror {
  pub readonly settings: Settings,
  pub readonly ledger: Ledger,
  pub readonly shelf: Shelf = Shelf.new(),
}

pub type Answer =
  | promised(Ticket)
  | not_here
  | exhausted  // the download doesn't fit in the allowance
  | reserved   // it would take bytes that are kept for sending busy files away

pub fn Mirror.new(take settings: Settings, take ledger: Ledger) -> Mirror {
  Mirror { settings, ledger }
}

// Makes this the first mirror of a file.
pub fn Mirror.adopt(edit self, file: FileId, size: Amount, now: Moment) {
  title = Title { generation: 0, holder: @settings.id }
  @shelf.store(file, title, Load { size, demand: Demand.new(now) }, now)
}

// The same, for a release that may be about to draw a crowd.
pub fn Mirror.publish(edit self, file: FileId, size: Amount, now: Moment) {
  @adopt(file, size, now)
  @shelf.watch_release(file, now)
}

// A mirror with no peers has nobody to send a file to.
pub fn Mirror.reserve(self) -> Estimate {
  if @settings.peers.is_empty() { 0 } else { @shelf.reserve(@ledger.room()) }
}

// Someone asks to download a file.
pub fn Mirror.request(edit self, file: FileId, now: Moment) -> Answer {
  size = (@shelf.files.get(file) else return :not_here).load.size
  @ledger.advance(now)
  @shelf.count_request(file, now, @ledger.resets)
  if size > @ledger.room() { return :exhausted }
  if @ledger.room() - size < @reserve() { return :reserved }
  :promised(@ledger.promise(size) else panic("the download fits"))
}

// A download is over, after sending this many of its promised bytes.
pub fn Mirror.end_transfer(edit self, ticket: Ticket, sent: Amount, now: Moment) {
  @ledger.advance(now)
  @ledger.settle(ticket, sent)
}

// Starts again after a crash, from what's on disk.
pub fn Mirror.restart(edit self, now: Moment) { @ledger.recover(now) }
