// The rules that each mirror follows. A mirror uses no ports: it's told what has happened and when,
// and it answers with what to do. It knows its peers from their messages, and from what the
// scenario tells every mirror: who they are, and which of them share a file at first.
part mirror/choosing, mirror/receiving, mirror/sending

import ./demand { Demand }
import ./ledger { Ledger, Ticket }
import ./messages { Message, Offer, Parcel, Report, Usage }
import ./shelf { Holding, Part, Shelf, Title }
import ./trade { Cost, Deal, Estimate, Load, Outlook }
import ./units { Amount, FileId, MirrorId, Speed }

// How often `tick` should be called.
pub const tick_period = 5m
const report_period = 1h

// How long a mirror waits for a peer's next step in a handover.
const patience = 15m

pub data Settings {
  id: MirrorId,
  peers: List<MirrorId>,  // empty if this mirror doesn't trade
  copy_speed: Speed,
  starts_on_several: Frozen<Map<FileId, Placement>> = Frozen.of(Map()),
}

// Where and when a file starts, if that's on several mirrors. Every mirror knows this.
pub data Placement { mirrors: Set<MirrorId>, appears: Moment }

fn Settings.starts_everywhere(self, file: FileId) -> Bool {
  @starts_on_several.get(file) is some(placement) and placement.mirrors.size > @peers.size
}

// The ledger, the shelf and the parts are on disk. A change to them is saved before the mirror acts
// on it.
pub type Mirror {
  pub readonly settings: Settings,
  pub readonly ledger: Ledger,
  pub readonly shelf: Shelf = Shelf.new(),
  // how many of each file's first bytes broken copies have left
  parts: Map<FileId, Amount> = Map(),
  memory: Memory = Memory {},
}
  // The files that count as busy are those of the ledger's present month.
  claim every _, held in @shelf.files { shelf.is_marked_rightly(held, @ledger.resets) }

  claim every method { identical(@settings, old @settings) }
  claim every method { @ledger.reset_day == old @ledger.reset_day }

  // Only the donor changes what it wants to give. No step takes the month's bytes above that, or
  // any further above it after a cut.
  claim every method except [change_allowance] { @ledger.wanted == old @ledger.wanted }
  claim every method {
    @ledger.spent + @ledger.promised
      <= max(@ledger.wanted, old @ledger.spent + old @ledger.promised)
  }

  // Bytes are promised only within what the donor wants, even in a step that begins a new month.
  claim every method {
    @ledger.promised <= old @ledger.promised or @ledger.spent + @ledger.promised <= @ledger.wanted
  }

  // What has been spent is forgotten only when a later month begins.
  claim every method {
    @ledger.resets > old @ledger.resets or @ledger.spent >= old @ledger.spent
  }

  // A promise stands until its transfer is over.
  claim every method except [end_transfer, restart] {
    every ticket, bytes in old @ledger.promises { @ledger.promises.get(ticket) == bytes }
  }

  // Only a message can take a file off the shelf, and `receive` says which.
  claim every method except [receive, read_report, let_go] { shelf.keeps_all(old @shelf, @shelf) }

  // A part is kept, even through a crash, until its file is complete. Only a copy adds to it.
  claim every method {
    every file, bytes in old @parts { (@parts.get(file) else 0) >= bytes or @shelf.files.has(file) }
  }

  claim every method except [receive, take_delivery, keep_part] { identical(@parts, old @parts) }

  // Promises go by a file's size, so that never changes. Nor does whether it starts everywhere, or
  // the end of a release's first day.
  claim every method {
    every file, held in @shelf.files {
      if (old @shelf.files).get(file) is some(before) {
        held.load.size == before.load.size and held.starts_everywhere == before.starts_everywhere
      }
    }
  }

  claim every method except [publish] {
    every file, held in @shelf.files {
      if (old @shelf.files).get(file) is some(before) { held.watched_until == before.watched_until }
    }
  }

  // Until a crash, what it knows of a peer's usage only gets newer.
  claim every method except [restart] {
    every peer, usage in old @memory.usage { @memory.knows_since(peer, usage.made) }
  }

// What a crash wipes out.
type Memory {
  last_report: Moment? = none,
  usage: Map<MirrorId, Usage> = Map(),
  incoming: Map<FileId, Incoming> = Map(),
  handovers: Map<FileId, Handover> = Map(),  // only of files that are on the shelf
  resting_until: Map<MirrorId, Moment> = Map(),
  timed_out: Map<MirrorId, Moment> = Map(),  // when each peer last left it waiting in vain
  // when a peer last answered an offer of a file, if it said that it's expecting another's copy
  retries: Map<(FileId, MirrorId), Moment> = Map(),
}

spec fn Memory.knows_since(self, peer: MirrorId, made: Moment) -> Bool {
  @usage.get(peer) is some(known) and known.made >= made
}

pub type Action =
  | send(to: MirrorId, Message)
  | start_copy(Shipment)
  | let_go(FileId, origin: MirrorId)  // the mirror has deleted its copy

pub data Shipment { to: MirrorId, parcel: Parcel, ticket: Ticket, deal: Deal }

// Whether the mirror can stand behind what it does. It confirms only files that it has. It starts a
// copy only of a busy file that it has, with every byte that it has to send promised, and for a
// relief above those bytes.
spec fn is_backed(action: Action, mirror: Mirror) -> Bool {
  match action {
    :send(_, :stored(file, title)) => shelf.backs(mirror.shelf, file, title)
    :send(_, :report(report)) => every file, title in report.titles.value {
      shelf.backs(mirror.shelf, file, title)
    }
    :send(_, :delivery(_, _)) => false  // Only a paid copy may end in one.
    :send(_, _) | :let_go(_, _) => true
    :start_copy(shipment) => mirror.shelf.files.get(shipment.parcel.file) is some(held)
      and held.is_busy
      and shipment.parcel.origin == held.title.origin
      and shipment.parcel.load.size == held.load.size
      and mirror.ledger.promises.get(shipment.ticket) == held.load.size - shipment.parcel.offset
      and shipment.deal.cost == held.load.size - shipment.parcel.offset
      and shipment.deal.relief > held.load.size - shipment.parcel.offset
  }
}

// Whether the action is anything but an offer to a peer that's known to have another holder's copy.
spec fn is_well_aimed(action: Action, mirror: Mirror) -> Bool {
  :send(peer, :offer(offer)) = action else return true
  placement = mirror.settings.starts_on_several.get(offer.file) else return true
  if mirror.memory.usage.get(peer) is some(usage) and usage.made >= placement.appears {
    (usage.origins.get(offer.file) else offer.origin) == offer.origin
  } else {
    peer == offer.origin or not placement.mirrors.has(peer)
  }
}

spec fn bytes_to_copy(actions: [Action]) -> Int {
  actions.sum(action => if action is :start_copy(shipment) {
    shipment.parcel.load.size - shipment.parcel.offset
  } else {
    0
  })
}

// Whether every file is still on the shelf, unless the message confirms it under a higher title.
pub spec fn keeps_until_confirmed(before: Shelf, after: Shelf, message: Message) -> Bool {
  every file, held in before.files {
    shelf.backs(after, file, held.title)
      or (messages.confirmed(message, file) is some(title) and title.outranks(held.title))
  }
}

pub type Answer =
  | promised(Ticket)
  | not_here
  | exhausted  // the download doesn't fit in the allowance
  | reserved   // it would take bytes that are kept for sending busy files away

pub fn Mirror.new(take settings: Settings, take ledger: Ledger) -> Mirror {
  Mirror { settings, ledger }
}

// Makes this a first mirror of a file, which it expects to be asked for `per_day` times a day.
pub fn Mirror.adopt(edit self, file: FileId, size: Amount, now: Moment, per_day: F64 = 0.0) {
  claim identical(@ledger, old @ledger)
  claim if not (old @shelf.files).has(file) {
    @shelf.files.get(file) is some(held)
      and held.load.size == size
      and held.title == Title { origin: @settings.id, generation: 0, holder: @settings.id }
      and held.starts_everywhere == @settings.starts_everywhere(file)
  }

  title = Title { origin: @settings.id, generation: 0, holder: @settings.id }
  load = Load { size, demand: Demand.steady(per_day, now) }
  starts_everywhere = @settings.starts_everywhere(file)
  @shelf.store(file, title, load, now, @ledger.resets, starts_everywhere)
}

// The same, for a release, which has no history and may be about to draw a crowd.
pub fn Mirror.publish(edit self, file: FileId, size: Amount, now: Moment) {
  claim identical(@ledger, old @ledger)
  claim @shelf.files.get(file) is some(held)
    and held.watched_until == now + 24h
    and held.reviewed == now
  claim if not (old @shelf.files).has(file) {
    @shelf.files.get(file) is some(held) and held.load.size == size
  }

  @adopt(file, size, now)
  @shelf.watch_release(file, now, @ledger.resets)
}

// The donor wants to give this much in each month from now on. The reserve, offers and reports all
// go by the ledger, so they follow at the mirror's next step.
pub fn Mirror.change_allowance(edit self, wanted: Amount) {
  claim @ledger.wanted == wanted and @ledger.resets == old @ledger.resets
  claim @ledger.spent == old @ledger.spent and @ledger.promised == old @ledger.promised
  claim identical(self, Mirror { ..old self, ledger: @ledger })
  claim @ledger.room() == max(wanted - @ledger.spent - @ledger.promised, 0)

  @ledger.change_allowance(wanted)
}

// A mirror with no peers has nobody to send a file to.
pub fn Mirror.reserve(self) -> Estimate {
  if @settings.peers.is_empty() { 0 } else { @shelf.reserve(@ledger.room()) }
}

spec fn reserve_at(mirror: Mirror, room: Int) -> Int {
  if mirror.settings.peers.is_empty() { return 0 }
  mirror.shelf.files.values().sum(held => shelf.reserved_for(held, room))
}

// What the ledger has spent in the month that `now` is in.
spec fn spent_by(account: Ledger, now: Moment) -> Int {
  if now < account.resets { account.spent } else { 0 }
}

// Whether a new month has begun if and only if one was due, and nothing else has been spent.
spec fn is_up_to_date(before: Ledger, after: Ledger, now: Moment) -> Bool {
  after.spent == spent_by(before, now) and after.resets == ledger.resets_at(before, now)
}

// Begins a new month if one is due. Hardly any file is busy in a month's last hours, so the reserve
// has to be worked out again before any of the new allowance is promised.
fn Mirror.advance(edit self, now: Moment) {
  claim is_up_to_date(old @ledger, @ledger, now)
  claim @ledger.promised == old @ledger.promised

  if now < @ledger.resets { return }
  @ledger.advance(now)
  @shelf.review(now, @ledger.resets)
}

// Whether a download of the file would take more than the mirror has left beside its reserve.
pub spec fn has_to_refuse(mirror: Mirror, file: FileId) -> Bool {
  room = mirror.ledger.room()
  mirror.shelf.files.get(file) is some(held) and room - held.load.size < reserve_at(mirror, room)
}

// Someone asks to download a file.
pub fn Mirror.request(edit self, file: FileId, now: Moment) -> Answer {
  claim (result == :not_here) == not (old @shelf.files).has(file)
  claim if result == :not_here {
    identical(self, old self)
  } else {
    is_up_to_date(old @ledger, @ledger, now)
  }

  // Whether the file is busy is worked out afresh for each request.
  claim if @shelf.files.get(file) is some(held) { held.reviewed == now }

  // A download is promised in full, and leaves the reserve alone.
  claim if result is :promised(ticket) {
    @shelf.files.get(file) is some(held)
      and not (old @ledger.promises).has(ticket)
      and @ledger.promises.get(ticket) == held.load.size
      and @ledger.promised == old @ledger.promised + held.load.size
      and @ledger.room() >= reserve_at(self, @ledger.room() + held.load.size)
  }

  // No download strands a busy file that could have been sent away before it.
  claim if result is :promised(ticket) and not @settings.peers.is_empty() {
    every _, held in @shelf.files {
      if held.is_busy and held.load.size <= @ledger.room() + @ledger.promises[ticket] {
        held.load.size <= @ledger.room()
      }
    }
  }

  // Nor does one leave too little to finish a broken copy.
  claim if result is :promised(ticket) and not @settings.peers.is_empty() {
    every _, held in @shelf.files {
      every _, part in held.peer_parts {
        rest = held.load.size - part.bytes
        if held.is_busy and rest <= @ledger.room() + @ledger.promises[ticket] {
          rest <= @ledger.room()
        }
      }
    }
  }

  // Nobody is turned away who could have been served.
  claim if result is :exhausted | :reserved {
    @ledger.promised == old @ledger.promised and has_to_refuse(self, file)
  }

  // The reason that it gives is the true one.
  claim (result == :exhausted)
    == (result is not :promised(_)
      and @shelf.files.get(file) is some(held)
      and held.load.size > @ledger.room())

  size = (@shelf.files.get(file) else return :not_here).load.size
  @advance(now)
  @shelf.count_request(file, now, @ledger.resets)
  if size > @ledger.room() { return :exhausted }
  if @ledger.room() - size < @reserve() { return :reserved }
  :promised(@ledger.promise(size) else panic("the download fits"))
}

// A download or a copy is over, after sending this many of its promised bytes.
pub fn Mirror.end_transfer(edit self, ticket: Ticket, sent: Amount, now: Moment) {
  claim if (old @ledger.promises).has(ticket) { @ledger.spent == sent + spent_by(old @ledger, now) }
  claim @ledger.resets == ledger.resets_at(old @ledger, now) and not @ledger.promises.has(ticket)
  claim @ledger.promised == old @ledger.promised - ((old @ledger.promises).get(ticket) else 0)
  claim every other, bytes in old @ledger.promises {
    other == ticket or @ledger.promises.get(other) == bytes
  }

  @advance(now)
  @end_copy(ticket, sent, now)
  @ledger.settle(ticket, sent)
}

// Starts again after a crash, from what's on disk. Its host says when it went down.
pub fn Mirror.restart(edit self, went_down: Moment, now: Moment) {
  claim ledger.is_recovered(old @ledger, @ledger, went_down, now)
  claim shelf.all_reviewed_at(@shelf, now)

  @ledger.recover(went_down, now)
  @shelf.review(now, @ledger.resets)
  @memory = Memory {}
}

// Does what is due by the clock.
pub fn Mirror.tick(edit self, now: Moment) -> List<Action> {
  claim every action in result { is_backed(action, self) }
  claim is_up_to_date(old @ledger, @ledger, now) and @ledger.promised == old @ledger.promised
  claim shelf.all_reviewed_at(@shelf, now)

  // It starts no copy, and a report has its true figures.
  claim every action in result {
    action is :send(_, message)
      and if message is :report(report) { is_true_usage(report.usage, self, now, left_out: none) }
  }

  claim every action in result { is_well_aimed(action, self) }

  // `advance` reviews the files only in a new month. A tick always does, and once is enough.
  @ledger.advance(now)
  @shelf.review(now, @ledger.resets)
  @memory.incoming.retain((_, incoming) => now < incoming.until)
  var actions = @report_if_due(now)
  actions.append(@chase_handovers(now))
  actions.append(@propose_handover(now))
  actions
}

pub fn Mirror.receive(edit self, from: MirrorId, message: Message, now: Moment) -> List<Action> {
  claim keeps_until_confirmed(old @shelf, @shelf, message)
  claim every action in result { is_backed(action, self) }
  claim is_up_to_date(old @ledger, @ledger, now)

  // A peer's figures are noted, whichever message brings them, unless newer ones are known.
  claim if messages.usage_in(message) is some(usage) { @memory.knows_since(from, usage.made) }

  // A copy has a promise of its own.
  claim every action in result {
    if action is :start_copy(shipment) { not (old @ledger.promises).has(shipment.ticket) }
  }

  // A copy needs an open offer, so a stray or repeated acceptance never pays for a second one.
  claim every action in result {
    if action is :start_copy(shipment) {
      (old @memory.handovers).get(shipment.parcel.file) is some(handover)
        and handover.stage is :offered
        and handover.to == from
        and message is :accept(_, usage)
        and usage.made >= handover.since
    }
  }

  // Only copies are promised. Any other promise would turn downloads away for no reason.
  claim @ledger.promised == old @ledger.promised + bytes_to_copy(result)

  // A copy goes to the peer that has just accepted it, and is weighed on that peer's own figures.
  claim every action in result {
    if action is :start_copy(shipment) {
      message is :accept(file, usage) and is_weighed_truly(shipment, self, from, file, usage, now)
    }
  }

  // Those figures are true, since this is the only way that an offer is accepted.
  claim every action in result {
    if action is :send(_, :accept(_, _)) {
      message is :offer(offer) and accepts_truly(action, self, offer, now)
    }
  }

  // It accepts no file that it holds. Nor one with several first mirrors that's coming from
  // another.
  claim every action in result {
    if action is :send(_, :accept(file, _)) { may_accept(old self, file, from) }
  }

  // If a file is coming from another holder, the peer says so, and that answer rests no peer.
  claim if message is :offer(offer) and (old self).expects_from_another(offer.file, from) {
    result is [:send(_, :expecting(_, _))]
  }

  claim if message is :expecting(_, _) {
    identical(@memory.resting_until, old @memory.resting_until)
  }

  // A mirror gains a file, or a higher title to it, only from a copy that gives it the last byte,
  // when it has all those before.
  claim every file, held in @shelf.files {
    ((old @shelf.files).get(file) is some(before) and before.title == held.title)
      or (message is :delivery(parcel, received)
        and parcel.file == file
        and follows_on(parcel, old self)
        and parcel.offset + received == parcel.load.size)
  }

  // Any other copy adds just its bytes to the part, and they're never thrown away.
  claim if message is :delivery(parcel, received) {
    keeps_delivered(old self, self, parcel, received)
  } else {
    identical(@parts, old @parts)
  }

  // A file that arrives has the size of its copy.
  claim every file, held in @shelf.files {
    (old @shelf.files).has(file)
      or (message is :delivery(parcel, received) and held.load.size == parcel.offset + received)
  }

  @advance(now)
  match message {
    :report(report) => @read_report(from, report)
    :offer(offer) => @answer_offer(from, offer, now)
    :accept(file, usage) => @read_acceptance(from, file, usage, now)
    :decline(file, usage) => {
      @read_refusal(from, file, usage, :any_file, now)
      []
    }
    :expecting(file, usage) => {
      @read_refusal(from, file, usage, :this_file, now)
      []
    }
    :delivery(parcel, received) => @take_delivery(from, parcel, received, now)
    :ask(file, origin) => @confirm_or_decline(from, file, origin, now)
    :stored(file, title) => if @let_go(file, title) { [:let_go(file, title.origin)] } else { [] }
  }
}

// The outlook with the files that are here, apart from those that `is_leaving` picks.
fn Mirror.outlook(self, now: Moment, is_leaving: fn(FileId) -> Bool) -> Outlook {
  claim result.forecast == @shelf.files.entry_list().sum(entry => {
    if is_leaving(entry.key) {
      0
    } else {
      entry.value.load.expected_bytes(now, now, @ledger.resets)
    }
  })

  claim result.room == @ledger.room() and result.resets == @ledger.resets
  claim result.reserve == reserve_at(self, @ledger.room())

  var forecast: Estimate = 0
  for file, held in @shelf.files {
    if not is_leaving(file) {
      forecast += held.load.expected_bytes(now, now, @ledger.resets)
    }
  }

  Outlook { room: @ledger.room(), reserve: @reserve(), forecast, resets: @ledger.resets }
}

fn Mirror.report_if_due(edit self, now: Moment) -> List<Action> {
  claim every action in result { is_backed(action, self) }
  claim every action in result {
    action is :send(_, :report(report)) and is_true_usage(report.usage, self, now, left_out: none)
  }

  // A report confirms every copy that the mirror has been handed.
  claim every action in result {
    action is :send(_, :report(report)) and every file, held in @shelf.files {
      if held.title.generation > 0 { report.titles.get(file) == held.title }
    }
  }

  if @settings.peers.is_empty() { return [] }
  if @memory.last_report is some(last) and now < last + report_period { return [] }
  @memory.last_report = now
  var titles = Map<FileId, Title>()
  for file, held in @shelf.files {
    if held.title.generation > 0 { titles[file] = held.title }
  }

  report = Report { usage: @usage(now), titles: Frozen.of(titles) }
  @settings.peers.map(peer => Action.send(peer, :report(report)))
}

fn Mirror.read_report(edit self, from: MirrorId, report: Report) -> List<Action> {
  claim every action in result { action is :let_go(_, _) }
  claim keeps_until_confirmed(old @shelf, @shelf, :report(report))
  claim every file, held in @shelf.files {
    (old @shelf.files).get(file) is some(before) and before.title == held.title
  }

  @note_usage(from, report.usage)
  var actions = List<Action>()
  for file, title in report.titles.value {
    if @let_go(file, title) { actions.push(:let_go(file, title.origin)) }
  }

  actions
}

// A late report never replaces a newer one.
fn Mirror.note_usage(edit self, peer: MirrorId, usage: Usage) {
  if @memory.usage.get(peer) is some(known) and known.made > usage.made { return }
  @memory.usage[peer] = usage
  @shelf.note_parts(peer, usage.parts, usage.made)
}

fn Mirror.let_go(edit self, file: FileId, confirmed: Title) -> Bool {
  if not @shelf.yield_to(file, confirmed) { return false }
  @memory.handovers.swap_remove(file)
  @memory.retries.retain((offered, _) => offered.0 != file)
  true
}
