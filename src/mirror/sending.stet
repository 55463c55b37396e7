// The sender's side of a handover, once it has been chosen.
part of mirror

// How long a peer gets no offers after it has declined one or gone silent. If it's expecting the
// file from another holder, that goes only for that file.
const peer_rest = 30m

// A peer that was sent every byte almost surely has the file, and asking again is free. So its
// confirmation gets longer than other answers, before another copy is paid for.
const confirmation_patience = 1h

// `since` is when this stage began.
type Handover { to: MirrorId, stage: Stage, since: Moment }
type Stage = offered | copying(Ticket) | confirming

// Repeats whatever a peer hasn't answered, and gives up on one that stays silent, or turns out to
// have another holder's copy. Giving up is always safe, because the file is still here.
fn Mirror.chase_handovers(edit self, now: Moment) -> List<Action> {
  claim every action in result { action is :send(_, :ask(_, _) | :offer(_)) }
  claim every action in result { is_well_aimed(action, self) }

  var actions = List<Action>()
  for file, handover in copy @memory.handovers {
    if handover.stage is :copying(_) { continue }
    limit = if handover.stage is :confirming { confirmation_patience } else { patience }
    if @has_other_copy(handover.to, file) {
      @memory.handovers.swap_remove(file)
    } else if now >= handover.since + limit {
      @memory.abandon(file, handover.to, now)
      @memory.timed_out[handover.to] = now
    } else if handover.stage is :confirming {
      actions.push(:send(handover.to, :ask(file, @shelf.files[file].title.origin)))
    } else {
      actions.push(:send(handover.to, :offer(@offer(file, now))))
    }
  }

  actions
}

// Whether a peer has another holder's copy of a file that's here, as far as this mirror knows. What
// the peer said before the file appeared tells nothing about it, however late that arrives.
fn Mirror.has_other_copy(self, peer: MirrorId, file: FileId) -> Bool {
  placement = @settings.starts_on_several.get(file) else return false
  own = @shelf.files[file].title.origin
  if @memory.usage.get(peer) is some(usage) and usage.made >= placement.appears {
    return usage.origins.get(file) is some(origin) and origin != own
  }

  placement.mirrors.has(peer) and peer != own
}

fn Memory.abandon(edit self, file: FileId, peer: MirrorId, now: Moment) {
  @handovers.swap_remove(file)
  @resting_until[peer] = now + peer_rest
}

// If the reserve alone makes the mirror refuse a file, and it has releases in their first day,
// that's expected to go on until the first of those days ends, or the month does.
fn shut_out_until(size: Amount, outlook: Outlook, first_day_ends: Moment?) -> Moment? {
  if not (0 <= outlook.room - size < outlook.reserve) { return none }
  min(try first_day_ends, outlook.resets)
}

// The outlook leaves out the other files that are on their way, so that one shortfall doesn't
// justify several moves.
fn Mirror.offer(self, file: FileId, now: Moment) -> Offer {
  claim @shelf.files.get(file) is some(held) and identical(result.load, held.load)
  claim result.file == file and @shelf.has_copy(file, result.origin)
  claim result.copy_speed == @settings.copy_speed
  claim result.outlook.room == @ledger.room() and result.outlook.resets == @ledger.resets
  claim result.outlook.forecast == forecast_keeping(file, self, now)
  claim result.shut_out_until == refused_until(result.load.size, self, @ledger.room(), now)

  load = @shelf.files[file].load
  outlook = @outlook(now, other => other != file and @memory.handovers.has(other))
  until = shut_out_until(load.size, outlook, @shelf.first_day_ends(now))
  origin = @shelf.files[file].title.origin
  Offer { file, origin, load, copy_speed: @settings.copy_speed, outlook, shut_out_until: until }
}

// The downloads that the mirror expects if it keeps this file, and the others on their way out go.
spec fn forecast_keeping(file: FileId, mirror: Mirror, now: Moment) -> Int {
  mirror.shelf.files.entry_list().sum(entry => {
    is_leaving = entry.key != file and mirror.memory.handovers.has(entry.key)
    if is_leaving {
      0
    } else {
      entry.value.load.expected_bytes(now, now, mirror.ledger.resets)
    }
  })
}

// With this much left, would the reserve alone turn a download of this size away? If so, and there
// are releases in their first day, this is when the first of those ends, or the reset if it's
// sooner.
spec fn refused_until(size: Int, mirror: Mirror, room: Int, now: Moment) -> Moment? {
  if size > room or room - size >= reserve_at(mirror, room) { return none }
  day_ends = mirror.shelf.first_day_ends(now) else return none
  min(day_ends, mirror.ledger.resets)
}

// Whether a peer's answer is to the offer that is open now, and not an earlier one.
fn Memory.awaits_answer(self, file: FileId, from: MirrorId, usage: Usage) -> Bool {
  @handovers.get(file) is some(handover)
    and handover.stage is :offered
    and handover.to == from
    and usage.made >= handover.since
}

// Whether the copy that `sender` has just started is the one that `peer` accepted, begins where
// the peer's part ends, and has the right relief. That's the lesser of the file's downloads after
// the copy is done and what the sender would be short by if it kept the file, or those that its
// reserve would refuse if they're more. It's limited to the whole downloads that the peer can spare
// beside one whole copy.
spec fn is_weighed_truly(
  shipment: Shipment,
  sender: Mirror,
  peer: MirrorId,
  file: FileId,
  usage: Usage,
  now: Moment,
) -> Bool {
  held = sender.shelf.files.get(file) else return false
  size = held.load.size
  figures = usage.outlook
  rest = size - shipment.parcel.offset
  arrives = now + units.transfer_time(rest, sender.settings.copy_speed)
  downloads = held.load.expected_bytes(now, arrives, sender.ledger.resets)
  room = sender.ledger.room() + rest
  shortfall = forecast_keeping(file, sender, now) - room
  refused = if refused_until(size, sender, room, now) is some(until) {
    held.load.expected_bytes(now, arrives, until)
  } else {
    0
  }

  spare = figures.room - figures.reserve - figures.forecast - size

  shipment.to == peer
    and shipment.parcel.file == file
    and shipment.parcel.offset == (usage.parts.get(file) else 0)
    and sender.memory.handovers.has(file)
    and now < figures.resets
    and shipment.deal.relief == min(max(min(downloads, shortfall), refused), spare / size * size)
}

// Starts the copy if the move is still worth it. This is the only place where a copy starts.
fn Mirror.read_acceptance(
  edit self,
  from: MirrorId,
  file: FileId,
  usage: Usage,
  now: Moment,
) -> List<Action> {
  claim every action in result { is_backed(action, self) }
  claim every action in result {
    action is :start_copy(shipment) and is_weighed_truly(shipment, self, from, file, usage, now)
  }

  claim result.is_empty() or (old @memory).awaits_answer(file, from, usage)
  claim every other: FileId {
    other == file or @memory.handovers.get(other) == (old @memory.handovers).get(other)
  }

  @note_usage(from, usage)
  if not @memory.awaits_answer(file, from, usage) { return [] }
  @memory.handovers.swap_remove(file)
  @memory.retries.swap_remove((file, from))
  if not @shelf.files[file].is_busy { return [] }
  offer = @offer(file, now)
  offset = usage.parts.get(file) else 0
  cost = Cost(offer.load.size, offset, offer.copy_speed)
  deal = trade.appraise(offer.load, cost, offer.outlook, usage.outlook, now, offer.shut_out_until)
    else return []
  ticket = @ledger.promise(cost.bytes) else return []
  @memory.handovers[file] = Handover { to: from, stage: :copying(ticket), since: now }

  // Noting the part changes none of the figures that the copy was weighed on.
  spec weighed = self
  spec room = @ledger.room() + cost.bytes
  @shelf.note_part(file, from, Part { bytes: offset, as_of: now, is_growing: true })
  prove forecast_keeping(file, self, now) == offer.outlook.forecast
  prove @shelf.first_day_ends(now) == weighed.shelf.first_day_ends(now)
  prove if offer.load.size <= room { reserve_at(self, room) == reserve_at(weighed, room) }
  generation = @shelf.files[file].title.generation + 1
  parcel = Parcel { file, load: offer.load, origin: offer.origin, generation, offset }
  [:start_copy(Shipment { to: from, parcel, ticket, deal })]
}

// What a peer's refusal is about. If it's expecting a file from another holder, that says nothing
// against any other file.
type Refused = any_file | this_file

fn Mirror.read_refusal(
  edit self,
  from: MirrorId,
  file: FileId,
  usage: Usage,
  refused: Refused,
  now: Moment,
) {
  @note_usage(from, usage)
  if not @memory.awaits_answer(file, from, usage) { return }
  match refused {
    :any_file => {
      @memory.retries.swap_remove((file, from))
      @memory.abandon(file, from, now)
    }
    :this_file => {
      @memory.retries[(file, from)] = now
      @memory.handovers.swap_remove(file)
    }
  }
}

// The peer probably has what was sent. But having sent every byte proves nothing about what it has
// stored, so the file stays.
fn Mirror.end_copy(edit self, ticket: Ticket, sent: Amount, now: Moment) {
  file = @memory.file_being_copied(ticket) else return
  edit handover = @memory.handovers[file]
  unsent = @ledger.promises[ticket] - sent
  @shelf.note_part(file, handover.to, Part {
    bytes: @shelf.files[file].load.size - unsent,
    as_of: now,
  })

  if unsent == 0 {
    handover.stage = :confirming
    handover.since = now
  } else {
    @memory.handovers.retain((other, _) => other != file)
  }
}

fn Memory.file_being_copied(self, ticket: Ticket) -> FileId? {
  for file, handover in @handovers {
    if handover.stage == :copying(ticket) { return file }
  }

  none
}
