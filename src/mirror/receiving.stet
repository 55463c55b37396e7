// The receiver's side of a handover.
part of mirror

// A file that this mirror has agreed to take, and stops expecting at `until`.
type Incoming { from: MirrorId, load: Load, until: Moment }

// A file with one first mirror has only one copy to hand on, whichever mirror sends it.
fn Mirror.expects_from_another(self, file: FileId, sender: MirrorId) -> Bool {
  @settings.starts_on_several.has(file)
    and @memory.incoming.get(file) is some(incoming)
    and incoming.from != sender
}

spec fn may_accept(mirror: Mirror, file: FileId, sender: MirrorId) -> Bool {
  if mirror.shelf.files.has(file) { return false }
  incoming = mirror.memory.incoming.get(file) else return true
  incoming.from == sender or not mirror.settings.starts_on_several.has(file)
}

// What the mirror tells its peers. It counts the files that it has agreed to take, so that several
// senders can't all be given the same spare bytes.
fn Mirror.usage(self, now: Moment) -> Usage {
  claim is_true_usage(result, self, now, left_out: none)

  var outlook = @outlook(now, _ => false)
  for _, incoming in @memory.incoming {
    outlook.reserve += incoming.load.size
    outlook.forecast += incoming.load.expected_bytes(now, now, outlook.resets)
  }

  Usage { outlook, parts: @parts, origins: Frozen.of(@origins()), made: now }
}

fn Mirror.origins(self) -> Map<FileId, MirrorId> {
  claim are_true_origins(result, self)

  var origins = Map<FileId, MirrorId>()
  for file, held in @shelf.files {
    if not held.starts_everywhere and @settings.starts_on_several.has(file) {
      origins[file] = held.title.origin
    }
  }

  origins
}

spec fn are_true_origins(origins: Map<FileId, MirrorId>, mirror: Mirror) -> Bool {
  (every file, origin in origins { mirror.shelf.has_copy(file, origin) })
    and every file, held in mirror.shelf.files {
      origins.has(file)
        == (mirror.settings.starts_on_several.has(file) and not held.starts_everywhere)
    }
}

// Whether these are the mirror's figures at this moment, with all that it has agreed to take. An
// acceptance leaves out its own file, whose copy and downloads the sender weighs against them.
spec fn is_true_usage(usage: Usage, mirror: Mirror, now: Moment, left_out: Load?) -> Bool {
  room = mirror.ledger.room()
  resets = mirror.ledger.resets
  here = mirror.shelf.files.entry_list()
    .sum(entry => { entry.value.load.expected_bytes(now, now, resets) })

  agreed = mirror.memory.incoming.values()
  copies = agreed.sum(file => file.load.size)
  coming = agreed.sum(file => file.load.expected_bytes(now, now, resets))
  copy_left_out = if left_out is some(load) { load.size } else { 0 }
  downloads_left_out = if left_out is some(load) {
    load.expected_bytes(now, now, resets)
  } else {
    0
  }

  usage.made == now
    and identical(usage.parts, mirror.parts)
    and are_true_origins(usage.origins.value, mirror)
    and usage.outlook.room == room
    and usage.outlook.resets == resets
    and usage.outlook.reserve + copy_left_out == reserve_at(mirror, room) + copies
    and usage.outlook.forecast + downloads_left_out == here + coming
}

// Whether an acceptance has the mirror's true figures, and its file will count in later ones.
spec fn accepts_truly(action: Action, mirror: Mirror, offer: Offer, now: Moment) -> Bool {
  if action is :send(_, :accept(file, usage)) {
    file == offer.file
      and mirror.memory.incoming.has(file)
      and is_true_usage(usage, mirror, now, left_out: offer.load)
  }
}

// The sender chose this mirror by a report that may be hours old, so the offer is weighed again.
fn Mirror.answer_offer(edit self, from: MirrorId, offer: Offer, now: Moment) -> List<Action> {
  claim every action in result {
    action is :send(_, _) and accepts_truly(action, self, offer, now)
  }

  claim every action in result {
    if action is :send(_, :accept(file, _)) { may_accept(old self, file, from) }
  }

  if @expects_from_another(offer.file, from) {
    return [:send(from, :expecting(offer.file, @usage(now)))]
  }

  // If the offer is a repeat, its file mustn't be counted twice.
  @memory.incoming.swap_remove(offer.file)
  usage = @usage(now)
  cost = Cost(offer.load.size, @parts.get(offer.file) else 0, offer.copy_speed)
  deal = trade.appraise(offer.load, cost, offer.outlook, usage.outlook, now, offer.shut_out_until)
  if deal is none or @shelf.files.has(offer.file) {
    return @confirm(from, offer.file, offer.origin)
      + [Action.send(from, :decline(offer.file, usage))]
  }

  until = now + cost.time + patience
  @memory.incoming[offer.file] = Incoming { from, load: offer.load, until }
  [:send(from, :accept(offer.file, usage))]
}

// A copy is kept even if a crash made the mirror forget the offer, since it's been paid for. But
// if another holder's copy got here first, this one is dropped, and its sender keeps the file.
fn Mirror.take_delivery(
  edit self,
  from: MirrorId,
  parcel: Parcel,
  received: Amount,
  now: Moment,
) -> List<Action> {
  claim every action in result { action is :send(_, :stored(_, _) | :decline(_, _)) }

  if parcel.offset + received != parcel.load.size or not @has_start_of(parcel) {
    if not @expects_from_another(parcel.file, from) { @memory.incoming.swap_remove(parcel.file) }
    @keep_part(parcel, received)
    return []
  }

  @memory.incoming.swap_remove(parcel.file)
  @parts.swap_remove(parcel.file)
  title = Title { origin: parcel.origin, generation: parcel.generation, holder: @settings.id }
  @shelf.store(parcel.file, title, parcel.load, now, @ledger.resets)
  @confirm_or_decline(from, parcel.file, parcel.origin, now)
}

// Whether the bytes before the copy's first are still here. They aren't if another sender has
// completed the file since this mirror accepted, and it has been deleted again.
fn Mirror.has_start_of(self, parcel: Parcel) -> Bool {
  @shelf.files.has(parcel.file) or parcel.offset <= (@parts.get(parcel.file) else 0)
}

// Keeps what a broken copy brought. Bytes are written as they arrive, so this holds for a copy that
// the mirror's own crash broke too, even after its last byte.
pub fn Mirror.keep_part(edit self, parcel: Parcel, received: Amount) {
  claim keeps_delivered(old self, self, parcel, received)
  claim identical(self, Mirror { ..old self, parts: @parts })

  if @shelf.files.has(parcel.file) or not @has_start_of(parcel) { return }
  reached = parcel.offset + received
  if reached > (@parts.get(parcel.file) else 0) { @parts[parcel.file] = reached }
}

spec fn part_of(mirror: Mirror, file: FileId) -> Int { mirror.parts.get(file) else 0 }

// Whether a copy would leave no gap in what the mirror has of its file.
spec fn follows_on(parcel: Parcel, mirror: Mirror) -> Bool {
  parcel.offset <= part_of(mirror, parcel.file) or mirror.shelf.files.has(parcel.file)
}

// Whether the parts are as they were, but for this copy's bytes. A part that it completes is gone.
spec fn keeps_delivered(before: Mirror, after: Mirror, parcel: Parcel, received: Int) -> Bool {
  had = part_of(before, parcel.file)
  has = part_of(after, parcel.file)
  is_right = if before.shelf.files.has(parcel.file) {
    has <= had
  } else if after.shelf.files.has(parcel.file) {
    has == 0
  } else {
    has == if follows_on(parcel, before) { max(had, parcel.offset + received) } else { had }
  }

  is_right and every other: FileId {
    other == parcel.file or part_of(after, other) == part_of(before, other)
  }
}

fn Mirror.confirm(self, to: MirrorId, file: FileId, origin: MirrorId) -> List<Action> {
  if not @shelf.has_copy(file, origin) { return [] }
  [:send(to, :stored(file, @shelf.files[file].title))]
}

// A sender that's waiting for a confirmation is told if another holder's copy is here instead.
fn Mirror.confirm_or_decline(
  self,
  to: MirrorId,
  file: FileId,
  origin: MirrorId,
  now: Moment,
) -> List<Action> {
  if @shelf.files.has(file) and not @shelf.has_copy(file, origin) {
    return [:send(to, :decline(file, @usage(now)))]
  }

  @confirm(to, file, origin)
}
