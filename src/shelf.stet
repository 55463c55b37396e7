// The complete files on a mirror's disk, and the one way that a file may leave it.
import ./demand { Demand }
import ./trade { Estimate, Load }
import ./units { Amount, FileId, MirrorId }

// A file is busy if this many downloads are expected before the reset. A reserve is one copy of
// each busy file, so this keeps it to a small part of a mirror's forecast.
const busy_downloads = 5

// A release has no history to forecast from, so it counts as busy for this long.
const release_watch = 24h

// A mirror's right to serve a file. Each handover makes a title of the next generation, and a
// mirror yields only to a title that outranks its own. So the highest title is never given up, and
// a confirmation that arrives after the file has come back does no harm.
//
// `origin` is the first mirror whose copy has been handed down to this one. Titles of different
// origins never outrank each other, and a mirror has only one title to a file. So each first
// mirror's copy lives on, on a mirror of its own.
pub data Title { origin: MirrorId, generation: Int, holder: MirrorId }

// If a sender gives up on a silent peer and tries another, both may get the same generation.
pub fn Title.outranks(self, other: Title) -> Bool {
  if @origin != other.origin { return false }
  @generation > other.generation
    or (@generation == other.generation and Int(@holder) > Int(other.holder))
}

// `is_busy` is as of `reviewed`. A file that starts on every mirror has nowhere to go, so it's
// never busy.
pub data Holding {
  title: Title,
  load: Load,
  watched_until: Moment,
  starts_everywhere: Bool,
  is_busy: Bool = false,
  reviewed: ProofOnly<Moment>,
  peer_parts: Map<MirrorId, Part> = Map(),
}

// How much of a file a peer had at one time, from copies that weren't confirmed. `is_growing` means
// that a copy to it began then, whose end this mirror hasn't seen.
pub data Part { bytes: Amount, as_of: Moment, is_growing: Bool = false }

// A copy's end and a report may come at the same moment, and then the larger part is the later.
fn Holding.note_part(edit self, peer: MirrorId, part: Part) {
  if @peer_parts.get(peer) is some(known)
      and (known.as_of, known.bytes) > (part.as_of, part.bytes) {
    return
  }

  if part.bytes == 0 and not part.is_growing {
    @peer_parts.swap_remove(peer)
  } else {
    @peer_parts[peer] = part
  }
}

// The most that a peer may have. If a crash hid how far a copy got, only an offer can find out.
pub fn Holding.most_kept_by(self, peer: MirrorId) -> Amount {
  part = @peer_parts.get(peer) else return 0
  if part.is_growing { @load.size } else { part.bytes }
}

// The most that it takes to finish any peer's part, of those that fit in `room`.
fn Holding.largest_rest(self, room: Int) -> Int {
  claim every _, part in @peer_parts {
    if @load.size - part.bytes <= room { @load.size - part.bytes <= result }
  }

  claim result == 0
    or (0 < result <= room and any _, part in @peer_parts { result == @load.size - part.bytes })

  var largest = 0
  for _, part in @peer_parts {
    rest = @load.size - part.bytes
    if rest <= room { largest = max(largest, rest) }
  }

  largest
}

fn Holding.review(edit self, now: Moment, resets: Moment) {
  @is_busy = not @starts_everywhere
    and (now < @watched_until or @load.demand.expected(now, now, resets) >= busy_downloads)
  @reviewed = proof_only(now)
}

// Whether the file is marked as NOTES.md says, for a month that ends at `resets`.
pub spec fn is_marked_rightly(held: Holding, resets: Moment) -> Bool {
  if held.starts_everywhere { return not held.is_busy }
  if held.reviewed < held.watched_until { return held.is_busy }
  if held.load.demand.expected(held.reviewed, held.reviewed, resets) returns downloads {
    held.is_busy == (downloads >= 5)
  }
}

pub spec fn all_reviewed_at(shelf: Shelf, now: Moment) -> Bool {
  every _, held in shelf.files { held.reviewed == now }
}

// `with_parts` lets a peer's report be noted without going through every file.
pub type Shelf { pub readonly files: Map<FileId, Holding> = Map(), with_parts: Set<FileId> = Set() }
  claim every file, held in @files { held.peer_parts.is_empty() or @with_parts.has(file) }
  claim every method except [yield_to] { keeps_all(old self, self) }

pub fn Shelf.new() -> Shelf { Shelf {} }

// Whether the shelf has the file, under this title or a higher one.
pub spec fn backs(shelf: Shelf, file: FileId, title: Title) -> Bool {
  shelf.files.get(file) is some(held)
    and held.title.origin == title.origin
    and not title.outranks(held.title)
}

// Whether the shelf has the copy of the file that began on `origin`.
pub fn Shelf.has_copy(self, file: FileId, origin: MirrorId) -> Bool {
  @files.get(file) is some(held) and held.title.origin == origin
}

pub spec fn keeps_all(before: Shelf, after: Shelf) -> Bool {
  every file, held in before.files { backs(after, file, held.title) }
}

// The bytes that it takes to send every busy file away once. If a file is already too large for the
// mirror's room, turning downloads away can help only to finish a broken copy of it.
pub fn Shelf.reserve(self, room: Int) -> Estimate {
  claim result == @files.values().sum(held => reserved_for(held, room))

  var total: Estimate = 0
  for _, held in @files {
    if not held.is_busy { continue }
    total += if held.load.size <= room { held.load.size } else { held.largest_rest(room) }
  }

  total
}

pub spec fn reserved_for(held: Holding, room: Int) -> Int {
  if not held.is_busy { return 0 }
  if held.load.size <= room { held.load.size } else { held.largest_rest(room) }
}

// When the first of the releases that are in their first day ends it.
pub fn Shelf.first_day_ends(self, now: Moment) -> Moment? {
  claim every _, held in @files {
    if now < held.watched_until { result is some(first) and first <= held.watched_until }
  }

  claim if result is some(first) {
    now < first and any _, held in @files { held.watched_until == first }
  }

  var first: Moment? = none
  for _, held in @files {
    if now < held.watched_until {
      first = min(first else held.watched_until, held.watched_until)
    }
  }

  first
}

// Stores a complete file. If it's here already, it keeps its title unless this one outranks it.
pub fn Shelf.store(
  edit self,
  file: FileId,
  title: Title,
  load: Load,
  now: Moment,
  resets: Moment,
  starts_everywhere: Bool = false,
) {
  claim backs(self, file, title)
    or ((old @files).get(file) is some(before) and before.title.origin != title.origin)

  arrival = Holding {
    title,
    load,
    watched_until: now,
    starts_everywhere,
    reviewed: proof_only(now),
  }

  edit held = @files.get_or_insert(file, arrival)
  if title.outranks(held.title) { held.title = title }
  held.review(now, resets)
}

pub fn Shelf.watch_release(edit self, file: FileId, now: Moment, resets: Moment) {
  edit held = @files[file]
  held.watched_until = now + release_watch
  held.review(now, resets)
}

pub fn Shelf.count_request(edit self, file: FileId, now: Moment, resets: Moment) {
  edit held = @files[file]
  held.load.demand.count_request(now)
  held.review(now, resets)
}

pub fn Shelf.review(edit self, now: Moment, resets: Moment) {
  claim every _, held in @files { held.reviewed == now and is_marked_rightly(held, resets) }

  for _, edit held in @files { held.review(now, resets) }
}

spec fn same_but_for_parts(before: Shelf, after: Shelf) -> Bool {
  (every file, _ in before.files { after.files.has(file) }) and every file, held in after.files {
    before.files.get(file) is some(was)
      and identical(held, Holding { ..was, peer_parts: held.peer_parts })
  }
}

pub fn Shelf.note_part(edit self, file: FileId, peer: MirrorId, part: Part) {
  claim same_but_for_parts(old self, self)

  @with_parts.add(file)
  @files[file].note_part(peer, part)
}

// Notes all the parts that a peer had at one time. It had none of any other file.
pub fn Shelf.note_parts(edit self, peer: MirrorId, parts: Map<FileId, Amount>, as_of: Moment) {
  claim same_but_for_parts(old self, self)

  for file, _ in parts { @with_parts.add(file) }
  for file in @with_parts {
    edit held = @files.get(file) else continue
    held.note_part(peer, Part { bytes: parts.get(file) else 0, as_of })
  }

  @with_parts.retain(file => @files.get(file) is some(held) and not held.peer_parts.is_empty())
}

// Deletes the file if another mirror's title to it outranks this one's. Returns whether it did.
pub fn Shelf.yield_to(edit self, file: FileId, confirmed: Title) -> Bool {
  claim result == ((old @files).get(file) is some(held) and confirmed.outranks(held.title))
  claim if result { not @files.has(file) } else { identical(self, old self) }
  claim every other: FileId {
    other == file or identical(@files.get(other), (old @files).get(other))
  }

  held = @files.get(file) else return false
  if not confirmed.outranks(held.title) { return false }
  @files.swap_remove(file)
  true
}
