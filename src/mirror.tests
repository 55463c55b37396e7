// What the mirror's tests share, and the tests of downloads, the reserve and reports. Those of
// handovers are in mirror/, beside their code.
import ./helpers { at, new_year, steady_demand }

const ann = MirrorId(0)
const bob = MirrorId(1)
const cat = MirrorId(2)
const dan = MirrorId(3)

const iso = FileId(0)
const archive = FileId(1)

const reset = at("2027-01-21T00:00")

// Files and messages

// A file of 10 bytes, with about 2,000 bytes of downloads to come before January 21.
fn popular() -> Load { Load { size: 10, demand: steady_demand(10) } }

// The first copy of a popular file that started on Ann.
fn parcel_of(file: FileId, size: Amount = 10) -> Parcel {
  Parcel { file, load: Load { ..popular(), size }, origin: ann, generation: 1 }
}

// Some of the iso's bytes, from `offset` on.
fn piece(offset: Amount, received: Amount) -> Message {
  :delivery(Parcel { ..parcel_of(iso), offset }, received)
}

// Ann's offer of a popular file, when she's about 1,000 bytes short.
fn offer_of(file: FileId) -> Message {
  outlook = Outlook { room: 1000, reserve: 10, forecast: 2000, resets: reset }
  :offer(Offer { file, origin: ann, load: popular(), copy_speed: 1, outlook })
}

// The offer of a popular file that takes this many seconds to copy, by a sender that can just pay.
fn offer_of_size(size: Amount) -> Message {
  outlook = Outlook { room: size, reserve: size, forecast: 200 * size, resets: reset }
  :offer(Offer { file: iso, origin: ann, load: Load { ..popular(), size }, copy_speed: 1, outlook })
}

// A peer with this much left, and nothing to spend it on before January 21.
fn idle_usage(room: Amount, made: Moment) -> Usage {
  Usage { outlook: Outlook { room, reserve: 0, forecast: 0, resets: reset }, made }
}

// A peer with plenty to spare, and this much of the iso.
fn with_part(bytes: Amount, made: Moment) -> Usage {
  Usage { ..idle_usage(100_000, made), parts: Map.of_pairs([(iso, bytes)]) }
}

// A peer with plenty to spare, and the copy of the release that began on `origin`, if any.
fn holding(origin: MirrorId?, made: Moment) -> Usage {
  var origins = Map<FileId, MirrorId>()
  if origin is some(first) { origins[iso] = first }
  Usage { ..idle_usage(100_000, made), origins: Frozen.of(origins) }
}

fn report_of(usage: Usage) -> Message { :report(Report { usage }) }

fn last_message(actions: [Action]) -> Message {
  some(:send(_, message)) = actions.last() else panic("nothing was sent")
  message
}

// Mirrors to start from

// A mirror whose allowance resets on January 21.
fn new_mirror(id: MirrorId, allowance: Amount, peers: [MirrorId]) -> Mirror {
  Mirror.new(
    Settings { id, peers: copy peers, copy_speed: 1 },
    Ledger.new(allowance, 21, 0, new_year),
  )
}

// Ann, with a release of 10 bytes.
fn publisher(allowance: Amount, peers: [MirrorId]) -> Mirror {
  var mirror = new_mirror(ann, allowance, peers)
  mirror.publish(iso, 10, new_year)
  mirror
}

// Ann, who has just been sent this many popular files. Each has 1,960 bytes of downloads to come.
fn holder_of(files: Int, allowance: Amount) -> Mirror {
  var mirror = new_mirror(ann, allowance, [bob])
  for file in 0..files { mirror.take_whole(bob, parcel_of(FileId(file))) }
  _ = mirror.receive(bob, report_of(idle_usage(100_000, new_year)), new_year)
  mirror
}

// Two requests leave a pace that's worth a move, but only its first day makes the release busy.
fn barely_wanted_release() -> Mirror {
  var mirror = publisher(30, [bob])
  _ = mirror.request(iso, new_year)
  _ = mirror.request(iso, new_year + 12h)
  _ = mirror.receive(bob, report_of(idle_usage(100_000, new_year)), new_year + 12h)
  mirror
}

// One of Ann, Bob, Cat and Dan. The release starts on `first`, at the new year.
fn one_of_four(id: MirrorId, allowance: Amount, first: [MirrorId]) -> Mirror {
  placement = Placement { mirrors: Set.of(first), appears: new_year }
  settings = Settings {
    id,
    peers: [ann, bob, cat, dan].filter(peer => peer != id),
    copy_speed: 1,
    starts_on_several: Frozen.of(Map.of_pairs([(iso, placement)])),
  }

  var mirror = Mirror.new(settings, Ledger.new(allowance, 21, 0, new_year))
  if first.has(id) { mirror.publish(iso, 10, new_year) }
  mirror
}

// Ann, who shares the release with Bob, and has had a crowd.
fn crowded_holder() -> Mirror {
  var mirror = one_of_four(ann, 100, [ann, bob])
  _ = mirror.crowd(50, new_year)
  mirror
}

// Steps that a mirror takes

// Asks for the file many times at once, and returns how many downloads were promised.
fn Mirror.crowd(edit self, requests: Int, now: Moment) -> Int {
  var promised = 0
  for _ in 0..requests {
    if @request(iso, now) is :promised(_) { promised += 1 }
  }

  promised
}

// Receives every byte of a copy. The answer is lost.
fn Mirror.take_whole(edit self, from: MirrorId, parcel: Parcel, now: Moment = new_year) {
  _ = @receive(from, :delivery(parcel, parcel.load.size), now)
}

// The files that a tick offers.
fn Mirror.offers(edit self, now: Moment) -> List<FileId> {
  @tick(now).filter_map(action => if action is :send(_, :offer(offer)) { offer.file } else { none })
}

// The peer that a tick offers a file to.
fn Mirror.asks(edit self, now: Moment) -> MirrorId? {
  if @tick(now).last() is some(:send(to, :offer(_))) { to } else { none }
}

// The relief of the copy that starts when Bob accepts with these figures, if one does.
fn Mirror.relief_on(edit self, file: FileId, usage: Usage) -> Int? {
  [:start_copy(shipment)] = @receive(bob, :accept(file, usage), usage.made) else return none
  shipment.deal.relief
}

// Downloads and the allowance

test "a crowd can't overdraw the allowance before any download has finished" {
  var mirror = publisher(100, [])
  expect mirror.crowd(50, new_year) == 10
  expect mirror.request(iso, new_year) == :exhausted
  expect mirror.request(FileId(1), new_year) == :not_here
}

test "a restart doesn't bring back promised bytes, but the next month does" {
  var mirror = publisher(100, [])
  expect mirror.crowd(6, new_year) == 6
  mirror.restart(new_year, new_year + 1h)
  expect mirror.crowd(50, new_year + 1h) == 4
  mirror.restart(new_year + 1h, new_year + 2h)
  expect mirror.crowd(50, reset) == 10
}

test "a download that ends after the reset is charged to the new month" {
  var mirror = publisher(100, [])
  :promised(ticket) = mirror.request(iso, at("2027-01-20T23:59")) else panic("it fits")
  mirror.end_transfer(ticket, 10, at("2027-01-21T00:01"))
  expect mirror.crowd(50, at("2027-01-21T00:02")) == 9
}

// The reserve

test "downloads stop short of the bytes that would send the file away" {
  var mirror = publisher(100, [bob])
  expect mirror.crowd(50, new_year) == 9
  expect mirror.request(iso, new_year) == :reserved
}

test "an old file that turns busy is reserved for at once" {
  var mirror = new_mirror(ann, 100, [bob])
  mirror.adopt(iso, 10, new_year)
  expect mirror.crowd(50, new_year) == 9
}

test "a release that stayed quiet stops holding bytes back, with no request for it" {
  var mirror = publisher(100, [bob])
  _ = mirror.tick(new_year + 24h - 1s)
  expect mirror.reserve() == 10
  if each(true, false) {
    _ = mirror.tick(new_year + 24h)
  } else {
    mirror.restart(new_year + 24h - 1s, new_year + 24h)
  }

  expect mirror.reserve() == 0
}

// Ann, a minute before her reset. Her archive of 30 bytes has had 10 requests a day, so it isn't
// busy for what's left of this month, and is for the next.
fn ann_on_the_eve() -> Mirror {
  var mirror = new_mirror(ann, 100, [bob])
  mirror.adopt(iso, 10, new_year)
  mirror.adopt(archive, 30, new_year)
  for request in 0..200 { _ = mirror.request(archive, new_year + 144m * request) }
  mirror.restart(reset - 1m, reset - 1m)  // This closes her transfers.
  _ = mirror.tick(reset - 1m)
  mirror
}

test "a crowd just after a reset can't take the bytes that would send another file away" {
  var mirror = ann_on_the_eve()
  expect not mirror.shelf.files[archive].is_busy
  match each(0..5) {
    0 => {}
    1 => mirror.restart(reset - 1m, reset)
    2 => mirror.end_transfer(0, 0, reset)
    3 => _ = mirror.receive(bob, :ask(iso, ann), reset)
    else => _ = mirror.tick(reset)
  }

  expect mirror.crowd(50, reset) == 6 and mirror.ledger.room() == 40
}

test "the reserve follows a change of allowance, and a deep cut takes it too" {
  (wanted, served, then) = each((200, 14, Answer.reserved), (60, 0, :reserved), (59, 0, :exhausted))
  var mirror = publisher(100, [bob])
  expect mirror.crowd(5, new_year) == 5
  mirror.change_allowance(wanted)
  expect mirror.crowd(50, new_year) == served and mirror.request(iso, new_year) == then
}

test "a file is neither reserved for nor offered if it starts on every mirror, and only then" {
  (mirrors, served, offers) = each((4, 10, 0), (3, 9, 1))
  var mirror = one_of_four(ann, 100, [ann, bob, cat, dan][..mirrors])
  expect mirror.crowd(50, new_year) == served and mirror.offers(new_year).size == offers
}

test "a file on every mirror counts in the forecast, and leaves another file's reserve alone" {
  var mirror = one_of_four(ann, 100, [ann, bob, cat, dan])
  mirror.publish(archive, 30, new_year)
  expect mirror.crowd(50, new_year) == 7 and mirror.request(iso, new_year) == :reserved
  expect mirror.usage(new_year).outlook.forecast > 100
}

test "a sender reserves the rest of a broken copy, despite an older report or a crash" {
  var mirror = holder_of(1, 10)
  expect mirror.offers(new_year) == [iso]
  expect mirror.relief_on(iso, idle_usage(100_000, new_year)) is not none
  mirror.end_transfer(0, 4, new_year + 4s)
  if each(true, false) { mirror.restart(new_year + 5s, new_year + 6s) }
  _ = mirror.receive(bob, report_of(idle_usage(100_000, new_year + 4s)), new_year + 1m)
  expect mirror.reserve() == 6 and mirror.offers(new_year + 5m) == [iso]
}

test "of several copies that could finish, the reserve is for the largest that fits" {
  (allowance, reserve) = each((10, 10), (9, 7), (7, 7), (6, 2), (1, 0))
  var mirror = holder_of(1, allowance)
  _ = mirror.receive(bob, report_of(with_part(8, new_year)), new_year)
  _ = mirror.receive(cat, report_of(with_part(3, new_year)), new_year)
  expect mirror.reserve() == reserve
}

test "a part that the peer no longer has isn't reserved for" {
  var mirror = holder_of(1, 9)
  _ = mirror.receive(bob, report_of(with_part(8, new_year)), new_year)
  _ = mirror.receive(bob, report_of(idle_usage(100_000, new_year + 1h)), new_year + 1h)
  expect mirror.reserve() == 0
}

// Reports

test "a mirror reports to each peer once an hour" {
  var mirror = publisher(100, [bob])
  unwanted = Load { size: 10, demand: Demand.new(new_year) }
  mirror.take_whole(bob, Parcel { ..parcel_of(archive), load: unwanted, origin: bob })
  [:send(to, :report(report))] = mirror.tick(new_year) else panic("no report")
  expect to == bob and report.usage.outlook.spare() == 90 and report.titles.keys() == [archive]
  expect mirror.tick(new_year + 55m).is_empty()
  expect mirror.tick(new_year + 1h).size == 1
}

test "a report counts the files that are here and those that are coming" {
  var mirror = holder_of(1, 10_000)
  _ = mirror.receive(bob, offer_of(archive), new_year)
  expect mirror.request(iso, new_year) is :promised(_)
  downloads = mirror.shelf.files[iso].load.expected_bytes(new_year, new_year, reset)
  :report(report) = last_message(mirror.tick(new_year)) else panic("no report")
  outlook = Outlook { room: 9990, reserve: 20, forecast: downloads + 1960, resets: reset }
  expect report.usage == Usage { outlook, made: new_year }
}

test "peers learn of a change from the next report that's due" {
  var mirror = publisher(100, [bob])
  _ = mirror.tick(new_year)
  mirror.change_allowance(500)
  expect mirror.tick(new_year + 55m).is_empty()
  expect last_message(mirror.tick(new_year + 1h)) is :report(report)
    and report.usage.outlook.room == 500
}

test "a report makes up for a lost confirmation" {
  var sender = publisher(100, [bob]), receiver = new_mirror(bob, 3000, [ann])
  receiver.take_whole(ann, parcel_of(iso))
  [:send(_, report)] = receiver.tick(new_year) else panic("no report")
  expect sender.receive(bob, report, new_year + 6h) is [:let_go(_, _)]
  expect sender.request(iso, new_year + 6h) == :not_here
}

test "one report can settle several files" {
  var mirror = holder_of(2, 100)
  title = Title { origin: ann, generation: 2, holder: bob }
  titles = Map.of_pairs([(iso, title), (archive, title)])
  report = Report { usage: idle_usage(0, new_year), titles: Frozen.of(titles) }
  expect mirror.receive(bob, :report(report), new_year) is [:let_go(_, _), :let_go(_, _)]
}

// Every report that's on its way takes memory, and every peer has to read it.
test "a report doesn't grow with the files that can't move" (files: u8) {
  placement = Placement { mirrors: Set.of([ann, bob]), appears: new_year }
  ids = List.filled_by(files, file => FileId(file))
  starts_on_several = Frozen.of(Map.of(ids, file => (file, placement)))
  settings = Settings { id: ann, peers: [bob], copy_speed: 1, starts_on_several }
  var mirror = Mirror.new(settings, Ledger.new(100, 21, 0, new_year))
  for file in ids { mirror.adopt(file, 10, new_year, per_day: 10.0) }
  [:send(_, :report(report))] = mirror.tick(new_year) else panic("no report")
  expect report.titles.is_empty() and report.usage.origins.is_empty()
  expect report.usage.parts.is_empty()
}
