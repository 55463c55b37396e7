import random
import ./helpers { at, new_year, steady_demand }

const iso = FileId(0)
const ann = MirrorId(0)
const bob = MirrorId(1)

// A mirror whose allowance resets on January 21.
fn new_mirror(id: MirrorId, allowance: Amount, peers: [MirrorId]) -> Mirror {
  Mirror.new(
    Settings { id, peers: copy peers, copy_speed: 1 },
    Ledger.new(allowance, 21, 0, new_year),
  )
}

// Ann, with a release of 10 bytes.
fn publisher(allowance: Amount, peers: [MirrorId]) -> Mirror {
  var mirror = new_mirror(ann, allowance, peers)
  mirror.publish(iso, 10, new_year)
  mirror
}

// Asks for the file many times at once, and returns how many downloads were promised.
fn Mirror.crowd(edit self, requests: Int, now: Moment) -> Int {
  var promised = 0
  for _ in 0..requests {
    if @request(iso, now) is :promised(_) { promised += 1 }
  }

  promised
}

test "a crowd can't overdraw the allowance before any download has finished" {
  var mirror = publisher(100, [])
  expect mirror.crowd(50, new_year) == 10
  expect mirror.request(iso, new_year) == :exhausted
  expect mirror.request(FileId(1), new_year) == :not_here
}

test "downloads stop short of the bytes that would send the file away" {
  var mirror = publisher(100, [bob])
  expect mirror.crowd(50, new_year) == 9
  expect mirror.request(iso, new_year) == :reserved
}

test "an old file that turns busy is reserved for at once" {
  var mirror = new_mirror(ann, 100, [bob])
  mirror.adopt(iso, 10, new_year)
  expect mirror.crowd(50, new_year) == 9
}

test "a restart doesn't bring back promised bytes, but the next month does" {
  var mirror = publisher(100, [])
  expect mirror.crowd(6, new_year) == 6
  mirror.restart(new_year, new_year + 1h)
  expect mirror.crowd(50, new_year + 1h) == 4
  mirror.restart(new_year + 1h, new_year + 2h)
  expect mirror.crowd(50, reset) == 10
}

test "a download that ends after the reset is charged to the new month" {
  var mirror = publisher(100, [])
  :promised(ticket) = mirror.request(iso, at("2027-01-20T23:59")) else panic("it fits")
  mirror.end_transfer(ticket, 10, at("2027-01-21T00:01"))
  expect mirror.crowd(50, at("2027-01-21T00:02")) == 9
}

// A file of 10 bytes, with about 2,000 bytes of downloads to come before January 21.
fn popular() -> Load { Load { size: 10, demand: steady_demand(10) } }

// The first copy of a popular file that started on Ann.
fn parcel_of(file: FileId, size: Amount = 10) -> Parcel {
  Parcel { file, load: Load { ..popular(), size }, origin: ann, generation: 1 }
}

// Receives every byte of a copy. The answer is lost.
fn Mirror.take_whole(edit self, from: MirrorId, parcel: Parcel, now: Moment = new_year) {
  _ = @receive(from, :delivery(parcel, parcel.load.size), now)
}

fn offer_of(file: FileId) -> Message {
  outlook = Outlook { room: 1000, reserve: 10, forecast: 2000, resets: reset }
  :offer(Offer { file, origin: ann, load: popular(), copy_speed: 1, outlook })
}

test "a mirror reports to each peer once an hour" {
  var mirror = publisher(100, [bob])
  unwanted = Load { size: 10, demand: Demand.new(new_year) }
  mirror.take_whole(bob, Parcel { ..parcel_of(archive), load: unwanted, origin: bob })
  [:send(to, :report(report))] = mirror.tick(new_year) else panic("no report")
  expect to == bob and report.usage.outlook.spare() == 90 and report.titles.keys() == [archive]
  expect mirror.tick(new_year + 55m).is_empty()
  expect mirror.tick(new_year + 1h).size == 1
}

test "two senders aren't given the same spare bytes, until the first goes quiet" {
  var mirror = new_mirror(bob, 3000, [ann])
  expect mirror.receive(ann, offer_of(iso), new_year) is [:send(_, :accept(_, _))]
  expect mirror.receive(ann, offer_of(iso), new_year) is [:send(_, :accept(_, _))]
  other = offer_of(FileId(1))
  expect mirror.receive(MirrorId(2), other, new_year) is [:send(_, :decline(_, _))]
  _ = mirror.tick(new_year + 20m)
  expect mirror.receive(MirrorId(2), other, new_year + 20m) is [:send(_, :accept(_, _))]
}

test "only a complete copy is stored and confirmed" {
  var mirror = new_mirror(bob, 3000, [ann])
  parcel = parcel_of(iso)
  expect mirror.receive(ann, :delivery(parcel, 9), new_year).is_empty()
  expect mirror.receive(ann, :ask(iso, ann), new_year).is_empty()
  expect mirror.request(iso, new_year) == :not_here

  expect mirror.receive(ann, :delivery(parcel, 10), new_year) is [:send(_, :stored(_, _))]
  mirror.restart(new_year, new_year)
  expect mirror.receive(ann, :ask(iso, ann), new_year) is [:send(_, :stored(_, _))]
  expect mirror.reserve() == 10
}

test "a report makes up for a lost confirmation" {
  var sender = publisher(100, [bob]), receiver = new_mirror(bob, 3000, [ann])
  receiver.take_whole(ann, parcel_of(iso))
  [:send(_, report)] = receiver.tick(new_year) else panic("no report")
  expect sender.receive(bob, report, new_year + 6h) is [:let_go(_, _)]
  expect sender.request(iso, new_year + 6h) == :not_here
}

// Ann, whose release has drawn a crowd that left her 10 bytes, and Bob, who has plenty. She has
// just offered him the file.
type Pair { ann: Mirror, bob: Mirror, offer: Message }

fn pair_with_offer() -> Pair {
  var sender = publisher(100, [bob]), receiver = new_mirror(bob, 100_000, [ann])
  _ = sender.crowd(50, new_year)
  _ = sender.receive(bob, last_message(receiver.tick(new_year)), new_year)
  offer = last_message(sender.tick(new_year))
  Pair { ann: sender, bob: receiver, offer }
}

fn last_message(actions: [Action]) -> Message {
  some(:send(_, message)) = actions.last() else panic("nothing was sent")
  message
}

fn Pair.start_copy(edit self, now: Moment) -> Shipment {
  answer = last_message(@bob.receive(ann, @offer, now))
  [:start_copy(shipment)] = @ann.receive(bob, answer, now) else panic("no copy started")
  shipment
}

test "the reserve pays for the copy, and the file stays until it's confirmed" {
  var pair = pair_with_offer()
  shipment = pair.start_copy(new_year)
  expect shipment.deal.cost == 10 and shipment.deal.relief > 10 and pair.ann.ledger.room() == 0

  pair.ann.end_transfer(shipment.ticket, 10, new_year + 10s)
  _ = pair.bob.receive(ann, :delivery(shipment.parcel, 10), new_year + 10s)  // His answer is lost.
  expect pair.ann.shelf.files.has(iso)

  question = last_message(pair.ann.tick(new_year + 5m))
  confirmation = last_message(pair.bob.receive(ann, question, new_year + 5m))
  expect pair.ann.receive(bob, confirmation, new_year + 5m) is [:let_go(_, _)]
  expect pair.bob.request(iso, new_year + 5m) is :promised(_)
}

test "a sender asks for its confirmation for an hour" {
  var pair = pair_with_offer()
  pair.ann.end_transfer(pair.start_copy(new_year).ticket, 10, new_year + 10s)
  expect last_message(pair.ann.tick(new_year + 1h)) is :ask(_, _)
  expect pair.ann.tick(new_year + 65m).is_empty()
}

test "a repeated acceptance doesn't start a second copy" {
  var pair = pair_with_offer()
  answer = last_message(pair.bob.receive(ann, pair.offer, new_year))
  expect pair.ann.receive(bob, answer, new_year).size == 1
  expect pair.ann.receive(bob, answer, new_year).is_empty()
}

test "a peer that has filled up since its report declines, and no copy is paid for" {
  var pair = pair_with_offer()
  pair.bob.publish(FileId(1), 99_990, new_year)
  answer = last_message(pair.bob.receive(ann, pair.offer, new_year))
  expect answer is :decline(_, _)
  expect pair.ann.receive(bob, answer, new_year).is_empty() and pair.ann.ledger.room() == 10
}

test "an offer is repeated, given up, and made again after a rest" {
  var pair = pair_with_offer()
  offered = [5, 10, 15, 20, 40, 45].map(minutes => pair.ann.tick(new_year + 1m * minutes).size)
  expect offered == [1, 1, 0, 0, 0, 1]
}

test "a copy that broke before its first byte is tried again" {
  var pair = pair_with_offer()
  pair.ann.end_transfer(pair.start_copy(new_year).ticket, 0, new_year)
  pair.offer = last_message(pair.ann.tick(new_year + 5m))
  expect pair.start_copy(new_year + 5m).parcel.file == iso
}

test "a sender keeps the file if its peer never confirms, or if it crashes" {
  var pair = pair_with_offer()
  shipment = pair.start_copy(new_year)
  if each(true, false) {
    pair.ann.restart(new_year + 5s, new_year + 5s)
  } else {
    pair.ann.end_transfer(shipment.ticket, 10, new_year + 10s)
  }

  for hours in 1..48 { _ = pair.ann.tick(new_year + 1h * hours) }
  expect pair.ann.shelf.files.has(iso) and pair.ann.ledger.room() == 0
}

// A peer with this much left, and nothing to spend it on before January 21.
fn idle_usage(room: Amount, made: Moment) -> Usage {
  Usage { outlook: Outlook { room, reserve: 0, forecast: 0, resets: reset }, made }
}

fn report_of(usage: Usage) -> Message { :report(Report { usage }) }

test "an offer goes by a peer's newest figures, in whichever order they arrive" {
  (earlier_room, later_room) = each((100_000, 0), (0, 100_000))
  earlier = report_of(idle_usage(earlier_room, new_year - 2h))
  usage = idle_usage(later_room, new_year - 1h)
  later = each(report_of(usage), Message.decline(iso, usage), Message.accept(iso, usage))

  var mirror = publisher(100, [bob])
  _ = mirror.crowd(50, new_year)
  for message in each([earlier, later], [later, earlier]) {
    _ = mirror.receive(bob, message, new_year)
  }

  expect (last_message(mirror.tick(new_year)) is :offer(_)) == (later_room > 0)
}

const archive = FileId(1)
const reset = at("2027-01-21T00:00")

// Ann, a minute before her reset. Her archive of 30 bytes has had 10 requests a day, so it isn't
// busy for what's left of this month, and is for the next.
fn ann_on_the_eve() -> Mirror {
  var mirror = new_mirror(ann, 100, [bob])
  mirror.adopt(iso, 10, new_year)
  mirror.adopt(archive, 30, new_year)
  for request in 0..200 { _ = mirror.request(archive, new_year + 144m * request) }
  mirror.restart(reset - 1m, reset - 1m)  // This closes her transfers.
  _ = mirror.tick(reset - 1m)
  mirror
}

test "a crowd just after a reset can't take the bytes that would send another file away" {
  var mirror = ann_on_the_eve()
  expect not mirror.shelf.files[archive].is_busy
  match each(0..5) {
    0 => {}
    1 => mirror.restart(reset - 1m, reset)
    2 => mirror.end_transfer(0, 0, reset)
    3 => _ = mirror.receive(bob, :ask(iso, ann), reset)
    else => _ = mirror.tick(reset)
  }

  expect mirror.crowd(50, reset) == 6 and mirror.ledger.room() == 40
}

test "a release that stayed quiet stops holding bytes back, with no request for it" {
  var mirror = publisher(100, [bob])
  _ = mirror.tick(new_year + 24h - 1s)
  expect mirror.reserve() == 10
  if each(true, false) {
    _ = mirror.tick(new_year + 24h)
  } else {
    mirror.restart(new_year + 24h - 1s, new_year + 24h)
  }

  expect mirror.reserve() == 0
}

// Two requests leave a pace that's worth a move, but only its first day makes the release busy.
fn barely_wanted_release() -> Mirror {
  var mirror = publisher(30, [bob])
  _ = mirror.request(iso, new_year)
  _ = mirror.request(iso, new_year + 12h)
  _ = mirror.receive(bob, report_of(idle_usage(100_000, new_year)), new_year + 12h)
  mirror
}

test "a file that isn't busy isn't offered" {
  var mirror = barely_wanted_release()
  expect mirror.offers(new_year + 24h).is_empty()
}

test "a file that has stopped being busy since it was offered stays" {
  var mirror = barely_wanted_release()
  eve = new_year + 24h - 1m
  expect last_message(mirror.tick(eve)) is :offer(_)

  (answered, copies) = each((eve, 1), (eve + 5m, 0))
  _ = mirror.tick(answered)
  expect mirror.receive(bob, :accept(iso, idle_usage(100_000, answered)), answered).size == copies
}

// Ann, who has just been sent this many popular files. Each has 1,960 bytes of downloads to come.
fn holder_of(files: Int, allowance: Amount) -> Mirror {
  var mirror = new_mirror(ann, allowance, [bob])
  for file in 0..files { mirror.take_whole(bob, parcel_of(FileId(file))) }
  _ = mirror.receive(bob, report_of(idle_usage(100_000, new_year)), new_year)
  mirror
}

// The files that a tick offers.
fn Mirror.offers(edit self, now: Moment) -> List<FileId> {
  @tick(now).filter_map(action => if action is :send(_, :offer(offer)) { offer.file } else { none })
}

// The relief of the copy that starts when Bob accepts with these figures, if one does.
fn Mirror.relief_on(edit self, file: FileId, usage: Usage) -> Int? {
  [:start_copy(shipment)] = @receive(bob, :accept(file, usage), usage.made) else return none
  shipment.deal.relief
}

test "a copy is weighed on the figures in the acceptance, and not those in the report" {
  var mirror = holder_of(1, 10)
  expect mirror.offers(new_year) == [iso]
  (forecast, reserve, relief) = each((0, 0, 1950), (99_980, 0, 0), (0, 99_980, 0))
  outlook = Outlook { ..idle_usage(100_000, new_year).outlook, forecast, reserve }
  expect (mirror.relief_on(iso, Usage { outlook, made: new_year }) else 0) == relief
}

test "one shortfall justifies one move" {
  var mirror = holder_of(2, 3000)
  [first] = mirror.offers(new_year) else panic("no offer")
  expect mirror.offers(new_year + 5m) == [first]  // This only repeats it.
  expect mirror.relief_on(first, idle_usage(100_000, new_year + 5m)) is not none
  expect mirror.offers(new_year + 10m).is_empty()
}

test "a second move is credited only with the shortfall that the first leaves" {
  var mirror = holder_of(2, 1000)
  [first] = mirror.offers(new_year) else panic("no offer")
  expect mirror.relief_on(first, idle_usage(100_000, new_year)) == 1960
  [second] = mirror.offers(new_year) else panic("no second offer")
  expect second != first and mirror.relief_on(second, idle_usage(100_000, new_year)) == 1960 - 990
}

test "a file isn't offered if its copy would take until the reset" {
  (size, offers) = each((86_400, 1), (20 * 86_400, 0))  // Ann sends a byte a second.
  var mirror = new_mirror(ann, 2 * size, [bob])
  mirror.take_whole(bob, parcel_of(iso, size))
  _ = mirror.receive(bob, report_of(idle_usage(1000 * size, new_year)), new_year)
  expect mirror.offers(new_year).size == offers
}

test "a file that's asked for less than every 2 hours is passed along once its share is gone" {
  (allowance, relief) = each((10, 990), (19, 990), (20, 0))  // 10 bytes are her reserve.
  var mirror = holder_of(1, allowance)
  expect mirror.offers(new_year) == [iso]
  expect (mirror.relief_on(iso, idle_usage(1000, new_year)) else 0) == relief
}

test "a report counts the files that are here and those that are coming" {
  var mirror = holder_of(1, 10_000)
  _ = mirror.receive(bob, offer_of(archive), new_year)
  expect mirror.request(iso, new_year) is :promised(_)
  downloads = mirror.shelf.files[iso].load.expected_bytes(new_year, new_year, reset)
  :report(report) = last_message(mirror.tick(new_year)) else panic("no report")
  outlook = Outlook { room: 9990, reserve: 20, forecast: downloads + 1960, resets: reset }
  expect report.usage == Usage { outlook, made: new_year }
}

const cat = MirrorId(2)
const dan = MirrorId(3)

test "only the peer that has the open offer can start a copy, and only one" {
  var mirror = holder_of(1, 100)
  expect mirror.offers(new_year) == [iso]
  usage = idle_usage(100_000, new_year)
  expect mirror.receive(cat, :accept(iso, usage), new_year).is_empty()
  expect mirror.receive(bob, :accept(iso, Usage { ..usage, made: new_year - 1us }), new_year)
    .is_empty()
  expect mirror.relief_on(iso, usage) is not none
  expect mirror.relief_on(iso, usage) is none and mirror.ledger.room() == 90
}

test "a peer that declines gets no offer for 30 minutes" {
  var mirror = holder_of(1, 100)
  expect mirror.offers(new_year) == [iso]
  _ = mirror.receive(bob, :decline(iso, idle_usage(100_000, new_year)), new_year)
  expect mirror.offers(new_year + 30m - 1s).is_empty() and mirror.offers(new_year + 30m) == [iso]
}

test "an acceptance is waited for until 15 minutes are up" {
  var mirror = holder_of(1, 100)
  expect mirror.offers(new_year) == [iso] and mirror.offers(new_year + 15m - 1s) == [iso]
  expect mirror.offers(new_year + 15m).is_empty()
  expect mirror.relief_on(iso, idle_usage(100_000, new_year + 15m)) is none
}

test "a copy that breaks halfway is offered again at once, and another copy goes on" {
  var mirror = holder_of(2, 100)
  var shipments = List<Shipment>()
  for _ in 0..2 {
    [file] = mirror.offers(new_year) else panic("no offer")
    answer = Message.accept(file, idle_usage(100_000, new_year))
    [:start_copy(shipment)] = mirror.receive(bob, answer, new_year) else panic("no copy")
    shipments.push(shipment)
  }

  mirror.end_transfer(shipments[0].ticket, 5, new_year + 5s)
  expect mirror.offers(new_year + 5m) == [shipments[0].parcel.file]
  expect mirror.offers(new_year + 10m) == [shipments[0].parcel.file]
}

test "one report can settle several files" {
  var mirror = holder_of(2, 100)
  title = Title { origin: ann, generation: 2, holder: bob }
  titles = Map.of_pairs([(iso, title), (archive, title)])
  report = Report { usage: idle_usage(0, new_year), titles: Frozen.of(titles) }
  expect mirror.receive(bob, :report(report), new_year) is [:let_go(_, _), :let_go(_, _)]
}

test "a mirror that is offered a file that it has confirms it, and it isn't copied again" {
  var mirror = holder_of(1, 100_000)
  expect mirror.receive(bob, offer_of(iso), new_year)
    is [:send(_, :stored(_, _)), :send(_, :decline(_, _))]
}

// The offer of a popular file that takes this many seconds to copy, by a sender that can just pay.
fn offer_of_size(size: Amount) -> Message {
  outlook = Outlook { room: size, reserve: size, forecast: 200 * size, resets: reset }
  :offer(Offer { file: iso, origin: ann, load: Load { ..popular(), size }, copy_speed: 1, outlook })
}

test "a file that's coming is counted for as long as its copy takes, and once when it's here" {
  var mirror = new_mirror(bob, 3_000_000, [ann])
  _ = mirror.receive(ann, offer_of_size(7200), new_year)
  _ = mirror.tick(new_year + 2h)
  expect mirror.usage(new_year + 2h).outlook.reserve == 7200
  mirror.take_whole(ann, parcel_of(iso, 7200), new_year + 2h)
  expect mirror.usage(new_year + 2h).outlook.reserve == 7200
}

test "an offer is declined if its copy would take until the sender's reset" {
  size = (reset - new_year).seconds()
  var mirror = new_mirror(bob, 1000 * size, [ann])
  expect mirror.receive(ann, offer_of_size(size), new_year) is [:send(_, :decline(_, _))]

  // With half of it here, the rest takes half as long.
  mirror.keep_part(parcel_of(iso, size), size / 2)
  expect mirror.receive(ann, offer_of_size(size), new_year) is [:send(_, :accept(_, _))]
}

test "the file that gains most after its copy is offered first" {
  // The two expect 1,960 and 3,920 bytes of downloads. Either would cover a shortfall of 100.
  (allowance, best) = each((100, archive), (5780, iso))
  var mirror = holder_of(0, allowance)
  for (file, size) in each([(iso, 10), (archive, 20)], [(archive, 20), (iso, 10)]) {
    mirror.take_whole(bob, parcel_of(file, size))
  }

  expect mirror.offers(new_year) == [best]
}

test "of two peers that can carry a file, the one with more to spare is offered it" {
  (room, best) = each((50_000, bob), (200_000, cat))
  var mirror = holder_of(1, 100)
  _ = mirror.receive(cat, report_of(idle_usage(room, new_year)), new_year)
  expect mirror.asks(new_year) == best
}

test "a richer peer that timed out comes first again once it makes a new report" {
  (made, best) = each((new_year + 15m - 1s, bob), (new_year + 15m, cat))
  var mirror = holder_of(1, 100)
  _ = mirror.receive(cat, report_of(idle_usage(200_000, new_year)), new_year)
  for minutes in [0, 15, 30] { _ = mirror.tick(new_year + 1m * minutes) }  // Both time out.
  _ = mirror.receive(bob, report_of(idle_usage(100_000, new_year + 1h)), new_year + 1h)
  _ = mirror.receive(cat, report_of(idle_usage(200_000, made)), new_year + 1h)
  expect mirror.asks(new_year + 1h) == best
}

test "a file that the mirror can't afford to copy isn't offered" {
  (allowance, offers) = each((10, 1), (9, 0))
  var mirror = holder_of(1, allowance)
  expect mirror.offers(new_year).size == offers
}

// The peer that a tick offers a file to.
fn Mirror.asks(edit self, now: Moment) -> MirrorId? {
  if @tick(now).last() is some(:send(to, :offer(_))) { to } else { none }
}

test "a peer with no report on its month is asked after one with room, and before a silent one" {
  var mirror = publisher(100, [dan, cat, bob])
  _ = mirror.crowd(50, new_year)
  _ = mirror.receive(bob, report_of(idle_usage(100, new_year)), new_year)
  _ = mirror.receive(dan, report_of(idle_usage(0, new_year)), new_year)
  ended = Outlook { ..idle_usage(0, new_year).outlook, resets: new_year }
  if each(true, false) {
    _ = mirror.receive(cat, report_of(Usage { outlook: ended, made: new_year - 1h }), new_year)
  }

  expect mirror.asks(new_year) == bob and mirror.asks(new_year + 15m) == cat

  // Cat's answer is about a month that has just ended, so her rest ends with Bob's.
  refusal = Message.decline(iso, Usage { outlook: ended, made: new_year + 15m })
  _ = mirror.receive(cat, refusal, new_year + 15m)
  expect mirror.asks(new_year + 45m - 1s) is none and mirror.asks(new_year + 45m) == cat

  // Once she's silent too, they take turns.
  expect mirror.asks(new_year + 60m) == bob and mirror.asks(new_year + 75m) is none
  expect mirror.asks(new_year + 3h) == cat
}

test "a peer that is asked without a report isn't asked again once it has shown no room" {
  var mirror = publisher(100, [bob, cat])
  _ = mirror.crowd(50, new_year)
  for peer in [bob, cat] {
    expect mirror.asks(new_year) == peer
    _ = mirror.receive(peer, :decline(iso, idle_usage(0, new_year)), new_year)
  }

  expect mirror.asks(new_year + 1h) is none
}

// Ann, with a popular file whose month fits easily, and quiet releases of these sizes at these
// times.
fn with_releases(releases: [(Amount, Moment)]) -> Mirror {
  var mirror = holder_of(1, 10_000)
  for index, (size, published) in releases { mirror.publish(FileId(index + 1), size, published) }
  mirror
}

test "a file that the reserve shuts out counts its downloads until the first release's day ends" {
  (size, is_shut_out) = each((4981, true), (4980, false))  // 10 more are the file's own reserve.
  var mirror = with_releases([(5000, new_year), (size, new_year - 12h), (1, new_year - 24h)])
  expect mirror.offers(new_year).has(iso) == is_shut_out
  expect (mirror.relief_on(iso, idle_usage(100_000, new_year)) else 0)
    == if is_shut_out { 40 } else { 0 }
}

test "that relief stops at the reset, and at the whole downloads that the peer can afford" {
  settings = Settings { id: ann, peers: [bob], copy_speed: 1 }
  var mirror = Mirror.new(settings, Ledger.new(10_000, 2, 0, new_year))
  parcel = Parcel { ..parcel_of(iso), load: Load { size: 10, demand: steady_demand(240) } }
  mirror.take_whole(bob, parcel)
  noon = new_year + 12h
  mirror.publish(archive, 9990, noon)
  expect mirror.offers(noon) == [iso]
  downloads = parcel.load.expected_bytes(noon, noon + 10s, new_year + 24h)
  (room, relief) = each((100_000, Int(downloads)), (509, 490))
  expect downloads > 490 and mirror.relief_on(iso, idle_usage(room, noon)) == relief
}

test "a file stays if the reserve has stopped shutting it out since it was offered" {
  var mirror = with_releases([(9990, new_year), (5, new_year)])
  expect mirror.offers(new_year) == [iso]
  _ = mirror.receive(
    bob,
    :stored(archive, Title { origin: ann, generation: 1, holder: bob }),
    new_year,
  )
  expect mirror.relief_on(iso, idle_usage(100_000, new_year)) is none
}

test "a reserve with no release in its first day adds nothing to a relief" {
  var mirror = holder_of(3, 30)
  expect mirror.request(iso, new_year) == :reserved
  expect mirror.offer(iso, new_year).shut_out_until is none
}

fn piece(offset: Amount, received: Amount) -> Message {
  :delivery(Parcel { ..parcel_of(iso), offset }, received)
}

test "a part outlasts a crash, and is neither served nor confirmed until the rest has come" {
  var mirror = new_mirror(bob, 3000, [ann])
  for (offset, received) in [(0, 4), (0, 2), (3, 4), (8, 2)] {  // The last would leave a gap.
    expect mirror.receive(ann, piece(offset, received), new_year).is_empty()
  }

  mirror.restart(new_year, new_year)
  expect mirror.request(iso, new_year) == :not_here
  expect mirror.receive(ann, :ask(iso, ann), new_year).is_empty()
  :report(report) = last_message(mirror.tick(new_year)) else panic("no report")
  expect report.titles.is_empty() and report.usage.parts.get(iso) == 7

  expect mirror.receive(cat, piece(7, 3), new_year) is [:send(_, :stored(_, _))]
  expect mirror.usage(new_year).parts.is_empty()
}

fn with_part(bytes: Amount, made: Moment) -> Usage {
  Usage { ..idle_usage(100_000, made), parts: Map.of_pairs([(iso, bytes)]) }
}

test "a copy goes by the part in the acceptance, whatever its sender thought" {
  (kept, copies) = each((0, 0), (3, 0), (4, 1), (10, 1))
  var mirror = holder_of(1, 6)
  _ = mirror.receive(bob, report_of(with_part(5, new_year)), new_year)
  expect mirror.offers(new_year + 1s) == [iso]
  actions = mirror.receive(bob, :accept(iso, with_part(kept, new_year + 1s)), new_year + 1s)
  expect actions.size == copies and mirror.ledger.promised == copies * (10 - kept)
  expect mirror.offers(new_year + 5m).is_empty()
}

test "a sender reserves the rest of a broken copy, despite an older report or a crash" {
  var mirror = holder_of(1, 10)
  expect mirror.offers(new_year) == [iso]
  expect mirror.relief_on(iso, idle_usage(100_000, new_year)) is not none
  mirror.end_transfer(0, 4, new_year + 4s)
  if each(true, false) { mirror.restart(new_year + 5s, new_year + 6s) }
  _ = mirror.receive(bob, report_of(idle_usage(100_000, new_year + 4s)), new_year + 1m)
  expect mirror.reserve() == 6 and mirror.offers(new_year + 5m) == [iso]
}

test "of several copies that could finish, the reserve is for the largest that fits" {
  (allowance, reserve) = each((10, 10), (9, 7), (7, 7), (6, 2), (1, 0))
  var mirror = holder_of(1, allowance)
  _ = mirror.receive(bob, report_of(with_part(8, new_year)), new_year)
  _ = mirror.receive(cat, report_of(with_part(3, new_year)), new_year)
  expect mirror.reserve() == reserve
}

test "a part that the peer no longer has isn't reserved for" {
  var mirror = holder_of(1, 9)
  _ = mirror.receive(bob, report_of(with_part(8, new_year)), new_year)
  _ = mirror.receive(bob, report_of(idle_usage(100_000, new_year + 1h)), new_year + 1h)
  expect mirror.reserve() == 0
}

test "a peer with a part is offered the file before a richer one with none" {
  var mirror = holder_of(1, 100)
  _ = mirror.receive(cat, report_of(idle_usage(200_000, new_year)), new_year)
  _ = mirror.receive(bob, report_of(with_part(8, new_year)), new_year)
  expect mirror.asks(new_year) == bob
}

test "a sender that crashed in a copy asks its receiver once how far it got" {
  var mirror = holder_of(1, 13)
  expect mirror.offers(new_year) == [iso]
  expect mirror.relief_on(iso, idle_usage(100_000, new_year)) is not none
  mirror.restart(new_year + 4s, new_year + 1m)
  expect mirror.asks(new_year + 5m) == bob
  expect mirror.relief_on(iso, with_part(4, new_year + 5m)) is none
  expect mirror.asks(new_year + 10m) is none
}

test "a mirror with another holder's copy confirms nothing, and says so" {
  var mirror = holder_of(1, 100_000)
  :offer(offer) = offer_of(iso) else panic("it's an offer")
  parcel = Parcel { ..parcel_of(iso), origin: cat, generation: 9 }
  message = each(
    Message.delivery(parcel, 10),
    Message.ask(iso, cat),
    Message.offer(Offer { ..offer, origin: cat }),
  )
  expect mirror.receive(cat, message, new_year) is [:send(_, :decline(_, _))]
  expect mirror.shelf.files[iso].title == Title { origin: ann, generation: 1, holder: ann }
}

// One of Ann, Bob, Cat and Dan. The release starts on `first`, at the new year.
fn one_of_four(id: MirrorId, allowance: Amount, first: [MirrorId]) -> Mirror {
  placement = Placement { mirrors: Set.of(first), appears: new_year }
  settings = Settings {
    id,
    peers: [ann, bob, cat, dan].filter(peer => peer != id),
    copy_speed: 1,
    starts_on_several: Frozen.of(Map.of_pairs([(iso, placement)])),
  }

  var mirror = Mirror.new(settings, Ledger.new(allowance, 21, 0, new_year))
  if first.has(id) { mirror.publish(iso, 10, new_year) }
  mirror
}

test "a file is neither reserved for nor offered if it starts on every mirror, and only then" {
  (mirrors, served, offers) = each((4, 10, 0), (3, 9, 1))
  var mirror = one_of_four(ann, 100, [ann, bob, cat, dan][..mirrors])
  expect mirror.crowd(50, new_year) == served and mirror.offers(new_year).size == offers
}

test "a file on every mirror counts in the forecast, and leaves another file's reserve alone" {
  var mirror = one_of_four(ann, 100, [ann, bob, cat, dan])
  mirror.publish(archive, 30, new_year)
  expect mirror.crowd(50, new_year) == 7 and mirror.request(iso, new_year) == :reserved
  expect mirror.usage(new_year).outlook.forecast > 100
}

// A peer with plenty to spare, and the copy of the release that began on `origin`, if any.
fn holding(origin: MirrorId?, made: Moment) -> Usage {
  var origins = Map<FileId, MirrorId>()
  if origin is some(first) { origins[iso] = first }
  Usage { ..idle_usage(100_000, made), origins: Frozen.of(origins) }
}

// Ann, who shares the release with Bob, and has had a crowd.
fn crowded_holder() -> Mirror {
  var mirror = one_of_four(ann, 100, [ann, bob])
  _ = mirror.crowd(50, new_year)
  mirror
}

test "a first mirror gets no offer until it has said, since the release, that its copy has gone" {
  var mirror = crowded_holder()
  (usage, asked) = each(
    (holding(none, new_year - 1us), cat),
    (holding(bob, new_year), cat),
    (holding(none, new_year), bob),
    (holding(ann, new_year), bob),  // That's her own copy, and an offer would settle who keeps it.
  )
  _ = mirror.receive(bob, each(report_of(usage), Message.decline(iso, usage)), new_year)
  expect mirror.asks(new_year) == asked
}

test "a peer's newest word says whether it has another holder's copy, until a crash" {
  var mirror = crowded_holder()
  earlier = report_of(holding(none, new_year))
  later = report_of(holding(bob, new_year + 1s))
  for message in each([earlier, later], [later, earlier]) {
    _ = mirror.receive(cat, message, new_year + 1m)
  }

  has_crashed = each(false, true)
  if has_crashed { mirror.restart(new_year + 1m, new_year + 1m) }
  expect mirror.asks(new_year + 1m) == if has_crashed { cat } else { dan }
}

test "a new holder goes by the scenario, and by what it heard before the file came" {
  var mirror = one_of_four(cat, 100, [ann, bob])
  var holder = one_of_four(dan, 100_000, [ann, bob])
  holder.take_whole(ann, parcel_of(iso))
  _ = mirror.receive(dan, last_message(holder.tick(new_year)), new_year)
  mirror.take_whole(bob, Parcel { ..parcel_of(iso), origin: bob })
  expect mirror.asks(new_year) == bob
}

test "an offer isn't repeated to a peer that has since reported another holder's copy" {
  var mirror = crowded_holder()
  expect mirror.asks(new_year) == cat
  _ = mirror.receive(cat, report_of(holding(bob, new_year + 1m)), new_year + 1m)
  expect mirror.offers(new_year + 5m) == [iso] and mirror.memory.handovers[iso].to == dan
}

test "a sender whose copy is surplus keeps the file, and offers it elsewhere at its next tick" {
  var sender = crowded_holder(), receiver = one_of_four(cat, 100_000, [ann, bob])
  sender.end_transfer(0, 0, new_year)  // This leaves her enough for two copies.
  answer = last_message(receiver.receive(ann, last_message(sender.tick(new_year)), new_year))
  [:start_copy(shipment)] = sender.receive(cat, answer, new_year) else panic("no copy started")

  done = new_year + 10s
  receiver.take_whole(bob, Parcel { ..shipment.parcel, origin: bob }, done)
  sender.end_transfer(shipment.ticket, 10, done)
  refusal = last_message(receiver.receive(ann, :delivery(shipment.parcel, 10), done))
  expect sender.receive(cat, refusal, done).is_empty()
  expect sender.asks(new_year + 5m) == dan
}

// Whether the mirror accepts a first mirror's offer of its own copy.
fn Mirror.accepts_from(edit self, holder: MirrorId, now: Moment) -> Bool {
  :offer(offer) = offer_of(iso) else panic("it's an offer")
  @receive(holder, :offer(Offer { ..offer, origin: holder }), now) is [:send(_, :accept(_, _))]
}

test "a peer declines a second holder until the first one's copy breaks or is overdue" {
  var mirror = one_of_four(cat, 100_000, [ann, bob])
  expect mirror.accepts_from(ann, new_year) and not mirror.accepts_from(bob, new_year)
  expect mirror.usage(new_year).outlook.reserve == 10

  // The end of an earlier copy of Bob's says nothing about Ann's.
  parcel = Parcel { ..parcel_of(iso), origin: bob }
  _ = mirror.receive(bob, :delivery(parcel, 2), new_year)
  expect not mirror.accepts_from(bob, new_year) and mirror.accepts_from(ann, new_year)

  later = new_year + 20m
  _ = if each(true, false) { mirror.receive(ann, piece(2, 4), later) } else { mirror.tick(later) }
  expect mirror.accepts_from(bob, later)
}

test "a file with one first mirror is accepted from the holder of a surplus copy too" {
  var mirror = new_mirror(cat, 100_000, [ann, bob])
  for sender in [ann, bob] {
    expect mirror.receive(sender, offer_of(iso), new_year) is [:send(_, :accept(_, _))]
  }
}

test "the reserve follows a change of allowance, and a deep cut takes it too" {
  (wanted, served, then) = each((200, 14, Answer.reserved), (60, 0, :reserved), (59, 0, :exhausted))
  var mirror = publisher(100, [bob])
  expect mirror.crowd(5, new_year) == 5
  mirror.change_allowance(wanted)
  expect mirror.crowd(50, new_year) == served and mirror.request(iso, new_year) == then
}

test "peers learn of a change from the next report that's due" {
  var mirror = publisher(100, [bob])
  _ = mirror.tick(new_year)
  mirror.change_allowance(500)
  expect mirror.tick(new_year + 55m).is_empty()
  expect last_message(mirror.tick(new_year + 1h)) is :report(report)
    and report.usage.outlook.room == 500
}

test "a peer whose allowance was cut since its report declines" {
  var pair = pair_with_offer()
  pair.bob.change_allowance(20)
  expect last_message(pair.bob.receive(ann, pair.offer, new_year)) is :decline(_, _)
}

test "an accepted copy starts only if a cut has left its sender enough" {
  (wanted, copies) = each((100, 1), (99, 0))
  var pair = pair_with_offer()
  answer = last_message(pair.bob.receive(ann, pair.offer, new_year))
  pair.bob.change_allowance(0)
  pair.ann.change_allowance(wanted)
  expect pair.ann.receive(bob, answer, new_year).size == copies and pair.ann.shelf.files.has(iso)
}

// Ann and Bob both hold this many large files, and Cat is expecting Bob's copy of each for a day.
// Ann is short, and Cat is the only peer that she can send anything to.
fn second_holder_and_peer(files: Int) -> (Mirror, Mirror) {
  placement = Placement { mirrors: Set.of([ann, bob]), appears: new_year }
  starts_on_several =
    Frozen.of(Map.of_pairs(List.filled_by(files, file => (FileId(file), placement))))
  settings = Settings { id: ann, peers: [bob, cat], copy_speed: 1, starts_on_several }
  var sender = Mirror.new(settings, Ledger.new(5_000_000, 21, 0, new_year))
  var receiver = Mirror.new(
    Settings { ..settings, id: cat, peers: [ann, bob] },
    Ledger.new(units.max_amount, 21, 0, new_year),
  )
  _ = sender.receive(bob, report_of(idle_usage(0, new_year)), new_year)
  :offer(offer) = offer_of_size(86_400) else panic("it's an offer")
  for file in 0..files {
    sender.adopt(FileId(file), 86_400, new_year, per_day: F64(100 - file))
    answer =
      receiver.receive(bob, :offer(Offer { ..offer, file: FileId(file), origin: bob }), new_year)
    expect answer is [:send(_, :accept(_, _))]
  }

  (sender, receiver)
}

// Takes a look, and lets Cat answer whatever she's offered. Returns the files that were offered.
fn Mirror.trade_with(edit self, edit receiver: Mirror, now: Moment) -> List<FileId> {
  var offered = List<FileId>()
  for action in @tick(now) {
    :send(to, :offer(offer)) = action else continue
    expect to == cat
    offered.push(offer.file)
    _ = @receive(cat, last_message(receiver.receive(ann, :offer(offer), now)), now)
  }

  offered
}

// Files of Ann's own turn up now and then. Their moves would gain far less than the others'.
test "however many files a peer expects from another holder, it's offered the rest" (seed: u32) {
  var rng = random.new(seed)
  contested = rng.between(1, 20)
  var (sender, receiver) = second_holder_and_peer(contested)
  var last_offered = Map<FileId, Moment>()
  for look in 0..100 {
    now = new_year + 5m * look
    if rng.chance(0.05) {
      sender.adopt(FileId(contested + look), 10, now, per_day: 10.0)
    }

    untried = sender.shelf.files.keys().filter(file => not last_offered.has(file))
    rested = last_offered.filter((file, at) => Int(file) < contested and now >= at + 30m).keys()
    wanted = if untried.is_empty() { rested } else { untried }
    offered = sender.trade_with(edit receiver, now)
    expect offered.size == min(wanted.size, 1) and offered.all(file => wanted.has(file))
    for file in offered { last_offered[file] = now }
  }
}

test "a file whose other copy breaks doesn't wait for the others that are declined" (seed: u32) {
  var rng = random.new(seed)
  contested = rng.between(1, 20)
  var (sender, receiver) = second_holder_and_peer(contested)
  breaks = rng.below(60)
  for look in 0..breaks { _ = sender.trade_with(edit receiver, new_year + 5m * look) }

  file = FileId(rng.below(contested))
  parcel = Parcel { ..parcel_of(file), load: sender.shelf.files[file].load, origin: bob }
  _ = receiver.receive(bob, :delivery(parcel, 0), new_year + 5m * breaks)

  // That's its own rest, a look for each of the others, and half an hour for those that gain more.
  for look in breaks..breaks + 6 + contested + 6 {
    _ = sender.trade_with(edit receiver, new_year + 5m * look)
  }

  expect sender.memory.handovers.get(file)?.stage is some(:copying(_))
}

test "a retry comes behind an offer to any other peer, even one that was silent" {
  var mirror = crowded_holder()
  expect mirror.asks(new_year) == cat
  _ = mirror.receive(cat, :expecting(iso, holding(none, new_year)), new_year)
  expect mirror.asks(new_year + 5m) == dan and mirror.asks(new_year + 20m) is none

  // Dan's rest ends at 00:50, and Cat's has ended by then.
  (look, asked) = each((45m, cat), (50m, dan))
  expect mirror.asks(new_year + look) == asked
}

test "a peer that declines a retry for another reason rests as a whole, and it's no retry then" {
  var (sender, receiver) = second_holder_and_peer(1)
  expect sender.trade_with(edit receiver, new_year) == [iso]
  later = new_year + 30m
  expect sender.offers(later) == [iso]
  _ = sender.receive(cat, :decline(iso, idle_usage(units.max_amount, later)), later)
  sender.adopt(archive, 10, later, per_day: 10.0)
  expect sender.offers(later + 25m).is_empty() and sender.offers(later + 30m) == [iso]
}

// Were it still a retry, Dan would be asked first.
test "an offer that a peer has accepted is no retry when its copy has to be sent again" {
  var mirror = crowded_holder()
  expect mirror.asks(new_year) == cat
  _ = mirror.receive(cat, :expecting(iso, holding(none, new_year)), new_year)
  expect mirror.asks(new_year + 5m) == dan
  _ = mirror.receive(dan, :decline(iso, idle_usage(0, new_year + 5m)), new_year + 5m)

  later = new_year + 30m
  expect mirror.asks(later) == cat
  [:start_copy(shipment)] =
    mirror.receive(cat, :accept(iso, holding(none, later)), later) else panic("no copy started")
  mirror.end_transfer(shipment.ticket, 0, later)
  _ = mirror.receive(dan, report_of(idle_usage(50_000, later)), later)
  expect mirror.asks(later + 5m) == cat
}

// Were it still a retry, it would have to rest for Cat, and then come behind Dan.
test "a file that has left and come back is no retry" {
  var mirror = crowded_holder()
  expect mirror.asks(new_year) == cat
  _ = mirror.receive(cat, :expecting(iso, holding(none, new_year)), new_year)

  title = Title { origin: ann, generation: 1, holder: dan }
  expect mirror.receive(dan, :stored(iso, title), new_year) is [:let_go(_, _)]
  mirror.take_whole(dan, Parcel { ..parcel_of(iso), generation: 2 })
  expect mirror.asks(new_year + each(5m, 30m)) == cat
}

test "a peer that can spare just one download beside a copy is offered the rest of that copy" {
  (room, offers) = each((20, 1), (19, 0))
  var mirror = holder_of(1, 4)
  usage = Usage { ..with_part(6, new_year), outlook: idle_usage(room, new_year).outlook }
  _ = mirror.receive(bob, report_of(usage), new_year)
  expect mirror.offers(new_year).size == offers
}

// Every report that's on its way takes memory, and every peer has to read it.
test "a report doesn't grow with the files that can't move" (files: u8) {
  placement = Placement { mirrors: Set.of([ann, bob]), appears: new_year }
  ids = List.filled_by(files, file => FileId(file))
  starts_on_several = Frozen.of(Map.of(ids, file => (file, placement)))
  settings = Settings { id: ann, peers: [bob], copy_speed: 1, starts_on_several }
  var mirror = Mirror.new(settings, Ledger.new(100, 21, 0, new_year))
  for file in ids { mirror.adopt(file, 10, new_year, per_day: 10.0) }
  [:send(_, :report(report))] = mirror.tick(new_year) else panic("no report")
  expect report.titles.is_empty() and report.usage.origins.is_empty()
  expect report.usage.parts.is_empty()
}
