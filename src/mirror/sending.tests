// A handover from its offer to its confirmation.
import ../helpers { new_year, steady_demand }

// Ann, whose release has drawn a crowd that left her 10 bytes, and Bob, who has plenty. She has
// just offered him the file.
type Pair { ann: Mirror, bob: Mirror, offer: Message }

fn pair_with_offer() -> Pair {
  var sender = publisher(100, [bob]), receiver = new_mirror(bob, 100_000, [ann])
  _ = sender.crowd(50, new_year)
  _ = sender.receive(bob, last_message(receiver.tick(new_year)), new_year)
  offer = last_message(sender.tick(new_year))
  Pair { ann: sender, bob: receiver, offer }
}

fn Pair.start_copy(edit self, now: Moment) -> Shipment {
  answer = last_message(@bob.receive(ann, @offer, now))
  [:start_copy(shipment)] = @ann.receive(bob, answer, now) else panic("no copy started")
  shipment
}

// Ann, with a popular file whose month fits easily, and quiet releases of these sizes at these
// times.
fn with_releases(releases: [(Amount, Moment)]) -> Mirror {
  var mirror = holder_of(1, 10_000)
  for index, (size, published) in releases { mirror.publish(FileId(index + 1), size, published) }
  mirror
}

// Waiting for a peer

test "the reserve pays for the copy, and the file stays until it's confirmed" {
  var pair = pair_with_offer()
  shipment = pair.start_copy(new_year)
  expect shipment.deal.cost == 10 and shipment.deal.relief > 10 and pair.ann.ledger.room() == 0

  pair.ann.end_transfer(shipment.ticket, 10, new_year + 10s)
  _ = pair.bob.receive(ann, :delivery(shipment.parcel, 10), new_year + 10s)  // His answer is lost.
  expect pair.ann.shelf.files.has(iso)

  question = last_message(pair.ann.tick(new_year + 5m))
  confirmation = last_message(pair.bob.receive(ann, question, new_year + 5m))
  expect pair.ann.receive(bob, confirmation, new_year + 5m) is [:let_go(_, _)]
  expect pair.bob.request(iso, new_year + 5m) is :promised(_)
}

test "an offer is repeated, given up, and made again after a rest" {
  var pair = pair_with_offer()
  offered = [5, 10, 15, 20, 40, 45].map(minutes => pair.ann.tick(new_year + 1m * minutes).size)
  expect offered == [1, 1, 0, 0, 0, 1]
}

test "an acceptance is waited for until 15 minutes are up" {
  var mirror = holder_of(1, 100)
  expect mirror.offers(new_year) == [iso] and mirror.offers(new_year + 15m - 1s) == [iso]
  expect mirror.offers(new_year + 15m).is_empty()
  expect mirror.relief_on(iso, idle_usage(100_000, new_year + 15m)) is none
}

test "a sender asks for its confirmation for an hour" {
  var pair = pair_with_offer()
  pair.ann.end_transfer(pair.start_copy(new_year).ticket, 10, new_year + 10s)
  expect last_message(pair.ann.tick(new_year + 1h)) is :ask(_, _)
  expect pair.ann.tick(new_year + 65m).is_empty()
}

test "a sender keeps the file if its peer never confirms, or if it crashes" {
  var pair = pair_with_offer()
  shipment = pair.start_copy(new_year)
  if each(true, false) {
    pair.ann.restart(new_year + 5s, new_year + 5s)
  } else {
    pair.ann.end_transfer(shipment.ticket, 10, new_year + 10s)
  }

  for hours in 1..48 { _ = pair.ann.tick(new_year + 1h * hours) }
  expect pair.ann.shelf.files.has(iso) and pair.ann.ledger.room() == 0
}

// Starting a copy

test "a repeated acceptance doesn't start a second copy" {
  var pair = pair_with_offer()
  answer = last_message(pair.bob.receive(ann, pair.offer, new_year))
  expect pair.ann.receive(bob, answer, new_year).size == 1
  expect pair.ann.receive(bob, answer, new_year).is_empty()
}

test "only the peer that has the open offer can start a copy, and only one" {
  var mirror = holder_of(1, 100)
  expect mirror.offers(new_year) == [iso]
  usage = idle_usage(100_000, new_year)
  expect mirror.receive(cat, :accept(iso, usage), new_year).is_empty()
  expect mirror.receive(bob, :accept(iso, Usage { ..usage, made: new_year - 1us }), new_year)
    .is_empty()
  expect mirror.relief_on(iso, usage) is not none
  expect mirror.relief_on(iso, usage) is none and mirror.ledger.room() == 90
}

test "a peer that has filled up since its report declines, and no copy is paid for" {
  var pair = pair_with_offer()
  pair.bob.publish(FileId(1), 99_990, new_year)
  answer = last_message(pair.bob.receive(ann, pair.offer, new_year))
  expect answer is :decline(_, _)
  expect pair.ann.receive(bob, answer, new_year).is_empty() and pair.ann.ledger.room() == 10
}

test "a peer whose allowance was cut since its report declines" {
  var pair = pair_with_offer()
  pair.bob.change_allowance(20)
  expect last_message(pair.bob.receive(ann, pair.offer, new_year)) is :decline(_, _)
}

test "an accepted copy starts only if a cut has left its sender enough" {
  (wanted, copies) = each((100, 1), (99, 0))
  var pair = pair_with_offer()
  answer = last_message(pair.bob.receive(ann, pair.offer, new_year))
  pair.bob.change_allowance(0)
  pair.ann.change_allowance(wanted)
  expect pair.ann.receive(bob, answer, new_year).size == copies and pair.ann.shelf.files.has(iso)
}

test "a file that has stopped being busy since it was offered stays" {
  var mirror = barely_wanted_release()
  eve = new_year + 24h - 1m
  expect last_message(mirror.tick(eve)) is :offer(_)

  (answered, copies) = each((eve, 1), (eve + 5m, 0))
  _ = mirror.tick(answered)
  expect mirror.receive(bob, :accept(iso, idle_usage(100_000, answered)), answered).size == copies
}

// Weighing the relief

test "a copy is weighed on the figures in the acceptance, and not those in the report" {
  var mirror = holder_of(1, 10)
  expect mirror.offers(new_year) == [iso]
  (forecast, reserve, relief) = each((0, 0, 1950), (99_980, 0, 0), (0, 99_980, 0))
  outlook = Outlook { ..idle_usage(100_000, new_year).outlook, forecast, reserve }
  expect (mirror.relief_on(iso, Usage { outlook, made: new_year }) else 0) == relief
}

test "one shortfall justifies one move" {
  var mirror = holder_of(2, 3000)
  [first] = mirror.offers(new_year) else panic("no offer")
  expect mirror.offers(new_year + 5m) == [first]  // This only repeats it.
  expect mirror.relief_on(first, idle_usage(100_000, new_year + 5m)) is not none
  expect mirror.offers(new_year + 10m).is_empty()
}

test "a second move is credited only with the shortfall that the first leaves" {
  var mirror = holder_of(2, 1000)
  [first] = mirror.offers(new_year) else panic("no offer")
  expect mirror.relief_on(first, idle_usage(100_000, new_year)) == 1960
  [second] = mirror.offers(new_year) else panic("no second offer")
  expect second != first and mirror.relief_on(second, idle_usage(100_000, new_year)) == 1960 - 990
}

test "a file that's asked for less than every 2 hours is passed along once its share is gone" {
  (allowance, relief) = each((10, 990), (19, 990), (20, 0))  // 10 bytes are her reserve.
  var mirror = holder_of(1, allowance)
  expect mirror.offers(new_year) == [iso]
  expect (mirror.relief_on(iso, idle_usage(1000, new_year)) else 0) == relief
}

test "a file that the reserve shuts out counts its downloads until the first release's day ends" {
  (size, is_shut_out) = each((4981, true), (4980, false))  // 10 more are the file's own reserve.
  var mirror = with_releases([(5000, new_year), (size, new_year - 12h), (1, new_year - 24h)])
  expect mirror.offers(new_year).has(iso) == is_shut_out
  expect (mirror.relief_on(iso, idle_usage(100_000, new_year)) else 0)
    == if is_shut_out { 40 } else { 0 }
}

test "a shut out file's relief stops at the reset, and at the whole downloads that the peer can afford" {
  settings = Settings { id: ann, peers: [bob], copy_speed: 1 }
  var mirror = Mirror.new(settings, Ledger.new(10_000, 2, 0, new_year))
  parcel = Parcel { ..parcel_of(iso), load: Load { size: 10, demand: steady_demand(240) } }
  mirror.take_whole(bob, parcel)
  noon = new_year + 12h
  mirror.publish(archive, 9990, noon)
  expect mirror.offers(noon) == [iso]
  downloads = parcel.load.expected_bytes(noon, noon + 10s, new_year + 24h)
  (room, relief) = each((100_000, Int(downloads)), (509, 490))
  expect downloads > 490 and mirror.relief_on(iso, idle_usage(room, noon)) == relief
}

test "a file stays if the reserve has stopped shutting it out since it was offered" {
  var mirror = with_releases([(9990, new_year), (5, new_year)])
  expect mirror.offers(new_year) == [iso]
  _ = mirror.receive(
    bob,
    :stored(archive, Title { origin: ann, generation: 1, holder: bob }),
    new_year,
  )
  expect mirror.relief_on(iso, idle_usage(100_000, new_year)) is none
}

test "a reserve with no release in its first day adds nothing to a relief" {
  var mirror = holder_of(3, 30)
  expect mirror.request(iso, new_year) == :reserved
  expect mirror.offer(iso, new_year).shut_out_until is none
}

// Broken copies

test "a copy that broke before its first byte is tried again" {
  var pair = pair_with_offer()
  pair.ann.end_transfer(pair.start_copy(new_year).ticket, 0, new_year)
  pair.offer = last_message(pair.ann.tick(new_year + 5m))
  expect pair.start_copy(new_year + 5m).parcel.file == iso
}

test "a copy that breaks halfway is offered again at once, and another copy goes on" {
  var mirror = holder_of(2, 100)
  var shipments = List<Shipment>()
  for _ in 0..2 {
    [file] = mirror.offers(new_year) else panic("no offer")
    answer = Message.accept(file, idle_usage(100_000, new_year))
    [:start_copy(shipment)] = mirror.receive(bob, answer, new_year) else panic("no copy")
    shipments.push(shipment)
  }

  mirror.end_transfer(shipments[0].ticket, 5, new_year + 5s)
  expect mirror.offers(new_year + 5m) == [shipments[0].parcel.file]
  expect mirror.offers(new_year + 10m) == [shipments[0].parcel.file]
}

test "a copy goes by the part in the acceptance, whatever its sender thought" {
  (kept, copies) = each((0, 0), (3, 0), (4, 1), (10, 1))
  var mirror = holder_of(1, 6)
  _ = mirror.receive(bob, report_of(with_part(5, new_year)), new_year)
  expect mirror.offers(new_year + 1s) == [iso]
  actions = mirror.receive(bob, :accept(iso, with_part(kept, new_year + 1s)), new_year + 1s)
  expect actions.size == copies and mirror.ledger.promised == copies * (10 - kept)
  expect mirror.offers(new_year + 5m).is_empty()
}

test "a sender that crashed in a copy asks its receiver once how far it got" {
  var mirror = holder_of(1, 13)
  expect mirror.offers(new_year) == [iso]
  expect mirror.relief_on(iso, idle_usage(100_000, new_year)) is not none
  mirror.restart(new_year + 4s, new_year + 1m)
  expect mirror.asks(new_year + 5m) == bob
  expect mirror.relief_on(iso, with_part(4, new_year + 5m)) is none
  expect mirror.asks(new_year + 10m) is none
}

// Several holders

test "an offer isn't repeated to a peer that has since reported another holder's copy" {
  var mirror = crowded_holder()
  expect mirror.asks(new_year) == cat
  _ = mirror.receive(cat, report_of(holding(bob, new_year + 1m)), new_year + 1m)
  expect mirror.offers(new_year + 5m) == [iso] and mirror.memory.handovers[iso].to == dan
}

test "a sender whose copy is surplus keeps the file, and offers it elsewhere at its next tick" {
  var sender = crowded_holder(), receiver = one_of_four(cat, 100_000, [ann, bob])
  sender.end_transfer(0, 0, new_year)  // This leaves her enough for two copies.
  answer = last_message(receiver.receive(ann, last_message(sender.tick(new_year)), new_year))
  [:start_copy(shipment)] = sender.receive(cat, answer, new_year) else panic("no copy started")

  done = new_year + 10s
  receiver.take_whole(bob, Parcel { ..shipment.parcel, origin: bob }, done)
  sender.end_transfer(shipment.ticket, 10, done)
  refusal = last_message(receiver.receive(ann, :delivery(shipment.parcel, 10), done))
  expect sender.receive(cat, refusal, done).is_empty()
  expect sender.asks(new_year + 5m) == dan
}
