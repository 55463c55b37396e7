// Which file a mirror offers, and to which peer.
import random
import ../helpers { new_year }

// Ann and Bob both hold this many large files, and Cat is expecting Bob's copy of each for a day.
// Ann is short, and Cat is the only peer that she can send anything to.
fn second_holder_and_peer(files: Int) -> (Mirror, Mirror) {
  placement = Placement { mirrors: Set.of([ann, bob]), appears: new_year }
  starts_on_several =
    Frozen.of(Map.of_pairs(List.filled_by(files, file => (FileId(file), placement))))
  settings = Settings { id: ann, peers: [bob, cat], copy_speed: 1, starts_on_several }
  var sender = Mirror.new(settings, Ledger.new(5_000_000, 21, 0, new_year))
  var receiver = Mirror.new(
    Settings { ..settings, id: cat, peers: [ann, bob] },
    Ledger.new(units.max_amount, 21, 0, new_year),
  )
  _ = sender.receive(bob, report_of(idle_usage(0, new_year)), new_year)
  :offer(offer) = offer_of_size(86_400) else panic("it's an offer")
  for file in 0..files {
    sender.adopt(FileId(file), 86_400, new_year, per_day: F64(100 - file))
    answer =
      receiver.receive(bob, :offer(Offer { ..offer, file: FileId(file), origin: bob }), new_year)
    expect answer is [:send(_, :accept(_, _))]
  }

  (sender, receiver)
}

// Takes a look, and lets Cat answer whatever she's offered. Returns the files that were offered.
fn Mirror.trade_with(edit self, edit receiver: Mirror, now: Moment) -> List<FileId> {
  var offered = List<FileId>()
  for action in @tick(now) {
    :send(to, :offer(offer)) = action else continue
    expect to == cat
    offered.push(offer.file)
    _ = @receive(cat, last_message(receiver.receive(ann, :offer(offer), now)), now)
  }

  offered
}

// Which file

test "a file that isn't busy isn't offered" {
  var mirror = barely_wanted_release()
  expect mirror.offers(new_year + 24h).is_empty()
}

test "a file that the mirror can't afford to copy isn't offered" {
  (allowance, offers) = each((10, 1), (9, 0))
  var mirror = holder_of(1, allowance)
  expect mirror.offers(new_year).size == offers
}

test "a file isn't offered if its copy would take until the reset" {
  (size, offers) = each((86_400, 1), (20 * 86_400, 0))  // Ann sends a byte a second.
  var mirror = new_mirror(ann, 2 * size, [bob])
  mirror.take_whole(bob, parcel_of(iso, size))
  _ = mirror.receive(bob, report_of(idle_usage(1000 * size, new_year)), new_year)
  expect mirror.offers(new_year).size == offers
}

test "the file that gains most after its copy is offered first" {
  // The two expect 1,960 and 3,920 bytes of downloads. Either would cover a shortfall of 100.
  (allowance, best) = each((100, archive), (5780, iso))
  var mirror = holder_of(0, allowance)
  for (file, size) in each([(iso, 10), (archive, 20)], [(archive, 20), (iso, 10)]) {
    mirror.take_whole(bob, parcel_of(file, size))
  }

  expect mirror.offers(new_year) == [best]
}

// Which peer

test "an offer goes by a peer's newest figures, in whichever order they arrive" {
  (earlier_room, later_room) = each((100_000, 0), (0, 100_000))
  earlier = report_of(idle_usage(earlier_room, new_year - 2h))
  usage = idle_usage(later_room, new_year - 1h)
  later = each(report_of(usage), Message.decline(iso, usage), Message.accept(iso, usage))

  var mirror = publisher(100, [bob])
  _ = mirror.crowd(50, new_year)
  for message in each([earlier, later], [later, earlier]) {
    _ = mirror.receive(bob, message, new_year)
  }

  expect (last_message(mirror.tick(new_year)) is :offer(_)) == (later_room > 0)
}

test "of two peers that can carry a file, the one with more to spare is offered it" {
  (room, best) = each((50_000, bob), (200_000, cat))
  var mirror = holder_of(1, 100)
  _ = mirror.receive(cat, report_of(idle_usage(room, new_year)), new_year)
  expect mirror.asks(new_year) == best
}

test "a peer with a part is offered the file before a richer one with none" {
  var mirror = holder_of(1, 100)
  _ = mirror.receive(cat, report_of(idle_usage(200_000, new_year)), new_year)
  _ = mirror.receive(bob, report_of(with_part(8, new_year)), new_year)
  expect mirror.asks(new_year) == bob
}

test "a peer that can spare just one download beside a copy is offered the rest of that copy" {
  (room, offers) = each((20, 1), (19, 0))
  var mirror = holder_of(1, 4)
  usage = Usage { ..with_part(6, new_year), outlook: idle_usage(room, new_year).outlook }
  _ = mirror.receive(bob, report_of(usage), new_year)
  expect mirror.offers(new_year).size == offers
}

// Whose turn it is

test "a peer that declines gets no offer for 30 minutes" {
  var mirror = holder_of(1, 100)
  expect mirror.offers(new_year) == [iso]
  _ = mirror.receive(bob, :decline(iso, idle_usage(100_000, new_year)), new_year)
  expect mirror.offers(new_year + 30m - 1s).is_empty() and mirror.offers(new_year + 30m) == [iso]
}

test "a richer peer that timed out comes first again once it makes a new report" {
  (made, best) = each((new_year + 15m - 1s, bob), (new_year + 15m, cat))
  var mirror = holder_of(1, 100)
  _ = mirror.receive(cat, report_of(idle_usage(200_000, new_year)), new_year)
  for minutes in [0, 15, 30] { _ = mirror.tick(new_year + 1m * minutes) }  // Both time out.
  _ = mirror.receive(bob, report_of(idle_usage(100_000, new_year + 1h)), new_year + 1h)
  _ = mirror.receive(cat, report_of(idle_usage(200_000, made)), new_year + 1h)
  expect mirror.asks(new_year + 1h) == best
}

test "a peer with no report on its month is asked after one with room, and before a silent one" {
  var mirror = publisher(100, [dan, cat, bob])
  _ = mirror.crowd(50, new_year)
  _ = mirror.receive(bob, report_of(idle_usage(100, new_year)), new_year)
  _ = mirror.receive(dan, report_of(idle_usage(0, new_year)), new_year)
  ended = Outlook { ..idle_usage(0, new_year).outlook, resets: new_year }
  if each(true, false) {
    _ = mirror.receive(cat, report_of(Usage { outlook: ended, made: new_year - 1h }), new_year)
  }

  expect mirror.asks(new_year) == bob and mirror.asks(new_year + 15m) == cat

  // Cat's answer is about a month that has just ended, so her rest ends with Bob's.
  refusal = Message.decline(iso, Usage { outlook: ended, made: new_year + 15m })
  _ = mirror.receive(cat, refusal, new_year + 15m)
  expect mirror.asks(new_year + 45m - 1s) is none and mirror.asks(new_year + 45m) == cat

  // Once she's silent too, they take turns.
  expect mirror.asks(new_year + 60m) == bob and mirror.asks(new_year + 75m) is none
  expect mirror.asks(new_year + 3h) == cat
}

test "of two peers that fell silent together, one with no report counts as having more to spare" {
  var mirror = publisher(100, [bob, cat])
  _ = mirror.crowd(50, new_year)
  _ = mirror.receive(bob, report_of(idle_usage(units.max_amount, new_year - 1h)), new_year)
  for peer in [bob, cat] { mirror.memory.timed_out[peer] = new_year - 30m }
  expect mirror.asks(new_year) == cat
}

test "a peer that is asked without a report isn't asked again once it has shown no room" {
  var mirror = publisher(100, [bob, cat])
  _ = mirror.crowd(50, new_year)
  for peer in [bob, cat] {
    expect mirror.asks(new_year) == peer
    _ = mirror.receive(peer, :decline(iso, idle_usage(0, new_year)), new_year)
  }

  expect mirror.asks(new_year + 1h) is none
}

// Peers with another holder's copy

test "a first mirror gets no offer until it has said, since the release, that its copy has gone" {
  var mirror = crowded_holder()
  (usage, asked) = each(
    (holding(none, new_year - 1us), cat),
    (holding(bob, new_year), cat),
    (holding(none, new_year), bob),
    (holding(ann, new_year), bob),  // That's her own copy, and an offer would settle who keeps it.
  )
  _ = mirror.receive(bob, each(report_of(usage), Message.decline(iso, usage)), new_year)
  expect mirror.asks(new_year) == asked
}

test "a peer's newest word says whether it has another holder's copy, until a crash" {
  var mirror = crowded_holder()
  earlier = report_of(holding(none, new_year))
  later = report_of(holding(bob, new_year + 1s))
  for message in each([earlier, later], [later, earlier]) {
    _ = mirror.receive(cat, message, new_year + 1m)
  }

  has_crashed = each(false, true)
  if has_crashed { mirror.restart(new_year + 1m, new_year + 1m) }
  expect mirror.asks(new_year + 1m) == if has_crashed { cat } else { dan }
}

test "a new holder goes by the scenario, and by what it heard before the file came" {
  var mirror = one_of_four(cat, 100, [ann, bob])
  var holder = one_of_four(dan, 100_000, [ann, bob])
  holder.take_whole(ann, parcel_of(iso))
  _ = mirror.receive(dan, last_message(holder.tick(new_year)), new_year)
  mirror.take_whole(bob, Parcel { ..parcel_of(iso), origin: bob })
  expect mirror.asks(new_year) == bob
}

// Retries

// Files of Ann's own turn up now and then. Their moves would gain far less than the others'.
test "however many files a peer expects from another holder, it's offered the rest" (seed: u32) {
  var rng = random.new(seed)
  contested = rng.between(1, 20)
  var (sender, receiver) = second_holder_and_peer(contested)
  var last_offered = Map<FileId, Moment>()
  for look in 0..100 {
    now = new_year + 5m * look
    if rng.chance(0.05) {
      sender.adopt(FileId(contested + look), 10, now, per_day: 10.0)
    }

    untried = sender.shelf.files.keys().filter(file => not last_offered.has(file))
    rested = last_offered.filter((file, at) => Int(file) < contested and now >= at + 30m).keys()
    wanted = if untried.is_empty() { rested } else { untried }
    offered = sender.trade_with(edit receiver, now)
    expect offered.size == min(wanted.size, 1) and offered.all(file => wanted.has(file))
    for file in offered { last_offered[file] = now }
  }
}

test "a file whose other copy breaks doesn't wait for the others that are declined" (seed: u32) {
  var rng = random.new(seed)
  contested = rng.between(1, 20)
  var (sender, receiver) = second_holder_and_peer(contested)
  breaks = rng.below(60)
  for look in 0..breaks { _ = sender.trade_with(edit receiver, new_year + 5m * look) }

  file = FileId(rng.below(contested))
  parcel = Parcel { ..parcel_of(file), load: sender.shelf.files[file].load, origin: bob }
  _ = receiver.receive(bob, :delivery(parcel, 0), new_year + 5m * breaks)

  // That's its own rest, a look for each of the others, and half an hour for those that gain more.
  for look in breaks..breaks + 6 + contested + 6 {
    _ = sender.trade_with(edit receiver, new_year + 5m * look)
  }

  expect sender.memory.handovers.get(file)?.stage is some(:copying(_))
}

test "a retry comes behind an offer to any other peer, even one that was silent" {
  var mirror = crowded_holder()
  expect mirror.asks(new_year) == cat
  _ = mirror.receive(cat, :expecting(iso, holding(none, new_year)), new_year)
  expect mirror.asks(new_year + 5m) == dan and mirror.asks(new_year + 20m) is none

  // Dan's rest ends at 00:50, and Cat's has ended by then.
  (look, asked) = each((45m, cat), (50m, dan))
  expect mirror.asks(new_year + look) == asked
}

test "a peer that declines a retry for another reason rests as a whole, and it's no retry then" {
  var (sender, receiver) = second_holder_and_peer(1)
  expect sender.trade_with(edit receiver, new_year) == [iso]
  later = new_year + 30m
  expect sender.offers(later) == [iso]
  _ = sender.receive(cat, :decline(iso, idle_usage(units.max_amount, later)), later)
  sender.adopt(archive, 10, later, per_day: 10.0)
  expect sender.offers(later + 25m).is_empty() and sender.offers(later + 30m) == [iso]
}

// Were it still a retry, Dan would be asked first.
test "an offer that a peer has accepted is no retry when its copy has to be sent again" {
  var mirror = crowded_holder()
  expect mirror.asks(new_year) == cat
  _ = mirror.receive(cat, :expecting(iso, holding(none, new_year)), new_year)
  expect mirror.asks(new_year + 5m) == dan
  _ = mirror.receive(dan, :decline(iso, idle_usage(0, new_year + 5m)), new_year + 5m)

  later = new_year + 30m
  expect mirror.asks(later) == cat
  [:start_copy(shipment)] =
    mirror.receive(cat, :accept(iso, holding(none, later)), later) else panic("no copy started")
  mirror.end_transfer(shipment.ticket, 0, later)
  _ = mirror.receive(dan, report_of(idle_usage(50_000, later)), later)
  expect mirror.asks(later + 5m) == cat
}

// Were it still a retry, it would have to rest for Cat, and then come behind Dan.
test "a file that has left and come back is no retry" {
  var mirror = crowded_holder()
  expect mirror.asks(new_year) == cat
  _ = mirror.receive(cat, :expecting(iso, holding(none, new_year)), new_year)

  title = Title { origin: ann, generation: 1, holder: dan }
  expect mirror.receive(dan, :stored(iso, title), new_year) is [:let_go(_, _)]
  mirror.take_whole(dan, Parcel { ..parcel_of(iso), generation: 2 })
  expect mirror.asks(new_year + each(5m, 30m)) == cat
}
