import time
import ./billing { Month }
import ./helpers { at }
import ./history { Spell }
import ./report
import ./scenario { AllowanceChange, Crash, Donor, File, Network, Quantity, Release, Span }
import ./shelf { Title }

// Moves the clock on to the next event, if there's one before `end`, and returns it unhandled.
fn next_event(edit world: World, end: Moment) -> Event? {
  (when, event) = try world.agenda.next_before(end)
  world.now = when
  event
}

// Handles the next event, if there's one before `end`, and returns it.
fn step(edit world: World, end: Moment) -> Event? {
  event = try next_event(edit world, end)
  world.handle(event)
  event
}

fn run_until(edit world: World, end: Moment) {
  while step(edit world, end) is not none {}
}

fn run_until_copies_start(edit world: World, copies: Int) {
  while world.copies.size() < copies {
    _ = step(edit world, world.scenario.ends()) else panic("too few copies started")
  }
}

fn changes_of(scenario: Scenario, index: Int) -> List<AllowanceChange> {
  scenario.allowance_changes.filter(change => change.mirror == scenario.mirrors[index].name)
}

fn largest_allowance(scenario: Scenario, index: Int) -> Int {
  later = changes_of(scenario, index).map(change => change.allowance.bytes)
  max(scenario.mirrors[index].allowance.bytes, later.max() else 0)
}

// The rules of NOTES.md that can be seen in a run's history.
fn expect_rules(scenario: Scenario, history: History) {
  for index, meter in history.meters {
    for bill in meter.bills() {
      shown = report.closing_allowance(scenario.mirrors[index], changes_of(scenario, index), bill)
      expect bill.total() <= shown <= largest_allowance(scenario, index)
    }
  }

  // A copy costs less than its file only by what earlier ones to that mirror have brought.
  var brought = Map<(FileId, MirrorId), Int>()
  for move in history.moves {
    size = scenario.files[Int(move.file)].size.bytes
    edit part = brought.get_or_insert((move.file, move.to), 0)
    expect move.deal.relief > move.deal.cost and size - part <= move.deal.cost <= size
    if move.outcome is :broken(sent, _) { part += sent }
  }

  for index, tally in history.tallies {
    expect tally.holders.size >= scenario.files[index].mirrors.size
    expect tally.requested == tally.served + tally.under_way + tally.cut_off + tally.turned_away
  }

  for index, _ in history.tallies { expect_moves_lead_to_holders(scenario, history, index) }

  for spell in history.spells {
    expect spell.refusals.size >= scenario.files[Int(spell.file)].mirrors.size
  }

  expect history.spells.sum(spell => spell.downloads) == history.turned_away()
}

// Once no surplus copy is left, the rows listed as moved take each first mirror's copy, one step at
// a time, to a holder of its own.
fn expect_moves_lead_to_holders(scenario: Scenario, history: History, file: Int) {
  holders = history.tallies[file].holders
  var places = scenario.first_mirrors(scenario.files[file])
  if holders.size > places.size { return }
  for edit place in places {
    first = place
    for move in history.moves {
      if Int(move.file) != file or move.origin != first or move.outcome is not :moved(_) {
        continue
      }

      expect move.from == place
      place = move.to
    }
  }

  expect places.sorted_by(id => Int(id)) == holders
}

fn reasons(spells: [Spell]) -> List<Reason> {
  spells.flat_map(spell => spell.refusals.map(refusal => refusal.reason))
}

// A release whose downloads all come at the moment that it lands.
fn all_at_once(when: Moment, downloads: Int) -> Release {
  Release { at: when, downloads, half_life: Span { length: 0s } }
}

fn outage(name: Str, when: Moment, down_for: Duration) -> Crash {
  Crash { mirror: name, at: when, down_for: Span { length: down_for } }
}

// When the small mirror starts its copy, with seed 1 and no crash. The copy takes 50 seconds.
fn first_copy_begins() -> Moment { run(small_and_large(), 1, true).moves[0].began }

// A release of 1 GB on a small mirror, with a large one beside it. 100 people come for it.
fn small_and_large(take crashes: List<Crash> = []) -> Scenario {
  release = Release { at: at("2027-01-01T12:00"), downloads: 100, half_life: Span { length: 6h } }
  Scenario {
    start: time.date(release.at),
    days: 5,
    mirrors: [
      Donor { name: "small", allowance: Quantity { bytes: 30_000_000_000 }, reset_day: 1 },
      Donor { name: "large", allowance: Quantity { bytes: 5_000_000_000_000 }, reset_day: 20 },
    ],
    files: [
      File { name: "iso", size: Quantity { bytes: 1_000_000_000 }, mirrors: ["small"], release },
    ],
    crashes,
  }
}

test "a release that would exhaust its mirror is handed over in time" {
  alone = run(small_and_large(), 1, false)
  expect alone.tallies[0].served == 30 and alone.turned_away() == 70 and alone.moves.is_empty()

  traded = run(small_and_large(), 1, true)
  expect traded.tallies[0] == Tally { requested: 100, served: 100, holders: [MirrorId(1)] }
  expect traded.moves.size == 1 and traded.moves[0].outcome is :moved(_)
  bills = traded.meters.flat_map(meter => meter.bills())
  expect bills.sum(bill => bill.downloads) == 100_000_000_000
  expect bills.map(bill => bill.copies) == [1_000_000_000, 0]
}

test "a crash in the middle of a copy breaks it, and the file moves later" {
  (victim, fault) = each(("small", Fault.sender_down), ("large", Fault.receiver_down))
  crashed = small_and_large([outage(victim, first_copy_begins() + 10s, 1h)])
  history = run(crashed, 1, true)
  expect history.moves.size == 2 and history.moves[0].outcome == :broken(200_000_000, fault)
  expect history.moves[1].outcome is :moved(_)
  expect history.meters[0].bills()[0].copies == 1_000_000_000
  expect_rules(crashed, history)
}

// Three people ask for the release at once, this long before the run ends. Each takes 200 seconds.
fn three_at_once(time_left: Duration) -> Scenario {
  var plan = small_and_large()
  plan.files[0].release = all_at_once(plan.ends() - time_left, 3)

  plan
}

test "downloads that a crash cuts off are billed for what left" {
  var plan = three_at_once(1h)
  plan.crashes.push(outage("small", plan.ends() - 59m, 1m))
  history = run(plan, 1, false)
  expect history.tallies[0] == Tally { requested: 3, cut_off: 3, holders: [MirrorId(0)] }
  expect history.meters[0].bills()[0].downloads == 3 * 60 * 5_000_000
}

test "downloads that are still going at the end are billed for what left" {
  history = run(three_at_once(1m), 1, false)
  expect history.tallies[0] == Tally { requested: 3, under_way: 3, holders: [MirrorId(0)] }
  expect history.meters[0].bills()[0].downloads == 3 * 60 * 5_000_000
}

test "a copy that is still going at the end is billed for what left" {
  var plan = small_and_large()
  plan.network.copy_speed = Quantity { bytes: 1000 }
  plan.files[0].per_day = 20.0
  history = run(plan, 1, true)
  [move] = history.moves else panic("there should be one copy")
  expect move.outcome == :copying
  expect history.meters[0].bills()[0].copies == (plan.ends() - move.began).seconds() * 1000
}

test "a mirror that runs out while its peer is down still has enough to send the file" {
  history = run(small_and_large([outage("large", at("2027-01-01T11:00"), 10h)]), 1, true)
  expect reasons(history.spells) == [Reason.reserved]
  expect history.meters[0].bills()[0].total() == 30_000_000_000
  expect history.tallies[0].holders == [MirrorId(1)]
}

test "three richer peers that are down don't keep a file from one that is up" {
  var plan = small_and_large()
  for name in ["a", "b", "c"] {
    plan.mirrors.push(Donor {
      name,
      allowance: Quantity { bytes: units.max_amount },
      reset_day: 20,
    })

    plan.crashes.push(outage(name, at("2027-01-01T06:00"), 999h))
  }

  history = run(plan, 1, true)
  expect history.tallies[0] == Tally { requested: 100, served: 100, holders: [MirrorId(1)] }
}

// Some peers stay down for good. The one that can take the file may be down too, for a while.
test "each peer that is down delays a move by at most one wait for an answer" (seed: u32) {
  var rng = random.new(seed), plan = small_and_large()
  plan.network.report_delay = Span { length: 1h * rng.below(9) }

  // The crowd comes at once, so that the forecast never dips to where no move is wanted.
  plan.files[0].release = all_at_once(at("2027-01-01T12:00"), 100)
  due = run(plan, seed, true).moves[0].began

  went_down = at("2027-01-01T02:00")
  down = rng.between(1, 9)
  for index in 0..down {
    allowance = Quantity { bytes: 1_000_000_000_000 * rng.between(3, 20) }
    plan.mirrors.push(Donor { name: "down {index}", allowance, reset_day: 20 })
    plan.crashes.push(outage("down {index}", went_down, 999h))
  }

  var latest = due + 15m * down
  if rng.chance(0.5) {
    back = due + 1m * rng.below(300)
    plan.crashes.push(outage("large", went_down, back - went_down))
    latest = back + 30m + 15m * down  // It may have just been given up, and so have to rest.
  }

  moves = run(plan, seed, true).moves
  expect moves.first() is some(move) and move.to == MirrorId(1) and move.began < latest + 1m
}

test "when confirmations are lost and two peers get a file, one copy is shown as surplus" {
  var plan = small_and_large()
  plan.mirrors.push(Donor { ..plan.mirrors[1], name: "other" })
  plan.network.loss_percent = 80
  var doubled = 0
  for seed in 0..200 {
    history = run(plan, seed, true)
    if history.tallies[0].holders.size > 1 { continue }
    expect history.moves.count(move => move.outcome is :moved(_)) <= 1
    if history.moves.any(move => move.outcome is :surplus) { doubled += 1 }
  }

  expect doubled > 0
}

test "overlapping crashes keep a mirror down until the last is over" {
  long = outage("small", at("2027-01-01T10:00"), 999h)
  short = outage("small", at("2027-01-01T11:00"), 1m)
  history = run(small_and_large([long, short]), 1, true)
  expect history.turned_away() == 100 and reasons(history.spells) == [Reason.down]
}

test "in the example, trading turns far fewer of the same requests away" {
  example = scenario.parse(scenario.example)
  seed = each(1..=5)
  traded = run(example, seed, true)
  alone = run(example, seed, false)
  expect_rules(example, traded)
  expect_rules(example, alone)
  expect traded.tallies.map(tally => tally.requested) == alone.tallies.map(tally => tally.requested)
  expect traded.turned_away() * 10 < alone.turned_away()
}

// Scenarios whose sizes, speeds and delays range from nothing to the largest allowed. Slow links
// make transfers that last for weeks, and so cross resets and crashes.
fn odd_scenario(seed: Int) -> Scenario {
  var rng = random.new(seed)
  unit = pick(edit rng, [1, 1000, 1_000_000_000_000])
  var plan = Scenario {
    start: time.date(at("2028-01-25T00:00")),
    days: rng.between(1, 40),
    network: Network {
      latency: Span { length: pick(edit rng, [0s, 2s, 2s, 20m]) },
      report_delay: Span { length: pick(edit rng, [0s, 3h, 72h]) },
      loss_percent: pick(edit rng, [0, 10, 60]),
      download_speed: Quantity { bytes: pick(edit rng, [1, max(unit / 100_000, 1), unit]) },
      copy_speed: Quantity { bytes: pick(edit rng, [1, max(unit / 1000, 1), unit]) },
    },
    mirrors: [],
    files: [],
  }

  for index in 0..rng.between(1, 4) {
    allowance = unit * pick(edit rng, [0, 10, 100, 1000, 1000])
    plan.mirrors.push(Donor {
      name: "mirror {index}",
      allowance: Quantity { bytes: allowance },
      reset_day: rng.between(1, 31),
      used: Quantity { bytes: pick(edit rng, [0, 0, allowance / 2, allowance]) },
    })
  }

  for index in 0..rng.between(0, 5) {
    release = Release {
      at: plan.begins() + 1h * rng.below(24 * plan.days),
      downloads: rng.below(300),
      half_life: Span { length: pick(edit rng, [0s, 1h, 24h]) },
    }

    plan.files.push(File {
      name: "file {index}",
      size: Quantity { bytes: unit * pick(edit rng, [1, 1, 3, 10, 1000]) },
      mirrors: [plan.mirrors[rng.below(plan.mirrors.size)].name],
      per_day: pick(edit rng, [0.0, 1.0, 10.0]),
      release: if rng.chance(0.5) { release } else { none },
    })
  }

  plan.add_crashes(pick(edit rng, [0, 3, 60]), seed)
  plan
}

fn pick<T: Copy>(edit rng: random.Rng, choices: [T]) -> T { choices[rng.below(choices.size)] }

test "the rules hold in odd scenarios, and the report has a row for everything" (seed: u32) {
  plan = odd_scenario(seed)
  history = run(plan, seed, true)
  expect_rules(plan, history)

  // A file is named in its own row, and for its release, each copy and each spell of refusals.
  releases = plan.files.count(file => file.release is not none)
  rows = report.write(plan, history, none)
    .lines()
    .count(line => { plan.files.any(file => line.contains(file.name)) })
  expect rows == plan.files.size + releases + history.moves.size + history.spells.size
}

// A mirror's present month, and its bill for that once its open transfers have finished.
fn month_and_owed(world: World, id: MirrorId) -> (Month, Int) {
  var meter = copy world.history.meters[Int(id)], unsent = 0
  for (from, _), transfer in world.transfers {
    if from != id { continue }
    unsent += transfer.flow.size - transfer.flow.sent_by(world.now)
    meter.record(transfer.flow, world.now)
  }

  bill = meter.bills().first_where(bill => world.now < bill.month.ends) else panic("no bill")
  (bill.month, bill.total() + unsent)
}

// Sets a mirror's own ledger beside what its host sees, in the middle of a run.
fn expect_books_agree(world: World, id: MirrorId) {
  account = world.servers[Int(id)].mirror.ledger
  var open = Map<Ticket, Int>()
  for (from, ticket), transfer in world.transfers {
    if from != id { continue }
    open[ticket] = transfer.flow.size
    if transfer.cargo is :parcel(_, to, _) { expect world.is_up(to) }
  }

  if not world.is_up(id) {
    expect open.is_empty()
    return
  }

  // No transfer lacks a promise, and no promise outlives its transfer.
  expect open.size == account.promises.size
  expect open.all((ticket, size) => account.promises.get(ticket) == size)

  (month, owed) = month_and_owed(world, id)
  expect owed <= largest_allowance(world.scenario, Int(id))
  if world.now >= account.resets { return }  // It starts the new month at its next step.
  expect account.resets == month.ends and owed <= account.spent + account.promised

  // Only a crash or a reset makes the ledger count bytes that the host doesn't.
  if world.scenario.crashes.is_empty() and month.begins <= world.scenario.begins() {
    expect owed == account.spent + account.promised
  }
}

fn holder_count(world: World, file: Int) -> Int {
  world.servers.count(server => server.mirror.shelf.files.has(FileId(file)))
}

// A release lands first of all that happens at its moment.
fn expect_enough_holders(world: World) {
  for index, file in world.scenario.files {
    if file.release is some(release) and world.now <= release.at { continue }
    expect holder_count(world, index) >= file.mirrors.size
  }
}

fn audited_run(plan: Scenario, seed: Int) -> History {
  var world = World.new(plan, seed, true), next_audit = plan.begins()
  while step(edit world, plan.ends()) is some(event) {
    expect_enough_holders(world)
    is_due = world.now >= next_audit or event is :crash(_, _) | :restart(_)
    if not is_due { continue }
    for index, _ in plan.mirrors { expect_books_agree(world, MirrorId(index)) }
    next_audit = world.now + 3h
  }

  world.finish()
}

test "all through an odd scenario, each ledger agrees with its meter" (seed: u32) {
  plan = odd_scenario(seed)
  expect_rules(plan, audited_run(plan, seed))
}

test "a lossy link breaks copies, which cost the ledger and the meter just what they sent" {
  var plan = small_and_large(), broken = 0
  plan.network.loss_percent = 50
  for seed in 0..20 {
    history = audited_run(plan, seed)
    var copied = 0
    for move in history.moves {
      if move.outcome is :broken(sent, fault) {
        expect fault == :link_lost and sent < move.deal.cost
        broken += 1
        copied += sent
      } else {
        copied += move.deal.cost
      }
    }

    expect history.meters[0].bills()[0].copies == copied
  }

  expect broken >= 5
}

test "a copy fails if its receiver is down at the first byte or at the last" {
  (offset, sent) = each((-1us, 0), (50s, 1_000_000_000))
  crash = outage("large", first_copy_begins() + offset, 1h)
  history = audited_run(small_and_large([crash]), 1)
  expect history.moves[0].outcome == :broken(sent, :receiver_down)
}

test "a file isn't copied to a peer that can pay for just one download of it" {
  (allowance, moves) = each((2_100_000_000, 0), (2_999_999_999, 0), (3_000_000_000, 1))
  var plan = small_and_large()
  plan.mirrors[1].allowance = Quantity { bytes: allowance }  // 1 GB would be its reserve.
  expect run(plan, 1, true).moves.size == moves
}

test "a file moves before the first report has arrived, if the peer's own figures allow" {
  var plan = small_and_large()
  plan.network.report_delay = Span { length: 20h }
  expect 12h <= run(plan, 1, true).moves[0].began - plan.begins() < 13h
  plan.mirrors[1].used = plan.mirrors[1].allowance
  expect run(plan, 1, true).moves.is_empty()
}

test "no file moves over a link so slow that its copy would outlast the month" {
  var plan = small_and_large()
  plan.network.copy_speed = Quantity { bytes: 100 }
  expect run(plan, 1, true).moves.is_empty()
}

test "a release is reserved for from its first request" {
  var plan = three_at_once(1s)
  plan.mirrors[0].allowance = Quantity { bytes: 1_500_000_000 }
  spells = run(plan, 1, true).spells
  expect reasons(spells) == [Reason.reserved] and spells[0].downloads == 3
}

test "a downloader that one mirror can't serve goes on to another that has the file" {
  (allowance, is_down) = each((0, false), (1_000_000_000, false), (30_000_000_000, true))
  var plan = small_and_large()
  plan.mirrors[0].allowance = Quantity { bytes: allowance }
  var world = World.new(plan, 1, true)
  for edit server in world.servers { server.mirror.publish(FileId(0), 1_000_000_000, world.now) }
  if is_down { world.crash(MirrorId(0), 1h) }
  world.request(FileId(0))
  expect world.history.spells.is_empty() and world.transfers.keys() == [(MirrorId(1), 0)]
}

// The small and the large mirror, and more like the large one. The release starts on `first`.
fn fleet_of(mirrors: Int, first: [Int]) -> Scenario {
  var plan = small_and_large()
  for index in 2..mirrors {
    plan.mirrors.push(Donor { ..plan.mirrors[1], name: "large {index}" })
  }

  plan.files[0].mirrors = first.map(index => plan.mirrors[index].name)
  plan
}

test "requests rotate among as many holders as the file started on, and wrap round" {
  (down, servers) = each(
    ([2], [0, 1, 3, 0, 1, 3]),
    ([0], [1, 1, 3, 1, 1, 3]),
    ([3], [0, 1, 4, 0, 1, 4]),
    ([1, 3, 4], [0, 0, 0, 0, 0, 0]),
  )
  plan = fleet_of(5, [4, 0, 3])
  var world = World.new(plan, 1, true)
  world.handle(:release(FileId(0)))
  world.servers[1].mirror.publish(FileId(0), 1_000_000_000, world.now)  // This one is surplus.
  for id in down { world.crash(MirrorId(id), 1h) }
  for _ in servers { world.request(FileId(0)) }
  expect world.transfers.keys().map(key => Int(key.0)) == servers
}

test "a copy still arrives if its sender gives way to another mirror meanwhile" {
  plan = small_and_large()
  var world = World.new(plan, 1, true)
  run_until_copies_start(edit world, 1)
  world.deliver(
    MirrorId(1),
    MirrorId(0),
    :stored(FileId(0), Title { origin: MirrorId(0), generation: 1, holder: MirrorId(1) }),
  )
  done = world.now + 50s
  run_until(edit world, done + 1us)

  history = world.finish()
  expect history.moves[0].outcome == :moved(done) and history.tallies[0].holders == [MirrorId(1)]
}

test "each file gets its own requests, at its own pace" {
  var plan = small_and_large()
  plan.files = ["a", "b"].map(name => File {
    name,
    size: Quantity { bytes: 1 },
    mirrors: ["large"],
    per_day: 200.0,
  })

  requested = run(plan, 1, true).tallies.map(tally => tally.requested)
  expect requested.all(count => 900 < count < 1100) and requested[0] != requested[1]
}

test "two outages with downloads between them are two spells" {
  first = outage("small", at("2027-01-01T12:00"), 1h)
  second = outage("small", at("2027-01-01T14:00"), 1h)
  spells = run(small_and_large([first, second]), 1, false).spells
  expect reasons(spells) == [Reason.down, :down, :exhausted]
}

// 60 downloads of 1,000 seconds begin 5 minutes before a reset, and the first crash cuts them off.
// The mirror's first tick of the new month is at 00:02:30, so it may crash before or after that.
test "a month pays for a crash's transfers only if they were still open when it began" (seed: u32) {
  var rng = random.new(seed), plan = small_and_large()
  reset = at("2027-01-02T00:00")
  plan.network.download_speed = Quantity { bytes: 1_000_000 }
  plan.mirrors[1].allowance = Quantity { bytes: 100_000_000_000 }
  plan.mirrors[1].reset_day = 2
  plan.files = [(reset - 5m, 60), (reset + 72h, 150)].map(((when, downloads)) => File {
    name: "{downloads}",
    size: Quantity { bytes: 1_000_000_000 },
    mirrors: ["large"],
    release: all_at_once(when, downloads),
  })

  went_down = reset + each(-1us, 0s, 1us, -1s * rng.between(1, 299), 1s * rng.between(1, 699))
  var when = went_down
  for _ in 0..rng.between(1, 3) {
    down_for = pick(edit rng, [0s, 1m, 10m, 24h])
    plan.crashes.push(outage("large", when, down_for))
    when += 1m * rng.below(10)
  }

  history = run(plan, seed, false)
  expect history.tallies[0].cut_off == 60
  expect history.tallies[1].served == if went_down < reset { 100 } else { 40 }
  expect_rules(plan, history)
}

// The sender may have heard nothing yet, have forgotten what it heard in a crash, or have heard
// only of a month that the peer had used up.
test "however late reports are, a peer with room gets a file at the next tick" (seed: u32) {
  var rng = random.new(seed), plan = small_and_large()
  plan.network.report_delay = Span { length: 1h * pick(edit rng, [0, 1, 12, 30, 999]) }
  plan.mirrors[1].reset_day = 2
  plan.mirrors[1].used = plan.mirrors[1].allowance
  rush = at("2027-01-02T00:00") + 1m * rng.below(pick(edit rng, [10, 2000]))
  plan.files[0].release = all_at_once(rush, 100)
  if rng.chance(0.5) { plan.crashes.push(outage("small", rush - 2m, 1m)) }

  expect run(plan, seed, true).moves.first() is some(move) and move.began <= rush + 5m + 4s
}

// The index's month of downloads would easily fit, so only the reserve can make it move.
test "quiet releases move a busy file if they would shut it out, and only then" (seed: u32) {
  var rng = random.new(seed), plan = small_and_large()
  plan.days = 3
  plan.files[0].size = Quantity { bytes: 1000 }
  plan.files[0].release = all_at_once(at("2027-01-01T01:00"), 100)
  plan.files[0].per_day = 100.0

  // They land during the index's own first day or after it, and each of them fits by itself.
  lands = at("2027-01-01T02:00") + 1m * rng.below(30 * 60)
  var released = 0
  for index in 0..rng.between(1, 8) {
    size = Quantity { bytes: 1_000_000_000 * rng.between(1, 12) }
    release = all_at_once(lands, 0)
    plan.files.push(File { name: "quiet {index}", size, mirrors: ["small"], release })
    released += size.bytes
  }

  history = run(plan, seed, true)
  expect history.moves.size == if released >= plan.mirrors[0].allowance.bytes { 1 } else { 0 }
  expect history.moves.all(move => move.file == FileId(0))

  // The end of the index's own first day may leave too few downloads to pay for a copy.
  day_ends = at("2027-01-02T01:00")
  due = if day_ends - 2h < lands < day_ends { day_ends } else { lands }
  expect history.spells.all(spell => spell.last < due + 6m)
}

// A crowd leaves the sender just its reserve.
test "however often a copy breaks, the reserve moves the file, and no byte is sent twice" (
  seed: u32,
) {
  var rng = random.new(seed), plan = small_and_large()
  rush = all_at_once(at("2027-01-01T12:01"), 100)
  plan.days = 3
  plan.files[0].release = rush
  plan.network.loss_percent = pick(edit rng, [0, 10, 30])
  plan.network.report_delay = Span { length: pick(edit rng, [0s, 1h, 999h]) }
  plan.network.latency = Span { length: 0s }

  // Copies start on the sender's ticks, and a whole one takes 50 seconds.
  for tick in 1..=rng.between(1, 6) {
    down_for = pick(edit rng, [0s, 1m, 2h])
    offset = pick(edit rng, [0s, 1s, 10s, 1s * rng.below(50), 50s])
    plan.crashes.push(outage("large", rush.at - 1m + 5m * tick + offset, down_for))
  }

  history = audited_run(plan, seed)
  expect history.tallies[0].holders == [MirrorId(1)]
  expect history.meters[0].bills()[0].copies == 1_000_000_000
  var rest = 1_000_000_000
  for move in history.moves {
    expect move.deal.cost == rest
    if move.outcome is :broken(sent, _) { rest -= sent }
  }
}

test "a receiver that crashed after the last byte is sent nothing more, and then confirms" {
  crash = outage("large", first_copy_begins() + 50s, 1m)
  history = audited_run(small_and_large([crash]), 1)
  expect history.moves.map(move => move.deal.cost) == [1_000_000_000, 0]
  expect history.moves[1].outcome is :moved(_) and history.tallies[0].holders == [MirrorId(1)]
}

test "the rest of a copy is surplus if its receiver has deleted the start meanwhile" {
  plan = small_and_large([outage("large", first_copy_begins() + 10s, 1m)])
  var world = World.new(plan, 1, true)
  run_until_copies_start(edit world, 2)

  (from, ticket) = world.transfers.keys()
      .first_where(key => world.transfers[key].cargo is :parcel(_, _, _))
    else panic("no copy is open")
  transfer = world.transfers[(from, ticket)]
  :parcel(parcel, _, _) = transfer.cargo else panic("it's a copy")
  edit receiver = world.servers[1].mirror
  _ = receiver.receive(MirrorId(2), :delivery(parcel, transfer.flow.size), world.now)
  _ = receiver.receive(
    MirrorId(2),
    :stored(FileId(0), Title { origin: MirrorId(0), generation: 9, holder: from }),
    world.now,
  )
  world.now = transfer.flow.ends()
  world.stop_transfer(from, ticket, :link_lost)
  history = world.finish()
  expect history.moves[1].outcome == :surplus and history.tallies[0].holders == [MirrorId(0)]
}

// The crowd leaves the sender `left` bytes. It crashes with 600 MB of its copy still to send, and
// is charged for the whole 1 GB. So it needs 1.6 GB to make a second attempt.
test "after its own crash a sender resumes at once if the rest fits, and is stranded if not" {
  (left, attempts) = each((1_600_000_000, 2), (1_599_999_999, 1), (1_000_000_000, 1))
  began = at("2027-01-01T12:05")
  var plan = small_and_large([outage("small", began + 20s, 1m)])
  plan.network = Network { latency: Span { length: 0s }, report_delay: Span { length: 999h } }
  plan.mirrors[0].allowance.bytes = 29_000_000_000 + left
  plan.network.download_speed.bytes = 1_000_000_000
  plan.files[0].release = all_at_once(began - 4m, 100)
  moves = audited_run(plan, 1).moves.map(move => (move.began, Int(move.deal.cost)))
  expect moves == [(began, 1_000_000_000), (began + 5m, 600_000_000)][..attempts]
}

// The large mirror accepts the first holder's offer, and forgets it in a crash before the copy
// starts. So it accepts the second holder's too.
test "of two holders' copies that reach one mirror, the later is surplus and goes elsewhere" {
  var plan = fleet_of(4, [0, 2])
  plan.mirrors[2].allowance = plan.mirrors[0].allowance
  plan.mirrors[3].allowance.bytes = 4_000_000_000_000
  plan.network.copy_speed.bytes = 1_000_000
  plan.files[0].release = all_at_once(at("2027-01-01T12:04"), 40)

  began = run(plan, 1, true).moves[0].began
  plan.crashes.push(outage("large", began - 1us, 0s))

  history = audited_run(plan, 1)
  expect history.moves.map(move => (Int(move.from), Int(move.to))) == [(0, 1), (2, 1), (2, 3)]
  expect history.moves.map(move => move.outcome) is [:moved(_), :surplus, :moved(_)]
  expect history.tallies[0].holders == [MirrorId(1), MirrorId(3)]
}

// Files that start on any number of mirrors, and whose crowds make several holders hand over at
// once. Slow messages and short crashes make their copies meet.
fn contested_scenario(seed: Int) -> Scenario {
  var rng = random.new(seed), plan = fleet_of(rng.between(3, 7), [0])
  plan.days = 2
  plan.network = Network {
    latency: Span { length: pick(edit rng, [0s, 2s, 5m, 5m]) },
    report_delay: Span { length: pick(edit rng, [0s, 1h, 12h]) },
    loss_percent: pick(edit rng, [0, 10, 50]),
    copy_speed: Quantity { bytes: pick(edit rng, [1_000_000, 20_000_000]) },
  }

  for edit donor in plan.mirrors {
    donor.allowance.bytes = 1_000_000_000 * pick(edit rng, [30, 60, 60, 300, 5000])
    donor.reset_day = rng.between(2, 20)
  }

  plan.files.clear()
  for index in 0..rng.between(1, 3) {
    var names = plan.mirrors.map(donor => donor.name)
    rng.shuffle(edit names)
    names.truncate(pick(edit rng, [1, 2, 2, 3, names.size]))
    plan.files.push(File {
      name: "file {index}",
      size: Quantity { bytes: 1_000_000_000 },
      mirrors: names,
      release: Release {
        at: at("2027-01-01T12:00"),
        downloads: 200,
        half_life: Span { length: 1h },
      },
    })
  }

  // Crashes that come only as the first offers are answered leave the copies unbroken.
  (crashes, period) = pick(edit rng, [(0, 2h), (10, 2h), (60, 2h), (3, 15m), (6, 15m)])
  for _ in 0..crashes {
    victim = plan.mirrors[rng.below(plan.mirrors.size)].name
    when = at("2027-01-01T12:00") + 1s * rng.below(period.seconds())
    plan.crashes.push(outage(victim, when, pick(edit rng, [0s, 0s, 1s, 1m, 10m])))
  }

  plan
}

test "the rules hold while several holders hand over at once" (seed: u32) {
  plan = contested_scenario(seed)
  history = audited_run(plan, seed)
  expect_rules(plan, history)
  for move in history.moves {
    expect plan.files[Int(move.file)].mirrors.size < plan.mirrors.size
  }
}

test "the rules hold in odd scenarios with several mirrors for each file" (seed: u32) {
  var plan = odd_scenario(seed)
  plan.top_up_mirrors(min(2, plan.mirrors.size))
  expect_rules(plan, audited_run(plan, seed))
}

test "once reports get through, a file is on as many mirrors as it started on" {
  var surplus_held = 0, surplus_rows = 0
  for seed in 0..1000 {
    plan = contested_scenario(seed)
    var world = World.new(plan, seed, true)
    calm = at("2027-01-01T14:10")  // The last crash is over.
    run_until(edit world, calm)

    // Every mirror reports to every other.
    for index, file in plan.files {
      surplus_held += holder_count(world, index) - file.mirrors.size
    }

    world.now = calm + 1h
    for from in 0..plan.mirrors.size {
      for action in world.servers[from].mirror.tick(world.now) {
        :send(to, :report(report)) = action else continue
        world.deliver(MirrorId(from), to, :report(report))
      }
    }

    for index, file in plan.files { expect holder_count(world, index) == file.mirrors.size }
    surplus_rows += world.copies.moves().count(move => move.outcome is :surplus)
  }

  expect surplus_held >= 5 and surplus_rows >= 5
}

fn change_small(when: Moment, gigabytes: Int) -> AllowanceChange {
  allowance = Quantity { bytes: 1_000_000_000 * gigabytes }
  AllowanceChange { mirror: "small", at: when, allowance }
}

test "a change comes before the requests of its moment" {
  (offset, gigabytes, served) = each((0s, 1, 1), (1us, 1, 2), (0s, 3, 3), (1us, 3, 2))
  var plan = three_at_once(1h)
  plan.mirrors[0].allowance.bytes = 2_000_000_000
  plan.allowance_changes = [change_small(plan.ends() - 1h + offset, gigabytes)]
  expect run(plan, 1, false).tallies[0].served == served
}

test "a mirror that was down restarts with the latest change, in whatever order they're listed" {
  var plan = three_at_once(1h)
  down = plan.ends() - 5h
  plan.crashes.push(outage("small", down, 3h))
  plan.allowance_changes = [change_small(down + each(1h, 3h), 2), change_small(down, 0)]
  expect run(plan, 1, false).tallies[0].served == 2
}

test "a change after a reset doesn't move a crash's charge into the new month" {
  var plan = three_at_once(24h + 1m)
  reset = plan.ends() - 24h
  plan.mirrors[0].reset_day = 5
  plan.crashes.push(outage("small", reset - 1s, 1h))
  plan.allowance_changes = [change_small(reset + 1m, 5)]
  crowd = all_at_once(reset + 2h, 9)
  plan.files.push(File { ..plan.files[0], name: "later", release: crowd })
  tallies = run(plan, 1, false).tallies
  expect tallies[0].cut_off == 3 and tallies[1].served == 5
}

test "a cut strands a busy file if it takes the reserve, and a raise lets it move" {
  var plan = small_and_large()
  plan.allowance_changes = [change_small(at("2027-01-01T12:00"), 0)]
  expect run(plan, 1, true).turned_away() == 100
  plan.allowance_changes.push(change_small(at("2027-01-01T13:00"), 1))
  history = run(plan, 1, true)
  expect history.tallies[0].holders == [MirrorId(1)]
  expect history.spells.all(spell => spell.last < at("2027-01-01T13:06"))
}

// An odd or a contested scenario, whose donors change their minds. Many do so around a release, a
// crash or a midnight.
fn changing_scenario(seed: Int) -> Scenario {
  var rng = random.stream(seed, -2)
  var plan = if rng.chance(0.5) { odd_scenario(seed) } else { contested_scenario(seed) }
  moments = [plan.begins() + 24h * rng.below(plan.days), plan.begins()]
    + plan.files.filter_map(file => file.release?.at)
    + plan.crashes.first_items(3).map(crash => crash.at)
  for _ in 0..rng.between(1, 12) {
    donor = plan.mirrors[rng.below(plan.mirrors.size)]
    when =
      pick(edit rng, moments) + pick(edit rng, [0s, 1us, 6m, 1m * rng.below(24 * 60 * plan.days)])
    is_taken = plan.allowance_changes.any(other => other.mirror == donor.name and other.at == when)
    if is_taken or when >= plan.ends() { continue }
    bytes = max(donor.allowance.bytes, 100) / 10 * pick(edit rng, [0, 1, 5, 10, 30])
    allowance = Quantity { bytes: min(bytes, units.max_amount) }
    plan.allowance_changes.push(AllowanceChange { mirror: donor.name, at: when, allowance })
  }

  plan
}

test "the rules hold while donors change their allowances" (seed: u32) {
  plan = changing_scenario(seed)
  expect_rules(plan, audited_run(plan, seed))
}

test "no transfer starts that would cost its donor more than it then wants to give" (seed: u32) {
  plan = changing_scenario(seed)
  var world = World.new(plan, seed, each(true, false))
  while next_event(edit world, plan.ends()) is some(event) {
    were_open = world.transfers.size
    world.handle(event)
    if world.transfers.size <= were_open { continue }
    some(newest) = world.transfers.entry_list().last() else panic("a transfer has begun")
    if newest.value.flow.size == 0 { continue }
    id = newest.key.0
    made = changes_of(plan, Int(id)).filter(change => change.at <= world.now)
    wanted = made.max_by(change => change.at)?.allowance else plan.mirrors[Int(id)].allowance
    expect month_and_owed(world, id).1 <= wanted.bytes
  }
}

// The run's history, each mirror's ledger, and the log of copies, just before `end`.
fn state_before(plan: Scenario, seed: Int, end: Moment) -> (History, List<Ledger>, CopyLog) {
  var world = World.new(plan, seed, true)
  run_until(edit world, end)
  (world.history, world.servers.map(server => server.mirror.ledger), world.copies)
}

test "a change makes no difference to what happens before its time" (seed: u32) {
  plan = changing_scenario(seed)
  var without = copy plan
  change = without.allowance_changes.pop() else return
  expect state_before(plan, seed, change.at) == state_before(without, seed, change.at)
}

test "those scenarios have cuts below what was sent, and files that move all the same" {
  var deep_cuts = 0, moves = 0
  for seed in 0..40 {
    plan = changing_scenario(seed)
    history = run(plan, seed, true)
    moves += history.moves.size
    for change in plan.allowance_changes {
      id = Int(plan.mirror_named(change.mirror))
      ledgers = state_before(plan, seed, change.at + 1us).1
      if ledgers[id].allowance > change.allowance.bytes { deep_cuts += 1 }
    }
  }

  expect deep_cuts >= 20 and moves >= 20
}

test "a file begins with a forecast of its share of per_day, unless it's a release" (seed: u32) {
  var rng = random.new(seed), plan = fleet_of(7, [0])
  tenths = rng.below(pick(edit rng, [10, 1000, 10_000_000_000]))
  is_release = each(false, true)
  release = all_at_once(plan.begins(), 0)
  plan.files[0].release = if is_release { release } else { none }
  plan.files[0].per_day = F64(tenths) / 10.0
  sharers = rng.between(1, 7)
  plan.top_up_mirrors(sharers)

  var world = World.new(plan, seed, true)
  if is_release { world.handle(:release(FileId(0))) }
  for server in world.servers[..sharers] {
    demand = server.mirror.shelf.files[FileId(0)].load.demand
    for hours in 0..=31 * 24 {
      share = if is_release { 0 } else { tenths * hours / (10 * 24 * sharers) }
      expect demand.expected(world.now, world.now, world.now + 1h * hours) == share
    }
  }
}

// The small mirror can pay for a copy, and for anything up to a few downloads besides.
test "a popular file is never stranded beside a peer with room, however soon it's asked for" (
  seed: u32,
) {
  var rng = random.new(seed), plan = small_and_large()
  plan.days = 1
  plan.mirrors[0].allowance.bytes = rng.between(1_000_000_000, 4_000_000_000)
  plan.files[0].release = none
  plan.files[0].per_day = F64(rng.between(1, pick(edit rng, [20, 2000])))

  // Its first tick is then not the run's first event.
  if rng.chance(0.5) { plan.mirrors.reverse() }
  down_for = pick(edit rng, [0s, 3h])
  plan.crashes.push(outage("large", plan.begins(), down_for))
  expect run(plan, seed, true).tallies[0].holders == [plan.mirror_named("large")]
}

// No mirror can carry the file for long, so it's passed along again and again, by slow copies.
fn passed_along_scenario(seed: Int) -> Scenario {
  var rng = random.new(seed), plan = fleet_of(rng.between(3, 7), [0, 1][..rng.between(1, 2)])
  plan.days = 4
  plan.network = Network {
    loss_percent: pick(edit rng, [0, 30]),
    copy_speed: Quantity { bytes: pick(edit rng, [50_000, 200_000, 2_000_000]) },
  }

  for index, edit donor in plan.mirrors {
    donor.allowance.bytes = 1_000_000_000 * rng.between(10, 40) * (1 + index * index)
    donor.reset_day = pick(edit rng, [1, 1, 2, 3])
  }

  plan.files[0].release = none
  plan.files[0].per_day = pick(edit rng, [20.0, 100.0])
  plan
}

// Runs a scenario with one file. Until `calm`, nearly every confirmation and report is lost too, so
// surplus copies last long enough to be passed along. Returns the rows by which the file reached
// each of its last holders, going by the shelves alone.
fn run_losing_confirmations(plan: Scenario, seed: Int, calm: Moment) -> (History, List<Int>) {
  var world = World.new(plan, seed, true), rng = random.stream(seed, -2)
  var routes = Map.of(plan.first_mirrors(plan.files[0]), id => (id, List<Int>()))
  var carried = List<List<Int>>()  // each copy's route, from a first mirror to its receiver
  while next_event(edit world, plan.ends()) is some(event) {
    if event is :arrival(_, _, message) and message.value is :stored(_, _) | :report(_) {
      if world.now < calm and rng.chance(0.98) { continue }
    }

    ending = if event is :transfer_stops(id, ticket) {
      world.transfers[(id, ticket)].cargo
    } else {
      none
    }

    world.handle(event)
    for row in carried.size..world.copies.size() {
      carried.push(routes[world.copies.moves()[row].from] + [row])
    }

    if ending is some(:parcel(_, to, row)) { _ = routes.get_or_insert(to, carried[row]) }

    routes.retain((id, _) => world.servers[Int(id)].mirror.shelf.files.has(FileId(0)))
  }

  (world.finish(), routes.values().flat_map(route => route))
}

test "a row is listed as moved only if it leads to a holder, however surplus copies travel" {
  set_time_limit(120s)
  var surplus_rows = 0, surplus_held = 0
  for seed in 0..600 {
    plan = passed_along_scenario(seed)
    (history, leading) = run_losing_confirmations(plan, seed, plan.begins() + 24h * (2 + seed % 3))
    expect_rules(plan, history)
    for row, move in history.moves {
      if move.outcome is not :unconfirmed { expect (move.outcome is :moved(_)) == leading.has(row) }
    }

    surplus_rows += history.moves.count(move => move.outcome is :surplus)
    surplus_held += history.tallies[0].holders.size - plan.files[0].mirrors.size
  }

  expect surplus_rows >= 200 and surplus_held >= 50
}
