// What the simulation's tests share, and the tests of every rule at once and of requests. Each
// other subject has a file in simulation/.
import ./billing { Month }
import ./history { Spell }
import ./report
import ./scenario { AllowanceChange, Donor, File, Quantity }
import ./simulation/generators { changing_scenario, contested_scenario, odd_scenario, pick }
import ./simulation/plans { all_at_once, fleet_of, small_and_large, three_at_once }

// Stepping a world

// Moves the clock on to the next event, if there's one before `end`, and returns it unhandled.
fn next_event(edit world: World, end: Moment) -> Event? {
  (when, event) = try world.agenda.next_before(end)
  world.now = when
  event
}

// Handles the next event, if there's one before `end`, and returns it.
fn step(edit world: World, end: Moment) -> Event? {
  event = try next_event(edit world, end)
  world.handle(event)
  event
}

fn run_until(edit world: World, end: Moment) {
  while step(edit world, end) is not none {}
}

fn run_until_copies_start(edit world: World, copies: Int) {
  while world.copies.size() < copies {
    _ = step(edit world, world.scenario.ends()) else panic("too few copies started")
  }
}

// The run's history, each mirror's ledger, and the log of copies, just before `end`.
pub fn state_before(plan: Scenario, seed: Int, end: Moment) -> (History, List<Ledger>, CopyLog) {
  var world = World.new(plan, seed, true)
  run_until(edit world, end)
  (world.history, world.servers.map(server => server.mirror.ledger), world.copies)
}

// When the small mirror starts its copy, with seed 1 and no crash. The copy takes 50 seconds.
pub fn first_copy_begins() -> Moment { run(small_and_large(), 1, true).moves[0].began }

// Auditing a finished run

fn changes_of(scenario: Scenario, index: Int) -> List<AllowanceChange> {
  scenario.allowance_changes.filter(change => change.mirror == scenario.mirrors[index].name)
}

fn largest_allowance(scenario: Scenario, index: Int) -> Int {
  later = changes_of(scenario, index).map(change => change.allowance.bytes)
  max(scenario.mirrors[index].allowance.bytes, later.max() else 0)
}

// The rules of NOTES.md that can be seen in a run's history.
pub fn expect_rules(scenario: Scenario, history: History) {
  for index, meter in history.meters {
    for bill in meter.bills() {
      shown = report.closing_allowance(scenario.mirrors[index], changes_of(scenario, index), bill)
      expect bill.total() <= shown <= largest_allowance(scenario, index)
    }
  }

  // A copy costs less than its file only by what earlier ones to that mirror have brought.
  var brought = Map<(FileId, MirrorId), Int>()
  for move in history.moves {
    size = scenario.files[Int(move.file)].size.bytes
    edit part = brought.get_or_insert((move.file, move.to), 0)
    expect move.deal.relief > move.deal.cost and size - part <= move.deal.cost <= size
    if move.outcome is :broken(sent, _) { part += sent }
  }

  for index, tally in history.tallies {
    expect tally.holders.size >= scenario.files[index].mirrors.size
    expect tally.requested == tally.served + tally.under_way + tally.cut_off + tally.turned_away
  }

  for index, _ in history.tallies { expect_moves_lead_to_holders(scenario, history, index) }

  for spell in history.spells {
    expect spell.refusals.size >= scenario.files[Int(spell.file)].mirrors.size
  }

  expect history.spells.sum(spell => spell.downloads) == history.turned_away()
}

// Once no surplus copy is left, the rows listed as moved take each first mirror's copy, one step at
// a time, to a holder of its own.
fn expect_moves_lead_to_holders(scenario: Scenario, history: History, file: Int) {
  holders = history.tallies[file].holders
  var places = scenario.first_mirrors(scenario.files[file])
  if holders.size > places.size { return }
  for edit place in places {
    first = place
    for move in history.moves {
      if Int(move.file) != file or move.origin != first or move.outcome is not :moved(_) {
        continue
      }

      expect move.from == place
      place = move.to
    }
  }

  expect places.sorted_by(id => Int(id)) == holders
}

pub fn reasons(spells: [Spell]) -> List<Reason> {
  spells.flat_map(spell => spell.refusals.map(refusal => refusal.reason))
}

// Auditing a run as it goes

// A mirror's present month, and its bill for that once its open transfers have finished.
fn month_and_owed(world: World, id: MirrorId) -> (Month, Int) {
  var meter = copy world.history.meters[Int(id)], unsent = 0
  for (from, _), transfer in world.transfers {
    if from != id { continue }
    unsent += transfer.flow.size - transfer.flow.sent_by(world.now)
    meter.record(transfer.flow, world.now)
  }

  bill = meter.bills().first_where(bill => world.now < bill.month.ends) else panic("no bill")
  (bill.month, bill.total() + unsent)
}

// Sets a mirror's own ledger beside what its host sees, in the middle of a run.
fn expect_books_agree(world: World, id: MirrorId) {
  account = world.servers[Int(id)].mirror.ledger
  var open = Map<Ticket, Int>()
  for (from, ticket), transfer in world.transfers {
    if from != id { continue }
    open[ticket] = transfer.flow.size
    if transfer.cargo is :parcel(_, to, _) { expect world.is_up(to) }
  }

  if not world.is_up(id) {
    expect open.is_empty()
    return
  }

  // No transfer lacks a promise, and no promise outlives its transfer.
  expect open.size == account.promises.size
  expect open.all((ticket, size) => account.promises.get(ticket) == size)

  (month, owed) = month_and_owed(world, id)
  expect owed <= largest_allowance(world.scenario, Int(id))
  if world.now >= account.resets { return }  // It starts the new month at its next step.
  expect account.resets == month.ends and owed <= account.spent + account.promised

  // Only a crash or a reset makes the ledger count bytes that the host doesn't.
  if world.scenario.crashes.is_empty() and month.begins <= world.scenario.begins() {
    expect owed == account.spent + account.promised
  }
}

fn holder_count(world: World, file: Int) -> Int {
  world.servers.count(server => server.mirror.shelf.files.has(FileId(file)))
}

// A release lands first of all that happens at its moment.
fn expect_enough_holders(world: World) {
  for index, file in world.scenario.files {
    if file.release is some(release) and world.now <= release.at { continue }
    expect holder_count(world, index) >= file.mirrors.size
  }
}

pub fn audited_run(plan: Scenario, seed: Int) -> History {
  var world = World.new(plan, seed, true), next_audit = plan.begins()
  while step(edit world, plan.ends()) is some(event) {
    expect_enough_holders(world)
    is_due = world.now >= next_audit or event is :crash(_, _) | :restart(_)
    if not is_due { continue }
    for index, _ in plan.mirrors { expect_books_agree(world, MirrorId(index)) }
    next_audit = world.now + 3h
  }

  world.finish()
}

// The rules, in generated scenarios

test "the rules hold in odd scenarios, and the report has a row for everything" (seed: u32) {
  plan = odd_scenario(seed)
  history = run(plan, seed, true)
  expect_rules(plan, history)

  // A file is named in its own row, and for its release, each copy and each spell of refusals.
  releases = plan.files.count(file => file.release is not none)
  rows = report.write(plan, history, none)
    .lines()
    .count(line => { plan.files.any(file => line.contains(file.name)) })
  expect rows == plan.files.size + releases + history.moves.size + history.spells.size
}

test "all through an odd scenario, each ledger agrees with its meter" (seed: u32) {
  plan = odd_scenario(seed)
  expect_rules(plan, audited_run(plan, seed))
}

test "the rules hold in odd scenarios with several mirrors for each file" (seed: u32) {
  var plan = odd_scenario(seed)
  plan.top_up_mirrors(min(2, plan.mirrors.size))
  expect_rules(plan, audited_run(plan, seed))
}

test "the rules hold while several holders hand over at once" (seed: u32) {
  plan = contested_scenario(seed)
  history = audited_run(plan, seed)
  expect_rules(plan, history)
  for move in history.moves {
    expect plan.files[Int(move.file)].mirrors.size < plan.mirrors.size
  }
}

test "the rules hold while donors change their allowances" (seed: u32) {
  plan = changing_scenario(seed)
  expect_rules(plan, audited_run(plan, seed))
}

test "no transfer starts that would cost its donor more than it then wants to give" (seed: u32) {
  plan = changing_scenario(seed)
  var world = World.new(plan, seed, each(true, false))
  while next_event(edit world, plan.ends()) is some(event) {
    were_open = world.transfers.size
    world.handle(event)
    if world.transfers.size <= were_open { continue }
    some(newest) = world.transfers.entry_list().last() else panic("a transfer has begun")
    if newest.value.flow.size == 0 { continue }
    id = newest.key.0
    made = changes_of(plan, Int(id)).filter(change => change.at <= world.now)
    wanted = made.max_by(change => change.at)?.allowance else plan.mirrors[Int(id)].allowance
    expect month_and_owed(world, id).1 <= wanted.bytes
  }
}

// Requests

test "each file gets its own requests, at its own pace" {
  var plan = small_and_large()
  plan.files = ["a", "b"].map(name => File {
    name,
    size: Quantity { bytes: 1 },
    mirrors: ["large"],
    per_day: 200.0,
  })

  requested = run(plan, 1, true).tallies.map(tally => tally.requested)
  expect requested.all(count => 900 < count < 1100) and requested[0] != requested[1]
}

test "a file begins with a forecast of its share of per_day, unless it's a release" (seed: u32) {
  var rng = random.new(seed), plan = fleet_of(7, [0])
  tenths = rng.below(pick(edit rng, [10, 1000, 10_000_000_000]))
  is_release = each(false, true)
  release = all_at_once(plan.begins(), 0)
  plan.files[0].release = if is_release { release } else { none }
  plan.files[0].per_day = F64(tenths) / 10.0
  sharers = rng.between(1, 7)
  plan.top_up_mirrors(sharers)

  var world = World.new(plan, seed, true)
  if is_release { world.handle(:release(FileId(0))) }
  for server in world.servers[..sharers] {
    demand = server.mirror.shelf.files[FileId(0)].load.demand
    for hours in 0..=31 * 24 {
      share = if is_release { 0 } else { tenths * hours / (10 * 24 * sharers) }
      expect demand.expected(world.now, world.now, world.now + 1h * hours) == share
    }
  }
}

test "a downloader that one mirror can't serve goes on to another that has the file" {
  (allowance, is_down) = each((0, false), (1_000_000_000, false), (30_000_000_000, true))
  var plan = small_and_large()
  plan.mirrors[0].allowance = Quantity { bytes: allowance }
  var world = World.new(plan, 1, true)
  for edit server in world.servers { server.mirror.publish(FileId(0), 1_000_000_000, world.now) }
  if is_down { world.crash(MirrorId(0), 1h) }
  world.request(FileId(0))
  expect world.history.spells.is_empty() and world.transfers.keys() == [(MirrorId(1), 0)]
}

test "requests rotate among as many holders as the file started on, and wrap round" {
  (down, servers) = each(
    ([2], [0, 1, 3, 0, 1, 3]),
    ([0], [1, 1, 3, 1, 1, 3]),
    ([3], [0, 1, 4, 0, 1, 4]),
    ([1, 3, 4], [0, 0, 0, 0, 0, 0]),
  )
  plan = fleet_of(5, [4, 0, 3])
  var world = World.new(plan, 1, true)
  world.handle(:release(FileId(0)))
  world.servers[1].mirror.publish(FileId(0), 1_000_000_000, world.now)  // This one is surplus.
  for id in down { world.crash(MirrorId(id), 1h) }
  for _ in servers { world.request(FileId(0)) }
  expect world.transfers.keys().map(key => Int(key.0)) == servers
}

test "downloads that are still going at the end are billed for what left" {
  history = run(three_at_once(1m), 1, false)
  expect history.tallies[0] == Tally { requested: 3, under_way: 3, holders: [MirrorId(0)] }
  expect history.meters[0].bills()[0].downloads == 3 * 60 * 5_000_000
}
