// Which copies are listed as moved, and which as surplus.
import ../helpers { at }
import ../scenario { Donor }
import ../shelf { Title }
import ./generators { contested_scenario, passed_along_scenario }
import ./plans { all_at_once, fleet_of, outage, small_and_large }

test "a copy still arrives if its sender gives way to another mirror meanwhile" {
  plan = small_and_large()
  var world = World.new(plan, 1, true)
  run_until_copies_start(edit world, 1)
  world.deliver(
    MirrorId(1),
    MirrorId(0),
    :stored(FileId(0), Title { origin: MirrorId(0), generation: 1, holder: MirrorId(1) }),
  )
  done = world.now + 50s
  run_until(edit world, done + 1us)

  history = world.finish()
  expect history.moves[0].outcome == :moved(done) and history.tallies[0].holders == [MirrorId(1)]
}

test "when confirmations are lost and two peers get a file, one copy is shown as surplus" {
  var plan = small_and_large()
  plan.mirrors.push(Donor { ..plan.mirrors[1], name: "other" })
  plan.network.loss_percent = 80
  var doubled = 0
  for seed in 0..200 {
    history = run(plan, seed, true)
    if history.tallies[0].holders.size > 1 { continue }
    expect history.moves.count(move => move.outcome is :moved(_)) <= 1
    if history.moves.any(move => move.outcome is :surplus) { doubled += 1 }
  }

  expect doubled > 0
}

test "the rest of a copy is surplus if its receiver has deleted the start meanwhile" {
  plan = small_and_large([outage("large", first_copy_begins() + 10s, 1m)])
  var world = World.new(plan, 1, true)
  run_until_copies_start(edit world, 2)

  (from, ticket) = world.transfers.keys()
      .first_where(key => world.transfers[key].cargo is :parcel(_, _, _))
    else panic("no copy is open")
  transfer = world.transfers[(from, ticket)]
  :parcel(parcel, _, _) = transfer.cargo else panic("it's a copy")
  edit receiver = world.servers[1].mirror
  _ = receiver.receive(MirrorId(2), :delivery(parcel, transfer.flow.size), world.now)
  _ = receiver.receive(
    MirrorId(2),
    :stored(FileId(0), Title { origin: MirrorId(0), generation: 9, holder: from }),
    world.now,
  )
  world.now = transfer.flow.ends()
  world.stop_transfer(from, ticket, :link_lost)
  history = world.finish()
  expect history.moves[1].outcome == :surplus and history.tallies[0].holders == [MirrorId(0)]
}

// The large mirror accepts the first holder's offer, and forgets it in a crash before the copy
// starts. So it accepts the second holder's too.
test "of two holders' copies that reach one mirror, the later is surplus and goes elsewhere" {
  var plan = fleet_of(4, [0, 2])
  plan.mirrors[2].allowance = plan.mirrors[0].allowance
  plan.mirrors[3].allowance.bytes = 4_000_000_000_000
  plan.network.copy_speed.bytes = 1_000_000
  plan.files[0].release = all_at_once(at("2027-01-01T12:04"), 40)

  began = run(plan, 1, true).moves[0].began
  plan.crashes.push(outage("large", began - 1us, 0s))

  history = audited_run(plan, 1)
  expect history.moves.map(move => (Int(move.from), Int(move.to))) == [(0, 1), (2, 1), (2, 3)]
  expect history.moves.map(move => move.outcome) is [:moved(_), :surplus, :moved(_)]
  expect history.tallies[0].holders == [MirrorId(1), MirrorId(3)]
}

test "once reports get through, a file is on as many mirrors as it started on" {
  var surplus_held = 0, surplus_rows = 0
  for seed in 0..1000 {
    plan = contested_scenario(seed)
    var world = World.new(plan, seed, true)
    calm = at("2027-01-01T14:10")  // The last crash is over.
    run_until(edit world, calm)

    // Every mirror reports to every other.
    for index, file in plan.files {
      surplus_held += holder_count(world, index) - file.mirrors.size
    }

    world.now = calm + 1h
    for from in 0..plan.mirrors.size {
      for action in world.servers[from].mirror.tick(world.now) {
        :send(to, :report(report)) = action else continue
        world.deliver(MirrorId(from), to, :report(report))
      }
    }

    for index, file in plan.files { expect holder_count(world, index) == file.mirrors.size }
    surplus_rows += world.copies.moves().count(move => move.outcome is :surplus)
  }

  expect surplus_held >= 5 and surplus_rows >= 5
}

// Runs a scenario with one file. Until `calm`, nearly every confirmation and report is lost too, so
// surplus copies last long enough to be passed along. Returns the rows by which the file reached
// each of its last holders, going by the shelves alone.
fn run_losing_confirmations(plan: Scenario, seed: Int, calm: Moment) -> (History, List<Int>) {
  var world = World.new(plan, seed, true), rng = random.stream(seed, -2)
  var routes = Map.of(plan.first_mirrors(plan.files[0]), id => (id, List<Int>()))
  var carried = List<List<Int>>()  // each copy's route, from a first mirror to its receiver
  while next_event(edit world, plan.ends()) is some(event) {
    if event is :arrival(_, _, message) and message.value is :stored(_, _) | :report(_) {
      if world.now < calm and rng.chance(0.98) { continue }
    }

    ending = if event is :transfer_stops(id, ticket) {
      world.transfers[(id, ticket)].cargo
    } else {
      none
    }

    world.handle(event)
    for row in carried.size..world.copies.size() {
      carried.push(routes[world.copies.moves()[row].from] + [row])
    }

    if ending is some(:parcel(_, to, row)) { _ = routes.get_or_insert(to, carried[row]) }

    routes.retain((id, _) => world.servers[Int(id)].mirror.shelf.files.has(FileId(0)))
  }

  (world.finish(), routes.values().flat_map(route => route))
}

test "a row is listed as moved only if it leads to a holder, however surplus copies travel" {
  set_time_limit(120s)
  var surplus_rows = 0, surplus_held = 0
  for seed in 0..600 {
    plan = passed_along_scenario(seed)
    (history, leading) = run_losing_confirmations(plan, seed, plan.begins() + 24h * (2 + seed % 3))
    expect_rules(plan, history)
    for row, move in history.moves {
      if move.outcome is not :unconfirmed { expect (move.outcome is :moved(_)) == leading.has(row) }
    }

    surplus_rows += history.moves.count(move => move.outcome is :surplus)
    surplus_held += history.tallies[0].holders.size - plan.files[0].mirrors.size
  }

  expect surplus_rows >= 200 and surplus_held >= 50
}
