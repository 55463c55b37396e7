// Whether a file moves in a whole run, and how soon.
import random
import ../helpers { at }
import ../history { Reason, Tally }
import ../scenario { Donor, File, Quantity, Span }
import ../simulation { expect_rules, reasons, run }
import ../units { FileId, MirrorId }
import ./generators { pick }
import ./plans { all_at_once, outage, small_and_large, three_at_once }

test "a release that would exhaust its mirror is handed over in time" {
  alone = run(small_and_large(), 1, false)
  expect alone.tallies[0].served == 30 and alone.turned_away() == 70 and alone.moves.is_empty()

  traded = run(small_and_large(), 1, true)
  expect traded.tallies[0] == Tally { requested: 100, served: 100, holders: [MirrorId(1)] }
  expect traded.moves.size == 1 and traded.moves[0].outcome is :moved(_)
  bills = traded.meters.flat_map(meter => meter.bills())
  expect bills.sum(bill => bill.downloads) == 100_000_000_000
  expect bills.map(bill => bill.copies) == [1_000_000_000, 0]
}

test "in the example, trading turns far fewer of the same requests away" {
  example = scenario.parse(scenario.example)
  seed = each(1..=5)
  traded = run(example, seed, true)
  alone = run(example, seed, false)
  expect_rules(example, traded)
  expect_rules(example, alone)
  expect traded.tallies.map(tally => tally.requested) == alone.tallies.map(tally => tally.requested)
  expect traded.turned_away() * 10 < alone.turned_away()
}

// The small mirror can pay for a copy, and for anything up to a few downloads besides.
test "a popular file is never stranded beside a peer with room, however soon it's asked for" (
  seed: u32,
) {
  var rng = random.new(seed), plan = small_and_large()
  plan.days = 1
  plan.mirrors[0].allowance.bytes = rng.between(1_000_000_000, 4_000_000_000)
  plan.files[0].release = none
  plan.files[0].per_day = F64(rng.between(1, pick(edit rng, [20, 2000])))

  // Its first tick is then not the run's first event.
  if rng.chance(0.5) { plan.mirrors.reverse() }
  down_for = pick(edit rng, [0s, 3h])
  plan.crashes.push(outage("large", plan.begins(), down_for))
  expect run(plan, seed, true).tallies[0].holders == [plan.mirror_named("large")]
}

test "a file isn't copied to a peer that can pay for just one download of it" {
  (allowance, moves) = each((2_100_000_000, 0), (2_999_999_999, 0), (3_000_000_000, 1))
  var plan = small_and_large()
  plan.mirrors[1].allowance = Quantity { bytes: allowance }  // 1 GB would be its reserve.
  expect run(plan, 1, true).moves.size == moves
}

test "no file moves over a link so slow that its copy would outlast the month" {
  var plan = small_and_large()
  plan.network.copy_speed = Quantity { bytes: 100 }
  expect run(plan, 1, true).moves.is_empty()
}

test "a copy that is still going at the end is billed for what left" {
  var plan = small_and_large()
  plan.network.copy_speed = Quantity { bytes: 1000 }
  plan.files[0].per_day = 20.0
  history = run(plan, 1, true)
  [move] = history.moves else panic("there should be one copy")
  expect move.outcome == :copying
  expect history.meters[0].bills()[0].copies == (plan.ends() - move.began).seconds() * 1000
}

// The reserve

test "a release is reserved for from its first request" {
  var plan = three_at_once(1s)
  plan.mirrors[0].allowance = Quantity { bytes: 1_500_000_000 }
  spells = run(plan, 1, true).spells
  expect reasons(spells) == [Reason.reserved] and spells[0].downloads == 3
}

test "a mirror that runs out while its peer is down still has enough to send the file" {
  history = run(small_and_large([outage("large", at("2027-01-01T11:00"), 10h)]), 1, true)
  expect reasons(history.spells) == [Reason.reserved]
  expect history.meters[0].bills()[0].total() == 30_000_000_000
  expect history.tallies[0].holders == [MirrorId(1)]
}

// The index's month of downloads would easily fit, so only the reserve can make it move.
test "quiet releases move a busy file if they would shut it out, and only then" (seed: u32) {
  var rng = random.new(seed), plan = small_and_large()
  plan.days = 3
  plan.files[0].size = Quantity { bytes: 1000 }
  plan.files[0].release = all_at_once(at("2027-01-01T01:00"), 100)
  plan.files[0].per_day = 100.0

  // They land during the index's own first day or after it, and each of them fits by itself.
  lands = at("2027-01-01T02:00") + 1m * rng.below(30 * 60)
  var released = 0
  for index in 0..rng.between(1, 8) {
    size = Quantity { bytes: 1_000_000_000 * rng.between(1, 12) }
    release = all_at_once(lands, 0)
    plan.files.push(File { name: "quiet {index}", size, mirrors: ["small"], release })
    released += size.bytes
  }

  history = run(plan, seed, true)
  expect history.moves.size == if released >= plan.mirrors[0].allowance.bytes { 1 } else { 0 }
  expect history.moves.all(move => move.file == FileId(0))

  // The end of the index's own first day may leave too few downloads to pay for a copy.
  day_ends = at("2027-01-02T01:00")
  due = if day_ends - 2h < lands < day_ends { day_ends } else { lands }
  expect history.spells.all(spell => spell.last < due + 6m)
}

// Peers that are down, or haven't reported

test "three richer peers that are down don't keep a file from one that is up" {
  var plan = small_and_large()
  for name in ["a", "b", "c"] {
    plan.mirrors.push(Donor {
      name,
      allowance: Quantity { bytes: units.max_amount },
      reset_day: 20,
    })

    plan.crashes.push(outage(name, at("2027-01-01T06:00"), 999h))
  }

  history = run(plan, 1, true)
  expect history.tallies[0] == Tally { requested: 100, served: 100, holders: [MirrorId(1)] }
}

// Some peers stay down for good. The one that can take the file may be down too, for a while.
test "each peer that is down delays a move by at most one wait for an answer" (seed: u32) {
  var rng = random.new(seed), plan = small_and_large()
  plan.network.report_delay = Span { length: 1h * rng.below(9) }

  // The crowd comes at once, so that the forecast never dips to where no move is wanted.
  plan.files[0].release = all_at_once(at("2027-01-01T12:00"), 100)
  due = run(plan, seed, true).moves[0].began

  went_down = at("2027-01-01T02:00")
  down = rng.between(1, 9)
  for index in 0..down {
    allowance = Quantity { bytes: 1_000_000_000_000 * rng.between(3, 20) }
    plan.mirrors.push(Donor { name: "down {index}", allowance, reset_day: 20 })
    plan.crashes.push(outage("down {index}", went_down, 999h))
  }

  var latest = due + 15m * down
  if rng.chance(0.5) {
    back = due + 1m * rng.below(300)
    plan.crashes.push(outage("large", went_down, back - went_down))
    latest = back + 30m + 15m * down  // It may have just been given up, and so have to rest.
  }

  moves = run(plan, seed, true).moves
  expect moves.first() is some(move) and move.to == MirrorId(1) and move.began < latest + 1m
}

test "a file moves before the first report has arrived, if the peer's own figures allow" {
  var plan = small_and_large()
  plan.network.report_delay = Span { length: 20h }
  expect 12h <= run(plan, 1, true).moves[0].began - plan.begins() < 13h
  plan.mirrors[1].used = plan.mirrors[1].allowance
  expect run(plan, 1, true).moves.is_empty()
}

// The sender may have heard nothing yet, have forgotten what it heard in a crash, or have heard
// only of a month that the peer had used up.
test "however late reports are, a peer with room gets a file at the next tick" (seed: u32) {
  var rng = random.new(seed), plan = small_and_large()
  plan.network.report_delay = Span { length: 1h * pick(edit rng, [0, 1, 12, 30, 999]) }
  plan.mirrors[1].reset_day = 2
  plan.mirrors[1].used = plan.mirrors[1].allowance
  rush = at("2027-01-02T00:00") + 1m * rng.below(pick(edit rng, [10, 2000]))
  plan.files[0].release = all_at_once(rush, 100)
  if rng.chance(0.5) { plan.crashes.push(outage("small", rush - 2m, 1m)) }

  expect run(plan, seed, true).moves.first() is some(move) and move.began <= rush + 5m + 4s
}
