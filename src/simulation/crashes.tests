// What a crash does to downloads, and which month pays for it.
import random
import ../helpers { at }
import ../history { Reason, Tally }
import ../scenario { File, Quantity }
import ../simulation { expect_rules, reasons, run }
import ../units { MirrorId }
import ./generators { pick }
import ./plans { all_at_once, outage, small_and_large, three_at_once }

test "overlapping crashes keep a mirror down until the last is over" {
  long = outage("small", at("2027-01-01T10:00"), 999h)
  short = outage("small", at("2027-01-01T11:00"), 1m)
  history = run(small_and_large([long, short]), 1, true)
  expect history.turned_away() == 100 and reasons(history.spells) == [Reason.down]
}

test "two outages with downloads between them are two spells" {
  first = outage("small", at("2027-01-01T12:00"), 1h)
  second = outage("small", at("2027-01-01T14:00"), 1h)
  spells = run(small_and_large([first, second]), 1, false).spells
  expect reasons(spells) == [Reason.down, :down, :exhausted]
}

test "downloads that a crash cuts off are billed for what left" {
  var plan = three_at_once(1h)
  plan.crashes.push(outage("small", plan.ends() - 59m, 1m))
  history = run(plan, 1, false)
  expect history.tallies[0] == Tally { requested: 3, cut_off: 3, holders: [MirrorId(0)] }
  expect history.meters[0].bills()[0].downloads == 3 * 60 * 5_000_000
}

// 60 downloads of 1,000 seconds begin 5 minutes before a reset, and the first crash cuts them off.
// The mirror's first tick of the new month is at 00:02:30, so it may crash before or after that.
test "a month pays for a crash's transfers only if they were still open when it began" (seed: u32) {
  var rng = random.new(seed), plan = small_and_large()
  reset = at("2027-01-02T00:00")
  plan.network.download_speed = Quantity { bytes: 1_000_000 }
  plan.mirrors[1].allowance = Quantity { bytes: 100_000_000_000 }
  plan.mirrors[1].reset_day = 2
  plan.files = [(reset - 5m, 60), (reset + 72h, 150)].map(((when, downloads)) => File {
    name: "{downloads}",
    size: Quantity { bytes: 1_000_000_000 },
    mirrors: ["large"],
    release: all_at_once(when, downloads),
  })

  went_down = reset + each(-1us, 0s, 1us, -1s * rng.between(1, 299), 1s * rng.between(1, 699))
  var when = went_down
  for _ in 0..rng.between(1, 3) {
    down_for = pick(edit rng, [0s, 1m, 10m, 24h])
    plan.crashes.push(outage("large", when, down_for))
    when += 1m * rng.below(10)
  }

  history = run(plan, seed, false)
  expect history.tallies[0].cut_off == 60
  expect history.tallies[1].served == if went_down < reset { 100 } else { 40 }
  expect_rules(plan, history)
}
