// Copies that a crash or a lossy link breaks, and how they resume.
import random
import ../copies { Fault }
import ../helpers { at }
import ../scenario { Network, Span }
import ../simulation { audited_run, expect_rules, first_copy_begins, run }
import ../units { MirrorId }
import ./generators { pick }
import ./plans { all_at_once, outage, small_and_large }

test "a crash in the middle of a copy breaks it, and the file moves later" {
  (victim, fault) = each(("small", Fault.sender_down), ("large", Fault.receiver_down))
  crashed = small_and_large([outage(victim, first_copy_begins() + 10s, 1h)])
  history = run(crashed, 1, true)
  expect history.moves.size == 2 and history.moves[0].outcome == :broken(200_000_000, fault)
  expect history.moves[1].outcome is :moved(_)
  expect history.meters[0].bills()[0].copies == 1_000_000_000
  expect_rules(crashed, history)
}

test "a lossy link breaks copies, which cost the ledger and the meter just what they sent" {
  var plan = small_and_large(), broken = 0
  plan.network.loss_percent = 50
  for seed in 0..20 {
    history = audited_run(plan, seed)
    var copied = 0
    for move in history.moves {
      if move.outcome is :broken(sent, fault) {
        expect fault == :link_lost and sent < move.deal.cost
        broken += 1
        copied += sent
      } else {
        copied += move.deal.cost
      }
    }

    expect history.meters[0].bills()[0].copies == copied
  }

  expect broken >= 5
}

test "a copy fails if its receiver is down at the first byte or at the last" {
  (offset, sent) = each((-1us, 0), (50s, 1_000_000_000))
  crash = outage("large", first_copy_begins() + offset, 1h)
  history = audited_run(small_and_large([crash]), 1)
  expect history.moves[0].outcome == :broken(sent, :receiver_down)
}

test "a receiver that crashed after the last byte is sent nothing more, and then confirms" {
  crash = outage("large", first_copy_begins() + 50s, 1m)
  history = audited_run(small_and_large([crash]), 1)
  expect history.moves.map(move => move.deal.cost) == [1_000_000_000, 0]
  expect history.moves[1].outcome is :moved(_) and history.tallies[0].holders == [MirrorId(1)]
}

// The crowd leaves the sender `left` bytes. It crashes with 600 MB of its copy still to send, and
// is charged for the whole 1 GB. So it needs 1.6 GB to make a second attempt.
test "after its own crash a sender resumes at once if the rest fits, and is stranded if not" {
  (left, attempts) = each((1_600_000_000, 2), (1_599_999_999, 1), (1_000_000_000, 1))
  began = at("2027-01-01T12:05")
  var plan = small_and_large([outage("small", began + 20s, 1m)])
  plan.network = Network { latency: Span { length: 0s }, report_delay: Span { length: 999h } }
  plan.mirrors[0].allowance.bytes = 29_000_000_000 + left
  plan.network.download_speed.bytes = 1_000_000_000
  plan.files[0].release = all_at_once(began - 4m, 100)
  moves = audited_run(plan, 1).moves.map(move => (move.began, Int(move.deal.cost)))
  expect moves == [(began, 1_000_000_000), (began + 5m, 600_000_000)][..attempts]
}

// A crowd leaves the sender just its reserve.
test "however often a copy breaks, the reserve moves the file, and no byte is sent twice" (
  seed: u32,
) {
  var rng = random.new(seed), plan = small_and_large()
  rush = all_at_once(at("2027-01-01T12:01"), 100)
  plan.days = 3
  plan.files[0].release = rush
  plan.network.loss_percent = pick(edit rng, [0, 10, 30])
  plan.network.report_delay = Span { length: pick(edit rng, [0s, 1h, 999h]) }
  plan.network.latency = Span { length: 0s }

  // Copies start on the sender's ticks, and a whole one takes 50 seconds.
  for tick in 1..=rng.between(1, 6) {
    down_for = pick(edit rng, [0s, 1m, 2h])
    offset = pick(edit rng, [0s, 1s, 10s, 1s * rng.below(50), 50s])
    plan.crashes.push(outage("large", rush.at - 1m + 5m * tick + offset, down_for))
  }

  history = audited_run(plan, seed)
  expect history.tallies[0].holders == [MirrorId(1)]
  expect history.meters[0].bills()[0].copies == 1_000_000_000
  var rest = 1_000_000_000
  for move in history.moves {
    expect move.deal.cost == rest
    if move.outcome is :broken(sent, _) { rest -= sent }
  }
}
