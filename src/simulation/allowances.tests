// Donors who change their allowances during a run.
import ../helpers { at }
import ../scenario { AllowanceChange, File, Quantity }
import ../simulation { run, state_before }
import ../units { MirrorId }
import ./generators { changing_scenario }
import ./plans { all_at_once, outage, small_and_large, three_at_once }

fn change_small(when: Moment, gigabytes: Int) -> AllowanceChange {
  allowance = Quantity { bytes: 1_000_000_000 * gigabytes }
  AllowanceChange { mirror: "small", at: when, allowance }
}

test "a change comes before the requests of its moment" {
  (offset, gigabytes, served) = each((0s, 1, 1), (1us, 1, 2), (0s, 3, 3), (1us, 3, 2))
  var plan = three_at_once(1h)
  plan.mirrors[0].allowance.bytes = 2_000_000_000
  plan.allowance_changes = [change_small(plan.ends() - 1h + offset, gigabytes)]
  expect run(plan, 1, false).tallies[0].served == served
}

test "a mirror that was down restarts with the latest change, in whatever order they're listed" {
  var plan = three_at_once(1h)
  down = plan.ends() - 5h
  plan.crashes.push(outage("small", down, 3h))
  plan.allowance_changes = [change_small(down + each(1h, 3h), 2), change_small(down, 0)]
  expect run(plan, 1, false).tallies[0].served == 2
}

test "a change after a reset doesn't move a crash's charge into the new month" {
  var plan = three_at_once(24h + 1m)
  reset = plan.ends() - 24h
  plan.mirrors[0].reset_day = 5
  plan.crashes.push(outage("small", reset - 1s, 1h))
  plan.allowance_changes = [change_small(reset + 1m, 5)]
  crowd = all_at_once(reset + 2h, 9)
  plan.files.push(File { ..plan.files[0], name: "later", release: crowd })
  tallies = run(plan, 1, false).tallies
  expect tallies[0].cut_off == 3 and tallies[1].served == 5
}

test "a cut strands a busy file if it takes the reserve, and a raise lets it move" {
  var plan = small_and_large()
  plan.allowance_changes = [change_small(at("2027-01-01T12:00"), 0)]
  expect run(plan, 1, true).turned_away() == 100
  plan.allowance_changes.push(change_small(at("2027-01-01T13:00"), 1))
  history = run(plan, 1, true)
  expect history.tallies[0].holders == [MirrorId(1)]
  expect history.spells.all(spell => spell.last < at("2027-01-01T13:06"))
}

test "a change makes no difference to what happens before its time" (seed: u32) {
  plan = changing_scenario(seed)
  var without = copy plan
  change = without.allowance_changes.pop() else return
  expect state_before(plan, seed, change.at) == state_before(without, seed, change.at)
}

test "changing scenarios have cuts below what was sent, and files that move all the same" {
  var deep_cuts = 0, moves = 0
  for seed in 0..40 {
    plan = changing_scenario(seed)
    history = run(plan, seed, true)
    moves += history.moves.size
    for change in plan.allowance_changes {
      id = Int(plan.mirror_named(change.mirror))
      ledgers = state_before(plan, seed, change.at + 1us).1
      if ledgers[id].allowance > change.allowance.bytes { deep_cuts += 1 }
    }
  }

  expect deep_cuts >= 20 and moves >= 20
}
