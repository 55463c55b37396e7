// Makes scenarios at random, each kind to reach what the others seldom do.
import random
import time
import ../helpers { at }
import ../scenario { AllowanceChange, Donor, File, Network, Quantity, Release, Scenario, Span }
import ../units
import ./plans { fleet_of, outage }

pub fn pick<T: Copy>(edit rng: random.Rng, choices: [T]) -> T { choices[rng.below(choices.size)] }

// Scenarios whose sizes, speeds and delays range from nothing to the largest allowed. Slow links
// make transfers that last for weeks, and so cross resets and crashes.
pub fn odd_scenario(seed: Int) -> Scenario {
  var rng = random.new(seed)
  unit = pick(edit rng, [1, 1000, 1_000_000_000_000])
  var plan = Scenario {
    start: time.date(at("2028-01-25T00:00")),
    days: rng.between(1, 40),
    network: Network {
      latency: Span { length: pick(edit rng, [0s, 2s, 2s, 20m]) },
      report_delay: Span { length: pick(edit rng, [0s, 3h, 72h]) },
      loss_percent: pick(edit rng, [0, 10, 60]),
      download_speed: Quantity { bytes: pick(edit rng, [1, max(unit / 100_000, 1), unit]) },
      copy_speed: Quantity { bytes: pick(edit rng, [1, max(unit / 1000, 1), unit]) },
    },
    mirrors: [],
    files: [],
  }

  for index in 0..rng.between(1, 4) {
    allowance = unit * pick(edit rng, [0, 10, 100, 1000, 1000])
    plan.mirrors.push(Donor {
      name: "mirror {index}",
      allowance: Quantity { bytes: allowance },
      reset_day: rng.between(1, 31),
      used: Quantity { bytes: pick(edit rng, [0, 0, allowance / 2, allowance]) },
    })
  }

  for index in 0..rng.between(0, 5) {
    release = Release {
      at: plan.begins() + 1h * rng.below(24 * plan.days),
      downloads: rng.below(300),
      half_life: Span { length: pick(edit rng, [0s, 1h, 24h]) },
    }

    plan.files.push(File {
      name: "file {index}",
      size: Quantity { bytes: unit * pick(edit rng, [1, 1, 3, 10, 1000]) },
      mirrors: [plan.mirrors[rng.below(plan.mirrors.size)].name],
      per_day: pick(edit rng, [0.0, 1.0, 10.0]),
      release: if rng.chance(0.5) { release } else { none },
    })
  }

  plan.add_crashes(pick(edit rng, [0, 3, 60]), seed)
  plan
}

// Files that start on any number of mirrors, and whose crowds make several holders hand over at
// once. Slow messages and short crashes make their copies meet.
pub fn contested_scenario(seed: Int) -> Scenario {
  var rng = random.new(seed), plan = fleet_of(rng.between(3, 7), [0])
  plan.days = 2
  plan.network = Network {
    latency: Span { length: pick(edit rng, [0s, 2s, 5m, 5m]) },
    report_delay: Span { length: pick(edit rng, [0s, 1h, 12h]) },
    loss_percent: pick(edit rng, [0, 10, 50]),
    copy_speed: Quantity { bytes: pick(edit rng, [1_000_000, 20_000_000]) },
  }

  for edit donor in plan.mirrors {
    donor.allowance.bytes = 1_000_000_000 * pick(edit rng, [30, 60, 60, 300, 5000])
    donor.reset_day = rng.between(2, 20)
  }

  plan.files.clear()
  for index in 0..rng.between(1, 3) {
    var names = plan.mirrors.map(donor => donor.name)
    rng.shuffle(edit names)
    names.truncate(pick(edit rng, [1, 2, 2, 3, names.size]))
    plan.files.push(File {
      name: "file {index}",
      size: Quantity { bytes: 1_000_000_000 },
      mirrors: names,
      release: Release {
        at: at("2027-01-01T12:00"),
        downloads: 200,
        half_life: Span { length: 1h },
      },
    })
  }

  // Crashes that come only as the first offers are answered leave the copies unbroken.
  (crashes, period) = pick(edit rng, [(0, 2h), (10, 2h), (60, 2h), (3, 15m), (6, 15m)])
  for _ in 0..crashes {
    victim = plan.mirrors[rng.below(plan.mirrors.size)].name
    when = at("2027-01-01T12:00") + 1s * rng.below(period.seconds())
    plan.crashes.push(outage(victim, when, pick(edit rng, [0s, 0s, 1s, 1m, 10m])))
  }

  plan
}

// An odd or a contested scenario, whose donors change their minds. Many do so around a release, a
// crash or a midnight.
pub fn changing_scenario(seed: Int) -> Scenario {
  var rng = random.stream(seed, -2)
  var plan = if rng.chance(0.5) { odd_scenario(seed) } else { contested_scenario(seed) }
  moments = [plan.begins() + 24h * rng.below(plan.days), plan.begins()]
    + plan.files.filter_map(file => file.release?.at)
    + plan.crashes.first_items(3).map(crash => crash.at)
  for _ in 0..rng.between(1, 12) {
    donor = plan.mirrors[rng.below(plan.mirrors.size)]
    when =
      pick(edit rng, moments) + pick(edit rng, [0s, 1us, 6m, 1m * rng.below(24 * 60 * plan.days)])
    is_taken = plan.allowance_changes.any(other => other.mirror == donor.name and other.at == when)
    if is_taken or when >= plan.ends() { continue }
    bytes = max(donor.allowance.bytes, 100) / 10 * pick(edit rng, [0, 1, 5, 10, 30])
    allowance = Quantity { bytes: min(bytes, units.max_amount) }
    plan.allowance_changes.push(AllowanceChange { mirror: donor.name, at: when, allowance })
  }

  plan
}

// No mirror can carry the file for long, so it's passed along again and again, by slow copies.
pub fn passed_along_scenario(seed: Int) -> Scenario {
  var rng = random.new(seed), plan = fleet_of(rng.between(3, 7), [0, 1][..rng.between(1, 2)])
  plan.days = 4
  plan.network = Network {
    loss_percent: pick(edit rng, [0, 30]),
    copy_speed: Quantity { bytes: pick(edit rng, [50_000, 200_000, 2_000_000]) },
  }

  for index, edit donor in plan.mirrors {
    donor.allowance.bytes = 1_000_000_000 * rng.between(10, 40) * (1 + index * index)
    donor.reset_day = pick(edit rng, [1, 1, 2, 3])
  }

  plan.files[0].release = none
  plan.files[0].per_day = pick(edit rng, [20.0, 100.0])
  plan
}
