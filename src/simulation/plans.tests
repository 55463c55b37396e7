// Small scenarios, and the pieces that the simulation's tests build others from.
import time
import ../helpers { at }
import ../scenario { Crash, Donor, File, Quantity, Release, Scenario, Span }

// A release whose downloads all come at the moment that it lands.
pub fn all_at_once(when: Moment, downloads: Int) -> Release {
  Release { at: when, downloads, half_life: Span { length: 0s } }
}

pub fn outage(name: Str, when: Moment, down_for: Duration) -> Crash {
  Crash { mirror: name, at: when, down_for: Span { length: down_for } }
}

// A release of 1 GB on a small mirror, with a large one beside it. 100 people come for it.
pub fn small_and_large(take crashes: List<Crash> = []) -> Scenario {
  release = Release { at: at("2027-01-01T12:00"), downloads: 100, half_life: Span { length: 6h } }
  Scenario {
    start: time.date(release.at),
    days: 5,
    mirrors: [
      Donor { name: "small", allowance: Quantity { bytes: 30_000_000_000 }, reset_day: 1 },
      Donor { name: "large", allowance: Quantity { bytes: 5_000_000_000_000 }, reset_day: 20 },
    ],
    files: [
      File { name: "iso", size: Quantity { bytes: 1_000_000_000 }, mirrors: ["small"], release },
    ],
    crashes,
  }
}

// Three people ask for the release at once, this long before the run ends. Each takes 200 seconds.
pub fn three_at_once(time_left: Duration) -> Scenario {
  var plan = small_and_large()
  plan.files[0].release = all_at_once(plan.ends() - time_left, 3)

  plan
}

// The small and the large mirror, and more like the large one. The release starts on `first`.
pub fn fleet_of(mirrors: Int, first: [Int]) -> Scenario {
  var plan = small_and_large()
  for index in 2..mirrors {
    plan.mirrors.push(Donor { ..plan.mirrors[1], name: "large {index}" })
  }

  plan.files[0].mirrors = first.map(index => plan.mirrors[index].name)
  plan
}
