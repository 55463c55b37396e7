// What to simulate, as it's read from a JSON file. README.md describes the fields.
import json { Json }
import random
import settings
import time
import ./billing { ResetDay }
import ./units { Amount, MirrorId }

// A size such as "1.5GB", or a plain number of bytes.
pub data Quantity { bytes: Amount }

pub Quantity is Shown {
  fn text(self) -> Text { "{@bytes}" }
}

pub Quantity is FromText {
  is_number = true
  misfit = "must be a size such as 1.5GB, of at most 1PB"

  fn read(text: Str) -> Quantity? {
    Quantity { bytes: try Amount.of(try settings.SizeBase.decimal.parse_size(text)) }
  }
}

// A length of time such as "90m".
pub data Span { length: Duration } where length >= 0s

pub Span is Shown {
  fn text(self) -> Text { time.format_duration(@length) }
}

pub Span is FromText {
  misfit = "must be a length of time such as 90m, 6h or 2d"

  fn read(text: Str) -> Span? {
    length = try time.parse_duration(text)
    if length >= 0s { Span { length } } else { none }
  }
}

type Positive = Quantity where it.bytes > 0, "must be at least one byte"
type Name = Text where is_name(it), "must be printable and not blank"
pub type Percent = Int where 0 <= it <= 100

// Each download is simulated, so a billion is more than a run could get through anyway.
type Downloads = Int where 0 <= it <= 1_000_000_000
type DailyDownloads = F64 where 0.0 <= it <= 1e9, "must be 0 to 1000000000"

fn is_name(text: Str) -> Bool {
  not text.is_blank() and not text.char_list().any(char => char.is_unsafe_to_print())
}

pub data Scenario {
  start: time.Date,
  days: Int,
  network: Network = Network {},
  mirrors: List<Donor>,
  files: List<File>,
  crashes: List<Crash> = [],
  allowance_changes: List<AllowanceChange> = [],
}

pub data Network {
  latency: Span = Span { length: 2s },
  report_delay: Span = Span { length: 1h },
  loss_percent: Percent = 0,
  download_speed: Positive = Quantity { bytes: 5_000_000 },
  copy_speed: Positive = Quantity { bytes: 20_000_000 },
}

pub data Donor {
  name: Name,
  allowance: Quantity,
  reset_day: ResetDay,
  used: Quantity = Quantity { bytes: 0 },
} where used.bytes <= allowance.bytes, "has used more than its allowance"

// `mirrors` are its first mirrors, in the order that they were listed.
pub data File {
  name: Name,
  size: Positive,
  mirrors: List<Name>,
  per_day: DailyDownloads = 0.0,
  release: Release? = none,
}

pub data Release { at: Moment, downloads: Downloads, half_life: Span }
pub data Crash { mirror: Name, at: Moment, down_for: Span }

// From `at` on, the mirror's donor wants to give this much in each billing month.
pub data AllowanceChange { mirror: Name, at: Moment, allowance: Quantity }

// A scenario as it's written. It differs from a Scenario only in its files.
data WrittenScenario {
  start: time.Date,
  days: Int,
  network: Network = Network {},
  mirrors: List<Donor>,
  files: List<WrittenFile>,
  crashes: List<Crash> = [],
  allowance_changes: List<AllowanceChange> = [],
}

WrittenScenario is Json

// It should have one of `mirror` and `mirrors`.
data WrittenFile {
  name: Name,
  size: Positive,
  mirror: Name? = none,
  mirrors: List<Name>? = none,
  per_day: DailyDownloads = 0.0,
  release: Release? = none,
}

fn WrittenScenario.scenario(self) -> Scenario {
  WrittenScenario { start, days, network, mirrors, files, crashes, allowance_changes } = self
  listed = files.map(written => written.file())
  Scenario { start, days, network, mirrors, files: listed, crashes, allowance_changes }
}

fn WrittenFile.file(self) -> File {
  mirrors: List<Name> = if @mirror is some(name) { [name] } else { @mirrors else [] }
  File { name: @name, size: @size, mirrors, per_day: @per_day, release: @release }
}

pub data Invalid { reason: Text }

pub const example: [u8] = embed "../examples/release-day.json"

pub fn parse(source: [u8]) -> Scenario {
  written = json.decode_strict<WrittenScenario>(source) catch e { fail Invalid { reason: "{e}" } }
  scenario = written.scenario()
  scenario.check_dates()
  scenario.check_names()
  for file in written.files { file.check_mirrors() }
  scenario.check_mirrors_are_known()
  scenario.check_changes()
  scenario
}

pub fn Scenario.begins(self) -> Moment { @start.start_of_day() }
pub fn Scenario.ends(self) -> Moment { @begins() + 24h * @days }

pub fn Scenario.mirror_named(self, name: Str) -> MirrorId {
  MirrorId(@mirrors.find_where(donor => donor.name == name) else panic("parse checks the names"))
}

// The mirrors that a file starts on, in the scenario's order.
pub fn Scenario.first_mirrors(self, file: File) -> List<MirrorId> {
  file.mirrors.map(name => @mirror_named(name)).sorted_by(id => Int(id))
}

// Gives each file at least this many first mirrors, from those that follow its first listed one.
pub fn Scenario.top_up_mirrors(edit self, count: Int) {
  require count <= @mirrors.size

  for index in 0..@files.size {
    var next = Int(@mirror_named(@files[index].mirrors[0]))
    while @files[index].mirrors.size < count {
      next = (next + 1) % @mirrors.size
      @files[index].mirrors.push_unique(@mirrors[next].name)
    }
  }
}

// Adds crashes at random, each of which keeps a mirror down for between a minute and 12 hours.
pub fn Scenario.add_crashes(edit self, count: Size, seed: Int) {
  var rng = random.stream(seed, -1)  // The simulation's own streams count up from 0.
  for _ in 0..count {
    mirror = @mirrors[rng.below(@mirrors.size)].name
    at = @begins() + 1s * rng.below((@ends() - @begins()).seconds())
    @crashes.push(Crash { mirror, at, down_for: Span { length: 1m * rng.between(1, 12 * 60) } })
  }
}

fn Scenario.check_dates(self) {
  if @days < 1 { fail Invalid { reason: "days must be at least 1" } }

  // The first and last billing months have to fit in the calendar.
  if @start.year < 1 or time.date(@ends()).year >= 9999 {
    fail Invalid { reason: "the run must be within the years 1 to 9998" }
  }

  for file in @files {
    if file.release is some(release) { @check_moment(release.at, "the release of {file.name}") }
  }

  for crash in @crashes { @check_moment(crash.at, "a crash of {crash.mirror}") }
}

fn Scenario.check_moment(self, at: Moment, what: Str) {
  if not (@begins() <= at < @ends()) { fail Invalid { reason: "{what} is outside the run" } }
}

fn Scenario.check_names(self) {
  if @mirrors.is_empty() { fail Invalid { reason: "there are no mirrors" } }
  check_distinct(@mirrors.map(donor => donor.name), "mirrors")
  check_distinct(@files.map(file => file.name), "files")
}

fn Scenario.check_mirrors_are_known(self) {
  known = Set.of(@mirrors.map(donor => donor.name))
  named = @files.flat_map(file => file.mirrors)
    + @crashes.map(crash => crash.mirror)
    + @allowance_changes.map(change => change.mirror)
  for name in named {
    if not known.has(name) { fail Invalid { reason: "no mirror is named {name}" } }
  }
}

fn Scenario.check_changes(self) {
  var seen = Set<(Text, Moment)>()
  for change in @allowance_changes {
    @check_moment(change.at, "a change of {change.mirror}'s allowance")
    if seen.has((change.mirror, change.at)) {
      fail Invalid { reason: "{change.mirror}'s allowance changes twice at {change.at}" }
    }

    seen.add((change.mirror, change.at))
  }
}

fn WrittenFile.check_mirrors(self) {
  if @mirror is not none and @mirrors is not none {
    fail Invalid { reason: "{@name} has both mirror and mirrors" }
  }

  listed = @file().mirrors
  if listed.is_empty() { fail Invalid { reason: "{@name} has no mirror" } }
  check_distinct(listed, "mirrors of {@name}")
}

fn check_distinct(names: [Name], kind: Str) {
  var seen = Set<Text>()
  for name in names {
    if seen.has(name) { fail Invalid { reason: "two {kind} are named {name}" } }
    seen.add(name)
  }
}
