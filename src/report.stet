// Writes a run's history for people to read. All times are in UTC.
import time
import unicode { Align }
import ./copies { Fault, Outcome }
import ./history { History, Reason, Refusal }
import ./meter { Bill }
import ./scenario { AllowanceChange, Donor, Scenario }
import ./units { FileId, MirrorId, size_text }

// `baseline` is the same run without handovers, to compare with.
pub fn write(scenario: Scenario, history: History, baseline: History?) -> Text {
  parts: List<Text> = [
    introduction(scenario),
    scheduled_events(scenario),
    allowances(scenario, history),
    handovers(scenario, history),
    turned_away(scenario, history),
    files(scenario, history),
    summary(history, baseline),
  ]
  parts.join("\n")
}

fn introduction(scenario: Scenario) -> Text {
  network = scenario.network
  "{scenario.mirrors.size.with_noun("mirror", "mirrors")} and "
    + "{scenario.files.size.with_noun("file", "files")}, "
    + "for {scenario.days.with_noun("day", "days")} from {scenario.start}.\n"
    + "Usage reports are {span_text(network.report_delay.length)} late, "
    + "and {network.loss_percent}% of messages and copies are lost.\n"
}

// Releases, crashes and changes of allowance, under a heading that names only the first two.
fn scheduled_events(scenario: Scenario) -> Text {
  var events = List<(Moment, Text)>()
  for file in scenario.files {
    release = file.release else continue
    mirrors = mirror_names(scenario, scenario.first_mirrors(file))
    events.push((release.at, "{file.name} is released on {mirrors}"))
  }

  for crash in scenario.crashes {
    events.push((crash.at, "{crash.mirror} is down for {span_text(crash.down_for.length)}"))
  }

  for change in scenario.allowance_changes {
    size = size_text(change.allowance.bytes)
    events.push((change.at, "{change.mirror}'s allowance changes to {size}"))
  }

  rows: List<List<Text>> =
    events.sorted_by(event => event.0).map(((at, what)) => [moment_text(at), what])
  section("Releases and crashes", [("time", :left), ("event", :left)], rows)
}

fn allowances(scenario: Scenario, history: History) -> Text {
  var rows = List<List<Text>>()
  for index, donor in scenario.mirrors {
    changes = scenario.allowance_changes.filter(change => change.mirror == donor.name)
    for bill in history.meters[index].bills() {
      allowance = closing_allowance(donor, changes, bill)
      amounts = [allowance, bill.earlier, bill.downloads, bill.copies, allowance - bill.total()]
      labels: List<Text> = [donor.name, "{time.date(bill.month.begins)}"]
      rows.push(labels + amounts.map(size_text) + [chart(bill, allowance, scenario.begins())])
    }
  }

  columns: List<(Str, Align)> = [
    ("mirror", :left),
    ("month from", :left),
    ("allowance", :right),
    ("earlier", :right),
    ("downloads", :right),
    ("copies", :right),
    ("left", :right),
    ("used, day by day", :left),
  ]
  section("Allowances", columns, rows)
}

// The allowance that a month ended with, or had when the run ended. `changes` are the donor's own.
pub fn closing_allowance(donor: Donor, changes: [AllowanceChange], bill: Bill) -> Int {
  made = changes.filter(change => change.at < bill.month.ends)
  last = made.max_by(change => change.at) else return donor.allowance.bytes
  bill.allowance_after(last.at, last.allowance.bytes)
}

const bars: [Str; 8] = ["▁", "▂", "▃", "▄", "▅", "▆", "▇", "█"]

// One character for each day of the billing month, with a dot for a day outside the run.
fn chart(bill: Bill, allowance: Int, run_begins: Moment) -> Text {
  days_before = max((run_begins - bill.month.begins) / 24h, 0)
  days_after = (bill.month.ends - bill.month.begins) / 24h - days_before - bill.daily_totals.size
  var line = "·".repeat(days_before)
  for total in bill.daily_totals {
    line.add(if total >= allowance { "█" } else { bars[total * bars.size / allowance] })
  }

  line + "·".repeat(days_after)
}

fn handovers(scenario: Scenario, history: History) -> Text {
  rows: List<List<Text>> = history.moves.map(move => [
    moment_text(move.began),
    file_name(scenario, move.file),
    mirror_name(scenario, move.from),
    mirror_name(scenario, move.to),
    size_text(move.deal.cost),
    size_text(move.deal.relief),
    outcome_text(move.outcome, move.began),
  ])
  columns: List<(Str, Align)> = [
    ("copy began", :left),
    ("file", :left),
    ("from", :left),
    ("to", :left),
    ("cost", :right),
    ("expected relief", :right),
    ("outcome", :left),
  ]
  section("Handovers", columns, rows)
}

fn outcome_text(outcome: Outcome, began: Moment) -> Text {
  match outcome {
    :copying => "still copying"
    :broken(sent, fault) => "failed after {size_text(sent)}: {fault_text(fault)}"
    :unconfirmed => "copied, but the sender still has it"
    :surplus => "copied, then deleted as a second copy"
    :moved(at) => "moved in {span_text((at - began).round_up(1s))}"
  }
}

table fault_text(fault: Fault) -> Str {
  :link_lost     => "link lost"
  :sender_down   => "sender crashed"
  :receiver_down => "receiver crashed"
}

fn turned_away(scenario: Scenario, history: History) -> Text {
  rows: List<List<Text>> = history.spells.map(spell => [
    moment_text(spell.first),
    moment_text(spell.last),
    file_name(scenario, spell.file),
    spell.downloads.with_commas(),
    spell.refusals.map(refusal => refusal_text(scenario, refusal)).join("; "),
  ])
  columns: List<(Str, Align)> = [
    ("first", :left),
    ("last", :left),
    ("file", :left),
    ("downloads", :right),
    ("why", :left),
  ]
  section("Downloads turned away", columns, rows)
}

fn refusal_text(scenario: Scenario, refusal: Refusal) -> Text {
  "{mirror_name(scenario, refusal.mirror)} {reason_text(refusal.reason)}"
}

table reason_text(reason: Reason) -> Str {
  :exhausted => "had too little allowance left"
  :reserved  => "was keeping the rest for handovers"
  :down      => "was down"
}

fn files(scenario: Scenario, history: History) -> Text {
  var rows = List<List<Text>>()
  for index, tally in history.tallies {
    file = scenario.files[index]
    counts = [tally.requested, tally.served, tally.turned_away, tally.cut_off, tally.under_way]
    labels: List<Text> = [file.name, size_text(file.size.bytes)]
    holders = mirror_names(scenario, tally.holders)
    rows.push(labels + counts.map(count => count.with_commas()) + [holders])
  }

  columns: List<(Str, Align)> = [
    ("file", :left),
    ("size", :right),
    ("requested", :right),
    ("served", :right),
    ("turned away", :right),
    ("cut off", :right),
    ("under way", :right),
    ("ends up on", :left),
  ]
  section("Files", columns, rows)
}

fn summary(history: History, baseline: History?) -> Text {
  requested = history.tallies.sum(tally => tally.requested).with_commas()
  outcome = "Downloads turned away: {history.turned_away().with_commas()} of {requested}"
  alone = baseline else return "{outcome}, with handovers switched off.\n"
  moved = history.moves.count(move => move.outcome is :moved(_))
  copied = history.meters.sum(meter => meter.bills().sum(bill => bill.copies))
  "{outcome}. Without handovers it would be {alone.turned_away().with_commas()}.\n"
    + "Handovers completed: {moved} of {history.moves.size}. Copies cost {size_text(copied)}.\n"
}

fn section(title: Str, columns: [(Str, Align)], rows: [List<Text>]) -> Text {
  if rows.is_empty() { return "{title}\n  none\n" }
  var cells: List<List<Text>> = [columns.map(((heading, _)) => "{heading}")]
  cells.extend(rows)
  var text = "{title}\n"
  for line in unicode.format_table(cells, columns.map(column => column.1)).lines() {
    text.add("  {line}\n")
  }

  text
}

fn file_name(scenario: Scenario, id: FileId) -> Text { scenario.files[Int(id)].name }
fn mirror_name(scenario: Scenario, id: MirrorId) -> Text { scenario.mirrors[Int(id)].name }

fn mirror_names(scenario: Scenario, ids: [MirrorId]) -> Text {
  ids.map(id => mirror_name(scenario, id)).join(", ")
}

fn moment_text(at: Moment) -> Text {
  clock = time.time_of_day(at)
  "{time.date(at)} {clock.hour.zero_pad(2)}:{clock.minute.zero_pad(2)}"
}

// Leaves out zeros at the end, so 3h0m0s is 3h.
fn span_text(length: Duration) -> Text {
  time.format_duration(length).replace("h0m0s", "h").replace("m0s", "m")
}
