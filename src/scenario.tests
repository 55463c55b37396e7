import ./helpers { at }

// Why the example is refused after one edit.
fn refusal(before: Str, after: Str) -> Text {
  _ = parse(example.replace(before, after)) catch e { return e.reason }
  "accepted"
}

test "the example is read, with defaults for what it leaves out" {
  scenario = parse(example)
  expect scenario.ends() == at("2027-02-15T00:00")
  expect scenario.mirrors[2].used.bytes == 1_200_000_000_000
  expect scenario.mirror_named("elm") == MirrorId(3)
  expect scenario.network.report_delay.length == 3h and scenario.network.latency.length == 2s
  expect refusal(`"2TB"`, "2000") == "accepted"
}

test "a value out of range is refused, with its place" {
  expect refusal(`"2TB"`, `"2PB"`)
    == `"mirrors[0].allowance": must be a size such as 1.5GB, of at most 1PB`
  expect refusal(`"3GB"`, `"0"`) == `"files[0].size": must be at least one byte`
  expect refusal(`"600GB"`, `"1001GB"`) == `"mirrors[1]": has used more than its allowance`
  expect refusal(`"3h"`, `"-3h"`)
    == `"network.report_delay": must be a length of time such as 90m, 6h or 2d`
  expect refusal(`"reset_day": 31`, `"reset_day": 32`) == `"mirrors[4].reset_day": must be 1 to 31`
  expect refusal("0.05", "-1") == `"files[4].per_day": must be 0 to 1000000000`
  expect refusal(`"netinst.iso"`, `"a\nb"`) == `"files[2].name": must be printable and not blank`
  expect refusal("loss_percent", "los_percent")
    == `"network": line 4: los_percent isn't allowed here. Did you mean loss_percent?`
}

test "names have to be distinct and known" {
  expect refusal(`"name": "fir"`, `"name": "elm"`) == "two mirrors are named elm"
  expect refusal("server-9", "desktop-9") == "two files are named desktop-9.iso"
  expect refusal(`"mirror": "fir"`, `"mirror": "oak"`) == "no mirror is named oak"
  expect parse(`{"start": "2027-01-01", "days": 1, "mirrors": [], "files": []}`) fails Invalid {
    reason: "there are no mirrors",
  }
}

test "a file gives one mirror or a list of distinct ones" {
  (fields, expected) = each(
    (`"mirrors": ["fir"],`, "accepted"),
    (`"mirrors": ["fir", "alder"],`, "accepted"),
    (`"mirror": "fir", "mirrors": ["fir"],`, "source.tar.xz has both mirror and mirrors"),
    (`"mirror": "fir", "mirrors": [],`, "source.tar.xz has both mirror and mirrors"),
    ("", "source.tar.xz has no mirror"),
    (`"mirrors": [],`, "source.tar.xz has no mirror"),
    (`"mirrors": ["fir", "elm", "fir"],`, "two mirrors of source.tar.xz are named fir"),
    (`"mirrors": ["fir", "oak"],`, "no mirror is named oak"),
  )
  expect refusal(`"mirror": "fir",`, fields) == expected
}

test "everything has to happen within the run" {
  expect refusal(`"days": 45`, `"days": 0`) == "days must be at least 1"
  expect refusal(`"days": 45`, `"days": 11`) == "the release of desktop-10.iso is outside the run"
  expect refusal("2027-01-26", "2026-01-26") == "a crash of cedar is outside the run"
  expect refusal(`"days": 45`, `"days": 9223372036854775807`)
    == "the run must be within the years 1 to 9998"
}

test "a damaged scenario is read or refused, and never panics" (position: u16, byte: u8) {
  var source = copy example
  source[Int(position) % example.size] = byte
  _ = parse(source) catch _ { return }
}

test "a crash may begin with the run, and not as it ends" {
  expect refusal("2027-01-26T09", "2027-01-01T00") == "accepted"
  expect refusal("2027-01-26T09", "2027-02-15T00") == "a crash of cedar is outside the run"
}

test "random crashes hit every mirror, within the run, for a minute to 12 hours" {
  var scenario = Scenario { ..parse(example), crashes: [] }
  scenario.add_crashes(500, 1)
  expect scenario.crashes.size == 500
  expect scenario.crashes.all(crash => scenario.begins() <= crash.at < scenario.ends())
  expect scenario.crashes.all(crash => 1m <= crash.down_for.length <= 12h)
  expect scenario.mirrors.all(donor => scenario.crashes.any(crash => crash.mirror == donor.name))
}

test "topping up wraps round, skips the mirrors that a file has, and takes none away" {
  (count, mirrors) = each((1, [3, 4]), (2, [3, 4]), (3, [0, 3, 4]), (5, [0, 1, 2, 3, 4]))
  var scenario = parse(example.replace(`"mirror": "fir"`, `"mirrors": ["elm", "fir"]`))
  scenario.top_up_mirrors(count)
  expect scenario.first_mirrors(scenario.files[3]).map(id => Int(id)) == mirrors
  expect scenario.files[0].mirrors.size == count
}

test "a change of allowance needs a known mirror, and a moment of its own within the run" {
  (mirror, when, expected) = each(
    ("fir", "01-01T00:00:00Z", "accepted"),
    ("fir", "02-14T23:59:59Z", "accepted"),
    ("elm", "01-10T12:00:00Z", "accepted"),
    ("oak", "01-10T12:00:00Z", "no mirror is named oak"),
    ("fir", "01-01T00:00:00+00:01", "a change of fir's allowance is outside the run"),
    ("fir", "02-15T00:00:00Z", "a change of fir's allowance is outside the run"),
    ("fir", "01-10T12:00:00Z", "fir's allowance changes twice at 2027-01-10T12:00:00.000Z"),
    ("fir", "01-10T13:00:00+01:00", "fir's allowance changes twice at 2027-01-10T12:00:00.000Z"),
  )
  changes = """
    "allowance_changes": [
      \{ "mirror": "fir", "at": "2027-01-10T12:00:00Z", "allowance": "2TB" },
      \{ "mirror": "cedar", "at": "2027-01-02T12:00:00Z", "allowance": "1PB" },
      \{ "mirror": "{mirror}", "at": "2027-{when}", "allowance": 0 }
    ],
    """
  expect refusal(`"days": 45,`, `"days": 45,` + changes) == expected
}
