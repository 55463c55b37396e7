// These tests run the real main on a simulated machine.
import server/scenarios { CommandResult, run_command, start_command, write_file }

// A case is a scenario, NAME.json, and its report, NAME.out. Both are in test/cases/, except that
// the scenarios which users run are in examples/.
const cases = embed "../test/cases/"
const examples = embed "../examples/"

fn case_file(name: Str) -> List<u8> {
  found =
    cases.first_where(file => file.0 == name) else examples.first_where(file => file.0 == name)
  (_, bytes) = found else panic("there's no such case")
  copy bytes
}

fn with_tool(scene: fn()) {
  scenarios.run(main, autostart: false, () => {
    write_file("two.json", case_file("two-mirrors.json"))
    scene()
  })
}

fn expect_case(name: Str, options: Str = "") {
  with_tool(() => {
    write_file("case.json", case_file("{name}.json"))
    expect run_command("case.json {options}")
      == CommandResult { stdout: case_file("{name}.out").utf8_lossy() }
  })
}

// The command and its options

test "the report shows each allowance, handover and download turned away" with scenarios {
  expect_case("two-mirrors")
}

test "a seed repeats its run, and another gives a different one" with scenarios {
  with_tool(() => {
    expect run_command("two.json --seed 7") == run_command("two.json --seed 7")
    expect run_command("two.json --seed 7") != run_command("two.json --seed 8")
  })
}

test "without handovers the small mirror serves 30 downloads and stops" with scenarios {
  with_tool(() => {
    output = run_command("two.json --no-handovers").stdout
    expect output.contains("Handovers\n  none\n")
    expect output.contains("70  small had too little allowance left\n")
    expect output.ends_with("Downloads turned away: 70 of 100, with handovers switched off.\n")
  })
}

test "options change the network and add crashes" with scenarios {
  with_tool(() => {
    output = run_command("two.json --report-delay 2d --loss 100 --crashes 3").stdout
    expect output.contains("Usage reports are 48h late, and 100% of messages and copies are lost.")
    expect output.count("is down for") == 4 and output.contains("Handovers\n  none\n")
    expect run_command("two.json --loss 101").exit_code == 2
    expect run_command("two.json --report-delay soon").exit_code == 2
  })
}

test "--mirrors-per-file adds the mirrors that follow a file's first listed one" with scenarios {
  expect_case("topped-up", "--mirrors-per-file 3 --no-handovers")
}

test "--mirrors-per-file goes from 1 to the number of mirrors" with scenarios {
  with_tool(() => {
    expect run_command("two.json --mirrors-per-file 1") == run_command("two.json")
    expect run_command("two.json --mirrors-per-file 0").exit_code == 2
    stderr = "mirrors: --mirrors-per-file is more than the scenario's 2 mirrors\n"
    expect run_command("two.json --mirrors-per-file 3") == CommandResult { exit_code: 2, stderr }

    // The run without handovers has the large mirror too.
    output = run_command("two.json --mirrors-per-file 2").stdout
    expect output.contains("Downloads turned away: 18 of 100. Without handovers it would be 18.")
  })
}

test "a reader that goes away ends the tool with 141" with scenarios {
  with_tool(() => {
    process = start_command("two.json")
    process.close_output()
    expect process.wait_for_exit(1m) == 141
  })
}

// Bad scenarios

test "a missing or invalid scenario exits with 2" with scenarios {
  with_tool(() => {
    expect run_command("x")
      == CommandResult { exit_code: 2, stderr: "mirrors: \"x\": no such file or folder\n" }
    write_file(
      "bad.json",
      case_file("two-mirrors.json").replace(`"mirror": "small"`, `"mirror": "tiny"`),
    )
    expect run_command("bad.json")
      == CommandResult { exit_code: 2, stderr: "mirrors: no mirror is named tiny\n" }
  })
}

test "a file with both mirror and mirrors exits with 2, even if the list is empty" with scenarios {
  with_tool(() => {
    both = `"mirror": "small", "mirrors": []`
    write_file("bad.json", case_file("two-mirrors.json").replace(`"mirror": "small"`, both))
    expect run_command("bad.json")
      == CommandResult { exit_code: 2, stderr: "mirrors: new.iso has both mirror and mirrors\n" }
  })
}

test "a file that lists a mirror twice exits with 2" with scenarios {
  with_tool(() => {
    listed = `"mirrors": ["small", "large", "small"]`
    write_file("bad.json", case_file("two-mirrors.json").replace(`"mirror": "small"`, listed))
    expect run_command("bad.json")
      == CommandResult { exit_code: 2, stderr: "mirrors: two mirrors of new.iso are named small\n" }
  })
}

test "a bad change of allowance exits with 2, and names its mirror" with scenarios {
  (changes, reason) = each(
    ([("walnut", "01T12")], "no mirror is named walnut"),
    ([("large", "06T00")], "a change of large's allowance is outside the run"),
    (
      [("large", "01T12"), ("small", "01T12"), ("large", "01T12")],
      "large's allowance changes twice at 2027-01-01T12:00:00.000Z",
    ),
  )
  list = changes.map(((mirror, when)) => {
    "\{\"mirror\": \"{mirror}\", \"at\": \"2027-01-{when}:00:00Z\", \"allowance\": \"20GB\"}"
  })

  with_tool(() => {
    field = "\"allowance_changes\": [{list.join(", ")}],"
    write_file(
      "bad.json",
      case_file("two-mirrors.json").replace(`"days": 5,`, `"days": 5,` + field),
    )
    expect run_command("bad.json") == CommandResult { exit_code: 2, stderr: "mirrors: {reason}\n" }
  })
}

// When a file moves

test "a peer that has just reset is offered a file before its report arrives" with scenarios {
  expect_case("peer-just-reset")
}

test "a busy file moves if the reserve for quiet releases shuts it out" with scenarios {
  expect_case(each("six-quiet-releases", "four-quiet-releases"))
}

test "a file that's there from the start moves before a download can strand it" with scenarios {
  expect_case(each("busy-from-the-start", "shared-from-the-start"))
}

test "two richer peers that are down delay a move by half an hour" with scenarios {
  expect_case("two-peers-down")
}

// Crashes and broken copies

test "a crash is charged to the month in which the mirror went down" with scenarios {
  expect_case(each("crash-before-reset", "crash-after-reset"), "--no-handovers")
}

test "a broken copy resumes, and a peer with no part is sent the whole file" with scenarios {
  expect_case(each("copy-broken-once", "copy-broken-twice", "copy-to-another-peer"))
}

test "a receiver that crashes at the last byte is sent a copy of 0 B" with scenarios {
  expect_case("crash-at-last-byte")
}

test "a copy that a lossy link breaks turns no more downloads away" with scenarios {
  with_tool(() => {
    output = run_command("two.json --loss 10").stdout
    expect output.contains("failed after 280.0 MB: link lost")
    expect output.contains("Downloads turned away: 19 of 100.") and output.contains("cost 1.0 GB.")
  })
}

test "another holder finishes a broken copy, and pays only for the rest" with scenarios {
  expect_case("other-holder-finishes")
}

// Several holders

test "README.md's example of two first mirrors turns nobody away" with scenarios {
  expect_case("shared-release")
}

test "two mirrors for each file carry the built-in example through 20 crashes" with scenarios {
  with_tool(() => {
    expect run_command("--crashes 20").stdout.contains("turned away: 214 of 8,109.")
    expect run_command("--crashes 20 --mirrors-per-file 2").stdout
      .contains("turned away: 0 of 8,109.")
  })
}

test "a file's requests go to its holders in rotation, and on to the next" with scenarios {
  expect_case("two-first-mirrors")
}

test "a download is turned away only if no holder can serve it, with each one's reason"
    with scenarios {
  expect_case("holders-down", "--no-handovers")
}

test "nothing is reserved for a file that starts on every mirror" with scenarios {
  expect_case("on-every-mirror")
}

test "a holder hands over its own copy, to a peer that has no other" with scenarios {
  expect_case("holder-moves")
}

test "two holders that choose the same peer end up on different ones" with scenarios {
  expect_case("two-holders-move")
}

test "a file doesn't wait for another holder's copies of other files" with scenarios {
  expect_case(each("behind-another-copy", "behind-seven-copies"))
}

// What became of each copy

test "a copy that outlasts the run is listed as still copying" with scenarios {
  expect_case("still-copying")
}

test "a sender that crashes at the last byte keeps the file until it's back and hears"
    with scenarios {
  expect_case(each("sender-stays-down", "sender-comes-back"))
}

test "only the copies that lead to where a file ends up are listed as moved" with scenarios {
  (name, seed) =
    each(("surplus-handed-on", 4111), ("later-copy-is-surplus", 841), ("first-copy-wins", 1273))
  expect_case(name, "--seed {seed}")
}

// Changes of allowance

test "README.md's example of a raise turns nobody away, with or without handovers" with scenarios {
  expect_case("changing-plans")
}

test "that example's cut, a day sooner, leaves January with what it has sent" with scenarios {
  with_tool(() => {
    write_file("sooner.json", case_file("changing-plans.json").replace("02-01T00", "01-31T00"))
    expect run_command("sooner.json").stdout
      .contains("2027-01-01   100.0 GB      0 B   100.0 GB     0 B      0 B")
  })
}

test "a change replaces the allowance, from the month that it's in" with scenarios {
  expect_case(each("allowances-change", "change-at-reset", "changes-while-down"), "--no-handovers")
}

test "a cut makes a file move, and a raise lets it stay" with scenarios {
  expect_case(each("cut-moves-file", "raise-keeps-file"))
}

test "a cut takes a month's allowance no lower than what was sent and promised" with scenarios {
  expect_case("deep-cuts", "--no-handovers")
}

test "a cut holds in full from the next reset, which a short month has on its last day"
    with scenarios {
  expect_case("cut-before-short-reset")
}
