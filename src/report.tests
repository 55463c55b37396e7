// The report of a made-up history, which has every outcome and reason.
import ./copies { Move }
import ./helpers { deal, new_year }
import ./history { Refusal, Spell, Tally }
import ./meter { Flow, Meter, Purpose }

const source = """
  \{
    "start": "2027-01-01", "days": 2,
    "mirrors": [
      \{ "name": "ann", "allowance": 100, "reset_day": 2, "used": 5 },
      \{ "name": "bob", "allowance": 40, "reset_day": 1 }
    ],
    "files": [
      \{ "name": "old", "size": 20, "mirror": "bob" },
      \{ "name": "new", "size": 10, "mirror": "ann",
        "release": \{ "at": "2027-01-01T09:00:00Z", "downloads": 9, "half_life": "1h" } }
    ],
    "crashes": [\{ "mirror": "bob", "at": "2027-01-01T08:00:00Z", "down_for": "90m" }]
  }
  """

const ann = MirrorId(0)
const bob = MirrorId(1)

fn send(edit meter: Meter, purpose: Purpose, size: Int, began: Moment) {
  meter.record(Flow { purpose, size, began, speed: 1 }, began + 1h)
}

// Bob's is overdrawn, which the report has to show: test/large.sh relies on that.
fn meters() -> List<Meter> {
  var anns = Meter.new(new_year, 2, 2, 5), bobs = Meter.new(new_year, 2, 1, 0)
  send(edit anns, :download, 30, new_year)
  send(edit anns, :copy_to_peer, 16, new_year)
  send(edit anns, :copy_to_peer, 27, new_year + 24h)
  send(edit bobs, :download, 40, new_year + 24h)
  send(edit bobs, :copy_to_peer, 3, new_year + 24h)
  [anns, bobs]
}

fn eventful_history() -> History {
  outcomes: List<Outcome> = [
    :broken(1, :link_lost),
    :broken(2, :sender_down),
    :broken(3, :receiver_down),
    :surplus,
    :moved(new_year + 90s),
    :unconfirmed,
    :copying,
  ]
  spell = Spell {
    file: FileId(1),
    refusals: [Refusal { mirror: ann, reason: :reserved }],
    first: new_year,
    last: new_year + 1h,
    downloads: 2,
  }

  exhausted = Refusal { mirror: ann, reason: :exhausted }
  down = Refusal { mirror: bob, reason: :down }
  History {
    meters: meters(),
    tallies: [
      Tally {
        requested: 1210,
        served: 1200,
        under_way: 1,
        cut_off: 4,
        turned_away: 5,
        holders: [bob],
      },
      Tally {
        requested: 29,
        served: 11,
        under_way: 7,
        cut_off: 3,
        turned_away: 8,
        holders: [ann, bob],
      },
    ],
    moves: outcomes.map(outcome => Move {
      file: FileId(1),
      origin: ann,
      from: ann,
      to: bob,
      began: new_year,
      deal: deal(),
      outcome,
    }),
    spells: [
      spell,
      Spell { ..spell, refusals: [exhausted, down], downloads: 6 },
      Spell { ..spell, file: FileId(0), refusals: [down], downloads: 5 },
    ],
  }
}

test "the report shows every figure of a history in its place" {
  baseline = History { meters: [], tallies: [Tally { turned_away: 20 }, Tally { turned_away: 1 }] }
  expect write(scenario.parse(source), eventful_history(), baseline) == """
    2 mirrors and 2 files, for 2 days from 2027-01-01.
    Usage reports are 1h late, and 0% of messages and copies are lost.

    Releases and crashes
      time              event
      2027-01-01 08:00  bob is down for 1h30m
      2027-01-01 09:00  new is released on ann

    Allowances
      mirror  month from  allowance  earlier  downloads  copies  left  used, day by day
      ann     2026-12-02      100 B      5 B       30 B    16 B  49 B  ······························▅
      ann     2027-01-02      100 B      0 B        0 B    27 B  73 B  ▃······························
      bob     2027-01-01       40 B      0 B       40 B     3 B  -3 B  ▁█·····························

    Handovers
      copy began        file  from  to   cost  expected relief  outcome
      2027-01-01 00:00  new   ann   bob  10 B            900 B  failed after 1 B: link lost
      2027-01-01 00:00  new   ann   bob  10 B            900 B  failed after 2 B: sender crashed
      2027-01-01 00:00  new   ann   bob  10 B            900 B  failed after 3 B: receiver crashed
      2027-01-01 00:00  new   ann   bob  10 B            900 B  copied, then deleted as a second copy
      2027-01-01 00:00  new   ann   bob  10 B            900 B  moved in 1m30s
      2027-01-01 00:00  new   ann   bob  10 B            900 B  copied, but the sender still has it
      2027-01-01 00:00  new   ann   bob  10 B            900 B  still copying

    Downloads turned away
      first             last              file  downloads  why
      2027-01-01 00:00  2027-01-01 01:00  new           2  ann was keeping the rest for handovers
      2027-01-01 00:00  2027-01-01 01:00  new           6  ann had too little allowance left; bob was down
      2027-01-01 00:00  2027-01-01 01:00  old           5  bob was down

    Files
      file  size  requested  served  turned away  cut off  under way  ends up on
      old   20 B      1,210   1,200            5        4          1  bob
      new   10 B         29      11            8        3          7  ann, bob

    Downloads turned away: 13 of 1,239. Without handovers it would be 21.
    Handovers completed: 1 of 7. Copies cost 46 B.

    """
}
