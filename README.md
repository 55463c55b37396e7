# Mirrors with monthly allowances

Volunteers who mirror an open source project's downloads often have a cap on what their servers may
send in a month, and a new release can use one up in an afternoon. This command simulates mirrors
that help each other. Each one forecasts its spending, hands busy files to peers with more to spare,
and reserves enough to send them. Their allowances reset on different days, the network delays
reports, loses messages and breaks copies, and mirrors crash.

It's for someone who looks after such mirrors, or is designing rules for them, and wants to know
whether the donated allowances would last through a release. You describe the mirrors and the files,
and it reports each allowance, each handover and every download that was turned away. It serves no
real files and uses no network.

## Running it

A run starts from a *scenario*. In this one, examples/two-mirrors.json, a release lands on a small
mirror while its only peer is down:

    {
      "start": "2027-01-01",
      "days": 5,
      "mirrors": [
        { "name": "small", "allowance": "30GB", "reset_day": 1 },
        { "name": "large", "allowance": "500GB", "reset_day": 4, "used": "100GB" }
      ],
      "files": [
        {
          "name": "new.iso", "size": "1GB", "mirror": "small",
          "release": { "at": "2027-01-01T12:00:00Z", "downloads": 100, "half_life": "6h" }
        }
      ],
      "crashes": [{ "mirror": "large", "at": "2027-01-01T11:00:00Z", "down_for": "6h" }]
    }

Build the command and run the scenario, from the top of the project:

    stet release -o out/mirrors
    out/mirrors examples/two-mirrors.json

The report shows that the small mirror stops serving with just enough left for one copy, and hands
the file over once its peer is back:

    2 mirrors and 1 file, for 5 days from 2027-01-01.
    Usage reports are 1h late, and 0% of messages and copies are lost.

    Releases and crashes
      time              event
      2027-01-01 11:00  large is down for 6h
      2027-01-01 12:00  new.iso is released on small

    Allowances
      mirror  month from  allowance   earlier  downloads  copies      left  used, day by day
      small   2027-01-01    30.0 GB       0 B    29.0 GB  1.0 GB       0 B  █████··························
      large   2026-12-04   500.0 GB  100.0 GB    52.0 GB     0 B  348.0 GB  ····························▃▃▃
      large   2027-01-04   500.0 GB       0 B        0 B     0 B  500.0 GB  ▁▁·····························

    Handovers
      copy began        file     from   to       cost  expected relief  outcome
      2027-01-01 17:30  new.iso  small  large  1.0 GB         399.0 GB  moved in 51s

    Downloads turned away
      first             last              file     downloads  why
      2027-01-01 15:06  2027-01-01 16:32  new.iso         19  small was keeping the rest for handovers

    Files
      file       size  requested  served  turned away  cut off  under way  ends up on
      new.iso  1.0 GB        100      81           19        0          0  large

    Downloads turned away: 19 of 100. Without handovers it would be 70.
    Handovers completed: 1 of 1. Copies cost 1.0 GB.

The allowances come from a meter of the bytes that really left, which the mirrors can't see.
*Earlier* is what the month had used before the run, and a dot is a day outside the run. A download
is *cut off* if its mirror crashes, and *under way* if the run ends first. A file *ends up on* its
*holders*, which are the mirrors, up or down, that have all of it. A copy counts as *moved* only if
it led to one of those. A complete copy that turns out to be one too many is *surplus*, and once
it's gone the report lists it as "copied, then deleted as a second copy".

With no scenario, the command runs examples/release-day.json, which has five mirrors. Options change
the conditions of any run, and `--help` lists them:

    out/mirrors                    # five mirrors and a release day
    out/mirrors --no-handovers     # the same requests, with every file left where it starts
    out/mirrors --seed 7 --report-delay 12h --loss 40 --crashes 20

The same options always give the same run. The command exits with 2 for a bad option or scenario,
and with 3 if the report couldn't be written.

A run of 40 mirrors and 2,000 files for 90 days takes about half a minute and 30 MB, even if the
mirrors are short of allowance or each has every file. The script slow/fleets.sh times those.

## Writing a scenario

A scenario is a JSON file like those in examples/. Sizes are like `"1.5GB"`, up to 1 PB, and lengths
of time are like `"90m"` or `"2d"`. Dates and billing months are in UTC.

| Field | Meaning |
|-|-|
| `start`, `days` | These give the first date, and how long to run. |
| `mirrors` | Each has a `name`, an `allowance`, a `reset_day` from 1 to 31, and optionally what it has already `used`. |
| `files` | Each has a `name`, a `size`, its first `mirror` or a list of distinct `mirrors`, and optionally an average of downloads `per_day` and a `release`. |
| `release` | The file appears `at` this time, and draws a rush of `downloads`, half of them in each `half_life`. |
| `crashes` | These are optional. Each has a `mirror`, a time `at`, and how long it's `down_for`. |
| `allowance_changes` | These are optional, and may be in any order. Each has a `mirror`, a time `at` within the run, and its new `allowance`. A mirror can't have two at the same moment. |
| `network` | This is optional, and may set the most `latency` of a message (2s), the extra `report_delay` (1h), `loss_percent` (0), and each transfer's `download_speed` (5MB) and `copy_speed` (20MB) a second. |

## Several mirrors for one file

A file that starts on several mirrors outlasts one of them being down or out of allowance. Give it
`"mirrors": ["small", "medium"]` in place of `"mirror"`, as examples/shared-release.json does. There
the release lands while medium is down. Small serves it and hands its own copy on, and medium keeps
the other. This is part of the report:

    Releases and crashes
      time              event
      2027-01-01 11:00  medium is down for 6h
      2027-01-01 12:00  new.iso is released on small, medium

    Handovers
      copy began        file     from   to       cost  expected relief  outcome
      2027-01-01 12:15  new.iso  small  large  1.0 GB           2.0 GB  moved in 52s

    Files
      file       size  requested  served  turned away  cut off  under way  ends up on
      new.iso  1.0 GB        100     100            0        0          0  medium, large

Requests take turns among the file's holders, and go on to the next if one is down or refuses. If
none can serve a download, "why" gives each one's reason, as in `a was down; c had too little
allowance left`.

`--mirrors-per-file N` tops up every file to at least N first mirrors, with those that follow its
first listed one in the scenario. With `--crashes 20`, the built-in example turns away 214
downloads. Add `--mirrors-per-file 2`, and it turns away none.

## Changing an allowance

A donor may change its plan, or give more for a release. In examples/changing-plans.json, small
gives 200 GB for the month of a release, and goes back to 30 GB at its next reset:

    "allowance_changes": [
      { "mirror": "small", "at": "2027-01-28T09:00:00Z", "allowance": "200GB" },
      { "mirror": "small", "at": "2027-02-01T00:00:00Z", "allowance": "30GB" }
    ]

This is part of the report. Each month shows the allowance that it ended with, or had when the run
ended, and "left" and the whole chart go by that.

    Releases and crashes
      time              event
      2027-01-28 09:00  small's allowance changes to 200.0 GB
      2027-01-28 12:00  new.iso is released on small
      2027-02-01 00:00  small's allowance changes to 30.0 GB

    Allowances
      mirror  month from  allowance  earlier  downloads  copies      left  used, day by day
      small   2027-01-01   200.0 GB      0 B   100.0 GB     0 B  100.0 GB  ···························▄▄▅▅
      small   2027-02-01    30.0 GB      0 B        0 B     0 B   30.0 GB  ▁▁▁·························

The new size may be larger, smaller or 0. It holds from the month that `at` is in, and the midnight
of a reset belongs to the new month. What the month has used still counts, and the reset day stays.
The mirror acts on a change from that moment, or from its restart if it's down, and its peers learn
of it from the usual reports and answers. The run without handovers has the same changes.

**A cut can't take back what's already sent or promised.** If small went back to 30 GB a day sooner,
January would show an allowance of 100.0 GB, with 0 B left, and small would serve nothing more until
February. Transfers that have started still finish, so any bytes that they have yet to send as the
month or the run ends are in its allowance too, and show as left.

## The rules that a mirror follows

The rules are in src/mirror.stet and src/mirror/, which know nothing of the simulation. NOTES.md has
their finer points.

- **Promise first.** A download or a copy is entered in the mirror's *ledger*, in full, before it
  starts. So a mirror always knows what it has left, however late its peers hear of it.
- **Forecast.** A file's pace over the last few days is expected to go on, and a surge in the last
  hour to fade. A file that's there from the start begins with a history of its `per_day`, shared
  equally among its first mirrors, which fades like any other. A release begins with none. Every
  hour a mirror reports its forecast, and what it has left, to its peers.
- **Reserve.** It keeps back one copy's worth of each busy file, or the rest of a broken copy if a
  whole one no longer fits. A file is *busy* if it's in demand, or has just been released.
- **Trade.** A mirror that expects to run out offers the busy file whose move would gain most. The
  *relief* is the bytes of that file's downloads that won't fit in its allowance, or that its
  reserve for new releases shuts out, and that the peer can afford this month. The *cost* is the
  bytes that the copy has to send. Reports are late, so the peer weighs the offer with its own fresh
  figures, and the sender does so again before it copies. A peer with no report on its present month
  is asked too.
- **Resume.** A receiver keeps the bytes of a broken copy, as a *part* of the file, and a later copy
  sends only the rest.
- **Keep until confirmed.** Each copy gives its receiver a higher *title* to the file, and a mirror
  deletes a file only on hearing of a higher title. So an old confirmation can't lose a file that
  has since come back.
- **One copy each.** Each holder forecasts, reserves and trades for its own copy. A title names the
  first mirror that its copy comes from, its *origin*, and is higher only than titles of that
  origin. A mirror holds one copy of a file at most. So it declines another holder's, and drops one
  that arrives all the same without confirming it. If it declines because another holder's copy is
  on its way, only that file waits, and the sender goes on to its others. A file that starts on
  every mirror stays there, with no reserve.

## Where it falls short

- **Handovers can turn away more downloads than they save.** The aim is bytes served this month, so
  a large file can use up a peer that would have served many small ones, above all where the mirrors
  together are short.
- **A sender's crash can strand a file.** It costs the copy's whole promise, however little was
  sent. If that leaves less than the rest of the copy, the file stays until its mirror's reset.
- **So can a cut.** One that leaves less than a copy takes the reserve too, and the file can be
  neither served nor moved until a reset or a raise gives its mirror enough.
- **A release that lands on a spent mirror is lost until the reset.** A mirror with less left than
  one copy can neither serve the file nor send it away, however much its peers have to spare.
- **A rush just before a reset can use up both months.** A download that's still going at the reset
  counts in full against each. The mirror may then refuse downloads for a month in which it has sent
  very little.
- **A batch of releases can shut a mirror that has sent nothing,** since it reserves a copy of each
  for a day. If each is asked for just twice, that counts as a trend, and the mirror can spend
  nearly all its allowance on copies.
- **A forecast that runs high can send a file to an almost spent mirror.** Its holder expects to run
  out, and hands it to a peer that soon turns its downloads away, though the holder could have
  served them.
- **Each peer that's down can delay a move by 15 minutes,** which is how long a sender waits for an
  answer. Twenty such peers can cost most of a rush.
- **Many seldom wanted files can exhaust a mirror without moving,** since only busy files move.
- **A holder ignores what the others have left.** It may pay to move its copy, though another
  holder could have served every request.
- **A retry can wait for as long as three other peers are down.** Once a peer has declined a file
  for another holder's copy, every other offer comes first, even one to a peer that was silent.

Forecasts are estimates: a release's starts low, and runs high for a few days after its rush. So a
move can turn out not to have been needed, and a peer can decline for days a file that it could have
carried.

## What's proved

`stet prove` checks the statements below for every input. They cover steps that finish, since a
panic stops the run, and they rely on some things that the next section lists as only tested. The
rules are numbered as in NOTES.md.

These hold of one mirror, for any requests, messages, restarts and changes of allowance:
- **Rule 1: it keeps within its allowance.** Every download and copy is promised in full before it
  starts, and nothing else is. Bytes are promised only if the month's total then fits in what the
  donor wants to give. A promise stands until its transfer ends, or until a restart charges all of
  it to the month in which the mirror went down. Spending is forgotten only at a reset.
- **Only the donor changes the allowance.** A change leaves spending, promises and the reset as they
  were. After a cut, the allowance is above the donor's figure only as far as the bytes already
  spent and promised.
- **Rule 2: a move pays for itself.** A copy starts only for a busy file, when the peer that was
  offered it accepts. It sends just the bytes that the peer says it lacks, and its expected relief
  is more than those. The relief is worked out as under "Trade" above, from the sender's present
  figures and those in the acceptance.
- **It tells its peers the truth.** Its reports and acceptances have its true figures, counting the
  files that it's expecting. A late report never replaces a newer one that it still remembers.
- **Rule 3: it keeps a file until it's confirmed elsewhere.** It deletes its copy only when a
  message confirms a higher title to it. It serves and confirms only complete files, and a copy
  completes a file only if no byte is missing. A part grows only by the bytes that follow on from
  it, and is kept, even through a crash, until the file is complete.
- **Rules 4 and 5: it keeps its reserve, and refuses only when it has to.** A download is refused if
  and only if it wouldn't fit beside the reserve. If the mirror has peers and could pay to send a
  busy file away, whole or to finish a part, it still can after any download. Files count as busy
  as NOTES.md says.
- **Several holders.** Its regular look for a move offers no copy to a peer that it has noted as
  having another holder's. It accepts no file that it holds, nor one with several first mirrors that
  it's expecting from another holder. A file that counts as starting on every mirror is never
  reserved for or copied.
- **Part of rule 7.** If it's offered a file with several first mirrors while expecting it from
  another holder, it gives that as its reason. A sender that gets that answer doesn't rest the peer.

This holds of the mirrors together:
- **Rule 3.** No mirror's step loses the last copy handed down from a first mirror, provided that
  every confirmation came from a real copy. While there's a copy from each first mirror, the file
  is on at least as many mirrors as it started on.

These hold of the simulation:
- **The meter misses nothing.** Whatever a transfer has sent goes on its mirror's meter, once,
  whether it finishes, breaks, is cut off or is still going at the end. The months add up to what's
  on the meter.
- **Rule 5.** A download is turned away only if every holder is down, or has too little left beside
  its reserve.
- **Part of rule 6.** Each file's count of requests is the sum of those served, cut off, turned away
  and still under way.

## What's only tested

`stet test --scripts` runs the tests. The proofs take these things as given:
- The reset dates and the forecasts are right.
- The right files count as new releases, and as starting on every mirror.
- A mirror is told the truth about its allowance, a file's size and first mirrors, the bytes that a
  transfer sent, and when it went down.
- A mirror has rightly noted its peers' files and parts, and goes on expecting a file that it has
  accepted for the right time.
- Each transfer has the right size, speed and purpose, and each mirror is down at the right times.

No proof covers these:
- **Rules 1 and 3 hold over a whole run.** The bytes really sent stay within each allowance, and no
  file is on too few mirrors. Three mirrors are tested together while any message may be lost, or
  replayed weeks later. Runs of generated scenarios are audited as they go: every file has enough
  holders, every transfer has its promise, and no ledger counts less than its meter. In a first
  month without crashes, the two agree to the byte.
- **Worthwhile moves do happen,** even when some peers are down or haven't reported. The right file
  and peer are chosen, a mirror waits as long as it should, and surplus copies are deleted in the
  end.
- **The rest of rule 7 holds.** A sender whose file was declined for another holder's copy goes on
  to offer its other files, and retries last.
- **A broken copy resumes** with no byte sent twice, and a receiver that crashes is left with the
  bytes that had reached it.
- **A change of allowance** reaches its mirror at the right moment, and makes no difference before
  it. The report shows the right allowance for each month.
- **The rest of rule 6 holds.** Every request is counted, and rightly as served or cut off. Every
  copy and its outcome are listed, and so are the rows and reasons under "Downloads turned away".
  Each byte falls in the right day and month, and the report prints each figure in its place.
- **Rule 8 holds,** and the right copies are listed as moved. Runs that lose nearly every
  confirmation are checked against the files that each mirror really gained and deleted.
- **The simulation follows its scenario.** It reads the file, tops up first mirrors, generates
  requests, tries the holders in order, and delays and loses messages as described. Each mirror does
  its rounds every 5 minutes.

Three more things are checked during every run, which panics otherwise. No transfer is charged more
than was promised, no two open transfers share a promise, and each request finds the holder whose
turn it is.
