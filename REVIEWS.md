# Reviews

## 2027-01-09, at 6dd2066

One bug was found, and it's about speed. No wrong figure, lost file, overdraft or panic was seen.

### Bug: a large fleet that's short of allowance takes minutes

**Input.** 40 mirrors and 2,000 files for 90 days, with no loss or crashes. The donors give two
thirds of what's asked for.

    python3 -c 'import json; print(json.dumps({"start": "2027-01-01", "days": 90,
      "mirrors": [{"name": f"m{i}", "allowance": "5TB", "reset_day": 1 + i % 28} for i in range(40)],
      "files": [{"name": f"f{i}", "size": "1GB", "mirror": f"m{i % 40}", "per_day": 5}
                for i in range(2000)]}))' > short.json
    tmp/main short.json

**The right answer** is the report in about a minute at most. The same 900,191 requests take 37 s
when allowances are ample, and 14 s when files stay put. Mirrors that run short are what the program
is for, and nothing warns of a limit on a fleet's size.

**What it did.** It printed nothing for 10 minutes, and then a report with 3,864 handovers.

| Fleet | With 5TB each | With 20TB each | With 5TB and `--no-handovers` |
|-|-|-|-|
| 40 mirrors, 2,000 files | 598 s | 37 s | 14 s |
| 20 mirrors, 1,000 files | 158 s | 12 s | 5 s |

### For the owner to decide

README.md or NOTES.md admits each of these, so they aren't counted as bugs. Runs start on
2027-01-01, with resets on the 1st and the default network and seed, unless it says otherwise.

1. **A donor who stops giving takes its files out of service for good.** a (500GB) has a 1GB file
   wanted 10 times a day, b (10TB) is idle, and a changes to 0 on February 1. All 611 downloads in
   February and March are turned away, though a ended January with 181 GB left. A scenario can't
   give notice, or have another mirror fetch the file.
2. **Handovers can do far more harm than good.** a (100GB) has a 4GB file wanted 20 times a day, and
   b (200GB) a 10MB file wanted 200 times a day. In 31 days, 4,921 of 6,593 downloads are turned
   away, against 611 without handovers. Of 4,000 small random fleets with no faults, many of them
   short of allowance, 316 turned away more with handovers.
3. **A release on a mirror that has run out is lost until the reset.** a (100GB) and b (10TB) share
   a 1GB file wanted 20 times a day. That uses a up, though b could serve it all. A 100MB release on
   a on January 18 then has all 1,000 downloads turned away, while b has 9.5 TB left.
4. **A one-minute crash can cost the month.** a (100GB) releases a 4GB file at 12:00 (100 downloads,
   half-life 1m, then 10 a day), and crashes at 12:05:30 while copying it to b (10TB). It then turns
   away 315 downloads for "too little allowance left", while the report shows 61.1 GB left.
5. **A rush just before a reset can use up both months.** The run starts on January 31. A lone
   mirror (100GB) releases a 4GB file at 23:47 (25 downloads, half-life 10s, then 0.5 a day). It
   serves no new download in February, for which the report shows 4.2 GB sent and 95.8 GB left.
6. **After a deep cut, "Allowances" shows a size that the donor never chose.** A lone mirror (500GB)
   with a 1GB file wanted 10 times a day is cut to 50GB on January 20. January shows an allowance of
   206.0 GB and 0 B left, with no sign in that row that it's 156 GB above the donor's figure. This
   is the first open question in NOTES.md.
7. **Many seldom wanted files exhaust a mirror.** a (100GB) has 200 files of 1GB, each wanted 0.05
   times a day. In 31 days, 213 of 312 downloads are turned away, while b (10TB) sends nothing.

### What was tried

- 12,000 random scenarios, with up to 6 mirrors, changes and crashes at and just before resets, up to
  80% loss, and transfers that last for days. A separate script checked each report: nothing
  overdrawn, each month's allowance, counts that add up, relief above cost, enough holders, and the
  figure without handovers. Dropping a change, and reversing the list, altered no earlier handover or
  refusal.
- 4,000 small fleets with no faults. Thirteen of those with long refusals beside a peer with room, or
  with the most moves or harm, were read by hand. Each came down to a documented rule or gap.
- About 120 odd sizes, times, lengths of time and names. The years 1, 1969 and 9998, 1 PB at 1 B a
  second, `--crashes 65535`, `--loss 100` and the extreme seeds.
- A scenario that's empty, cut short, doubled, piped in or reached through a link, or that has a
  byte-order mark or a repeated field.
- Fleets of up to 200 mirrors, or 20,000 files. Size alone is slow too, though far less so: 5
  mirrors with 20,000 files and ample allowances took 108 s for 30 days and 1.2 million requests.

## 2027-01-09, a second look, at 04ee157

This looked where the review above didn't, and found two more bugs. The code hasn't changed since
that review, so its bug stands too. No wrong figure, lost file, overdraft or panic was seen.

### Bug 1: a file is refused for 12 hours beside a peer that would take it

**Input.** There's no loss or crash. a and b both want to hand `big` to c, and a gets there first.

    {"start": "2027-01-01", "days": 3, "network": {"copy_speed": "1MB"},
     "mirrors": [{"name": "a", "allowance": "2TB", "reset_day": 1},
                 {"name": "b", "allowance": "2TB", "reset_day": 1},
                 {"name": "c", "allowance": "100TB", "reset_day": 1}],
     "files": [{"name": "big", "size": "50GB", "mirrors": ["a", "b"],
                "release": {"at": "2027-01-01T12:00:00Z", "downloads": 400, "half_life": "12h"}},
               {"name": "small", "size": "1GB", "mirror": "b",
                "release": {"at": "2027-01-01T13:00:00Z", "downloads": 1000, "half_life": "6h"}}]}

**The right answer** is that `small` goes to c within about an hour of its release, and hardly any
of its downloads are turned away. It's busy, b expects to run out and has reserved its copy, and c
is up with over 90 TB left. NOTES.md says "A file goes at once to a peer that can carry it until
that peer's reset." With `big` on b alone, `small` does leave at 13:21, and none is turned away.

**What it did.** `small` stayed on b until after a's copy of `big` had reached c, and 610 of its 998
downloads were turned away. Seeds 1 to 10 lose from 505 to 625.

    2027-01-01 12:20  big    a     c   50.0 GB         400.0 GB  moved in 13h53m22s
    2027-01-02 02:56  small  b     c    1.0 GB           7.1 TB  moved in 16m41s

    2027-01-01 15:03  2027-01-02 03:13  small        610  b was keeping the rest for handovers

A trace in a scratch copy shows b offering `big` to c every 35 minutes all that time, and never
`small`. NOTES.md allows each offer and each 30-minute rest, but not the wait that they add up to.
It happens at the default copy speed too: with `big` at 200GB, `small` waits until 15:46, and 267 of
its downloads are turned away by then.

### Bug 2: a fleet with every file on every mirror takes minutes, though nothing can move

**Input.** 40 full mirrors of 2,000 files for 90 days, with ample allowances and 179,993 requests.

    python3 -c 'import json; print(json.dumps({"start": "2027-01-01", "days": 90,
      "mirrors": [{"name": f"m{i}", "allowance": "20TB", "reset_day": 1 + i % 28} for i in range(40)],
      "files": [{"name": f"f{i}", "size": "1GB", "mirror": f"m{i % 40}", "per_day": 1}
                for i in range(2000)]}))' > full.json
    out/mirrors full.json --mirrors-per-file 40

**The right answer** is the report in well under a minute, as with one mirror for each file. Full
mirrors are an ordinary setup, and such files are never busy, reserved for or moved. No mirror is
short here, so this isn't the first review's bug.

**What it did.** It took nearly 6 minutes to report no handover and no download turned away. Reports
that are a day late also take it to 4 GB of memory. These are times of the release build, with up to
three runs at once on four cores.

| Options | Time | Peak memory |
|-|-|-|
| none | 12 s | 12 MB |
| `--mirrors-per-file 40` | 342 s | 212 MB |
| `--mirrors-per-file 40 --no-handovers` | 96 s | 24 MB |
| `--mirrors-per-file 40 --report-delay 1d` | 335 s | 4,213 MB |

### More for the owner to decide

Each of these follows from README.md or NOTES.md, so they aren't counted as bugs. The runs have the
same defaults as in the first list and last 31 days, and releases are at 12:00 on January 1.

8. **A batch of releases can shut a mirror that has sent nothing.** a (100GB) releases 25 files of
   4GB, each wanted once (half-life 1h), and b (10TB) is idle. All 25 downloads are turned away for
   the reserve, nothing moves, and a ends with 100 GB left. Without handovers all are served.
9. **Copies can take nearly all of a donation.** The same mirrors have 50 releases of 2GB, each
   wanted twice (half-life 6h). a spends 96 GB on 48 copies, since two requests count as a trend.
   98 of 100 downloads are turned away, against 50 without handovers.
10. **A forecast that runs high sends a file to a mirror that can't carry it.** In bug 1's case with
    `big` at 200GB and the default copy speed, c later hands `small` to a, which is almost spent. 406
    more of its downloads are turned away there, while c ends with 38.9 TB left.
11. **A run's first download can strand a file for the month.** Forecasts start from nothing,
    whatever `per_day` says. a (100GB, 93GB `used`) has a 4GB file wanted 20 times a day. It serves
    one download with bytes that could have sent the file to b (10TB), and turns away the other 635.
12. **Peers that are down can cost most of a rush.** a (100GB) releases a 1GB file (1,000 downloads,
    half-life 2h). 20 peers (20TB) went down at 11:00 for two days, and one (10TB) is up. The copy
    starts at 17:05, after a wait for each of the 20, and 713 downloads are turned away.

### What was tried

- 4,000 random scenarios with up to 12 mirrors, for up to 130 days, with 34,578 copies among them.
  They had latency of up to 3 hours, reports up to 45 days late, up to 90% loss, 200 crashes of 0
  seconds to 40 days, and 100 changes of allowance. A separate script checked the billing months and
  each chart's length against Python's calendar, in 2000, 2027, 2028 and 2100. It also checked that
  "ends up on" agrees with the handovers' outcomes, and that the refusals' rows add up for each file.
- 5,000 small fleets with one 1PB peer, searched for a file that the reserve shuts out for over 4
  hours before its first copy to that peer. None was found. Bug 1 came from reading the code.
- Other kinds of size. A run of 100 years took 19 s, a rush of 5 million downloads 2 s, and 300
  crashes among 900,000 slow downloads 9 s. 400 mirrors with 10 files and 307 requests took 68 s for
  30 days. 100 mirrors with 2,000 files on three each took 1.8 GB with reports 2 days late.
- README.md's figures for `--crashes 20` and for an earlier cut, a full or closed output, a folder as
  the scenario, and the report piped back in.

As the issue asked, README.md's proved section wasn't checked again.
