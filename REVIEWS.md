# Reviews

## 2027-01-09, at 6dd2066

One bug was found, and it's about speed. No wrong figure, lost file, overdraft or panic was seen.

### Bug: a large fleet that's short of allowance takes minutes

**Input.** 40 mirrors and 2,000 files for 90 days, with no loss or crashes. The donors give two
thirds of what's asked for.

    python3 -c 'import json; print(json.dumps({"start": "2027-01-01", "days": 90,
      "mirrors": [{"name": f"m{i}", "allowance": "5TB", "reset_day": 1 + i % 28} for i in range(40)],
      "files": [{"name": f"f{i}", "size": "1GB", "mirror": f"m{i % 40}", "per_day": 5}
                for i in range(2000)]}))' > short.json
    tmp/main short.json

**The right answer** is the report in about a minute at most. The same 900,191 requests take 37 s
when allowances are ample, and 14 s when files stay put. Mirrors that run short are what the program
is for, and nothing warns of a limit on a fleet's size.

**What it did.** It printed nothing for 10 minutes, and then a report with 3,864 handovers.

| Fleet | With 5TB each | With 20TB each | With 5TB and `--no-handovers` |
|-|-|-|-|
| 40 mirrors, 2,000 files | 598 s | 37 s | 14 s |
| 20 mirrors, 1,000 files | 158 s | 12 s | 5 s |

### For the owner to decide

README.md or NOTES.md admits each of these, so they aren't counted as bugs. Runs start on
2027-01-01, with resets on the 1st and the default network and seed, unless it says otherwise.

1. **A donor who stops giving takes its files out of service for good.** a (500GB) has a 1GB file
   wanted 10 times a day, b (10TB) is idle, and a changes to 0 on February 1. All 611 downloads in
   February and March are turned away, though a ended January with 181 GB left. A scenario can't
   give notice, or have another mirror fetch the file.
2. **Handovers can do far more harm than good.** a (100GB) has a 4GB file wanted 20 times a day, and
   b (200GB) a 10MB file wanted 200 times a day. In 31 days, 4,921 of 6,593 downloads are turned
   away, against 611 without handovers. Of 4,000 small random fleets with no faults, many of them
   short of allowance, 316 turned away more with handovers.
3. **A release on a mirror that has run out is lost until the reset.** a (100GB) and b (10TB) share
   a 1GB file wanted 20 times a day. That uses a up, though b could serve it all. A 100MB release on
   a on January 18 then has all 1,000 downloads turned away, while b has 9.5 TB left.
4. **A one-minute crash can cost the month.** a (100GB) releases a 4GB file at 12:00 (100 downloads,
   half-life 1m, then 10 a day), and crashes at 12:05:30 while copying it to b (10TB). It then turns
   away 315 downloads for "too little allowance left", while the report shows 61.1 GB left.
5. **A rush just before a reset can use up both months.** The run starts on January 31. A lone
   mirror (100GB) releases a 4GB file at 23:47 (25 downloads, half-life 10s, then 0.5 a day). It
   serves no new download in February, for which the report shows 4.2 GB sent and 95.8 GB left.
6. **After a deep cut, "Allowances" shows a size that the donor never chose.** A lone mirror (500GB)
   with a 1GB file wanted 10 times a day is cut to 50GB on January 20. January shows an allowance of
   206.0 GB and 0 B left, with no sign in that row that it's 156 GB above the donor's figure. This
   is the first open question in NOTES.md.
7. **Many seldom wanted files exhaust a mirror.** a (100GB) has 200 files of 1GB, each wanted 0.05
   times a day. In 31 days, 213 of 312 downloads are turned away, while b (10TB) sends nothing.

### What was tried

- 12,000 random scenarios, with up to 6 mirrors, changes and crashes at and just before resets, up to
  80% loss, and transfers that last for days. A separate script checked each report: nothing
  overdrawn, each month's allowance, counts that add up, relief above cost, enough holders, and the
  figure without handovers. Dropping a change, and reversing the list, altered no earlier handover or
  refusal.
- 4,000 small fleets with no faults. Thirteen of those with long refusals beside a peer with room, or
  with the most moves or harm, were read by hand. Each came down to a documented rule or gap.
- About 120 odd sizes, times, lengths of time and names. The years 1, 1969 and 9998, 1 PB at 1 B a
  second, `--crashes 65535`, `--loss 100` and the extreme seeds.
- A scenario that's empty, cut short, doubled, piped in or reached through a link, or that has a
  byte-order mark or a repeated field.
- Fleets of up to 200 mirrors, or 20,000 files. Size alone is slow too, though far less so: 5
  mirrors with 20,000 files and ample allowances took 108 s for 30 days and 1.2 million requests.
