# Notes

## Rules that must always hold
1. No donor pays for extra traffic: in each billing month, what a mirror has sent and promised, in
   downloads and copies, is within its allowance, whenever it crashes.
2. A copy starts only when its expected relief exceeds its cost: the bytes that it has to send.
3. A file is never on fewer mirrors than it started on: a holder keeps its copy until another mirror
   has confirmed every byte of that copy. A part of a file is never served or confirmed.
4. Downloads never use up the bytes that a mirror has reserved for sending its busy files away.
5. A download is turned away only if every holder is down or has to refuse it. A mirror refuses a
   file that it holds only if rule 1 or rule 4 makes it.
6. The report hides nothing: every download asked for and every copy started is in it.
7. A decline because another holder's copy is on its way never stops the sender from offering that
   peer its other files.
8. Once no surplus copy is left, the rows listed as moved lead from a file's first mirrors to
   exactly those that it ends up on.

## Other rules that a user would notice
These add to what SPEC.md and README.md say.

### Files and downloads
- A file lands whole on each of its first mirrors at no cost, even one that's down or spent.
  `--mirrors-per-file` wraps round the scenario's list, skips the mirrors that a file already has,
  and applies to the run without handovers too.
- With N first mirrors, a file's requests start with the 1st to the Nth of its present holders in
  rotation, in the scenario's order, and wrap round. Each holder forecasts from those that reach it.
  A downloader that's turned away by all of them, or cut off, doesn't come back.
- Each transfer has the full speed to itself, and finishes even if its mirror deletes the file. Loss
  doesn't affect downloads.
- A file may have up to a billion downloads a day, or in its rush.

### Allowances
- Only downloads and copies to peers count against an allowance. Receiving a copy is free, and so
  are reports and the other small messages.
- A reset is at midnight UTC, which belongs to the new month for a crash too. A month too short for
  the reset day resets on its last day.
- A transfer that's still sending at a reset counts against both months in the ledger. One that a
  crash cuts off is charged in full to the month in which the mirror went down, and to no later one.
  So a mirror may refuse downloads while the meter shows bytes left.
- A change of allowance comes before all else at its moment. After a cut below what's sent and
  promised, whatever a broken transfer frees goes back to the donor, and the next month has the new
  size, or what's still promised if that's more. A handover that's been accepted goes ahead though
  its receiver's allowance is then cut, if the sender can still pay for the copy.

### Busy files and the reserve
- A file is busy if at least 5 more downloads are expected before the reset, or if it was released
  on this mirror in the last day, but never if it starts on every mirror. A single request isn't a
  trend unless the file has other history. A mirror works this out every 5 minutes, at a reset and
  at a restart, and for one file whenever it's asked for or arrives.
- A mirror with no peers reserves nothing. For a file larger than all that it has left, it reserves
  the largest rest of a broken copy that fits, or else nothing.

### Weighing a move
- Relief counts a peer's spare bytes of this month in full, even if they expire before the copy is
  done, but leaves the peer room for one whole copy onward. A peer that's short next month may send
  the file straight back.
- While the reserve alone makes a mirror refuse a busy file, and the mirror has releases in their
  first day, that file's relief is at least its downloads expected from the end of the copy until
  the first of those days ends, or the reset if that's sooner. The file's own release counts as one,
  and so does one that's on every mirror or too large to reserve for. It's still limited to the
  whole downloads that the peer can afford.
- A file goes at once to a peer that can carry it until that peer's reset. Otherwise it waits until
  it's about 2 hours from using up its share, or that share can't pay for one more download, and
  goes only to a peer with over twice as much.

### Offers
- A mirror looks for a move every 5 minutes. It waits 15 minutes for an answer to an offer, and an
  hour for a confirmation. A peer that was silent or declined then rests: it gets no offer for 30
  minutes. If it declined because it's expecting the file from another holder, only that file rests,
  and only for that peer. Offering it there again is a retry, until the peer accepts or declines it
  for another reason, or the sender crashes or gives the file up.
- A look makes at most one new offer. These choose it, each settling the ties of the one before:
  1. Retries come behind every other offer, even one to a peer that was silent.
  2. Peers whose reports show room come first, then those with no report on their present month,
     and last those that were silent, the longest ago first. A peer counts as silent until a report
     or an answer that it made later arrives.
  3. A retry that has waited more whole half hours comes first, so that none waits for good.
  4. The move that gains most comes first, and then the peer with more to spare. A peer with no
     report is weighed as if it could afford anything. Of several such, the first in the scenario is
     asked.
- A holder doesn't offer its copy to a peer that it knows has another holder's, and drops an offer
  or a wait for a confirmation on learning so. It goes by the scenario until it has a report or an
  answer that the peer made since the file appeared, and then by the newest of those.
- A peer declines a file that it holds. It also declines one that it's expecting from another
  holder, even of a surplus copy, unless the file has just one first mirror.

### Parts and surplus copies
- A broken copy costs the bytes that it sent, and any sender may finish its part, with only enough
  left for the rest. A receiver that crashes just as the last byte arrives has a part with every
  byte, which takes a copy of 0 B to complete. A sender knows of a peer's part from what it sent
  itself, and from that peer's reports and answers. If its own crash hid how far a copy got, it
  chooses its offer as if the peer had every byte, but reserves by what it knew when the copy began.
- If confirmations are lost, two mirrors may hold the same copy until a report settles which keeps
  it. If two holders' copies reach one mirror, it keeps the first to be complete, and the other's
  sender keeps the file and may offer it elsewhere.

### Crashes
- A crash keeps a mirror's ledger, files, parts and request counts, and what it knew of its peers'
  parts. It loses transfers, handovers and all else that it knew of its peers, so it goes by the
  scenario again for who holds a file.
- All mirrors and their hosts agree on the time, and a host tells its mirror, at a restart, when it
  went down.
- `--crashes` adds up to 65,535 crashes, each lasting from a minute to 12 hours.

### The report
- Each attempt at a copy has its own row. A complete one is listed as moved, and counted as
  completed, only if its sender has let go, it gave its receiver the file, and it or a copy handed
  on from it is still there when the run ends. Of two that reach one mirror, the first to be
  complete gave it the file. Any other whose sender has let go is listed as deleted. So is one that
  its receiver dropped for another holder's, and the rest of a copy whose receiver got the file from
  another mirror and gave it up meanwhile. While its sender keeps the file, a copy is listed as
  deleted if its receiver let go without handing it on, though only one is for each such deletion.
- After a cut, "Allowances" goes by the meter for what was sent and promised, and the change's own
  row shows what the donor asked for.
- "Why" gives the holders' reasons in the scenario's order. A new row begins when that changes, or
  after a download has got through.
