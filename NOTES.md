# Notes

## Open questions
This was decided without the owner.
- **In what order do retries come among themselves,** after a peer has declined several files that
  it's expecting from another holder? In the usual order, except that one that has waited more whole
  half hours goes ahead of those that gain more. Otherwise six retries could take every look, and a
  seventh file would wait for hours though its other copy had broken, against rule 7.

## Rules that must always hold
1. No donor pays for extra traffic: in each billing month, what a mirror has sent and promised, in
   downloads and copies, is within its allowance, whenever it crashes.
2. A copy starts only when its expected relief exceeds its cost: the bytes that it has to send.
3. A file is never on fewer mirrors than it started on: a holder keeps its copy until another mirror
   has confirmed every byte of that copy. A part of a file is never served or confirmed.
4. Downloads never use up the bytes that a mirror has reserved for sending its busy files away.
5. A download is turned away only if every holder is down or has to refuse it. A mirror refuses a
   file that it holds only if rule 1 or rule 4 makes it.
6. The report hides nothing: every download asked for and every copy started is in it.
7. A decline because another holder's copy is on its way never stops the sender from offering that
   peer its other files.
8. Once no spare copy is left, the rows listed as moved lead from a file's first mirrors to exactly
   those that it ends up on.

## Other rules that a user would notice
- Each first mirror has the whole file from the start, or from its release, at no cost, even if it's
  down. A holder is a mirror, up or down, that has the whole file.
- `--mirrors-per-file` adds the mirrors that follow a file's first listed one in the scenario's
  order, wrapping round and skipping any that it has. The run without handovers has them too.
- With N first mirrors, a file's requests start with the 1st to the Nth of its present holders in
  rotation, in the scenario's order. One that a holder can't serve goes to the next, wrapping round.
  A downloader that's turned away by all of them, or cut off, doesn't come back.
- "Why" gives every holder's reason, in the scenario's order. A new row begins when that changes, or
  after a download has got through.
- Each holder forecasts from the requests that reach it. It reserves for its own copy and hands that
  over, whatever the other holders have left.
- A file that starts on every mirror is never busy, so it never moves and nothing is reserved for
  it.
- A holder doesn't offer its copy to a peer that it knows has another holder's, and drops an offer
  or a wait for a confirmation on learning so. It goes by the scenario until it has a report or an
  answer that the peer made since the file appeared, and then by the newest of those.
- A peer declines a file that it holds. It also declines one that it's expecting from another
  holder, even a spare, unless the file has just one first mirror.
- If two holders' copies reach one mirror all the same, it keeps the first to be complete. The other
  is listed as deleted, and its sender keeps the file and may offer it elsewhere.
- Only bytes sent count against an allowance: downloads, and copies to peers. Receiving a copy is
  free, and so are reports and the other small messages.
- The late reports are those between mirrors. A mirror always knows what it has promised itself, and
  all mirrors and their hosts agree on the time.
- Relief counts a peer's spare bytes of this month in full, even if they expire before the copy is
  done. A peer that's short next month may send the file straight back.
- A release always lands on its first mirrors. One that has less left than one copy refuses all the
  release's downloads until its reset.
- A reset is at midnight UTC. A month too short for the reset day resets on its last day.
- A cut below what the month has sent and promised lowers the allowance only as far as those bytes.
  Nothing more is promised, and whatever a broken transfer frees goes back to the donor. The next
  month has the new size, or what's still promised if that's more. "Allowances" shows the higher
  figure, going by the meter, and the change's own row shows what the donor asked for.
- A cut may take the bytes that are reserved for handovers. Rule 4 keeps them only from downloads.
- A change of allowance comes before all else that happens at its moment. It sends no report and
  starts no move by itself: those wait for their usual times. A handover that's been accepted goes
  ahead though its receiver's allowance is then cut, if the sender can still pay for the copy.
- A transfer that's still sending at a reset counts against both months in the ledger. One that a
  crash cuts off is charged in full to the month in which the mirror went down, and to no later one.
  Midnight belongs to the new month. So a mirror may refuse downloads while the meter shows bytes
  left.
- A file is busy if at least 5 more downloads are expected before the reset, or if it was released
  on this mirror in the last day. Only busy files move. A single request doesn't count as a trend
  unless the file has other history.
- A mirror works out which files are busy every 5 minutes, at a reset and at a restart, and for one
  file whenever it's asked for or arrives. In between, the last answer stands.
- Nothing is reserved by a mirror with no peers. For a file larger than all that it has left, it
  reserves the rest of a broken copy, if that fits. Otherwise it reserves nothing, and the file
  can't move until the reset. If several peers have parts, it reserves the largest rest that fits.
- While the reserve alone makes a mirror refuse a busy file, and the mirror has releases in their
  first day, that file's relief is at least its downloads expected from the end of the copy until
  the first of those days ends, or the reset if that's sooner. The file's own release counts as one,
  and so does one that's on every mirror or too large to reserve for. It's still limited to the
  whole downloads that the peer can afford.
- A file goes at once to a peer that can carry it until that peer's reset. Otherwise it waits until
  it's about 2 hours from using up its share, or that share can't pay for one more download, and
  goes only to a peer with over twice as much.
- A mirror looks for a move every 5 minutes. It waits 15 minutes for an answer to an offer, and an
  hour for a confirmation. A peer that was silent or declined gets no offer for 30 minutes.
- If a peer declines a file because it's expecting it from another holder, only that file waits the
  30 minutes, and only for that peer. Offering it there again is a retry, until the peer accepts or
  declines it for another reason, or the sender crashes or gives the file up. Retries come behind
  any other offer that the sender can make, even to a peer that was silent.
- A peer that was silent is then asked only if no other will do, until a report that it made later
  arrives. Such peers are asked in turn, so each one that's down delays a move by up to 15 minutes.
- A mirror with no report on a peer's present month still offers it a file, chosen as if that peer
  could afford anything, and the peer's own figures decide. Such a peer comes after those whose
  reports show room, and before any that was silent. Of several, the first in the scenario is asked.
- A broken copy costs the bytes that it sent, and its receiver keeps them until the file is
  complete. A later copy to that mirror, from any sender, sends only the rest. That's the move's
  cost, and all that the sender needs to have left. The receiver still needs room for a whole copy
  onward.
- A receiver that crashes just as the last byte arrives has a part with every byte. That isn't
  served or confirmed until a later copy, of 0 B, has been offered and accepted.
- Each attempt is offered and weighed like any other, and has its own row in the report. A part
  doesn't count under "ends up on".
- A mirror knows of a peer's part from what it sent itself, and from that peer's reports and
  answers. If its own crash hid how far a copy got, it chooses its offer as if that peer had every
  byte. Until it hears, it reserves only by what it knew when the copy began.
- Transfers that have started still finish after their mirror deletes the file.
- If confirmations are lost, two mirrors may hold the same copy until a report settles which keeps
  it.
- A complete copy is listed as moved, and counted as completed, only if its sender has let go, it
  gave its receiver the file, and it or a copy handed on from it is still there when the run ends.
  Of two that reach one mirror, the first to be complete gave it the file. Any other whose sender
  has let go is listed as deleted. So is the rest of a copy, if its receiver got the file from
  another mirror and gave it up meanwhile.
- A crash keeps a mirror's ledger, files, parts and request counts, and what it knew of its peers'
  parts. It loses transfers, handovers and all else that it knew of its peers, so it goes by the
  scenario again for who holds a file. A release on a mirror that's down is there when it restarts.
- A mirror's host tells it, at a restart, when it went down.
- Each transfer has the full speed to itself, and loss doesn't affect downloads.
- `--crashes` adds up to 65,535 crashes, each lasting from a minute to 12 hours. A file may have up
  to a billion downloads a day, or in its rush.
