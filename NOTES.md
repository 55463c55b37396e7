# Notes

## Open questions
The spec is a brief, so these were decided without the owner.
- **May several mirrors serve one file?** Taken as no: a file *moves*, so one mirror is responsible
  for it, and its downloads are turned away while that mirror is down.
- **What counts against an allowance?** Only bytes sent: downloads, and copies to peers. Receiving a
  copy is free, and so are reports and the other small messages.
- **Which usage reports are late?** Those that mirrors send each other. A mirror always knows what
  it has promised itself, and all mirrors and their hosts agree on the time.

## Rules that must always hold
1. No donor pays for extra traffic: in each billing month, what a mirror has sent and promised, in
   downloads and copies, is within its allowance, even after a crash.
2. A file moves only when the expected relief exceeds the cost of copying it.
3. No file is lost: its old mirror keeps it until another has confirmed a complete copy.
4. Downloads never use up the bytes that a mirror has reserved for sending its busy files away.
5. A mirror turns away a download of a file that it holds only if rule 1 or rule 4 makes it.
6. The report hides nothing: every download asked for and every copy started is in it.
