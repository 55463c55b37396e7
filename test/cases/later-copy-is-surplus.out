4 mirrors and 1 file, for 5 days from 2027-01-01.
Usage reports are 12h late, and 50% of messages and copies are lost.

Releases and crashes
  time              event
  2027-01-01 08:11  new.iso is released on a

Allowances
  mirror  month from  allowance  earlier  downloads   copies      left  used, day by day
  a       2027-01-01   100.0 GB      0 B    75.0 GB  14.3 GB   10.7 GB  █████··························
  b       2027-01-01   150.0 GB      0 B        0 B      0 B  150.0 GB  ▁▁▁▁▁··························
  c       2027-01-01   400.0 GB      0 B        0 B   5.0 GB  395.0 GB  ▁▁▁▁▁··························
  d       2027-01-01   600.0 GB      0 B        0 B      0 B  600.0 GB  ▁▁▁▁▁··························

Handovers
  copy began        file     from  to    cost  expected relief  outcome
  2027-01-01 08:20  new.iso  a     b   5.0 GB         145.0 GB  failed after 4.3 GB: link lost
  2027-01-01 08:50  new.iso  a     c   5.0 GB         395.0 GB  moved in 10h23m21s
  2027-01-01 19:02  new.iso  c     d   5.0 GB         195.0 GB  moved in 8m21s
  2027-01-01 19:05  new.iso  a     d   5.0 GB         579.3 GB  copied, then deleted as a second copy

Downloads turned away
  none

Files
  file       size  requested  served  turned away  cut off  under way  ends up on
  new.iso  5.0 GB         15      15            0        0          0  d

Downloads turned away: 0 of 15. Without handovers it would be 0.
Handovers completed: 2 of 4. Copies cost 19.3 GB.
