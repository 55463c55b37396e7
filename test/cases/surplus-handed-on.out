5 mirrors and 1 file, for 5 days from 2027-01-01.
Usage reports are 12h late, and 60% of messages and copies are lost.

Releases and crashes
  time              event
  2027-01-01 08:11  new.iso is released on a

Allowances
  mirror  month from  allowance  earlier  downloads   copies      left  used, day by day
  a       2027-01-01   100.0 GB      0 B    90.0 GB  10.0 GB       0 B  █████··························
  b       2027-01-01   200.0 GB      0 B        0 B   5.0 GB  195.0 GB  ▁▁▁▁▁··························
  c       2027-01-01   400.0 GB      0 B     5.0 GB   5.0 GB  390.0 GB  ▁▁▁▁▁··························
  d       2027-01-01   999.0 GB      0 B     5.0 GB      0 B  994.0 GB  ▁▁▁▁▁··························
  e       2027-01-01     1.0 TB      0 B        0 B      0 B    1.0 TB  ▁▁▁▁▁··························

Handovers
  copy began        file     from  to    cost  expected relief  outcome
  2027-01-01 09:15  new.iso  a     b   5.0 GB         195.0 GB  failed after 3.2 GB: link lost
  2027-01-01 09:25  new.iso  a     b   1.8 GB         195.0 GB  copied, then deleted as a second copy
  2027-01-01 09:46  new.iso  b     d   5.0 GB         560.0 GB  copied, then deleted as a second copy
  2027-01-01 10:55  new.iso  a     c   5.0 GB         395.0 GB  moved in 25m1s
  2027-01-01 17:02  new.iso  c     e   5.0 GB         410.0 GB  moved in 1h4m59s

Downloads turned away
  none

Files
  file       size  requested  served  turned away  cut off  under way  ends up on
  new.iso  5.0 GB         20      20            0        0          0  e

Downloads turned away: 0 of 20. Without handovers it would be 0.
Handovers completed: 2 of 5. Copies cost 20.0 GB.
