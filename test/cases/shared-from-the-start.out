3 mirrors and 1 file, for 3 days from 2027-01-01.
Usage reports are 1h late, and 0% of messages and copies are lost.

Releases and crashes
  none

Allowances
  mirror  month from  allowance  earlier  downloads  copies    left  used, day by day
  a       2027-01-01   100.0 GB  93.0 GB        0 B  4.0 GB  3.0 GB  ███····························
  b       2027-01-01     5.0 TB      0 B   128.0 GB     0 B  4.9 TB  ▁▁▁····························
  c       2027-01-01    10.0 TB      0 B   128.0 GB     0 B  9.9 TB  ▁▁▁····························

Handovers
  copy began        file   from  to    cost  expected relief  outcome
  2027-01-01 00:00  f.iso  a     c   4.0 GB           1.2 TB  moved in 3m20s

Downloads turned away
  none

Files
  file     size  requested  served  turned away  cut off  under way  ends up on
  f.iso  4.0 GB         64      64            0        0          0  b, c

Downloads turned away: 0 of 64. Without handovers it would be 0.
Handovers completed: 1 of 1. Copies cost 4.0 GB.
