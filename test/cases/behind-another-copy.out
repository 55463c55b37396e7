3 mirrors and 2 files, for 2 days from 2027-01-01.
Usage reports are 1h late, and 0% of messages and copies are lost.

Releases and crashes
  time              event
  2027-01-01 12:03  big is released on a, b
  2027-01-01 12:04  small is released on b

Allowances
  mirror  month from  allowance  earlier  downloads   copies      left  used, day by day
  a       2027-01-01   200.0 GB      0 B   100.0 GB  10.0 GB   90.0 GB  ▅▅·····························
  b       2027-01-01   200.0 GB      0 B   120.0 GB   1.0 GB   79.0 GB  ▅▅·····························
  c       2027-01-01   100.0 TB      0 B        0 B      0 B  100.0 TB  ▁▁·····························

Handovers
  copy began        file   from  to     cost  expected relief  outcome
  2027-01-01 12:05  big    a     c   10.0 GB           1.2 TB  moved in 2h46m40s
  2027-01-01 12:11  small  b     c    1.0 GB         286.0 GB  moved in 16m40s

Downloads turned away
  none

Files
  file      size  requested  served  turned away  cut off  under way  ends up on
  big    10.0 GB         20      20            0        0          0  b, c
  small   1.0 GB         20      20            0        0          0  c

Downloads turned away: 0 of 40. Without handovers it would be 0.
Handovers completed: 2 of 2. Copies cost 11.0 GB.
