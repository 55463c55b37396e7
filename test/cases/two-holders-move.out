4 mirrors and 1 file, for 2 days from 2027-01-01.
Usage reports are 1h late, and 0% of messages and copies are lost.

Releases and crashes
  time              event
  2027-01-01 12:04  new.iso is released on a, b

Allowances
  mirror  month from  allowance  earlier  downloads  copies    left  used, day by day
  a       2027-01-01    30.0 GB      0 B    29.0 GB  1.0 GB     0 B  ██·····························
  b       2027-01-01    30.0 GB      0 B    29.0 GB  1.0 GB     0 B  ██·····························
  c       2027-01-01     5.0 TB      0 B        0 B     0 B  5.0 TB  ▁▁·····························
  d       2027-01-01     4.0 TB      0 B        0 B     0 B  4.0 TB  ▁▁·····························

Handovers
  copy began        file     from  to    cost  expected relief  outcome
  2027-01-01 12:05  new.iso  a     c   1.0 GB         471.0 GB  moved in 16m40s
  2027-01-01 12:11  new.iso  b     d   1.0 GB         453.0 GB  moved in 16m40s

Downloads turned away
  first             last              file     downloads  why
  2027-01-01 12:04  2027-01-01 12:04  new.iso          2  a was keeping the rest for handovers; b was keeping the rest for handovers

Files
  file       size  requested  served  turned away  cut off  under way  ends up on
  new.iso  1.0 GB         60      58            2        0          0  c, d

Downloads turned away: 2 of 60. Without handovers it would be 0.
Handovers completed: 2 of 2. Copies cost 2.0 GB.
