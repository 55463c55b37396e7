3 mirrors and 3 files, for 2 days from 2027-01-01.
Usage reports are 1h late, and 0% of messages and copies are lost.

Releases and crashes
  time              event
  2027-01-01 11:00  a is down for 3h
  2027-01-01 12:00  x.iso is released on a, b
  2027-01-01 12:30  y.iso is released on a, c
  2027-01-01 13:00  b is down for 2h
  2027-01-01 13:30  z.iso is released on a, b

Allowances
  mirror  month from  allowance  earlier  downloads  copies    left  used, day by day
  a       2027-01-01     5.0 TB      0 B        0 B     0 B  5.0 TB  ▁▁·····························
  b       2027-01-01     5.0 TB      0 B    10.0 GB     0 B  5.0 TB  ▁▁·····························
  c       2027-01-01     3.0 GB      0 B     3.0 GB     0 B     0 B  ██·····························

Handovers
  none

Downloads turned away
  first             last              file   downloads  why
  2027-01-01 12:30  2027-01-01 12:30  y.iso          2  a was down; c had too little allowance left
  2027-01-01 13:30  2027-01-01 13:30  z.iso          4  a was down; b was down

Files
  file     size  requested  served  turned away  cut off  under way  ends up on
  x.iso  1.0 GB         10      10            0        0          0  a, b
  y.iso  1.0 GB          5       3            2        0          0  a, c
  z.iso  1.0 GB          4       0            4        0          0  a, b

Downloads turned away: 6 of 19, with handovers switched off.
