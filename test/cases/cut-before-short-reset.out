1 mirror and 3 files, for 4 days from 2027-02-26.
Usage reports are 1h late, and 0% of messages and copies are lost.

Releases and crashes
  time              event
  2027-02-26 12:00  x is released on a
  2027-02-27 00:00  a's allowance changes to 20.0 GB
  2027-02-27 12:00  y is released on a
  2027-02-28 00:00  z is released on a

Allowances
  mirror  month from  allowance  earlier  downloads  copies  left  used, day by day
  a       2027-01-31    70.0 GB  10.0 GB    60.0 GB     0 B   0 B  ··························██
  a       2027-02-28    20.0 GB      0 B    20.0 GB     0 B   0 B  ██·····························

Handovers
  none

Downloads turned away
  first             last              file  downloads  why
  2027-02-27 12:00  2027-02-27 12:00  y             5  a had too little allowance left
  2027-02-28 00:00  2027-02-28 00:00  z            10  a had too little allowance left

Files
  file    size  requested  served  turned away  cut off  under way  ends up on
  x     1.0 GB         60      60            0        0          0  a
  y     1.0 GB          5       0            5        0          0  a
  z     1.0 GB         30      20           10        0          0  a

Downloads turned away: 15 of 95. Without handovers it would be 15.
Handovers completed: 0 of 0. Copies cost 0 B.
