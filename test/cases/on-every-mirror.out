2 mirrors and 1 file, for 2 days from 2027-01-01.
Usage reports are 1h late, and 0% of messages and copies are lost.

Releases and crashes
  time              event
  2027-01-01 12:00  new.iso is released on a, b

Allowances
  mirror  month from  allowance  earlier  downloads  copies  left  used, day by day
  a       2027-01-01    10.0 GB      0 B    10.0 GB     0 B   0 B  ██·····························
  b       2027-01-01    25.0 GB      0 B    25.0 GB     0 B   0 B  ██·····························

Handovers
  none

Downloads turned away
  first             last              file     downloads  why
  2027-01-01 12:00  2027-01-01 12:00  new.iso         15  a had too little allowance left; b had too little allowance left

Files
  file       size  requested  served  turned away  cut off  under way  ends up on
  new.iso  1.0 GB         50      35           15        0          0  a, b

Downloads turned away: 15 of 50. Without handovers it would be 15.
Handovers completed: 0 of 0. Copies cost 0 B.
