1 mirror and 3 files, for 32 days from 2027-01-30.
Usage reports are 1h late, and 0% of messages and copies are lost.

Releases and crashes
  time              event
  2027-01-31 09:00  one.iso is released on a
  2027-02-01 00:00  two.iso is released on a
  2027-02-01 00:00  a's allowance changes to 20.0 GB
  2027-03-01 12:00  three.iso is released on a

Allowances
  mirror  month from  allowance  earlier  downloads  copies  left  used, day by day
  a       2027-01-01    10.0 GB      0 B    10.0 GB     0 B   0 B  ·····························▁█
  a       2027-02-01    20.0 GB      0 B    20.0 GB     0 B   0 B  ████████████████████████████
  a       2027-03-01    20.0 GB      0 B    20.0 GB     0 B   0 B  ██·····························

Handovers
  none

Downloads turned away
  first             last              file       downloads  why
  2027-01-31 09:00  2027-01-31 09:00  one.iso            5  a had too little allowance left
  2027-02-01 00:00  2027-02-01 00:00  two.iso            5  a had too little allowance left
  2027-03-01 12:00  2027-03-01 12:00  three.iso         10  a had too little allowance left

Files
  file         size  requested  served  turned away  cut off  under way  ends up on
  one.iso    1.0 GB         15      10            5        0          0  a
  two.iso    1.0 GB         25      20            5        0          0  a
  three.iso  1.0 GB         30      20           10        0          0  a

Downloads turned away: 20 of 70, with handovers switched off.
