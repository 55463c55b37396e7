3 mirrors and 2 files, for 2 days from 2027-01-01.
Usage reports are 1h late, and 0% of messages and copies are lost.

Releases and crashes
  time              event
  2027-01-01 12:00  one.iso is released on a, b, c
  2027-01-01 12:00  c is down for 3h
  2027-01-01 12:00  c's allowance changes to 16.0 GB
  2027-01-01 12:00  b's allowance changes to 0 B
  2027-01-01 12:00  a's allowance changes to 12.0 GB
  2027-01-01 18:00  two.iso is released on c
  2027-01-02 20:00  a is down for 6h
  2027-01-02 21:00  a's allowance changes to 48.0 GB

Allowances
  mirror  month from  allowance  earlier  downloads  copies     left  used, day by day
  a       2027-01-01    48.0 GB      0 B    12.0 GB     0 B  36.0 GB  ▃▃·····························
  b       2027-01-01        0 B      0 B        0 B     0 B      0 B  ██·····························
  c       2027-01-01    16.0 GB      0 B    16.0 GB     0 B      0 B  ██·····························

Handovers
  none

Downloads turned away
  first             last              file     downloads  why
  2027-01-01 12:00  2027-01-01 12:00  one.iso          8  a had too little allowance left; b had too little allowance left; c was down
  2027-01-01 18:00  2027-01-01 18:00  two.iso          4  c had too little allowance left

Files
  file       size  requested  served  turned away  cut off  under way  ends up on
  one.iso  1.0 GB         20      12            8        0          0  a, b, c
  two.iso  1.0 GB         20      16            4        0          0  c

Downloads turned away: 12 of 40, with handovers switched off.
