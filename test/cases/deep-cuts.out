6 mirrors and 7 files, for 4 days from 2027-01-30.
Usage reports are 1h late, and 0% of messages and copies are lost.

Releases and crashes
  time              event
  2027-01-30 00:00  earlier's allowance changes to 5.0 GB
  2027-01-30 09:00  a.iso is released on sent
  2027-01-30 11:55  d.iso is released on promised
  2027-01-30 11:55  e.iso is released on crashed
  2027-01-30 12:00  sent's allowance changes to 5.0 GB
  2027-01-30 12:00  promised's allowance changes to 5.0 GB
  2027-01-30 12:00  crashed's allowance changes to 5.0 GB
  2027-01-30 12:05  crashed is down for 216h
  2027-01-31 09:00  b.iso is released on sent
  2027-01-31 23:50  f.iso is released on at-reset
  2027-01-31 23:55  at-reset's allowance changes to 0 B
  2027-02-01 09:00  c.iso is released on sent
  2027-02-02 23:55  g.iso is released on at-end
  2027-02-02 23:59  at-end's allowance changes to 5.0 GB

Allowances
  mirror    month from  allowance  earlier  downloads  copies     left  used, day by day
  sent      2027-01-01    10.0 GB      0 B    10.0 GB     0 B      0 B  ·····························██
  sent      2027-02-01     5.0 GB      0 B     5.0 GB     0 B      0 B  ██··························
  promised  2027-01-01    10.0 GB      0 B    10.0 GB     0 B      0 B  ·····························██
  promised  2027-02-01     5.0 GB      0 B        0 B     0 B   5.0 GB  ▁▁··························
  crashed   2027-01-01     6.0 GB      0 B     6.0 GB     0 B      0 B  ·····························██
  crashed   2027-02-01     5.0 GB      0 B        0 B     0 B   5.0 GB  ▁▁··························
  at-reset  2027-01-01    10.0 GB      0 B     6.0 GB     0 B   4.0 GB  ·····························▁▅
  at-reset  2027-02-01     4.0 GB      0 B     4.0 GB     0 B      0 B  ██··························
  at-end    2027-01-01    20.0 GB      0 B        0 B     0 B  20.0 GB  ·····························▁▁
  at-end    2027-02-01    10.0 GB      0 B     3.0 GB     0 B   7.0 GB  ▁▃··························
  earlier   2027-01-01    12.0 GB  12.0 GB        0 B     0 B      0 B  ·····························██
  earlier   2027-02-01     5.0 GB      0 B        0 B     0 B   5.0 GB  ▁▁··························

Handovers
  none

Downloads turned away
  first             last              file   downloads  why
  2027-01-31 09:00  2027-01-31 09:00  b.iso          3  sent had too little allowance left
  2027-02-01 09:00  2027-02-01 09:00  c.iso          3  sent had too little allowance left

Files
  file     size  requested  served  turned away  cut off  under way  ends up on
  a.iso  1.0 GB         10      10            0        0          0  sent
  b.iso  1.0 GB          3       0            3        0          0  sent
  c.iso  1.0 GB          8       5            3        0          0  sent
  d.iso  1.0 GB         10      10            0        0          0  promised
  e.iso  1.0 GB         10       0            0       10          0  crashed
  f.iso  1.0 GB         10      10            0        0          0  at-reset
  g.iso  1.0 GB         10       0            0        0         10  at-end

Downloads turned away: 6 of 61, with handovers switched off.
