2 mirrors and 2 files, for 10 days from 2027-01-30.
Usage reports are 1h late, and 0% of messages and copies are lost.

Releases and crashes
  time              event
  2027-01-31 23:55  new.iso is released on alder
  2027-02-01 00:01  alder is down for 2h
  2027-02-05 12:00  next.iso is released on alder

Allowances
  mirror  month from  allowance  earlier  downloads  copies     left  used, day by day
  birch   2027-01-10    50.0 GB      0 B        0 B     0 B  50.0 GB  ····················▁▁▁▁▁▁▁▁▁▁·
  alder   2027-01-01   100.0 GB      0 B    18.0 GB     0 B  82.0 GB  ·····························▁▂
  alder   2027-02-01   100.0 GB      0 B    43.6 GB     0 B  56.4 GB  ▁▁▁▁▄▄▄▄····················

Handovers
  none

Downloads turned away
  first             last              file      downloads  why
  2027-02-05 12:00  2027-02-05 12:00  next.iso         10  alder had too little allowance left

Files
  file        size  requested  served  turned away  cut off  under way  ends up on
  new.iso   1.0 GB         60       0            0       60          0  alder
  next.iso  1.0 GB         50      40           10        0          0  alder

Downloads turned away: 10 of 110, with handovers switched off.
