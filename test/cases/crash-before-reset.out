2 mirrors and 2 files, for 10 days from 2027-01-30.
Usage reports are 1h late, and 0% of messages and copies are lost.

Releases and crashes
  time              event
  2027-01-31 23:55  new.iso is released on alder
  2027-01-31 23:59  alder is down for 2h
  2027-02-05 12:00  next.iso is released on alder

Allowances
  mirror  month from  allowance  earlier  downloads  copies     left  used, day by day
  birch   2027-01-10    50.0 GB      0 B        0 B     0 B  50.0 GB  ····················▁▁▁▁▁▁▁▁▁▁·
  alder   2027-01-01   100.0 GB      0 B    24.0 GB     0 B  76.0 GB  ·····························▁▂
  alder   2027-02-01   100.0 GB      0 B    50.0 GB     0 B  50.0 GB  ▁▁▁▁▅▅▅▅····················

Handovers
  none

Downloads turned away
  none

Files
  file        size  requested  served  turned away  cut off  under way  ends up on
  new.iso   1.0 GB        100       0            0      100          0  alder
  next.iso  1.0 GB         50      50            0        0          0  alder

Downloads turned away: 0 of 150, with handovers switched off.
