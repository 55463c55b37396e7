2 mirrors and 1 file, for 2 days from 2027-01-01.
Usage reports are 1h late, and 0% of messages and copies are lost.

Releases and crashes
  time              event
  2027-01-01 12:04  new.iso is released on a
  2027-01-01 12:04  a's allowance changes to 100.0 GB

Allowances
  mirror  month from  allowance  earlier  downloads  copies     left  used, day by day
  a       2027-01-01   100.0 GB      0 B    20.0 GB  1.0 GB  79.0 GB  ▂▂·····························
  b       2027-01-01     2.0 TB      0 B        0 B     0 B   2.0 TB  ▁▁·····························

Handovers
  copy began        file     from  to    cost  expected relief  outcome
  2027-01-01 12:05  new.iso  a     b   1.0 GB         223.0 GB  moved in 50s

Downloads turned away
  none

Files
  file       size  requested  served  turned away  cut off  under way  ends up on
  new.iso  1.0 GB         20      20            0        0          0  b

Downloads turned away: 0 of 20. Without handovers it would be 0.
Handovers completed: 1 of 1. Copies cost 1.0 GB.
