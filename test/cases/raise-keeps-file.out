2 mirrors and 1 file, for 2 days from 2027-01-01.
Usage reports are 1h late, and 0% of messages and copies are lost.

Releases and crashes
  time              event
  2027-01-01 12:04  new.iso is released on a
  2027-01-01 12:04  a's allowance changes to 1.0 TB

Allowances
  mirror  month from  allowance  earlier  downloads  copies      left  used, day by day
  a       2027-01-01     1.0 TB      0 B    20.0 GB     0 B  980.0 GB  ▁▁·····························
  b       2027-01-01     2.0 TB      0 B        0 B     0 B    2.0 TB  ▁▁·····························

Handovers
  none

Downloads turned away
  none

Files
  file       size  requested  served  turned away  cut off  under way  ends up on
  new.iso  1.0 GB         20      20            0        0          0  a

Downloads turned away: 0 of 20. Without handovers it would be 0.
Handovers completed: 0 of 0. Copies cost 0 B.
