1 mirror and 1 file, for 7 days from 2027-01-28.
Usage reports are 1h late, and 0% of messages and copies are lost.

Releases and crashes
  time              event
  2027-01-28 09:00  small's allowance changes to 200.0 GB
  2027-01-28 12:00  new.iso is released on small
  2027-02-01 00:00  small's allowance changes to 30.0 GB

Allowances
  mirror  month from  allowance  earlier  downloads  copies      left  used, day by day
  small   2027-01-01   200.0 GB      0 B   100.0 GB     0 B  100.0 GB  ···························▄▄▅▅
  small   2027-02-01    30.0 GB      0 B        0 B     0 B   30.0 GB  ▁▁▁·························

Handovers
  none

Downloads turned away
  none

Files
  file       size  requested  served  turned away  cut off  under way  ends up on
  new.iso  1.0 GB        100     100            0        0          0  small

Downloads turned away: 0 of 100. Without handovers it would be 0.
Handovers completed: 0 of 0. Copies cost 0 B.
