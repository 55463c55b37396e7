2 mirrors and 7 files, for 3 days from 2027-01-01.
Usage reports are 1h late, and 0% of messages and copies are lost.

Releases and crashes
  time              event
  2027-01-01 12:01  index is released on small
  2027-01-01 12:02  r1.iso is released on small
  2027-01-01 12:02  r2.iso is released on small
  2027-01-01 12:02  r3.iso is released on small
  2027-01-01 12:02  r4.iso is released on small
  2027-01-01 12:02  r5.iso is released on small
  2027-01-01 12:02  r6.iso is released on small

Allowances
  mirror  month from  allowance  earlier  downloads  copies     left  used, day by day
  small   2027-01-01    20.0 GB      0 B   100.0 MB  1.0 MB  19.9 GB  ▁▁▁····························
  large   2027-01-01     5.0 TB      0 B   119.0 MB     0 B   5.0 TB  ▁▁▁····························

Handovers
  copy began        file   from   to       cost  expected relief  outcome
  2027-01-01 12:05  index  small  large  1.0 MB         569.0 MB  moved in 1s

Downloads turned away
  none

Files
  file      size  requested  served  turned away  cut off  under way  ends up on
  index   1.0 MB        219     219            0        0          0  large
  r1.iso  4.0 GB          0       0            0        0          0  small
  r2.iso  4.0 GB          0       0            0        0          0  small
  r3.iso  4.0 GB          0       0            0        0          0  small
  r4.iso  4.0 GB          0       0            0        0          0  small
  r5.iso  4.0 GB          0       0            0        0          0  small
  r6.iso  4.0 GB          0       0            0        0          0  small

Downloads turned away: 0 of 219. Without handovers it would be 0.
Handovers completed: 1 of 1. Copies cost 1.0 MB.
