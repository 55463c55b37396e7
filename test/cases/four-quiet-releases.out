2 mirrors and 5 files, for 3 days from 2027-01-01.
Usage reports are 1h late, and 0% of messages and copies are lost.

Releases and crashes
  time              event
  2027-01-01 12:01  index is released on small
  2027-01-01 12:02  r1.iso is released on small
  2027-01-01 12:02  r2.iso is released on small
  2027-01-01 12:02  r3.iso is released on small
  2027-01-01 12:02  r4.iso is released on small

Allowances
  mirror  month from  allowance  earlier  downloads  copies     left  used, day by day
  small   2027-01-01    20.0 GB      0 B   219.0 MB     0 B  19.8 GB  ▁▁▁····························
  large   2027-01-01     5.0 TB      0 B        0 B     0 B   5.0 TB  ▁▁▁····························

Handovers
  none

Downloads turned away
  none

Files
  file      size  requested  served  turned away  cut off  under way  ends up on
  index   1.0 MB        219     219            0        0          0  small
  r1.iso  4.0 GB          0       0            0        0          0  small
  r2.iso  4.0 GB          0       0            0        0          0  small
  r3.iso  4.0 GB          0       0            0        0          0  small
  r4.iso  4.0 GB          0       0            0        0          0  small

Downloads turned away: 0 of 219. Without handovers it would be 0.
Handovers completed: 0 of 0. Copies cost 0 B.
