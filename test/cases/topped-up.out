4 mirrors and 4 files, for 2 days from 2027-01-01.
Usage reports are 1h late, and 0% of messages and copies are lost.

Releases and crashes
  time              event
  2027-01-01 12:00  w.iso is released on a, b, c
  2027-01-01 13:00  x.iso is released on a, b, d
  2027-01-01 14:00  y.iso is released on a, c, d
  2027-01-01 15:00  z.iso is released on a, b, c, d

Allowances
  mirror  month from  allowance  earlier  downloads  copies    left  used, day by day
  a       2027-01-01     5.0 TB      0 B    11.0 GB     0 B  5.0 TB  ▁▁·····························
  b       2027-01-01     5.0 TB      0 B     6.0 GB     0 B  5.0 TB  ▁▁·····························
  c       2027-01-01     5.0 TB      0 B     6.0 GB     0 B  5.0 TB  ▁▁·····························
  d       2027-01-01     5.0 TB      0 B     5.0 GB     0 B  5.0 TB  ▁▁·····························

Handovers
  none

Downloads turned away
  none

Files
  file     size  requested  served  turned away  cut off  under way  ends up on
  w.iso  1.0 GB          7       7            0        0          0  a, b, c
  x.iso  1.0 GB          7       7            0        0          0  a, b, d
  y.iso  1.0 GB          7       7            0        0          0  a, c, d
  z.iso  1.0 GB          7       7            0        0          0  a, b, c, d

Downloads turned away: 0 of 28, with handovers switched off.
