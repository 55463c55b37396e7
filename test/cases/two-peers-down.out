4 mirrors and 1 file, for 2 days from 2027-01-01.
Usage reports are 1h late, and 0% of messages and copies are lost.

Releases and crashes
  time              event
  2027-01-01 11:00  c is down for 24h
  2027-01-01 11:00  d is down for 24h
  2027-01-01 12:01  iso is released on a

Allowances
  mirror  month from  allowance  earlier  downloads  copies    left  used, day by day
  a       2027-01-01    30.0 GB      0 B    29.0 GB  1.0 GB     0 B  ██·····························
  b       2027-01-01     5.0 TB      0 B        0 B     0 B  5.0 TB  ▁▁·····························
  c       2027-01-01     8.0 TB      0 B        0 B     0 B  8.0 TB  ▁▁·····························
  d       2027-01-01     9.0 TB      0 B        0 B     0 B  9.0 TB  ▁▁·····························

Handovers
  copy began        file  from  to    cost  expected relief  outcome
  2027-01-01 12:35  iso   a     b   1.0 GB         518.0 GB  moved in 50s

Downloads turned away
  first             last              file  downloads  why
  2027-01-01 12:01  2027-01-01 12:01  iso          11  a was keeping the rest for handovers

Files
  file    size  requested  served  turned away  cut off  under way  ends up on
  iso   1.0 GB         40      29           11        0          0  b

Downloads turned away: 11 of 40. Without handovers it would be 10.
Handovers completed: 1 of 1. Copies cost 1.0 GB.
