2 mirrors and 1 file, for 1 day from 2027-01-01.
Usage reports are 1h late, and 0% of messages and copies are lost.

Releases and crashes
  time              event
  2027-01-01 23:51  iso is released on a

Allowances
  mirror  month from  allowance  earlier  downloads    copies     left  used, day by day
  a       2027-01-01    30.0 GB      0 B    15.7 GB  300.0 MB  14.0 GB  ▅······························
  b       2027-01-01     5.0 TB      0 B        0 B       0 B   5.0 TB  ▁······························

Handovers
  copy began        file  from  to    cost  expected relief  outcome
  2027-01-01 23:55  iso   a     b   1.0 GB           1.5 TB  still copying

Downloads turned away
  first             last              file  downloads  why
  2027-01-01 23:51  2027-01-01 23:51  iso          71  a was keeping the rest for handovers

Files
  file    size  requested  served  turned away  cut off  under way  ends up on
  iso   1.0 GB        100       0           71        0         29  a

Downloads turned away: 71 of 100. Without handovers it would be 70.
Handovers completed: 0 of 1. Copies cost 300.0 MB.
