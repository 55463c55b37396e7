3 mirrors and 8 files, for 2 days from 2027-01-01.
Usage reports are 1h late, and 0% of messages and copies are lost.

Releases and crashes
  time              event
  2027-01-01 12:03  big1 is released on a, b
  2027-01-01 12:03  big2 is released on a, b
  2027-01-01 12:03  big3 is released on a, b
  2027-01-01 12:03  big4 is released on a, b
  2027-01-01 12:03  big5 is released on a, b
  2027-01-01 12:03  big6 is released on a, b
  2027-01-01 12:03  big7 is released on a, b
  2027-01-01 12:04  small is released on b

Allowances
  mirror  month from  allowance  earlier  downloads   copies      left  used, day by day
  a       2027-01-01   990.0 GB      0 B   910.0 GB  70.0 GB   10.0 GB  ██·····························
  b       2027-01-01     1.1 TB      0 B   930.0 GB   1.0 GB  169.0 GB  ▇▇·····························
  c       2027-01-01   100.0 TB      0 B        0 B      0 B  100.0 TB  ▁▁·····························

Handovers
  copy began        file   from  to     cost  expected relief  outcome
  2027-01-01 12:05  big1   a     c   10.0 GB           2.0 TB  moved in 2h46m40s
  2027-01-01 12:10  big2   a     c   10.0 GB           1.9 TB  moved in 2h46m40s
  2027-01-01 12:15  big3   a     c   10.0 GB           1.7 TB  moved in 2h46m40s
  2027-01-01 12:20  big4   a     c   10.0 GB           1.5 TB  moved in 2h46m40s
  2027-01-01 12:25  big5   a     c   10.0 GB           1.4 TB  moved in 2h46m40s
  2027-01-01 12:30  big6   a     c   10.0 GB           1.2 TB  moved in 2h46m40s
  2027-01-01 12:35  big7   a     c   10.0 GB           1.1 TB  moved in 2h46m40s
  2027-01-01 12:41  small  b     c    1.0 GB         245.0 GB  moved in 16m40s

Downloads turned away
  none

Files
  file      size  requested  served  turned away  cut off  under way  ends up on
  big1   10.0 GB         32      32            0        0          0  b, c
  big2   10.0 GB         30      30            0        0          0  b, c
  big3   10.0 GB         28      28            0        0          0  b, c
  big4   10.0 GB         26      26            0        0          0  b, c
  big5   10.0 GB         24      24            0        0          0  b, c
  big6   10.0 GB         22      22            0        0          0  b, c
  big7   10.0 GB         20      20            0        0          0  b, c
  small   1.0 GB         20      20            0        0          0  c

Downloads turned away: 0 of 202. Without handovers it would be 0.
Handovers completed: 8 of 8. Copies cost 71.0 GB.
