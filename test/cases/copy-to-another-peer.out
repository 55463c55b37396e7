3 mirrors and 1 file, for 2 days from 2027-01-01.
Usage reports are 1h late, and 0% of messages and copies are lost.

Releases and crashes
  time              event
  2027-01-01 12:01  new.iso is released on small
  2027-01-01 12:05  large is down for 72h

Allowances
  mirror  month from  allowance  earlier  downloads  copies    left  used, day by day
  small   2027-01-01    30.0 GB      0 B    25.0 GB  1.4 GB  3.6 GB  ██·····························
  large   2027-01-01     5.0 TB      0 B        0 B     0 B  5.0 TB  ▁▁·····························
  other   2027-01-01     2.0 TB      0 B        0 B     0 B  2.0 TB  ▁▁·····························

Handovers
  copy began        file     from   to       cost  expected relief  outcome
  2027-01-01 12:05  new.iso  small  large  1.0 GB         371.0 GB  failed after 400.0 MB: receiver crashed
  2027-01-01 12:25  new.iso  small  other  1.0 GB         330.4 GB  moved in 50s

Downloads turned away
  none

Files
  file       size  requested  served  turned away  cut off  under way  ends up on
  new.iso  1.0 GB         25      25            0        0          0  other

Downloads turned away: 0 of 25. Without handovers it would be 0.
Handovers completed: 1 of 2. Copies cost 1.4 GB.
