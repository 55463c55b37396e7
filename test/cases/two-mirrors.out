2 mirrors and 1 file, for 5 days from 2027-01-01.
Usage reports are 1h late, and 0% of messages and copies are lost.

Releases and crashes
  time              event
  2027-01-01 11:00  large is down for 6h
  2027-01-01 12:00  new.iso is released on small

Allowances
  mirror  month from  allowance   earlier  downloads  copies      left  used, day by day
  small   2027-01-01    30.0 GB       0 B    29.0 GB  1.0 GB       0 B  █████··························
  large   2026-12-04   500.0 GB  100.0 GB    52.0 GB     0 B  348.0 GB  ····························▃▃▃
  large   2027-01-04   500.0 GB       0 B        0 B     0 B  500.0 GB  ▁▁·····························

Handovers
  copy began        file     from   to       cost  expected relief  outcome
  2027-01-01 17:30  new.iso  small  large  1.0 GB         399.0 GB  moved in 51s

Downloads turned away
  first             last              file     downloads  why
  2027-01-01 15:06  2027-01-01 16:32  new.iso         19  small was keeping the rest for handovers

Files
  file       size  requested  served  turned away  cut off  under way  ends up on
  new.iso  1.0 GB        100      81           19        0          0  large

Downloads turned away: 19 of 100. Without handovers it would be 70.
Handovers completed: 1 of 1. Copies cost 1.0 GB.
