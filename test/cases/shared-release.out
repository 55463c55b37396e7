3 mirrors and 1 file, for 5 days from 2027-01-01.
Usage reports are 1h late, and 0% of messages and copies are lost.

Releases and crashes
  time              event
  2027-01-01 11:00  medium is down for 6h
  2027-01-01 12:00  new.iso is released on small, medium

Allowances
  mirror  month from  allowance  earlier  downloads  copies      left  used, day by day
  small   2027-01-01    30.0 GB      0 B     3.0 GB  1.0 GB   26.0 GB  ▂▂▂▂▂··························
  medium  2027-01-01   200.0 GB      0 B    26.0 GB     0 B  174.0 GB  ▁▁▂▂▂··························
  large   2027-01-01     2.0 TB      0 B    71.0 GB     0 B    1.9 TB  ▁▁▁▁▁··························

Handovers
  copy began        file     from   to       cost  expected relief  outcome
  2027-01-01 12:15  new.iso  small  large  1.0 GB           2.0 GB  moved in 52s

Downloads turned away
  none

Files
  file       size  requested  served  turned away  cut off  under way  ends up on
  new.iso  1.0 GB        100     100            0        0          0  medium, large

Downloads turned away: 0 of 100. Without handovers it would be 18.
Handovers completed: 1 of 1. Copies cost 1.0 GB.
