2 mirrors and 1 file, for 5 days from 2027-01-01.
Usage reports are 12h late, and 0% of messages and copies are lost.

Releases and crashes
  time              event
  2027-01-02 02:00  new.iso is released on small

Allowances
  mirror  month from  allowance  earlier  downloads  copies     left  used, day by day
  small   2027-01-01    30.0 GB      0 B     3.0 GB  1.0 GB  26.0 GB  ▁▂▂▂▂··························
  large   2026-12-02     5.0 TB   5.0 TB        0 B     0 B      0 B  ······························█
  large   2027-01-02     5.0 TB      0 B    97.0 GB     0 B   4.9 TB  ▁▁▁▁···························

Handovers
  copy began        file     from   to       cost  expected relief  outcome
  2027-01-02 02:10  new.iso  small  large  1.0 GB           2.0 GB  moved in 50s

Downloads turned away
  none

Files
  file       size  requested  served  turned away  cut off  under way  ends up on
  new.iso  1.0 GB        100     100            0        0          0  large

Downloads turned away: 0 of 100. Without handovers it would be 70.
Handovers completed: 1 of 1. Copies cost 1.0 GB.
