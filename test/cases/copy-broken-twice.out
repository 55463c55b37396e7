2 mirrors and 2 files, for 2 days from 2027-01-01.
Usage reports are 1h late, and 0% of messages and copies are lost.

Releases and crashes
  time              event
  2027-01-01 12:01  new.iso is released on small
  2027-01-01 12:05  large is down for 1m
  2027-01-01 12:07  notes.txt is released on small
  2027-01-01 12:10  large is down for 1m

Allowances
  mirror  month from  allowance  earlier  downloads  copies      left  used, day by day
  small   2027-01-01    30.0 GB      0 B    29.0 GB  1.0 GB       0 B  ██·····························
  large   2027-01-01   500.0 GB      0 B        0 B     0 B  500.0 GB  ▁▁·····························

Handovers
  copy began        file     from   to         cost  expected relief  outcome
  2027-01-01 12:05  new.iso  small  large    1.0 GB         499.0 GB  failed after 400.0 MB: receiver crashed
  2027-01-01 12:10  new.iso  small  large  600.0 MB         499.0 GB  failed after 200.0 MB: receiver crashed
  2027-01-01 12:15  new.iso  small  large  400.0 MB         499.0 GB  moved in 20s

Downloads turned away
  first             last              file       downloads  why
  2027-01-01 12:01  2027-01-01 12:01  new.iso           71  small was keeping the rest for handovers
  2027-01-01 12:07  2027-01-01 12:07  notes.txt          1  small was keeping the rest for handovers

Files
  file         size  requested  served  turned away  cut off  under way  ends up on
  new.iso    1.0 GB        100      29           71        0          0  large
  notes.txt  1.0 MB          1       0            1        0          0  small

Downloads turned away: 72 of 101. Without handovers it would be 71.
Handovers completed: 1 of 3. Copies cost 1.0 GB.
