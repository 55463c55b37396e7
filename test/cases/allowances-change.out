2 mirrors and 4 files, for 3 days from 2027-01-01.
Usage reports are 1h late, and 0% of messages and copies are lost.

Releases and crashes
  time              event
  2027-01-01 09:00  one.iso is released on a
  2027-01-01 10:00  two.iso is released on b
  2027-01-02 12:00  a's allowance changes to 30.0 GB
  2027-01-02 13:00  b's allowance changes to 50.0 GB
  2027-01-02 15:00  three.iso is released on a
  2027-01-02 16:00  four.iso is released on b

Allowances
  mirror  month from  allowance  earlier  downloads  copies  left  used, day by day
  a       2027-01-01    30.0 GB      0 B    30.0 GB     0 B   0 B  ▃██····························
  b       2027-01-01    50.0 GB  10.0 GB    40.0 GB     0 B   0 B  ▅██····························

Handovers
  none

Downloads turned away
  first             last              file       downloads  why
  2027-01-01 09:00  2027-01-01 09:00  one.iso            5  a had too little allowance left
  2027-01-02 15:00  2027-01-02 15:00  three.iso          5  a had too little allowance left
  2027-01-02 16:00  2027-01-02 16:00  four.iso          20  b had too little allowance left

Files
  file         size  requested  served  turned away  cut off  under way  ends up on
  one.iso    1.0 GB         15      10            5        0          0  a
  two.iso    1.0 GB         20      20            0        0          0  b
  three.iso  1.0 GB         25      20            5        0          0  a
  four.iso   1.0 GB         40      20           20        0          0  b

Downloads turned away: 30 of 100, with handovers switched off.
