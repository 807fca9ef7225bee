Session 08:30-12:00. A long wait is more than 15 minutes. The limit is a chance of 30.0%.

Time   Visit    Allowed  Takes  Wait  Long wait  Idle  Overtime
08:30  review        20   14.4   0.0       0.0%   6.7       0.0
08:50  review        20   14.4   1.1       0.0%   5.9       0.0
09:10  new           35   27.6   1.4       0.0%   9.0       0.0
09:45  review        20   14.4   3.0       1.3%   5.1       0.0
10:05  phone         10    7.5   2.6       1.3%   1.6       0.0
10:15  (break)       15   15.0   1.7              0.0       0.0
10:30  new           30   27.6   1.7       0.8%   5.7       0.0
11:00  review        15   14.4   5.0       5.9%   1.9       0.0
11:15  review        15   14.4   6.3       9.4%   1.7       0.1
11:30  review        15   14.4   7.4      15.2%   1.5       1.7
11:45  review        15   14.4   8.4      18.8%   1.4       7.3
Total                                            40.6       9.2

No slot is over the limit.

One change    Best place    Worst slot  Total wait  Idle  Overtime  Break late
none                             18.8%        33.3  40.6       9.2         1.7
extra new     no room
extra review  08:40              23.3%        63.4  27.4      10.3         3.8
extra phone   08:45              19.6%        43.3  33.4       9.5         2.2
gap           11:00 review        5.6%        15.4  51.4       5.6         1.7
