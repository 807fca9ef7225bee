Session 08:30-12:30. A long wait is more than 20 minutes. The limit is a chance of 20.0%.

Was    Visit    Now       Moved  Long wait was  Long wait now
08:30  routine  08:30                     0.0%           0.0%
08:40  routine  08:40                     0.0%           0.0%
08:50  routine  08:50                     1.3%           1.3%
09:00  double   08:55        -5           3.0%           6.8%
09:20  routine  09:15        -5           5.3%          11.3%
09:30  routine  09:25        -5           7.6%          14.3%
09:40  routine  09:35        -5          10.2%          17.2%
09:50  routine  09:50                    12.8%          11.9%
10:00  routine  10:00                    15.2%          14.0%
10:10  routine  10:10                    17.7%          16.3%
10:20  routine  10:20                    20.1%          18.6%
10:50  routine  10:55        +5          22.4%          13.4%
11:00  routine  11:05        +5          24.7%          15.2%
11:10  routine  11:15        +5          26.9%          17.3%
11:20  double   11:25        +5          29.0%          19.4%
11:40  routine  11:50       +10          30.2%          14.2%
11:50  routine  12:00       +10          32.0%          15.9%
12:00  routine  12:10       +10          33.9%          17.9%
12:10  routine  left out                 35.6%
12:20  routine  12:20                    37.3%          20.0%

Slots moved: 11. Left out: 1.

Sheet  Slots  Worst slot  Total wait  Idle  Overtime  Break late
was       20       37.3%       195.6  13.1      18.8        12.6
now       19       20.0%       150.5  17.1      12.4        11.9
