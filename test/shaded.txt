a: undercharged (the capacity is good, but the battery has lately gone short of charge)
  capacity: 100.0% (100.0 Ah), from 90.2% (90.2 Ah) to 105.4% (105.4 Ah); worn is below 80.0%
  sensor bias: 0.250 A
  days: 6 full, 12 short, 1 unclear
  intervals: 36, deep cycles: 36 (6 needed)
    start                 end                   from %   to %  counted Ah  deep
    2026-11-01T04:00:00Z  2026-11-01T16:00:00Z    30.0  100.0       73.00  yes
    2026-11-01T16:00:00Z  2026-11-02T04:00:00Z   100.0   30.0      -67.00  yes
    2026-11-02T04:00:00Z  2026-11-02T16:00:00Z    30.0  100.0       73.00  yes
    2026-11-02T16:00:00Z  2026-11-03T04:00:00Z   100.0   30.0      -67.00  yes
    2026-11-03T04:00:00Z  2026-11-03T16:00:00Z    30.0  100.0       73.00  yes
    2026-11-03T16:00:00Z  2026-11-04T04:00:00Z   100.0   30.0      -67.00  yes
    2026-11-04T04:00:00Z  2026-11-04T16:00:00Z    30.0  100.0       73.00  yes
    2026-11-04T16:00:00Z  2026-11-05T04:00:00Z   100.0   30.0      -67.00  yes
    2026-11-05T04:00:00Z  2026-11-05T16:00:00Z    30.0  100.0       73.00  yes
    2026-11-05T16:00:00Z  2026-11-06T04:00:00Z   100.0   30.0      -67.00  yes
    2026-11-06T04:00:00Z  2026-11-06T16:00:00Z    30.0  100.0       73.00  yes
    2026-11-06T16:00:00Z  2026-11-07T04:00:00Z   100.0   30.0      -67.00  yes
    2026-11-07T04:00:00Z  2026-11-07T16:00:00Z    30.0   70.0       43.00  yes
    2026-11-07T16:00:00Z  2026-11-08T04:00:00Z    70.0   30.0      -37.00  yes
    2026-11-08T04:00:00Z  2026-11-08T16:00:00Z    30.0   70.0       43.00  yes
    2026-11-08T16:00:00Z  2026-11-09T04:00:00Z    70.0   30.0      -37.00  yes
    2026-11-09T04:00:00Z  2026-11-09T16:00:00Z    30.0   70.0       43.00  yes
    2026-11-09T16:00:00Z  2026-11-10T04:00:00Z    70.0   30.0      -37.00  yes
    2026-11-10T04:00:00Z  2026-11-10T16:00:00Z    30.0   70.0       43.00  yes
    2026-11-10T16:00:00Z  2026-11-11T04:00:00Z    70.0   30.0      -37.00  yes
    2026-11-11T04:00:00Z  2026-11-11T16:00:00Z    30.0   70.0       43.00  yes
    2026-11-11T16:00:00Z  2026-11-12T04:00:00Z    70.0   30.0      -37.00  yes
    2026-11-12T04:00:00Z  2026-11-12T16:00:00Z    30.0   70.0       43.00  yes
    2026-11-12T16:00:00Z  2026-11-13T04:00:00Z    70.0   30.0      -37.00  yes
    2026-11-13T04:00:00Z  2026-11-13T16:00:00Z    30.0   70.0       43.00  yes
    2026-11-13T16:00:00Z  2026-11-14T04:00:00Z    70.0   30.0      -37.00  yes
    2026-11-14T04:00:00Z  2026-11-14T16:00:00Z    30.0   70.0       43.00  yes
    2026-11-14T16:00:00Z  2026-11-15T04:00:00Z    70.0   30.0      -37.00  yes
    2026-11-15T04:00:00Z  2026-11-15T16:00:00Z    30.0   70.0       43.00  yes
    2026-11-15T16:00:00Z  2026-11-16T04:00:00Z    70.0   30.0      -37.00  yes
    2026-11-16T04:00:00Z  2026-11-16T16:00:00Z    30.0   70.0       43.00  yes
    2026-11-16T16:00:00Z  2026-11-17T04:00:00Z    70.0   30.0      -37.00  yes
    2026-11-17T04:00:00Z  2026-11-17T16:00:00Z    30.0   70.0       43.00  yes
    2026-11-17T16:00:00Z  2026-11-18T04:00:00Z    70.0   30.0      -37.00  yes
    2026-11-18T04:00:00Z  2026-11-18T16:00:00Z    30.0   70.0       43.00  yes
    2026-11-18T16:00:00Z  2026-11-19T04:00:00Z    70.0   30.0      -37.00  yes
