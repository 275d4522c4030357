KE-1: healthy (the capacity is good, and the battery gets full charges)
  capacity: 100.0% (100.0 Ah), from 88.0% (88.0 Ah) to 108.1% (108.1 Ah); worn is below 80.0%
  sensor bias: 0.250 A
  days: 3 full, 1 short, 1 unclear
  intervals: 8, deep cycles: 8 (6 needed)
    start                 end                   from %   to %  counted Ah  deep
    2026-11-01T04:00:00Z  2026-11-01T16:00:00Z    30.0  100.0       73.00  yes
    2026-11-01T16:00:00Z  2026-11-02T04:00:00Z   100.0   30.0      -67.00  yes
    2026-11-02T04:00:00Z  2026-11-02T16:00:00Z    30.0   70.0       43.00  yes
    2026-11-02T16:00:00Z  2026-11-03T04:00:00Z    70.0   30.0      -37.00  yes
    2026-11-03T04:00:00Z  2026-11-03T16:00:00Z    30.0  100.0       73.00  yes
    2026-11-03T16:00:00Z  2026-11-04T04:00:00Z   100.0   30.0      -67.00  yes
    2026-11-04T04:00:00Z  2026-11-04T16:00:00Z    30.0  100.0       73.00  yes
    2026-11-04T16:00:00Z  2026-11-05T04:00:00Z   100.0   30.0      -67.00  yes
