at-a-rest: healthy (the capacity is good, and the battery gets full charges)
  capacity: 100.0% (100.0 Ah), from 88.3% (88.3 Ah) to 107.6% (107.6 Ah); worn is below 80.0%
  sensor bias: 0.250 A
  days: 4 full, 0 short, 2 unclear
  intervals: 8, deep cycles: 8 (6 needed)
    start                 end                   from %   to %  counted Ah  deep
    2026-11-01T04:00:00Z  2026-11-01T16:00:00Z    30.0  100.0       73.00  yes
    2026-11-01T16:00:00Z  2026-11-02T04:00:00Z   100.0   30.0      -67.00  yes
    2026-11-03T04:00:00Z  2026-11-03T16:00:00Z    30.0  100.0       73.00  yes
    2026-11-03T16:00:00Z  2026-11-04T04:00:00Z   100.0   30.0      -67.00  yes
    2026-11-04T04:00:00Z  2026-11-04T16:00:00Z    30.0  100.0       73.00  yes
    2026-11-04T16:00:00Z  2026-11-05T04:00:00Z   100.0   30.0      -67.00  yes
    2026-11-05T04:00:00Z  2026-11-05T16:00:00Z    30.0  100.0       73.00  yes
    2026-11-05T16:00:00Z  2026-11-06T04:00:00Z   100.0   30.0      -67.00  yes

under-charge: healthy (the capacity is good, and the battery gets full charges)
  capacity: 100.0% (100.0 Ah), from 88.7% (88.7 Ah) to 107.2% (107.2 Ah); worn is below 80.0%
  sensor bias: 0.250 A
  days: 4 full, 0 short, 2 unclear
  intervals: 9, deep cycles: 9 (6 needed)
    start                 end                   from %   to %  counted Ah  deep
    2026-11-01T04:00:00Z  2026-11-01T16:00:00Z    30.0  100.0       73.00  yes
    2026-11-01T16:00:00Z  2026-11-02T04:00:00Z   100.0   30.0      -67.00  yes
    2026-11-02T16:00:00Z  2026-11-03T04:00:00Z   100.0   30.0      -67.00  yes
    2026-11-03T04:00:00Z  2026-11-03T16:00:00Z    30.0  100.0       73.00  yes
    2026-11-03T16:00:00Z  2026-11-04T04:00:00Z   100.0   30.0      -67.00  yes
    2026-11-04T04:00:00Z  2026-11-04T16:00:00Z    30.0  100.0       73.00  yes
    2026-11-04T16:00:00Z  2026-11-05T04:00:00Z   100.0   30.0      -67.00  yes
    2026-11-05T04:00:00Z  2026-11-05T16:00:00Z    30.0  100.0       73.00  yes
    2026-11-05T16:00:00Z  2026-11-06T04:00:00Z   100.0   30.0      -67.00  yes
