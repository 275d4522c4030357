bank-1: healthy (the capacity is good, and the battery gets full charges)
  capacity: 100.0% (200.0 Ah), from 89.6% (179.2 Ah) to 105.9% (211.8 Ah); worn is below 80.0%
  sensor bias: 1.500 A
  days: 4 full, 0 short, 1 unclear
  intervals: 8, deep cycles: 8 (6 needed)
    start                 end                   from %   to %  counted Ah  deep
    2026-11-01T04:00:00Z  2026-11-01T16:00:00Z    30.0  100.0      158.00  yes
    2026-11-01T16:00:00Z  2026-11-02T04:00:00Z   100.0   30.0     -122.00  yes
    2026-11-02T04:00:00Z  2026-11-02T16:00:00Z    30.0  100.0      158.00  yes
    2026-11-02T16:00:00Z  2026-11-03T04:00:00Z   100.0   30.0     -122.00  yes
    2026-11-03T04:00:00Z  2026-11-03T16:00:00Z    30.0  100.0      158.00  yes
    2026-11-03T16:00:00Z  2026-11-04T04:00:00Z   100.0   30.0     -122.00  yes
    2026-11-04T04:00:00Z  2026-11-04T16:00:00Z    30.0  100.0      158.00  yes
    2026-11-04T16:00:00Z  2026-11-05T04:00:00Z   100.0   30.0     -122.00  yes

bank-2: worn (the whole range is below the threshold)
  capacity: 55.0% (110.0 Ah), from 49.3% (98.6 Ah) to 58.4% (116.8 Ah); worn is below 80.0%
  sensor bias: 1.500 A
  days: 4 full, 0 short, 1 unclear
  intervals: 8, deep cycles: 8 (6 needed)
    start                 end                   from %   to %  counted Ah  deep
    2026-11-01T04:00:00Z  2026-11-01T16:00:00Z    30.0  100.0       95.00  yes
    2026-11-01T16:00:00Z  2026-11-02T04:00:00Z   100.0   30.0      -59.00  yes
    2026-11-02T04:00:00Z  2026-11-02T16:00:00Z    30.0  100.0       95.00  yes
    2026-11-02T16:00:00Z  2026-11-03T04:00:00Z   100.0   30.0      -59.00  yes
    2026-11-03T04:00:00Z  2026-11-03T16:00:00Z    30.0  100.0       95.00  yes
    2026-11-03T16:00:00Z  2026-11-04T04:00:00Z   100.0   30.0      -59.00  yes
    2026-11-04T04:00:00Z  2026-11-04T16:00:00Z    30.0  100.0       95.00  yes
    2026-11-04T16:00:00Z  2026-11-05T04:00:00Z   100.0   30.0      -59.00  yes
