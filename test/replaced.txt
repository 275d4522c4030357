a: undercharged (the capacity is good, but the battery seldom gets a full charge)
  capacity: 100.0% (100.0 Ah), from 85.7% (85.7 Ah) to 110.7% (110.7 Ah); worn is below 80.0%
  sensor bias: 0.250 A
  the capacity has changed, so only the latest cycles are used to estimate it
  days: 1 full, 53 short, 2 unclear
  intervals: 6, deep cycles: 6 (6 needed)
    start                 end                   from %   to %  counted Ah  deep
    2026-12-23T04:00:00Z  2026-12-23T16:00:00Z    30.0  100.0       73.00  yes
    2026-12-23T16:00:00Z  2026-12-24T04:00:00Z   100.0   30.0      -67.00  yes
    2026-12-24T04:00:00Z  2026-12-24T16:00:00Z    30.0   70.0       43.00  yes
    2026-12-24T16:00:00Z  2026-12-25T04:00:00Z    70.0   30.0      -37.00  yes
    2026-12-25T04:00:00Z  2026-12-25T16:00:00Z    30.0   70.0       43.00  yes
    2026-12-25T16:00:00Z  2026-12-26T04:00:00Z    70.0   30.0      -37.00  yes
