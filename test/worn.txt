a: unknown (there are too few deep cycles)
  intervals: 0, deep cycles: 0 (6 needed)

b: worn (the whole range is below the threshold)
  capacity: 56.6% (56.6 Ah), from 49.4% (49.4 Ah) to 61.5% (61.5 Ah); worn is below 80.0%
  sensor bias: 0.380 A
  days: 4 full, 0 short, 0 unclear
  intervals: 7, deep cycles: 7 (6 needed)
    start                 end                   from %  to %  counted Ah  deep
    1970-01-01T05:50:00Z  1970-01-01T17:50:00Z    49.3  98.5       31.95  yes
    1970-01-01T17:50:00Z  1970-01-02T05:50:00Z    98.5  26.1      -36.59  yes
    1970-01-02T05:50:00Z  1970-01-02T17:50:00Z    26.1  99.4       45.86  yes
    1970-01-02T17:50:00Z  1970-01-03T05:50:00Z    99.4  35.2      -31.22  yes
    1970-01-03T05:50:00Z  1970-01-03T17:50:00Z    35.2  98.7       40.22  yes
    1970-01-03T17:50:00Z  1970-01-04T05:50:00Z    98.7  20.2      -39.79  yes
    1970-01-04T05:50:00Z  1970-01-04T17:50:00Z    20.2  98.2       49.33  yes
