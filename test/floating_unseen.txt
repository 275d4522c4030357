a: unknown (there are too few deep cycles)
  intervals: 4, deep cycles: 0 (6 needed)
    start                 end                   from %  to %  counted Ah  deep
    2026-11-01T04:00:00Z  2026-11-02T04:00:00Z    30.0  30.0        6.00  no
    2026-11-02T04:00:00Z  2026-11-03T04:00:00Z    30.0  30.0        6.00  no
    2026-11-03T04:00:00Z  2026-11-04T04:00:00Z    30.0  30.0        6.00  no
    2026-11-04T04:00:00Z  2026-11-05T04:00:00Z    30.0  30.0        6.00  no
