a-exact: unknown (there are too few deep cycles)
  last finished charge: 2026-11-01T11:00:00Z
  intervals: 2, deep cycles: 2 (6 needed)
    start                 end                   from %   to %  counted Ah  deep
    2026-11-01T02:00:00Z  2026-11-01T11:00:00Z    30.0  float       73.00  yes
    2026-11-01T11:00:00Z  2026-11-01T20:00:00Z   float   30.0      -59.75  yes

b-59-minutes: unknown (there are too few deep cycles)
  last finished charge: none
  intervals: 1, deep cycles: 0 (6 needed)
    start                 end                   from %  to %  counted Ah  deep
    2026-11-01T02:00:00Z  2026-11-01T20:00:00Z    30.0  30.0       10.85  no

c-low-volts: unknown (there are too few deep cycles)
  last finished charge: none
  intervals: 1, deep cycles: 0 (6 needed)
    start                 end                   from %  to %  counted Ah  deep
    2026-11-01T02:00:00Z  2026-11-01T20:00:00Z    30.0  30.0       11.00  no

d-high-amps: unknown (there are too few deep cycles)
  last finished charge: none
  intervals: 1, deep cycles: 0 (6 needed)
    start                 end                   from %  to %  counted Ah  deep
    2026-11-01T02:00:00Z  2026-11-01T20:00:00Z    30.0  30.0       12.28  no

e-two-readings: unknown (there are too few deep cycles)
  last finished charge: none
  intervals: 0, deep cycles: 0 (6 needed)

f-gap-after: unknown (there are too few deep cycles)
  last finished charge: 2026-11-01T11:00:00Z
  intervals: 1, deep cycles: 1 (6 needed)
    start                 end                   from %   to %  counted Ah  deep
    2026-11-01T02:00:00Z  2026-11-01T11:00:00Z    30.0  float       71.50  yes

g-gap-within: unknown (there are too few deep cycles)
  last finished charge: none
  intervals: 0, deep cycles: 0 (6 needed)

h-twice: unknown (there are too few deep cycles)
  last finished charge: 2026-11-01T12:00:00Z
  intervals: 3, deep cycles: 2 (6 needed)
    start                 end                   from %   to %  counted Ah  deep
    2026-11-01T02:00:00Z  2026-11-01T09:00:00Z    30.0  float       53.50  yes
    2026-11-01T09:00:00Z  2026-11-01T12:00:00Z   float  float        0.50  no
    2026-11-01T12:00:00Z  2026-11-01T20:00:00Z   float   30.0      -52.00  yes
