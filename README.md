# battery-health

Estimates the remaining capacity of home solar batteries from their everyday voltage and current logs, and labels each unit **healthy**, **worn**, **undercharged** (chronically) or **unknown**.

## Running it

    stet build
    python3 demo/make_logs.py > tmp/logs.csv            # five made-up homes
    tmp/main --rated-ah 100 tmp/logs.csv                # each unit, with its intervals
    tmp/main --rated-ah 100 --summary tmp/logs.csv      # a row of CSV for each unit
    tmp/main --help

One unit's report begins like this:

    worn-0001-39Ah: worn (the whole range is below the threshold)
      capacity: 41.2% (41.2 Ah), from 36.9% (36.9 Ah) to 43.7% (43.7 Ah); worn is below 80.0%
      sensor bias: 0.158 A
      days: 27 full, 3 short, 0 unclear
      intervals: 53, deep cycles: 48 (6 needed)
        start                 end                   from %   to %  counted Ah  deep
        2026-11-01T04:20:00Z  2026-11-01T16:25:00Z    51.4   99.1       21.98  yes
        2026-11-01T16:25:00Z  2026-11-02T04:25:00Z    99.1   38.7      -23.51  yes

A log is CSV with these columns, in volts and amps. Current is positive while charging. Give any number of files, or `-` for standard input, with rows in any order.

    unit,time,voltage,current
    KE-0042,2027-01-07T06:30:00+03:00,12.41,-0.05

Run it once for each model of battery. For anything but 12 V flooded lead-acid, pass `--curve` a CSV with the columns `voltage` (at rest) and `charge` (0 to 100). Set `--max-gap` a little above the logger's period. Readings are held in memory: 100 million rows took under a minute and 3 GB.

It exits with 0 whatever the labels are, 1 for a malformed log or curve, 2 for a bad option or an unreadable file, and 3 if output was lost.

## How it decides

The numbers here are defaults, and most have an option.

1. A **rest** is 2 hours with a current of at most 1% of the rated capacity (1 A for 100 Ah). Its closing voltage gives the charge level.
2. An **interval** runs from one rest to the next, unless two readings in it are over 15 minutes apart. Those in the log's last 60 days are used. One whose level moves by 20 points is a **deep cycle**.
3. It fits *counted charge = capacity × change in level + bias × hours*, with error in both charge and level. The **range** is that fit's 95% range, widened for calibration error, unsettled voltages and charging losses.
4. It follows the level through each interval, to count the days that were **full** (reached 90%) or **short**.

| Label | When |
|-|-|
| worn | The whole range is below 80% of the rated capacity. |
| unknown | The whole range is at least 80%, but the latest cycles alone give a best estimate below 80%. |
| undercharged | The whole range is at least 80%, but 12 or more of the latest 14 days were short. |
| healthy | The whole range is at least 80%, and 7 or more of the latest 14 days were full. |
| undercharged | The whole range is at least 80%, but 7 or more days in all were short, and over four for each full one. |
| healthy | The whole range is at least 80%, and at least one day in five was full. |
| unknown | Anything else, and always with fewer than 6 deep cycles. The report says why. |

The first row that fits applies. The **latest cycles** are the latest 6 deep ones, with the intervals among and after them. The **latest 14 days** are the latest 14 that were counted full or short, passing over unclear ones. With fewer than 14, those two rows don't apply.

A few cycles can't always settle whether the capacity has fallen, so a small or very recent fall can still be missed.

A wrong curve, or a current sensor that reads far too low, looks exactly like wear. Check a few batteries by hand before trusting a new model's labels.

## What's proved, and what's tested

Proved, for any log and settings, of the assessment that's made of a unit:
- No used interval contains a gap, and no two overlap.
- A unit is worn exactly when it has a range, and the top of it is below the threshold. It's healthy or undercharged only when the bottom is at or above the threshold.
- With too few deep cycles among the used intervals, the label is unknown.
- A unit whose latest cycles give a best estimate below the threshold is never healthy or undercharged.
- A unit that was short on 12 of its latest 14 days is never healthy, and one that was full on 7 of them is never undercharged. If it has 14 such days, and neither its range nor its latest cycles' best estimate goes below the threshold, the first is undercharged and the second is healthy.
- A healthy unit was full on 7 of its latest 14 days, or on one in five of all that were counted. An undercharged one was short on 12 of its latest 14, or on at least 7 in all and over four for each full one.

Only tested: reading the files and options, finding rests and their levels, totaling current, choosing the period, telling full days from short ones and putting them in order, printing, and the fit, including that its range holds the true capacity. The tests use two simulators with known batteries, and no field data. That a curve rises, and that a range contains its best estimate, is checked at run time.
