# battery-health

Estimates the remaining capacity of home solar batteries from their everyday voltage and current logs, and labels each unit **healthy**, **worn**, **undercharged** (chronically) or **unknown**.

## Running it

    stet build
    python3 demo/make_logs.py > tmp/logs.csv            # five made-up homes
    tmp/main --rated-ah 100 tmp/logs.csv                # each unit, with its intervals
    tmp/main --rated-ah 100 --summary tmp/logs.csv      # a row of CSV for each unit
    tmp/main --help

One unit's report begins like this:

    worn-0001-39Ah: worn (the whole range is below the threshold)
      capacity: 41.2% (41.2 Ah), from 36.9% (36.9 Ah) to 43.7% (43.7 Ah); worn is below 80.0%
      sensor bias: 0.158 A
      days: 27 full, 3 short, 0 unclear
      intervals: 53, deep cycles: 48 (6 needed)
        start                 end                   from %   to %  counted Ah  deep
        2026-11-01T04:20:00Z  2026-11-01T16:25:00Z    51.4   99.1       21.98  yes
        2026-11-01T16:25:00Z  2026-11-02T04:25:00Z    99.1   38.7      -23.51  yes

A log is CSV with these columns, in volts and amps. Current is positive while charging. Give any number of files, or `-` for standard input, with rows in any order.

    unit,time,voltage,current
    KE-0042,2027-01-07T06:30:00+03:00,12.41,-0.05

Run it once for each model of battery. For anything but 12 V flooded lead-acid, pass `--curve` a CSV with the columns `voltage` (at rest) and `charge` (0 to 100). Set `--max-gap` a little above the logger's period. Readings are held in memory: 100 million rows took under a minute and 3 GB.

### Homes that float until dusk

A home that has its lights on as soon as the sun goes rests only at dawn, so it shows no deep cycles. `--float-voltage` counts each finished charge as a full battery, which gives it some. Set it a little below the charger's float voltage, such as 13.2 for 13.6 V. It must be more than three voltage errors above the curve's top, so above 12.79 by default.

    python3 demo/make_logs.py --floating > tmp/floating.csv
    tmp/main --rated-ah 100 --float-voltage 13.2 tmp/floating.csv

A finished charge's level shows as `float` among the intervals. Each report then has a line `last finished charge:`, and the summary a last column, `last_finished_charge`. That's the latest in the whole log, whether or not an interval uses it. An unknown home with none lately needs its panel checked.

`--shortfall` is how many points short of full the charger may stop, and is 5 by default. A charger that stops further short than that looks like wear, and so does a voltmeter that reads low. A voltmeter that reads high hides wear: on the demo's floating homes, 0.05 V too much made batteries look 11% to 18% larger. A starved home that rests only at dawn stays unknown.

### Logs with bad rows

One row that can't be read stops the run. `--skip-bad-rows` goes on from the next line instead, as for a line that was cut off, a stray quote, `ERR` or `NaN` for a number, or a repeated header.

    tmp/main --rated-ah 100 --skip-bad-rows --summary east.csv west.csv

Standard error gets the run's first 10 bad rows, and then the count of them all:

    battery-health: east.csv:5: the voltage isn't a number
    battery-health: west.csv:28: a row has a different number of cells than the header
    battery-health: skipped 2 bad rows

A bad row gives no reading, which makes a gap only if its neighbors are too far apart. It can still be its unit's last row (see below). A unit whose every row has a bad time, voltage or current is listed as unknown. One whose rows can't even be split into the header's cells isn't listed. A log's own bad header, a bad curve, a bad option and an unreadable file still stop the run.

Damage that leaves a row readable isn't noticed, with or without the option: `-17.25` cut off at `-1` is a reading, and junk before a name makes another unit.

A bad row is a **repeated header** if at least three of `unit`, `time`, `voltage` and `current` are among its cells, in capitals or not. It names no unit. If it has the header's number of cells, and one of those names is in another column, the run stops, with or without the option:

    battery-health: joined.csv:22: the columns have changed

Pass such exports as separate files. A change of columns can still go unnoticed, and its rows be misread, if:
- the second export's header is missing;
- that header has fewer than three of the names, as `unit,time,amps,volts` does, which also makes up a unit called `unit`;
- its three names stay in place, and only a renamed column has moved, as in `unit,time,voltage,temp,amps` after `unit,time,voltage,current,temp`;
- it has another number of cells or a stray quote, as when it's stuck to the end of a cut-off line.

A change of scale under the same names, such as to milliamps, isn't noticed either.

### Exit codes

It exits with 0 whatever the labels are and however many rows were skipped, 1 for a malformed log or curve or a change of columns, 2 for a bad option or an unreadable file, and 3 if output was lost.

## How it decides

The numbers here are defaults, and most have an option.

1. A **rest** is 2 hours with a current of at most 1% of the rated capacity (1 A for 100 Ah). Its closing voltage gives the charge level. With `--float-voltage`, a **finished charge** is the end of an hour or more (half the rest time) at or above that voltage, with no gap and no more current than a rest's. Its level is 100%. It's passed over if the current stays that low, with no gap, until the end of a rest.
2. An **interval** runs from one rest or finished charge to the next, unless two readings in it are over 15 minutes apart, or differ at one time. Those that start in the log's last 60 days are used. One whose level moves by 20 points is a **deep cycle**.
3. It fits *counted charge = capacity × change in level + bias × hours*, with error in both charge and level. The **range** is that fit's 95% range. It's raised at the top if putting all of the error in the levels would give more, and widened for calibration error, unsettled voltages and charging losses. If the intervals have any finished charge, they're fitted again with each one 5 points short of full, and the range gets the higher of the two tops. A second fit that gives no estimate has a top of 200%.
4. It follows the level through each interval of the last 60 days, from one known level to the next, to count the days that were **full** (reached 90%) or **short**. A level counts for the UTC date of its own reading. Through a rest, the voltage keeps the count from straying, so the rest's length adds no full day, and a battery that's left full stays full.

| Label | When |
|-|-|
| worn | The whole range is below 80% of the rated capacity. |
| unknown | The whole range is at least 80%, but the latest cycles alone give a best estimate below 80%. |
| undercharged | The whole range is at least 80%, but 12 or more of the latest 14 days were short. |
| healthy | The whole range is at least 80%, and 7 or more of the latest 14 days were full. |
| undercharged | The whole range is at least 80%, but 7 or more days in all were short, and over four for each full one. |
| healthy | The whole range is at least 80%, and at least one day in five was full. |
| unknown | Anything else, and always with fewer than 6 deep cycles. The report says why. |

The first row that fits applies. The **latest cycles** are the latest 6 deep ones, with the intervals among and after them. The **latest 14 days** are the latest 14 that were counted full or short, passing over unclear ones. With fewer than 14, those two rows don't apply.

After a change of capacity, the estimate and the listed intervals come from the latest cycles alone. The change is judged by the ranges before `--shortfall` raises their tops. The days are still counted over all of the last 60, with the capacity and bias that are reported. So the days before a replacement still count, and a new battery's shortage can take 12 days to show. An earlier day whose peak no rest or finished charge saw can be miscounted, since its battery had another capacity.

Last, a label that may no longer describe the battery is withheld. The unit is unknown instead, with the same numbers, and the first row that fits gives the reason. One that's unknown anyway keeps its reason.

| It would be | But |
|-|-|
| healthy, undercharged or worn | Its latest deep cycle started more than 14 days (336 hours) before its last row. |
| worn | The latest cycles alone give a best estimate of at least 80%. |
| healthy or undercharged | The latest cycles alone give no estimate. This doesn't apply with `--min-cycles` below 6. |
| healthy | It has no full day whose UTC date is at most 14 days before that of its last row. |

A unit's **last row** is the latest in time that has the header's number of cells, its name and a readable time, even if the voltage or current is empty or bad. So a sensor that logs only errors or blanks makes its unit unknown after 14 days. The 60 days end at the last reading, so its numbers stay.

A few cycles can't always settle whether the capacity has fallen, so a small or very recent fall can still be missed. Even a collapse can go unseen for its first few deep cycles, or for longer with `--min-cycles` below 6, and a new battery can stay worn until it has had 6 of its own, or for as long as they give no estimate.

A battery that has died makes no new deep cycles, so it can keep its label for up to 14 days. A logger that has stopped is judged as of its last row, however long ago that was. The full report has the intervals' dates.

Only a sensor's steady bias and `--calibration-error` are allowed for. A current sensor that reads far too low looks like wear, and so does a wrong curve. A bias near `--rest-current` can make a weak charge pass for a rest, which on rare simulated homes got a good battery called worn. A stuck sensor isn't detected, so its unit can keep a label until it has gone 14 days without a deep cycle.

Worn doesn't need both charges and discharges. A logger that's off at the same hour each day leaves only one kind, which tells capacity from bias poorly. In simulations of such homes, 2 of about 2,500 good batteries were called worn. Their latest cycles often give no estimate, so a good battery there is usually unknown.

The defaults allow 10% for charging losses and 2 hours for a rest, and no field data has tried them. Larger losses, as from hours of overcharge each day, hide wear. A voltage that's still far from settled after a rest looks like wear. Check a few batteries by hand before trusting a new model's labels.

## What's proved, and what's tested

The proofs hold for any log and options, though the numbers here are the defaults. Apart from those on bad rows, they start once the rows have been read, and stop before anything is printed. They don't rule out a crash.

They show that a label follows from the estimate and the days. That the estimate and the days are true of the battery is only tested.

Proved, of bad rows:
- A line that's refused gives no reading, takes none away, and leaves no quote open for the next line.
- In a log that's read to its end, each refused line is counted once, and no other is. Without `--skip-bad-rows`, a log with such a line is never read to its end.
- Once a line has been taken for a change of columns, no later line of that log is read, and reading it fails. Telling such a line is only tested.

Proved, of the units:
- Each unit is listed once, in order of name, with all of the readings that were taken for it and no others. Which unit a row names, if any, is only tested.
- A unit's last row is the latest of its readings and of the other rows that were taken for it. Which other rows those are is only tested.
- The order of a unit's readings, and exact repeats, make no difference.
- The last finished charge is the latest in the whole log, and is missing only if there's none.

Proved, of the intervals that are listed and used for the estimate:
- None contains a gap, and no two overlap.
- Each runs from one rest or finished charge to the next, passing over just the finished charges that lead into a rest.
- At an end that's a rest, the log covers the whole rest time before it, with no more than the rest current, and the level is the curve's for the closing voltage. At a finished charge, it covers half of that time, at or above the float voltage too, and the level is 100%.
- Each one's charge is the total of its own readings.
- They're all of the gap-free intervals that start in the last 60 days, or after a change of capacity, just the latest cycles. A change means that those cycles' range doesn't meet the whole period's, before `--shortfall` raises either top.
- If every finished charge leads into a rest, the log has the same intervals as without `--float-voltage`, and its range's top isn't raised. That the label and numbers then come out the same is only tested.

Proved, of the numbers and the label:
- The estimate is the fit of the used intervals, with only its top raised for `--shortfall`, as step 3 says. It's left out only when they have too few deep cycles, or the first fit gives none.
- A unit is worn only if the fit's whole range is below the threshold both with its finished charges full and with them short by `--shortfall`.
- A unit is unknown unless a deep cycle started within 14 days of its last row.
- A unit is worn exactly when it has such a cycle, the top of its range is below the threshold, and its latest cycles don't give a best estimate at or above the threshold. It's healthy or undercharged only when the bottom of its range is at or above the threshold.
- With too few deep cycles among the used intervals, the label is unknown.
- A unit whose latest cycles give a best estimate below the threshold is never healthy or undercharged. With `--min-cycles` at 6 or more, nor is one whose latest cycles give no estimate. A best estimate counts charging losses as capacity, so a battery that has fallen to 76% can still be healthy weeks later.

Proved, of the days. The "latest 14" pass over unclear days, so they can be up to 60 days old.
- All of the gap-free intervals that start in the last 60 days go to the counting of days, even after a change of capacity. The counting itself is only tested. The days that are reported are the ones that decide the label.
- A unit is healthy only if a day that was counted full is dated at most 14 days before its last row. That's given as the reason only for a unit that would otherwise be healthy.
- A unit that was short on 12 of its latest 14 days is never healthy, and one that was full on 7 of them is never undercharged.
- Given 14 such days and a whole range at or above the threshold, 12 short ones mean undercharged and 7 full ones mean healthy, unless the rules above on cycles or on a recent full day make the unit unknown.
- A healthy unit was full on 7 of its latest 14 days, or on one in five of all that were counted. An undercharged one was short on 12 of its latest 14, or on at least 7 in all and over four for each full one.

Only tested:
- **The fit,** including that its range holds the true capacity. So it's only tested that shade, a sensor's bias, a daily gap or a charger that stops within `--shortfall` seldom gets a good battery called worn. The fit is compared with plain least squares, and tried on simulated batteries whose capacity is known. It's a 95% range, so it sometimes misses, and there's no field data.
- **That a change of capacity is noticed.** Large ones are drawn, with and without noise. So are collapses, and replacements whose true capacity is near the threshold, without noise.
- **The level between two points of the curve,** its error, and the median of a rest's voltages.
- **Counting the days:** telling full ones from short, that a day with a gap is never short, and dating them and putting them in order. That's compared with a plain count, and with made-up days whose truth is known, including homes that are switched off for up to three weeks. A peak that no rest sees is only as right as the estimate, so one near 90% can be counted either way. So can a rest within about 3 points of it, if its voltage is noisy or still settling.
- **Which lines are bad rows, repeated headers or changes of columns,** that each good row gives its reading, the messages and count that are printed, and that `--skip-bad-rows` changes nothing on logs with none. Logs with drawn damage must give the report that they give with the bad lines deleted by hand, so long as none is its unit's last row.
- **Reading the files and options, and printing,** including the limit on `--float-voltage`. Drawn fleets are shuffled over several files, and each unit must get the report that it gets alone. The printed reports of drawn homes with gaps, with and without finished charges, are read back, and checked against their readings, the rules on gaps, overlap, wear and cycles, and the summary.

That a curve rises, and that a range contains its best estimate, is checked at run time.
