# battery-health

This command helps a solar supplier decide which home batteries to replace, without sending anyone to test them. It reads the voltage and current that each home already logs, and estimates the battery's **capacity**, which is how much charge it can still hold. The capacity is good if it's at least 80% of the **rated capacity**, which the battery had when new.

Each home's battery is called a **unit**, and gets one of four labels.

| Label | What it means for the battery |
|-|-|
| healthy | Its capacity is good, and it gets full charges. It needs nothing. |
| worn | It has lost too much capacity, and should be replaced, however well it's charged. |
| undercharged | Its capacity is good, but it seldom gets a full charge, or hasn't lately. Keep it, and check the panel and the load. |
| unknown | The log doesn't show enough to tell, and the report says why. A battery that might be worn is unknown, even if it's short of charge. |

No field data has tried the method, so read the [limits](#limits), and check a few batteries by hand before you trust the labels.

## Running it

A **log** is a CSV file with these columns. Each row is a **reading** in volts and amps, and the current is positive while the battery charges.

    unit,time,voltage,current
    KE-0042,2027-01-07T06:30:00+03:00,12.41,-0.05

These commands build the program, make up a log of five homes with 100 amp-hour (Ah) batteries, and label them. They need Stet and Python 3.

    stet build
    python3 demo/make_logs.py > tmp/logs.csv
    tmp/main --rated-ah 100 tmp/logs.csv > tmp/report.txt
    grep -A 7 '^worn' tmp/report.txt

The report uses these terms:
- The **range** is where the true capacity very likely lies, and the **threshold** is the 80% below which a battery is worn.
- The **sensor bias** is the steady amount by which the current reads too high.
- The **level** is how full the battery is, as a percentage of what it can hold now. The voltage shows it only once the battery has **rested**, with next to no current.
- A day is **full** if the level reached 90%, and **short** if it didn't. It's **unclear** if only a part of it could be followed, and that part wasn't full.
- An **interval** runs from one time at which the level is known to the next. It's a **deep cycle** if the level moves by 20 percentage points or more, so a charge and the discharge after it count as two.

The last command shows the start of one unit's report:

    worn-0001-39Ah: worn (the whole range is below the threshold)
      capacity: 41.2% (41.2 Ah), from 36.9% (36.9 Ah) to 43.7% (43.7 Ah); worn is below 80.0%
      sensor bias: 0.158 A
      days: 27 full, 3 short, 0 unclear
      intervals: 53, deep cycles: 48 (6 needed)
        start                 end                   from %   to %  counted Ah  deep
        2026-11-01T04:20:00Z  2026-11-01T16:25:00Z    51.4   99.1       21.98  yes
        2026-11-01T16:25:00Z  2026-11-02T04:25:00Z    99.1   38.7      -23.51  yes

Add `--summary` to get one row of CSV for each unit instead. `--help` lists every option, and most of the numbers on this page are defaults that an option can change.

Run it once for each model of battery. You can give it any number of logs, or `-` for standard input, with their rows in any order. Readings may be up to 15 minutes apart, so for a slower logger, set `--max-gap` a little above its period. The **curve** turns a resting battery's voltage into its level, and the default one suits 12 V flooded lead-acid. For another kind, pass `--curve` a CSV file with the columns `voltage` and `charge` (0 to 100).

It exits with 0 whatever the labels are, 1 for a malformed log or curve, 2 for a bad option or an unreadable file, and 3 if output was lost.

### Homes whose lights come on at sunset

Such a battery rests only at dawn, so it shows no deep cycles. But its charger holds it at a steady **float voltage** once it's full. `--float-voltage` counts the end of each such **finished charge** as a full battery. Set it a little below the charger's float voltage, such as 13.2 for 13.6 V.

    python3 demo/make_logs.py --floating > tmp/floating.csv
    tmp/main --rated-ah 100 --float-voltage 13.2 tmp/floating.csv

The report gives the last finished charge, and an unknown home with none lately needs its panel checked. `--shortfall` is how many points short of full the charger may stop, which is 5 by default.

### Logs with bad rows

A row whose voltage or current is empty just gives no reading. A **bad row** is one that can't be read, such as a line that was cut off, has a stray quote, or has `ERR` for a number. It stops the run, unless you add `--skip-bad-rows`. Standard error then lists the first 10 bad rows by file and line, and counts them all. A unit whose every row has a bad time, voltage or current is listed as unknown.

A bad row is a **repeated header** if its cells include at least three of the four column names, in capitals or not. It names no unit. If it has the header's number of cells, and one of those names has moved, the run stops with `the columns have changed` and exit code 1, with or without the option. Pass such exports as separate files.

## How it decides

1. **It finds where the level is known.** A **gap** is over 15 minutes between readings, or two different readings at one time. A **pause** is 2 hours or more with no gap and little current, which is at most 1 A for each 100 Ah of rated capacity (`--rest-current`). A **rest** is a pause whose voltage settles on the curve, and so gives the level at its end. With `--float-voltage`, a finished charge takes an hour at or above that voltage, with no gap and as little current. Its level is 100%, unless the current stays low until the end of a rest, which then takes its place.
2. **It totals the current in each interval.** It uses those that have no gap, and that start within 60 days of the last reading.
3. **It fits the capacity and the bias.** The fit solves *counted charge = capacity × change in level + bias × hours*, with error in both charge and level, and gives a **best estimate** and a 95% range. The range is widened for errors in the sensor's scale (`--calibration-error`), unsettled voltages and charging losses. Its top also allows for finished charges being short by `--shortfall`.
4. **It looks for a change of capacity.** The **latest cycles** are the latest 6 deep ones, with the intervals among and after them. If their range doesn't meet that of the whole 60 days, only they are listed and used for the estimate.
5. **It counts the days.** It follows the level through each interval of the 60 days, with the capacity and bias that are reported, even after a change of capacity. Days are in UTC. Through a pause, the voltage keeps the count from straying.

The first row below that fits gives the label. The **latest 14 days** are the latest 14 that were full or short, and with fewer than 14, the two rows on them don't apply.

| Label | When |
|-|-|
| unknown | There are fewer than 6 deep cycles, or the fit gives no estimate. |
| worn | The whole range is below the threshold. |
| unknown | The range includes the threshold, or the latest cycles alone give a best estimate below it. |
| undercharged | At least 12 of the latest 14 days were short. |
| healthy | At least 7 of the latest 14 days were full. |
| undercharged | At least 7 days in all were short, and over four for each full one. |
| healthy | At least one day in five was full. |
| unknown | None of those fits. |

Last, it withholds a label that may no longer describe the battery. A unit's **last row** is its latest that has the header's number of cells and a readable time, even if the voltage or current is empty or bad. In each case below the unit is unknown instead, with the same numbers, and the first that fits gives the reason.

| It would be | But |
|-|-|
| healthy, undercharged or worn | Its latest deep cycle started more than 14 days (336 hours) before its last row. |
| worn | The latest cycles alone give a best estimate at or above the threshold. |
| healthy or undercharged | The latest cycles alone give no estimate. This doesn't apply with `--min-cycles` below 6. |
| healthy | It has no full day whose date is at most 14 days before that of its last row. |

## Limits

The range is a 95% one, so it sometimes misses. It allows for a sensor's steady bias and `--calibration-error`, but not for its other faults, or for temperature.

**A good battery can be called worn** if:
- the curve is wrong, the current sensor reads far too low, or the voltage is still far from settled after a rest;
- voltages are rounded to 0.1 V, and the battery's days are all alike;
- the sensor's bias differs by day and night;
- the bias is near `--rest-current`, so that a weak charge passes for a rest, as on rare simulated homes;
- a night load is just under `--rest-current`;
- two loggers share a name;
- with `--float-voltage`, the charger stops further short than `--shortfall`, or the voltmeter reads low;
- the logger is off at the same hour each day, which leaves only charges or only discharges. That happened to 2 of about 2,500 such simulated batteries, though a good one there is usually unknown.

**A failing battery can be passed as good.**
- Charging losses above the allowed 10% hide wear. A best estimate counts even smaller losses as capacity, so a battery that has fallen to 76% can still be healthy weeks later.
- With `--float-voltage`, a voltmeter that reads high hides wear. On the demo's homes, 0.05 V too much made batteries look 11% to 18% larger.
- Pulsing loads or spikes of current can make the range miss the true capacity.
- A battery that leaks can be healthy, with the leak shown as bias.

**The days can be miscounted.**
- A voltmeter that's 0.1 to 0.15 V off can swap healthy and undercharged.
- A peak that no rest or finished charge sees is only as right as the estimate. So one near 90%, or from before a change of capacity, can be counted either way.
- So can a pause within about 3 points of 90%, if its voltage is noisy or still settling.
- A home that never finishes a charge and rests only at dawn stays unknown, though it may well be undercharged.

**A label can be out of date.**
- A small or very recent fall in capacity can be missed. Even a collapse can go unseen for its first few deep cycles, or for longer with `--min-cycles` below 6.
- A new battery can stay worn until it has had 6 deep cycles, or for as long as they give no estimate. The old battery's days still count, so a shortage of charge can take 12 days to show.
- The latest 14 days pass over unclear ones, so they can be up to 60 days old.
- A dead battery, or one whose sensor has stuck or failed, can keep its label until it has gone 14 days without a deep cycle.
- A logger that has stopped is judged as of its last row, however long ago that was.

**Damage to a log can go unnoticed.**
- A damaged row that's still readable is believed. `-17.25` cut off at `-1` is a reading, and junk before a name makes another unit.
- A unit isn't listed if none of its rows can be split into the header's cells.
- A change of scale, such as to milliamps, isn't noticed.
- Nor is a change of columns, if the second export's header is missing, has another number of cells or a stray quote, or has moved only a column that it renames. A header with fewer than three of the names, such as `unit,time,amps,volts`, is missed too, and makes up a unit called `unit`.

All of the readings are held in memory. 100 million rows took under a minute and 3 GB.

## What's proved, and what's only tested

Stet proves the statements below for any log and options. They show that a label follows from the estimate and the days, but not that those are true of the battery. Apart from those on bad rows, they start once the rows have been read, and stop before anything is printed. They don't rule out a crash. src/rules.stet has the exact terms of those on the label.

**These are proved:**
- A line that's refused gives no reading, takes none away, and leaves no quote open. A log with one is read to its end only with `--skip-bad-rows`, and then just its refused lines are counted, each once. No line is read after one that's taken for a change of columns.
- Each unit is listed once, in order of name, with just the readings that were taken for it, whatever their order or repeats. Its last row and last finished charge are the latest that it has.
- The listed intervals are just those that steps 1, 2 and 4 call for. None contains a gap, no two overlap, and each one's charge is the total of its own readings. If every finished charge leads into a rest, the log has the same intervals as without `--float-voltage`.
- The estimate is the fit of those intervals, with only its top raised for `--shortfall`. It's left out only if they have too few deep cycles or give no fit, and then the unit is unknown.
- The reported days are counted from every gap-free interval of the 60 days, and are the ones that decide the label.
- A unit is worn exactly when the two tables say so. Its whole range is then below the threshold, whether its finished charges are full or short by `--shortfall`.
- A unit is healthy or undercharged only if its whole range is at or above the threshold, its latest cycles give no best estimate below that, and no row of the second table applies.
- A healthy unit was full on 7 of its latest days (up to 14) or on one in five of all, and wasn't short on 12 of the latest. An undercharged one wasn't full on 7 of the latest, and was short on 12 of them, or on 7 in all and over four for each full one.
- An unknown unit's reason is true of its numbers. It's never that too few days show the charging, if there are 14 latest days with 12 short or 7 full.

**These are only tested:**
- The fit is compared with plain least squares, and tried on simulated batteries of known capacity. So it's only tested that the range holds the truth, that a change of capacity is noticed, and that shade, a bias, a daily gap or a charger's shortfall seldom gets a good battery called worn.
- Reading a level and its error from the curve, and taking the median of a rest's voltages, are only tested.
- Telling full days from short or unclear ones, and dating them, are compared with a plain count and with made-up days whose truth is known, including weeks in which a home is switched off.
- Which lines are bad rows, repeated headers or changes of columns, and which unit, time and reading a row gives, are only tested. Randomly damaged logs must give the same report as with their bad lines deleted by hand.
- It's only tested that `--skip-bad-rows` changes nothing on a log with no bad row, and that `--float-voltage` changes no label or number of a home that rests after every finished charge.
- Reading the files and options, and printing, are only tested. Random fleets are shuffled over several files, and printed reports are checked against their readings and the summary.

That a curve rises, and that a range contains its best estimate, is checked at run time. `stet prove` checks the proofs, and `stet test --scripts` runs the tests.
