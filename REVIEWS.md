# Reviews

## 2027-01-07, of 36f1e76

One small bug. Every run used the built program with `--rated-ah 100`.

**Tried:** odd numbers, times, names, quotes, line endings and byte-order marks; lines of up to 300 MB; joined, cut-off, shuffled, repeated and linked logs, and the program's own output, with most damage both skipped and not; extreme options; and over 10,000 simulated homes, with gaps, spikes, coarse sensors, pulsing loads, floating chargers, a lithium curve and falls in capacity. Nothing panicked. 100 million piped rows took 64 s, and a million units under a second.

### Bug: a unit vanishes if another column of its bad rows says `current` or `voltage`

With `--summary --skip-bad-rows`:

    unit,time,voltage,current,fault
    KE-1,2027-01-01T00:00:00Z,12.5,ERR,current
    KE-2,2027-01-01T00:00:00Z,12.5,ERR,sensor

Both should be listed as unknown. README.md says so of a unit whose every row has a bad current, and rule 6 gives every unit a label. Both rows are counted as skipped, but only KE-2 is listed. NOTES.md says how a repeated header is told, but KE-1's row is no header: it has a real name, time and voltage.

### For the owner to decide

Each of these follows a rule or a limit that's written down, but could hurt a user. The *plain home* starts on 2026-11-01 and logs every 15 minutes. It charges from 08:00 to 12:00 UTC, discharges from 18:00 to 22:00 and otherwise takes 0 A, and its voltage is exactly the default curve's.

1. **A few gaps bring back "no full charge for weeks, yet healthy".** A plain home with 100 Ah cycles between 60% and 100% for 15 days, and then between 30% and 70% for 45. It's undercharged. Delete the 20:00 reading of every second day from November 16, which is 23 rows of 5,760, and it's `healthy (the capacity is good, and the battery gets full charges)`. The summary shows 15 full days and 0 short. All the later days are unclear, so the "latest 14" are over six weeks old, and only deep cycles have to be recent. Should healthy need a recent full day?
2. **A voltmeter that prints one decimal can get a good battery replaced.** A plain home with 90 Ah cycles between 67% and 93% for 30 days. With voltages rounded to 0.01 V its estimate is 90.7%. Rounded to 0.1 V, it's worn, from 63.4% to 76.0%, and still worn with `--voltage-error 0.05`. That happened to 12 of 115 such routines at 90 Ah, but to no simulated home whose days varied. README.md's limits don't mention rounding.
3. **Charging losses within the allowed 10% hide a fall in capacity.** A plain home stores 90% of its charging current, and cycles 28.8 Ah a day from 62%. Its battery holds 100 Ah for 39 days, and then 76 Ah for 21. It's healthy, from 85.1% to 101.6%, though it's unknown if it held 76 Ah all along. Rule 8 goes by the best estimate, which counts lost charge as capacity. README.md warns only of "a small or very recent fall". Of 20 noisy homes with that fall and a 7% loss, 16 were healthy. At 74 Ah, none was.
4. **With `--skip-bad-rows`, a failed sensor freezes the label.** In the demo's logs, give healthy-0000-105Ah 10.80 V and `ERR` for its current in every row from November 11 to the end, 20 days later. It's still healthy, since bad rows don't move its last reading. The skipped count is for the whole fleet, and the summary has no date. Should such rows count toward rule 9's 14 days?
5. **A noisy count of charge can pass a worn battery as good.** It was rare. With a pulsing load and passing clouds, logged every 15 minutes, a 72 Ah battery was undercharged, with a range from 81.6%, and 34 of 240 such homes got a range that missed the true capacity. A few spikes of 327.67 A did the same to a 77 Ah battery. One such spike often just turned a worn battery unknown, with no hint of why.
6. **Damage that README.md says isn't noticed.** A line that's cut off within the name, or a run of zero bytes, joins the next row and makes up a unit, such as `worn-worn-0001-39Ah`. That row's reading is lost to its own unit, and nothing is counted. After a repeated header with voltage and current swapped, the last 10 days of a demo home were misread, and it stayed healthy on its earlier ones. One reading dated 2036 turns a worn unit unknown, for "too few deep cycles".

## 2027-01-07, of 6f49054

A second look at the same code, where the first review didn't go. Two bugs, both in counting the days. Every run used the built program with `--rated-ah 100`.

**Tried:** homes that are switched off for one to three weeks; 12,000 drawn routines of up to a week, with losses and a steady bias, none of which got a clearly wrong label; a bias that changes, standby loads, timers, self-discharge, a voltmeter that's off and two loggers with one name; rests that end just after midnight; 17 odd curve files; a log dealt out to about 14,000 files; `-` given twice, and closed or full streams; and a unit with 28,799 intervals, which took 2 s. 5,000 damaged logs gave the same output as the build from before `--skip-bad-rows`, and with the option, just the lines that the old build refuses were reported and counted. Nothing panicked.

### Bug 1: idle days at 80% count as full, so an undercharged battery is called healthy

This home's 100 Ah battery cycles between 30% and 80%, and loses 9.4% of its charging current, which is within the allowed 10%. It's switched off from noon on December 18 to noon on December 28, while the logger goes on.

    from datetime import datetime, timedelta
    print("unit,time,voltage,current")
    for i in range(60 * 96):
        time, hour = datetime(2026, 11, 1) + timedelta(hours=i / 4), i % 96 / 4
        off = 47.5 <= i / 96 < 57.5
        amps = 0 if off else 13.8 if 8 <= hour < 12 else -12.5 if 18 <= hour < 22 else 0
        volts = 12.5 if off or 12 <= hour < 18 else 12.15 if amps else 11.81
        print(f"KE-1,{time.isoformat()}Z,{volts},{amps}")

It should be undercharged, with no full day, as it is with `off = False`. No reading is above 12.50 V, which is 80%, and the idle days are all at 0 A and 12.50 V. The program says:

    KE-1: healthy (the capacity is good, and the battery now gets full charges)
      days: 7 full, 51 short, 2 unclear

README.md allows a miscount only of a peak "near 90%" that no rest sees. These days are one long rest, and two of them still count as full with `--full-at 100`. Of 200 noisy homes that never reached 85%, with an 8% loss and 10 to 21 idle days near the log's end, 123 were given full days and 4 were healthy. It didn't happen without a loss.

### Bug 2 (small): a day is short though an interval closes in it above 90%

Log every 15 minutes from 2026-11-01T00:05:00Z, for 30 days. On odd dates, give 12.63 V and 0 A at 00:05, then 12.11 V for the rest of the day, with -10 A from 00:20 through 04:05. On even dates, give 12.11 V until noon, with 10 A from 08:05 through 11:50, and then 12.63 V. All other currents are 0.

The report lists an interval that closes at 00:05 on November 3 at 90.9%, and another every second day. NOTES.md says that "a day is full if an interval closes in it at `--full-at` or above", so 29 days should be full. The program counts 15 full and 14 short. With every time 15 minutes later, it counts 29 full. The label was healthy both ways.

### For the owner to decide

README.md says that only a sensor's bias and `--calibration-error` are allowed for, but names none of these for a home that rests. Each uses the first review's plain home for 30 days, and none gives a warning.

1. **A bias that differs by day and night can get a good battery replaced.** A sensor's bias can move with the heat. Cycle 24 Ah from 62%, with a bias of -0.25 A from 08:00 to 18:00 and +0.25 A otherwise. An 85 Ah battery is worn, from 66.4% to 79.8%. At 0.5 A a 90 Ah one is too, and with those signs swapped a 75 Ah one is healthy. Does rule 5 mean only a steady bias?
2. **A night light under `--rest-current` looks like wear.** Draw 0.9 A from 22:00 to 08:00, which pulls the voltage down by 0.09 V, and 5 A in the evening. An 85 Ah battery that's at 62% each dawn is worn, from 62.2% to 77.9%. With a drop of 0.05 V it was unknown.
3. **A voltmeter that's off swaps healthy and undercharged.** At 0.1 V too high, a battery that cycles between 55% and 85% is healthy, with 30 full days. At 0.15 V too low, one that reaches 100% daily is undercharged. README.md warns of voltmeters only under `--float-voltage`, and only for the capacity.
4. **A battery that leaks is healthy.** One that loses 0.9 A inside, or 22 Ah a day, is healthy with `sensor bias: 0.904 A`, though its sensor reads exactly 0 at every rest. Should a fitted bias that the rests don't show be flagged?
5. **Two loggers with one name are averaged.** If their readings are 7 minutes apart, none conflict. A 100 Ah home and a 40 Ah one, each cycling 30 points, become one unit that's worn, from 61.9% to 74.5%.
