# Reviews

## 2027-01-07, of 36f1e76

One small bug. Every run used the built program with `--rated-ah 100`.

**Tried:** odd numbers, times, names, quotes, line endings and byte-order marks; lines of up to 300 MB; joined, cut-off, shuffled, repeated and linked logs, and the program's own output, with most damage both skipped and not; extreme options; and over 10,000 simulated homes, with gaps, spikes, coarse sensors, pulsing loads, floating chargers, a lithium curve and falls in capacity. Nothing panicked. 100 million piped rows took 64 s, and a million units under a second.

### Bug: a unit vanishes if another column of its bad rows says `current` or `voltage`

With `--summary --skip-bad-rows`:

    unit,time,voltage,current,fault
    KE-1,2027-01-01T00:00:00Z,12.5,ERR,current
    KE-2,2027-01-01T00:00:00Z,12.5,ERR,sensor

Both should be listed as unknown. README.md says so of a unit whose every row has a bad current, and rule 6 gives every unit a label. Both rows are counted as skipped, but only KE-2 is listed. NOTES.md says how a repeated header is told, but KE-1's row is no header: it has a real name, time and voltage.

### For the owner to decide

Each of these follows a rule or a limit that's written down, but could hurt a user. The *plain home* starts on 2026-11-01 and logs every 15 minutes. It charges from 08:00 to 12:00 UTC, discharges from 18:00 to 22:00 and otherwise takes 0 A, and its voltage is exactly the default curve's.

1. **A few gaps bring back "no full charge for weeks, yet healthy".** A plain home with 100 Ah cycles between 60% and 100% for 15 days, and then between 30% and 70% for 45. It's undercharged. Delete the 20:00 reading of every second day from November 16, which is 23 rows of 5,760, and it's `healthy (the capacity is good, and the battery gets full charges)`. The summary shows 15 full days and 0 short. All the later days are unclear, so the "latest 14" are over six weeks old, and only deep cycles have to be recent. Should healthy need a recent full day?
2. **A voltmeter that prints one decimal can get a good battery replaced.** A plain home with 90 Ah cycles between 67% and 93% for 30 days. With voltages rounded to 0.01 V its estimate is 90.7%. Rounded to 0.1 V, it's worn, from 63.4% to 76.0%, and still worn with `--voltage-error 0.05`. That happened to 12 of 115 such routines at 90 Ah, but to no simulated home whose days varied. README.md's limits don't mention rounding.
3. **Charging losses within the allowed 10% hide a fall in capacity.** A plain home stores 90% of its charging current, and cycles 28.8 Ah a day from 62%. Its battery holds 100 Ah for 39 days, and then 76 Ah for 21. It's healthy, from 85.1% to 101.6%, though it's unknown if it held 76 Ah all along. Rule 8 goes by the best estimate, which counts lost charge as capacity. README.md warns only of "a small or very recent fall". Of 20 noisy homes with that fall and a 7% loss, 16 were healthy. At 74 Ah, none was.
4. **With `--skip-bad-rows`, a failed sensor freezes the label.** In the demo's logs, give healthy-0000-105Ah 10.80 V and `ERR` for its current in every row from November 11 to the end, 20 days later. It's still healthy, since bad rows don't move its last reading. The skipped count is for the whole fleet, and the summary has no date. Should such rows count toward rule 9's 14 days?
5. **A noisy count of charge can pass a worn battery as good.** It was rare. With a pulsing load and passing clouds, logged every 15 minutes, a 72 Ah battery was undercharged, with a range from 81.6%, and 34 of 240 such homes got a range that missed the true capacity. A few spikes of 327.67 A did the same to a 77 Ah battery. One such spike often just turned a worn battery unknown, with no hint of why.
6. **Damage that README.md says isn't noticed.** A line that's cut off within the name, or a run of zero bytes, joins the next row and makes up a unit, such as `worn-worn-0001-39Ah`. That row's reading is lost to its own unit, and nothing is counted. After a repeated header with voltage and current swapped, the last 10 days of a demo home were misread, and it stayed healthy on its earlier ones. One reading dated 2036 turns a worn unit unknown, for "too few deep cycles".
