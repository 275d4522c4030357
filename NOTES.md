# Notes

## Open questions about the spec
None.

## Rules that must always hold
1. An interval that contains a logging gap is never used, for the estimate or to count a day, whether it ends at a rest or a finished charge.
2. No two used intervals overlap, whatever they end at, so no charge is counted twice.
3. A battery is called worn only when its whole uncertainty range lies below the threshold, both with its finished charges full and with them short by `--shortfall`.
4. Too few deep enough cycles always means unknown.
5. A good battery isn't replaced because it gets too little sun, or because its current sensor is off by a steady bias, or by up to `--calibration-error`.
6. Every unit in the logs gets one label, whatever the order of the rows and files.
7. A battery that was short on 12 of its latest 14 full or short days is never called healthy, even after a change of capacity.
8. A battery whose latest deep cycles put its capacity below the threshold is never called healthy or undercharged.
9. A unit is unknown unless a deep cycle started within 14 days of its last row.
10. A battery whose latest deep cycles put its capacity at or above the threshold is never called worn.
11. A home that rests after every finished charge, with no gap or larger current in between, gets the same label, numbers and intervals as without `--float-voltage`.
12. A bad row never gives a reading, and never costs the reading of a good row.
13. No row is skipped without being counted.
14. On logs with no bad rows, `--skip-bad-rows` changes nothing.
15. However long a battery rests below `--full-at`, the rest adds no full day.
16. No row gives a reading after a repeated header has shown that its file's columns moved.
17. A unit is never healthy without both a full day and a deep cycle within 14 days of its last row.

## Other rules
- Settled by the owner: the defaults stand, including the threshold of 80%, and 6 deep cycles of 20 points.
- Settled by the owner: the chemistry is 12 V lead-acid, with no correction for temperature, since the logs have none.
- Settled by the owner: a cycle is one interval, from a rest or finished charge to the next, so a charge and the discharge after it count as two.
- Settled by the owner: a battery that's both worn and undercharged is worn.
- Settled by the owner: a home whose rests and finished charges show too few deep cycles stays unknown. That includes one that never finishes a charge and rests only at dawn, always at the cutoff, although it may well be undercharged.
- Settled by the owner: README.md's limits on stopped loggers, stuck sensors, logs with only charges or discharges, charging losses and the rest time all stand.
- Settled by the owner: a day from before a change of capacity counts even when no rest saw its peak, and README.md's limit on that stands.
- Settled by the owner: a rest is judged by the logged current, with no fitted bias taken off. So README.md's limit on a bias near `--rest-current` stands, as an exception to rule 5.
- Settled by the owner: a unit whose rows are all bad is listed, as unknown.
- A battery that's short of charge and *might* be worn is unknown, so "undercharged" always means that the battery is worth keeping.
- A row with an empty voltage or current is a missed reading, which makes a gap only if its neighbors are too far apart. Any other malformed row is a bad row, which stops the run before anything is printed, unless `--skip-bad-rows` is given. An empty file has no units.
- A line of only spaces or commas isn't blank, so it's a bad row. So is a row with an empty voltage and an unreadable current, or the other way around.
- A bad row names its unit, and can be its last row, if it has the header's number of cells, unless it's a repeated header. Bytes that aren't UTF-8 prevent that only in the name. A line with a stray quote has no cells.
- Spaces, quotes and a byte-order mark don't hide a name in a repeated header, and nor do bytes that aren't UTF-8 in another cell. A name hasn't moved if the first header has it in that column too, in capitals or not.
- A repeated header that stops the run isn't counted as skipped.
- The skipped rows' messages and count are printed once the logs are read, before the report. If a later header or file stops the run, those so far come before its message. The count has no commas.
- An exact repeat of a reading is ignored. Two different readings at one time count as a gap, so no used interval includes that time, even as its end.
- Units are listed in order of name, and times and days are in UTC.
- A rest's voltage is the median over the last quarter of the rest time. The rest is dropped if that's off the curve, or if its level moved by over 5 points in the last half of the rest time. Up to three voltage errors above the curve counts as its top.
- A finished charge is dropped if a different reading has its time, and then it isn't the last finished charge either. One that gives way to a rest, or is older than the last 60 days, still can be.
- A finished charge is 100% even on a curve that stops below that. It has no drift, and the error of a rest at the curve's top.
- A finished charge gives way only to a rest that isn't dropped. So it stands where the voltage has only just fallen from float when the lights come on.
- `--float-voltage` is checked against the `--curve` and `--voltage-error` that are given, before any log is read. Exactly three voltage errors above the top is refused. Without it, `--shortfall` is accepted and does nothing.
- `--shortfall` only raises the range's top. Where the second estimate fails, a top that's already over 200% stays. A change of capacity is judged by the ranges before their tops are raised.
- A sensor whose bias is above `--rest-current` hides the rests and finished charges, so raise that option for it. A fit that needs such a bias gives no estimate, once `--charge-loss` of the mean current is allowed for.
- Shallow intervals go into the fit too. Only deep ones count toward `--min-cycles`, and a fit needs three intervals whatever that is.
- A fit whose 95% range reaches 0% or 200% of the rated capacity gives no estimate, so a sensor that's wired backward is unknown and not worn. The range may pass 200% as it's widened, and does where the intervals are too alike to set a top.
- If the latest `--min-cycles` deep cycles give a range that doesn't meet the whole period's, only they and the intervals among and after them are listed and used for the estimate, and the report says so. Until then, the estimate mixes the two batteries.
- With `--min-cycles` below 6, latest cycles that give no estimate change no label, so a collapse can go unseen. Below 3 they may be too few intervals for any fit.
- The 60 days end at the unit's last reading, and the 14 days at its last row, so a stray row two weeks or more in the future makes the unit unknown. A row with an empty voltage or current isn't a reading.
- Within an interval, what the counted charge misses the closing level by is shared out in proportion to the charge that has flowed outside rests. So a day is full if an interval closes in it at `--full-at` or above, as one that ends at a finished charge always does, whatever `--shortfall` is.
- Through a rest, even one that's dropped, the count is corrected by the steady rate at which it strays from the voltage, and no level is above what its own reading's voltage shows. Above the curve that's 100%, and below it 0%. In a rest of under 24 hours, whose voltage may still be settling, the correction can only cancel a change that was counted.
- A level counts for the UTC date of its own reading, and 00:00:00 belongs to the new day. An interval's opening level counts only if it also closes one, so the first level after a gap makes no day full.
- The range's bottom allows for at least half of `--charge-loss`, and for about all of it where the charges are quick or are all that's logged.
- A day is short only if gap-free intervals of the last 60 days cover all of it. One that's partly covered and not seen to be full is unclear.
- A reason speaks of the latest 14 days ("has lately gone short of charge", "now gets full charges") only where the period as a whole would give another label.
- The sensor bias that's reported includes the average charging loss, which the fit can't tell from it.
