# Notes

## Open questions about the spec
None.

## Rules that must always hold
1. An interval that contains a logging gap is never used, for the estimate or to count a day, whether it ends at a rest or a finished charge.
2. No two used intervals overlap, whatever they end at, so no charge is counted twice.
3. A battery is called worn only when its whole uncertainty range lies below the threshold, both with its finished charges full and with them short by `--shortfall`.
4. Too few deep enough cycles always means unknown.
5. A good battery isn't replaced because it gets too little sun, or because its current sensor is off by a steady bias, or by up to `--calibration-error`.
   - Exception, settled by the owner: a rest is judged by the logged current, with no fitted bias taken off. So a bias near `--rest-current` can make a weak charge pass for a rest, and get a good battery called worn.
   - Exception: the range is a 95% one, so it sometimes misses.
6. Every unit in the logs gets one label, whatever the order of the rows and files.
7. A battery that was short on 12 of its latest 14 full or short days is never called healthy, even after a change of capacity.
8. A label never contradicts the latest deep cycles. If they put the capacity below the threshold, the battery isn't called healthy or undercharged, and if they put it at or above, it isn't called worn.
9. A unit is unknown unless a deep cycle started within 14 days of its last row, and it's never healthy without a full day within 14 days of that row too.
10. However long a battery pauses below `--full-at`, the pause adds no full day.
    - Exception: a pause within about 3 points of `--full-at` can be counted either way, if its voltage is noisy or still settling.
11. A home that rests after every finished charge, with no gap or larger current in between, gets the same label, numbers and intervals as without `--float-voltage`.
12. A bad row never gives a reading, never costs the reading of a good row, and is never skipped without being counted.
13. On logs with no bad rows, `--skip-bad-rows` changes nothing.
14. No row gives a reading after a repeated header has shown that its file's columns moved.

## Other rules

### Reading the logs
- An empty file has no units, and an exact repeat of a reading is ignored.
- A row with an empty voltage or current, or a bad row that's skipped, makes a gap only if its neighbors are too far apart.
- A line of only spaces or commas isn't blank, so it's a bad row. So is a row with an empty voltage and an unreadable current, or the other way around.
- Bytes that aren't UTF-8 make a bad row, but keep it from naming its unit only if they're in the name. A line with a stray quote has no cells.
- Spaces, quotes and a byte-order mark don't hide a name in a repeated header, and nor do bytes that aren't UTF-8 in another cell. A name hasn't moved if the first header has it in that column too, in capitals or not.
- A log's own bad header, a bad curve, a bad option and an unreadable file stop the run even with `--skip-bad-rows`. No report is printed for a run that stops.
- The skipped rows' messages and count are printed before the report, or before the message of what stops the run. The count has no commas, and leaves out a repeated header that stops the run.

### Rests and finished charges
- No used interval includes a time with two different readings, even as its end.
- A pause's voltage is the median over the last quarter of the rest time. The pause is no rest if that's off the curve, or if its level moved by over 5 points in the last half of the rest time. Up to three times `--voltage-error` above the curve counts as its top.
- A finished charge lasts for at least half the rest time. It's 100% even on a curve that stops below that, and has no drift and the error of a rest at the curve's top. The report shows its level as `float`.
- A finished charge gives way to a rest, but not to any other pause. So it stands where the voltage has only just fallen from float when the lights come on.
- The last finished charge, which is also the summary's last column, is the latest in the whole log, even if it gives way to a rest or is older than 60 days. A charge whose last time has a different reading too is no finished charge.
- `--float-voltage` must be more than three voltage errors above the curve's top, so above 12.79 by default. That's checked against the given `--curve` and `--voltage-error`, before any log is read. Without it, `--shortfall` is accepted and does nothing.

### The estimate
- Shallow intervals go into the fit too. Only deep ones count toward `--min-cycles`, and a fit needs three intervals whatever that is. So below 3, the latest cycles may be too few for any fit.
- A sensor whose bias is above `--rest-current` hides the rests and finished charges, so raise that option for it. A fit that needs such a bias gives no estimate, once `--charge-loss` of the mean current is allowed for.
- The sensor bias that's reported includes the average charging loss, which the fit can't tell from it.
- A fit whose 95% range reaches 0% or 200% of the rated capacity gives no estimate, so a sensor that's wired backward is unknown and not worn. The range may pass 200% as it's widened, and does where the intervals are too alike to set a top.
- The range's top is raised if putting all of the error in the levels would give more. Its bottom allows for at least half of `--charge-loss`, and for about all of it where the charges are quick or are all that's logged.
- Intervals with any finished charge are fitted again with each one short by `--shortfall`. The range gets the higher of the two tops, and a second fit that gives no estimate has a top of 200%.
- A change of capacity is judged by the ranges before `--shortfall` raises their tops, and the report says when there has been one. Until then, the estimate mixes the two batteries.

### The days and the label
- Within an interval, what the counted charge misses the closing level by is shared out in proportion to the charge that has flowed outside pauses. So a day is full if an interval closes in it at `--full-at` or above, as one that ends at a finished charge always does, whatever `--shortfall` is.
- Through a pause, the count is corrected by the steady rate at which it strays from the voltage, so a battery that's left full stays full. No level there is above what its own reading's voltage shows, which is 100% above the curve and 0% below it. In a pause of under 24 hours, whose voltage may still be settling, the correction can only cancel a change that was counted.
- A level counts for the date of its own reading, and 00:00:00 belongs to the new day. An interval's opening level counts only if it also closes one, so the first level after a gap makes no day full.
- A stray row two weeks or more in the future is its unit's last row, so it makes the unit unknown.
- A unit that's unknown by README.md's first table keeps that reason, whatever the second says.
- A reason speaks of the latest 14 days ("has lately gone short of charge", "now gets full charges") only where the period as a whole would give another label.
