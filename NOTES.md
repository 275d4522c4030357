# Notes

## Open questions about the spec
- **Should latest cycles that give no estimate make a good battery unknown?** They don't, as the owner asked, but it leaves a hole in rule 8. A battery that drops from 100% to 20% is still healthy after four deep cycles, since the old and new ones scatter too widely for any estimate. One that drops only to 60% is unknown by then.
- **Should latest cycles that look good make a worn battery unknown?** They don't, unless their range is clear of the whole period's. So a 90% battery that replaced a 70% one can still be called worn two weeks later, and be replaced again. Until that's settled, give `--last-days` the days since the replacement.
- **Should the latest 14 days reach back past a change of capacity?** They don't. They're taken from the counted days, and after a change those are only the days of the latest cycles, often three or four. One full day among them then makes a good battery healthy, however short the days before the change were. Those may have been another battery's.

## Rules that must always hold
1. An interval that contains a logging gap is never used.
2. No two used intervals overlap, so no charge is counted twice.
3. A battery is called worn only when its whole uncertainty range lies below the threshold.
4. Too few deep enough cycles always means unknown.
5. A good battery isn't replaced because it gets too little sun, or because its current sensor is off.
6. Every unit in the logs gets one label, whatever the order of the rows and files.
7. A battery that was short on 12 of its latest 14 full or short days is never called healthy.
8. A battery whose latest deep cycles put its capacity below the threshold is never called healthy or undercharged.

## Other rules
- Settled by the owner: the defaults stand, including the threshold of 80%, and 6 deep cycles of 20 points.
- Settled by the owner: the chemistry is 12 V lead-acid, with no correction for temperature, since the logs have none.
- Settled by the owner: a cycle is one interval between two rests, so a charge and the discharge after it count as two.
- Settled by the owner: a battery that's both worn and undercharged is worn.
- Settled by the owner: a home whose rests show too few deep cycles stays unknown. That includes one that rests only at dawn, always at the cutoff, although it may well be undercharged.
- A battery that's short of charge and *might* be worn is unknown, so "undercharged" always means that the battery is worth keeping.
- A row with an empty voltage or current is a missed reading, which makes a gap only if its neighbors are too far apart. Any other malformed row stops the run before anything is printed. An empty file has no units.
- An exact repeat of a reading is ignored. Two different readings at one time count as a gap, so no used interval includes that time, even as its end.
- Units are listed in order of name, and times and days are in UTC.
- A rest's voltage is the median over the last quarter of the rest time. The rest is dropped if that's off the curve, or if its level moved by over 5 points in the last half of the rest time. Up to three voltage errors above the curve counts as its top.
- A sensor whose bias is above `--rest-current` hides the rests, so raise that option for it. A fit that needs such a bias gives no estimate, once `--charge-loss` of the mean current is allowed for.
- Shallow intervals go into the fit too. Only deep ones count toward `--min-cycles`, and a fit needs three intervals whatever that is.
- A fit whose 95% range reaches 0% or 200% of the rated capacity gives no estimate, so a sensor that's wired backward is unknown and not worn. The range may pass 200% as it's widened, and does where the intervals are too alike to set a top.
- If the latest `--min-cycles` deep cycles give a range that doesn't meet the whole period's, only they and the intervals among and after them are used, and the report says so. Until then, a new battery may keep the old one's label.
- Latest cycles that give no estimate by themselves change no label. With `--min-cycles` below 3 they may be too few intervals for a fit, and a fall then goes unseen.
- The 60 days end at the unit's last reading, so a stray reading far in the future makes the unit unknown.
- A day is short only if used intervals cover all of it. One that's partly covered and not seen to be full is unclear.
- A reason speaks of the latest 14 days ("has lately gone short of charge", "now gets full charges") only where the period as a whole would give another label.
- The sensor bias that's reported includes the average charging loss, which the fit can't tell from it.
