# Notes

## Open questions about the spec
- **What is a cycle?** Here it's one interval between two rests, so a charge and the discharge after it count as two. It's deep enough if the charge level moves by 20 points, and fewer than 6 are too few.
- **Where is the threshold?** 80% of the rated capacity is assumed, which is the usual end of life.
- **What chemistry?** 12 V lead-acid is assumed, with no correction for temperature, since the logs have none.
- **What if a battery is both worn and undercharged?** It's called worn, since more sun won't mend it. One that's short of charge and *might* be worn is unknown, so "undercharged" always means that the battery is worth keeping.
- **Should a home that rests only at dawn get a label?** If it's at the same level each dawn, as when it's always run down to the cutoff, its intervals show no deep cycle. It's then unknown, as the spec demands, although it may well be undercharged.

## Rules that must always hold
1. An interval that contains a logging gap is never used.
2. No two used intervals overlap, so no charge is counted twice.
3. A battery is called worn only when its whole uncertainty range lies below the threshold.
4. Too few deep enough cycles always means unknown.
5. A good battery isn't replaced because it gets too little sun, or because its current sensor is off.
6. Every unit in the logs gets one label, whatever the order of the rows and files.
7. A battery that was short on 12 of its latest 14 full or short days is never called healthy.
8. A battery whose latest deep cycles put its capacity below the threshold is never called healthy or undercharged.

## Other rules
- A row with an empty voltage or current is a missed reading, which makes a gap only if its neighbors are too far apart. Any other malformed row stops the run before anything is printed. An empty file has no units.
- An exact repeat of a reading is ignored. Two different readings at one time count as a gap.
- Units are listed in order of name, and times and days are in UTC.
- A rest's voltage is the median over the last quarter of the rest time. The rest is dropped if that's off the curve, or if its level moved by over 5 points in the last half of the rest time. Up to three voltage errors above the curve counts as its top.
- A sensor whose bias is above `--rest-current` hides the rests, so raise that option for it.
- Shallow intervals go into the fit too. Only deep ones count toward `--min-cycles`, and a fit needs three intervals whatever that is.
- A fit whose range reaches 0% or 200% of the rated capacity gives no estimate, so a sensor that's wired backward is unknown and not worn.
- If the latest `--min-cycles` deep cycles give a range that doesn't meet the whole period's, only they and the intervals among and after them are used, and the report says so. Until it has that many, a new battery may keep the old one's label.
- Latest cycles that give no estimate by themselves change no label. With `--min-cycles` below 3 they may be too few intervals for a fit, and a fall then goes unseen.
- The 60 days end at the unit's last reading, so a stray reading far in the future makes the unit unknown.
- A day is short only if used intervals cover all of it. One that's partly covered and not seen to be full is unclear.
- A reason speaks of the latest 14 days ("has lately gone short of charge", "now gets full charges") only where the period as a whole would give another label.
- The sensor bias that's reported includes the average charging loss, which the fit can't tell from it.
