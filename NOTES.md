# Notes

## Open questions about the spec
- **What is a cycle?** Here it's one interval between two rests, so a charge and the discharge after it count as two. It's deep enough if the charge level moves by 20 points, and fewer than 6 are too few.
- **Where is the threshold?** 80% of the rated capacity is assumed, which is the usual end of life.
- **What chemistry?** 12 V lead-acid is assumed, with no correction for temperature, since the logs have none.
- **What if a battery is both worn and undercharged?** It's called worn, since more sun won't mend it. One that's short of charge and *might* be worn is unknown, so "undercharged" always means that the battery is worth keeping.

## Rules that must always hold
1. An interval that contains a logging gap is never used.
2. No two used intervals overlap, so no charge is counted twice.
3. A battery is called worn only when its whole uncertainty range lies below the threshold.
4. Too few deep enough cycles always means unknown.
5. A good battery isn't replaced because it gets too little sun, or because its current sensor is off.
6. Every unit in the logs gets one label, whatever the order of the rows and files.
