# Notes

## Open questions
None.

## Rules that must always hold
1. Every pair in a new design fits the one shaft spacing, and has passed the old module's check.
2. No gear or sprocket in a new design has fewer teeth than the minimum.
3. Ratios fall strictly from first gear to top, as exact fractions, so shifting up always goes faster.
4. Every new design meets every demand of the brief. A kept part is excused from no other rule but hunting.
5. The leading design never scores worse than a valid old one. An old design that misses a demand isn't valid.
6. The designs shown are the best valid ones there are, best first. Besides the old one, there are as many as were asked for, if there are that many, and none is passed over for a worse one. It only says that there's no design if there's none.
7. When the reason for no design is the demands to drop, one is listed exactly when dropping it alone would allow a design.
8. No two columns show the same design: no two new designs have the same ratios, and none has a valid old design's, even on other teeth.
9. The speed that's given for a missed limit is visibly on the wrong side of it.

## Other rules
- The final drive is a chain or a belt, so it needn't fit the shaft spacing.
- There's no limit on `-n` or on the size of a brief.
- The old design is made without regard to the demands. It's printed and scored even if it isn't valid, with its first fault below the table. Its score may then be lower than the leading design's.
- The old design's faults under the older rules, in any gear, come before any demand that it misses. Then comes the kept final drive, and then for each gear from first up its kept pair, hunting, its minimum speed and its maximum.
- If two pairs are equally near to a gear's ratio, the stand-in gives the old design the one with the smaller driver.
- An old design that isn't valid has no repeats, so a valid design with its ratios is shown like any other.
- If the best of the other designs ties with the old one, that design is Design 1, and the old one is headed "Old". Scores are compared exactly, and not as they're printed.
- If the old design is the only valid one, the table has just its column, and the exit code is 0.
- Of new pairs with the same ratio that meet the demands, the one closest to the spacing is used, and then the smaller. Of final drives with the same ratio, the kept one is used, or else the current one, or else the smallest.
- The best score without the demands is given if it beats every valid design, the old one included, even by too little to show in four places.
- If no design is possible, only the reason is printed, and not the old design. A kept part that breaks two rules is refused for having too few teeth.
- A kept pair is only exempt from hunting in its own gear, and only while it's kept. So "gear 2 keep" is only listed as a demand to drop if some design has a hunting pair there.
- A brief with a field that isn't known is refused. So is a kept part with a count outside 1 to 999, as a mistake in the brief. A kept part or a speed limit that's `null` isn't demanded.
