# Notes

## Rules that must always hold
1. Every pair in a new design fits the one shaft spacing, and has passed the C module's check.
2. No gear or sprocket in a new design has fewer teeth than the minimum.
3. Ratios fall strictly from first gear to top, as exact fractions, so shifting up always goes faster.
4. Every new design meets every demand of the brief. A kept part is excused from no rule but hunting.
5. The designs shown are the best valid ones there are, best first, so the leading design never scores worse than a valid old one. Besides the old one, there are as many as were asked for, if there are that many.
6. No two new designs have the same ratios, and none has a valid old design's, even on other teeth. A new design may have the ratios of an old one that isn't valid.
7. The command only says that there's no design if there's none. When it lists the demands to drop, one is listed exactly when dropping it alone would allow a design.
8. The speed that's given for a missed limit is visibly on the wrong side of it.

## Other rules
- There's no limit on `-n` or on the size of a brief.
- A brief with a field that isn't known is refused. So is a kept part with a count outside 1 to 999, as a mistake in the brief. A kept part or a speed limit that's `null` isn't demanded.
- If two pairs are equally near to a gear's ratio, the stand-in gives the old design the one with the smaller driver.
- Faults are looked for in the final drive and then from first gear up. A part with too few teeth is blamed for that, whatever else is wrong with it, and that goes for kept parts too.
- A missed demand is only named if the old design has no other fault. The kept final drive comes first, and then for each gear from first up its kept pair, hunting, its minimum speed and its maximum.
- Scores are compared exactly, and not as they're printed. So the best score without the demands is given even if it's better by too little to show in four places.
- If no design is possible, only the reason is printed, and not the old design.
- Of final drives with the same ratio, a new design has the kept one, or else the current one, or else the smallest. Of pairs with the same ratio, only those that meet the demands compete.
- A kept pair is only exempt from hunting in its own gear, and only while it's kept. So under hunting, "gear 2 keep" is only listed as a demand to drop if some design has a hunting pair there.
