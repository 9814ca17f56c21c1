# Notes

## Open questions
None.

## Rules that must always hold
1. Every pair in a new design fits the one shaft spacing, and has passed the old module's check.
2. No gear or sprocket in a new design has fewer teeth than the minimum.
3. Ratios fall strictly from first gear to top, as exact fractions, so shifting up always goes faster.
4. Every new design meets every demand of the brief. A kept part is excused from no other rule but hunting.
5. The leading design never scores worse than a valid old one. An old design that misses a demand isn't valid.
6. The designs shown are the best valid ones there are, best first, and no two have the same ratios. It only says that there's no design if there's none.
7. When the reason for no design is the demands to drop, one is listed exactly when dropping it alone would allow a design.

## Other rules
- A pair has to be within the brief's tolerance as well as pass the old module's check. So if the real module allows more, as for profile-shifted gears, those pairs still won't be used.
- The final drive is a chain or a belt, so it needn't fit the shaft spacing.
- There's no limit on `-n` or on the size of a brief.
- The old design is made without regard to the demands. It's printed and scored even if it isn't valid, with its first fault below the table. Its score may then be lower than the leading design's.
- The old design's faults under the older rules, in any gear, come before any demand that it misses. Then comes the kept final drive, and then for each gear from first up its kept pair, hunting, its minimum speed and its maximum.
- If two pairs are equally near to a gear's ratio, the stand-in gives the old design the one with the smaller driver.
- A valid old design competes with the new ones, and stays ahead of any that ties with it. If it's among those shown, a line below the table says so.
- Of new pairs with the same ratio that meet the demands, the one closest to the spacing is used, and then the smaller. Of final drives with the same ratio, the kept one is used, or else the current one, or else the smallest.
- The best score without the demands is given even if it's better by too little to show in four places.
- If no design is possible, only the reason is printed, and not the old design. A kept part that breaks two rules is refused for having too few teeth.
- A kept pair is only exempt from hunting in its own gear, and only while it's kept. So "gear 2 keep" is only listed as a demand to drop if some design has a hunting pair there.
- A brief with a field that isn't known is refused. So is a kept part with a count outside 1 to 999, as a mistake in the brief. A kept part or a speed limit that's `null` isn't demanded.
