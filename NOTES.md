# Notes

## Open questions
- **Where is the old C module?** It didn't come with the spec, so legacy/ holds a stand-in that does the two things that the spec describes. Until the real one takes its place, the old design that's printed is the stand-in's. A pair has to be within the brief's tolerance as well as pass the module's check, so if the real check allows more, as for profile-shifted gears, those pairs still won't be used.
- **Does the final drive share the gearbox's shafts?** It's taken to be a chain or a belt outside the gearbox. So it needn't fit the shaft spacing, and the designer gives a range for each of its sprockets. It does have to meet the minimum tooth count.
- **How should a design be scored?** The spec only says that the steps between gears are weighed too. The score adds up the squared percentages by which the speeds and the steps miss those wanted, and the designer may set the steps' weight.
- **May the current final drive be outside the ranges?** Such a brief is refused, so a designer can't compare with sprockets that they no longer want. It could be accepted, with the old design marked as not valid, as it is when a current sprocket is under the minimum.
- **Should `-n` or the size of a brief have a limit?** The spec gives none, so there's none, and a huge count or a brief far beyond any scooter can run for minutes or run out of memory (see README.md). A limit would refuse those at once. Making them quick would need a different search.

## Rules that must always hold
1. Every pair in a new design fits the one shaft spacing, and has passed the old module's check.
2. No gear or sprocket in a new design has fewer teeth than the minimum.
3. Ratios fall strictly from first gear to top, as exact fractions, so shifting up always goes faster.
4. The leading design never scores worse than a valid old one.
5. The designs shown are the best there are, best first, and no two have the same ratios.

## Other rules
- The old design is printed and scored even if it isn't valid, with its first fault below the table. Its score may then be lower than the leading design's.
- If two pairs are equally near to a gear's ratio, the stand-in gives the old design the one with the smaller driver.
- A valid old design competes with the new ones, and stays ahead of any that ties with it. If it's among those shown, a line below the table says so.
- Of new pairs with the same ratio, the one closest to the spacing is used, and then the smaller. Of final drives with the same ratio, the current one is used, or else the smallest.
- If no design is possible, only the reason is printed, and not the old design.
- A brief with a field that isn't known is refused.
