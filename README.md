# Teeth for Every Gear

Chooses whole tooth counts for a gearbox's pairs and its final drive together, to get close to the
road speed that you want in each gear and to the steps between them. It prints the best few designs
beside that of the old C module, which rounds each ratio on its own.

**legacy/ holds a stand-in for the old module,** whose source didn't come with the spec. To use the
real one, put it there and call it from the two functions in src/old_module.c. Check it for these
three things first, since the command won't tell you that the module is the cause:
- **It can't open your files,** even those in this project, because it runs in a sandbox. A check
  that needs a file may then refuse every pair. The command says "no pair both fits the shafts and
  meets the minimum tooth count", as if the brief were at fault. Build such data into the module.
- **It has no time limit.** If it never answers, the command waits in silence until you stop it.
- **It can't allow more than the brief's tolerance.** A pair has to be within that as well as pass
  the module's check. If the module picks one that isn't, the old design is marked as not valid,
  because that gear "doesn't fit the shafts", and the leading design may then score worse than it.

## Running it
Building needs a C compiler. Keep out/teeth.foreign beside the program.

    stet release -o out/teeth
    out/teeth -n 2 examples/scooter.json

```text
               Wanted             Old        Design 1        Design 2
Teeth (ratio)
  Final drive           15:36 (2.400)   13:36 (2.769)   17:39 (2.294)
  Gear 1                14:41 (2.929)   15:38 (2.533)   13:40 (3.077)
  Gear 2                19:35 (1.842)   21:34 (1.619)   18:35 (1.944)
  Gear 3                23:31 (1.348)   25:29 (1.160)   23:32 (1.391)
  Gear 4                27:27 (1.000)   29:25 (0.862)   26:27 (1.038)
Speed in km/h
  Gear 1         30.0   30.0 (-0.12%)   30.0 (+0.07%)   29.8 (-0.55%)
  Gear 2         47.0   47.6 (+1.35%)   47.0 (-0.06%)   47.2 (+0.45%)
  Gear 3         66.0   65.1 (-1.36%)   65.6 (-0.67%)   66.0 (-0.03%)
  Gear 4         88.0   87.8 (-0.28%)   88.2 (+0.25%)   88.4 (+0.45%)
Step
  1 to 2        1.567  1.590 (+1.48%)  1.565 (-0.13%)  1.582 (+1.01%)
  2 to 3        1.404  1.367 (-2.67%)  1.396 (-0.61%)  1.398 (-0.48%)
  3 to 4        1.333  1.348 (+1.09%)  1.346 (+0.92%)  1.340 (+0.48%)
Score                         14.2690          1.7435          2.1831
```

Teeth are written driver:driven. `-n` says how many designs to print besides the old one, and is 3
by default. If there are fewer, they're all printed.

A valid old design is printed once, so no new design has its ratios, even on other teeth. If there
are other designs and it beats them all, its column is headed "Old = Design 1", a line below the
table says so, and the `-n` others follow it, numbered from 2.

The exit code is 1 if no design is possible, 2 for a mistake in the brief or the options, and 3 if
the output couldn't be written. It's 101 if the C code crashes or gives a tooth count outside 1 to
999.

## The brief
It's a JSON file, such as [examples/scooter.json](examples/scooter.json).

| Field | Meaning | Range |
|-|-|-|
| `speeds_kmh` | The wanted speeds, rising from first gear to top | 1 to 1,000, in tenths |
| `input_rpm` | How fast the gearbox's input shaft turns at those speeds, after any primary drive | 1 to 30,000 |
| `wheel_circumference_mm` | How far the scooter goes in a turn of the wheel | 1 to 5,000 |
| `shafts.spacing_mm` | The distance between the shafts' centers | Room for gears of up to 999 teeth |
| `shafts.module_mm` | The module of all the gears | 0.001 to 10,000 |
| `shafts.tolerance_mm` | How far a pair may miss the spacing | 0, the default, up to the module |
| `min_teeth` | The fewest teeth on any gear or sprocket | 1 to 999 |
| `final_drive.driver`, `.driven` | The sprockets to choose from, as `from` and `to` | 1 to 999 |
| `final_drive.current` | The final drive that the old design keeps | Within those ranges |
| `step_weight` | How much a step counts, where a speed counts 1 | 0 to 100, and 1 by default |
| `demands` | What every new design has to meet | Optional, and described below |

A pair fits if `module × (driver + driven) / 2` is within the tolerance of the spacing, and the old
module's check agrees.

The **score** adds up the squared percentages by which the speeds miss, and those by which the steps
miss times `step_weight`. Lower is better. For the score, each miss is first rounded to a millionth.

## Demands
A brief may insist on some things. A design that misses one isn't valid, and scores are unchanged.

```json
"demands": {
  "hunting": true,
  "keep_final_drive": { "driver": 14, "driven": 35 },
  "gears": [
    { "gear": 1, "keep": { "driver": 14, "driven": 41 } },
    { "gear": 4, "min_kmh": 85, "max_kmh": 88 }
  ]
}
```

| Field | Meaning |
|-|-|
| `hunting` | Each pair's two counts share no factor above 1. The final drive and kept pairs are exempt. It's false by default. |
| `keep_final_drive`, `keep` | Exactly those teeth, and never others with that ratio. They're excused from no other rule. |
| `min_kmh`, `max_kmh` | Limits on that gear's exact speed, which include their ends. They're from 1 to 1,000, in tenths. |

All are optional. The entries of `gears` come in any order, and need only `gear`, counted from 1. A
gear that doesn't exist, one that's listed twice, or a minimum above its maximum is a mistake in the
brief.

The old design ignores the demands, and is marked as not valid if it misses one. A missed limit has
both figures, as in "gear 1 is too slow, at 29.963 km/h against a minimum of 30.0". That speed is
rounded down if it's too slow, and up if it's too fast.

If the demands make the best valid design's score worse, the last line gives the best score without
them.

If there's no design, the reason is the first of these that applies:
1. There's none even without the demands.
2. A kept part breaks a rule by itself, as in "gear 2's kept pair doesn't fit the shafts".
3. The demands conflict. Each one whose removal alone would allow a design is listed, as in "drop
   one of these demands: hunting, gear 4 max_kmh". If none would, it says "drop more than one demand".

## Time and memory
A real scooter takes well under a second, whether or not its demands can be met. So does the widest
brief, which has six gears, and the most pairs and final drives that a brief can have: about 5,000
and 600,000. A speed limit within 1% of the wanted speed takes that to under 2 seconds. With a few
hundred pairs, a limit of half or twice the wanted speed takes about as long.

These can still be slow, and nothing is printed until the search ends:
- **Hundreds or thousands of pairs, with a gear that's held far from its wanted speed,** whether by
  a limit, a kept part or a speed that's out of reach. The widest brief wants 120 in top gear. A
  `max_kmh` of 110 there takes 2 s, one of 100 takes 6 s, and one of 45 takes 100 s. A large
  `step_weight` can take several times as long. Fewer pairs help most, as from a smaller tolerance.
  With 800 pairs and 4,000 final drives, such limits took up to 2 s, or 4 s at a weight of 100.
- **Very many gears.** A hundred take 7 s on the widest brief.
- **A large `-n`.** Its time grows with the square of the count. The example takes 3 s for 10,000
  designs and 35 s for 30,000. The widest brief takes 2 s for 1,000 and 30 s for 10,000.

The widest brief takes about 60 MB, even for 10,000 designs.

## What's proved
These hold for every brief, with any number of gears, and whatever the C code answers.

**The new designs**
- Every new design is valid. It has a pair for each gear, each pair fits the spacing and has passed
  the old module's check, the sprockets are within their ranges, nothing has fewer teeth than the
  minimum, and the ratios fall strictly, as exact fractions. It also meets every demand, so if top
  gear has a maximum speed, no gear passes it.
- The designs are the best there are, best first. You get as many as you asked for besides the old
  one, or all of them if there are fewer, and none is passed over for a worse one. Designs with the
  same ratios count as one. Every pair that fits is considered, unless the old module refuses it.
- No two new designs have the same ratios, and none has those of a valid old design.
- If a gear could have several pairs with the same ratio, a new design has the one that's closest to
  the spacing, and then the smaller.

**The old design**
- It keeps the current final drive. Each of its pairs is the old module's answer for the brief's
  shafts and minimum, and for the exact ratio that gives that gear's speed.
- It's found faulty exactly when it isn't valid.
- If its fault is a missed limit, the figures are that gear's limit, and its speed to within a
  thousandth of a km/h. That figure is on the wrong side of the limit, and never equal to it.
- If it's valid, Design 1 scores no worse. It's Design 1 itself exactly when there are others and it
  beats them all. It only stands alone if no valid design has other ratios.

**The scores**
- Each design's score follows the formula above, and working it out can't overflow.
- The best score without the demands is right. It's given exactly when it beats every valid
  design's.

**When there's no design**
- The command only says that there's no design if there's none.
- When it lists the demands to drop, one is listed exactly when dropping it alone would allow a
  design.
- It only blames a kept part if some kept part breaks a rule by itself. It then lists no demands.

**The brief and the table**
- No entry of `gears` is overlooked by being for a gear that doesn't exist, or for one that an
  earlier entry has.
- The table is made from the designs that were found for the brief and the `-n` that were read. A
  run only succeeds once the table has been written.

These rules are about what the command works out. Apart from the last two, the proofs don't cover
reading the brief or printing the answer. Nor do they say that a search finishes, or how long it
takes.

The claims are on `run` in src/main.stet, on `compare` in src/comparison.stet and on what those
call. Their terms are in src/rules.stet and src/formula.stet, and the longer arguments are in
src/proofs/.

## What's only tested
- Reading the brief and the options, the messages and the exit codes.
- Printing the table and the lines below it. Tests read the teeth back from the command's output and
  compare them with a model that tries every design, and work out the cells again in floats.
- Which of several designs that tie comes first, and which of the final drives with one ratio is
  used.
- Which fault of the old design is named, which reason is given if there's no design, which kept
  part and rule it names, and the order of the demands to drop.
- The C code, including that it picks the nearest pair.
- That speed limits don't slow the search much, by test/limits.sh, and the memory that many designs
  take, by slow/memory.sh. That one is run by hand.

## What's checked as it runs
The C code runs in a sandbox, and its tooth counts are checked for their range on every call. The
search's own sums and the table's are checked for overflow, which would stop the command and not
give a wrong design. Tests try briefs at the ends of their ranges, and none has overflowed.
