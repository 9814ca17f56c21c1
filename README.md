# Teeth for Every Gear

This command helps the designer of a geared scooter choose tooth counts. You give it the road speed
that you want in each gear, and it finds the whole numbers of teeth that come closest. It chooses
the gearbox and the final drive together, and prints the best few designs.

Beside them, in the Old column, it prints the design from the designers' old C module, which rounds
each gear on its own. **The Old column comes from a stand-in for that C module,** because the real
source didn't come with the spec. See [Putting in the real C module](#putting-in-the-real-c-module).

## The words used here
- The **brief** is the JSON file that describes your scooter and what you want from it.
- A **pair** is the two toothed wheels that make one gear. The driver turns the driven wheel, and
  their teeth are written driver:driven, as in 14:41. The pair's **ratio** is driven divided by
  driver, so a higher ratio is slower. All the pairs sit on the same two shafts.
- The **final drive** is the two sprockets between the gearbox and the road wheel. A chain or a belt
  joins them, so they needn't fit the shafts.
- A **design** is a final drive and a pair for each gear.
- A **step** is the factor by which the speed grows from one gear to the next. From 30 km/h to
  47 km/h is a step of 1.567.
- A design is **valid** if every pair fits the shafts, the sprockets are within the brief's ranges,
  and nothing has fewer teeth than the minimum. Its ratios also have to fall strictly from first gear
  to top, as exact fractions, and it has to meet any [demands](#demands) in the brief.
- A gear's **module** is the size of its teeth, and has nothing to do with the C module. This page
  calls it the tooth size, and the brief calls it `module_mm`.

## Running it
You need Stet and a C compiler. This brief is in [examples/scooter.json](examples/scooter.json):

```json
{
  "speeds_kmh": [30, 47, 66, 88],
  "input_rpm": 2600,
  "wheel_circumference_mm": 1350,
  "shafts": { "spacing_mm": 54, "module_mm": 2, "tolerance_mm": 1 },
  "min_teeth": 13,
  "final_drive": {
    "driver": { "from": 13, "to": 17 },
    "driven": { "from": 30, "to": 42 },
    "current": { "driver": 15, "driven": 36 }
  }
}
```

From the top of the project, build the program and ask for two designs:

    stet release -o out/teeth
    out/teeth -n 2 examples/scooter.json

```text
               Wanted             Old        Design 1        Design 2
Teeth (ratio)
  Final drive           15:36 (2.400)   13:36 (2.769)   17:39 (2.294)
  Gear 1                14:41 (2.929)   15:38 (2.533)   13:40 (3.077)
  Gear 2                19:35 (1.842)   21:34 (1.619)   18:35 (1.944)
  Gear 3                23:31 (1.348)   25:29 (1.160)   23:32 (1.391)
  Gear 4                27:27 (1.000)   29:25 (0.862)   26:27 (1.038)
Speed in km/h
  Gear 1         30.0   30.0 (-0.12%)   30.0 (+0.07%)   29.8 (-0.55%)
  Gear 2         47.0   47.6 (+1.35%)   47.0 (-0.06%)   47.2 (+0.45%)
  Gear 3         66.0   65.1 (-1.36%)   65.6 (-0.67%)   66.0 (-0.03%)
  Gear 4         88.0   87.8 (-0.28%)   88.2 (+0.25%)   88.4 (+0.45%)
Step
  1 to 2        1.567  1.590 (+1.48%)  1.565 (-0.13%)  1.582 (+1.01%)
  2 to 3        1.404  1.367 (-2.67%)  1.396 (-0.61%)  1.398 (-0.48%)
  3 to 4        1.333  1.348 (+1.09%)  1.346 (+0.92%)  1.340 (+0.48%)
Score                         14.2690          1.7435          2.1831
```

`-n` says how many designs to print besides the old one, and is 3 by default. If there are fewer,
they're all printed. If you move the program, keep out/teeth.foreign beside it.

The exit code is 1 if no design is possible, 2 for a mistake in the brief or the options, and 3 if
the output couldn't be written. It's 101 if the C module crashes or gives a tooth count outside 1 to
999.

## Reading the table
The Wanted column has the speeds that you asked for, and the steps between them. Each other column
is a design, and the new ones come best first. A column gives the teeth with their ratio, and then
each speed and each step with the percentage by which it misses the wanted one. Above, Design 1 has
15:38 in first gear, which gives 30.0 km/h and is 0.07% too fast.

The **score** says how far a design is from what you want, so lower is better. It adds up the
squared percentages by which the speeds miss, and those by which the steps miss times `step_weight`.
For the score, each miss is first rounded to a millionth.

The heading of the old design says where it stands:
- **Old** means that it's valid, and that Design 1 is at least as good. If there's no other valid
  design, it stands alone, and the exit code is still 0.
- **Old = Design 1** means that it's valid and beats every other design. A line below the table says
  so, and the `-n` others are numbered from 2.
- **Old (not valid)** means that it breaks a rule, and a line below the table names the first. It
  may then have a lower score than Design 1.

A valid old design is printed once, so no new design has its ratios, even on other teeth.

## The brief
A brief has these fields.

| Field | Meaning | Range |
|-|-|-|
| `speeds_kmh` | The wanted speeds, rising from first gear to top | 1 to 1,000, in tenths |
| `input_rpm` | How fast the gearbox's input shaft turns at those speeds, after any primary drive | 1 to 30,000 |
| `wheel_circumference_mm` | How far the scooter goes in a turn of the wheel | 1 to 5,000 |
| `shafts.spacing_mm` | The distance between the shafts' centers | Room for gears of up to 999 teeth |
| `shafts.module_mm` | The tooth size of all the pairs | 0.001 to 10,000 |
| `shafts.tolerance_mm` | How far a pair may miss the spacing | 0, the default, up to the tooth size |
| `min_teeth` | The fewest teeth on any gear or sprocket | 1 to 999 |
| `final_drive.driver`, `.driven` | The sprockets to choose from, as `from` and `to` | 1 to 999 |
| `final_drive.current` | The final drive that the old design keeps | Within those ranges |
| `step_weight` | How much a step counts, where a speed counts 1 | 0 to 100, and 1 by default |
| `demands` | What every new design has to meet | Optional, and described below |

A pair fits the shafts if `module_mm × (driver + driven) / 2` is within the tolerance of the
spacing, and the C module's check agrees.

## Demands
A brief may insist on some things, by a field like this one. A design that misses a demand isn't
valid. Demands play no part in a design's score.

```json
"demands": {
  "hunting": true,
  "keep_final_drive": { "driver": 14, "driven": 35 },
  "gears": [
    { "gear": 1, "keep": { "driver": 14, "driven": 41 } },
    { "gear": 4, "min_kmh": 85, "max_kmh": 88 }
  ]
}
```

| Field | Meaning |
|-|-|
| `hunting` | Each pair's two counts share no factor above 1, so that the teeth wear evenly. The final drive and kept pairs are exempt. It's false by default. |
| `keep_final_drive`, `keep` | The design keeps exactly those teeth, and never has others with that ratio. A kept part is excused from no other rule. |
| `min_kmh`, `max_kmh` | That gear's exact speed stays within these limits, which include their ends. They're from 1 to 1,000, in tenths. |

All are optional. The entries of `gears` come in any order, and need only `gear`, counted from 1. A
gear that doesn't exist, one that's listed twice, or a minimum above its maximum is a mistake in the
brief.

The old design ignores the demands, and is marked as not valid if it misses one. A missed limit has
both figures, as in "gear 1 is too slow, at 29.963 km/h against a minimum of 30.0". That speed is
rounded down if it's too slow, and up if it's too fast.

If the demands make the best valid design's score worse, the last line gives the best score without
them.

If there's no design, the command gives the first of these reasons that applies:
1. There's none even without the demands, as in "no final drive in the ranges meets the minimum
   tooth count".
2. A kept part breaks a rule by itself, as in "gear 2's kept pair doesn't fit the shafts".
3. The demands conflict. Each one whose removal alone would allow a design is listed, as in "drop
   one of these demands: hunting, gear 4 max_kmh". If none would, it says
   "drop more than one demand".

## Time and memory
A real scooter takes well under a second, whether or not its demands can be met. So does the widest
brief, which has six gears, and the most pairs and final drives that a brief can have: about 5,000
and 600,000. A speed limit within 1% of the wanted speed takes that to under 2 seconds. With a few
hundred pairs, a limit of half or twice the wanted speed takes about as long.

Nothing is printed until the search ends, which can take much longer in three cases:
- **A gear that's held far from its wanted speed is slow if there are hundreds or thousands of
  pairs.** A limit, a kept part or a speed that's out of reach can hold it there. The widest brief
  wants 120 in top gear. A `max_kmh` of 110 there takes 2 s, one of 100 takes 6 s, and one of 45
  takes 100 s. A large `step_weight` can take several times as long. Fewer pairs help most, as from
  a smaller tolerance. With 800 pairs and 4,000 final drives, such limits took up to 2 s, or 4 s at
  a weight of 100.
- **Very many gears are slow.** A hundred take about 6 s on the widest brief.
- **A large `-n` is slow,** since its time grows with the square of the count. The example takes 3 s
  for 10,000 designs and 35 s for 30,000. The widest brief takes half a second for 1,000 and 9 s for
  10,000.

The widest brief takes about 60 MB, even for 10,000 designs.

## What's proved
The compiler proves that these hold for every brief, with any number of gears, and whatever the C
module answers.

**The new designs**
- Every new design is valid, as defined above. So if top gear has a maximum speed, no gear passes it.
- The designs are the best there are, best first. You get as many as you asked for besides the old
  one, or all of them if there are fewer, and none is passed over for a worse one. Designs with the
  same ratios count as one. Every pair that fits is considered, unless the C module refuses it.
- No two new designs have the same ratios, and none has those of a valid old design.
- If a gear could have several pairs with the same ratio, a new design has the one that's closest to
  the spacing, and then the smaller.

**The old design**
- It keeps the current final drive. Each of its pairs is the C module's answer for the brief's
  shafts and minimum, and for the exact ratio that gives that gear's speed.
- It's found faulty exactly when it isn't valid.
- If its fault is a missed limit, the figures are that gear's limit, and its speed to within a
  thousandth of a km/h. That figure is on the wrong side of the limit, and never equal to it.
- If it's valid, Design 1 scores no worse. It's Design 1 itself exactly when there are others and it
  beats them all. It only stands alone if no valid design has other ratios.

**The scores**
- Each design's score follows the formula above, and working it out can't overflow.
- The best score without the demands is right. It's given exactly when it beats every valid
  design's.

**When there's no design**
- The command only says that there's no design if there's none.
- When it lists the demands to drop, one is listed exactly when dropping it alone would allow a
  design.
- It only blames a kept part if some kept part breaks a rule by itself. It then lists no demands.

**The brief and the table**
- No entry of `gears` is overlooked by being for a gear that doesn't exist, or for one that an
  earlier entry has.
- The table is made from the designs that were found for the brief and the `-n` that were read. A
  run only succeeds once the table has been written.

These rules are about what the command works out. Apart from the last two, the proofs don't cover
reading the brief or printing the answer. Nor do they say that a search finishes, or how long it
takes.

The claims are on `run` in src/main.stet, on `compare` in src/comparison.stet and on what those
call. Their terms are in src/rules.stet and src/formula.stet, and the longer arguments are in
src/proofs/.

## What's only tested
- Tests check how the brief and the options are read, and the messages and exit codes.
- They check the printed table and the lines below it. They read the teeth back and compare them
  with a model that tries every design, and they work out the cells again in floats.
- They check which of several designs that tie comes first, and which of the final drives with one
  ratio is used.
- They check which fault of the old design is named, which reason is given if there's no design,
  which kept part and rule it names, and the order of the demands to drop.
- They check the stand-in for the C module, including that it picks the nearest pair.
- test/limits.sh checks that speed limits don't slow the search much. slow/memory.sh checks the
  memory that many designs take, and is run by hand.

`stet prove --thorough` checks the proofs, and `stet test --thorough --scripts` runs the tests.

## What's checked as it runs
The C module runs in a sandbox, and its tooth counts are checked for their range on every call. The
search's own sums and the table's are checked for overflow, which would stop the command and not
give a wrong design. Tests try briefs at the ends of their ranges, and none has overflowed.

## Putting in the real C module
The stand-in is in legacy/. Put the real C module there, and call it from the two functions in
src/old_module.c. Check it for these three things first, since the command won't tell you that the
C module is the cause:
- **It can't open your files,** even those in this project, because it runs in a sandbox. A check
  that needs a file may then refuse every pair. The command says "no pair both fits the shafts and
  meets the minimum tooth count", as if the brief were at fault. Build such data into the C module.
- **It has no time limit.** If it never answers, the command waits in silence until you stop it.
- **It can't allow more than the brief's tolerance.** A pair has to be within that as well as pass
  the C module's check. If the C module picks one that isn't, the old design is marked as not valid,
  because that gear "doesn't fit the shafts", and Design 1 may then score worse than it.
