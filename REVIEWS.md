# Reviews

## 2027-01-09, at f02ba51
**No bug was found.**

### What was tried
- 8,500 random briefs of one to six gears, most with demands, against a separate model in exact
  fractions. Every cell, line below the table, reason for no design and exit code agreed. They
  included 290 ties with the old design for the lead, and 64 where it stood alone.
- 1,773 briefs with no repeat gave the same bytes as the build from before the last ticket. On seven
  large briefs at `-n` 1 to 3, the two builds took about as long.
- Odd briefs and options: numbers that are too precise or too large, repeated and misspelled names,
  `null`, deep nesting, a byte order mark, UTF-16, a file cut short or doubled, the table piped back
  in, and `-n` from -1 to past the largest integer. Each was read rightly or refused with code 2.
- Briefs at the ends of the ranges, none of which overflowed. 900 scooters with sprockets of up to
  90 teeth, of which the slowest took 0.24 s.
- A full disk, a closed output, and a link to the program. In a copy, C code that crashes, gives a
  count of 0, finds no pair or allows more than the tolerance.

### For the owner to decide
README.md or NOTES.md names each of these, but they could hurt a user. "The example" is
examples/scooter.json.

1. **The old design is still printed twice in most of the briefs that the ticket was about.** Give
   the example speeds of 30, 48, 65 and 88, keep its final drive of 15:36, and ask for `-n 1`. Old
   and Design 1 are the same, at 2.1620, and Design 2 follows. The ticket says that no two columns
   show the same design, but SPEC.md says that the leading design is never worse than the old one.
   Of 300 such briefs with speeds within 3 km/h of the example's, 251 had a repeat before the
   ticket, and 192 still do. This is the open question in NOTES.md. One column headed as both would
   meet both rules.
2. **A speed limit far below the wanted speed can take minutes, with no sign of progress, if the
   sprocket ranges are left wide open.** The shafts needn't be large. Give the example speeds of 30,
   47, 66, 88, 105 and 120, a `module_mm` of 1, both sprockets from 1 to 999, and a `max_kmh` of 45
   in gear 6. It took 42 s, or 131 s at a `step_weight` of 10, against 0.7 s without the limit. With
   drivers up to 60 and driven sprockets up to 120 it took 0.5 s. With that limit on the widest
   brief in test/run.sh, it was stopped after nine minutes. These times are from `stet build`, on a
   machine that took about twice README.md's times for its own examples.
3. **The Old column comes from a stand-in, and the table doesn't say so.** The real module may pick
   other pairs. If it allows pairs outside the brief's tolerance, its design is marked "doesn't fit
   the shafts", and nothing then stops the leading design from scoring worse.
4. **A printed speed can seem to meet a limit that it misses.** Give the example a `min_kmh` of 30
   in gear 1. The old design shows "30.0 (-0.12%)" above "gear 1 is too slow". The verdict is right,
   and only the percentage shows why.
5. **A large `-n` has no limit on memory.** On the widest brief, `-n 1000` took 1.2 GB and 10 s.

## 2027-01-09, at e2840a3
**No bug was found.** This review looked where the one above didn't, and its five items still stand.
It used the build from `stet release`, and `stet build` for the copies with other C code.

### What was tried
- 1,200 briefs of 7 to 18 gears, at `-n` up to 40, against a new model that rules nothing out early.
  The old design, the best scores, each design's validity, the speeds and steps, and the exit code
  all agreed. So did 1,000 more, in a copy whose C check refuses a quarter of the pairs that fit.
- 4,000 briefs with small teeth and round speeds, so that many designs tie or score 0. They agreed
  with the model too. A larger `-n` only added columns, and scaling the shafts or reordering the
  demands changed nothing. The 3,311 with no repeat gave the same bytes as before the last ticket.
- 900 scooters with low speed limits, tight limits or a kept pair written backwards, and sprockets
  of up to 150 teeth. The slowest took 0.8 s. On 300 large briefs at `-n` up to 50, the last ticket
  added at most 0.06 s.
- Ctrl-C and other signals during the C calls and the search, a pause of 35 s, and killing the C
  code's process. None gave part of a table or a wrong one, and the signals left no process behind.
- A brief from a slow pipe, a FIFO or a link, with CRLF or an odd file name, or inside another. A
  slow reader, closed input or errors, an empty environment, one core, and 64 runs at once.
- In a copy, C code that prints, exits, hangs, opens a file, refuses every pair, or finds no pair
  for just one gear. What it prints goes to standard error, and stays out of the table.

### For the owner to decide
1. **A speed limit needn't be far from the wanted speed to slow the search, though README.md only
   warns of those that are.** The widest brief in test/run.sh wants 120 in gear 6, and takes 0.4 s.
   A `max_kmh` of 119.5 there took 32 s, one of 119 took 44 s, and a `min_kmh` of 121 took 44 s. In
   item 2 above, a limit of 114 in place of 45, at a `step_weight` of 1, took 2.7 s against 0.3 s.
   It isn't counted as a bug, since it needs sprocket ranges that no scooter has. With drivers up to
   60 and driven sprockets up to 150, a limit of 119 took under a second even on the largest shafts.
2. **When the real module arrives, check whether it reads files or can get stuck.** The sandbox
   hides the designer's files from it, and nothing says so when it runs. In a copy whose check
   refuses a pair if it can't open a file in the project, the example got "no pair both fits the
   shafts and meets the minimum tooth count" and code 1, as if the brief were at fault. A module
   that never answers leaves the command waiting, with no message. The stand-in does neither.
