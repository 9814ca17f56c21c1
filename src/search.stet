// Searches the final drive and all the pairs together.
import ./brief { Brief }
import ./design { Design }
import ./formula { exact_score }
import ./pairing
import ./parts
import ./rules { gears_need_ratios, is_valid }
import ./score { score_of }
import ./shortlist { Count, Scored, Shortlist }
import ./teeth { Pair }

// Why there's no valid design at all.
pub type NoDesign = no_final_drive | too_few_ratios(ratios: Size, gears: Size)

// Returns the `count` best valid designs, or all of them if there are fewer. `passed` lists the
// pairs that have passed the old module's check.
//
// A valid old design starts on the list, so a new one has to be strictly better to get ahead of it.
pub fn best_designs(
  brief: Brief,
  passed: [Pair],
  old_design: Design?,
  count: Count,
) -> List<Scored> {
  require if old_design is some(design) { design.pairs.size == brief.speeds_kmh.size }
  claim if succeeds {
    every entry in result {
      is_valid(brief, passed, entry.design) and entry.score == exact_score(brief, entry.design)
    }
  }

  claim if succeeds {
    every place in 1..result.size { result[place - 1].score <= result[place].score }
  }

  // The leading design never scores worse than a valid old one.
  claim if old_design is some(design) and is_valid(brief, passed, design) {
    succeeds and result.size > 0 and result[0].score <= exact_score(brief, design)
  }

  // It only says that there's no design if there's none.
  claim if fails {
    every design: Design { not is_valid(brief, passed, design) }
  }

  final_drives = parts.final_drives(brief)
  if final_drives.is_empty() { fail NoDesign.no_final_drive }

  pairs = parts.gear_pairs(brief, passed)
  gears = brief.speeds_kmh.size

  // So the refusal below never turns away a brief that has a design.
  prove every design: Design {
    if is_valid(brief, passed, design) { gears <= pairs.size }
  } by {
    if is_valid(brief, passed, design) { gears_need_ratios(design.pairs, pairs) }
  }

  if pairs.size < gears { fail NoDesign.too_few_ratios(pairs.size, gears) }

  var best = Shortlist.new(count)
  if old_design is some(design) and design.fault(brief, passed) is none {
    best.offer(Scored { design, score: score_of(brief, design) })
  }

  // The most promising go first, which soon lowers the cutoff and rules out the rest.
  var promising = final_drives.map(drive => (pairing.least_score(brief, drive, pairs), drive))
  promising.sort_by(((least, _)) => least)
  for (least, final_drive) in promising {
    if least >= best.cutoff() { break }
    for design in pairing.best_designs(brief, final_drive, pairs, count, best.cutoff()) {
      best.offer(Scored { design, score: score_of(brief, design) })
    }
  }

  best.entries
}
