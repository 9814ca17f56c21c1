// Why the better of the old design and the first new one is the best of all.
part of comparison

proof fn none_beats_the_leader(
  brief: Brief,
  passed: [Pair],
  left_out: Design?,
  designs: [Scored],
  count: Count,
  leader: Scored,
) {
  require if left_out is some(old_design) { leader.score <= exact_score(brief, old_design) }
  require if designs.first() is some(best) { leader.score <= best.score }
  require every entry in designs { entry.score == exact_score(brief, entry.design) }
  require every place in 1..designs.size { designs[place - 1].score <= designs[place].score }
  require every design: Design {
    if is_valid(brief, passed, design) and not is_left_out(left_out, design) {
      is_shown_or_beaten(brief, designs, count, design)
    }
  }

  claim every design: Design {
    if is_valid(brief, passed, design) { leader.score <= exact_score(brief, design) }
  } by {
    if left_out is some(old_design) and are_same_ratios(old_design, design) {
      same_ratios_score_the_same(brief, old_design, design)
    } else {
      // The search has covered every other design.
      leader_is_best(brief, designs, count, design)
    }
  }
}
