// Why the best designs besides the old one are all among the ranked ones.
part of comparison

// `others` has no repeat, and leaves out no other ranked design unless it's full of ones as good.
spec fn are_best_others(
  old_design: Design,
  ranked: [Scored],
  count: Int,
  others: [Scored],
) -> Bool {
  (every entry in others { not are_same_ratios(old_design, entry.design) })
    and (every entry in ranked {
      are_same_ratios(old_design, entry.design)
        or others.has(entry)
        or is_full(others, count, entry.score)
    })
    and if ranked.size > count { is_full(others, count, ranked[count].score) }
}

// One place more than `count` is enough, since no more than one ranked design is a repeat.
proof fn none_is_passed_over(
  brief: Brief,
  old_design: Design,
  ranked: [Scored],
  others: [Scored],
  count: Int,
  design: Design,
) {
  require count >= 1, are_best_others(old_design, ranked, count, others)
  require every entry in ranked { entry.score == exact_score(brief, entry.design) }
  require is_shown_or_beaten(brief, ranked, count + 1, design)
  require not are_same_ratios(old_design, design)
  claim is_shown_or_beaten(brief, others, count, design)

  if ranked.first_where(entry => are_same_ratios(entry.design, design)) is some(entry) {
    same_ratios_chain(old_design, entry.design, design)
    same_ratios_score_the_same(brief, entry.design, design)
  }
}
