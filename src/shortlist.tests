import ./samples { pair }
import ./teeth { Pair }

fn scored(final_drive: Pair, only: Pair, score: Score) -> Scored {
  Scored { design: Design { final_drive, pairs: [only] }, score }
}

test "it keeps the best, best first, and the earlier of two that tie" {
  var list = Shortlist.new(3)
  for at, score in [50, 20, 40, 20, 40, 60] {
    list.offer(scored(pair(1, 1), pair(1, at + 1), score))
  }

  expect list.entries.map(entry => entry.design.pairs[0]) == [pair(1, 2), pair(1, 4), pair(1, 3)]
}

test "there's no cutoff until the list is full" {
  var list = Shortlist.new(2)
  list.offer(scored(pair(1, 1), pair(1, 2), 70))
  expect list.cutoff() == no_cutoff
  list.offer(scored(pair(1, 1), pair(1, 3), 30))
  expect list.cutoff() == 70
}

test "the same ratios aren't listed twice, whatever their teeth" {
  var list = Shortlist.new(5)
  list.offer(scored(pair(13, 39), pair(27, 27), 10))
  list.offer(scored(pair(14, 42), pair(28, 28), 10))
  expect list.entries == [scored(pair(13, 39), pair(27, 27), 10)]

  list.offer(scored(pair(14, 41), pair(27, 27), 10))
  list.offer(scored(pair(13, 39), pair(27, 28), 10))
  expect list.entries.size == 3
}
