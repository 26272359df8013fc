// Counts the best rankings, which are those that contradict the fewest verdicts, without listing
// them. Sixteen finalists have about 21 trillion rankings, but only 65,536 subsets.
import ./judging { Judging }
import ./subsets { Subset, everyone, has, max_finalists, without }

// What the best rankings of all the finalists have in common.
pub data Summary {
  contradicted: Int,  // how many verdicts each of them contradicts
  rankings: Int,      // how many of them there are
}

// The best rankings of one subset, going only by the verdicts between its members.
data Best { contradicted: Int, rankings: Int }

pub fn summarize(judging: Judging) -> Summary {
  best = best_by_subset(judging)
  overall = best[everyone(judging.size)]
  Summary { contradicted: overall.contradicted, rankings: overall.rankings }
}

fn best_by_subset(judging: Judging) -> List<Best> {
  var best = List<Best>()
  for subset in 0..everyone(judging.size) + 1 { best.push(best_of(judging, best, subset)) }
  best
}

// The recurrence. A ranking is a leader and then a ranking of the rest. The verdicts that the
// leader lost to the rest are contradicted in whatever order those come, so only their best
// rankings matter. `smaller` has the answer for each subset before this one.
fn best_of(judging: Judging, smaller: [Best], subset: Subset) -> Best {
  if subset == 0 { return Best { contradicted: 0, rankings: 1 } }

  var best = Best { contradicted: 0, rankings: 0 }
  for leader in 0..max_finalists {
    if not has(subset, leader) { continue }
    rest = without(subset, leader)
    contradicted = judging.losses(leader, rest) + smaller[rest].contradicted
    if best.rankings == 0 or contradicted < best.contradicted {
      best = Best { contradicted, rankings: smaller[rest].rankings }
    } else if contradicted == best.contradicted {
      best.rankings += smaller[rest].rankings
    }
  }

  best
}
