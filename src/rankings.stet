// Counts the best rankings, which are those that contradict the fewest verdicts, without listing
// them. Sixteen finalists have about 21 trillion rankings, but only 65,536 subsets.
part placings, proofs/recurrence, proofs/counts, proofs/bounds, proofs/placings

import ./judging { Judging, Verdict, group_losses_to, losses_to }
import ./meaning {
  above_needs_presence, all_rankings, best_rankings, contradictions, has_stake, is_above, is_member,
  is_ranking, led_by_first, with_leader,
}
import ./orders { Orders }
import ./subsets {
  FinalistCount, Project, Subset, everyone, has, max_finalists, others, size_of, without,
}

// A number of rankings for each project, and then for each place or each other project.
pub type Counts = [[Int; max_finalists]; max_finalists]

// The best rankings of all the finalists. Places are numbered from 0, which is the top.
pub data Summary {
  size: FinalistCount,
  contradicted: Size,  // how many verdicts each of them contradicts
  rankings: Int,       // how many of them there are
  places: Counts,      // `places[p][k]` of them have project p in place k
  above: Counts,       // `above[p][q]` of them have project p somewhere above project q
}

// The best rankings of one subset, going only by the verdicts between its members.
data Best { contradicted: Int, rankings: Int }

// What the count adds up. It's a Summary, except that a project is counted only in the best
// rankings that have it in one of the top places.
data Tally {
  size: FinalistCount,
  contradicted: Size,
  rankings: Int,
  places: Counts,  // `places[p][k]` is 0 unless k is a top place
  stakes: Counts,  // `stakes[p][q]` of them have p in a top place, and somewhere above q
}

pub fn summarize(judging: Judging) -> Summary {
  claim never panics
  claim terminates
  claim result.size == judging.size

  // No ranking contradicts fewer verdicts, and the count is of all that contradict that many.
  spec everything = all_rankings(everyone(judging.size))
  spec winners =
    everything.filter(ranking => contradictions(judging.verdicts, ranking) == result.contradicted)
  claim every ranking in everything {
    contradictions(judging.verdicts, ranking) >= result.contradicted
  }

  claim result.rankings == winners.size and winners.size > 0

  claim every project in 0..judging.size {
    every place in 0..judging.size {
      result.places[project][place] == winners.count(ranking => ranking.get(place) == project)
    }
  } by {
    place_is_counted(judging.verdicts, judging.size, result.contradicted, project, place)
  }

  claim every higher in 0..judging.size {
    every lower in 0..judging.size {
      result.above[higher][lower] == winners.count(ranking => is_above(ranking, higher, lower))
    }
  } by {
    pair_is_counted(judging.verdicts, judging.size, result.contradicted, higher, lower)
  }

  // Each project's counts across all places sum to the number of best rankings.
  claim every project in 0..judging.size {
    result.places[project][..judging.size].sum() == result.rankings
  } by {
    meaning.all_are_rankings(everyone(judging.size), max_finalists)
    meaning.places_add_up(winners, judging.size, project, result.places[project][..judging.size])
  }

  // When every place is a top place, a stake is just a matter of who is above whom.
  Tally { size, contradicted, rankings, places, stakes } = count_top_places(judging, judging.size)
  Summary { size, contradicted, rankings, places, above: stakes }
}

// `result[p][q]` is p's stake against q: how many best rankings give p a prize, and have it
// somewhere above q.
pub fn count_stakes(judging: Judging, prize_count: FinalistCount) -> Counts {
  claim never panics
  claim terminates
  claim every project in 0..judging.size {
    every rival in 0..judging.size {
      result[project][rival] == best_rankings(judging.verdicts, judging.size)
        .count(ranking => has_stake(ranking, prize_count, project, rival))
    }
  } by {
    spec fewest = count_top_places(judging, prize_count).contradicted
    stake_is_counted(judging.verdicts, judging.size, fewest, prize_count, project, rival)
  }

  count_top_places(judging, prize_count).stakes
}

// Tallies the best rankings, where the first `place_count` places are the top ones.
fn count_top_places(judging: Judging, place_count: FinalistCount) -> Tally {
  spec everything = all_rankings(everyone(judging.size))
  spec skipped = judging.size - place_count
  claim never panics
  claim terminates
  claim result.size == judging.size and result.rankings > 0
  claim is_lower_bound(judging.verdicts, everything, result.contradicted)
  claim result.rankings == count_with_cost(judging.verdicts, everything, result.contradicted)
  claim every topic: Topic {
    recorded(result, topic)
      == count_yes(judging.verdicts, everything, result.contradicted, Question { topic, skipped })
  }

  best = best_by_subset(judging)
  openings = openings_by_subset(judging, best)
  proof best_fits(judging.verdicts, best, everyone(judging.size))
  overall = best[everyone(judging.size)]
  var tally = Tally {
    size: judging.size,
    contradicted: overall.contradicted,
    rankings: overall.rankings,
    places: [[0; max_finalists]; max_finalists],
    stakes: [[0; max_finalists]; max_finalists],
  }

  // Any opening that leaves a subset, one of its leaders and any best ranking of the rest make up
  // one best ranking of everyone.
  for subset in 0..best.size {
    invariant every topic: Topic {
      spec question = Question { topic, skipped }
      recorded(tally, topic) == total(judging.verdicts, best, openings[..subset], 0, question)
    }

    is_top_place = judging.size - size_of(subset) < place_count
    for leader in 0..max_finalists {
      invariant every topic: Topic {
        spec question = Question { topic, skipped }
        recorded(tally, topic)
          == total(judging.verdicts, best, openings[..subset], 0, question)
            + openings[subset] * decided(judging.verdicts, best, subset, leader, question)
      }

      if not is_top_place or not can_lead(judging, best, subset, leader) { continue }
      proof partial_sums_fit(judging.verdicts, best, openings, subset, leader)
      proof share_fits(judging.verdicts, best, openings, subset, leader)
      proof subsets.fits_within(subset, judging.size)
      rankings = openings[subset] * best[without(subset, leader)].rankings
      tally.record(subset, leader, rankings)
    }
  }

  tally
}

// Adds some rankings that end with `subset`, and have `leader` at the top of it.
fn Tally.record(edit self, subset: Subset, leader: Project, rankings: Int) {
  proved require has(subset, leader) and size_of(subset) <= @size
  proved require 0 <= rankings <= most_rankings
  proved require every topic: Topic { recorded(self, topic) <= most_rankings }
  claim never panics
  claim every topic: Topic {
    recorded(self, topic)
      == recorded(old self, topic) + if is_about(subset, leader, topic) { rankings } else { 0 }
  }

  prove @places[leader][@size - size_of(subset)]
    == recorded(self, :has_place(leader, size_of(subset)))
  prove every lower in 0..max_finalists {
    @stakes[leader][lower] == recorded(self, :puts_above(leader, lower))
  }

  @places[leader][@size - size_of(subset)] += rankings
  rest = without(subset, leader)
  for other in 0..max_finalists {
    invariant every higher in 0..max_finalists {
      every lower in 0..max_finalists {
        @stakes[higher][lower]
          == (old @stakes)[higher][lower]
            + if higher == leader and lower < other and has(rest, lower) { rankings } else { 0 }
      }
    }

    if has(rest, other) { @stakes[leader][other] += rankings }
  }
}

fn best_by_subset(judging: Judging) -> List<Best> {
  claim result.size == everyone(judging.size) + 1 and are_best(judging.verdicts, result)

  var best = List<Best>()
  for subset in 0..everyone(judging.size) + 1 { best.push(best_of(judging, best, subset)) }

  best
}

// The recurrence. A ranking is a leader and then a ranking of the rest. The verdicts that the
// leader lost to the rest are contradicted in whatever order those come, so only their best
// rankings matter. `smaller` has the answer for each subset before this one.
fn best_of(judging: Judging, smaller: [Best], subset: Subset) -> Best {
  proved require smaller.size == subset and are_best(judging.verdicts, smaller)
  claim never panics
  claim is_best_of(judging.verdicts, all_rankings(subset), result) and result.rankings > 0

  proof subsets.only_zero_is_empty(subset)
  if subset == 0 { return Best { contradicted: 0, rankings: 1 } }

  var best = Best { contradicted: 0, rankings: 0 }
  for leader in 0..max_finalists {
    invariant is_best_of(judging.verdicts, led_by_first(subset, leader), best)
    invariant (best.rankings == 0) == every earlier in 0..leader { not has(subset, earlier) }

    if not has(subset, leader) { continue }
    rest = without(subset, leader)
    proof best_with_leader(judging.verdicts, subset, leader, smaller[rest])
    proof best_fits(judging.verdicts, smaller, rest)
    proof rankings_fit(subset, leader)
    contradicted = judging.losses(leader, rest) + smaller[rest].contradicted
    if best.rankings == 0 or contradicted < best.contradicted {
      best = Best { contradicted, rankings: smaller[rest].rankings }
    } else if contradicted == best.contradicted {
      best.rankings += smaller[rest].rankings
    }
  }

  best
}

// Returns true if some best ranking of `subset` starts with `leader`.
fn can_lead(judging: Judging, best: [Best], subset: Subset, leader: Project) -> Bool {
  proved require subset < best.size and are_best(judging.verdicts, best)
  claim never panics
  claim result == leads(judging.verdicts, best, subset, leader)

  rest = without(subset, leader)
  proof best_fits(judging.verdicts, best, rest)
  has(subset, leader)
    and judging.losses(leader, rest) + best[rest].contradicted == best[subset].contradicted
}

// For each subset, counts its openings: the ways in which a best ranking of everyone can fill the
// top places and leave exactly that subset for the places below.
fn openings_by_subset(judging: Judging, best: [Best]) -> List<Int> {
  proved require best.size == everyone(judging.size) + 1 and are_best(judging.verdicts, best)
  claim result.size == best.size and is_balanced(judging.verdicts, best, result, 0, max_finalists)
  claim has_no_negatives(result)
  claim never panics

  var openings = List.filled(best.size, 0)
  openings[everyone(judging.size)] = 1
  proof starts_balanced(judging.verdicts, best, openings)
  for subset in reverse 0..best.size {
    // The larger subsets have passed on their whole shares.
    invariant is_balanced(judging.verdicts, best, openings, subset, max_finalists)
    invariant every count in openings { 0 <= count <= 1 + (best.size - subset) * most_rankings }

    proof openings_fit(judging.verdicts, best, openings, subset)
    spec before = openings
    proof enter_subset(judging.verdicts, best, openings, subset)
    for leader in 0..max_finalists {
      // The leaders before this one have passed on their part of the subset's share.
      invariant is_balanced(judging.verdicts, best, openings, subset, leader)

      // Each of them passes to a different subset, so none gains more than one share.
      invariant every rest in 0..best.size {
        before[rest]
          <= openings[rest]
          <= before[rest] + if subset - (1 << leader) < rest < subset { most_rankings } else { 0 }
      }

      proof subsets.removing_subtracts(subset, leader)
      proof pass_on(judging.verdicts, best, openings, subset, leader)
      if can_lead(judging, best, subset, leader) {
        openings[without(subset, leader)] += openings[subset]
      }
    }
  }

  openings
}
