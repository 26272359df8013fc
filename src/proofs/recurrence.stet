// Shows that the recurrence finds the fewest contradictions, and counts the rankings that have
// them.
part of rankings

spec fn count_with_cost(verdicts: [Verdict], rankings: [List<Int>], cost: Int) -> Int {
  rankings.count(ranking => contradictions(verdicts, ranking) == cost)
}

spec fn is_lower_bound(verdicts: [Verdict], rankings: [List<Int>], cost: Int) -> Bool {
  every ranking in rankings { contradictions(verdicts, ranking) >= cost }
}

spec fn is_best_of(verdicts: [Verdict], rankings: [List<Int>], best: Best) -> Bool {
  is_lower_bound(verdicts, rankings, best.contradicted)
    and best.rankings == count_with_cost(verdicts, rankings, best.contradicted)
    and (best.rankings == 0) == (rankings.size == 0)
}

spec fn are_best(verdicts: [Verdict], best: [Best]) -> Bool {
  best.size <= 1 << max_finalists and every subset in 0..best.size {
    is_best_of(verdicts, all_rankings(subset), best[subset]) and best[subset].rankings > 0
  }
}

// A leader adds the same contradictions to every ranking of the rest.
proof fn cost_with_leader(verdicts: [Verdict], leader: Project, rest: Subset, ranking: [Int]) {
  require is_ranking(ranking, rest), not has(rest, leader)
  decreases verdicts.size
  claim contradictions(verdicts, [leader] + ranking)
    == losses_to(verdicts, leader, rest) + contradictions(verdicts, ranking)

  if verdicts.last() is some(verdict) {
    cost_with_leader(verdicts[..verdicts.size - 1], leader, rest, ranking)
    above_needs_presence(ranking, verdict.loser, verdict.winner)
  }
}

proof fn costs_with_leader(verdicts: [Verdict], subset: Subset, leader: Project) {
  spec rest = without(subset, leader)
  claim every ranking in all_rankings(rest) {
    contradictions(verdicts, [leader] + ranking)
      == losses_to(verdicts, leader, rest) + contradictions(verdicts, ranking)
  } by {
    meaning.all_are_rankings(rest, max_finalists)
    cost_with_leader(verdicts, leader, rest, ranking)
  }
}

// Gives the best of the rankings that start with `leader`, from the best of the rest.
proof fn best_with_leader(verdicts: [Verdict], subset: Subset, leader: Project, best: Best) {
  spec rest = without(subset, leader)
  spec led = with_leader(leader, all_rankings(rest))
  spec cost = losses_to(verdicts, leader, rest) + best.contradicted

  require is_best_of(verdicts, all_rankings(rest), best)

  claim is_lower_bound(verdicts, led, cost)
    and count_with_cost(verdicts, led, cost) == best.rankings

  costs_with_leader(verdicts, subset, leader)
}
