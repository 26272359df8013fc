// Shows that the placings are exact.
//
// A split is a choice of the projects that are above the given place. Every ranking with the
// project in that place belongs to a split and costs at least as much as it, and every split has a
// ranking that costs just that much. So the cheapest splits give the best of those rankings.
part of rankings

// True if a best ranking of the subset, whose leader is numbered below `limit`, has this order.
spec fn can_order(
  verdicts: [Verdict],
  best: [Best],
  subset: Subset,
  limit: Int,
  higher: Int,
  lower: Int,
) -> Bool {
  any ranking in led_by_first(subset, limit) {
    contradictions(verdicts, ranking) == best_at(best, subset).contradicted
      and is_above(ranking, higher, lower)
  }
}

spec fn are_orders(verdicts: [Verdict], best: [Best], orders: [Orders]) -> Bool {
  orders.size <= 1 << max_finalists and every subset in 0..orders.size {
    every higher: Project, lower: Project {
      orders[subset].allows(higher, lower)
        == can_order(verdicts, best, subset, max_finalists, higher, lower)
    }
  }
}

proof fn order_with_leader(
  verdicts: [Verdict],
  best: [Best],
  subset: Subset,
  leader: Project,
  higher: Project,
  lower: Project,
) {
  spec rest = without(subset, leader)

  require are_best(verdicts, best), subset < best.size

  claim can_order(verdicts, best, subset, leader + 1, higher, lower)
    == (can_order(verdicts, best, subset, leader, higher, lower)
      or (leads(verdicts, best, subset, leader)
        and ((higher == leader and has(rest, lower))
          or can_order(verdicts, best, rest, max_finalists, higher, lower))))

  if not has(subset, leader) { return }
  spec question = Question { topic: :puts_above(higher, lower), skipped: 0 }
  meaning.all_are_rankings(rest, max_finalists)
  leader_is_no_better(verdicts, best, subset, leader)
  yes_with_leader(verdicts, subset, leader, all_rankings(rest), best[subset].contradicted, question)
  if not leads(verdicts, best, subset, leader) {
    spec rest_cost = best[subset].contradicted - losses_to(verdicts, leader, rest)
    prove is_lower_bound(verdicts, all_rankings(rest), rest_cost + 1)
    prove count_with_cost(verdicts, all_rankings(rest), rest_cost) == 0
    prove count_yes(verdicts, all_rankings(rest), rest_cost, question) == 0
  }

  order_is_counted(verdicts, best, subset, leader, higher, lower)
  order_is_counted(verdicts, best, subset, leader + 1, higher, lower)
  order_is_counted(verdicts, best, rest, max_finalists, higher, lower)
}

proof fn order_is_counted(
  verdicts: [Verdict],
  best: [Best],
  subset: Subset,
  limit: Int,
  higher: Project,
  lower: Project,
) {
  spec question = Question { topic: :puts_above(higher, lower), skipped: 0 }
  spec rankings = led_by_first(subset, limit)
  claim can_order(verdicts, best, subset, limit, higher, lower)
    == (count_yes(verdicts, rankings, best_at(best, subset).contradicted, question) > 0)

  prove every ranking in rankings {
    does(ranking, question) == is_above(ranking, higher, lower)
  } by {
    above_needs_presence(ranking, higher, lower)
  }
}

proof fn orders_with_leader(verdicts: [Verdict], best: [Best], subset: Subset, leader: Project) {
  spec rest = without(subset, leader)

  require are_best(verdicts, best), subset < best.size

  claim every higher: Project, lower: Project {
    can_order(verdicts, best, subset, leader + 1, higher, lower)
      == (can_order(verdicts, best, subset, leader, higher, lower)
        or (leads(verdicts, best, subset, leader)
          and ((higher == leader and has(rest, lower))
            or can_order(verdicts, best, rest, max_finalists, higher, lower))))
  } by {
    order_with_leader(verdicts, best, subset, leader, higher, lower)
  }
}

spec fn is_split(size: FinalistCount, project: Project, place: Int, top: Subset) -> Bool {
  top <= everyone(size) and size_of(top) == place and not has(top, project)
}

spec fn split_cost(
  verdicts: [Verdict],
  size: FinalistCount,
  best: [Best],
  project: Project,
  top: Subset,
) -> Int {
  bottom = others(top, size)
  rest = without(bottom, project)
  best_at(best, top).contradicted
    + group_losses_to(verdicts, top, bottom)
    + losses_to(verdicts, project, rest)
    + best_at(best, rest).contradicted
}

spec fn split_allows(
  verdicts: [Verdict],
  size: FinalistCount,
  best: [Best],
  project: Project,
  top: Subset,
  higher: Project,
  lower: Project,
) -> Bool {
  bottom = others(top, size)
  rest = without(bottom, project)
  can_order(verdicts, best, top, max_finalists, higher, lower)
    or (has(top, higher) and has(bottom, lower))
    or (higher == project and has(rest, lower))
    or can_order(verdicts, best, rest, max_finalists, higher, lower)
}

// The placing sums up the cheapest of the splits below `limit`.
spec fn covers_splits(
  verdicts: [Verdict],
  size: FinalistCount,
  best: [Best],
  project: Project,
  place: Int,
  limit: Int,
  placing: Placing,
) -> Bool {
  limit <= 1 << max_finalists
    and placing.contradicted <= verdicts.size
    and (every top in 0..limit {
      if is_split(size, project, place, top) {
        split_cost(verdicts, size, best, project, top) >= placing.contradicted
      }
    })
    and (placing.contradicted == verdicts.size or any top in 0..limit {
      is_split(size, project, place, top)
        and split_cost(verdicts, size, best, project, top) == placing.contradicted
    })
    and every higher: Project, lower: Project {
      placing.orders.allows(higher, lower) == any top in 0..limit {
        is_split(size, project, place, top)
          and split_cost(verdicts, size, best, project, top) == placing.contradicted
          and split_allows(verdicts, size, best, project, top, higher, lower)
      }
    }
}

proof fn cost_when_joined(
  verdicts: [Verdict],
  top: Subset,
  upper: [Int],
  bottom: Subset,
  lower: [Int],
) {
  require is_ranking(upper, top), is_ranking(lower, bottom)
  require every project in 0..max_finalists { not (has(top, project) and has(bottom, project)) }
  decreases verdicts.size
  claim contradictions(verdicts, upper + lower)
    == contradictions(verdicts, upper)
      + group_losses_to(verdicts, top, bottom)
      + contradictions(verdicts, lower)

  if verdicts.last() is some(verdict) {
    cost_when_joined(verdicts[..verdicts.size - 1], top, upper, bottom, lower)
    meaning.above_when_joined(upper, lower, verdict.loser, verdict.winner)
    above_needs_presence(upper, verdict.loser, verdict.winner)
    above_needs_presence(lower, verdict.loser, verdict.winner)
  }
}

// Describes the ranking that has `opening` above the project, and `ending` below it.
proof fn parts_join(
  verdicts: [Verdict],
  size: FinalistCount,
  project: Project,
  top: Subset,
  opening: [Int],
  ending: [Int],
  higher: Project,
  lower: Project,
) {
  spec bottom = others(top, size)
  spec rest = without(bottom, project)
  spec ranking = opening + ([project] + ending)

  require top <= everyone(size),
    has(bottom, project),
    is_ranking(opening, top),
    is_ranking(ending, rest)

  claim is_ranking(ranking, everyone(size))
  claim contradictions(verdicts, ranking)
    == contradictions(verdicts, opening)
      + group_losses_to(verdicts, top, bottom)
      + losses_to(verdicts, project, rest)
      + contradictions(verdicts, ending)
  claim is_above(ranking, higher, lower)
    == (is_above(opening, higher, lower)
      or (has(top, higher) and has(bottom, lower))
      or (higher == project and has(rest, lower))
      or is_above(ending, higher, lower))

  subsets.members_are_finalists(top, size)
  meaning.ranking_splits(bottom, project, ending)
  cost_when_joined(verdicts, top, opening, bottom, [project] + ending)
  cost_with_leader(verdicts, project, rest, ending)
  meaning.above_when_joined(opening, [project] + ending, higher, lower)
}

proof fn no_better_than_best(
  verdicts: [Verdict],
  best: [Best],
  subset: Subset,
  ranking: [Int],
  higher: Project,
  lower: Project,
) {
  require are_best(verdicts, best), subset < best.size, is_ranking(ranking, subset)
  claim contradictions(verdicts, ranking) >= best[subset].contradicted
  claim if contradictions(verdicts, ranking) == best[subset].contradicted
      and is_above(ranking, higher, lower) {
    can_order(verdicts, best, subset, max_finalists, higher, lower)
  }

  meaning.lists_each_ranking_once(subset, ranking)
}

// Returns the split that a ranking belongs to.
spec fn split_of(
  verdicts: [Verdict],
  size: FinalistCount,
  best: [Best],
  project: Project,
  place: Int,
  ranking: [Int],
  higher: Project,
  lower: Project,
) -> Subset {
  require best.size == everyone(size) + 1, are_best(verdicts, best)
  require is_ranking(ranking, everyone(size)), ranking.get(place) == project
  claim is_split(size, project, place, result)
  claim contradictions(verdicts, ranking) >= split_cost(verdicts, size, best, project, result)
  claim if contradictions(verdicts, ranking) == split_cost(verdicts, size, best, project, result)
      and is_above(ranking, higher, lower) {
    split_allows(verdicts, size, best, project, result, higher, lower)
  }

  top = others(meaning.members_after(everyone(size), ranking, place), size)
  rest = without(others(top, size), project)
  opening = ranking[..place]
  ending = ranking[place + 1..]
  prove ranking == opening + ([project] + ending)
  prove is_ranking(opening, top)
  prove is_ranking([project] + ending, others(top, size))
  proof meaning.ranking_splits(others(top, size), project, ending)
  proof meaning.ranking_size(top, opening)
  proof no_better_than_best(verdicts, best, top, opening, higher, lower)
  proof no_better_than_best(verdicts, best, rest, ending, higher, lower)
  proof parts_join(verdicts, size, project, top, opening, ending, higher, lower)
  top
}

// Returns a best ranking of the subset, which has `higher` above `lower` if any of them does.
spec fn best_example(
  verdicts: [Verdict],
  best: [Best],
  subset: Subset,
  higher: Int,
  lower: Int,
) -> List<Int> {
  require are_best(verdicts, best), subset < best.size
  claim is_ranking(result, subset) and contradictions(verdicts, result) == best[subset].contradicted
  claim is_above(result, higher, lower)
    == can_order(verdicts, best, subset, max_finalists, higher, lower)

  proof meaning.all_are_rankings(subset, max_finalists)

  winners = all_rankings(subset)
    .filter(ranking => contradictions(verdicts, ranking) == best[subset].contradicted)
  winners.first_where(ranking => is_above(ranking, higher, lower)) else winners[0]
}

// Returns one of a split's cheapest rankings, which has `higher` above `lower` if any of them does.
spec fn split_example(
  verdicts: [Verdict],
  size: FinalistCount,
  best: [Best],
  project: Project,
  place: Int,
  top: Subset,
  higher: Project,
  lower: Project,
) -> List<Int> {
  require best.size == everyone(size) + 1, are_best(verdicts, best)
  require project < size, is_split(size, project, place, top)
  claim meaning.rankings_with(size, project, place).has(result)
  claim contradictions(verdicts, result) == split_cost(verdicts, size, best, project, top)
  claim is_above(result, higher, lower)
    == split_allows(verdicts, size, best, project, top, higher, lower)

  opening = best_example(verdicts, best, top, higher, lower)
  ending = best_example(verdicts, best, without(others(top, size), project), higher, lower)
  ranking = opening + ([project] + ending)
  proof parts_join(verdicts, size, project, top, opening, ending, higher, lower)
  proof meaning.ranking_size(top, opening)
  proof meaning.lists_each_ranking_once(everyone(size), ranking)
  ranking
}

spec fn some_split(size: FinalistCount, project: Project, place: Int) -> Subset {
  require project < size, 0 <= place < size
  claim is_split(size, project, place, result)

  if project >= place { everyone(place) } else { without(everyone(place + 1), project) }
}

proof fn splits_give_the_placing(
  verdicts: [Verdict],
  size: FinalistCount,
  best: [Best],
  project: Project,
  place: Int,
  placing: Placing,
) {
  require best.size == everyone(size) + 1,
    are_best(verdicts, best),
    project < size,
    0 <= place < size
  require covers_splits(verdicts, size, best, project, place, best.size, placing)
  claim is_placing(verdicts, size, project, place, placing)

  spec rankings = meaning.rankings_with(size, project, place)
  spec fewest = placing.contradicted
  meaning.all_are_rankings(everyone(size), max_finalists)
  prove every ranking in rankings { contradictions(verdicts, ranking) >= fewest } by {
    spec top = split_of(verdicts, size, best, project, place, ranking, 0, 0)
    prove split_cost(verdicts, size, best, project, top) >= fewest
  }

  prove every top in 0..best.size {
    if is_split(size, project, place, top) {
      any ranking in rankings {
        contradictions(verdicts, ranking) == split_cost(verdicts, size, best, project, top)
      }
    }
  } by {
    prove rankings.has(split_example(verdicts, size, best, project, place, top, 0, 0))
  }

  prove is_split(size, project, place, some_split(size, project, place))
  prove any ranking in rankings { contradictions(verdicts, ranking) == fewest }
  prove every higher: Project, lower: Project {
    placing.orders.allows(higher, lower) == any ranking in rankings {
      contradictions(verdicts, ranking) == fewest and is_above(ranking, higher, lower)
    }
  } by {
    prove every ranking in rankings {
      if contradictions(verdicts, ranking) == fewest and is_above(ranking, higher, lower) {
        placing.orders.allows(higher, lower)
      }
    } by {
      spec top = split_of(verdicts, size, best, project, place, ranking, higher, lower)
      prove split_cost(verdicts, size, best, project, top) == fewest
    }

    prove every top in 0..best.size {
      if is_split(size, project, place, top)
          and split_cost(verdicts, size, best, project, top) == fewest
          and split_allows(verdicts, size, best, project, top, higher, lower) {
        any ranking in rankings {
          contradictions(verdicts, ranking) == fewest and is_above(ranking, higher, lower)
        }
      }
    } by {
      prove rankings.has(split_example(verdicts, size, best, project, place, top, higher, lower))
    }
  }
}
