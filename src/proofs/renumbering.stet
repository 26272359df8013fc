// Shows that renumbering the projects pairs off the rankings, and that each keeps its
// contradictions.
part of meaning

proof fn order_is_kept(
  numbers: [Project],
  size: FinalistCount,
  ranking: [Int],
  higher: Int,
  lower: Int,
) {
  require is_renumbering(numbers, size)
  decreases ranking.size
  claim is_above(
    renumbered(numbers, ranking),
    new_number(numbers, higher),
    new_number(numbers, lower),
  ) == is_above(ranking, higher, lower)

  if ranking.size > 0 { order_is_kept(numbers, size, ranking[1..], higher, lower) }
}

proof fn contradictions_are_kept(
  numbers: [Project],
  size: FinalistCount,
  verdicts: [Verdict],
  ranking: [Int],
) {
  require is_renumbering(numbers, size)
  decreases verdicts.size
  claim contradictions(renumbered_verdicts(numbers, verdicts), renumbered(numbers, ranking))
    == contradictions(verdicts, ranking)

  if verdicts.last() is some(verdict) {
    contradictions_are_kept(numbers, size, verdicts[..verdicts.size - 1], ranking)
    order_is_kept(numbers, size, ranking, verdict.loser, verdict.winner)
  }
}

proof fn stays_a_ranking(numbers: [Project], size: FinalistCount, ranking: [Int]) {
  require is_renumbering(numbers, size), is_ranking(ranking, everyone(size))
  claim is_ranking(renumbered(numbers, ranking), everyone(size))

  spec after = renumbered(numbers, ranking)
  ranking_size(everyone(size), ranking)
  pigeonhole_in_range(after, project => project, 0, size)
}

proof fn counted_once(rankings: [List<Int>], ranking: [Int]) {
  require rankings.all_distinct(each => each)
  decreases rankings.size
  claim rankings.count_of(ranking) == Int(rankings.has(ranking))

  if rankings.size > 0 { counted_once(rankings[..rankings.size - 1], ranking) }
}

// Renumbering every ranking gives every ranking again, since no two of them become the same.
proof fn rankings_are_permuted(numbers: [Project], size: FinalistCount) {
  spec everything = all_rankings(everyone(size))
  spec after = everything.map(ranking => renumbered(numbers, ranking))

  require is_renumbering(numbers, size)

  claim is_permutation(after, everything)

  listed_rankings_differ(everyone(size))
  prove every later in 0..after.size {
    every earlier in 0..later { after[earlier] != after[later] }
  }

  prove every at in 0..after.size { everything.has(after[at]) } by {
    stays_a_ranking(numbers, size, everything[at])
    lists_each_ranking_once(everyone(size), after[at])
  }

  pigeonhole(after, ranking => ranking, everything)
  prove every ranking in after + everything {
    after.count_of(ranking) == everything.count_of(ranking)
  } by {
    counted_once(after, ranking)
  }
}

proof fn filter_after_map(
  numbers: [Project],
  rankings: [List<Int>],
  before: [Verdict],
  after: [Verdict],
  cost: Int,
) {
  require every ranking in rankings {
    contradictions(after, renumbered(numbers, ranking)) == contradictions(before, ranking)
  }

  decreases rankings.size
  claim rankings
      .map(ranking => renumbered(numbers, ranking))
      .filter(ranking => contradictions(after, ranking) == cost)
    == rankings
      .filter(ranking => contradictions(before, ranking) == cost)
      .map(ranking => renumbered(numbers, ranking))

  if rankings.size > 0 {
    filter_after_map(numbers, rankings[..rankings.size - 1], before, after, cost)
  }
}

// The rankings that contradict `cost` verdicts are the same ones, under their new numbers.
pub proof fn costs_are_kept(
  numbers: [Project],
  size: FinalistCount,
  before: [Verdict],
  after: [Verdict],
  cost: Int,
) {
  spec everything = all_rankings(everyone(size))

  require is_renumbering(numbers, size), is_permutation(after, renumbered_verdicts(numbers, before))

  claim is_permutation(
    everything
      .filter(ranking => contradictions(before, ranking) == cost)
      .map(ranking => renumbered(numbers, ranking)),
    everything.filter(ranking => contradictions(after, ranking) == cost),
  )

  prove every ranking in everything {
    contradictions(after, renumbered(numbers, ranking)) == contradictions(before, ranking)
  } by {
    contradictions_are_kept(numbers, size, before, ranking)
  }

  rankings_are_permuted(numbers, size)
  filter_after_map(numbers, everything, before, after, cost)
}

proof fn counts_agree(
  numbers: [Project],
  before: [List<Int>],
  after: [List<Int>],
  old_test: fn(List<Int>) -> Bool,
  new_test: fn(List<Int>) -> Bool,
) {
  spec moved = before.map(ranking => renumbered(numbers, ranking))

  require is_permutation(moved, after)
  require every ranking in before { new_test(renumbered(numbers, ranking)) == old_test(ranking) }

  claim after.count(new_test) == before.count(old_test)

  prove moved.count(new_test) == before.count(old_test)
  permutation_filter(moved, after, new_test)
  permutation_size(moved.filter(new_test), after.filter(new_test))
}

pub proof fn places_are_kept(
  numbers: [Project],
  size: FinalistCount,
  before: [List<Int>],
  after: [List<Int>],
  project: Int,
  place: Int,
) {
  require is_renumbering(numbers, size)
  require is_permutation(before.map(ranking => renumbered(numbers, ranking)), after)
  claim after.count(ranking => ranking.get(place) == new_number(numbers, project))
    == before.count(ranking => ranking.get(place) == project)

  counts_agree(
    numbers,
    before,
    after,
    ranking => ranking.get(place) == project,
    ranking => ranking.get(place) == new_number(numbers, project),
  )
}

pub proof fn orders_are_kept(
  numbers: [Project],
  size: FinalistCount,
  before: [List<Int>],
  after: [List<Int>],
  higher: Int,
  lower: Int,
) {
  require is_renumbering(numbers, size)
  require is_permutation(before.map(ranking => renumbered(numbers, ranking)), after)
  claim after.count(
    ranking => is_above(ranking, new_number(numbers, higher), new_number(numbers, lower))
  ) == before.count(ranking => is_above(ranking, higher, lower))

  prove every ranking in before {
    is_above(renumbered(numbers, ranking), new_number(numbers, higher), new_number(numbers, lower))
      == is_above(ranking, higher, lower)
  } by {
    order_is_kept(numbers, size, ranking, higher, lower)
  }

  counts_agree(
    numbers,
    before,
    after,
    ranking => is_above(ranking, higher, lower),
    ranking => is_above(ranking, new_number(numbers, higher), new_number(numbers, lower)),
  )
}
