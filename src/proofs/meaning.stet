// Shows that `all_rankings` lists each ranking once, and nothing else, and gives some general facts
// about rankings.
part of meaning

pub proof fn ranking_splits(subset: Subset, leader: Project, rest: [Int]) {
  claim is_ranking([leader] + rest, subset)
    == (has(subset, leader) and is_ranking(rest, without(subset, leader)))
}

proof fn count_with_leader(leader: Int, rankings: [List<Int>], ranking: [Int]) {
  claim with_leader(leader, rankings).count(listed => listed == ranking)
    == if ranking.size > 0 and ranking[0] == leader {
      rankings.count(listed => listed == ranking[1..])
    } else {
      0
    }
}

proof fn listed_once(subset: Subset, limit: Int, ranking: [Int]) {
  require 0 <= limit <= max_finalists
  decreases (subset, limit)
  claim led_by_first(subset, limit).count(listed => listed == ranking)
    == Int(is_ranking(ranking, subset) and (ranking.size == 0 or ranking[0] < limit))

  if subset == 0 or limit == 0 { return }
  leader = limit - 1
  listed_once(subset, leader, ranking)
  if has(subset, leader) {
    rest = without(subset, leader)
    count_with_leader(leader, all_rankings(rest), ranking)
    if ranking.size > 0 and ranking[0] == leader {
      listed_once(rest, max_finalists, ranking[1..])
      ranking_splits(subset, leader, ranking[1..])
    }
  }
}

pub proof fn all_are_rankings(subset: Subset, limit: Int) {
  require 0 <= limit <= max_finalists
  claim every ranking in led_by_first(subset, limit) { is_ranking(ranking, subset) } by {
    listed_once(subset, limit, ranking)
  }
}

pub proof fn ranking_size(subset: Subset, ranking: [Int]) {
  require is_ranking(ranking, subset)
  decreases ranking.size
  claim ranking.size == size_of(subset)

  if ranking.size > 0 {
    ranking_splits(subset, ranking[0], ranking[1..])
    ranking_size(without(subset, ranking[0]), ranking[1..])
  }
}

proof fn count_within(rankings: [List<Int>], project: Int, counts: [Int]) {
  require every ranking in rankings { ranking.all_distinct(each => each) }
  require every place, count in counts {
    count == rankings.count(ranking => ranking.get(place) == project)
  }

  decreases counts.size
  claim counts.sum() == rankings.count(ranking => is_in_top(ranking, project, counts.size))

  if counts.size > 0 { count_within(rankings, project, counts[..counts.size - 1]) }
}

// Every ranking gives a project exactly one place.
pub proof fn places_add_up(
  rankings: [List<Int>],
  size: FinalistCount,
  project: Project,
  counts: [Int],
) {
  require project < size, counts.size == size
  require every ranking in rankings { is_ranking(ranking, everyone(size)) }
  require every place, count in counts {
    count == rankings.count(ranking => ranking.get(place) == project)
  }

  claim counts.sum() == rankings.size

  count_within(rankings, project, counts)
  prove every ranking in rankings { is_in_top(ranking, project, size) } by {
    ranking_size(everyone(size), ranking)
  }
}

// The best rankings are those that contradict the fewest verdicts.
pub proof fn best_have_fewest(verdicts: [Verdict], size: FinalistCount, fewest: Int) {
  spec everything = all_rankings(everyone(size))
  spec winners = everything.filter(ranking => contradictions(verdicts, ranking) == fewest)

  require every ranking in everything { contradictions(verdicts, ranking) >= fewest }
  require winners.size > 0

  claim best_rankings(verdicts, size) == winners
}

pub proof fn has_one_order(ranking: [Int], a: Int, b: Int) {
  require ranking.all_distinct(each => each), a != b
  decreases ranking.size
  claim Int(is_above(ranking, a, b)) + Int(is_above(ranking, b, a))
    == Int(ranking.has(a) and ranking.has(b))

  if ranking.size > 0 { has_one_order(ranking[1..], a, b) }
}

// Every ranking puts a pair in exactly one of its two orders.
pub proof fn orders_add_up(rankings: [List<Int>], subset: Subset, a: Project, b: Project) {
  require has(subset, a), has(subset, b), a != b
  require every ranking in rankings { is_ranking(ranking, subset) }
  claim rankings.count(ranking => is_above(ranking, a, b))
      + rankings.count(ranking => is_above(ranking, b, a))
    == rankings.size

  prove every ranking in rankings { is_above(ranking, a, b) != is_above(ranking, b, a) } by {
    has_one_order(ranking, a, b)
  }
}

proof fn listed_rankings_differ(subset: Subset) {
  claim all_rankings(subset).all_distinct(ranking => ranking)

  spec everything = all_rankings(subset)
  prove every later in 0..everything.size {
    every earlier in 0..later { everything[earlier] != everything[later] }
  } by {
    lists_each_ranking_once(subset, everything[later])
  }
}

pub proof fn best_rankings_differ(verdicts: [Verdict], size: FinalistCount) {
  claim best_rankings(verdicts, size).all_distinct(ranking => ranking)

  listed_rankings_differ(everyone(size))
}

// The first place where two rankings differ has a pair that they order in opposite ways.
pub spec fn disputed_pair(subset: Subset, one: [Int], other: [Int]) -> (Int, Int) {
  require is_ranking(one, subset), is_ranking(other, subset), one != other
  decreases one.size
  claim is_member(subset, result.0) and is_member(subset, result.1) and result.0 != result.1
  claim is_above(one, result.0, result.1) and is_above(other, result.1, result.0)

  proof ranking_size(subset, one)
  proof ranking_size(subset, other)

  if one[0] != other[0] { return (one[0], other[0]) }
  proof ranking_splits(subset, one[0], one[1..])
  proof ranking_splits(subset, other[0], other[1..])
  disputed_pair(without(subset, one[0]), one[1..], other[1..])
}

pub proof fn above_needs_presence(ranking: [Int], higher: Int, lower: Int) {
  claim if is_above(ranking, higher, lower) { ranking.has(higher) and ranking.has(lower) }
}

pub proof fn above_when_joined(top: [Int], bottom: [Int], higher: Int, lower: Int) {
  decreases top.size
  claim is_above(top + bottom, higher, lower)
    == (is_above(top, higher, lower)
      or is_above(bottom, higher, lower)
      or (top.has(higher) and bottom.has(lower)))

  if top.size > 0 { above_when_joined(top[1..], bottom, higher, lower) }
}

pub proof fn above_by_place(ranking: [Int], high: Int, low: Int) {
  require ranking.all_distinct(each => each), 0 <= high < ranking.size, 0 <= low < ranking.size
  decreases ranking.size
  claim is_above(ranking, ranking[high], ranking[low]) == (high < low)

  if high > 0 and low > 0 { above_by_place(ranking[1..], high - 1, low - 1) }
}

// Returns the projects that a ranking has below its top `count` places.
pub spec fn members_after(subset: Subset, ranking: [Int], count: Int) -> Subset {
  require is_ranking(ranking, subset), 0 <= count <= ranking.size
  decreases count
  claim is_ranking(ranking[count..], result)

  if count == 0 { return subset }
  proof ranking_splits(subset, ranking[0], ranking[1..])
  members_after(without(subset, ranking[0]), ranking[1..], count - 1)
}
