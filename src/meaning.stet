// What the spec's words mean, for the claims to use. Nothing here runs, so it can speak of the list
// of all rankings, however long that is. A ranking lists projects from the top down.
part proofs/meaning, proofs/renumbering

import ./judging { Verdict }
import ./subsets { FinalistCount, Project, Subset, everyone, has, max_finalists, size_of, without }

pub spec fn is_member(subset: Subset, project: Int) -> Bool {
  0 <= project < max_finalists and has(subset, project)
}

// A ranking has each member of the subset once, and nothing else.
pub spec fn is_ranking(ranking: [Int], subset: Subset) -> Bool {
  ranking.all_distinct(project => project)
    and (every project in ranking { is_member(subset, project) })
    and (every project in 0..max_finalists {
      if has(subset, project) { ranking.has(project) }
    })
}

pub spec fn is_above(ranking: [Int], higher: Int, lower: Int) -> Bool {
  if ranking.size == 0 { return false }
  (ranking[0] == higher and ranking[1..].has(lower)) or is_above(ranking[1..], higher, lower)
}

pub spec fn is_in_top(ranking: [Int], project: Int, places: Int) -> Bool {
  any place in 0..min(places, ranking.size) { ranking[place] == project }
}

// A project's stake against a rival is the number of best rankings of which this is true.
pub spec fn has_stake(ranking: [Int], prize_count: Int, project: Int, rival: Int) -> Bool {
  is_in_top(ranking, project, prize_count) and is_above(ranking, project, rival)
}

// A ranking contradicts a verdict by putting its loser above its winner.
pub spec fn contradictions(verdicts: [Verdict], ranking: [Int]) -> Int {
  verdicts.count(verdict => is_above(ranking, verdict.loser, verdict.winner))
}

pub spec fn all_rankings(subset: Subset) -> List<List<Int>> { led_by_first(subset, max_finalists) }

// This is all that a reader needs to know about how that list is built.
pub proof fn lists_each_ranking_once(subset: Subset, ranking: [Int]) {
  claim all_rankings(subset).count(listed => listed == ranking) == Int(is_ranking(ranking, subset))

  listed_once(subset, max_finalists, ranking)
}

// Lists the rankings whose leader is numbered below `limit`.
pub spec fn led_by_first(subset: Subset, limit: Int) -> List<List<Int>> {
  decreases (subset, limit)

  if subset == 0 { return [[]] }
  if limit <= 0 { return [] }
  leader = limit - 1
  if not is_member(subset, leader) { return led_by_first(subset, leader) }
  led_by_first(subset, leader)
    + with_leader(leader, led_by_first(without(subset, leader), max_finalists))
}

pub spec fn with_leader(leader: Int, rankings: [List<Int>]) -> List<List<Int>> {
  rankings.map(ranking => [leader] + ranking)
}

pub spec fn rankings_with(size: FinalistCount, project: Int, place: Int) -> List<List<Int>> {
  all_rankings(everyone(size)).filter(ranking => ranking.get(place) == project)
}

// The rankings of the first `size` projects that no other ranking improves on.
pub spec fn best_rankings(verdicts: [Verdict], size: FinalistCount) -> List<List<Int>> {
  all_rankings(everyone(size)).filter(ranking => is_unbeaten(verdicts, size, ranking))
}

pub spec fn is_unbeaten(verdicts: [Verdict], size: FinalistCount, ranking: [Int]) -> Bool {
  every other in all_rankings(everyone(size)) {
    contradictions(verdicts, ranking) <= contradictions(verdicts, other)
  }
}

// `numbers` gives each of the first `size` projects a different number, which is also below `size`.
pub spec fn is_renumbering(numbers: [Project], size: Int) -> Bool {
  numbers.size == size
    and numbers.all_distinct(number => number)
    and every number in numbers { number < size }
}

pub spec fn new_number(numbers: [Project], project: Int) -> Int {
  if 0 <= project < numbers.size { numbers[project] } else { project }
}

pub spec fn renumbered(numbers: [Project], ranking: [Int]) -> List<Int> {
  ranking.map(project => new_number(numbers, project))
}

pub spec fn renumbered_verdicts(numbers: [Project], verdicts: [Verdict]) -> List<Verdict> {
  verdicts.map(verdict => {
    Verdict {
      winner: new_number(numbers, verdict.winner),
      loser: new_number(numbers, verdict.loser),
    }
  })
}
