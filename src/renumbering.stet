// Entry order and project names never break a tie. Names only decide which number each project
// gets, so these claims compare the results for any two numberings, and any two orders of entry.
import ./guarantees
import ./judging { Judging }
import ./meaning { best_rankings, is_above, is_renumbering, renumbered, renumbered_verdicts }
import ./prizes { Pair, decide, is_pair, minority, most_even_pairs }
import ./rankings { summarize }
import ./subsets { FinalistCount, Project, everyone }

// `after` has the verdicts of `before`, in any order, with `numbers[p]` in place of each project p.
spec fn is_same_judging(before: Judging, after: Judging, numbers: [Project]) -> Bool {
  after.size == before.size
    and is_renumbering(numbers, before.size)
    and is_permutation(after.verdicts, renumbered_verdicts(numbers, before.verdicts))
}

pub proof fn the_same_rankings_are_best(before: Judging, after: Judging, numbers: [Project]) {
  require is_same_judging(before, after, numbers)

  spec was = summarize(before)
  spec now = summarize(after)
  claim now.contradicted == was.contradicted and now.rankings == was.rankings
  claim is_permutation(
    best_rankings(before.verdicts, before.size).map(ranking => renumbered(numbers, ranking)),
    best_rankings(after.verdicts, after.size),
  )

  meaning.costs_are_kept(numbers, before.size, before.verdicts, after.verdicts, was.contradicted)
  meaning.costs_are_kept(numbers, before.size, before.verdicts, after.verdicts, now.contradicted)
  prove now.contradicted == was.contradicted
  meaning.best_have_fewest(before.verdicts, before.size, was.contradicted)
  meaning.best_have_fewest(after.verdicts, after.size, now.contradicted)
}

proof fn counts_are_of_the_best(judging: Judging, project: Project, other: Int) {
  require project < judging.size, 0 <= other < judging.size

  spec summary = summarize(judging)
  spec best = best_rankings(judging.verdicts, judging.size)
  claim summary.places[project][other] == best.count(ranking => ranking.get(other) == project)
  claim summary.above[project][other] == best.count(ranking => is_above(ranking, project, other))

  meaning.best_have_fewest(judging.verdicts, judging.size, summary.contradicted)
}

pub proof fn counts_follow_their_projects(before: Judging, after: Judging, numbers: [Project]) {
  require is_same_judging(before, after, numbers)

  spec was = summarize(before)
  spec now = summarize(after)
  spec old_best = best_rankings(before.verdicts, before.size)
  spec new_best = best_rankings(after.verdicts, after.size)

  claim now.contradicted == was.contradicted and now.rankings == was.rankings
  claim every project in 0..before.size {
    every place in 0..before.size {
      now.places[numbers[project]][place] == was.places[project][place]
    }
  } by {
    counts_are_of_the_best(before, project, place)
    counts_are_of_the_best(after, numbers[project], place)
    meaning.places_are_kept(numbers, before.size, old_best, new_best, project, place)
  }

  claim every higher in 0..before.size {
    every lower in 0..before.size {
      now.above[numbers[higher]][numbers[lower]] == was.above[higher][lower]
    }
  } by {
    counts_are_of_the_best(before, higher, lower)
    counts_are_of_the_best(after, numbers[higher], numbers[lower])
    meaning.orders_are_kept(numbers, before.size, old_best, new_best, higher, lower)
  }

  the_same_rankings_are_best(before, after, numbers)
}

// A prize is settled for a project under one numbering just when it is under the other.
pub proof fn prizes_follow_their_projects(
  before: Judging,
  after: Judging,
  numbers: [Project],
  place: Int,
  project: Project,
) {
  require is_same_judging(before, after, numbers), 0 <= place < before.size, project < before.size
  claim (decide(summarize(after), place) == :settled(numbers[project]))
    == (decide(summarize(before), place) == :settled(project))
  claim (decide(summarize(after), place) == :open) == (decide(summarize(before), place) == :open)

  counts_follow_their_projects(before, after, numbers)
  guarantees.settled_means_all_counted(before, place, project)
  guarantees.settled_means_all_counted(after, place, numbers[project])
  pigeonhole_in_range(numbers, number => number, 0, before.size)
  if decide(summarize(after), place) is :settled(holder) { prove numbers.has(holder) }
}

spec fn pair_of(a: Project, b: Project) -> Pair { Pair { first: min(a, b), second: max(a, b) } }

// The same projects are named as the most evenly divided pairs.
pub proof fn pairs_follow_their_projects(
  before: Judging,
  after: Judging,
  numbers: [Project],
  pair: Pair,
) {
  require is_same_judging(before, after, numbers), is_pair(pair, before.size)
  claim most_even_pairs(summarize(after)).has(pair_of(numbers[pair.first], numbers[pair.second]))
    == most_even_pairs(summarize(before)).has(pair)

  spec was = summarize(before)
  spec now = summarize(after)
  counts_follow_their_projects(before, after, numbers)
  pigeonhole_in_range(numbers, number => number, 0, before.size)
  spec level = minority(was, pair)
  if most_even_pairs(was).has(pair) {
    prove every other: Pair {
      if is_pair(other, after.size) { minority(now, other) <= level }
    } by {
      if numbers.find(other.first) is some(a) and numbers.find(other.second) is some(b) {
        prove is_pair(pair_of(a, b), before.size)
        prove minority(now, other) == minority(was, pair_of(a, b))
      }
    }
  }

  if most_even_pairs(now).has(pair_of(numbers[pair.first], numbers[pair.second])) {
    prove every other: Pair {
      if is_pair(other, before.size) { minority(was, other) <= level }
    } by {
      prove is_pair(pair_of(numbers[other.first], numbers[other.second]), after.size)
    }
  }
}

spec fn swapping(a: Project, b: Project, size: FinalistCount) -> List<Project> {
  claim result.size == size and every project, number in result {
    number == if project == a { b } else if project == b { a } else { project }
  }

  if size == 0 { return [] }
  last: Project = size - 1
  swapping(a, b, last) + [if last == a { b } else if last == b { a } else { last }]
}

// The harm to rule out: a name wins a prize. Two projects that nobody judged differ in nothing
// else.
pub proof fn a_name_alone_wins_nothing(
  judging: Judging,
  place: Int,
  project: Project,
  twin: Project,
) {
  require 0 <= place < judging.size, project < judging.size, twin < judging.size, project != twin
  require every verdict in judging.verdicts {
    verdict.winner != project
      and verdict.loser != project
      and verdict.winner != twin
      and verdict.loser != twin
  }

  claim decide(summarize(judging), place) != :settled(project)

  spec numbers = swapping(project, twin, judging.size)
  prove renumbered_verdicts(numbers, judging.verdicts) == judging.verdicts
  prizes_follow_their_projects(judging, judging, numbers, place, project)
}
