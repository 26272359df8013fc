// What the organizers rely on, from the verdicts to the decisions. These claims speak only of the
// best rankings themselves, and not of the counts that the code works with.
import ./judging { Judging, Verdict }
import ./meaning { best_rankings, contradictions, is_above, is_ranking }
import ./prizes { Pair, decide, is_pair, most_even_pairs }
import ./rankings { summarize }
import ./subsets { FinalistCount, Project, everyone, max_finalists }

pub proof fn settled_means_unanimous(judging: Judging, place: Int, project: Project) {
  require 0 <= place < judging.size

  spec best = best_rankings(judging.verdicts, judging.size)
  claim (decide(summarize(judging), place) == :settled(project))
    == every ranking in best { ranking.get(place) == project }

  meaning.best_have_fewest(judging.verdicts, judging.size, summarize(judging).contradicted)
  meaning.all_are_rankings(everyone(judging.size), max_finalists)
  spec summary = summarize(judging)
  prove is_ranking(best[0], everyone(judging.size))
  prove every holder in 0..judging.size {
    (summary.places[holder][place] == best.size)
      == every ranking in best { ranking.get(place) == holder }
  }

  if every ranking in best { ranking.get(place) == project } {
    prove summary.places[project][place] == summary.rankings
  }
}

// The table of places agrees with the prizes.
pub proof fn settled_means_all_counted(judging: Judging, place: Int, project: Project) {
  require 0 <= place < judging.size, project < judging.size

  spec summary = summarize(judging)
  claim (decide(summary, place) == :settled(project))
    == (summary.places[project][place] == summary.rankings)

  // Both sides say that every best ranking puts the project in that place.
  settled_means_unanimous(judging, place, project)
  meaning.best_have_fewest(judging.verdicts, judging.size, summary.contradicted)
}

// The harm to rule out: a project takes a prize that another has as good a case for. Any ranking at
// all that gives a settled prize to someone else contradicts more verdicts than it has to.
pub proof fn no_rival_has_as_good_a_case(judging: Judging, place: Int, ranking: [Int]) {
  require 0 <= place < judging.size, is_ranking(ranking, everyone(judging.size))
  claim if decide(summarize(judging), place) is :settled(project)
      and ranking.get(place) != project {
    contradictions(judging.verdicts, ranking) > summarize(judging).contradicted
  }

  meaning.lists_each_ranking_once(everyone(judging.size), ranking)
  if decide(summarize(judging), place) is :settled(project) {
    settled_means_unanimous(judging, place, project)
  }
}

// How many more of the rankings order a pair one way than the other.
spec fn gap(rankings: [List<Int>], pair: Pair) -> Int {
  above = rankings.count(ranking => is_above(ranking, pair.first, pair.second))
  below = rankings.count(ranking => is_above(ranking, pair.second, pair.first))
  max(above - below, below - above)
}

// A pair is named if the best rankings disagree on it, and no other pair has a smaller gap.
pub proof fn named_pairs_are_the_most_even(judging: Judging, pair: Pair) {
  spec best = best_rankings(judging.verdicts, judging.size)
  claim most_even_pairs(summarize(judging)).has(pair)
    == (is_pair(pair, judging.size) and gap(best, pair) < best.size and every other: Pair {
      if is_pair(other, judging.size) { gap(best, pair) <= gap(best, other) }
    })

  meaning.best_have_fewest(judging.verdicts, judging.size, summarize(judging).contradicted)
  meaning.all_are_rankings(everyone(judging.size), max_finalists)
  prove every other: Pair {
    if is_pair(other, judging.size) {
      gap(best, other) == best.size - 2 * prizes.minority(summarize(judging), other)
    }
  } by {
    meaning.orders_add_up(best, everyone(judging.size), other.first, other.second)
  }
}

// When no pair is named, the report says that there's only one best ranking.
pub proof fn no_pair_means_one_ranking(judging: Judging) {
  spec best = best_rankings(judging.verdicts, judging.size)
  claim most_even_pairs(summarize(judging)).is_empty() == (best.size == 1)

  spec summary = summarize(judging)
  meaning.best_have_fewest(judging.verdicts, judging.size, summary.contradicted)
  meaning.all_are_rankings(everyone(judging.size), max_finalists)
  if best.size == 1 {
    prove every pair: Pair {
      if is_pair(pair, judging.size) { prizes.minority(summary, pair) <= 0 }
    } by {
      meaning.orders_add_up(best, everyone(judging.size), pair.first, pair.second)
    }
  } else {
    meaning.best_rankings_differ(judging.verdicts, judging.size)
    (a, b) = meaning.disputed_pair(everyone(judging.size), best[0], best[1])
    prove summary.above[a][b] > 0 and summary.above[b][a] > 0
    pair = Pair { first: min(a, b), second: max(a, b) }
    prove is_pair(pair, judging.size) and prizes.minority(summary, pair) > 0
  }
}

// The harm to rule out: a prize is left open, and the judges are given nothing to compare.
pub proof fn an_open_prize_names_a_pair(judging: Judging, place: Int) {
  require 0 <= place < judging.size
  claim if decide(summarize(judging), place) == :open {
    not most_even_pairs(summarize(judging)).is_empty()
  }

  spec best = best_rankings(judging.verdicts, judging.size)
  no_pair_means_one_ranking(judging)
  if best.size == 1 {
    meaning.ranking_size(everyone(judging.size), best[0])
    settled_means_unanimous(judging, place, best[0][place])
  }
}

pub proof fn entry_order_is_ignored(verdicts: [Verdict], shuffled: [Verdict], size: FinalistCount) {
  require is_permutation(verdicts, shuffled)
  claim best_rankings(verdicts, size) == best_rankings(shuffled, size)

  // A count of verdicts doesn't depend on their order.
  prove every ranking in meaning.all_rankings(everyone(size)) {
    contradictions(verdicts, ranking) == contradictions(shuffled, ranking)
  }

  filter_same(
    meaning.all_rankings(everyone(size)),
    ranking => meaning.is_unbeaten(verdicts, size, ranking),
    ranking => meaning.is_unbeaten(shuffled, size, ranking),
  )
}
