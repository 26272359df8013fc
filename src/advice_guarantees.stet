// What the organizers rely on when they use `--next` or `--top`, from the verdicts to the advice.
import ./advice { challenge, comparisons, settled_by, shortlist, smaller_stake }
import ./guarantees { settled_means_unanimous }
import ./judging { Judging, Verdict }
import ./meaning { all_rankings, best_rankings, contradictions, has_stake, is_above, is_ranking }
import ./prizes { Pair, decide, is_pair }
import ./rankings { Counts, count_stakes, is_placing, placings_by_place, summarize }
import ./subsets { FinalistCount, Project, everyone, max_finalists }

spec fn any_stake(judging: Judging, prize_count: Int, project: Int, rival: Int) -> Bool {
  any ranking in best_rankings(judging.verdicts, judging.size) {
    has_stake(ranking, prize_count, project, rival)
  }
}

pub proof fn listed_means_both_have_a_stake(
  judging: Judging,
  prize_count: FinalistCount,
  pair: Pair,
) {
  spec listed = comparisons(count_stakes(judging, prize_count), judging.size)
  claim listed.any(comparison => comparison.pair == pair)
    == (is_pair(pair, judging.size)
      and any_stake(judging, prize_count, pair.first, pair.second)
      and any_stake(judging, prize_count, pair.second, pair.first))
}

// Returns the highest place that two rankings give to different projects.
spec fn first_difference(one: [Int], other: [Int], place: Int) -> Int {
  require 0 <= place < one.size == other.size, one[place] != other[place]
  decreases place
  claim 0 <= result <= place and one[result] != other[result]
  claim every earlier in 0..result { one[earlier] == other[earlier] }

  if range_list(0, place).first_where(earlier => one[earlier] != other[earlier]) is some(earlier) {
    first_difference(one, other, earlier)
  } else {
    place
  }
}

proof fn stake_at_first_difference(
  size: FinalistCount,
  one: [Int],
  other: [Int],
  place: Int,
  prize_count: Int,
) {
  require is_ranking(one, everyone(size)), is_ranking(other, everyone(size))
  require 0 <= place < prize_count, place < one.size == other.size, one[place] != other[place]
  require every earlier in 0..place { one[earlier] == other[earlier] }
  claim has_stake(one, prize_count, one[place], other[place])

  if one.find(other[place]) is some(later) { meaning.above_by_place(one, place, later) }
}

proof fn an_open_prize_lists_a_pair(judging: Judging, prize_count: FinalistCount, place: Int) {
  require 0 <= place < prize_count <= judging.size, decide(summarize(judging), place) == :open
  claim not comparisons(count_stakes(judging, prize_count), judging.size).is_empty()

  spec best = best_rankings(judging.verdicts, judging.size)
  meaning.all_are_rankings(everyone(judging.size), max_finalists)
  spec one = best[0]
  meaning.ranking_size(everyone(judging.size), one)
  settled_means_unanimous(judging, place, one[place])
  if best.first_where(ranking => ranking.get(place) != one[place]) is some(other) {
    meaning.ranking_size(everyone(judging.size), other)
    spec at = first_difference(one, other, place)
    stake_at_first_difference(judging.size, one, other, at, prize_count)
    stake_at_first_difference(judging.size, other, one, at, prize_count)
    listed_means_both_have_a_stake(judging, prize_count, Pair {
      first: min(one[at], other[at]),
      second: max(one[at], other[at]),
    })
  }
}

// Returns a prize that two rankings differ on, given that each project has a stake in one of them.
spec fn disputed_prize(
  size: FinalistCount,
  one: [Int],
  other: [Int],
  prize_count: Int,
  a: Project,
  b: Project,
) -> Int {
  require is_ranking(one, everyone(size)), is_ranking(other, everyone(size))
  require has_stake(one, prize_count, a, b), has_stake(other, prize_count, b, a)
  claim 0 <= result < prize_count and one.get(result) != other.get(result)

  a_place = one.find(a) else 0
  b_place = other.find(b) else 0
  if other.get(a_place) != a { return a_place }
  proof meaning.above_by_place(other, b_place, a_place)
  if one.get(b_place) == b { proof meaning.above_by_place(one, a_place, b_place) }
  b_place
}

proof fn a_listed_pair_has_an_open_prize(
  judging: Judging,
  prize_count: FinalistCount,
  a: Project,
  b: Project,
) {
  require prize_count <= judging.size
  require any_stake(judging, prize_count, a, b), any_stake(judging, prize_count, b, a)
  claim any place in 0..prize_count { decide(summarize(judging), place) == :open }

  spec best = best_rankings(judging.verdicts, judging.size)
  meaning.all_are_rankings(everyone(judging.size), max_finalists)
  if best.first_where(ranking => has_stake(ranking, prize_count, a, b)) is some(one)
      and best.first_where(ranking => has_stake(ranking, prize_count, b, a)) is some(other) {
    spec place = disputed_prize(judging.size, one, other, prize_count, a, b)
    if decide(summarize(judging), place) is :settled(holder) {
      settled_means_unanimous(judging, place, holder)
    }
  }
}

// The harms to rule out: a prize is open and the judges are given nothing to compare, or they're
// sent out when every prize is settled.
pub proof fn listed_exactly_when_open(judging: Judging, prize_count: FinalistCount) {
  require prize_count <= judging.size

  spec listed = comparisons(count_stakes(judging, prize_count), judging.size)
  claim listed.is_empty()
    == every place in 0..prize_count { decide(summarize(judging), place) != :open }

  prove every place in 0..prize_count {
    if decide(summarize(judging), place) == :open { not listed.is_empty() }
  } by {
    an_open_prize_lists_a_pair(judging, prize_count, place)
  }

  if listed.first() is some(comparison) {
    listed_means_both_have_a_stake(judging, prize_count, comparison.pair)
    a_listed_pair_has_an_open_prize(
      judging, prize_count, comparison.pair.first, comparison.pair.second,
    )
  }
}

// The harm to rule out: the judges never hear of a pair that matters as much as one that they're
// sent to. The inequalities are strict, so a name never chooses between two that tie.
pub proof fn those_left_out_rank_lower(stakes: Counts, size: FinalistCount, top: Int) {
  spec listed = comparisons(stakes, size)
  spec shown = shortlist(listed, top).shown
  claim every kept in shown {
    every other in listed {
      shown.has(other)
        or (other.rank > kept.rank
          and smaller_stake(stakes, other.pair) < smaller_stake(stakes, kept.pair))
    }
  }
}

// The list has as many as were asked for, if there are that many, and only a tie makes it longer.
pub proof fn shows_as_many_as_asked(stakes: Counts, size: FinalistCount, top: Int) {
  require top >= 1

  spec listed = comparisons(stakes, size)
  spec shown = shortlist(listed, top).shown
  claim shown.size >= min(top, listed.size)
  claim every kept in shown { shown.count(other => other.rank < kept.rank) < top }

  // Whatever ranks above the best of those left out is shown, and there are `top` or more of them.
  spec left_out = listed.filter(comparison => comparison.rank > top)
  if left_out.max_by(comparison => smaller_stake(stakes, comparison.pair)) is some(best) {
    spec stake = smaller_stake(stakes, best.pair)
    prove every other in listed {
      if smaller_stake(stakes, other.pair) > stake { other.rank <= top }
    }

    prove shown.size >= top
  }

  prove every kept in shown { shown.count(other => other.rank < kept.rank) < top } by {
    spec kept_stake = smaller_stake(stakes, kept.pair)
    prove every other in listed {
      if other.rank < kept.rank { smaller_stake(stakes, other.pair) > kept_stake }
    }
  }
}

// `later` has the verdicts of `judging` and the `added` ones, in any order.
spec fn adds(judging: Judging, added: [Verdict], later: Judging) -> Bool {
  later.size == judging.size and is_permutation(later.verdicts, judging.verdicts + added)
}

proof fn costs_add_up(judging: Judging, added: [Verdict], later: Judging, ranking: [Int]) {
  require adds(judging, added, later)
  claim contradictions(later.verdicts, ranking)
    == contradictions(judging.verdicts, ranking) + contradictions(added, ranking)
}

// If a best ranking agrees with a new verdict, those that do are the new best rankings.
proof fn a_win_keeps_those_that_agree(judging: Judging, win: Verdict, later: Judging) {
  spec best = best_rankings(judging.verdicts, judging.size)

  require adds(judging, [win], later),
    win.winner < judging.size,
    win.loser < judging.size,
    win.winner != win.loser
  require any ranking in best { is_above(ranking, win.winner, win.loser) }

  claim every ranking in all_rankings(everyone(judging.size)) {
    (contradictions(later.verdicts, ranking) == summarize(later).contradicted)
      == (contradictions(judging.verdicts, ranking) == summarize(judging).contradicted
        and is_above(ranking, win.winner, win.loser))
  }

  spec everything = all_rankings(everyone(judging.size))
  meaning.all_are_rankings(everyone(judging.size), max_finalists)
  meaning.best_have_fewest(judging.verdicts, judging.size, summarize(judging).contradicted)
  prove every ranking in everything {
    contradictions(later.verdicts, ranking)
      == contradictions(judging.verdicts, ranking)
        + Int(not is_above(ranking, win.winner, win.loser))
  } by {
    costs_add_up(judging, [win], later, ranking)
    meaning.has_one_order(ranking, win.winner, win.loser)
  }

  prove summarize(later).contradicted == summarize(judging).contradicted
}

proof fn placing_finds_the_holders(
  judging: Judging,
  prize_count: FinalistCount,
  place: Int,
  project: Project,
  win: Verdict,
) {
  require 0 <= place < prize_count <= judging.size, project < judging.size

  spec fewest = summarize(judging).contradicted
  spec placing = placings_by_place(judging, prize_count)[place][project]
  claim (placing.contradicted == fewest and placing.orders.allows(win.winner, win.loser))
    == any ranking in all_rankings(everyone(judging.size)) {
      ranking.get(place) == project
        and contradictions(judging.verdicts, ranking) == fewest
        and is_above(ranking, win.winner, win.loser)
    }

  prove is_placing(judging.verdicts, judging.size, project, place, placing)
  prove placing.contradicted >= fewest
}

spec fn can_hold(judging: Judging, place: Int, project: Int) -> Bool {
  any ranking in best_rankings(judging.verdicts, judging.size) { ranking.get(place) == project }
}

proof fn settled_means_only_holder(judging: Judging, place: Int, project: Project) {
  require 0 <= place < judging.size
  claim (decide(summarize(judging), place) == :settled(project))
    == (project < judging.size
      and every other in 0..judging.size { can_hold(judging, place, other) == (other == project) })

  spec best = best_rankings(judging.verdicts, judging.size)
  settled_means_unanimous(judging, place, project)
  meaning.best_have_fewest(judging.verdicts, judging.size, summarize(judging).contradicted)
  meaning.all_are_rankings(everyone(judging.size), max_finalists)
  prove every ranking in best {
    ranking.size == judging.size
      and 0 <= ranking[place] < judging.size
      and can_hold(judging, place, ranking[place])
  } by {
    meaning.ranking_size(everyone(judging.size), ranking)
  }

  prove can_hold(judging, place, best[0][place])
}

// What either win in a comparison is said to settle is what's newly settled once it's added.
pub proof fn a_win_settles_what_it_says(
  judging: Judging,
  prize_count: FinalistCount,
  win: Verdict,
  later: Judging,
  place: Int,
  project: Project,
) {
  spec summary = summarize(judging)
  spec pair = Pair { first: min(win.winner, win.loser), second: max(win.winner, win.loser) }

  require 0 <= place < prize_count <= judging.size, adds(judging, [win], later)
  require comparisons(count_stakes(judging, prize_count), judging.size)
    .any(comparison => comparison.pair == pair)

  spec placings = placings_by_place(judging, prize_count)[place]
  claim (settled_by(summary, placings, place, win) == project)
    == (decide(summary, place) == :open and decide(summarize(later), place) == :settled(project))

  listed_means_both_have_a_stake(judging, prize_count, pair)
  prove any_stake(judging, prize_count, win.winner, win.loser)
  a_win_keeps_those_that_agree(judging, win, later)
  meaning.best_have_fewest(later.verdicts, later.size, summarize(later).contradicted)
  prove every other in 0..judging.size {
    can_hold(later, place, other)
      == (placings[other].contradicted == summary.contradicted
        and placings[other].orders.allows(win.winner, win.loser))
  } by {
    placing_finds_the_holders(judging, prize_count, place, other, win)
  }

  settled_means_only_holder(later, place, project)
}

// The margin and the challengers are those of the best rankings that give the prize to another.
pub proof fn challenge_is_the_closest(
  judging: Judging,
  prize_count: FinalistCount,
  place: Int,
  holder: Project,
) {
  require 0 <= place < prize_count <= judging.size, holder < judging.size

  spec summary = summarize(judging)
  spec found = challenge(summary, placings_by_place(judging, prize_count)[place], holder)
  spec upsets = all_rankings(everyone(judging.size)).filter(ranking => ranking.get(place) != holder)
  claim (found is none) == (judging.size == 1)
  claim if found is some(closest) {
    spec fewest = summary.contradicted + closest.margin
    (every ranking in upsets { contradictions(judging.verdicts, ranking) >= fewest })
      and not closest.challengers.is_empty()
      and every project: Project {
        closest.challengers.has(project) == any ranking in upsets {
          ranking.get(place) == project and contradictions(judging.verdicts, ranking) == fewest
        }
      }
  }

  spec placings = placings_by_place(judging, prize_count)[place]
  meaning.all_are_rankings(everyone(judging.size), max_finalists)
  prove every ranking in upsets {
    ranking.size == judging.size
      and 0 <= ranking[place] < judging.size
      and contradictions(judging.verdicts, ranking) >= placings[ranking[place]].contradicted
  } by {
    meaning.ranking_size(everyone(judging.size), ranking)
    prove is_placing(
      judging.verdicts,
      judging.size,
      ranking[place],
      place,
      placings[ranking[place]],
    )
  }

  prove every project in 0..judging.size {
    if project != holder {
      any ranking in upsets {
        ranking.get(place) == project
          and contradictions(judging.verdicts, ranking) == placings[project].contradicted
      }
    }
  } by {
    prove is_placing(judging.verdicts, judging.size, project, place, placings[project])
  }
}

// The harm to rule out: a prize is announced as safe, and then a few late verdicts overturn it.
pub proof fn a_prize_outlasts_fewer_verdicts_than_its_margin(
  judging: Judging,
  prize_count: FinalistCount,
  place: Int,
  holder: Project,
  added: [Verdict],
  later: Judging,
) {
  spec summary = summarize(judging)

  require 0 <= place < prize_count <= judging.size, adds(judging, added, later)
  require decide(summary, place) == :settled(holder)

  spec found = challenge(summary, placings_by_place(judging, prize_count)[place], holder)
  claim if found is some(closest) and added.size < closest.margin {
    decide(summarize(later), place) == :settled(holder)
  }

  spec best = best_rankings(judging.verdicts, judging.size)
  challenge_is_the_closest(judging, prize_count, place, holder)
  meaning.best_have_fewest(judging.verdicts, judging.size, summary.contradicted)
  meaning.best_have_fewest(later.verdicts, later.size, summarize(later).contradicted)
  costs_add_up(judging, added, later, best[0])
  prove summarize(later).contradicted <= summary.contradicted + added.size
  if found is some(closest) and added.size < closest.margin {
    prove every ranking in best_rankings(later.verdicts, later.size) {
      ranking.get(place) == holder
    } by {
      costs_add_up(judging, added, later, ranking)
    }

    settled_means_unanimous(later, place, holder)
  }
}
