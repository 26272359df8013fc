// Shows that `count_top_places` counts the places and the stakes exactly.
//
// Each count answers a question about the best rankings. Read a ranking from the top: if the answer
// is yes, exactly one step decides that. So a subset's count is what its own leaders decide, plus
// what they pass on to smaller subsets. Passing on every subset's share, from the largest down,
// leaves a sum of what each one decides, times its openings. That's the sum that the code makes.
part of rankings

// Places are numbered from the bottom here, starting at 1, since those numbers stay the same when a
// leader is put on top.
type Topic = has_place(Project, from_bottom: Int) | puts_above(Project, Project)

// The answer is no if the topic's first project is in one of the `skipped` lowest places.
data Question { topic: Topic, skipped: Int }

spec fn does(ranking: [Int], question: Question) -> Bool {
  match question.topic {
    :has_place(project, from_bottom) => {
      max(question.skipped, 0) < from_bottom <= ranking.size
        and ranking[ranking.size - from_bottom] == project
    }
    :puts_above(higher, lower) => has_stake(ranking, ranking.size - question.skipped, higher, lower)
  }
}

// True if putting `leader` at the top of `subset` answers yes, whatever comes below.
spec fn decides(subset: Subset, leader: Project, question: Question) -> Bool {
  size_of(subset) > question.skipped and is_about(subset, leader, question.topic)
}

spec fn is_about(subset: Subset, leader: Project, topic: Topic) -> Bool {
  match topic {
    :has_place(project, from_bottom) => project == leader and from_bottom == size_of(subset)
    :puts_above(higher, lower) => higher == leader and has(without(subset, leader), lower)
  }
}

spec fn recorded(tally: Tally, topic: Topic) -> Int {
  match topic {
    :has_place(project, from_bottom) => {
      place = tally.size - from_bottom
      if 0 <= place < max_finalists { tally.places[project][place] } else { 0 }
    }
    :puts_above(higher, lower) => tally.stakes[higher][lower]
  }
}

spec fn best_at(best: [Best], subset: Int) -> Best {
  if 0 <= subset < best.size { best[subset] } else { Best { contradicted: 0, rankings: 0 } }
}

spec fn leads(verdicts: [Verdict], best: [Best], subset: Subset, leader: Int) -> Bool {
  if not is_member(subset, leader) { return false }
  rest = without(subset, leader)
  losses_to(verdicts, leader, rest) + best_at(best, rest).contradicted
    == best_at(best, subset).contradicted
}

spec fn count_yes(
  verdicts: [Verdict],
  rankings: [List<Int>],
  cost: Int,
  question: Question,
) -> Int {
  rankings.count(ranking => contradictions(verdicts, ranking) == cost and does(ranking, question))
}

// The true count, among the best rankings of one subset.
spec fn answer(verdicts: [Verdict], best: [Best], subset: Subset, question: Question) -> Int {
  count_yes(verdicts, all_rankings(subset), best_at(best, subset).contradicted, question)
}

// The part of that count which is decided by the leaders numbered below `limit`.
spec fn decided(
  verdicts: [Verdict],
  best: [Best],
  subset: Subset,
  limit: Int,
  question: Question,
) -> Int {
  if limit <= 0 { return 0 }
  leader = limit - 1
  earlier = decided(verdicts, best, subset, leader, question)
  if not (leads(verdicts, best, subset, leader) and decides(subset, leader, question)) {
    return earlier
  }

  earlier + best_at(best, without(subset, leader)).rankings
}

// The part that they leave to the rankings of the rest.
spec fn passed(
  verdicts: [Verdict],
  best: [Best],
  subset: Subset,
  limit: Int,
  question: Question,
) -> Int {
  if limit <= 0 { return 0 }
  leader = limit - 1
  earlier = passed(verdicts, best, subset, leader, question)
  if not leads(verdicts, best, subset, leader) { return earlier }
  earlier + answer(verdicts, best, without(subset, leader), question)
}

proof fn decided_once(subset: Subset, leader: Project, ranking: [Int], question: Question) {
  require has(subset, leader), is_ranking(ranking, without(subset, leader))
  claim Int(does([leader] + ranking, question))
    == Int(decides(subset, leader, question)) + Int(does(ranking, question))

  meaning.ranking_size(without(subset, leader), ranking)
  if question.topic is :puts_above(higher, lower) {
    above_needs_presence(ranking, higher, lower)
    prove ranking.has(lower) == has(without(subset, leader), lower)
  }
}

proof fn yes_with_leader(
  verdicts: [Verdict],
  subset: Subset,
  leader: Project,
  rankings: [List<Int>],
  cost: Int,
  question: Question,
) {
  spec rest = without(subset, leader)
  spec rest_cost = cost - losses_to(verdicts, leader, rest)

  require has(subset, leader), every ranking in rankings { is_ranking(ranking, rest) }
  decreases rankings.size

  claim count_yes(verdicts, with_leader(leader, rankings), cost, question)
    == count_yes(verdicts, rankings, rest_cost, question)
      + if decides(subset, leader, question) {
        count_with_cost(verdicts, rankings, rest_cost)
      } else {
        0
      }

  if rankings.last() is some(last) {
    spec earlier = rankings[..rankings.size - 1]
    yes_with_leader(verdicts, subset, leader, earlier, cost, question)
    cost_with_leader(verdicts, leader, rest, last)
    decided_once(subset, leader, last, question)
  }
}

// A leader that can't start a best ranking only starts worse ones.
proof fn leader_is_no_better(verdicts: [Verdict], best: [Best], subset: Subset, leader: Project) {
  spec rest = without(subset, leader)

  require are_best(verdicts, best), subset < best.size, has(subset, leader)

  claim losses_to(verdicts, leader, rest) + best[rest].contradicted >= best[subset].contradicted

  subsets.only_zero_is_empty(subset)
  best_with_leader(verdicts, subset, leader, best[rest])
  bound_holds_earlier(verdicts, subset, leader + 1, best[subset].contradicted)
  prove is_lower_bound(verdicts, with_leader(leader, all_rankings(rest)), best[subset].contradicted)
}

proof fn bound_holds_earlier(verdicts: [Verdict], subset: Subset, limit: Int, cost: Int) {
  require 0 <= limit <= max_finalists, is_lower_bound(verdicts, all_rankings(subset), cost)
  decreases max_finalists - limit
  claim is_lower_bound(verdicts, led_by_first(subset, limit), cost)

  if limit < max_finalists { bound_holds_earlier(verdicts, subset, limit + 1, cost) }
}

proof fn answer_splits(
  verdicts: [Verdict],
  best: [Best],
  subset: Subset,
  limit: Int,
  question: Question,
) {
  require are_best(verdicts, best), subset < best.size, 0 <= limit <= max_finalists
  decreases limit
  claim count_yes(verdicts, led_by_first(subset, limit), best[subset].contradicted, question)
    == decided(verdicts, best, subset, limit, question)
      + passed(verdicts, best, subset, limit, question)

  subsets.only_zero_is_empty(subset)
  if limit == 0 { return }
  leader = limit - 1
  answer_splits(verdicts, best, subset, leader, question)
  if has(subset, leader) {
    rest = without(subset, leader)
    meaning.all_are_rankings(rest, max_finalists)
    leader_is_no_better(verdicts, best, subset, leader)
    yes_with_leader(
      verdicts,
      subset,
      leader,
      all_rankings(rest),
      best[subset].contradicted,
      question,
    )
  }
}

// What one opening of a subset adds to a count. The subsets from `done` up have passed their shares
// on, so only what they decide is left.
spec fn worth(
  verdicts: [Verdict],
  best: [Best],
  subset: Int,
  done: Int,
  question: Question,
) -> Int {
  if not 0 <= subset < 1 << max_finalists { return 0 }
  if subset < done { return answer(verdicts, best, subset, question) }
  decided(verdicts, best, subset, max_finalists, question)
}

spec fn total(
  verdicts: [Verdict],
  best: [Best],
  openings: [Int],
  done: Int,
  question: Question,
) -> Int {
  last = openings.last() else return 0
  subset = openings.size - 1
  total(verdicts, best, openings[..subset], done, question)
    + last * worth(verdicts, best, subset, done, question)
}

// What the subset `done` has yet to pass on, through its leaders from `leader` up.
spec fn owed(
  verdicts: [Verdict],
  best: [Best],
  openings: [Int],
  done: Int,
  leader: Int,
  question: Question,
) -> Int {
  if not 0 <= done < min(openings.size, 1 << max_finalists) { return 0 }
  openings[done] * (
    passed(verdicts, best, done, max_finalists, question)
      - passed(verdicts, best, done, leader, question)
  )
}

// No best ranking has been lost or counted twice.
spec fn is_balanced(
  verdicts: [Verdict],
  best: [Best],
  openings: [Int],
  done: Int,
  leader: Int,
) -> Bool {
  every question: Question {
    total(verdicts, best, openings, done, question)
        + owed(verdicts, best, openings, done, leader, question)
      == worth(verdicts, best, best.size - 1, best.size, question)
  }
}

proof fn total_after_adding(
  verdicts: [Verdict],
  best: [Best],
  openings: [Int],
  done: Int,
  question: Question,
  at: Int,
  more: Int,
) {
  require 0 <= at < openings.size
  decreases openings.size

  spec after = openings.with_item_at(at, openings[at] + more)
  claim total(verdicts, best, after, done, question)
    == total(verdicts, best, openings, done, question)
      + more * worth(verdicts, best, at, done, question)

  spec earlier = openings[..openings.size - 1]
  if at < earlier.size {
    total_after_adding(verdicts, best, earlier, done, question, at, more)
  }
}

proof fn total_after_entering(
  verdicts: [Verdict],
  best: [Best],
  openings: [Int],
  subset: Subset,
  question: Question,
) {
  decreases openings.size
  claim total(verdicts, best, openings, subset + 1, question)
      - total(verdicts, best, openings, subset, question)
    == if subset < openings.size {
      openings[subset] * (
        answer(verdicts, best, subset, question)
          - decided(verdicts, best, subset, max_finalists, question)
      )
    } else {
      0
    }

  if openings.size > 0 {
    total_after_entering(verdicts, best, openings[..openings.size - 1], subset, question)
  }
}

proof fn starts_balanced(verdicts: [Verdict], best: [Best], openings: [Int]) {
  require openings.size == best.size > 0
  require every subset, count in openings { count == Int(subset == best.size - 1) }
  claim is_balanced(verdicts, best, openings, best.size, max_finalists)
}

proof fn enter_subset(verdicts: [Verdict], best: [Best], openings: [Int], subset: Subset) {
  require are_best(verdicts, best), subset < best.size == openings.size
  require is_balanced(verdicts, best, openings, subset + 1, max_finalists)
  claim is_balanced(verdicts, best, openings, subset, 0)

  prove every question: Question {
    total(verdicts, best, openings, subset, question)
        + owed(verdicts, best, openings, subset, 0, question)
      == total(verdicts, best, openings, subset + 1, question)
  } by {
    total_after_entering(verdicts, best, openings, subset, question)
    answer_splits(verdicts, best, subset, max_finalists, question)
  }
}

proof fn pass_on(
  verdicts: [Verdict],
  best: [Best],
  openings: [Int],
  subset: Subset,
  leader: Project,
) {
  require subset < openings.size, is_balanced(verdicts, best, openings, subset, leader)

  spec rest = without(subset, leader)
  spec after = if leads(verdicts, best, subset, leader) {
    openings.with_item_at(rest, openings[rest] + openings[subset])
  } else {
    openings
  }

  claim is_balanced(verdicts, best, after, subset, leader + 1)

  prove every question: Question {
    total(verdicts, best, after, subset, question)
        + owed(verdicts, best, after, subset, leader + 1, question)
      == total(verdicts, best, openings, subset, question)
        + owed(verdicts, best, openings, subset, leader, question)
  } by {
    total_after_adding(verdicts, best, openings, subset, question, rest, openings[subset])
  }
}

proof fn place_is_counted(
  verdicts: [Verdict],
  size: FinalistCount,
  cost: Int,
  project: Project,
  place: Int,
) {
  require 0 <= place < size

  spec everything = all_rankings(everyone(size))
  claim count_yes(verdicts, everything, cost, Question {
    topic: :has_place(project, size - place),
    skipped: 0,
  })
    == everything
      .filter(ranking => contradictions(verdicts, ranking) == cost)
      .count(ranking => ranking.get(place) == project)

  meaning.all_are_rankings(everyone(size), max_finalists)
  prove every ranking in everything { ranking.size == size } by {
    meaning.ranking_size(everyone(size), ranking)
  }
}

proof fn stake_is_counted(
  verdicts: [Verdict],
  size: FinalistCount,
  cost: Int,
  place_count: FinalistCount,
  higher: Project,
  lower: Project,
) {
  spec everything = all_rankings(everyone(size))
  spec question = Question { topic: :puts_above(higher, lower), skipped: size - place_count }
  claim count_yes(verdicts, everything, cost, question)
    == everything
      .filter(ranking => contradictions(verdicts, ranking) == cost)
      .count(ranking => has_stake(ranking, place_count, higher, lower))

  meaning.all_are_rankings(everyone(size), max_finalists)
  prove every ranking in everything { ranking.size == size } by {
    meaning.ranking_size(everyone(size), ranking)
  }
}

// With a prize for every place, a stake is just a matter of who is above whom.
proof fn pair_is_counted(
  verdicts: [Verdict],
  size: FinalistCount,
  cost: Int,
  higher: Project,
  lower: Project,
) {
  spec everything = all_rankings(everyone(size))
  spec question = Question { topic: :puts_above(higher, lower), skipped: 0 }
  claim count_yes(verdicts, everything, cost, question)
    == everything
      .filter(ranking => contradictions(verdicts, ranking) == cost)
      .count(ranking => is_above(ranking, higher, lower))

  prove every ranking in everything { does(ranking, question) == is_above(ranking, higher, lower) }
}
