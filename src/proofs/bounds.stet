// Shows that no count overflows. Each one is at most the number of all rankings, which is 16!.
part of rankings

const most_rankings = 20_922_789_888_000

spec fn factorial(n: Int) -> Int {
  claim result >= 1

  if n <= 0 { 1 } else { n * factorial(n - 1) }
}

proof fn factorial_fits(n: Int) {
  require 0 <= n <= max_finalists
  claim factorial(n) <= most_rankings
}

// Counts the members that are numbered below `limit`.
spec fn members_below(subset: Subset, limit: Int) -> Int {
  if limit <= 0 { return 0 }
  members_below(subset, limit - 1) + Int(is_member(subset, limit - 1))
}

proof fn size_counts_members(subset: Subset) {
  claim members_below(subset, max_finalists) == size_of(subset)
}

proof fn rankings_by_leader(subset: Subset, limit: Int) {
  require subset > 0, 0 <= limit <= max_finalists
  decreases (subset, limit)
  claim led_by_first(subset, limit).size
    == members_below(subset, limit) * factorial(size_of(subset) - 1)

  if limit == 0 { return }
  rankings_by_leader(subset, limit - 1)
  if has(subset, limit - 1) {
    rest = without(subset, limit - 1)
    subsets.only_zero_is_empty(rest)
    size_counts_members(rest)
    if rest > 0 { rankings_by_leader(rest, max_finalists) }
  }
}

proof fn rankings_fit(subset: Subset, limit: Int) {
  require 0 <= limit <= max_finalists
  decreases max_finalists - limit
  claim led_by_first(subset, limit).size <= most_rankings

  if subset == 0 { return }
  if limit < max_finalists {
    rankings_fit(subset, limit + 1)
  } else {
    rankings_by_leader(subset, limit)
    factorial_fits(size_of(subset))
  }
}

proof fn best_fits(verdicts: [Verdict], best: [Best], subset: Subset) {
  require are_best(verdicts, best), subset < best.size
  claim 0 <= best[subset].contradicted <= verdicts.size
  claim 0 < best[subset].rankings <= most_rankings

  rankings_fit(subset, max_finalists)
}

proof fn decided_grows(
  verdicts: [Verdict],
  best: [Best],
  subset: Subset,
  limit: Int,
  later: Int,
  question: Question,
) {
  require are_best(verdicts, best), 0 <= limit <= later <= max_finalists
  decreases later
  claim 0
    <= decided(verdicts, best, subset, limit, question)
    <= decided(verdicts, best, subset, later, question)

  if later > 0 {
    decided_grows(verdicts, best, subset, min(limit, later - 1), later - 1, question)
  }
}

spec fn has_no_negatives(openings: [Int]) -> Bool {
  every count in openings { count >= 0 }
}

// No term of a total is negative, so it's at least its terms up to `subset`.
proof fn total_grows(
  verdicts: [Verdict],
  best: [Best],
  openings: [Int],
  done: Int,
  subset: Subset,
  question: Question,
) {
  require are_best(verdicts, best), has_no_negatives(openings), subset < openings.size
  decreases openings.size

  spec earlier = total(verdicts, best, openings[..subset], done, question)
  claim earlier >= 0
  claim earlier + openings[subset] * worth(verdicts, best, subset, done, question)
    <= total(verdicts, best, openings, done, question)

  last = openings.size - 1
  if last < 1 << max_finalists {
    decided_grows(verdicts, best, last, 0, max_finalists, question)
  }

  if last > 0 {
    total_grows(verdicts, best, openings[..last], done, min(subset, last - 1), question)
  }
}

proof fn balance_fits(
  verdicts: [Verdict],
  best: [Best],
  openings: [Int],
  done: Int,
  question: Question,
) {
  require are_best(verdicts, best), best.size > 0
  require is_balanced(verdicts, best, openings, done, max_finalists)
  claim total(verdicts, best, openings, done, question) <= most_rankings

  rankings_fit(best.size - 1, max_finalists)
}

// Each opening of a subset starts a best ranking of everyone, which some question counts.
proof fn openings_fit(verdicts: [Verdict], best: [Best], openings: [Int], subset: Subset) {
  require are_best(verdicts, best), has_no_negatives(openings), subset < best.size == openings.size
  require is_balanced(verdicts, best, openings, subset + 1, max_finalists)
  claim if subset > 0 { openings[subset] <= most_rankings }

  spec cost = best[subset].contradicted
  if subset > 0
      and all_rankings(subset).first_where(ranking => contradictions(verdicts, ranking) == cost)
        is some(ranking) {
    meaning.all_are_rankings(subset, max_finalists)
    meaning.ranking_size(subset, ranking)
    question = Question { topic: :has_place(ranking[0], size_of(subset)), skipped: 0 }
    prove answer(verdicts, best, subset, question) >= 1
    total_grows(verdicts, best, openings, subset + 1, subset, question)
    balance_fits(verdicts, best, openings, subset + 1, question)
  }
}

// What `count_top_places` has added up, when it reaches `leader`, is part of a count that fits.
proof fn partial_sums_fit(
  verdicts: [Verdict],
  best: [Best],
  openings: [Int],
  subset: Subset,
  leader: Int,
) {
  require are_best(verdicts, best), has_no_negatives(openings), subset < best.size == openings.size
  require is_balanced(verdicts, best, openings, 0, max_finalists), 0 <= leader <= max_finalists
  claim every question: Question {
    spec earlier = total(verdicts, best, openings[..subset], 0, question)
    earlier >= 0
      and 0
        <= openings[subset] * decided(verdicts, best, subset, leader, question)
        <= most_rankings - earlier
  } by {
    decided_grows(verdicts, best, subset, leader, max_finalists, question)
    total_grows(verdicts, best, openings, 0, subset, question)
    balance_fits(verdicts, best, openings, 0, question)
  }
}

// So is what `leader` adds to that.
proof fn share_fits(
  verdicts: [Verdict],
  best: [Best],
  openings: [Int],
  subset: Subset,
  leader: Project,
) {
  require are_best(verdicts, best), has_no_negatives(openings), subset < best.size == openings.size
  require is_balanced(verdicts, best, openings, 0, max_finalists),
    leads(verdicts, best, subset, leader)
  claim 0 <= openings[subset] * best[without(subset, leader)].rankings <= most_rankings

  question = Question { topic: :has_place(leader, size_of(subset)), skipped: 0 }
  partial_sums_fit(verdicts, best, openings, subset, leader + 1)
  decided_grows(verdicts, best, subset, leader, leader, question)
  prove 0
    <= best[without(subset, leader)].rankings
    <= decided(verdicts, best, subset, leader + 1, question)
}
