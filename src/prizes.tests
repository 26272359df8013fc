// Tests which prizes are settled, and which pairs are the most evenly divided.
import ./testing/counting { SmallSize, summary_of }
import ./testing/model

test "a prize is settled when every best ranking agrees" (size: SmallSize, draws: List<(u8, u8)>) {
  verdicts = model.verdicts_among(size, draws)
  summary = summary_of(size, verdicts)
  best = model.best_rankings(size, verdicts)
  for place in 0..size {
    holder = best[0][place]
    is_agreed = best.all(ranking => ranking[place] == holder)
    expect decide(summary, place) == if is_agreed { Prize.settled(holder) } else { Prize.open }
  }
}

test "the most even pairs are those nearest to half" (size: SmallSize, draws: List<(u8, u8)>) {
  verdicts = model.verdicts_among(size, draws)
  best = model.best_rankings(size, verdicts)
  var gaps = List<(Pair, Int)>()
  for first in 0..size {
    for second in first + 1..size {
      ahead =
        best.count(ranking => model.place_of(ranking, first) < model.place_of(ranking, second))
      if 0 < ahead < best.size {
        gaps.push((Pair { first, second }, (2 * ahead - best.size).abs()))
      }
    }
  }

  nearest = gaps.filter(((_, gap)) => gaps.all(((_, other)) => gap <= other))
  expect most_even_pairs(summary_of(size, verdicts)) == nearest.map(((pair, _)) => pair)
}

test "a lower prize can be settled while those above it are open" {
  summary = summary_of(3, [(0, 2), (1, 2)])
  expect decide(summary, 0) == :open and decide(summary, 1) == :open
  expect decide(summary, 2) == :settled(2)
  expect most_even_pairs(summary) == [Pair { first: 0, second: 1 }]
}

test "a single best ranking leaves nothing to compare" {
  summary = summary_of(3, [(2, 0), (0, 1)])
  expect decide(summary, 0) == :settled(2)
  expect most_even_pairs(summary).is_empty()
}

test "one best ranking in sixteen is enough to keep a prize open" {
  // Fifteen projects form a chain, and the last was never judged.
  summary = summary_of(16, List.filled_by(14, project => (project, project + 1)))
  expect summary.places[0][0] == 15 and summary.rankings == 16
  expect decide(summary, 0) == :open
  expect most_even_pairs(summary) == [Pair { first: 7, second: 15 }]
}
