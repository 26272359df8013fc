// These tests add verdicts and count again, to see that the advice comes true.
import ./prizes { decide }
import ./rankings
import ./testing/counting { judging_of, summary_of }
import ./testing/model

// Every project has a rival. These tests list no rankings, so they can go past a SmallSize.
type OpposedSize = Int where 2 <= it <= 8

// Checks the comparisons and both of their results, with a prize for each of the top places.
fn expect_advice_comes_true(size: Int, verdicts: model.Verdicts, prize_count: Int) {
  judging = judging_of(size, verdicts)
  summary = rankings.summarize(judging)
  placings_by_place = rankings.placings_by_place(judging, prize_count)
  listed = comparisons(rankings.count_stakes(judging, prize_count), size)
  is_open = List.filled_by(prize_count, place => decide(summary, place) == :open)
  expect listed.is_empty() == not is_open.has(true)
  for comparison in listed {
    Pair { first, second } = comparison.pair
    for (winner, loser) in [(first, second), (second, first)] {
      later = summary_of(size, verdicts + [(Int(winner), Int(loser))])
      for place, placings in placings_by_place {
        expect settled_by(summary, placings, place, Verdict { winner, loser })
          == if is_open[place] and decide(later, place) is :settled(holder) { holder } else { none }
      }
    }
  }
}

test "a win settles what it's said to" (size: OpposedSize, draws: List<(u8, u8)>, prize_draw: u8) {
  expect_advice_comes_true(size, model.verdicts_among(size, draws), Int(prize_draw) % size + 1)
}

test "a win anywhere in a cycle of twelve settles what it's said to" {
  expect_advice_comes_true(12, List.filled_by(12, project => (project, (project + 1) % 12)), 12)
}

test "a settled prize outlasts fewer verdicts than its margin" (
  size: OpposedSize,
  draws: List<(u8, u8)>,
  further_draws: List<(u8, u8)>,
) {
  // A margin of 1 allows no further verdict, so each verdict is repeated to widen the margins.
  once = model.verdicts_among(size, draws)
  verdicts = once + once + once
  further = model.verdicts_among(size, further_draws)
  summary = summary_of(size, verdicts)
  for place, placings in rankings.placings_by_place(judging_of(size, verdicts), size) {
    :settled(holder) = decide(summary, place) else continue
    closest = challenge(summary, placings, holder) else panic("there are two finalists or more")
    allowed = closest.margin - 1
    rival = closest.challengers[0]
    for added in [
      copy further.first_items(allowed),
      List.filled(allowed, (Int(rival), Int(holder))),
      List.filled(allowed, (Int(holder), Int(rival))),
    ] {
      later = summary_of(size, verdicts + added)
      expect decide(later, place) == :settled(holder)
    }
  }
}
