// These tests add verdicts and count again, to see that the advice comes true.
import ./judging { Judging, Verdict }
import ./model
import ./prizes { decide }
import ./rankings

type Field = Int where 2 <= it <= 8

fn judging_of(size: Int, verdicts: model.Verdicts) -> Judging {
  Judging(size, verdicts.map(((winner, loser)) => Verdict { winner, loser }))
}

test "a settled prize outlasts fewer verdicts than its margin" (
  size: Field,
  draws: List<(u8, u8)>,
  further_draws: List<(u8, u8)>,
) {
  // A margin of 1 allows no further verdict, so each verdict is repeated to widen the margins.
  once = model.verdicts_among(size, draws)
  verdicts = once + once + once
  further = model.verdicts_among(size, further_draws)
  summary = rankings.summarize(judging_of(size, verdicts))
  for place, row in rankings.placings(judging_of(size, verdicts), size) {
    :settled(holder) = decide(summary, place) else continue
    closest = challenge(summary, row, holder) else panic("there are two finalists or more")
    allowed = closest.margin - 1
    rival = closest.challengers[0]
    for added in [
      copy further.first_items(allowed),
      List.filled(allowed, (Int(rival), Int(holder))),
      List.filled(allowed, (Int(holder), Int(rival))),
    ] {
      later = rankings.summarize(judging_of(size, verdicts + added))
      expect decide(later, place) == :settled(holder)
    }
  }
}
