// Hands the model's verdicts to the program's count.
import /src/judging { Judging, Verdict }
import /src/rankings { Summary }
import ./model

// Few enough finalists for the model to list every ranking.
pub type SmallSize = Int where 1 <= it <= 6

pub fn judging_of(size: Int, verdicts: model.Verdicts) -> Judging {
  Judging(size, verdicts.map(((winner, loser)) => Verdict { winner, loser }))
}

pub fn summary_of(size: Int, verdicts: model.Verdicts) -> Summary {
  rankings.summarize(judging_of(size, verdicts))
}
