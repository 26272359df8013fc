// A slow model, written from the spec's words: it lists every ranking. It calls none of the
// program's code.

// Pairs of a winner and a loser.
pub type Verdicts = List<(Int, Int)>

// All that the expected report and the expected advice are written from.
pub data ModelContest {
  names: List<Text>,   // each project's name, by its number
  listed: List<Text>,  // the same names, in the report's order
  verdicts: Verdicts,
  best: List<List<Int>>,  // the best rankings
  prizes: Int,
}

// Finds the best rankings in a list of every ranking.
pub fn ModelContest.new(
  names: [Text],
  listed: [Text],
  verdicts: Verdicts,
  prizes: Int,
) -> ModelContest {
  ModelContest { names, listed, verdicts, best: best_rankings(names.size, verdicts), prizes }
}

pub fn all_rankings(size: Int) -> List<List<Int>> {
  if size == 0 { return [[]] }

  var rankings = List<List<Int>>()
  for shorter in all_rankings(size - 1) {
    for at in 0..size {
      var ranking = copy shorter
      ranking.insert(at, size - 1)
      rankings.push(ranking)
    }
  }

  rankings
}

pub fn place_of(ranking: [Int], project: Int) -> Int {
  ranking.find(project) else panic("a ranking has every project")
}

pub fn contradicted(ranking: [Int], verdicts: Verdicts) -> Int {
  verdicts.count(((winner, loser)) => place_of(ranking, loser) < place_of(ranking, winner))
}

pub fn best_rankings(size: Int, verdicts: Verdicts) -> List<List<Int>> {
  best_among(all_rankings(size), verdicts)
}

pub fn best_among(rankings: [List<Int>], verdicts: Verdicts) -> List<List<Int>> {
  fewest = rankings.map(ranking => contradicted(ranking, verdicts)).min()
    else panic("there's always a ranking")
  rankings.filter(ranking => contradicted(ranking, verdicts) == fewest)
}

pub fn stake(best: [List<Int>], prizes: Int, project: Int, rival: Int) -> Int {
  best.count(ranking => place_of(ranking, project) < min(prizes, place_of(ranking, rival)))
}

// Turns generated numbers into verdicts between different projects.
pub fn verdicts_among(size: Int, draws: [(u8, u8)]) -> Verdicts {
  draws.map(((a, b)) => (Int(a) % size, Int(b) % size)).filter(((a, b)) => a != b)
}
