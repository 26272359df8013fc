// Finds the best of the rankings that put a given project in a given place, which needn't be best
// rankings overall.
//
// Such a ranking is some ranking of the projects above that place, then the project, and then some
// ranking of the rest. Once it's known who is above, the two parts can be ranked separately, so the
// best rankings of the subsets are all that's needed.
part of rankings

// The best of the rankings that put one project in one place.
pub data Placing {
  contradicted: Int,  // how many verdicts each of them contradicts
}

// `result[k][p]` is for project p in place k.
pub fn placings(judging: Judging, place_count: FinalistCount) -> List<List<Placing>> {
  require place_count <= judging.size

  best = best_by_subset(judging)
  List.filled_by(place_count, place => {
    List.filled_by(judging.size, project => placing_of(judging, best, project, place))
  })
}

fn placing_of(judging: Judging, best: [Best], project: Project, place: Int) -> Placing {
  // No ranking can contradict more verdicts than there are.
  var placing = Placing { contradicted: judging.verdicts.size }
  for top in 0..best.size {
    if size_of(top) != place or has(top, project) { continue }
    bottom = others(top, judging.size)
    rest = without(bottom, project)
    contradicted = best[top].contradicted
      + judging.group_losses(top, bottom)
      + judging.losses(project, rest)
      + best[rest].contradicted
    if contradicted < placing.contradicted { placing = Placing { contradicted } }
  }

  placing
}
