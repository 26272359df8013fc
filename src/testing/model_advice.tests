// What `--next` and `--top` add to the report, written from the tickets' words. Like the model, it
// calls none of the program's code.
import ./model { ModelContest }
import ./model_report { ordinals }

fn holder(best: [List<Int>], place: Int) -> Int? {
  if best.all(ranking => ranking[place] == best[0][place]) { best[0][place] } else { none }
}

// Adds the verdict, and lists the rankings again.
fn win_lines(contest: ModelContest, winner: Int, loser: Int) -> List<Text> {
  ModelContest { names, verdicts, best, prizes, .. } = contest
  later = model.best_rankings(names.size, verdicts + [(winner, loser)])
  var awards = List<Text>()
  for place in 0..prizes {
    if holder(best, place) is none and holder(later, place) is some(project) {
      awards.push("{ordinals[place]} for {names[project]}")
    }
  }

  if awards.is_empty() { return [] }
  ["    A win for {names[winner]} settles {awards.join(", ")}"]
}

fn comparison_lines(contest: ModelContest, top: Int?) -> List<Text> {
  ModelContest { names, listed, best, prizes, .. } = contest
  projects = listed.filter_map(name => names.find(name)).map(Int)
  var pairs = List<(Int, List<Text>)>()
  for at, first in projects {
    for second in projects[at + 1..] {
      ahead = model.stake(best, prizes, first, second)
      behind = model.stake(best, prizes, second, first)
      if ahead == 0 or behind == 0 { continue }
      line = "{names[first]} ({ahead.with_commas()}) or {names[second]} ({behind.with_commas()})"
      wins = win_lines(contest, first, second) + win_lines(contest, second, first)
      pairs.push((min(ahead, behind), [line] + wins))
    }
  }

  if pairs.is_empty() {
    return ["No comparison is needed, since every prize is settled."]
  }

  var lines: List<Text> = ["Comparisons that bear on an open prize"], shown = 0
  for level in reverse 1..=best.size {
    // Names never break a tie, so the list can only stop between levels.
    if top is some(wanted) and shown >= wanted { break }
    tied = pairs.filter(((smaller, _)) => smaller == level)
    for (_, entry) in tied { lines += ["{shown + 1}. {entry[0]}"] + entry[1..] }
    shown += tied.size
  }

  if shown < pairs.size { lines.push("Comparisons not shown: {pairs.size - shown}") }
  lines
}

fn margin_lines(contest: ModelContest) -> List<Text> {
  ModelContest { names, listed, verdicts, best, prizes } = contest
  var lines = List<Text>()
  for place in 0..prizes {
    project = holder(best, place) else continue
    prize = "{ordinals[place]}: {names[project]}"
    if names.size == 1 {
      lines.push("{prize}, unopposed")
      continue
    }

    upsets = model.all_rankings(names.size).filter(ranking => ranking[place] != project)
    closest = model.best_among(upsets, verdicts)
    margin = model.contradicted(closest[0], verdicts) - model.contradicted(best[0], verdicts)
    challengers = listed.filter(name => closest.any(ranking => names[ranking[place]] == name))
    lines.push("{prize}, margin {margin.with_commas()}, challenged by {challengers.join(" or ")}")
  }

  if lines.is_empty() { lines } else { ["", "Margins of the settled prizes"] + lines }
}

pub fn expected_advice(contest: ModelContest, top: Int? = none) -> Text {
  "\n{(comparison_lines(contest, top) + margin_lines(contest)).join("\n")}\n"
}
