// The report that a list of the best rankings calls for. It follows each project by its name, and
// like the model, it calls none of the program's code.
import ./model { ModelContest }

type Ranking = List<Text>

pub const ordinals: List<Text> = [
  "1st", "2nd", "3rd", "4th", "5th", "6th", "7th", "8th", "9th", "10th", "11th", "12th", "13th",
  "14th", "15th", "16th",
]

fn holding(best: [Ranking], name: Str, place: Int) -> Int {
  best.count(ranking => ranking[place] == name)
}

fn above(best: [Ranking], higher: Str, lower: Str) -> Int {
  best.count(ranking => ranking.first_where(name => name == higher or name == lower) == higher)
}

fn widest(cells: [Text]) -> Int { cells.map(cell => cell.char_count()).max() else 0 }

fn place_lines(names: [Text], best: [Ranking]) -> List<Text> {
  labels = ["Project"] + names
  var lines = labels.map(label => label + " ".repeat(widest(labels) - label.char_count()))
  for place in 0..names.size {
    column = [ordinals[place]] + names.map(name => holding(best, name, place).with_commas())
    for row, cell in column { lines[row].add("  {cell.pad_start(widest(column))}") }
  }

  lines
}

fn prize_lines(names: [Text], best: [Ranking], prizes: Int) -> List<Text> {
  holders = List.filled_by(prizes, place => names.filter(name => holding(best, name, place) > 0))
  open = if holders.any(those => those.size == 1) { "open   " } else { "open" }
  List.filled_by(prizes, place => {
    label = ordinals[place].pad_end(widest(ordinals[..prizes]))
    if holders[place] is [holder] { return "{label}  settled  {holder}" }
    shares = holders[place].map(name => "{name} ({holding(best, name, place).with_commas()})")
    "{label}  {open}  {shares.join(" or ")}"
  })
}

fn pair_lines(names: [Text], best: [Ranking]) -> List<Text> {
  if best.size == 1 {
    return ["No pair is divided, since there's only one best ranking."]
  }

  var by_gap = List<(Int, Text)>()
  for at, first in names {
    for second in names[at + 1..] {
      (ahead, behind) = (above(best, first, second), above(best, second, first))
      counts = "in {ahead.with_commas()} and below in {behind.with_commas()}"
      by_gap.push(((ahead - behind).abs(), "{first} is above {second} {counts}"))
    }
  }

  smallest = by_gap.map(((gap, _)) => gap).min()
  lines = by_gap.filter(((gap, _)) => gap == smallest).map(((_, line)) => line)
  if lines.size == 1 { return ["Most evenly divided pair"] + lines }
  ["Most evenly divided pairs ({lines.size} are tied)"] + lines
}

pub fn expected_report(contest: ModelContest) -> Text {
  ModelContest { names, listed, verdicts, best, prizes } = contest
  named = best.map(ranking => ranking.map(project => names[project]))
  fewest = model.contradicted(best[0], verdicts)
  """
    Finalists: {names.size}
    Verdicts: {verdicts.size.with_commas()}
    Fewest verdicts that a ranking must contradict: {fewest.with_commas()}
    Best rankings, which contradict only that many: {best.size.with_commas()}

    Best rankings that put each project in each place
    {place_lines(listed, named).join("\n")}

    Prizes
    {prize_lines(listed, named, prizes).join("\n")}

    {pair_lines(listed, named).join("\n")}

    """
}
