// Puts the results into words for the organizers.
import unicode
import ./advice
import ./judging { Verdict }
import ./prizes { Pair }
import ./rankings { Counts, Placing, Summary }
import ./roster { Contest }

// How much to say. If there's a `top`, it shortens the advice's list of comparisons.
pub type Extent = report_only | with_advice(top: Int?)

pub fn render(contest: Contest, prize_count: Int, extent: Extent = :report_only) -> Text {
  require 1 <= prize_count <= contest.names.size

  summary = rankings.summarize(contest.judging)
  var sections: List<Text> = [
    overview(contest, summary),
    place_table(contest.names, summary),
    prize_list(contest.names, summary, prize_count),
    pair_list(contest.names, summary),
  ]

  if extent is :with_advice(top) {
    placings_by_place = rankings.placings_by_place(contest.judging, prize_count)
    outlook = Outlook { names: contest.names, summary, placings_by_place }
    stakes = rankings.count_stakes(contest.judging, prize_count)
    sections.push(outlook.comparison_list(stakes, top))
    if outlook.margin_list() is some(margins) { sections.push(margins) }
  }

  sections.join("\n")
}

fn overview(contest: Contest, summary: Summary) -> Text {
  """
    Finalists: {summary.size}
    Verdicts: {contest.judging.verdicts.size.with_commas()}
    Fewest verdicts that a ranking must contradict: {summary.contradicted.with_commas()}
    Best rankings, which contradict only that many: {summary.rankings.with_commas()}

    """
}

// Names a place, where 0 is the top. There are too few places to reach "21st".
fn ordinal(place: Size) -> Text {
  match place {
    0 => "1st"
    1 => "2nd"
    2 => "3rd"
    else => "{place + 1}th"
  }
}

// The rows stay in the order of the names. Sorting them by their counts would suggest a ranking
// that the verdicts may not support.
fn place_table(names: [Text], summary: Summary) -> Text {
  require names.size == summary.size

  var rows: List<List<Text>> = [["Project"] + List.filled_by(summary.size, ordinal)]
  for project, name in names {
    counts = summary.places[project][..summary.size]
    rows.push([name] + counts.map(count => count.with_commas()))
  }

  alignments = [unicode.Align.left] + List.filled(summary.size, unicode.Align.right)
  "Best rankings that put each project in each place\n" + unicode.format_table(rows, alignments)
}

fn prize_list(names: [Text], summary: Summary, prize_count: Int) -> Text {
  require prize_count <= names.size == summary.size

  var rows = List<List<Text>>()
  for place in 0..prize_count {
    rows.push(match prizes.decide(summary, place) {
      :settled(project) => [ordinal(place), "settled", names[project]]
      :open => [ordinal(place), "open", contenders(names, summary, place)]
    })
  }

  "Prizes\n" + unicode.format_table(rows, [])
}

fn contenders(names: [Text], summary: Summary, place: Int) -> Text {
  require 0 <= place < names.size == summary.size

  var entries = List<Text>()
  for project, name in names {
    count = summary.places[project][place]
    if count > 0 { entries.push("{name} ({count.with_commas()})") }
  }

  entries.join(" or ")
}

fn pair_list(names: [Text], summary: Summary) -> Text {
  require names.size == summary.size

  pairs = prizes.most_even_pairs(summary)
  var text = match pairs.size {
    0 => "No pair is divided, since there's only one best ranking.\n"
    1 => "Most evenly divided pair\n"
    else => "Most evenly divided pairs ({pairs.size} are tied)\n"
  }

  for pair in pairs {
    above = summary.above[pair.first][pair.second].with_commas()
    below = summary.above[pair.second][pair.first].with_commas()
    text.add("{names[pair.first]} is above {names[pair.second]} in {above} and below in {below}\n")
  }

  text
}

// What each part of the advice is written from.
type Outlook {
  names: [Text],
  summary: Summary,
  placings_by_place: List<List<Placing>>,  // for each place that has a prize
}
  claim @placings_by_place.size <= @names.size == @summary.size
  claim every placings in @placings_by_place { placings.size == @names.size }

fn Outlook.comparison_list(self, stakes: Counts, top: Int?) -> Text {
  comparisons = advice.comparisons(stakes, @summary.size)
  if comparisons.is_empty() {
    return "No comparison is needed, since every prize is settled.\n"
  }

  shortlist = advice.shortlist(comparisons, top)
  var text = "Comparisons that bear on an open prize\n"
  for comparison in shortlist.shown {
    Pair { first, second } = comparison.pair
    first_stake = "{@names[first]} ({stakes[first][second].with_commas()})"
    second_stake = "{@names[second]} ({stakes[second][first].with_commas()})"
    text.add("{comparison.rank}. {first_stake} or {second_stake}\n")
    text.add(@win_line(Verdict { winner: first, loser: second }))
    text.add(@win_line(Verdict { winner: second, loser: first }))
  }

  if shortlist.left_out > 0 { text.add("Comparisons not shown: {shortlist.left_out}\n") }
  text
}

// Returns no text if the win would settle nothing.
fn Outlook.win_line(self, win: Verdict) -> Text {
  require win.winner < @names.size

  var awards = List<Text>()
  for place, placings in @placings_by_place {
    if advice.settled_by(@summary, placings, place, win) is some(holder) {
      awards.push("{ordinal(place)} for {@names[holder]}")
    }
  }

  if awards.is_empty() { return "" }
  "    A win for {@names[win.winner]} settles {awards.join(", ")}\n"
}

// Returns none if no prize is settled.
fn Outlook.margin_list(self) -> Text? {
  var lines = ""
  for place, placings in @placings_by_place {
    :settled(holder) = prizes.decide(@summary, place) else continue
    safety = match advice.challenge(@summary, placings, holder) {
      some(challenge) => {
        challengers = challenge.challengers.map(project => @names[project]).join(" or ")
        "margin {challenge.margin.with_commas()}, challenged by {challengers}"
      }
      none => "unopposed"
    }

    lines.add("{ordinal(place)}: {@names[holder]}, {safety}\n")
  }

  if lines.is_empty() { none } else { "Margins of the settled prizes\n" + lines }
}
