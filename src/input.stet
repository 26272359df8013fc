// Reads the verdicts and the list of finalists, and gives each finalist a number.
import csv
import unicode
import ./judging { Judging, Verdict }
import ./subsets { Project, max_finalists }

// The finalists' names, by number, and the verdicts on them.
pub data Contest { names: List<Text>, judging: Judging }

pub data BadLine { line: Int, problem: Problem }

pub type Problem =
  | bad_csv(csv.ErrorKind)
  | missing_header
  | blank_name
  | unprintable_name
  | beats_itself(Text)
  | too_many_finalists(Text)
  | not_a_finalist(Text)
  | listed_twice(Text)

pub fn Problem.message(self) -> Text {
  match self {
    :bad_csv(kind) => "{kind.message()}"
    :missing_header => "expected a header with the columns winner and loser"
    :blank_name => "a project's name is blank"
    :unprintable_name => "a project's name has a control character"
    :beats_itself(name) => "\"{name}\" is both the winner and the loser"
    :too_many_finalists(name) =>
      "\"{name}\" is one more than the limit of {max_finalists} finalists"
    :not_a_finalist(name) => "\"{name}\" isn't in the list of finalists"
    :listed_twice(name) => "\"{name}\" is listed twice"
  }
}

// Two names with the same key are the same project.
type Name { key: Text, spelling: Text }

fn single_spaced(text: Str) -> Text { unicode.words(text).join(" ") }

fn parse_name(typed: Str) -> Name {
  spelling = single_spaced(typed)
  var visible = ""
  for char in spelling.chars {
    if char.is_unsafe_to_print() { fail Problem.unprintable_name }
    if not unicode.is_default_ignorable(char) { visible.push_char(char) }
  }

  key = unicode.name_key(single_spaced(visible))
  if key.is_empty() { fail Problem.blank_name }
  Name { key, spelling }
}

// The finalists, numbered in the order that they were met. A closed roster is the organizers' own
// list, which a verdict can't change.
pub type Roster { finalists: List<Name>, is_closed: Bool }

// Returns a roster that takes its finalists from the verdicts.
pub fn Roster.open() -> Roster { Roster { finalists: [], is_closed: false } }

// Reads a list with one name on each line.
pub fn parse_roster(text: Str) -> Roster {
  var roster = Roster { finalists: [], is_closed: true }
  for index, line in text.lines() {
    if line.is_blank() { continue }
    _ = roster.add(parse_name(line)) catch problem { fail BadLine { line: index + 1, problem } }
  }

  roster
}

fn Roster.find(self, name: Name) -> Project? {
  try @finalists.find_where(known => known.key == name.key)
}

fn Roster.add(edit self, name: Name) -> Project {
  if @find(name) is not none { fail Problem.listed_twice(name.spelling) }
  if @finalists.size == max_finalists { fail Problem.too_many_finalists(name.spelling) }
  @finalists.push(name)
  @finalists.size - 1
}

// Returns the number of a project that a verdict names.
fn Roster.enter(edit self, name: Name) -> Project {
  if @is_closed {
    return @find(name) else fail Problem.not_a_finalist(name.spelling)
  }

  project = @find(name) else return @add(name)

  // Keeping the first spelling would make the report depend on the entry order.
  edit known = @finalists[project]
  if name.spelling < known.spelling { known.spelling = name.spelling }
  project
}

fn Roster.parse_verdict(edit self, winner_cell: Str, loser_cell: Str) -> Verdict {
  winner = parse_name(winner_cell)
  loser = parse_name(loser_cell)
  if winner.key == loser.key { fail Problem.beats_itself(winner.spelling) }
  Verdict { winner: @enter(winner), loser: @enter(loser) }
}

// Renumbers the finalists by name, so that the entry order doesn't show in the report.
fn Roster.contest(self, verdicts: [Verdict]) -> Contest {
  numbers = @finalists.map(name => @finalists.count(other => other.key < name.key))
  renumbered = verdicts.map(verdict => {
    Verdict { winner: numbers[verdict.winner], loser: numbers[verdict.loser] }
  })

  Contest {
    names: @finalists.sorted_by(name => name.key[..]).map(name => name.spelling),
    judging: Judging(@finalists.size, renumbered),
  }
}

// Reads CSV that has the columns winner and loser. Any other columns are ignored.
pub fn parse_contest(text: Str, take roster: Roster = Roster.open()) -> Contest {
  verdicts = parse_verdicts(text, edit roster) catch csv.ParseError(e) {
    fail BadLine { line: e.line, problem: :bad_csv(e.kind) }
  }

  roster.contest(verdicts)
}

fn parse_verdicts(text: Str, edit roster: Roster) -> List<Verdict> {
  var reader = csv.named_reader(text, ',')
  reader.rename_columns(heading => unicode.name_key(heading))
  (some(winner), some(loser)) = (reader.names.find("winner"), reader.names.find("loser"))
    else fail BadLine { line: reader.line, problem: :missing_header }

  var verdicts = List<Verdict>()
  while reader.next() {
    // A spreadsheet writes an empty row as a line of commas.
    if reader.row.all(cell => cell.is_blank()) { continue }
    verdict = roster.parse_verdict(reader.row[winner], reader.row[loser]) catch problem {
      fail BadLine { line: reader.line, problem }
    }

    verdicts.push(verdict)
  }

  verdicts
}
