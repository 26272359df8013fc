// Reads the verdicts and the list of finalists, and gives each finalist a number.
part proofs/input

import csv
import ./judging { Judging, Verdict }
import ./names { Name, heading_key, parse_name }
import ./problems { BadLine, Problem }
import ./repeats { Repeat, Sheet }
import ./subsets { Project, max_finalists }

// The finalists' names, by number, and the verdicts on them.
pub data Contest { names: List<Text>, judging: Judging } where names.size == judging.size

// All that the sheets say. The contest has every verdict, including those of the repeats.
pub data Reading { contest: Contest, repeats: List<Repeat> }

// The finalists, numbered in the order that they were met. A closed roster is the organizers' own
// list, which a verdict can't change.
pub type Roster { finalists: List<Name>, is_closed: Bool }
  claim @finalists.size <= max_finalists and @finalists.all_distinct(name => name.key)

// Returns a roster that takes its finalists from the verdicts.
pub fn Roster.open() -> Roster { Roster { finalists: [], is_closed: false } }

pub fn Roster.is_empty(self) -> Bool { @finalists.is_empty() }

// The list isn't CSV, but a spreadsheet writes its empty rows as if it were.
fn is_empty_line(line: Str) -> Bool {
  if line.is_blank() { return true }
  rows = csv.rows(without_sheet_marks(line), ',') catch _ { return false }  // It's a name.
  rows.all(row => is_empty_row(row))
}

// Reads a list with one name on each line.
pub fn parse_roster(text: Str) -> Roster {
  var roster = Roster { finalists: [], is_closed: true }
  for index, line in text.lines() {
    if is_empty_line(line) { continue }
    _ = roster.add(parse_name(line)) catch problem { fail BadLine { line: index + 1, problem } }
  }

  roster
}

spec fn Roster.key_of(self, project: Int) -> Text? { @finalists.get(project)?.key }

// True if `project` is the finalist whose name is in `cell`.
spec fn Roster.is_named(self, project: Int, cell: Str) -> Bool {
  parse_name(cell) returns name and @key_of(project) == name.key
}

// Nobody who was in `earlier` has left or has another number.
spec fn Roster.extends(self, earlier: Roster) -> Bool {
  earlier.finalists.size <= @finalists.size
    and every project, name in earlier.finalists { @finalists[project].key == name.key }
}

fn Roster.find(self, name: Name) -> Project? {
  try @finalists.find_where(known => known.key == name.key)
}

fn Roster.add(edit self, name: Name) -> Project {
  if @find(name) is not none { fail Problem.listed_twice(name.spelling) }
  if @finalists.size == max_finalists { fail Problem.too_many_finalists(name.spelling) }
  @finalists.push(name)
  @finalists.size - 1
}

// Returns the number of a project that a verdict names.
fn Roster.enter(edit self, name: Name) -> Project {
  claim if succeeds { @key_of(result) == name.key }
  claim @extends(old self)

  if @is_closed {
    return @find(name) else fail Problem.not_a_finalist(name.spelling)
  }

  project = @find(name) else return @add(name)

  // Keeping the first spelling would make the report depend on the entry order.
  edit known = @finalists[project]
  if name.spelling < known.spelling { known.spelling = name.spelling }
  project
}

fn Roster.parse_verdict(edit self, winner_cell: Str, loser_cell: Str) -> Verdict {
  claim if succeeds {
    @is_named(result.winner, winner_cell) and @is_named(result.loser, loser_cell)
  }

  claim if succeeds { result.winner != result.loser }
  claim @extends(old self)

  winner = parse_name(winner_cell)
  loser = parse_name(loser_cell)
  if winner.key == loser.key { fail Problem.beats_itself(winner.spelling) }
  Verdict { winner: @enter(winner), loser: @enter(loser) }
}

// Renumbers the finalists by name, so that the entry order doesn't show in the report.
fn Roster.contest(self, verdicts: [Verdict]) -> Contest {
  proved require every verdict in verdicts {
    verdict.winner < @finalists.size and verdict.loser < @finalists.size
  }

  claim never panics

  // Each finalist is listed once, and each verdict is still between the same two names.
  claim is_permutation(result.names, @finalists.map(name => name.spelling))
  claim result.judging.verdicts.size == verdicts.size
    and every at, verdict in result.judging.verdicts {
      result.names.get(verdict.winner) == @finalists[verdicts[at].winner].spelling
        and result.names.get(verdict.loser) == @finalists[verdicts[at].loser].spelling
    }

  sorted = @finalists.sorted_by(name => name.key[..])
  numbers = @finalists.map(name => @finalists.count(other => other.key < name.key))

  // No two keys are equal, so the count of smaller ones is a name's position after sorting.
  prove is_ascending(sorted)
  prove every project, number in numbers {
    0 <= number < sorted.size and sorted[number] == @finalists[project]
  } by {
    number_is_position(@finalists, sorted, @finalists[project])
  }

  renumbered = verdicts.map(verdict => {
    Verdict { winner: numbers[verdict.winner], loser: numbers[verdict.loser] }
  })

  Contest {
    names: sorted.map(name => name.spelling),
    judging: Judging(@finalists.size, renumbered),
  }
}

fn is_heading(cell: Str, heading: Str) -> Bool {
  // Every cell of the input comes here, so its ASCII letters rule most out before a key is made.
  if cell.bytes.any(byte => byte.is_letter() and not heading.has(byte.lower_ascii())) {
    return false
  }

  cell.bytes.any(byte => byte.is_letter()) and heading_key(cell) == heading
}

fn has_both_headings(row: [Text]) -> Bool {
  row.any(cell => is_heading(cell, "winner")) and row.any(cell => is_heading(cell, "loser"))
}

// A spreadsheet writes an empty row as a line of commas.
fn is_empty_row(row: [Text]) -> Bool { row.all(cell => cell.is_blank()) }

// The columns of the first header, which every sheet has to share.
type Columns { winner: Size, loser: Size, count: Size } where winner < count and loser < count

fn parse_header(row: [Text]) -> Columns {
  keys = row.map(cell => heading_key(cell))
  (some(winner), some(loser)) =
    (keys.find("winner"), keys.find("loser")) else fail Problem.missing_header
  if keys.count(key => key == "winner" or key == "loser") > 2 {
    fail Problem.bad_csv(:duplicate_column)
  }

  Columns { winner, loser, count: row.size }
}

// The first sheet may begin with empty rows, as a later one may.
fn read_columns(text: Str) -> Columns {
  var reader = csv.reader(text, ',')
  while reader.next() {
    if is_empty_row(reader.row) { continue }
    return parse_header(reader.row) catch problem { fail BadLine { line: reader.line, problem } }
  }

  fail BadLine { line: 1, problem: :missing_header }
}

fn Columns.agree_with(self, header: [Text]) -> Bool {
  if header.size <= max(@winner, @loser) { return false }

  // A heading past the last column is from a second header, joined on with no line break.
  extra = header[min(@count, header.size)..]
  if extra.any(cell => is_heading(cell, "winner") or is_heading(cell, "loser")) { return false }
  is_heading(header[@winner], "winner") and is_heading(header[@loser], "loser")
}

// To CSV, two stray quotes or ditto marks (") enclose one cell, which swallows the rows between
// them. Nothing tells that from a note of several lines, so this goes by the commas on each line.
fn Columns.may_be_joined_rows(self, row: [Text]) -> Bool {
  if not row.any(cell => cell.has('\n')) { return false }

  // Joining the cells gives back the lines as they were typed, apart from their quotes.
  row.join(",").lines().count(line => line.count(",") >= @count - 1) >= 2
}

// Returns none for a header or an empty row.
fn Roster.parse_row(edit self, row: [Text], columns: Columns) -> Verdict? {
  claim if succeeds {
    (result is none) == (has_both_headings(row) or is_empty_row(row))
  }

  // An empty row adds no finalist, and stops the run only if it may be several rows.
  claim if is_empty_row(row) {
    fails == columns.may_be_joined_rows(row) and identical(self, old self)
  }

  claim if succeeds and result is some(verdict) {
    row.size == columns.count
      and @is_named(verdict.winner, row[columns.winner])
      and @is_named(verdict.loser, row[columns.loser])
  }

  claim @extends(old self)

  if columns.may_be_joined_rows(row) { fail Problem.joined_rows }
  if is_empty_row(row) { return none }
  if has_both_headings(row) {
    if not columns.agree_with(row) { fail Problem.different_header }
    return none
  }

  if row.size != columns.count { fail Problem.bad_csv(:wrong_cell_count) }
  @parse_verdict(row[columns.winner], row[columns.loser])
}

const byte_order_mark = "\u{feff}"

fn can_start_sheet(text: Str) -> Bool {
  // An empty sheet has at most blank lines before the next one's mark, or the end of the input.
  if text.is_empty() or text.starts_with(byte_order_mark) { return true }
  if text.starts_with("\n") or text.starts_with("\r\n") { return true }

  var reader = csv.reader(text, ',')
  has_row = reader.next() catch _ { false }  // Malformed CSV is reported when the rows are read.
  has_row and (has_both_headings(reader.row) or is_empty_row(reader.row))
}

// Removes the byte order mark from the start of each sheet. The CSV reader only skips one at the
// top, and would refuse a quote or a blank line after any other.
fn without_sheet_marks(text: Str) -> Text {
  var unmarked = "", rest = text
  while rest.cut_text(byte_order_mark) is (before, some(after)) {
    unmarked.add(before)
    starts_line = unmarked.is_empty() or unmarked.ends_with("\n")
    if not (starts_line and can_start_sheet(after)) { unmarked.add(byte_order_mark) }
    rest = after
  }

  unmarked.add(rest)
  unmarked
}

// Reads CSV that has the columns winner and loser. Any other columns are ignored. It may be several
// sheets joined end to end, each with its own header.
pub fn parse_verdicts(text: Str, take roster: Roster = Roster.open()) -> Reading {
  unmarked = without_sheet_marks(text)
  (verdicts, sheets) = parse_sheets(unmarked, edit roster) catch csv.ParseError(e) {
    fail BadLine { line: e.line, problem: :bad_csv(e.kind) }
  }

  Reading { contest: roster.contest(verdicts), repeats: repeats.find(sheets) }
}

fn parse_sheets(text: Str, edit roster: Roster) -> (List<Verdict>, List<Sheet>) {
  claim if succeeds {
    every verdict in result.0 {
      verdict.winner < roster.finalists.size and verdict.loser < roster.finalists.size
    }
  }

  columns = read_columns(text)

  // A named reader would refuse a header of another width before it could be recognized. This one
  // begins at the top, and skips the first header like any other.
  var reader = csv.reader(text, ','), verdicts = List<Verdict>(), sheets = List<Sheet>()
  while reader.next() {
    parsed = roster.parse_row(reader.row, columns) catch problem {
      fail BadLine { line: reader.line, problem }
    }

    if parsed is some(verdict) {
      verdicts.push(verdict)
      edit sheet = sheets.last() else panic("the first row that isn't empty is a header")
      sheet.add(reader.row)
    } else if not is_empty_row(reader.row) {
      sheets.push(Sheet { line: reader.line })
    }
  }

  (verdicts, sheets)
}
