// Reads the verdicts and the list of finalists.
import csv
import ./judging { Verdict }
import ./names { heading_key, parse_name }
import ./problems { BadLine, Problem }
import ./repeats { Repeat, Sheet }
import ./roster { Contest, Roster }

// All that the sheets say. The contest has every verdict, including those of the repeats.
pub data Reading { contest: Contest, repeats: List<Repeat> }

// The list isn't CSV, but a spreadsheet writes its blank rows as if it were.
fn is_blank_line(line: Str) -> Bool {
  if line.is_blank() { return true }
  rows = csv.rows(without_sheet_marks(line), ',') catch _ { return false }  // It's a name.
  rows.all(row => is_blank_row(row))
}

// Reads a list with one name on each line.
pub fn parse_roster(text: Str) -> Roster {
  var roster = Roster.closed()
  for index, line in text.lines() {
    if is_blank_line(line) { continue }
    _ = roster.add(parse_name(line)) catch problem { fail BadLine { line: index + 1, problem } }
  }

  roster
}

fn is_heading(cell: Str, heading: Str) -> Bool {
  // Every cell of the input comes here, so its ASCII letters rule most out before a key is made.
  if cell.bytes.any(byte => byte.is_letter() and not heading.has(byte.lower_ascii())) {
    return false
  }

  cell.bytes.any(byte => byte.is_letter()) and heading_key(cell) == heading
}

fn has_both_headings(row: [Text]) -> Bool {
  row.any(cell => is_heading(cell, "winner")) and row.any(cell => is_heading(cell, "loser"))
}

// A spreadsheet writes a blank row as a line of commas.
fn is_blank_row(row: [Text]) -> Bool { row.all(cell => cell.is_blank()) }

// The columns of the first header, which every sheet has to share.
type Columns { winner: Size, loser: Size, count: Size } where winner < count and loser < count

fn parse_header(row: [Text]) -> Columns {
  keys = row.map(cell => heading_key(cell))
  (some(winner), some(loser)) =
    (keys.find("winner"), keys.find("loser")) else fail Problem.missing_header
  if keys.count(key => key == "winner" or key == "loser") > 2 {
    fail Problem.bad_csv(:duplicate_column)
  }

  Columns { winner, loser, count: row.size }
}

// Returns its line and its columns. The first sheet may begin with blank rows, as a later one may.
fn find_first_header(text: Str) -> (Int, Columns) {
  var reader = csv.reader(text, ',')
  while reader.next() {
    if is_blank_row(reader.row) { continue }
    columns = parse_header(reader.row) catch problem { fail BadLine { line: reader.line, problem } }
    return (reader.line, columns)
  }

  fail BadLine { line: 1, problem: :missing_header }
}

fn Columns.agree_with(self, header: [Text]) -> Bool {
  if header.size <= max(@winner, @loser) { return false }

  // A heading past the last column is from a second header, joined on with no line break.
  extra = header[min(@count, header.size)..]
  if extra.any(cell => is_heading(cell, "winner") or is_heading(cell, "loser")) { return false }
  is_heading(header[@winner], "winner") and is_heading(header[@loser], "loser")
}

// To CSV, two stray quotes or ditto marks (") enclose one cell, which swallows the rows between
// them. Nothing tells that from a note of several lines, so this goes by the commas on each line.
fn Columns.may_be_joined_rows(self, row: [Text]) -> Bool {
  if not row.any(cell => cell.has('\n')) { return false }

  // Joining the cells gives back the lines as they were typed, apart from their quotes.
  row.join(",").lines().count(line => line.count(",") >= @count - 1) >= 2
}

type Row = blank | header | verdict(Verdict)

fn parse_row(row: [Text], columns: Columns, edit roster: Roster) -> Row {
  claim if succeeds {
    (result is :blank) == is_blank_row(row)
      and (result is :verdict(_)) == not (has_both_headings(row) or is_blank_row(row))
  }

  // A blank row adds no finalist, and stops the run only if it may be several rows.
  claim if is_blank_row(row) {
    fails == columns.may_be_joined_rows(row) and identical(roster, old roster)
  }

  claim if succeeds and result is :verdict(verdict) {
    row.size == columns.count
      and roster.is_named(verdict.winner, row[columns.winner])
      and roster.is_named(verdict.loser, row[columns.loser])
  }

  claim roster.extends(old roster)

  if columns.may_be_joined_rows(row) { fail Problem.joined_rows }
  if is_blank_row(row) { return :blank }
  if has_both_headings(row) {
    if not columns.agree_with(row) { fail Problem.different_header }
    return :header
  }

  if row.size != columns.count { fail Problem.bad_csv(:wrong_cell_count) }
  :verdict(roster.parse_verdict(row[columns.winner], row[columns.loser]))
}

const byte_order_mark = "\u{feff}"

fn can_start_sheet(text: Str) -> Bool {
  // An empty sheet has at most blank lines before the next one's mark, or the end of the input.
  if text.is_empty() or text.starts_with(byte_order_mark) { return true }
  if text.starts_with("\n") or text.starts_with("\r\n") { return true }

  var reader = csv.reader(text, ',')
  has_row = reader.next() catch _ { false }  // Malformed CSV is reported when the rows are read.
  has_row and (has_both_headings(reader.row) or is_blank_row(reader.row))
}

// Removes the byte order mark from the start of each sheet. The CSV reader only skips one at the
// top, and would refuse a quote or a blank line after any other.
fn without_sheet_marks(text: Str) -> Text {
  var unmarked = "", rest = text
  while rest.cut_text(byte_order_mark) is (before, some(after)) {
    unmarked.add(before)
    starts_line = unmarked.is_empty() or unmarked.ends_with("\n")
    if not (starts_line and can_start_sheet(after)) { unmarked.add(byte_order_mark) }
    rest = after
  }

  unmarked.add(rest)
  unmarked
}

// Reads CSV that has the columns winner and loser. Any other columns are ignored. It may be several
// sheets joined end to end, each with its own header.
pub fn parse_verdicts(text: Str, take roster: Roster = Roster.open()) -> Reading {
  unmarked = without_sheet_marks(text)
  (verdicts, sheets) = parse_sheets(unmarked, edit roster) catch csv.ParseError(e) {
    fail BadLine { line: e.line, problem: :bad_csv(e.kind) }
  }

  Reading { contest: roster.contest(verdicts), repeats: repeats.find(sheets) }
}

fn parse_sheets(text: Str, edit roster: Roster) -> (List<Verdict>, List<Sheet>) {
  claim if succeeds {
    every verdict in result.0 {
      verdict.winner < roster.finalists.size and verdict.loser < roster.finalists.size
    }
  }

  (first_line, columns) = find_first_header(text)
  var verdicts = List<Verdict>(), sheets = List<Sheet>(), sheet = Sheet { line: first_line }

  // A named reader would refuse a header of another width before it could be recognized. This one
  // begins at the top, so that the first header and the rows above it are checked like any others.
  var reader = csv.reader(text, ',')
  while reader.next() {
    row = parse_row(reader.row, columns, edit roster) catch problem {
      fail BadLine { line: reader.line, problem }
    }

    match row {
      :blank => {}
      :header => if reader.line > first_line {
        sheets.push(replace(edit sheet, Sheet { line: reader.line }))
      }
      :verdict(verdict) => {
        verdicts.push(verdict)
        sheet.add(reader.row)
      }
    }
  }

  sheets.push(sheet)
  (verdicts, sheets)
}
