// Tells whether a row of cells is blank, a header or a verdict, and refuses any other.
import ./judging { Verdict }
import ./names { heading_key }
import ./problems { Problem }
import ./roster { Roster }

pub fn is_heading(cell: Str, heading: Str) -> Bool {
  // Every cell of the input comes here, so its ASCII letters rule most out before a key is made.
  if cell.bytes.any(byte => byte.is_letter() and not heading.has(byte.lower_ascii())) {
    return false
  }

  cell.bytes.any(byte => byte.is_letter()) and heading_key(cell) == heading
}

pub fn has_both_headings(row: [Text]) -> Bool {
  row.any(cell => is_heading(cell, "winner")) and row.any(cell => is_heading(cell, "loser"))
}

// A spreadsheet writes a blank row as a line of commas.
pub fn is_blank_row(row: [Text]) -> Bool { row.all(cell => cell.is_blank()) }

// The columns of the first header, which every sheet has to share.
pub data Columns { winner: Size, loser: Size, count: Size } where winner < count and loser < count

pub fn parse_header(row: [Text]) -> Columns {
  keys = row.map(cell => heading_key(cell))
  (some(winner), some(loser)) =
    (keys.find("winner"), keys.find("loser")) else fail Problem.missing_header
  if keys.count(key => key == "winner" or key == "loser") > 2 {
    fail Problem.bad_csv(:duplicate_column)
  }

  Columns { winner, loser, count: row.size }
}

fn Columns.agree_with(self, header: [Text]) -> Bool {
  if header.size <= max(@winner, @loser) { return false }

  // A heading past the last column is from a second header, joined on with no line break.
  extra = header[min(@count, header.size)..]
  if extra.any(cell => is_heading(cell, "winner") or is_heading(cell, "loser")) { return false }
  is_heading(header[@winner], "winner") and is_heading(header[@loser], "loser")
}

// To CSV, two stray quotes or ditto marks (") enclose one cell, which swallows the rows between
// them. Nothing tells that from a note of several lines, so this goes by the commas on each line.
fn Columns.may_be_joined_rows(self, row: [Text]) -> Bool {
  if not row.any(cell => cell.has('\n')) { return false }

  // Joining the cells gives back the lines as they were typed, apart from their quotes.
  row.join(",").lines().count(line => line.count(",") >= @count - 1) >= 2
}

pub type Row = blank | header | verdict(Verdict)

pub fn parse_row(row: [Text], columns: Columns, edit roster: Roster) -> Row {
  claim if succeeds {
    (result is :blank) == is_blank_row(row)
      and (result is :verdict(_)) == not (has_both_headings(row) or is_blank_row(row))
  }

  // A blank row adds no finalist, and stops the run only if it may be several rows.
  claim if is_blank_row(row) {
    fails == columns.may_be_joined_rows(row) and identical(roster, old roster)
  }

  claim if succeeds and result is :verdict(verdict) {
    row.size == columns.count
      and roster.is_named(verdict.winner, row[columns.winner])
      and roster.is_named(verdict.loser, row[columns.loser])
  }

  claim roster.extends(old roster)

  if columns.may_be_joined_rows(row) { fail Problem.joined_rows }
  if is_blank_row(row) { return :blank }
  if has_both_headings(row) {
    if not columns.agree_with(row) { fail Problem.different_header }
    return :header
  }

  if row.size != columns.count { fail Problem.bad_csv(:wrong_cell_count) }
  :verdict(roster.parse_verdict(row[columns.winner], row[columns.loser]))
}
