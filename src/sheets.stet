// Splits the input into the sheets that it was joined from, and collects their verdicts.
import csv
import ./judging { Verdict }
import ./problems { BadLine }
import ./repeats { Sheet }
import ./roster { Roster }
import ./rows { Columns, has_both_headings, is_blank_row, parse_header, parse_row }

const byte_order_mark = "\u{feff}"

fn can_start_sheet(text: Str) -> Bool {
  // An empty sheet has at most blank lines before the next one's mark, or the end of the input.
  if text.is_empty() or text.starts_with(byte_order_mark) { return true }
  if text.starts_with("\n") or text.starts_with("\r\n") { return true }

  var reader = csv.reader(text, ',')
  has_row = reader.next() catch _ { false }  // Malformed CSV is reported when the rows are read.
  has_row and (has_both_headings(reader.row) or is_blank_row(reader.row))
}

// Removes the byte order mark from the start of each sheet. The CSV reader only skips one at the
// top, and would refuse a quote or a blank line after any other.
pub fn without_sheet_marks(text: Str) -> Text {
  var unmarked = "", rest = text
  while rest.cut_text(byte_order_mark) is (before, some(after)) {
    unmarked.add(before)
    starts_line = unmarked.is_empty() or unmarked.ends_with("\n")
    if not (starts_line and can_start_sheet(after)) { unmarked.add(byte_order_mark) }
    rest = after
  }

  unmarked.add(rest)
  unmarked
}

// Returns its line and its columns. The first sheet may begin with blank rows, as a later one may.
fn find_first_header(text: Str) -> (Int, Columns) {
  var reader = csv.reader(text, ',')
  while reader.next() {
    if is_blank_row(reader.row) { continue }
    columns = parse_header(reader.row) catch problem { fail BadLine { line: reader.line, problem } }
    return (reader.line, columns)
  }

  fail BadLine { line: 1, problem: :missing_header }
}

// `text` has been through `without_sheet_marks`.
pub fn parse_sheets(text: Str, edit roster: Roster) -> (List<Verdict>, List<Sheet>) {
  claim if succeeds {
    every verdict in result.0 {
      verdict.winner < roster.finalists.size and verdict.loser < roster.finalists.size
    }
  }

  (first_line, columns) = find_first_header(text)
  var verdicts = List<Verdict>(), sheets = List<Sheet>(), sheet = Sheet { line: first_line }

  // A named reader would refuse a header of another width before it could be recognized. This one
  // begins at the top, so that the first header and the rows above it are checked like any others.
  var reader = csv.reader(text, ',')
  while reader.next() {
    row = parse_row(reader.row, columns, edit roster) catch problem {
      fail BadLine { line: reader.line, problem }
    }

    match row {
      :blank => {}
      :header => if reader.line > first_line {
        sheets.push(replace(edit sheet, Sheet { line: reader.line }))
      }
      :verdict(verdict) => {
        verdicts.push(verdict)
        sheet.add(reader.row)
      }
    }
  }

  sheets.push(sheet)
  (verdicts, sheets)
}
