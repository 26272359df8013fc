// Reads the list of finalists and the verdicts.
import csv
import ./names { parse_name }
import ./problems { BadLine }
import ./repeats { Repeat }
import ./roster { Contest, Roster }
import ./rows { is_blank_row }
import ./sheets { parse_sheets, without_sheet_marks }

// All that the sheets say. The contest has every verdict, including those of the repeats.
pub data Reading { contest: Contest, repeats: List<Repeat> }

// The list isn't CSV, but a spreadsheet writes its blank rows as if it were.
fn is_blank_line(line: Str) -> Bool {
  if line.is_blank() { return true }
  rows = csv.rows(without_sheet_marks(line), ',') catch _ { return false }  // It's a name.
  rows.all(row => is_blank_row(row))
}

// Reads a list with one name on each line.
pub fn parse_roster(text: Str) -> Roster {
  var roster = Roster.closed()
  for index, line in text.lines() {
    if is_blank_line(line) { continue }
    _ = roster.add(parse_name(line)) catch problem { fail BadLine { line: index + 1, problem } }
  }

  roster
}

// Reads CSV that has the columns winner and loser. Any other columns are ignored. It may be several
// sheets joined end to end, each with its own header.
pub fn parse_verdicts(text: Str, take roster: Roster = Roster.open()) -> Reading {
  unmarked = without_sheet_marks(text)
  (verdicts, sheets) = parse_sheets(unmarked, edit roster) catch csv.ParseError(e) {
    fail BadLine { line: e.line, problem: :bad_csv(e.kind) }
  }

  Reading { contest: roster.contest(verdicts), repeats: repeats.find(sheets) }
}
