// Finds the sheets that may have been joined twice.
import csv

// A header, and the rows down to the next one. Equal text in `rows` means equal cells.
pub data Sheet {
  line: Int,        // of the header
  rows: Text = "",  // those that aren't blank, notes and all, as CSV that's written one way
}

// The lines of a sheet's header, and of the earliest sheet's that has the same rows.
pub data Repeat { line: Int, original: Int }

pub fn Sheet.add(edit self, row: [Text]) { csv.add_exact_row(edit @rows, row, ',') }

pub fn Repeat.message(self) -> Text {
  "line {@line}: this sheet repeats the one at line {@original}"
}

// The sheet at `at` repeats the earliest one above it that has the same rows, if it has any.
spec fn repeat_at(sheets: [Sheet], at: Int) -> Repeat? {
  sheet = try sheets.get(at)
  if sheet.rows.is_empty() { return none }
  original = try sheets[..at].first_where(earlier => earlier.rows == sheet.rows)
  Repeat { line: sheet.line, original: original.line }
}

pub fn find(sheets: [Sheet]) -> List<Repeat> {
  claim never panics
  claim terminates
  claim result == range_list(0, sheets.size).filter_map(at => repeat_at(sheets, at))

  var first_lines = Map<Str, Int>(), repeats = List<Repeat>()
  for at, sheet in sheets {
    invariant repeats == range_list(0, at).filter_map(done => repeat_at(sheets, done))
    invariant every rows: Str {
      rows.is_empty()
        or first_lines.get(rows) == sheets[..at].first_where(done => done.rows == rows)?.line
    }

    if sheet.rows.is_empty() { continue }
    match first_lines.get(sheet.rows) {
      some(original) => repeats.push(Repeat { line: sheet.line, original })
      none => first_lines[sheet.rows] = sheet.line
    }
  }

  repeats
}
