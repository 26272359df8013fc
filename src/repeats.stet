// Finds the sheets that may have been joined twice.
import csv

// A header, and the rows down to the next one.
pub data Sheet {
  line: Int,            // of the header
  verdicts: Text = "",  // as CSV that's written one way, so equal text means equal cells
}

// The lines of a sheet's header, and of the earliest sheet's that has the same rows.
pub data Repeat { line: Int, original: Int }

pub fn Sheet.add(edit self, row: [Text]) { csv.add_exact_row(edit @verdicts, row, ',') }

pub fn Repeat.message(self) -> Text {
  "line {@line}: this sheet repeats the one at line {@original}"
}

pub fn find(sheets: [Sheet]) -> List<Repeat> {
  var first_lines = Map<Str, Int>(), repeats = List<Repeat>()
  for sheet in sheets {
    if sheet.verdicts.is_empty() { continue }
    match first_lines.get(sheet.verdicts) {
      some(original) => repeats.push(Repeat { line: sheet.line, original })
      none => first_lines[sheet.verdicts] = sheet.line
    }
  }

  repeats
}
