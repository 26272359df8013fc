import random
import ./input { Reading, parse_roster }
import ./repeats { Repeat }
import ./report
import ./testing/drawn_sheets { Contender, DrawnSheet, DrawnSheets, Layout, joined, verdicts_of }
import ./testing/reading { contest_in, error_in, verdicts_in }

test "joined sheets have just the verdicts that the judges gave" (
  sheets: DrawnSheets,
  layout: Layout,
) {
  text = joined(sheets, layout)
  given = verdicts_of(sheets)
  expect verdicts_in(text) == given
  expect Set.of(contest_in(text).names)
    == Set.of(given.flat_map(((winner, loser)) => [winner, loser]))
}

// A file that has no header, because there's nothing in it to see.
type EmptySheet { has_byte_order_mark: Bool, lines_have_crlf: List<Bool> }

fn EmptySheet.csv(self) -> Text {
  mark = if @has_byte_order_mark { "\u{feff}" } else { "" }
  mark + @lines_have_crlf.map(has_crlf => if has_crlf { "\r\n" } else { "\n" }).join("")
}

test "empty sheets change no verdict, wherever they're joined" (
  sheets: DrawnSheets,
  empties: List<EmptySheet>,
  layout: Layout,
) {
  gap = empties.map(empty => empty.csv()).join("")
  for at in 0..=sheets.size {
    text = joined(sheets[..at], layout) + gap + joined(sheets[at..], layout)
    expect verdicts_in(text) == verdicts_of(sheets)
  }
}

table BlankCell | text: Str {
  empty         | ""
  spaces        | "   "
  tab           | "\t"
  wide_spaces   | "\u{a0}\u{3000}"
  zero_width    | "\u{200b}"
  quoted        | `""`
  quoted_space  | `" "`
}

// Returns the number that a line gets when another is added under the rows `above`.
fn after_gap(line: Int, above: [Text]) -> Int {
  if line > above.join("").count("\n") { line + 1 } else { line }
}

// The whole input is read again for each position, so a long sheet would be slow.
type ShortSheet = DrawnSheet where it.draws.size <= 5

test "a blank row of any width changes nothing but the line numbers, wherever it's added" (
  sheet: ShortSheet,
  layout: Layout,
  cells: List<BlankCell>,
  has_byte_order_mark: Bool,
) {
  mark = if has_byte_order_mark { "\u{feff}" } else { "" }
  blank_row = "{mark}{cells.map(cell => cell.text).join(",")}{sheet.line_ending()}"
  rows = sheet.rows(layout) + sheet.rows(layout)
  reading = input.parse_verdicts(rows.join(""))
  for at in 0..=rows.size {
    text = rows[..at].join("") + blank_row + rows[at..].join("")
    moved = reading.repeats.map(repeat => {
      Repeat {
        line: after_gap(repeat.line, rows[..at]),
        original: after_gap(repeat.original, rows[..at]),
      }
    })

    expect input.parse_verdicts(text) == Reading { ..reading, repeats: moved }
    expect error_in(text + "x\n").starts_with("{text.count("\n") + 1}: ")
  }
}

fn report_on_contenders(text: Str) -> Text {
  roster = parse_roster(Contender.all.map(contender => contender.title).join("\n"))
  report.render(contest_in(text, roster), 3)
}

test "sheets joined in any order give the report of one sheet" (
  sheets: DrawnSheets,
  layout: Layout,
  seed: u64,
) {
  rows = verdicts_of(sheets).map(((winner, loser)) => "{winner},{loser}\n").join("")
  var rng = random.new(seed), shuffled: List<DrawnSheet> = copy sheets
  rng.shuffle(edit shuffled)
  expect report_on_contenders(joined(shuffled, layout))
    == report_on_contenders("winner,loser\n{rows}")
}

test "a sheet with other columns is refused at its header" (
  earlier: DrawnSheets,
  layout: Layout,
  odd: DrawnSheet,
  odd_layout: Layout,
) {
  if odd_layout == layout { return }
  above = joined(earlier, layout)
  header_line = above.count("\n") + odd.top_rows.lines.size + 1
  _ = contest_in(above + odd.csv(odd_layout)) catch BadLine { line, problem } {
    expect line == header_line
    expect problem.message().starts_with("this header differs from the first")
    return
  }

  panic("the sheets were accepted")
}

// Rows that can't be understood as a verdict.
table Mistake     | winner: Str | loser: Str    | judge: Str {
  no_winner       | ""          | "Atlas"       | ""
  no_loser        | "Atlas"     | " "           | ""
  only_a_judge    | ""          | ""            | "Ann"
  invisible_name  | "\u{ad}"    | "Atlas"       | "Ann"
  control_in_name | "Atlas"     | "Clo\u{7}ser" | "Ann"
  beats_itself    | "Atlas"     | " ATLAS"      | "Ann"
  heading_twice   | "Winner"    | "Winner"      | "Ann"
  misspelled      | "Atlas"     | "Closr"       | "Ann"
  unquoted_comma  | "Atlas"     | "Closer"      | "Smith, Ann"
  quote_in_a_cell | "Atlas"     | "Closer"      | `Ann "A" Smith`
}

test "one row that can't be understood is refused, wherever it is" (
  earlier: DrawnSheets,
  mistake: Mistake,
  rest_of_sheet: List<Bool>,
  later: List<DrawnSheet>,
  layout: Layout,
) {
  above = joined(earlier, layout)
  bad_row = layout.row(mistake.winner, mistake.loser, mistake.judge)
  rows =
    rest_of_sheet.map(is_empty => if is_empty { ",," } else { layout.row("Atlas", "Closer", "Bo") })
  text = "{above}{([bad_row] + rows).join("\n")}\n{joined(later, layout)}"
  _ = report_on_contenders(text) catch BadLine { line, .. } {
    expect line == above.count("\n") + 1
    return
  }

  panic("the row was accepted")
}

fn unmarked(name: Str) -> Text { name.trim_suffix("\u{feff}") }

// The join may be harmless, if the next sheet begins with a blank line.
test "a missing line break between sheets never changes the verdicts" (
  earlier: DrawnSheets,
  later: DrawnSheets,
  layout: Layout,
  later_layout: Layout?,
) {
  above = joined(earlier, layout).trim_suffix("\n").trim_suffix("\r")
  found = verdicts_in(above + joined(later, later_layout else layout)) catch _ { return }

  // Its byte order mark can then end up on a name, which is still the same project's.
  expect found.map(((won, lost)) => (unmarked(won), unmarked(lost))) == verdicts_of(earlier + later)
}
