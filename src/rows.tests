// Tests which rows are verdicts, headers or blank, and which are refused.
import server/scenarios { run_command }
import ./input { Reading }
import ./main { with_tool }
import ./problems { BadLine }
import ./repeats { Repeat }
import ./testing/drawn_sheets { DrawnSheet, DrawnSheets, Layout, joined, report_on_contenders }
import ./testing/reading { contest_in, error_in, verdicts_in }
import ./testing/results { refusal, report_on }

// Verdicts.

test "every verdict is kept, including repeats and opposites" {
  expect verdicts_in("winner,loser\nC,A\nC,A\nA,C\nB,C")
    == [("C", "A"), ("C", "A"), ("A", "C"), ("B", "C")]
}

test "a spreadsheet's export is read" {
  text = "\u{feff}winner,loser\r\n\"Eat, Sleep\",#1\r\n\r\n,\r\n"
  expect verdicts_in(text) == [("Eat, Sleep", "#1")]
}

test "a verdict that can't be understood is refused, with its line" {
  expect error_in(each("", "A,B\n", "winner,judge\n"))
    == "1: expected a header with the columns winner and loser"
  expect error_in("winner,loser\nA,B\n\nA, \n") == "4: a project's name is blank"
  expect error_in("judge,winner,loser\nAnn,,\n") == "2: a project's name is blank"
  expect error_in("winner,loser\nA,a\n") == "2: \"A\" is both the winner and the loser"
  expect error_in("winner,loser\nA,\u{1b}[2J\n") == "2: a project's name has a control character"
  expect contest_in(each("winner,loser\nA\n", "winner,loser\nA,B,C\n")) fails BadLine {
    line: 2,
    problem: :bad_csv(:wrong_cell_count),
  }

  expect contest_in("winner,loser,Winner\n") fails BadLine {
    line: 1,
    problem: :bad_csv(:duplicate_column),
  }
}

test "every verdict has as many cells as the first header" {
  expect contest_in("winner,loser\nA,B\nwinner,loser,judge\nB,C,Bo\n") fails BadLine {
    line: 4,
    problem: :bad_csv(:wrong_cell_count),
  }
}

// Rows that can't be understood as a verdict.
table Mistake     | winner: Str | loser: Str    | judge: Str {
  no_winner       | ""          | "Atlas"       | ""
  no_loser        | "Atlas"     | " "           | ""
  only_a_judge    | ""          | ""            | "Ann"
  invisible_name  | "\u{ad}"    | "Atlas"       | "Ann"
  control_in_name | "Atlas"     | "Clo\u{7}ser" | "Ann"
  beats_itself    | "Atlas"     | " ATLAS"      | "Ann"
  heading_twice   | "Winner"    | "Winner"      | "Ann"
  misspelled      | "Atlas"     | "Closr"       | "Ann"
  unquoted_comma  | "Atlas"     | "Closer"      | "Smith, Ann"
  quote_in_a_cell | "Atlas"     | "Closer"      | `Ann "A" Smith`
}

test "one row that can't be understood is refused, wherever it is" (
  earlier: DrawnSheets,
  mistake: Mistake,
  rest_of_sheet: List<Bool>,
  later: List<DrawnSheet>,
  layout: Layout,
) {
  above = joined(earlier, layout)
  bad_row = layout.row(mistake.winner, mistake.loser, mistake.judge)
  rows =
    rest_of_sheet.map(is_empty => if is_empty { ",," } else { layout.row("Atlas", "Closer", "Bo") })
  text = "{above}{([bad_row] + rows).join("\n")}\n{joined(later, layout)}"
  _ = report_on_contenders(text) catch BadLine { line, .. } {
    expect line == above.count("\n") + 1
    return
  }

  panic("the row was accepted")
}

test "damaged input is read or refused, with no panic" (position: u16, new_byte: u8?) {
  var bytes = copy "judge,winner,loser\r\nAnn,\"A, \"\"a\"\"\",Bé\n,,\nBo,Bé,C\n".bytes
  at = Int(position) % bytes.size
  if new_byte is some(byte) { bytes[at] = byte } else { bytes.truncate(at) }
  _ = error_in(bytes.utf8_lossy())
}

// Headers.

test "columns are found by their headings" {
  expect verdicts_in("Judge, Loser ,WINNER\nAnn,A,B\n") == [("B", "A")]
}

test "the header has to be the first row that isn't empty" {
  expect error_in(",\n\nA,B\nwinner,loser\n")
    == "3: expected a header with the columns winner and loser"
  expect error_in(",\n") == "1: expected a header with the columns winner and loser"
  expect contest_in(",,\nloser,winner,Loser\n") fails BadLine {
    line: 2,
    problem: :bad_csv(:duplicate_column),
  }
}

test "headers alone are no verdicts" with scenarios {
  with_tool(() => {
    expect run_command("", input: "winner,loser\nwinner,loser\n")
      == refusal(1, "standard input: there are no verdicts")
  })
}

test "a project may be called Winner or Loser" {
  expect verdicts_in("winner,loser\nWinner,Atlas\nwinner,loser\nAtlas,Loser\n")
    == [("Winner", "Atlas"), ("Atlas", "Loser")]
}

test "a header is a row that has both headings" {
  expect verdicts_in("winner,loser\nWinner,Loser\nlooser,winner\nA,B\n")
    == [("looser", "winner"), ("A", "B")]
}

test "Winner against Loser is a header, unless a name is in curly quotes" with scenarios {
  with_tool(() => {
    expect run_command("", input: "winner,loser\nWinner,Loser\n“Winner”,Loser\nAtlas,Winner\n")
      == report_on(["Atlas", "Loser", "Winner"], [(2, 1), (0, 2)])
  })
}

test "a heading in quotes of its own isn't a heading" {
  expect error_in(each("“winner”,“loser”\nA,B\n", "\"\"\"winner\"\"\",loser\nA,B\n"))
    == "1: expected a header with the columns winner and loser"
  expect verdicts_in("winner,loser\n“Winner”,Loser\nA,Winner\n")
    == [("Winner", "Loser"), ("A", "Winner")]
}

test "a later header's other cells make no difference" {
  header = each("winner,loser", "winner,loser,,", "winner,loser,Winner", "winner,loser,\u{1b}")
  expect verdicts_in("winner,loser,judge\nA,B,Ann\n{header}\nB,C,Bo\n") == [("A", "B"), ("B", "C")]
}

test "both headings in other columns are refused, however wide the row is" {
  header =
    each("winner,loser", "judge,loser,winner", "winner,judge,loser", "round,judge,winner,loser")
  expect contest_in("judge,winner,loser\nAnn,A,B\n{header}\n") fails BadLine {
    line: 3,
    problem: :different_header,
  }
}

test "a header that differs from the first gets a message and no report" with scenarios {
  differs = "this header differs from the first: winner and loser have to be in the same columns"
  with_tool(() => {
    expect run_command("", input: "winner,loser\nAtlas,Beacon\nloser,winner\nCinder,Beacon\n")
      == refusal(1, "standard input: line 3: {differs}")
    expect run_command("", input: """
      judge,winner,loser
      Ann,Atlas,Beacon
      judge,winner,loser
      Bo,Beacon,Cinder
      winner,loser,judge
      Atlas,Cinder,Cy

      """)
      == refusal(1, "standard input: line 5: {differs}")
  })
}

test "a sheet with other columns is refused at its header" (
  earlier: DrawnSheets,
  layout: Layout,
  odd: DrawnSheet,
  odd_layout: Layout,
) {
  if odd_layout == layout { return }
  above = joined(earlier, layout)
  header_line = above.count("\n") + odd.top_rows.lines.size + 1
  _ = contest_in(above + odd.csv(odd_layout)) catch BadLine { line, problem } {
    expect line == header_line
    expect problem.message().starts_with("this header differs from the first")
    return
  }

  panic("the sheets were accepted")
}

// Blank rows.

test "blank rows of any width are skipped" with scenarios {
  with_tool(() => {
    expect run_command("", input: ",,,\nwinner,loser\nAtlas,Beacon\n   \nBeacon,Cinder\n , ,,\n")
      == report_on(["Atlas", "Beacon", "Cinder"], [(0, 1), (1, 2)])
  })
}

test "a row that has only a soft hyphen isn't blank" with scenarios {
  with_tool(() => {
    expect run_command("", input: "winner,loser\nAtlas,Beacon\n,\n\u{ad},\n")
      == refusal(1, "standard input: line 4: a project's name is blank")
  })
}

table BlankCell | text: Str {
  empty         | ""
  spaces        | "   "
  tab           | "\t"
  wide_spaces   | "\u{a0}\u{3000}"
  zero_width    | "\u{200b}"
  quoted        | `""`
  quoted_space  | `" "`
}

// Returns the number that a line gets when another is added under the rows `above`.
fn after_gap(line: Int, above: [Text]) -> Int {
  if line > above.join("").count("\n") { line + 1 } else { line }
}

// The whole input is read again for each position, so a long sheet would be slow.
type ShortSheet = DrawnSheet where it.draws.size <= 5

test "a blank row of any width changes nothing but the line numbers, wherever it's added" (
  sheet: ShortSheet,
  layout: Layout,
  cells: List<BlankCell>,
  has_byte_order_mark: Bool,
) {
  mark = if has_byte_order_mark { "\u{feff}" } else { "" }
  blank_row = "{mark}{cells.map(cell => cell.text).join(",")}{sheet.line_ending()}"
  rows = sheet.rows(layout) + sheet.rows(layout)
  reading = input.parse_verdicts(rows.join(""))
  for at in 0..=rows.size {
    text = rows[..at].join("") + blank_row + rows[at..].join("")
    moved = reading.repeats.map(repeat => {
      Repeat {
        line: after_gap(repeat.line, rows[..at]),
        original: after_gap(repeat.original, rows[..at]),
      }
    })

    expect input.parse_verdicts(text) == Reading { ..reading, repeats: moved }
    expect error_in(text + "x\n").starts_with("{text.count("\n") + 1}: ")
  }
}
