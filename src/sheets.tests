// Tests that sheets can be joined in any order, and that a bad join never changes a verdict.
import random
import server/scenarios { run_command, write_file }
import ./main { with_tool }
import ./testing/drawn_sheets {
  DrawnSheet, DrawnSheets, Layout, joined, report_on_contenders, verdicts_of,
}
import ./testing/reading { contest_in, error_in, verdicts_in }

// Whole sheets.

test "judges' sheets that are joined give the report of one sheet" with scenarios {
  header = "judge,winner,loser\n"
  ann = "Ann,Atlas,Beacon\nAnn,Beacon,Cinder\nAnn,Cinder,Echo\n"
  bo = "Bo,Atlas,Drift\nBo,Drift,Echo\nBo,Cinder,Atlas\n"
  cy = "Cy,Atlas,Cinder\nCy,Beacon,Echo\n"
  with_tool(() => {
    joined = run_command("", input: "{header}{ann}{header}{bo}{header}{cy}")
    expect joined.stdout.starts_with("Finalists: 5\nVerdicts: 8\n")
    expect joined.stdout.contains("1st  settled  Atlas\n")
    expect joined == run_command("", input: "{header}{ann}{bo}{cy}")
  })
}

test "a later header needn't be in the list of finalists" with scenarios {
  with_tool(() => {
    write_file("finalists.txt", "Atlas\nBeacon\nCinder\n")
    write_file("one.csv", "winner,loser\nAtlas,Beacon\nAtlas,Cinder\n")
    write_file(
      "all.csv",
      [
        "\u{feff}winner,loser,judge\r\nAtlas,Beacon,Ann\r\n",
        "\u{feff}Winner, LOSER ,Name of judge\r\n",
        "\u{feff}winner,loser,judge\r\nAtlas,Cinder,Cy\r\n",
      ].join(""),
    )
    joined = run_command("all.csv --finalists finalists.txt")
    expect joined.stdout.starts_with("Finalists: 3\nVerdicts: 2\n")
    expect joined == run_command("one.csv --finalists finalists.txt")
  })
}

test "joined sheets have just the verdicts that the judges gave" (
  sheets: DrawnSheets,
  layout: Layout,
) {
  text = joined(sheets, layout)
  given = verdicts_of(sheets)
  expect verdicts_in(text) == given
  expect Set.of(contest_in(text).names)
    == Set.of(given.flat_map(((winner, loser)) => [winner, loser]))
}

test "sheets joined in any order give the report of one sheet" (
  sheets: DrawnSheets,
  layout: Layout,
  seed: u64,
) {
  rows = verdicts_of(sheets).map(((winner, loser)) => "{winner},{loser}\n").join("")
  var rng = random.new(seed), shuffled: List<DrawnSheet> = copy sheets
  rng.shuffle(edit shuffled)
  expect report_on_contenders(joined(shuffled, layout))
    == report_on_contenders("winner,loser\n{rows}")
}

test "a spreadsheet's later sheet may begin with a quote or a blank line" {
  header = each("\u{feff}\"winner\",\"loser\"", "\u{feff}\r\nwinner,loser")
  expect verdicts_in("winner,loser\r\nA,B\r\n{header}\r\nB,C\r\n") == [("A", "B"), ("B", "C")]
}

test "a sheet that begins with an empty row can come first or later" {
  sheet = each(",\nwinner,loser\nB,C\n", "\u{feff}\"\",\"\"\r\nwinner,loser\r\nB,C\r\n")
  expect verdicts_in("{sheet}winner,loser\nA,B\n") == [("B", "C"), ("A", "B")]
  expect verdicts_in("winner,loser\nA,B\n{sheet}") == [("A", "B"), ("B", "C")]
}

test "a sheet whose other columns share a heading can come first or later" {
  sheet = "winner,loser,note,Note\nB,C,,\n"
  expect verdicts_in("{sheet}winner,loser,note,room\nA,B,,\n") == [("B", "C"), ("A", "B")]
  expect verdicts_in("winner,loser,note,room\nA,B,,\n{sheet}") == [("A", "B"), ("B", "C")]
}

test "a mistake in a later sheet is refused, with its line in the whole input" {
  above = "winner,loser\nA,B\n\n\u{feff}\"winner\",\"loser\"\nB,C\n"
  expect error_in("{above}C,c\n") == "6: \"C\" is both the winner and the loser"
  (rows, kind) = each(
    ("A\n", csv.ErrorKind.wrong_cell_count),
    (",,x\n", csv.ErrorKind.wrong_cell_count),
    ("winner,\"loser\n", csv.ErrorKind.unclosed_quote),
    ("winner, \"loser\"\n", csv.ErrorKind.bare_quote),
    ("\u{feff}\"A\",C\n", csv.ErrorKind.bare_quote),
  )
  expect error_in(above + rows) == "6: {kind.message()}"
}

// Empty sheets.

test "a spreadsheet's empty sheet can come first or later" {
  (empty, sheet) = ("\u{feff}\r\n", "\u{feff}\"winner\",\"loser\"\r\nA,B\r\n")
  expect verdicts_in(each(empty + sheet, sheet + empty, empty + empty + sheet)) == [("A", "B")]
  expect verdicts_in(sheet + empty + sheet) == [("A", "B"), ("A", "B")]
}

// A file that has no header, because there's nothing in it to see.
type EmptySheet { has_byte_order_mark: Bool, lines_have_crlf: List<Bool> }

fn EmptySheet.csv(self) -> Text {
  mark = if @has_byte_order_mark { "\u{feff}" } else { "" }
  mark + @lines_have_crlf.map(has_crlf => if has_crlf { "\r\n" } else { "\n" }).join("")
}

test "empty sheets change no verdict, wherever they're joined" (
  sheets: DrawnSheets,
  empties: List<EmptySheet>,
  layout: Layout,
) {
  gap = empties.map(empty => empty.csv()).join("")
  for at in 0..=sheets.size {
    text = joined(sheets[..at], layout) + gap + joined(sheets[at..], layout)
    expect verdicts_in(text) == verdicts_of(sheets)
  }
}

// A missing line break between sheets.

test "sheets that run together on one line are refused" {
  expect contest_in("winner,loser\nA,Bwinner,loser\nB,C\n") fails BadLine {
    line: 2,
    problem: :bad_csv(:wrong_cell_count),
  }

  // The second sheet is empty, and the third has its columns the other way round.
  expect contest_in(
    "winner,loser,judge\nA,B,Ann\nwinner,loser,judgeloser,winner,judge\nC,B,Cy\n"
  ) fails BadLine { line: 3, problem: :different_header }
}

fn unmarked(name: Str) -> Text { name.trim_suffix("\u{feff}") }

// The join may be harmless, if the next sheet begins with a blank line.
test "a missing line break between sheets never changes the verdicts" (
  earlier: DrawnSheets,
  later: DrawnSheets,
  layout: Layout,
  later_layout: Layout?,
) {
  above = joined(earlier, layout).trim_suffix("\n").trim_suffix("\r")
  found = verdicts_in(above + joined(later, later_layout else layout)) catch _ { return }

  // Its byte order mark can then end up on a name, which is still the same project's.
  expect found.map(((won, lost)) => (unmarked(won), unmarked(lost))) == verdicts_of(earlier + later)
}
