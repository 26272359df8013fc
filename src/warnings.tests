// Tests which warnings a run gives, and that they change nothing else.
import server/scenarios { CommandResult, run_command, start_command, write_file }
import ./main { chain, with_tool }
import ./testing/results { refusal, report_on, unjudged_warning }

fn repeat_warning(line: Int, original: Int) -> Text {
  "prizes: warning: standard input: line {line}: this sheet repeats the one at line {original}\n"
}

test "a warning names its file, and comes only with a report" with scenarios {
  with_tool(() => {
    write_file("twice.csv", chain + chain)
    write_file("finalists.txt", "F\nA\nB\nC\nD\nE\n")
    expect run_command("twice.csv -f finalists.txt").stderr
      == "prizes: warning: twice.csv: line 5: this sheet repeats the one at line 1\n"
        + unjudged_warning("E")
        + unjudged_warning("F")
    expect run_command("twice.csv -f finalists.txt -p 7")
      == refusal(2, "--prizes is 7, but there are only 6 places")
    expect run_command("-f finalists.txt", input: "{chain}{chain}{chain}D,\n")
      == refusal(1, "standard input: line 13: a project's name is blank")

    process = start_command("twice.csv -f finalists.txt")
    process.close_output()
    expect process.wait_for_exit(1m) == 3
    expect not process.stderr().contains("warning")
  })
}

// A finalist that no verdict names.

test "a heading in the list of finalists is a finalist, and gets a warning" with scenarios {
  stdout = report_on(["Atlas", "Beacon", "Cinder", "Project"], [(0, 1), (1, 2)]).stdout
  with_tool(() => {
    write_file("finalists.txt", "Project\nAtlas\nBeacon\nCinder\n")
    expect run_command(
      "--finalists finalists.txt",
      input: "winner,loser\nAtlas,Beacon\nBeacon,Cinder\n",
    ) == CommandResult { stdout, stderr: unjudged_warning("Project") }
  })
}

// A sheet that repeats an earlier one.

test "a second copy of a sheet still counts, but gets a warning" with scenarios {
  ann = "judge,winner,loser\nAnn,Atlas,Beacon\n"
  bo = "judge,winner,loser\nBo,Beacon,Atlas\n"
  stdout = report_on(["Atlas", "Beacon"], [(0, 1), (1, 0), (0, 1)]).stdout
  with_tool(() => {
    expect run_command("", input: ann + bo + ann)
      == CommandResult { stdout, stderr: repeat_warning(5, 1) }
  })
}

test "a copy that was saved another way gets a warning too, and widens the margins" with scenarios {
  sheets: List<Text> = [
    "judge,winner,loser\nAnn,Atlas,Beacon\n",
    "judge,winner,loser\nBo,Beacon,Atlas\n",
    "judge,winner,loser\nAnn,Atlas,Beacon\n",
    "\u{feff},,\r\nName,Winner,Loser\r\n\r\n\"Ann\",\"Atlas\",\"Beacon\"\r\n",
  ]

  report = report_on(["Atlas", "Beacon"], [(0, 1), (1, 0), (0, 1), (0, 1)]).stdout
  stdout = """
    {report}
    No comparison is needed, since every prize is settled.

    Margins of the settled prizes
    1st: Atlas, margin 2, challenged by Beacon
    2nd: Beacon, margin 2, challenged by Atlas

    """
  stderr = """
    prizes: warning: all.csv: line 5: this sheet repeats the one at line 1
    prizes: warning: all.csv: line 8: this sheet repeats the one at line 1

    """
  with_tool(() => {
    write_file("all.csv", sheets.join(""))
    expect run_command("all.csv --next") == CommandResult { stdout, stderr }
  })
}

// The cells under judge,note,winner,loser. No two rows are the same, though most come close.
table NearRow | cells: List<Text> {
  usual       | ["Ann", "", "Atlas", "Beacon"]
  opposite    | ["Ann", "", "Beacon", "Atlas"]
  other_judge | ["Bo", "", "Atlas", "Beacon"]
  shouted     | ["Ann", "", "ATLAS", "Beacon"]
  spaced      | ["Ann", " ", "Atlas", "Beacon"]
  shifted     | ["An", "n", "Atlas", "Beacon"]
  early_comma | ["Ann,", "", "Atlas", "Beacon"]
  late_comma  | ["Ann", ",", "Atlas", "Beacon"]
  two_lines   | ["Ann", "\n", "Atlas", "Beacon"]
}

// How a sheet was saved, which makes no difference to whether it repeats another.
type Saving { has_other_header: Bool, has_crlf: Bool, is_quoted: Bool, has_blank_rows: Bool }

fn Saving.csv(self, rows: [NearRow]) -> Text {
  var lines: List<Text> = [
    if @has_other_header { "\u{feff}Name,,WINNER,Loser" } else { "judge,note,winner,loser" },
  ]

  for row in rows {
    cells = row.cells.map(cell => {
      if @is_quoted or cell.has(',') or cell.has('\n') { "\"{cell}\"" } else { cell }
    })

    lines.push(cells.join(","))
  }

  ending = if @has_crlf { "\r\n" } else { "\n" }
  gap = if @has_blank_rows { "{ending} ,{ending}" } else { "" }
  lines.map(line => line + ending + gap).join("")
}

const plain_saving = Saving {
  has_other_header: false,
  has_crlf: false,
  is_quoted: false,
  has_blank_rows: false,
}

// Runs the command on the sheets, and then on one sheet that has all their rows.
fn expect_repeats_named(sheets: [(List<NearRow>, Saving)]) {
  var text = "", stderr = "", header_lines = List<Int>()
  for at, (rows, saving) in sheets {
    header_lines.push(text.count("\n") + 1)
    text.add(saving.csv(rows))
    if not rows.is_empty()
        and sheets[..at].find_where(earlier => earlier.0 == rows) is some(first) {
      stderr.add(repeat_warning(header_lines[at], header_lines[first]))
    }
  }

  single = run_command("--next", input: plain_saving.csv(sheets.flat_map(sheet => sheet.0)))
  expect run_command("--next", input: text)
    == CommandResult { ..single, stderr: single.stderr + stderr }
}

type NearRows = List<NearRow> where it.size <= 3
type Originals = List<NearRows> where 1 <= it.size <= 4
type Copies = List<(u8, Saving)> where it.size > 0

test "just the sheets that repeat an earlier one get a warning, and the report is the same" (
  originals: Originals,
  copies: Copies,
) with scenarios {
  sheets: List<(List<NearRow>, Saving)> =
    copies.map(((pick, saving)) => (originals[Int(pick) % originals.size], saving))
  with_tool(() => expect_repeats_named(sheets))
}

test "a sheet is no repeat if one cell, or the order or number of its rows, differs"
    with scenarios {
  var sheets = List<(List<NearRow>, Saving)>()
  for first in NearRow.all {
    sheets.push(([first], plain_saving))
    for second in NearRow.all { sheets.push(([first, second], plain_saving)) }
  }

  with_tool(() => {
    expect_repeats_named(sheets)
    expect_repeats_named(sheets + sheets.reversed() + sheets)
  })
}
