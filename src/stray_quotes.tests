// Tests that stray quotes and ditto marks never join two rows, and that a note of several lines is
// refused only if it could be rows that they joined.
import server/scenarios { run_command, write_file }
import ./main { with_tool }
import ./problems { BadLine }
import ./testing/drawn_sheets { Layout }
import ./testing/reading { contest_in, error_in, joined_rows_message, verdicts_in }
import ./testing/results { refusal, report_on }

// Ditto marks.

test "ditto marks get a message and no report" with scenarios {
  rows = each(
    "\",Beacon,Atlas\n\",Beacon,Cinder\n",
    "Bo,\",Cinder\nBo,\",Drift\n",
    "Bo,Cinder,\"\nBo,Drift,\"\n",
  )
  with_tool(() => {
    expect run_command("", input: "judge,winner,loser\nAnn,Atlas,Beacon\n{rows}")
      == refusal(1, "standard input: line 3: {joined_rows_message}")
  })
}

// Quotes pair up across cells and lines, so this tries every choice of cells in three rows.
test "a sheet with ditto marks is refused, wherever they are" {
  layout = each(
    Layout { winner: 0, loser: 1 },
    Layout { winner: 1, loser: 2 },
    Layout { winner: 2, loser: 0 },
  )
  ending = each("\n", "\r\n", "\n\n")
  for marks in 1..(1 << 9) {
    var lines: List<Text> = [layout.row("winner", "loser", "judge")]
    for row in 0..3 {
      words: List<Text> = ["Won {row}", "Lost {row}", "Ann"]
      cells =
        List.filled_by(3, at => if (marks >> (3 * row + at)) & 1 == 1 { `"` } else { words[at] })
      lines.push(layout.row(cells[0], cells[1], cells[2]))
    }

    expect contest_in(lines.join(ending) + ending) fails BadLine { .. }
  }
}

// Stray quotes.

test "stray quotes get a message and no report" with scenarios {
  notes = """
    winner,loser,note
    Atlas,Beacon,"wow
    Beacon,Atlas,
    Beacon,Atlas,so good"
    Beacon,Cinder,

    """
  with_tool(() => {
    write_file("finalists.txt", "Atlas\nBeacon\nCinder\n")
    expect run_command("--finalists finalists.txt", input: notes)
      == refusal(1, "standard input: line 2: {joined_rows_message}")
    expect run_command("", input: "winner,loser\nAtlas,Beacon\n\nAtlas,\"Beacon\nCinder,Drift\"\n")
      == refusal(1, "standard input: line 4: {joined_rows_message}")
  })
}

test "two quotes never lose a row, wherever they fall below the first header" {
  (header, rows) = each(
    ("winner,loser", "A,B\nB,C\n,\n\nwinner,loser\nC,A"),
    ("winner,loser,note", "A,B,x\nB,C,\n,,\n\nwinner,loser,note\nC,A,y"),
    ("judge,loser,room,winner", "x,B,1,A\n,C,,B\n,,,\n\njudge,loser,room,winner\ny,A,2,C"),
  )
  ending = each("\n", "\r\n")
  for close in 0..=rows.size {
    for open in 0..=close {
      quoted = "{rows[..open]}\"{rows[open..close]}\"{rows[close..]}"
      found = verdicts_in("{header}\n{quoted}\n".replace("\n", ending)) catch _ { continue }
      expect found == [("A", "B"), ("B", "C"), ("C", "A")]
    }
  }
}

table Stray | before: Str | after: Str {
  no_quote  | ""          | ""
  opening   | `"`         | ""
  closing   | ""          | `"`
}

// Quotes that pair up within a line can make up for the width that a pair across lines adds.
test "any number of stray quotes never lose a verdict" {
  for choices in 0..3.pow(9) {
    var text = "winner,loser,note\n"
    for at, word in ["A", "B", "x", "B", "C", "y", "C", "A", "z"] {
      stray = Stray.all[choices / 3.pow(at) % 3]
      text.add("{stray.before}{word}{stray.after}{if at % 3 == 2 { "\n" } else { "," }}")
    }

    found = verdicts_in(text) catch _ { continue }
    expect found == [("A", "B"), ("B", "C"), ("C", "A")]
  }
}

// Notes of several lines.

test "a note may have several lines, unless two of them could be rows" with scenarios {
  accepted = """
    winner,loser,note
    Atlas,Beacon,"Close, very close,
    but Atlas ran, at least"
    Beacon,Cinder,"
    fast,"
    Atlas,Cinder,"\"\""

    """
  refused = "winner,loser,note\nAtlas,Beacon,\nBeacon,Cinder,\"Good demo\nquick, clear, funny\"\n"
  with_tool(() => {
    expect run_command("", input: accepted)
      == report_on(["Atlas", "Beacon", "Cinder"], [(0, 1), (1, 2), (0, 2)])
    expect run_command("", input: refused)
      == refusal(1, "standard input: line 3: {joined_rows_message}")
  })
}

test "a line with too few commas to be a row is part of the note" with scenarios {
  with_tool(() => {
    expect run_command("", input: "winner,loser,note\nAtlas,Beacon,\"wow\nBeacon,Atlas\"\n")
      == run_command("", input: "winner,loser\nAtlas,Beacon\n")
  })
}

// Some of these look like rows.
table NoteLine | text: Str {
  blank        | ""
  words        | "Ann and Bo"
  comma        | ","
  listing      | "quick, clear,"
  verdict      | "Ann,Closer,Atlas"
  header       | "judge,loser,winner"
  long_listing | "a, b, c, d, e"
  ditto        | `""`
}

type SpareColumns = Int where 0 <= it <= 2

test "a note is ignored, unless two lines of its row have the commas of a row" (
  lines: List<NoteLine>,
  layout: Layout,
  spare_columns: SpareColumns,
  has_crlf: Bool,
) {
  note = "\"{lines.map(line => line.text).join(if has_crlf { "\r\n" } else { "\n" })}\""
  padding = ",".repeat(spare_columns)
  header = layout.row("winner", "loser", "note") + padding
  verdict = layout.row("Atlas", "Closer", "") + padding
  noted_header = layout.row("winner", "loser", note) + padding
  noted_verdict = layout.row("Atlas", "Closer", note) + padding
  (above, row, below) = each(
    ("", noted_header, verdict),
    ("{header}\n", noted_verdict, ""),
    ("{header}\n{verdict}\n", noted_header, ""),
  )

  text = "{above}{row}\n{below}"
  if row.lines().count(line => line.count(",") >= header.count(",")) < 2 {
    expect verdicts_in(text) == [("Atlas", "Closer")]
  } else {
    expect error_in(text) == "{above.count("\n") + 1}: {joined_rows_message}"
  }
}

test "a blank row of several lines is refused only if two of them have the commas of a row" {
  sheet = "winner,loser,note\nA,B,\n"
  (above, below) = each(("", sheet), (sheet, ""))
  expect verdicts_in("{above},,,\"\n\",\n{below}") == [("A", "B")]
  expect error_in("{above},,\"\n\",,\n{below}") == "{above.count("\n") + 1}: {joined_rows_message}"
}
