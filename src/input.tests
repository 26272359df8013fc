import ./testing/reading { contest_in, error_in, verdicts_in }

test "every verdict is kept, including repeats and opposites" {
  expect verdicts_in("winner,loser\nC,A\nC,A\nA,C\nB,C")
    == [("C", "A"), ("C", "A"), ("A", "C"), ("B", "C")]
}

test "columns are found by their headings" {
  expect verdicts_in("Judge, Loser ,WINNER\nAnn,A,B\n") == [("B", "A")]
}

test "a spreadsheet's export is read" {
  text = "\u{feff}winner,loser\r\n\"Eat, Sleep\",#1\r\n\r\n,\r\n"
  expect verdicts_in(text) == [("Eat, Sleep", "#1")]
}

test "a verdict that can't be understood is refused, with its line" {
  expect error_in(each("", "A,B\n", "winner,judge\n"))
    == "1: expected a header with the columns winner and loser"
  expect error_in("winner,loser\nA,B\n\nA, \n") == "4: a project's name is blank"
  expect error_in("judge,winner,loser\nAnn,,\n") == "2: a project's name is blank"
  expect error_in("winner,loser\nA,a\n") == "2: \"A\" is both the winner and the loser"
  expect error_in("winner,loser\nA,\u{1b}[2J\n") == "2: a project's name has a control character"
  expect contest_in(each("winner,loser\nA\n", "winner,loser\nA,B,C\n")) fails BadLine {
    line: 2,
    problem: :bad_csv(:wrong_cell_count),
  }

  expect contest_in("winner,loser,Winner\n") fails BadLine {
    line: 1,
    problem: :bad_csv(:duplicate_column),
  }
}

test "damaged input is read or refused, with no panic" (position: u16, new_byte: u8?) {
  var bytes = copy "judge,winner,loser\r\nAnn,\"A, \"\"a\"\"\",Bé\n,,\nBo,Bé,C\n".bytes
  at = Int(position) % bytes.size
  if new_byte is some(byte) { bytes[at] = byte } else { bytes.truncate(at) }
  _ = error_in(bytes.utf8_lossy())
}

test "a project may be called Winner or Loser" {
  expect verdicts_in("winner,loser\nWinner,Atlas\nwinner,loser\nAtlas,Loser\n")
    == [("Winner", "Atlas"), ("Atlas", "Loser")]
}

test "a header is a row that has both headings" {
  expect verdicts_in("winner,loser\nWinner,Loser\nlooser,winner\nA,B\n")
    == [("looser", "winner"), ("A", "B")]
}

test "a heading in quotes of its own isn't a heading" {
  expect error_in(each("“winner”,“loser”\nA,B\n", "\"\"\"winner\"\"\",loser\nA,B\n"))
    == "1: expected a header with the columns winner and loser"
  expect verdicts_in("winner,loser\n“Winner”,Loser\nA,Winner\n")
    == [("Winner", "Loser"), ("A", "Winner")]
}

test "a later header's other cells make no difference" {
  header = each("winner,loser", "winner,loser,,", "winner,loser,Winner", "winner,loser,\u{1b}")
  expect verdicts_in("winner,loser,judge\nA,B,Ann\n{header}\nB,C,Bo\n") == [("A", "B"), ("B", "C")]
}

test "a spreadsheet's later sheet may begin with a quote or a blank line" {
  header = each("\u{feff}\"winner\",\"loser\"", "\u{feff}\r\nwinner,loser")
  expect verdicts_in("winner,loser\r\nA,B\r\n{header}\r\nB,C\r\n") == [("A", "B"), ("B", "C")]
}

test "both headings in other columns are refused, however wide the row is" {
  header =
    each("winner,loser", "judge,loser,winner", "winner,judge,loser", "round,judge,winner,loser")
  expect contest_in("judge,winner,loser\nAnn,A,B\n{header}\n") fails BadLine {
    line: 3,
    problem: :different_header,
  }
}

test "sheets that run together on one line are refused" {
  expect contest_in("winner,loser\nA,Bwinner,loser\nB,C\n") fails BadLine {
    line: 2,
    problem: :bad_csv(:wrong_cell_count),
  }

  // The second sheet is empty, and the third has its columns the other way round.
  expect contest_in(
    "winner,loser,judge\nA,B,Ann\nwinner,loser,judgeloser,winner,judge\nC,B,Cy\n"
  ) fails BadLine { line: 3, problem: :different_header }
}

test "a mistake in a later sheet is refused, with its line in the whole input" {
  above = "winner,loser\nA,B\n\n\u{feff}\"winner\",\"loser\"\nB,C\n"
  expect error_in("{above}C,c\n") == "6: \"C\" is both the winner and the loser"
  (rows, kind) = each(
    ("A\n", csv.ErrorKind.wrong_cell_count),
    (",,x\n", csv.ErrorKind.wrong_cell_count),
    ("winner,\"loser\n", csv.ErrorKind.unclosed_quote),
    ("winner, \"loser\"\n", csv.ErrorKind.bare_quote),
    ("\u{feff}\"A\",C\n", csv.ErrorKind.bare_quote),
  )
  expect error_in(above + rows) == "6: {kind.message()}"
}

test "every verdict has as many cells as the first header" {
  expect contest_in("winner,loser\nA,B\nwinner,loser,judge\nB,C,Bo\n") fails BadLine {
    line: 4,
    problem: :bad_csv(:wrong_cell_count),
  }
}

test "a sheet that begins with an empty row can come first or later" {
  sheet = each(",\nwinner,loser\nB,C\n", "\u{feff}\"\",\"\"\r\nwinner,loser\r\nB,C\r\n")
  expect verdicts_in("{sheet}winner,loser\nA,B\n") == [("B", "C"), ("A", "B")]
  expect verdicts_in("winner,loser\nA,B\n{sheet}") == [("A", "B"), ("B", "C")]
}

test "a sheet whose other columns share a heading can come first or later" {
  sheet = "winner,loser,note,Note\nB,C,,\n"
  expect verdicts_in("{sheet}winner,loser,note,room\nA,B,,\n") == [("B", "C"), ("A", "B")]
  expect verdicts_in("winner,loser,note,room\nA,B,,\n{sheet}") == [("A", "B"), ("B", "C")]
}

test "the header has to be the first row that isn't empty" {
  expect error_in(",\n\nA,B\nwinner,loser\n")
    == "3: expected a header with the columns winner and loser"
  expect error_in(",\n") == "1: expected a header with the columns winner and loser"
  expect contest_in(",,\nloser,winner,Loser\n") fails BadLine {
    line: 2,
    problem: :bad_csv(:duplicate_column),
  }
}

test "a spreadsheet's empty sheet can come first or later" {
  (empty, sheet) = ("\u{feff}\r\n", "\u{feff}\"winner\",\"loser\"\r\nA,B\r\n")
  expect verdicts_in(each(empty + sheet, sheet + empty, empty + empty + sheet)) == [("A", "B")]
  expect verdicts_in(sheet + empty + sheet) == [("A", "B"), ("A", "B")]
}
