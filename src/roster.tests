// Tests who the finalists are, whether they come from the verdicts or from a list.
import server/scenarios { run_command, write_file }
import ./input { parse_roster }
import ./main { chain, with_tool }
import ./problems { BadLine }
import ./testing/reading { contest_in, error_in }
import ./testing/results { refusal, report_on }

// Finalists that the verdicts name.

test "finalists are numbered by name" {
  expect contest_in("winner,loser\nC,b\nb,A\n").names == ["A", "b", "C"]
}

test "sixteen finalists are accepted, and a seventeenth isn't" {
  var text = "winner,loser\n"
  for number in 2..=16 { text.add("P1,P{number}\n") }
  expect contest_in(text).names.size == 16
  expect error_in(text + "P1,P17\n") == "17: \"P17\" is one more than the limit of 16 finalists"
}

test "a seventeenth finalist gets a message and no report" with scenarios {
  rows = List.filled_by(16, at => "P01,P{(at + 2).zero_pad(2)}\n").join("")
  with_tool(() => {
    expect run_command("", input: "winner,loser\n{rows}")
      == refusal(1, "standard input: line 17: \"P17\" is one more than the limit of 16 finalists")
  })
}

test "a later header takes none of the sixteen places" {
  var text = "winner,loser\n"
  for number in 1..16 {
    if number == 9 { text.add("winner,loser\n") }
    text.add("P{number},P{number + 1}\n")
  }

  contest = contest_in(text)
  expect contest.names.size == 16 and contest.judging.verdicts.size == 15
}

// A list of finalists.

test "a list of finalists adds those that nobody judged, and sets the spellings" {
  contest = contest_in("winner,loser\nA,C\n", parse_roster("\u{feff}c\r\n\r\nB, Inc\r\na"))
  expect contest.names == ["a", "B, Inc", "c"]
  expect contest.judging.verdicts == [Verdict { winner: 0, loser: 2 }]
}

test "a finalist that nobody judged keeps every prize open" with scenarios {
  with_tool(() => {
    write_file("finalists", "A\nB\nC\nD\nE\n")
    expect run_command("chain.csv -f finalists").stdout.contains("""
      1st  open  A (4) or E (1)
      2nd  open  A (1) or B (3) or E (1)
      3rd  open  B (2) or C (2) or E (1)
      """)
  })
}

test "a lone finalist wins with no verdicts" with scenarios {
  with_tool(() => {
    write_file("finalists", "A\n")
    expect run_command("-f finalists", input: "winner,loser\n").stdout.contains("1st  settled  A\n")
  })
}

test "with a list of finalists, a misspelled name is refused" {
  expect contest_in("winner,loser\nAtlas,Becon\n", parse_roster("Atlas\nBeacon\n")) fails BadLine {
    line: 2,
    problem: :not_a_finalist("Becon"),
  }
}

test "a name that isn't listed is refused in a later sheet too" with scenarios {
  sheets = "winner,loser\nAtlas,Beacon\n\nwinner,loser\nBecon,Atlas\n"
  with_tool(() => {
    write_file("finalists.txt", "Atlas\nBeacon\n")
    expect run_command("-f finalists.txt", input: sheets)
      == refusal(1, "standard input: line 5: \"Becon\" isn't in the list of finalists")
  })
}

test "a list of finalists has no repeats, and at most sixteen names" {
  expect parse_roster("A\n\na\n") fails BadLine { line: 3, problem: :listed_twice("a") }
  expect parse_roster(List.filled_by(17, number => "P{number + 1}").join("\n")) fails BadLine {
    line: 17,
    problem: :too_many_finalists("P17"),
  }
}

// Blank lines in that list.

test "a spreadsheet's empty rows in the list of finalists are skipped" with scenarios {
  with_tool(() => {
    write_file("finalists.txt", "Atlas\n,\nBeacon\n\"\"\nCinder\n")
    expect run_command(
      "--finalists finalists.txt",
      input: "winner,loser\nAtlas,Beacon\nBeacon,Cinder\n",
    ) == report_on(["Atlas", "Beacon", "Cinder"], [(0, 1), (1, 2)])

    write_file("empty", ",\n\"\"\n")
    expect run_command("chain.csv -f empty") == refusal(1, "empty: there are no finalists")
  })
}

test "the blank lines of a list of finalists still count as lines" with scenarios {
  with_tool(() => {
    write_file("finalists.txt", "Atlas\n,\nBeacon\n\"\"\n“ATLAS”\n")
    expect run_command("-f finalists.txt", input: "winner,loser\nAtlas,Beacon\n")
      == refusal(1, "finalists.txt: line 5: \"“ATLAS”\" is listed twice")
  })
}

// Returns the finalists, or none if the input is refused.
fn names_in(text: Str, list: Str? = none) -> List<Text>? {
  roster = if list is some(lines) {
    parse_roster(lines) catch _ { return none }
  } else {
    Roster.open()
  }

  contest = contest_in(text, roster) catch _ { return none }
  contest.names
}

// Tries every line of up to five of these pieces.
test "the list of finalists skips just the lines that are blank rows among the verdicts" {
  pieces: List<Text> = ["", ",", `"`, " ", "\u{feff}", "\u{ad}", "x"]
  ending = each("\n", "\r\n")
  for choices in 0..pieces.size.pow(5) {
    line = List.filled_by(5, at => pieces[choices / pieces.size.pow(at) % pieces.size]).join("")
    is_blank_row = names_in("winner,loser\n{line}{ending}") is some([])
    is_skipped = names_in("winner,loser\n", "A\n{line}{ending}") is some(["A"])
    expect is_skipped == is_blank_row
    if is_blank_row {
      expect parse_roster("{line}{ending}A\n{line}{ending}a\n") fails BadLine { line: 4, .. }
    }
  }
}
