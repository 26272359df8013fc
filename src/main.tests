// These tests run the real main on a simulated machine.
import server/scenarios { CommandResult, run_command, start_command, write_file }
import ./testing/model { ModelContest }
import ./testing/model_advice { expected_advice }
import ./testing/model_report { expected_report }
import ./testing/results { refusal, unjudged_warning }

// Every run can read this as chain.csv.
pub const chain = "winner,loser\nA,B\nB,C\nC,D\n"

// Runs the real main on a simulated machine. It's here, since no other file can name main.
pub fn with_tool(scene: fn()) {
  scenarios.run(main, autostart: false, files: [("chain.csv", chain)], scene)
}

test "the verdicts come from a file or from standard input" with scenarios {
  stdout = """
    Finalists: 4
    Verdicts: 3
    Fewest verdicts that a ranking must contradict: 0
    Best rankings, which contradict only that many: 1

    Best rankings that put each project in each place
    Project  1st  2nd  3rd  4th
    A          1    0    0    0
    B          0    1    0    0
    C          0    0    1    0
    D          0    0    0    1

    Prizes
    1st  settled  A
    2nd  settled  B
    3rd  settled  C

    No pair is divided, since there's only one best ranking.

    """
  with_tool(() => {
    expect run_command("chain.csv") == CommandResult { stdout }
    expect run_command("", input: chain) == CommandResult { stdout }
  })
}

test "the number of prizes can be chosen, up to the number of places" with scenarios {
  with_tool(() => {
    expect run_command("chain.csv -p 1").stdout.contains("Prizes\n1st  settled  A\n\n")
    expect run_command("chain.csv --prizes 4").stdout.contains("4th  settled  D\n\n")
    expect run_command("", input: "winner,loser\nA,B\n").stdout.contains("2nd  settled  B\n\n")
    expect run_command("chain.csv -p 5") == refusal(2, "--prizes is 5, but there are only 4 places")
    expect run_command("chain.csv -p 0").exit_code == 2
  })
}

test "bad input gets a message and no report" with scenarios {
  with_tool(() => {
    expect run_command("", input: "{chain}D,\n")
      == refusal(1, "standard input: line 5: a project's name is blank")
    expect run_command("", input: "winner,loser\n")
      == refusal(1, "standard input: there are no verdicts")
    write_file("latin.csv", [u8(0xe9)])
    expect run_command("latin.csv") == refusal(1, "latin.csv: the text isn't UTF-8")
    expect run_command("x") == refusal(2, "\"x\": no such file or folder")
  })
}

test "a report that can't be written is an error" with scenarios {
  with_tool(() => {
    process = start_command("chain.csv")
    process.close_output()
    expect process.wait_for_exit(1m) == 3
  })
}

test "an error names the file that it's in" with scenarios {
  with_tool(() => {
    write_file("short", "A\nB\nC\n")
    write_file("twice", "A\nA\n")
    write_file("empty", "\n")
    expect run_command("chain.csv -f short")
      == refusal(1, "chain.csv: line 4: \"D\" isn't in the list of finalists")
    expect run_command("chain.csv -f twice") == refusal(1, "twice: line 2: \"A\" is listed twice")
    expect run_command("chain.csv -f empty") == refusal(1, "empty: there are no finalists")
  })
}

// Expects `--next` to print the usual report, a blank line and then `advice`.
fn expect_advice(options: Str, sheet: Str, advice: Str, stderr: Str = "") {
  stdout = "{run_command(options, input: sheet).stdout}\n{advice}"
  expect run_command("--next {options}", input: sheet) == CommandResult { stdout, stderr }
  expect run_command("{options} -n", input: sheet) == CommandResult { stdout, stderr }
}

test "tied pairs share a rank, and a win can settle a third project's prize" with scenarios {
  sheet = "winner,loser\nAtlas,Beacon\nAtlas,Cinder\nDrift,Cinder\n"
  with_tool(() => {
    expect_advice("", sheet, """
      Comparisons that bear on an open prize
      1. Atlas (3) or Drift (2)
          A win for Atlas settles 1st for Atlas
          A win for Drift settles 1st for Drift, 2nd for Atlas
      1. Beacon (3) or Cinder (2)
          A win for Cinder settles 3rd for Cinder
      3. Beacon (1) or Drift (4)
          A win for Beacon settles 1st for Atlas, 2nd for Beacon, 3rd for Drift

      """)
  })
}

test "a pair that can win nothing isn't listed, however evenly it divides" with scenarios {
  sheet = """
    winner,loser
    Atlas,Cinder
    Beacon,Cinder
    Beacon,Drift
    Drift,Cinder
    Cinder,Echo
    Cinder,Flint

    """
  with_tool(() => {
    expect_advice("--prizes 1", sheet, """
      Comparisons that bear on an open prize
      1. Atlas (2) or Beacon (4)
          A win for Atlas settles 1st for Atlas
          A win for Beacon settles 1st for Beacon

      """)
  })
}

test "when every prize is settled, there are only margins" with scenarios {
  sheet = """
    winner,loser
    Atlas,Beacon
    Atlas,Beacon
    Atlas,Beacon
    Beacon,Cinder
    Beacon,Cinder
    Atlas,Cinder
    Cinder,Drift
    Cinder,Drift
    Cinder,Echo
    Cinder,Echo

    """
  with_tool(() => {
    expect_advice("", sheet, """
      No comparison is needed, since every prize is settled.

      Margins of the settled prizes
      1st: Atlas, margin 2, challenged by Drift or Echo
      2nd: Beacon, margin 2, challenged by Atlas or Cinder or Drift or Echo
      3rd: Cinder, margin 2, challenged by Beacon or Drift or Echo

      """)
  })
}

test "a settled prize has a margin while others are open" with scenarios {
  sheet = """
    winner,loser
    Atlas,Cinder
    Beacon,Cinder
    Atlas,Beacon
    Beacon,Atlas
    Cinder,Drift
    Cinder,Echo
    Atlas,Drift
    Drift,Atlas

    """
  with_tool(() => {
    expect_advice("", sheet, """
      Comparisons that bear on an open prize
      1. Atlas (2) or Beacon (2)
          A win for Atlas settles 1st for Atlas, 2nd for Beacon
          A win for Beacon settles 1st for Beacon, 2nd for Atlas

      Margins of the settled prizes
      3rd: Cinder, margin 1, challenged by Atlas or Beacon or Drift or Echo

      """)
  })
}

test "a finalist that nobody judged is compared like any other" with scenarios {
  sheet = "winner,loser\nAtlas,Beacon\nBeacon,Cinder\n"
  with_tool(() => {
    write_file("finalists.txt", "Drift\nCinder\nBeacon\nAtlas\n")
    expect_advice(
      "--prizes 2 --finalists finalists.txt",
      sheet,
      """
        Comparisons that bear on an open prize
        1. Beacon (2) or Drift (2)
            A win for Beacon settles 1st for Atlas, 2nd for Beacon
        2. Atlas (3) or Drift (1)
            A win for Atlas settles 1st for Atlas
            A win for Drift settles 1st for Drift, 2nd for Atlas

        """,
      unjudged_warning("Drift"),
    )
  })
}

test "a single finalist is unopposed" with scenarios {
  sheet = "winner,loser\n"
  with_tool(() => {
    write_file("finalists.txt", "Atlas\n")
    expect_advice("-f finalists.txt", sheet, """
      No comparison is needed, since every prize is settled.

      Margins of the settled prizes
      1st: Atlas, unopposed

      """)
  })
}

test "a margin has commas" with scenarios {
  with_tool(() => {
    expect run_command("-n -p 1", input: "winner,loser\nB,A\n{"A,B\n".repeat(1235)}").stdout
      .ends_with("\n1st: A, margin 1,234, challenged by B\n")
  })
}

test "the help lists --next" with scenarios {
  with_tool(() => {
    expect run_command("--help").stdout.contains("  -n, --next  ")
  })
}

test "--next has the same errors and exit codes" with scenarios {
  with_tool(() => {
    expect run_command("--next", input: "winner,loser\nAtlas,Beacon\nCinder,cinder\n")
      == refusal(1, "standard input: line 3: \"Cinder\" is both the winner and the loser")
    for command in ["", "x", "chain.csv -p 5", "chain.csv -p 0"] {
      expect run_command("-n {command}") == run_command(command)
    }

    process = start_command("-n chain.csv")
    process.close_output()
    expect process.wait_for_exit(1m) == 3
  })
}

// Expects `--top` to print the usual report, a blank line and then `advice`.
fn expect_top(top: Int, options: Str, sheet: Str, advice: Str) {
  stdout = "{run_command(options, input: sheet).stdout}\n{advice}"
  for command in ["--top {top}", "-t {top}", "--next -t {top}", "--top {top} -n"] {
    expect run_command("{command} {options}", input: sheet) == CommandResult { stdout }
  }
}

fn expect_same_as_next(top: Int, options: Str, sheet: Str, stderr: Str = "") {
  expect run_command("--top {top} {options}", input: sheet)
    == CommandResult { stdout: run_command("--next {options}", input: sheet).stdout, stderr }
}

// Its comparisons are ranked 1, 2, 3 and 3.
const four_comparisons = """
  winner,loser
  Flint,Drift
  Cinder,Echo
  Echo,Cinder
  Flint,Echo
  Atlas,Beacon
  Echo,Drift
  Flint,Atlas
  Echo,Drift
  Drift,Cinder

  """

test "--top shortens only the list of comparisons, and says how many are left out" with scenarios {
  with_tool(() => {
    expect_top(1, "", four_comparisons, """
      Comparisons that bear on an open prize
      1. Atlas (4) or Echo (6)
          A win for Atlas settles 2nd for Atlas
          A win for Echo settles 2nd for Echo
      Comparisons not shown: 3

      Margins of the settled prizes
      1st: Flint, margin 1, challenged by Atlas or Beacon or Cinder or Echo

      """)
    expect_top(2, "", four_comparisons, """
      Comparisons that bear on an open prize
      1. Atlas (4) or Echo (6)
          A win for Atlas settles 2nd for Atlas
          A win for Echo settles 2nd for Echo
      2. Atlas (7) or Drift (3)
          A win for Drift settles 2nd for Echo, 3rd for Drift
      Comparisons not shown: 2

      Margins of the settled prizes
      1st: Flint, margin 1, challenged by Atlas or Beacon or Cinder or Echo

      """)
  })
}

test "--top shows a tie whole, even if that makes more than were asked for" with scenarios {
  top = each(1, 2)
  with_tool(() => {
    expect_top(
      top,
      "",
      "winner,loser\nAtlas,Beacon\nAtlas,Cinder\nDrift,Cinder\n",
      """
        Comparisons that bear on an open prize
        1. Atlas (3) or Drift (2)
            A win for Atlas settles 1st for Atlas
            A win for Drift settles 1st for Drift, 2nd for Atlas
        1. Beacon (3) or Cinder (2)
            A win for Cinder settles 3rd for Cinder
        Comparisons not shown: 1

        """,
    )
  })
}

test "--top 1 shows all three pairs of a cycle, under the report's spellings" with scenarios {
  sheet = """
    Loser,judge,WINNER
    beacon,Ann,Data  Viz
    Cinder,Bo, Beacon\u{20}
    data viz,Cy,CINDER
    Atlas,Ann,Cinder
    Atlas,Bo,Beacon
    Atlas,Cy,Data Viz

    """
  stdout = """
    Finalists: 4
    Verdicts: 6
    Fewest verdicts that a ranking must contradict: 1
    Best rankings, which contradict only that many: 3

    Best rankings that put each project in each place
    Project   1st  2nd  3rd  4th
    Atlas       0    0    0    3
    Beacon      1    1    1    0
    CINDER      1    1    1    0
    Data Viz    1    1    1    0

    Prizes
    1st  open     Beacon (1) or CINDER (1) or Data Viz (1)
    2nd  open     Beacon (1) or CINDER (1) or Data Viz (1)
    3rd  open     Beacon (1) or CINDER (1) or Data Viz (1)
    4th  settled  Atlas

    Most evenly divided pairs (3 are tied)
    Beacon is above CINDER in 2 and below in 1
    Beacon is above Data Viz in 1 and below in 2
    CINDER is above Data Viz in 2 and below in 1

    Comparisons that bear on an open prize
    1. Beacon (2) or CINDER (1)
        A win for CINDER settles 1st for CINDER, 2nd for Data Viz, 3rd for Beacon
    1. Beacon (1) or Data Viz (2)
        A win for Beacon settles 1st for Beacon, 2nd for CINDER, 3rd for Data Viz
    1. CINDER (2) or Data Viz (1)
        A win for Data Viz settles 1st for Data Viz, 2nd for Beacon, 3rd for CINDER

    Margins of the settled prizes
    4th: Atlas, margin 1, challenged by Beacon or CINDER or Data Viz

    """
  with_tool(() => {
    expect run_command("-p 4 -t 1", input: sheet) == CommandResult { stdout }
  })
}

test "--top prints just what --next does when nothing is left out" with scenarios {
  settled = "winner,loser\nAtlas,Beacon\nAtlas,Beacon\nBeacon,Cinder\nCinder,Drift\nCinder,Echo\n"
  with_tool(() => {
    write_file("finalists.txt", "Drift\nCinder\nBeacon\nAtlas\n")
    expect_same_as_next(4, "", four_comparisons)
    expect_same_as_next(3, "", four_comparisons)  // The fourth ties with the third.
    expect_same_as_next(1, "", settled)
    expect_same_as_next(
      120,
      "--prizes 2 --finalists finalists.txt",
      "winner,loser\nAtlas,Beacon\nBeacon,Cinder\n",
      unjudged_warning("Drift"),
    )
  })
}

test "--top shows three of the 25 comparisons among sixteen finalists" with scenarios {
  rows = """
    P09,P12 P09,P15 P01,P06 P11,P15 P06,P09 P01,P08 P03,P06 P12,P09 P15,P06 P14,P12 P12,P13 P14,P12
    P13,P06 P11,P15 P05,P16 P11,P12 P15,P06 P08,P15 P14,P11 P15,P06 P13,P09 P05,P10 P05,P14 P09,P16
    P03,P13 P01,P15 P01,P04 P05,P02 P04,P13 P04,P09 P07,P02 P01,P02 P04,P06 P02,P03 P01,P16 P01,P06
    P06,P12 P01,P07 P03,P08 P01,P06 P05,P04 P01,P05 P02,P15 P14,P13 P08,P05 P03,P11 P01,P04 P05,P09
    """
  sheet = "winner,loser\n{rows.replace(" ", "\n")}\n"
  with_tool(() => {
    stdout = run_command("", input: sheet).stdout + """

      Comparisons that bear on an open prize
      1. P05 (65,816) or P08 (69,028)
          A win for P05 settles 1st for P01
      2. P03 (65,314) or P05 (74,864)
          A win for P05 settles 1st for P01
      3. P07 (71,316) or P08 (63,808)
      Comparisons not shown: 22

      """
    expect run_command("--top 3", input: sheet) == CommandResult { stdout }
  })
}

test "--top takes only a whole number from 1 to 120" with scenarios {
  wrong = each("0", "121", "-1", "1.5", "two", "99999999999999999999", "")
  with_tool(() => {
    result = run_command("--top {wrong}", input: "winner,loser\nAtlas,Beacon\n")
    expect result.exit_code == 2 and result.stdout == "" and result.stderr.contains("--top")
  })
}

test "--top doesn't allow more prizes than places" with scenarios {
  with_tool(() => {
    expect run_command("--prizes 4 --top 1", input: "winner,loser\nAtlas,Beacon\nBeacon,Cinder\n")
      == refusal(2, "--prizes is 4, but there are only 3 places")
  })
}

test "the help lists --top" with scenarios {
  with_tool(() => {
    expect run_command("--help").stdout.contains("  -t, --top N  ")
  })
}

// These are in the order of their names, which isn't the order of their bytes.
table Entrant | usual: Str   | shouted: Str {
  atlas       | "atlas"      | "ATLAS"
  beacon      | "Beacon"     | "BEACON"
  cafe        | "café 2"     | "CAFÉ 2"
  eat         | "Eat, Sleep" | "EAT, SLEEP"
  winner      | "Winner"     | "WINNER"
  zed         | "z"          | "Z"
}

// A project's name, as someone typed it.
type Typed { entrant: Entrant, is_shouted: Bool, is_spaced: Bool }

fn Typed.spelling(self) -> Text {
  if @is_shouted { @entrant.shouted } else { @entrant.usual }
}

fn Typed.text(self) -> Text {
  if @is_spaced { " {@spelling().replace(" ", "  ")} " } else { @spelling() }
}

type Draws = List<(Typed, Typed)> where it.size <= 30

// Returns each project once, as it was first typed.
fn first_mentions(mentions: [Typed]) -> List<Typed> {
  var firsts = List<Typed>()
  for typed in mentions {
    if firsts.all(first => first.entrant != typed.entrant) { firsts.push(typed) }
  }

  firsts
}

// The model numbers the projects as they're met, and the program numbers them by name.
test "the report is the one that a list of every ranking gives" (
  draws: Draws,
  roster_start: List<Typed>?,
  prize_draw: u8?,
  top_draw: u8,
) with scenarios {
  rows = draws.filter(((winner, loser)) => winner.entrant != loser.entrant)
  mentions = rows.flat_map(((winner, loser)) => [winner, loser])
  finalists = first_mentions((roster_start else []) + mentions)
  if finalists.is_empty() { return }

  entrants = finalists.map(typed => typed.entrant)
  names = finalists.map(finalist => {
    if roster_start is not none { return finalist.spelling() }
    spellings = mentions.filter(typed => typed.entrant == finalist.entrant).map(it => it.spelling())
    spellings.sorted()[0]
  })

  listed = Entrant.all.filter_map(entrant => entrants.find(entrant)).map(number => names[number])
  verdicts = rows.map(((winner, loser)) => {
    (some(won), some(lost)) = (entrants.find(winner.entrant), entrants.find(loser.entrant))
      else panic("everyone who's mentioned is a finalist")
    (Int(won), Int(lost))
  })

  prizes = if prize_draw is some(draw) { Int(draw) % names.size + 1 } else { min(3, names.size) }
  contest = ModelContest(names, listed, verdicts, prizes)
  stdout = expected_report(contest)
  advice = expected_advice(contest)
  top = Int(top_draw) % (names.size * (names.size - 1) / 2 + 1) + 1  // up to one past the pairs
  short_advice = expected_advice(contest, top)

  var stderr = ""
  for number in Entrant.all.filter_map(entrant => entrants.find(entrant)) {
    is_judged = mentions.any(typed => typed.entrant == entrants[number])
    if not rows.is_empty() and not is_judged { stderr.add(unjudged_warning(names[number])) }
  }

  lines = rows.map(((winner, loser)) => "\"{loser.text()}\",Ann,\"{winner.text()}\"\n")
  var command = "verdicts.csv"
  if prize_draw is not none { command.add(" --prizes {prizes}") }
  if roster_start is not none { command.add(" --finalists finalists.txt") }
  with_tool(() => {
    write_file("verdicts.csv", "loser,judge,winner\n{lines.join("")}")
    write_file("finalists.txt", finalists.map(typed => typed.text()).join("\n"))
    expect run_command(command) == CommandResult { stdout, stderr }
    expect run_command("{command} --next") == CommandResult { stdout: stdout + advice, stderr }
    expect run_command("{command} --top {top}")
      == CommandResult { stdout: stdout + short_advice, stderr }
  })
}
