// Tests the words that `--next` and `--top` add to the report, on examples that are written out.
import server/scenarios { CommandResult, run_command, write_file }
import ./main { with_tool }
import ./testing/results { unjudged_warning }

// Expects the usual report, a blank line and then `advice`. It asks for that in each way: by
// `--top` if there's a `top`, and otherwise by `--next`.
fn expect_advice(options: Str, sheet: Str, advice: Str, top: Int? = none, stderr: Str = "") {
  requests: List<Text> = match top {
    some(count) => ["--top {count}", "-t {count}", "--next -t {count}", "--top {count} -n"]
    none => ["--next", "-n"]
  }

  stdout = "{run_command(options, input: sheet).stdout}\n{advice}"
  for request in requests {
    for command in ["{request} {options}", "{options} {request}"] {
      expect run_command(command, input: sheet) == CommandResult { stdout, stderr }
    }
  }
}

// The whole advice.

test "tied pairs share a rank, and a win can settle a third project's prize" with scenarios {
  sheet = "winner,loser\nAtlas,Beacon\nAtlas,Cinder\nDrift,Cinder\n"
  with_tool(() => {
    expect_advice("", sheet, """
      Comparisons that bear on an open prize
      1. Atlas (3) or Drift (2)
          A win for Atlas settles 1st for Atlas
          A win for Drift settles 1st for Drift, 2nd for Atlas
      1. Beacon (3) or Cinder (2)
          A win for Cinder settles 3rd for Cinder
      3. Beacon (1) or Drift (4)
          A win for Beacon settles 1st for Atlas, 2nd for Beacon, 3rd for Drift

      """)
  })
}

test "a pair that can win nothing isn't listed, however evenly it divides" with scenarios {
  sheet = """
    winner,loser
    Atlas,Cinder
    Beacon,Cinder
    Beacon,Drift
    Drift,Cinder
    Cinder,Echo
    Cinder,Flint

    """
  with_tool(() => {
    expect_advice("--prizes 1", sheet, """
      Comparisons that bear on an open prize
      1. Atlas (2) or Beacon (4)
          A win for Atlas settles 1st for Atlas
          A win for Beacon settles 1st for Beacon

      """)
  })
}

test "when every prize is settled, there are only margins" with scenarios {
  sheet = """
    winner,loser
    Atlas,Beacon
    Atlas,Beacon
    Atlas,Beacon
    Beacon,Cinder
    Beacon,Cinder
    Atlas,Cinder
    Cinder,Drift
    Cinder,Drift
    Cinder,Echo
    Cinder,Echo

    """
  with_tool(() => {
    expect_advice("", sheet, """
      No comparison is needed, since every prize is settled.

      Margins of the settled prizes
      1st: Atlas, margin 2, challenged by Drift or Echo
      2nd: Beacon, margin 2, challenged by Atlas or Cinder or Drift or Echo
      3rd: Cinder, margin 2, challenged by Beacon or Drift or Echo

      """)
  })
}

test "a settled prize has a margin while others are open" with scenarios {
  sheet = """
    winner,loser
    Atlas,Cinder
    Beacon,Cinder
    Atlas,Beacon
    Beacon,Atlas
    Cinder,Drift
    Cinder,Echo
    Atlas,Drift
    Drift,Atlas

    """
  with_tool(() => {
    expect_advice("", sheet, """
      Comparisons that bear on an open prize
      1. Atlas (2) or Beacon (2)
          A win for Atlas settles 1st for Atlas, 2nd for Beacon
          A win for Beacon settles 1st for Beacon, 2nd for Atlas

      Margins of the settled prizes
      3rd: Cinder, margin 1, challenged by Atlas or Beacon or Drift or Echo

      """)
  })
}

test "a finalist that nobody judged is compared like any other" with scenarios {
  sheet = "winner,loser\nAtlas,Beacon\nBeacon,Cinder\n"
  with_tool(() => {
    write_file("finalists.txt", "Drift\nCinder\nBeacon\nAtlas\n")
    expect_advice(
      "--prizes 2 --finalists finalists.txt",
      sheet,
      """
        Comparisons that bear on an open prize
        1. Beacon (2) or Drift (2)
            A win for Beacon settles 1st for Atlas, 2nd for Beacon
        2. Atlas (3) or Drift (1)
            A win for Atlas settles 1st for Atlas
            A win for Drift settles 1st for Drift, 2nd for Atlas

        """,
      stderr: unjudged_warning("Drift"),
    )
  })
}

test "a single finalist is unopposed" with scenarios {
  sheet = "winner,loser\n"
  with_tool(() => {
    write_file("finalists.txt", "Atlas\n")
    expect_advice("-f finalists.txt", sheet, """
      No comparison is needed, since every prize is settled.

      Margins of the settled prizes
      1st: Atlas, unopposed

      """)
  })
}

test "a margin has commas" with scenarios {
  with_tool(() => {
    expect run_command("-n -p 1", input: "winner,loser\nB,A\n{"A,B\n".repeat(1235)}").stdout
      .ends_with("\n1st: A, margin 1,234, challenged by B\n")
  })
}

// The top few comparisons.

// Its comparisons are ranked 1, 2, 3 and 3.
const four_comparisons = """
  winner,loser
  Flint,Drift
  Cinder,Echo
  Echo,Cinder
  Flint,Echo
  Atlas,Beacon
  Echo,Drift
  Flint,Atlas
  Echo,Drift
  Drift,Cinder

  """

test "--top shortens only the list of comparisons, and says how many are left out" with scenarios {
  with_tool(() => {
    expect_advice(
      "",
      four_comparisons,
      """
        Comparisons that bear on an open prize
        1. Atlas (4) or Echo (6)
            A win for Atlas settles 2nd for Atlas
            A win for Echo settles 2nd for Echo
        Comparisons not shown: 3

        Margins of the settled prizes
        1st: Flint, margin 1, challenged by Atlas or Beacon or Cinder or Echo

        """,
      top: 1,
    )
    expect_advice(
      "",
      four_comparisons,
      """
        Comparisons that bear on an open prize
        1. Atlas (4) or Echo (6)
            A win for Atlas settles 2nd for Atlas
            A win for Echo settles 2nd for Echo
        2. Atlas (7) or Drift (3)
            A win for Drift settles 2nd for Echo, 3rd for Drift
        Comparisons not shown: 2

        Margins of the settled prizes
        1st: Flint, margin 1, challenged by Atlas or Beacon or Cinder or Echo

        """,
      top: 2,
    )
  })
}

test "--top shows a tie whole, even if that makes more than were asked for" with scenarios {
  top = each(1, 2)
  with_tool(() => {
    expect_advice(
      "",
      "winner,loser\nAtlas,Beacon\nAtlas,Cinder\nDrift,Cinder\n",
      """
        Comparisons that bear on an open prize
        1. Atlas (3) or Drift (2)
            A win for Atlas settles 1st for Atlas
            A win for Drift settles 1st for Drift, 2nd for Atlas
        1. Beacon (3) or Cinder (2)
            A win for Cinder settles 3rd for Cinder
        Comparisons not shown: 1

        """,
      top,
    )
  })
}

test "--top 1 shows all three pairs of a cycle, under the report's spellings" with scenarios {
  sheet = """
    Loser,judge,WINNER
    beacon,Ann,Data  Viz
    Cinder,Bo, Beacon\u{20}
    data viz,Cy,CINDER
    Atlas,Ann,Cinder
    Atlas,Bo,Beacon
    Atlas,Cy,Data Viz

    """
  stdout = """
    Finalists: 4
    Verdicts: 6
    Fewest verdicts that a ranking must contradict: 1
    Best rankings, which contradict only that many: 3

    Best rankings that put each project in each place
    Project   1st  2nd  3rd  4th
    Atlas       0    0    0    3
    Beacon      1    1    1    0
    CINDER      1    1    1    0
    Data Viz    1    1    1    0

    Prizes
    1st  open     Beacon (1) or CINDER (1) or Data Viz (1)
    2nd  open     Beacon (1) or CINDER (1) or Data Viz (1)
    3rd  open     Beacon (1) or CINDER (1) or Data Viz (1)
    4th  settled  Atlas

    Most evenly divided pairs (3 are tied)
    Beacon is above CINDER in 2 and below in 1
    Beacon is above Data Viz in 1 and below in 2
    CINDER is above Data Viz in 2 and below in 1

    Comparisons that bear on an open prize
    1. Beacon (2) or CINDER (1)
        A win for CINDER settles 1st for CINDER, 2nd for Data Viz, 3rd for Beacon
    1. Beacon (1) or Data Viz (2)
        A win for Beacon settles 1st for Beacon, 2nd for CINDER, 3rd for Data Viz
    1. CINDER (2) or Data Viz (1)
        A win for Data Viz settles 1st for Data Viz, 2nd for Beacon, 3rd for CINDER

    Margins of the settled prizes
    4th: Atlas, margin 1, challenged by Beacon or CINDER or Data Viz

    """
  with_tool(() => {
    expect run_command("-p 4 -t 1", input: sheet) == CommandResult { stdout }
  })
}

test "--top prints just what --next does when nothing is left out" with scenarios {
  settled = "winner,loser\nAtlas,Beacon\nAtlas,Beacon\nBeacon,Cinder\nCinder,Drift\nCinder,Echo\n"
  (top, options, sheet, stderr): (Int, Str, Str, Text) = each(
    (4, "", four_comparisons, ""),
    (3, "", four_comparisons, ""),  // The fourth ties with the third.
    (1, "", settled, ""),
    (
      120,
      "--prizes 2 --finalists finalists.txt",
      "winner,loser\nAtlas,Beacon\nBeacon,Cinder\n",
      unjudged_warning("Drift"),
    ),
  )
  with_tool(() => {
    write_file("finalists.txt", "Drift\nCinder\nBeacon\nAtlas\n")
    expect run_command("--top {top} {options}", input: sheet)
      == CommandResult { stdout: run_command("--next {options}", input: sheet).stdout, stderr }
  })
}

test "--top shows three of the 25 comparisons among sixteen finalists" with scenarios {
  rows = """
    P09,P12 P09,P15 P01,P06 P11,P15 P06,P09 P01,P08 P03,P06 P12,P09 P15,P06 P14,P12 P12,P13 P14,P12
    P13,P06 P11,P15 P05,P16 P11,P12 P15,P06 P08,P15 P14,P11 P15,P06 P13,P09 P05,P10 P05,P14 P09,P16
    P03,P13 P01,P15 P01,P04 P05,P02 P04,P13 P04,P09 P07,P02 P01,P02 P04,P06 P02,P03 P01,P16 P01,P06
    P06,P12 P01,P07 P03,P08 P01,P06 P05,P04 P01,P05 P02,P15 P14,P13 P08,P05 P03,P11 P01,P04 P05,P09
    """
  sheet = "winner,loser\n{rows.replace(" ", "\n")}\n"
  with_tool(() => {
    stdout = run_command("", input: sheet).stdout + """

      Comparisons that bear on an open prize
      1. P05 (65,816) or P08 (69,028)
          A win for P05 settles 1st for P01
      2. P03 (65,314) or P05 (74,864)
          A win for P05 settles 1st for P01
      3. P07 (71,316) or P08 (63,808)
      Comparisons not shown: 22

      """
    expect run_command("--top 3", input: sheet) == CommandResult { stdout }
  })
}
