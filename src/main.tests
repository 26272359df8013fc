// Tests the command line: the options, the help, the files and the exit codes.
import server/scenarios { CommandResult, run_command, start_command, write_file }
import ./testing/results { refusal }

// Every run can read this as chain.csv.
pub const chain = "winner,loser\nA,B\nB,C\nC,D\n"

// Runs the real main on a simulated machine. It's here, since no other file can name main.
pub fn with_tool(scene: fn()) {
  scenarios.run(main, autostart: false, files: [("chain.csv", chain)], scene)
}

test "the verdicts come from a file or from standard input" with scenarios {
  stdout = """
    Finalists: 4
    Verdicts: 3
    Fewest verdicts that a ranking must contradict: 0
    Best rankings, which contradict only that many: 1

    Best rankings that put each project in each place
    Project  1st  2nd  3rd  4th
    A          1    0    0    0
    B          0    1    0    0
    C          0    0    1    0
    D          0    0    0    1

    Prizes
    1st  settled  A
    2nd  settled  B
    3rd  settled  C

    No pair is divided, since there's only one best ranking.

    """
  with_tool(() => {
    expect run_command("chain.csv") == CommandResult { stdout }
    expect run_command("", input: chain) == CommandResult { stdout }
  })
}

test "the number of prizes can be chosen, up to the number of places" with scenarios {
  with_tool(() => {
    expect run_command("chain.csv -p 1").stdout.contains("Prizes\n1st  settled  A\n\n")
    expect run_command("chain.csv --prizes 4").stdout.contains("4th  settled  D\n\n")
    expect run_command("", input: "winner,loser\nA,B\n").stdout.contains("2nd  settled  B\n\n")
    expect run_command("chain.csv -p 5") == refusal(2, "--prizes is 5, but there are only 4 places")
    expect run_command("chain.csv -p 0").exit_code == 2
  })
}

test "bad input gets a message and no report" with scenarios {
  with_tool(() => {
    expect run_command("", input: "{chain}D,\n")
      == refusal(1, "standard input: line 5: a project's name is blank")
    expect run_command("", input: "winner,loser\n")
      == refusal(1, "standard input: there are no verdicts")
    write_file("latin.csv", [u8(0xe9)])
    expect run_command("latin.csv") == refusal(1, "latin.csv: the text isn't UTF-8")
    expect run_command("x") == refusal(2, "\"x\": no such file or folder")
  })
}

test "a report that can't be written is an error" with scenarios {
  with_tool(() => {
    process = start_command("chain.csv")
    process.close_output()
    expect process.wait_for_exit(1m) == 3
  })
}

test "an error names the file that it's in" with scenarios {
  with_tool(() => {
    write_file("short", "A\nB\nC\n")
    write_file("twice", "A\nA\n")
    write_file("empty", "\n")
    expect run_command("chain.csv -f short")
      == refusal(1, "chain.csv: line 4: \"D\" isn't in the list of finalists")
    expect run_command("chain.csv -f twice") == refusal(1, "twice: line 2: \"A\" is listed twice")
    expect run_command("chain.csv -f empty") == refusal(1, "empty: there are no finalists")
  })
}

test "the help lists --next" with scenarios {
  with_tool(() => {
    expect run_command("--help").stdout.contains("  -n, --next  ")
  })
}

test "--next has the same errors and exit codes" with scenarios {
  with_tool(() => {
    expect run_command("--next", input: "winner,loser\nAtlas,Beacon\nCinder,cinder\n")
      == refusal(1, "standard input: line 3: \"Cinder\" is both the winner and the loser")
    for command in ["", "x", "chain.csv -p 5", "chain.csv -p 0"] {
      expect run_command("-n {command}") == run_command(command)
    }

    process = start_command("-n chain.csv")
    process.close_output()
    expect process.wait_for_exit(1m) == 3
  })
}

test "--top takes only a whole number from 1 to 120" with scenarios {
  wrong = each("0", "121", "-1", "1.5", "two", "99999999999999999999", "")
  with_tool(() => {
    result = run_command("--top {wrong}", input: "winner,loser\nAtlas,Beacon\n")
    expect result.exit_code == 2 and result.stdout == "" and result.stderr.contains("--top")
  })
}

test "--top doesn't allow more prizes than places" with scenarios {
  with_tool(() => {
    expect run_command("--prizes 4 --top 1", input: "winner,loser\nAtlas,Beacon\nBeacon,Cinder\n")
      == refusal(2, "--prizes is 4, but there are only 3 places")
  })
}

test "the help lists --top" with scenarios {
  with_tool(() => {
    expect run_command("--help").stdout.contains("  -t, --top N  ")
  })
}
