// Reads a text as the command does, and gives the outcome in a form that's easy to compare.
import /src/input
import /src/roster { Contest, Roster }

pub fn contest_in(text: Str, take roster: Roster = Roster.open()) -> Contest {
  input.parse_verdicts(text, roster).contest
}

// Returns each verdict's winner and loser, by name.
pub fn verdicts_in(text: Str) -> List<(Text, Text)> {
  contest = contest_in(text)
  contest.judging.verdicts.map(verdict => {
    (contest.names[verdict.winner], contest.names[verdict.loser])
  })
}

// Returns the line and the message, as in "4: a project's name is blank".
pub fn error_in(text: Str) -> Text {
  _ = contest_in(text) catch e { return "{e.line}: {e.problem.message()}" }
  "no error"
}

pub const joined_rows_message = "a stray quote or a ditto mark may have joined rows: "
  + "two or more of this row's lines have enough commas to be rows"
