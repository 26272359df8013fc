// What a run of the command is expected to give.
import server/scenarios { CommandResult }
import ./model { ModelContest }
import ./model_report { expected_report }

pub fn refusal(exit_code: u8, message: Str) -> CommandResult {
  CommandResult { exit_code, stderr: "prizes: {message}\n" }
}

// The model's report on these finalists, which are given in the order that it should list them.
pub fn report_on(names: [Text], verdicts: [(Int, Int)]) -> CommandResult {
  contest = ModelContest(names, names, verdicts, min(3, names.size))
  CommandResult { stdout: expected_report(contest) }
}

pub fn unjudged_warning(name: Str) -> Text {
  "prizes: warning: finalists.txt: no verdict names \"{name}\"\n"
}
