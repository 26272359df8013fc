must only panic explicitly

import cli
import io
import system
import ./input
import ./problems { BadLine }
import ./report
import ./roster { Roster }
import ./subsets { max_finalists }

const default_prizes = 3
const max_pairs = max_finalists * (max_finalists - 1) / 2

type PrizeCount = Int where 1 <= it <= max_finalists
type PairCount = Int where 1 <= it <= max_pairs

// Shows which prizes the judges' verdicts settle, and which pair of projects to compare next.
data Options {
  verdicts: cli.File?,   // CSV with the columns winner and loser (default: standard input)
  prizes: PrizeCount?,   // how many of the top places win a prize, 3 by default
  finalists: cli.File?,  // one name on each line (default: those that the verdicts name)
  next: Bool,            // also list the comparisons to make next, and the settled prizes' margins
  top: PairCount?,       // like --next, with only the top N comparisons and any that tie with them
}

Options is cli.Cli {
  verdicts as "VERDICTS",
  prizes as "-p --prizes N",
  finalists as "-f --finalists FILE",
  next as "-n --next",
  top as "-t --top N"
}

fn Options.extent(self) -> report.Extent {
  if @next or @top is not none { :with_advice(@top) } else { :report_only }
}

// The ways that a run can fail. Each one holds the message for the user.
type Failure = bad_input(Text) | bad_usage(Text) | write_failed(Text)

type Source { name: Text, text: Text }

fn source_name(file: cli.File?) -> Text {
  if file is some(named) { named.text() } else { "standard input" }
}

fn read_source(file: cli.File?) -> Source {
  name = source_name(file)
  bytes = io.reader_or_stdin(file?.path()).read_all() catch e { fail Failure.bad_usage("{e}") }
  text = bytes.into_text() else fail Failure.bad_input("{name}: the text isn't UTF-8")
  Source { name, text }
}

fn Source.failure(self, bad: BadLine) -> Failure {
  :bad_input("{@name}: line {bad.line}: {bad.problem.message()}")
}

fn read_roster(file: cli.File?) -> Roster {
  if file is none { return Roster.open() }
  source = read_source(file)
  roster = input.parse_roster(source.text) catch bad { fail source.failure(bad) }
  if roster.is_empty() {
    fail Failure.bad_input("{source.name}: there are no finalists")
  }

  roster
}

fn read_verdicts(options: Options) -> input.Reading {
  roster = read_roster(options.finalists)
  source = read_source(options.verdicts)
  reading = input.parse_verdicts(source.text, roster) catch bad { fail source.failure(bad) }
  if reading.contest.names.is_empty() {
    fail Failure.bad_input("{source.name}: there are no verdicts")
  }

  reading
}

fn warn(file: cli.File?, message: Str) {
  Log.line("prizes: warning: {system.unquoted_line("{source_name(file)}: {message}")}")
}

fn print_warnings(options: Options, reading: input.Reading) {
  input.Reading { contest, repeats } = reading
  for repeat in repeats { warn(options.verdicts, repeat.message()) }

  // Before the judging has begun, there's nothing odd about a finalist that nobody judged.
  if contest.judging.verdicts.is_empty() { return }
  for project, name in contest.names {
    if not contest.judging.has_verdict_on(project) {
      warn(options.finalists, "no verdict names \"{name}\"")
    }
  }
}

fn run(options: Options) {
  // A warning comes only with a report, and too late to change it or to fail the run.
  claim before warn(_, _) { io.write_stdout returned _ }
  claim before io.write_stdout(_) { warn never called }
  claim if fails { warn never called }
  claim never uses Log except [warn]

  reading = read_verdicts(options)
  finalists = reading.contest.names.size
  prizes = options.prizes else min(default_prizes, finalists)
  if prizes > finalists {
    fail Failure.bad_usage("--prizes is {prizes}, but there are only {finalists} places")
  }

  io.write_stdout(report.render(reading.contest, prizes, options.extent())) catch e {
    fail Failure.write_failed("the report is incomplete: {e}")
  }

  print_warnings(options, reading)
}

fn report_error(exit_code: u8, message: Str) -> u8 {
  io.report(exit_code, "prizes: {system.unquoted_line(message)}")
}

fn main() -> u8 {
  options = cli.read<Options>("prizes") catch e { return cli.report(e) }
  run(options) catch failure {
    return match failure {
      :bad_input(message) => report_error(1, message)
      :bad_usage(message) => report_error(2, message)
      :write_failed(message) => report_error(3, message)
    }
  }

  0
}
