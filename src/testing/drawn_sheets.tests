// Draws judges' sheets, writes them as CSV and joins them. What each verdict meant is known from
// the draw, so a test that uses them doesn't depend on how a header is recognized.
import /src/input { parse_roster }
import /src/report
import ./reading { contest_in }

// Two of the projects have the names of the headings, and two come close.
pub table Contender | title: Str {
  atlas             | "Atlas"
  winner            | "Winner"
  loser             | "Loser"
  winners           | "Winners"
  closer            | "Closer"
}

// The ways that a heading gets typed or exported.
pub type HeadingTyping = plain | upper | spaced | quoted | unicode_spaced | with_invisible

fn HeadingTyping.cell(self, heading: Str) -> Text {
  match self {
    :plain => heading
    :upper => heading.upper_ascii()
    :spaced => " {heading}\t "
    :quoted => "\"{heading}\""
    :unicode_spaced => "\u{a0}{heading}\u{2003}"
    :with_invisible => "\u{200b} {heading}"
  }
}

pub type Column = Int where 0 <= it < 3

// Three columns, of which the one that's left over has the judge.
pub data Layout { winner: Column, loser: Column } where winner != loser

pub fn Layout.row(self, winner: Str, loser: Str, judge: Str) -> Text {
  var cells: List<Text> = [judge, judge, judge]
  cells[@winner] = winner
  cells[@loser] = loser
  cells.join(",")
}

pub table JudgeHeading | cell: Str {
  plain                | "judge"
  blank                | ""
  two_lines            | "\"Name of\njudge\""
}

// A spreadsheet exports the empty rows above a header too.
pub table TopRows | lines: List<Text> {
  nothing         | []
  blank_line      | [""]
  empty_row       | [",,"]
  quoted_rows     | [`"","",""`, "", `" ",,`]
}

pub data DrawnSheet {
  has_byte_order_mark: Bool,
  top_rows: TopRows,
  has_crlf: Bool,
  winner_typing: HeadingTyping,
  loser_typing: HeadingTyping,
  judge_heading: JudgeHeading,
  draws: List<(Contender, Contender)>,
}

pub type DrawnSheets = List<DrawnSheet> where it.size > 0

// Leaves out what can't be a verdict: a project against itself, and Winner against Loser.
fn DrawnSheet.verdicts(self) -> List<(Contender, Contender)> {
  @draws.filter(pair => pair.0 != pair.1 and pair is not (:winner, :loser) | (:loser, :winner))
}

pub fn DrawnSheet.line_ending(self) -> Text {
  if @has_crlf { "\r\n" } else { "\n" }
}

// Each row comes with its line ending.
pub fn DrawnSheet.rows(self, layout: Layout) -> List<Text> {
  var lines: List<Text> = @top_rows.lines
  lines.push(
    layout.row(@winner_typing.cell("winner"), @loser_typing.cell("loser"), @judge_heading.cell)
  )
  for (won, lost) in @verdicts() { lines.push(layout.row(won.title, lost.title, "Ann")) }

  if @has_byte_order_mark { lines[0].insert(0, "\u{feff}") }
  lines.map(line => line + @line_ending())
}

pub fn DrawnSheet.csv(self, layout: Layout) -> Text { @rows(layout).join("") }

pub fn joined(sheets: [DrawnSheet], layout: Layout) -> Text {
  sheets.map(sheet => sheet.csv(layout)).join("")
}

pub fn verdicts_of(sheets: [DrawnSheet]) -> List<(Text, Text)> {
  sheets.flat_map(sheet => sheet.verdicts().map(((won, lost)) => ("{won.title}", "{lost.title}")))
}

// Every Contender is listed as a finalist, so any other name is refused.
pub fn report_on_contenders(text: Str) -> Text {
  roster = parse_roster(Contender.all.map(contender => contender.title).join("\n"))
  report.render(contest_in(text, roster), 3)
}
