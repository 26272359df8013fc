// Tests which names are one project, which spelling is shown, and which names are refused.
import random
import server/scenarios { CommandResult, run_command, write_file }
import ./input { parse_roster }
import ./main { with_tool }
import ./problems { BadLine }
import ./rows { Columns, is_heading, parse_header }
import ./testing/drawn_sheets { DrawnSheets, Layout, joined, verdicts_of }
import ./testing/reading { contest_in, error_in, verdicts_in }
import ./testing/results { refusal, report_on }

// Case and spacing, and the spelling that's shown.

test "case, spacing, composed accents and invisible characters don't make a new project" {
  other = each("le café", " LE \u{a0} CAFÉ ", "le cafe\u{301}", "le caf\u{200b}é")
  expect contest_in("winner,loser\nLe Café,B\nB,{other}\n").names.size == 2
}

test "a missing space or a Turkish capital does make a new project" {
  expect contest_in(
    each("winner,loser\nData Viz,DataViz\n", "winner,loser\nIşık,IŞIK\n")
  ).names.size == 2
}

test "the spelling that's shown doesn't depend on the entry order" {
  text = each("winner,loser\natlas,B\nAtlas,B\n", "winner,loser\nAtlas,B\natlas,B\n")
  expect contest_in(text).names == ["Atlas", "B"]
}

test "the spelling that's shown is the first in order, with any quotes that it has" {
  expect contest_in("winner,loser\n“Atlas”,Beacon\nAtlas,\"\"\"Beacon\"\"\"\n").names
    == ["Atlas", `"Beacon"`]
}

// Spaces and invisible characters.

test "characters that can't be seen make up no project" with scenarios {
  sheet = "winner,loser\nAtlas\u{2800},Beacon\nBeacon,Atlas\n"
    + "Atlas\u{fffc},Data\u{2800}Viz\nBea\u{fff9}con,Data Viz\n"
  with_tool(() => {
    expect run_command("", input: sheet)
      == report_on(["Atlas", "Beacon", "Data Viz"], [(0, 1), (1, 0), (0, 2), (1, 2)])
  })
}

test "a name that looks empty is refused as blank" with scenarios {
  with_tool(() => {
    expect run_command("", input: "winner,loser\nAtlas,Beacon\n\u{2800},Atlas\n")
      == refusal(1, "standard input: line 3: a project's name is blank")
  })
}

test "a direction mark doesn't make a new project, and isn't shown" {
  expect verdicts_in("winner,loser\n\u{200f}שלום,Atlas\u{200e}\nAtlas,שלום\n")
    == [("שלום", "Atlas"), ("Atlas", "שלום")]
  expect contest_in("winner,loser\n", parse_roster("\u{61c} نور\n")).names == ["نور"]
}

// These reorder a whole stretch of text, so they could make one name read as another.
fn is_direction_control(char: Char) -> Bool {
  char is '\u{202a}'..='\u{202e}' | '\u{2066}'..='\u{2069}'
}

test "no invisible character makes a new project, and only a control is refused" {
  for code in 0..0xe1000 {
    char = Char.of(u32(code)) else continue
    if not unicode.is_default_ignorable(char) { continue }
    text = "winner,loser\nLe {char} Caf{char}é{char},A\n{char}le café,A\nle café,A\n"
    if is_direction_control(char) {
      expect error_in(text) == "2: a project's name has a control character"
    } else {
      names = contest_in(text).names
      expect names.size == 2
      expect not names[1].chars.any(shown => shown.is_unsafe_to_print())
    }
  }
}

type Role = space | invisible | refused | part_of_name

// These are README.md's lists, which don't depend on what the library takes for invisible.
fn role_of(char: Char) -> Role {
  match Int(char) {
    0x9..=0xd | 0x20 | 0x85 | 0xa0 | 0x1680 | 0x2000..=0x200a | 0x2028 | 0x2029 => :space
    0x202f | 0x205f | 0x2800 | 0x3000 => :space
    0x0..=0x1f | 0x7f..=0x9f | 0x202a..=0x202e | 0x2066..=0x2069 | 0x10fe80..=0x10feff => :refused
    0xad | 0x34f | 0x61c | 0x115f | 0x1160 | 0x17b4 | 0x17b5 | 0x180b..=0x180f => :invisible
    0x200b..=0x200f | 0x2060..=0x206f | 0x3164 | 0xfe00..=0xfe0f | 0xfeff | 0xffa0 => :invisible
    0xfff0..=0xfffc | 0x1bca0..=0x1bca3 | 0x1d173..=0x1d17a | 0xe0000..=0xe0fff => :invisible
    else => :part_of_name
  }
}

fn role_in_name(char: Char) -> Role {
  name = parse_name("a{char}b") catch _ { return :refused }
  if name.key == "a b" { :space } else if name.key == "ab" { :invisible } else { :part_of_name }
}

test "each character is a space, invisible, refused or part of the name, as README.md says" {
  set_time_limit(120s)
  for code in 0..0x110000 {
    char = Char.of(u32(code)) else continue
    role = role_of(char)
    expect (code, role_in_name(char)) == (code, role)
    if role is not :space | :invisible { continue }

    cell = "\"{char}\""
    expect error_in("winner,loser,judge\n{cell},A,Ann\n")
      .starts_with("2: a project's name is blank")
    expect parse_name("{char}“{char}a{char}”{char}").key == "a"
    expect is_heading("{char}winner{char}", "winner")
    expect is_heading("win{char}ner", "winner") == (role == :invisible)
    expect parse_header(["loser{char}", "{char}winner"])
      == Columns { winner: 1, loser: 0, count: 2 }
  }
}

// Flags and other symbols, with invisible characters among them.

const england = "🏴\u{e0067}\u{e0062}\u{e0065}\u{e006e}\u{e0067}\u{e007f}"
const scotland = "🏴\u{e0067}\u{e0062}\u{e0073}\u{e0063}\u{e0074}\u{e007f}"

test "teams that differ only in their flags are different projects" {
  expect verdicts_in("winner,loser\nTeam {england},A\nA,Team {scotland}\n")
    == [("Team {england}", "A"), ("A", "Team {scotland}")]
}

test "an emoji selector inside a flag neither splits a team nor merges two" with scenarios {
  sct = "\u{e0067}\u{e0062}\u{e0073}\u{e0063}\u{e0074}\u{e007f}"
  eng = "\u{e0067}\u{e0062}\u{e0065}\u{e006e}\u{e0067}\u{e007f}"
  (scottish, english) = ("Team 🏴\u{fe0f}{sct}", "Team 🏴\u{fe0f}{eng}")
  one_team = """
    Finalists: 2
    Verdicts: 2
    Fewest verdicts that a ranking must contradict: 1
    Best rankings, which contradict only that many: 2

    Best rankings that put each project in each place
    Project  1st  2nd
    Atlas      1    1
    {scottish}    1    1

    Prizes
    1st  open  Atlas (1) or {scottish} (1)
    2nd  open  Atlas (1) or {scottish} (1)

    Most evenly divided pair
    Atlas is above {scottish} in 1 and below in 1

    """
  two_teams = """
    Finalists: 3
    Verdicts: 2
    Fewest verdicts that a ranking must contradict: 0
    Best rankings, which contradict only that many: 1

    Best rankings that put each project in each place
    Project  1st  2nd  3rd
    Atlas      0    1    0
    {english}    0    0    1
    {scottish}    1    0    0

    Prizes
    1st  settled  {scottish}
    2nd  settled  Atlas
    3rd  settled  {english}

    No pair is divided, since there's only one best ranking.

    """
  (rival, stdout) = each(("Team 🏴{sct}", one_team), (english, two_teams))
  with_tool(() => {
    expect run_command("", input: "winner,loser\n{scottish},Atlas\nAtlas,{rival}\n")
      == CommandResult { stdout }
  })
}

// No two of these look alike, alone or side by side.
table Symbol    | text: Str {
  letter        | "e"
  accented      | "é"
  digit         | "1"
  keycap        | "1\u{fe0f}\u{20e3}"
  thumb         | "👍"
  toned_thumb   | "👍🏽"
  black_flag    | "🏴"
  pirate_flag   | "🏴\u{200d}☠\u{fe0f}"
  french_flag   | "🇫🇷"
  english_flag  | england
  scottish_flag | scotland
}

test "names that look different are different projects" (
  before: List<Symbol>,
  after: List<Symbol>,
) {
  names = Symbol.all.map(middle => (before + [middle] + after).map(symbol => symbol.text).join(""))
  rows = names.map(name => "{name},Atlas\n").join("")
  expect verdicts_in("winner,loser\n{rows}") == names.map(name => (name, copy "Atlas"))
}

fn invisible_chars() -> List<Char> {
  var chars = List<Char>()
  for code in 0..0xe1000 {
    if Char.of(u32(code)) is some(char) and role_of(char) == :invisible { chars.push(char) }
  }

  chars
}

// A tag could be part of a flag, from its black flag until the tag that ends it.
fn is_tag(char: Char) -> Bool { char is '\u{e0020}'..='\u{e007f}' }

test "no invisible character changes which project a symbol is, wherever it falls" {
  symbol = each(Symbol.all).text
  key = parse_name(symbol).key
  chars = symbol.char_list()
  for invisible in invisible_chars() {
    for at in 0..=chars.size {
      is_open_flag =
        at > 0 and chars[0] == '🏴' and chars[at - 1] is not '☠' | '\u{fe0f}' | '\u{e007f}'
      if is_tag(invisible) and is_open_flag { continue }
      typed = (chars[..at] + [invisible] + chars[at..]).map(char => "{char}").join("")
      expect (typed, parse_name(typed).key) == (typed, key)
    }
  }
}

// Characters that can't be seen in a cell.
table Unseen      | text: Str   | is_space: Bool {
  space           | " "         | true
  tab             | "\t"        | true
  no_break_space  | "\u{a0}"    | true
  zero_width      | "\u{200b}"  | false
  selector        | "\u{fe0f}"  | false
  joiner          | "\u{200d}"  | false
  soft_hyphen     | "\u{ad}"    | false
  left_to_right   | "\u{200e}"  | false
  right_to_left   | "\u{200f}"  | false
  byte_order_mark | "\u{feff}"  | false
  picture         | "\u{fffc}"  | false
  language_tag    | "\u{e0001}" | false
}

// Unlike a space, these make no difference even inside a word.
type Invisible = Unseen where not it.is_space

fn sprinkled(name: Str, additions: [(u8, Invisible)]) -> Text {
  var pieces = name.char_list().map(char => "{char}")
  for (place, invisible) in additions {
    pieces.insert(Int(place) % (pieces.size + 1), invisible.text)
  }

  pieces.join("")
}

test "any number of invisible characters never split a project or merge two" (
  before: List<Symbol>,
  after: List<Symbol>,
  additions: List<(u8, Invisible)>,
) {
  names = Symbol.all.map(middle => (before + [middle] + after).map(symbol => symbol.text).join(""))
  rows = names.map(name => "{sprinkled(name, additions)},Atlas\n").join("")
  expect contest_in("winner,loser\n{rows}").names.size == names.size + 1

  listed = contest_in("winner,loser\n{rows}", parse_roster("Atlas\n{names.join("\n")}"))
  expect listed.judging.verdicts.map(verdict => listed.names[verdict.winner]) == names
}

// Straight and curly quotes.

test "straight and curly quotes don't split a project" with scenarios {
  with_tool(() => {
    expect run_command("", input: "winner,loser\nBo’s App,Atlas\nCinder,Bo's App\n")
      == report_on(["Atlas", "Bo's App", "Cinder"], [(1, 0), (2, 1)])

    write_file("finalists.txt", "The “Fox”\nBo’s App\nAtlas\n")
    sheet = "winner,loser\nBo's App,\"The \"\"Fox\"\"\"\nBo‘s App,Atlas\n"
    expect run_command("--finalists finalists.txt", input: sheet)
      == report_on(["Atlas", "Bo’s App", "The “Fox”"], [(1, 2), (1, 0)])
  })
}

fn exported(cell: Str) -> Text { "\"{cell.replace(`"`, `""`)}\"" }

// A character of a name, and the ways that it gets typed. The last four match only themselves.
table Glyph  | plain: Str | typings: List<Text> {
  letter     | "a"        | ["a"]
  apostrophe | "'"        | ["'", "‘", "’"]
  quote      | `"`        | [`"`, "“", "”"]
  backtick   | "`"        | ["`"]
  prime      | "′"        | ["′"]
  low_quote  | "„"        | ["„"]
  guillemet  | "«"        | ["«"]
}

// There are few enough glyphs for names to recur. Double quotes alone are refused as a name.
type Title = List<Glyph> where 2 <= it.size <= 3 and it.any(glyph => glyph != :quote)
type Titles = List<Title> where 2 <= it.size <= 6

// Returns the text that a title is ordered by.
fn plainly(title: [Glyph]) -> Text {
  if title is [:quote, inside, :quote] { return inside.plain }
  title.map(glyph => glyph.plain).join("")
}

fn type_out(title: [Glyph], edit rng: random.Rng) -> Text {
  var text = ""
  for glyph in title { text.add(glyph.typings[rng.below(glyph.typings.size)]) }
  text
}

test "straight or curly quotes change only the spelling that's shown" (titles: Titles, seed: u64) {
  var finalists = titles.sorted_by(title => plainly(title)), rng = random.new(seed)
  finalists.dedup()

  // Each finalist beats all that are listed before it, so the verdicts show the order too.
  var text = "winner,loser\n", given = List<(Int, Int)>()
  var mentions = List.filled(finalists.size, List<Text>())
  for winner in 0..finalists.size {
    for loser in 0..winner {
      won = type_out(finalists[winner], edit rng)
      lost = type_out(finalists[loser], edit rng)
      text.add("{exported(won)},{exported(lost)}\n")
      given.push((winner, loser))
      mentions[winner].push(won)
      mentions[loser].push(lost)
    }
  }

  listed = finalists.map(title => type_out(title, edit rng))
  (contest, shown) = each(
    (contest_in(text), mentions.filter_map(spellings => spellings.sorted().first())),
    (contest_in(text, parse_roster(listed.reversed().join("\n"))), listed),
  )
  expect contest.names == shown
  expect contest.judging.verdicts.map(verdict => (Int(verdict.winner), Int(verdict.loser))) == given
}

test "a name that's typed two ways can't be listed twice or beat itself" (title: Title, seed: u64) {
  var rng = random.new(seed)
  one = type_out(title, edit rng)
  other = type_out(title, edit rng)
  expect parse_roster("{one}\n{other}\n") fails BadLine { line: 2, problem: :listed_twice(_) }
  expect contest_in("winner,loser\n{exported(one)},{exported(other)}\n") fails BadLine {
    line: 2,
    problem: :beats_itself(_),
  }
}

// Double quotes around a name.

test "curled quotes around a name don't split a project" with scenarios {
  with_tool(() => {
    expect run_command("", input: "winner,loser\n“Atlas”,Beacon\nBeacon,Atlas\nBeacon,“Cinder”\n")
      == report_on(["Atlas", "Beacon", "“Cinder”"], [(0, 1), (1, 0), (1, 2)])
  })
}

table DoubleQuote | mark: Str {
  straight        | `"`
  opening         | "“"
  closing         | "”"
}

// A pair of double quotes around a name, and what can't be seen on either side of each.
type Wrapping { open: DoubleQuote, close: DoubleQuote, outside: Unseen?, inside: Unseen? }

fn wrapped(name: Str, wrappings: [Wrapping]) -> Text {
  var text: Text = name
  for Wrapping { open, close, outside, inside } in wrappings {
    (outer, inner) = (outside?.text else "", inside?.text else "")
    text = "{outer}{open.mark}{inner}{text}{inner}{close.mark}{outer}"
  }

  text
}

// These are different projects, in the order of their names.
table Quotable  | text: Str {
  opening_quote | `"Fox`
  single_quotes | "'Fox'"
  bare          | "Fox"
  inner_quotes  | `Fox "and" Hound`
  closing_quote | `Fox"`
  two_quoted    | `"Foxes" and "Hounds"`
  guillemets    | "«Fox»"
  low_quote     | "„Fox“"
}

type Mention { name: Quotable, wrappings: List<Wrapping> }

fn Mention.typed(self) -> Text { wrapped(@name.text, @wrappings) }

test "double quotes around a name change no verdict, and no finalist's place in the order" (
  draws: List<(Mention, Mention)>,
  list_wrappings: List<Wrapping>?,
) {
  rows = draws.filter(((winner, loser)) => winner.name != loser.name)
  lines = rows.map(((winner, loser)) => "{exported(winner.typed())},{exported(loser.typed())}\n")
  text = "winner,loser\n{lines.join("")}"
  (contest, finalists) = if list_wrappings is some(wrappings) {
    list = Quotable.all.map(name => wrapped(name.text, wrappings)).reversed().join("\n")
    (contest_in(text, parse_roster(list)), copy Quotable.all[..])
  } else {
    mentioned =
      Quotable.all.filter(name => rows.any(row => row.0.name == name or row.1.name == name))
    (contest_in(text), mentioned)
  }

  expect contest.names.size == finalists.size
  expect contest.judging.verdicts.map(it => (finalists[it.winner], finalists[it.loser]))
    == rows.map(((winner, loser)) => (winner.name, loser.name))
}

test "double quotes don't make a name of nothing, of a ditto mark or of the winner" (
  wrappings: List<Wrapping>,
) {
  (name, problem) = each(
    ("", Problem.blank_name),
    ("”", Problem.ditto_name),
    ("atlas", Problem.beats_itself("Atlas")),
  )
  expect error_in("winner,loser\nAtlas,{exported(wrapped(name, wrappings))}\n")
    == "2: {problem.message()}"
}

// A ditto mark in place of a name.

test "a spreadsheet's ditto mark gets a message and no report" with scenarios {
  ditto = "a project's name is only a ditto mark: write out the name that it stands for"
  sheet = "judge,winner,loser\nAnn,Atlas,Beacon\nAnn,\"\"\"\",Cinder\nAnn,\"\"\"\",Drift\n"
  with_tool(() => {
    expect run_command("", input: sheet) == refusal(1, "standard input: line 3: {ditto}")
  })
}

fn padded(text: Str, before: [Unseen], after: [Unseen]) -> Text {
  "{before.map(unseen => unseen.text).join("")}{text}{after.map(unseen => unseen.text).join("")}"
}

test "a ditto mark is never a finalist, and is ignored in another column" (
  sheets: DrawnSheets,
  layout: Layout,
  before: List<Unseen>,
  after: List<Unseen>,
) {
  typed = padded(each(DoubleQuote.all).mark, before, after)
  cell = exported(typed)
  above = joined(sheets, layout)
  for row in [layout.row(cell, "Atlas", "Ann"), layout.row("Atlas", cell, "Ann")] {
    expect error_in(above + row) == "{above.count("\n") + 1}: {Problem.ditto_name.message()}"
  }

  expect parse_roster("Atlas\n{typed}\n") fails BadLine { line: 2, .. }
  expect verdicts_in(above + layout.row("Atlas", "Closer", cell))
    == verdicts_of(sheets) + [("Atlas", "Closer")]
}

test "a name may have a quote along with other text" {
  mark = each(DoubleQuote.all).mark
  name = each("{mark}Fox", "7{mark}", "{mark}{mark}7")
  expect verdicts_in("winner,loser\n{exported(name)},Atlas\n") == [(name, "Atlas")]
}
