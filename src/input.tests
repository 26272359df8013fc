import unicode
import ./judging { Verdict }
import ./rows { Columns, is_heading, parse_header }
import ./testing/reading { contest_in, error_in, verdicts_in }

test "every verdict is kept, including repeats and opposites" {
  expect verdicts_in("winner,loser\nC,A\nC,A\nA,C\nB,C")
    == [("C", "A"), ("C", "A"), ("A", "C"), ("B", "C")]
}

test "finalists are numbered by name" {
  expect contest_in("winner,loser\nC,b\nb,A\n").names == ["A", "b", "C"]
}

test "columns are found by their headings" {
  expect verdicts_in("Judge, Loser ,WINNER\nAnn,A,B\n") == [("B", "A")]
}

test "a spreadsheet's export is read" {
  text = "\u{feff}winner,loser\r\n\"Eat, Sleep\",#1\r\n\r\n,\r\n"
  expect verdicts_in(text) == [("Eat, Sleep", "#1")]
}

test "case, spacing, composed accents and invisible characters don't make a new project" {
  other = each("le café", " LE \u{a0} CAFÉ ", "le cafe\u{301}", "le caf\u{200b}é")
  expect contest_in("winner,loser\nLe Café,B\nB,{other}\n").names.size == 2
}

test "a missing space or a Turkish capital does make a new project" {
  expect contest_in(
    each("winner,loser\nData Viz,DataViz\n", "winner,loser\nIşık,IŞIK\n")
  ).names.size == 2
}

test "the spelling that's shown doesn't depend on the entry order" {
  text = each("winner,loser\natlas,B\nAtlas,B\n", "winner,loser\nAtlas,B\natlas,B\n")
  expect contest_in(text).names == ["Atlas", "B"]
}

test "the spelling that's shown is the first in order, with any quotes that it has" {
  expect contest_in("winner,loser\n“Atlas”,Beacon\nAtlas,\"\"\"Beacon\"\"\"\n").names
    == ["Atlas", `"Beacon"`]
}

test "a verdict that can't be understood is refused, with its line" {
  expect error_in(each("", "A,B\n", "winner,judge\n"))
    == "1: expected a header with the columns winner and loser"
  expect error_in("winner,loser\nA,B\n\nA, \n") == "4: a project's name is blank"
  expect error_in("judge,winner,loser\nAnn,,\n") == "2: a project's name is blank"
  expect error_in("winner,loser\nA,a\n") == "2: \"A\" is both the winner and the loser"
  expect error_in("winner,loser\nA,\u{1b}[2J\n") == "2: a project's name has a control character"
  expect contest_in(each("winner,loser\nA\n", "winner,loser\nA,B,C\n")) fails BadLine {
    line: 2,
    problem: :bad_csv(:wrong_cell_count),
  }

  expect contest_in("winner,loser,Winner\n") fails BadLine {
    line: 1,
    problem: :bad_csv(:duplicate_column),
  }
}

test "sixteen finalists are accepted, and a seventeenth isn't" {
  var text = "winner,loser\n"
  for number in 2..=16 { text.add("P1,P{number}\n") }
  expect contest_in(text).names.size == 16
  expect error_in(text + "P1,P17\n") == "17: \"P17\" is one more than the limit of 16 finalists"
}

test "damaged input is read or refused, with no panic" (position: u16, new_byte: u8?) {
  var bytes = copy "judge,winner,loser\r\nAnn,\"A, \"\"a\"\"\",Bé\n,,\nBo,Bé,C\n".bytes
  at = Int(position) % bytes.size
  if new_byte is some(byte) { bytes[at] = byte } else { bytes.truncate(at) }
  _ = error_in(bytes.utf8_lossy())
}

test "a list of finalists adds those that nobody judged, and sets the spellings" {
  contest = contest_in("winner,loser\nA,C\n", parse_roster("\u{feff}c\r\n\r\nB, Inc\r\na"))
  expect contest.names == ["a", "B, Inc", "c"]
  expect contest.judging.verdicts == [Verdict { winner: 0, loser: 2 }]
}

test "with a list of finalists, a misspelled name is refused" {
  expect contest_in("winner,loser\nAtlas,Becon\n", parse_roster("Atlas\nBeacon\n")) fails BadLine {
    line: 2,
    problem: :not_a_finalist("Becon"),
  }
}

test "a list of finalists has no repeats, and at most sixteen names" {
  expect parse_roster("A\n\na\n") fails BadLine { line: 3, problem: :listed_twice("a") }
  expect parse_roster(List.filled_by(17, number => "P{number + 1}").join("\n")) fails BadLine {
    line: 17,
    problem: :too_many_finalists("P17"),
  }
}

test "a later header takes none of the sixteen places" {
  var text = "winner,loser\n"
  for number in 1..16 {
    if number == 9 { text.add("winner,loser\n") }
    text.add("P{number},P{number + 1}\n")
  }

  contest = contest_in(text)
  expect contest.names.size == 16 and contest.judging.verdicts.size == 15
}

test "a project may be called Winner or Loser" {
  expect verdicts_in("winner,loser\nWinner,Atlas\nwinner,loser\nAtlas,Loser\n")
    == [("Winner", "Atlas"), ("Atlas", "Loser")]
}

test "a header is a row that has both headings" {
  expect verdicts_in("winner,loser\nWinner,Loser\nlooser,winner\nA,B\n")
    == [("looser", "winner"), ("A", "B")]
}

test "a heading in quotes of its own isn't a heading" {
  expect error_in(each("“winner”,“loser”\nA,B\n", "\"\"\"winner\"\"\",loser\nA,B\n"))
    == "1: expected a header with the columns winner and loser"
  expect verdicts_in("winner,loser\n“Winner”,Loser\nA,Winner\n")
    == [("Winner", "Loser"), ("A", "Winner")]
}

test "a later header's other cells make no difference" {
  header = each("winner,loser", "winner,loser,,", "winner,loser,Winner", "winner,loser,\u{1b}")
  expect verdicts_in("winner,loser,judge\nA,B,Ann\n{header}\nB,C,Bo\n") == [("A", "B"), ("B", "C")]
}

test "a spreadsheet's later sheet may begin with a quote or a blank line" {
  header = each("\u{feff}\"winner\",\"loser\"", "\u{feff}\r\nwinner,loser")
  expect verdicts_in("winner,loser\r\nA,B\r\n{header}\r\nB,C\r\n") == [("A", "B"), ("B", "C")]
}

test "both headings in other columns are refused, however wide the row is" {
  header =
    each("winner,loser", "judge,loser,winner", "winner,judge,loser", "round,judge,winner,loser")
  expect contest_in("judge,winner,loser\nAnn,A,B\n{header}\n") fails BadLine {
    line: 3,
    problem: :different_header,
  }
}

test "sheets that run together on one line are refused" {
  expect contest_in("winner,loser\nA,Bwinner,loser\nB,C\n") fails BadLine {
    line: 2,
    problem: :bad_csv(:wrong_cell_count),
  }

  // The second sheet is empty, and the third has its columns the other way round.
  expect contest_in(
    "winner,loser,judge\nA,B,Ann\nwinner,loser,judgeloser,winner,judge\nC,B,Cy\n"
  ) fails BadLine { line: 3, problem: :different_header }
}

test "a mistake in a later sheet is refused, with its line in the whole input" {
  above = "winner,loser\nA,B\n\n\u{feff}\"winner\",\"loser\"\nB,C\n"
  expect error_in("{above}C,c\n") == "6: \"C\" is both the winner and the loser"
  (rows, kind) = each(
    ("A\n", csv.ErrorKind.wrong_cell_count),
    (",,x\n", csv.ErrorKind.wrong_cell_count),
    ("winner,\"loser\n", csv.ErrorKind.unclosed_quote),
    ("winner, \"loser\"\n", csv.ErrorKind.bare_quote),
    ("\u{feff}\"A\",C\n", csv.ErrorKind.bare_quote),
  )
  expect error_in(above + rows) == "6: {kind.message()}"
}

test "every verdict has as many cells as the first header" {
  expect contest_in("winner,loser\nA,B\nwinner,loser,judge\nB,C,Bo\n") fails BadLine {
    line: 4,
    problem: :bad_csv(:wrong_cell_count),
  }
}

test "a sheet that begins with an empty row can come first or later" {
  sheet = each(",\nwinner,loser\nB,C\n", "\u{feff}\"\",\"\"\r\nwinner,loser\r\nB,C\r\n")
  expect verdicts_in("{sheet}winner,loser\nA,B\n") == [("B", "C"), ("A", "B")]
  expect verdicts_in("winner,loser\nA,B\n{sheet}") == [("A", "B"), ("B", "C")]
}

test "a sheet whose other columns share a heading can come first or later" {
  sheet = "winner,loser,note,Note\nB,C,,\n"
  expect verdicts_in("{sheet}winner,loser,note,room\nA,B,,\n") == [("B", "C"), ("A", "B")]
  expect verdicts_in("winner,loser,note,room\nA,B,,\n{sheet}") == [("A", "B"), ("B", "C")]
}

test "the header has to be the first row that isn't empty" {
  expect error_in(",\n\nA,B\nwinner,loser\n")
    == "3: expected a header with the columns winner and loser"
  expect error_in(",\n") == "1: expected a header with the columns winner and loser"
  expect contest_in(",,\nloser,winner,Loser\n") fails BadLine {
    line: 2,
    problem: :bad_csv(:duplicate_column),
  }
}

const england = "🏴\u{e0067}\u{e0062}\u{e0065}\u{e006e}\u{e0067}\u{e007f}"
const scotland = "🏴\u{e0067}\u{e0062}\u{e0073}\u{e0063}\u{e0074}\u{e007f}"

test "teams that differ only in their flags are different projects" {
  expect verdicts_in("winner,loser\nTeam {england},A\nA,Team {scotland}\n")
    == [("Team {england}", "A"), ("A", "Team {scotland}")]
}

// No two of these look alike, alone or side by side.
table Symbol    | text: Str {
  letter        | "e"
  accented      | "é"
  digit         | "1"
  keycap        | "1\u{fe0f}\u{20e3}"
  thumb         | "👍"
  toned_thumb   | "👍🏽"
  black_flag    | "🏴"
  pirate_flag   | "🏴\u{200d}☠\u{fe0f}"
  french_flag   | "🇫🇷"
  english_flag  | england
  scottish_flag | scotland
}

test "names that look different are different projects" (
  before: List<Symbol>,
  after: List<Symbol>,
) {
  names = Symbol.all.map(middle => (before + [middle] + after).map(symbol => symbol.text).join(""))
  rows = names.map(name => "{name},Atlas\n").join("")
  expect verdicts_in("winner,loser\n{rows}") == names.map(name => (name, copy "Atlas"))
}

test "a direction mark doesn't make a new project, and isn't shown" {
  expect verdicts_in("winner,loser\n\u{200f}שלום,Atlas\u{200e}\nAtlas,שלום\n")
    == [("שלום", "Atlas"), ("Atlas", "שלום")]
  expect contest_in("winner,loser\n", parse_roster("\u{61c} نور\n")).names == ["نور"]
}

// These reorder a whole stretch of text, so they could make one name read as another.
fn is_direction_control(char: Char) -> Bool {
  char is '\u{202a}'..='\u{202e}' | '\u{2066}'..='\u{2069}'
}

test "no invisible character makes a new project, and only a control is refused" {
  for code in 0..0xe1000 {
    char = Char.of(u32(code)) else continue
    if not unicode.is_default_ignorable(char) { continue }
    text = "winner,loser\nLe {char} Caf{char}é{char},A\n{char}le café,A\nle café,A\n"
    if is_direction_control(char) {
      expect error_in(text) == "2: a project's name has a control character"
    } else {
      names = contest_in(text).names
      expect names.size == 2
      expect not names[1].chars.any(shown => shown.is_unsafe_to_print())
    }
  }
}

type Role = space | invisible | refused | part_of_name

// These are README.md's lists, which don't depend on what the library takes for invisible.
fn role_of(char: Char) -> Role {
  match Int(char) {
    0x9..=0xd | 0x20 | 0x85 | 0xa0 | 0x1680 | 0x2000..=0x200a | 0x2028 | 0x2029 => :space
    0x202f | 0x205f | 0x2800 | 0x3000 => :space
    0x0..=0x1f | 0x7f..=0x9f | 0x202a..=0x202e | 0x2066..=0x2069 | 0x10fe80..=0x10feff => :refused
    0xad | 0x34f | 0x61c | 0x115f | 0x1160 | 0x17b4 | 0x17b5 | 0x180b..=0x180f => :invisible
    0x200b..=0x200f | 0x2060..=0x206f | 0x3164 | 0xfe00..=0xfe0f | 0xfeff | 0xffa0 => :invisible
    0xfff0..=0xfffc | 0x1bca0..=0x1bca3 | 0x1d173..=0x1d17a | 0xe0000..=0xe0fff => :invisible
    else => :part_of_name
  }
}

fn role_in_name(char: Char) -> Role {
  name = parse_name("a{char}b") catch _ { return :refused }
  if name.key == "a b" { :space } else if name.key == "ab" { :invisible } else { :part_of_name }
}

test "each character is a space, invisible, refused or part of the name, as README.md says" {
  set_time_limit(120s)
  for code in 0..0x110000 {
    char = Char.of(u32(code)) else continue
    role = role_of(char)
    expect (code, role_in_name(char)) == (code, role)
    if role is not :space | :invisible { continue }

    cell = "\"{char}\""
    expect error_in("winner,loser,judge\n{cell},A,Ann\n")
      .starts_with("2: a project's name is blank")
    expect parse_name("{char}“{char}a{char}”{char}").key == "a"
    expect is_heading("{char}winner{char}", "winner")
    expect is_heading("win{char}ner", "winner") == (role == :invisible)
    expect parse_header(["loser{char}", "{char}winner"])
      == Columns { winner: 1, loser: 0, count: 2 }
  }
}

fn invisible_chars() -> List<Char> {
  var chars = List<Char>()
  for code in 0..0xe1000 {
    if Char.of(u32(code)) is some(char) and role_of(char) == :invisible { chars.push(char) }
  }

  chars
}

// A tag could be part of a flag, from its black flag until the tag that ends it.
fn is_tag(char: Char) -> Bool { char is '\u{e0020}'..='\u{e007f}' }

test "no invisible character changes which project a symbol is, wherever it falls" {
  symbol = each(Symbol.all).text
  key = parse_name(symbol).key
  chars = symbol.char_list()
  for invisible in invisible_chars() {
    for at in 0..=chars.size {
      is_open_flag =
        at > 0 and chars[0] == '🏴' and chars[at - 1] is not '☠' | '\u{fe0f}' | '\u{e007f}'
      if is_tag(invisible) and is_open_flag { continue }
      typed = (chars[..at] + [invisible] + chars[at..]).map(char => "{char}").join("")
      expect (typed, parse_name(typed).key) == (typed, key)
    }
  }
}

table Unseen      | text: Str {
  selector        | "\u{fe0f}"
  joiner          | "\u{200d}"
  soft_hyphen     | "\u{ad}"
  direction_mark  | "\u{200e}"
  byte_order_mark | "\u{feff}"
  picture         | "\u{fffc}"
  language_tag    | "\u{e0001}"
}

fn sprinkled(name: Str, additions: [(u8, Unseen)]) -> Text {
  var pieces = name.char_list().map(char => "{char}")
  for (place, unseen) in additions { pieces.insert(Int(place) % (pieces.size + 1), unseen.text) }
  pieces.join("")
}

test "any number of invisible characters never split a project or merge two" (
  before: List<Symbol>,
  after: List<Symbol>,
  additions: List<(u8, Unseen)>,
) {
  names = Symbol.all.map(middle => (before + [middle] + after).map(symbol => symbol.text).join(""))
  rows = names.map(name => "{sprinkled(name, additions)},Atlas\n").join("")
  expect contest_in("winner,loser\n{rows}").names.size == names.size + 1

  listed = contest_in("winner,loser\n{rows}", parse_roster("Atlas\n{names.join("\n")}"))
  expect listed.judging.verdicts.map(verdict => listed.names[verdict.winner]) == names
}

test "a spreadsheet's empty sheet can come first or later" {
  (empty, sheet) = ("\u{feff}\r\n", "\u{feff}\"winner\",\"loser\"\r\nA,B\r\n")
  expect verdicts_in(each(empty + sheet, sheet + empty, empty + empty + sheet)) == [("A", "B")]
  expect verdicts_in(sheet + empty + sheet) == [("A", "B"), ("A", "B")]
}
