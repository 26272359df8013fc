// Tests the report's words: on examples, with the projects reordered or renamed, and against the
// model. The last test runs the whole command, and covers `--next` and `--top` too.
import random
import server/scenarios { CommandResult, run_command, write_file }
import ./main { with_tool }
import ./testing/model { ModelContest }
import ./testing/model_advice { expected_advice }
import ./testing/model_report { expected_report }
import ./testing/reading { contest_in }
import ./testing/results { unjudged_warning }

fn report_of(rows: Str, prize_count: Int) -> Text {
  render(contest_in("winner,loser\n{rows}"), prize_count)
}

test "a cycle below a clear winner" {
  expect report_of("D,A\nD,B\nD,C\nA,B\nB,C\nC,A\n", 2) == """
    Finalists: 4
    Verdicts: 6
    Fewest verdicts that a ranking must contradict: 1
    Best rankings, which contradict only that many: 3

    Best rankings that put each project in each place
    Project  1st  2nd  3rd  4th
    A          0    1    1    1
    B          0    1    1    1
    C          0    1    1    1
    D          3    0    0    0

    Prizes
    1st  settled  D
    2nd  open     A (1) or B (1) or C (1)

    Most evenly divided pairs (3 are tied)
    A is above B in 2 and below in 1
    A is above C in 1 and below in 2
    B is above C in 2 and below in 1

    """
}

test "two judges who disagree settle nothing, and a third decides" {
  expect report_of("A,B\nB,A\n", 1).ends_with("""
    1st  open  A (1) or B (1)

    Most evenly divided pair
    A is above B in 1 and below in 1

    """)
  expect report_of("A,B\nB,A\nB,A\n", 1).ends_with("""
    1st  settled  B

    No pair is divided, since there's only one best ranking.

    """)
}

fn rows_of(verdicts: model.Verdicts, names: [Text]) -> Text {
  verdicts.map(((winner, loser)) => "{names[winner]},{names[loser]}\n").join("")
}

fn shuffled<T: Copy>(items: [T], seed: u64) -> List<T> {
  var rng = random.new(seed), list = copy items
  rng.shuffle(edit list)
  list
}

const letters: List<Text> = ["A", "B", "C", "D", "E", "F", "G", "H"]

// These first verdicts make sure that all eight projects are met.
fn verdicts_on_eight(draws: [(u8, u8)]) -> model.Verdicts {
  [(0, 1), (2, 3), (4, 5), (6, 7)] + model.verdicts_among(8, draws)
}

test "the entry order changes nothing in the report" (draws: List<(u8, u8)>, seed: u64) {
  verdicts = verdicts_on_eight(draws)
  expect report_of(rows_of(shuffled(verdicts, seed), letters), 8)
    == report_of(rows_of(verdicts, letters), 8)
}

// Returns what the report says of each project and each pair, with `letters` in place of `names`,
// and in an order that doesn't depend on them.
fn findings(verdicts: model.Verdicts, names: [Text]) -> List<Text> {
  report_of(rows_of(verdicts, names), 8)
    .lines()
    .map(line => {
      words =
        line.words().map(word => if names.find(word) is some(at) { letters[at] } else { word })
      match words {
        [place, "open", ..] =>
          "{place} open {words[2..].join(" ").split_text(" or ").list().sorted()}"
        [a, "is", "above", b, "in", above, _, _, _, below] => {
          "{min((a, b, above, below), (b, a, below, above))}"
        }
        else => words.join(" ")
      }
    })
    .sorted()
}

test "renaming the projects changes only their names" (draws: List<(u8, u8)>, seed: u64) {
  verdicts = verdicts_on_eight(draws)
  expect findings(verdicts, shuffled(letters, seed)) == findings(verdicts, letters)
}

// A large field has too many rankings to list. But if it's made of tiers, and each project has
// beaten all those in the tiers below, then a best ranking is a best ranking of each tier in turn.
// Returns the verdicts and the best rankings. Each tier gets up to `draws` verdicts of its own.
fn tiered_field(tiers: [Int], draws: Int, seed: u64) -> (model.Verdicts, List<List<Int>>) {
  var rng = random.new(seed), verdicts = model.Verdicts(), best: List<List<Int>> = [[]], start = 0
  for size in tiers {
    drawn = List.filled_by(draws, _ => (u8(rng.below(size)), u8(rng.below(size))))
    within = model.verdicts_among(size, drawn)
    verdicts += within.map(((winner, loser)) => (start + winner, start + loser))
    for higher in 0..start {
      verdicts += List.filled_by(size, lower => (higher, start + lower))
    }

    endings = model.best_rankings(size, within).map(ranking => ranking.map(at => start + at))
    best = best.flat_map(opening => endings.map(ending => opening + ending))
    start += size
  }

  (verdicts, best)
}

test "a large field's report is the one that a list of its best rankings gives" {
  (tiers, draws): (List<Int>, Int) = each(
    ([1, 7], 0),           // The counts of rankings and of pairs pass 1,000.
    ([3, 2, 4, 4, 3], 0),  // So do those of places.
    ([6, 1, 4], 5),
    ([2, 5, 6], 12),
    ([5, 6, 4], 9),
    ([4, 1, 6, 5], 7),
    ([6, 5, 5], 2000),  // The counts of verdicts pass 1,000.
  )
  seed = each(u64(1), 2)
  (verdicts, best) = tiered_field(tiers, draws, seed)
  listed = List.filled_by(tiers.sum(), number => "Table {number.zero_pad(2)}")
  names = shuffled(listed, seed)
  expect report_of(rows_of(shuffled(verdicts, seed), names), names.size)
    == expected_report(ModelContest { names, listed, verdicts, best, prizes: names.size })
}

// These are in the order of their names, which isn't the order of their bytes.
table Entrant | usual: Str   | shouted: Str {
  atlas       | "atlas"      | "ATLAS"
  beacon      | "Beacon"     | "BEACON"
  cafe        | "café 2"     | "CAFÉ 2"
  eat         | "Eat, Sleep" | "EAT, SLEEP"
  winner      | "Winner"     | "WINNER"
  zed         | "z"          | "Z"
}

// A project's name, as someone typed it.
type Typed { entrant: Entrant, is_shouted: Bool, is_spaced: Bool }

fn Typed.spelling(self) -> Text {
  if @is_shouted { @entrant.shouted } else { @entrant.usual }
}

fn Typed.text(self) -> Text {
  if @is_spaced { " {@spelling().replace(" ", "  ")} " } else { @spelling() }
}

type Draws = List<(Typed, Typed)> where it.size <= 30

// Returns each project once, as it was first typed.
fn first_mentions(mentions: [Typed]) -> List<Typed> {
  var firsts = List<Typed>()
  for typed in mentions {
    if firsts.all(first => first.entrant != typed.entrant) { firsts.push(typed) }
  }

  firsts
}

// The model numbers the projects as they're met, and the program numbers them by name.
test "the report is the one that a list of every ranking gives" (
  draws: Draws,
  roster_start: List<Typed>?,
  prize_draw: u8?,
  top_draw: u8,
) with scenarios {
  rows = draws.filter(((winner, loser)) => winner.entrant != loser.entrant)
  mentions = rows.flat_map(((winner, loser)) => [winner, loser])
  finalists = first_mentions((roster_start else []) + mentions)
  if finalists.is_empty() { return }

  entrants = finalists.map(typed => typed.entrant)
  names = finalists.map(finalist => {
    if roster_start is not none { return finalist.spelling() }
    spellings = mentions.filter(typed => typed.entrant == finalist.entrant).map(it => it.spelling())
    spellings.sorted()[0]
  })

  listed = Entrant.all.filter_map(entrant => entrants.find(entrant)).map(number => names[number])
  verdicts = rows.map(((winner, loser)) => {
    (some(won), some(lost)) = (entrants.find(winner.entrant), entrants.find(loser.entrant))
      else panic("everyone who's mentioned is a finalist")
    (Int(won), Int(lost))
  })

  prizes = if prize_draw is some(draw) { Int(draw) % names.size + 1 } else { min(3, names.size) }
  contest = ModelContest(names, listed, verdicts, prizes)
  stdout = expected_report(contest)
  advice = expected_advice(contest)
  top = Int(top_draw) % (names.size * (names.size - 1) / 2 + 1) + 1  // up to one past the pairs
  short_advice = expected_advice(contest, top)

  var stderr = ""
  for number in Entrant.all.filter_map(entrant => entrants.find(entrant)) {
    is_judged = mentions.any(typed => typed.entrant == entrants[number])
    if not rows.is_empty() and not is_judged { stderr.add(unjudged_warning(names[number])) }
  }

  lines = rows.map(((winner, loser)) => "\"{loser.text()}\",Ann,\"{winner.text()}\"\n")
  var command = "verdicts.csv"
  if prize_draw is not none { command.add(" --prizes {prizes}") }
  if roster_start is not none { command.add(" --finalists finalists.txt") }
  with_tool(() => {
    write_file("verdicts.csv", "loser,judge,winner\n{lines.join("")}")
    write_file("finalists.txt", finalists.map(typed => typed.text()).join("\n"))
    expect run_command(command) == CommandResult { stdout, stderr }
    expect run_command("{command} --next") == CommandResult { stdout: stdout + advice, stderr }
    expect run_command("{command} --top {top}")
      == CommandResult { stdout: stdout + short_advice, stderr }
  })
}
