import random
import ./input
import ./model

fn report_of(rows: Str, prize_count: Int) -> Text {
  render(input.parse_contest("winner,loser\n{rows}"), prize_count)
}

test "a cycle below a clear winner" {
  expect report_of("D,A\nD,B\nD,C\nA,B\nB,C\nC,A\n", 2) == """
    Finalists: 4
    Verdicts: 6
    Fewest verdicts that a ranking must contradict: 1
    Best rankings, which contradict only that many: 3

    Best rankings that put each project in each place
    Project  1st  2nd  3rd  4th
    A          0    1    1    1
    B          0    1    1    1
    C          0    1    1    1
    D          3    0    0    0

    Prizes
    1st  settled  D
    2nd  open     A (1) or B (1) or C (1)

    Most evenly divided pairs (3 are tied)
    A is above B in 2 and below in 1
    A is above C in 1 and below in 2
    B is above C in 2 and below in 1

    """
}

test "two judges who disagree settle nothing, and a third decides" {
  expect report_of("A,B\nB,A\n", 1).ends_with("""
    1st  open  A (1) or B (1)

    Most evenly divided pair
    A is above B in 1 and below in 1

    """)
  expect report_of("A,B\nB,A\nB,A\n", 1).ends_with("""
    1st  settled  B

    No pair is divided, since there's only one best ranking.

    """)
}

fn rows_of(verdicts: model.Verdicts, names: [Text]) -> Text {
  verdicts.map(((winner, loser)) => "{names[winner]},{names[loser]}\n").join("")
}

fn shuffled<T: Copy>(items: [T], seed: u64) -> List<T> {
  var rng = random.new(seed), list = copy items
  rng.shuffle(edit list)
  list
}

const letters: List<Text> = ["A", "B", "C", "D", "E", "F", "G", "H"]

// These first verdicts make sure that all eight projects are met.
fn verdicts_on_eight(draws: [(u8, u8)]) -> model.Verdicts {
  [(0, 1), (2, 3), (4, 5), (6, 7)] + model.verdicts_among(8, draws)
}

test "the entry order changes nothing in the report" (draws: List<(u8, u8)>, seed: u64) {
  verdicts = verdicts_on_eight(draws)
  expect report_of(rows_of(shuffled(verdicts, seed), letters), 8)
    == report_of(rows_of(verdicts, letters), 8)
}

// Returns what the report says of each project and each pair, with `letters` in place of `names`,
// and in an order that doesn't depend on them.
fn findings(verdicts: model.Verdicts, names: [Text]) -> List<Text> {
  report_of(rows_of(verdicts, names), 8)
    .lines()
    .map(line => {
      words =
        line.words().map(word => if names.find(word) is some(at) { letters[at] } else { word })
      match words {
        [place, "open", ..] =>
          "{place} open {words[2..].join(" ").split_text(" or ").list().sorted()}"
        [a, "is", "above", b, "in", above, _, _, _, below] => {
          "{min((a, b, above, below), (b, a, below, above))}"
        }
        else => words.join(" ")
      }
    })
    .sorted()
}

test "renaming the projects changes only their names" (draws: List<(u8, u8)>, seed: u64) {
  verdicts = verdicts_on_eight(draws)
  expect findings(verdicts, shuffled(letters, seed)) == findings(verdicts, letters)
}
