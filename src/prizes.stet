// Decides which prizes are settled, and which comparison would be worth making next.
import ./rankings { Summary }
import ./subsets { Project }

pub type Prize = settled(Project) | open

// Two projects. The lower number comes first, so that each pair has one form.
pub data Pair { first: Project, second: Project }

pub fn decide(summary: Summary, place: Int) -> Prize {
  require 0 <= place < summary.size

  for project in 0..summary.size {
    if summary.places[project][place] == summary.rankings { return :settled(project) }
  }

  :open
}

// Counts the best rankings on the smaller side of a pair. It's 0 if they all agree on its order,
// and half of them if they divide exactly evenly.
fn minority(summary: Summary, pair: Pair) -> Int {
  min(summary.above[pair.first][pair.second], summary.above[pair.second][pair.first])
}

// Returns every pair that ties for the most even division, since only a name or the entry order
// could choose among them. There are none if the best rankings agree on every pair.
pub fn most_even_pairs(summary: Summary) -> List<Pair> {
  var pairs = List<Pair>(), largest = 0
  for first in 0..summary.size {
    for second in first + 1..summary.size {
      pair = Pair { first, second }
      dissent = minority(summary, pair)
      if dissent > largest {
        largest = dissent
        pairs.clear()
      }

      if dissent == largest and dissent > 0 { pairs.push(pair) }
    }
  }

  pairs
}
