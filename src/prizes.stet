// Decides which prizes are settled, and which pairs the best rankings divide on most evenly.
import ./rankings { Summary }
import ./subsets { FinalistCount, Project }

pub type Prize = settled(Project) | open

// Two projects. The lower number comes first, so that each pair has one form.
pub data Pair { first: Project, second: Project }

pub fn decide(summary: Summary, place: Int) -> Prize {
  require 0 <= place < summary.size
  claim never panics
  claim terminates
  claim match result {
    :settled(project) =>
      project < summary.size and summary.places[project][place] == summary.rankings
    :open => every project in 0..summary.size { summary.places[project][place] != summary.rankings }
  }

  for project in 0..summary.size {
    if summary.places[project][place] == summary.rankings { return :settled(project) }
  }

  :open
}

// Counts the best rankings on the smaller side of a pair. It's 0 if they all agree on its order,
// and half of them if they divide exactly evenly.
pub fn minority(summary: Summary, pair: Pair) -> Int {
  min(summary.above[pair.first][pair.second], summary.above[pair.second][pair.first])
}

// Returns every pair that ties for the most even division, since only a name or the entry order
// could choose among them. There are none if the best rankings agree on every pair.
pub fn most_even_pairs(summary: Summary) -> List<Pair> {
  claim never panics
  claim terminates
  claim every pair: Pair {
    result.has(pair)
      == (is_pair(pair, summary.size) and minority(summary, pair) > 0 and every other: Pair {
        if is_pair(other, summary.size) { minority(summary, other) <= minority(summary, pair) }
      })
  }

  claim result.all_distinct(pair => pair)
  claim result.is_empty() == every pair: Pair {
    if is_pair(pair, summary.size) { minority(summary, pair) <= 0 }
  }

  divided = all_pairs(summary.size).filter(pair => minority(summary, pair) > 0)
  most_even = divided.max_by(pair => minority(summary, pair)) else return []
  divided.filter(pair => minority(summary, pair) == minority(summary, most_even))
}

pub spec fn is_pair(pair: Pair, size: Int) -> Bool { pair.first < pair.second < size }

pub fn all_pairs(size: FinalistCount) -> List<Pair> {
  claim every pair: Pair { result.has(pair) == is_pair(pair, size) }
  claim result.all_distinct(pair => pair)

  var pairs = List<Pair>()
  for first in 0..size {
    for second in first + 1..size {
      invariant every pair: Pair {
        pairs.has(pair)
          == (is_pair(pair, size)
            and (pair.first < first or (pair.first == first and pair.second < second)))
      }

      pairs.push(Pair { first, second })
    }
  }

  pairs
}
