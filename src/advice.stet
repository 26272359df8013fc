// Decides where to send the judges next.
import ./prizes { Pair }
import ./rankings { Counts }
import ./subsets { FinalistCount }

// A pair that bears on an open prize. Ranks start at 1.
pub data Comparison { rank: Int, pair: Pair }

pub fn smaller_stake(stakes: Counts, pair: Pair) -> Int {
  min(stakes[pair.first][pair.second], stakes[pair.second][pair.first])
}

// Returns the pairs in which both projects have a stake, in order of rank. Those with the same
// smaller stake share a rank, since only a name or the entry order could choose among them.
pub fn comparisons(stakes: Counts, size: FinalistCount) -> List<Comparison> {
  pairs = prizes.all_pairs(size).filter(pair => smaller_stake(stakes, pair) > 0)
  pairs
    .map(pair => {
      higher = pairs.count(other => smaller_stake(stakes, other) > smaller_stake(stakes, pair))
      Comparison { rank: higher + 1, pair }
    })
    .sorted_by(comparison => (comparison.rank, comparison.pair.first, comparison.pair.second))
}
