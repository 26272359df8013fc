// Decides where to send the judges next, and how safe the settled prizes are.
import ./judging { Verdict }
import ./prizes { Pair, is_pair }
import ./rankings { Counts, Placing, Summary }
import ./subsets { FinalistCount, Project }

// A pair that bears on an open prize. Ranks start at 1.
pub data Comparison { rank: Int, pair: Pair }

// The comparisons to show, and how many others there are.
pub data Shortlist { shown: List<Comparison>, left_out: Int }

// The closest case for giving a settled prize to another project.
pub data Challenge {
  margin: Int,                 // how many more verdicts it contradicts than a best ranking
  challengers: List<Project>,  // who could have the prize at that cost, in order
}

pub fn smaller_stake(stakes: Counts, pair: Pair) -> Int {
  min(stakes[pair.first][pair.second], stakes[pair.second][pair.first])
}

// Returns the pairs in which both projects have a stake, in order of rank. Those with the same
// smaller stake share a rank, since only a name or the entry order could choose among them.
pub fn comparisons(stakes: Counts, size: FinalistCount) -> List<Comparison> {
  claim never panics
  claim terminates
  claim every pair: Pair {
    result.any(comparison => comparison.pair == pair)
      == (is_pair(pair, size) and smaller_stake(stakes, pair) > 0)
  }

  claim result.all_distinct(comparison => comparison.pair)
  claim every comparison in result {
    comparison.rank
      == 1 + result.count(
        other => smaller_stake(stakes, other.pair) > smaller_stake(stakes, comparison.pair)
      )
  }

  pairs = prizes.all_pairs(size).filter(pair => smaller_stake(stakes, pair) > 0)
  var listed = pairs.map(pair => {
    higher = pairs.count(other => smaller_stake(stakes, other) > smaller_stake(stakes, pair))
    Comparison { rank: higher + 1, pair }
  })

  prove listed.all_distinct(comparison => comparison.pair)
  prove every comparison in listed {
    comparison.rank
      == 1 + listed.count(
        other => smaller_stake(stakes, other.pair) > smaller_stake(stakes, comparison.pair)
      )
  }

  listed.sort_by(comparison => (comparison.rank, comparison.pair.first, comparison.pair.second))
  listed
}

// Keeps the `top` highest-ranked comparisons, or all of them if it's none. Any that tie with the
// last of those are kept too, since only a name or the entry order could choose among them.
pub fn shortlist(listed: [Comparison], top: Int?) -> Shortlist {
  claim never panics
  claim terminates
  claim result.shown == match top {
    some(wanted) => listed.filter(comparison => comparison.rank <= wanted)
    none => listed
  }

  claim result.shown.size + result.left_out == listed.size

  shown = listed.filter(comparison => top is not some(last_rank) or comparison.rank <= last_rank)
  Shortlist { shown, left_out: listed.size - shown.size }
}

// Returns who would get a prize that's open now, if one more verdict would settle it. `placings`
// has each project's placing for the prize.
//
// Some best ranking has to agree with the verdict, as it does for either winner of a comparison.
// Then those that agree stay best, and no other ranking catches up, so nothing is counted again.
pub fn settled_by(summary: Summary, placings: [Placing], place: Int, verdict: Verdict) -> Project? {
  require 0 <= place < summary.size == placings.size
  claim never panics
  claim terminates
  claim every project: Project {
    (result == project)
      == (prizes.decide(summary, place) == :open
        and project < summary.size
        and every other in 0..summary.size {
          (placings[other].contradicted == summary.contradicted
              and placings[other].orders.allows(verdict.winner, verdict.loser))
            == (other == project)
        })
  }

  if prizes.decide(summary, place) != :open { return none }
  holders = subsets.projects(summary.size).filter(project => {
    placings[project].contradicted == summary.contradicted
      and placings[project].orders.allows(verdict.winner, verdict.loser)
  })

  if holders is [holder] { holder } else { none }
}

// `placings` has each project's placing for the prize. Returns none if the holder is unopposed.
pub fn challenge(summary: Summary, placings: [Placing], holder: Project) -> Challenge? {
  require placings.size == summary.size
  claim never panics
  claim terminates
  claim (result is none) == every project in 0..summary.size { project == holder }
  claim if result is some(closest) {
    not closest.challengers.is_empty() and every project: Project {
      spec is_rival = project < summary.size and project != holder
      (if is_rival {
        placings[project].contradicted >= summary.contradicted + closest.margin
      })
        and closest.challengers.has(project)
          == (is_rival and placings[project].contradicted == summary.contradicted + closest.margin)
    }
  }

  rivals = subsets.projects(summary.size).filter(project => project != holder)
  closest = try rivals.min_by(rival => placings[rival].contradicted)
  fewest = placings[closest].contradicted
  Challenge {
    margin: fewest - summary.contradicted,
    challengers: rivals.filter(rival => placings[rival].contradicted == fewest),
  }
}
