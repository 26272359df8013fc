// Entry order and project names never break a tie. Names only decide which number each project
// gets, so these claims compare the results for any two numberings, and any two orders of entry.
import ./judging { Judging }
import ./meaning { all_rankings, contradictions, is_renumbering, renumbered_verdicts }
import ./rankings { summarize }
import ./subsets { Project, everyone }

// `after` has the verdicts of `before`, in any order, with `numbers[p]` in place of each project p.
spec fn is_same_judging(before: Judging, after: Judging, numbers: [Project]) -> Bool {
  after.size == before.size
    and is_renumbering(numbers, before.size)
    and is_permutation(after.verdicts, renumbered_verdicts(numbers, before.verdicts))
}

pub proof fn counts_follow_their_projects(before: Judging, after: Judging, numbers: [Project]) {
  require is_same_judging(before, after, numbers)

  spec was = summarize(before)
  spec now = summarize(after)
  claim now.contradicted == was.contradicted and now.rankings == was.rankings
  claim every project in 0..before.size {
    every place in 0..before.size {
      now.places[numbers[project]][place] == was.places[project][place]
    }
  }

  claim every higher in 0..before.size {
    every lower in 0..before.size {
      now.above[numbers[higher]][numbers[lower]] == was.above[higher][lower]
    }
  }

  spec everything = all_rankings(everyone(before.size))
  meaning.costs_are_kept(numbers, before.size, before.verdicts, after.verdicts, was.contradicted)
  meaning.costs_are_kept(numbers, before.size, before.verdicts, after.verdicts, now.contradicted)
  prove now.contradicted == was.contradicted

  spec old_best =
    everything.filter(ranking => contradictions(before.verdicts, ranking) == was.contradicted)
  spec new_best =
    everything.filter(ranking => contradictions(after.verdicts, ranking) == now.contradicted)
  prove every project in 0..before.size {
    every place in 0..before.size {
      now.places[numbers[project]][place] == was.places[project][place]
    }
  } by {
    meaning.places_are_kept(numbers, before.size, old_best, new_best, project, place)
  }

  prove every higher in 0..before.size {
    every lower in 0..before.size {
      now.above[numbers[higher]][numbers[lower]] == was.above[higher][lower]
    }
  } by {
    meaning.orders_are_kept(numbers, before.size, old_best, new_best, higher, lower)
  }
}
