// Finds the best of the rankings that put a given project in a given place, which needn't be best
// rankings overall.
//
// Such a ranking is some ranking of the projects above that place, then the project, and then some
// ranking of the rest. Once it's known who is above, the two parts can be ranked separately, so the
// best rankings of the subsets are all that's needed.
part of rankings

// The best of the rankings that put one project in one place.
pub data Placing {
  contradicted: Size,  // how many verdicts each of them contradicts
  orders: Orders,      // who is above whom, in at least one of them
}

pub spec fn is_placing(
  verdicts: [Verdict],
  size: FinalistCount,
  project: Int,
  place: Int,
  placing: Placing,
) -> Bool {
  rankings = meaning.rankings_with(size, project, place)
  (every ranking in rankings { contradictions(verdicts, ranking) >= placing.contradicted })
    and (any ranking in rankings { contradictions(verdicts, ranking) == placing.contradicted })
    and every higher: Project, lower: Project {
      placing.orders.allows(higher, lower) == any ranking in rankings {
        contradictions(verdicts, ranking) == placing.contradicted
          and is_above(ranking, higher, lower)
      }
    }
}

// Returns the placings for each of the top places. `result[k][p]` is for project p in place k.
pub fn placings_by_place(judging: Judging, place_count: FinalistCount) -> List<List<Placing>> {
  require place_count <= judging.size
  claim result.size == place_count and every placings in result { placings.size == judging.size }
  claim every place in 0..place_count {
    every project in 0..judging.size {
      is_placing(judging.verdicts, judging.size, project, place, result[place][project])
    }
  }

  claim never panics
  claim terminates

  best = best_by_subset(judging)
  orders = orders_by_subset(judging, best)
  List.filled_by(place_count, place => {
    List.filled_by(judging.size, project => placing_of(judging, best, orders, project, place))
  })
}

fn placing_of(
  judging: Judging,
  best: [Best],
  orders: [Orders],
  project: Project,
  place: Int,
) -> Placing {
  proved require best.size == everyone(judging.size) + 1 and are_best(judging.verdicts, best)
  proved require orders.size == best.size and are_orders(judging.verdicts, best, orders)
  proved require project < judging.size and 0 <= place < judging.size
  claim is_placing(judging.verdicts, judging.size, project, place, result) by {
    splits_give_the_placing(judging.verdicts, judging.size, best, project, place, result)
  }

  claim never panics

  // No ranking can contradict more verdicts than there are.
  var placing = Placing { contradicted: judging.verdicts.size, orders: Orders() }
  for top in 0..best.size {
    invariant covers_splits(judging.verdicts, judging.size, best, project, place, top, placing)

    if size_of(top) != place or has(top, project) { continue }
    bottom = others(top, judging.size)
    rest = without(bottom, project)
    proof best_fits(judging.verdicts, best, top)
    proof best_fits(judging.verdicts, best, rest)
    contradicted = best[top].contradicted
      + judging.group_losses(top, bottom)
      + judging.losses(project, rest)
      + best[rest].contradicted
    if contradicted < placing.contradicted { placing = Placing { contradicted, orders: Orders() } }
    if contradicted == placing.contradicted {
      placing.orders.add_all(orders[top])
      placing.orders.put_group_above(top, bottom)
      placing.orders.put_above(project, rest)
      placing.orders.add_all(orders[rest])
    }
  }

  placing
}

// For each subset, finds who is above whom in at least one of its best rankings.
fn orders_by_subset(judging: Judging, best: [Best]) -> List<Orders> {
  proved require are_best(judging.verdicts, best)
  claim result.size == best.size and are_orders(judging.verdicts, best, result)

  var orders = List<Orders>()
  for subset in 0..best.size { orders.push(orders_of(judging, best, orders, subset)) }

  orders
}

// `smaller` has the answer for each subset before this one.
fn orders_of(judging: Judging, best: [Best], smaller: [Orders], subset: Subset) -> Orders {
  proved require smaller.size == subset < best.size and are_best(judging.verdicts, best)
  proved require are_orders(judging.verdicts, best, smaller)
  claim every higher: Project, lower: Project {
    result.allows(higher, lower)
      == can_order(judging.verdicts, best, subset, max_finalists, higher, lower)
  }

  claim never panics

  var orders = Orders()
  for leader in 0..max_finalists {
    invariant every higher: Project, lower: Project {
      orders.allows(higher, lower)
        == can_order(judging.verdicts, best, subset, leader, higher, lower)
    }

    proof orders_with_leader(judging.verdicts, best, subset, leader)
    if not can_lead(judging, best, subset, leader) { continue }
    rest = without(subset, leader)
    orders.put_above(leader, rest)
    orders.add_all(smaller[rest])
  }

  orders
}
