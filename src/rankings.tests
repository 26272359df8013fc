// Tests the counts, the stakes and the placings, against the model and on sixteen finalists.
import ./testing/counting { SmallSize, judging_of, summary_of }
import ./testing/model

fn expect_matches_model(size: Int, verdicts: model.Verdicts) {
  summary = summary_of(size, verdicts)
  best = model.best_rankings(size, verdicts)
  expect summary.contradicted == model.contradicted(best[0], verdicts)
  expect summary.rankings == best.size
  for project in 0..size {
    expect summary.places[project].sum() == summary.rankings
    for place in 0..size {
      expect summary.places[project][place] == best.count(ranking => ranking[place] == project)
    }

    for other in 0..size {
      expect summary.above[project][other]
        == best.count(ranking => model.place_of(ranking, project) < model.place_of(ranking, other))
    }
  }
}

test "matches a list of every ranking" (size: SmallSize, draws: List<(u8, u8)>) {
  expect_matches_model(size, model.verdicts_among(size, draws))
}

test "matches it for four projects, with each pair unjudged or judged either way" {
  for code in 0..729 {
    var verdicts = model.Verdicts(), digits = code
    for a in 0..4 {
      for b in 0..a {
        if digits % 3 == 1 { verdicts.push((a, b)) }
        if digits % 3 == 2 { verdicts.push((b, a)) }
        digits /= 3
      }
    }

    expect_matches_model(4, verdicts)
  }
}

test "with no verdicts, every ranking of sixteen is best" {
  summary = summary_of(16, [])
  expect summary.contradicted == 0
  expect summary.rankings == 20_922_789_888_000
  expect summary.places == [[1_307_674_368_000; 16]; 16]
  expect summary.above[15][0] == 10_461_394_944_000
}

test "a cycle of sixteen can be broken at any one verdict" {
  summary = summary_of(16, List.filled_by(16, project => (project, (project + 1) % 16)))
  expect summary.contradicted == 1
  expect summary.rankings == 16
  expect summary.places == [[1; 16]; 16]
  expect summary.above[0][1] == 15 and summary.above[0][8] == 8
}

test "the stakes match a list of every ranking" (size: SmallSize, draws: List<(u8, u8)>) {
  verdicts = model.verdicts_among(size, draws)
  best = model.best_rankings(size, verdicts)
  for prizes in 1..=size {
    stakes = count_stakes(judging_of(size, verdicts), prizes)
    for project in 0..size {
      for rival in 0..size {
        expect stakes[project][rival] == model.stake(best, prizes, project, rival)
      }
    }
  }
}

test "with no verdicts on sixteen, a stake counts each prize and each place below it" {
  orders_of_the_others = 87_178_291_200  // 14!
  expect count_stakes(judging_of(16, []), 3)[15][0] == (15 + 14 + 13) * orders_of_the_others
}

test "the placings match a list of every ranking" (size: SmallSize, draws: List<(u8, u8)>) {
  verdicts = model.verdicts_among(size, draws)
  everything = model.all_rankings(size)
  for place, placings in placings_by_place(judging_of(size, verdicts), size) {
    expect placings.size == size
    for project, placing in placings {
      best = model.best_among(everything.filter(ranking => ranking[place] == project), verdicts)
      expect placing.contradicted == model.contradicted(best[0], verdicts)
      for higher in 0..size {
        for lower in 0..size {
          expect placing.orders.allows(higher, lower)
            == best.any(ranking => model.place_of(ranking, higher) < model.place_of(ranking, lower))
        }
      }
    }
  }
}

test "moving a project along a chain of sixteen breaks the chain once" {
  chain = List.filled_by(15, project => (project, project + 1))
  for place, placings in placings_by_place(judging_of(16, chain), 16) {
    for project, placing in placings { expect placing.contradicted == Int(project != place) }
  }
}
