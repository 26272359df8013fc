// Keeps track of who the finalists are, and gives each a number.
part proofs/roster

import ./judging { Judging, Verdict }
import ./names { Name, parse_name }
import ./problems { Problem }
import ./subsets { Project, max_finalists }

// The finalists, numbered in the order that they were met. A closed roster is the organizers' own
// list, which a verdict can't change.
pub type Roster { pub readonly finalists: List<Name>, is_closed: Bool }
  claim @finalists.size <= max_finalists and @finalists.all_distinct(name => name.key)

// Returns a roster that takes its finalists from the verdicts.
pub fn Roster.open() -> Roster { Roster { finalists: [], is_closed: false } }

// Returns a roster that has only the finalists that are added to it.
pub fn Roster.closed() -> Roster { Roster { finalists: [], is_closed: true } }

pub fn Roster.is_empty(self) -> Bool { @finalists.is_empty() }

spec fn Roster.key_of(self, project: Int) -> Text? { @finalists.get(project)?.key }

// True if `project` is the finalist whose name is in `cell`.
pub spec fn Roster.is_named(self, project: Int, cell: Str) -> Bool {
  parse_name(cell) returns name and @key_of(project) == name.key
}

// Nobody who was in `earlier` has left or has another number.
pub spec fn Roster.extends(self, earlier: Roster) -> Bool {
  earlier.finalists.size <= @finalists.size
    and every project, name in earlier.finalists { @finalists[project].key == name.key }
}

fn Roster.find(self, name: Name) -> Project? {
  try @finalists.find_where(known => known.key == name.key)
}

pub fn Roster.add(edit self, name: Name) -> Project {
  if @find(name) is not none { fail Problem.listed_twice(name.spelling) }
  if @finalists.size == max_finalists { fail Problem.too_many_finalists(name.spelling) }
  @finalists.push(name)
  @finalists.size - 1
}

// Returns the number of a project that a verdict names.
fn Roster.enter(edit self, name: Name) -> Project {
  claim if succeeds { @key_of(result) == name.key }
  claim @extends(old self)

  if @is_closed {
    return @find(name) else fail Problem.not_a_finalist(name.spelling)
  }

  project = @find(name) else return @add(name)

  // Keeping the first spelling would make the report depend on the entry order.
  edit known = @finalists[project]
  if name.spelling < known.spelling { known.spelling = name.spelling }
  project
}

pub fn Roster.parse_verdict(edit self, winner_cell: Str, loser_cell: Str) -> Verdict {
  claim if succeeds {
    @is_named(result.winner, winner_cell) and @is_named(result.loser, loser_cell)
  }

  claim if succeeds { result.winner != result.loser }
  claim @extends(old self)

  winner = parse_name(winner_cell)
  loser = parse_name(loser_cell)
  if winner.key == loser.key { fail Problem.beats_itself(winner.spelling) }
  Verdict { winner: @enter(winner), loser: @enter(loser) }
}

// The finalists' names, by number, and the verdicts on them.
pub data Contest { names: List<Text>, judging: Judging } where names.size == judging.size

// Renumbers the finalists by name, so that the entry order doesn't show in the report.
pub fn Roster.contest(self, verdicts: [Verdict]) -> Contest {
  proved require every verdict in verdicts {
    verdict.winner < @finalists.size and verdict.loser < @finalists.size
  }

  claim never panics

  // Each finalist is listed once, and each verdict is still between the same two names.
  claim is_permutation(result.names, @finalists.map(name => name.spelling))
  claim result.judging.verdicts.size == verdicts.size
    and every at, verdict in result.judging.verdicts {
      result.names.get(verdict.winner) == @finalists[verdicts[at].winner].spelling
        and result.names.get(verdict.loser) == @finalists[verdicts[at].loser].spelling
    }

  sorted = @finalists.sorted_by(name => name.key[..])
  numbers = @finalists.map(name => @finalists.count(other => other.key < name.key))

  // No two keys are equal, so the count of smaller ones is a name's position after sorting.
  prove is_ascending(sorted)
  prove every project, number in numbers {
    0 <= number < sorted.size and sorted[number] == @finalists[project]
  } by {
    number_is_position(@finalists, sorted, @finalists[project])
  }

  renumbered = verdicts.map(verdict => {
    Verdict { winner: numbers[verdict.winner], loser: numbers[verdict.loser] }
  })

  Contest {
    names: sorted.map(name => name.spelling),
    judging: Judging(@finalists.size, renumbered),
  }
}
