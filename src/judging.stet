// The judges' verdicts on a numbered field of finalists. Names never get this far.
import ./subsets { FinalistCount, Project, Subset, has, max_finalists }

pub data Verdict { winner: Project, loser: Project }

pub type Judging {
  pub readonly size: FinalistCount,
  pub readonly verdicts: List<Verdict>,
  wins: [[Int; max_finalists]; max_finalists],  // by winner, and then by loser
}
  claim every winner in 0..max_finalists {
    every loser in 0..max_finalists { @wins[winner][loser] == times(@verdicts, winner, loser) }
  }

spec fn times(verdicts: [Verdict], winner: Int, loser: Int) -> Int {
  verdicts.count(verdict => verdict.winner == winner and verdict.loser == loser)
}

pub spec fn losses_to(verdicts: [Verdict], project: Int, rivals: Subset) -> Int {
  verdicts.count(verdict => verdict.loser == project and has(rivals, verdict.winner))
}

pub spec fn group_losses_to(verdicts: [Verdict], group: Subset, rivals: Subset) -> Int {
  verdicts.count(verdict => has(group, verdict.loser) and has(rivals, verdict.winner))
}

pub fn Judging.new(size: FinalistCount, take verdicts: List<Verdict>) -> Judging {
  require verdicts.all(verdict => verdict.winner < size and verdict.loser < size)
  claim never panics
  claim terminates
  claim result.size == size and result.verdicts == old verdicts

  var wins = [[0; max_finalists]; max_finalists]
  for at, verdict in verdicts {
    invariant every winner in 0..max_finalists {
      every loser in 0..max_finalists {
        wins[winner][loser] == times(verdicts[..at], winner, loser)
      }
    }

    wins[verdict.winner][verdict.loser] += 1
  }

  Judging { size, verdicts, wins }
}

pub fn Judging.has_verdict_on(self, project: Int) -> Bool {
  @verdicts.any(verdict => verdict.winner == project or verdict.loser == project)
}

// Counts the verdicts that are contradicted by ranking `project` above all of `rivals`.
pub fn Judging.losses(self, project: Project, rivals: Subset) -> Int {
  claim result == losses_to(@verdicts, project, rivals)

  var total = 0
  for rival in 0..max_finalists {
    invariant total == @verdicts.count(verdict => {
      verdict.loser == project and has(rivals, verdict.winner) and verdict.winner < rival
    })

    if has(rivals, rival) { total += @wins[rival][project] }
  }

  total
}

// Counts the verdicts that are contradicted by ranking all of `group` above all of `rivals`.
pub fn Judging.group_losses(self, group: Subset, rivals: Subset) -> Int {
  claim result == group_losses_to(@verdicts, group, rivals)

  var total = 0
  for project in 0..max_finalists {
    invariant total == @verdicts.count(verdict => {
      has(group, verdict.loser) and has(rivals, verdict.winner) and verdict.loser < project
    })

    if has(group, project) { total += @losses(project, rivals) }
  }

  total
}

test "a repeated verdict counts each time, and an opposite one doesn't cancel it" {
  lost = Verdict { winner: 1, loser: 0 }
  judging = Judging(3, [lost, Verdict { winner: 0, loser: 1 }, lost])
  expect judging.losses(0, 0b110) == 2
  expect judging.losses(0, 0b100) == 0
  expect judging.losses(1, 0b101) == 1
}
