// Finalists are numbered from 0, and a subset of them is a number with one bit for each. So a
// subset can index a list, and it comes after all of its own subsets there.

pub const max_finalists = 16  // This limit comes from the spec.

pub type Project = Int where 0 <= it < max_finalists
pub type FinalistCount = Int where 0 <= it <= max_finalists
pub type Subset = Int where 0 <= it < 1 << max_finalists

// Returns the subset that has the first `size` projects.
pub fn everyone(size: FinalistCount) -> Subset {
  claim every project in 0..max_finalists { has(result, project) == (project < size) }
  claim size_of(result) == size

  (1 << size) - 1
}

pub fn projects(size: FinalistCount) -> List<Project> {
  claim result.size == size and every at, project in result { project == at }
  claim every project: Project { result.has(project) == (project < size) }

  List.filled_by(size, project => Project(project))
}

pub fn has(subset: Subset, project: Project) -> Bool { (subset >> project) & 1 == 1 }

pub fn without(subset: Subset, project: Project) -> Subset {
  claim every other in 0..max_finalists {
    has(result, other) == (has(subset, other) and other != project)
  }

  claim result <= subset
  claim if has(subset, project) { result < subset and size_of(result) == size_of(subset) - 1 }

  subset & ~(1 << project)
}

pub fn union(one: Subset, other: Subset) -> Subset {
  claim every project in 0..max_finalists {
    has(result, project) == (has(one, project) or has(other, project))
  }

  one | other
}

// Returns those of the first `size` projects that aren't in the subset.
pub fn others(subset: Subset, size: FinalistCount) -> Subset {
  claim every project in 0..max_finalists {
    has(result, project) == (project < size and not has(subset, project))
  }

  claim result <= everyone(size)

  everyone(size) & ~subset
}

pub fn size_of(subset: Subset) -> Int { u16(subset).count_ones() }

pub proof fn only_zero_is_empty(subset: Subset) {
  claim (subset == 0) == every project in 0..max_finalists { not has(subset, project) }
  claim (subset == 0) == (size_of(subset) == 0)
}

pub proof fn fits_within(subset: Subset, size: FinalistCount) {
  require subset <= everyone(size)
  claim size_of(subset) <= size
}

pub proof fn members_are_finalists(subset: Subset, size: FinalistCount) {
  require subset <= everyone(size)
  claim every project in 0..max_finalists {
    if has(subset, project) { project < size }
  }
}

pub proof fn removing_subtracts(subset: Subset, project: Project) {
  claim if has(subset, project) { without(subset, project) == subset - (1 << project) }
}

expect everyone(0) == 0 and everyone(16) == 0xffff
expect has(0b101, 2) and not has(0b101, 1)
expect without(0b101, 2) == 0b001 and without(0b101, 1) == 0b101
expect others(0b0110, 5) == 0b11001
expect size_of(0b1101) == 3
