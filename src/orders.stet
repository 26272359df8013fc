// Keeps track of which projects are above which others in at least one of some rankings. A pair may
// be there in both of its orders.
import ./subsets { Project, Subset, has, max_finalists }

pub type Orders {
  below: [Subset; max_finalists],  // for each project, those that it's above
}

pub fn Orders.new() -> Orders {
  claim every higher: Project, lower: Project { not result.allows(higher, lower) }

  Orders { below: [0; max_finalists] }
}

pub fn Orders.allows(self, higher: Project, lower: Project) -> Bool { has(@below[higher], lower) }

pub fn Orders.add_all(edit self, other: Orders) {
  claim every higher: Project, lower: Project {
    @allows(higher, lower) == ((old self).allows(higher, lower) or other.allows(higher, lower))
  }

  for project in 0..max_finalists { @put_above(project, other.below[project]) }
}

pub fn Orders.put_above(edit self, project: Project, rivals: Subset) {
  claim every higher: Project, lower: Project {
    @allows(higher, lower)
      == ((old self).allows(higher, lower) or (higher == project and has(rivals, lower)))
  }

  @below[project] = subsets.union(@below[project], rivals)
}

pub fn Orders.put_group_above(edit self, group: Subset, rivals: Subset) {
  claim every higher: Project, lower: Project {
    @allows(higher, lower)
      == ((old self).allows(higher, lower) or (has(group, higher) and has(rivals, lower)))
  }

  for project in 0..max_finalists {
    if has(group, project) { @put_above(project, rivals) }
  }
}
