// Keeps track of which projects are above which others in at least one of some rankings. A pair may
// be there in both of its orders.
import ./subsets { Project, Subset, has, max_finalists }

pub type Orders {
  below: [Subset; max_finalists],  // for each project, those that it's above
}

pub fn Orders.new() -> Orders { Orders { below: [0; max_finalists] } }

pub fn Orders.allows(self, higher: Project, lower: Project) -> Bool { has(@below[higher], lower) }

pub fn Orders.add_all(edit self, other: Orders) {
  for project in 0..max_finalists { @below[project] |= other.below[project] }
}

pub fn Orders.put_above(edit self, project: Project, rivals: Subset) { @below[project] |= rivals }

pub fn Orders.put_group_above(edit self, group: Subset, rivals: Subset) {
  for project in 0..max_finalists {
    if has(group, project) { @put_above(project, rivals) }
  }
}
