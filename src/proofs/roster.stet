// Shows that a finalist's number is where its name is after sorting.
part of roster

spec fn is_ascending(names: [Name]) -> Bool {
  every later in 0..names.size {
    every earlier in 0..later { names[earlier].key < names[later].key }
  }
}

proof fn position_counts_earlier(sorted: [Name], at: Int) {
  require is_ascending(sorted), 0 <= at < sorted.size
  claim sorted.count(other => other.key < sorted[at].key) == at
}

proof fn number_is_position(finalists: [Name], sorted: [Name], name: Name) {
  require is_permutation(sorted, finalists), is_ascending(sorted), finalists.has(name)

  spec number = finalists.count(other => other.key < name.key)
  claim number < sorted.size and sorted[number] == name

  if sorted.find(name) is some(at) { position_counts_earlier(sorted, at) }
}
