// Lists in rising order, which is how reports and refusals give pins and names.

part of pinouts

// Says that the items are in rising order, so none repeats.
spec fn rises<T: Exact + Ordered>(items: [T]) -> Bool {
  every at in 1..items.size { items[at - 1] < items[at] }
}

// Says that the list has the set's items, in rising order.
spec fn lists<T: Copy + Key + Ordered>(set: Set<T>, items: [T]) -> Bool {
  rises(items) and every item: T { items.has(item) == set.has(item) }
}

fn in_order<T: Copy + Key + Ordered>(set: Set<T>) -> List<T> {
  claim lists(set, result)

  set.keys().sorted()
}

fn sort_without_repeats(edit groups: List<List<Int>>) {
  claim every group in old groups { groups.has(group) }
  claim every group in groups { (old groups).has(group) }
  claim rises(groups)

  // The prover doesn't assume that `<` on lists is an order that can be sorted by.
  prove is_strict_weak_order(groups, (a, b) => a < b)
  groups.sort()
  groups.dedup()
}
