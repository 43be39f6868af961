// What the queue keeps true as positions leave it and come back.

part of sorting

spec fn starts_lower(a: Entry, b: Entry) -> Bool { a.low.units() < b.low.units() }

spec fn have_started(numbers: Network, ids: [Id]) -> Bool {
  every id in ids { numbers.has_given(id, 1) }
}

proof fn starts_stay(numbers: Network, earlier: Network, ids: [Id]) {
  require numbers.continues(earlier), have_started(earlier, ids)

  about numbers.continues(earlier), have_started(earlier, ids)
  claim have_started(numbers, ids)
}

proof fn order_is_valid(entries: [Entry]) { claim is_strict_weak_order(entries, comes_first) }
