// What the queue keeps true as positions leave it and come back.

part of sorting

spec fn starts_lower(a: Entry, b: Entry) -> Bool { a.span.bottom() < b.span.bottom() }

// Returns how many times a position is in the queue.
spec fn Queue.count(self, at: Int) -> Int { @entries.items().count(entry => entry.at == at) }

spec fn have_started(numbers: Network, ids: [Id]) -> Bool {
  every id in ids { numbers.has_given(id, 1) }
}

spec fn Queue.is_in(self, numbers: Network) -> Bool {
  have_started(numbers, @ids) and every entry in @entries.items() {
    0 <= entry.at < @ids.size and span.is_at_least(numbers, @ids[entry.at], entry.span.bottom())
  }
}

// Whether the numbers at these positions are at most the top of a span.
spec fn are_within(numbers: Network, ids: [Id], group: [Int], reach: Span) -> Bool {
  every at in group {
    0 <= at < ids.size and span.is_at_most(numbers, ids[at], reach.top())
  }
}

// Whether they're less than every number in the queue.
spec fn Queue.is_above(self, numbers: Network, group: [Int]) -> Bool {
  every at in group {
    every entry in @entries.items() { is_less_at(numbers, @ids, at, entry.at) }
  }
}

// Whether its positions are those of another queue of the same numbers, and these.
spec fn Queue.splits_into(self, rest: Queue, positions: [Int]) -> Bool {
  @ids == rest.ids
    and @limit == rest.limit
    and @entries.size == rest.entries.size + positions.size
    and every at: Int { @count(at) == rest.count(at) + positions.count_of(at) }
}

// Whether the group is its leader, and the positions that have left the queue.
spec fn Queue.has_given_up(self, group: [Int], leader: Int, earlier: Queue) -> Bool {
  @ids == earlier.ids
    and @limit == earlier.limit
    and @entries.size + group.size == earlier.entries.size + 1
    and every at: Int {
      @count(at) + group.count_of(at) == earlier.count(at) + [leader].count_of(at)
    }
}

proof fn starts_stay(numbers: Network, earlier: Network, ids: [Id]) {
  require numbers.continues(earlier), have_started(earlier, ids)

  about numbers.continues(earlier), have_started(earlier, ids)
  claim have_started(numbers, ids)
}

proof fn order_is_valid(entries: [Entry]) { claim is_strict_weak_order(entries, comes_first) }
