// Why no least number leaves the race.

part of least

proof fn loser_may_leave(
  numbers: Network,
  earlier: Network,
  ids: [Id],
  positions: [Int],
  at: Int,
  leader: Id,
) {
  require numbers.continues(earlier),
    has_every_least(earlier, ids, positions),
    0 <= at < positions.size
  require ids.has(leader), numbers.is_less(leader, ids[positions[at]])
  claim has_every_least(numbers, ids, positions.without(at))
}

proof fn losers_stay(numbers: Network, earlier: Network, ids: [Id], positions: [Int]) {
  require numbers.continues(earlier), has_every_least(earlier, ids, positions)
  claim has_every_least(numbers, ids, positions)
}

// A number that loses among some of the numbers loses among them all.
proof fn repeat_may_leave(numbers: Network, ids: [Id], some_ids: [Id], unbeaten: [Int], id: Id) {
  require has_every_least(numbers, some_ids, unbeaten), some_ids.has(id)
  require every other in some_ids { ids.has(other) }

  claim (any at in unbeaten { some_ids[at] == id })
    or any other in ids { numbers.is_less(other, id) }
}
