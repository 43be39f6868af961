// Why no least number leaves the race.

part of least

spec fn is_beaten(numbers: Network, ids: [Id], at: Int) -> Bool {
  0 <= at < ids.size and any other in ids { numbers.is_less(other, ids[at]) }
}

spec fn is_strictly_rising(positions: [Int]) -> Bool {
  every j in 0..positions.size {
    every i in 0..j { positions[i] < positions[j] }
  }
}

// Whether one of the positions has the number that's at `at`.
spec fn has_number_at(ids: [Id], positions: [Int], at: Int) -> Bool {
  0 <= at < ids.size and any kept in positions { 0 <= kept < ids.size and ids[kept] == ids[at] }
}

// Each number that isn't at any of the positions has one below it.
spec fn has_each_least_number(numbers: Network, ids: [Id], positions: [Int]) -> Bool {
  every at in 0..ids.size {
    is_beaten(numbers, ids, at) or has_number_at(ids, positions, at)
  }
}

// `kept` is `all`, less some positions that have a number below them.
spec fn has_only_lost_losers(numbers: Network, ids: [Id], kept: [Int], all: [Int]) -> Bool {
  (if is_strictly_rising(all) { is_strictly_rising(kept) })
    and (every at in kept { all.has(at) })
    and every at in all { kept.has(at) or is_beaten(numbers, ids, at) }
}

proof fn loser_may_leave(
  numbers: Network,
  earlier: Network,
  ids: [Id],
  kept: [Int],
  all: [Int],
  index: Int,
  leader: Id,
) {
  require numbers.continues(earlier), has_only_lost_losers(earlier, ids, kept, all)
  require 0 <= index < kept.size, 0 <= kept[index] < ids.size
  require ids.has(leader), numbers.is_less(leader, ids[kept[index]])
  claim has_only_lost_losers(numbers, ids, kept.without(index), all)
}
