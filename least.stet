// Finds the least of a list of numbers.
//
// They race in rounds of more and more digits. So two that tie aren't followed to the limit when a
// third beats them both.

part proofs/least

import ./bounds { is_below, upper }
import ./comparison { compare }
import ./network { Network }
import ./node { Id }
import ./problem { Problem }
import ./stream { Count }

// The positions are in order, and each that's left out has a number below it.
pub spec fn has_every_least(numbers: Network, ids: [Id], positions: [Int]) -> Bool {
  (every at in positions { 0 <= at < ids.size })
    and (every j in 0..positions.size {
      every i in 0..j { positions[i] < positions[j] }
    })
    and every at, id in ids {
      positions.has(at) or any other in ids { numbers.is_less(other, id) }
    }
}

// The rounds go to 1, 2, 4, 7, 11, 17, 26, 40, 61 digits and so on. Up to this one, a number that's
// listed again is just compared again. Nearly every race ends well before it, and is spared the
// search for repeats.
const repeats_depth = 40

// Returns the positions of the numbers that may be the least.
pub simd fn find(edit numbers: Network, ids: [Id], limit: Count) -> List<Int> fails Problem {
  claim succeeds or fails :out_of_range
  claim numbers.continues(old numbers)
  claim if succeeds { has_every_least(numbers, ids, result) }

  var contenders = List.filled_by(ids.size, at => at), depth = 0
  var with_repeats: List<Int>? = none  // The contenders, just before their repeats were dropped.
  while contenders.size > 1 and depth < limit {
    invariant has_every_least(numbers, ids, with_repeats else contenders)
    invariant has_each_least_number(numbers, ids, contenders)

    if depth >= repeats_depth and with_repeats is none {
      with_repeats = contenders
      contenders = without_repeats(ids, contenders)
    }

    depth = min(depth + depth / 2 + 1, limit)
    leader = leader_of(edit numbers, ids, contenders, depth, limit)
    drop_losers(edit numbers, ids, edit contenders, leader, depth)
  }

  listed = with_repeats else return contenders
  winners = Set.of(contenders.map(at => ids[at]))
  listed.filter(at => winners.has(ids[at]))
}

// Returns the first of the positions that each number has.
fn without_repeats(ids: [Id], positions: [Int]) -> List<Int> {
  claim every at in positions { has_number_at(ids, result, at) }

  var firsts = List<Int>(), seen = Set<Id>()
  for at in positions {
    invariant every id in seen {
      any first in firsts { 0 <= first < ids.size and ids[first] == id }
    }

    if seen.add(ids[at]) { firsts.push(at) }
  }

  firsts
}

// Returns the contender that looks the least, by `depth` digits.
inline fn leader_of(
  edit numbers: Network,
  ids: [Id],
  contenders: [Int],
  depth: Count,
  limit: Count,
) -> Id fails Problem {
  claim succeeds or fails :out_of_range
  claim numbers.continues(old numbers)
  claim if succeeds { ids.has(result) }

  var leader = ids[contenders[0]]
  for at in contenders {
    if overtakes(edit numbers, ids[at], leader, depth, limit) { leader = ids[at] }
  }

  leader
}

// In the last round, a tie for the lead goes to the lower upper bound. So whatever loses to any
// contender loses to the leader.
inline fn overtakes(edit numbers: Network, x: Id, leader: Id, depth: Count, limit: Count) -> Bool
    fails Problem {
  claim succeeds or fails :out_of_range
  claim numbers.continues(old numbers)

  match compare(edit numbers, x, leader, depth) {
    :less => true
    :greater => false
    :undecided => depth == limit and is_below(edit numbers, upper(x, limit), upper(leader, limit))
  }
}

// Drops the contenders that are certain to be greater than the leader.
inline fn drop_losers(
  edit numbers: Network,
  ids: [Id],
  edit contenders: List<Int>,
  leader: Id,
  depth: Count,
) fails Problem {
  proved require ids.has(leader)
  claim succeeds or fails :out_of_range
  claim numbers.continues(old numbers)
  claim if succeeds {
    has_only_lost_losers(numbers, ids, contenders, old contenders)
  }

  var kept: Size = 0
  for next in 0..contenders.size {
    invariant has_only_lost_losers(
      numbers,
      ids,
      contenders[..kept] + contenders[next..],
      old contenders,
    )

    spec (earlier, before) = (numbers, contenders[..kept] + contenders[next..])
    spec position = kept
    at = contenders[next]
    if compare(edit numbers, ids[at], leader, depth) != :greater {
      contenders[kept] = at
      kept += 1
      prove contenders[..kept] + contenders[next + 1..] == before
    } else {
      proof loser_may_leave(numbers, earlier, ids, before, old contenders, position, leader)
    }
  }

  contenders.truncate(kept)
}
