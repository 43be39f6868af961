// Finds the least of a list of numbers.
//
// They race in rounds of more and more digits. So two that tie aren't followed to the limit when a
// third beats them both.

part proofs/least

import ./bounds { is_below, upper }
import ./comparison { compare }
import ./network { Network }
import ./node { Id }
import ./problem { Problem }
import ./stream { Count }

// The positions are in order, and each that's left out has a number below it.
pub spec fn has_every_least(numbers: Network, ids: [Id], positions: [Int]) -> Bool {
  (every at in positions { 0 <= at < ids.size })
    and (every j in 0..positions.size {
      every i in 0..j { positions[i] < positions[j] }
    })
    and every at, id in ids {
      positions.has(at) or any other in ids { numbers.is_less(other, id) }
    }
}

// Up to about this many digits, a number that's listed again is just compared again. Nearly every
// race ends well before that, and is spared the search for repeats.
const shallow = 32

// Returns the positions of the numbers that may be the least.
pub fn find(edit numbers: Network, ids: [Id], limit: Count) -> List<Int> fails Problem {
  claim succeeds or fails :out_of_range
  claim numbers.continues(old numbers)
  claim if succeeds { has_every_least(numbers, ids, result) }

  var depth = 0
  contenders = race(edit numbers, ids, edit depth, min(shallow, limit), limit)
  if contenders.size <= 1 or depth == limit { return contenders }

  spec earlier = numbers
  distinct = Set.of(contenders.map(at => ids[at])).keys()
  unbeaten = race(edit numbers, distinct, edit depth, limit, limit)
  winners = Set.of(unbeaten.map(at => distinct[at]))
  prove every at in contenders {
    winners.has(ids[at]) or any other in ids { numbers.is_less(other, ids[at]) }
  } by {
    repeat_may_leave(numbers, ids, distinct, unbeaten, ids[at])
  }

  proof losers_stay(numbers, earlier, ids, contenders)
  contenders.filter(at => winners.has(ids[at]))
}

// Returns the positions that are still in the race once `depth` has reached `goal`. It goes in
// rounds of more and more digits, so that two that tie aren't followed to the limit when a third
// beats them both.
simd fn race(
  edit numbers: Network,
  ids: [Id],
  edit depth: Int,
  goal: Int,
  limit: Count,
) -> List<Int> fails Problem {
  proved require depth >= 0
  claim succeeds or fails :out_of_range
  claim numbers.continues(old numbers) and depth >= 0
  claim if succeeds { has_every_least(numbers, ids, result) }

  var contenders = List.filled_by(ids.size, at => at)
  while contenders.size > 1 and depth < goal {
    invariant numbers.continues(old numbers)
      and has_every_least(numbers, ids, contenders)
      and depth >= 0

    depth = min(depth + depth / 2 + 1, limit)
    var leader = ids[contenders[0]]
    for at in contenders {
      invariant numbers.continues(old numbers)
        and has_every_least(numbers, ids, contenders)
        and ids.has(leader)

      if overtakes(edit numbers, ids[at], leader, depth, limit) { leader = ids[at] }
    }

    drop_losers(edit numbers, ids, edit contenders, leader, depth)
  }

  contenders
}

// In the last round, a tie for the lead goes to the lower upper bound. So whatever loses to any
// contender loses to the leader.
inline fn overtakes(edit numbers: Network, x: Id, leader: Id, depth: Count, limit: Count) -> Bool
    fails Problem {
  claim succeeds or fails :out_of_range
  claim numbers.continues(old numbers)

  match compare(edit numbers, x, leader, depth) {
    :less => true
    :greater => false
    :undecided => depth == limit and is_below(edit numbers, upper(x, limit), upper(leader, limit))
  }
}

// Drops the contenders that are certain to be greater than the leader.
inline fn drop_losers(
  edit numbers: Network,
  ids: [Id],
  edit contenders: List<Int>,
  leader: Id,
  depth: Count,
) fails Problem {
  proved require ids.has(leader) and has_every_least(numbers, ids, contenders)
  claim succeeds or fails :out_of_range
  claim numbers.continues(old numbers)
  claim if succeeds { has_every_least(numbers, ids, contenders) }

  var kept: Size = 0
  for next in 0..contenders.size {
    invariant has_every_least(numbers, ids, contenders[..kept] + contenders[next..])

    spec (earlier, before) = (numbers, contenders[..kept] + contenders[next..])
    spec position = kept
    at = contenders[next]
    if compare(edit numbers, ids[at], leader, depth) != :greater {
      contenders[kept] = at
      kept += 1
      prove contenders[..kept] + contenders[next + 1..] == before
    } else {
      proof loser_may_leave(numbers, earlier, ids, before, position, leader)
    }
  }

  contenders.truncate(kept)
}
