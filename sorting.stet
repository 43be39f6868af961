// Sorts the least few of a list of numbers, and leaves the rest unsorted.
//
// sweep.stet pulls the digits. The numbers then wait in a heap, by the least that those allow, and
// a group ends wherever there's a gap. So the order is right whichever digits were pulled.

part proofs/sorting

import ./bounds { Limit }
import ./dyadic { Dyadic }
import ./network { Network }
import ./node { Id }
import ./problem { Problem }
import ./span
import ./sweep { Entrant }

// No position comes out twice, and none is missing if they're all wanted.
pub spec fn has_positions_once(groups: [List<Int>], size: Int, wanted: Int) -> Bool {
  given = positions_in(groups)
  (every at in given { 0 <= at < size and given.count_of(at) == 1 })
    and if wanted >= size {
      every at in 0..size { given.has(at) }
    }
}

// The groups hold as many as were wanted, but wouldn't without the last. Each one is in order.
pub spec fn has_just_enough(groups: [List<Int>], size: Int, wanted: Int) -> Bool {
  positions_in(groups).size >= min(wanted, size)
    and (groups.size == 0 or positions_in(groups[..groups.size - 1]).size < wanted)
    and every group in groups { group.size > 0 and is_rising(group) }
}

// Each number in a group is less than all those in later groups, and all that are in none.
pub spec fn are_in_order(numbers: Network, ids: [Id], groups: [List<Int>]) -> Bool {
  every index, group in groups {
    every at in group {
      every other in 0..ids.size {
        positions_in(groups[..index + 1]).has(other) or is_less_at(numbers, ids, at, other)
      }
    }
  }
}

spec fn is_less_at(numbers: Network, ids: [Id], at: Int, other: Int) -> Bool {
  0 <= at < ids.size and 0 <= other < ids.size and numbers.is_less(ids[at], ids[other])
}

pub spec fn positions_in(groups: [List<Int>]) -> [Int] { groups.flat_map(group => group) }

spec fn is_rising(group: [Int]) -> Bool {
  every i in 1..group.size { group[i - 1] <= group[i] }
}

// Returns groups of positions, with the least first, until they hold as many as are wanted.
pub fn least_first(edit numbers: Network, ids: [Id], wanted: Int, limit: Limit) -> List<List<Int>>
    fails Problem {
  proved require wanted >= 1
  claim before Network.pull(_, _, count) { count <= limit }
  claim succeeds or fails :out_of_range
  claim numbers.continues(old numbers)
  claim if succeeds { has_positions_once(result, ids.size, wanted) }
  claim if succeeds { has_just_enough(result, ids.size, wanted) }
  claim if succeeds { are_in_order(numbers, ids, result) }

  if ids.is_empty() { return [] }
  if ids.all(id => id == ids[0]) { return [List.filled_by(ids.size, at => at)] }

  for at, id in ids {
    invariant numbers.continues(old numbers) and have_started(numbers, ids[..at])

    numbers.start(id)
  }

  // Each number is read and queued once, however many positions it has.
  listings = List.filled_by(ids.size, at => at).group_by(at => ids[at]).values()
  var entrants = listings.map(positions => Entrant { id: ids[positions[0]], size: positions.size })
  sweep.run(edit numbers, edit entrants, min(wanted, ids.size), limit)

  var queue = Queue { entries: Heap() }
  for index, positions in take listings {
    known = span.known(numbers, ids[positions[0]], entrants[index].count)
    queue.push(Entry {
      positions,
      low: Dyadic(take known.low, known.power),
      high: Dyadic(take known.high, known.power),
    })
  }

  var groups = List<List<Int>>(), given = 0
  while given < min(wanted, ids.size) {
    group = queue.pop_group()
    given += group.size
    groups.push(group)
  }

  groups
}

// The numbers that aren't in a group yet.
type Queue { entries: Heap<Entry> }
  claim is_heap(@entries.items(), starts_lower)

// A number's positions in the list, and all that it could be.
type Entry { positions: List<Int>, low: Dyadic, high: Dyadic }

fn comes_first(a: Entry, b: Entry) -> Bool {
  claim result == starts_lower(a, b)

  a.low.is_below(b.low)
}

fn Queue.push(edit self, take entry: Entry) {
  proof order_is_valid(@entries.items() + [entry])
  @entries.push(entry, comes_first)
}

// Removes the first entry, unless it's above `reach`. Then so are the rest.
fn Queue.pop_unless_above(edit self, reach: Dyadic) -> Entry? {
  first = try @entries.peek()
  if reach.is_below(first.low) { none } else { @entries.pop(comes_first) }
}

// Removes the first group. A number joins unless it's above the member that reaches highest, so
// ties that overlap make one group.
fn Queue.pop_group(edit self) -> List<Int> {
  first = @entries.pop(comes_first) else panic("some position isn't in a group yet")
  var group = take first.positions, reach = take first.high
  while @pop_unless_above(reach) is some(next) {
    group.extend(next.positions)
    if reach.is_below(next.high) { reach = next.high }
  }

  group.sort()
  group
}
