// Sorts the least few of a list of numbers, and leaves the rest unsorted.
//
// The numbers wait in a heap, by the least that each could be. That goes by the digits that they've
// given so far, and a group ends wherever those leave a gap. Where they leave it open, sweep.stet
// pulls more. So the order is right whichever digits were pulled.

part proofs/sorting

import ./bounds { Limit }
import ./dyadic { Dyadic }
import ./network { Network }
import ./node { Id }
import ./problem { Problem }
import ./span { Span }
import ./sweep { Entrant }

// No position comes out twice, and none is missing if they're all wanted.
pub spec fn has_positions_once(groups: [List<Int>], size: Int, wanted: Int) -> Bool {
  given = positions_in(groups)
  (every at in given { 0 <= at < size and given.count_of(at) == 1 })
    and if wanted >= size {
      every at in 0..size { given.has(at) }
    }
}

// The groups hold as many as were wanted, but wouldn't without the last. Each one is in order.
pub spec fn has_just_enough(groups: [List<Int>], size: Int, wanted: Int) -> Bool {
  positions_in(groups).size >= min(wanted, size)
    and (groups.size == 0 or positions_in(groups[..groups.size - 1]).size < wanted)
    and every group in groups { group.size > 0 and is_rising(group) }
}

// Each number in a group is less than all those in later groups, and all that are in none.
pub spec fn are_in_order(numbers: Network, ids: [Id], groups: [List<Int>]) -> Bool {
  every index, group in groups {
    every at in group {
      every other in 0..ids.size {
        positions_in(groups[..index + 1]).has(other) or is_less_at(numbers, ids, at, other)
      }
    }
  }
}

spec fn is_less_at(numbers: Network, ids: [Id], at: Int, other: Int) -> Bool {
  0 <= at < ids.size and 0 <= other < ids.size and numbers.is_less(ids[at], ids[other])
}

pub spec fn positions_in(groups: [List<Int>]) -> [Int] { groups.flat_map(group => group) }

spec fn is_rising(group: [Int]) -> Bool {
  every i in 1..group.size { group[i - 1] <= group[i] }
}

// Returns groups of positions, with the least first, until they hold as many as are wanted.
pub fn least_first(edit numbers: Network, ids: [Id], wanted: Int, limit: Limit) -> List<List<Int>>
    fails Problem {
  proved require wanted >= 1
  claim before Network.pull(_, _, count) { count <= limit }
  claim succeeds or fails :out_of_range
  claim numbers.continues(old numbers)
  claim if succeeds { has_positions_once(result, ids.size, wanted) }
  claim if succeeds { has_just_enough(result, ids.size, wanted) }
  claim if succeeds { are_in_order(numbers, ids, result) }

  if ids.is_empty() { return [] }
  if ids.all(id => id == ids[0]) { return [List.filled_by(ids.size, at => at)] }

  for at, id in ids {
    invariant numbers.continues(old numbers) and have_started(numbers, ids[..at])

    numbers.start(id)
  }

  // Each number is queued once, however many positions it has.
  var positions = List.filled_by(ids.size, at => at)
  positions.sort_by_int(at => Int(ids[at]))
  var queue = Queue(positions
    .chunks_by(at => ids[at])
    .map(run => { Entry(numbers, ids[run[0]], run, limit, is_swept: false) }))

  var groups = List<List<Int>>(), given = 0
  while given < min(wanted, ids.size) {
    cluster = queue.pop_cluster(wanted - given)
    if cluster.is_group() {
      group = cluster.positions()
      given += group.size
      groups.push(group)
    } else {
      entrants = cluster.members.map(entry => Entrant { id: entry.id, size: entry.positions.size })
      sweep.run(edit numbers, entrants, wanted - given, limit)
      for entry in cluster.members {
        queue.push(Entry(numbers, entry.id, entry.positions, limit, is_swept: true))
      }
    }
  }

  groups
}

// A number, its positions in the list, and all that it could be by the digits that it had given.
type Entry {
  id: Id,
  positions: [Int],
  low: Dyadic,
  high: Dyadic,
  // Whether those were all that it has within the limit.
  is_final: Bool,
  is_swept: Bool,
}

fn Entry.new(numbers: Network, id: Id, positions: [Int], limit: Limit, is_swept: Bool) -> Entry {
  from positions

  Span { low, high, power } = take span.known(numbers, id, limit)
  is_final = numbers.is_finished(id) or numbers.size(id) >= limit
  Entry { id, positions, low: Dyadic(low, power), high: Dyadic(high, power), is_final, is_swept }
}

fn comes_first(a: Entry, b: Entry) -> Bool {
  claim result == starts_lower(a, b)

  a.low.is_below(b.low)
}

// Entries that are linked by their overlaps. It's whole if all the others are above them.
type Cluster { members: List<Entry>, is_whole: Bool }

// Whether it's whole, and no more digits could split it.
fn Cluster.is_group(self) -> Bool {
  @is_whole
    and (@members.size == 1
      or @members.all(entry => entry.is_final)
      or @members.all(entry => entry.is_swept))
}

fn Cluster.positions(self) -> List<Int> {
  var positions = List<Int>()
  for entry in @members { positions.extend(entry.positions) }
  positions.sort()
  positions
}

// The numbers that aren't in a group yet.
type Queue { entries: Heap<Entry> }
  claim is_heap(@entries.items(), starts_lower)

fn Queue.new(take entries: List<Entry>) -> Queue {
  proof order_is_valid(entries)
  Queue { entries: Heap.of(entries, comes_first) }
}

fn Queue.push(edit self, take entry: Entry) {
  proof order_is_valid(@entries.items() + [entry])
  @entries.push(entry, comes_first)
}

// Removes the first cluster, but stops at an entry that's above `wanted` of its positions. The last
// group may yet reach that one, so a cluster that has been swept is removed whole. Nothing is then
// swept more than twice.
fn Queue.pop_cluster(edit self, wanted: Int) -> Cluster {
  var members: List<Entry> = [@pop()], highest = 0, cutoff = Cutoff { wanted }
  while @entries.peek() is some(next) and not members[highest].high.is_below(next.low) {
    if not members[0].is_swept and cutoff.excludes(members, next) {
      return Cluster { members, is_whole: false }
    }

    members.push(@pop())
    highest = higher(members, highest, members.size - 1)
  }

  Cluster { members, is_whole: true }
}

fn Queue.pop(edit self) -> Entry {
  @entries.pop(comes_first) else panic("some position isn't in a group yet")
}

// Returns whichever of two indexes has the entry that reaches higher.
fn higher(entries: [Entry], a: Int, b: Int) -> Int {
  if entries[a].high.is_below(entries[b].high) { b } else { a }
}

// Takes a cluster's members in batches of `wanted` positions. Whatever is above all of one batch
// isn't among the least.
type Cutoff {
  wanted: Int,
  // The positions in the batch so far, and the member of it that reaches highest.
  size: Int = 0,
  top: Int = 0,
  // The lowest top of any full batch.
  lowest: Int? = none,
}

// Adds the last member to the batch, and returns whether the next entry is above a full one.
fn Cutoff.excludes(edit self, members: [Entry], next: Entry) -> Bool {
  last = members.size - 1
  @top = if @size == 0 { last } else { higher(members, @top, last) }
  @size += members[last].positions.size
  if @size >= @wanted {
    @size = 0
    if not (@lowest is some(at) and members[at].high.is_below(members[@top].high)) {
      @lowest = @top
    }
  }

  @lowest is some(at) and members[at].high.is_below(next.low)
}
