// Sorts the least few of a list of numbers, and leaves the rest unsorted.
//
// The numbers wait in a heap, by the least that each could be. That goes by the digits that they've
// given so far, and a group ends wherever those leave a gap. Where they leave it open, sweep.stet
// pulls more. So the order is right whichever digits were pulled.

part proofs/sorting

import ./network { Network }
import ./node { Id }
import ./problem { Problem }
import ./proofs/accuracy
import ./slow { Precision, least_bits }
import ./span { Span }
import ./stream { Count }
import ./sweep { Entrant }

// No position comes out twice, and none is missing if they're all wanted.
pub spec fn has_positions_once(groups: [List<Int>], size: Int, wanted: Int) -> Bool {
  given = positions_in(groups)
  (every at in given { 0 <= at < size and given.count_of(at) == 1 })
    and if wanted >= size {
      every at in 0..size { given.has(at) }
    }
}

// The groups hold as many as were wanted, but wouldn't without the last. Each one is in order.
pub spec fn has_just_enough(groups: [List<Int>], size: Int, wanted: Int) -> Bool {
  positions_in(groups).size >= min(wanted, size)
    and (groups.size == 0 or positions_in(groups[..groups.size - 1]).size < wanted)
    and every group in groups { group.size > 0 and is_rising(group) }
}

// Each number in a group is less than all those in later groups, and all that are in none.
pub spec fn are_in_order(numbers: Network, ids: [Id], groups: [List<Int>]) -> Bool {
  every index, group in groups {
    every at in group {
      every other in 0..ids.size {
        positions_in(groups[..index + 1]).has(other) or is_less_at(numbers, ids, at, other)
      }
    }
  }
}

spec fn is_less_at(numbers: Network, ids: [Id], at: Int, other: Int) -> Bool {
  0 <= at < ids.size and 0 <= other < ids.size and numbers.is_less(ids[at], ids[other])
}

pub spec fn positions_in(groups: [List<Int>]) -> [Int] { groups.flat_map(group => group) }

spec fn is_rising(group: [Int]) -> Bool {
  every i in 1..group.size { group[i - 1] <= group[i] }
}

// Returns groups of positions, with the least first, until they hold as many as are wanted.
pub fn least_first(edit numbers: Network, ids: [Id], wanted: Int, limit: Count) -> List<List<Int>>
    fails Problem {
  proved require wanted >= 1
  claim before Network.pull(_, _, count) { count <= limit }
  claim succeeds or fails :out_of_range
  claim numbers.continues(old numbers)
  claim if succeeds { has_positions_once(result, ids.size, wanted) }
  claim if succeeds { has_just_enough(result, ids.size, wanted) }
  claim if succeeds { are_in_order(numbers, ids, result) }

  if ids.is_empty() { return [] }
  if ids.all(id => id == ids[0]) { return [List.filled_by(ids.size, at => at)] }

  for id in ids { numbers.start(id) }

  var queue = Queue(entries_of(numbers, ids, limit))
  var groups = List<List<Int>>(), given = 0
  while given < min(wanted, ids.size) {
    invariant numbers.continues(old numbers) and are_in(numbers, ids, queue.items())
    invariant given == positions_in(groups).size and given + size_of(queue.items()) == ids.size
    invariant every at: Int {
      count_in(queue.items(), at) + positions_in(groups).count_of(at)
        == if 0 <= at < ids.size { 1 } else { 0 }
    }

    invariant has_just_enough(groups, 0, wanted) and are_in_order(numbers, ids, groups)

    cluster = queue.pop_cluster(wanted - given)
    if cluster.is_group() {
      group = positions_of(cluster.members)
      prove every at in group {
        every other in 0..ids.size {
          count_in(queue.items(), other) == 0 or is_less_at(numbers, ids, at, other)
        }
      } by {
        gap_orders(numbers, ids, cluster.members, queue.items(), at, other)
      }

      prove every at in group { 0 <= at < ids.size } by { has_position(cluster.members, at) }
      proof order_grows(numbers, ids, groups, group)
      given += group.size
      groups.push(group)
    } else {
      queue.put_back_swept(edit numbers, ids, cluster.members, wanted - given, limit)
    }
  }

  proof none_is_lost(groups, queue.items(), ids.size, wanted)
  groups
}

// Returns one entry for each number, however many positions it has.
fn entries_of(numbers: Network, ids: [Id], limit: Count) -> List<Entry> {
  proved require have_started(numbers, ids)
  claim are_in(numbers, ids, result) and size_of(result) == ids.size
  claim every at: Int {
    count_in(result, at) == if 0 <= at < ids.size { 1 } else { 0 }
  }

  var positions = List.filled_by(ids.size, at => at)
  prove every at: Int {
    positions.count_of(at) == if 0 <= at < ids.size { 1 } else { 0 }
  } by {
    has_each_once(positions, at)
  }

  positions.sort_by_int(at => Int(ids[at]))
  var entries = List<Entry>(), start = 0
  while start < positions.size {
    invariant 0 <= start <= positions.size
      and are_in(numbers, ids, entries)
      and size_of(entries) == start
    invariant every at: Int { count_in(entries, at) == positions[..start].count_of(at) }

    id = ids[positions[start]]
    end = start + (positions[start..].find_where(at => ids[at] != id) else positions.size - start)
    entries.push(Entry(numbers, id, positions[start..end], limit, is_swept: false))
    start = end
  }

  entries
}

// A number, its positions in the list, and all that it could be by the digits that it had given.
type Entry {
  id: Id,
  positions: List<Int>,
  span: Span,
  // Whether those were all that it has within the limit.
  is_final: Bool,
  // Whether the span was made after a sweep of its cluster.
  is_swept: Bool,
}

fn Entry.new(numbers: Network, id: Id, positions: [Int], limit: Count, is_swept: Bool) -> Entry {
  proved require numbers.has_given(id, 1)
  claim result.id == id and result.positions == positions and result.encloses(numbers)

  span = known_span(numbers, id, limit)
  is_final = numbers.is_finished(id) or numbers.size(id) >= limit
  Entry { id, positions, span, is_final, is_swept }
}

// Returns the span of the digits that a started number has given, up to the limit.
fn known_span(numbers: Network, id: Id, limit: Count) -> Span {
  proved require numbers.has_given(id, 1)
  claim is_at_least(numbers, id, result.low.units())
      and is_at_most(numbers, id, result.high.units()) by {
    ends_hold(result, numbers, id)
  }

  Span(numbers, id, numbers.size(id).clamp(1, limit))  // The constant 0 has no digits.
}

fn comes_first(a: Entry, b: Entry) -> Bool {
  claim result == starts_lower(a, b)

  a.span.low.is_below(b.span.low)
}

// Entries that are linked by their overlaps. It's whole if all the others are above them.
type Cluster { members: List<Entry>, is_whole: Bool }

// Whether it's whole, and no more digits could split it. A sweep reads on until it has set apart
// every group that's wanted, so entries that still overlap after one are tied. They needn't all be
// final, since a number that lies within a vaguer one's span is tied whatever its later digits are.
// Sweeping those again would read nothing, and never end.
fn Cluster.is_group(self) -> Bool {
  @is_whole
    and (@members.size == 1
      or @members.all(entry => entry.is_final)
      or @members.all(entry => entry.is_swept))
}

fn positions_of(members: [Entry]) -> List<Int> {
  claim result.size == size_of(members) and is_rising(result)
  claim every at: Int { result.count_of(at) == count_in(members, at) }

  var positions = List<Int>()
  for entry in members { positions.extend(entry.positions) }

  positions.sort()
  positions
}

// The numbers that aren't in a group yet.
type Queue { entries: Heap<Entry> }
  claim is_heap(@entries.items(), starts_lower)

fn Queue.new(take entries: List<Entry>) -> Queue {
  claim splits_into(old entries, result.items(), [])

  proof order_is_valid(entries)
  heap = Heap.of(entries, comes_first)
  proof orders_agree(heap.items())
  Queue { entries: heap }
}

fn Queue.push(edit self, take entry: Entry) {
  claim adds_up(@items(), (old self).items(), [old entry])
  claim every now in @items() {
    identical(now, old entry) or is_among(now, (old self).items())
  }

  proof orders_agree(@entries.items())
  proof order_is_valid(@entries.items() + [entry])
  @entries.push(entry, comes_first)
  proof orders_agree(@entries.items())
}

fn Queue.pop(edit self) -> Entry {
  claim splits_into((old self).items(), @items(), [result])

  proof order_is_valid(@entries.items())  // A heap only keeps to a valid order.
  proof orders_agree(@entries.items())
  first = @entries.pop(comes_first) else panic("some position isn't in a group yet")
  proof orders_agree(@entries.items())
  first
}

// Removes the first cluster, but stops at an entry that's above `wanted` of its positions, so that
// no digits go to what isn't wanted. The last group may yet turn out to reach that entry. So a
// cluster that has been swept is removed whole, and nothing is swept more than twice.
fn Queue.pop_cluster(edit self, wanted: Int) -> Cluster {
  claim splits_into((old self).items(), @items(), result.members) and result.members.size > 0
  claim if result.is_whole { are_apart(result.members, @items()) }

  var members: List<Entry> = [@pop()], highest = 0, cutoff = Cutoff { wanted }
  while @entries.peek() is some(next) and not members[highest].span.is_below(next.span) {
    invariant splits_into((old self).items(), @items(), members) and 0 <= highest < members.size
    invariant every entry in members {
      entry.span.high.units() <= members[highest].span.high.units()
    }

    if not members[0].is_swept {
      cutoff.add_last(members)
      if cutoff.excludes(members, next) { return Cluster { members, is_whole: false } }
    }

    members.push(@pop())
    highest = higher(members, highest, members.size - 1)
  }

  proof heap_root_is_minimum(@entries.items(), starts_lower)
  Cluster { members, is_whole: true }
}

// Pulls the digits that sort the first `wanted` positions of a cluster, and queues it again.
fn Queue.put_back_swept(
  edit self,
  edit numbers: Network,
  ids: [Id],
  members: [Entry],
  wanted: Int,
  limit: Count,
) fails Problem {
  proved require are_in(numbers, ids, @items()) and are_in(numbers, ids, members)
  claim before Network.pull(_, _, count) { count <= limit }
  claim succeeds or fails :out_of_range
  claim numbers.continues(old numbers)
  claim if succeeds {
    are_in(numbers, ids, @items()) and adds_up(@items(), (old self).items(), members)
  }

  entrants = members.map(entry => Entrant { id: entry.id, size: entry.positions.size })
  sweep.run(edit numbers, entrants, wanted, limit)
  for done, entry in members {
    invariant are_in(numbers, ids, @items())
      and adds_up(@items(), (old self).items(), members[..done])

    @push(Entry(numbers, entry.id, entry.positions, limit, is_swept: true))
  }
}

// Returns whichever of two indexes has the entry that reaches higher.
fn higher(entries: [Entry], a: Int, b: Int) -> Int {
  if entries[a].span.high.is_below(entries[b].span.high) { b } else { a }
}

// Takes a cluster's members in batches of `wanted` positions. Whatever is above all of one batch
// isn't among the least.
type Cutoff {
  wanted: Int,
  // The positions in the batch so far, and the member of it that reaches highest.
  size: Int = 0,
  top: Int = 0,
  // The lowest top of any full batch.
  lowest: Int? = none,
}

// Adds the last member to the batch, and begins another if that fills it.
fn Cutoff.add_last(edit self, members: [Entry]) {
  last = members.size - 1
  @top = if @size == 0 { last } else { higher(members, @top, last) }
  @size += members[last].positions.size
  if @size >= @wanted {
    @size = 0
    if not (@lowest is some(at) and members[at].span.high.is_below(members[@top].span.high)) {
      @lowest = @top
    }
  }
}

// Whether an entry is above all of a full batch.
fn Cutoff.excludes(self, members: [Entry], next: Entry) -> Bool {
  @lowest is some(at) and members[at].span.is_below(next.span)
}
