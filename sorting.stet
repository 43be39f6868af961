// Sorts the least few of a list of numbers, and leaves the rest unsorted.
//
// The numbers wait in a heap, by the least that each could be. That goes by the digits that they've
// given so far, so keeping it in order takes no more. After its first digit, a number is only
// pulled while it's at the front.

part proofs/sorting

import ./bounds { Limit, is_below, lower, upper }
import ./network { Network }
import ./node { Id }
import ./problem { Problem }
import ./race
import ./span { Span }

// No position comes out twice, and none is missing if they're all wanted.
pub spec fn has_positions_once(groups: [List<Int>], size: Int, wanted: Int) -> Bool {
  given = positions_in(groups)
  (every at in given { 0 <= at < size and given.count_of(at) == 1 })
    and if wanted >= size {
      every at in 0..size { given.has(at) }
    }
}

// The groups hold as many as were wanted, but wouldn't without the last. Each one is in order.
pub spec fn has_just_enough(groups: [List<Int>], size: Int, wanted: Int) -> Bool {
  positions_in(groups).size >= min(wanted, size)
    and (groups.size == 0 or positions_in(groups[..groups.size - 1]).size < wanted)
    and every group in groups { group.size > 0 and is_rising(group) }
}

// Each number in a group is less than all those in later groups, and all that are in none.
pub spec fn are_in_order(numbers: Network, ids: [Id], groups: [List<Int>]) -> Bool {
  every index, group in groups {
    every at in group {
      every other in 0..ids.size {
        positions_in(groups[..index + 1]).has(other) or is_less_at(numbers, ids, at, other)
      }
    }
  }
}

spec fn is_less_at(numbers: Network, ids: [Id], at: Int, other: Int) -> Bool {
  0 <= at < ids.size and 0 <= other < ids.size and numbers.is_less(ids[at], ids[other])
}

pub spec fn positions_in(groups: [List<Int>]) -> [Int] { groups.flat_map(group => group) }

spec fn is_rising(group: [Int]) -> Bool {
  every i in 1..group.size { group[i - 1] <= group[i] }
}

// Returns groups of positions, with the least first, until they hold as many as are wanted.
pub fn least_first(edit numbers: Network, ids: [Id], wanted: Int, limit: Limit) -> List<List<Int>>
    fails Problem {
  proved require wanted >= 1
  claim before Network.pull(_, _, count) { count <= limit }
  claim succeeds or fails :out_of_range
  claim numbers.continues(old numbers)
  claim if succeeds { has_positions_once(result, ids.size, wanted) }
  claim if succeeds { has_just_enough(result, ids.size, wanted) }
  claim if succeeds { are_in_order(numbers, ids, result) }

  if ids.is_empty() { return [] }
  if ids.all(id => id == ids[0]) { return [List.filled_by(ids.size, at => at)] }

  for at, id in ids {
    invariant numbers.continues(old numbers) and have_started(numbers, ids[..at])

    numbers.start(id)
  }

  // Each number is queued once, however many positions it has.
  listings = listings_of(ids)
  distinct = listings.map(positions => ids[positions[0]])
  var queue = Queue { ids: distinct, limit, entries: Heap() }
  for at in 0..distinct.size {
    invariant queue.ids == distinct and queue.limit == limit and queue.is_in(numbers)
    invariant queue.entries.size == at
    invariant every other: Int {
      queue.count(other) == if 0 <= other < at { 1 } else { 0 }
    }

    queue.push(numbers, at)
  }

  var groups = List<List<Int>>(), given = 0
  while given < min(wanted, ids.size) {
    invariant numbers.continues(old numbers) and queue.ids == ids and queue.limit == limit
    invariant queue.is_in(numbers) and given == positions_in(groups).size
    invariant every at: Int {
      queue.count(at) + positions_in(groups).count_of(at) == if 0 <= at < ids.size { 1 } else { 0 }
    }

    invariant given + queue.entries.size == ids.size
    invariant has_just_enough(groups, 0, wanted) and are_in_order(numbers, ids, groups)

    leader = queue.pop_leader(edit numbers)
    group = queue.pop_group(edit numbers, leader).flat_map(at => listings[at]).sorted()
    given += group.size
    groups.push(group)
  }

  groups
}

// Returns the positions of each number that's in the list.
fn listings_of(ids: [Id]) -> List<List<Int>> {
  List.filled_by(ids.size, at => at).group_by(at => ids[at]).values()
}

// The positions in `ids` that aren't in a group yet.
type Queue { ids: [Id], limit: Limit, entries: Heap<Entry> }
  claim is_heap(@entries.items(), starts_lower)

// The span is as it was when the entry was made. The number may have given more digits since.
type Entry { at: Int, span: Span }

fn comes_first(a: Entry, b: Entry) -> Bool {
  claim result == starts_lower(a, b)

  a.span.starts_below(b.span)
}

fn Queue.span_at(self, numbers: Network, at: Int) -> Span {
  proved require have_started(numbers, @ids)
  claim 0 <= at < @ids.size
    and span.is_at_least(numbers, @ids[at], result.bottom())
    and span.is_at_most(numbers, @ids[at], result.top())

  span.known(numbers, @ids[at], @limit)
}

fn Queue.push(edit self, numbers: Network, at: Int) {
  proved require @is_in(numbers)
  claim @is_in(numbers) and @splits_into(old self, [at])

  entry = Entry { at, span: @span_at(numbers, at) }
  proof order_is_valid(@entries.items() + [entry])
  @entries.push(entry, comes_first)
}

// Removes the first entry, unless it's above all of this span. Then so are the rest.
fn Queue.pop_unless_above(edit self, reach: Span) -> Entry? {
  claim if result is some(entry) {
    (old self).splits_into(self, [entry.at])
  } else {
    identical(self, old self)
  }

  claim if result is some(entry) {
    any was in (old @entries).items() { identical(was, entry) }
  }

  claim every entry in @entries.items() {
    any was in (old @entries).items() { identical(was, entry) }
  }

  claim if result is none {
    every entry in @entries.items() { reach.top() < entry.span.bottom() }
  }

  proof heap_root_is_minimum(@entries.items(), starts_lower)
  proof order_is_valid(@entries.items())  // A heap only keeps to a valid order.
  first = try @entries.peek()
  if reach.is_below(first.span) { none } else { @entries.pop(comes_first) }
}

// Removes the position whose number has the lowest lower bound at the limit.
fn Queue.pop_leader(edit self, edit numbers: Network) -> Int fails Problem {
  proved require @is_in(numbers)
  claim before Network.pull(_, _, count) { count <= old @limit }
  claim succeeds or fails :out_of_range
  claim numbers.continues(old numbers)
  claim if succeeds { @is_in(numbers) }
  claim if succeeds { (old self).splits_into(self, [result]) }

  proof order_is_valid(@entries.items())
  first = @entries.pop(comes_first) else panic("some position isn't in a group yet")
  var contenders: List<Int> = [first.at], lowest = take first.span
  loop {
    invariant @is_in(numbers) and (old self).splits_into(self, contenders)

    next = @pop_unless_above(lowest) else break
    contenders.push(next.at)
    if next.span.ends_below(lowest) { lowest = take next.span }
  }

  winner = race.lowest(edit numbers, contenders.map(at => @ids[at]), @limit)
  leader = contenders.swap_remove(winner)
  for done, at in contenders {
    invariant @is_in(numbers) and (old self).splits_into(self, [leader] + contenders[done..])

    @push(numbers, at)
  }

  leader
}

// Returns the leader's group, and removes the rest of that. A number joins unless it's certain to
// be greater than the member that reaches highest, so ties that overlap make one group.
fn Queue.pop_group(edit self, edit numbers: Network, leader: Int) -> List<Int> fails Problem {
  proved require @is_in(numbers)
  claim before Network.pull(_, _, count) { count <= old @limit }
  claim succeeds or fails :out_of_range
  claim numbers.continues(old numbers)
  claim if succeeds { @is_in(numbers) and result.size > 0 and is_rising(result) }
  claim if succeeds { @has_given_up(result, leader, old self) }
  claim if succeeds { @is_above(numbers, result) }

  var group: List<Int> = [leader], highest = @ids[leader], reach = @span_at(numbers, leader)
  var is_tie = false
  loop {
    invariant numbers.continues(old numbers) and @is_in(numbers) and @ids.has(highest)
    invariant are_within(numbers, @ids, group, reach)
    invariant is_tie or every member in group { @ids[member] == highest }

    // Each position that's popped joins the group, or goes back.
    invariant @has_given_up(group, leader, old self) and group.size > 0

    at = (@pop_unless_above(reach) else break).at
    id = @ids[at]
    is_above = id != highest and is_below(edit numbers, upper(highest, @limit), lower(id, @limit))

    // A tie has taken its highest member to the limit, or to its last digit.
    if not is_tie { reach = span.known(numbers, highest, @limit) }
    if is_above {
      @push(numbers, at)
      continue
    }

    group.push(at)
    if id != highest { is_tie = true }
    joined = @span_at(numbers, at)
    if reach.ends_below(joined) { (highest, reach) = (id, joined) }
  }

  prove every at in group {
    every entry in @entries.items() { is_less_at(numbers, @ids, at, entry.at) }
  } by {
    span.gap_orders(numbers, @ids[at], reach.top(), @ids[entry.at], entry.span.bottom())
  }

  group.sort()
  group
}
