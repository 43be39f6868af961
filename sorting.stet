// Sorts the least few of a list of numbers, and leaves the rest unsorted.
//
// The numbers wait in a heap, by the least that each could be. That goes by the digits that they've
// given so far, so keeping it in order takes no more. Only those that reach its front are pulled.

import ./bounds { Limit, is_below, lower, upper }
import ./network { Network }
import ./node { Id }
import ./problem { Problem }
import ./race
import ./span { Span }

// Returns groups of positions, with the least first, until they hold as many as are wanted.
pub fn least_first(edit numbers: Network, ids: [Id], wanted: Int, limit: Limit) -> List<List<Int>>
    fails Problem {
  if ids.is_empty() { return [] }
  if ids.all(id => id == ids[0]) { return [List.filled_by(ids.size, at => at)] }

  var queue = Queue { ids, limit, entries: Heap() }
  for at, id in ids {
    numbers.start(id)
    queue.push(numbers, at)
  }

  var groups = List<List<Int>>(), given = 0
  while given < min(wanted, ids.size) {
    leader = queue.pop_leader(edit numbers)
    group = queue.pop_group(edit numbers, leader)
    given += group.size
    groups.push(group)
  }

  groups
}

// The positions in `ids` that aren't in a group yet.
type Queue { ids: [Id], limit: Limit, entries: Heap<Entry> }

// The span is as it was when the entry was made. The number may have given more digits since.
type Entry { at: Int, span: Span }

fn comes_first(a: Entry, b: Entry) -> Bool { a.span.starts_below(b.span) }

fn Queue.span_at(self, numbers: Network, at: Int) -> Span { span.known(numbers, @ids[at], @limit) }

fn Queue.push(edit self, numbers: Network, at: Int) {
  @entries.push(Entry { at, span: @span_at(numbers, at) }, comes_first)
}

// Removes the first entry, unless it's above all of this span. Then so are the rest.
fn Queue.pop_unless_above(edit self, reach: Span) -> Entry? {
  first = try @entries.peek()
  if reach.is_below(first.span) { none } else { @entries.pop(comes_first) }
}

// Removes the position whose number has the lowest lower bound at the limit.
fn Queue.pop_leader(edit self, edit numbers: Network) -> Int fails Problem {
  first = @entries.pop(comes_first) else panic("some position isn't in a group yet")
  var contenders: List<Int> = [first.at], lowest = take first.span
  loop {
    next = @pop_unless_above(lowest) else break
    contenders.push(next.at)
    if next.span.ends_below(lowest) { lowest = take next.span }
  }

  winner = race.lowest(edit numbers, contenders.map(at => @ids[at]), @limit)
  leader = contenders.swap_remove(winner)
  for at in contenders { @push(numbers, at) }
  leader
}

// Returns the leader's group, and removes the rest of that. A number joins unless it's certain to
// be greater than the member that reaches highest, so ties that overlap make one group.
fn Queue.pop_group(edit self, edit numbers: Network, leader: Int) -> List<Int> fails Problem {
  var group: List<Int> = [leader], highest = @ids[leader], reach = @span_at(numbers, leader)
  var is_tie = false
  loop {
    at = (@pop_unless_above(reach) else break).at
    id = @ids[at]
    is_above = id != highest and is_below(edit numbers, upper(highest, @limit), lower(id, @limit))

    // A tie has taken its highest member to the limit, or to its last digit.
    if not is_tie { reach = span.known(numbers, highest, @limit) }
    if is_above {
      @push(numbers, at)
      continue
    }

    group.push(at)
    if id != highest { is_tie = true }
    joined = @span_at(numbers, at)
    if reach.ends_below(joined) { (highest, reach) = (id, joined) }
  }

  group.sort()
  group
}
