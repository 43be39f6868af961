// Why numbers are in order if their spans are apart, and what the queue keeps true as positions
// leave it and come back.

part of sorting

spec fn starts_lower(a: Entry, b: Entry) -> Bool { a.span.low.units() < b.span.low.units() }

spec fn have_started(numbers: Network, ids: [Id]) -> Bool {
  every id in ids { numbers.has_given(id, 1) }
}

spec fn Queue.items(self) -> [Entry] { @entries.items() }

// Returns how many times these entries have a position.
spec fn count_in(entries: [Entry], at: Int) -> Int {
  entries.sum(entry => entry.positions.count_of(at))
}

spec fn size_of(entries: [Entry]) -> Int { entries.sum(entry => entry.positions.size) }

// Whether `all` has just the positions that the other two have between them.
spec fn adds_up(all: [Entry], rest: [Entry], taken: [Entry]) -> Bool {
  size_of(all) == size_of(rest) + size_of(taken) and every at: Int {
    count_in(all, at) == count_in(rest, at) + count_in(taken, at)
  }
}

// It has their very entries, too.
spec fn splits_into(all: [Entry], rest: [Entry], taken: [Entry]) -> Bool {
  adds_up(all, rest, taken)
    and (every entry in rest { is_among(entry, all) })
    and every entry in taken { is_among(entry, all) }
}

spec fn is_among(entry: Entry, entries: [Entry]) -> Bool {
  any other in entries { identical(other, entry) }
}

// Whether a number's value is at most this many of the unit that Dyadics share.
spec fn is_at_most(numbers: Network, id: Int, units: Int) -> Bool {
  opaque
  0 <= id < numbers.count() and every precision: Precision {
    numbers.value(id, precision) <= units * precision.power(-least_bits)
  }
}

spec fn is_at_least(numbers: Network, id: Int, units: Int) -> Bool {
  opaque
  0 <= id < numbers.count() and every precision: Precision {
    numbers.value(id, precision) >= units * precision.power(-least_bits)
  }
}

spec fn Entry.encloses(self, numbers: Network) -> Bool {
  numbers.has_given(@id, 1)
    and is_at_least(numbers, @id, @span.low.units())
    and is_at_most(numbers, @id, @span.high.units())
}

// Whether each entry's ends hold the value of the number that's at its positions.
spec fn are_in(numbers: Network, ids: [Id], entries: [Entry]) -> Bool {
  every entry in entries {
    entry.encloses(numbers)
      and entry.positions.size > 0
      and every at in entry.positions { 0 <= at < ids.size and ids[at] == entry.id }
  }
}

spec fn are_apart(lower: [Entry], upper: [Entry]) -> Bool {
  every x in lower {
    every y in upper { x.span.high.units() < y.span.low.units() }
  }
}

proof fn ends_hold(span: Span, numbers: Network, id: Int) {
  require 0 <= id < numbers.count()
  require every precision: Precision { span.encloses(numbers.value(id, precision), precision) }
  claim is_at_least(numbers, id, span.low.units()) and is_at_most(numbers, id, span.high.units())

  prove every precision: Precision {
    span.low.value(precision) == span.low.units() * precision.power(-least_bits)
      and span.high.value(precision) == span.high.units() * precision.power(-least_bits)
  } by {
    accuracy.power_scales(-least_bits, span.low.power + least_bits, precision)
    accuracy.power_scales(-least_bits, span.high.power + least_bits, precision)
  }
}

proof fn floor_stays(numbers: Network, earlier: Network, id: Int, units: Int) {
  require numbers.continues(earlier), is_at_least(earlier, id, units)

  about numbers.continues(earlier), is_at_least(earlier, id, units)
  claim is_at_least(numbers, id, units)
}

proof fn ceiling_stays(numbers: Network, earlier: Network, id: Int, units: Int) {
  require numbers.continues(earlier), is_at_most(earlier, id, units)

  about numbers.continues(earlier), is_at_most(earlier, id, units)
  claim is_at_most(numbers, id, units)
}

proof fn ceiling_rises(numbers: Network, id: Int, units: Int, more: Int) {
  require is_at_most(numbers, id, units), units <= more

  about is_at_most(numbers, id, units), is_at_most(numbers, id, more)
  claim is_at_most(numbers, id, more)
}

proof fn ends_order(numbers: Network, x: Int, ceiling: Int, y: Int, floor: Int) {
  require is_at_most(numbers, x, ceiling), is_at_least(numbers, y, floor), ceiling < floor
  claim numbers.is_less(x, y)
}

proof fn has_each_once(positions: [Int], at: Int) {
  require every index, position in positions { position == index }
  claim positions.count_of(at) == if 0 <= at < positions.size { 1 } else { 0 }

  if positions.size > 0 { has_each_once(positions[..positions.size - 1], at) }
}

proof fn has_position(entries: [Entry], at: Int) {
  claim count_in(entries, at) >= 0
  claim count_in(entries, at) == 0 or any entry in entries { entry.positions.has(at) }
}

proof fn gap_orders(
  numbers: Network,
  ids: [Id],
  members: [Entry],
  rest: [Entry],
  at: Int,
  other: Int,
) {
  require are_in(numbers, ids, members), are_in(numbers, ids, rest), are_apart(members, rest)

  claim count_in(members, at) == 0
    or count_in(rest, other) == 0
    or is_less_at(numbers, ids, at, other)

  has_position(members, at)
  has_position(rest, other)
  if members.first_where(entry => entry.positions.has(at)) is some(x)
      and rest.first_where(entry => entry.positions.has(other)) is some(y) {
    ends_order(numbers, x.id, x.span.high.units(), y.id, y.span.low.units())
  }
}

proof fn none_is_lost(groups: [List<Int>], rest: [Entry], size: Size, wanted: Int) {
  spec given = positions_in(groups)

  require given.size >= min(wanted, size), given.size + size_of(rest) == size
  require every at in given { 0 <= at < size }
  require every at: Int {
    count_in(rest, at) + given.count_of(at) == if 0 <= at < size { 1 } else { 0 }
  }

  claim has_positions_once(groups, size, wanted)
}

proof fn order_grows(numbers: Network, ids: [Id], groups: [List<Int>], group: List<Int>) {
  require are_in_order(numbers, ids, groups)
  require every at in group {
    every other in 0..ids.size {
      positions_in(groups).has(other) or group.has(other) or is_less_at(numbers, ids, at, other)
    }
  }

  claim are_in_order(numbers, ids, groups + [group])
}

proof fn starts_stay(numbers: Network, earlier: Network, ids: [Id]) {
  require numbers.continues(earlier), have_started(earlier, ids)

  about numbers.continues(earlier), have_started(earlier, ids)
  claim have_started(numbers, ids)
}

proof fn order_is_valid(entries: [Entry]) { claim is_strict_weak_order(entries, comes_first) }

proof fn orders_agree(entries: [Entry]) {
  claim is_heap(entries, comes_first) == is_heap(entries, starts_lower)

  prove every i in 1..entries.size {
    comes_first(entries[i], entries[(i - 1) / 2]) == starts_lower(entries[i], entries[(i - 1) / 2])
  }
}
