// The numbers that have been joined together, and the digits that they've given.

part proofs/network

import big { Integer }
import ./budget { Budget }
import ./node { Binary, Id, Kind, Node, lead_size }
import ./pipeline
import ./problem { Problem }
import ./proofs/accuracy
import ./puller { Puller }
import ./slow { Formula, Precision }
import ./stream { Digit, Exponent, Stream, big_digits, binary_digits }

// Every network begins with the constant 0.
pub const zero: Id = 0

pub type Network {
  nodes: List<Node>,
  // How many nodes there's room for.
  room: Room,
  puller: Puller,
}
  // Nodes and stages agree, and each number's digits are what its unit should have made.
  claim @nodes.size <= max_nodes and @puller.pipeline.is_valid(@nodes)
  claim @puller.pipeline.is_within(@nodes.size)
  claim @count() > zero
    and @nodes[zero].is_constant_zero()
    and @nodes[zero].exponent == -stream.max_exponent
  // Rule 1: nothing that has been given is taken back.
  claim every method { @continues(old self) }

type Room = Int where 0 <= it <= max_nodes

const first_room = 16
const max_nodes = 1 << 32

pub fn Network.new() -> Network {
  var nodes = List<Node>()
  nodes.reserve_exact(first_room)
  nodes.push(Node.zero())
  Network { nodes, room: first_room, puller: Puller() }
}

inline fn Network.insert(edit self, node: Node) -> Id {
  proved require node.is_new(@nodes.size)
  claim result == old @nodes.size and @nodes == old @nodes + [node]
  claim identical(@puller, old @puller)
  claim if node.kind != :constant {
    @formulas()[result] == pipeline.formula_of(node.kind, node.x(), node.y())
  }

  id = @nodes.size
  next = if id < @room { Id(id) } else { @grow() }
  @nodes.push(node)
  next
}

// Adds an operation. An operand from another network could otherwise be the new node itself, or one
// that comes to depend on it, and pulling it would never end.
pub inline fn Network.join(edit self, kind: Kind, x: Id, y: Id) -> Id {
  require x < @nodes.size
  proved require kind != :constant and kind != :staged and kind != :rescale
  claim x < result == old @nodes.size and result < @count()
  claim @formulas()[result] == pipeline.formula_of(kind, x, y)

  @insert(Node(kind, x, y))
}

// Adds a number that has x's value, and whose first digit comes from the first `places` of x's.
pub inline fn Network.join_rescaling(edit self, x: Id, places: u32) -> Id {
  require x < @nodes.size
  proved require places >= 1
  claim x < result == old @nodes.size and result < @count()
  claim @formulas()[result] == :same(x)

  @insert(Node.of_rescaling(x, places))
}

// Growing copies every node, and holds them twice while it does. So a list grows eightfold while
// the room that it doesn't use, and that's never touched, is a modest amount of address space.
// Returns the next node's id.
fn Network.grow(edit self) -> Id {
  size = @nodes.size
  @room = min(size * (if size < 1 << 19 { 8 } else { 2 }), max_nodes)
  @nodes.reserve_exact(@room - size)
  Id(size)
}

// Adds the constant whole * 2^power.
pub inline fn Network.insert_binary(edit self, whole: Binary, power: Int) -> Id {
  claim result < @count()
  claim every precision: Precision {
    @value(result, precision) == whole * precision.power(power)
  } by {
    if whole != 0 { binary_has_value(self, result, whole, power, precision) }
  }

  if whole == 0 { @insert(Node.zero()) } else { @insert(Node.of_binary(whole, power)) }
}

pub fn Network.insert_int(edit self, value: Int) -> Id {
  claim result < @count()
  claim every precision: Precision { @value(result, precision) == value * precision.power(0) } by {
    if Binary.of(value) is none {
      constant_has_value(self, result, 9, value, 72 - @exponent(result), precision)
    }
  }

  if Binary.of(value) is some(small) { return @insert_binary(small, 0) }
  (digits, exponent) = binary_digits(value)
  @insert_digits(digits, exponent)
}

// Adds the constant whole * 2^power. Unless that's 0, it's scaled, so it can be a divisor.
pub fn Network.insert_big(edit self, whole: Integer, power: Int) -> Id {
  claim result < @count()
  claim every precision: Precision {
    @value(result, precision) == whole.value() * precision.power(power)
  }

  if whole.to_int() is some(value) and Binary.of(value) is some(small) {
    return @insert_binary(small, power)
  }

  (digits, width) = big_digits(whole)
  prove every precision: Precision {
    if width + power >= -stream.max_exponent {
      Stream.of(digits, is_finished: true).prefix(digits.size)
          * precision.power(width + power - 8 * digits.size)
        == whole.value() * precision.power(power)
    }
  } by {
    if width + power >= -stream.max_exponent {
      accuracy.digits_have_value(
        Stream.of(digits, is_finished: true).prefix(digits.size),
        digits.size,
        whole.value(),
        width,
        power,
        precision,
      )
    }
  }

  @insert_digits(digits, width + power)
}

pub fn Network.insert_digits(edit self, take digits: List<Digit>, exponent: Exponent) -> Id {
  spec given = Stream.of(old digits, is_finished: true)

  claim result < @count()
  claim if any digit in digits { digit != 0 } {
    identical(@record(result), given) and @exponent(result) == exponent
  }

  claim every precision: Precision {
    @value(result, precision)
      == given.prefix(digits.size) * precision.power(exponent - 8 * digits.size)
  } by {
    if every digit in digits { digit == 0 } { stream.zeros_pad(given, 0, digits.size) }
  }

  if digits.all(digit => digit == 0) { return @insert(Node.zero()) }
  exact = Stream.of(digits, is_finished: true)
  id = @insert(Node.zero())
  @nodes[id] = Node.of_stream(exact, exponent)
  @puller.pipeline.add_exact(edit @nodes[id], id, exact)
  proof pipeline.inserting_is_valid(@puller.pipeline, @nodes, old @puller.pipeline, old @nodes)
  id
}

// Returns how many numbers there are.
pub spec fn Network.count(self) -> Int { @nodes.size }

pub inline fn Network.node(self, id: Id) -> read Node { @nodes[id] }

// Returns a digit that has been pulled. It's 0 before the first place or after an exact number's
// last.
pub inline fn Network.at(self, id: Id, place: Int) -> Int {
  proved require place >= 0
  claim if @has_given(id, place) { result == @record(id).digit(place) }

  node = @nodes[id]
  if node.kind == :staged {
    @puller.pipeline.stream(node.stage_id()).at(place)
  } else {
    node.at(place)
  }
}

// Returns how many digits a number has given.
pub fn Network.size(self, id: Id) -> Int {
  claim id < @count() and result == @record(id).digits.size

  node = @nodes[id]
  if node.kind == :staged {
    @puller.pipeline.stream(node.stage_id()).digits.size
  } else {
    node.size()
  }
}

// Whether it has given all the digits of its exact value.
pub fn Network.is_finished(self, id: Id) -> Bool {
  claim id < @count() and result == @record(id).is_finished

  node = @nodes[id]
  if node.kind == :staged {
    @puller.pipeline.stream(node.stage_id()).is_finished
  } else {
    node.is_whole()
  }
}

// Whether every digit after this place is known to be 0.
pub inline fn Network.ends_by(self, id: Id, place: Int) -> Bool {
  claim id < @count() and result == @record(id).ends_by(place)

  if place <= lead_size {
    @nodes[id].ends_by(place)
  } else {
    @is_finished(id) and @size(id) <= place
  }
}

pub fn Network.digits_computed(self) -> Int { @puller.digits_computed }

// Whether the first `count` digits can be read.
inline fn Network.has(self, id: Id, count: Int) -> Bool {
  claim result == @has_given(id, count)

  @puller.has(@nodes[id], count)
}

// Computes whichever of a node's first `count` digits it hasn't given yet.
pub inline fn Network.pull(edit self, id: Id, count: Int) fails Problem {
  claim @keeps_to_delays(id, count, old self) by { cost_is_kept(self, old self, id, count) }
  claim succeeds or fails :out_of_range
  claim if succeeds { @has_given(id, count) }
  claim if (old self).has_given(id, count) { succeeds and identical(self, old self) }

  if not @has(id, count) { @puller.pull(edit @nodes, id, count) }
}

// Does what `pull` does for a count of 1.
pub inline fn Network.start(edit self, id: Id) fails Problem {
  claim @keeps_to_delays(id, 1, old self) by { cost_is_kept(self, old self, id, 1) }
  claim succeeds or fails :out_of_range
  claim if succeeds { @has_given(id, 1) }

  if not @nodes[id].has_started() { @puller.pull_first(edit @nodes, id) }
}

// Returns the digits that a number has given.
pub spec fn Network.record(self, id: Int) -> Stream {
  require 0 <= id < @count()

  @puller.pipeline.record(@nodes[id])
}

// Returns what each number was made from.
pub spec fn Network.formulas(self) -> List<Formula> { @puller.pipeline.formulas(@nodes) }

// Returns what the slow calculation says that a number is.
pub spec fn Network.value(self, id: Int, precision: Precision) -> Int {
  opaque
  slow.value(@formulas(), id, precision)
}

// Whether a number's first `count` digits are on record, and so is its exponent.
pub spec fn Network.has_given(self, id: Int, count: Int) -> Bool {
  0 <= id < @count() and @record(id).reaches(count)
}

pub spec fn Network.exponent(self, id: Int) -> Int {
  require 0 <= id < @count()

  @nodes[id].exponent
}

// Whether the slow calculation puts x below y, at every precision.
pub spec fn Network.is_less(self, x: Int, y: Int) -> Bool {
  opaque
  0 <= x < @count() and 0 <= y < @count() and every precision: Precision {
    precision.is_below(@value(x, precision), @value(y, precision))
  }
}

// Whether it puts them within 4 units of this place, in the one that has the greater exponent.
pub spec fn Network.are_close(self, x: Int, y: Int, place: Int) -> Bool {
  opaque
  x == y
    or (@has_given(x, 1) and @has_given(y, 1) and every precision: Precision {
      (@value(x, precision) - @value(y, precision)).abs() * stream.radix_power(place)
        <= 4 * precision.power(max(@exponent(x), @exponent(y)))
    })
}

// Rule 5. Take any budget that allows `count` digits of the number at `id`, and each operand one
// more than its user. No number has been taken past what that allows it.
pub spec fn Network.keeps_to_delays(self, id: Int, count: Int, earlier: Network) -> Bool {
  @count() == earlier.count() and every budget: Budget {
    if count <= budget.at(id) and earlier.is_covered(budget) {
      every other in 0..@count() {
        @record(other).digits.size <= max(earlier.record(other).digits.size, budget.at(other))
      }
    }
  }
}

spec fn Network.is_covered(self, budget: Budget) -> Bool {
  every id, number in @nodes { budget.covers(@puller.pipeline.origin(number), id) }
}

// No number has gone or changed its meaning, and none has taken back anything that it gave: its
// digits, their place values, and the zeros that follow an exact number.
pub spec fn Network.continues(self, earlier: Network) -> Bool {
  opaque

  claim if result { @count() >= earlier.count() }

  @count() >= earlier.count() and every id in 0..earlier.count() { @number_continues(earlier, id) }
}

spec fn Network.number_continues(self, earlier: Network, id: Int) -> Bool {
  require 0 <= id < earlier.count() <= @count()

  @record(id).continues(earlier.record(id))
    and (if earlier.has_given(id, 1) { @exponent(id) == earlier.exponent(id) })
    and @formulas()[id] == earlier.formulas()[id]
}
