// The operations that have been joined together, and the order in which they run.

import ./node { Id, Kind, Node, constant_bits, lead_size }
import ./pipeline { Pipeline, Unit, no_operand }
import ./problem { Problem }
import ./schedule { Needs, delay }
import ./stream { Digit, Exponent, Stream, binary_digits }
import ./units/adder { Adder }
import ./units/alignment { Alignment }
import ./units/divider { Divider }
import ./units/multiplier { Multiplier }
import ./units/scaler { Scaler }
import ./units/square_root { SquareRoot }

// Every network begins with the constant 0.
pub const zero: Id = 0

// Asks for a node's first `count` digits.
type Demand { id: Id, count: Int }

pub type Network {
  nodes: List<Node>,
  pipeline: Pipeline = Pipeline(),
  // A chain of operations can be deeper than the call stack, so these stand in for recursion. They
  // hold what's waiting for its operands, and are kept here to save allocating them for each pull.
  unstarted: List<Demand> = [],
  unstaged: List<Id> = [],
  pub readonly digits_computed: Int = 0,
}

pub fn Network.new() -> Network {
  claim result.is_valid()

  Network { nodes: [Node.zero()] }
}

pub inline fn Network.insert(edit self, node: Node) -> Id {
  id = Id(@nodes.size)
  @nodes.push(node)
  id
}

// Adds the constant whole * 2^power.
pub inline fn Network.insert_binary(edit self, whole: Int, power: Int) -> Id {
  if -(1 << (constant_bits - 1)) < whole < 1 << (constant_bits - 1) {
    return @insert(Node.of_binary(whole, power))
  }

  (digits, width) = binary_digits(whole)
  @insert_digits(digits, width + power)
}

pub fn Network.insert_digits(edit self, take digits: List<Digit>, exponent: Exponent) -> Id {
  if digits.all(digit => digit == 0) { return @insert(Node.zero()) }
  stream = Stream.exact(digits)
  id = @insert(Node.of_stream(stream, exponent))
  @add_stage(id, stream, :exact, Needs { x: no_operand, y: no_operand })
  id
}

pub inline fn Network.node(self, id: Id) -> read Node { @nodes[id] }

// Returns a digit that has been pulled. It's 0 before the first place or after an exact number's
// last.
pub inline fn Network.at(self, id: Id, place: Int) -> Int {
  node = @nodes[id]
  if node.kind == :staged { @pipeline.stream(node.x).at(place) } else { node.at(place) }
}

// Returns how many digits a number has given.
pub fn Network.size(self, id: Id) -> Int {
  node = @nodes[id]
  if node.kind == :staged { @pipeline.stream(node.x).digits.size } else { node.size() }
}

// Whether it has given all the digits of its exact value.
pub fn Network.is_finished(self, id: Id) -> Bool {
  node = @nodes[id]
  if node.kind == :staged { @pipeline.stream(node.x).is_finished } else { node.is_whole() }
}

// Whether every digit after this place is known to be 0.
pub inline fn Network.ends_by(self, id: Id, place: Int) -> Bool {
  if place <= lead_size {
    @nodes[id].ends_by(place)
  } else {
    @is_finished(id) and @size(id) <= place
  }
}

// Whether the first `count` digits can be read.
inline fn Network.has(self, id: Id, count: Int) -> Bool {
  if count <= lead_size {
    @nodes[id].known >= count
  } else {
    @size(id) >= count or @is_finished(id)
  }
}

// Computes whichever of a node's first `count` digits it hasn't given yet.
pub inline fn Network.pull(edit self, id: Id, count: Int) fails Problem {
  tested claim @continues(old self)
  tested claim if (old self).is_valid() and (old self).has(id, count) {
    succeeds and identical(self, old self)
  }

  if @has(id, count) { return }
  match count {
    1 => @pull_lead<1>(id)
    2 => @pull_lead<2>(id)
    3 => @pull_lead<3>(id)
    4 => @pull_lead<4>(id)
    5 => @pull_lead<5>(id)
    else => @pull_far(id, count)
  }
}

// Meets a small demand within the nodes, if it can. Each count has its own copy of the functions
// that do this, which have no loops, and call the next count's. So the recursion is never deeper
// than a lead is long.
inline fn Network.pull_lead<count>(edit self, id: Id) fails Problem {
  node = @nodes[id]
  if node.known >= count { return }
  if count > adder.max_lead {
    @pull_far(id, count)
  } else if node.kind is :add | :subtract {
    earlier = @nodes[..id]
    if earlier[node.x].known > count and earlier[node.y].known > count {
      @run(id, (edit out, x, y) => adder.lead<count>(x, y, edit out))
    } else {
      @pull_sum<count>(id)
    }
  } else if count <= multiplier.max_lead and node.kind == :multiply {
    @pull_product<count>(id)
  } else if count <= divider.max_lead and node.kind == :divide {
    @pull_quotient<count>(id)
  } else {
    @pull_far(id, count)
  }
}

simd fn Network.pull_sum<count>(edit self, id: Id) fails Problem {
  (left, right) = (@nodes[id].x, @nodes[id].y)
  @pull_term<count + delay>(left, right)
  @pull_term<count + delay>(right, left)
  @run(id, (edit out, x, y) => adder.lead<count>(x, y, edit out))
}

// Pulls the digits of a node that fall in the first columns of its sum with another.
inline fn Network.pull_term<columns>(edit self, id: Id, other: Id) fails Problem {
  count = @aligned_count(id, other, columns)
  if count == columns {
    @pull_lead<columns>(id)
  } else if @nodes[id].known < count {
    @pull_far(id, count)
  }
}

simd fn Network.pull_product<count>(edit self, id: Id) fails Problem {
  (left, right) = (@nodes[id].x, @nodes[id].y)
  @pull_lead<count + delay>(left)
  @pull_lead<count + delay>(right)
  @run(id, (edit out, x, y) => multiplier.lead<count>(x, y, edit out))
}

fn Network.pull_quotient<count>(edit self, id: Id) fails Problem {
  (left, right) = (@nodes[id].x, @nodes[id].y)
  @pull_lead<count + delay>(left)
  @pull_lead<count + delay>(right)
  @run(id, (edit out, x, y) => divider.lead<count>(x, y, edit out))
}

// Meets any demand, with the pipeline's help.
fn Network.pull_far(edit self, id: Id, count: Int) fails Problem {
  @unstarted.clear()  // A pull that failed leaves its demands behind.
  var demand = Demand { id, count }
  loop {
    if not @nodes[demand.id].has_started() {
      if @unmet_need(demand) is some(need) {
        @unstarted.push(demand)
        demand = need
        continue
      }

      @start(demand.id)
    }

    // All that a started node depends on has started too, so the pipeline can plan the rest.
    if not @has(demand.id, demand.count) {
      @stage(demand.id)
      @digits_computed += @pipeline.pull(@nodes[demand.id].x, demand.count, edit @nodes)
    }

    demand = @unstarted.pop() else return
  }
}

// Returns a demand on an operand that has to be met before this one can be.
fn Network.unmet_need(self, demand: Demand) -> Demand? {
  (x, y) = (@nodes[demand.id].x, @nodes[demand.id].y)
  count = demand.count + delay
  match @nodes[demand.id].kind {
    :add | :subtract => {
      @unmet(x, @aligned_count(x, y, count)) else @unmet(y, @aligned_count(y, x, count))
    }
    :multiply | :divide => @unmet(x, count) else @unmet(y, count)
    :sqrt => @unmet(x, count)
    :rescale => @unmet(x, Int(y) + demand.count - 1)
    :constant | :staged => none
  }
}

fn Network.unmet(self, id: Id, count: Int) -> Demand? {
  if @has(id, count) { none } else { Demand { id, count } }
}

// Returns how many of a node's digits fall in the first columns of its sum with another. The
// smaller of the two needs fewer, but that can only be told once both have exponents.
inline fn Network.aligned_count(self, id: Id, other: Id, columns: Int) -> Int {
  if not (@nodes[id].has_started() and @nodes[other].has_started()) { return columns }
  columns - Alignment(@nodes[id], @nodes[other]).skip
}

// Chooses a node's exponent. A root or a rescaling is staged, and the others give their first
// digit.
fn Network.start(edit self, id: Id) fails Problem {
  (x, y) = (@nodes[id].x, @nodes[id].y)
  match @nodes[id].kind {
    :add | :subtract => @run(id, (edit out, a, b) => adder.lead<1>(a, b, edit out))
    :multiply => @run(id, (edit out, a, b) => multiplier.lead<1>(a, b, edit out))
    :divide => @run(id, (edit out, a, b) => divider.lead<1>(a, b, edit out))
    :sqrt => {
      @stage(x)
      radicand = @nodes[x]
      unit = SquareRoot.start(radicand, edit @nodes[id])
      @add_stage(id, Stream(), :sqrt(unit), Needs { x: radicand.x, y: no_operand })
    }
    :rescale => {
      @stage(x)
      operand = @nodes[x]
      unit = Scaler.start(operand, @pipeline.stream(operand.x), y, edit @nodes[id])
      @add_stage(id, Stream(), :rescale(unit), Needs {
        x: no_operand,
        y: operand.x,
        y_ahead: Int(y) - 1,
      })
    }
    :constant | :staged => {}
  }
}

// Has a unit add to a node's lead from the leads of its two operands, and counts the digits.
inline fn Network.run(edit self, id: Id, unit: fn(edit Node, Node, Node) -> Int fails Problem)
    fails Problem {
  @digits_computed += with_operands(edit @nodes[id], @nodes[..id], unit)
}

inline fn with_operands(
  edit node: Node,
  earlier: [Node],
  unit: fn(edit Node, Node, Node) -> Int fails Problem,
) -> Int fails Problem {
  (x, y) = (node.x, node.y)
  unit(edit node, earlier[x], earlier[y])
}

// Hands a started node over to the pipeline, after all that it still depends on.
fn Network.stage(edit self, id: Id) {
  if @nodes[id].kind == :staged { return }
  var next = id
  loop {
    node = @nodes[next]
    if node.is_whole() {
      @add_stage(next, node.stream(), :exact, Needs { x: no_operand, y: no_operand })
    } else if @nodes[node.x].kind != :staged or @nodes[node.y].kind != :staged {
      @unstaged.push(next)
      next = if @nodes[node.x].kind != :staged { node.x } else { node.y }
      continue
    } else {
      (unit, needs) = resume(node, @nodes[node.x], @nodes[node.y])
      @add_stage(next, node.stream(), unit, needs)
    }

    next = @unstaged.pop() else return
  }
}

// Returns the unit that carries on from a node's lead, and what it needs of the staged operands.
fn resume(node: Node, x: Node, y: Node) -> (Unit, Needs) {
  match node.kind {
    :add | :subtract => {
      // Only the pipeline's second operand can lag, so that has to be the smaller.
      (left, right) = (Alignment(x, y), Alignment(y, x, adder.sign(node)))
      if left.skip > 0 {
        (:add(Adder(y, right, x, left, node)), Needs { x: y.x, y: x.x, y_ahead: delay - left.skip })
      } else {
        (
          :add(Adder(x, left, y, right, node)),
          Needs { x: x.x, y: y.x, y_ahead: delay - right.skip },
        )
      }
    }
    :multiply => (:multiply(Multiplier(x, y, node)), Needs { x: x.x, y: y.x })
    :divide => (:divide(Divider(x, y, node)), Needs { x: x.x, y: y.x })
    :constant | :sqrt | :rescale | :staged => panic("these never stop partway through a lead")
  }
}

fn Network.add_stage(edit self, id: Id, take stream: Stream, unit: Unit, needs: Needs) {
  position = @pipeline.insert(id, stream, unit, needs)
  @nodes[id].stage(position)
}

// Nodes and stages are paired off, and each pair agrees on its digits.
pub spec fn Network.is_valid(self) -> Bool {
  @nodes.count(node => node.kind == :staged) == @pipeline.size() and every id, node in @nodes {
    node.is_valid()
      and if node.kind == :staged {
        @pipeline.serves(node.x, Id(id)) and node.matches(@pipeline.stream(node.x))
      }
  }
}

// A network that was valid still is. No number has gone, and none has taken back anything that it
// gave: its digits, their place values, and the zeros that follow an exact number.
pub spec fn Network.continues(self, earlier: Network) -> Bool {
  if earlier.is_valid() {
    @is_valid()
      and @nodes.size >= earlier.nodes.size
      and every id in 0..earlier.nodes.size { @number_continues(earlier, Id(id)) }
  }
}

spec fn Network.number_continues(self, earlier: Network, id: Id) -> Bool {
  @size(id) >= earlier.size(id)
    and (every place in 1..=earlier.size(id) { @at(id, place) == earlier.at(id, place) })
    and (if earlier.has(id, 1) { @nodes[id].exponent == earlier.nodes[id].exponent })
    and (if earlier.is_finished(id) { @is_finished(id) and @size(id) == earlier.size(id) })
}
