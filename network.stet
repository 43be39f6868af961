// The operations that have been joined together, and the order in which they run.

import ./problem { Problem }
import ./schedule { Needs, Schedule, delay }
import ./stream { Stream }
import ./units/adder { Adder }
import ./units/alignment { Alignment }
import ./units/divider { Divider }
import ./units/multiplier { Multiplier }
import ./units/scaler { Scaler }
import ./units/square_root { SquareRoot }

pub type Id = schedule.Id

pub type Operation =
  | constant
  | add(Id, Id, Adder)
  | multiply(Id, Id, Multiplier)
  | divide(Id, Id, Divider)
  | sqrt(Id, SquareRoot)
  | rescale(Id, Scaler)

type Node { stream: Stream, operation: Operation }

// Asks for a node's first `count` digits.
type Demand { id: Id, count: Int }

pub type Network {
  nodes: List<Node>,
  // The demands that are waiting for their operands. A chain of operations can be deeper than the
  // call stack, so this stands in for recursion. It's kept here to save allocating it for each
  // pull.
  waiting: List<Demand>,
  schedule: Schedule,
  pub readonly digits_computed: Int,
}

pub fn Network.new() -> Network {
  Network { nodes: [], waiting: [], schedule: Schedule(), digits_computed: 0 }
}

pub fn Network.insert(edit self, operation: Operation, take known: Stream = Stream()) -> Id {
  id = Id(@nodes.size)
  @schedule.add(Needs { x: 0, y: 0 }, 0)
  if known.is_finished { @schedule.finish(id) }
  @nodes.push(Node { stream: known, operation })
  id
}

pub fn Network.stream(self, id: Id) -> read Stream { @nodes[id].stream }

// Computes whichever of a node's first `count` digits it hasn't given yet.
pub fn Network.pull(edit self, id: Id, count: Int) fails Problem {
  tested claim @continues(old self)
  tested claim if (old self).stream(id).has(count) { succeeds and identical(self, old self) }

  if @stream(id).has(count) { return }
  @waiting.clear()  // A pull that failed leaves its demands behind.
  var demand = Demand { id, count }
  loop {
    if @stream(demand.id).has(1) {
      @extend(demand)
    } else if @unmet_need(demand) is some(need) {
      @waiting.push(demand)
      demand = need
      continue
    } else {
      @digits_computed += run(edit @nodes[demand.id], @nodes[..demand.id], demand.count)
      @schedule.set(demand.id, @needs(demand.id), demand.count)
      if @stream(demand.id).is_finished { @schedule.finish(demand.id) }
    }

    demand = @waiting.pop() else return
  }
}

// Meets a demand on a node that has started. So has all that it depends on, so every delay is
// known.
fn Network.extend(edit self, demand: Demand) fails Problem {
  @schedule.plan(demand.id, demand.count)
  for at in reverse 0..@schedule.due.size {
    id = @schedule.due[at]
    @digits_computed += run(edit @nodes[id], @nodes[..id], @schedule.wanted(id))
    if @stream(id).is_finished { @schedule.finish(id) }
  }
}

// Node 0 is a constant, so it stands in for a missing operand.
fn Network.needs(self, id: Id) -> Needs {
  match @nodes[id].operation {
    :constant => Needs { x: 0, y: 0 }
    :add(x, y, _) => {
      (large, small) = if @stream(x).exponent < @stream(y).exponent { (y, x) } else { (x, y) }
      Needs { x: large, y: small, y_ahead: delay - Alignment(@stream(small), @stream(large)).skip }
    }
    :multiply(x, y, _) | :divide(x, y, _) => Needs { x, y }
    :sqrt(x, _) => Needs { x, y: 0 }
    :rescale(x, scaler) => Needs { x: 0, y: x, y_ahead: scaler.places - 1 }
  }
}

// Returns a demand on an operand that has to be met before this one can be.
fn Network.unmet_need(self, demand: Demand) -> Demand? {
  count = demand.count + delay
  match @nodes[demand.id].operation {
    :constant => none
    :add(x, y, _) => {
      @unmet(x, @aligned_count(x, y, count)) else @unmet(y, @aligned_count(y, x, count))
    }
    :multiply(x, y, _) | :divide(x, y, _) => @unmet(x, count) else @unmet(y, count)
    :sqrt(x, _) => @unmet(x, count)
    :rescale(x, scaler) => @unmet(x, scaler.places + demand.count - 1)
  }
}

fn Network.unmet(self, id: Id, count: Int) -> Demand? {
  if @stream(id).has(count) { none } else { Demand { id, count } }
}

// Returns how many of a node's digits fall in the first columns of its sum with another. The
// smaller of the two needs fewer, but that can only be told once both have exponents.
fn Network.aligned_count(self, id: Id, other: Id, columns: Int) -> Int {
  if not (@stream(id).has(1) and @stream(other).has(1)) { return columns }
  columns - Alignment(@stream(id), @stream(other)).skip
}

// Returns how many digits it computed.
fn run(edit node: Node, earlier: [Node], count: Int) -> Int fails Problem {
  tested claim node.stream.continues(old node.stream)

  before = node.stream.digits.size
  edit out = node.stream
  match edit node.operation {
    :constant => {}
    :add(x, y, unit) => unit.run(earlier[x].stream, earlier[y].stream, edit out, count)
    :multiply(x, y, unit) => unit.run(earlier[x].stream, earlier[y].stream, edit out, count)
    :divide(x, y, unit) => unit.run(earlier[x].stream, earlier[y].stream, edit out, count)
    :sqrt(x, unit) => unit.run(earlier[x].stream, edit out, count)
    :rescale(x, unit) => unit.run(earlier[x].stream, edit out, count)
  }

  out.digits.size - before
}

// No number has gone, and none has taken back anything that it gave.
pub spec fn Network.continues(self, earlier: Network) -> Bool {
  @nodes.size >= earlier.nodes.size
    and every id, node in earlier.nodes { @nodes[id].stream.continues(node.stream) }
}
