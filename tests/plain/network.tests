// The operations that have been joined together, and the order in which they run.

import ../../problem { Problem }
import ./stream { Stream }
import ./adder { Adder }
import ./alignment { Alignment }
import ./divider { Divider }
import ./multiplier { Multiplier }
import ./scaler { Scaler }
import ./square_root { SquareRoot }

// To give digit n, an operation reads its operands as far as digit n + delay.
pub const delay = 1

// A node's position in its network. Operands always come before the nodes that use them.
pub type Id = u32

pub type Operation =
  | constant
  | add(Id, Id, Adder)
  | multiply(Id, Id, Multiplier)
  | divide(Id, Id, Divider)
  | sqrt(Id, SquareRoot)
  | rescale(Id, Scaler)

type Node { stream: Stream, operation: Operation }

// Asks for a node's first `count` digits.
type Demand { id: Id, count: Int }

pub type Network {
  nodes: List<Node>,
  // The demands that are waiting for their operands. A chain of operations can be deeper than the
  // call stack, so this stands in for recursion. It's kept here to save allocating it for each
  // pull.
  waiting: List<Demand>,
  pub readonly digits_computed: Int,
}

pub fn Network.new() -> Network { Network { nodes: [], waiting: [], digits_computed: 0 } }

pub fn Network.insert(edit self, operation: Operation, take known: Stream = Stream()) -> Id {
  @nodes.push(Node { stream: known, operation })
  Id(@nodes.size - 1)
}

pub fn Network.stream(self, id: Id) -> read Stream { @nodes[id].stream }

// Computes whichever of a node's first `count` digits it hasn't given yet.
pub fn Network.pull(edit self, id: Id, count: Int) fails Problem {
  if @stream(id).has(count) { return }
  @waiting.clear()  // A pull that failed leaves its demands behind.
  var demand = Demand { id, count }
  loop {
    if @unmet_need(demand) is some(need) {
      @waiting.push(demand)
      demand = need
    } else {
      @digits_computed += run(edit @nodes[demand.id], @nodes[..demand.id], demand.count)
      demand = @waiting.pop() else return
    }
  }
}

// Returns a demand on an operand that has to be met before this one can be.
fn Network.unmet_need(self, demand: Demand) -> Demand? {
  count = demand.count + delay
  match @nodes[demand.id].operation {
    :constant => none
    :add(x, y, _) => {
      @unmet(x, @aligned_count(x, y, count)) else @unmet(y, @aligned_count(y, x, count))
    }
    :multiply(x, y, _) | :divide(x, y, _) => @unmet(x, count) else @unmet(y, count)
    :sqrt(x, _) => @unmet(x, count)
    :rescale(x, scaler) => @unmet(x, scaler.places + demand.count - 1)
  }
}

fn Network.unmet(self, id: Id, count: Int) -> Demand? {
  if @stream(id).has(count) { none } else { Demand { id, count } }
}

// Returns how many of a node's digits fall in the first columns of its sum with another. The
// smaller of the two needs fewer, but that can only be told once both have exponents.
fn Network.aligned_count(self, id: Id, other: Id, columns: Int) -> Int {
  if not (@stream(id).has(1) and @stream(other).has(1)) { return columns }
  columns - Alignment(@stream(id), @stream(other)).skip
}

// Returns how many digits it computed.
fn run(edit node: Node, earlier: [Node], count: Int) -> Int fails Problem {
  before = node.stream.digits.size
  edit out = node.stream
  match edit node.operation {
    :constant => {}
    :add(x, y, unit) => unit.run(earlier[x].stream, earlier[y].stream, edit out, count)
    :multiply(x, y, unit) => unit.run(earlier[x].stream, earlier[y].stream, edit out, count)
    :divide(x, y, unit) => unit.run(earlier[x].stream, earlier[y].stream, edit out, count)
    :sqrt(x, unit) => unit.run(earlier[x].stream, edit out, count)
    :rescale(x, unit) => unit.run(earlier[x].stream, edit out, count)
  }

  out.digits.size - before
}
