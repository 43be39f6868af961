// Meets demands for digits, by first meeting the demands that they make on their operands.
//
// The nodes are passed to each function as a slice, which can stay in registers. Reached through a
// list in `self`, they would have to be found again after every call.

part proofs/puller

import ./budget { Budget }
import ./node { Id, Node, lead_size }
import ./pipeline { Pipeline, has_operands, has_started, is_sound_lead }
import ./problem { Problem }
import ./schedule { delay }
import ./units/adder
import ./units/alignment { Alignment }
import ./units/divider
import ./units/multiplier

// Asks for a node's first `count` digits.
type Demand { id: Id, count: Int }

pub type Puller {
  pub pipeline: Pipeline = Pipeline(),
  // The demands that are waiting for their operands. A chain of operations can be deeper than the
  // call stack, so this stands in for recursion. It's kept to save allocating it for each pull.
  waiting: List<Demand> = [],
  pub readonly digits_computed: Int = 0,
}

pub fn Puller.new() -> Puller { Puller {} }

// Whether a node's first `count` digits can be read.
pub inline fn Puller.has(self, node: Node, count: Int) -> Bool {
  if count <= lead_size {
    node.known >= count
  } else if node.kind == :staged {
    @pipeline.stream(node.stage_id()).has(count)
  } else {
    node.is_whole()
  }
}

// Computes whichever of a node's first `count` digits it hasn't given yet.
pub fn Puller.pull(edit self, edit nodes: [Node], id: Id, count: Int) fails Problem {
  proved require @pipeline.is_valid(nodes) and count >= 1
  claim @pipeline.has_met_cheaply(id, count, nodes, old @pipeline, old nodes)
  claim succeeds or fails :out_of_range
  claim @pipeline.follows(nodes, old @pipeline, old nodes)
  claim if succeeds { id < nodes.size and @pipeline.has(nodes[id], count) }

  if nodes[id].kind == :staged {
    @digits_computed += @pipeline.pull(edit nodes, id, count)
    return
  }

  match count {
    1 => @pull_first(edit nodes, id)
    2 => @pull_lead<2>(edit nodes, id)
    3 => @pull_lead<3>(edit nodes, id)
    4 => @pull_lead<4>(edit nodes, id)
    5 => @pull_lead<5>(edit nodes, id)
    else => if not @has(nodes[id], count) { @pull_far(edit nodes, id, count) }
  }
}

// Is for the first digit, which is all that most signs and orders need.
pub simd fn Puller.pull_first(edit self, edit nodes: [Node], id: Id) fails Problem {
  proved require @pipeline.is_valid(nodes)
  claim every budget: Budget {
    if (old @pipeline).is_covered(budget, old nodes) and 1 <= budget.at(id) {
      @pipeline.keeps_to(budget, nodes, old @pipeline, old nodes)
    }
  } by {
    pipeline.cost_widens(@pipeline, budget, nodes, old @pipeline, old nodes, id)
  }

  claim succeeds or fails :out_of_range
  claim @pipeline.follows(nodes, old @pipeline, old nodes) by {
    pipeline.may_widen(@pipeline, nodes, old @pipeline, old nodes, id)
  }

  claim if succeeds { id < nodes.size and nodes[id].known >= 1 }

  if nodes[id].is_sum() and not nodes[id].has_started() {
    @sum<1>(edit nodes[..id], edit nodes[id])
  } else {
    @pull_lead<1>(edit nodes, id)
  }
}

// Meets a small demand within the nodes, if it can. Each count has its own copy of the functions
// that do this, which have no loops, and call the next count's. So the recursion is never deeper
// than a lead is long.
inline fn Puller.pull_lead<count>(edit self, edit nodes: [Node], id: Id) fails Problem {
  proved require @pipeline.is_valid(nodes)
  claim every budget: Budget {
    if (old @pipeline).is_covered(budget, old nodes) and count <= budget.at(id) {
      @pipeline.keeps_to(budget, nodes, old @pipeline, old nodes)
    }
  } by {
    pipeline.cost_widens(@pipeline, budget, nodes, old @pipeline, old nodes, id)
  }

  claim succeeds or fails :out_of_range
  claim @pipeline.follows(nodes, old @pipeline, old nodes) by {
    pipeline.may_widen(@pipeline, nodes, old @pipeline, old nodes, id)
  }

  claim if succeeds { id < nodes.size and nodes[id].known >= count }

  if nodes[id].known >= count { return }
  (kind, x, y) = (nodes[id].kind, nodes[id].x(), nodes[id].y())
  if count > adder.max_lead {
    @pull_far(edit nodes, id, count)
  } else if nodes[id].is_sum() {
    earlier = nodes[..id]
    if earlier[x].known > count and earlier[y].known > count {
      prove adder.can_lead(nodes[x], nodes[y], nodes[id], count)
      @digits_computed += adder.lead<count>(nodes[..id][x], nodes[..id][y], edit nodes[id])
      proof pipeline.leading_follows(@pipeline, nodes, old nodes, id)
    } else {
      @pull_sum<count>(edit nodes[..id], edit nodes[id])
    }
  } else if count <= multiplier.max_lead and kind == :multiply {
    @pull_product<count>(edit nodes[..id], edit nodes[id])
  } else if count <= divider.max_lead and kind == :divide {
    @pull_quotient<count>(edit nodes[..id], edit nodes[id])
  } else {
    @pull_far(edit nodes, id, count)
  }
}

// `pull_sum` and `pull_product` are called, and `sum` and `product` are the same code to be
// inlined. A sum inlines its products, and they inline their operands' adders, so a dot product of
// differences takes one call.
simd fn Puller.pull_sum<count>(edit self, edit earlier: [Node], edit out: Node) fails Problem {
  proved require @can_extend(earlier, out, count) and out.is_sum()
  claim @has_extended_cheaply(earlier, out, count, old self, old earlier)
  claim succeeds or fails :out_of_range
  claim @pipeline.follows(earlier, old @pipeline, old earlier)
  claim if succeeds { has_extended(earlier, out, count, old out) } else { identical(out, old out) }

  @sum<count>(edit earlier, edit out)
}

inline fn Puller.sum<count>(edit self, edit earlier: [Node], edit out: Node) fails Problem {
  proved require @can_extend(earlier, out, count) and out.is_sum()
  claim @has_extended_cheaply(earlier, out, count, old self, old earlier)
  claim succeeds or fails :out_of_range
  claim @pipeline.follows(earlier, old @pipeline, old earlier)
  claim if succeeds { has_extended(earlier, out, count, old out) } else { identical(out, old out) }

  (x, y) = (out.x(), out.y())
  @pull_term<count + delay>(edit earlier, x, y)
  @pull_term<count + delay>(edit earlier, y, x)
  proof pipeline.pulling_keeps_lead(out, @pipeline, earlier, old @pipeline, old earlier)
  @digits_computed += adder.lead<count>(earlier[x], earlier[y], edit out)
}

// Pulls the digits of a node that fall in the first columns of its sum with another.
inline fn Puller.pull_term<columns>(edit self, edit nodes: [Node], id: Id, other: Id)
    fails Problem {
  proved require @pipeline.is_valid(nodes)
  claim every budget: Budget {
    if (old @pipeline).is_covered(budget, old nodes) and columns <= budget.at(id) {
      @pipeline.keeps_to(budget, nodes, old @pipeline, old nodes)
    }
  } by {
    pipeline.cost_widens(@pipeline, budget, nodes, old @pipeline, old nodes, id)
  }

  claim succeeds or fails :out_of_range
  claim @pipeline.follows(nodes, old @pipeline, old nodes) by {
    pipeline.may_widen(@pipeline, nodes, old @pipeline, old nodes, id)
  }

  claim if succeeds {
    id < nodes.size
      and other < nodes.size
      and nodes[id].known >= aligned_count((old nodes)[id], (old nodes)[other], columns)
  }

  count = aligned_count(nodes[id], nodes[other], columns)
  if count == columns {
    if columns <= multiplier.max_lead
        and nodes[id].kind == :multiply
        and nodes[id].known < columns {
      @product<columns>(edit nodes[..id], edit nodes[id])
    } else {
      @pull_lead<columns>(edit nodes, id)
    }
  } else if nodes[id].known < count {
    @pull_far(edit nodes, id, count)
  }
}

simd fn Puller.pull_product<count>(edit self, edit earlier: [Node], edit out: Node) fails Problem {
  proved require @can_extend(earlier, out, count) and out.kind == :multiply
  claim @has_extended_cheaply(earlier, out, count, old self, old earlier)
  claim succeeds or fails :out_of_range
  claim @pipeline.follows(earlier, old @pipeline, old earlier)
  claim if succeeds { has_extended(earlier, out, count, old out) } else { identical(out, old out) }

  @product<count>(edit earlier, edit out)
}

inline fn Puller.product<count>(edit self, edit earlier: [Node], edit out: Node) fails Problem {
  proved require @can_extend(earlier, out, count) and out.kind == :multiply
  claim @has_extended_cheaply(earlier, out, count, old self, old earlier)
  claim succeeds or fails :out_of_range
  claim @pipeline.follows(earlier, old @pipeline, old earlier)
  claim if succeeds { has_extended(earlier, out, count, old out) } else { identical(out, old out) }

  (x, y) = (out.x(), out.y())
  @pull_lead<count + delay>(edit earlier, x)
  @pull_lead<count + delay>(edit earlier, y)
  proof pipeline.pulling_keeps_lead(out, @pipeline, earlier, old @pipeline, old earlier)
  @digits_computed += multiplier.lead<count>(earlier[x], earlier[y], edit out)
}

simd fn Puller.pull_quotient<count>(edit self, edit earlier: [Node], edit out: Node) fails Problem {
  proved require @can_extend(earlier, out, count) and out.kind == :divide
  claim @has_extended_cheaply(earlier, out, count, old self, old earlier)
  claim succeeds or fails :out_of_range
  claim @pipeline.follows(earlier, old @pipeline, old earlier)
  claim if succeeds { has_extended(earlier, out, count, old out) } else { identical(out, old out) }

  (x, y) = (out.x(), out.y())
  @pull_lead<count + delay>(edit earlier, x)
  @pull_lead<count + delay>(edit earlier, y)
  proof pipeline.pulling_keeps_lead(out, @pipeline, earlier, old @pipeline, old earlier)
  @digits_computed += divider.lead<count>(earlier[x], earlier[y], edit out)
}

// Meets any demand, with the pipeline's help.
simd fn Puller.pull_far(edit self, edit nodes: [Node], id: Id, count: Int) fails Problem {
  proved require @pipeline.is_valid(nodes) and count >= 1
  claim @pipeline.has_met_cheaply(id, count, nodes, old @pipeline, old nodes)
  claim succeeds or fails :out_of_range
  claim @pipeline.follows(nodes, old @pipeline, old nodes)
  claim if succeeds { id < nodes.size and @pipeline.has(nodes[id], count) }

  @waiting.clear()  // A pull that failed leaves its demands behind.
  var demand = Demand { id, count }
  loop {
    // Meeting each demand leaves the network valid, and the first is the one that was asked for.
    invariant @pipeline.follows(nodes, old @pipeline, old nodes)
    invariant (@waiting.first() else demand) == Demand { id, count }
    invariant demand.count >= 1 and every later in @waiting { later.count >= 1 }
    invariant every budget: Budget {
      if (old @pipeline).is_covered(budget, old nodes) and count <= budget.at(id) {
        @pipeline.keeps_to(budget, nodes, old @pipeline, old nodes)
          and demand.is_within(budget)
          and every later in @waiting { later.is_within(budget) }
      }
    }

    if not nodes[demand.id].has_started() {
      if @unmet_need(nodes, demand) is some(need) {
        @waiting.push(demand)
        demand = need
        continue
      }

      @start(edit nodes, demand.id)
    }

    // All that a started node depends on has started too, so the pipeline can plan the rest.
    if not @has(nodes[demand.id], demand.count) {
      @digits_computed += @pipeline.pull(edit nodes, demand.id, demand.count)
    }

    demand = @waiting.pop() else return
  }
}

// Returns a demand on an operand that has to be met before this one can be.
inline fn Puller.unmet_need(self, nodes: [Node], demand: Demand) -> Demand? {
  proved require @pipeline.is_valid(nodes) and demand.count >= 1
  claim every budget: Budget {
    if result is some(need) and @pipeline.is_covered(budget, nodes) and demand.is_within(budget) {
      need.is_within(budget)
    }
  }

  claim if result is some(need) { need.count >= 1 }
  claim if result is none and not nodes[demand.id].has_started() { can_start(nodes, demand.id) }

  (x, y) = (nodes[demand.id].x(), nodes[demand.id].y())
  count = demand.count + delay
  match nodes[demand.id].kind {
    :add | :subtract => {
      @unmet(nodes, x, aligned_count(nodes[x], nodes[y], count))
        else @unmet(nodes, y, aligned_count(nodes[y], nodes[x], count))
    }
    :multiply | :divide => @unmet(nodes, x, count) else @unmet(nodes, y, count)
    :sqrt => @unmet(nodes, x, count)
    :rescale => @unmet(nodes, x, nodes[demand.id].places() + demand.count - 1)
    :constant | :staged => none
  }
}

inline fn Puller.unmet(self, nodes: [Node], id: Id, count: Int) -> Demand? {
  if @has(nodes[id], count) { none } else { Demand { id, count } }
}

// Returns how many of a node's digits fall in the first columns of its sum with another. The
// smaller of the two needs fewer, but that can only be told once both have exponents.
inline fn aligned_count(node: Node, other: Node, columns: Int) -> Int {
  proved require columns >= 0
  claim never panics

  if node.has_started() and other.has_started() {
    columns - Alignment(node, other).skip
  } else {
    columns
  }
}

// Chooses a node's exponent, once its operands are ready. A root or a rescaling is staged, and the
// others give their first digit.
inline fn Puller.start(edit self, edit nodes: [Node], id: Id) fails Problem {
  proved require @pipeline.is_valid(nodes) and can_start(nodes, id)
  claim @pipeline.has_met_cheaply(id, 1, nodes, old @pipeline, old nodes)
  claim succeeds or fails :out_of_range
  claim @pipeline.follows(nodes, old @pipeline, old nodes) and @waiting == old @waiting
  claim if succeeds { pipeline.has_scale(nodes[id]) }

  (x, y) = (nodes[id].x(), nodes[id].y())
  match nodes[id].kind {
    :add | :subtract =>
      @digits_computed += adder.lead<1>(nodes[..id][x], nodes[..id][y], edit nodes[id])
    :multiply =>
      @digits_computed += multiplier.lead<1>(nodes[..id][x], nodes[..id][y], edit nodes[id])
    :divide => @digits_computed += divider.lead<1>(nodes[..id][x], nodes[..id][y], edit nodes[id])
    :sqrt => @pipeline.start_root(edit nodes, id)
    :rescale => @pipeline.start_rescaling(edit nodes, id)
    :constant | :staged => {}
  }

  proof if nodes[id].kind != :staged { pipeline.leading_follows(@pipeline, nodes, old nodes, id) }
}
