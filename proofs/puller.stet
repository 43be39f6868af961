// What the functions that pull through a slice of the nodes need, and what they leave.

part of puller

spec fn Puller.can_extend(self, earlier: [Node], out: Node, count: Int) -> Bool {
  @pipeline.is_valid(earlier)
    and out.can_reach(count)
    and has_operands(out, earlier.size, earlier)
    and is_sound_lead(out, earlier.size, earlier)
}

spec fn has_extended(earlier: [Node], out: Node, count: Int, was: Node) -> Bool {
  out.has_reached(count, was)
    and out.size() <= count
    and has_operands(out, earlier.size, earlier)
    and is_sound_lead(out, earlier.size, earlier)
}

// Whether a node's operands have given what its first digit needs.
spec fn can_start(nodes: [Node], id: Id) -> Bool {
  if id >= nodes.size or nodes[id].has_started() { return false }
  (x, y) = (nodes[id].x(), nodes[id].y())
  match nodes[id].kind {
    :add | :subtract =>
      x < nodes.size and y < nodes.size and adder.has_columns(nodes[x], nodes[y], 2)
    :multiply | :divide =>
      x < nodes.size and y < nodes.size and min(nodes[x].known, nodes[y].known) >= 2
    :sqrt => x < nodes.size and nodes[x].known >= 2
    :rescale => has_started(nodes, x)
    :constant | :staged => true
  }
}

spec fn Demand.is_within(self, budget: Budget) -> Bool { @count <= budget.at(@id) }

// The operands of `out`, which comes just after `nodes`, have kept to every budget that covers it.
spec fn Puller.has_extended_cheaply(
  self,
  nodes: [Node],
  out: Node,
  count: Int,
  earlier: Puller,
  before: [Node],
) -> Bool {
  every budget: Budget {
    if earlier.pipeline.is_covered(budget, before)
        and budget.covers(out, nodes.size)
        and count <= budget.at(nodes.size) {
      @pipeline.keeps_to(budget, nodes, earlier.pipeline, before)
    }
  }
}
