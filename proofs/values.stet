// In a sound pipeline, every number is within its error of the slow calculation.

part of pipeline

pub spec fn Pipeline.formula(self, number: Node) -> Formula {
  (out, digits) = (@origin(number), @record(number))
  size = digits.digits.size
  if out.kind is :constant | :staged {
    :constant(digits.prefix(size), number.exponent - digit_bits * size)
  } else {
    formula_of(out.kind, out.x(), out.y())
  }
}

pub spec fn formula_of(kind: node.Kind, x: Int, y: Int) -> Formula {
  match kind {
    :add => :add(x, y)
    :subtract => :subtract(x, y)
    :multiply => :multiply(x, y)
    :divide => :divide(x, y)
    :sqrt => :sqrt(x)
    :rescale | :constant | :staged => :same(x)
  }
}

pub spec fn Pipeline.formulas(self, nodes: [Node]) -> List<Formula> {
  opaque

  claim result.size == nodes.size and every id, number in nodes { result[id] == @formula(number) }

  nodes.map(number => @formula(number))
}

// A number's lead is the start of its record, wherever that's kept.
pub proof fn record_has_lead(pipeline: Pipeline, nodes: [Node], id: Int) {
  spec digits = pipeline.record(nodes[id])

  require pipeline.is_valid(nodes), 0 <= id < nodes.size

  claim nodes[id].matches(digits) and nodes[id].has_started() == digits.reaches(1)
  claim nodes[id].exponent == pipeline.origin(nodes[id]).exponent
}

pub proof fn formula_stays(
  pipeline: Pipeline,
  nodes: [Node],
  earlier: Pipeline,
  before: [Node],
  id: Int,
) {
  require earlier.is_valid(before), pipeline.follows(nodes, earlier, before), 0 <= id < before.size
  claim pipeline.formula(nodes[id]) == earlier.formula(before[id])

  number_continues(pipeline, nodes, earlier, before, id)

  // A constant's formula is its digits, so it matters that those can't grow.
  if earlier.formula(before[id]) is :constant(_, _) { constant_is_finished(earlier, before, id) }
}

pub proof fn constant_is_finished(pipeline: Pipeline, nodes: [Node], id: Int) {
  require pipeline.is_valid(nodes),
    0 <= id < nodes.size,
    pipeline.formula(nodes[id]) is :constant(_, _)
  claim pipeline.record(nodes[id]).is_finished and nodes[id].has_started()
}

spec fn Pipeline.is_accurate(self, nodes: [Node], id: Int, precision: Precision) -> Bool {
  0 <= id < nodes.size
    and fits(@record(nodes[id]), nodes[id], slow.value(@formulas(nodes), id, precision), precision)
}

spec fn Pipeline.is_accurate_before(self, nodes: [Node], id: Int, precision: Precision) -> Bool {
  0 <= id < nodes.size and every other in 0..id {
    not nodes[other].has_started() or @is_accurate(nodes, other, precision)
  }
}

// This is rule 2, by induction over the numbers.
pub proof fn number_is_accurate(pipeline: Pipeline, nodes: [Node], id: Int, precision: Precision) {
  require pipeline.is_valid(nodes), 0 <= id < nodes.size, nodes[id].has_started()
  decreases id
  claim fits(
    pipeline.record(nodes[id]),
    nodes[id],
    slow.value(pipeline.formulas(nodes), id, precision),
    precision,
  )

  prove every other in 0..id {
    not nodes[other].has_started() or pipeline.is_accurate(nodes, other, precision)
  } by {
    if nodes[other].has_started() { number_is_accurate(pipeline, nodes, other, precision) }
  }

  number = nodes[id]
  if pipeline.formula(number) is :constant(_, _) {
    accuracy.constant_fits(pipeline.record(number), number, precision)
  } else if number.kind == :staged and pipeline.stages[number.stage_id()].unit is not :exact {
    stage_is_accurate(pipeline, nodes, id, precision)
  } else {
    lead_is_accurate(pipeline, nodes, id, precision)
  }
}

// For a number whose digits were all worked out in its node.
proof fn lead_is_accurate(pipeline: Pipeline, nodes: [Node], id: Int, precision: Precision) {
  require pipeline.is_valid(nodes),
    pipeline.is_accurate_before(nodes, id, precision),
    nodes[id].has_started()
  require pipeline.formula(nodes[id]) is not :constant(_, _)
  require if nodes[id].kind == :staged {
    nodes[id].stage_id() < pipeline.stages.size
      and pipeline.stages[nodes[id].stage_id()].unit is :exact
  }

  claim pipeline.is_accurate(nodes, id, precision)

  (out, outs, formulas) =
    (pipeline.origin(nodes[id]), pipeline.record(nodes[id]), pipeline.formulas(nodes))
  record_has_lead(pipeline, nodes, id)
  prove out.matches(outs) and out.has_started()
  prove out.x() < id and out.y() < id and is_lead(nodes[out.x()], nodes[out.y()], out)
  (x, y) = (nodes[out.x()], nodes[out.y()])
  record_has_lead(pipeline, nodes, out.x())
  record_has_lead(pipeline, nodes, out.y())
  (xs, ys) = (pipeline.record(x), pipeline.record(y))
  (a, b) = (slow.value(formulas, out.x(), precision), slow.value(formulas, out.y(), precision))
  if out.is_sum() {
    adder.lead_is_sum(x, y, out, xs, ys, outs)
    accuracy.sum_fits(outs, out, xs, x, ys, y, a, b, precision)
  } else if out.kind == :multiply {
    multiplier.lead_is_product(x, y, out, xs, ys, outs)
    accuracy.product_fits(outs, out, xs, x, ys, y, a, b, precision)
  } else {
    divider.lead_is_quotient(x, y, out, xs, ys, outs)
    accuracy.quotient_fits(outs, out, xs, x, ys, y, a, b, precision)
  }
}

// For a number that a unit in the pipeline has carried on with.
proof fn stage_is_accurate(pipeline: Pipeline, nodes: [Node], id: Int, precision: Precision) {
  require pipeline.is_valid(nodes),
    pipeline.is_accurate_before(nodes, id, precision),
    nodes[id].has_started()
  require nodes[id].kind == :staged,
    nodes[id].stage_id() < pipeline.stages.size,
    pipeline.stages[nodes[id].stage_id()].unit is not :exact
  claim pipeline.is_accurate(nodes, id, precision)

  describes(pipeline, nodes, id)
  describes_stage(pipeline, nodes, nodes[id].stage_id())
  (stage, needs, formulas) = (
    pipeline.stages[nodes[id].stage_id()],
    pipeline.schedule.entry(nodes[id].stage_id()).needs,
    pipeline.formulas(nodes),
  )
  (x, y) = (pipeline.stages[needs.x], pipeline.stages[needs.y])
  unfold stage.is_sound(needs, x, y)
  operand_is_accurate(pipeline, nodes, id, needs.x, precision)
  operand_is_accurate(pipeline, nodes, id, needs.y, precision)
  (a, b) = (slow.value(formulas, x.node, precision), slow.value(formulas, y.node, precision))
  (outs, out) = (stage.stream, stage.origin)
  if stage.unit is :add(unit) {
    operands_have_started(pipeline, nodes, id)
    if x.node == out.x()
        and y.node == out.y()
        and adder.is_sum(
          outs,
          x.stream,
          Alignment(x.origin, y.origin),
          y.stream,
          Alignment(y.origin, x.origin, adder.sign(out)),
          out.shift,
        ) {
      accuracy.sum_fits(outs, out, x.stream, x.origin, y.stream, y.origin, a, b, precision)
    } else {
      accuracy.sum_fits(outs, out, y.stream, y.origin, x.stream, x.origin, b, a, precision)
    }
  } else if stage.unit is :multiply(_) {
    accuracy.product_fits(outs, out, x.stream, x.origin, y.stream, y.origin, a, b, precision)
  } else if stage.unit is :divide(_) {
    accuracy.quotient_fits(outs, out, x.stream, x.origin, y.stream, y.origin, a, b, precision)
  } else if stage.unit is :sqrt(unit) {
    accuracy.root_fits(outs, out, x.stream, x.origin, unit.x_weight, a, precision)
  } else if stage.unit is :rescale(unit) {
    accuracy.rescaling_fits(outs, out, y.stream, y.origin, unit, b, precision)
  }
}

proof fn operands_have_started(pipeline: Pipeline, nodes: [Node], id: Int) {
  spec out = pipeline.origin(nodes[id])

  require pipeline.is_valid(nodes),
    0 <= id < nodes.size,
    out.has_started(),
    out.kind != :constant,
    out.kind != :staged

  claim out.x() < id
    and out.y() < id
    and nodes[out.x()].has_started()
    and nodes[out.y()].has_started()
}

proof fn operand_is_accurate(
  pipeline: Pipeline,
  nodes: [Node],
  id: Int,
  at: Int,
  precision: Precision,
) {
  spec stage = pipeline.stages[at]

  require pipeline.is_valid(nodes),
    pipeline.is_accurate_before(nodes, id, precision),
    0 <= at < pipeline.stages.size

  claim if stage.node < id and (nodes[stage.node].has_started() or stage.stream.reaches(1)) {
    fits(
      stage.stream,
      stage.origin,
      slow.value(pipeline.formulas(nodes), stage.node, precision),
      precision,
    )
  }

  unfold pipeline.is_valid(nodes)
}
