// Every number's digits are what its unit should have made of its operands' digits.

part of pipeline

spec fn Pipeline.is_sound(self, nodes: [Node]) -> Bool {
  opaque
  @stages_are_sound() and every id, number in nodes { is_sound_lead(@origin(number), id, nodes) }
}

spec fn Pipeline.stages_are_sound(self) -> Bool {
  opaque
  every at in 0..@stages.size { @stage_is_sound(at) }
}

// Whether the digits that were worked out in a node are right, for operands among `nodes`.
pub spec fn is_sound_lead(out: Node, id: Int, nodes: [Node]) -> Bool {
  opaque

  claim if result { out.is_valid() and out.has_digits_in_range() }

  out.is_valid()
    and out.has_digits_in_range()
    and (if out.kind == :constant { out.at(lead_size + 1).abs() <= 255 })
    and match out.kind {
      :constant | :staged => true
      :sqrt | :rescale => out.x() < id and not out.has_started()
      else => if out.has_started() {
        out.x() < id
          and out.y() < id
          and id <= nodes.size
          and is_lead(nodes[out.x()], nodes[out.y()], out)
      }
    }
}

pub spec fn is_lead(x: Node, y: Node, out: Node) -> Bool {
  match out.kind {
    :add | :subtract => adder.is_lead(x, y, out)
    :multiply => multiplier.is_lead(x, y, out)
    :divide => divider.is_lead(x, y, out)
    else => false
  }
}

spec fn Pipeline.stage_is_sound(self, at: Int) -> Bool {
  0 <= at < min(@stages.size, @schedule.size()) and at < 1 << 32 and {
    needs = @schedule.entry(at).needs
    needs.x < @stages.size
      and needs.y < @stages.size
      and (at != no_operand or @stages[at].unit is :exact)
      and @stages[at].has_needs(needs)
      and @stages[at].is_sound(needs, @stages[needs.x], @stages[needs.y])
  }
}

// A stage's unit is joined to its origin's operands, has its scale, and has made no mistake so far.
spec fn Stage.is_sound(self, needs: Needs, x: Stage, y: Stage) -> Bool {
  opaque
  out = @origin
  (@unit is :exact | :sqrt(_) | :rescale(_) or out.has_started()) and match @unit {
    :exact =>
      out.kind == :staged or (out.is_whole() and out.is_all_of(@stream) and out.is_lead_of(@stream))
    :add(unit) => out.is_sum() and {
      (skip, sign) = (delay - needs.y_ahead, adder.sign(out))
      (a, b) = (x.origin, y.origin)
      0 <= skip <= 1 << 58
        and adder.has_scale(a, b, out)
        and unit.has_summed(x.stream, y.stream, alignment.Skip(skip), @stream)
        and ((x.node == out.x()
            and y.node == out.y()
            and unit.is_set_to(Alignment(a, b), Alignment(b, a, sign), skip, out))
          or (x.node == out.y()
            and y.node == out.x()
            and unit.is_set_to(Alignment(a, b, sign), Alignment(b, a), skip, out)))
    }
    :multiply(unit) => out.kind == :multiply
      and x.node == out.x()
      and y.node == out.y()
      and multiplier.has_scale(x.origin, y.origin, out)
      and unit.shift() == out.shift
      and unit.has_multiplied(x.stream, y.stream, @stream)
    :divide(unit) => out.kind == :divide
      and x.node == out.x()
      and y.node == out.y()
      and divider.has_scale(x.origin, y.origin, out)
      and unit.x_weight == divider.weight_of(out)
      and unit.has_divided(x.stream, y.stream, @stream)
    :sqrt(unit) => out.kind == :sqrt
      and x.node == out.x()
      and square_root.has_scale(x.origin, out, unit.x_weight)
      and unit.has_rooted(x.stream, @stream)
    :rescale(unit) => out.kind == :rescale
      and y.node == out.x()
      and scaler.has_scale(y.origin, out, unit.places)
      and unit.residual.shift == out.shift
      and unit.has_rescaled(y.stream, @stream)
  }
}

proof fn stage_stays_sound(
  stage: Stage,
  needs: Needs,
  x: Stage,
  y: Stage,
  was_x: Stage,
  was_y: Stage,
) {
  require stage.is_sound(needs, was_x, was_y), x.continues(was_x), y.continues(was_y)
  claim stage.is_sound(needs, x, y)

  out = stage.stream
  if stage.unit is :multiply(unit) {
    multiplier.product_stays(unit, x.stream, y.stream, was_x.stream, was_y.stream, out)
  } else if stage.unit is :divide(unit) {
    divider.quotient_stays(unit, x.stream, y.stream, was_x.stream, was_y.stream, out)
  }
}

pub proof fn lead_stays_sound(out: Node, id: Int, nodes: [Node], before: [Node]) {
  require is_sound_lead(out, id, before), id <= nodes.size, id <= before.size
  require every other in 0..id { nodes[other].continues(before[other]) }
  claim is_sound_lead(out, id, nodes)

  if out.has_started() and out.x() < id and out.y() < id {
    (x, y, was_x, was_y) = (nodes[out.x()], nodes[out.y()], before[out.x()], before[out.y()])
    if out.is_sum() { adder.lead_stays(x, y, was_x, was_y, out) }

    // Each kind of lead has its own reason.
    if out.kind == :multiply { multiplier.lead_stays(x, y, was_x, was_y, out) }
    if out.kind == :divide { divider.lead_stays(x, y, was_x, was_y, out) }
  }
}

// Adding digits to some numbers does no harm to those that use them. So only the node at `id` and
// the stage at `at`, which may have changed, have to be looked at again.
proof fn stays_sound(
  pipeline: Pipeline,
  nodes: [Node],
  earlier: Pipeline,
  before: [Node],
  id: Int,
  at: Int,
) {
  require earlier.is_sound(before), pipeline.continues(nodes, earlier, before)
  require pipeline.schedule.size() == pipeline.stages.size,
    earlier.schedule.size() == earlier.stages.size
  require pipeline.stages.size <= 1 << 32, pipeline.stage_is_sound(at)
  require every other, stage in pipeline.stages {
    other == at
      or (other < earlier.stages.size
        and identical(stage, earlier.stages[other])
        and pipeline.schedule.entry(other).needs == earlier.schedule.entry(other).needs)
  }

  require every other, number in nodes {
    if other == id {
      is_sound_lead(pipeline.origin(number), id, before)
    } else {
      identical(pipeline.origin(number), earlier.origin(before[other]))
    }
  }

  claim pipeline.is_sound(nodes)

  prove every other in 0..pipeline.stages.size { pipeline.stage_is_sound(other) } by {
    if other != at {
      needs = earlier.schedule.entry(other).needs
      stage_stays_sound(
        earlier.stages[other],
        needs,
        pipeline.stages[needs.x],
        pipeline.stages[needs.y],
        earlier.stages[needs.x],
        earlier.stages[needs.y],
      )
    }
  }

  prove every other in 0..nodes.size {
    is_sound_lead(pipeline.origin(nodes[other]), other, nodes)
  } by {
    lead_stays_sound(pipeline.origin(nodes[other]), other, nodes, before)
  }
}

// What a sound pipeline says of one node.
proof fn describes_soundness(pipeline: Pipeline, nodes: [Node], id: Int) {
  require pipeline.is_sound(nodes)

  about pipeline.is_sound(nodes), nodes[id]
  claim if 0 <= id < nodes.size { is_sound_lead(pipeline.origin(nodes[id]), id, nodes) }
}

proof fn describes_stage(pipeline: Pipeline, nodes: [Node], at: Int) {
  require pipeline.is_sound(nodes)
  claim if 0 <= at < pipeline.stages.size { pipeline.stage_is_sound(at) }
}

// A unit that carries on from a sound lead is sound.
proof fn resuming_is_sound(
  stage: Stage,
  needs: Needs,
  x: Node,
  y: Node,
  x_stage: Stage,
  y_stage: Stage,
) {
  spec out = stage.origin

  require is_lead(x, y, out), out.is_valid(), not out.is_whole(), out.matches(stage.stream)
  require x_stage.serves(x), y_stage.serves(y), x_stage.node == out.x(), y_stage.node == out.y()
  require resumes(stage.unit, needs, out, x, y)

  claim if is_swapped(out, x, y) {
    stage.is_sound(needs, y_stage, x_stage)
  } else {
    stage.is_sound(needs, x_stage, y_stage)
  }

  (xs, ys) = (x_stage.stream, y_stage.stream)
  if out.is_sum() { adder.lead_is_sum(x, y, out, xs, ys, stage.stream) }
  if out.kind == :multiply { multiplier.lead_is_product(x, y, out, xs, ys, stage.stream) }
  if out.kind == :divide { divider.lead_is_quotient(x, y, out, xs, ys, stage.stream) }
}

spec fn is_swapped(out: Node, x: Node, y: Node) -> Bool {
  out.is_sum() and Alignment(x, y).skip > 0
}

// Whether a unit holds just what's left of a lead.
spec fn resumes(unit: Unit, needs: Needs, out: Node, x: Node, y: Node) -> Bool {
  (needs.x, needs.y)
      == (if is_swapped(out, x, y) {
        (y.stage_id(), x.stage_id())
      } else {
        (x.stage_id(), y.stage_id())
      })
    and match unit {
      :add(sum) => out.is_sum() and {
        (left, right) = (Alignment(x, y), Alignment(y, x, adder.sign(out)))
        if left.skip > 0 {
          sum.carries_on(y, right, x, left, out) and needs.y_ahead == delay - left.skip
        } else {
          sum.carries_on(x, left, y, right, out) and needs.y_ahead == delay - right.skip
        }
      }
      :multiply(product) =>
        out.kind == :multiply and out.known <= multiplier.max_lead and product.carries_on(x, y, out)
      :divide(quotient) => out.kind == :divide
        and 1 <= out.known <= divider.max_lead
        and quotient.carries_on(x, y, out)
      else => false
    }
}

// Running one stage, and bringing its node up to date, leaves the rest as they were.
proof fn running_is_sound(
  pipeline: Pipeline,
  nodes: [Node],
  earlier: Pipeline,
  before: [Node],
  at: StageId,
) {
  require earlier.agrees_with(before), earlier.is_sound(before)
  require pipeline.has_run(at, earlier), pipeline.continues(nodes, earlier, before)
  require every id, was in before { was.kind == :staged or identical(nodes[id], was) }
  require runs_soundly(
    pipeline.stages[at],
    earlier.stages[at],
    earlier.schedule.entry(at).needs,
    earlier.stages[..at],
  )
  claim pipeline.is_sound(nodes)

  stays_sound(pipeline, nodes, earlier, before, -1, at)
}

spec fn runs_soundly(stage: Stage, was: Stage, needs: Needs, earlier: [Stage]) -> Bool {
  needs.x < earlier.size
    and needs.y < earlier.size
    and if was.is_sound(needs, earlier[needs.x], earlier[needs.y]) {
      stage.is_sound(needs, earlier[needs.x], earlier[needs.y])
    }
}

// A node can be added at the end, with a stage of its own if it's an exact number.
pub proof fn inserting_is_valid(
  pipeline: Pipeline,
  nodes: [Node],
  earlier: Pipeline,
  before: [Node],
) {
  spec id = before.size

  require earlier.is_valid(before), earlier.is_within(id), nodes.size == id + 1
  require every other, was in before { identical(nodes[other], was) }
  require if nodes[id].kind == :staged {
    pipeline.has_added_exact(nodes[id], id, earlier)
  } else {
    identical(pipeline, earlier) and nodes[id].is_new(id)
  }

  claim pipeline.is_valid(nodes) and pipeline.is_within(id + 1)
  claim every was in before {
    identical(pipeline.record(was), earlier.record(was))
      and identical(pipeline.origin(was), earlier.origin(was))
  }

  prove every other in 0..nodes.size { is_sound_lead(pipeline.origin(nodes[other]), other, nodes) }
}

pub spec fn Pipeline.has_added_exact(self, number: Node, id: Int, earlier: Pipeline) -> Bool {
  number.stage_id() == earlier.stages.size and @serves(number, id) and {
    stage = @stages[number.stage_id()]
    @has_added(stage, Needs { x: no_operand, y: no_operand }, earlier)
      and stage.unit is :exact
      and stage.origin.kind == :staged
      and number.is_staged_from(stage.origin)
      and number.is_valid()
  }
}

proof fn planning_is_sound(pipeline: Pipeline, earlier: Pipeline, nodes: [Node]) {
  require earlier.is_sound(nodes), identical(pipeline.stages, earlier.stages)
  require pipeline.schedule.asks_more_than(earlier.schedule)
  claim pipeline.is_sound(nodes)
}

// Pulling a node's operands leaves its own lead as sound as it was.
pub proof fn pulling_keeps_lead(
  out: Node,
  pipeline: Pipeline,
  nodes: [Node],
  earlier: Pipeline,
  before: [Node],
) {
  require is_sound_lead(out, before.size, before), pipeline.continues(nodes, earlier, before)
  claim if out.has_started() and not out.is_whole() and out.kind != :staged {
    out.x() < nodes.size and out.y() < nodes.size and is_lead(nodes[out.x()], nodes[out.y()], out)
  }

  lead_stays_sound(out, nodes.size, nodes, before)
}

// Extending one node's lead, from operands that have given enough.
pub proof fn leading_follows(pipeline: Pipeline, nodes: [Node], before: [Node], id: Int) {
  spec out = nodes[id]

  require pipeline.is_valid(before), 0 <= id < nodes.size, nodes.size == before.size
  require every other, was in before { other == id or identical(nodes[other], was) }
  require before[id].kind != :staged, out.has_reached(1, before[id]), out.x() < id, out.y() < id
  require before[out.x()].has_started(),
    before[out.y()].has_started(),
    is_lead(before[out.x()], before[out.y()], out)

  claim pipeline.follows(nodes, pipeline, before)
  claim pipeline.has_met_cheaply(id, out.size(), nodes, pipeline, before)

  narrows(pipeline, before, id)
  widens(pipeline, nodes, pipeline, before, id)
}
