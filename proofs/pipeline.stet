// What holds of a pipeline and its nodes between calls, and how a call may change them.
//
// An operation's operands are pulled through a slice of just the nodes before it. So `nodes` here
// is the first few of a network's, and a stage may belong to a node that's past their end.

part of pipeline

pub spec fn Pipeline.is_valid(self, nodes: [Node]) -> Bool {
  opaque
  @agrees_with(nodes) and @is_sound(nodes) and @is_idle() and @waiting.is_empty()
}

// It's valid, and nothing that the earlier one gave has been taken back.
pub spec fn Pipeline.follows(self, nodes: [Node], earlier: Pipeline, before: [Node]) -> Bool {
  @is_valid(nodes) and @continues(nodes, earlier, before)
}

// Staged nodes and stages are paired off, and each pair agrees on its digits.
spec fn Pipeline.agrees_with(self, nodes: [Node]) -> Bool {
  opaque
  @schedule.size() == @stages.size <= 1 << 32
    and (every id, number in nodes {
      number.is_valid()
        and if number.kind == :staged {
          @serves(number, id)
        } else {
          has_operands(number, id, nodes)
        }
    })
    and every at, stage in @stages {
      stage.node >= nodes.size
        or (nodes[stage.node].kind == :staged and nodes[stage.node].stage_id() == at)
    }
}

spec fn Pipeline.serves(self, number: Node, id: Int) -> Bool {
  number.stage_id() < @stages.size
    and @stages[number.stage_id()].node == id
    and @stages[number.stage_id()].serves(number)
}

spec fn Stage.serves(self, number: Node) -> Bool {
  number.matches(@stream)
    and number.exponent == @origin.exponent
    and if @origin.kind == :constant { @origin.is_all_of(@stream) }
}

// An operation that has started has operands that have, and that come before it.
pub spec fn has_operands(number: Node, id: Int, nodes: [Node]) -> Bool {
  if number.has_started() and number.kind != :constant {
    number.kind != :sqrt
      and number.kind != :rescale
      and number.x() < id
      and number.y() < id
      and has_started(nodes, number.x())
      and has_started(nodes, number.y())
  }
}

pub spec fn has_started(nodes: [Node], id: Id) -> Bool {
  id < nodes.size and nodes[id].has_started()
}

// A root or a rescaling is staged, with its exponent, just before it gives its first digit.
pub spec fn has_scale(number: Node) -> Bool { number.has_started() or number.kind == :staged }

spec fn is_unstaged(nodes: [Node], id: Id) -> Bool {
  has_started(nodes, id) and nodes[id].kind != :staged
}

// Whether a root or a rescaling can start.
pub spec fn is_ready(nodes: [Node], id: Id) -> Bool {
  id < nodes.size
    and not nodes[id].has_started()
    and has_started(nodes, nodes[id].x())
    and (nodes[id].kind != :sqrt or nodes[nodes[id].x()].known >= 2)
}

// Each stage has all the digits that have been asked of it.
spec fn Pipeline.is_idle(self) -> Bool { @owes_only([]) and @schedule.is_at_rest() }

spec fn Pipeline.owes_only(self, due: [StageId]) -> Bool {
  @schedule.size() == @stages.size <= 1 << 32 and every at, stage in @stages {
    stage.stream.has(@schedule.entry(at).wanted) or any stage_id in due { stage_id == at }
  }
}

spec fn Pipeline.has_run(self, stage_id: StageId, earlier: Pipeline) -> Bool {
  @waiting == earlier.waiting
    and @schedule.is_at_rest() == earlier.schedule.is_at_rest()
    and @schedule.due == earlier.schedule.due
    and @stages.size == earlier.stages.size == @schedule.size() == earlier.schedule.size()
    and stage_id < @stages.size <= 1 << 32
    and @stages[stage_id].has_run(earlier.schedule.entry(stage_id).wanted, earlier.stages[stage_id])
    and (@stages[stage_id].stream.is_finished
      or @schedule.entry(stage_id).wanted == earlier.schedule.entry(stage_id).wanted)
    and every at in 0..@stages.size {
      @schedule.entry(at).needs == earlier.schedule.entry(at).needs
        and (at == stage_id or identical(@stages[at], earlier.stages[at]))
        and @schedule.entry(at).wanted >= earlier.schedule.entry(at).wanted
        and (at == stage_id or @schedule.entry(at).wanted == earlier.schedule.entry(at).wanted)
    }
}

spec fn Stage.has_run(self, count: Int, earlier: Stage) -> Bool {
  @continues(earlier) and @stream.has_grown_to(count, earlier.stream) and @has_unit_of(earlier)
}

spec fn Stage.has_unit_of(self, other: Stage) -> Bool {
  (@unit is :exact) == (other.unit is :exact)
    and (@unit is :sqrt(_)) == (other.unit is :sqrt(_))
    and (@unit is :rescale(_)) == (other.unit is :rescale(_))
}

spec fn Stage.continues(self, earlier: Stage) -> Bool {
  @node == earlier.node and identical(@origin, earlier.origin) and @stream.continues(earlier.stream)
}

// Whether a node's first `count` digits can be read.
pub spec fn Pipeline.has(self, number: Node, count: Int) -> Bool {
  if count <= lead_size {
    number.known >= count
  } else if number.kind == :staged {
    number.stage_id() < @stages.size and @stages[number.stage_id()].stream.has(count)
  } else {
    number.is_whole()
  }
}

// Returns a node that has this one's operation and operands.
pub spec fn Pipeline.origin(self, number: Node) -> Node {
  if number.kind == :staged and number.stage_id() < @stages.size {
    @stages[number.stage_id()].origin
  } else {
    number
  }
}

// Nodes and stages have only been added to. A stage whose node is out of reach has added nothing
// that belongs in that node's lead.
pub spec fn Pipeline.continues(self, nodes: [Node], earlier: Pipeline, before: [Node]) -> Bool {
  opaque

  claim if result { nodes.size == before.size }

  nodes.size == before.size
    and (every id, was in before { @node_continues(nodes[id], earlier, was) })
    and @stages.size >= earlier.stages.size
    and (every at, was in earlier.stages {
      @stages[at].continues(was)
        and (was.node < nodes.size or has_same_lead(@stages[at].stream, was.stream))
    })
    and every at in earlier.stages.size..@stages.size { @stages[at].node < nodes.size }
}

spec fn Pipeline.node_continues(self, number: Node, earlier: Pipeline, was: Node) -> Bool {
  number.continues(was)
    and @origin(number).has_operation_of(earlier.origin(was))
    and if was.kind == :staged {
      number.has_operation_of(was) and number.exponent == was.exponent
    }
}

spec fn has_same_lead(a: Stream, b: Stream) -> Bool {
  min(a.digits.size, lead_size) == min(b.digits.size, lead_size)
    and a.ends_by(lead_size) == b.ends_by(lead_size)
}

pub proof fn stays(pipeline: Pipeline, nodes: [Node]) {
  require pipeline.is_valid(nodes)

  about pipeline.is_valid(nodes)
  claim pipeline.continues(nodes, pipeline, nodes)
}

pub proof fn chains(
  first: Pipeline,
  first_nodes: [Node],
  second: Pipeline,
  second_nodes: [Node],
  third: Pipeline,
  third_nodes: [Node],
) {
  require second.continues(second_nodes, first, first_nodes)
  require third.continues(third_nodes, second, second_nodes)

  about second.continues(second_nodes, first, first_nodes),
    third.continues(third_nodes, second, second_nodes)
  claim third.continues(third_nodes, first, first_nodes)
}

// What a valid pipeline says of one node.
pub proof fn describes(pipeline: Pipeline, nodes: [Node], id: Int) {
  require pipeline.is_valid(nodes)

  about pipeline.is_valid(nodes), nodes[id]
  claim if 0 <= id < nodes.size {
    nodes[id].is_valid()
      and nodes[id].has_digits_in_range()
      and is_sound_lead(pipeline.origin(nodes[id]), id, nodes)
      and if nodes[id].kind == :staged {
        pipeline.serves(nodes[id], id)
      } else {
        has_operands(nodes[id], id, nodes)
      }
  }
}

pub proof fn keeps(pipeline: Pipeline, nodes: [Node], earlier: Pipeline, before: [Node], id: Int) {
  require pipeline.continues(nodes, earlier, before)

  about pipeline.continues(nodes, earlier, before), before[id]
  claim if 0 <= id < nodes.size { pipeline.node_continues(nodes[id], earlier, before[id]) }
}

pub proof fn narrows(pipeline: Pipeline, nodes: [Node], id: Int) {
  require pipeline.is_valid(nodes)

  about pipeline.is_valid(nodes[..id])
  claim if 0 <= id <= nodes.size { pipeline.is_valid(nodes[..id]) }
  claim if 0 <= id < nodes.size { is_sound_lead(pipeline.origin(nodes[id]), id, nodes[..id]) }
}

pub spec fn has_worked_up_to(
  pipeline: Pipeline,
  nodes: [Node],
  earlier: Pipeline,
  before: [Node],
  id: Int,
) -> Bool {
  0 <= id < nodes.size
    and nodes.size == before.size
    and pipeline.follows(nodes[..id], earlier, before[..id])
    and (every other in id + 1..nodes.size { identical(nodes[other], before[other]) })
    and before[id].kind != :staged
    and nodes[id].has_reached(0, before[id])
    and (identical(nodes[id], before[id])
      or (has_operands(nodes[id], id, nodes[..id]) and is_sound_lead(nodes[id], id, nodes[..id])))
}

// `widens`, for the end of a function that has other paths too.
pub proof fn may_widen(
  pipeline: Pipeline,
  nodes: [Node],
  earlier: Pipeline,
  before: [Node],
  id: Int,
) {
  require earlier.is_valid(before)
  claim if has_worked_up_to(pipeline, nodes, earlier, before, id) {
    pipeline.follows(nodes, earlier, before)
  }

  if has_worked_up_to(pipeline, nodes, earlier, before, id) {
    widens(pipeline, nodes, earlier, before, id)
  }
}

// A call that's given just an unstaged node and those before it does no harm to those after it.
proof fn widens(pipeline: Pipeline, nodes: [Node], earlier: Pipeline, before: [Node], id: Int) {
  require earlier.is_valid(before), has_worked_up_to(pipeline, nodes, earlier, before, id)
  claim pipeline.follows(nodes, earlier, before)

  unfold earlier.is_valid(before)
  unfold earlier.agrees_with(before)
  unfold pipeline.is_valid(nodes[..id])
  unfold pipeline.agrees_with(nodes[..id])
  unfold pipeline.continues(nodes[..id], earlier, before[..id])
  prove every other in id + 1..nodes.size {
    if nodes[other].kind == :staged { pipeline.serves(nodes[other], other) }
  }

  prove pipeline.agrees_with(nodes)
  prove pipeline.continues(nodes, earlier, before)
  unfold pipeline.is_sound(nodes[..id])
  unfold earlier.is_sound(before)
  prove every other in 0..nodes.size {
    is_sound_lead(pipeline.origin(nodes[other]), other, nodes)
  } by {
    if other < id or (other == id and not identical(nodes[id], before[id])) {
      lead_stays_sound(pipeline.origin(nodes[other]), other, nodes, nodes[..id])
    } else {
      lead_stays_sound(pipeline.origin(nodes[other]), other, nodes, before)
    }
  }
}

// No stage belongs to a node past this many.
pub spec fn Pipeline.is_within(self, size: Int) -> Bool {
  every stage in @stages { stage.node < size }
}

spec fn Pipeline.has_added(self, stage: Stage, needs: Needs, earlier: Pipeline) -> Bool {
  identical(@stages, earlier.stages + [stage])
    and @stages.size <= 1 << 32
    and @waiting == earlier.waiting
    and (if earlier.schedule.is_at_rest() { @schedule.is_at_rest() })
    and if earlier.schedule.size() == earlier.stages.size {
      @schedule.size() == @stages.size
        and stage.stream.has(@schedule.entry(earlier.stages.size).wanted)
        and @schedule.entry(earlier.stages.size).needs == needs
        and every at in 0..earlier.stages.size {
          @schedule.entry(at).wanted == earlier.schedule.entry(at).wanted
            and @schedule.entry(at).needs == earlier.schedule.entry(at).needs
        }
    }
}

proof fn staging_follows(
  pipeline: Pipeline,
  nodes: [Node],
  earlier: Pipeline,
  before: [Node],
  id: Int,
) {
  spec position = earlier.stages.size

  require earlier.agrees_with(before),
    earlier.is_idle(),
    0 <= id < before.size,
    nodes.size == before.size
  require position < pipeline.stages.size, position < pipeline.schedule.size(), position < 1 << 32
  require pipeline.has_added(
    pipeline.stages[position],
    pipeline.schedule.entry(position).needs,
    earlier,
  )
  require every other, was in before { other == id or identical(nodes[other], was) }
  require before[id].kind != :staged
    and pipeline.stages[position].origin.has_operation_of(before[id])
  require nodes[id].is_valid() and nodes[id].continues(before[id]) and nodes[id].kind == :staged
  require nodes[id].stage_id() == position and pipeline.serves(nodes[id], id)
  require earlier.is_sound(before), pipeline.stage_is_sound(position)
  require is_sound_lead(pipeline.stages[position].origin, id, before)
  require pipeline.given(nodes[id]) == before[id].size()

  claim pipeline.has_cost_nothing(nodes, earlier, before)

  claim pipeline.agrees_with(nodes)
    and pipeline.is_sound(nodes)
    and pipeline.is_idle()
    and pipeline.continues(nodes, earlier, before)

  unfold earlier.agrees_with(before)
  stays_sound(pipeline, nodes, earlier, before, id, position)
  prove every budget: Budget {
    if earlier.is_covered(budget, before) { pipeline.keeps_to(budget, nodes, earlier, before) }
  }
}

// The digits that a number has given, wherever they're kept.
pub spec fn Pipeline.record(self, number: Node) -> Stream {
  if number.kind == :staged and number.stage_id() < @stages.size {
    @stages[number.stage_id()].stream
  } else {
    number.held()
  }
}

pub proof fn number_continues(
  pipeline: Pipeline,
  nodes: [Node],
  earlier: Pipeline,
  before: [Node],
  id: Int,
) {
  require earlier.is_valid(before), pipeline.follows(nodes, earlier, before), 0 <= id < before.size
  claim pipeline.record(nodes[id]).continues(earlier.record(before[id]))
  claim if before[id].kind != :staged and nodes[id].kind == :staged {
    every place in 1..=before[id].size() {
      pipeline.record(nodes[id]).digit(place) == before[id].at(place)
    }
  }

  unfold pipeline.continues(nodes, earlier, before)
}
