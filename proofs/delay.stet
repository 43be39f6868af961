// A pull takes no number further than any budget that covers it allows.

part of pipeline

// Whether the budget covers every operation.
pub spec fn Pipeline.is_covered(self, budget: Budget, nodes: [Node]) -> Bool {
  opaque
  (every id, number in nodes { budget.covers(number, id) })
    and every stage in @stages { budget.covers(stage.origin, stage.node) }
}

pub spec fn Pipeline.keeps_to(
  self,
  budget: Budget,
  nodes: [Node],
  earlier: Pipeline,
  before: [Node],
) -> Bool {
  opaque

  claim if result { @is_covered(budget, nodes) }

  @is_covered(budget, nodes)
    and nodes.size == before.size
    and @stages.size >= earlier.stages.size
    and (every id, was in before { @given(nodes[id]) <= max(earlier.given(was), budget.at(id)) })
    and every at, was in earlier.stages {
      @stages[at].node == was.node
        and @stages[at].stream.digits.size <= max(was.stream.digits.size, budget.at(was.node))
    }
}

// A demand for `count` digits of the node at `id` has kept to every budget that covers it.
pub spec fn Pipeline.has_met_cheaply(
  self,
  id: Int,
  count: Int,
  nodes: [Node],
  earlier: Pipeline,
  before: [Node],
) -> Bool {
  every budget: Budget {
    if earlier.is_covered(budget, before) and count <= budget.at(id) {
      @keeps_to(budget, nodes, earlier, before)
    }
  }
}

// No number has given a digit since.
pub spec fn Pipeline.has_cost_nothing(
  self,
  nodes: [Node],
  earlier: Pipeline,
  before: [Node],
) -> Bool {
  every budget: Budget {
    if earlier.is_covered(budget, before) { @keeps_to(budget, nodes, earlier, before) }
  }
}

pub spec fn Pipeline.given(self, number: Node) -> Int {
  claim result == @record(number).digits.size

  if number.kind == :staged and number.stage_id() < @stages.size {
    @stages[number.stage_id()].stream.digits.size
  } else {
    number.size()
  }
}

pub proof fn waiting_is_free(pipeline: Pipeline, budget: Budget, nodes: [Node]) {
  require pipeline.is_covered(budget, nodes)

  about pipeline.is_covered(budget, nodes)
  claim pipeline.keeps_to(budget, nodes, pipeline, nodes)
}

pub proof fn costs_chain(
  budget: Budget,
  first: Pipeline,
  first_nodes: [Node],
  second: Pipeline,
  second_nodes: [Node],
  third: Pipeline,
  third_nodes: [Node],
) {
  require second.keeps_to(budget, second_nodes, first, first_nodes)
  require third.keeps_to(budget, third_nodes, second, second_nodes)

  about second.keeps_to(budget, second_nodes, first, first_nodes),
    third.keeps_to(budget, third_nodes, second, second_nodes)
  claim third.keeps_to(budget, third_nodes, first, first_nodes)
}

pub proof fn covers_one(pipeline: Pipeline, budget: Budget, nodes: [Node], id: Int) {
  require pipeline.is_covered(budget, nodes)

  about pipeline.is_covered(budget, nodes), nodes[id]
  claim if 0 <= id < nodes.size { budget.covers(nodes[id], id) }
}

// What has been done to the nodes, one at a time, is within a budget.
spec fn Pipeline.has_spent(
  self,
  budget: Budget,
  nodes: [Node],
  earlier: Pipeline,
  before: [Node],
) -> Bool {
  nodes.size == before.size
    and @stages.size >= earlier.stages.size
    and (every id, was in before {
      was.kind == :staged or @given(nodes[id]) <= max(was.size(), budget.at(id))
    })
    and every at, was in earlier.stages {
      @stages[at].stream.digits.size <= max(was.stream.digits.size, budget.at(was.node))
    }
}

proof fn keeps_to_budget(
  pipeline: Pipeline,
  budget: Budget,
  nodes: [Node],
  earlier: Pipeline,
  before: [Node],
) {
  require earlier.is_covered(budget, before), pipeline.continues(nodes, earlier, before)
  require pipeline.agrees_with(nodes),
    earlier.agrees_with(before),
    pipeline.has_spent(budget, nodes, earlier, before)
  claim pipeline.keeps_to(budget, nodes, earlier, before)
}

// `widens`, for budgets. The node at `id` has been taken to at most `count` digits.
pub proof fn cost_widens(
  pipeline: Pipeline,
  budget: Budget,
  nodes: [Node],
  earlier: Pipeline,
  before: [Node],
  id: Int,
) {
  require earlier.is_valid(before)
  claim if earlier.is_covered(budget, before) and 0 <= id <= before.size {
    earlier.is_covered(budget, before[..id])
  }

  claim if earlier.is_covered(budget, before)
      and has_worked_up_to(pipeline, nodes, earlier, before, id)
      and pipeline.keeps_to(budget, nodes[..id], earlier, before[..id])
      and nodes[id].size() <= max(before[id].size(), budget.at(id)) {
    pipeline.keeps_to(budget, nodes, earlier, before)
  }
}

// What a stage asks the schedule for.
spec fn Stage.has_needs(self, needs: Needs) -> Bool {
  match @unit {
    :exact => needs.x == no_operand and needs.y == no_operand
    :add(_) | :multiply(_) | :divide(_) => needs.y_ahead <= delay
    :sqrt(_) => needs.y == no_operand
    :rescale(_) => needs.x == no_operand and needs.y_ahead < @origin.places()
  }
}

// The stages that were due have run, as far as the plan wanted, and the others haven't.
spec fn Pipeline.keeps_to_plan(self, plan: Schedule, earlier: Pipeline) -> Bool {
  @stages.size == earlier.stages.size == plan.size() == @schedule.size()
    and @stages.size <= 1 << 32
    and every at, was in earlier.stages {
      size = @stages[at].stream.digits.size
      @stages[at].stream.continues(was.stream)
        and (@stages[at].stream.is_finished or @schedule.entry(at).wanted == plan.entry(at).wanted)
        and (size == was.stream.digits.size or (plan.is_due(at) and size <= plan.entry(at).wanted))
    }
}

spec fn Pipeline.by_stage(self, budget: Budget) -> Budget {
  opaque

  claim every at, stage in @stages { result.at(at) == budget.at(stage.node) }

  Budget { digits: @stages.map(stage => budget.at(stage.node)) }
}

proof fn plan_is_allowed(pipeline: Pipeline, budget: Budget, nodes: [Node], id: Int, count: Int) {
  require pipeline.is_valid(nodes), pipeline.is_covered(budget, nodes), 0 <= id < nodes.size
  require nodes[id].kind == :staged, count <= budget.at(id), count < 1 << 63, count >= -(1 << 63)
  claim pipeline.schedule.allows(pipeline.by_stage(budget), nodes[id].stage_id(), count)

  prove every at in 0..pipeline.stages.size {
    pipeline.schedule.allows_at(pipeline.by_stage(budget), at)
  } by {
    describes_stage(pipeline, nodes, at)
  }
}

proof fn running_is_cheap(
  pipeline: Pipeline,
  budget: Budget,
  nodes: [Node],
  plan: Schedule,
  earlier: Pipeline,
  before: [Node],
) {
  require earlier.is_valid(before),
    earlier.is_covered(budget, before),
    pipeline.follows(nodes, earlier, before)
  require pipeline.keeps_to_plan(plan, earlier),
    every at in plan.due { plan.is_within(earlier.by_stage(budget), at) }
  require every id, was in before { was.kind == :staged or identical(nodes[id], was) }
  claim pipeline.keeps_to(budget, nodes, earlier, before)

  describes_stage(earlier, before, 0)
  keeps_to_budget(pipeline, budget, nodes, earlier, before)
}
