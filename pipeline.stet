// The operations that have been asked for more than their nodes can work out, and all that those
// depend on. They're kept apart from the far more numerous others, so that going through them is
// quick.

part proofs/pipeline, proofs/soundness, proofs/values, proofs/delay

import ./budget { Budget }
import ./node { Id, Node, lead_size }
import ./problem { Problem }
import ./proofs/accuracy { fits }
import ./schedule { Needs, Schedule, StageId, delay }
import ./slow { Formula, Precision }
import ./stream { Stream, digit_bits }
import ./units/adder { Adder }
import ./units/alignment { Alignment }
import ./units/divider { Divider }
import ./units/multiplier { Multiplier }
import ./units/scaler { Scaler }
import ./units/square_root { SquareRoot }

type Unit =
  | exact
  | add(Adder)
  | multiply(Multiplier)
  | divide(Divider)
  | sqrt(SquareRoot)
  | rescale(Scaler)

// `origin` is the node as it was before it was staged, when it still named its operation.
type Stage { stream: Stream, unit: Unit, node: Id, origin: ProofOnly<Node> }
  claim if @unit is :exact { @stream.is_finished }

pub type Pipeline {
  stages: List<Stage> = [],
  schedule: Schedule = Schedule(),
  // The nodes that are waiting for their operands to be staged, in place of recursion.
  waiting: List<Id> = [],
}

// Stage 0 has no operands, so it's exact. It stands in for a missing operand.
const no_operand: StageId = 0

pub fn Pipeline.new() -> Pipeline { Pipeline {} }

pub inline fn Pipeline.stream(self, stage_id: StageId) -> read Stream { @stages[stage_id].stream }

// Stages a number whose digits are all in `stream`.
pub fn Pipeline.add_exact(edit self, edit number: Node, id: Id, take stream: Stream) {
  proved require stream.is_finished

  @add(edit number, id, stream, :exact, Needs { x: no_operand, y: no_operand })
}

// A root can't be worked out within its node, so it's staged from the start.
pub fn Pipeline.start_root(edit self, edit nodes: [Node], id: Id) fails Problem {
  proved require @is_valid(nodes) and is_ready(nodes, id) and nodes[id].kind == :sqrt
  claim @has_cost_nothing(nodes, old self, old nodes)
  claim succeeds or fails :out_of_range
  claim @follows(nodes, old self, old nodes) and (fails or nodes[id].kind == :staged)

  @stage(edit nodes, nodes[id].x())
  x = nodes[nodes[id].x()]
  spec (earlier, before) = (self, nodes)
  unit = SquareRoot.start(x, edit nodes[id])
  @add(edit nodes[id], id, Stream(), :sqrt(unit), Needs { x: x.stage_id(), y: no_operand })
  proof square_root.start_is_root(
    unit,
    x,
    earlier.stream(x.stage_id()),
    @stream(nodes[id].stage_id()),
  )
  proof staging_follows(self, nodes, earlier, before, id)
}

// So is a rescaling.
pub fn Pipeline.start_rescaling(edit self, edit nodes: [Node], id: Id) fails Problem {
  proved require @is_valid(nodes) and is_ready(nodes, id) and nodes[id].kind == :rescale
  claim @has_cost_nothing(nodes, old self, old nodes)
  claim succeeds or fails :out_of_range
  claim @follows(nodes, old self, old nodes) and (fails or nodes[id].kind == :staged)

  @stage(edit nodes, nodes[id].x())
  (x, places) = (nodes[nodes[id].x()], nodes[id].places())
  spec (earlier, before) = (self, nodes)
  unit = Scaler.start(x, @stream(x.stage_id()), places, edit nodes[id])
  @add(edit nodes[id], id, Stream(), :rescale(unit), Needs {
    x: no_operand,
    y: x.stage_id(),
    y_ahead: places - 1,
  })

  proof staging_follows(self, nodes, earlier, before, id)
}

// Takes over a started node, after all that it still depends on.
inline fn Pipeline.stage(edit self, edit nodes: [Node], id: Id) {
  proved require @is_valid(nodes) and id < nodes.size and has_scale(nodes[id])

  if nodes[id].kind != :staged { @stage_all(edit nodes, id) }
}

simd fn Pipeline.stage_all(edit self, edit nodes: [Node], id: Id) {
  proved require @is_valid(nodes) and is_unstaged(nodes, id)
  claim @has_cost_nothing(nodes, old self, old nodes)
  claim @follows(nodes, old self, old nodes) and nodes[id].kind == :staged
  claim every other in Int(id) + 1..nodes.size { identical(nodes[other], (old nodes)[other]) }

  var next = id
  loop {
    invariant @agrees_with(nodes) and @is_idle() and @continues(nodes, old self, old nodes)
    invariant @is_sound(nodes) and @has_cost_nothing(nodes, old self, old nodes)
    invariant is_unstaged(nodes, next) and next <= id and (@waiting.first() else next) == id
    invariant every at, later in @waiting {
      is_unstaged(nodes, later) and next < later <= id and every k in 0..at { later < @waiting[k] }
    }

    invariant every other in Int(id) + 1..nodes.size { identical(nodes[other], (old nodes)[other]) }

    spec (earlier, before) = (self, nodes)
    (x, y) = (nodes[next].x(), nodes[next].y())
    if nodes[next].is_whole() {
      stream = nodes[next].stream()
      @add_exact(edit nodes[next], next, stream)
    } else if nodes[x].kind != :staged or nodes[y].kind != :staged {
      @waiting.push(next)
      next = if nodes[x].kind != :staged { x } else { y }
      continue
    } else {
      (unit, needs) = resume(nodes[next], nodes[x], nodes[y])
      stream = nodes[next].stream()
      @add(edit nodes[next], next, stream, unit, needs)
      proof {
        (a, b) = (before[x], before[y])
        resuming_is_sound(
          @stages[nodes[next].stage_id()],
          needs,
          a,
          b,
          @stages[a.stage_id()],
          @stages[b.stage_id()],
        )
      }
    }

    proof staging_follows(self, nodes, earlier, before, next)
    next = @waiting.pop() else return
  }
}

// Returns the unit that carries on from a node's lead, and what it needs of the staged operands.
fn resume(out: Node, x: Node, y: Node) -> (Unit, Needs) {
  proved require is_lead(x, y, out) and not out.is_whole()
  claim resumes(result.0, result.1, out, x, y)

  match out.kind {
    :add | :subtract => {
      // Only the pipeline's second operand can lag, so that has to be the smaller.
      (left, right) = (Alignment(x, y), Alignment(y, x, adder.sign(out)))
      if left.skip > 0 {
        resume_sum(out, y, right, x, left)
      } else {
        resume_sum(out, x, left, y, right)
      }
    }
    :multiply => (:multiply(Multiplier(x, y, out)), Needs { x: x.stage_id(), y: y.stage_id() })
    :divide => (:divide(Divider(x, y, out)), Needs { x: x.stage_id(), y: y.stage_id() })
    :constant | :sqrt | :rescale | :staged => panic("these never stop partway through a lead")
  }
}

inline fn resume_sum(
  out: Node,
  larger: Node,
  leading: Alignment,
  smaller: Node,
  lagging: Alignment,
) -> (Unit, Needs) {
  needs = Needs { x: larger.stage_id(), y: smaller.stage_id(), y_ahead: delay - lagging.skip }
  (:add(Adder(larger, leading, smaller, lagging, out)), needs)
}

// Adds a stage that carries on from the digits in `stream`.
inline fn Pipeline.add(
  edit self,
  edit number: Node,
  id: Id,
  take stream: Stream,
  unit: Unit,
  needs: Needs,
) {
  proved require if unit is :exact { stream.is_finished }
  claim @has_added(
    Stage { stream, unit, node: id, origin: proof_only(old number) },
    needs,
    old self,
  )
  claim number.is_staged_from(old number) and number.stage_id() == old @stages.size

  stage_id = StageId(@stages.size)
  @schedule.add(needs, stream.digits.size)
  if stream.is_finished { @schedule.finish(stage_id) }
  @stages.push(Stage { stream, unit, node: id, origin: proof_only(number) })
  number.hand_over(stage_id)
}

// Computes whichever of a started node's first `count` digits it hasn't given yet, and returns how
// many digits that took in all.
pub simd fn Pipeline.pull(edit self, edit nodes: [Node], id: Id, count: Int) -> Int {
  proved require @is_valid(nodes) and id < nodes.size and has_scale(nodes[id])
  claim @has_met_cheaply(id, count, nodes, old self, old nodes)
  claim @follows(nodes, old self, old nodes) and @has(nodes[id], count)

  @stage(edit nodes, id)
  spec (staged, staged_nodes) = (self, nodes)
  @schedule.plan(nodes[id].stage_id(), count)
  spec plan = @schedule
  proof planning_is_sound(self, staged, nodes)
  var computed = 0
  for at in reverse 0..@schedule.due.size {
    invariant @agrees_with(nodes) and @continues(nodes, old self, old nodes) and @waiting.is_empty()
    invariant @is_sound(nodes) and @schedule.due == plan.due and @owes_only(plan.due[..at])
    invariant @keeps_to_plan(plan, staged)
      and @schedule.is_at_rest()
      and @continues(nodes, staged, staged_nodes)
    invariant every other, was in staged_nodes {
      was.kind == :staged or identical(nodes[other], was)
    }

    invariant nodes[id].kind == :staged and @schedule.entry(nodes[id].stage_id()).wanted >= count

    spec earlier = self
    next = @schedule.due[at]
    (needs, wanted) = (@schedule.needs(next), @schedule.wanted(next))
    before = @stages[next].stream.digits.size
    if before >= lead_size and run_steadily(edit @stages[next], @stages[..next], needs, wanted) {
      proof running_is_sound(self, nodes, earlier, nodes, next)
      computed += wanted - before
    } else {
      computed += @run(edit nodes, next)
    }
  }

  prove every budget: Budget {
    if staged.is_covered(budget, staged_nodes) and count <= budget.at(id) {
      @keeps_to(budget, nodes, staged, staged_nodes)
    }
  } by {
    plan_is_allowed(staged, budget, staged_nodes, id, count)
    running_is_cheap(self, budget, nodes, plan, staged, staged_nodes)
  }

  computed
}

// Nearly all of a long calculation is sums and products whose operands are still going. Those have
// short loops, which leave out the tests for a stream's two ends.
inline fn run_steadily(edit stage: Stage, earlier: [Stage], needs: Needs, count: Int) -> Bool {
  claim if result { stage.has_run(count, old stage) } else { identical(stage, old stage) }
  claim runs_soundly(stage, old stage, needs, earlier)

  x = earlier[needs.x].stream
  y = earlier[needs.y].stream
  if edit stage.unit is :add(unit) {
    unit.run_steadily(x, y, delay - needs.y_ahead, edit stage.stream, count)
  } else if edit stage.unit is :multiply(unit) {
    unit.run_steadily(x, y, edit stage.stream, count)
  } else {
    false
  }
}

// Runs any stage that's due, and returns how many digits it computed.
simd fn Pipeline.run(edit self, edit nodes: [Node], stage_id: StageId) -> Int {
  proved require @agrees_with(nodes) and @is_sound(nodes)
  claim every other, was in old nodes { was.kind == :staged or identical(nodes[other], was) }
  claim @is_sound(nodes)
  claim @agrees_with(nodes)
    and @continues(nodes, old self, old nodes)
    and @has_run(stage_id, old self)

  before = @stages[stage_id].stream.digits.size
  run_unit(
    edit @stages[stage_id],
    @stages[..stage_id],
    @schedule.needs(stage_id),
    @schedule.wanted(stage_id),
  )
  stage = @stages[stage_id]
  if before < lead_size { nodes[stage.node].follow(stage.stream) }
  if stage.stream.is_finished { @schedule.finish(stage_id) }
  proof running_is_sound(self, nodes, old self, old nodes, stage_id)
  stage.stream.digits.size - before
}

inline fn run_unit(edit stage: Stage, earlier: [Stage], needs: Needs, count: Int) {
  claim stage.has_run(count, old stage)
  claim runs_soundly(stage, old stage, needs, earlier)

  x = earlier[needs.x].stream
  y = earlier[needs.y].stream
  edit out = stage.stream
  match edit stage.unit {
    :add(unit) => unit.run(x, y, delay - needs.y_ahead, edit out, count)
    :multiply(unit) => unit.run(x, y, edit out, count)
    :divide(unit) => unit.run(x, y, edit out, count)
    :sqrt(unit) => unit.run(x, edit out, count)
    :rescale(unit) => unit.run(y, edit out, count)
    :exact => {}
  }
}
