// The operations that have been asked for more than their nodes can work out, and all that those
// depend on. They're kept apart from the far more numerous others, so that going through them is
// quick.

import ./node { Node, lead_size }
import ./schedule { Id, Needs, Schedule, delay }
import ./stream { Stream }
import ./units/adder { Adder }
import ./units/divider { Divider }
import ./units/multiplier { Multiplier }
import ./units/scaler { Scaler }
import ./units/square_root { SquareRoot }

pub type Unit =
  | exact
  | add(Adder)
  | multiply(Multiplier)
  | divide(Divider)
  | sqrt(SquareRoot)
  | rescale(Scaler)

type Stage { stream: Stream, unit: Unit, node: node.Id }

pub type Pipeline { stages: List<Stage> = [], schedule: Schedule = Schedule() }

// Stage 0 has no operands, so it's exact. It stands in for a missing operand.
pub const no_operand: Id = 0

pub fn Pipeline.new() -> Pipeline { Pipeline {} }

// Adds a stage that carries on from the digits in `stream`, and returns its position.
pub fn Pipeline.insert(
  edit self,
  node: node.Id,
  take stream: Stream,
  unit: Unit,
  needs: Needs,
) -> Id {
  id = Id(@stages.size)
  @schedule.add(needs, stream.digits.size)
  if stream.is_finished { @schedule.finish(id) }
  @stages.push(Stage { stream, unit, node })
  id
}

pub fn Pipeline.size(self) -> Int { @stages.size }

pub inline fn Pipeline.stream(self, id: Id) -> read Stream { @stages[id].stream }

// Whether this stage is the one that gives a node's digits.
pub spec fn Pipeline.serves(self, id: Id, node: node.Id) -> Bool {
  id < @stages.size and @stages[id].node == node
}

// Computes whichever of a stage's first `count` digits it hasn't given yet, and returns how many
// digits that took in all.
pub simd fn Pipeline.pull(edit self, id: Id, count: Int, edit nodes: [Node]) -> Int {
  @schedule.plan(id, count)
  var computed = 0
  for at in reverse 0..@schedule.due.size {
    next = @schedule.due[at]
    before = @stages[next].stream.digits.size
    run(edit @stages[next], @stages[..next], @schedule.needs(next), @schedule.wanted(next))

    stage = @stages[next]
    computed += stage.stream.digits.size - before
    if before < lead_size { nodes[stage.node].follow(stage.stream) }
    if stage.stream.is_finished { @schedule.finish(next) }
  }

  computed
}

inline fn run(edit stage: Stage, earlier: [Stage], needs: Needs, count: Int) {
  x = earlier[needs.x].stream
  y = earlier[needs.y].stream
  edit out = stage.stream
  match edit stage.unit {
    :add(unit) => unit.run(x, y, delay - needs.y_ahead, edit out, count)
    :multiply(unit) => unit.run(x, y, edit out, count)
    :divide(unit) => unit.run(x, y, edit out, count)
    :sqrt(unit) => unit.run(x, edit out, count)
    :rescale(unit) => unit.run(y, edit out, count)
    :exact => {}
  }
}
