// Says how many digits a demand may cost, for the claims on delay. It's never built.

import ./node { Node }

// How many digits each number may be taken to, by its position. That may be below 0.
pub spec data Budget { digits: List<Int> }

pub spec fn Budget.at(self, id: Int) -> Int {
  if 0 <= id < @digits.size { @digits[id] } else { 0 }
}

// Whether the operands of the operation at `id` may have one digit more than it may. A rescaling's
// may have as many more as it drops.
pub spec fn Budget.covers(self, operation: Node, id: Int) -> Bool {
  match operation.kind {
    :add | :subtract | :multiply | :divide =>
      @at(operation.x()) > @at(id) and @at(operation.y()) > @at(id)
    :sqrt => @at(operation.x()) > @at(id)
    :rescale => @at(operation.x()) >= @at(id) + operation.places() - 1
    :constant | :staged => true
  }
}
