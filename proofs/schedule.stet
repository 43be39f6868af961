// The words for what a plan does, and the facts about bits that its proof needs.

part of schedule

pub spec fn Schedule.size(self) -> Int { @entries.size }

// What `needs` and `wanted` return, for claims. Unlike those, it can't panic.
pub spec fn Schedule.entry(self, id: Int) -> Entry {
  if 0 <= id < @entries.size {
    @entries[id]
  } else {
    Entry { needs: Needs { x: 0, y: 0 }, wanted: 0 }
  }
}

// It has the same operations, and wants no fewer digits of any.
pub spec fn Schedule.asks_more_than(self, earlier: Schedule) -> Bool {
  @entries.size == earlier.entries.size and every at, entry in earlier.entries {
    @entries[at].needs == entry.needs and @entries[at].wanted >= entry.wanted
  }
}

// Each operation that has been asked for more is either due or pending.
spec fn Schedule.remembers(self, earlier: Schedule, current: Int, members: u64) -> Bool {
  require @entries.size == earlier.entries.size

  every at, entry in earlier.entries {
    @entries[at].wanted == entry.wanted or @is_due(at) or @is_pending(at, current, members)
  }
}

pub spec fn Schedule.is_due(self, id: Int) -> Bool {
  any due in @due { due == id }
}

spec fn Schedule.is_pending(self, id: Int, current: Int, members: u64) -> Bool {
  require id >= 0

  (group, bit) = (id / group_size, id % group_size)
  (group == current and has_bit(members, bit))
    or (group < @pending.size and has_bit(@pending[group], bit))
}

spec fn has_bit(members: u64, bit: Int) -> Bool {
  opaque

  require 0 <= bit < group_size
  claim if result { members != 0 }

  (members >> bit) & 1 == 1
}

proof fn clears_one_bit(members: u64, bit: Int) {
  require 0 <= bit < group_size
  claim every other in 0..64 {
    has_bit(members ^ (u64(1) << bit), other) == ((other == bit) != has_bit(members, other))
  }
}

proof fn top_bit_is_set(members: u64) {
  require members != 0
  claim has_bit(members, members.bit_width() - 1)
}

// No demand is waiting to be passed on.
pub spec fn Schedule.is_at_rest(self) -> Bool {
  every members in @pending { members == 0 }
}

// Whether a budget, by position in the schedule, has room for a demand and all that it leads to.
// Operation 0 stands in for a missing operand, so it has no limit.
pub spec fn Schedule.allows(self, budget: Budget, id: StageId, count: Int) -> Bool {
  @is_at_rest()
    and (id == 0 or count <= budget.at(id))
    and every at in 0..@entries.size { @allows_at(budget, at) }
}

pub spec fn Schedule.allows_at(self, budget: Budget, at: Int) -> Bool {
  require 0 <= at < @entries.size

  needs = @entries[at].needs
  (needs.x == 0 or (at != 0 and budget.at(needs.x) >= budget.at(at) + delay))
    and (needs.y == 0 or (at != 0 and budget.at(needs.y) >= budget.at(at) + needs.y_ahead))
}

pub spec fn Schedule.is_within(self, budget: Budget, id: Int) -> Bool {
  id == 0 or (0 <= id < @entries.size and @entries[id].wanted <= budget.at(id))
}

spec fn Schedule.keeps_to(self, budget: Budget, current: Int, members: u64) -> Bool {
  (every at in @due { @is_within(budget, at) }) and every at in 0..@entries.size {
    not @is_pending(at, current, members) or @is_within(budget, at)
  }
}
