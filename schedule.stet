// Works out how many digits each operation has to give, before any of them runs.
//
// Following one demand at a time would come back to a shared operand whenever a longer path to it
// turned up. Here demands are passed on from the last operation to the first, so each has heard
// from all its users before it asks its own operands, and it only has to run once.

part proofs/schedule

import ./budget { Budget }

// An operation's position among the pipeline's stages, which isn't its node's Id. Operands always
// come before the operations that use them.
pub type StageId = u32

// To give digit n, an operation reads its operands as far as digit n + delay.
pub const delay = 1

// To give n digits, an operation needs n + delay of x, and n + y_ahead of y.
pub data Needs { x: StageId, y: StageId, y_ahead: Int = delay }

// `wanted` is the most digits that have been asked for, or `endless` if they have all been given.
pub data Entry { needs: Needs, wanted: Int }

const endless = Int.max_value()

// A group has a bit for each of this many operations.
const group_size = 64

pub type Schedule {
  entries: List<Entry> = [],
  // The operations whose demands haven't been passed on yet, and the groups that have any.
  pending: List<u64> = [],
  pending_groups: Heap<Int> = Heap(),
  // The operations that the last plan has to run, from last to first.
  pub readonly due: List<StageId> = [],
}
  // Each group that has a pending operation is in the heap, so a plan will come to it.
  claim every group, members in @pending { members == 0 or @pending_groups.items().has(group) }

pub fn Schedule.new() -> Schedule { Schedule {} }

// Adds an operation that has given `known` digits.
pub fn Schedule.add(edit self, needs: Needs, known: Int) {
  claim @entries == old @entries + [Entry { needs, wanted: known }]
  claim if (old self).is_at_rest() { @is_at_rest() }

  if @entries.size % group_size == 0 { @pending.push(0) }
  @entries.push(Entry { needs, wanted: known })
}

// Notes that a result is exact, so that it's never due again.
pub fn Schedule.finish(edit self, id: StageId) { @entries[id].wanted = endless }

pub inline fn Schedule.needs(self, id: StageId) -> Needs { @entries[id].needs }

pub inline fn Schedule.wanted(self, id: StageId) -> Int { @entries[id].wanted }

// Lists in `due` what has to run for an operation to have `count` digits. It takes those digits as
// given from now on, so the caller has to run them all.
pub simd fn Schedule.plan(edit self, id: StageId, count: Int) {
  claim @asks_more_than(old self)
  claim id < @size() and @entry(id).wanted >= count
  claim @is_at_rest()

  // Nothing is due for more digits than a budget that covers the demand allows.
  claim every budget: Budget {
    if (old self).allows(budget, id, count) {
      every at in @due { @is_within(budget, at) }
    }
  }

  // No demand is lost: whatever has been asked for more is due.
  claim every at in 0..@size() {
    @entries[at].wanted == (old self).entries[at].wanted or @is_due(at)
  }

  @due.clear()
  var group = Int(id) / group_size, members: u64 = 0
  @ask(id, count, group, edit members)
  loop {
    invariant @asks_more_than(old self) and @entry(id).wanted >= count
    invariant @remembers(old self, group, members)
    invariant every budget: Budget {
      if (old self).allows(budget, id, count) { @keeps_to(budget, group, members) }
    }

    while members != 0 {
      invariant @asks_more_than(old self) and @entry(id).wanted >= count
      invariant @remembers(old self, group, members)
      invariant every budget: Budget {
        if (old self).allows(budget, id, count) { @keeps_to(budget, group, members) }
      }

      bit = members.bit_width() - 1
      proof clears_one_bit(members, bit)
      proof top_bit_is_set(members)
      members ^= u64(1) << bit
      next = StageId(group * group_size + bit)
      @due.push(next)
      Entry { needs, wanted } = @entries[next]
      @ask(needs.x, wanted + delay, group, edit members)
      @ask(needs.y, wanted + needs.y_ahead, group, edit members)
    }

    group = @pending_groups.pop(is_later) else return
    members = replace(edit @pending[group], 0)
  }
}

// `members` stands in for the pending bits of the current group.
inline fn Schedule.ask(edit self, id: StageId, count: Int, current: Int, edit members: u64) {
  claim @asks_more_than(old self) and @due == old @due
  claim id < @size() and @entry(id).wanted >= count
  claim every at in 0..@size() {
    if (old self).is_pending(at, current, old members)
        or @entries[at].wanted != (old self).entries[at].wanted {
      @is_pending(at, current, members)
    }
  }

  claim every at in 0..@size() {
    if at == id and (old self).entries[at].wanted < count {
      @entries[at].wanted == count
    } else {
      @entries[at].wanted == (old self).entries[at].wanted
        and @is_pending(at, current, members) == (old self).is_pending(at, current, old members)
    }
  }

  if @entries[id].wanted >= count { return }
  @entries[id].wanted = count
  (group, bit) = (Int(id) / group_size, u64(1) << (Int(id) % group_size))
  if group == current {
    members |= bit
  } else {
    if @pending[group] == 0 { @pending_groups.push(group, is_later) }
    @pending[group] |= bit
  }
}

fn is_later(a: Int, b: Int) -> Bool { a > b }
