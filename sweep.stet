// Pulls the digits that it takes to sort the least few numbers, in a few steps for each digit.
//
// It sweeps up the number line. Whichever numbers may be the lowest race each other, a column at a
// time, until one is left. A number that falls behind waits at the column where it did so, and
// carries on from there when the sweep reaches it. So no digit is read twice, and a number gives
// none while one that hasn't been passed is known to be lower.
//
// No order rests on this module. It only pulls digits, and sorting.stet makes the groups from
// those.
//
// Here's an example, which sweep.tests follows step by step. The limit is 2, each number has more
// digits past that, and the places are in units of 1 / 65,536.
//
//          exponent   digits    after column 1   after column 2
//      A       0      1, -156       0 to 512         99 to 101
//      B       0      1,  255       0 to 512        510 to 512
//      C       0      3, -255     512 to 1024       512 to 514
//      D      -9      200          99 to 100       99.5 to 100.5
//
// 1. A, B and C have a digit in column 1, and race there as *runners*. D is smaller, and its digits
//    begin in column 2. Until then, one racer stands in for all such *latecomers*.
// 2. Something is at most 100, which is the *ceiling*. C is wholly above that, so it waits in
//    column 1's *level*. The others descend to a new level for column 2.
// 3. That level measures its places from the ceiling, which becomes the first level's *focus*. Its
//    *horizon* is 512, where the lowest that was left behind is waiting.
// 4. A and B read a digit, and reach the limit. So each becomes two *marks*, one to open its range
//    and one to close it. D joins the race.
// 5. The sweep passes the mark at 99, so the level's *cover* is 101. D ends below that, and so is
//    tied with A whatever its next digit is. It's passed without one. The mark at 101 leaves no
//    range open, which ends the first group.
// 6. The sweep passes the mark at 510, but the one at 512 is at the horizon. So C has to catch up,
//    and only now reads its second digit. Its range opens where B's closes, so the two are tied.

import ./network { Network }
import ./node { Id }
import ./problem { Problem }
import ./stream { Count, digit_bits, radix }
import ./units/alignment { Alignment }

// A number that has started, how many positions it has in the list, and how many digits were read.
pub data Entrant { id: Id, size: Int, count: Count = 1 }

// Reads on until the digits set apart each of the first groups, as far as `wanted` positions. No
// two entrants are the same number.
pub fn run(edit numbers: Network, take entrants: List<Entrant>, wanted: Int, limit: Count)
    fails Problem {
  claim before Network.pull(_, _, count) { count <= limit }
  claim succeeds or fails :out_of_range
  claim numbers.continues(old numbers)

  var sweep = Sweep { limit, arrivals: arrivals_of(numbers, entrants) }
  sweep.admit(numbers, entrants, 1, 0)
  enough = min(wanted, entrants.sum(entrant => entrant.size))
  while sweep.given < enough or sweep.open > 0 {
    ceiling = sweep.gather(edit numbers, edit entrants)
    if sweep.racers is [Racer { kind: :runner(index), .. }] {
      sweep.given += entrants[index].size
      sweep.racers.clear()
    } else if sweep.racers.all(racer => racer.kind is :mark(_)) {
      sweep.pass_marks()
    } else {
      sweep.descend(edit numbers, edit entrants, ceiling)
    }
  }
}

// Something that lies from `low` to `high`, in the units of a column.
type Racer { low: Int, high: Int, kind: Kind }

type Kind =
  // The entrant at this index, which has more digits within the limit.
  | runner(Int)
  // Points that no more digits can move. An exact number is one, and a number that has reached the
  // limit is two: one opens its range, and the other closes it.
  | mark(Mark)
  // The numbers whose digits begin in later columns. It has the lowest of their lows and the lowest
  // of their highs, both rounded down.
  | latecomers

// Stands for `size` positions, and opens this many more ranges than it closes. The widest that it
// opens ends at `end`.
type Mark { size: Int = 0, opens: Int = 0, end: Place? = none }

type Place { column: Int, at: Int }

// Returns one mark that stands for all of these, which are at one place.
fn merged(racers: [Racer]) -> Mark {
  var total = Mark {}
  for racer in racers {
    :mark(Mark { size, opens, end }) = racer.kind else continue
    total.size += size
    total.opens += opens
    if end is some(new) and not (total.end is some(old_end) and is_past(old_end, new)) {
      total.end = new
    }
  }

  total
}

// Of two ranges that open at one place, the one from the earlier column is the wider.
fn is_past(a: Place, b: Place) -> Bool { (-a.column, a.at) > (-b.column, b.at) }

// The racers that wait at one column. Their places are small however long their prefixes are, since
// each level has its own zero.
type Level {
  column: Int,
  waiting: Heap<Bunch> = Heap(),
  // The lowest place that's waiting at any earlier level.
  horizon: Int = far,
  // A range that has opened reaches this far, so whatever ends below it is in the same group.
  cover: Int = -far,
  // Where the next level has its zero.
  focus: Int = 0,
}

// This stands for any place that a level's racers can't reach. Each is within 2^18 of one that was
// there before it, and there are at most 2^32 numbers.
const far_bits = 54
const far = 1 << far_bits

// Scaling by this many columns takes every place but 0 past `far`, or all of them down to 0 or -1.
// So any more would give the same, and would be too long a shift for an Int.
const far_columns = far_bits / digit_bits + 1

fn Level.lowest(self) -> Int { @waiting.peek()?.low else far }

// Sets what the next level has to know of this one and those before it.
fn Level.inform(self, edit next: Level) {
  step = Step { from: @column, to: next.column, focus: @focus }
  next.horizon = step.moved(min(@horizon, @lowest()))
  next.cover = max(next.cover, step.moved(@cover))
}

// Racers that fell behind together, and have the same low. They stay in their order, which a heap
// would shuffle, so that their digits are read in about the order that they lie in memory.
type Bunch { low: Int, racers: List<Racer> }

fn is_lower(a: Bunch, b: Bunch) -> Bool { a.low < b.low }

// Has the racers from `first` on wait here, if they're wholly above a place.
fn Level.keep_above(edit self, edit racers: List<Racer>, first: Int, place: Int) {
  if racers[first..].all(racer => racer.low <= place) { return }
  racers[first..].sort_by_int(racer => max(racer.low, place))
  kept = first + racers[first..].partition_point(racer => racer.low <= place)
  for run in racers[kept..].chunks_by(racer => racer.low) {
    @waiting.push(Bunch { low: run[0].low, racers: copy run }, is_lower)
  }

  racers.truncate(kept)
}

// Has the lowest bunch race again.
fn Level.release(edit self, edit racers: List<Racer>) {
  bunch = @waiting.pop(is_lower) else panic("only an empty level is far")
  racers.extend(bunch.racers)
}

// Goes from one level's column to the next's, whose zero is at the focus.
type Step { from: Int, to: Int, focus: Int }

// Returns a place in the next level's terms.
fn Step.moved(self, place: Int) -> Int {
  (distance, shift) = (place - @focus, digit_bits * min(@to - @from, far_columns))
  if distance.abs() > far >> shift { far * distance.sign() } else { distance << shift }
}

// Returns a place in the units of a column that's this many earlier, rounded down.
fn reduced(place: Int, columns: Int) -> Int { place >> (digit_bits * min(columns, far_columns)) }

// An entrant whose first digit is in this column. `low` and `high` are the lowest of its own and
// those of all that arrive after it.
type Arrival { index: Int, column: Int, weight: Int, low: Int = 0, high: Int = 0 }

// Returns them with the first to arrive last.
fn arrivals_of(numbers: Network, entrants: [Entrant]) -> List<Arrival> {
  top = entrants.max_by(entrant => numbers.node(entrant.id).exponent) else panic("one is wanted")
  var arrivals = List.filled_by(entrants.size, index => {
    Alignment { skip, weight } = Alignment(numbers.node(entrants[index].id), numbers.node(top.id))
    Arrival { index, column: skip + 1, weight }
  })

  arrivals.sort_by_int(arrival => -arrival.column)
  var low = far, high = far, column = arrivals[0].column
  for edit arrival in arrivals {
    id = entrants[arrival.index].id
    (digit, error) = (numbers.at(id, 1), Int(not numbers.ends_by(id, 1)))
    low = min(reduced(low, column - arrival.column), (digit - error) * arrival.weight)
    high = min(reduced(high, column - arrival.column), (digit + error) * arrival.weight)
    column = arrival.column
    (arrival.low, arrival.high) = (low, high)
  }

  arrivals
}

// Returns where the true 0 is, in a column where this is the first of the latecomers.
fn Arrival.zero(self, latecomers: Racer, column: Int) -> Int {
  latecomers.low - reduced(@low, @column - column)
}

type Sweep {
  limit: Count,
  arrivals: List<Arrival>,
  // Their columns rise, and the race is at the last.
  levels: List<Level> = [Level { column: 1 }],
  racers: List<Racer> = [],
  // How many positions have been passed.
  given: Int = 0,
  // How many ranges have been opened and not closed. A group ends when there are none.
  open: Int = 0,
}

// Passes the racers, which are all marks at one place.
fn Sweep.pass_marks(edit self) {
  Mark { size, opens, end } = merged(@racers)
  @racers.clear()
  @given += size
  @open += opens

  Place { column, at } = end else return
  home = @levels.find_last_where(level => level.column == column)
    else panic("the mark that closes a range waits at its level")
  @levels[home].cover = max(@levels[home].cover, at)
  for next in home + 1..@levels.size { @levels[next - 1].inform(edit @levels[next]) }
}

// Makes the racers just those that may be the lowest, and returns the lowest of their highs.
fn Sweep.gather(edit self, edit numbers: Network, edit entrants: [Entrant]) -> Int fails Problem {
  claim before Network.pull(_, _, count) { count <= old @limit }
  claim succeeds or fails :out_of_range
  claim numbers.continues(old numbers) and @limit == old @limit

  var ceiling = far, seen = 0
  loop {
    ceiling = min(ceiling, @pass_covered(entrants, seen))
    seen = @racers.size
    if not @recall(edit numbers, edit entrants, ceiling) { break }
  }

  @levels[@levels.size - 1].keep_above(edit @racers, 0, ceiling)
  ceiling
}

// Passes the runners from `first` on that end below the cover, and returns the lowest high of the
// racers that are left there.
inline fn Sweep.pass_covered(edit self, entrants: [Entrant], first: Int) -> Int {
  cover = @levels[@levels.size - 1].cover
  var ceiling = far, at = first
  while at < @racers.size {
    if @racers[at].high < cover and @racers[at].kind is :runner(index) {
      @given += entrants[index].size
      _ = @racers.swap_remove(at)
    } else {
      ceiling = min(ceiling, @racers[at].high)
      at += 1
    }
  }

  ceiling
}

// Brings the lowest of those that are waiting toward the race. Returns false if they're all above
// the ceiling.
inline fn Sweep.recall(
  edit self,
  edit numbers: Network,
  edit entrants: [Entrant],
  ceiling: Int,
) -> Bool fails Problem {
  claim before Network.pull(_, _, count) { count <= old @limit }
  claim succeeds or fails :out_of_range
  claim numbers.continues(old numbers) and @limit == old @limit

  @drop_empty_levels()
  edit level = @levels[@levels.size - 1]
  if level.horizon <= min(ceiling, level.lowest()) {
    @catch_up(edit numbers, edit entrants)
  } else if level.lowest() <= ceiling {
    level.release(edit @racers)
  } else {
    return false
  }

  true
}

// Once all that was at the last level has been passed, the race goes back to an earlier one.
inline fn Sweep.drop_empty_levels(edit self) {
  while @racers.is_empty() and @levels[@levels.size - 1].waiting.is_empty() { _ = @levels.pop() }
}

// Moves the race on to the next column that could change it.
fn Sweep.descend(edit self, edit numbers: Network, edit entrants: [Entrant], ceiling: Int)
    fails Problem {
  claim before Network.pull(_, _, count) { count <= old @limit }
  claim succeeds or fails :out_of_range
  claim numbers.continues(old numbers) and @limit == old @limit

  edit level = @levels[@levels.size - 1]
  from = level.column
  var focus = ceiling, column = from + 1

  // The next latecomer may be 2^58 columns away. It's then so small that any mark here is at 0.
  if not @racers.any(racer => racer.kind is :runner(_))
      and @racers.first_where(racer => racer.kind is :latecomers) is some(latecomers)
      and @arrivals.last() is some(next)
      and next.column > from + 2 {
    (focus, column) = (next.zero(latecomers, from), next.column)
  }

  // A long tie leaves nothing behind it, and so needs only one level.
  level.focus = focus
  var next = Level { column }
  level.inform(edit next)
  if level.horizon == far and level.waiting.is_empty() { level = next } else { @levels.push(next) }

  @advance(edit numbers, edit entrants, 0, Step { from, to: column, focus })
}

// Brings all that's waiting at the horizon toward the race. Each racer stops at the first level
// where its digits take it past that place.
fn Sweep.catch_up(edit self, edit numbers: Network, edit entrants: [Entrant]) fails Problem {
  claim before Network.pull(_, _, count) { count <= old @limit }
  claim succeeds or fails :out_of_range
  claim numbers.continues(old numbers) and @limit == old @limit

  start = @levels[..@levels.size - 1].find_last_where(level => level.lowest() < level.horizon)
    else panic("something is waiting at the horizon")
  var later = @levels.split_off(start + 1), place = @levels[start].lowest()
  later.reverse()
  first = @racers.size
  while later.last()?.column is some(next_column) {
    edit level = @levels[@levels.size - 1]
    level.keep_above(edit @racers, first, place)
    while level.lowest() == place { level.release(edit @racers) }

    // The race may have skipped a column that a runner needs.
    var next = if next_column > level.column + 1
        and @racers[first..].any(racer => racer.kind is :runner(_)) {
      Level { column: level.column + 1 }
    } else {
      later.pop() else panic("it has a last level")
    }

    step = Step { from: level.column, to: next.column, focus: level.focus }
    level.inform(edit next)
    @levels.push(next)
    @advance(edit numbers, edit entrants, first, step)
    place = step.moved(place)
  }
}

// Takes the racers from `first` on to the next level. Each runner reads a digit. The marks are all
// at one place, and go on as one.
fn Sweep.advance(edit self, edit numbers: Network, edit entrants: [Entrant], first: Int, step: Step)
    fails Problem {
  claim before Network.pull(_, _, count) { count <= old @limit }
  claim succeeds or fails :out_of_range
  claim numbers.continues(old numbers) and @limit == old @limit

  moving = @racers.split_off(first)
  for racer in moving {
    if racer.kind is :runner(index) {
      edit entrant = entrants[index]
      if entrant.count >= @limit { panic("a number that reaches the limit becomes marks") }
      entrant.count += 1
      numbers.pull(entrant.id, entrant.count)
      weight = (racer.high - racer.low) / 2
      middle = (racer.low + weight - step.focus) * radix
      @enter(numbers, index, entrant, middle, weight)
    } else if racer.kind is :latecomers {
      zero = @arrivals[@arrivals.size - 1].zero(racer, step.from)
      @admit(numbers, entrants, step.to, step.moved(zero))
    }
  }

  if moving.first_where(racer => racer.kind is :mark(_)) is some(racer) {
    @racers.push(mark(step.moved(racer.low), merged(moving)))
  }
}

// Adds the numbers that begin in this column to the race, and one racer for all that begin later.
fn Sweep.admit(edit self, numbers: Network, entrants: [Entrant], column: Int, zero: Int) {
  while @arrivals.last() is some(next) {
    if next.column > column {
      (low, high) =
        (reduced(next.low, next.column - column), reduced(next.high, next.column - column))
      return @racers.push(Racer { low: zero + low, high: zero + high, kind: :latecomers })
    }

    @enter(numbers, next.index, entrants[next.index], zero, next.weight)
    _ = @arrivals.pop()
  }
}

// Adds an entrant to the race. `before` is the place of its prefix without the digit just read.
inline fn Sweep.enter(
  edit self,
  numbers: Network,
  index: Int,
  entrant: Entrant,
  before: Int,
  weight: Int,
) {
  middle = before + numbers.at(entrant.id, entrant.count) * weight
  if numbers.ends_by(entrant.id, entrant.count) {
    @racers.push(mark(middle, Mark { size: entrant.size }))
  } else if entrant.count == @limit {
    end = Place { column: @levels[@levels.size - 1].column, at: middle + weight }
    @racers.push(mark(middle - weight, Mark { size: entrant.size, opens: 1, end }))
    @racers.push(mark(end.at, Mark { opens: -1 }))
  } else {
    @racers.push(Racer { low: middle - weight, high: middle + weight, kind: :runner(index) })
  }
}

fn mark(place: Int, what: Mark) -> Racer { Racer { low: place, high: place, kind: :mark(what) } }
