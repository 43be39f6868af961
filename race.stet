// Finds the lowest of several lower bounds, by reading them all a column at a time.
//
// `comparison.least` compares each number with a leader, several digits at once. If that leader
// goes on to lose, digits were spent on ordering two losers. Here a number is dropped at the first
// column that shows it can't win.

import ./bounds { Bound, Limit, lower }
import ./network { Network }
import ./node { Id }
import ./problem { Problem }
import ./stream { radix }
import ./units/alignment { Alignment }

// Returns the position of a number whose lower bound at the limit is no higher than any other's.
// They have all started.
pub fn lowest(edit numbers: Network, ids: [Id], limit: Limit) -> Int fails Problem {
  claim before Network.pull(_, _, count) { count <= limit }
  claim succeeds or fails :out_of_range
  claim numbers.continues(old numbers)

  top = ids.max_by(id => numbers.node(id).exponent) else panic("a race has a runner")

  // Two copies of one number would be level all the way to the limit.
  var runners = Set.of(ids).keys().map(id => {
    Runner { bound: lower(id, limit), alignment: Alignment(numbers.node(id), numbers.node(top)) }
  })

  var column = 1
  while runners.size > 1 {
    invariant numbers.continues(old numbers) and column >= 1
    invariant every runner in runners { runner.bound.limit == limit }

    for edit runner in runners { runner.read(edit numbers, column) }
    leader = runners.min_by(runner => runner.most()) else panic("a race has a runner")
    runners.retain(runner => runner.bound == leader.bound or runner.least() < leader.most())
    for edit runner in runners { runner.gap -= leader.gap }
    column = next_column(runners, column)
  }

  ids.find(runners[0].bound.id) else panic("each runner is one of the numbers")
}

// `gap` is how far the columns so far put it above the leader, and its later digits add up to at
// most `error`. Both are in the units of the last column that was read.
type Runner { bound: Bound, alignment: Alignment, gap: Int = 0, error: Int = 0 }

fn Runner.least(self) -> Int { @gap - @error }

fn Runner.most(self) -> Int { @gap + @error }

fn Runner.read(edit self, edit numbers: Network, column: Int) fails Problem {
  proved require column >= 1
  claim before Network.pull(_, _, count) { count <= old @bound.limit }
  claim succeeds or fails :out_of_range
  claim numbers.continues(old numbers) and @bound == old @bound

  place = @alignment.places(column)
  @gap = @gap * radix + @bound.digit(edit numbers, place) * @alignment.weight
  @error = if @bound.ends_by(numbers, place) { 0 } else { Int(@alignment.weight) }
}

// While the runners are level, nothing changes until one has a digit. That may be 2^58 columns
// away.
fn next_column(runners: [Runner], column: Int) -> Int {
  if runners.any(runner => runner.gap != 0) { return column + 1 }
  next = runners.filter(runner => runner.error > 0).map(runner => runner.alignment.skip).min()
  max(column, next else column) + 1
}
