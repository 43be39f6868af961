// Checks that listing a Number again costs next to nothing, whatever the limit.
import msdf { Calculator, Number }
import random { Rng }
import tasks
import ./support/checks { check_within }
import ./support/samples

const size = 100_000

// Each call takes a fraction of a second, so this leaves room for a slow machine.
const limits = tasks.Limits { cpu: :total(3s), memory: 100_000_000 }

fn tenths(edit math: Calculator) -> List<Number> {
  pair = [math.decimal("0.1"), math.decimal("0.10")]
  List.filled_by(size, at => pair[at % 2])
}

fn check_tenths(limit: Int) {
  check_within("sorting two tenths to {limit} digits", limits, () => {
    var math = Calculator()
    groups = math.least_first(tenths(edit math), size, limit)
    groups == [List.filled_by(size, at => at)] and math.digits_computed() == 2 * limit
  })

  check_within("the least of two tenths to {limit} digits", limits, () => {
    var math = Calculator()
    positions = math.least(tenths(edit math), limit)
    positions == List.filled_by(size, at => at) and math.digits_computed() == 2 * limit
  })
}

// Returns up to 200 numbers that tie, or that only differ near the limit. Those may be falling, so
// that the lead keeps changing hands.
fn near_ties(edit math: Calculator, edit rng: Rng, limit: Int) -> List<Number> {
  third = samples.third(edit math)
  (depth, step) = (limit + rng.between(-20, 5), rng.between(-1, 1))
  List.filled_by(rng.between(2, 200), at => {
    math.add(third, math.from_digits([msdf.Digit(step * at + 1)], -8 * depth))
  })
}

type Call = least | least_first

fn Call.groups(self, edit math: Calculator, xs: [Number], limit: Int) -> List<List<Int>> {
  match self {
    :least => [math.least(xs, limit)]
    :least_first => math.least_first(xs, xs.size, limit)
  }
}

// A long list should give the answers of the short one that it repeats, for the same digits.
fn check_drawn(call: Call, seed: Int) {
  check_within("{call} on the list with the seed {seed}", limits, () => {
    var math = Calculator(), rng = random.new(seed)
    limit = [30, 100, 3000, 10_000][seed % 4]
    once = near_ties(edit math, edit rng, limit)
    picks = List.filled_by(size, at => if at < once.size { at } else { rng.below(once.size) })
    (xs, positions) = (picks.map(pick => once[pick]), List.filled_by(size, at => at))
    repeats_of = positions.group_by(at => picks[at])
    var plain = copy math
    expected = call.groups(edit plain, once, limit)
      .map(group => group.flat_map(pick => repeats_of[pick]).sorted())
    call.groups(edit math, xs, limit) == expected
      and math.digits_computed() == plain.digits_computed()
  })
}

fn main() {
  for call in Call.all {
    for seed in 0..12 { check_drawn(call, seed) }
  }

  check_tenths(10_000)
  check_tenths(100_000)
}
