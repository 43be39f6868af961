// Checks that sorting any list takes at most a few times as long as a merge sort does.
import msdf { Calculator }
import random
import tasks
import ./support/checks { check_within }
import ./support/crowds

fn check_list(seed: Int, size: Int, limit: Int) {
  var math = Calculator(), rng = random.new(seed)
  xs = crowds.draw(edit math, edit rng, size, limit)

  var merging = copy math
  start = Clock.monotonic()
  _ = crowds.merge_sort(edit merging, xs, limit)
  limits = tasks.Limits { cpu: :total(2s + (Clock.monotonic() - start) * 5) }

  for wanted in [rng.between(1, size / 2), size] {
    check_within("wanting {wanted} of the list with the seed {seed}", limits, () => {
      var sorting = copy math
      groups = sorting.least_first(xs, wanted, limit)
      groups.sum(group => group.size) >= wanted
    })
  }
}

fn main() {
  for seed in 0..12 { check_list(seed, 100_000, 32) }
  for seed in 12..24 { check_list(seed, 10_000, 256) }
  for seed in 24..36 { check_list(seed, 1000, 2000) }
}
