// Finds where a number's leading zeros end. units/scaler.stet gives its digits from there on.

import ./network { Network }
import ./node { Id }
import ./problem { Problem }
import ./stream { Count, radix }
import ./units/scaler { least_prefix }

// Adds a number that has x's value, and no leading zeros. The sign of x has come out within the
// limit, so this reads at most two digits past it.
pub fn insert(edit numbers: Network, x: Id, limit: Count) -> Id fails Problem {
  proved require numbers.has_given(x, 1) and numbers.record(x).shows_sign_by(limit)
  claim before Network.pull(_, _, count) { count <= limit + 2 }
  claim succeeds or fails :out_of_range
  claim numbers.continues(old numbers)
  claim if succeeds {
    x < result < numbers.count() and numbers.formulas()[result] == :same(x)
  }

  var prefix = 0, places: u32 = 0
  while prefix.abs() < least_prefix {
    invariant numbers.continues(old numbers)
    invariant places <= limit + 2
      and numbers.has_given(x, places)
      and prefix == numbers.record(x).prefix(places)
    invariant prefix.abs() >= least_prefix or places < limit + 2
    decreases limit + 2 - places

    spec earlier = numbers
    places += 1
    numbers.pull(x, places)
    prefix = prefix * radix + numbers.at(x, places)
    proof {
      stream.prefix_stays(numbers.record(x), earlier.record(x), places - 1)
      stream.sign_comes_out(numbers.record(x), (old numbers).record(x), limit, places)
    }
  }

  numbers.join_rescaling(x, places)
}
