// What happens at each end of the range of a limit, a count, an index and a tag.
import sim
import tasks
import ../msdf { Calculator }
import ../test/support/samples { greatest_limit }

// Makes a call on a new Calculator, and checks that it panics.
fn expect_panic(call: concurrent fn(edit Calculator) fails msdf.Problem) {
  sim.allow_panics(1)
  expect tasks.isolated(() => {
    var math = Calculator()
    call(edit math)
  }) fails tasks.StopReport { reason: :panic, .. }
}

test "comparing at a limit outside 1 to 2^30 is a panic" {
  limit = each(0, greatest_limit + 1)
  expect_panic((edit math) => { _ = math.compare(math.int(1), math.int(2), limit) })
}

test "a prefix of a count outside 1 to 2^30 is a panic" {
  count = each(0, greatest_limit + 1)
  expect_panic((edit math) => { _ = math.prefix(math.int(1), count) })
}

test "a digit at an index outside 0 to 2^30 - 1 is a panic" {
  index = each(-1, greatest_limit)
  expect_panic((edit math) => { _ = math.digit(math.int(1), index) })
}

test "a tag outside 0 to 2^32 - 1 is a panic" {
  tag = each(-1, 1 << 32)
  expect_panic((edit math) => { math = Calculator(tag) })
}

test "the greatest limit and the greatest index are allowed" {
  var math = Calculator()
  one = math.int(1)
  expect math.compare(one, math.int(2), greatest_limit) == :less
  expect math.digit(one, greatest_limit - 1) == 0
}
