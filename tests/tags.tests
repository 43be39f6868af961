import runtime
import sim
import tasks
import ../msdf { Calculator }

test "README.md's first example gives the same with no tag and with the highest" {
  var math = if each(false, true) { Calculator(4_294_967_295) } else { Calculator() }
  root = math.sqrt(math.int(2), 32)
  ratio = math.divide(math.int(665_857), math.int(470_832), 32)
  expect math.compare(root, ratio, 32) == :less
  expect math.digits_computed() == 12
  expect math.prefix(root, 4).digits == [91, -126, 122, -102]
  expect math.prefix(root, 8).to_float() == 1.4142135623730951
  expect math.compare(math.multiply(root, root), math.int(2), 32) == :undecided
}

// Makes a call on a copy of the Calculator, and checks that it panics because of a tag.
fn expect_refusal(math: Calculator, call: concurrent fn(edit Calculator) fails msdf.Problem) {
  sim.allow_panics(1)
  expect tasks.isolated(() => {
    var copied = copy math
    call(edit copied)
  }) fails tasks.StopReport { reason: :panic, .. }

  expect runtime.last_stop() is some(stop) and stop.message.contains("different tag")
}

test "last frame's 77 is refused, and isn't read as this frame's 1" {
  var last_frame = Calculator(1), this_frame = Calculator(2)
  stray = last_frame.int(77)
  _ = this_frame.int(1)
  two = this_frame.int(2)
  expect_refusal(this_frame, (edit math) => { _ = math.compare(stray, two, 32) })
  expect_refusal(this_frame, (edit math) => { _ = math.multiply(math.int(0), stray) })
  expect_refusal(this_frame, (edit math) => { _ = math.least([stray], 32) })
  expect_refusal(this_frame, (edit math) => { _ = math.digits_known(stray) })
}
