// Makes each call on both the package and its plain version, and checks that they give the same
// answer or failure, and that they have computed the same number of digits.
import ../msdf { Digit, Order, Problem }
import ./plain/calculator as plain

pub type Twins { fast: msdf.Calculator, slow: plain.Calculator, numbers: List<Twin> }

pub data Twin { fast: msdf.Number, slow: plain.Number }

// Only the package gets the tag, which should make no difference to its own numbers.
pub fn Twins.new(tag: msdf.Tag = 0) -> Twins {
  Twins { fast: msdf.Calculator(tag), slow: plain.Calculator(), numbers: [] }
}

pub fn Twins.int(edit self, value: Int) -> Twin { @keep(@fast.int(value), @slow.int(value)) }

pub fn Twins.float(edit self, value: F64) -> Twin { @keep(@fast.float(value), @slow.float(value)) }

pub fn Twins.from_digits(edit self, digits: List<Digit>, exponent: Int) -> Twin {
  @keep(@fast.from_digits(digits, exponent), @slow.from_digits(digits, exponent))
}

pub fn Twins.add(edit self, x: Twin, y: Twin) -> Twin {
  @keep(@fast.add(x.fast, y.fast), @slow.add(x.slow, y.slow))
}

pub fn Twins.subtract(edit self, x: Twin, y: Twin) -> Twin {
  @keep(@fast.subtract(x.fast, y.fast), @slow.subtract(x.slow, y.slow))
}

pub fn Twins.negate(edit self, x: Twin) -> Twin {
  @keep(@fast.negate(x.fast), @slow.negate(x.slow))
}

pub fn Twins.multiply(edit self, x: Twin, y: Twin) -> Twin {
  @keep(@fast.multiply(x.fast, y.fast), @slow.multiply(x.slow, y.slow))
}

pub fn Twins.divide(edit self, x: Twin, y: Twin, limit: Int) -> Twin fails Problem {
  fast = attempt(() => @fast.divide(x.fast, y.fast, limit))
  @keep_or_fail(fast, attempt(() => @slow.divide(x.slow, y.slow, limit)))
}

pub fn Twins.sqrt(edit self, x: Twin, limit: Int) -> Twin fails Problem {
  fast = attempt(() => @fast.sqrt(x.fast, limit))
  @keep_or_fail(fast, attempt(() => @slow.sqrt(x.slow, limit)))
}

pub fn Twins.rescale(edit self, x: Twin, limit: Int) -> Twin fails Problem {
  fast = attempt(() => @fast.rescale(x.fast, limit))
  @keep_or_fail(fast, attempt(() => @slow.rescale(x.slow, limit)))
}

pub fn Twins.digit(edit self, x: Twin, index: Int) -> Digit fails Problem {
  fast = attempt(() => @fast.digit(x.fast, index))
  @agreed(fast, attempt(() => @slow.digit(x.slow, index)))
}

// Returns the digits and the exponent.
pub fn Twins.prefix(edit self, x: Twin, count: Int) -> (List<Digit>, Int) fails Problem {
  fast = attempt(() => {
    prefix = @fast.prefix(x.fast, count)
    (prefix.digits, Int(prefix.exponent))
  })

  slow = attempt(() => {
    prefix = @slow.prefix(x.slow, count)
    (prefix.digits, Int(prefix.exponent))
  })

  @agreed(fast, slow)
}

pub fn Twins.compare(edit self, x: Twin, y: Twin, limit: Int) -> Order fails Problem {
  fast = attempt(() => @fast.compare(x.fast, y.fast, limit))
  @agreed(fast, attempt(() => order_of(@slow.compare(x.slow, y.slow, limit))))
}

pub fn Twins.sign(edit self, x: Twin, limit: Int) -> Order fails Problem {
  fast = attempt(() => @fast.sign(x.fast, limit))
  @agreed(fast, attempt(() => order_of(@slow.sign(x.slow, limit))))
}

pub fn Twins.least(edit self, xs: [Twin], limit: Int) -> List<Int> fails Problem {
  fast = attempt(() => @fast.least(xs.map(x => x.fast), limit))
  @agreed(fast, attempt(() => @slow.least(xs.map(x => x.slow), limit)))
}

// Each call has checked that the two versions agree on this.
pub fn Twins.digits_computed(self) -> Int { @fast.digits_computed() }

// Checks that each number has given as many digits as its twin, and that they're the same ones.
pub fn Twins.expect_same_digits(edit self) {
  for x in copy @numbers {
    count = @slow.digits_known(x.slow)
    expect @fast.digits_known(x.fast) == count
    if count > 0 { _ = @prefix(x, count) }
  }
}

fn order_of(order: plain.Order) -> Order {
  Order.from_name(order.name) else panic("the two versions have the same orders")
}

type Attempt<T> = gave(T) | failed(Problem)

fn attempt<T>(call: fn() -> T fails Problem) -> Attempt<T> {
  value = call() catch problem { return :failed(problem) }
  :gave(value)
}

fn Twins.agreed<T: Equal>(self, take fast: Attempt<T>, slow: Attempt<T>) -> T fails Problem {
  expect fast == slow
  expect @fast.digits_computed() == @slow.digits_computed()
  match take fast {
    :gave(value) => value
    :failed(problem) => fail problem
  }
}

fn Twins.keep(edit self, fast: msdf.Number, slow: plain.Number) -> Twin {
  expect @fast.digits_computed() == @slow.digits_computed()
  @numbers.push(Twin { fast, slow })
  Twin { fast, slow }
}

fn Twins.keep_or_fail(edit self, fast: Attempt<msdf.Number>, slow: Attempt<plain.Number>) -> Twin
    fails Problem {
  match (fast, slow) {
    (:gave(x), :gave(y)) => @keep(x, y)
    (:failed(one), :failed(other)) => @agreed<Twin>(:failed(one), :failed(other))
    else => panic("only one of the two versions failed")
  }
}
