// Checks that listing a Number again costs next to nothing, whatever the limit.
import msdf { Calculator, Number }
import tasks

const size = 100_000

// Each call takes a fraction of a second, so this leaves room for a slow machine.
const limits = tasks.Limits { cpu: :total(3s), memory: 100_000_000 }

data Wrong { result: Text }

fn check(name: Str, is_right: concurrent fn() -> Bool fails msdf.Problem) {
  passed = tasks.isolated(limits, is_right) catch tasks.StopReport(report) {
    fail Wrong { result: "{name} was stopped, as {report.reason}" }
  }

  if not passed { fail Wrong { result: name } }
}

fn tenths(edit math: Calculator) -> List<Number> {
  pair = [math.decimal("0.1"), math.decimal("0.10")]
  List.filled_by(size, at => pair[at % 2])
}

fn check_tenths(limit: Int) {
  check("sorting two tenths to {limit} digits", () => {
    var math = Calculator()
    groups = math.least_first(tenths(edit math), size, limit)
    groups == [List.filled_by(size, at => at)] and math.digits_computed() == 2 * limit
  })

  check("the least of two tenths to {limit} digits", () => {
    var math = Calculator()
    positions = math.least(tenths(edit math), limit)
    positions == List.filled_by(size, at => at) and math.digits_computed() == 2 * limit
  })
}

fn main() {
  check_tenths(10_000)
  check_tenths(100_000)
}
