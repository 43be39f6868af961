// How a script in test/ says that a result is wrong.
import msdf
import tasks

pub data Wrong { result: Text }

pub fn check(name: Str, is_right: Bool) {
  if not is_right { fail Wrong { result: name } }
}

// Makes a check that also has to keep to limits on time and memory.
pub fn check_within(
  name: Str,
  limits: tasks.Limits,
  is_right: concurrent fn() -> Bool fails msdf.Problem,
) {
  passed = tasks.isolated(limits, is_right) catch tasks.StopReport(report) {
    fail Wrong { result: "{name} was stopped, as {report.reason}" }
  }

  check(name, passed)
}
