// Makes checks that have to keep to limits on time and memory.
import msdf
import tasks

pub data Wrong { result: Text }

pub fn check(
  name: Str,
  limits: tasks.Limits,
  is_right: concurrent fn() -> Bool fails msdf.Problem,
) {
  passed = tasks.isolated(limits, is_right) catch tasks.StopReport(report) {
    fail Wrong { result: "{name} was stopped, as {report.reason}" }
  }

  if not passed { fail Wrong { result: name } }
}
