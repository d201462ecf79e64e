// Runs a script's work under limits, and logs what goes wrong. Each limit on CPU time should be
// five or more times what the work takes, so that a busy machine doesn't trip it.

import tasks

const unlimited = Size.max_items()

// Returns the work's result, or none if it panicked or went over a limit.
pub fn result_within<Result: Copy + Owned>(
  label: Str,
  cpu: Duration,
  memory: Int = unlimited,
  work: fn() -> Result,
) -> Result? {
  limits = tasks.Limits { cpu: :total(cpu), memory }
  tasks.isolated(limits: limits, () => work()) catch tasks.StopReport(report) {
    Log.line("{label}: {report}")
    return none
  }
}

// Returns `is_right`, and logs it if it's false.
pub fn verdict(label: Str, is_right: Bool) -> Bool {
  if not is_right { Log.line("{label}: the answer is wrong") }
  is_right
}

// Whether the work says, within the limits, that its answer is right.
pub fn passes(label: Str, cpu: Duration, memory: Int = unlimited, work: fn() -> Bool) -> Bool {
  result_within(label, cpu, memory, () => work()) is some(is_right) and verdict(label, is_right)
}
