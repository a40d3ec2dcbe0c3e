// Runs work so that the runtime, if it runs out of memory, stops only that work.
import tasks
import ./refusal { Refusal }

// Runs `work` with a heap of its own. A task keeps what it has freed for some seconds, which is too
// much if it's a connection's task, and there are a thousand of those.
pub fn run_or_refuse<R: Copy + Owned, E: Copy>(work: concurrent fn() -> R fails E | Refusal) -> R {
  tasks.isolated(work) catch tasks.StopReport(report) {
    if report.had_side_effect { panic("it was stopped partway") }
    fail Refusal.try_later
  }
}

// Returns false if `work` was stopped for want of memory before it had changed anything. That can
// happen however much there was at its start, since passwords are hashed on other cores.
pub fn try_once(work: concurrent fn()) -> Bool {
  tasks.isolated(work) catch report {
    if report.reason is :memory and not report.had_side_effect { return false }
    panic("it was stopped partway, or by a bug")
  }

  true
}
