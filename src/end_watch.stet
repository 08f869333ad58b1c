// Notices that a panic or a limit has stopped a worker or a caller, which can't say so itself.

import tasks

// A unit's end is counted in `tasks.end_wake_count` only if it has an end wake. That count is how
// the board knows when to search for the stopped.
pub type EndWatch { unit: tasks.UnitId, wake: tasks.EndWake }

// Watches the caller's unit of work. If that ends before `cancel` is called, `notify` is woken, and
// again once any cleanups have run.
pub fn EndWatch.new(notify: tasks.Notify) -> EndWatch uses tasks {
  EndWatch { unit: tasks.current_unit(), wake: notify.wake_one_at_end() }
}

// This is true even while the unit's cleanups are running.
pub fn EndWatch.has_ended(self) -> Bool uses tasks { @unit.has_ended() }

pub fn EndWatch.cancel(self) uses tasks { @wake.cancel() }
