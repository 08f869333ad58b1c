// Holds all of one worker's jobs but the one that its handler has, which is *lent*.
//
// A worker that's stopped loses whatever is in its own memory. So it's lent one job at a time, and
// another worker can clear its desk.

import ./schedule { Report }
import ./tray { Ending, Tray }
import ./turns { Turns }

pub type Stage = idle | between_jobs | in_job

// Where a worker's next job is.
pub type Next = same_turn | next_turn | next_batch

pub type Desk<K: Owned, J: Owned> {
  tray: Tray<K, J> = Tray.new(),
  // The running turn's jobs that have yet to be lent, last first.
  hand: List<J> = [],
  pub readonly stage: Stage = :idle,
}

pub fn Desk.new() -> Desk<K, J> { Desk {} }

pub fn Desk.fill(edit self, take batch: Turns<K, J>) {
  require @stage is :idle

  @tray.fill(batch, edit @hand)
  @stage = :between_jobs
}

pub inline fn Desk.lend(edit self) -> J {
  require @stage is :between_jobs

  @stage = :in_job
  @hand.pop() else panic("a turn has a job")
}

pub inline fn Desk.finish_job(edit self) -> Next {
  require @stage is :in_job

  if @hand.is_empty() { return @end_turn(:finished) }
  @stage = :between_jobs
  :same_turn
}

// Takes back the job that was lent, with its handler's edits.
pub fn Desk.pause_job(edit self, take job: J, ends: MonotonicTime) -> Next {
  require @stage is :in_job

  @hand.push(job)
  @end_turn(:paused(ends))
}

inline fn Desk.end_turn(edit self, ending: Ending) -> Next {
  has_next = @tray.next(ending, edit @hand)
  @stage = if has_next { :between_jobs } else { :idle }
  if has_next { :next_turn } else { :next_batch }
}

// Moves everything but the running turn into a report.
pub fn Desk.empty(edit self, edit report: Report<K, J>) { @tray.empty(edit report) }

pub fn Desk.pass(edit self, patience: Int, edit report: Report<K, J>) {
  @tray.pass(patience, edit report)
}

// Moves everything into a report, once the worker has stopped running jobs. If it still has one,
// that's abandoned, and counts as done.
pub fn Desk.clear(edit self, edit report: Report<K, J>) {
  // The waiting turns go first, so that ending this one doesn't begin another.
  @empty(edit report)
  if @stage is :idle { return }
  if @stage is :in_job { report.abandoned_count += 1 }
  _ = @end_turn(if @hand.is_empty() { :finished } else { :canceled })
  @empty(edit report)
}
