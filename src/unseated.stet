// How a worker runs jobs without batches. That's every worker if `is_batched` is false, and
// otherwise any that finds every seat taken.
//
// A seated worker's desk is behind a lock of its own, so turns have to be carried to it and back.
// An unseated worker's desk is inside the board, and so behind the same lock as the schedule:
// - `Board.deal_turn` moves one turn straight from the schedule to the desk.
// - `run_turn` borrows that turn's jobs, one at a time.
// - The board clears the desk straight into the schedule, when the worker next comes or has gone.
//
// So the worker carries none of its turns, and needs no receipt. Its memory holds just the job that
// it's running, which is all that a stop can cost. With only one turn, it needs no recall either.

import tasks
import ../keyorder { Executor, Outcome }
import ./board { the_board }
import ./desk { Desk, Next }
import ./lean_map { LeanMap }
import ./roster { WorkerId }
import ./schedule { Report }
import ./turns { Turns }

pub type UnseatedDesks<K: Owned, J: Owned> {
  desks: LeanMap<WorkerId, Box<Desk<K, J>>> = LeanMap.new(),
}

pub fn UnseatedDesks.new() -> UnseatedDesks<K, J> { UnseatedDesks {} }

pub fn UnseatedDesks.fill(edit self, worker: WorkerId, take turn: Turns<K, J>) {
  @desks.entries.get_or_insert_by(worker, () => Box.of(Desk.new())).fill(turn)
}

pub inline fn UnseatedDesks.of(self, worker: WorkerId) -> edit Desk<K, J> {
  @desks.entries.get(worker) else panic("a desk is filled first")
}

// This does nothing for a worker that has no desk here.
pub fn UnseatedDesks.clear(edit self, worker: WorkerId, edit report: Report<K, J>) {
  if edit @desks.entries.get(worker) is some(desk) { desk.clear(edit report) }
}

// Clears the desk of a worker that has gone, and forgets it.
pub fn UnseatedDesks.remove(edit self, worker: WorkerId, edit report: Report<K, J>) {
  @clear(worker, edit report)
  _ = @desks.remove(worker)
}

// Runs the turn on the worker's desk, until it ends or pauses or the worker is canceled.
pub fn run_turn<K: Key + Copy + Owned, J: Owned>(
  executor: port Executor<K, J>,
  worker: WorkerId,
  handle: fn(edit J) -> Outcome,
) uses tasks, Clock {
  var next = Next.same_turn
  while next is :same_turn and tasks.may_wait() {
    var job = executor.lend_unseated(the_board, worker)
    if handle(edit job) is :retry_after(delay) {
      return executor.pause_unseated(the_board, worker, job, Clock.monotonic() + delay)
    }

    // The job's own cleanup, if it has one, runs before its keys can pass on.
    _ = take job
    next = executor.finish_unseated(the_board, worker)
  }
}
