// Runs jobs in submission order for each key, while unrelated jobs run on other threads.
//
//     locked port Edits = keyorder.Executor<DocumentId, Edit>
//
//     with Edits = keyorder.new<DocumentId, Edit>() {
//       cores.each(4, thread => {
//         if thread > 0 { return keyorder.work(Edits, apply_edit) }
//         keyorder.submit(Edits, [from, to], Edit.move_page)
//         keyorder.close(Edits)
//       })
//     }
//
// A caller that wants its job's answer, or may have to take the job back, calls `follow`. If the
// job shouldn't wait for the backlog either, it calls `follow_urgent`.

pub module

part operations

import semaphore
import tasks
import ./src/board { Board, Order, Refused, Worker, shelf_at, the_board }
import ./src/chains { max_turn_size }
import ./src/desk { Next }
import ./src/followers { Follower, News }
import ./src/roster { Trip, WorkerId, max_seat_count }
import ./src/shelf { Parcel, Pickup, Shelf }
import ./src/turns { Turns }
import ./src/waits { Wait, WaitId }
import ./src/worker as workers

// Holds the unfinished jobs. K is the type of a key, and J is the type of a job record. Make a
// `locked port` from it, provide that with `new`, and pass the port to the functions below.
pub port type Executor<K: Key + Copy + Owned, J: Owned> { role: Role<K, J> }

// What a handler says of a job. After `retry_after`, the job keeps its keys but not its worker, and
// is run again once that much time has passed, with any changes that the handler made to it.
pub type Outcome = done | retry_after(Duration)

// How a followed job ended. A record has the edits that its handler made. `abandoned` means that
// its worker was stopped, and the record was lost with that.
pub type Fate<J: Owned> = done(J) | withdrawn(J) | abandoned

// Stands for a followed job, inside the block that's given to `follow` or `follow_urgent`.
pub unique type Following { follower: Follower }

// The executor was closed and its last job is done, so no worker is left to run another.
pub data Closed {}

Closed is Shown {
  fn text(self) -> Text { "the executor is closed" }
}

// `turn_size` is the most jobs that a key runs before it goes behind the other ready jobs. No turn
// has more than 1,024, even if this allows it.
//
// Unless `is_batched` is false, workers carry batches of jobs in their own memory, and a limit can
// lose a whole batch. Without batches, a worker holds just the job that it's running, so a stop
// costs that one at most. That's slower, and README.md says by how much.
pub fn new<K: Key + Copy + Owned, J: Owned>(
  turn_size: Int = 16,
  is_batched: Bool = true,
) -> List<Executor<K, J>> uses tasks {
  require turn_size >= 1

  // Only a worker with a seat is dealt batches. src/unseated.stet has the other way of working.
  seat_count = if is_batched { max_seat_count } else { 0 }
  var parts = List.filled_by(shelf_at(seat_count) + 1, _ => Executor<K, J> { role: :unused })
  parts[the_board].role = :board(Box.of(Board.new(min(turn_size, max_turn_size), seat_count)))
  parts
}

// Puts a job behind every unfinished job that shares a key with it, in one step. It never waits, so
// a handler can call it too. Keys may repeat, and a job with no keys waits for no other.
pub fn submit<K: Key + Copy + Owned, J: Owned>(
  executor: port Executor<K, J>,
  keys: [K],
  take job: J,
) fails Closed {
  executor.submit(the_board, keys, job) catch _ { fail Closed {} }
}

// Submits a job as `submit` does, and follows it for the length of `f`, whose result it returns. If
// `f` ends without the fate, in any way, the job carries on without it.
pub fn follow<K: Key + Copy + Owned, J: Owned, R: Owned, E>(
  executor: port Executor<K, J>,
  keys: [K],
  take job: J,
  f: fn(Following) -> R fails E,
) -> R fails Closed | E uses tasks {
  follower = executor.follow(the_board, keys, job) catch _ { fail Closed {} }
  follow_during(executor, follower, f)
}

// Like `follow`, but once the earlier jobs on its keys have ended, the job goes ahead of the
// ordinary jobs that are waiting for a worker. It stays urgent after a pause, and after `f` ends.
// README.md says how long it can still wait.
pub fn follow_urgent<K: Key + Copy + Owned, J: Owned, R: Owned, E>(
  executor: port Executor<K, J>,
  keys: [K],
  take job: J,
  f: fn(Following) -> R fails E,
) -> R fails Closed | E uses tasks, Clock {
  // In `as_cleanup`, a limit on CPU time waits for the workers to be told.
  var unsent: J? = some(job)
  follower = as_cleanup(() => {
    record = unsent.take() else panic("the closure is called once")
    accepted = executor.follow_urgent(the_board, keys, record, Clock.monotonic())
    workers.send_recall(executor)
    accepted
  }) catch _ {
    fail Closed {}
  }

  follow_during(executor, follower, f)
}

fn follow_during<K: Key + Copy + Owned, J: Owned, R: Owned, E>(
  executor: port Executor<K, J>,
  follower: Follower,
  f: fn(Following) -> R fails E,
) -> R fails E uses tasks {
  answer = f(Following { follower }) catch failure {
    _ = executor.stop_following(the_board, follower)
    fail failure
  }

  _ = executor.stop_following(the_board, follower)
  answer
}

// Waits until a followed job's fate is settled, and hands it over. It fails if the caller is
// canceled or past its deadline first, which leaves the job as it was. A fate that's already
// settled is returned even then.
//
// There's only one record, so it panics if it has already returned this job's fate. Don't call it
// in a handler, which may be holding the keys or the worker that the job needs.
pub fn wait_for_fate<K: Key + Copy + Owned, J: Owned>(
  executor: port Executor<K, J>,
  job: Following,
) -> Fate<J> fails tasks.CancelReason uses tasks {
  var news = News<J>.unsettled
  _ = job.follower.has_fate.wait_until(() => {
    news = executor.take_news(the_board, job.follower)
    news is not :unsettled
  })

  match take news {
    :settled(fate) => fate
    :unsettled =>
      fail tasks.cancel_reason() else panic("only a cancel ends a wait that has no timeout")
    :unknown => panic("this job's fate was already taken, or it's another executor's")
  }
}

// Takes back a followed job, so that those behind it go on without it. It never waits, and a
// canceled caller can call it. If the job's handler is running, that attempt is its last, and the
// job is withdrawn only if it asks for a retry. A fate that's settled doesn't change.
pub fn withdraw<K: Key + Copy + Owned, J: Owned>(executor: port Executor<K, J>, job: Following)
    uses tasks {
  as_cleanup(() => if executor.withdraw(the_board, job.follower) { workers.send_recall(executor) })
}

// Passes jobs to `handle`, one at a time, until the executor is closed and every job is done. Call
// it on each thread that is to be a worker.
//
// If the caller is canceled, this starts no more jobs and fails. The jobs that aren't done keep
// their places, for any other worker.
//
// If a panic or a limit stops the caller, the job that it was running is abandoned. That never runs
// again, and its keys pass on once the handler's cleanups have run. The other jobs keep their
// places. README.md says what a limit can cost at the worst moments.
pub fn work<K: Key + Copy + Owned, J: Owned>(
  executor: port Executor<K, J>,
  handle: fn(edit J) -> Outcome,
) fails tasks.CancelReason uses tasks, Clock {
  workers.work(executor, handle)
}

// Waits until at most `at_most` jobs are unfinished, if only for a moment, so other callers may
// have added more by the time that it returns. A caller that could outrun the workers can use this
// to bound their backlog. Don't call it in a handler, whose own job counts.
pub fn wait_for_backlog<K: Key + Copy + Owned, J: Owned>(
  executor: port Executor<K, J>,
  at_most: Size,
) fails tasks.CancelReason uses tasks {
  wait = executor.begin_wait(the_board, at_most) else return
  _ = wait.backlog_fell.wait_until(() => not executor.is_waiting(the_board, wait.id))
  if executor.end_wait(the_board, wait.id) { return }
  fail tasks.cancel_reason() else panic("only a cancel ends a wait that has no timeout")
}

// Has the workers return once every job is done. Until then jobs are still accepted, so that a
// handler can always submit one.
pub fn close<K: Key + Copy + Owned, J: Owned>(executor: port Executor<K, J>) {
  executor.close(the_board)
}

// Counts the jobs that are waiting, running or paused. Workers report in batches, so this may still
// count some that are done.
pub fn unfinished_count<K: Key + Copy + Owned, J: Owned>(executor: port Executor<K, J>) -> Int {
  executor.unfinished_count(the_board)
}

// Counts the keys that those jobs name.
pub fn active_key_count<K: Key + Copy + Owned, J: Owned>(executor: port Executor<K, J>) -> Int {
  executor.active_key_count(the_board)
}

// Counts the jobs that were given up because a panic or a limit stopped their worker. A job is
// counted when it ceases to count as unfinished, which takes another worker.
pub fn abandoned_count<K: Key + Copy + Owned, J: Owned>(executor: port Executor<K, J>) -> Int {
  executor.abandoned_count(the_board)
}
