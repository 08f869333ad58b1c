// The loop that each worker runs.

import tasks
import ../keyorder { Executor, Outcome }
import ./board { Order, Worker, min_batch_limit, the_board, tray_at }
import ./schedule { Report }
import ./tray { Ending, Tray }
import ./turns { Turns }

// A worker asks for as many turns as it ran in `batch_time` last time, within limits. A visit
// to the board can take 10 us if a caller is busy there, but a batch keeps its keys until it ends.
const batch_time = 200us
const max_batch_limit = 1024

// A worker may spend about half as long on the schedule's steps as on jobs, even with enough turns
// ready. Otherwise the keys of slow jobs could be kept long after they were idle.
const min_spare_steps = 8
const job_time_per_spare_step = 20us

const linger_time = 100us

pub fn work<K: Key + Copy + Owned, J: Owned>(
  executor: port Executor<K, J>,
  handle: fn(edit J) -> Outcome,
) fails tasks.CancelReason uses tasks, Clock {
  var me = executor.enroll(the_board), report = Report<K, J> {}, now = Clock.monotonic()
  while not tasks.is_canceled() {
    var order = executor.exchange(the_board, edit me, replace(edit report, Report {}), now)
    if order is :sleep(_) { order = search_then_sleep(executor, edit me) }
    match take order {
      :leave => return executor.leave(the_board, me, Report {}, Clock.monotonic())
      :sleep(_) => now = Clock.monotonic()
      :linger => now = linger()
      :run(batch, last_seat) => {
        began = Clock.monotonic()
        (own, turn_count) = run_batch(executor, me, batch, handle)
        now = Clock.monotonic()
        me.batch_limit = next_batch_limit(turn_count, now - began)
        me.spare_steps = min_spare_steps + (now - began).micros() / job_time_per_spare_step.micros()

        // These go first, so that the jobs that they free get ahead of this worker's keys.
        report = stalled_turns(executor, me, last_seat)
        report.add(own)
      }
    }
  }

  executor.leave(the_board, me, report, Clock.monotonic())
  fail tasks.cancel_reason() else panic("a cancel has a reason")
}

// This spins, since a sleep this short would take twice as long, and would be a system call. The
// count is for a simulated clock, which stands still.
fn linger() -> MonotonicTime uses Clock {
  var now = Clock.monotonic()
  ends = now + linger_time
  for _ in 0..5000 {
    if now >= ends { break }
    now = Clock.monotonic()
  }

  now
}

fn next_batch_limit(turn_count: Int, elapsed: Duration) -> Int {
  claim 64 <= result <= 1024

  (turn_count * batch_time.micros() / max(elapsed.micros(), 1)).clamp(
    min_batch_limit, max_batch_limit,
  )
}

// Returns everything in the trays to the board, and sleeps only if there's still nothing to run.
// The watch begins first, so a tray that is filled after the search isn't missed.
fn search_then_sleep<K: Key + Copy + Owned, J: Owned>(
  executor: port Executor<K, J>,
  edit me: Worker,
) -> Order<K, J> uses tasks, Clock {
  has_news = me.has_news
  has_news.watch(watch => {
    var found = Report<K, J> {}
    for seat in 1..=executor.last_seat(the_board) { executor.empty_tray(tray_at(seat), edit found) }
    order = executor.exchange(the_board, edit me, found, Clock.monotonic())
    if order is :sleep(alarm) {
      _ = watch.wait(if alarm is some(time) { time - Clock.monotonic() } else { forever })
    }

    order
  })
}

// Takes the contents of any tray that has fallen behind.
fn stalled_turns<K: Key + Copy + Owned, J: Owned>(
  executor: port Executor<K, J>,
  me: Worker,
  last_seat: Int,
) -> Report<K, J> {
  // A tray that keeps pace is passed about once by each other worker.
  patience = 2 * last_seat
  var found = Report<K, J> {}
  for seat in 1..=last_seat {
    if seat != me.seat { executor.pass_tray(tray_at(seat), patience, edit found) }
  }

  found
}

// Runs the turns, apart from any that another worker takes away meanwhile. Also returns how many
// it ran.
fn run_batch<K: Key + Copy + Owned, J: Owned>(
  executor: port Executor<K, J>,
  me: Worker,
  take batch: Turns<K, J>,
  handle: fn(edit J) -> Outcome,
) -> (Report<K, J>, Int) uses tasks, Clock {
  var hand = List<J>(), report = Report<K, J> {}
  if batch.size == 1 {
    // Nothing can be stranded behind a single turn, so this tray needs no lock.
    var tray = Tray<K, J>.new()
    tray.fill(batch, edit hand)
    _ = tray.next(run_turn(edit hand, handle), edit hand)
    tray.empty(edit report)
    return (report, 1)
  }

  at = tray_at(me.seat else panic("a worker with no tray is dealt one turn"))
  executor.fill_tray(at, batch, edit hand)

  // A worker may have searched this tray and gone to sleep while these turns were on their way to
  // it.
  me.has_news.wake_all()

  var turn_count = 1
  while executor.next_in_tray(at, run_turn(edit hand, handle), edit hand) { turn_count += 1 }
  executor.empty_tray(at, edit report)
  (report, turn_count)
}

// Runs a turn's jobs until they're all done, one pauses or the worker is canceled.
inline fn run_turn<J: Owned>(edit hand: List<J>, handle: fn(edit J) -> Outcome) -> Ending
    uses tasks, Clock {
  // In a canceled task, every wait in the handler would end at once. `is_canceled` wouldn't find
  // out, because a cancel only arrives at a wait, and a handler may have none. `yield_now` would,
  // but takes 40 ns to this call's 12.
  while tasks.may_wait() {
    match handle(edit hand[hand.size - 1]) {
      :done => _ = hand.pop()
      :retry_after(delay) => return :paused(Clock.monotonic() + delay)
    }

    if hand.is_empty() { return :finished }
  }

  :canceled
}
