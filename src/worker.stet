// The loop that each worker runs.

import tasks
import ../keyorder { Executor, Outcome }
import ./board { Order, Report, Worker, the_board }
import ./schedule { Turn }

pub fn work<K: Key + Copy + Owned, J: Owned>(
  executor: port Executor<K, J>,
  handle: fn(edit J) -> Outcome,
) fails tasks.CancelReason uses tasks, Clock {
  me = executor.enroll(the_board)
  var reports = List<Report<K, J>>()
  while not tasks.is_canceled() {
    var order = executor.exchange(the_board, me, reports, Clock.monotonic())
    if order is :sleep(_) { order = search_then_sleep(executor, me) }
    reports = match take order {
      :leave => return executor.leave(the_board, me, [], Clock.monotonic())
      :sleep(_) => []
      :run(turns, last_seat) => {
        own = run_batch(executor, me, turns, handle)
        with_stalled_turns(executor, me, last_seat, own)
      }
    }
  }

  executor.leave(the_board, me, reports, Clock.monotonic())
  fail tasks.cancel_reason() else panic("a cancel has a reason")
}

// Returns everything in the trays to the board, and sleeps only if there's still nothing to run.
// The watch begins first, so a tray that is filled after the search isn't missed.
fn search_then_sleep<K: Key + Copy + Owned, J: Owned>(
  executor: port Executor<K, J>,
  me: Worker,
) -> Order<K, J> uses tasks, Clock {
  me.has_news.watch(watch => {
    var found = List<Report<K, J>>()
    for seat in 1..=executor.last_seat(the_board) { found.append(executor.empty_tray(seat)) }
    order = executor.exchange(the_board, me, found, Clock.monotonic())
    if order is :sleep(alarm) {
      _ = watch.wait(if alarm is some(time) { time - Clock.monotonic() } else { forever })
    }

    order
  })
}

// Adds the contents of any tray that has fallen behind to a worker's own reports. They go first, so
// that the jobs that they free get ahead of this worker's keys.
fn with_stalled_turns<K: Key + Copy + Owned, J: Owned>(
  executor: port Executor<K, J>,
  me: Worker,
  last_seat: Int,
  take own: List<Report<K, J>>,
) -> List<Report<K, J>> {
  // A tray that keeps pace is passed about once by each other worker.
  patience = 2 * last_seat
  var found = List<Report<K, J>>()
  for seat in 1..=last_seat {
    if seat != me.seat { found.append(executor.pass_tray(seat, patience)) }
  }

  if found.is_empty() { return own }
  found.append(own)
  found
}

// Runs the turns, which are last first, apart from any that another worker takes away meanwhile.
fn run_batch<K: Key + Copy + Owned, J: Owned>(
  executor: port Executor<K, J>,
  me: Worker,
  take turns: List<Turn<K, J>>,
  handle: fn(edit J) -> Outcome,
) -> List<Report<K, J>> uses tasks, Clock {
  first = turns.pop() else panic("a batch isn't empty")
  if turns.is_empty() { return [run_turn(first, handle)] }

  seat = me.seat else panic("a worker with no tray is dealt one turn")
  executor.fill_tray(seat, turns)

  // A worker may have searched this tray and gone to sleep while these turns were on their way to
  // it.
  me.has_news.wake_all()

  var report = run_turn(first, handle)
  while executor.next_in_tray(seat, report) is some(turn) { report = run_turn(turn, handle) }
  executor.empty_tray(seat)
}

// Runs a turn's jobs until they're all done, one pauses or the worker is canceled.
fn run_turn<K: Key + Copy + Owned, J: Owned>(
  take turn: Turn<K, J>,
  handle: fn(edit J) -> Outcome,
) -> Report<K, J> uses tasks, Clock {
  // In a canceled task, every wait in the handler would end at once. `is_canceled` wouldn't find
  // out, because a cancel only arrives at a wait, and a handler may have none. `yield_now` would,
  // but takes 40 ns to this call's 12.
  while tasks.may_wait() {
    match handle(edit turn.job) {
      :done => if not turn.advance() { return :finished(turn) }
      :retry_after(delay) => return :paused(turn, Clock.monotonic() + delay)
    }
  }

  :unfinished(turn)
}
