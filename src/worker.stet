// The loop that each worker runs.

import tasks
import ../keyorder { Executor, Outcome }
import ./board { Order, Report }
import ./schedule { Turn }

pub fn work<K: Key + Copy + Owned, J: Owned>(
  executor: port Executor<K, J>,
  handle: fn(edit J) -> Outcome,
) fails tasks.CancelReason uses tasks, Clock {
  var order = Order<K, J>.sleep(none)
  while not is_canceled() {
    order = match take order {
      :leave => return
      :sleep(_) => ask_then_sleep(executor)
      :run(turn) => executor.exchange(run_turn(turn, handle), Clock.monotonic())
    }
  }

  if take order is :run(turn) { executor.give_back(:unfinished(turn), Clock.monotonic()) }
  fail tasks.cancel_reason() else panic("a cancel has a reason")
}

// The watch begins before the question, so a wake that follows the answer isn't missed.
fn ask_then_sleep<K: Key + Copy + Owned, J: Owned>(executor: port Executor<K, J>) -> Order<K, J>
    uses tasks, Clock {
  executor.news().watch(watch => {
    order = executor.exchange(none, Clock.monotonic())
    if order is :sleep(alarm) {
      _ = watch.wait(if alarm is some(time) { time - Clock.monotonic() } else { forever })
    }

    order
  })
}

// Runs a turn's jobs until they're all done, one pauses or the worker is canceled.
fn run_turn<K: Key + Copy + Owned, J: Owned>(
  take turn: Turn<K, J>,
  handle: fn(edit J) -> Outcome,
) -> Report<K, J> uses tasks, Clock {
  loop {
    match handle(edit turn.job) {
      :done => if not turn.advance() { return :finished(turn) }
      :retry_after(delay) => return :paused(turn, Clock.monotonic() + delay)
    }

    if is_canceled() { return :unfinished(turn) }
  }
}

// Ask this before each job, since in a canceled task every wait in the handler would end at once.
// It yields because a cancel only arrives at a wait or a yield, and a handler may have neither.
fn is_canceled() -> Bool uses tasks { not tasks.yield_now() }
