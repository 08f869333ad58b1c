// The loop that each worker thread runs.

import tasks
import ../keyorder { Executor, Outcome }
import ./schedule { Turn }

// How a worker gives a turn back.
pub type Report<K: Key + Copy + Owned, J: Owned> =
  | finished(Turn<K, J>)
  | paused(Turn<K, J>, MonotonicTime)
  | unfinished(Turn<K, J>)

// What the executor tells a worker. `wait` means that jobs are unfinished but none is ready, and
// holds the end of the first pause. `idle` means that every job is done.
pub type Order<K: Key + Copy + Owned, J: Owned> = run(Turn<K, J>) | wait(MonotonicTime?) | idle

// What the workers of one run share, apart from the executor, which can outlast them.
pub locked port Crew = StopFlag { set_stopping, is_stopping }
pub data StopFlag { is_set: Bool = false }

fn StopFlag.set_stopping(edit self) { @is_set = true }

fn StopFlag.is_stopping(self) -> Bool { @is_set }

// Has the workers return once every job is done.
pub fn stop_when_idle<K: Key + Copy + Owned, J: Owned>(executor: port Executor<K, J>)
    uses tasks, Crew {
  Crew.set_stopping()
  executor.news().wake_all()
}

pub fn work<K: Key + Copy + Owned, J: Owned, E>(
  executor: port Executor<K, J>,
  handle: concurrent fn(edit J) -> Outcome fails E,
) fails E | tasks.CancelReason uses tasks, Clock, Crew {
  while wait_for_turn(executor) is some(first) {
    var order = Order<K, J>.run(first)
    while take order is :run(dealt) {
      var turn = take dealt
      pause_end = run_turn(edit turn, handle) catch failure {
        executor.give_back(:unfinished(turn), Clock.monotonic())
        fail failure
      }

      report: Report<K, J> = if pause_end is some(ends) {
        :paused(turn, ends)
      } else {
        :finished(turn)
      }

      order = executor.exchange(report, Clock.monotonic())
    }
  }

  // The others may have gone to sleep while this one ran the last job.
  executor.news().wake_all()
}

// Returns none when it's time to stop.
fn wait_for_turn<K: Key + Copy + Owned, J: Owned>(executor: port Executor<K, J>) -> Turn<K, J>?
    fails tasks.CancelReason uses tasks, Clock, Crew {
  news = executor.news()
  loop {
    fail_if_canceled()

    // The watch begins before the questions, so a wake that follows their answers isn't missed. The
    // flag is read first, since jobs may be submitted until it's set.
    next: tasks.Next<Turn<K, J>> = news.watch(watch => {
      is_stopping = Crew.is_stopping()
      alarm = match executor.exchange(none, Clock.monotonic()) {
        :run(turn) => return :ok(turn)
        :idle => if is_stopping { return :done } else { none }
        :wait(pause_end) => pause_end
      }

      _ = watch.wait(if alarm is some(time) { time - Clock.monotonic() } else { forever })
      :not_yet
    })

    match take next {
      :ok(turn) => return turn
      :done => return none
      :not_yet => {}
    }
  }
}

// Runs a turn's jobs until one pauses, and returns when that pause ends, or none if they're all
// done.
fn run_turn<K: Key + Copy + Owned, J: Owned, E>(
  edit turn: Turn<K, J>,
  handle: concurrent fn(edit J) -> Outcome fails E,
) -> MonotonicTime? fails E | tasks.CancelReason uses tasks, Clock {
  loop {
    // In a canceled task, every wait in the handler would end at once.
    fail_if_canceled()
    match handle(edit turn.job) {
      :done => if not turn.advance() { return none }
      :retry_after(delay) => return Clock.monotonic() + delay
    }
  }
}

// A cancel only arrives at a wait or a yield, and a handler may have neither.
fn fail_if_canceled() fails tasks.CancelReason uses tasks {
  if not tasks.yield_now() {
    fail tasks.cancel_reason() else panic("a cancel has a reason")
  }
}
