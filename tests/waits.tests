// A worker doesn't linger while a caller is waiting for the backlog. These check that it does again
// afterward, since callers that stream are about three times slower if it doesn't.

import keyorder { Executor }
import sim
import tasks

locked port Jobs = Executor<Int, Int>

shared type CountingClock { reading_count: Int = 0 }

CountingClock is Clock {
  forward now, monotonic_micros

  fn monotonic(edit self) -> MonotonicTime {
    @reading_count += 1
    Clock.monotonic()
  }
}

with Jobs = keyorder.new<Int, Int>()

// Enough for a worker to linger, and too few for a batch that's worth its while.
fn submit_jobs() {
  for id in 0..300 { keyorder.submit(Jobs, [id], id) }
}

// Runs every job, and returns whether the worker lingered before the first. If so, it has read the
// clock over and over by then.
fn does_worker_linger() -> Bool {
  var first_count: Int? = none
  with Clock = CountingClock {} {
    tasks.limit_waits(1s, () => keyorder.work(Jobs, (edit _) => {
      first_count = first_count else Clock.reading_count
      :done
    })) catch :timed_out {}
  }

  (first_count else panic("no job ran")) > 100
}

test "a worker lingers again once a wait for the backlog has timed out" {
  sim.set_max_delay(0ms)
  submit_jobs()
  expect tasks.limit_waits(1s, () => keyorder.wait_for_backlog(Jobs, 0)) fails :timed_out
  expect does_worker_linger()
}
