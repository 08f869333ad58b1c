// A worker doesn't linger while a caller is waiting for the backlog. These check that it does again
// afterward, since callers that stream are about three times slower if it doesn't.

import keyorder { Executor }
import sim
import tasks

locked port Jobs = Executor<Int, Int>

shared type CountingClock { reading_count: Int = 0 }

CountingClock is Clock {
  forward now, monotonic_micros

  fn monotonic(edit self) -> MonotonicTime {
    @reading_count += 1
    Clock.monotonic()
  }
}

with Jobs = keyorder.new<Int, Int>()

// Enough for a worker to linger, and too few for a batch that's worth its while.
fn submit_jobs() {
  for id in 0..300 { keyorder.submit(Jobs, [id], id) }
}

// Runs every job, and returns whether the worker lingered before the first. If so, it has read the
// clock over and over by then.
fn does_worker_linger() -> Bool {
  var first_count: Int? = none
  with Clock = CountingClock {} {
    tasks.limit_waits(1s, () => keyorder.work(Jobs, (edit _) => {
      first_count = first_count else Clock.reading_count
      :done
    })) catch :timed_out {}
  }

  (first_count else panic("no job ran")) > 100
}

test "a worker lingers again once a wait for the backlog has timed out" {
  sim.set_max_delay(0ms)
  submit_jobs()
  expect tasks.limit_waits(1s, () => keyorder.wait_for_backlog(Jobs, 0)) fails :timed_out
  expect does_worker_linger()
}

fn wait_until_stopped(at_most: Size) {
  tasks.isolated(
    () => tasks.cancel_when(
      () => keyorder.wait_for_backlog(Jobs, at_most),
      () => {
        if tasks.sleep(1s) is :woke { panic("a bad request") }
      },
    )
  )
}

test "a worker lingers again once a caller that was waiting has been stopped" {
  sim.set_max_delay(0ms)
  sim.allow_panics(1)
  submit_jobs()
  expect wait_until_stopped(0) fails tasks.StopReport { .. }
  expect does_worker_linger()
}

// A wait begins after `delay` seconds. Unless it stays, it's given up a second later.
data Wait { delay: Few, at_most: Backlog, ending: Ending }
type Few = Int where 0 <= it <= 3
type Ending = stays | times_out | is_canceled | is_stopped

table Backlog | size: Size {
  empty       | 0
  half        | 150
  whole       | 300
}

// Returns whether the backlog was reached.
fn Wait.run(self) -> Bool {
  _ = tasks.sleep(1s * @delay)
  match @ending {
    :stays => keyorder.wait_for_backlog(Jobs, @at_most.size)
    :times_out => tasks.limit_waits(1s, () => keyorder.wait_for_backlog(Jobs, @at_most.size))
    :is_canceled => tasks.cancel_when(
      () => keyorder.wait_for_backlog(Jobs, @at_most.size),
      () => _ = tasks.sleep(1s),
    )
    :is_stopped => wait_until_stopped(@at_most.size)
  } catch _ {
    return false
  }

  true
}

test "just the callers that still wait keep a worker from lingering, and all of those are woken" (
  waits: List<Wait>,
) {
  sim.set_max_delay(0ms)
  sim.allow_panics(waits.size)
  submit_jobs()
  (reached, has_lingered) = tasks.all(
    () => tasks.map(waits, wait => wait.run()),
    () => {
      _ = tasks.sleep(10s)
      does_worker_linger()
    },
  )

  expect has_lingered == not waits.any(wait => wait.ending is :stays and wait.at_most is not :whole)
  expect reached == waits.map(wait => wait.ending is :stays or wait.at_most is :whole)
}
