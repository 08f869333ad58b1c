// Cancels workers on loads that are large enough for full blocks, large batches and lingering.

import cores
import keyorder { Executor, Outcome }
import sim
import tasks
import ./support/helpers { counts, pass_time }

data Job { id: Int, keys: List<Int> }

locked port Jobs = Executor<Int, Job>

// Records the jobs in the order that they began, and checks that none begins beside a rival.
locked port Diary = Starts { begin, end, all }
type Starts { ids: List<Int> = [], busy_keys: Set<Int> = Set() }

fn Starts.begin(edit self, job: Job) {
  expect not job.keys.any(key => @busy_keys.has(key))
  @busy_keys.extend(job.keys)
  @ids.push(job.id)
}

fn Starts.end(edit self, job: Job) {
  for key in job.keys { @busy_keys.swap_remove(key) }
}

fn Starts.all(self) -> List<Int> { @ids }

with Jobs = keyorder.new<Int, Job>(4), Diary = Starts {}

// One job in ten names a second key.
fn keys_of(id: Int, key_count: Int) -> List<Int> {
  if id % 10 == 9 { [id % key_count, (id + 1) % key_count] } else { [id % key_count] }
}

fn submit(id: Int, key_count: Int) {
  keys = keys_of(id, key_count)
  keyorder.submit(Jobs, keys, Job { id, keys })
}

fn run(job: Job, time: Duration = 0s) -> Outcome {
  Diary.begin(job)
  pass_time(time)
  Diary.end(job)
  :done
}

fn expect_each_ran_once_in_order(job_count: Int, key_count: Int) {
  ids = Diary.all()
  expect ids.sorted() == List.filled_by(job_count, id => id)
  var latest = List.filled(key_count, -1)
  for id in ids {
    for key in keys_of(id, key_count) { expect replace(edit latest[key], id) < id }
  }

  expect counts(Jobs) == (0, 0)
}

// The first batch has 64 turns, the second the rest of that block and seven more, and the third
// eight. With few keys, the later turns have several jobs.
const stops = [1, 63, 64, 65, 127, 128, 129, 256, 257, 700, 1023, 1024, 1025, 1800, 2999]

test "a worker that's canceled anywhere in a large batch starts no more, and loses none" {
  set_time_limit(120s)
  sim.set_max_delay(0ms)
  (stop, key_count) = (each(stops), each(300, 3001))
  for id in 0..3000 { submit(id, key_count) }
  keyorder.close(Jobs)
  var begun_count = 0
  expect tasks.limit_waits(1s, () => keyorder.work(Jobs, (edit job) => {
    begun_count += 1
    run(job, if begun_count == stop { 1h } else { 0s })
  })) fails tasks.CancelReason.timed_out

  expect begun_count == stop and keyorder.unfinished_count(Jobs) == 3000 - stop
  keyorder.work(Jobs, (edit job) => run(job))
  expect_each_ran_once_in_order(3000, key_count)
}

test "the turns of a canceled batch keep their places, across its blocks" {
  sim.set_max_delay(0ms)
  stop = each(stops)
  for id in 0..3000 { keyorder.submit(Jobs, [id], Job { id, keys: [id] }) }
  keyorder.close(Jobs)
  tasks.limit_waits(1s, () => keyorder.work(Jobs, (edit job) => {
    run(job, if job.id + 1 == stop { 1h } else { 0s })
  })) catch :timed_out {}

  keyorder.work(Jobs, (edit job) => run(job))
  expect Diary.all() == List.filled_by(3000, id => id)
}

// Stalls for an hour at its tenth reading. Only a worker that lingers reads it that often with no
// job to run.
shared type StallingClock { reading_count: Int = 0 }

StallingClock is Clock {
  forward now, monotonic_micros

  fn monotonic(edit self) -> MonotonicTime {
    @reading_count += 1
    if @reading_count == 10 { Sim.delay(3_600_000) }
    Clock.monotonic()
  }
}

test "a worker that's canceled as it lingers starts no job, and loses none" {
  sim.set_max_delay(0ms)
  for id in 0..400 { submit(id, 100) }
  with Clock = StallingClock {} {
    expect tasks.limit_waits(
      1s,
      () => keyorder.work(Jobs, (edit job) => run(job)),
    ) fails tasks.CancelReason.timed_out
  }

  expect Diary.all().is_empty()
  keyorder.close(Jobs)
  keyorder.work(Jobs, (edit job) => run(job))
  expect_each_ran_once_in_order(400, 100)
}

test "workers that are canceled again and again, while a caller streams, keep every rule" {
  set_time_limit(120s)
  simulate(only: [], () => cores.each(4, thread => {
    if thread == 0 {
      for id in 0..1200 {
        if id % 400 == 0 { _ = tasks.sleep(1ms) }
        submit(id, 500)
      }

      return keyorder.close(Jobs)
    }

    // Thread 1 stays to the end, but may be asleep when another is canceled.
    for _ in 0..if thread == 1 { 1 } else { 4 } {
      limit = if thread == 1 { forever } else { 1ms * (1 + Sim.below(3)) }
      tasks.limit_waits(limit, () => keyorder.work(Jobs, (edit job) => {
        run(job, if job.id % 150 == 140 { 2ms } else { 0s })
      })) catch :timed_out {}
    }
  }))

  expect_each_ran_once_in_order(1200, 500)
}
