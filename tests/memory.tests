// Counts the bytes that an executor holds. `active_key_count` can't show that a key is gone, since
// it leaves out the keys that are only due for release.

import keyorder { Executor, Outcome }
import sim
import tasks
import ../src/schedule { Report, Schedule }
import ./support/helpers { bytes_left, pass_time }

data Job { work: Duration = 0s, retries: Int = 0 }

locked port Jobs = Executor<Text, Job>

// An executor may keep this much when it has no jobs. One heavy key takes more.
const idle_bytes = 64 << 10

fn heavy_key(number: Int) -> Text { "{number}".pad_end(2 * idle_bytes) }

fn handle(edit job: Job) -> Outcome {
  pass_time(job.work)
  job.retries -= 1
  if job.retries < 0 { :done } else { :retry_after(1s) }
}

// An isolated task has a heap of its own, which is counted to the byte.
fn counting_bytes<E: Copy>(body: concurrent fn(Meter) fails E) {
  sim.set_max_delay(0ms)
  tasks.isolated(limits: tasks.Limits { memory: 1 << 30 }, () => body(Meter {
    start: bytes_left(),
  }))
}

data Meter { start: Int }

fn Meter.bytes(self) -> Int { @start - bytes_left() }

// Runs one worker, and returns how many bytes are in use after some time. It's then canceled.
fn Meter.bytes_after(self, time: Duration) -> Int {
  (_, bytes) = tasks.all(
    () => tasks.limit_waits(time + 1ms, () => keyorder.work(Jobs, handle)) catch :timed_out {},
    () => {
      _ = tasks.sleep(time)
      @bytes()
    },
  )

  bytes
}

test "a burst leaves no memory behind, even while one key stays active" {
  set_time_limit(120s)
  counting_bytes(meter => with Jobs = keyorder.new<Text, Job>() {
    // This fills the keys, the pauses, the jobs with two keys and one long chain.
    for key in 0..20_000 {
      keyorder.submit(Jobs, ["{key}"], Job { retries: 1 })
      keyorder.submit(Jobs, ["{key}", "busy"], Job {})
    }

    // These two stay, so that none of those is ever empty.
    keyorder.submit(Jobs, ["busy"], Job { retries: 1000 })
    keyorder.submit(Jobs, ["busy", "0"], Job {})
    expect meter.bytes_after(5s) < 2 * idle_bytes and keyorder.unfinished_count(Jobs) == 2
  })
}

test "the room of a long line of arrivals, and then of ready turns, is freed" {
  set_time_limit(120s)
  counting_bytes(meter => {
    var schedule = Schedule<Int, Int>.new(1)
    for job in 0..150_000 { schedule.submit([], job) }
    schedule.catch_up()
    while schedule.ready_count() > 0 { _ = schedule.deal(1000) }
    expect meter.bytes() < idle_bytes and schedule.unfinished_count == 150_000
  })
}

test "the room of a long line of reports is freed once they've taken effect" {
  counting_bytes(meter => {
    var schedule = Schedule<Int, Int>.new(1)
    for key in 0..10_000 { schedule.submit([key], key) }
    schedule.catch_up()
    _ = schedule.deal(10_000)
    report = Report<Int, Int> {
      ended_count: 10_000,
      finished_keys: List.filled_by(10_000, key => [key]),
    }

    schedule.settle(report, Clock.monotonic())
    schedule.catch_up()
    expect meter.bytes() < idle_bytes and schedule.active_key_count() == 0
  })
}

test "a key's memory is freed before the last worker sleeps" {
  counting_bytes(meter => with Jobs = keyorder.new<Text, Job>() {
    keyorder.submit(Jobs, [heavy_key(1)], Job {})
    expect meter.bytes() > idle_bytes
    expect meter.bytes_after(1s) < idle_bytes
    keyorder.close(Jobs)
  })
}

test "a key's memory is freed before the last worker leaves, or is canceled" {
  is_canceled = each(false, true)
  counting_bytes(meter => with Jobs = keyorder.new<Text, Job>() {
    keyorder.submit(Jobs, [heavy_key(1)], Job { work: 2s })
    keyorder.close(Jobs)
    limit = if is_canceled { 1s } else { forever }
    tasks.limit_waits(limit, () => keyorder.work(Jobs, handle)) catch :timed_out {}
    expect meter.bytes() < idle_bytes and keyorder.unfinished_count(Jobs) == 0
  })
}

test "a key's memory is freed soon after its report, though the worker never runs short of jobs" {
  counting_bytes(meter => with Jobs = keyorder.new<Text, Job>() {
    for number in 0..20 { keyorder.submit(Jobs, [heavy_key(number)], Job { work: 1s }) }
    for _ in 0..1000 { keyorder.submit(Jobs, [], Job { work: 1s }) }

    // The first batch has the heavy keys, and ends after 64 s.
    expect meter.bytes_after(70s) < 2 * idle_bytes
    expect keyorder.unfinished_count(Jobs) > 900
  })
}

test "a tray doesn't keep the room of a job with many keys, which paused in it" {
  counting_bytes(meter => with Jobs = keyorder.new<Text, Job>() {
    // Two turns make a batch, which goes in a tray. The retry comes alone, and needs none.
    keyorder.submit(Jobs, [], Job {})
    keyorder.submit(Jobs, List.filled_by(20_000, number => "{number}"), Job { retries: 1 })
    expect meter.bytes_after(5s) < idle_bytes and keyorder.unfinished_count(Jobs) == 0
  })
}

test "the room of the turns that many canceled workers gave back is freed" {
  counting_bytes(meter => with Jobs = keyorder.new<Text, Job>() {
    // Each worker is canceled in its second turn, which has two jobs.
    for id in 0..3000 { keyorder.submit(Jobs, ["{id / 3}"], Job { work: 2s }) }
    keyorder.close(Jobs)
    tasks.each_index(1000, _ => {
      tasks.limit_waits(3s, () => keyorder.work(Jobs, handle)) catch :timed_out {}
    })

    expect keyorder.unfinished_count(Jobs) == 1000
    keyorder.work(Jobs, handle)
    expect meter.bytes() < 2 * idle_bytes and keyorder.unfinished_count(Jobs) == 0
  })
}

test "a key isn't kept for the batch that it was dealt in, once another worker has run its job" {
  counting_bytes(meter => with Jobs = keyorder.new<Text, Job>() {
    keyorder.submit(Jobs, [], Job { work: 1h })
    keyorder.submit(Jobs, [heavy_key(1)], Job {})
    bytes = tasks.cancel_when(
      () => {
        _ = tasks.sleep(1s)
        meter.bytes_after(1s)
      },
      () => keyorder.work(Jobs, handle) catch _ {},
    )

    expect bytes < idle_bytes
  })
}

// Each of the workers is stopped in a job, or asleep if there are too few.
fn stop_workers(worker_count: Int, job_count: Int) {
  for id in 0..job_count { keyorder.submit(Jobs, ["{id}"], Job { work: 1h }) }
  tasks.isolated(
    () => tasks.cancel_when(
      () => tasks.each_index(worker_count, _ => keyorder.work(Jobs, handle)),
      () => if tasks.sleep(1s) is :woke { panic("a bad job") },
    )
  ) catch tasks.StopReport(_) {}
}

// Each job is followed by a task of its own for three seconds, and is then withdrawn.
fn follow_and_withdraw(count: Int, keys_of: concurrent fn(Int) -> List<Text>) {
  tasks.each_index(count, id => keyorder.follow(Jobs, keys_of(id), Job { retries: 100 }, job => {
    _ = tasks.sleep(3s)
    keyorder.withdraw(Jobs, job)
  }))
}

test "thousands of withdrawn jobs leave no memory behind, whether they were waiting, ready or paused" {
  set_time_limit(120s)
  (is_waiting, has_worker) = each((true, true), (false, false), (false, true))
  counting_bytes(meter => with Jobs = keyorder.new<Text, Job>() {
    // This one stays, and is paused once a worker has tried it.
    keyorder.follow(Jobs, ["busy"], Job { retries: 100 }, _ => {})
    tasks.cancel_when(
      () => follow_and_withdraw(5000, id => if is_waiting { ["busy", "{id}"] } else { ["{id}"] }),
      () => if has_worker {
        keyorder.work(Jobs, handle) catch _ {}
      } else {
        _ = tasks.sleep(forever)
      },
    )

    expect meter.bytes() < 2 * idle_bytes
    expect keyorder.unfinished_count(Jobs) == 1 and keyorder.active_key_count(Jobs) == 1
  })
}

test "thousands of urgent jobs leave no memory behind, while another stays" {
  set_time_limit(120s)
  counting_bytes(meter => with Jobs = keyorder.new<Text, Job>() {
    keyorder.follow_urgent(Jobs, ["busy"], Job { retries: 100 }, _ => {})
    keyorder.follow_urgent(Jobs, [heavy_key(1), heavy_key(1)], Job {}, _ => {})
    keyorder.follow_urgent(
      Jobs,
      ["busy", heavy_key(2)],
      Job {},
      job => keyorder.withdraw(Jobs, job),
    )
    for id in 0..5000 {
      keyorder.follow_urgent(Jobs, ["{id / 2}"], Job {}, _ => {})
    }

    expect meter.bytes_after(1s) < idle_bytes and keyorder.unfinished_count(Jobs) == 1
  })
}

test "a thousand stopped followers leave no memory behind, whether or not their jobs had ended" {
  set_time_limit(120s)
  sim.allow_panics(1)
  has_ended = each(false, true)
  counting_bytes(meter => with Jobs = keyorder.new<Text, Job>() {
    tasks.isolated(
      () => tasks.each_index(1000, id => keyorder.follow(Jobs, ["{id}"], Job {}, job => {
        if has_ended { keyorder.withdraw(Jobs, job) }
        if tasks.sleep(1s) is :woke { panic("a bad request") }
      }))
    ) catch tasks.StopReport(_) {}

    expect meter.bytes_after(1s) < idle_bytes and keyorder.unfinished_count(Jobs) == 0
  })
}

test "thousands of stopped workers leave no memory behind" {
  set_time_limit(120s)
  (round_count, worker_count, job_count) = each((1000, 2, 2), (2, 1000, 1000), (2, 1000, 0))
  sim.allow_panics(round_count)
  counting_bytes(meter => with Jobs = keyorder.new<Text, Job>() {
    for _ in 0..round_count { stop_workers(worker_count, job_count) }
    keyorder.close(Jobs)
    keyorder.work(Jobs, handle)
    expect keyorder.abandoned_count(Jobs) == round_count * job_count
    expect meter.bytes() < 2 * idle_bytes
  })
}
