import sim

// `work` is how long each attempt holds its worker. The first `retries` attempts ask for a pause.
data Job { id: Int, work: Duration = 0s, retries: Int = 0, pause: Duration = 1s }

locked port Jobs = Executor<Char, Job>

// One call of the handler. Times count from the start of the test.
data Attempt { id: Int, began: Duration, is_done: Bool }

// Records the attempts, in the order that they began.
locked port Diary = Attempts { record, all }
type Attempts { start: MonotonicTime, attempts: List<Attempt> = [] }

fn Attempts.record(edit self, id: Int, now: MonotonicTime, is_done: Bool) {
  @attempts.push(Attempt { id, began: now - @start, is_done })
}

fn Attempts.all(self) -> List<Attempt> { @attempts }

with Jobs = Executor<Char, Job>.new(4), Diary = Attempts { start: Clock.monotonic() }

fn handle(edit job: Job) -> Outcome {
  Diary.record(job.id, Clock.monotonic(), job.retries == 0)
  if job.work > 0s { _ = tasks.sleep(job.work) }
  if job.retries == 0 { return :done }
  job.retries -= 1
  :retry_after(job.pause)
}

// Returns each attempt's job, and the second in which it began.
fn timeline() -> List<(Int, Int)> { Diary.all().map(each => (each.id, each.began.seconds())) }

test "a run with no jobs ends" {
  simulate(only: [], () => run(Jobs, 3, handle, () => {}))
  expect Diary.all().is_empty()
}

test "jobs on one key take turns, while another key's job runs beside them" {
  sim.set_max_delay(0ms)
  run(Jobs, 3, handle, () => {
    Jobs.submit(['a'], Job { id: 1, work: 10s })
    Jobs.submit(['a', 'b'], Job { id: 2, work: 10s })
    Jobs.submit(['b'], Job { id: 3 })
    Jobs.submit(['c'], Job { id: 4, work: 15s })
  })

  expect timeline().sorted() == [(1, 0), (2, 10), (3, 20), (4, 0)]
  expect Jobs.unfinished_count() == 0 and Jobs.active_key_count() == 0
}

test "a paused job holds its key, but not the only worker" {
  sim.set_max_delay(0ms)
  run(Jobs, 1, handle, () => {
    Jobs.submit(['a'], Job { id: 1, retries: 2, pause: 10s })
    Jobs.submit(['a'], Job { id: 2 })
    _ = tasks.sleep(5s)
    Jobs.submit(['b'], Job { id: 3 })
  })

  expect timeline() == [(1, 0), (3, 5), (1, 10), (1, 20), (2, 20)]
}

test "a sleeping worker retries a job on time, while the one that paused it is busy" {
  sim.set_max_delay(0ms)
  run(Jobs, 2, handle, () => {
    _ = tasks.sleep(1s)
    Jobs.submit(['a'], Job { id: 1, work: 1s, retries: 1, pause: 3s })
    _ = tasks.sleep(2s)
    Jobs.submit(['b'], Job { id: 2, work: 60s })
  })

  expect timeline() == [(1, 1), (2, 3), (1, 5)]
}

test "a busy key gives up the only worker after one turn" {
  sim.set_max_delay(0ms)
  run(Jobs, 1, handle, () => {
    for id in 1..=12 { Jobs.submit(['a'], Job { id, work: 2s }) }
    _ = tasks.sleep(3s)
    Jobs.submit(['b'], Job { id: 99 })
  })

  expect Diary.all().map(each => each.id) == [1, 2, 3, 4, 5, 99, 6, 7, 8, 9, 10, 11, 12]
}

test "a run waits for the jobs that handlers submit" {
  Jobs.submit(['a'], Job { id: 3 })
  simulate(
    only: [],
    () => run(
      Jobs,
      2,
      (edit job) => {
        if job.id > 0 { Jobs.submit(['a', 'b'], Job { id: job.id - 1 }) }
        handle(edit job)
      },
      () => {},
    ),
  )

  expect Diary.all().map(each => each.id) == [3, 2, 1, 0]
}

data Broken {}

test "a job that fails stops the run, and is still first on its key in the next one" {
  for id in 1..=4 { Jobs.submit(['a'], Job { id }) }
  expect simulate(
    only: [],
    () => run(
      Jobs,
      2,
      (edit job) => {
        if job.id == 3 { fail Broken {} }
        handle(edit job)
      },
      () => {},
    ),
  ) fails Broken {}
  expect Diary.all().map(each => each.id) == [1, 2] and Jobs.unfinished_count() == 2

  run(Jobs, 2, handle, () => {})
  expect Diary.all().map(each => each.id) == [1, 2, 3, 4]
}

test "a body that fails stops the run, and loses no job" {
  expect simulate(only: [], () => run(Jobs, 2, handle, () => {
    for id in 1..=3 { Jobs.submit(['a'], Job { id, work: 1s }) }
    fail Broken {}
  })) fails Broken {}

  run(Jobs, 2, handle, () => {})
  expect Diary.all().map(each => each.id) == [1, 2, 3]
}

test "a deadline stops a run partway through a turn" {
  sim.set_max_delay(0ms)
  for id in 1..=5 { Jobs.submit(['a'], Job { id, work: 2s }) }
  expect tasks.limit_waits(
    5s,
    () => run(Jobs, 2, handle, () => {}),
  ) fails tasks.CancelReason.timed_out
  expect timeline() == [(1, 0), (2, 2), (3, 4)] and Jobs.unfinished_count() == 2
}

test "a job that pauses forever is never run again, and a deadline still ends the run" {
  Jobs.submit(['a'], Job { id: 1, retries: 1, pause: forever })
  expect tasks.limit_waits(
    24h,
    () => run(Jobs, 2, handle, () => {}),
  ) fails tasks.CancelReason.timed_out
  expect Diary.all().size == 1 and Jobs.unfinished_count() == 1
}

test "a pause of no time, or less, only lets the other ready jobs go first" {
  Jobs.submit(['a'], Job { id: 1, retries: 1, pause: each(0s, -1s) })
  Jobs.submit(['b'], Job { id: 2 })
  run(Jobs, 1, handle, () => {})
  expect timeline() == [(1, 0), (2, 0), (1, 0)]
}
