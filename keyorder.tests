import cores
import sim
import ./src/roster { max_seat_count }

// `work` is how long each attempt holds its worker. The first `retries` attempts ask for a pause.
data Job { id: Int, work: Duration = 0s, retries: Int = 0, pause: Duration = 1s }

locked port Jobs = Executor<Char, Job>

// One call of the handler. Times count from the start of the test.
data Attempt { id: Int, began: Duration, is_done: Bool }

// Records the attempts, in the order that they began.
locked port Diary = Attempts { record, all }
type Attempts { start: MonotonicTime, attempts: List<Attempt> = [] }

fn Attempts.record(edit self, id: Int, now: MonotonicTime, is_done: Bool) {
  @attempts.push(Attempt { id, began: now - @start, is_done })
}

fn Attempts.all(self) -> List<Attempt> { @attempts }

with Jobs = new<Char, Job>(4), Diary = Attempts { start: Clock.monotonic() }

fn handle(edit job: Job) -> Outcome {
  Diary.record(job.id, Clock.monotonic(), job.retries == 0)
  if job.work > 0s { _ = tasks.sleep(job.work) }
  if job.retries == 0 { return :done }
  job.retries -= 1
  :retry_after(job.pause)
}

// Runs `body` beside some workers, and then lets them finish.
fn run<E: Copy>(worker_count: Int, body: concurrent fn() fails E) fails E | tasks.CancelReason {
  cores.each(worker_count + 1, thread => {
    if thread > 0 { return work(Jobs, handle) }
    body()
    close(Jobs)
  })
}

// Returns each attempt's job, and the second in which it began.
fn timeline() -> List<(Int, Int)> { Diary.all().map(each => (each.id, each.began.seconds())) }

test "a run with no jobs ends" {
  simulate(only: [], () => run(3, () => {}))
  expect Diary.all().is_empty()
}

test "jobs on one key take turns, while another key's job runs beside them" {
  sim.set_max_delay(0ms)
  run(3, () => {
    submit(Jobs, ['a'], Job { id: 1, work: 10s })
    submit(Jobs, ['a', 'b'], Job { id: 2, work: 10s })
    submit(Jobs, ['b'], Job { id: 3 })
    submit(Jobs, ['c'], Job { id: 4, work: 15s })
  })

  expect timeline().sorted() == [(1, 0), (2, 10), (3, 20), (4, 0)]
  expect unfinished_count(Jobs) == 0 and active_key_count(Jobs) == 0
}

test "a paused job holds its key, but not the only worker" {
  sim.set_max_delay(0ms)
  run(1, () => {
    submit(Jobs, ['a'], Job { id: 1, retries: 2, pause: 10s })
    submit(Jobs, ['a'], Job { id: 2 })
    _ = tasks.sleep(5s)
    submit(Jobs, ['b'], Job { id: 3 })
  })

  expect timeline() == [(1, 0), (3, 5), (1, 10), (1, 20), (2, 20)]
}

test "a sleeping worker retries a job on time, while the one that paused it is busy" {
  sim.set_max_delay(0ms)
  run(2, () => {
    _ = tasks.sleep(1s)
    submit(Jobs, ['a'], Job { id: 1, work: 1s, retries: 1, pause: 3s })
    _ = tasks.sleep(2s)
    submit(Jobs, ['b'], Job { id: 2, work: 60s })
  })

  expect timeline() == [(1, 1), (2, 3), (1, 5)]
}

test "a busy key gives up the only worker after one turn" {
  sim.set_max_delay(0ms)
  run(1, () => {
    for id in 1..=12 { submit(Jobs, ['a'], Job { id, work: 2s }) }
    _ = tasks.sleep(3s)
    submit(Jobs, ['b'], Job { id: 99 })
  })

  expect Diary.all().map(each => each.id) == [1, 2, 3, 4, 5, 99, 6, 7, 8, 9, 10, 11, 12]
}

test "a turn is as long as the caller chose, up to 1,024 jobs" {
  (turn_size, length) = each((1023, 1023), (1024, 1024), (1025, 1024), (Int.max_value(), 1024))
  with Jobs = new<Char, Job>(turn_size) {
    // The first job is a turn by itself, and the other key's job arrives during the next.
    for id in 0..2000 { submit(Jobs, ['a'], Job { id }) }
    close(Jobs)
    work(Jobs, (edit job) => {
      if job.id == 1 {
        submit(Jobs, ['b'], Job { id: -1 }) catch _ { panic("refused") }
      }

      handle(edit job)
    })
  }

  expect Diary.all().find_where(each => each.id == -1) == 1 + length
}

test "the workers stay for the jobs that handlers submit after close" {
  submit(Jobs, ['a'], Job { id: 3 })
  close(Jobs)
  simulate(only: [], () => cores.each(2, _ => work(Jobs, (edit job) => {
    if job.id > 0 {
      submit(Jobs, ['a', 'b'], Job { id: job.id - 1 }) catch _ { panic("refused") }
    }

    handle(edit job)
  })))

  expect Diary.all().map(each => each.id) == [3, 2, 1, 0]
}

test "after close, a job is accepted only while a worker is sure to run it" {
  submit(Jobs, ['a'], Job { id: 1 })
  close(Jobs)
  submit(Jobs, ['a'], Job { id: 2 })
  work(Jobs, handle)
  expect submit(Jobs, ['a'], Job { id: 3 }) fails Closed {}
  expect Diary.all().map(each => each.id) == [1, 2] and unfinished_count(Jobs) == 0
}

test "a worker that is canceled leaves the rest of its turn to another" {
  sim.set_max_delay(0ms)
  for id in 1..=5 { submit(Jobs, ['a'], Job { id, work: 2s }) }
  close(Jobs)
  cores.each(2, thread => {
    if thread == 0 {
      return tasks.limit_waits(5s, () => work(Jobs, handle)) catch :timed_out {}
    }

    _ = tasks.sleep(1s)
    work(Jobs, handle)
  })

  expect timeline() == [(1, 0), (2, 2), (3, 4), (4, 5), (5, 7)]
}

test "a deadline stops a run partway through a turn" {
  sim.set_max_delay(0ms)
  for id in 1..=5 { submit(Jobs, ['a'], Job { id, work: 2s }) }
  expect tasks.limit_waits(5s, () => run(2, () => {})) fails tasks.CancelReason.timed_out
  expect timeline() == [(1, 0), (2, 2), (3, 4)] and unfinished_count(Jobs) == 2
}

test "a job that pauses forever is never run again, and a deadline still ends the run" {
  submit(Jobs, ['a'], Job { id: 1, retries: 1, pause: forever })
  expect tasks.limit_waits(24h, () => run(2, () => {})) fails tasks.CancelReason.timed_out
  expect Diary.all().size == 1 and unfinished_count(Jobs) == 1
}

test "a job that always retries keeps a closed executor's worker until its deadline" {
  with Jobs = new<Char, Job>(is_batched: each(true, false)) {
    submit(Jobs, ['a'], Job { id: 1, retries: Int.max_value(), pause: 10ms })
    submit(Jobs, ['a'], Job { id: 2 })
    submit(Jobs, ['b'], Job { id: 3 })
    close(Jobs)
    start = Clock.monotonic()
    expect tasks.limit_waits(1s, () => work(Jobs, handle)) fails tasks.CancelReason.timed_out
    expect (Clock.monotonic() - start).seconds() == 1
    expect Diary.all().map(each => each.id).filter(id => id != 1) == [3]
    expect unfinished_count(Jobs) == 2 and active_key_count(Jobs) == 1
    expect abandoned_count(Jobs) == 0
  }
}

test "a pause of no time, or less, only lets the other ready jobs go first" {
  submit(Jobs, ['a'], Job { id: 1, retries: 1, pause: each(0s, -1s) })
  submit(Jobs, ['b'], Job { id: 2 })
  run(1, () => {})
  expect timeline() == [(1, 0), (2, 0), (1, 0)]
}

test "callers that wait for different backlogs each go on when theirs is reached" {
  sim.set_max_delay(0ms)
  for id, key in ['a', 'b', 'c'] { submit(Jobs, [key], Job { id, work: 10s * (id + 1) }) }
  start = Clock.monotonic()
  run(3, () => {
    waited = tasks.map([1, 3, 0, 2], at_most => {
      wait_for_backlog(Jobs, at_most)
      (Clock.monotonic() - start).seconds()
    })

    expect waited == [20, 0, 30, 10]
  })
}

test "a wait for the backlog fails at its deadline" {
  submit(Jobs, ['a'], Job { id: 1 })
  expect tasks.limit_waits(1s, () => wait_for_backlog(Jobs, 0)) fails tasks.CancelReason.timed_out
}

test "a caller that waits after each job keeps the backlog small, in any order of threads" {
  simulate(only: [], () => run(2, () => {
    for id, key in ['a', 'b', 'a', 'a', 'c', 'b'] {
      submit(Jobs, [key], Job { id, retries: id % 2 })
      wait_for_backlog(Jobs, 2)
      expect unfinished_count(Jobs) <= 2
    }
  }))

  expect Diary.all().count(each => each.is_done) == 6
}

test "a caller that gives up its wait costs no other its wake, in any order of threads" {
  submit(Jobs, ['a'], Job { id: 1, work: 2s })
  close(Jobs)
  simulate(only: [], () => cores.each(4, thread => {
    if thread == 0 { return work(Jobs, handle) }
    if thread == 1 {
      _ = tasks.sleep(1s)
      wait_for_backlog(Jobs, 0)
      expect unfinished_count(Jobs) == 0
    } else {
      tasks.limit_waits(1s * (thread - 1), () => wait_for_backlog(Jobs, 0)) catch :timed_out {}
    }
  }))
}

// These jobs are ready before the first worker starts, so it's dealt all of them in one batch.
fn submit_batch_with_slow_job() {
  submit(Jobs, ['a'], Job { id: 1 })
  submit(Jobs, ['b'], Job { id: 2, work: 100s })
  submit(Jobs, ['c'], Job { id: 3 })
  submit(Jobs, ['a'], Job { id: 4 })
}

test "an idle worker takes the jobs and the keys that a slow job would strand in its batch" {
  sim.set_max_delay(0ms)
  submit_batch_with_slow_job()
  close(Jobs)
  cores.each(2, thread => {
    _ = tasks.sleep(1s * thread)
    work(Jobs, handle)
  })

  expect timeline() == [(1, 0), (2, 0), (3, 1), (4, 1)]
}

test "a busy key gives up its worker to the jobs that are stranded in another's batch" {
  sim.set_max_delay(0ms)
  submit_batch_with_slow_job()
  cores.each(2, thread => {
    if thread == 1 {
      _ = tasks.sleep(1s)
      for id in 100..180 { submit(Jobs, ['z'], Job { id, work: 1s }) }
      close(Jobs)
    }

    work(Jobs, handle)
  })

  // With two workers that takes four turns, here of 1, 4, 4 and 4 jobs.
  expect timeline().filter(((id, _)) => id < 100) == [(1, 0), (2, 0), (3, 14), (4, 14)]
}

test "a slow job delays no unrelated job, in any order of threads" {
  submit(Jobs, ['b'], Job { id: 0, work: 1h })
  for id, key in ['a', 'c', 'a', 'd', 'e', 'c'] {
    submit(Jobs, [key], Job { id: id + 1, retries: id % 2 })
  }

  simulate(only: [], () => run(2, () => {}))
  expect Diary.all().count(each => each.is_done) == 7
  expect Diary.all().all(each => each.began < 30m)
}

test "workers beyond the last seat still run jobs, as tasks on one thread" {
  sim.set_max_delay(0ms)
  worker_count = max_seat_count + 8
  for id in 0..3 * worker_count { submit(Jobs, [], Job { id, work: 10s }) }
  close(Jobs)
  tasks.each_index(worker_count, _ => work(Jobs, handle))
  for second in [0, 10, 20] {
    expect timeline().count(((_, began)) => began == second) == worker_count
  }
}

test "a handler that contains its own panic keeps its worker, and its key goes on" {
  sim.allow_panics(1)
  for id in 1..=2 { submit(Jobs, ['a'], Job { id }) }
  close(Jobs)
  work(Jobs, (edit job) => {
    tasks.isolated(() => if job.id == 1 { panic("a bad job") }) catch tasks.StopReport(_) {
      return :done
    }

    handle(edit job)
  })

  expect Diary.all().map(each => each.id) == [2]
}

port Gauges {
  counts() readonly -> (Int, Int)
}

type JobGauges {}

JobGauges is Gauges {
  fn counts(self) -> (Int, Int) { (unfinished_count(Jobs), active_key_count(Jobs)) }
}

test "code that may only read can count the jobs and their keys" {
  submit(Jobs, ['a', 'b'], Job { id: 1 })
  submit(Jobs, ['b', 'c'], Job { id: 2 })
  with Gauges = JobGauges {} { expect Gauges.counts() == (2, 3) }
}

unique type Ticket { id: Int }

locked port Tickets = Executor<Text, Ticket>

test "a job needn't be copyable" with Tickets = new<Text, Ticket>() {
  for id in 1..=3 { submit(Tickets, ["show"], Ticket { id }) }
  close(Tickets)
  var seen = List<Int>()
  work(Tickets, (edit ticket) => {
    seen.push(ticket.id)
    :done
  })

  expect seen == [1, 2, 3]
}

test "an urgent job needn't be copyable" with Tickets = new<Text, Ticket>() {
  follow_urgent(Tickets, ["show"], Ticket { id: 1 }, job => {
    withdraw(Tickets, job)
    expect wait_for_fate(Tickets, job) is :withdrawn(ticket) and ticket.id == 1
  })
}
