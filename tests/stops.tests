// Stops workers by panics and limits, while the program lives on.

import cores
import keyorder { Executor, Fate, Outcome }
import sim
import tasks
import ./support/diary { Diary, Draft, Event, Events }
import ./support/helpers { counts }
import ./support/uploads { Upload, Uploads, printed, send }

locked port Jobs = Executor<Int, Int>

with Jobs = keyorder.new<Int, Int>(), Diary = Events.new()

fn finished() -> List<Int> {
  Diary.all().filter_map(((id, event)) => if event is :finished { id } else { none })
}

fn times_begun(id: Int) -> Int { Diary.of_job(id).count(event => event is :began(_)) }

fn run(id: Int, must_panic: Bool = false) -> Outcome {
  Diary.record(id, :began(0))
  if must_panic { panic("a bad job") }
  Diary.record(id, :finished)
  :done
}

// Runs a worker as a unit of work, and returns why it was stopped, if it was.
fn isolated_worker(
  limits: tasks.Limits = tasks.Limits {},
  handle: concurrent fn(Int) -> Outcome,
) -> tasks.StopReason? {
  tasks.isolated(
    limits,
    f: () => keyorder.work(Jobs, (edit id) => handle(id)),
  ) catch tasks.StopReport(report) {
    return report.reason
  }

  none
}

// Closes the executor, and runs what's left. It fails if the worker doesn't return.
fn finish() {
  keyorder.close(Jobs)
  tasks.limit_waits(1h, () => keyorder.work(Jobs, (edit id) => run(id)))
}

fn expect_ended(abandoned_count: Int) {
  expect counts(Jobs) == (0, 0)
  expect keyorder.abandoned_count(Jobs) == abandoned_count
}

test "a panic costs one job, and a second worker runs those behind it" {
  sim.allow_panics(1)
  for id in 1..=10 { keyorder.submit(Jobs, [7], id) }
  keyorder.submit(Jobs, [8], 11)
  keyorder.submit(Jobs, [7, 9], 12)
  keyorder.submit(Jobs, [9], 13)
  expect isolated_worker(handle: id => run(id, id == 3)) == :panic

  finish()
  expect finished() == [1, 11, 2, 4, 5, 6, 7, 8, 9, 10, 12, 13] and times_begun(3) == 1
  expect_ended(abandoned_count: 1)
}

test "a sleeping worker takes over with no further call, and a wait for the backlog returns" {
  sim.allow_panics(1)
  for id in 1..=2 { keyorder.submit(Jobs, [1], id) }
  simulate(only: [], () => tasks.limit_waits(24h, () => cores.each(3, thread => {
    if thread == 0 {
      expect isolated_worker(handle: id => run(id, tasks.sleep(2h) is :woke)) == :panic
      return
    }

    _ = tasks.sleep(1h)
    if thread == 1 { return keyorder.work(Jobs, (edit id) => run(id)) }
    keyorder.wait_for_backlog(Jobs, 0)
    keyorder.close(Jobs)
  })))

  expect finished() == [2]
  expect_ended(abandoned_count: 1)
}

test "a worker that never sleeps takes over from a stopped one" {
  sim.allow_panics(1)
  sim.set_max_delay(0ms)
  for id in 1..=2 { keyorder.submit(Jobs, [1], id) }
  tasks.limit_waits(1m, () => cores.each(2, thread => {
    if thread == 0 {
      expect isolated_worker(handle: id => run(id, tasks.sleep(10s) is :woke)) == :panic
      return
    }

    _ = tasks.sleep(1s)
    keyorder.submit(Jobs, [2], 0)
    keyorder.close(Jobs)
    keyorder.work(Jobs, (edit id) => {
      if id > 0 { return run(id) }
      if times_begun(2) == 0 {
        keyorder.submit(Jobs, [2], 0) catch _ { panic("refused") }
      }

      _ = tasks.sleep(1s)
      :done
    })
  }))

  expect finished() == [2]
  expect_ended(abandoned_count: 1)
}

test "a job that loops forever is abandoned at its worker's limit, and both of its keys go on" {
  sim.allow_panics(1)
  keyorder.submit(Jobs, [1, 2], 1)
  keyorder.submit(Jobs, [1], 2)
  keyorder.submit(Jobs, [2], 3)
  expect isolated_worker(tasks.Limits { cpu: :total(100ms) }, _ => loop {}) == :cpu

  finish()
  expect finished() == [2, 3]
  expect_ended(abandoned_count: 1)
}

fn panic_with_draft() -> Outcome {
  _draft = Draft.new(1, 30ms)
  _ = tasks.sleep(2h)
  panic("a bad job")
}

test "a key passes on only once the stopped handler's cleanups have ended" {
  sim.allow_panics(1)
  is_nested = each(false, true)
  for id in 1..=2 { keyorder.submit(Jobs, [1], id) }
  keyorder.close(Jobs)
  simulate(only: [], () => tasks.limit_waits(24h, () => cores.each(2, thread => {
    if thread == 1 {
      _ = tasks.sleep(1h)
      return keyorder.work(Jobs, (edit id) => run(id))
    }

    // The draft may belong to a unit inside the handler, which is stopped with it.
    expect isolated_worker(handle: _ => {
      if not is_nested { return panic_with_draft() }
      tasks.cancel_when(
        () => run(1, tasks.sleep(90m) is :woke),
        () => _ = tasks.isolated(panic_with_draft) catch _ { :done },
      )
    }) == :panic
  })))

  expect Diary.all().last_items(3) == [(1, :undone), (2, :began(0)), (2, :finished)]
  expect_ended(abandoned_count: 1)
}

test "a job that paused in the stopped worker's batch keeps its edit and its time" {
  sim.allow_panics(1)
  sim.set_max_delay(0ms)
  for id in 1..=200 { keyorder.submit(Jobs, [id], id) }
  start = Clock.monotonic()
  tasks.isolated(() => keyorder.work(Jobs, (edit id) => {
    if id != 5 { return run(id, id == 20) }
    id = -5
    :retry_after(10ms)
  })) catch tasks.StopReport(_) {}

  keyorder.close(Jobs)
  keyorder.work(Jobs, (edit id) => {
    expect (id == -5) == (Clock.monotonic() - start >= 10ms)
    run(id)
  })

  others = List.filled_by(200, index => index + 1).filter(id => id != 5 and id != 20)
  expect finished() == others + [-5] and times_begun(20) == 1
  expect_ended(abandoned_count: 1)
}

test "a hundred panics among 10,000 jobs cost a hundred jobs, with any number of workers" {
  set_time_limit(120s)
  sim.allow_panics(100)
  for id in 1..=10_000 { keyorder.submit(Jobs, [id % 7], id) }
  keyorder.close(Jobs)
  tasks.limit_waits(1h, () => cores.each(each(1, 3, 40), _ => {
    // The sleep has the workers take turns, and so hold batches at the same time.
    while isolated_worker(handle: id => {
      if id % 10 == 0 { _ = tasks.sleep(1ms) }
      run(id, id % 100 == 0)
    }) is not none {}
  }))

  good_ids = List.filled_by(10_000, index => index + 1).filter(id => id % 100 != 0)
  expect finished().sorted_by(id => id % 7) == good_ids.sorted_by(id => id % 7)
  expect Diary.all().count(((_, event)) => event is :began(_)) == 10_000
  expect_ended(abandoned_count: 100)
  expect keyorder.submit(Jobs, [1], 1) fails keyorder.Closed {}
}

test "a canceled worker abandons nothing" {
  sim.set_max_delay(0ms)
  for id in 1..=5 { keyorder.submit(Jobs, [1], id) }
  expect tasks.limit_waits(1s, () => isolated_worker(handle: id => {
    if id == 2 and tasks.sleep(1h) is not :woke { :retry_after(0s) } else { run(id) }
  })) fails tasks.CancelReason.timed_out

  finish()
  expect finished() == [1, 2, 3, 4, 5]
  expect_ended(abandoned_count: 0)
}

test "an abandoned job's own cleanup runs once, before its key passes on"
    with Uploads = keyorder.new<Int, Upload>() {
  sim.allow_panics(1)
  for id in 1..=3 { keyorder.submit(Uploads, [1], Upload.new(id)) }
  keyorder.close(Uploads)
  cores.each(2, _ => {
    tasks.isolated(() => keyorder.work(Uploads, (edit upload) => {
      _ = send(edit upload)
      run(upload.id, upload.id == 2)
    })) catch tasks.StopReport(_) {}
  })

  expect printed() == [1, 2, 3].flat_map(id => ["ran {id}", "dropped {id}"])
}

type Ending = finishes | retries | panics

// Job 1 takes two hours, and has a cleanup to run if it panics. An edit makes it negative.
fn end_as(ending: Ending, edit id: Int) -> Outcome {
  if id != 1 { return run(id) }
  Diary.record(1, :began(0))
  if ending is :panics { return panic_with_draft() }
  _ = tasks.sleep(2h)
  id = -1
  Diary.record(1, :finished)
  if ending is :retries { :retry_after(0s) } else { :done }
}

test "a job that's withdrawn as it runs has the fate that its handler gives it" {
  sim.allow_panics(1)
  (ending, fate, last_event) = each(
    (Ending.finishes, Fate<Int>.done(-1), Event.finished),
    (Ending.retries, Fate<Int>.withdrawn(-1), Event.finished),
    (Ending.panics, Fate<Int>.abandoned, Event.undone),
  )

  simulate(only: [], () => tasks.limit_waits(24h, () => cores.each(3, thread => {
    if thread > 0 {
      return tasks.isolated(
        () => keyorder.work(Jobs, (edit id) => end_as(ending, edit id))
      ) catch tasks.StopReport(_) {}
    }

    keyorder.follow(Jobs, [1], 1, job => {
      keyorder.submit(Jobs, [1], 2)
      _ = tasks.sleep(1h)
      keyorder.withdraw(Jobs, job)
      expect keyorder.wait_for_fate(Jobs, job) == fate and Diary.of_job(1).has(last_event)
      expect keyorder.abandoned_count(Jobs) == Int(ending is :panics)
    })

    keyorder.close(Jobs)
  })))

  expect Diary.all() == [(1, :began(0)), (1, last_event), (2, :began(0)), (2, :finished)]
  expect_ended(abandoned_count: Int(ending is :panics))
}

test "a followed job's abandonment waits for the next worker, and ends a wait for the backlog" {
  sim.allow_panics(1)
  is_followed = each(true, false)
  keyorder.follow(Jobs, [1], 1, job => {
    if not is_followed { return }
    expect isolated_worker(handle: id => run(id, true)) == :panic
    expect tasks.limit_waits(1h, () => keyorder.wait_for_fate(Jobs, job)) fails :timed_out
    tasks.limit_waits(1h, () => _ = tasks.all(() => keyorder.wait_for_backlog(Jobs, 0), finish))
    expect keyorder.wait_for_fate(Jobs, job) is :abandoned
  })

  if not is_followed {
    expect isolated_worker(handle: id => run(id, true)) == :panic
  }

  finish()
  expect_ended(abandoned_count: 1)
}
