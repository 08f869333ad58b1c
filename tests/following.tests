// Follows jobs to their fates, and withdraws them.

import cores
import keyorder { Executor, Fate, Following, Outcome }
import sim
import tasks
import ./support/counter { Counter }
import ./support/helpers { beside_workers, counts, pass_time }
import ./support/runs { RunLog, Runs }

// A job pauses for `pause` before each of its retries, and each attempt takes `work`.
data Job { id: Int, work: Duration = 0s, retries: Int = 0, pause: Duration = 1h, answer: Int = 0 }

locked port Jobs = Executor<Int, Job>

locked port Answers = Counter
locked port ReturnedWorkers = Counter

with Jobs = keyorder.new<Int, Job>(), Runs = RunLog.new()
with Answers = Counter.new(), ReturnedWorkers = Counter.new()

fn handle(edit job: Job) -> Outcome {
  pass_time(job.work)
  job.answer += 1
  if job.answer <= job.retries { return :retry_after(job.pause) }
  Runs.finish(job.id)
  :done
}

fn fate_of(keys: [Int], job: Job) -> Fate<Job> {
  keyorder.follow(Jobs, keys, job, following => keyorder.wait_for_fate(Jobs, following))
}

// Follows a thousand jobs on key 1, one after another, and submits others meanwhile.
fn collect_answers() -> List<Int> {
  List.filled_by(1000, index => {
    for key in 2..5 { keyorder.submit(Jobs, [key + index], Job { id: 0 }) }
    :done(job) = fate_of([1], Job { id: 1 }) else panic("the job wasn't done")
    job.answer
  })
}

test "four callers get the answers from 1 to 4,000, beside a stream of other jobs" {
  set_time_limit(120s)
  (answers, _) = tasks.all(
    () => {
      lists = tasks.map_index(4, _ => collect_answers())
      keyorder.close(Jobs)
      lists
    },
    () => cores.each(3, _ => keyorder.work(Jobs, (edit job) => {
      if job.id == 1 { job.answer = Answers.add(1) }
      :done
    })),
  )

  expect answers.flatten().sorted() == List.filled_by(4000, index => index + 1)
  expect answers.all(list => list.is_sorted())
}

test "a follower is told at once, though its worker has slow jobs next" {
  sim.set_max_delay(0ms)
  keyorder.follow(Jobs, [1], Job { id: 1 }, a => {
    keyorder.submit(Jobs, [1], Job { id: 2, work: 1s })
    keyorder.submit(Jobs, [2], Job { id: 3, work: 1s })
    simulate(only: [], () => beside_workers(Jobs, handle, 1, () => {
      expect keyorder.wait_for_fate(Jobs, a) == :done(Job { id: 1, answer: 1 })
      expect Runs.finished() == [1]
    }))
  })

  expect Runs.finished() == [1, 3, 2]
}

test "a follower on the worker's own thread is told before the next job, which never waits" {
  keyorder.follow(Jobs, [1], Job { id: 1 }, a => {
    keyorder.submit(Jobs, [1], Job { id: 2 })
    keyorder.close(Jobs)
    tasks.all(
      () => {
        _ = keyorder.wait_for_fate(Jobs, a)
        expect Runs.finished() == [1]
      },
      () => keyorder.work(Jobs, handle),
    )
  })
}

test "a pause settles nothing, and a wait that times out or is canceled can be made again" {
  sim.set_max_delay(0ms)
  start = Clock.monotonic()
  beside_workers(
    Jobs,
    handle,
    2,
    () => keyorder.follow(Jobs, [1], Job { id: 1, retries: 2 }, job => {
      keyorder.submit(Jobs, [1], Job { id: 2 })
      expect tasks.limit_waits(1s, () => keyorder.wait_for_fate(Jobs, job)) fails :timed_out
      expect tasks.cancel_when(
        () => keyorder.wait_for_fate(Jobs, job),
        () => _ = tasks.sleep(1h),
      ) fails :by_sibling
      expect keyorder.wait_for_fate(Jobs, job) == :done(Job { id: 1, retries: 2, answer: 3 })
      expect 2h <= Clock.monotonic() - start < 2h + 1s
    }),
  )

  expect Runs.finished() == [1, 2]
}

test "a job's keys pass on while its follower is busy, and its fate is kept" {
  beside_workers(Jobs, handle, 1, () => keyorder.follow(Jobs, [1, 2, 1], Job { id: 1 }, job => {
    keyorder.submit(Jobs, [2], Job { id: 2 })
    keyorder.wait_for_backlog(Jobs, 0)
    expect Runs.finished() == [1, 2] and keyorder.active_key_count(Jobs) == 0
    expect keyorder.wait_for_fate(Jobs, job) == :done(Job { id: 1, answer: 1 })
  }))
}

test "a followed job that retries at once lets the jobs that are ready go first" {
  keyorder.follow(Jobs, [1], Job { id: 1, retries: 1, pause: 0s }, _ => {})
  keyorder.close(Jobs)
  keyorder.work(Jobs, (edit job) => {
    if job.id == 1 and job.answer == 0 {
      keyorder.submit(Jobs, [2], Job { id: 2 }) catch _ { panic("refused") }
    }

    handle(edit job)
  })

  expect Runs.finished() == [2, 1]
}

test "a canceled worker begins no followed job" {
  sim.set_max_delay(0ms)
  keyorder.submit(Jobs, [1], Job { id: 1, work: 1h })
  keyorder.follow(Jobs, [2], Job { id: 2 }, _ => {})
  expect tasks.limit_waits(1s, () => keyorder.work(Jobs, handle)) fails :timed_out
  expect Runs.finished() == [1] and keyorder.unfinished_count(Jobs) == 1
}

locked port OtherJobs = Executor<Int, Job>

test "asking for a fate twice, or of the wrong executor, panics in the caller alone"
    with OtherJobs = keyorder.new<Int, Job>() {
  sim.allow_panics(2)
  beside_workers(Jobs, handle, 1, () => keyorder.follow(Jobs, [1], Job { id: 1 }, job => {
    keyorder.follow(OtherJobs, [1], Job { id: 2 }, _ => {
      expect tasks.isolated(() => keyorder.wait_for_fate(OtherJobs, job)) fails tasks.StopReport {
        ..,
      }
    })

    expect keyorder.wait_for_fate(Jobs, job) == :done(Job { id: 1, answer: 1 })
    expect tasks.isolated(() => keyorder.wait_for_fate(Jobs, job)) fails tasks.StopReport { .. }
  }))
}

test "a job that's given to another executor's `withdraw` withdraws nothing" {
  is_batched = each(true, false)
  with Jobs = keyorder.new<Int, Job>(is_batched: is_batched),
      OtherJobs = keyorder.new<Int, Job>(is_batched: is_batched) {
    keyorder.follow(Jobs, [1], Job { id: 1 }, job => {
      keyorder.follow(OtherJobs, [1], Job { id: 2 }, other => {
        keyorder.withdraw(OtherJobs, job)
        keyorder.withdraw(Jobs, other)
      })
    })

    expect counts(Jobs) == (1, 1) and counts(OtherJobs) == (1, 1)
  }
}

fn withdraw_and_wait(job: Following) -> Fate<Job> {
  keyorder.withdraw(Jobs, job)
  keyorder.wait_for_fate(Jobs, job)
}

test "withdrawing a job frees its other key at once, though the job ahead of it is paused" {
  (p, w, x, y) = (1, 2, 3, 4)
  simulate(only: [], () => beside_workers(Jobs, handle, 2, () => {
    keyorder.submit(Jobs, [1], Job { id: p, retries: 1 })
    _ = tasks.sleep(1m)
    keyorder.follow(Jobs, [1, 2], Job { id: w }, job => {
      keyorder.submit(Jobs, [2], Job { id: x })
      keyorder.submit(Jobs, [1], Job { id: y })
      _ = tasks.sleep(1m)
      expect Runs.finished().is_empty()
      expect withdraw_and_wait(job) == :withdrawn(Job { id: w })
    })

    _ = tasks.sleep(1m)
    expect Runs.finished() == [x] and counts(Jobs) == (2, 1)
  }))

  expect Runs.finished() == [x, p, y]
}

test "withdrawing a paused job lets a closed executor finish without waiting for the pause" {
  sim.set_max_delay(0ms)
  start = Clock.monotonic()
  stubborn = Job { id: 1, retries: Int.max_value() }
  has_job_behind = each(true, false)
  tasks.limit_waits(24h, () => cores.each(3, thread => {
    if thread > 0 {
      keyorder.work(Jobs, handle)
      _ = ReturnedWorkers.add(1)
      return
    }

    keyorder.follow(Jobs, [1], stubborn, job => {
      if has_job_behind { keyorder.submit(Jobs, [1], Job { id: 2 }) }
      keyorder.close(Jobs)
      expect tasks.limit_waits(1s, () => keyorder.wait_for_fate(Jobs, job)) fails :timed_out
      keyorder.withdraw(Jobs, job)
      expect withdraw_and_wait(job) == :withdrawn(Job { ..stubborn, answer: 1 })

      // Nothing but the withdrawal wakes the workers.
      _ = tasks.sleep(1s)
      expect ReturnedWorkers.total() == 2
    })
  }))

  expect Clock.monotonic() - start < 3s and Runs.finished().size == Int(has_job_behind)
  expect counts(Jobs) == (0, 0) and keyorder.abandoned_count(Jobs) == 0
  expect fate_of([1], Job { id: 3 }) fails keyorder.Closed {}
}

// Follows the jobs from `id` to 10 on one key, each inside the last. Job 2 runs from 1 s to 3 s.
fn follow_from(id: Int) {
  if id > 10 { return keyorder.close(Jobs) }
  job = Job { id, work: if id == 2 { 2s } else { 0s } }
  keyorder.follow(
    Jobs,
    [1],
    job,
    following => tasks.all(
      () => follow_from(id + 1),
      () => if id is 1 | 3 | 7 | 10 {
        _ = tasks.sleep(2s)
        expect withdraw_and_wait(following)
          == if id == 1 { :done(Job { id, answer: 1 }) } else { :withdrawn(job) }
        expect Runs.finished() == [1]
      },
    ).0,
  )
}

test "of ten followed jobs on a key, three are withdrawn while the second runs" {
  sim.set_max_delay(0ms)
  tasks.all(
    () => {
      _ = tasks.sleep(1s)
      keyorder.work(Jobs, handle)
    },
    () => follow_from(1),
  )

  expect Runs.finished() == [1, 2, 4, 5, 6, 8, 9]
}

test "a canceled caller can withdraw a ready job and take its fate, with no worker" {
  sim.set_max_delay(0ms)
  fate = tasks.limit_waits(1s, () => keyorder.follow(Jobs, [1, 2], Job { id: 1 }, job => {
    expect keyorder.wait_for_fate(Jobs, job) fails :timed_out
    expect tasks.is_canceled()
    withdraw_and_wait(job)
  }))

  expect fate == :withdrawn(Job { id: 1 }) and counts(Jobs) == (0, 0)
}

test "a withdrawal ends a wait for the backlog" {
  sim.set_max_delay(0ms)
  keyorder.follow(
    Jobs,
    [1],
    Job { id: 1 },
    job => tasks.limit_waits(
      1h,
      () => _ = tasks.all(
        () => keyorder.wait_for_backlog(Jobs, 0),
        () => {
          _ = tasks.sleep(1s)
          keyorder.withdraw(Jobs, job)
        },
      ),
    ),
  )
}

test "a withdrawn job isn't held up by a slow or paused job that would have shared its turn" {
  sim.set_max_delay(0ms)
  ahead = each(Job { id: 2, work: 1h }, Job { id: 2, retries: 1 })
  keyorder.submit(Jobs, [1], Job { id: 1 })
  keyorder.submit(Jobs, [1], ahead)
  keyorder.follow(Jobs, [1], Job { id: 3 }, job => beside_workers(Jobs, handle, 1, () => {
    keyorder.submit(Jobs, [1], Job { id: 4 })
    _ = tasks.sleep(1s)
    expect withdraw_and_wait(job) == :withdrawn(Job { id: 3 }) and counts(Jobs) == (2, 1)
  }))

  expect Runs.finished() == [1, 2, 4]
}

test "an attempt that's running is the last, even if the follower then leaves" {
  sim.set_max_delay(0ms)
  slow = Job { id: 1, work: 2s, retries: each(0, 1), pause: 0s }
  does_wait = each(true, false)
  beside_workers(Jobs, handle, 2, () => keyorder.follow(Jobs, [1], slow, job => {
    keyorder.submit(Jobs, [1], Job { id: 2 })
    _ = tasks.sleep(1s)
    keyorder.withdraw(Jobs, job)
    if not does_wait { return }
    edited = Job { ..slow, answer: 1 }
    expect keyorder.wait_for_fate(Jobs, job)
      == if slow.retries == 0 { :done(edited) } else { :withdrawn(edited) }

    // This comes too late to change anything.
    keyorder.withdraw(Jobs, job)
  }))

  expect Runs.finished() == if slow.retries == 0 { [1, 2] } else { [2] }
  expect counts(Jobs) == (0, 0)
}

test "a worker that's kept busy by followed jobs still takes a turn that's stuck behind a slow job" {
  sim.set_max_delay(0ms)
  keyorder.submit(Jobs, [1], Job { id: 1, work: 1h })
  keyorder.submit(Jobs, [2], Job { id: 2 })
  for _ in 0..100 {
    keyorder.follow(Jobs, [3], Job { id: 3, work: 1s }, _ => {})
  }

  keyorder.close(Jobs)
  tasks.each_index(2, worker => {
    // The first worker is dealt both ordinary jobs before the second starts.
    _ = tasks.sleep(1s * worker)
    keyorder.work(Jobs, handle)
  })

  expect Runs.finished()[..10].has(2)
}
