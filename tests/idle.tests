// Checks that no job waits while a worker is idle, and that none begins early, on generated loads.
// This goes by the spec's words, and knows nothing of batches. Times are whole seconds.

import cores
import keyorder { Executor, Following }
import random
import sim
import tasks
import ./support/helpers { pass_time, seconds_since }

// Each attempt holds its worker for `work`. A job that has a `deadline` is followed, and is
// withdrawn then if it hasn't ended. Only such a job can be urgent.
data Job {
  id: Int,
  submitted: Int,
  keys: List<Int>,
  work: Int,
  retries: Int,
  pause: Int,
  deadline: Int? = none,
  is_urgent: Bool = false,
}

data Attempt { id: Int, began: Int, ended: Int }

// When a worker starts, and when it's canceled.
data Shift { starts: Int, ends: Int }

locked port Jobs = Executor<Int, Job>

locked port Diary = Attempts { record, all }
type Attempts { attempts: List<Attempt> = [] }

fn Attempts.record(edit self, attempt: Attempt) { @attempts.push(attempt) }

fn Attempts.all(self) -> List<Attempt> { @attempts }

// About one job in `rarity` is slow, and half as many retry or come after a gap.
fn draw_jobs(edit rng: random.Rng, count: Int, key_count: Int, rarity: Int) -> List<Job> {
  var jobs = List<Job>(), submitted = 0
  for id in 0..count {
    if rng.below(2 * rarity) == 0 { submitted += rng.below(5) }
    jobs.push(Job {
      id,
      submitted,
      keys: List.filled_by([0, 1, 1, 1, 1, 1, 2, 3][rng.below(8)], _ => rng.below(key_count)),
      work: if rng.below(rarity) == 0 { [1, 2, 20][rng.below(3)] } else { 0 },
      retries: if rng.below(2 * rarity) == 0 { 1 + rng.below(2) } else { 0 },
      pause: rng.below(6),
    })
  }

  jobs
}

// The first worker stays to the end.
fn draw_shifts(edit rng: random.Rng, count: Int) -> List<Shift> {
  List.filled_by(count, index => Shift {
    starts: if rng.below(3) == 0 { rng.below(10) } else { 0 },
    ends: if index > 0 and rng.below(3) == 0 { 11 + rng.below(20) } else { 1_000_000 },
  })
}

// The follower has to be told in the second that its job ends.
fn follow_until(deadline: Int, job: Job, following: Following, start: MonotonicTime) {
  fate = tasks.limit_waits(
    1s * (deadline - job.submitted),
    () => keyorder.wait_for_fate(Jobs, following),
  ) catch _ {
    keyorder.withdraw(Jobs, following)
    keyorder.wait_for_fate(Jobs, following)
  }

  attempts = Diary.all().filter(attempt => attempt.id == job.id)
  record = Job { ..job, retries: job.retries - attempts.size }
  ended = attempts.last()?.ended else 0
  expect (fate, seconds_since(start))
    == if record.retries < 0 {
      (:done(record), ended)
    } else {
      (:withdrawn(record), max(ended, deadline))
    }

  expect attempts.all(attempt => attempt.began <= deadline)
}

fn follow<E>(job: Job, f: fn(Following) fails E) fails keyorder.Closed | E {
  if job.is_urgent {
    keyorder.follow_urgent(Jobs, job.keys, job, f)
  } else {
    keyorder.follow(Jobs, job.keys, job, f)
  }
}

fn submit_all(jobs: [Job], start: MonotonicTime) fails keyorder.Closed | tasks.CancelReason {
  for at, job in jobs {
    pass_time(1s * (job.submitted - seconds_since(start)))
    deadline = job.deadline else {
      keyorder.submit(Jobs, job.keys, job)
      continue
    }

    return follow(
      job,
      following => _ = tasks.all(
        () => submit_all(jobs[at + 1..], start),
        () => follow_until(deadline, job, following, start),
      ),
    )
  }

  // Closing wakes the workers, which could hide a wake that was missed.
  pass_time(100_000s)
  keyorder.close(Jobs)
}

fn work_shift(shift: Shift, start: MonotonicTime) {
  pass_time(1s * shift.starts)
  tasks.limit_waits(1s * (shift.ends - shift.starts), () => keyorder.work(Jobs, (edit job) => {
    began = seconds_since(start)
    pass_time(1s * job.work)
    Diary.record(Attempt { id: job.id, began, ended: seconds_since(start) })
    job.retries -= 1
    if job.retries < 0 { :done } else { :retry_after(1s * job.pause) }
  })) catch :timed_out {}
}

// Counts the ordinary attempts that began between two times, and can't have been part of a turn
// that was already running.
fn turns_between(after: Int, before: Int, jobs: [Job], attempts: [Attempt], turn_size: Int) -> Int {
  attempts.count(attempt => {
    job = jobs[attempt.id]
    after < attempt.began < before
      and not job.is_urgent
      and (turn_size == 1 or not attempts.any(other => {
        other.id < job.id and other.ended == attempt.began and jobs[other.id].keys == job.keys
      }))
  })
}

fn expect_none_waited(jobs: [Job], shifts: [Shift], attempts: [Attempt], turn_size: Int) {
  last_second = (
    attempts.map(attempt => attempt.ended) + jobs.filter_map(job => job.deadline)
  ).max() else panic("no job ran")
  var idle_counts = List.filled_by(last_second, second => {
    shifts.count(shift => shift.starts <= second < shift.ends)
  })

  for attempt in attempts {
    for second in attempt.began..attempt.ended { idle_counts[second] -= 1 }
  }

  attempts_of = attempts.group_by(attempt => attempt.id)
  var free_from = Map<Int, Int>()
  for job in jobs {
    own = attempts_of.get(job.id) else []
    var due = max(job.submitted, job.keys.filter_map(key => free_from.get(key)).max() else 0)
    if job.is_urgent and own.first() is some(first) {
      // One turn may go first, but only after a turn's worth of other urgent attempts.
      earlier_count = attempts.count(
        each => jobs[each.id].is_urgent and each.id != job.id and each.began <= first.began
      )
      expect turns_between(due, first.began, jobs, attempts, turn_size)
        <= Int(earlier_count >= turn_size)
    }

    for attempt in own {
      expect attempt.began >= due and idle_counts[due..attempt.began].all(count => count == 0)
      due = attempt.ended + job.pause
    }

    var ended = own.last()?.ended else 0
    if own.size != job.retries + 1 {
      deadline = job.deadline else panic("an ordinary job missed an attempt, or had too many")
      expect idle_counts[min(due, deadline)..deadline].all(count => count == 0)
      ended = max(ended, deadline)
    }

    for key in job.keys { free_from[key] = max(free_from.get(key) else 0, ended) }
  }
}

fn run_and_check(jobs: [Job], shifts: [Shift], turn_size: Int, is_batched: Bool = true) {
  sim.set_max_delay(0ms)
  start = Clock.monotonic()
  with Jobs = keyorder.new<Int, Job>(turn_size, is_batched), Diary = Attempts {} {
    simulate(only: [], () => cores.each(shifts.size + 1, thread => {
      if thread < shifts.size { work_shift(shifts[thread], start) } else { submit_all(jobs, start) }
    }))

    expect_none_waited(jobs, shifts, Diary.all(), turn_size)
  }
}

test "no job waits while a worker is idle, on small loads" (seed: u32) {
  var rng = random.new(seed)
  (job_count, key_count, worker_count) = (1 + rng.below(25), 1 << rng.below(4), 1 + rng.below(4))
  jobs = draw_jobs(edit rng, job_count, key_count, 2)
  run_and_check(jobs, draw_shifts(edit rng, worker_count), [1, 2, 16][rng.below(3)])
}

test "no job waits while a worker is idle, with full blocks, streams or more workers than seats" (
  seed: u32,
) {
  set_time_limit(120s)
  var rng = random.new(seed)
  (job_count, key_count) = (200 + rng.below(600), 1 << rng.below(9))
  (rarity, worker_count) = ([5, 40, 200][rng.below(3)], [1, 2, 3, 5, 35][rng.below(5)])
  jobs = draw_jobs(edit rng, job_count, key_count, rarity)
  run_and_check(jobs, draw_shifts(edit rng, worker_count), [1, 2, 16, 300][rng.below(4)])
}

test "no job waits while a worker is idle, when some are followed and then withdrawn" (seed: u32) {
  set_time_limit(120s)
  var rng = random.new(seed)
  (job_count, key_count, worker_count) = (1 + rng.below(25), 1 << rng.below(4), 1 + rng.below(4))
  var jobs = draw_jobs(edit rng, job_count, key_count, 2)
  for edit job in jobs {
    if rng.below(2) == 0 {
      job.deadline = job.submitted + [0, 1, 3, 10, 100][rng.below(5)]
    }
  }

  run_and_check(jobs, draw_shifts(edit rng, worker_count), [1, 2, 16][rng.below(3)])
}

fn draw_and_check_urgent_jobs(seed: u32, is_batched: Bool) {
  var rng = random.new(seed)
  (job_count, key_count, worker_count) = (1 + rng.below(60), 2 << rng.below(6), 1 + rng.below(3))
  var jobs = draw_jobs(edit rng, job_count, key_count, 2)
  for edit job in jobs {
    if rng.below(4) == 0 {
      job.deadline = job.submitted + [3, 10, 1000][rng.below(3)]
      job.is_urgent = rng.below(4) > 0
    }
  }

  run_and_check(jobs, draw_shifts(edit rng, worker_count), [1, 2, 16][rng.below(3)], is_batched)
}

test "no job waits while a worker is idle, nor an urgent one for a turn that hadn't begun" (
  seed: u32,
) {
  set_time_limit(120s)
  draw_and_check_urgent_jobs(seed, is_batched: true)
}

test "without batches, no job waits while a worker is idle, nor an urgent one for a new turn" (
  seed: u32,
) {
  set_time_limit(120s)
  draw_and_check_urgent_jobs(seed, is_batched: false)
}
