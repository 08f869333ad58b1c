// Has limits strike workers at any moment, and not only in a handler.

import cores
import keyorder { Executor, Fate, Outcome }
import random
import sim
import tasks
import ./support/helpers { counts, warm_up }
import ./support/runs { RunLog, Runs, try_working }

data Job { id: Int, keys: List<Int>, retries: Int = 0, is_slow: Bool = false, payload: Text = "" }

locked port Jobs = Executor<Int, Job>

with Jobs = keyorder.new<Int, Job>(4), Runs = RunLog.new()

fn handle(edit job: Job) -> Outcome {
  // This lets the other workers take what's left of the batch.
  if job.is_slow { _ = tasks.sleep(1ms) }
  job.retries -= 1
  if job.retries >= 0 { return :retry_after(1ms) }
  Runs.finish(job.id)
  :done
}

fn draw_jobs(edit rng: random.Rng, count: Int) -> List<Job> {
  key_count = 1 << rng.below(9)
  List.filled_by(count, id => Job {
    id,
    keys: List.filled_by([0, 1, 1, 1, 1, 2][rng.below(6)], _ => rng.below(key_count)),
    retries: Int(rng.below(10) == 0),
    is_slow: rng.below(20) == 0,
  })
}

// Each thread runs a worker under each of its limits in turn, and then one with none.
fn work_under_limits(limits_of_threads: [List<tasks.Limits>]) {
  tasks.limit_waits(1h, () => cores.each(limits_of_threads.size, thread => {
    for limits in limits_of_threads[thread] {
      _ = try_working(limits, () => keyorder.work(Jobs, handle))
    }

    keyorder.work(Jobs, handle)
  }))
}

fn run_all(jobs: [Job], limits_of_threads: [List<tasks.Limits>]) {
  sim.set_max_delay(0ms)
  sim.allow_panics(1000)
  for job in jobs { keyorder.submit(Jobs, job.keys, job) }
  keyorder.close(Jobs)
  work_under_limits(limits_of_threads)
}

// A job that's missing is counted. One that finished is counted only if its worker was stopped as
// the handler returned.
fn expect_rules_held(jobs: [Job]) {
  ids = Runs.finished()
  expect Set.of(ids).size == ids.size
  var latest = Map<Int, Int>()
  for id in ids {
    for key in jobs[id].keys { expect (latest.put(key, id) else 0) <= id }
  }

  expect 0 <= keyorder.abandoned_count(Jobs) - (jobs.size - ids.size) <= Runs.stop_count()
  expect counts(Jobs) == (0, 0)
}

fn draw_cpu_limits(edit rng: random.Rng) -> List<List<tasks.Limits>> {
  List.filled_by(1 + rng.below(3), _ => {
    List.filled_by(10, _ => tasks.Limits { cpu: :total(1us * (1 + rng.below(100))) })
  })
}

fn expect_one_job_for_each_stop() { expect keyorder.abandoned_count(Jobs) <= Runs.stop_count() }

// A batch of these can take longer to carry than a limit on CPU time will wait, and is then lost.
fn run_under_cpu_limits(seed: u32, is_batched: Bool) {
  var rng = random.new(seed)
  jobs = draw_jobs(edit rng, 300)
  with Jobs = keyorder.new<Int, Job>(4, is_batched) {
    run_all(jobs, draw_cpu_limits(edit rng))
    expect_rules_held(jobs)
    if not is_batched { expect_one_job_for_each_stop() }
  }
}

test "a limit on CPU time keeps the order and frees every key, whenever it strikes" (seed: u32) {
  run_under_cpu_limits(seed, is_batched: true)
}

test "a batch that a limit on CPU time has lost is counted, and its keys pass on" {
  run_under_cpu_limits(each(155563912, 2935949604), is_batched: true)
}

test "without batches, a limit on CPU time costs one job at most, whenever it strikes" (seed: u32) {
  run_under_cpu_limits(seed, is_batched: false)
}

// In a test, a limit on CPU time waits 1,000 steps for a batch that's being carried. After
// `warm_up`, the batches of a backlog this short take about half of that at most.
const short_backlog = 16

// Submits the jobs as the workers run, so that the backlog stays short. `urgent_gap` is how many
// jobs there are for each urgent one.
fn run_short_batches(seed: u32, urgent_gap: Int?) {
  sim.set_max_delay(0ms)
  sim.allow_panics(1000)
  warm_up()
  var rng = random.new(seed)
  jobs = draw_jobs(edit rng, 300)
  limits = draw_cpu_limits(edit rng)
  _ = tasks.all(
    () => {
      for job in jobs {
        keyorder.wait_for_backlog(Jobs, short_backlog - 1)
        if urgent_gap is some(gap) and job.id % gap == 0 {
          keyorder.follow_urgent(Jobs, job.keys, job, _ => {})
        } else {
          keyorder.submit(Jobs, job.keys, job)
        }
      }

      keyorder.close(Jobs)
    },
    () => work_under_limits(limits),
  )

  expect_rules_held(jobs)
  expect_one_job_for_each_stop()
}

test "a limit on CPU time costs one job at most, if batches are quick to carry" (seed: u32) {
  run_short_batches(seed, urgent_gap: none)
}

test "a limit on CPU time costs one job at most, as urgent jobs recall quick batches" (seed: u32) {
  run_short_batches(seed, urgent_gap: 15)
}

test "a limit on memory keeps the order and frees every key, whenever it strikes" (seed: u32) {
  var rng = random.new(seed), jobs = draw_jobs(edit rng, 300)
  for edit job in jobs { job.payload = "x".repeat(rng.below(4000)) }
  run_all(jobs, List.filled_by(1 + rng.below(3), _ => {
    List.filled_by(10, _ => tasks.Limits { memory: rng.below(300_000) })
  }))

  expect_rules_held(jobs)
}

test "limits keep the order and free every key, as several threads clear up after one stop" (
  seed: u32,
) {
  set_time_limit(120s)
  var rng = random.new(seed), jobs = draw_jobs(edit rng, 30)
  for edit job in jobs { job.payload = "x".repeat(rng.below(20_000)) }
  limits = List.filled_by(3, _ => List.filled_by(3, _ => tasks.Limits {
    cpu: :total(1us * (1 + rng.below(60))),
    memory: rng.below(300_000),
  }))

  simulate(only: [], () => run_all(jobs, limits))
  expect_rules_held(jobs)
}

// Follows the jobs in order, and then runs them. Returns their fates, last first.
fn follow_all(jobs: [Job], limits: [List<tasks.Limits>]) -> List<Fate<Job>>
    fails keyorder.Closed | tasks.CancelReason {
  job = jobs.first() else {
    keyorder.close(Jobs)
    work_under_limits(limits)
    return []
  }

  keyorder.follow(Jobs, job.keys, job, following => {
    var fates = follow_all(jobs[1..], limits)
    fates.push(tasks.limit_waits(1s, () => keyorder.wait_for_fate(Jobs, following)))
    fates
  })
}

test "a limit costs one followed job at most, and just that one's fate is abandoned" (seed: u32) {
  sim.set_max_delay(0ms)
  sim.allow_panics(1000)
  var rng = random.new(seed), jobs = draw_jobs(edit rng, 50)
  for edit job in jobs { job.payload = "x".repeat(rng.below(20_000)) }
  fates = follow_all(
    jobs,
    List.filled_by(1 + rng.below(3), _ => List.filled_by(10, _ => tasks.Limits {
      cpu: :total(1us * (1 + rng.below(100))),
      memory: rng.below(100_000),
    })),
  )

  expect_rules_held(jobs)
  for id, fate in fates.reversed() {
    expect fate is :abandoned
      or (fate == :done(Job { ..jobs[id], retries: -1 }) and Runs.finished().has(id))
  }

  expect fates.count(fate => fate is :abandoned)
    == keyorder.abandoned_count(Jobs)
    <= Runs.stop_count()
}

// The last jobs are urgent, and come as the workers run.
fn run_with_urgent_jobs(seed: u32) {
  sim.set_max_delay(0ms)
  sim.allow_panics(1000)
  var rng = random.new(seed), jobs = draw_jobs(edit rng, 300)
  is_cpu = rng.below(2) == 0
  for edit job in jobs { job.payload = "x".repeat(rng.below(4000)) }
  for job in jobs[..280] { keyorder.submit(Jobs, job.keys, job) }
  limits = List.filled_by(1 + rng.below(3), _ => List.filled_by(10, _ => {
    if is_cpu {
      tasks.Limits { cpu: :total(1us * (1 + rng.below(100))) }
    } else {
      tasks.Limits { memory: rng.below(300_000) }
    }
  }))

  _ = tasks.all(
    () => {
      for job in jobs[280..] {
        _ = tasks.sleep(1ms)
        keyorder.follow_urgent(Jobs, job.keys, job, _ => {})
      }

      keyorder.close(Jobs)
    },
    () => work_under_limits(limits),
  )

  expect_rules_held(jobs)
}

test "a limit keeps the order and frees every key, as urgent jobs have batches carried back" (
  seed: u32,
) {
  run_with_urgent_jobs(seed)
}

test "without batches, a limit costs one job at most beside urgent jobs" (seed: u32) {
  with Jobs = keyorder.new<Int, Job>(4, is_batched: false) {
    run_with_urgent_jobs(seed)
    expect_one_job_for_each_stop()
  }
}
