// Checks what README.md says about the room that a worker needs, and what a stop can cost, on
// generated loads whose records and keys both take room.

import cores
import keyorder { Executor, Outcome }
import random
import sim
import tasks
import ./support/helpers { counts }
import ./support/runs { RunLog, Runs, try_working }

data Job { id: Int, keys: List<Text>, text: Text, retries: Int, is_slow: Bool, is_greedy: Bool }

locked port Jobs = Executor<Text, Job>

with Runs = RunLog.new()

fn handle(edit job: Job) -> Outcome {
  // This lets the other workers take what's left of a batch.
  if job.is_slow { _ = tasks.sleep(1ms) }
  if job.is_greedy { job.text = "x".repeat(64 << 20) }
  job.retries -= 1
  if job.retries >= 0 { return :retry_after(1ms) }
  Runs.finish(job.id)
  :done
}

fn draw_jobs(edit rng: random.Rng, most_jobs: Int) -> List<Job> {
  (most_keys, key_count, most_bytes) = (1 << rng.below(4), 1 << rng.below(12), 1 << rng.below(15))
  List.filled_by(1 + rng.below(most_jobs), id => Job {
    id,
    keys: List.filled_by(rng.below(most_keys + 1), _ => "{rng.below(key_count)}".pad_end(100)),
    text: "x".repeat(rng.below(most_bytes)),
    retries: Int(rng.below(10) == 0),
    is_slow: rng.below(20) == 0,
    is_greedy: rng.below(50) == 0,
  })
}

fn new_unbatched(edit rng: random.Rng) -> List<Executor<Text, Job>> {
  keyorder.new<Text, Job>([1, 16, 1024][rng.below(3)], is_batched: false)
}

// Most jobs are ordinary, and the last few are followed or urgent, and come as the workers run.
fn submit_all(jobs: [Job]) {
  for job in jobs {
    if job.id < jobs.size - 10 {
      keyorder.submit(Jobs, job.keys, job)
      continue
    }

    _ = tasks.sleep(1ms)
    if job.id % 2 == 0 {
      keyorder.follow(Jobs, job.keys, job, _ => {})
    } else {
      keyorder.follow_urgent(Jobs, job.keys, job, _ => {})
    }
  }

  keyorder.close(Jobs)
}

// Each thread runs a worker under each of its limits in turn, and keeps to the last.
fn run_all(jobs: [Job], limits_of_threads: [List<tasks.Limits>]) {
  sim.set_max_delay(0ms)
  sim.allow_panics(1000)
  tasks.limit_waits(1h, () => cores.each(limits_of_threads.size + 1, thread => {
    if thread == 0 { return submit_all(jobs) }
    var limits = Deque.of(limits_of_threads[thread - 1])
    while not try_working(limits[0], () => keyorder.work(Jobs, handle)) {
      if limits.size > 1 { _ = limits.pop_front() }
    }
  }))

  var latest = Map<Text, Int>()
  for id in Runs.finished() {
    for key in jobs[id].keys { expect (latest.put(key, id) else 0) <= id }
  }

  expect counts(Jobs) == (0, 0)
}

fn expect_only_greedy_jobs_lost(jobs: [Job]) {
  expect Runs.finished().sorted() == jobs.filter(job => not job.is_greedy).map(job => job.id)
  expect keyorder.abandoned_count(Jobs) == Runs.stop_count() == jobs.count(job => job.is_greedy)
}

// What a worker needs for itself.
const own_bytes = 32 << 10

fn Job.bytes(self) -> Int { 100 + @text.size + @keys.sum(key => 50 + key.size) }

fn largest_record(jobs: [Job]) -> Int {
  jobs.map(job => job.bytes()).max() else panic("there's a job")
}

test "without batches, workers with room for two records lose no good job" (seed: u32) {
  set_time_limit(120s)
  var rng = random.new(seed)
  jobs = draw_jobs(edit rng, 400)
  limits = tasks.Limits { memory: own_bytes + 2 * largest_record(jobs) }
  with Jobs = new_unbatched(edit rng) {
    run_all(jobs, List.filled_by(1 + rng.below(4), _ => [limits]))
    expect_only_greedy_jobs_lost(jobs)
  }
}

test "without batches, a stop costs one job at most, however little room or time a worker has" (
  seed: u32,
) {
  set_time_limit(120s)
  var rng = random.new(seed)
  jobs = draw_jobs(edit rng, 400)
  limits = List.filled_by(1 + rng.below(4), _ => {
    List.filled_by(10, _ => tasks.Limits {
      cpu: :total(1us * (1 + rng.below(200))),
      memory: rng.below(30_000),
    }) + [tasks.Limits { memory: 1 << 20 }]
  })

  with Jobs = new_unbatched(edit rng) {
    run_all(jobs, limits)
    ids = Runs.finished()
    expect Set.of(ids).size == ids.size
    expect jobs.size - ids.size <= keyorder.abandoned_count(Jobs) <= Runs.stop_count()
  }
}

test "with batches, workers with twice the room of a batch from each lose no job" (seed: u16) {
  set_time_limit(120s)
  var rng = random.new(seed)
  (worker_count, turn_size) = (1 + rng.below(3), 1 + rng.below(2))

  // The jobs are alike and seldom wait, so that batches are full, and as large as they can be.
  (key_count, text, retries) = (rng.below(4), "x".repeat(rng.below(2000)), rng.below(2))
  jobs = List.filled_by(6000, id => Job {
    id,
    keys: List.filled_by(key_count, index => "{id % 2000}.{index}".pad_end(100)),
    text,
    retries,
    is_slow: id % 1000 == 100,
    is_greedy: false,
  })

  turn_bytes = 100 + turn_size * largest_record(jobs) + 150 * key_count
  limits = tasks.Limits { memory: own_bytes + 2 * worker_count * 1024 * turn_bytes }
  with Jobs = keyorder.new<Text, Job>(turn_size) {
    run_all(jobs, List.filled_by(worker_count, _ => [limits]))
    expect_only_greedy_jobs_lost(jobs)
  }
}
