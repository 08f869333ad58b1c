// Stops workers on real threads, thousands of times, by panics and by limits on CPU time and
// memory.

import cores
import keyorder { Outcome }
import random
import tasks
import ../tests/support/runs { RunLog, Runs, keep_working }

const key_count = 1000
const thread_count = 4

data Job { id: Int, keys: List<Int>, is_bad: Bool, must_pause: Bool, payload: Text }

data Trial {
  name: Text,
  job_count: Int,
  // One job in this many panics.
  rarity: Int? = none,
  payload_size: Int = 0,
  limits: tasks.Limits = tasks.Limits {},
  workers_per_unit: Int = 1,
  is_batched: Bool = true,
}

locked port Jobs = keyorder.Executor<Int, Job>

// A panic in one of these methods ends the program, and so fails the test.
locked port Documents = Versions { begin, end, finished_count }

type Versions {
  latest: List<Int> = List.filled(key_count, -1),
  is_in_use: List<Bool> = List.filled(key_count, false),
  finishes: Int = 0,
}

fn Versions.begin(edit self, keys: [Int]) {
  if keys.any(key => @is_in_use[key]) { panic("two jobs overlap on a key") }
  for key in keys { @is_in_use[key] = true }
}

fn Versions.end(edit self, keys: [Int], finished_id: Int?) {
  for key in keys { @is_in_use[key] = false }
  id = finished_id else return
  if keys.any(key => @latest[key] >= id) { panic("a job is out of order, or ran twice") }
  for key in keys { @latest[key] = id }
  @finishes += 1
}

fn Versions.finished_count(self) -> Int { @finishes }

unique type Draft { keys: List<Int> } cleanup Documents.end(keys, none)

fn handle(edit job: Job) -> Outcome {
  if replace(edit job.must_pause, false) { return :retry_after(50us) }
  draft = Draft { keys: job.keys }
  Documents.begin(job.keys)
  if job.is_bad { panic("a bad job") }
  Documents.end(job.keys, job.id)
  draft.cancel_cleanup()
  :done
}

fn submit_jobs(trial: Trial) {
  var rng = random.new(1)
  for id in 0..trial.job_count {
    if id % 1000 == 0 { keyorder.wait_for_backlog(Jobs, 20_000) }
    keys = List.filled_by(if rng.below(10) == 0 { 2 } else { 1 }, _ => rng.below(key_count))
    keyorder.submit(Jobs, keys, Job {
      id,
      keys,
      is_bad: trial.rarity is some(rarity) and id % rarity == 0,
      must_pause: rng.below(100) == 0,
      payload: "x".repeat(trial.payload_size),
    })
  }

  keyorder.close(Jobs)
}

// Returns how many jobs were abandoned, and how many workers were stopped.
fn run(trial: Trial) -> (Int, Int) {
  with Jobs = keyorder.new<Int, Job>(is_batched: trial.is_batched),
      Documents = Versions {},
      Runs = RunLog.new() {
    tasks.limit_waits(2m, () => cores.each(thread_count, thread => {
      if thread == 0 { return submit_jobs(trial) }
      keep_working(trial.limits, work: () => {
        tasks.each_index(trial.workers_per_unit, _ => keyorder.work(Jobs, handle))
      })
    }))

    (finished_count, stop_count) = (Documents.finished_count(), Runs.stop_count())
    abandoned_count = keyorder.abandoned_count(Jobs)
    missing_count = trial.job_count - finished_count
    Console.print(
      "{trial.name}: {stop_count} stops, {abandoned_count} abandoned, {missing_count} not finished"
    )

    // A job that was stopped as its handler returned is both finished and abandoned.
    if not (0 <= abandoned_count - missing_count <= stop_count) { panic("the count is wrong") }
    if keyorder.active_key_count(Jobs) != 0 { panic("a key is still held") }
    (abandoned_count, stop_count)
  }
}

fn main() {
  panics = Trial { name: "panics", job_count: 600_000, rarity: 200 }
  if run(panics) != (3000, 3000) { panic("a panic should cost just its own job") }

  // No handler waits, so the workers that a panic takes with it have given way between two jobs. A
  // simulation can't show this, since `may_wait` never gives way there.
  siblings = Trial { name: "siblings", job_count: 2_000_000, rarity: 50_000, workers_per_unit: 3 }
  if run(siblings) != (40, 40) { panic("a stop between jobs should cost nothing") }

  // On a busy machine this can lose a batch, as README.md says. tests/limits_any_moment.tests
  // checks that it otherwise costs one job at most.
  _ = run(Trial {
    name: "CPU time",
    job_count: 2_000_000,
    limits: tasks.Limits { cpu: :total(10ms) },
  })

  // Some batches fit in this, and some don't.
  _ = run(Trial {
    name: "memory",
    job_count: 200_000,
    payload_size: 1000,
    limits: tasks.Limits { memory: 256 << 10 },
  })

  (abandoned_count, stop_count) = run(Trial {
    name: "no batches",
    job_count: 200_000,
    rarity: 1000,
    payload_size: 1000,
    limits: tasks.Limits { cpu: :total(2ms), memory: 64 << 10 },
    is_batched: false,
  })

  if abandoned_count > stop_count { panic("without batches, a stop should cost one job at most") }
}
