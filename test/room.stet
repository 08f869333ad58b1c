// Runs workers that have little memory, on real threads, and starts them again after each stop.
// tests/limits_freeing_keys.tests does that in simulation, where memory is counted
// differently.

import cores
import keyorder { Executor, Outcome }
import tasks
import ../tests/support/runs { RunLog, Runs, keep_working, own_keys }

data Job { id: Int, sleep: Duration = 0s, is_greedy: Bool = false, text: Text = "" }

locked port Jobs = Executor<Text, Job>

fn handle(edit job: Job) -> Outcome {
  if job.sleep > 0s { _ = tasks.sleep(job.sleep) }
  if job.is_greedy {
    loop { job.text.add("more") }
  }

  Runs.finish(job.id)
  :done
}

// Returns how many jobs were abandoned.
fn check_all_ended(name: Str, job_count: Int) -> Int {
  ids = Runs.finished()
  abandoned_count = keyorder.abandoned_count(Jobs)
  Console.print("{name}: {ids.size} finished, {abandoned_count} abandoned")
  if Set.of(ids).size != ids.size { panic("a job ran twice") }
  if ids.size + abandoned_count != job_count { panic("the count is wrong") }
  if keyorder.unfinished_count(Jobs) != 0 { panic("a job is unfinished") }
  if keyorder.active_key_count(Jobs) != 0 { panic("a key is still held") }
  abandoned_count
}

fn carry_many_keys(memory: Int) {
  with Jobs = keyorder.new<Text, Job>(), Runs = RunLog.new() {
    for id in 0..192 {
      keyorder.submit(Jobs, own_keys(id, 80), Job {
        id,
        sleep: if id is 0 | 64 { 300ms } else { 0s },
      })
    }

    tasks.limit_waits(8s, () => cores.each(4, thread => {
      if thread == 3 {
        _ = tasks.sleep(2s)
        keyorder.submit(Jobs, ["other"], Job { id: 192 })
        return keyorder.close(Jobs)
      }

      _ = tasks.sleep(30ms * thread)
      keep_working(tasks.Limits { memory }, 100ms, () => keyorder.work(Jobs, handle))
    }))

    _ = check_all_ended("many keys in {memory >> 10} KB", 193)
  }
}

fn finish_jobs(worker_count: Int, memory: Int) {
  keyorder.close(Jobs)
  tasks.limit_waits(2m, () => cores.each(worker_count, _ => {
    keep_working(tasks.Limits { memory }, work: () => keyorder.work(Jobs, handle))
  }))
}

fn run_good_jobs(is_batched: Bool, worker_count: Int, memory: Int, sleep: Duration) {
  with Jobs = keyorder.new<Text, Job>(is_batched: is_batched), Runs = RunLog.new() {
    for id in 0..100_000 {
      keyorder.submit(Jobs, own_keys(id, 10), Job {
        id,
        sleep: if id % 500 == 0 { sleep } else { 0s },
      })
    }

    finish_jobs(worker_count, memory)
    if check_all_ended("good jobs in {memory >> 10} KB", 100_000) > 0 {
      panic("a good job was lost")
    }
  }
}

fn run_greedy_jobs() {
  with Jobs = keyorder.new<Text, Job>(is_batched: false), Runs = RunLog.new() {
    ids = List.filled_by(10_000, index => index + 1)
    for id in ids {
      keyorder.submit(Jobs, ["{id % 7}"], Job {
        id,
        is_greedy: id % 100 == 0,
        text: "x".repeat(1024),
      })
    }

    finish_jobs(3, 512 << 10)
    _ = check_all_ended("greedy jobs", ids.size)
    good_ids = ids.filter(id => id % 100 != 0)
    if Runs.finished().sorted_by(id => id % 7) != good_ids.sorted_by(id => id % 7) {
      panic("a good job was lost, or is out of order")
    }
  }
}

fn main() {
  run_good_jobs(is_batched: false, worker_count: 3, memory: 512 << 10, sleep: 5ms)
  run_good_jobs(is_batched: false, worker_count: 1, memory: 256 << 10, sleep: 0s)

  // This is the room that README.md gives for these jobs in batches.
  run_good_jobs(is_batched: true, worker_count: 3, memory: 9 << 20, sleep: 5ms)
  run_greedy_jobs()
  for kilobytes in [256, 512, 1024, 2048] { carry_many_keys(kilobytes << 10) }
}
