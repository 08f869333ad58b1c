// Has several callers wait for the backlog, and fill it again as soon as they return.

import cores
import keyorder { Executor, Outcome }
import sim
import tasks

// A job pauses once, if it has a pause, and then holds its worker for `work`.
data Job { pause: Duration? = none, work: Duration = 0s }

locked port Jobs = Executor<Int, Job>

with Jobs = keyorder.new<Int, Job>()

fn handle(edit job: Job) -> Outcome {
  if job.pause.take() is some(pause) { return :retry_after(pause) }
  if job.work > 0s { _ = tasks.sleep(job.work) }
  :done
}

// Runs the callers on one thread and the workers on others, and then closes the executor.
fn beside_workers<E: Copy>(worker_count: Int, callers: concurrent fn() fails E) {
  sim.set_max_delay(0ms)
  tasks.limit_waits(24h, () => cores.each(worker_count + 1, thread => {
    if thread > 0 { return keyorder.work(Jobs, handle) }
    callers()
    keyorder.close(Jobs)
  }))
}

fn seconds_since(start: MonotonicTime) -> Int { (Clock.monotonic() - start).seconds() }

// A simulated sleep takes at least 1 ms, so these times are ten times those of a real import.
test "four importers on one thread all get on, and keep the backlog at its mark" {
  set_time_limit(120s)
  start = Clock.monotonic()
  beside_workers(2, () => tasks.each_index(4, importer => {
    var count = 0
    while seconds_since(start) < 30 {
      keyorder.wait_for_backlog(Jobs, 1000)
      keyorder.submit(Jobs, [4 * count + importer], Job { work: 1ms })
      count += 1
      expect keyorder.unfinished_count(Jobs) <= 1004
    }

    expect count >= 100
  }))
}

test "two callers both return at their mark, though the first fills the backlog again" {
  for key in 1..=3 { keyorder.submit(Jobs, [key], Job { pause: 1s * key }) }
  start = Clock.monotonic()
  beside_workers(1, () => {
    seconds = tasks.map_index(3, caller => {
      keyorder.wait_for_backlog(Jobs, if caller < 2 { 2 } else { 0 })
      if caller < 2 { keyorder.submit(Jobs, [4 + caller], Job { pause: 10s }) }
      seconds_since(start)
    })

    expect seconds == [1, 1, 11]
  })
}
