// Counts the steps that a run takes, which unlike its time is the same on every machine.

import keyorder { Executor, Outcome }
import runtime

data Job { retries: Int }

locked port Jobs = Executor<Int, Job>

fn handle(edit job: Job) -> Outcome {
  job.retries -= 1
  if job.retries < 0 { :done } else { :retry_after(0s) }
}

fn steps_so_far() -> Int {
  runtime.read(:test_steps) else panic("a test counts its steps")
}

// Every job is on one key, and is retried once.
fn steps_for_backlog(job_count: Int, turn_size: Int) -> Int {
  with Jobs = keyorder.new<Int, Job>(turn_size) {
    start = steps_so_far()
    for _ in 0..job_count { keyorder.submit(Jobs, [7], Job { retries: 1 }) }
    keyorder.close(Jobs)
    keyorder.work(Jobs, handle)
    steps_so_far() - start
  }
}

test "twice the backlog takes about twice the steps, with retries and no limit on a turn" {
  set_time_limit(120s)
  unlimited = Int.max_value()
  expect steps_for_backlog(4000, unlimited) < 3 * steps_for_backlog(2000, unlimited)
}
