// Times empty jobs that are followed. The requests are tasks of one thread.

import cores
import keyorder
import tasks

const job_count = 200_000

// Each request follows its share of the jobs, one after another.
data Load {
  name: Text,
  request_count: Int,
  worker_count: Int = 3,
  has_one_key: Bool = false,
  does_withdraw: Bool = false,
}

locked port Jobs = keyorder.Executor<Int, Int>

fn make_requests(load: Load) {
  tasks.each_index(load.request_count, request => {
    for _ in 0..job_count / load.request_count {
      _ = keyorder.follow(Jobs, [if load.has_one_key { 0 } else { request }], 0, job => {
        if load.does_withdraw { keyorder.withdraw(Jobs, job) }
        keyorder.wait_for_fate(Jobs, job)
      })
    }
  })

  keyorder.close(Jobs)
}

// Returns nanoseconds for each job.
fn time(load: Load) -> Int {
  with Jobs = keyorder.new<Int, Int>() {
    start = Clock.monotonic()
    cores.each(load.worker_count + 1, thread => {
      if thread == 0 { make_requests(load) } else { keyorder.work(Jobs, (edit _) => :done) }
    })

    (Clock.monotonic() - start).micros() * 1000 / job_count
  }
}

fn main() {
  for load in [
    Load { name: "withdrawn, no worker", request_count: 1, worker_count: 0, does_withdraw: true },
    Load { name: "1 request", request_count: 1 },
    Load { name: "1,000 requests", request_count: 1000 },
    Load { name: "10,000 requests", request_count: 10_000 },
    Load { name: "1,000 requests, 1 key", request_count: 1000, has_one_key: true },
  ] {
    Console.print("{load.name.pad_end(24)}{time(load)} ns a job")
  }
}
