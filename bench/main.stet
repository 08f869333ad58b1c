// Times the executor with one thread that submits and up to three that work.

import cores
import keyorder { Outcome }

const job_count = 2_000_000

// `pairs` names two keys in each job. `rounds` is the work in a job, at 1 to 2 ns a round.
data Load { name: Text, key_count: Int, pairs: Bool = false }
data Job { seed: Int, rounds: Int }

locked port Jobs = keyorder.Executor<Int, Job>

fn handle(edit job: Job) -> Outcome {
  var x = job.seed
  for _ in 0..job.rounds { x = (x *% 6364136223846793005 +% 1) ^ (x >> 29) }

  // The result decides something, so that the compiler can't drop the work.
  if x == -1 { panic("an unlucky seed") }
  :done
}

fn submit_jobs(load: Load, rounds: Int) {
  for seed in 0..job_count {
    key = seed * 7919 % load.key_count
    job = Job { seed, rounds }
    if load.pairs {
      keyorder.submit(Jobs, [key, seed * 104_729 / 3 % load.key_count], job)
    } else {
      keyorder.submit(Jobs, [key], job)
    }
  }

  keyorder.close(Jobs)
}

// Returns nanoseconds for each job. If `is_live`, jobs are submitted while the workers run.
// Otherwise they're all submitted before the clock starts.
fn time(load: Load, rounds: Int, worker_count: Int, is_live: Bool) -> Int {
  with Jobs = keyorder.new<Int, Job>() {
    if not is_live { submit_jobs(load, rounds) }
    start = Clock.monotonic()
    cores.each(worker_count + 1, thread => {
      if thread > 0 { return keyorder.work(Jobs, handle) }
      if is_live { submit_jobs(load, rounds) }
    })

    (Clock.monotonic() - start).micros() * 1000 / job_count
  }
}

fn main() {
  loads = [
    Load { name: "1 key", key_count: 1 },
    Load { name: "1,000 keys", key_count: 1000 },
    Load { name: "1,000,000 keys", key_count: 1_000_000 },
    Load { name: "pairs of 1,000,000", key_count: 1_000_000, pairs: true },
  ]

  Console.print("ns a job            rounds   backlog, 1 worker   backlog, 3   live, 1   live, 3")
  for load in loads {
    for rounds in [0, 500] {
      var line = "{load.name.pad_end(20)}{"{rounds}".pad_start(6)}"
      for (workers, is_live, width) in [
        (1, false, 20),
        (3, false, 13),
        (1, true, 10),
        (3, true, 10),
      ] {
        line.add("{time(load, rounds, workers, is_live)}".pad_start(width))
      }

      Console.print(line)
    }
  }
}
