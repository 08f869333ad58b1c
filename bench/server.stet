// Times a document server's load: ten million jobs of about 200 ns over a million documents.
//
//     stet build bench/server.stet -o tmp/server && tmp/server one    (or two, bursts or unbatched)

import cores
import keyorder { Outcome }
import random

const job_count = 10_000_000
const document_count = 1_000_000
const busy_count = 1000
const burst_count = 5

// A caller checks the backlog after each `check_interval` jobs.
const max_backlog = 100_000
const check_interval = 1000

// This many rounds of the handler's loop take about 200 ns.
const rounds = 120

data Job { seed: Int, must_pause: Bool }
data BadArguments {}

BadArguments is Shown {
  fn text(self) -> Text { "say one, two, bursts or unbatched" }
}

locked port Jobs = keyorder.Executor<Int, Job>

// Counts the callers that have submitted all of their jobs.
locked port Callers = Tally { add_one }
type Tally { count: Int = 0 }

fn Tally.add_one(edit self) -> Int {
  @count += 1
  @count
}

fn handle(edit job: Job) -> Outcome {
  if replace(edit job.must_pause, false) { return :retry_after(1ms) }
  var x = job.seed
  for _ in 0..rounds { x = (x *% 6364136223846793005 +% 1) ^ (x >> 29) }

  // The result decides something, so that the compiler can't drop the work.
  if x == -1 { panic("an unlucky seed") }
  :done
}

fn pick_document(edit rng: random.Rng) -> Int {
  if rng.below(5) > 0 { return rng.below(document_count) }
  rng.below(busy_count) * (document_count / busy_count)
}

fn submit_job(edit rng: random.Rng, seed: Int) {
  job = Job { seed, must_pause: rng.below(1000) == 0 }
  if rng.below(10) == 0 {
    keyorder.submit(Jobs, [pick_document(edit rng), pick_document(edit rng)], job)
  } else {
    keyorder.submit(Jobs, [pick_document(edit rng)], job)
  }
}

// Some of four threads submit, while the rest work.
fn run_live(caller_count: Int, is_batched: Bool = true) {
  with Jobs = keyorder.new<Int, Job>(is_batched: is_batched), Callers = Tally {} {
    cores.each(4, thread => {
      if thread >= caller_count { return keyorder.work(Jobs, handle) }
      var rng = random.new(thread)
      for seed in 0..job_count / caller_count {
        if seed % check_interval == 0 { keyorder.wait_for_backlog(Jobs, max_backlog) }
        submit_job(edit rng, seed)
      }

      if Callers.add_one() == caller_count { keyorder.close(Jobs) }
    })
  }
}

// Each burst is all waiting before three workers start on it.
fn run_bursts() {
  var rng = random.new(0), submitting: Duration = 0s
  for _ in 0..burst_count {
    with Jobs = keyorder.new<Int, Job>() {
      start = Clock.monotonic()
      for seed in 0..job_count / burst_count { submit_job(edit rng, seed) }
      keyorder.close(Jobs)
      submitting += Clock.monotonic() - start
      cores.each(3, _ => keyorder.work(Jobs, handle))
    }
  }

  Log.line("{submitting.ms()} ms to submit")
}

fn main() {
  start = Clock.monotonic()
  match Env.args() {
    ["one"] => run_live(1)
    ["two"] => run_live(2)
    ["bursts"] => run_bursts()
    ["unbatched"] => run_live(1, is_batched: false)
    else => fail BadArguments {}
  }

  Log.line("{(Clock.monotonic() - start).ms()} ms in all")
}
