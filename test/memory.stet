// Checks that a burst over a million keys leaves no memory behind, even while one key stays active.
// tests/memory.tests counts single bytes, but can't do that on real threads.

import cores
import keyorder { Outcome }
import runtime
import tasks

const key_count = 1_000_000
const busy_key = -1

// The executor keeps about 100 KB, whether there were 10,000 keys or 4 million. The map of keys, an
// arena or the pauses would keep 30 MB or more if it weren't shrunk.
const allowed_bytes = 2 << 20

type Job = plain | pauses_once | pauses_forever

locked port Jobs = keyorder.Executor<Int, Job>

data Leak { bytes: Int }
data BurstIsOver {}

fn handle(edit job: Job) -> Outcome {
  match job {
    :plain => :done
    :pauses_forever => :retry_after(forever)
    :pauses_once => {
      job = :plain
      :retry_after(1s)
    }
  }
}

fn memory_in_use() -> Int {
  _ = tasks.sleep(200ms)  // The runtime only samples it.
  runtime.read(:memory) else panic("a native program knows its memory")
}

// Returns the memory that's in use after the burst, and drops the executor.
fn run_burst() -> Int {
  with Jobs = keyorder.new<Int, Job>() {
    before = memory_in_use()

    // This fills the keys, the ready jobs, the pauses, the jobs with two keys and one long chain.
    for key in 0..key_count {
      keyorder.submit(Jobs, [key], :pauses_once)
      keyorder.submit(Jobs, [key, busy_key], :plain)
    }

    // These two stay, so that no collection but the ready jobs is ever empty.
    keyorder.submit(Jobs, [busy_key], :pauses_forever)
    keyorder.submit(Jobs, [busy_key, 0], :plain)
    Console.print("the burst took {(memory_in_use() - before) >> 10} KB")

    cores.each(4, thread => {
      if thread > 0 { return keyorder.work(Jobs, handle) }
      keyorder.wait_for_backlog(Jobs, 2)
      fail BurstIsOver {}
    }) catch BurstIsOver(_) {}

    // Using the executor after it's measured keeps it from being freed early.
    in_use = memory_in_use()
    if keyorder.active_key_count(Jobs) != 2 { panic("just two keys should be active") }
    in_use
  }
}

fn main() {
  // The allocator keeps some freed pages, from 1 to 3 MB by how the threads happened to run, and
  // those stay without the executor too. So this counts what's freed by dropping it.
  with_executor = run_burst()
  bytes = with_executor - memory_in_use()
  Console.print("{bytes >> 10} KB is kept")
  if bytes > allowed_bytes { fail Leak { bytes } }
}
