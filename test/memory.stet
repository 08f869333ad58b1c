// Checks that a burst over a million keys leaves no memory behind, even while one key stays active.

import cores
import keyorder { Outcome }
import runtime
import tasks

const key_count = 1_000_000
const busy_key = -1

// The threads and the allocator keep up to about 1 MB, whether there were 10,000 keys or 4 million.
// Any one collection that wasn't shrunk would keep 12 MB or more.
const allowed_bytes = 2 << 20

type Job = plain | pauses_once | pauses_forever

locked port Jobs = keyorder.Executor<Int, Job>

data Leak { bytes: Int }
data BurstIsOver {}

fn handle(edit job: Job) -> Outcome {
  match job {
    :plain => :done
    :pauses_forever => :retry_after(forever)
    :pauses_once => {
      job = :plain
      :retry_after(1s)
    }
  }
}

fn memory_in_use() -> Int {
  _ = tasks.sleep(200ms)  // The runtime only samples it.
  runtime.read(:memory) else panic("a native program knows its memory")
}

fn main() {
  with Jobs = keyorder.new<Int, Job>() {
    before = memory_in_use()

    // This fills every collection: keys, ready jobs, pauses, jobs with two keys and one long chain.
    for key in 0..key_count {
      keyorder.submit(Jobs, [key], :pauses_once)
      keyorder.submit(Jobs, [key, busy_key], :plain)
    }

    // These two stay, so that no collection but the ready jobs is ever empty.
    keyorder.submit(Jobs, [busy_key], :pauses_forever)
    keyorder.submit(Jobs, [busy_key, 0], :plain)
    Console.print("the burst took {(memory_in_use() - before) >> 10} KB")

    cores.each(4, thread => {
      if thread > 0 { return keyorder.work(Jobs, handle) }
      keyorder.wait_for_backlog(Jobs, 2)
      fail BurstIsOver {}
    }) catch BurstIsOver(_) {}

    bytes = memory_in_use() - before
    Console.print("{bytes >> 10} KB is left, with {keyorder.active_key_count(Jobs)} keys active")
    if bytes > allowed_bytes { fail Leak { bytes } }
  }
}
