// Follows urgent jobs on real threads, beside handlers that never wait.

import cores
import keyorder { Outcome }
import tasks
import ../tests/support/counter { Counter }

// An urgent job is given the count of the ordinary jobs that began before it.
type Job = spins(Duration) | urgent(Int?)

locked port Jobs = keyorder.Executor<Int, Job>

locked port Begun = Counter

data Load { name: Text, key_count: Int, jobs_per_key: Int = 1, work: Duration, worker_count: Int }

// How many ordinary jobs began from an urgent one's acceptance until it began, and until its fate.
data Wait { until_begun: Int, until_fate: Int }

fn handle(edit job: Job) -> Outcome {
  if job is :spins(time) {
    _ = Begun.add(1)
    ends = Clock.monotonic() + time
    while Clock.monotonic() < ends {}
  } else {
    job = :urgent(Begun.total())
  }

  :done
}

fn follow_one() -> Wait {
  keyorder.follow_urgent(Jobs, [-1], :urgent(none), job => {
    before = Begun.total()
    :done(:urgent(some(count))) = keyorder.wait_for_fate(Jobs, job) else panic("a fate is wrong")
    Wait { until_begun: count - before, until_fate: Begun.total() - before }
  })
}

// Follows 21 urgent jobs, one after another, while the workers run a backlog.
fn check_waits(load: Load, is_prompt: concurrent fn([Wait]) -> Bool) {
  with Jobs = keyorder.new<Int, Job>(), Begun = Counter.new() {
    for _ in 0..load.jobs_per_key {
      for key in 0..load.key_count { keyorder.submit(Jobs, [key], :spins(load.work)) }
    }

    tasks.limit_waits(2m, () => cores.each(load.worker_count + 1, thread => {
      if thread > 0 { return keyorder.work(Jobs, handle) }
      waits = List.filled_by(21, index => {
        _ = tasks.sleep(if index == 0 { 300ms } else { 20ms })
        follow_one()
      })

      Console.print("{load.name}: {waits.map(wait => wait.until_begun)} jobs began first")
      if not is_prompt(waits) { panic("an urgent job waited too long") }
      keyorder.close(Jobs)
    }))

    if Begun.total() != load.key_count * load.jobs_per_key { panic("a job didn't run just once") }
    if keyorder.active_key_count(Jobs) != 0 { panic("a key is still held") }
  }
}

fn main() {
  busy = Load { name: "busy keys", key_count: 100, jobs_per_key: 40, work: 1ms, worker_count: 1 }
  check_waits(busy, waits => waits.all(wait => wait.until_begun <= 16))

  million = Load { name: "a million keys", key_count: 1_000_000, work: 1us, worker_count: 1 }
  check_waits(million, waits => waits.all(wait => wait.until_begun <= 1))

  // The other workers go on if the system holds up a thread, so this goes by the median.
  spread = Load { name: "three workers", key_count: 6000, work: 1ms, worker_count: 3 }
  check_waits(spread, waits => waits.map(wait => wait.until_fate).sorted()[10] < 50)
}
