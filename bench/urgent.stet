// Times empty urgent jobs beside a backlog, and what they cost the three workers that run it.

import cores
import keyorder { Outcome }
import tasks

// A caller follows an urgent job after each `gap`, for as long as half of the backlog is left.
data Load { name: Text, key_count: Int, jobs_per_key: Int = 1, work: Duration, gap: Duration }

locked port Jobs = keyorder.Executor<Int, Duration>

fn handle(edit work: Duration) -> Outcome {
  if work == 0s { return :done }
  ends = Clock.monotonic() + work
  while Clock.monotonic() < ends {}
  :done
}

fn follow_some(load: Load) {
  var waits = List<Duration>()
  start = Clock.monotonic()
  half = load.key_count * load.jobs_per_key / 2
  while keyorder.unfinished_count(Jobs) > half {
    if load.gap > 0s { _ = tasks.sleep(load.gap) }
    asked = Clock.monotonic()
    _ = keyorder.follow_urgent(Jobs, [-1], 0s, job => keyorder.wait_for_fate(Jobs, job))
    waits.push(Clock.monotonic() - asked)
  }

  waits.sort()
  Console.print(
    "{load.name}: {waits.size} urgent jobs, median {waits[waits.size / 2].micros()} us, longest "
      + "{waits[waits.size - 1].micros()} us, half done in {(Clock.monotonic() - start).ms()} ms"
  )

  keyorder.close(Jobs)
}

fn time(load: Load) {
  with Jobs = keyorder.new<Int, Duration>() {
    for _ in 0..load.jobs_per_key {
      for key in 0..load.key_count { keyorder.submit(Jobs, [key], load.work) }
    }

    cores.each(4, thread => if thread == 0 {
      follow_some(load)
    } else {
      keyorder.work(Jobs, handle)
    })
  }
}

fn main() {
  for load in [
    Load { name: "30,000 jobs of 100 us", key_count: 30_000, work: 100us, gap: 10ms },
    Load { name: "100 busy keys, 1 ms", key_count: 100, jobs_per_key: 60, work: 1ms, gap: 10ms },
    Load { name: "empty jobs, seldom", key_count: 4_000_000, work: 0s, gap: 20ms },
    Load { name: "empty jobs, every 1 ms", key_count: 4_000_000, work: 0s, gap: 1ms },
    Load { name: "empty jobs, without a gap", key_count: 4_000_000, work: 0s, gap: 0s },
  ] {
    time(load)
  }
}
