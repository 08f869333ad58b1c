// These hold a worker to the limits that NOTES.md gives.

import keyorder
import sim
import ./turns { block_size }

test next_batch_limit {
  64, 0s      => 1024
  1024, 100us => 1024
  1024, 400us => 512
  100, 50us   => 400
  1, 1h       => 64
}

locked port Jobs = Executor<Int, Int>

test "a worker reports at least every 1,024 turns, or every 64 if its jobs are slow" {
  (job_time, limit) = each((0s, 1024), (1ms, 64))
  with Jobs = keyorder.new<Int, Int>() {
    for key in 0..5000 { keyorder.submit(Jobs, [key], key) }
    keyorder.close(Jobs)
    var begun_count = 0, largest_batch = 0
    keyorder.work(Jobs, (edit _) => {
      if job_time > 0s { _ = tasks.sleep(job_time) }
      begun_count += 1
      reported_count = 5000 - keyorder.unfinished_count(Jobs)
      largest_batch = max(largest_batch, begun_count - reported_count)
      :done
    })

    expect largest_batch == limit
  }
}

// Moves only when it's told to, since a sleep takes at least a millisecond.
shared type ManualClock { elapsed: Duration = 0s }

ManualClock is Clock {
  forward now, monotonic_micros

  fn monotonic(self) -> MonotonicTime { MonotonicTime.distant_past() + @elapsed }
}

// A worker runs `run_count` turns of a large batch, in `time`. During the last of those, another
// worker runs all the rest. Returns the size of the first worker's next batch.
fn batch_after_theft(run_count: Int, time: Duration) -> Int {
  sim.set_max_delay(0ms)
  with Jobs = keyorder.new<Int, Int>(), Clock = ManualClock {} {
    // The first batch is small, and earns a large one.
    for key in 0..2000 { keyorder.submit(Jobs, [key], key) }
    keyorder.close(Jobs)
    var next_size = 0
    tasks.all(
      () => keyorder.work(Jobs, (edit job) => {
        if job + 1 == min_batch_limit + run_count {
          Clock.elapsed += time
          _ = tasks.sleep(1h)
        }

        // The later jobs all count as unfinished until their first batch is reported.
        if job < 0 and keyorder.unfinished_count(Jobs) == 2048 { next_size += 1 }
        :done
      }),
      () => {
        _ = tasks.sleep(1s)
        tasks.limit_waits(1s, () => keyorder.work(Jobs, (edit _) => :done)) catch :timed_out {}
        for _ in 0..2048 { keyorder.submit(Jobs, [], -1) }
      },
    )

    next_size
  }
}

test "a worker that ran one slow turn, and lost the rest of its batch, gets a small batch next" {
  expect batch_after_theft(1, 400us) == 64
}

type RunCount = Int where 1 <= it <= 900
type Micros = Int where 1 <= it <= 4000

test "a batch has about as many turns as the worker itself lately ran in 200 us" (
  run_count: RunCount,
  micros: Micros,
) {
  allowed = (run_count * 200 / micros).clamp(64, 1024)

  // It may be rounded down to whole blocks.
  expect allowed - block_size < batch_after_theft(run_count, 1us * micros) <= allowed
}

// Each reading takes a microsecond.
shared type TickingClock { micros: Int = 0 }

TickingClock is Clock {
  forward now, monotonic_micros

  fn monotonic(edit self) -> MonotonicTime {
    @micros += 1
    MonotonicTime.distant_past() + 1us * @micros
  }
}

test "a worker lingers for 100 us" with Clock = TickingClock {} {
  ended = linger()
  expect ended == MonotonicTime.distant_past() + 101us and Clock.micros == 101
}
