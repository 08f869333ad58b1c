// These hold a worker to the limits that NOTES.md gives.

import keyorder

test next_batch_limit {
  64, 0s      => 1024
  1024, 100us => 1024
  1024, 400us => 512
  100, 50us   => 400
  1, 1h       => 64
}

locked port Jobs = Executor<Int, Int>

test "a worker reports at least every 1,024 turns, or every 64 if its jobs are slow" {
  (job_time, limit) = each((0s, 1024), (1ms, 64))
  with Jobs = keyorder.new<Int, Int>() {
    for key in 0..5000 { keyorder.submit(Jobs, [key], key) }
    keyorder.close(Jobs)
    var begun_count = 0, largest_batch = 0
    keyorder.work(Jobs, (edit _) => {
      if job_time > 0s { _ = tasks.sleep(job_time) }
      begun_count += 1
      reported_count = 5000 - keyorder.unfinished_count(Jobs)
      largest_batch = max(largest_batch, begun_count - reported_count)
      :done
    })

    expect largest_batch == limit
  }
}

// Each reading takes a microsecond.
shared type TickingClock { micros: Int = 0 }

TickingClock is Clock {
  forward now, monotonic_micros

  fn monotonic(edit self) -> MonotonicTime {
    @micros += 1
    MonotonicTime.distant_past() + 1us * @micros
  }
}

test "a worker lingers for 100 us" with Clock = TickingClock {} {
  ended = linger()
  expect ended == MonotonicTime.distant_past() + 101us and Clock.micros == 101
}
