// Small things that several files of tests need.

import cores
import keyorder { Executor, Outcome }
import runtime
import tasks

// Runs the caller on one thread and the workers on others, and then closes the executor.
pub fn beside_workers<K: Key + Copy + Owned, J: Owned, E: Copy>(
  executor: port Executor<K, J>,
  handle: concurrent fn(edit J) -> Outcome,
  worker_count: Int,
  caller: concurrent fn() fails E,
) {
  tasks.limit_waits(24h, () => cores.each(worker_count + 1, thread => {
    if thread > 0 { return keyorder.work(executor, handle) }
    caller()
    keyorder.close(executor)
  }))
}

// The numbers of unfinished jobs and of active keys.
pub fn counts<K: Key + Copy + Owned, J: Owned>(executor: port Executor<K, J>) -> (Int, Int) {
  (keyorder.unfinished_count(executor), keyorder.active_key_count(executor))
}

// Unlike a sleep, this lets no other task run if the time is zero.
pub fn pass_time(time: Duration) {
  if time > 0s { _ = tasks.sleep(time) }
}

pub fn seconds_since(start: MonotonicTime) -> Int { (Clock.monotonic() - start).seconds() }

pub fn bytes_left() -> Int {
  runtime.read(:memory_left) else panic("the task has a limit")
}

locked port Spare = Executor<Int, Int>

// The test runner adds about 75 steps to each of its first 10,000 edits of a shared value.
pub fn warm_up() {
  with Spare = keyorder.new<Int, Int>() {
    for _ in 0..10_000 { keyorder.close(Spare) }
  }
}
