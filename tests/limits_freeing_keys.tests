// Checks that workers with little memory free every key that stopped ones held. Keys take room too,
// and no worker without a limit comes to the rescue.

import cores
import keyorder { Executor, Outcome }
import random
import sim
import tasks
import ./support/helpers { counts, pass_time }
import ./support/runs { RunLog, Runs, keep_working, own_keys, try_working }

locked port Jobs = Executor<Text, Int>

with Jobs = keyorder.new<Text, Int>(), Runs = RunLog.new()

fn run(id: Int, time: Duration) -> Outcome {
  pass_time(time)
  Runs.finish(id)
  :done
}

test "workers that are stopped as they carry many keys still end every job, and free every key" {
  sim.set_max_delay(0ms)
  sim.allow_panics(1000)
  memory = each(256, 512, 1024, 2048) << 10
  for id in 0..192 { keyorder.submit(Jobs, own_keys(id, 80), id) }
  tasks.limit_waits(8s, () => cores.each(4, thread => {
    if thread == 3 {
      _ = tasks.sleep(2s)
      keyorder.submit(Jobs, ["other"], 192)
      return keyorder.close(Jobs)
    }

    _ = tasks.sleep(30ms * thread)
    keep_working(tasks.Limits { memory }, 100ms, () => keyorder.work(Jobs, (edit id) => {
      run(id, if id is 0 | 64 { 300ms } else { 0s })
    }))
  }))

  ids = Runs.finished()
  expect Set.of(ids).size == ids.size == 193 - keyorder.abandoned_count(Jobs) and ids.has(192)
  expect counts(Jobs) == (0, 0)
}

// A worker with this much has room to run a job with one short key.
const least_room = 32 << 10

// Some keys are shared, and a few are larger than `least_room`.
fn draw_keys(edit rng: random.Rng, most_keys: Int, key_count: Int) -> List<Text> {
  List.filled_by(1 + rng.below(most_keys), _ => {
    key = rng.below(key_count)
    "{key}".pad_end(if key % 97 == 0 { 4 * least_room } else { key % 7 * 100 })
  })
}

test "workers with room for one small job free every key, whatever the stopped ones held" (
  seed: u32,
) {
  set_time_limit(120s)
  sim.set_max_delay(0ms)
  sim.allow_panics(10_000)
  var rng = random.new(seed)
  (job_count, most_keys, key_count) = (1 + rng.below(200), 1 << rng.below(6), 8 << rng.below(10))
  for id in 0..job_count {
    keyorder.submit(Jobs, draw_keys(edit rng, most_keys, key_count), id)
  }

  // The first workers have any amount of room, and are stopped by that or by a bad job.
  (slow_at, bad_at) = (rng.below(20), rng.below(60))
  rooms = List.filled_by(1 + rng.below(3), _ => List.filled_by(3, _ => least_room << rng.below(10)))
  tasks.limit_waits(1h, () => cores.each(rooms.size + 1, thread => {
    if thread == rooms.size {
      keyorder.wait_for_backlog(Jobs, 0)
      keyorder.submit(Jobs, ["7"], -1)
      return keyorder.close(Jobs)
    }

    for memory in rooms[thread] {
      _ = try_working(tasks.Limits { memory }, () => keyorder.work(Jobs, (edit id) => {
        if id % 60 == bad_at { panic("a bad job") }
        run(id, if id % 20 == slow_at { 1ms } else { 0s })
      }))
    }

    limits = tasks.Limits { memory: least_room }
    keep_working(limits, 100ms, () => keyorder.work(Jobs, (edit id) => run(id, 0s)))
  }))

  ids = Runs.finished()
  expect Set.of(ids).size == ids.size >= job_count + 1 - keyorder.abandoned_count(Jobs)
  expect ids.last() == -1
  expect counts(Jobs) == (0, 0)
}
