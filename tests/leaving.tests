// Has followers leave without their fates. Each record has a cleanup, which shows when it's
// dropped.

import cores
import keyorder { Following }
import sim
import tasks
import ./support/helpers { bytes_left }
import ./support/uploads { Upload, Uploads, printed, send }

with Uploads = keyorder.new<Int, Upload>()

type Exit = returns | fails_early | is_canceled | panics
data Gone {}

// Follows a job on key 1, calls `f`, and then leaves.
fn follow_and_leave(id: Int, exit: Exit, f: concurrent fn(Following)) {
  tasks.isolated(() => keyorder.follow(Uploads, [1], Upload.new(id), job => {
    f(job)
    match exit {
      :returns => {}
      :fails_early => fail Gone {}
      :is_canceled => tasks.limit_waits(1s, () => _ = keyorder.wait_for_fate(Uploads, job))
      :panics => panic("a bad request")
    }
  })) catch _ {}
}

// Returns how many bytes an executor keeps after it has run a thousand jobs.
fn bytes_kept(is_followed: Bool) -> Int {
  tasks.isolated(
    limits: tasks.Limits { memory: 1 << 30 },
    () => with Uploads = keyorder.new<Int, Upload>() {
      start = bytes_left()
      for id in 0..1000 {
        if is_followed {
          follow_and_leave(id, Exit.all[id % Exit.all.size], _ => {})
        } else {
          keyorder.submit(Uploads, [1], Upload.new(id))
        }
      }

      keyorder.close(Uploads)
      keyorder.work(Uploads, send)
      bytes = start - bytes_left()
      expect keyorder.unfinished_count(Uploads) == 0
      bytes
    },
  )
}

test "a thousand jobs whose followers have left run as ordinary ones, and leave no more behind" {
  sim.allow_panics(250)
  bytes = bytes_kept(is_followed: true)
  expect printed() == List.filled_by(1000, id => id).flat_map(id => ["ran {id}", "dropped {id}"])
  expect bytes <= bytes_kept(is_followed: false)
}

test "a fate that's left behind is dropped once, with no further call" {
  sim.allow_panics(1)
  (exit, is_withdrawn) = (each(Exit.all), each(false, true))
  simulate(only: [], () => tasks.limit_waits(24h, () => cores.each(3, thread => {
    if thread > 0 {
      _ = tasks.sleep(1m)
      return keyorder.work(Uploads, send)
    }

    follow_and_leave(1, exit, job => {
      if is_withdrawn { keyorder.withdraw(Uploads, job) }
      _ = tasks.sleep(1h)
    })

    _ = tasks.sleep(1h)
    expect printed() == if is_withdrawn { ["dropped 1"] } else { ["ran 1", "dropped 1"] }
    keyorder.close(Uploads)
  })))
}

test "a worker that starts after a follower was stopped drops its record before it returns" {
  sim.allow_panics(3)
  for id in 1..=3 {
    follow_and_leave(id, :panics, job => keyorder.withdraw(Uploads, job))
  }

  keyorder.close(Uploads)
  keyorder.work(Uploads, send)
  expect printed().size == 3 and [1, 2, 3].all(id => printed().has("dropped {id}"))
}

test "a record is its follower's to drop, and doesn't hold up the key meanwhile" {
  keyorder.follow(Uploads, [1], Upload.new(1), job => {
    keyorder.submit(Uploads, [1], Upload.new(2))
    keyorder.close(Uploads)
    keyorder.work(Uploads, send)
    fate = keyorder.wait_for_fate(Uploads, job)
    expect printed() == ["ran 1", "ran 2", "dropped 2"] and fate is :done(_)
  })

  expect printed()[3..] == ["dropped 1"]
}
