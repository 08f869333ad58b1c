// Has followers leave without their fates. Each record has a cleanup, which shows when it's
// dropped.

import cores
import keyorder { Executor, Following, Outcome }
import runtime
import sim
import tasks

unique type Upload { id: Int } cleanup discard(id)

fn discard(id: Int) { Console.print("dropped {id}") }

fn events() -> List<Text> { Console.print.calls.map(call => call.args.t) }

locked port Uploads = Executor<Int, Upload>

with Uploads = keyorder.new<Int, Upload>()

fn handle(edit upload: Upload) -> Outcome {
  Console.print("ran {upload.id}")
  :done
}

type Exit = returns | fails_early | is_canceled | panics
data Gone {}

// Follows a job on key 1, calls `f`, and then leaves.
fn follow_and_leave(id: Int, exit: Exit, f: concurrent fn(Following)) {
  tasks.isolated(() => keyorder.follow(Uploads, [1], Upload { id }, job => {
    f(job)
    match exit {
      :returns => {}
      :fails_early => fail Gone {}
      :is_canceled => tasks.limit_waits(1s, () => _ = keyorder.wait_for_fate(Uploads, job))
      :panics => panic("a bad request")
    }
  })) catch _ {}
}

fn bytes_left() -> Int {
  runtime.read(:memory_left) else panic("the task has a limit")
}

// Returns how many bytes an executor keeps after it has run a thousand jobs.
fn bytes_kept(is_followed: Bool) -> Int {
  tasks.isolated(
    limits: tasks.Limits { memory: 1 << 30 },
    () => with Uploads = keyorder.new<Int, Upload>() {
      start = bytes_left()
      for id in 0..1000 {
        if is_followed {
          follow_and_leave(id, Exit.all[id % Exit.all.size], _ => {})
        } else {
          keyorder.submit(Uploads, [1], Upload { id })
        }
      }

      keyorder.close(Uploads)
      keyorder.work(Uploads, handle)
      bytes = start - bytes_left()
      expect keyorder.unfinished_count(Uploads) == 0
      bytes
    },
  )
}

test "a thousand jobs whose followers have left run as ordinary ones, and leave no more behind" {
  sim.allow_panics(250)
  bytes = bytes_kept(is_followed: true)
  expect events() == List.filled_by(1000, id => id).flat_map(id => ["ran {id}", "dropped {id}"])
  expect bytes <= bytes_kept(is_followed: false)
}

test "a fate that's left behind is dropped once, with no further call" {
  sim.allow_panics(1)
  (exit, is_withdrawn) = (each(Exit.all), each(false, true))
  simulate(only: [], () => tasks.limit_waits(24h, () => cores.each(3, thread => {
    if thread > 0 {
      _ = tasks.sleep(1m)
      return keyorder.work(Uploads, handle)
    }

    follow_and_leave(1, exit, job => {
      if is_withdrawn { keyorder.withdraw(Uploads, job) }
      _ = tasks.sleep(1h)
    })

    _ = tasks.sleep(1h)
    expect events() == if is_withdrawn { ["dropped 1"] } else { ["ran 1", "dropped 1"] }
    keyorder.close(Uploads)
  })))
}

test "a worker that starts after a follower was stopped drops its record before it returns" {
  sim.allow_panics(3)
  for id in 1..=3 {
    follow_and_leave(id, :panics, job => keyorder.withdraw(Uploads, job))
  }

  keyorder.close(Uploads)
  keyorder.work(Uploads, handle)
  expect events().size == 3 and [1, 2, 3].all(id => events().has("dropped {id}"))
}

test "a record is its follower's to drop, and doesn't hold up the key meanwhile" {
  keyorder.follow(Uploads, [1], Upload { id: 1 }, job => {
    keyorder.submit(Uploads, [1], Upload { id: 2 })
    keyorder.close(Uploads)
    keyorder.work(Uploads, handle)
    fate = keyorder.wait_for_fate(Uploads, job)
    expect events() == ["ran 1", "ran 2", "dropped 2"] and fate is :done(_)
  })

  expect events()[3..] == ["dropped 1"]
}
