// Checks when and where the records' cleanups run. One that panics should stop whoever drops it,
// and would end the program if the executor did so under its lock. test/cleanups.stet has a slow
// one.

import keyorder { Following }
import sim
import tasks
import ./support/helpers { counts }
import ./support/uploads { Upload, Uploads, printed }

fn times_dropped(id: Int) -> Int { printed().count(line => line == "dropped {id}") }

with Uploads = keyorder.new<Int, Upload>()

type Way = submit | follow | follow_urgent

fn offer(way: Way, id: Int, is_bad: Bool, f: concurrent fn(Following)) {
  tasks.isolated(() => {
    upload = Upload.new(id, is_bad)
    match way {
      :submit => keyorder.submit(Uploads, [1], upload)
      :follow => keyorder.follow(Uploads, [1], upload, f)
      :follow_urgent => keyorder.follow_urgent(Uploads, [1], upload, f)
    }
  })
}

test "a refused job whose cleanup panics stops just that call" {
  sim.allow_panics(2)
  keyorder.close(Uploads)
  expect offer(each(Way.all), 1, is_bad: true, _ => {}) fails tasks.StopReport {
    reason: :panic,
    ..,
  }

  expect keyorder.unfinished_count(Uploads) == 0 and keyorder.abandoned_count(Uploads) == 0
}

test "a refused job whose cleanup doesn't panic is cleaned up once, and its call fails" {
  keyorder.close(Uploads)
  expect offer(each(Way.all), 1, is_bad: false, _ => {}) fails keyorder.Closed {}
  expect times_dropped(1) == 1
  expect keyorder.unfinished_count(Uploads) == 0 and keyorder.abandoned_count(Uploads) == 0
}

// What a follower does before it leaves.
type Act = leaves | withdraws | takes_fate | takes_back | panics

// A worker stays for a second, and may be stopped by its handler.
type Step = offers(Way, Bool, Act) | works(Bool) | closes
type Steps = List<Step> where it.size <= 12

fn work_briefly(is_bad: Bool) {
  tasks.isolated(() => tasks.limit_waits(1s, () => keyorder.work(Uploads, (edit _) => {
    if is_bad { panic("a bad job") } else { :done }
  }))) catch _ {}
}

fn act(act: Act, job: Following) {
  if act is :withdraws | :takes_back | :panics { keyorder.withdraw(Uploads, job) }
  if act is :panics { panic("a bad request") }
  if act is :takes_fate { work_briefly(is_bad: false) }
  if act is :takes_fate | :takes_back {
    tasks.limit_waits(1s, () => _ = keyorder.wait_for_fate(Uploads, job)) catch _ {}
  }
}

test "wherever a record is dropped, its cleanup can't end the program, and a good one runs once" (
  steps: Steps,
  is_batched: Bool,
) {
  sim.allow_panics(100)
  with Uploads = keyorder.new<Int, Upload>(is_batched: is_batched) {
    for id, step in steps {
      match step {
        :offers(way, is_bad, then) => offer(way, id, is_bad, job => act(then, job)) catch _ {}
        :works(is_bad) => work_briefly(is_bad)
        :closes => keyorder.close(Uploads)
      }
    }

    // Each bad record may stop one more worker.
    for _ in 0..=steps.size { work_briefly(is_bad: false) }
    expect counts(Uploads) == (0, 0)
    for id, step in steps {
      // The runtime begins a cleanup again if its panic was what stopped the unit.
      if step is :offers(_, is_bad, _) { expect 1 <= times_dropped(id) <= 1 + Int(is_bad) }
    }
  }
}

test "an executor that's dropped cleans up each unfinished job once, wherever it was waiting" {
  with Uploads = keyorder.new<Int, Upload>(is_batched: each(true, false)) {
    keyorder.submit(Uploads, [1], Upload.new(1))
    expect tasks.limit_waits(
      1s,
      () => keyorder.work(Uploads, (edit _) => :retry_after(1h)),
    ) fails :timed_out
    keyorder.submit(Uploads, [1, 2], Upload.new(2))
    keyorder.submit(Uploads, [3], Upload.new(3))
    keyorder.follow(Uploads, [1], Upload.new(4), _ => {})
    expect printed().is_empty() and keyorder.unfinished_count(Uploads) == 4
  }

  expect printed().size == 4 and [1, 2, 3, 4].all(id => times_dropped(id) == 1)
}
