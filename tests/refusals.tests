// Gives the executor records whose cleanups may panic. That should stop whoever drops one, and it
// would end the program if the executor did so under its lock.

import keyorder { Executor, Following }
import sim
import tasks

unique type Upload { id: Int, is_bad: Bool } cleanup discard(id, is_bad)

fn discard(id: Int, is_bad: Bool) {
  Console.print("dropped {id}")
  if is_bad { panic("a bad cleanup") }
}

fn times_dropped(id: Int) -> Int {
  Console.print.calls.count(call => call.args.t == "dropped {id}")
}

locked port Uploads = Executor<Int, Upload>

with Uploads = keyorder.new<Int, Upload>()

type Way = submit | follow | follow_urgent

fn offer(way: Way, id: Int, is_bad: Bool, f: concurrent fn(Following)) {
  tasks.isolated(() => {
    upload = Upload { id, is_bad }
    match way {
      :submit => keyorder.submit(Uploads, [1], upload)
      :follow => keyorder.follow(Uploads, [1], upload, f)
      :follow_urgent => keyorder.follow_urgent(Uploads, [1], upload, f)
    }
  })
}

test "a refused job whose cleanup panics stops just that call" {
  sim.allow_panics(2)
  keyorder.close(Uploads)
  expect offer(each(Way.all), 1, is_bad: true, _ => {}) fails tasks.StopReport {
    reason: :panic,
    ..,
  }

  expect keyorder.unfinished_count(Uploads) == 0 and keyorder.abandoned_count(Uploads) == 0
}

test "any other refused job is cleaned up once, and its call fails" {
  keyorder.close(Uploads)
  expect offer(each(Way.all), 1, is_bad: false, _ => {}) fails keyorder.Closed {}
  expect times_dropped(1) == 1
  expect keyorder.unfinished_count(Uploads) == 0 and keyorder.abandoned_count(Uploads) == 0
}
