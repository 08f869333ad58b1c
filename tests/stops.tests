// Stops workers by panics and limits, while the program lives on.

import cores
import keyorder { Executor, Outcome }
import sim
import tasks

locked port Jobs = Executor<Int, Int>

locked port Diary = Events { record, all }
type Events { events: List<Event> = [] }
type Event = began(Int) | finished(Int)

fn Events.record(edit self, event: Event) { @events.push(event) }

fn Events.all(self) -> List<Event> { @events }

with Jobs = keyorder.new<Int, Int>(), Diary = Events {}

fn finished() -> List<Int> {
  Diary.all().filter_map(event => if event is :finished(id) { id } else { none })
}

fn times_begun(id: Int) -> Int { Diary.all().count(event => event == :began(id)) }

fn run(id: Int, must_panic: Bool = false) -> Outcome {
  Diary.record(:began(id))
  if must_panic { panic("a bad job") }
  Diary.record(:finished(id))
  :done
}

// Runs a worker as a unit of work, and returns why it was stopped, if it was.
fn isolated_worker(
  limits: tasks.Limits = tasks.Limits {},
  handle: concurrent fn(Int) -> Outcome,
) -> tasks.StopReason? {
  tasks.isolated(
    limits,
    f: () => keyorder.work(Jobs, (edit id) => handle(id)),
  ) catch tasks.StopReport(report) {
    return report.reason
  }

  none
}

// Closes the executor, and runs what's left. It fails if the worker doesn't return.
fn finish() {
  keyorder.close(Jobs)
  tasks.limit_waits(1h, () => keyorder.work(Jobs, (edit id) => run(id)))
}

fn expect_ended(abandoned_count: Int) {
  expect keyorder.unfinished_count(Jobs) == 0 and keyorder.active_key_count(Jobs) == 0
  expect keyorder.abandoned_count(Jobs) == abandoned_count
}

test "a panic costs one job, and a second worker runs those behind it" {
  sim.allow_panics(1)
  for id in 1..=10 { keyorder.submit(Jobs, [7], id) }
  keyorder.submit(Jobs, [8], 11)
  keyorder.submit(Jobs, [7, 9], 12)
  keyorder.submit(Jobs, [9], 13)
  expect isolated_worker(handle: id => run(id, id == 3)) == :panic

  finish()
  expect finished() == [1, 11, 2, 4, 5, 6, 7, 8, 9, 10, 12, 13] and times_begun(3) == 1
  expect_ended(abandoned_count: 1)
}
