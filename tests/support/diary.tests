// Records what happens to each job, on every thread, in one order.

import ./helpers { pass_time }

// `began` holds how many attempts the job's record has counted. `undone` is for a stopped handler's
// cleanup, and `told` for a follower that has been given its fate.
pub type Event = submitting | submitted | began(Int) | paused | finished | undone | withdrew | told

pub locked port Diary = Events { record, all, of_job }
pub type Events { events: List<(Int, Event)> = [] }

pub fn Events.new() -> Events { Events {} }

pub fn Events.record(edit self, id: Int, event: Event) { @events.push((id, event)) }

pub fn Events.all(self) -> List<(Int, Event)> { @events }

pub fn Events.of_job(self, id: Int) -> List<Event> {
  @events.filter_map(((each, event)) => if each == id { event } else { none })
}

// What a handler has half done. If the handler is stopped, undoing this takes `undo_time`.
pub unique type Draft { id: Int, undo_time: Duration } cleanup undo(id, undo_time)

pub fn Draft.new(id: Int, undo_time: Duration) -> Draft { Draft { id, undo_time } }

pub fn Draft.keep(take self) { @cancel_cleanup() }

fn undo(id: Int, time: Duration) {
  pass_time(time)
  Diary.record(id, :undone)
}
