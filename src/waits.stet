// Knows which callers are waiting for the backlog to fall.
//
// A wait is over from the moment that the backlog falls to its mark. Its caller can't find that out
// by looking at the backlog, which another may have filled again before it gets to run.

import sorted { SortedMap }
import tasks

// A wait's mark, and a number that no other wait has.
pub type WaitId = (Size, Int)

pub data Wait { id: WaitId, backlog_fell: tasks.Notify }

// `end_wake` is what has the board notice if the caller is stopped.
type Caller { unit: tasks.UnitId, end_wake: tasks.EndWake }

pub type Waits {
  // The waits that aren't over.
  open: SortedMap<WaitId, Caller> = SortedMap.new(),
  last_number: Int = 0,
  backlog_fell: tasks.Notify,
}

pub fn Waits.new() -> Waits uses tasks { Waits { backlog_fell: tasks.Notify.new() } }

pub fn Waits.is_empty(self) -> Bool { @open.is_empty() }

pub fn Waits.is_open(self, id: WaitId) -> Bool { @open.has(id) }

// Returns none if there's no need to wait.
pub fn Waits.begin(edit self, mark: Size, backlog: Int) -> Wait? uses tasks {
  if backlog <= mark { return none }
  @last_number += 1
  id: WaitId = (mark, @last_number)
  caller = Caller { unit: tasks.current_unit(), end_wake: @backlog_fell.wake_one_at_end() }
  _ = @open.put(id, caller)
  Wait { id, backlog_fell: @backlog_fell }
}

// Call this whenever the backlog has fallen.
pub fn Waits.note_backlog(edit self, backlog: Int) uses tasks {
  open_count = @open.size
  while @open.last()?.key is some(id) and backlog <= id.0 { _ = @close(id) }
  if @open.size < open_count { @backlog_fell.wake_all() }
}

// Returns false if the wait was already over.
pub fn Waits.close(edit self, id: WaitId) -> Bool uses tasks {
  caller = @open.remove(id) else return false
  caller.end_wake.cancel()
  true
}

pub fn Waits.forget_stopped(edit self) uses tasks {
  @open.retain((_, caller) => not caller.unit.has_ended())
}
