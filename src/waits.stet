// Knows which callers are waiting for the backlog to fall.
//
// A wait is over from the moment that the backlog falls to its mark. Its caller can't find that out
// by looking at the backlog, which another may have filled again before it gets to run.

import sorted { SortedMap }
import tasks
import ./end_watch { EndWatch }

// A wait's mark, and a number that no other wait has.
pub type WaitId = (Size, Int)

pub data Wait { id: WaitId, backlog_fell: tasks.Notify }

pub type Waits {
  // The waits that aren't over, each with a watch on its caller.
  open: SortedMap<WaitId, EndWatch> = SortedMap.new(),
  last_number: Int = 0,
  backlog_fell: tasks.Notify,
}
  claim @open.is_valid()

// No open wait has a mark that this backlog is down to.
pub spec fn Waits.are_below(self, backlog: Int) -> Bool {
  every id: WaitId {
    if @is_open(id) { id.0 < backlog }
  }
}

pub fn Waits.new() -> Waits uses tasks { Waits { backlog_fell: tasks.Notify.new() } }

pub fn Waits.is_empty(self) -> Bool { @open.is_empty() }

pub fn Waits.is_open(self, id: WaitId) -> Bool { @open.has(id) }

// Returns none if there's no need to wait.
pub fn Waits.begin(edit self, mark: Size, backlog: Int) -> Wait? uses tasks {
  claim (result is none) == (backlog <= mark)
  claim if result is some(wait) { wait.id.0 == mark }
  claim every id: WaitId { @is_open(id) == ((old self).is_open(id) or result?.id == id) }

  if backlog <= mark { return none }
  @last_number += 1
  id: WaitId = (mark, @last_number)
  _ = @open.put(id, EndWatch.new(@backlog_fell))
  Wait { id, backlog_fell: @backlog_fell }
}

// Call this whenever the backlog has fallen.
pub fn Waits.note_backlog(edit self, backlog: Int) uses tasks {
  // It ends every wait whose mark has been reached, and no other.
  claim every id: WaitId { @is_open(id) == ((old self).is_open(id) and id.0 < backlog) }

  open_count = @open.size
  while @open.last()?.key is some(id) and backlog <= id.0 { _ = @close(id) }
  if @open.size < open_count { @backlog_fell.wake_all() }
}

// Returns false if the wait was already over.
pub fn Waits.close(edit self, id: WaitId) -> Bool uses tasks {
  claim result == (old self).is_open(id)
  claim every each: WaitId { @is_open(each) == ((old self).is_open(each) and each != id) }

  watch = @open.remove(id) else return false
  watch.cancel()
  true
}

pub fn Waits.forget_stopped(edit self) uses tasks {
  claim every id: WaitId { (old self).is_open(id) or not @is_open(id) }

  stopped = @open.iter().filter_map((id, watch) => if watch.has_ended() { id } else { none })
  for id in stopped { _ = @close(id) }
}
