// Knows the workers and their seats, and finds out when a panic or a limit has stopped one.
//
// A unit of work counts as ended before its cleanups have run. So each worker holds the permit of a
// semaphore of its own, which isn't idle until they have.

import semaphore { Semaphore }
import tasks
import ./end_watch { EndWatch }
import ./lean_map { LeanMap }

// A seat has a shelf, where its worker keeps a batch. Seats count from 1. src/unseated.stet is
// about the workers that have none.
pub type Seat = Int

pub const max_seat_count = 32

// No two workers ever have the same id.
pub type WorkerId = Int

// A worker's trips count from 1, and each ends with an exchange at the board.
pub data Trip { worker: WorkerId, number: Int }

pub data Badge { id: WorkerId, seat: Seat?, trip_count: Int = 0 }

pub fn Badge.last_trip(self) -> Trip { Trip { worker: @id, number: @trip_count } }

pub fn Badge.next_trip(self) -> Trip { Trip { worker: @id, number: @trip_count + 1 } }

type Member { badge: Badge, semaphore: Semaphore, watch: EndWatch }

pub type Roster {
  working: LeanMap<WorkerId, Box<Member>> = LeanMap.new(),
  // The workers that were stopped, and whose desks have yet to be cleared.
  stopped: LeanMap<WorkerId, Badge> = LeanMap.new(),
  last_id: WorkerId = 0,
  is_seat_taken: List<Bool>,
  // No seat after this one has ever been used.
  pub readonly last_seat: Seat = 0,
}

pub fn Roster.new(seat_count: Size) -> Roster {
  Roster { is_seat_taken: List.filled(seat_count, false) }
}

pub fn Roster.worker_count(self) -> Int { @working.entries.size }

// Gives the caller the first free seat, if there is one. If it's stopped, `has_news` is woken once
// its cleanups have run.
pub fn Roster.enroll(edit self, has_news: tasks.Notify) -> Badge uses tasks {
  @last_id += 1
  badge = Badge { id: @last_id, seat: @take_seat() }
  @working.entries[badge.id] =
    Box.of(Member { badge, semaphore: Semaphore.new(1), watch: EndWatch.new(has_news) })

  badge
}

fn Roster.take_seat(edit self) -> Seat? {
  index = try @is_seat_taken.find(false)
  @is_seat_taken[index] = true
  @last_seat = max(@last_seat, index + 1)
  index + 1
}

pub fn Roster.handle_permit(
  edit self,
  worker: WorkerId,
  request: semaphore.Request,
) -> semaphore.Response uses tasks {
  @member(worker).semaphore.handle(request)
}

// Counts a trip both in the worker's own badge and in the one that outlives it.
pub fn Roster.end_trip(edit self, edit badge: Badge) {
  @member(badge.id).badge.trip_count += 1
  badge = @member(badge.id).badge
}

fn Roster.member(self, worker: WorkerId) -> edit Member {
  @working.entries.get(worker) else panic("a worker is enrolled while it works")
}

// A stopped worker's seat is free at once, so that the one which replaces it can have it.
pub fn Roster.find_stopped(edit self) uses tasks {
  badges = @working.entries.filter_map((_, member) => {
    if member.watch.has_ended() and member.semaphore.is_idle() { member.badge } else { none }
  })

  for badge in badges {
    @remove(badge.id)
    @stopped.entries[badge.id] = badge
  }
}

pub fn Roster.any_stopped(self) -> Badge? {
  for _, badge in @stopped.entries { return badge }
  none
}

// Several workers may clear a stopped one's desk at once, so this can be repeated.
pub fn Roster.remove(edit self, worker: WorkerId) uses tasks {
  _ = @stopped.remove(worker)
  member = @working.remove(worker) else return
  member.watch.cancel()
  if member.badge.seat is some(seat) { @is_seat_taken[seat - 1] = false }
}
