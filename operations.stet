// The operations of an Executor's port.
//
// The port's provider is a list, whose elements each have their own lock. The first is the board,
// and the workers' shelves follow it. An operation's first argument picks the element.

part of keyorder

// Most elements are never used, so all are kept small. A shelf is made when it's first needed.
type Role<K: Key + Copy + Owned, J: Owned> =
  | board(Box<Board<K, J>>)
  | shelf(Box<Shelf<K, J>>)
  | unused

fn Role.as_board(self) -> edit Board<K, J> {
  if edit self is :board(board) { board } else { panic("the first element is the board") }
}

fn Role.make_shelf(edit self) {
  if self is :unused { self = :shelf(Box.of(Shelf.new())) }
}

fn Role.as_shelf(self) -> edit Shelf<K, J> {
  if edit self is :shelf(shelf) { shelf } else { panic("a shelf is made first") }
}

internal fn Executor.submit(edit self, _at: Int, keys: [K], take job: J) fails Refused<J>
    uses tasks {
  @role.as_board().submit(keys, job)
}

internal fn Executor.follow(edit self, _at: Int, keys: [K], take job: J) -> Follower
    fails Refused<J> uses tasks {
  @role.as_board().follow(keys, job)
}

internal fn Executor.follow_urgent(
  edit self,
  _at: Int,
  keys: [K],
  take job: J,
  now: MonotonicTime,
) -> Follower fails Refused<J> uses tasks {
  @role.as_board().follow_urgent(keys, job, now)
}

internal fn Executor.withdraw(edit self, _at: Int, follower: Follower) -> Bool uses tasks {
  @role.as_board().withdraw(follower)
}

internal fn Executor.take_news(edit self, _at: Int, follower: Follower) -> News<J> uses tasks {
  @role.as_board().take_news(follower)
}

internal fn Executor.stop_following(edit self, _at: Int, follower: Follower) -> News<J> uses tasks {
  @role.as_board().stop_following(follower)
}

internal fn Executor.close(edit self, _at: Int) uses tasks { @role.as_board().close() }

internal fn Executor.unfinished_count(self, _at: Int) -> Int {
  @role.as_board().schedule.unfinished_count
}

internal fn Executor.active_key_count(self, _at: Int) -> Int {
  @role.as_board().schedule.active_key_count()
}

internal fn Executor.abandoned_count(self, _at: Int) -> Int {
  @role.as_board().schedule.abandoned_count
}

internal fn Executor.begin_wait(edit self, _at: Int, at_most: Size) -> Wait? uses tasks {
  @role.as_board().begin_wait(at_most)
}

internal fn Executor.is_waiting(self, _at: Int, id: WaitId) -> Bool {
  @role.as_board().waits.is_open(id)
}

internal fn Executor.end_wait(edit self, _at: Int, id: WaitId) -> Bool uses tasks {
  @role.as_board().end_wait(id)
}

internal fn Executor.enroll(edit self, _at: Int) -> Worker uses tasks { @role.as_board().enroll() }

internal fn Executor.handle_permit(
  edit self,
  _at: Int,
  worker: WorkerId,
  request: semaphore.Request,
) -> semaphore.Response uses tasks {
  @role.as_board().handle_permit(worker, request)
}

internal fn Executor.last_seat(self, _at: Int) -> Int { @role.as_board().roster.last_seat }

internal fn Executor.exchange(
  edit self,
  _at: Int,
  edit worker: Worker,
  take parcel: Parcel<K, J>,
  now: MonotonicTime,
) -> Order uses tasks {
  @role.as_board().exchange(edit worker, parcel, now)
}

internal fn Executor.deal(edit self, _at: Int, trip: Trip, limit: Int) -> Turns<K, J>? uses tasks {
  @role.as_board().deal(trip, limit)
}

internal fn Executor.deal_turn(edit self, _at: Int, worker: WorkerId) -> Bool uses tasks {
  @role.as_board().deal_turn(worker)
}

internal fn Executor.lend_unseated(edit self, _at: Int, worker: WorkerId) -> J {
  @role.as_board().unseated.of(worker).lend()
}

internal fn Executor.finish_unseated(edit self, _at: Int, worker: WorkerId) -> Next {
  @role.as_board().unseated.of(worker).finish_job()
}

internal fn Executor.pause_unseated(
  edit self,
  _at: Int,
  worker: WorkerId,
  take job: J,
  ends: MonotonicTime,
) {
  _ = @role.as_board().unseated.of(worker).pause_job(job, ends)
}

internal fn Executor.lend_followed(edit self, _at: Int, worker: WorkerId) -> J? uses tasks {
  @role.as_board().lend_followed(worker)
}

internal fn Executor.take_unwanted(edit self, _at: Int) -> Fate<J>? uses tasks {
  @role.as_board().take_unwanted()
}

internal fn Executor.end_attempt(
  edit self,
  _at: Int,
  worker: WorkerId,
  take job: J,
  retry_at: MonotonicTime?,
  now: MonotonicTime,
) -> Fate<J>? uses tasks {
  @role.as_board().end_attempt(worker, job, retry_at, now)
}

internal fn Executor.finish_followed(edit self, _at: Int, worker: WorkerId, now: MonotonicTime)
    uses tasks {
  @role.as_board().finish_followed(worker, now)
}

internal fn Executor.leave(edit self, _at: Int, worker: WorkerId, now: MonotonicTime) -> Bool
    uses tasks {
  @role.as_board().leave(worker, now)
}

internal fn Executor.fill_desk(edit self, _at: Int, trip: Trip, take batch: Turns<K, J>) {
  @role.make_shelf()
  @role.as_shelf().fill(trip, batch)
}

internal fn Executor.recall(edit self, _at: Int) {
  @role.make_shelf()
  @role.as_shelf().is_recalled = true
}

internal fn Executor.lend_job(edit self, _at: Int, worker: WorkerId, is_later_turn: Bool) -> J? {
  @role.as_shelf().lend(worker, is_later_turn)
}

internal fn Executor.finish_job(edit self, _at: Int, worker: WorkerId) -> Next {
  @role.as_shelf().desk(worker).finish_job()
}

internal fn Executor.pause_job(
  edit self,
  _at: Int,
  worker: WorkerId,
  take job: J,
  ends: MonotonicTime,
) -> Next {
  @role.as_shelf().desk(worker).pause_job(job, ends)
}

internal fn Executor.pick_up(edit self, _at: Int, trip: Trip, pickup: Pickup) -> Parcel<K, J>? {
  if edit @role is :shelf(shelf) { shelf.pick_up(trip, pickup) } else { none }
}

internal fn Executor.note_arrival(edit self, _at: Int, trip: Trip) {
  @role.as_shelf().receipts.note_arrival(trip)
}

internal fn Executor.remove_desk(edit self, _at: Int, worker: WorkerId) {
  if edit @role is :shelf(shelf) { shelf.remove_desk(worker) }
}
