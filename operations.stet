// The operations of an Executor's port.
//
// The port's provider is a list, whose elements each have their own lock. The first is the board,
// and the workers' trays follow it. An operation's first argument picks the element.

part of keyorder

// Most elements are never used, so all are kept small. A tray is made when it's first filled.
type Role<K: Key + Copy + Owned, J: Owned> =
  | board(Box<Board<K, J>>)
  | tray(Box<Tray<K, J>>)
  | unused

fn Role.as_board(self) -> edit Board<K, J> {
  if edit self is :board(board) { board } else { panic("the first element is the board") }
}

fn Role.as_tray(self) -> edit Tray<K, J> {
  if edit self is :tray(tray) { tray } else { panic("a tray is filled first") }
}

internal fn Executor.submit(edit self, _at: Int, keys: [K], take job: J) fails Closed uses tasks {
  @role.as_board().submit(keys, job)
}

internal fn Executor.close(edit self, _at: Int) uses tasks { @role.as_board().close() }

internal fn Executor.unfinished_count(self, _at: Int) -> Int {
  @role.as_board().schedule.unfinished_count
}

internal fn Executor.active_key_count(self, _at: Int) -> Int {
  @role.as_board().schedule.active_key_count()
}

internal fn Executor.begin_wait(edit self, _at: Int) -> tasks.Notify {
  @role.as_board().begin_wait()
}

internal fn Executor.end_wait(edit self, _at: Int) { @role.as_board().end_wait() }

internal fn Executor.check_backlog(edit self, _at: Int, at_most: Size) -> Bool {
  @role.as_board().check_backlog(at_most)
}

internal fn Executor.enroll(edit self, _at: Int) -> Worker { @role.as_board().enroll() }

internal fn Executor.last_seat(self, _at: Int) -> Int { @role.as_board().last_seat }

internal fn Executor.exchange(
  edit self,
  _at: Int,
  edit worker: Worker,
  take report: Report<K, J>,
  now: MonotonicTime,
) -> Order<K, J> uses tasks {
  @role.as_board().exchange(edit worker, report, now)
}

internal fn Executor.leave(
  edit self,
  _at: Int,
  worker: Worker,
  take report: Report<K, J>,
  now: MonotonicTime,
) uses tasks {
  @role.as_board().leave(worker, report, now)
}

internal fn Executor.fill_tray(edit self, _at: Int, take batch: Turns<K, J>, edit hand: List<J>) {
  if @role is :unused { @role = :tray(Box.of(Tray.new())) }
  @role.as_tray().fill(batch, edit hand)
}

internal fn Executor.next_in_tray(edit self, _at: Int, ending: Ending, edit hand: List<J>) -> Bool {
  @role.as_tray().next(ending, edit hand)
}

internal fn Executor.empty_tray(edit self, _at: Int, edit report: Report<K, J>) {
  if edit @role is :tray(tray) { tray.empty(edit report) }
}

internal fn Executor.pass_tray(edit self, _at: Int, patience: Int, edit report: Report<K, J>) {
  if edit @role is :tray(tray) { tray.pass(patience, edit report) }
}
