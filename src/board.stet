// Deals a schedule's turns to the workers, and wakes those that sleep when there's a reason to.

import tasks
import ../keyorder { Closed }
import ./chains { TurnSize }
import ./schedule { Report, Schedule }
import ./turns { Turns }

// The board's position among the executor's parts. The trays follow it, and a worker's seat is its
// tray's position. Any workers beyond these have no tray, and are dealt one turn at a time.
pub const the_board = 0
pub const tray_count = 32

// A worker may be dealt this many turns at once, however slow its jobs have been.
pub const min_batch_limit = 64

// `batch_limit` is the most turns that the worker wants in its next batch.
pub data Worker { seat: Int?, has_news: tasks.Notify, batch_limit: Int = min_batch_limit }

// What a worker should do next. `run` holds a batch of turns, and the board's `last_seat`. `sleep`
// holds the end of the first pause, if any job is paused.
pub type Order<K: Key + Copy + Owned, J: Owned> =
  | run(Turns<K, J>, Int)
  | sleep(MonotonicTime?)
  | leave

pub type Board<K: Key + Copy + Owned, J: Owned> {
  pub readonly schedule: Schedule<K, J>,
  // Workers sleep on this. A wake is costly, so it's sent only if one has gone to sleep since the
  // last.
  has_news: tasks.Notify,
  has_sleepers: Bool = false,
  // Callers wait on this until the backlog falls to `awaited_backlog`, the largest that any asked
  // for.
  pub readonly backlog_fell: tasks.Notify,
  awaited_backlog: Size? = none,
  is_closing: Bool = false,
  worker_count: Int = 0,
  is_seat_taken: [Bool; tray_count] = [false; tray_count],
  // No tray after this one has ever been used.
  pub readonly last_seat: Int = 0,
}

pub fn Board.new(turn_size: TurnSize) -> Board<K, J> uses tasks {
  Board {
    schedule: Schedule.new(turn_size),
    has_news: tasks.Notify.new(),
    backlog_fell: tasks.Notify.new(),
  }
}

// Once this is true it stays true, since `submit` then refuses every job.
fn Board.is_closed(self) -> Bool { @is_closing and @schedule.unfinished_count == 0 }

pub fn Board.submit(edit self, keys: [K], take job: J) fails Closed uses tasks {
  if @is_closed() { fail Closed {} }
  @schedule.submit(keys, job)
  if @has_sleepers and (@schedule.ready_count() > 0 or not @schedule.is_any_held(keys)) {
    @wake_workers()
  }
}

pub fn Board.active_key_count(edit self) -> Int { @schedule.active_key_count() }

pub fn Board.close(edit self) uses tasks {
  @is_closing = true
  @wake_workers()
}

// Returns whether at most `at_most` jobs are unfinished. If not, `backlog_fell` is woken by the
// time that they are.
pub fn Board.check_backlog(edit self, at_most: Size) -> Bool {
  if @schedule.unfinished_count <= at_most { return true }
  @awaited_backlog = max(@awaited_backlog else 0, at_most)
  false
}

// Gives a new worker the first free seat, if there is one.
pub fn Board.enroll(edit self) -> Worker {
  @worker_count += 1
  index = @is_seat_taken.find(false) else return Worker { seat: none, has_news: @has_news }
  @is_seat_taken[index] = true
  @last_seat = max(@last_seat, index + 1)
  Worker { seat: index + 1, has_news: @has_news }
}

// Takes back some turns from a worker, and says what it should do next.
pub fn Board.exchange(
  edit self,
  worker: Worker,
  take report: Report<K, J>,
  now: MonotonicTime,
) -> Order<K, J> uses tasks {
  // A job whose pause has ended goes ahead of a busy key's next turn.
  @schedule.resume(now)
  @settle(report, now)
  if @is_closed() { return :leave }
  if @schedule.ready_count() == 0 {
    @has_sleepers = true
    return :sleep(@schedule.next_pause_end())
  }

  share = min(@schedule.ready_count().ceil_div(@worker_count), worker.batch_limit)
  batch = @schedule.deal(if worker.seat is none { 1 } else { share })
  if @schedule.ready_count() > 0 { @wake_workers() }
  :run(batch, @last_seat)
}

// Takes back a worker's seat and its last turns. The others wake, to run those or to leave too.
pub fn Board.leave(edit self, worker: Worker, take report: Report<K, J>, now: MonotonicTime)
    uses tasks {
  @settle(report, now)
  @worker_count -= 1
  if worker.seat is some(seat) { @is_seat_taken[seat - 1] = false }
  @wake_workers()
}

fn Board.settle(edit self, take report: Report<K, J>, now: MonotonicTime) uses tasks {
  alarm = @schedule.next_pause_end()
  @schedule.settle(report, now)

  // Sleeping workers have set their alarms by the pause that was first.
  if @schedule.next_pause_end() is some(ends)
      and ends < (alarm else MonotonicTime.distant_future()) {
    @wake_workers()
  }

  if @awaited_backlog is some(awaited) and @schedule.unfinished_count <= awaited {
    @awaited_backlog = none
    @backlog_fell.wake_all()
  }
}

fn Board.wake_workers(edit self) uses tasks {
  if replace(edit @has_sleepers, false) { @has_news.wake_all() }
}
