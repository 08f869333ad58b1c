// Deals a schedule's turns to the workers, and wakes those that sleep when there's a reason to.

import tasks
import ../keyorder { Closed }
import ./schedule { Schedule, Turn, TurnSize }

// How a worker gives a turn back.
pub type Report<K: Key + Copy + Owned, J: Owned> =
  | finished(Turn<K, J>)
  | paused(Turn<K, J>, MonotonicTime)
  | unfinished(Turn<K, J>)

// What a worker should do next. `sleep` holds the end of the first pause, if any job is paused.
pub type Order<K: Key + Copy + Owned, J: Owned> = run(Turn<K, J>) | sleep(MonotonicTime?) | leave

pub type Board<K: Key + Copy + Owned, J: Owned> {
  pub readonly schedule: Schedule<K, J>,
  // Workers sleep on this. A wake is costly, so it's sent only if one has gone to sleep since the
  // last.
  pub readonly has_news: tasks.Notify,
  has_sleepers: Bool = false,
  // Callers wait on this until the backlog falls to `awaited_backlog`, the largest that any asked
  // for.
  pub readonly backlog_fell: tasks.Notify,
  awaited_backlog: Size? = none,
  is_closing: Bool = false,
}

pub fn Board.new(turn_size: TurnSize) -> Board<K, J> uses tasks {
  Board {
    schedule: Schedule.new(turn_size),
    has_news: tasks.Notify.new(),
    backlog_fell: tasks.Notify.new(),
  }
}

// Once this is true it stays true, since `submit` then refuses every job.
fn Board.is_closed(self) -> Bool { @is_closing and @schedule.unfinished_count == 0 }

pub fn Board.submit(edit self, keys: [K], take job: J) fails Closed uses tasks {
  if @is_closed() { fail Closed {} }
  @schedule.submit(keys, job)
  if @schedule.ready_count() > 0 { @wake_workers() }
}

pub fn Board.close(edit self) uses tasks {
  @is_closing = true
  @wake_workers()
}

// Returns whether at most `at_most` jobs are unfinished. If not, `backlog_fell` is woken by the
// time that they are.
pub fn Board.check_backlog(edit self, at_most: Size) -> Bool {
  if @schedule.unfinished_count <= at_most { return true }
  @awaited_backlog = max(@awaited_backlog else 0, at_most)
  false
}

// Takes back a worker's last turn, and says what it should do next.
pub fn Board.exchange(edit self, take report: Report<K, J>?, now: MonotonicTime) -> Order<K, J>
    uses tasks {
  // A job whose pause has ended goes ahead of a busy key's next turn.
  @schedule.resume(now)
  if take report is some(last) { @settle(last, now) }
  if @is_closed() {
    @wake_workers()
    return :leave
  }

  turn = @schedule.next_turn() else {
    @has_sleepers = true
    return :sleep(@schedule.next_pause_end())
  }

  if @schedule.ready_count() > 0 { @wake_workers() }
  :run(turn)
}

// Takes back the turn of a worker that is leaving early.
pub fn Board.give_back(edit self, take report: Report<K, J>, now: MonotonicTime) uses tasks {
  @settle(report, now)
  @wake_workers()
}

fn Board.settle(edit self, take report: Report<K, J>, now: MonotonicTime) uses tasks {
  match take report {
    :finished(turn) => @schedule.finish(turn)
    :unfinished(turn) => @schedule.put_back(turn)
    :paused(turn, ends) => {
      // Sleeping workers have set their alarms by the pause that was first.
      if ends < (@schedule.next_pause_end() else MonotonicTime.distant_future()) { @wake_workers() }
      @schedule.pause(turn, ends)
      @schedule.resume(now)
    }
  }

  if @awaited_backlog is some(awaited) and @schedule.unfinished_count <= awaited {
    @awaited_backlog = none
    @backlog_fell.wake_all()
  }
}

fn Board.wake_workers(edit self) uses tasks {
  if replace(edit @has_sleepers, false) { @has_news.wake_all() }
}
