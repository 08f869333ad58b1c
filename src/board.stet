// Deals a schedule's turns to the workers, and wakes those that sleep when there's a reason to.
//
// It also decides who takes the schedule's steps. While callers stream jobs in, one of them does,
// so that the chains stay in one core's cache and the workers only run jobs. Otherwise the workers
// do.

part board/following

import semaphore
import tasks
import ../keyorder { Fate }
import ./chains { TurnSize }
import ./followers { Follower, Followers, News }
import ./recalls { Recall, Recalls }
import ./receipts { Receipts }
import ./roster { Badge, Roster, Seat, Trip, WorkerId, max_seat_count }
import ./schedule { Report, Schedule }
import ./shelf { Parcel }
import ./stream { Stream, stream_size }
import ./turns { Turns, block_size }
import ./unseated { UnseatedDesks }
import ./waits { Wait, WaitId, Waits }

// The board's position among the executor's parts. The shelves follow it.
pub const the_board = 0

// The odd positions are left empty. Neighboring parts, and their locks, would share a pair of cache
// lines, which the processor fetches together.
pub fn shelf_at(seat: Seat) -> Int { the_board + 2 * seat }

// A worker may be dealt this many turns at once, however slow its jobs have been.
pub const min_batch_limit = 64

// A caller looks for steps to take each time that this many jobs have been submitted.
const help_interval = 32
const steps_per_help = 4

// Past this many pending steps, whoever comes to the board takes some. A worker leaves no more than
// this, since an urgent job has to wait for them all.
const max_pending = 32

// While callers stream, a worker would rather linger than take fewer turns than this, unless so
// many jobs are unfinished that the workers can't be ahead of the callers.
const worthwhile_size = 512
const short_backlog = 8192

pub data Worker {
  badge: Badge,
  has_news: tasks.Notify,
  // The most turns that it wants in its next batch.
  batch_limit: Int = min_batch_limit,
  // How many steps it has time for, beyond those that it takes to fill that batch.
  spare_steps: Int = 0,
  // How many jobs had been submitted by its last visit, and whether it was told to linger then.
  seen_count: Int = 0,
  has_lingered: Bool = false,
}

// Returns how many jobs have been submitted since the worker's last visit.
fn Worker.note_visit(edit self, submitted_count: Int) -> Int {
  submitted_count - replace(edit @seen_count, submitted_count)
}

// What a worker should do next.
pub type Order =
  | run_batch(seat: Seat, turn_limit: Int, last_seat: Seat)
  | run_unseated(last_seat: Seat)
  | run_followed(last_seat: Seat)
  | sleep(first_pause_end: MonotonicTime?)
  // Come back in a moment, when a batch has built up.
  | linger
  // Clear the desk of a worker that was stopped.
  | dismiss(stopped: Badge)
  // Drop the record that a stopped follower has left.
  | discard
  | recall(Recall)
  | leave

// The executor is closed. The record goes back to the caller to be dropped, since a cleanup that
// panicked under the lock would end the program.
pub data Refused<J: Owned> { job: J }

pub type Board<K: Key + Copy + Owned, J: Owned> {
  pub readonly schedule: Schedule<K, J>,
  // Workers sleep on this. A wake is costly, so it's sent only if one has gone to sleep since the
  // last.
  has_news: tasks.Notify,
  has_sleepers: Bool = false,
  recalls: Recalls = Recalls.new(),
  pub readonly waits: Waits,
  followers: Followers<J> = Followers.new(),
  is_closing: Bool = false,
  pub readonly roster: Roster,
  pub unseated: UnseatedDesks<K, J> = UnseatedDesks.new(),
  // These are for the batches that may not have reached their desks.
  receipts: Receipts<K> = Receipts.new(),
  // What `tasks.end_wake_count` was at the last search for stopped workers and callers.
  end_wake_count: Int = 0,
  // The caller that takes the steps. Each thread is a unit of its own.
  helper: tasks.UnitId? = none,
  stream: Stream = Stream.new(),
}
  // No caller is left waiting once the backlog is down to its mark.
  claim every pub method {
    if (old @waits).are_below(old @schedule.unfinished_count) {
      @waits.are_below(@schedule.unfinished_count)
    }
  }

pub fn Board.new(turn_size: TurnSize, seat_count: Size = max_seat_count) -> Board<K, J> uses tasks {
  Board {
    schedule: Schedule.new(turn_size),
    has_news: tasks.Notify.new(),
    waits: Waits.new(),
    roster: Roster.new(seat_count),
  }
}

// Once this is true it stays true, since `submit` then refuses every job.
fn Board.is_closed(self) -> Bool { @is_closing and @schedule.unfinished_count == 0 }

pub fn Board.submit(edit self, keys: [K], take job: J) fails Refused<J> uses tasks {
  claim fails == (old @is_closing and old @schedule.unfinished_count == 0)
  claim @schedule.unfinished_count == old @schedule.unfinished_count + Int(succeeds)

  if @is_closed() { fail Refused { job } }
  @schedule.submit(keys, job)
  if @schedule.submitted_count() % help_interval == 0 { @help() }
  if @has_sleepers and not @schedule.is_any_held(keys) { @wake_workers() }
}

// Has a caller take some steps. It leaves the last, which is a block that's still filling.
fn Board.help(edit self) uses tasks {
  pending_count = @schedule.pending_count()
  if pending_count <= 1 { return }
  caller = tasks.current_unit()
  if (@helper else caller) != caller and pending_count <= max_pending { return }
  @helper = caller
  @schedule.take_steps(min(steps_per_help, pending_count - 1))
}

pub fn Board.close(edit self) uses tasks {
  @is_closing = true
  @wake_workers()
}

// Returns none if at most `at_most` jobs are unfinished already.
pub fn Board.begin_wait(edit self, at_most: Size) -> Wait? uses tasks {
  @notice_stops()
  @waits.begin(at_most, @schedule.unfinished_count)
}

// Returns whether the backlog fell to the wait's mark.
pub fn Board.end_wait(edit self, id: WaitId) -> Bool uses tasks { not @waits.close(id) }

pub fn Board.enroll(edit self) -> Worker uses tasks {
  @notice_stops()
  Worker { badge: @roster.enroll(@has_news), has_news: @has_news }
}

pub fn Board.handle_permit(
  edit self,
  worker: WorkerId,
  request: semaphore.Request,
) -> semaphore.Response uses tasks {
  @roster.handle_permit(worker, request)
}

fn Board.notice_stops(edit self) uses tasks {
  claim every id: WaitId { (old @waits).is_open(id) or not @waits.is_open(id) }

  count = tasks.end_wake_count()
  if replace(edit @end_wake_count, count) == count { return }
  @roster.find_stopped()
  @followers.find_stopped()
  @waits.forget_stopped()
}

// Takes back some turns from a worker, and says what it should do next.
pub fn Board.exchange(
  edit self,
  edit worker: Worker,
  take parcel: Parcel<K, J>,
  now: MonotonicTime,
) -> Order uses tasks {
  // Workers leave just when the executor is closed, no job is unfinished and there's no stopped
  // worker or follower left to clear up after.
  claim (result is :dismiss(_)) == (@roster.any_stopped() is not none)
  claim (result is :discard) == (@followers.has_unwanted() and result is not :dismiss(_))
  claim (result is :leave)
    == (@is_closing and @schedule.unfinished_count == 0 and result is not :dismiss(_) | :discard)

  // A worker sleeps only if no turn is ready, and no pending step could make one so or free a key.
  claim if result is :sleep(_) and worker.batch_limit >= 1 and @roster.worker_count() >= 1 {
    @schedule.has_nothing_to_do() and @has_sleepers
  }

  @receive(edit worker.badge, parcel, now)
  @notice_stops()
  if @roster.any_stopped() is some(badge) { return :dismiss(badge) }
  if @followers.has_unwanted() { return :discard }
  if @is_closed() { return :leave }

  arrived_count = worker.note_visit(@schedule.submitted_count())
  if @decide_to_linger(edit worker, arrived_count) { return :linger }

  is_streaming = arrived_count >= stream_size
  if not @find_work_for(worker, is_streaming) {
    @has_sleepers = true
    return :sleep(@schedule.next_pause_end())
  }

  if @recalls.due(@schedule) is some(recall) { return :recall(recall) }
  if @schedule.is_followed_next() { return :run_followed(@roster.last_seat) }
  seat = worker.badge.seat else return :run_unseated(@roster.last_seat)
  :run_batch(seat, @turn_limit_for(worker, is_streaming), @roster.last_seat)
}

// Ends a worker's trip, and settles what it has brought.
fn Board.receive(edit self, edit badge: Badge, take parcel: Parcel<K, J>, now: MonotonicTime)
    uses tasks {
  claim @waits.are_below(@schedule.unfinished_count)

  @roster.end_trip(edit badge)
  @receipts.note_arrival(badge.last_trip())
  for trip in parcel.arrivals { @receipts.note_arrival(trip) }
  if parcel.recall is some(recall) { @recalls.note_carried_out(recall) }

  var report = parcel.into_report()
  @unseated.clear(badge.id, edit report)
  @resume(now)
  @settle(report, now)
}

// A worker never lingers twice in a row. What arrived meanwhile shows whether it was worth it.
fn Board.decide_to_linger(edit self, edit worker: Worker, arrived_count: Int) -> Bool {
  if worker.has_lingered {
    @stream.note_linger(@schedule.submitted_count(), arrived_count)
  }

  worker.has_lingered = not worker.has_lingered and @is_worth_lingering()
  worker.has_lingered
}

fn Board.is_worth_lingering(self) -> Bool {
  @stream.may_linger(@schedule.submitted_count())
    and @schedule.ready_count() < worthwhile_size
    and @schedule.unfinished_count < short_backlog
    and @waits.is_empty()
    and not @is_closing
    and not @schedule.is_any_followed_ready()
}

// Takes enough steps to give each worker a batch, and then any that this one has time for. While
// callers stream, it leaves as many as it can to them. Returns whether any job is then ready.
fn Board.find_work_for(edit self, worker: Worker, is_streaming: Bool) -> Bool {
  claim if not result and worker.batch_limit >= 1 and @roster.worker_count() >= 1 {
    @schedule.has_nothing_to_do()
  }

  @schedule.step_until_ready(
    if is_streaming { block_size } else { worker.batch_limit * @roster.worker_count() }
  )
  if not is_streaming or @schedule.pending_count() > max_pending {
    @schedule.take_steps(max(worker.spare_steps, @schedule.pending_count() - max_pending))
  }

  @schedule.ready_count() != 0
}

// A worker gets an even share of the ready turns, or more while callers stream.
fn Board.turn_limit_for(self, worker: Worker, is_streaming: Bool) -> Int {
  share = @schedule.ready_count().ceil_div(@roster.worker_count())
  min(max(share, if is_streaming { worthwhile_size } else { 1 }), worker.batch_limit)
}

// Returns none if other workers have taken the ready turns since this one was told to run.
fn Board.take_turns(edit self, limit: Int) -> Turns<K, J>? uses tasks {
  if @schedule.ready_count() == 0 or @schedule.is_followed_next() { return none }
  batch = @schedule.deal(limit)
  @recalls.note_batch(batch.size)
  @wake_if_work_is_left()
  batch
}

// Returns a batch for a worker to carry to its seat.
pub fn Board.deal(edit self, trip: Trip, limit: Int) -> Turns<K, J>? uses tasks {
  // A worker that goes to run a batch wakes the sleepers, unless it has left them nothing.
  claim if result is not none and @has_sleepers and @schedule.is_sound() {
    @schedule.has_nothing_to_do()
  }

  claim if (old @schedule).is_urgent_next() { result is none }

  batch = try @take_turns(limit)
  @receipts.keep_for_batch(trip, batch)
  batch
}

// Puts one turn on the desk of a worker with no seat, or returns false if none is left.
pub fn Board.deal_turn(edit self, worker: WorkerId) -> Bool uses tasks {
  claim if result and @has_sleepers and @schedule.is_sound() { @schedule.has_nothing_to_do() }
  claim if (old @schedule).is_urgent_next() { not result }

  @unseated.fill(worker, @take_turns(1) else return false)
  true
}

fn Board.wake_if_work_is_left(edit self) uses tasks {
  if @schedule.ready_count() + @schedule.pending_count() > 0 { @wake_workers() }
}

// Forgets a worker, once any desk that it had at a seat has been cleared. The others wake, to run
// the turns that it gave back or to leave too. Returns whether the caller should send a recall.
pub fn Board.leave(edit self, worker: WorkerId, now: MonotonicTime) -> Bool uses tasks {
  claim @schedule.is_caught_up() and not @has_sleepers

  var remains = @receipts.write_off(worker)?.into_report<J>() else Report {}
  @unseated.remove(worker, edit remains)
  if not remains.is_empty() { @settle(remains, now) }
  @abandon_followed(worker)
  @schedule.catch_up()
  @roster.remove(worker)
  @wake_workers()
  recalls.is_needed_from_outside(@schedule)
}

// Call this before a report, so that a job whose pause has ended goes ahead of a busy key's next
// turn.
fn Board.resume(edit self, now: MonotonicTime) {
  @schedule.resume(now)
  if not @schedule.is_followed_pause_over(now) { return }
  @schedule.catch_up()
  @schedule.resume_followed(now)
}

fn Board.settle(edit self, take report: Report<K, J>, now: MonotonicTime) uses tasks {
  claim @waits.are_below(@schedule.unfinished_count)

  alarm = @schedule.next_pause_end()
  is_urgent = @schedule.frees_urgent_key(report)
  @schedule.settle(report, now)
  if is_urgent { @schedule.catch_up() }
  @wake_if_pause_ends_before(alarm)
  @end_reached_waits()
}

// Sleeping workers have set their alarms by the pause that was first.
fn Board.wake_if_pause_ends_before(edit self, alarm: MonotonicTime?) uses tasks {
  if @schedule.next_pause_end() is some(ends)
      and ends < (alarm else MonotonicTime.distant_future()) {
    @wake_workers()
  }
}

fn Board.end_reached_waits(edit self) uses tasks { @waits.note_backlog(@schedule.unfinished_count) }

fn Board.wake_workers(edit self) uses tasks {
  if replace(edit @has_sleepers, false) { @has_news.wake_all() }
}
