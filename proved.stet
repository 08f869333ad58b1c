// Proves the executor's rules for a real Schedule and real Desks, whatever order things happen in.
//
// Each action is one thing that a caller or a worker does to the schedule or a desk.
// That src/board.stet and src/worker.stet only do these things, and keep going while there's
// one to do, is only tested.
//
// This file has no `pub module` line, so the package's users can't import it.

part proofs/run

import ./src/chains { TurnSize }
import ./src/desk { Desk }
import ./src/followed { is_listed }
import ./src/progress {
  Progress, admits, does_job, ends_job, follows_earlier, gets_its_turn, holds_after_earlier,
  holds_needed_key, lists_rest, releases, submits,
}
import ./src/schedule { Report, Schedule, caught_up_counts }
import ./src/tokens { Token }
import ./src/turns { PlainTurn }

// Each Size is a worker's number. Where there are two, the first one's desk goes into the second
// one's report. `withdraw` holds a job's number. An action that isn't possible yet does nothing.
pub type Action =
  | submit(List<Int>)
  | step
  | resume(MonotonicTime)
  | deal(Size, Int)
  | begin_job(Size)
  | finish_job(Size)
  | pause_job(Size, MonotonicTime)
  | empty_tray(Size, Size)
  | pass_tray(Size, Size, Int)
  | clear_desk(Size, Size)
  | settle(Size, MonotonicTime)
  | follow(List<Int>)
  | follow_urgent(List<Int>)
  | withdraw(Int)
  | begin_followed(Size)
  | finish_followed(Size)
  | pause_followed(Size, MonotonicTime)
  | abandon_followed(Size)
  | resume_followed(MonotonicTime)

// A job's record is its number, which counts up in the order of submission.
pub unique type Run {
  turn_size: TurnSize,
  schedule: Schedule<Int, Int>,
  // These have an item for each worker.
  seats: List<Seat>,
  reports: List<Report<Int, Int>>,
  // These have an item for each job. It's done once its handler has said so, or it's abandoned or
  // withdrawn.
  keys_of: List<List<Int>> = [],
  is_done: List<Bool> = [],
  followed: Set<Int> = Set(),
}

// `job` is the last record that the worker was lent.
type Seat { desk: Desk<Int, Int> = Desk.new(), job: Int = 0 }

// The job that a worker is running.
spec fn Run.job_at(self, seat: Int) -> Int? {
  if @seats.get(seat) is some(each)
      and (each.desk.stage is :in_job or @schedule.followed_job_of(seat) is not none) {
    each.job
  } else {
    none
  }
}

// Every job that was submitted before this one, and shares a key with it, is done.
spec fn Run.may_run(self, job: Int) -> Bool {
  0 <= job < @keys_of.size
    and @keys_of.size == @is_done.size
    and not @is_done[job]
    and every earlier in 0..job {
      @is_done[earlier] or every key in @keys_of[job] { not @keys_of[earlier].has(key) }
    }
}

// Every report has taken effect, and the trays have nothing but the running turns.
spec fn Run.is_up_to_date(self) -> Bool {
  @schedule.is_caught_up() and every token: Token<Int, Int> {
    (every report in @reports { report.count(token) == 0 })
      and every seat in @seats { seat.desk.tray.count(token) == 0 }
  }
}

// The job is first in a turn that's running, ready or paused, or is followed and is one of those
// itself.
spec fn Run.is_under_way(self, job: Int) -> Bool {
  (any seat in 0..@seats.size {
    @seats[seat].desk.stage is not :idle and @seats[seat].desk.turn().jobs.first() == job
  })
    or @schedule.followed().is_under_way(job)
    or (any turn in @schedule.line() { turn.jobs.first() == job })
    or any turn in @schedule.paused() { turn.jobs.first() == job }
}

// These claims are about the end of any list of actions, and so about every moment of a run.
pub fn run(turn_size: TurnSize, worker_count: Size, actions: [Action]) -> Run {
  // A job runs only when the earlier ones on its keys are done, and never once it's done itself.
  claim every seat in 0..result.seats.size {
    if result.job_at(seat) is some(job) { result.may_run(job) }
  }

  // No two workers ever run the same job, or jobs that share a key.
  claim every second in 0..result.seats.size {
    every first in 0..second {
      if result.job_at(first) is some(a) and result.job_at(second) is some(b) {
        a != b and every key in result.keys_of[a] { not result.keys_of[b].has(key) }
      }
    }
  }

  // No job is lost or deadlocked, or held up by anything but the earlier jobs on its keys.
  claim if result.is_up_to_date() {
    every job in 0..result.keys_of.size {
      if result.may_run(job) { result.is_under_way(job) }
    }
  }

  // The count by which the workers leave never misses a job, and comes to zero once all are done.
  claim result.schedule.unfinished_count >= result.is_done.count_of(false)
  claim if result.is_up_to_date() and not result.is_done.has(false) {
    result.schedule.unfinished_count == 0
  }

  // A worker has at most `turn_size` jobs in a turn.
  claim every seat in result.seats { seat.desk.turn().jobs.size <= turn_size }

  // A key is kept just while a job that names it isn't done.
  claim if result.is_up_to_date() {
    every key: Int {
      result.schedule.keeps(key) == any job in 0..result.keys_of.size {
        not result.is_done[job] and result.keys_of[job].has(key)
      }
    }
  }

  var state = Run {
    turn_size,
    schedule: Schedule.new(turn_size),
    seats: List.filled_by(worker_count, _ => Seat {}),
    reports: List.filled_by(worker_count, _ => Report<Int, Int> {}),
  }

  for action in actions {
    invariant state.is_valid() and state.turn_size == turn_size

    match action {
      :submit(keys) => state.submit(keys)
      :step => state.step()
      :resume(now) => state.resume(now)
      :deal(seat, limit) => state.deal(seat, limit)
      :begin_job(seat) => state.begin_job(seat)
      :finish_job(seat) => state.finish_job(seat)
      :pause_job(seat, ends) => state.pause_job(seat, ends)
      :empty_tray(seat, worker) => state.empty_tray(seat, worker)
      :pass_tray(seat, worker, patience) => state.pass_tray(seat, worker, patience)
      :clear_desk(seat, worker) => state.clear_desk(seat, worker)
      :settle(worker, now) => state.settle(worker, now)
      :follow(keys) => state.follow(keys, is_urgent: false)
      :follow_urgent(keys) => state.follow(keys, is_urgent: true)
      :withdraw(job) => state.withdraw(job)
      :begin_followed(seat) => state.begin_followed(seat)
      :finish_followed(seat) => state.end_followed(seat, is_stopped: false)
      :pause_followed(seat, ends) => state.pause_followed(seat, ends)
      :abandon_followed(seat) => state.end_followed(seat, is_stopped: true)
      :resume_followed(now) => state.resume_followed(now)
    }
  }

  proof {
    keeps_order(state)
    leaves_no_job_behind(state)
    keeps_only_needed_keys(state)
    counts_every_job(state)
    counts_no_other_job(state)
  }

  state
}

fn Run.submit(edit self, keys: [Int]) {
  claim if (old self).is_valid() { @is_valid() }

  proof if @is_valid() { submits(@progress()) }
  @schedule.submit(keys, @keys_of.size)
  @keys_of.push(keys)
  @is_done.push(false)
}

fn Run.step(edit self) {
  claim if (old self).is_valid() { @is_valid() }

  proof if @is_valid() { reports_are_proper(self) }
  _ = @schedule.step()
  proof if (old self).is_valid() { step_keeps_valid(old self, self) }
}

fn Run.resume(edit self, now: MonotonicTime) {
  claim if (old self).is_valid() { @is_valid() }

  @schedule.resume(now)
}

fn Run.is_idle(self, seat: Size) -> Bool {
  seat < @seats.size
    and @seats[seat].desk.stage is :idle
    and @schedule.followed_job_of(seat) is none
}

fn Run.deal(edit self, seat: Size, limit: Int) {
  claim if (old self).is_valid() { @is_valid() }

  if not @is_idle(seat) or limit < 1 { return }
  if @schedule.ready_count() == 0 or @schedule.is_followed_next() { return }
  @seats[seat].desk.fill(@schedule.deal(limit))
}

fn Run.begin_job(edit self, seat: Size) {
  claim if (old self).is_valid() { @is_valid() }

  if seat >= @seats.size or @seats[seat].desk.stage is not :between_jobs { return }
  @seats[seat].job = @seats[seat].desk.lend()
}

fn Run.finish_job(edit self, seat: Size) {
  claim if (old self).is_valid() { @is_valid() }

  if seat >= @seats.size or @seats[seat].desk.stage is not :in_job { return }
  proof if @is_valid() {
    runs_live_turn(self, seat)
    does_job(@progress(), @seats[seat].turn())
  }

  _ = @seats[seat].desk.finish_job()
  @is_done[@seats[seat].job] = true
}

fn Run.pause_job(edit self, seat: Size, ends: MonotonicTime) {
  claim if (old self).is_valid() { @is_valid() }

  if seat >= @seats.size or @seats[seat].desk.stage is not :in_job { return }
  _ = @seats[seat].desk.pause_job(@seats[seat].job, ends)
}

fn Run.empty_tray(edit self, seat: Size, worker: Size) {
  claim if (old self).is_valid() { @is_valid() }

  if seat >= @seats.size or worker >= @reports.size { return }
  @seats[seat].desk.empty(edit @reports[worker])
}

fn Run.pass_tray(edit self, seat: Size, worker: Size, patience: Int) {
  claim if (old self).is_valid() { @is_valid() }

  if seat >= @seats.size or worker >= @reports.size { return }
  @seats[seat].desk.pass(patience, edit @reports[worker])
}

// The worker was canceled or stopped, at any point.
fn Run.clear_desk(edit self, seat: Size, worker: Size) {
  claim if (old self).is_valid() { @is_valid() }

  if seat >= @seats.size or worker >= @reports.size { return }
  if @seats[seat].desk.stage is not :in_job {
    return @seats[seat].desk.clear(edit @reports[worker])
  }

  proof if @is_valid() {
    runs_live_turn(self, seat)
    does_job(@progress(), @seats[seat].turn())
  }

  @seats[seat].desk.clear(edit @reports[worker])
  @is_done[@seats[seat].job] = true
}

fn Run.settle(edit self, worker: Size, now: MonotonicTime) {
  claim if (old self).is_valid() { @is_valid() }

  if worker >= @reports.size { return }
  @schedule.settle(replace(edit @reports[worker], Report {}), now)
  prove if (old self).is_valid() {
    every token: Token<Int, Int> { @count(token) == (old self).count(token) }
  }
}

fn Run.follow(edit self, keys: [Int], is_urgent: Bool) {
  claim if (old self).is_valid() { @is_valid() }

  if @schedule.pending_count() != 0 { return }
  @followed.add(@schedule.follow(keys, @keys_of.size, is_urgent))
  @keys_of.push(keys)
  @is_done.push(false)
  proof if (old self).is_valid() {
    submits((old self).progress())
    prove @has_its_jobs()
    admits(Progress { ..(old self).progress(), is_done: @is_done }, @progress(), [
      PlainTurn { keys, jobs: [old @keys_of.size] },
    ])
  }
}

fn Run.withdraw(edit self, job: Int) {
  claim if (old self).is_valid() { @is_valid() }

  // It never ends another job, or one that's running.
  claim if (old self).is_valid() {
    @is_done.size == old @is_done.size and every each in 0..@is_done.size {
      @is_done[each] == old @is_done[each]
        or (each == job
          and @is_done[each]
          and every seat: Int { (old self).schedule.followed_job_of(seat) != job })
    }
  }

  if @schedule.pending_count() != 0 or not @followed.has(job) or @is_done[job] { return }
  record = @schedule.withdraw(job) else return
  @is_done[record] = true
  proof if (old self).is_valid() { end_keeps_valid(old self, self, job) }
}

fn Run.begin_followed(edit self, seat: Size) {
  claim if (old self).is_valid() { @is_valid() }

  if not @is_idle(seat) or not @schedule.is_followed_next() { return }
  @seats[seat].job = @schedule.lend_followed(seat)
}

fn Run.end_followed(edit self, seat: Size, is_stopped: Bool) {
  claim if (old self).is_valid() { @is_valid() }

  if seat >= @seats.size or @schedule.followed_job_of(seat) is none { return }
  if is_stopped { @schedule.abandon_followed(seat) } else { @schedule.finish_followed(seat) }
  @is_done[@seats[seat].job] = true
  proof if (old self).is_valid() { end_keeps_valid(old self, self, @seats[seat].job) }
}

// A job that was withdrawn during this attempt ends instead.
fn Run.pause_followed(edit self, seat: Size, ends: MonotonicTime) {
  claim if (old self).is_valid() { @is_valid() }

  if seat >= @seats.size { return }
  if not @schedule.may_retry_followed(seat) { return @end_followed(seat, is_stopped: false) }
  @schedule.pause_followed(seat, @seats[seat].job, ends)
}

fn Run.resume_followed(edit self, now: MonotonicTime) {
  claim if (old self).is_valid() { @is_valid() }

  @schedule.resume_followed(now)
}
