// Holds all of one worker's jobs but the one that its handler has, which is *lent*.
//
// A worker that's stopped loses whatever is in its own memory. So it's lent one job at a time, and
// another worker can clear its desk.

import ./schedule { Report }
import ./tokens { Token }
import ./tray { Ending, Tray }
import ./turns { PlainTurn, Turns }

pub type Stage = idle | between_jobs | in_job

// Where a worker's next job is.
pub type Next = same_turn | next_turn | next_batch

pub type Desk<K: Owned, J: Owned> {
  pub readonly tray: Tray<K, J> = Tray.new(),
  // The running turn's jobs that have yet to be lent, last first.
  hand: List<J> = [],
  pub readonly stage: Stage = :idle,
  pub readonly lent: ProofOnly<List<J>> = proof_only([]),
}

// What's left of the running turn, with any job that's lent.
pub spec fn Desk.turn(self) -> PlainTurn<K, J> { @tray.running(@hand + @lent) }

pub spec fn Desk.count(self, token: Token<K, J>) -> Int {
  @tray.count(token) + if @stage is :idle { 0 } else { @tray.count_running(@hand + @lent, token) }
}

pub spec fn Desk.is_sound(self) -> Bool {
  @tray.is_sound()
    and @lent.size == Int(@stage is :in_job)
    and if @stage is :idle {
      @hand.is_empty() and @tray.is_idle()
    } else {
      @tray.count_running(@hand + @lent, :done) >= 0
    }
}

// How a token's count changes when the lent job is done.
pub spec fn Desk.change_when_done(self, token: Token<K, J>) -> Int {
  turn = @turn()
  left = if turn.jobs.size > 1 {
    token.in_turns([PlainTurn { keys: turn.keys, jobs: turn.jobs[1..] }])
  } else {
    token.in_keys(turn.keys)
  }

  token.in_done(1) + left - token.in_turns([turn])
}

// Whatever has left the desk is in the report.
pub spec fn Desk.has_reported(
  self,
  before: Desk<K, J>,
  was: Report<K, J>,
  now: Report<K, J>,
) -> Bool {
  @is_sound() and now.is_sound() and every token: Token<K, J> {
    @count(token) + now.count(token) == before.count(token) + was.count(token)
  }
}

pub fn Desk.new() -> Desk<K, J> {
  claim result.is_sound() and result.stage is :idle
  claim every token: Token<K, J> { result.count(token) == 0 }

  Desk {}
}

pub fn Desk.fill(edit self, take batch: Turns<K, J>) {
  require @stage is :idle
  claim @stage is :between_jobs
  claim if (old self).is_sound() and (old batch).is_sound() {
    @is_sound() and every token: Token<K, J> {
      @count(token) == (old self).count(token) + token.in_turns((old batch).items())
    }
  }

  @tray.fill(batch, edit @hand)
  @stage = :between_jobs
}

pub inline fn Desk.lend(edit self) -> J {
  require @stage is :between_jobs
  claim @stage is :in_job and @lent == [result]
  claim if (old self).is_sound() {
    @is_sound() and every token: Token<K, J> { @count(token) == (old self).count(token) }
  }

  job = @hand.pop() else panic("a turn has a job")
  @stage = :in_job
  @lent = proof_only([job])
  job
}

pub inline fn Desk.finish_job(edit self) -> Next {
  require @stage is :in_job
  claim @stage is not :in_job
  claim if (old self).is_sound() {
    @is_sound() and every token: Token<K, J> {
      @count(token) == (old self).count(token) + (old self).change_when_done(token)
    }
  }

  @lent = proof_only([])
  if @hand.is_empty() { return @end_turn(:finished) }
  @stage = :between_jobs
  :same_turn
}

// Takes back the job that was lent, with its handler's edits.
pub fn Desk.pause_job(edit self, take job: J, ends: MonotonicTime) -> Next {
  require @stage is :in_job
  claim @stage is not :in_job
  claim if (old self).is_sound() and old @lent == [old job] {
    @is_sound() and every token: Token<K, J> { @count(token) == (old self).count(token) }
  }

  @lent = proof_only([])
  @hand.push(job)
  @end_turn(:paused(ends))
}

inline fn Desk.end_turn(edit self, ending: Ending) -> Next {
  has_next = @tray.next(ending, edit @hand)
  @stage = if has_next { :between_jobs } else { :idle }
  if has_next { :next_turn } else { :next_batch }
}

// Moves everything but the running turn into a report.
pub fn Desk.empty(edit self, edit report: Report<K, J>) {
  claim if (old self).is_sound() and (old report).is_sound() {
    @has_reported(old self, old report, report)
  }

  @tray.empty(edit report)
}

pub fn Desk.pass(edit self, patience: Int, edit report: Report<K, J>) {
  claim if (old self).is_sound() and (old report).is_sound() {
    @has_reported(old self, old report, report)
  }

  @tray.pass(patience, edit report)
}

// Moves everything into a report, once the worker has stopped running jobs. If it still has one,
// that's abandoned, and counts as ended.
pub fn Desk.clear(edit self, edit report: Report<K, J>) {
  claim @stage is :idle
  claim if (old self).is_sound() and (old report).is_sound() {
    @is_sound() and report.is_sound() and every token: Token<K, J> {
      change = if old @stage is :in_job { (old self).change_when_done(token) } else { 0 }
      @count(token) == 0
        and report.count(token) == (old report).count(token) + (old self).count(token) + change
    }
  }

  if @stage is :in_job {
    report.abandoned_count += 1
    _ = @finish_job()
  }

  if @stage is :between_jobs { _ = @tray.next(:canceled, edit @hand) }
  @stage = :idle
  @tray.empty(edit report)
}
