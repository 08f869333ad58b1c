// Works out, from the ledger and from which jobs are done, which turns and keys have to be on their
// way somewhere. proved.stet shows that the schedule and the workers have just those between them.
//
// Here each job's record is its number.

part proofs/progress

import ./ledger { Ledger, no_job }
import ./tokens { Token }
import ./turns { PlainTurn }

pub spec data Progress { ledger: Ledger<Int, Int>, is_done: List<Bool> }

pub spec fn Progress.has_done(self, job: Int) -> Bool { 0 <= job < @is_done.size and @is_done[job] }

// The second job is in the first one's turn.
pub spec fn Progress.share_turn(self, job: Int, other: Int) -> Bool {
  @ledger.has_turn(job)
    and @ledger.has_turn(other)
    and @ledger.turn_of[job] == @ledger.turn_of[other]
}

// Every job in this one's turn is done.
pub spec fn Progress.is_finished(self, job: Int) -> Bool {
  @ledger.has_turn(job) and every other in 0..@is_done.size {
    if @share_turn(job, other) { @has_done(other) }
  }
}

// Jobs are done only in their turns and in order, and only a finished turn has given a key back.
pub spec fn Progress.is_valid(self) -> Bool {
  @ledger.keeps_rules()
    and @ledger.is_prompt(no_job)
    and @ledger.jobs.size <= @is_done.size
    and (every job in 0..@ledger.jobs.size { @ledger.jobs[job] == job })
    and (every job in 0..@is_done.size {
      if @has_done(job) { @ledger.has_turn(job) }
    })
    and (every job in 0..@is_done.size {
      every earlier in 0..job {
        if @has_done(job) and @share_turn(job, earlier) { @has_done(earlier) }
      }
    })
    and every job in 0..@ledger.jobs.size {
      every key: Int {
        if @ledger.names(job, key) and not @ledger.needs(job, key) { @is_finished(job) }
      }
    }
}

// The job isn't done, and those before it in its turn are.
pub spec fn Progress.is_next(self, job: Int) -> Bool {
  @ledger.has_turn(job) and not @has_done(job) and every earlier in 0..job {
    if @share_turn(job, earlier) { @has_done(earlier) }
  }
}

// A job's turn, from that job on.
pub spec fn Progress.turn_from(self, job: Int) -> PlainTurn<Int, Int> {
  if not @ledger.has_turn(job) { return PlainTurn { keys: [], jobs: [] } }
  turn = @ledger.turns.get(@ledger.turn_of[job]) else return PlainTurn { keys: [], jobs: [] }
  PlainTurn { keys: turn.keys, jobs: turn.jobs[turn.jobs.find(job) else 0..] }
}

// This is what's left of some turn.
pub spec fn Progress.is_live(self, turn: PlainTurn<Int, Int>) -> Bool {
  turn.jobs.size > 0 and @is_next(turn.jobs[0]) and turn == @turn_from(turn.jobs[0])
}

// A finished turn still holds this key.
pub spec fn Progress.is_due(self, key: Int) -> Bool {
  any job in 0..@ledger.jobs.size { @ledger.holds(job, key) and @is_finished(job) }
}

pub spec fn Progress.count(self, token: Token<Int, Int>) -> Int {
  opaque

  match token {
    :turn(turn) => Int(@is_live(turn))
    :key(key) => Int(@is_due(key))
    :done => @is_done.count_of(true)
  }
}
