// What holds between any two actions of a run.

part of proved

spec fn Seat.turn(self) -> PlainTurn<Int, Int> { @desk.turn() }

spec fn Seat.count(self, token: Token<Int, Int>) -> Int { @desk.count(token) }

spec fn Seat.has_turn(self) -> Bool { @desk.stage is not :idle }

spec fn Seat.is_sound(self) -> Bool {
  @desk.is_sound() and (@desk.stage is not :in_job or @desk.lent == [@job])
}

spec fn Run.progress(self) -> Progress {
  Progress { ledger: @schedule.ledger(), is_done: @is_done }
}

// Counts a token everywhere that it can be.
spec fn Run.count(self, token: Token<Int, Int>) -> Int {
  @schedule.count(token)
    + @seats.sum(seat => seat.count(token))
    + @reports.sum(report => report.count(token))
}

// The ledger and then the arrivals have the jobs that were submitted, with their keys. One that was
// withdrawn may have lost some.
spec fn Run.has_its_jobs(self) -> Bool {
  ledger = @schedule.ledger()
  arriving = @schedule.arriving()
  @schedule.count(:done) + @schedule.unfinished_count == @keys_of.size
    and @keys_of.size == @is_done.size
    and @keys_of.size == ledger.jobs.size + arriving.size
    and (every job in 0..ledger.jobs.size {
      @is_done[job] or every key: Int { ledger.names(job, key) == @keys_of[job].has(key) }
    })
    and every i in 0..arriving.size {
      job = ledger.jobs.size + i
      arriving[i].keys == @keys_of[job]
        and arriving[i].jobs.size == 1
        and arriving[i].jobs[0] == job
    }
}

// A worker that has a followed job was lent that job's record, and has no other.
spec fn Run.has_its_attempts(self) -> Bool {
  every seat: Int {
    if @schedule.followed_job_of(seat) is some(job) {
      0 <= seat < @seats.size and @seats[seat].job == job and not @seats[seat].has_turn()
    }
  }
}

spec fn Run.is_valid(self) -> Bool {
  @schedule.is_sound()
    and @schedule.ledger().turn_size == @turn_size
    and @progress().is_valid()
    and @has_its_jobs()
    and (every seat in @seats { seat.is_sound() })
    and (every report in @reports { report.is_sound() })
    and @has_its_attempts()
    and every token: Token<Int, Int> { @count(token) == @progress().count(token) }
}

// No part of a run has less than none of a turn or a key.
proof fn counts_add_up(run: Run, token: Token<Int, Int>) {
  require token is not :done
  claim run.schedule.count(token) >= 0 and run.reports.sum(report => report.count(token)) >= 0
  claim every seat in run.seats {
    0 <= seat.count(token) <= run.seats.sum(each => each.count(token))
  }

  claim run.seats.sum(seat => seat.count(token)) >= 0

  prove every seat in run.seats { seat.count(token) >= 0 }
}

proof fn reports_are_proper(run: Run) {
  require run.is_valid()
  claim run.schedule.has_proper_reports()
  claim every key: Int {
    run.schedule.count(:key(key)) <= Int(run.progress().is_due(key))
  }

  prove every key: Int {
    0 <= run.schedule.count(:key(key)) <= Int(run.progress().is_due(key))
  } by {
    counts_add_up(run, :key(key))
  }

  prove every key: Int {
    if run.progress().is_due(key) { run.schedule.ledger().may_release(key) }
  }
}

proof fn runs_live_turn(run: Run, seat: Int) {
  require run.is_valid(), 0 <= seat < run.seats.size, run.seats[seat].has_turn()
  claim run.progress().is_live(run.seats[seat].turn())

  token: Token<Int, Int> = :turn(run.seats[seat].turn())
  counts_add_up(run, token)
  prove run.seats[seat].count(token) >= 1
  prove run.count(token) == run.progress().count(token)
}

proof fn step_keeps_valid(before: Run, after: Run) {
  require before.is_valid(), after.schedule.is_sound(), after.schedule.has_stepped(before.schedule)
  require after.turn_size == before.turn_size
  require after.schedule.followed().has_attempts_of(before.schedule.followed())
  require identical(after.seats, before.seats), identical(after.reports, before.reports)
  require identical(after.keys_of, before.keys_of), identical(after.is_done, before.is_done)
  claim after.is_valid()

  was = before.schedule.ledger()
  now = after.schedule.ledger()
  count = before.schedule.arriving().size - after.schedule.arriving().size
  arrivals = before.schedule.arriving()[..count]
  released = before.schedule.next_release()
  prove now.keeps_rules() and now.is_prompt(-1)
  if released.is_empty() and now.has_admitted(was, arrivals) {
    prove every job in was.jobs.size..now.jobs.size {
      now.jobs[job] == job and every key: Int { now.names(job, key) == after.keys_of[job].has(key) }
    }

    prove after.has_its_jobs()
    admits(before.progress(), after.progress(), arrivals)
  } else {
    reports_are_proper(before)
    prove every key: Int { released.count_of(key) <= before.schedule.count(:key(key)) }
    prove after.has_its_jobs()
    releases(before.progress(), after.progress(), released)
  }
}

proof fn end_keeps_valid(before: Run, after: Run, job: Int) {
  require before.is_valid(), after.schedule.has_ended(before.schedule, job)
  require after.turn_size == before.turn_size, identical(after.keys_of, before.keys_of)
  require identical(after.seats, before.seats), identical(after.reports, before.reports)
  require 0 <= job < before.is_done.size, after.is_done == before.is_done.with_item_at(job, true)
  claim after.is_valid()

  ends_job(before.progress(), after.schedule.ledger(), job)
  prove after.has_its_jobs()
}

proof fn runs_followed_job(run: Run, seat: Int) {
  require run.is_valid(), 0 <= seat < run.seats.size, run.schedule.followed_job_of(seat) is not none
  claim run.may_run(run.seats[seat].job) and not run.schedule.ledger().has_turn(run.seats[seat].job)

  job = run.seats[seat].job
  prove run.schedule.followed().has(job) and not run.schedule.followed().is_waiting(job)
  prove not run.is_done[job]
  prove every earlier in 0..job {
    every key in run.keys_of[job] {
      if not run.is_done[earlier] { not run.keys_of[earlier].has(key) }
    }
  } by {
    if run.keys_of[earlier].has(key) { holds_after_earlier(run.progress(), job, earlier, key) }
  }
}

proof fn runs_next_job(run: Run, seat: Int) {
  require run.is_valid(), 0 <= seat < run.seats.size, run.seats[seat].has_turn()
  claim run.seats[seat].turn().jobs.first() is some(job)
    and (run.job_at(seat) else job) == job
    and run.may_run(job)
    and run.schedule.ledger().has_turn(job)
    and run.seats[seat].turn() == run.progress().turn_from(job)
  claim run.seats[seat].turn().jobs.size <= run.turn_size

  turn = run.seats[seat].turn()
  runs_live_turn(run, seat)
  lists_rest(run.progress(), turn)
  job = turn.jobs[0]
  prove every earlier in 0..job {
    every key in run.keys_of[job] {
      if run.keys_of[earlier].has(key) { run.is_done[earlier] }
    }
  } by {
    if not run.is_done[earlier] { follows_earlier(run.progress(), job, earlier, key) }
  }
}

proof fn runs_job_once(run: Run, first: Int, second: Int) {
  require run.is_valid(), 0 <= first < second < run.seats.size
  require run.seats[first].has_turn(), run.seats[second].has_turn()
  claim run.seats[first].turn().jobs.first() != run.seats[second].turn().jobs.first()

  runs_next_job(run, first)
  runs_next_job(run, second)
  token: Token<Int, Int> = :turn(run.seats[first].turn())
  counts_add_up(run, token)
  prove run.seats.sum(seat => seat.count(token)) <= 1 by { unfold run.progress().count(token) }
  prove run.seats[first].count(token) + run.seats[second].count(token)
    <= run.seats.sum(seat => seat.count(token))
  prove run.seats[first].count(token) >= 1 and run.seats[second].count(token) == 0
  prove run.seats[second].desk.tray.count(token) >= 0
  prove run.seats[second].turn() != run.seats[first].turn()
}

proof fn keeps_order(run: Run) {
  require run.is_valid()
  claim every seat in 0..run.seats.size {
    run.seats[seat].turn().jobs.size <= run.turn_size
      and if run.job_at(seat) is some(job) { run.may_run(job) }
  } by {
    if run.seats[seat].has_turn() { runs_next_job(run, seat) }
    if run.schedule.followed_job_of(seat) is not none { runs_followed_job(run, seat) }
  }

  claim every second in 0..run.seats.size {
    every first in 0..second {
      if run.job_at(first) is some(job) { run.job_at(second) != job }
    }
  } by {
    if run.seats[first].has_turn() {
      runs_next_job(run, first)
    } else {
      runs_followed_job(run, first)
    }

    if run.seats[second].has_turn() { runs_next_job(run, second) }
    if run.seats[first].has_turn() and run.seats[second].has_turn() {
      runs_job_once(run, first, second)
    }
  }
}

// Once it's up to date, a run has only the turns that are ready, paused or running.
proof fn has_only_turns(run: Run, token: Token<Int, Int>) {
  require run.is_valid(), run.is_up_to_date(), token is not :done
  claim if run.progress().count(token) > 0 {
    token is :turn(turn)
      and (run.schedule.line().has(turn)
        or run.schedule.paused().has(turn)
        or any seat in 0..run.seats.size {
          run.seats[seat].has_turn() and run.seats[seat].turn() == turn
        })
  }

  if run.seats.find_where(seat => seat.count(token) > 0) is some(at) {} else {
    caught_up_counts(run.schedule, token)
  }
}

proof fn has_no_key_due(run: Run) {
  require run.is_valid(), run.is_up_to_date()
  claim every key: Int { not run.progress().is_due(key) } by { has_only_turns(run, :key(key)) }
}

proof fn gets_under_way(run: Run, job: Int) {
  require run.is_valid(), run.is_up_to_date(), run.may_run(job)
  claim run.is_under_way(job)

  has_no_key_due(run)
  gets_its_turn(run.progress(), job)
  if run.schedule.ledger().has_turn(job) {
    has_only_turns(run, :turn(run.progress().turn_from(job)))
  } else {
    is_listed(run.schedule.followed(), job)
  }
}

proof fn leaves_no_job_behind(run: Run) {
  require run.is_valid()
  claim every job in 0..run.keys_of.size {
    if run.is_up_to_date() and run.may_run(job) { run.is_under_way(job) }
  } by {
    gets_under_way(run, job)
  }
}

proof fn keeps_only_needed_keys(run: Run) {
  require run.is_valid()
  claim every key: Int {
    if run.is_up_to_date() {
      run.schedule.keeps(key)
        == any job in 0..run.keys_of.size { not run.is_done[job] and run.keys_of[job].has(key) }
    }
  } by {
    has_no_key_due(run)
    holds_needed_key(run.progress(), key)
  }
}

proof fn counts_every_job(run: Run) {
  require run.is_valid()
  claim run.schedule.unfinished_count >= run.is_done.count_of(false)

  prove run.count(:done) == run.is_done.count_of(true)
  prove run.seats.sum(seat => seat.count(:done)) >= 0
    and run.reports.sum(report => report.count(:done)) >= 0
}

proof fn counts_no_other_job(run: Run) {
  require run.is_valid()
  claim if run.is_up_to_date() and not run.is_done.has(false) {
    run.schedule.unfinished_count == 0
  } by {
    prove every seat in 0..run.seats.size { not run.seats[seat].has_turn() } by {
      runs_next_job(run, seat)
    }

    prove run.count(:done) == run.is_done.size by { unfold run.progress().count(:done) }
  }
}
