// How each thing that can happen changes a Progress, and what follows from a valid one.

part of progress

// A turn's jobs are its members' numbers, in order.
proof fn lists_jobs(progress: Progress, number: Int) {
  spec jobs = progress.ledger.turns[number].jobs

  require progress.is_valid(), 0 <= number < progress.ledger.turns.size

  claim 1 <= jobs.size <= progress.ledger.turn_size
  claim every j in 0..jobs.size {
    every i in 0..j { jobs[i] < jobs[j] }
  }

  claim every i in 0..jobs.size {
    progress.ledger.has_turn(jobs[i])
      and progress.ledger.turn_of[jobs[i]] == number
      and progress.ledger.keys[jobs[i]] == progress.ledger.turns[number].keys
  }

  claim every job in 0..progress.ledger.turn_of.size {
    if progress.ledger.turn_of[job] == number { jobs.has(job) }
  }
}

// A job may run when it's next in its turn.
pub proof fn follows_earlier(progress: Progress, job: Int, earlier: Int, key: Int) {
  require progress.is_valid(), progress.is_next(job), earlier < job
  require progress.ledger.names(job, key), progress.ledger.names(earlier, key)
  claim progress.has_done(earlier)
}

// So may a followed job, when it waits for no key.
pub proof fn holds_after_earlier(progress: Progress, job: Int, earlier: Int, key: Int) {
  require progress.is_valid(),
    earlier < job,
    not progress.ledger.has_turn(job),
    not progress.ledger.waits(job, key)
  require progress.ledger.names(job, key), progress.ledger.names(earlier, key)
  claim progress.has_done(earlier)
}

proof fn due_is_releasable(progress: Progress, key: Int) {
  require progress.is_valid(), progress.is_due(key)
  claim progress.ledger.may_release(key)
  claim every job in 0..progress.ledger.jobs.size {
    if progress.ledger.holds(job, key) { progress.is_finished(job) }
  }
}

pub proof fn submits(progress: Progress) {
  spec after = Progress { ..progress, is_done: progress.is_done + [false] }

  require progress.is_valid()

  claim after.is_valid()
    and every token: Token<Int, Int> { after.count(token) == progress.count(token) }
}

// The ledger has gained some turns, and no job has been done meanwhile.
pub spec fn Progress.follows(self, before: Progress) -> Bool {
  before.is_valid()
    and identical(@is_done, before.is_done)
    and @ledger.keeps_rules()
    and @ledger.is_prompt(no_job)
    and before.ledger.jobs.size <= @ledger.jobs.size <= @is_done.size
    and (every job in 0..@ledger.jobs.size { @ledger.jobs[job] == job })
    and before.ledger.turns.is_prefix_of(@ledger.turns)
    and before.ledger.members.is_prefix_of(@ledger.members)
}

proof fn keeps_finished(before: Progress, after: Progress) {
  require after.follows(before)
  claim every job: Int { after.is_finished(job) == before.is_finished(job) }
  claim every job in 0..after.is_done.size {
    if after.has_done(job) { after.ledger.has_turn(job) }
  }

  claim every job in 0..after.is_done.size {
    every earlier in 0..job {
      if after.has_done(job) and after.share_turn(job, earlier) { after.has_done(earlier) }
    }
  }

  prove before.ledger.is_sized() by { unfold before.ledger.keeps_rules() }
}

// The live turns are the earlier ones and the new ones.
proof fn adds_turns(before: Progress, after: Progress, turn: PlainTurn<Int, Int>) {
  spec added = after.ledger.turns[before.ledger.turns.size..]

  require after.follows(before), after.is_valid()

  claim Int(after.is_live(turn)) == Int(before.is_live(turn)) + added.count_of(turn)

  start = before.ledger.turns.size
  turns = after.ledger.turns

  prove every job: Int {
    before.ledger.has_turn(job)
        == (after.ledger.has_turn(job) and after.ledger.turn_of[job] < start)
      and if before.ledger.has_turn(job) { after.ledger.turn_of[job] == before.ledger.turn_of[job] }
  }

  prove every number in start..turns.size {
    if turns[number] == turn {
      turn.jobs.size > 0
        and after.ledger.has_turn(turn.jobs[0])
        and after.ledger.turn_of[turn.jobs[0]] == number
    }
  }

  if turn.jobs.size > 0
      and after.ledger.has_turn(turn.jobs[0])
      and after.ledger.turn_of[turn.jobs[0]] >= start {
    number = after.ledger.turn_of[turn.jobs[0]]
    lists_jobs(after, number)
  }
}

pub proof fn admits(before: Progress, after: Progress, arrivals: [PlainTurn<Int, Int>]) {
  require after.follows(before), after.ledger.has_admitted(before.ledger, arrivals)
  claim after.is_valid()
  claim every token: Token<Int, Int> {
    after.count(token)
      == before.count(token) + token.in_turns(after.ledger.turns[before.ledger.turns.size..])
  }

  keeps_finished(before, after)

  prove every token: Token<Int, Int> {
    if token is :turn(turn) {
      Int(after.is_live(turn))
        == Int(before.is_live(turn)) + after.ledger.turns[before.ledger.turns.size..].count_of(turn)
    }
  } by {
    if token is :turn(turn) { adds_turns(before, after, turn) }
  }
}

pub proof fn releases(before: Progress, after: Progress, keys: [Int]) {
  require after.follows(before), after.ledger.has_released(before.ledger, keys)
  require every key: Int { keys.count_of(key) <= Int(before.is_due(key)) }
  claim after.is_valid()
  claim every token: Token<Int, Int> {
    after.count(token) + token.in_keys(keys)
      == before.count(token) + token.in_turns(after.ledger.turns[before.ledger.turns.size..])
  }

  keeps_finished(before, after)
  prove every key in keys {
    every job in 0..before.ledger.jobs.size {
      if before.ledger.holds(job, key) { before.is_finished(job) }
    }
  } by {
    due_is_releasable(before, key)
  }

  prove after.is_valid()
  prove every key: Int {
    after.is_due(key) == (before.is_due(key) and not keys.has(key))
  }

  prove every token: Token<Int, Int> {
    if token is :turn(turn) {
      Int(after.is_live(turn))
        == Int(before.is_live(turn)) + after.ledger.turns[before.ledger.turns.size..].count_of(turn)
    }
  } by {
    if token is :turn(turn) { adds_turns(before, after, turn) }
  }
}

pub spec fn Progress.with_done(self, job: Int) -> Progress {
  if 0 <= job < @is_done.size {
    Progress { ..self, is_done: @is_done.with_item_at(job, true) }
  } else {
    self
  }
}

// A live turn has the jobs of one turn that aren't done, in order.
pub proof fn lists_rest(progress: Progress, turn: PlainTurn<Int, Int>) {
  spec first = turn.jobs[0]

  require progress.is_valid(), progress.is_live(turn)

  claim turn.jobs.size <= progress.ledger.turn_size and 0 <= first < progress.ledger.jobs.size
  claim progress.ledger.keys[first] == turn.keys
  claim every j in 0..turn.jobs.size {
    every i in 0..j { turn.jobs[i] < turn.jobs[j] }
  }

  claim every job in turn.jobs { progress.share_turn(first, job) }
  claim every job in first..progress.is_done.size {
    if progress.share_turn(first, job) { turn.jobs.has(job) }
  }

  claim if turn.jobs.size > 1 {
    progress.turn_from(turn.jobs[1]) == PlainTurn { keys: turn.keys, jobs: turn.jobs[1..] }
  }

  number = progress.ledger.turn_of[turn.jobs[0]]
  prove progress.ledger.is_sized() and 0 <= number < progress.ledger.turns.size by {
    unfold progress.ledger.keeps_rules()
  }
}

// Doing a live turn's first job leaves the rest of the turn, or else its keys.
pub proof fn does_job(before: Progress, turn: PlainTurn<Int, Int>) {
  spec after = before.with_done(turn.jobs[0])
  spec rest = PlainTurn { keys: turn.keys, jobs: turn.jobs[1..] }

  require before.is_valid(), before.is_live(turn)

  claim after.is_valid()
  claim every token: Token<Int, Int> {
    left = if turn.jobs.size > 1 { token.in_turns([rest]) } else { token.in_keys(turn.keys) }
    after.count(token) + token.in_turns([turn]) == before.count(token) + token.in_done(1) + left
  }

  job = turn.jobs[0]
  now = before.with_done(job)
  lists_rest(before, turn)
  prove before.ledger.is_sized()
  prove every other: Int {
    now.has_done(other) == (before.has_done(other) or other == job)
  }

  prove every other: Int {
    now.is_finished(other)
      == (before.is_finished(other) or (turn.jobs.size == 1 and before.share_turn(job, other)))
  }

  prove now.is_valid()
  prove every other: Int {
    now.is_next(other)
      == ((before.is_next(other) and other != job)
        or (turn.jobs.size > 1 and other == turn.jobs[1]))
  }

  prove every key: Int {
    Int(now.is_due(key))
      == Int(before.is_due(key)) + if turn.jobs.size > 1 { 0 } else { turn.keys.count_of(key) }
  } by {
    holds_its_keys(before, job, key)
  }
}

// Ending a followed job is like giving it a turn, and doing that at once.
pub proof fn ends_job(before: Progress, ledger: Ledger<Int, Int>, job: Int) {
  spec after = Progress { ..before, ledger }.with_done(job)

  require before.is_valid(),
    ledger.keeps_rules(),
    ledger.is_prompt(no_job),
    ledger.has_ended(before.ledger, job)

  claim after.is_valid()
  claim every token: Token<Int, Int> {
    after.count(token)
      == before.count(token) + token.in_done(1) + Int(token is :key(key) and ledger.holds(job, key))
  }

  between = Progress { ..before, ledger }
  turn = ledger.turns[before.ledger.turns.size]
  prove between.follows(before)
  prove between.is_valid()
  prove every key: Int { between.is_due(key) == before.is_due(key) }
  prove every token: Token<Int, Int> {
    between.count(token) == before.count(token) + token.in_turns([turn])
  } by {
    if token is :turn(other) { adds_turns(before, between, other) }
  }

  prove every key: Int { turn.keys.count_of(key) == Int(ledger.holds(job, key)) } by {
    holds_its_keys(between, job, key)
  }

  does_job(between, turn)
}

// A turn that isn't finished holds just its own keys, and nobody else does.
proof fn holds_its_keys(progress: Progress, job: Int, key: Int) {
  spec ledger = progress.ledger

  require progress.is_valid(), progress.is_next(job)

  claim ledger.is_sized() and ledger.keys[job].count_of(key) == Int(ledger.holds(job, key))
  claim if ledger.holds(job, key) { not progress.is_due(key) }
  claim every other in 0..ledger.jobs.size {
    if progress.share_turn(job, other) and ledger.holds(other, key) { ledger.holds(job, key) }
  }
}

// Once no key is due, a job is at the front of a live turn as soon as the earlier ones are done. Or
// if it's followed, it holds all of its keys.
pub proof fn gets_its_turn(progress: Progress, job: Int) {
  require progress.is_valid(), 0 <= job < progress.ledger.jobs.size, not progress.has_done(job)
  require every key: Int { not progress.is_due(key) }
  require every earlier in 0..job {
    every key: Int {
      if progress.ledger.names(job, key) and progress.ledger.names(earlier, key) {
        progress.has_done(earlier)
      }
    }
  }

  claim if progress.ledger.has_turn(job) {
    progress.is_live(progress.turn_from(job)) and progress.turn_from(job).jobs[0] == job
  } else {
    progress.ledger.followed.has(job) and progress.ledger.awaited[job].size() == 0
  }

  ledger = progress.ledger
  unfold progress.ledger.keeps_rules()

  if not ledger.has_turn(job) and ledger.awaited[job].size() > 0 {
    key = ledger.awaited[job].keys()[0]
    prove ledger.waits(job, key) and ledger.held_keys.has(key)
  }

  prove every earlier in 0..job {
    if progress.share_turn(job, earlier) { progress.has_done(earlier) }
  } by {
    prove ledger.names(job, ledger.keys[job][0]) and ledger.names(earlier, ledger.keys[job][0])
  }
}

pub proof fn holds_needed_key(progress: Progress, key: Int) {
  spec ledger = progress.ledger

  require progress.is_valid(), not progress.is_due(key)

  claim ledger.held_keys.has(key)
    == any job in 0..ledger.jobs.size { not progress.has_done(job) and ledger.names(job, key) }
}
