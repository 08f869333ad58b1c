// What the chains have done so far, in a plain form that only proofs use.
//
// Jobs are numbered in the order that they were admitted. For each of its keys, a job first waits,
// then holds it, and then has given it back. src/chains.stet proves that its links and counts agree
// with a ledger, and that it only changes that ledger by the moves below, when they're allowed.

part proofs/ledger

import ./turns { PlainTurn, Turns }

pub spec data Ledger<K: Key + Copy + Owned, J: Owned> {
  turn_size: Int,
  // These have an item for each job. Its keys have no repeats.
  jobs: List<J> = [],
  keys: List<List<K>> = [],
  awaited: List<SpecSet<K>> = [],
  held: List<SpecSet<K>> = [],
  turn_of: List<Int> = [],
  // These have an item for each turn that has been made ready. `members` has its jobs' numbers.
  turns: List<PlainTurn<K, J>> = [],
  members: List<List<Int>> = [],
  held_keys: SpecSet<K> = SpecSet<K>(),
  // The followed jobs that haven't ended. One of those runs while it waits for no key, and has no
  // turn until it ends. That turn is only for giving back the keys that it then holds.
  followed: SpecSet<Int> = SpecSet<Int>(),
}

pub const no_turn = -1
pub const no_job = -1

pub spec fn Ledger.names(self, job: Int, key: K) -> Bool {
  0 <= job < @keys.size and @keys[job].has(key)
}

pub spec fn Ledger.waits(self, job: Int, key: K) -> Bool {
  0 <= job < @awaited.size and @awaited[job].has(key)
}

pub spec fn Ledger.holds(self, job: Int, key: K) -> Bool {
  0 <= job < @held.size and @held[job].has(key)
}

// The job hasn't given the key back yet.
pub spec fn Ledger.needs(self, job: Int, key: K) -> Bool { @waits(job, key) or @holds(job, key) }

pub spec fn Ledger.has_turn(self, job: Int) -> Bool {
  0 <= job < @turn_of.size and @turn_of[job] != no_turn
}

pub spec fn Ledger.is_sized(self) -> Bool {
  @jobs.size == @keys.size == @awaited.size == @held.size == @turn_of.size
    and @turns.size == @members.size
}

// A job needs only its own keys, and gives none back before it has a turn.
pub spec fn Ledger.tracks_keys(self) -> Bool {
  (every job in 0..@jobs.size {
    every key: K {
      (if @needs(job, key) { @names(job, key) })
        and (if @waits(job, key) { not @holds(job, key) and not @has_turn(job) })
        and (if @names(job, key) and not @has_turn(job) { @needs(job, key) })
    }
  }) and every keys in @keys { has_no_repeats(keys) }
}

pub spec fn has_no_repeats<K: Key>(keys: [K]) -> Bool {
  every j in 0..keys.size {
    every i in 0..j { keys[i] != keys[j] }
  }
}

// A key is kept just while some job holds it, and no job waits for a key that's free.
pub spec fn Ledger.keeps_only_held_keys(self) -> Bool {
  (every job in 0..@jobs.size {
    every key: K {
      if @needs(job, key) { @held_keys.has(key) }
    }
  })
    and every key: K {
      if @held_keys.has(key) {
        any job in 0..@jobs.size { @holds(job, key) }
      }
    }
}

// Until a job has given a key back, every later job waits for it, unless the two share a turn.
pub spec fn Ledger.keeps_order(self) -> Bool {
  every later in 0..@jobs.size {
    every earlier in 0..later {
      every key: K {
        if @needs(earlier, key) and @names(later, key) and not @waits(later, key) {
          @holds(later, key) and @has_turn(later) and @turn_of[earlier] == @turn_of[later]
        }
      }
    }
  }
}

// Each job is in at most one turn, just once. A turn has its jobs in order, and has all their keys.
pub spec fn Ledger.lists_turns(self) -> Bool {
  (every job in 0..@jobs.size {
    if @has_turn(job) {
      0 <= @turn_of[job] < @turns.size and @members[@turn_of[job]].has(job)
    }
  }) and every number in 0..@turns.size { @lists_turn(number) }
}

pub spec fn Ledger.lists_turn(self, number: Int) -> Bool {
  @is_sized() and 0 <= number < @turns.size and {
    turn = @turns[number]
    members = @members[number]
    1 <= members.size <= @turn_size
      and members.size == turn.jobs.size
      and (members.size == 1 or turn.keys.size == 1)
      and (every j in 0..members.size {
        job = members[j]
        0 <= job < @jobs.size
          and @turn_of[job] == number
          and @jobs[job] == turn.jobs[j]
          and @keys[job] == turn.keys
      })
      and every j in 0..members.size {
        every i in 0..j { members[i] < members[j] }
      }
  }
}

pub spec fn Ledger.keeps_rules(self) -> Bool {
  opaque

  @turn_size >= 1
    and @is_sized()
    and @tracks_keys()
    and @keeps_only_held_keys()
    and @keeps_order()
    and @lists_turns()
}

// Each job has a turn unless it waits for a key or is followed. `busy_job` may be between the two.
pub spec fn Ledger.is_prompt(self, busy_job: Int) -> Bool {
  every job in 0..@awaited.size {
    job == busy_job or @has_turn(job) or @awaited[job].size() > 0 or @followed.has(job)
  }
}

// A job that has to wait is behind an older one on some key, so no cycle of waiting can form.
pub proof fn waits_for_older<K: Key + Copy + Owned, J: Owned>(ledger: Ledger<K, J>, job: Int) {
  require ledger.keeps_rules(),
    ledger.is_prompt(no_job),
    0 <= job < ledger.jobs.size,
    if ledger.followed.has(job) { ledger.awaited[job].size() > 0 } else { not ledger.has_turn(job) }
  claim any older in 0..job {
    any key in ledger.keys[job] { ledger.holds(older, key) }
  }
}

// Since `before`, the new turns have gone behind all that were ready, and nothing else has.
pub spec fn Ledger.has_queued(
  self,
  before: Ledger<K, J>,
  was: Turns<K, J>,
  now: Turns<K, J>,
) -> Bool {
  before.turns.is_prefix_of(@turns)
    and before.members.is_prefix_of(@members)
    and now.is_sound()
    and now.items() == was.items() + @turns[before.turns.size..]
}

// Since `before`, these jobs have been added, each with all of its keys, and the older ones are as
// they were.
pub spec fn Ledger.has_admitted(self, before: Ledger<K, J>, arrivals: [PlainTurn<K, J>]) -> Bool {
  opaque

  @is_extension_of(before)
    and @jobs.size == before.jobs.size + arrivals.size
    and every i in 0..arrivals.size {
      job = before.jobs.size + i
      arrivals[i].jobs == [@jobs[job]] and every key: K {
        @names(job, key) == arrivals[i].keys.has(key) and @needs(job, key) == @names(job, key)
      }
    }
}

pub spec fn Ledger.is_extension_of(self, before: Ledger<K, J>) -> Bool {
  @is_sized()
    and before.is_sized()
    and before.jobs.size <= @jobs.size
    and every job in 0..before.jobs.size {
      identical(@jobs[job], before.jobs[job])
        and identical(@keys[job], before.keys[job])
        and @turn_of[job] == before.turn_of[job]
        and identical(@awaited[job], before.awaited[job])
        and identical(@held[job], before.held[job])
    }
}

// Since `before`, these keys have been given back by the jobs that held them, and no others have.
pub spec fn Ledger.has_released(self, before: Ledger<K, J>, keys: [K]) -> Bool {
  opaque

  @jobs == before.jobs and @keys == before.keys and every job in 0..@jobs.size {
    (if before.has_turn(job) { @has_turn(job) }) and every key: K {
      if keys.has(key) {
        @needs(job, key) == before.waits(job, key)
      } else {
        @waits(job, key) == before.waits(job, key) and @holds(job, key) == before.holds(job, key)
      }
    }
  }
}

// Begins to admit a job.
pub spec fn Ledger.with_job(self, job: J) -> Ledger<K, J> {
  claim if @keeps_rules() { result.keeps_rules() }

  Ledger {
    ..self,
    jobs: @jobs + [job],
    keys: @keys + [[]],
    awaited: @awaited + [SpecSet<K>()],
    held: @held + [SpecSet<K>()],
    turn_of: @turn_of + [no_turn],
  }
}

// Gives the newest job one more key, which it has to wait for if that's held.
pub spec fn Ledger.with_key(self, key: K) -> Ledger<K, J> {
  spec newest = @jobs.size - 1

  claim if @keeps_rules() and not @has_turn(newest) and not @names(newest, key) {
    result.keeps_rules()
  }

  job = @jobs.size - 1
  if not @is_sized() or job < 0 { return self }
  keys = @keys.with_item_at(job, @keys[job] + [key])
  if @held_keys.has(key) {
    return Ledger { ..self, keys, awaited: @awaited.with_item_at(job, @awaited[job].with_key(key)) }
  }

  held = @held.with_item_at(job, @held[job].with_key(key))
  Ledger { ..self, keys, held, held_keys: @held_keys.with_key(key) }
}

// Makes a turn for a job that waits for nothing.
pub spec fn Ledger.with_turn(self, job: Int) -> Ledger<K, J> {
  claim if @keeps_rules() and not @has_turn(job) and every key: K { not @waits(job, key) } {
    result.keeps_rules()
  }

  if not @is_sized() or not 0 <= job < @jobs.size { return self }
  Ledger {
    ..self,
    turn_of: @turn_of.with_item_at(job, @turns.size),
    turns: @turns + [PlainTurn { keys: @keys[job], jobs: [@jobs[job]] }],
    members: @members + [[job]],
  }
}

// The key is held by a turn, and not by a job that still waits for others.
pub spec fn Ledger.may_release(self, key: K) -> Bool {
  @held_keys.has(key) and every job in 0..@jobs.size {
    if @holds(job, key) { @has_turn(job) }
  }
}

pub spec fn Ledger.may_release_all(self, keys: [K]) -> Bool {
  has_no_repeats(keys) and every key in keys { @may_release(key) }
}

pub spec fn Ledger.is_first_waiter(self, job: Int, key: K) -> Bool {
  @waits(job, key) and every earlier in 0..job { not @waits(earlier, key) }
}

// Takes back a key that no job waits for.
pub spec fn Ledger.without_key(self, key: K) -> Ledger<K, J> {
  claim if @keeps_rules()
      and @may_release(key)
      and every job in 0..@jobs.size { not @waits(job, key) } {
    result.keeps_rules()
  }

  Ledger { ..self, held: @held.map(keys => keys.without(key)), held_keys: @held_keys.without(key) }
}

// Takes back a key, and gives it to the first job that waits for it.
pub spec fn Ledger.passing(self, key: K, job: Int) -> Ledger<K, J> {
  claim if @keeps_rules() and @may_release(key) and @is_first_waiter(job, key) {
    result.keeps_rules()
  }

  if not @is_sized() or not 0 <= job < @jobs.size { return self }
  Ledger {
    ..self,
    awaited: @awaited.with_item_at(job, @awaited[job].without(key)),
    held: @held.map(keys => keys.without(key)).with_item_at(job, @held[job].with_key(key)),
  }
}

// The newest turn has room for the next job on its key.
pub spec fn Ledger.may_share(self, key: K, job: Int) -> Bool {
  @is_sized()
    and @is_first_waiter(job, key)
    and @keys[job] == [key]
    and @turns.last() is some(turn)
    and turn.keys == [key]
    and turn.jobs.size < @turn_size
    and every other in 0..@jobs.size { @holds(other, key) == (@turn_of[other] == @turns.size - 1) }
}

// Adds that job to the newest turn.
pub spec fn Ledger.sharing(self, key: K, job: Int) -> Ledger<K, J> {
  claim if @keeps_rules() and @may_share(key, job) { result.keeps_rules() }

  if not @is_sized() or not 0 <= job < @jobs.size or @turns.is_empty() { return self }
  newest = @turns.size - 1
  Ledger {
    ..self,
    awaited: @awaited.with_item_at(job, @awaited[job].without(key)),
    held: @held.with_item_at(job, @held[job].with_key(key)),
    turn_of: @turn_of.with_item_at(job, newest),
    turns: @turns.with_item_at(newest, PlainTurn {
      keys: [key],
      jobs: @turns[newest].jobs + [@jobs[job]],
    }),
    members: @members.with_item_at(newest, @members[newest] + [job]),
  }
}

// Gives a key to a job that names no other, in a new turn or else the newest.
pub spec fn Ledger.with_single(self, key: K, job: Int, is_first: Bool) -> Ledger<K, J> {
  if is_first { @passing(key, job).with_turn(job) } else { @sharing(key, job) }
}

// Begins to admit a followed job.
pub spec fn Ledger.with_followed(self, job: J) -> Ledger<K, J> {
  claim if @keeps_rules() { result.keeps_rules() }

  if @jobs.size > Int.max_value() { return self }
  Ledger { ..@with_job(job), followed: @followed.with_key(@jobs.size) }
}

// Leaves a job as if it had never named a key that it waits for.
pub spec fn Ledger.without_wait(self, job: Int, key: K) -> Ledger<K, J> {
  claim if @keeps_rules() and @waits(job, key) { result.keeps_rules() }

  if not @is_sized() or not 0 <= job < @jobs.size { return self }
  Ledger {
    ..self,
    keys: @keys.with_item_at(job, @keys[job].filter(other => other != key)),
    awaited: @awaited.with_item_at(job, @awaited[job].without(key)),
  }
}

// Ends a followed job that waits for nothing.
pub spec fn Ledger.ending(self, job: Int) -> Ledger<K, J> {
  claim if @keeps_rules() and not @has_turn(job) and every key: K { not @waits(job, key) } {
    result.keeps_rules()
  }

  Ledger { ..@with_turn(job), followed: @followed.without(job) }
}

// Since `before`, this job has stopped naming some keys that it waited for, and nothing else has
// changed.
pub spec fn Ledger.is_leaving(self, before: Ledger<K, J>, job: Int) -> Bool {
  identical(self, Ledger { ..before, keys: @keys, awaited: @awaited })
    and @is_sized()
    and before.is_sized()
    and every other in 0..@jobs.size {
      other == job
        or (identical(@keys[other], before.keys[other])
          and identical(@awaited[other], before.awaited[other]))
    }
}

// Since `before`, this followed job has left the chains that it waited in, and has been given a
// turn with the keys that it holds.
pub spec fn Ledger.has_ended(self, before: Ledger<K, J>, job: Int) -> Bool {
  opaque

  @is_sized()
    and before.is_sized()
    and 0 <= job < @jobs.size
    and not before.has_turn(job)
    and identical(@jobs, before.jobs)
    and identical(@held, before.held)
    and @turn_of == before.turn_of.with_item_at(job, before.turns.size)
    and @turns == before.turns + [PlainTurn { keys: @keys[job], jobs: [@jobs[job]] }]
    and @members == before.members + [[job]]
    and (every key: K { @names(job, key) == @holds(job, key) })
    and every other in 0..@jobs.size {
      other == job
        or (identical(@keys[other], before.keys[other])
          and identical(@awaited[other], before.awaited[other]))
    }
}
