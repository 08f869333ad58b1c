// What the moves do to a ledger, in the steps that the chains take.

part of ledger

// Since `before`, the key has been passed to one new turn, which names no other.
pub spec fn Ledger.has_one_more_turn(self, before: Ledger<K, J>, key: K) -> Bool {
  number = before.turns.size
  before.is_sized()
    and @is_sized()
    and @has_released(before, [key])
    and @turns.size == number + 1
    and before.turns.is_prefix_of(@turns)
    and before.members.is_prefix_of(@members)
    and @turns[number].keys == [key]
    and every job in 0..@jobs.size { @holds(job, key) == (@turn_of[job] == number) }
}

pub proof fn starts_turn<K: Key + Copy + Owned, J: Owned>(before: Ledger<K, J>, key: K, job: Int) {
  require before.keeps_rules(), before.may_release(key), before.is_first_waiter(job, key)
  require job < before.keys.size, before.keys[job] == [key]
  claim before.with_single(key, job, true).keeps_rules()
  claim before.with_single(key, job, true).has_one_more_turn(before, key)

  unfold before.keeps_rules()
  prove every other: K { not before.passing(key, job).waits(job, other) }
}

pub proof fn joins_turn<K: Key + Copy + Owned, J: Owned>(
  first: Ledger<K, J>,
  before: Ledger<K, J>,
  key: K,
  job: Int,
) {
  require before.keeps_rules(),
    before.has_one_more_turn(first, key),
    before.is_first_waiter(job, key)
  require before.keys[job] == [key], before.turns[first.turns.size].jobs.size < before.turn_size
  claim before.sharing(key, job).keeps_rules()
    and before.sharing(key, job).has_one_more_turn(first, key)
}

pub proof fn stays_releasable<K: Key + Copy + Owned, J: Owned>(
  before: Ledger<K, J>,
  after: Ledger<K, J>,
  released: [K],
  key: K,
) {
  require before.keeps_rules(), after.keeps_rules(), after.has_released(before, released)
  require before.may_release(key), not released.has(key)
  claim after.may_release(key)
}

pub proof fn releases_add_up<K: Key + Copy + Owned, J: Owned>(
  a: Ledger<K, J>,
  b: Ledger<K, J>,
  c: Ledger<K, J>,
  released: [K],
  key: K,
) {
  require b.has_released(a, released), c.has_released(b, [key]), not released.has(key)
  claim c.has_released(a, released + [key])
}

pub proof fn grants_key<K: Key + Copy + Owned, J: Owned>(before: Ledger<K, J>, key: K, job: Int) {
  spec after = before.passing(key, job)

  require before.keeps_rules(), before.may_release(key), before.is_first_waiter(job, key)

  claim after.has_released(before, [key]) and after.with_turn(job).has_released(before, [key])
  claim not after.has_turn(job)

  unfold before.keeps_rules()
}

// Since `before`, just this job has been added, with these keys so far, and no turn.
pub spec fn Ledger.is_admitting(self, before: Ledger<K, J>, job: J, keys: [K]) -> Bool {
  @is_extension_of(before)
    and @jobs == before.jobs + [job]
    and @keys[before.jobs.size] == keys
    and identical(@turns, before.turns)
    and identical(@members, before.members)
    and not @has_turn(before.jobs.size)
}

pub proof fn admissions_add_up<K: Key + Copy + Owned, J: Owned>(
  a: Ledger<K, J>,
  b: Ledger<K, J>,
  c: Ledger<K, J>,
  arrivals: [PlainTurn<K, J>],
  next: PlainTurn<K, J>,
) {
  require b.has_admitted(a, arrivals), c.has_admitted(b, [next])
  claim c.has_admitted(a, arrivals + [next])
}

pub proof fn admits_single<K: Key + Copy + Owned, J: Owned>(before: Ledger<K, J>, job: J, key: K) {
  spec joined = before.with_job(job).with_key(key)
  spec after = if before.held_keys.has(key) { joined } else { joined.with_turn(before.jobs.size) }

  require before.keeps_rules(), before.is_prompt(no_job)

  claim after.keeps_rules() and after.is_prompt(no_job)
  claim after.has_admitted(before, [PlainTurn { keys: [key], jobs: [job] }])

  prove before.is_sized() by { unfold before.keeps_rules() }
  prove before.with_job(job).with_key(key).keeps_rules()
}

proof fn newest_has_its_keys<K: Key + Copy + Owned, J: Owned>(ledger: Ledger<K, J>, key: K) {
  spec newest = ledger.jobs.size - 1

  require ledger.keeps_rules(), not ledger.has_turn(newest)

  claim ledger.names(newest, key) == ledger.needs(newest, key)
  claim if ledger.needs(newest, key) { ledger.held_keys.has(key) }
}

pub proof fn admits_key<K: Key + Copy + Owned, J: Owned>(
  first: Ledger<K, J>,
  before: Ledger<K, J>,
  job: J,
  keys: [K],
  key: K,
) {
  require before.is_admitting(first, job, keys)
  claim before.with_key(key).is_admitting(first, job, keys + [key])
}

pub proof fn admits_joint<K: Key + Copy + Owned, J: Owned>(
  first: Ledger<K, J>,
  before: Ledger<K, J>,
  job: J,
  keys: [K],
  given: [K],
) {
  spec number = first.jobs.size
  spec after = if before.awaited[number].size() > 0 { before } else { before.with_turn(number) }

  require before.keeps_rules(), before.is_admitting(first, job, keys), before.is_prompt(number)
  require every key: K { keys.has(key) == given.has(key) }

  claim after.keeps_rules() and after.is_prompt(no_job)
  claim after.has_admitted(first, [PlainTurn { keys: given, jobs: [job] }])

  prove every key: K {
    before.names(first.jobs.size, key) == before.needs(first.jobs.size, key)
  } by {
    newest_has_its_keys(before, key)
  }
}

pub proof fn admits_followed<K: Key + Copy + Owned, J: Owned>(
  first: Ledger<K, J>,
  now: Ledger<K, J>,
  job: J,
  keys: [K],
  given: [K],
) {
  require now.keeps_rules(), now.is_admitting(first, job, keys)
  require every key: K { keys.has(key) == given.has(key) }
  claim now.has_admitted(first, [PlainTurn { keys: given, jobs: [job] }])
}

pub proof fn ends_followed<K: Key + Copy + Owned, J: Owned>(
  first: Ledger<K, J>,
  before: Ledger<K, J>,
  job: Int,
  keys: [K],
) {
  require first.keeps_rules(), before.keeps_rules(), before.is_leaving(first, job)
  require 0 <= job < before.jobs.size, not before.has_turn(job)
  require every key: K {
    not before.waits(job, key)
      and keys.count_of(key) == Int(first.names(job, key) and not first.waits(job, key))
  }

  claim before.ending(job).keeps_rules() and before.ending(job).has_ended(first, job)
  claim every key: K {
    keys.count_of(key) == Int(before.ending(job).holds(job, key))
  }
}
