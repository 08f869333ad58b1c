// What the moves do to a ledger, in the steps that the chains take.

part of ledger

// Since `before`, the key has been passed to one new turn, which names no other.
pub spec fn Ledger.has_one_more_turn(self, before: Ledger<K, J>, key: K) -> Bool {
  number = before.turns.size
  before.is_sized()
    and @is_sized()
    and @has_released(before, [key])
    and @turns.size == number + 1
    and before.turns.is_prefix_of(@turns)
    and before.members.is_prefix_of(@members)
    and @turns[number].keys == [key]
    and every job in 0..@jobs.size { @holds(job, key) == (@turn_of[job] == number) }
}

pub proof fn starts_turn<K: Key + Copy + Owned, J: Owned>(before: Ledger<K, J>, key: K, job: Int) {
  require before.keeps_rules(), before.may_release(key), before.is_first_waiter(job, key)
  require job < before.keys.size, before.keys[job] == [key]
  claim before.with_single(key, job, true).keeps_rules()
  claim before.with_single(key, job, true).has_one_more_turn(before, key)

  unfold before.keeps_rules()
  prove every other: K { not before.passing(key, job).waits(job, other) }
}

pub proof fn joins_turn<K: Key + Copy + Owned, J: Owned>(
  first: Ledger<K, J>,
  before: Ledger<K, J>,
  key: K,
  job: Int,
) {
  require before.keeps_rules(),
    before.has_one_more_turn(first, key),
    before.is_first_waiter(job, key)
  require before.keys[job] == [key], before.turns[first.turns.size].jobs.size < before.turn_size
  claim before.sharing(key, job).keeps_rules()
    and before.sharing(key, job).has_one_more_turn(first, key)

  unfold before.keeps_rules()
  prove before.may_share(key, job)
  prove before.members.size == first.turns.size + 1
}

pub proof fn stays_releasable<K: Key + Copy + Owned, J: Owned>(
  before: Ledger<K, J>,
  after: Ledger<K, J>,
  released: [K],
  key: K,
) {
  require before.keeps_rules(), after.keeps_rules(), after.has_released(before, released)
  require before.may_release(key), not released.has(key)
  claim after.may_release(key)

  unfold before.keeps_rules()
  unfold after.keeps_rules()
}

pub proof fn releases_add_up<K: Key + Copy + Owned, J: Owned>(
  a: Ledger<K, J>,
  b: Ledger<K, J>,
  c: Ledger<K, J>,
  released: [K],
  key: K,
) {
  require b.has_released(a, released), c.has_released(b, [key]), not released.has(key)
  claim c.has_released(a, released + [key])
}

pub proof fn grants_key<K: Key + Copy + Owned, J: Owned>(before: Ledger<K, J>, key: K, job: Int) {
  spec after = before.passing(key, job)

  require before.keeps_rules(), before.may_release(key), before.is_first_waiter(job, key)

  claim after.has_released(before, [key]) and after.with_turn(job).has_released(before, [key])
  claim not after.has_turn(job)

  unfold before.keeps_rules()
}
