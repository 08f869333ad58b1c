// How a followed job joins the chains and leaves them.

part of chains

// Puts a followed job behind every earlier one that shares a key with it, or else just before the
// turn that will get `ticket`, or in the urgent line. Its keys may repeat.
pub fn Chains.admit_followed(
  edit self,
  id: JobId,
  keys: [K],
  take job: J,
  is_urgent: Bool,
  ticket: Int,
) {
  spec is_proper = (old self).is_sound() and id == old @ledger.jobs.size

  claim @followed.has_attempts_of(old @followed)
  claim if is_proper {
    @is_sound()
      and @ledger.has_admitted(old @ledger, [PlainTurn { keys, jobs: [old job] }])
      and identical(@ledger.turns, old @ledger.turns)
      and identical(@ledger.members, old @ledger.members)
  }

  @ledger = proof_only(@ledger.with_followed(job))
  @followed.add(id, job, is_urgent)
  proof if is_proper {
    prove @ledger.followed.has(id) and @ledger.jobs.size == id + 1
    prove @has_rings(@ledger.awaited)
    prove @has_waiters(id)
    prove @has_joints(id)
    prove @has_followed(id)
    prove @has_links_ahead(@ledger.awaited)
  }

  spec var distinct_keys = List<K>()
  for at, key in keys {
    invariant if is_proper {
      @is_changing(id)
        and @has_keys_of(id)
        and @ledger.is_admitting(old @ledger, old job, distinct_keys)
        and every each: K { distinct_keys.has(each) == keys[..at].has(each) }
    }

    if @followed.names(id, key) { continue }
    proof if is_proper {
      admits_key(old @ledger, @ledger, old job, distinct_keys, key)
    }

    @join_followed(id, key)
    spec distinct_keys = distinct_keys + [key]
  }

  proof if is_proper {
    admits_followed(old @ledger, @ledger, old job, distinct_keys, keys)
  }

  @offer_followed(id, ticket)
}

fn Chains.join_followed(edit self, id: JobId, key: K) {
  spec is_proper = (old self).is_changing(id)
    and (old self).has_keys_of(id)
    and id == old @ledger.jobs.size - 1
    and not (old @ledger).names(id, key)

  claim identical(@ledger, (old @ledger).with_key(key))
  claim if is_proper { @is_changing(id) and @has_keys_of(id) }

  if @last_links.position(key) is some(entry) {
    @followed.add_key(id, key, @last_links.value_at(entry))
    prove if is_proper {
      @has_links_ahead(@ledger.awaited)
        and @followed.link_of(id, key) == @last_of(key)
        and not @ledger.waits(id, key)
    }

    @append(key, entry, :followed(id))
    prove if is_proper { @has_links_ahead(@ledger.awaited) }
  } else {
    @last_links[key] = no_link
    @followed.add_key(id, key, none)
    @ledger = proof_only(@ledger.with_key(key))
    proof if is_proper {
      prove @has_firsts_of(old self) and @ledger.awaited == old @ledger.awaited
      prove @has_links_ahead(@ledger.awaited)
    }
  }

  proof if is_proper {
    prove @has_rings(@ledger.awaited)
    prove @has_waiters(id)
    prove @has_joints(id)
    prove @has_held_keys(@last_links.size)
    prove @has_keys_of(id)
    prove @has_followed(id)
  }
}

fn Chains.offer_followed(edit self, id: JobId, ticket: Int) {
  claim if (old self).is_changing(id) and (old self).has_keys_of(id) { @is_sound() }
  claim @followed.ready_count() >= (old @followed).ready_count()

  @followed.offer(id, ticket)
  proof if (old self).is_changing(id) and (old self).has_keys_of(id) {
    prove @has_keys_of(id)
    prove @followed.is_waiting(id) == (@ledger.awaited[id].size() > 0) by {
      if @ledger.awaited[id].size() > 0 { prove @ledger.waits(id, @ledger.awaited[id].keys()[0]) }
    }

    prove @has_waiters(no_job)
    prove @has_followed(no_job)
    prove @has_links_ahead(@ledger.awaited)
  }
}

// Records that a followed job has reached the head of one more chain.
fn Chains.grant_followed(edit self, id: JobId, key: K, ticket: Int) {
  spec is_proper = (old self).has_unlinked(id, key) and (old @followed).has(id)

  claim @followed.ready_count() >= (old @followed).ready_count()
  claim identical(@ledger, (old @ledger).passing(key, id))
  claim if is_proper { @is_sound() and @ledger.has_released(old @ledger, [key]) }

  proof if is_proper { grants_key(@ledger, key, id) }
  @ledger = proof_only(@ledger.passing(key, id))
  @followed.stop_waiting(id, key)
  proof if is_proper {
    prove @has_rings(@ledger.awaited)
    prove @has_waiters(id)
    prove @has_joints(id)
    prove @has_followed(id)
    prove @has_links_ahead(@ledger.awaited)
    prove @is_changing(id) and @has_keys_of(id)
  }

  @offer_followed(id, ticket)
}

// Forgets a followed job. Returns the keys that it holds, which have yet to be released, and its
// record unless that's lent.
pub fn Chains.remove_followed(edit self, id: JobId) -> (List<K>, J?) {
  spec is_proper = (old self).is_sound() and (old @followed).has(id)

  claim (old @followed).has(id)
  claim every worker: Int {
    @followed.job_of(worker)
      == if (old @followed).job_of(worker) == id { none } else { (old @followed).job_of(worker) }
  }

  claim if is_proper {
    @is_sound()
      and @ledger.has_ended(old @ledger, id)
      and (every key: K { result.0.count_of(key) == Int(@ledger.holds(id, key)) })
      and if result.1 is some(record) { record == old @ledger.jobs[id] }
  }

  awaited = @followed.awaited_keys(id)
  for at, key in awaited {
    invariant if is_proper {
      @is_changing(id)
        and @followed.has_job_of(old @followed, id)
        and @ledger.is_leaving(old @ledger, id)
        and every each: K { @ledger.waits(id, each) == awaited[at..].has(each) }
    }

    @unlink_followed(id, key)
  }

  spec before = @ledger
  removed = @followed.remove(id)
  @ledger = proof_only(@ledger.ending(id))
  proof if is_proper {
    ends_followed(old @ledger, before, id, removed.0)
    prove @has_rings(@ledger.awaited)
    prove @has_waiters(no_job)
    prove @has_joints(no_job)
    prove @has_followed(no_job)
    prove @has_links_ahead(@ledger.awaited)
  }

  removed
}

// Takes a followed job's link out of a chain, wherever it is.
fn Chains.unlink_followed(edit self, id: JobId, key: K) {
  spec is_proper = (old self).is_changing(id)
    and (old @ledger).waits(id, key)
    and (old @followed).link_of(id, key) is not none

  claim identical(@ledger, (old @ledger).without_wait(id, key))
  claim if is_proper { @is_changing(id) and @followed.has_job_of(old @followed, id) }

  entry = @last_links.position(key) else panic("an awaited key is held")
  last = @last_links.value_at(entry)
  if @links.at(@links.at(last).next).waiter is :followed(first_id) and first_id == id {
    _ = @unlink_first(key, entry, last)
  } else {
    @unlink_later(id, key, entry)
  }

  @ledger = proof_only(@ledger.without_wait(id, key))
  proof if is_proper {
    prove @has_rings(@ledger.awaited)
    prove @has_links_ahead(@ledger.awaited)
    prove @has_waiters(id)
    prove @has_joints(id)
    prove @has_held_keys(@last_links.size)
    prove @has_followed(id)
  }
}

// Removes a followed job's link that isn't the first in its chain.
fn Chains.unlink_later(edit self, id: JobId, key: K, entry: Int) {
  spec awaited = old @ledger.awaited
  spec is_proper = (old self).is_changing(id)
    and (old @ledger).waits(id, key)
    and (old @last_links).position(key) == entry
    and (old self).first_job((old self).last_of(key)) != id

  claim if is_proper {
    @has_rings(awaited.with_item_at(id, awaited[id].without(key)))
      and @has_links_ahead(awaited.with_item_at(id, awaited[id].without(key)))
      and @has_entries_of(old self, entry)
      and (every at: Int {
        not @links.has(at) or @waiter_at(at) == (old self).waiter_at(at)
      })
      and @has_followed(id)
      and @followed.has_job_of(old @followed, id)
  }

  ahead = @followed.link_ahead(id, key)
  prove if is_proper { @is_just_ahead(ahead, id, key) }
  at = @links.at(ahead).next
  next = @links.remove(at).next
  @links.at(ahead).next = next
  if at == @last_links.value_at(entry) {
    @last_links.value_at(entry) = ahead
  } else if @links.at(next).waiter is :followed(next_id) {
    @followed.set_link_ahead(next_id, key, ahead)
  }

  proof if is_proper {
    prove (old self).is_linked(ahead, awaited) and (old self).is_linked(at, awaited)
    prove ahead != at and @places[at].key == key and @places[at].job == id
    prove @has_entries_of(old self, entry)
    prove @has_rings(awaited.with_item_at(id, awaited[id].without(key)))
    prove @followed.has_job_of(old @followed, id)
    prove @has_followed(id)
    prove @has_links_ahead(awaited.with_item_at(id, awaited[id].without(key)))
  }
}
