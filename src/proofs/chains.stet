// How the map, the links and the joints agree with the ledger.

part of chains

// The job that a link stands for, and the chain that it's in.
spec data Place<K: Owned> { key: K, job: Int }
spec data JobNumber { number: Int }

spec fn Chains.last_of(self, key: K) -> Int { @last_links.get(key) else no_link }

spec fn Chains.waiter_at(self, at: Int) -> Waiter<J>? {
  if @links.get(at) is some(link) { link.waiter } else { none }
}

spec fn waits_in<K: Key>(awaited: [SpecSet<K>], job: Int, key: K) -> Bool {
  0 <= job < awaited.size and awaited[job].has(key)
}

// Each key's ring has a link for each job that waits for it, oldest first, and no other.
spec fn Chains.has_rings(self, awaited: [SpecSet<K>]) -> Bool {
  @places.size == @links.slot_count()
    and (every at in 0..@places.size {
      if @links.has(at) { @is_linked(at, awaited) }
    })
    and (every key: K { @has_last(key, awaited) })
    and every a in 0..@places.size {
      every b in 0..@places.size {
        if @links.has(a)
            and @links.has(b)
            and @places[a].key == @places[b].key
            and @places[a].job == @places[b].job {
          a == b
        }
      }
    }
}

spec fn Chains.is_linked(self, at: Int, awaited: [SpecSet<K>]) -> Bool {
  @links.get(at) is some(link) and 0 <= at < @places.size and 0 <= link.next < @places.size and {
    key = @places[at].key
    job = @places[at].job
    next_job = @places[link.next].job
    waits_in(awaited, job, key)
      and @last_of(key) != no_link
      and @links.has(link.next)
      and @places[link.next].key == key
      and if at == @last_of(key) {
        every other in 0..awaited.size {
          if awaited[other].has(key) { next_job <= other <= job }
        }
      } else {
        job < next_job and every other in 0..awaited.size {
          if awaited[other].has(key) { not job < other < next_job }
        }
      }
  }
}

spec fn Chains.has_last(self, key: K, awaited: [SpecSet<K>]) -> Bool {
  last = @last_of(key)
  if last == no_link {
    every job in 0..awaited.size { not awaited[job].has(key) }
  } else {
    0 <= last < @places.size and @links.has(last) and @places[last].key == key
  }
}

// Each link holds its job, or leads to the joint that does. `open_job` has no joint yet.
spec fn Chains.has_waiters(self, open_job: Int) -> Bool {
  every at in 0..@places.size {
    if @waiter_at(at) is some(waiter) { @stands_for(waiter, @places[at], open_job) }
  }
}

spec fn Chains.stands_for(self, waiter: Waiter<J>, place: Place<K>, open_job: Int) -> Bool {
  0 <= place.job < @ledger.jobs.size
    and place.job < @ledger.keys.size
    and (waiter is :followed(_)) == @ledger.followed.has(place.job)
    and match waiter {
      :single(job) => {
        place.job != open_job
          and @ledger.jobs[place.job] == job
          and @ledger.keys[place.job] == [place.key]
          and every id in 0..@joint_jobs.size {
            if @joints.has(id) { @joint_jobs[id].number != place.job }
          }
      }
      :joint(id) => if place.job == open_job {
        id == @joints.next_position()
      } else {
        0 <= id < @joint_jobs.size and @joints.has(id) and @joint_jobs[id].number == place.job
      }
      :followed(id) => id == place.job
    }
}

// Each joint holds a different job, and counts the keys that it waits for.
spec fn Chains.has_joints(self, open_job: Int) -> Bool {
  @joint_jobs.size == @joints.slot_count()
    and @ledger.is_sized()
    and (every id in 0..@joint_jobs.size {
      if @joints.get(id) is some(joint) {
        job = @joint_jobs[id].number
        0 <= job < @ledger.jobs.size
          and job != open_job
          and not @ledger.followed.has(job)
          and @ledger.jobs[job] == joint.job
          and @ledger.keys[job] == joint.keys.list()
          and joint.missing_count == @ledger.awaited[job].size()
          and joint.missing_count > 0
      }
    })
    and every a in 0..@joint_jobs.size {
      every b in 0..@joint_jobs.size {
        if @joints.has(a) and @joints.has(b) and @joint_jobs[a].number == @joint_jobs[b].number {
          a == b
        }
      }
    }
}

spec fn JointKeys.list(self) -> [K] {
  match self {
    :pair(first, second) => [first, second]
    :several(keys) => keys
  }
}

// A followed job is first in each chain that it waits in, or else knows the link that's just ahead.
spec fn Chains.has_links_ahead(self, awaited: [SpecSet<K>]) -> Bool {
  every job in 0..awaited.size {
    every key: K {
      if awaited[job].has(key) and @followed.link_of(job, key) is some(ahead) {
        @first_job(@last_of(key)) == job or @is_just_ahead(ahead, job, key)
      }
    }
  }
}

// The same job is first in each chain.
spec fn Chains.has_firsts_of(self, before: Chains<K, J>) -> Bool {
  every key: K {
    @first_job(@last_of(key)) == before.first_job(before.last_of(key))
  }
}

spec fn Chains.is_just_ahead(self, ahead: Int, job: Int, key: K) -> Bool {
  0 <= ahead < @places.size
    and @places[ahead].key == key
    and ahead != @last_of(key)
    and @links.get(ahead) is some(link)
    and 0 <= link.next < @places.size
    and @places[link.next].job == job
}

// The followed jobs are the ledger's. `open_job` may be partly added or removed.
spec fn Chains.has_followed(self, open_job: Int) -> Bool {
  @ledger.is_sized() and every job: Int {
    @followed.has(job) == @ledger.followed.has(job)
      and if @followed.has(job) {
        0 <= job < @ledger.jobs.size
          and not @ledger.has_turn(job)
          and (if @followed.record_of(job) is some(record) { record == @ledger.jobs[job] })
          and (job == open_job
            or (@has_keys_of(job)
              and @followed.is_waiting(job) == (@ledger.awaited[job].size() > 0)))
      }
  }
}

spec fn Chains.has_keys_of(self, job: Int) -> Bool {
  every key: K {
    @followed.has_key(job, key) == @ledger.names(job, key)
      and (@followed.link_of(job, key) is not none) == @ledger.waits(job, key)
  }
}

// The chains are sound, except that this followed job is partly added or removed.
spec fn Chains.is_changing(self, job: Int) -> Bool {
  @agrees(@last_links.size, job) and @followed.has(job)
}

// The first `held_count` keys in the map are just those that are held.
spec fn Chains.has_held_keys(self, held_count: Int) -> Bool {
  every key: K {
    @ledger.held_keys.has(key) == (@last_links.position(key) is some(entry) and entry < held_count)
  }
}

// `open_job` is being admitted, and the map already has the keys of the jobs that come after it.
spec fn Chains.agrees(self, held_count: Int, open_job: Int) -> Bool {
  @ledger.keeps_rules()
    and @ledger.is_prompt(open_job)
    and @ledger.turn_size == @turn_size
    and @has_rings(@ledger.awaited)
    and @has_waiters(open_job)
    and @has_joints(open_job)
    and @has_held_keys(held_count)
    and @has_followed(open_job)
    and @has_links_ahead(@ledger.awaited)
}

// The map has the same keys in the same places, and the same last links except at `entry`.
spec fn Chains.has_entries_of(self, before: Chains<K, J>, entry: Int) -> Bool {
  @last_links.size == before.last_links.size and every key: K {
    @last_links.position(key) == before.last_links.position(key)
      and (before.last_links.position(key) == entry or @last_of(key) == before.last_of(key))
  }
}

spec fn moved_items<T: Exact>(items: [T], sources: [Int]) -> [T] {
  if items.is_empty() { return [] }
  sources.map(source => items.get(source) else items[0])
}

spec fn Chains.has_chain(self, key: K, entry: Int, last: Int) -> Bool {
  @last_links.position(key) == entry and @last_of(key) == last and last != no_link
}

spec fn Chains.first_job(self, last: Int) -> Int {
  if @links.get(last) is some(link) and 0 <= link.next < @places.size {
    @places[link.next].job
  } else {
    no_job
  }
}

spec fn Chains.first_waiter(self, last: Int) -> Waiter<J>? {
  if @links.get(last) is some(link) { @waiter_at(link.next) } else { none }
}

spec fn Chains.is_wanted(self, each: Wanted, keys: [K]) -> Bool {
  0 <= each.index < keys.size and @has_chain(keys[each.index], each.entry, each.last)
}

// Each of the first `count` keys is in just one of the lists, once.
spec fn Chains.has_sorted(self, keys: [K], count: Int, wanted: [Wanted], idle: [Int]) -> Bool {
  count <= keys.size
    and (every each in wanted { each.index < count and @is_wanted(each, keys) })
    and (every index in idle { 0 <= index < count and @last_of(keys[index]) == no_link })
    and (every j in 0..wanted.size {
      every i in 0..j { wanted[i].index < wanted[j].index }
    })
    and (every j in 0..idle.size {
      every i in 0..j { idle[i] < idle[j] }
    })
    and every index in 0..count {
      idle.has(index) or any each in wanted { each.index == index }
    }
}

// The key has been passed to a new turn of `job_count` jobs, which `now` has all but ended.
spec fn Chains.is_filling(
  self,
  before: Ledger<K, J>,
  key: K,
  job_count: Int,
  was: Turns<K, J>,
  now: Turns<K, J>,
) -> Bool {
  number = before.turns.size
  @ledger.has_one_more_turn(before, key)
    and @ledger.turns[number].jobs.size == job_count
    and now.is_packed()
    and now.items() == was.items()
    and now.open.keys.is_empty()
    and now.open.jobs == @ledger.turns[number].jobs
}

// The chains are sound, except that a job's link has just left the head of a released key's chain.
spec fn Chains.has_unlinked(self, job: Int, key: K) -> Bool {
  @ledger.keeps_rules()
    and @ledger.is_prompt(no_job)
    and @ledger.turn_size == @turn_size
    and @ledger.may_release(key)
    and @ledger.is_first_waiter(job, key)
    and @has_rings(@ledger.awaited.with_item_at(job, @ledger.awaited[job].without(key)))
    and @has_waiters(no_job)
    and @has_joints(no_job)
    and @has_held_keys(@last_links.size)
    and @has_followed(no_job)
    and @has_links_ahead(@ledger.awaited.with_item_at(job, @ledger.awaited[job].without(key)))
}

spec fn placed<T: Exact>(items: [T], at: Int, item: T) -> [T] {
  if 0 <= at < items.size { items.with_item_at(at, item) } else { items + [item] }
}

// The entry is among the held ones, or is in `entries[start..end]`.
spec fn is_known(entry: Int, entries: [Int], start: Int, end: Int, held_count: Int) -> Bool {
  entry < held_count or any i in start..end { entries.get(i) == entry }
}

// `entries` has these keys' positions. Read from last to first, they skip none that isn't yet held.
spec fn Chains.has_entries(self, keys: [K], entries: [Int], held_count: Int) -> Bool {
  keys.size <= entries.size
    and held_count <= @last_links.size
    and (every i in 0..keys.size { @last_links.position(keys[i]) == entries[i] })
    and (every i in 0..keys.size {
      is_known(entries[i] - 1, entries, i + 1, keys.size, held_count)
    })
    and is_known(@last_links.size - 1, entries, 0, keys.size, held_count)
}

// The newest job is taking its keys. It holds those from `held_by_others` on, and waits for the
// rest.
spec fn Chains.is_joining(self, held_by_others: Int, held_count: Int, missing_count: Int) -> Bool {
  newest = @ledger.jobs.size - 1
  newest >= 0
    and @agrees(held_count, newest)
    and not @ledger.has_turn(newest)
    and not @ledger.followed.has(newest)
    and missing_count == @ledger.awaited[newest].size()
    and held_by_others <= held_count
    and every key: K {
      @ledger.holds(newest, key)
        == (@last_links.position(key) is some(entry) and held_by_others <= entry < held_count)
    }
}
