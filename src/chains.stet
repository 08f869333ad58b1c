// Keeps the jobs that wait for keys.
//
// Each active key has one holder, which is the oldest unfinished job that names it, and a chain of
// the jobs that wait behind the holder. A job is ready once it holds all of its keys. It joins
// their chains in one step, so it only ever waits for older jobs, and no cycle can form.
//
// With a million keys, nearly every lookup misses the cache. So jobs are admitted and keys are
// released by the block, in several passes. The misses in one pass overlap, since no lookup depends
// on another, and each pass prefetches what the next will read.
//
// Most claims here are about proper calls, such as one that releases only keys which a turn holds.
// proved.stet shows that no other is made. `stet doc src/chains.stet --code` leaves the proofs out.

part chains/following, proofs/chains

import ./arena { Arena }
import ./followed { Followed, JobId }
import ./ledger {
  Ledger, admissions_add_up, admits_followed, admits_joint, admits_key, admits_single,
  ends_followed, grants_key, joins_turn, no_job, releases_add_up, starts_turn, stays_releasable,
}
import ./peak { Peak }
import ./turns { Block, PlainTurn, Turns, unpacks_first }

// Each pause or cancel moves the rest of its turn, so a turn mustn't grow with the backlog.
pub const max_turn_size = 1024

// The most jobs that a key runs before the other ready keys get a worker.
pub type TurnSize = Int where 1 <= it <= max_turn_size

// A place in a chain. A chain is a ring, so its last link's `next` is its first link.
type Link<J: Owned> { next: Int, waiter: Waiter<J> }
type Waiter<J: Owned> = single(J) | joint(Int) | followed(JobId)

// A job that names several keys, and doesn't hold them all yet.
type Joint<K: Owned, J: Owned> { keys: JointKeys<K>, job: J, missing_count: Size }

// Most of those name two, and allocate no list.
type JointKeys<K: Owned> = pair(K, K) | several(Box<List<K>>)

// What a key has in place of its last link if no job waits. An optional would add a byte to each
// key.
const no_link = -1

pub unique type Chains<K: Key + Copy + Owned, J: Owned> {
  pub readonly turn_size: TurnSize,
  // Has an entry for each key that is held, with the last link of its chain.
  last_links: Map<K, Int> = Map(),
  last_links_peak: Peak = Peak.new(),
  links: Arena<Link<J>> = Arena.new(),
  joints: Arena<Joint<K, J>> = Arena.new(),
  pub followed: Followed<K, J> = Followed.new(),
  pub readonly ledger: ProofOnly<Ledger<K, J>>,
  // What each link and each joint stands for in the ledger, by its position.
  places: ProofOnly<List<Place<K>>> = proof_only([]),
  joint_jobs: ProofOnly<List<JobNumber>> = proof_only([]),
}

// The chains hold just what the ledger says, and that keeps the rules.
pub spec fn Chains.is_sound(self) -> Bool { @agrees(@last_links.size, no_job) }

pub spec fn Chains.keeps(self, key: K) -> Bool { @last_links.has(key) }

pub fn Chains.new(turn_size: TurnSize) -> Chains<K, J> {
  claim result.is_sound() and result.ledger == Ledger<K, J> { turn_size }

  Chains { turn_size, ledger: proof_only(Ledger<K, J> { turn_size }) }
}

pub fn Chains.key_count(self) -> Int { @last_links.size }

pub fn Chains.is_empty(self) -> Bool {
  @last_links.size + @links.size + @joints.size + @followed.size() == 0
}

pub fn Chains.is_held(self, key: K) -> Bool { @last_links.has(key) }

pub fn Chains.has_waiter(self, key: K) -> Bool { (@last_links.get(key) else no_link) != no_link }

// Puts each job behind every earlier one that shares a key with it, or in `ready` if there's none.
// The block is reversed, and has one job in each turn. A job's keys may repeat.
pub fn Chains.admit(edit self, take block: Block<K, J>, edit ready: Turns<K, J>) {
  spec is_proper = (old self).is_sound()
    and (old ready).is_sound()
    and (old block).is_reversed()
    and every turn in old block.turns { turn.jobs.size == 1 }

  claim ready.size >= old ready.size
  claim if is_proper {
    @is_sound()
      and @ledger.has_admitted(old @ledger, old block.turns)
      and @ledger.has_queued(old @ledger, old ready, ready)
  }

  // The map adds keys at its end, so a key was free if its entry is the next after the held ones.
  var held_count = @last_links.size
  entries = @find_entries(block.keys)
  for entry in entries { @links.prefetch(@last_links.value_at(entry)) }

  var distinct_keys = List<K>()
  spec var done = 0
  while block.jobs.pop() is some(job) {
    invariant distinct_keys.is_empty()
    invariant if is_proper {
      0 <= done <= old block.turns.size
        and block.is_reversed()
        and block.turns == old block.turns[done..]
        and @agrees(held_count, no_job)
        and @has_entries(block.keys, entries, held_count)
        and @ledger.has_admitted(old @ledger, old block.turns[..done])
        and @ledger.has_queued(old @ledger, old ready, ready)
    }

    spec before = @ledger
    spec turns = block.turns
    spec keys = block.keys
    proof if is_proper { unpacks_first(turns, keys, block.jobs + [job]) }
    (key_count, _) = block.pop_shape()
    if key_count == 1 {
      key = block.pop_key()
      @admit_single(key, job, entries[block.keys.size], edit held_count, edit ready)
    } else {
      @admit_joint(
        edit block.keys,
        key_count,
        job,
        entries,
        edit distinct_keys,
        edit held_count,
        edit ready,
      )
    }

    proof if is_proper {
      prove block.keys == keys[..keys.size - key_count]
      prove block.is_reversed()
      admissions_add_up(old @ledger, before, @ledger, old block.turns[..done], turns[0])
      prove old block.turns[..done] + [turns[0]] == old block.turns[..done + 1]
    }

    spec done += 1
  }

  prove if is_proper {
    block.turns.is_empty() and block.keys.is_empty() and held_count == @last_links.size
  }
}

// Returns each key's position in the map, and adds those that it lacks, last first.
inline fn Chains.find_entries(edit self, keys: [K]) -> List<Int> {
  claim if (old self).is_sound() { @agrees(old @last_links.size, no_job) }
  claim @has_entries(keys, result, old @last_links.size)

  var entries = List.filled(keys.size, 0)
  for i in reverse 0..entries.size {
    invariant entries.size == keys.size and @last_links.size >= old @last_links.size
    invariant every key: K {
      @last_of(key) == (old self).last_of(key)
        and (old @last_links).has(key)
          == (@last_links.position(key) is some(at) and at < old @last_links.size)
    }

    spec size = @last_links.size
    entries[i] = @last_links.position_or_insert(keys[i], no_link)
    prove every entry in 0..size {
      is_known(entry, entries, i + 1, keys.size, old @last_links.size)
    }
  }

  entries
}

inline fn Chains.admit_single(
  edit self,
  take key: K,
  take job: J,
  entry: Int,
  edit held_count: Int,
  edit ready: Turns<K, J>,
) {
  spec is_proper = (old self).agrees(old held_count, no_job)
    and (old ready).is_sound()
    and (old @last_links).position(old key) == entry
    and entry <= old held_count

  claim ready.size >= old ready.size
  claim if is_proper {
    @agrees(held_count, no_job)
      and @has_entries_of(old self, entry)
      and @ledger.has_admitted(old @ledger, [PlainTurn { keys: [old key], jobs: [old job] }])
      and @ledger.has_queued(old @ledger, old ready, ready)
  }

  claim held_count == old held_count + Int(entry == old held_count)

  spec number = @ledger.jobs.size
  proof if is_proper { admits_single(@ledger, job, key) }
  @ledger = proof_only(@ledger.with_job(job))
  if entry == held_count {
    held_count += 1
    @ledger = proof_only(@ledger.with_key(key).with_turn(number))
    ready.push_single(key, job)
  } else {
    prove if is_proper { @has_rings(@ledger.awaited) }
    prove if is_proper {
      @has_links_ahead(@ledger.awaited) and @followed.link_of(number, key) is none
    }

    @append(key, entry, :single(job))
  }

  proof if is_proper {
    prove @has_rings(@ledger.awaited)
    prove @has_waiters(no_job)
    prove @has_joints(no_job)
    prove @has_held_keys(held_count)
    prove @has_followed(no_job)
    prove @has_links_ahead(@ledger.awaited)
  }
}

// Admits a job whose keys are the last `key_count` of `keys`. `distinct_keys` is scratch space.
inline fn Chains.admit_joint(
  edit self,
  edit keys: List<K>,
  key_count: Int,
  take job: J,
  entries: [Int],
  edit distinct_keys: List<K>,
  edit held_count: Int,
  edit ready: Turns<K, J>,
) {
  spec is_proper = (old self).agrees(old held_count, no_job)
    and (old ready).is_sound()
    and (old distinct_keys).is_empty()
    and (old self).has_entries(old keys, entries, old held_count)
    and 0 <= key_count <= old keys.size

  claim distinct_keys.is_empty()
  claim ready.size >= old ready.size
  claim if is_proper {
    @agrees(held_count, no_job)
      and @has_entries(keys, entries, held_count)
      and keys == (old keys)[..old keys.size - key_count]
      and @ledger.has_admitted(old @ledger, [
        PlainTurn { keys: (old keys)[keys.size..].reversed(), jobs: [old job] },
      ])
      and @ledger.has_queued(old @ledger, old ready, ready)
  }

  spec number = @ledger.jobs.size
  @ledger = proof_only(@ledger.with_job(job))
  held_by_others = held_count
  id = @joints.next_position()
  var missing_count = 0
  for i in 0..key_count {
    invariant if is_proper {
      keys == (old keys)[..old keys.size - i]
        and @has_entries(keys, entries, held_count)
        and @is_joining(held_by_others, held_count, missing_count)
        and @ledger.is_admitting(old @ledger, old job, distinct_keys)
        and every key: K { distinct_keys.has(key) == (old keys)[keys.size..].has(key) }
    }

    key = keys.pop() else panic("a key was counted")
    spec before = @ledger
    is_new = @join(key, entries[keys.size], id, held_by_others, edit held_count, edit missing_count)
    proof if is_proper {
      prove (old keys)[keys.size..] == [key] + (old keys)[keys.size + 1..]
      prove is_new == not distinct_keys.has(key)
      if is_new { admits_key(old @ledger, before, old job, distinct_keys, key) }
    }

    if is_new { distinct_keys.push(key) }
  }

  proof if is_proper {
    admits_joint(old @ledger, @ledger, old job, distinct_keys, (old keys)[keys.size..].reversed())
  }

  joint_keys = JointKeys.drain(edit distinct_keys)
  if missing_count == 0 {
    @ledger = proof_only(@ledger.with_turn(number))
    push_joint(edit ready, joint_keys, job)
  } else {
    @joints.add(Joint { keys: joint_keys, job, missing_count })
    @joint_jobs = proof_only(placed(@joint_jobs, id, JobNumber { number }))
  }

  proof if is_proper {
    prove @has_rings(@ledger.awaited)
    prove @has_waiters(no_job)
    prove @has_joints(no_job)
    prove @has_held_keys(held_count)
  }
}

// Has the joint `id` take a key or join its chain. Returns false for a repeated key, since a job
// that joined one chain twice would wait for itself. A repeat is a key that was free before this
// job, or one whose chain already ends with it.
inline fn Chains.join(
  edit self,
  key: K,
  entry: Int,
  id: Int,
  held_by_others: Int,
  edit held_count: Int,
  edit missing_count: Int,
) -> Bool {
  spec is_proper = (old self).is_joining(held_by_others, old held_count, old missing_count)
    and id == (old @joints).next_position()
    and (old @last_links).position(key) == entry
    and entry <= old held_count

  claim if is_proper {
    result == not (old @ledger).names(old @ledger.jobs.size - 1, key)
      and identical(@ledger, if result { (old @ledger).with_key(key) } else { old @ledger })
      and @is_joining(held_by_others, held_count, missing_count)
      and @has_entries_of(old self, entry)
  }

  claim held_count == old held_count + Int(entry == old held_count)

  spec number = @ledger.jobs.size - 1
  if entry == held_count {
    held_count += 1
    @ledger = proof_only(@ledger.with_key(key))
  } else if entry < held_by_others and not @ends_with(key, entry, id) {
    @append(key, entry, :joint(id))
    missing_count += 1
  } else {
    return false
  }

  proof if is_proper {
    prove @has_rings(@ledger.awaited)
    prove @has_waiters(number)
    prove @has_joints(number)
    prove @has_held_keys(held_count)
  }

  true
}

inline fn JointKeys.drain(edit keys: List<K>) -> JointKeys<K> {
  claim result.list() == old keys and keys.is_empty()

  if keys.size == 2 and keys.pop() is some(second) and keys.pop() is some(first) {
    return :pair(first, second)
  }

  :several(Box.of(keys.take()))
}

inline fn push_joint<K: Copy + Owned, J: Owned>(
  edit ready: Turns<K, J>,
  take keys: JointKeys<K>,
  take job: J,
) {
  claim ready.size >= old ready.size
  claim if (old ready).is_sound() {
    ready.is_sound()
      and ready.items()
        == (old ready).items() + [PlainTurn { keys: (old keys).list(), jobs: [old job] }]
  }

  ready.add_job(job)
  match take keys {
    :pair(first, second) => {
      ready.add_key(first)
      ready.add_key(second)
      ready.end_turn(2, 1)
    }
    :several(list) => {
      for at, key in list {
        invariant if (old ready).is_sound() {
          ready.is_packed() and ready.open.keys == list[..at] and ready.open.jobs == [old job]
        }

        ready.add_key(key)
      }

      ready.end_turn(list.size, 1)
    }
  }
}

// Only the claim reads `_key`, which is the key at `entry`.
inline fn Chains.ends_with(self, _key: K, entry: Int, id: Int) -> Bool {
  spec newest = @ledger.jobs.size - 1

  claim if @ledger.is_sized()
      and @has_rings(@ledger.awaited)
      and @has_waiters(newest)
      and not @ledger.followed.has(newest)
      and id == @joints.next_position()
      and @last_links.position(_key) == entry {
    result == @ledger.waits(newest, _key)
  }

  last = @last_links.value_at(entry)
  last != no_link and @links.at(last).waiter is :joint(last_id) and last_id == id
}

// Puts the newest job at the end of a key's chain.
inline fn Chains.append(edit self, key: K, entry: Int, take waiter: Waiter<J>) {
  spec newest = old @ledger.jobs.size - 1
  spec at = (old @links).next_position()

  claim identical(@ledger, (old @ledger).with_key(key))
  claim @places == placed(old @places, at, Place { key, job: newest })
  claim every i: Int {
    @waiter_at(i) == if i == at { old waiter } else { (old self).waiter_at(i) }
  }

  claim @has_entries_of(old self, entry)
  claim if (old self).has_rings(old @ledger.awaited)
      and (old @last_links).position(key) == entry
      and (old @ledger).is_sized()
      and newest >= 0
      and (old @ledger).held_keys.has(key)
      and not (old @ledger).waits(newest, key) {
    @has_rings(@ledger.awaited)
      and if (old self).has_links_ahead(old @ledger.awaited)
          and (@followed.link_of(newest, key) else (old self).last_of(key))
            == (old self).last_of(key) {
              @has_links_ahead(@ledger.awaited)
            }
  }

  added = @links.next_position()
  last = replace(edit @last_links.value_at(entry), added)
  first = if last == no_link { added } else { replace(edit @links.at(last).next, added) }
  @links.add(Link { next: first, waiter })
  @places = proof_only(placed(@places, added, Place { key, job: @ledger.jobs.size - 1 }))
  @ledger = proof_only(@ledger.with_key(key))
}

// Gives each key to the first job in its chain, or forgets the key if there's none.
pub fn Chains.release(edit self, take keys: List<K>, edit ready: Turns<K, J>) {
  spec is_proper =
    (old self).is_sound() and (old ready).is_sound() and (old @ledger).may_release_all(old keys)

  claim ready.size >= old ready.size and @followed.ready_count() >= (old @followed).ready_count()
  claim if is_proper {
    @is_sound()
      and @ledger.has_released(old @ledger, old keys)
      and @ledger.has_queued(old @ledger, old ready, ready)
  }

  (wanted, idle) = @sort_keys(keys)
  @prefetch_turns(wanted)
  spec var released = List<K>()
  for at, each in wanted {
    invariant if is_proper {
      @is_sound()
        and @ledger.has_released(old @ledger, released)
        and @ledger.has_queued(old @ledger, old ready, ready)
        and (every key in released { keys.has(key) })
        and (every i in 0..wanted.size { released.has(keys[wanted[i].index]) == (i < at) })
        and (every i in at..wanted.size { @is_wanted(wanted[i], keys) })
        and every index in idle {
          not released.has(keys[index]) and @last_of(keys[index]) == no_link
        }
    }

    spec before = @ledger
    proof if is_proper {
      stays_releasable(old @ledger, before, released, keys[each.index])
    }

    @pass_on(keys[each.index], each.entry, each.last, edit ready)
    proof if is_proper {
      releases_add_up(old @ledger, before, @ledger, released, keys[each.index])
    }

    spec released = released + [keys[each.index]]
  }

  // A removal moves another entry, so those come last.
  for at, index in idle {
    invariant if is_proper {
      @is_sound()
        and @ledger.has_released(old @ledger, released)
        and @ledger.has_queued(old @ledger, old ready, ready)
        and (every key in released { keys.has(key) })
        and (every each in wanted { released.has(keys[each.index]) })
        and (every i in 0..idle.size { released.has(keys[idle[i]]) == (i < at) })
        and every i in at..idle.size { @last_of(keys[idle[i]]) == no_link }
    }

    spec before = @ledger
    proof if is_proper { stays_releasable(old @ledger, before, released, keys[index]) }
    @forget(keys[index])
    spec released = released + [keys[index]]
  }

  prove if is_proper {
    every key: K { released.has(key) == keys.has(key) }
  }

  @shrink(idle.size)
}

// Returns the keys that have a chain, and the indexes of those that don't.
inline fn Chains.sort_keys(self, keys: [K]) -> (List<Wanted>, List<Int>) {
  claim @has_sorted(keys, keys.size, result.0, result.1)

  var wanted = List.filled(keys.size, Wanted { index: 0, entry: 0, last: 0 }), wanted_count = 0
  var idle = List.filled(keys.size, 0), idle_count = 0
  for index, key in keys {
    invariant every i in 0..index { @last_links.position(keys[i]) == wanted[i].entry }

    entry = @last_links.position(key) else panic("a turn's keys are held")
    wanted[index].entry = entry
  }

  // This has no branch, which would often be mispredicted.
  for index in 0..keys.size {
    invariant @has_sorted(keys, index, wanted[..wanted_count], idle[..idle_count])

    entry = wanted[index].entry
    last = @last_links.value_at(entry)
    @links.prefetch(last)
    wanted[wanted_count] = Wanted { index, entry, last }
    idle[idle_count] = index
    wanted_count += Int(last != no_link)
    idle_count += Int(last == no_link)
  }

  wanted.truncate(wanted_count)
  idle.truncate(idle_count)
  (wanted, idle)
}

inline fn Chains.forget(edit self, key: K) {
  claim if (old self).is_sound()
      and (old @ledger).may_release(key)
      and (old self).last_of(key) == no_link {
    @is_sound() and @ledger.has_released(old @ledger, [key])
  }

  claim @ledger.turns == old @ledger.turns and @ledger.members == old @ledger.members
  claim every other: K { other == key or @last_of(other) == (old self).last_of(other) }

  _ = @last_links.swap_remove(key)
  @ledger = proof_only(@ledger.without_key(key))
}

// A released key that has a chain. `index` is its place among the released keys.
data Wanted { index: Int, entry: Int, last: Int }

// Walks the chains side by side, as far as their next turns.
fn Chains.prefetch_turns(self, wanted: [Wanted]) {
  var cursors = List.filled(wanted.size, (0, 0)), count = 0
  for each in wanted {
    link = @links.at(each.last)
    @prefetch_after(link)
    cursors[count] = (link.next, each.last)
    count += Int(link.next != each.last)
  }

  for _ in 0..@turn_size {
    walking_count = replace(edit count, 0)
    if walking_count == 0 { return }
    for i in 0..walking_count {
      (at, last) = cursors[i]
      link = @links.at(at)
      @prefetch_after(link)
      cursors[count] = (link.next, last)
      count += Int((link.next != last) & (link.waiter is :single(_)))
    }
  }
}

inline fn Chains.prefetch_after(self, link: Link<J>) {
  @links.prefetch(link.next)
  @joints.prefetch(if link.waiter is :joint(id) { id } else { 0 })
}

// Gives a key to the first job in its chain, and to the single-key jobs that can share its turn.
inline fn Chains.pass_on(edit self, key: K, entry: Int, last: Int, edit ready: Turns<K, J>) {
  spec is_proper = (old self).is_sound()
    and (old ready).is_sound()
    and (old @ledger).may_release(key)
    and (old self).has_chain(key, entry, last)

  claim ready.size >= old ready.size and @followed.ready_count() >= (old @followed).ready_count()
  claim if is_proper {
    @is_sound()
      and @ledger.has_released(old @ledger, [key])
      and @ledger.has_queued(old @ledger, old ready, ready)
      and @has_entries_of(old self, entry)
  }

  var job_count = 0
  loop {
    invariant job_count >= 0
    invariant if is_proper {
      @is_sound()
        and @has_chain(key, entry, last)
        and @has_entries_of(old self, entry)
        and if job_count == 0 {
          identical(self, old self) and identical(ready, old ready)
        } else {
          job_count < @turn_size
            and @first_waiter(last) is some(:single(_))
            and @is_filling(old @ledger, key, job_count, old ready, ready)
        }
    }

    spec before = self
    spec number = @first_job(last)
    prove if is_proper { @has_rings(@ledger.awaited) and @has_waiters(no_job) }
    (waiter, next) = @unlink_first(key, entry, last)
    match take waiter {
      :single(job) => {
        @ledger = proof_only(@ledger.with_single(key, number, job_count == 0))
        proof if is_proper {
          unfold before.ledger.keeps_rules()
          prove before.ledger.is_first_waiter(number, key)
          prove before.ledger.keys[number] == [key] and before.ledger.jobs[number] == job
          if job_count == 0 {
            starts_turn(before.ledger, key, number)
          } else {
            joins_turn(old @ledger, before.ledger, key, number)
          }

          prove @has_rings(@ledger.awaited)
          prove @has_waiters(no_job)
          prove @has_joints(no_job)
          prove @has_held_keys(@last_links.size)
          prove @is_sound()
        }

        ready.add_job(job)
        job_count += 1
        prove if is_proper { @is_filling(old @ledger, key, job_count, old ready, ready) }
      }
      :joint(id) => {
        prove if is_proper {
          job_count == 0
            and (old @ledger).is_first_waiter(number, key)
            and @joint_jobs[id].number == number
        }

        return @grant_key(id, key, edit ready)
      }
      :followed(id) => return @grant_followed(id, key, ready.next_ticket())
    }

    if next == no_link or job_count == @turn_size or @links.at(next).waiter is not :single(_) {
      break
    }
  }

  ready.add_key(copy key)
  ready.end_turn(1, job_count)
}

// Removes the first link of a chain. Returns its waiter, and the link that's now first, if any.
inline fn Chains.unlink_first(edit self, _key: K, entry: Int, last: Int) -> (Waiter<J>, Int) {
  spec job = (old self).first_job(last)
  spec awaited = old @ledger.awaited

  claim if (old self).has_rings(awaited) and (old self).has_chain(_key, entry, last) {
    (old @ledger).is_first_waiter(job, _key)
      and @has_rings(awaited.with_item_at(job, awaited[job].without(_key)))
      and (if (old self).has_links_ahead(awaited) {
        @has_links_ahead(awaited.with_item_at(job, awaited[job].without(_key)))
      })
      and @has_entries_of(old self, entry)
      and (old @links).get(last) is some(link)
      and (old self).waiter_at(link.next) == result.0
      and @places[link.next].key == _key
      and (every at: Int {
        @waiter_at(at) == if at == link.next { none } else { (old self).waiter_at(at) }
      })
      and if result.1 == no_link {
        @last_of(_key) == no_link
      } else {
        @has_chain(_key, entry, last) and @links.get(last)?.next == result.1
      }
  }

  first = @links.at(last).next
  Link { next, waiter } = @links.remove(first)
  if first == last {
    @last_links.value_at(entry) = no_link
    return (waiter, no_link)
  }

  @links.at(last).next = next
  (waiter, next)
}

// Records that a joint job has reached the head of one more chain.
inline fn Chains.grant_key(edit self, id: Int, key: K, edit ready: Turns<K, J>) {
  spec is_proper = (old @joint_jobs).get(id) is some(joint)
    and (old @joints).has(id)
    and (old self).has_unlinked(joint.number, key)
    and (old ready).is_sound()

  claim ready.size >= old ready.size
  claim if is_proper {
    @is_sound()
      and @ledger.has_released(old @ledger, [key])
      and @ledger.has_queued(old @ledger, old ready, ready)
  }

  spec number = @joint_jobs.get(id)?.number else no_job
  proof if is_proper { grants_key(@ledger, key, number) }
  @ledger = proof_only(@ledger.passing(key, number))
  edit waiting = @joints.at(id)
  waiting.missing_count -= 1
  if waiting.missing_count > 0 { return }
  Joint { keys, job, .. } = @joints.remove(id)
  prove if is_proper {
    @ledger.keeps_rules() and @ledger.awaited[number].size() == 0 and not @ledger.has_turn(number)
  }

  @ledger = proof_only(@ledger.with_turn(number))
  push_joint(edit ready, keys, job)
  proof if is_proper {
    prove @ledger.keeps_rules()
    prove @has_waiters(no_job)
    prove @has_joints(no_job)
  }
}

// Gives back the room that a burst has left.
fn Chains.shrink(edit self, removed_count: Size) {
  claim if (old self).is_sound() { @is_sound() }

  if @last_links_peak.has_fallen_to(@last_links.size, removed_count) { @last_links.shrink_to_fit() }
  if @links.is_worth_compacting(@last_links.size + @followed.size()) { @compact_links() }
  if @joints.is_worth_compacting(@links.slot_count()) { @compact_joints() }
}

fn Chains.compact_links(edit self) {
  claim if (old self).is_sound() { @is_sound() }

  moves = @links.compact()
  spec moved = @links
  for at in 0..@links.slot_count() {
    invariant @links.slot_count() == moved.slot_count()
    invariant every i: Int {
      if moved.get(i) is some(was) {
        @links.get(i) is some(link)
          and link.waiter == was.waiter
          and link.next == if i < at { moves.target(was.next) } else { was.next }
      }
    }

    moves.follow(edit @links.at(at).next)
  }

  for entry in 0..@last_links.size {
    invariant @last_links.size == old @last_links.size
    invariant every key: K {
      was = (old self).last_of(key)
      @last_links.position(key) == (old @last_links).position(key)
        and @last_of(key)
          == if @last_links.position(key) is some(i) and i < entry {
            moves.target(was)
          } else {
            was
          }
    }

    moves.follow(edit @last_links.value_at(entry))
  }

  @followed.follow_moves(moves)
  @places = proof_only(moved_items(@places, moves.sources))
  proof if (old self).is_sound() {
    prove @has_rings(@ledger.awaited)
    prove @has_waiters(no_job)
    prove @has_followed(no_job)
    prove @has_firsts_of(old self)
    prove every job: Int {
      every key: K {
        if (old @followed).link_of(job, key) is some(ahead)
            and (old self).is_just_ahead(ahead, job, key) {
          @is_just_ahead(moves.target(ahead), job, key)
        }
      }
    }

    prove @has_links_ahead(@ledger.awaited)
  }
}

fn Chains.compact_joints(edit self) {
  claim if (old self).is_sound() { @is_sound() }

  moves = @joints.compact()
  for at in 0..@links.slot_count() {
    invariant @links.slot_count() == (old @links).slot_count()
    invariant every i: Int {
      if (old @links).get(i) is some(was) {
        @links.get(i) is some(link)
          and link.next == was.next
          and if i < at and was.waiter is :joint(id) {
            link.waiter is :joint(now) and now == moves.target(id)
          } else {
            link.waiter == was.waiter
          }
      } else {
        not @links.has(i)
      }
    }

    if @links.is_used(at) and edit @links.at(at).waiter is :joint(id) { moves.follow(edit id) }
  }

  @joint_jobs = proof_only(moved_items(@joint_jobs, moves.sources))
}
