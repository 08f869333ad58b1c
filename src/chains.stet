// Keeps the jobs that wait for keys.
//
// Each active key has one holder, which is the oldest unfinished job that names it, and a chain of
// the jobs that wait behind the holder. A job is ready once it holds all of its keys. It joins
// their chains in one step, so it only ever waits for older jobs, and no cycle can form.
//
// With a million keys, nearly every lookup misses the cache. So jobs are admitted and keys are
// released by the block, in several passes. The misses in one pass overlap, since no lookup depends
// on another, and each pass prefetches what the next will read.

import ./arena { Arena }
import ./peak { Peak }
import ./turns { Block, Turns }

// The most jobs that a key runs before the other ready keys get a worker.
pub type TurnSize = Int where it >= 1

// A place in a chain. A chain is a ring, so its last link's `next` is its first link.
type Link<J: Owned> { next: Int, waiter: Waiter<J> }
type Waiter<J: Owned> = single(J) | joint(Int)

// A job that names several keys, and doesn't hold them all yet.
type Joint<K: Owned, J: Owned> { keys: JointKeys<K>, job: J, missing_count: Size }

// Most of those name two, and allocate no list.
type JointKeys<K: Owned> = pair(K, K) | several(Box<List<K>>)

// What a key has in place of its last link if no job waits. An optional would add a byte to each
// key.
const no_link = -1

pub unique type Chains<K: Key + Copy + Owned, J: Owned> {
  pub readonly turn_size: TurnSize,
  // Has an entry for each key that is held, with the last link of its chain.
  last_links: Map<K, Int> = Map(),
  last_links_peak: Peak = Peak.new(),
  links: Arena<Link<J>> = Arena.new(),
  joints: Arena<Joint<K, J>> = Arena.new(),
}

pub fn Chains.new(turn_size: TurnSize) -> Chains<K, J> { Chains { turn_size } }

pub fn Chains.key_count(self) -> Int { @last_links.size }

pub fn Chains.is_empty(self) -> Bool { @last_links.size + @links.size + @joints.size == 0 }

pub fn Chains.is_held(self, key: K) -> Bool { @last_links.has(key) }

pub fn Chains.has_waiter(self, key: K) -> Bool { (@last_links.get(key) else no_link) != no_link }

// Puts each job behind every earlier one that shares a key with it, or in `ready` if there's none.
// The block is reversed, and has one job in each turn. A job's keys may repeat.
pub fn Chains.admit(edit self, take block: Block<K, J>, edit ready: Turns<K, J>) {
  // The map adds keys at its end, so a key was free if its entry is the next after the held ones.
  var held_count = @last_links.size, entries = List.filled(block.keys.size, 0)
  for i in reverse 0..entries.size {
    entries[i] = @last_links.position_or_insert(block.keys[i], no_link)
  }

  for entry in entries { @links.prefetch(@last_links.value_at(entry)) }

  var distinct_keys = List<K>()
  while block.jobs.pop() is some(job) {
    (key_count, _) = block.pop_shape()
    if key_count == 1 {
      key = block.pop_key()
      entry = entries[block.keys.size]
      if entry == held_count {
        held_count += 1
        ready.push_single(key, job)
      } else {
        @append(entry, :single(job))
      }

      continue
    }

    // A job that joined one chain twice would wait for itself. A repeat is a key that was free
    // before this job, or one whose chain already ends with it.
    held_by_others = held_count
    id = @joints.next_position()
    var missing_count = 0
    for _ in 0..key_count {
      key = block.pop_key()
      entry = entries[block.keys.size]
      if entry == held_count {
        held_count += 1
      } else if entry < held_by_others and not @ends_with(entry, id) {
        @append(entry, :joint(id))
        missing_count += 1
      } else {
        continue
      }

      distinct_keys.push(key)
    }

    keys = JointKeys.drain(edit distinct_keys)
    if missing_count == 0 {
      push_joint(edit ready, keys, job)
    } else {
      @joints.add(Joint { keys, job, missing_count })
    }
  }
}

inline fn JointKeys.drain(edit keys: List<K>) -> JointKeys<K> {
  if keys.size == 2 and keys.pop() is some(second) and keys.pop() is some(first) {
    return :pair(first, second)
  }

  :several(Box.of(keys.take()))
}

inline fn push_joint<K: Copy + Owned, J: Owned>(
  edit ready: Turns<K, J>,
  take keys: JointKeys<K>,
  take job: J,
) {
  ready.add_job(job)
  match take keys {
    :pair(first, second) => {
      ready.add_key(first)
      ready.add_key(second)
      ready.end_turn(2, 1)
    }
    :several(list) => {
      for key in list { ready.add_key(key) }
      ready.end_turn(list.size, 1)
    }
  }
}

inline fn Chains.ends_with(self, entry: Int, id: Int) -> Bool {
  last = @last_links.value_at(entry)
  last != no_link and @links.at(last).waiter is :joint(last_id) and last_id == id
}

inline fn Chains.append(edit self, entry: Int, take waiter: Waiter<J>) {
  added = @links.next_position()
  last = replace(edit @last_links.value_at(entry), added)
  first = if last == no_link { added } else { replace(edit @links.at(last).next, added) }
  @links.add(Link { next: first, waiter })
}

// Gives each key to the first job in its chain, or forgets the key if there's none.
pub fn Chains.release(edit self, take keys: List<K>, edit ready: Turns<K, J>) {
  // The keys are sorted into two lists without a branch, which would often be mispredicted.
  var wanted = List.filled(keys.size, Wanted { index: 0, entry: 0, last: 0 }), wanted_count = 0
  var idle = List.filled(keys.size, 0), idle_count = 0
  for index, key in keys {
    entry = @last_links.position(key) else panic("a turn's keys are held")
    wanted[index].entry = entry
  }

  for index in 0..keys.size {
    entry = wanted[index].entry
    last = @last_links.value_at(entry)
    @links.prefetch(last)
    wanted[wanted_count] = Wanted { index, entry, last }
    idle[idle_count] = index
    wanted_count += Int(last != no_link)
    idle_count += Int(last == no_link)
  }

  @prefetch_turns(wanted[..wanted_count])
  for each in wanted[..wanted_count] {
    @pass_on(keys[each.index], each.entry, each.last, edit ready)
  }

  // A removal moves another entry, so those come last.
  for index in idle[..idle_count] { _ = @last_links.swap_remove(keys[index]) }
  @shrink(idle_count)
}

// A released key that has a chain. `index` is its place among the released keys.
data Wanted { index: Int, entry: Int, last: Int }

// Walks the chains side by side, as far as their next turns.
fn Chains.prefetch_turns(self, wanted: [Wanted]) {
  var cursors = List.filled(wanted.size, (0, 0)), count = 0
  for each in wanted {
    link = @links.at(each.last)
    @prefetch_after(link)
    cursors[count] = (link.next, each.last)
    count += Int(link.next != each.last)
  }

  for _ in 0..@turn_size {
    walking_count = replace(edit count, 0)
    if walking_count == 0 { return }
    for i in 0..walking_count {
      (at, last) = cursors[i]
      link = @links.at(at)
      @prefetch_after(link)
      cursors[count] = (link.next, last)
      count += Int((link.next != last) & (link.waiter is :single(_)))
    }
  }
}

inline fn Chains.prefetch_after(self, link: Link<J>) {
  @links.prefetch(link.next)
  @joints.prefetch(if link.waiter is :joint(id) { id } else { 0 })
}

// Gives a key to the first job in its chain, and to the single-key jobs that can share its turn.
inline fn Chains.pass_on(edit self, key: K, entry: Int, last: Int, edit ready: Turns<K, J>) {
  var first = @links.at(last).next, job_count = 0
  loop {
    Link { next, waiter } = @links.remove(first)
    match take waiter {
      :single(job) => {
        ready.add_job(job)
        job_count += 1
      }
      :joint(id) => @grant_key(id, edit ready)
    }

    if first == last {
      @last_links.value_at(entry) = no_link
      break
    }

    if job_count == 0 or job_count == @turn_size or @links.at(next).waiter is :joint(_) {
      @links.at(last).next = next
      break
    }

    first = next
  }

  if job_count > 0 {
    ready.add_key(copy key)
    ready.end_turn(1, job_count)
  }
}

// Records that a joint job has reached the head of one more chain.
inline fn Chains.grant_key(edit self, id: Int, edit ready: Turns<K, J>) {
  edit waiting = @joints.at(id)
  waiting.missing_count -= 1
  if waiting.missing_count > 0 { return }
  Joint { keys, job, .. } = @joints.remove(id)
  push_joint(edit ready, keys, job)
}

// Gives back the room that a burst has left.
fn Chains.shrink(edit self, removed_count: Size) {
  if @last_links_peak.has_fallen_to(@last_links.size, removed_count) { @last_links.shrink_to_fit() }
  if @links.is_worth_compacting(@last_links.size) {
    moves = @links.compact()
    @links.edit_each((edit link) => moves.follow(edit link.next))
    for entry in 0..@last_links.size { moves.follow(edit @last_links.value_at(entry)) }
  }

  if @joints.is_worth_compacting(@links.slot_count()) {
    moves = @joints.compact()
    @links.edit_each((edit link) => if edit link.waiter is :joint(id) { moves.follow(edit id) })
  }
}
