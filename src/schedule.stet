// Decides which jobs may run. It has no threads, locks or clock of its own.
//
// Jobs travel by value: a job is among the arrivals, in a chain, or in a turn that is ready, paused
// or with a worker.
//
// Submissions and reports are only recorded at first, and take effect in later steps, so that the
// work can be done by the block, on whichever thread has time for it. They take effect in the order
// that they were recorded, so turns become ready in the same order whenever the steps are taken.

import ./chains { Chains, TurnSize }
import ./peak { Peak }
import ./tokens { Token }
import ./turns { Turn, Turns, block_size }

// What a worker gives back.
pub data Report<K: Owned, J: Owned> {
  done_count: Int = 0,
  // The keys of the turns whose jobs are all done, in order.
  finished_keys: List<List<K>> = [],
  pauses: List<Pause<K, J>> = [],
  unfinished: List<Turns<K, J>> = [],
}

pub spec fn Report.count(self, token: Token<K, J>) -> Int {
  token.in_done(@done_count)
    + @finished_keys.sum(keys => token.in_keys(keys))
    + @pauses.sum(pause => token.in_turns([pause.turn.plain()]))
    + @unfinished.sum(turns => token.in_turns(turns.items()))
}

pub spec fn Report.is_sound(self) -> Bool {
  every turns in @unfinished { turns.is_sound() and turns.size > 0 }
}

pub fn Report.add(edit self, take other: Report<K, J>) {
  claim if (old self).is_sound() and (old other).is_sound() { @is_sound() }
  claim every token: Token<K, J> {
    @count(token) == (old self).count(token) + (old other).count(token)
  }

  Report { done_count, finished_keys, pauses, unfinished } = take other
  @done_count += done_count
  @finished_keys.append(finished_keys)
  @pauses.append(pauses)
  @unfinished.append(unfinished)
}

// A turn whose next job has to be run again later. It keeps its keys, so nothing can pass that job.
pub data Pause<K: Owned, J: Owned> { ends: MonotonicTime, turn: Turn<K, J> }

fn ends_first<K: Owned, J: Owned>(a: Pause<K, J>, b: Pause<K, J>) -> Bool { a.ends < b.ends }

// Something that takes effect once `due` jobs have been admitted.
type Event<K: Owned, J: Owned> { due: Int, change: Change<K, J> }
type Change<K: Owned, J: Owned> = release(List<K>) | resume(List<Turn<K, J>>)

pub unique type Schedule<K: Key + Copy + Owned, J: Owned> {
  // The jobs that have been submitted, and have yet to be admitted to the chains.
  arrivals: Turns<K, J> = Turns.new(),
  events: Deque<Event<K, J>> = Deque(),
  events_peak: Peak = Peak.new(),
  chains: Chains<K, J>,
  // The turns that only need a worker. A turn goes behind all that are ready, which is what keeps a
  // busy key from starving the others.
  ready: Turns<K, J> = Turns.new(),
  // The turns that workers gave back unfinished, which go first, in the order of their tickets.
  returned: Deque<Turns<K, J>> = Deque(),
  returned_peak: Peak = Peak.new(),
  returned_count: Int = 0,
  pauses: Heap<Pause<K, J>> = Heap(),
  pauses_peak: Peak = Peak.new(),
  pub readonly unfinished_count: Int = 0,
}

pub fn Schedule.new(turn_size: TurnSize) -> Schedule<K, J> {
  Schedule { chains: Chains.new(turn_size) }
}

// Counts the keys that would be held after the pending steps. It takes none, so that code which may
// only read can call it.
pub fn Schedule.active_key_count(self) -> Int {
  arriving = @arrivals.key_set()
  var count = @chains.key_count() + arriving.count(key => not @chains.is_held(key))
  for event in @events {
    if event.change is :release(keys) {
      count -= keys.count(key => not @chains.has_waiter(key) and not arriving.has(key))
    }
  }

  count
}

// Leaves out any turns that the pending steps will make ready.
pub fn Schedule.ready_count(self) -> Int { @returned_count + @ready.size }

// Puts a job behind every unfinished job that shares a key with it. Keys may repeat.
pub inline fn Schedule.submit(edit self, keys: [K], take job: J) {
  @unfinished_count += 1
  for key in keys { @arrivals.add_key(copy key) }
  @arrivals.add_job(job)
  @arrivals.end_turn(keys.size, 1)
}

// Returns true if a job with these keys would have to wait. False only means that it might not.
pub fn Schedule.is_any_held(self, keys: [K]) -> Bool { keys.any(key => @chains.is_held(key)) }

pub fn Schedule.submitted_count(self) -> Int { @arrivals.ticket + @arrivals.size }

// About how many steps it would take to catch up. It's zero only if none would.
pub fn Schedule.pending_count(self) -> Int { @events.size + @arrivals.size.ceil_div(block_size) }

// Makes a block or so of what was recorded take effect, or returns false if nothing is pending.
fn Schedule.step(edit self) -> Bool {
  early_count = (@events.first()?.due else @submitted_count()) - @arrivals.ticket
  if early_count > 0 {
    @chains.admit(@arrivals.take_block(early_count), edit @ready)
    return true
  }

  event = @events.pop_front() else return false
  if @events_peak.has_fallen_to(@events.size) { @events.shrink_to_fit() }
  match take event.change {
    :release(keys) => @chains.release(keys, edit @ready)
    :resume(turns) => for turn in take turns { @ready.push(turn) }
  }

  true
}

pub fn Schedule.take_steps(edit self, at_most: Int) {
  for _ in 0..at_most {
    if not @step() { return }
  }
}

// Fewer turns than `wanted` are ready afterward only if nothing is pending.
pub fn Schedule.step_until_ready(edit self, wanted: Int) {
  while @ready_count() < wanted and @step() {}
}

pub fn Schedule.catch_up(edit self) {
  while @step() {}
}

fn Schedule.record(edit self, take change: Change<K, J>) {
  @events.push_back(Event { due: @submitted_count(), change })
}

// Hands out the turns that have been ready for longest: at least one, and at most `limit`.
pub fn Schedule.deal(edit self, limit: Int) -> Turns<K, J> {
  edit oldest = @returned.first() else return @ready.split_front(limit)
  batch = oldest.split_front(limit)
  if oldest.size == 0 {
    _ = @returned.pop_front()
    if @returned_peak.has_fallen_to(@returned.size) { @returned.shrink_to_fit() }
  }

  @returned_count -= batch.size
  batch
}

// Takes back some turns, and passes on the keys of those that are finished.
pub fn Schedule.settle(edit self, take report: Report<K, J>, now: MonotonicTime) {
  Report { done_count, finished_keys, pauses, unfinished } = take report
  @unfinished_count -= done_count
  for turns in take unfinished { @put_back(turns) }
  for pause in take pauses { @pauses.push(pause, ends_first) }
  @resume(now)
  for keys in take finished_keys { @record(:release(keys)) }
}

fn Schedule.put_back(edit self, take turns: Turns<K, J>) {
  var at = 0
  while at < @returned.size and @returned[at].ticket < turns.ticket { at += 1 }
  @returned_count += turns.size
  @returned.insert(at, turns)
}

pub fn Schedule.next_pause_end(self) -> MonotonicTime? { @pauses.peek()?.ends }

// Puts each turn whose pause has ended behind those that are ready.
pub fn Schedule.resume(edit self, now: MonotonicTime) {
  var turns = List<Turn<K, J>>()
  while @next_pause_end() is some(ends) and ends <= now {
    pause = @pauses.pop(ends_first) else panic("the pause was just seen")
    if @pauses_peak.has_fallen_to(@pauses.size) { @pauses.shrink_to_fit() }
    turns.push(take pause.turn)
  }

  if not turns.is_empty() { @record(:resume(turns)) }
}
