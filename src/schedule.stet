// Decides which jobs may run. It has no threads, locks or clock of its own.
//
// Jobs travel by value: a job is among the arrivals, in a chain, or in a turn that is ready, paused
// or with a worker. A followed job is the exception, and stays in src/followed.stet.
//
// Submissions and reports are only recorded at first, and take effect in later steps, so that the
// work can be done by the block, on whichever thread has time for it. They take effect in the order
// that they were recorded, so turns become ready in the same order whenever the steps are taken.

part proofs/schedule

import ./chains { Chains, TurnSize }
import ./followed { Followed, JobId }
import ./ledger { Ledger }
import ./peak { Peak }
import ./roster { WorkerId }
import ./rounds { Rounds }
import ./tokens { Token }
import ./turns { PlainTurn, Turn, Turns, block_size }

// What a worker gives back.
pub data Report<K: Owned, J: Owned> {
  // How many jobs are done or abandoned.
  ended_count: Int = 0,
  // How many of those were given up, because their worker was stopped.
  abandoned_count: Int = 0,
  // The keys of the turns whose jobs have all ended, in order.
  finished_keys: List<List<K>> = [],
  pauses: List<Pause<K, J>> = [],
  unfinished: List<Turns<K, J>> = [],
}

pub spec fn Report.count(self, token: Token<K, J>) -> Int {
  token.in_done(@ended_count)
    + @finished_keys.sum(keys => token.in_keys(keys))
    + @pauses.sum(pause => token.in_turns([pause.turn.plain()]))
    + @unfinished.sum(turns => token.in_turns(turns.items()))
}

pub spec fn Report.is_sound(self) -> Bool {
  @ended_count >= 0 and every turns in @unfinished { turns.is_sound() and turns.size > 0 }
}

pub fn Report.is_empty(self) -> Bool {
  @ended_count == 0 and @finished_keys.is_empty() and @pauses.is_empty() and @unfinished.is_empty()
}

pub fn Report.add(edit self, take other: Report<K, J>) {
  claim if (old self).is_sound() and (old other).is_sound() { @is_sound() }
  claim every token: Token<K, J> {
    @count(token) == (old self).count(token) + (old other).count(token)
  }

  Report { ended_count, abandoned_count, finished_keys, pauses, unfinished } = take other
  @ended_count += ended_count
  @abandoned_count += abandoned_count
  @finished_keys.append(finished_keys)
  @pauses.append(pauses)
  @unfinished.append(unfinished)
}

// A turn whose next job has to be run again later. It keeps its keys, so nothing can pass that job.
pub data Pause<K: Owned, J: Owned> { ends: MonotonicTime, turn: Turn<K, J> }

fn ends_first<K: Owned, J: Owned>(a: Pause<K, J>, b: Pause<K, J>) -> Bool { a.ends < b.ends }

// Something that takes effect once `due` jobs have been admitted.
type Event<K: Owned, J: Owned> { due: Int, change: Change<K, J> }
type Change<K: Owned, J: Owned> = release(List<K>) | resume(List<Turn<K, J>>)

pub unique type Schedule<K: Key + Copy + Owned, J: Owned> {
  // The jobs that have been submitted, and have yet to be admitted to the chains.
  arrivals: Turns<K, J> = Turns.new(),
  events: Deque<Event<K, J>> = Deque(),
  events_peak: Peak = Peak.new(),
  chains: Chains<K, J>,
  // The turns that only need a worker. A turn goes behind all that are ready, which is what keeps a
  // busy key from starving the others.
  ready: Turns<K, J> = Turns.new(),
  // The turns that workers gave back unfinished, which go first, in the order of their tickets.
  returned: Deque<Turns<K, J>> = Deque(),
  returned_peak: Peak = Peak.new(),
  returned_count: Int = 0,
  pauses: Heap<Pause<K, J>> = Heap(),
  pauses_peak: Peak = Peak.new(),
  // How many jobs have been submitted to be followed. Those are never among the arrivals.
  followed_count: Int = 0,
  // The rounds of urgent jobs that have gone ahead since an ordinary job last got a worker.
  rounds: Rounds = Rounds.new(),
  pub readonly unfinished_count: Int = 0,
  pub readonly abandoned_count: Int = 0,
}

pub spec fn Schedule.is_sound(self) -> Bool {
  @chains.is_sound()
    and @ready.is_sound()
    and @arrivals.is_sound()
    and (every turn in @arrivals.items() { turn.jobs.size == 1 })
    and (every turns in @returned.items() { turns.is_sound() and turns.size > 0 })
    and @returned_count == joined(@returned.items()).size
}

pub spec fn Schedule.ledger(self) -> Ledger<K, J> { @chains.ledger }

// The jobs that have yet to be admitted, oldest first.
pub spec fn Schedule.arriving(self) -> [PlainTurn<K, J>] { @arrivals.items() }

// The ready turns, in the order that they'll be dealt.
pub spec fn Schedule.line(self) -> [PlainTurn<K, J>] { joined(@returned.items()) + @ready.items() }

spec fn joined<K: Owned, J: Owned>(queues: [Turns<K, J>]) -> [PlainTurn<K, J>] {
  queues.flat_map(turns => turns.items())
}

pub spec fn Schedule.paused(self) -> [PlainTurn<K, J>] {
  @pauses.items().map(pause => pause.turn.plain())
}

// The map of keys has an entry for this one.
pub spec fn Schedule.keeps(self, key: K) -> Bool { @chains.keeps(key) }

pub spec fn Schedule.followed(self) -> Followed<K, J> { @chains.followed }

pub spec fn Schedule.is_caught_up(self) -> Bool { @events.size == 0 and @arrivals.size <= 0 }

// Leaves out the turns that were given back.
spec fn Schedule.ready_size(self) -> Int { @ready.size + @chains.followed.ready_count() }

pub spec fn Schedule.has_nothing_to_do(self) -> Bool {
  @is_caught_up() and @returned_count + @ready_size() == 0
}

// Leaves out the jobs that have no turn yet.
pub spec fn Schedule.count(self, token: Token<K, J>) -> Int {
  token.in_turns(@line())
    + @events.items().sum(event => event.change.count(token))
    + @pauses.items().sum(pause => token.in_turns([pause.turn.plain()]))
    + token.in_done(@arrivals.ticket + @arrivals.size + @followed_count - @unfinished_count)
}

spec fn Change.count(self, token: Token<K, J>) -> Int {
  claim result >= 0

  match self {
    :release(keys) => token.in_keys(keys)
    :resume(turns) => token.in_turns(turns.map(turn => turn.plain()))
  }
}

// The chains and the arrivals haven't changed.
pub spec fn Schedule.has_jobs_of(self, before: Schedule<K, J>) -> Bool {
  identical(@chains, before.chains) and identical(@arrivals, before.arrivals)
}

// No key is due for release twice, or unless a turn holds it.
pub spec fn Schedule.has_proper_reports(self) -> Bool {
  every key: K {
    @count(:key(key)) == 0 or (@count(:key(key)) == 1 and @ledger().may_release(key))
  }
}

// The keys that the next step will release.
pub spec fn Schedule.next_release(self) -> [K] {
  if @events.items().first() is some(event)
      and event.due <= @arrivals.ticket
      and event.change is :release(keys) {
    keys
  } else {
    []
  }
}

// One step has admitted the oldest arrivals, or else released some keys. Its new turns went last.
pub spec fn Schedule.has_stepped(self, before: Schedule<K, J>) -> Bool {
  was = before.ledger()
  now = @ledger()
  admitted_count = before.arriving().size - @arriving().size
  released = before.next_release()
  admitted_count >= 0
    and @arriving() == before.arriving()[admitted_count..]
    and ((released.is_empty() and now.has_admitted(was, before.arriving()[..admitted_count]))
      or (admitted_count == 0 and now.has_released(was, released)))
    and @unfinished_count == before.unfinished_count
    and was.turns.is_prefix_of(now.turns)
    and was.members.is_prefix_of(now.members)
    and now.turn_size == was.turn_size
    and before.line().is_prefix_of(@line())
    and every token: Token<K, J> {
      @count(token) + token.in_keys(released)
        == before.count(token) + token.in_turns(now.turns[was.turns.size..])
    }
}

// Only the followed jobs' stages and records have changed.
pub spec fn Schedule.has_turns_of(self, before: Schedule<K, J>) -> Bool {
  identical(@ledger(), before.ledger())
    and identical(@arrivals, before.arrivals)
    and @unfinished_count == before.unfinished_count
    and every token: Token<K, J> { @count(token) == before.count(token) }
}

// This followed job has ended, and the keys that it held are due for release.
pub spec fn Schedule.has_ended(self, before: Schedule<K, J>, id: Int) -> Bool {
  @is_sound()
    and @ledger().has_ended(before.ledger(), id)
    and @ledger().turn_size == before.ledger().turn_size
    and identical(@arrivals, before.arrivals)
    and @unfinished_count == before.unfinished_count - 1
    and (every token: Token<K, J> {
      @count(token)
        == before.count(token)
          + token.in_done(1)
          + Int(token is :key(key) and @ledger().holds(id, key))
    })
    and every worker: Int {
      @followed_job_of(worker)
        == if before.followed_job_of(worker) == id { none } else { before.followed_job_of(worker) }
    }
}

pub fn Schedule.new(turn_size: TurnSize) -> Schedule<K, J> {
  claim result.is_sound()
    and result.arriving().is_empty()
    and result.ledger() == Ledger<K, J> { turn_size }
  claim result.unfinished_count == 0 and every token: Token<K, J> { result.count(token) == 0 }

  Schedule { chains: Chains.new(turn_size) }
}

// Counts the keys that would be held after the pending steps. It takes none, so that code which may
// only read can call it.
pub fn Schedule.active_key_count(self) -> Int {
  arriving = @arrivals.key_set()
  var count = @chains.key_count() + arriving.count(key => not @chains.is_held(key))
  for event in @events {
    if event.change is :release(keys) {
      count -= keys.count(key => not @chains.has_waiter(key) and not arriving.has(key))
    }
  }

  count
}

// Counts the ready turns and followed jobs, apart from any that the pending steps will make ready.
pub fn Schedule.ready_count(self) -> Int {
  claim if @is_sound() { result == @line().size + @followed().ready_count() }

  @returned_count + @ready.size + @chains.followed.ready_count()
}

// Puts a job behind every unfinished job that shares a key with it. Keys may repeat.
pub inline fn Schedule.submit(edit self, keys: [K], take job: J) {
  claim if (old self).is_sound() {
    @is_sound()
      and @arriving() == (old self).arriving() + [PlainTurn { keys, jobs: [old job] }]
      and every token: Token<K, J> { @count(token) == (old self).count(token) }
  }

  claim @line() == (old self).line()
  claim identical(@ledger(), (old self).ledger()) and @unfinished_count == old @unfinished_count + 1

  @unfinished_count += 1
  for at, key in keys {
    invariant if (old self).is_sound() {
      @arrivals.is_packed() and @arrivals.open.keys == keys[..at] and @arrivals.open.jobs.is_empty()
    }

    @arrivals.add_key(copy key)
  }

  @arrivals.add_job(job)
  @arrivals.end_turn(keys.size, 1)
}

// Returns true if a job with these keys would have to wait. False only means that it might not.
pub fn Schedule.is_any_held(self, keys: [K]) -> Bool { keys.any(key => @chains.is_held(key)) }

// Leaves out the followed jobs.
pub fn Schedule.submitted_count(self) -> Int { @arrivals.next_ticket() }

// About how many steps it would take to catch up. It's zero only if none would.
pub fn Schedule.pending_count(self) -> Int {
  claim if @is_sound() { result >= 0 and (result == 0) == @is_caught_up() }

  @events.size + @arrivals.size.ceil_div(block_size)
}

// Makes a block or so of what was recorded take effect, or returns false if nothing is pending.
pub fn Schedule.step(edit self) -> Bool {
  claim if (old self).is_sound() and (old self).has_proper_reports() {
    @is_sound() and @has_stepped(old self)
  }

  claim result == not (old self).is_caught_up()
  claim if not result { @is_caught_up() and @ready_size() == (old self).ready_size() }
  claim @ready_size() >= (old self).ready_size()
  claim @followed().has_attempts_of((old self).followed())

  early_count = (@events.first()?.due else @submitted_count()) - @arrivals.ticket
  if early_count > 0 {
    @chains.admit(@arrivals.take_block(early_count), edit @ready)
    return true
  }

  event = @events.pop_front() else return false
  if @events_peak.has_fallen_to(@events.size) { @events.shrink_to_fit() }
  match take event.change {
    :release(keys) => {
      proof if (old self).is_sound() and (old self).has_proper_reports() {
        may_release_next(old self)
      }

      @chains.release(keys, edit @ready)
    }
    :resume(turns) => push_all(edit @ready, turns)
  }

  true
}

fn push_all<K: Owned, J: Owned>(edit ready: Turns<K, J>, take turns: List<Turn<K, J>>) {
  claim ready.size >= old ready.size
  claim if (old ready).is_sound() {
    ready.is_sound()
      and ready.items() == (old ready).items() + (old turns).map(turn => turn.plain())
  }

  for turn in take turns { ready.push(turn) }
}

pub fn Schedule.take_steps(edit self, at_most: Int) {
  claim @ready_size() >= (old self).ready_size()
  claim if (old self).is_caught_up() {
    @is_caught_up() and @ready_size() == (old self).ready_size()
  }

  for _ in 0..at_most {
    if not @step() { return }
  }
}

// Fewer turns than `wanted` are ready afterward only if nothing is pending.
pub fn Schedule.step_until_ready(edit self, wanted: Int) {
  claim @returned_count + @ready_size() >= wanted or @is_caught_up()

  while @ready_count() < wanted and @step() {}
}

pub fn Schedule.catch_up(edit self) {
  claim @is_caught_up()

  while @step() {}
}

fn Schedule.record(edit self, take change: Change<K, J>) {
  claim every token: Token<K, J> {
    @count(token) == (old self).count(token) + (old change).count(token)
  }

  @events.push_back(Event { due: @submitted_count(), change })
}

// Hands out the turns that have been ready for longest: at least one, and at most `limit`. It stops
// at a followed job, so one of those mustn't be next.
pub fn Schedule.deal(edit self, limit: Int) -> Turns<K, J> {
  claim if (old self).is_sound() {
    @is_sound()
      and result.is_sound()
      and 1 <= result.size <= limit
      and result.items() + @line() == (old self).line()
      and every token: Token<K, J> {
        @count(token) + token.in_turns(result.items()) == (old self).count(token)
      }
  }

  claim @has_jobs_of(old self)

  // If an urgent job is ready, just one turn goes ahead of it.
  claim if (old self).is_sound() and (old self).urgent_ready_count() > 0 {
    result.size == 1 and @is_urgent_next()
  }

  @rounds = Rounds.new()
  allowed = @batch_limit(limit)
  edit oldest = @returned.first()
    else return @ready.split_front(min(allowed, @turns_before_followed() else allowed))
  batch = oldest.split_front(allowed)
  proof if (old self).is_sound() {
    was = (old @returned).items()
    prove @returned.items()[1..] == was[1..]
    joins_first(was)
    joins_first(@returned.items())
    prove batch.items() + joined(@returned.items()) == joined(was)
  }

  if oldest.size == 0 {
    _ = @returned.pop_front()
    if @returned_peak.has_fallen_to(@returned.size) { @returned.shrink_to_fit() }
  }

  prove if (old self).is_sound() {
    batch.items() + joined(@returned.items()) == joined((old @returned).items())
  }

  @returned_count -= batch.size
  batch
}

// A turn that goes ahead of an urgent job goes alone. One that has an urgent job behind it on some
// key is the last of its batch, so that it's reported as soon as it ends.
fn Schedule.batch_limit(self, limit: Int) -> Int {
  claim result <= limit and (result <= 1 or @urgent_ready_count() == 0)

  if @urgent_ready_count() > 0 { return min(limit, 1) }
  if not @chains.followed.has_urgent_keys() { return limit }
  turns = @returned.first() else @ready
  ahead_count =
    turns.find_by_key(limit, key => @chains.followed.is_urgent_key(key)) else return limit
  min(limit, ahead_count + 1)
}

// Returns true if an urgent job is waiting for a key that this report gives back.
pub fn Schedule.frees_urgent_key(self, report: Report<K, J>) -> Bool {
  @chains.followed.has_urgent_keys()
    and report.finished_keys.any(keys => keys.any(key => @chains.followed.is_urgent_key(key)))
}

// Takes back some turns, and passes on the keys of those that are finished.
pub fn Schedule.settle(edit self, take report: Report<K, J>, now: MonotonicTime) {
  claim if (old self).is_sound() and (old report).is_sound() { @is_sound() }
  claim every token: Token<K, J> {
    @count(token) == (old self).count(token) + (old report).count(token)
  }

  claim @has_jobs_of(old self)

  // Only a turn that comes back unfinished can get ahead of one that's ready.
  claim identical(@ready, old @ready)
  claim if (old report.unfinished).is_empty() { @line() == (old self).line() }

  Report { ended_count, abandoned_count, finished_keys, pauses, unfinished } = take report
  @unfinished_count -= ended_count
  @abandoned_count += abandoned_count
  spec var before = self
  for at, turns in take unfinished {
    invariant if (old self).is_sound() and (old report).is_sound() { @is_sound() }
    invariant every token: Token<K, J> {
      @count(token)
        == before.count(token)
          + old report.unfinished[..at].sum(each => token.in_turns(each.items()))
    }

    @put_back(turns)
  }

  spec before = self
  for at, pause in take pauses {
    invariant every token: Token<K, J> {
      @count(token)
        == before.count(token)
          + old report.pauses[..at].sum(each => token.in_turns([each.turn.plain()]))
    }

    @pauses.push(pause, ends_first)
  }

  @resume(now)
  spec before = self
  for at, keys in take finished_keys {
    invariant every token: Token<K, J> {
      @count(token)
        == before.count(token) + old report.finished_keys[..at].sum(each => token.in_keys(each))
    }

    @record(:release(keys))
  }
}

fn Schedule.put_back(edit self, take turns: Turns<K, J>) {
  claim if (old self).is_sound() and (old turns).is_sound() and old turns.size > 0 { @is_sound() }
  claim every token: Token<K, J> {
    @count(token) == (old self).count(token) + token.in_turns((old turns).items())
  }

  var at = 0
  while at < @returned.size and @returned[at].ticket < turns.ticket { at += 1 }
  @returned_count += turns.size
  @returned.insert(at, turns)
}

pub fn Schedule.next_pause_end(self) -> MonotonicTime? {
  of_turn = @pauses.peek()?.ends
  of_followed = @chains.followed.next_pause_end() else return of_turn
  min(of_followed, of_turn else of_followed)
}

// Puts each turn whose pause has ended behind those that are ready.
pub fn Schedule.resume(edit self, now: MonotonicTime) {
  claim every token: Token<K, J> { @count(token) == (old self).count(token) }
  claim @has_jobs_of(old self) and if (old self).is_sound() { @is_sound() }

  claim @line() == (old self).line()

  // No pause ends early, and the one that's now first isn't over.
  claim @pauses.items().count(pause => pause.ends > now)
    == (old @pauses).items().count(pause => pause.ends > now)
  claim if @pauses.peek() is some(first) { first.ends > now }

  var turns = List<Turn<K, J>>()
  while @pauses.peek()?.ends is some(ends) and ends <= now {
    invariant every token: Token<K, J> {
      @count(token) + token.in_turns(turns.map(turn => turn.plain())) == (old self).count(token)
    }

    pause = @pauses.pop(ends_first) else panic("the pause was just seen")
    if @pauses_peak.has_fallen_to(@pauses.size) { @pauses.shrink_to_fit() }
    turns.push(take pause.turn)
  }

  if not turns.is_empty() { @record(:resume(turns)) }
}

// Like `submit`, for a job that's to be followed. It takes effect at once, so nothing can be
// pending.
pub fn Schedule.follow(edit self, keys: [K], take job: J, is_urgent: Bool = false) -> JobId {
  require @pending_count() == 0
  claim @unfinished_count == old @unfinished_count + 1
  claim @followed().has_attempts_of((old self).followed())
  claim if (old self).is_sound()
      and (old self).count(:done) + old @unfinished_count == (old self).ledger().jobs.size {
    was = (old self).ledger()
    @is_sound()
      and (old self).arriving().is_empty()
      and @arriving().is_empty()
      and @ledger().has_admitted(was, [PlainTurn { keys, jobs: [old job] }])
      and identical(@ledger().turns, was.turns)
      and identical(@ledger().members, was.members)
      and @ledger().turn_size == was.turn_size
      and every token: Token<K, J> { @count(token) == (old self).count(token) }
  }

  id = @submitted_count() + @followed_count
  @followed_count += 1
  @unfinished_count += 1
  @chains.admit_followed(id, keys, job, is_urgent, @ready.next_ticket())
  id
}

// Leaves out the turns that were given back. It's none if no followed job is in the line.
fn Schedule.turns_before_followed(self) -> Int? {
  (try @chains.followed.first_ticket()) - @ready.ticket
}

pub fn Schedule.is_any_followed_ready(self) -> Bool { @chains.followed.ready_count() > 0 }

pub fn Schedule.urgent_ready_count(self) -> Size { @chains.followed.urgent_ready_count() }

fn Schedule.is_any_ordinary_ready(self) -> Bool { @ready_count() > @urgent_ready_count() }

// Urgent jobs go first, but for just as many rounds in a row as a busy key has jobs in a turn.
pub fn Schedule.is_urgent_next(self) -> Bool {
  @chains.followed.first_urgent_rank() is some(rank)
    and (@rounds.allows(rank, @chains.turn_size) or not @is_any_ordinary_ready())
}

// Returns true if an urgent job is next, or a followed job has been ready for longer than any turn.
pub fn Schedule.is_followed_next(self) -> Bool {
  @is_urgent_next() or (@returned_count == 0 and @turns_before_followed() == 0)
}

// The followed job that a worker is running.
pub fn Schedule.followed_job_of(self, worker: WorkerId) -> JobId? {
  @chains.followed.job_of(worker)
}

pub fn Schedule.lend_followed(edit self, worker: WorkerId) -> J {
  require @is_followed_next()
  claim @has_turns_of(old self)
  claim if (old self).is_sound() {
    @is_sound() and @followed_job_of(worker) is some(id) and @ledger().jobs.get(id) == result
  }

  claim every other: Int {
    other == worker or @followed_job_of(other) == (old self).followed_job_of(other)
  }

  // An urgent job is lent just if one was next. If one is passed over, it's next afterward.
  claim @urgent_ready_count() == (old self).urgent_ready_count() - Int((old self).is_urgent_next())
  claim if (old self).urgent_ready_count() > 0 {
    @urgent_ready_count() == (old self).urgent_ready_count() - 1 or @is_urgent_next()
  }

  is_urgent = @is_urgent_next()
  if is_urgent and @is_any_ordinary_ready() and @chains.followed.first_urgent_rank() is some(rank) {
    @rounds.note_attempt(rank, @chains.followed.next_rank)
  } else {
    @rounds = Rounds.new()
  }

  @chains.followed.lend(worker, is_urgent)
}

pub fn Schedule.may_retry_followed(self, worker: WorkerId) -> Bool {
  @chains.followed.may_retry(worker)
}

pub fn Schedule.pause_followed(edit self, worker: WorkerId, take job: J, ends: MonotonicTime) {
  claim @has_turns_of(old self)
  claim if (old self).is_sound()
      and (old self).followed_job_of(worker) is some(id)
      and @ledger().jobs.get(id) == old job {
    @is_sound()
  }

  claim every other: Int {
    @followed_job_of(other)
      == if other == worker { none } else { (old self).followed_job_of(other) }
  }

  @chains.followed.pause(worker, job, ends)
}

pub fn Schedule.is_followed_pause_over(self, now: MonotonicTime) -> Bool {
  @chains.followed.next_pause_end() is some(ends) and ends <= now
}

// Like `resume`, for the followed jobs. It takes effect at once, ahead of anything that's pending.
pub fn Schedule.resume_followed(edit self, now: MonotonicTime) {
  claim @has_turns_of(old self) and if (old self).is_sound() { @is_sound() }
  claim @followed().has_attempts_of((old self).followed())

  @chains.followed.resume(now, @ready.next_ticket())
}

// Counts a worker's followed job as finished, and passes on its keys.
pub fn Schedule.finish_followed(edit self, worker: WorkerId) {
  claim (old self).followed_job_of(worker) is some(id)
    and if (old self).is_sound() { @has_ended(old self, id) }

  _ = @end_followed(@followed_job_of(worker) else panic("the worker has a followed job"))
}

pub fn Schedule.abandon_followed(edit self, worker: WorkerId) {
  claim (old self).followed_job_of(worker) is some(id)
    and if (old self).is_sound() { @has_ended(old self, id) }

  @abandoned_count += 1
  @finish_followed(worker)
}

// Ends a followed job wherever it is, and returns its record. It leaves its chains at once, so
// nothing can be pending. If the job is running, this only makes that attempt its last, and returns
// none.
pub fn Schedule.withdraw(edit self, id: JobId) -> J? {
  require @pending_count() == 0
  claim (result is none) == any worker: Int { (old self).followed_job_of(worker) == id }
  claim if (old self).is_sound() {
    if result is some(record) {
      @has_ended(old self, id) and (old self).ledger().jobs.get(id) == record
    } else {
      @is_sound() and @has_turns_of(old self) and @followed().has_attempts_of((old self).followed())
    }
  }

  if @chains.followed.is_running(id) {
    @chains.followed.forbid_retry(id)
    return none
  }

  @end_followed(id) else panic("a job that isn't running has its record")
}

// Returns the job's record, unless that's lent.
fn Schedule.end_followed(edit self, id: JobId) -> J? {
  claim if (old self).is_sound() {
    @has_ended(old self, id)
      and if result is some(record) { (old self).ledger().jobs.get(id) == record }
  }

  (keys, record) = @chains.remove_followed(id)
  @unfinished_count -= 1

  // The only job that was kept waiting may just have been withdrawn.
  if not @is_any_ordinary_ready() { @rounds = Rounds.new() }
  @record(:release(keys))
  record
}
