// Compares the schedule with a plain version, turn for turn, on loads that are large enough to fill
// blocks, compact the arenas and shrink the map.

import random
import ../src/schedule { Report, Schedule }
import ../src/tray { Tray }

// A job is its number. A turn's jobs are in the order that they run.
data Turn { keys: List<Int>, jobs: List<Int> }

// The plain version does everything at once. A key's chain has all of its unfinished jobs. A
// followed job is like any other, except that it shares no turn. An urgent one has its own line.
type Plain {
  turn_size: Int,
  keys_of: List<List<Int>> = [],
  followed: Set<Int> = Set(),
  chains: Map<Int, Deque<Int>> = Map(),
  ready: Deque<Turn> = Deque(),
  urgent: Set<Int> = Set(),
  urgent_ready: Deque<Turn> = Deque(),
  // What's left of the latest round, and how many rounds the ordinary jobs have waited through.
  round: List<Turn> = [],
  round_count: Int = 0,
}

fn Plain.ready_count(self) -> Int { @ready.size + @urgent_ready.size }

fn Plain.line_up(edit self, take turn: Turn) {
  if @urgent.has(turn.jobs[0]) { @urgent_ready.push_back(turn) } else { @ready.push_back(turn) }
}

fn Plain.next_turn(edit self) -> Turn? {
  if @urgent_ready.is_empty()
      or @ready.is_empty()
      or (@round.is_empty() and @round_count == @turn_size) {
    @forget_rounds()
    return @ready.pop_front() else @urgent_ready.pop_front()
  }

  if @round.is_empty() {
    @round = @urgent_ready.map(turn => turn)
    @round_count += 1
  }

  _ = @round.remove(0)
  @urgent_ready.pop_front()
}

fn Plain.forget_rounds(edit self) {
  @round.clear()
  @round_count = 0
}

fn Plain.holds_up_urgent(self, turn: Turn) -> Bool {
  @urgent.any(job => @followed.has(job) and @keys_of[job].any(key => turn.keys.has(key)))
}

fn Plain.submit(edit self, keys: [Int]) {
  job = @keys_of.size
  @keys_of.push(keys)
  for key in Set.of(keys) { @chains.get_or_insert(key, Deque()).push_back(job) }
  @offer(job)
}

// Makes a turn ready, if the job is at the head of all of its chains.
fn Plain.offer(edit self, job: Int) {
  keys = @keys_of[job]
  if not keys.all(key => @chains[key][0] == job) { return }
  var jobs: List<Int> = [job]
  if keys is [key] and not @followed.has(job) {
    while jobs.size < @turn_size
        and @chains[key].get(jobs.size) is some(next)
        and @keys_of[next].size == 1
        and not @followed.has(next) {
      jobs.push(next)
    }
  }

  @line_up(Turn { keys: Set.of(keys).keys(), jobs })
}

fn Plain.finish(edit self, turn: Turn) {
  for key in turn.keys {
    while @chains[key].first() is some(job) and job <= turn.jobs[turn.jobs.size - 1] {
      _ = @chains[key].pop_front()
    }

    if @chains[key].is_empty() { _ = @chains.swap_remove(key) } else { @offer(@chains[key][0]) }
  }
}

// The job is forgotten as if it had never been submitted.
fn Plain.withdraw(edit self, job: Int) {
  @ready.retain(turn => turn.jobs != [job])
  @urgent_ready.retain(turn => turn.jobs != [job])
  @round.retain(turn => turn.jobs != [job])
  if @ready.is_empty() { @forget_rounds() }
  for key in Set.of(@keys_of[job]) {
    was_first = @chains[key][0] == job
    @chains[key].retain(other => other != job)
    if @chains[key].is_empty() {
      _ = @chains.swap_remove(key)
    } else if was_first {
      @offer(@chains[key][0])
    }
  }
}

// A batch that has been run, and isn't reported yet. A paused turn has just the jobs that are left.
type Batch {
  report: Report<Int, Int> = Report {},
  finished: List<Turn> = [],
  paused: List<Turn> = [],
}

// The paused turns of one report resume in the order of their times.
fn at(tick: Int) -> MonotonicTime { MonotonicTime.distant_past() + 1ms * tick }

unique type Trial {
  schedule: Schedule<Int, Int>,
  plain: Plain,
  rng: random.Rng,
  batches: List<Batch> = [],
  tick: Int = 0,
}

fn Trial.new(seed: Int, turn_size: Int) -> Trial {
  Trial { schedule: Schedule.new(turn_size), plain: Plain { turn_size }, rng: random.new(seed) }
}

fn Trial.submit(edit self, keys: [Int]) {
  @schedule.submit(keys, @plain.keys_of.size)
  @plain.submit(keys)
}

fn Trial.follow(edit self, keys: [Int], is_urgent: Bool = false) {
  job = @plain.keys_of.size
  @schedule.catch_up()
  expect @schedule.follow(keys, job, is_urgent) == job
  if is_urgent { @plain.urgent.add(job) }
  @plain.followed.add(job)
  @plain.submit(keys)
}

// Withdraws any one of the followed jobs that haven't ended.
fn Trial.withdraw(edit self) {
  job = @rng.choice(@plain.followed.keys()) else return
  @schedule.catch_up()
  expect @schedule.withdraw(job) == job
  @plain.withdraw(job)
  _ = @plain.followed.swap_remove(job)
}

// Runs the next job, which is a followed one. It sometimes pauses, for no time.
fn Trial.run_followed(edit self) {
  turn = @plain.next_turn() else panic("a job was lent that isn't ready")
  job = @schedule.lend_followed(1)
  expect turn.jobs == [job]
  if @rng.below(10) > 0 {
    @schedule.finish_followed(1)
    _ = @plain.followed.swap_remove(job)
    return @plain.finish(turn)
  }

  @schedule.pause_followed(1, job, at(@tick))
  @schedule.catch_up()
  @schedule.resume_followed(at(@tick))
  @plain.line_up(turn)
}

// Checks each turn that it's dealt. Without urgent jobs, it takes only as many steps as it needs.
fn Trial.run_batch(edit self, limit: Int) {
  if @plain.urgent.is_empty() { @schedule.step_until_ready(1) } else { @schedule.catch_up() }
  expect (@schedule.ready_count() == 0) == (@plain.ready_count() == 0)
  if @plain.ready_count() == 0 { return }
  if @schedule.is_followed_next() { return @run_followed() }

  var tray = Tray<Int, Int>.new(), hand = List<Int>(), batch = Batch {}
  tray.fill(@schedule.deal(limit), edit hand)
  loop {
    turn = @plain.next_turn() else panic("a turn was dealt that isn't ready")
    expect hand.reversed() == turn.jobs
    if not @run_turn(turn, edit tray, edit hand, edit batch) { break }
    expect not @plain.holds_up_urgent(turn)
  }

  tray.empty(edit batch.report)
  @batches.push(batch)
}

// Pauses a few turns partway. Returns whether the tray has begun another.
fn Trial.run_turn(
  edit self,
  turn: Turn,
  edit tray: Tray<Int, Int>,
  edit hand: List<Int>,
  edit batch: Batch,
) -> Bool {
  if @rng.below(50) > 0 {
    hand.clear()
    batch.finished.push(turn)
    return tray.next(:finished, edit hand)
  }

  hand.truncate(1 + @rng.below(hand.size))
  batch.paused.push(Turn { keys: turn.keys, jobs: hand.reversed() })
  @tick += 1
  tray.next(:paused(at(@tick)), edit hand)
}

// Reports any one of the batches. Its pauses are over by then.
fn Trial.report_batch(edit self) {
  if @batches.is_empty() { return }
  Batch { report, finished, paused } = @batches.remove(@rng.below(@batches.size))
  @schedule.settle(report, at(@tick))
  for turn in paused { @plain.ready.push_back(turn) }
  for turn in finished { @plain.finish(turn) }
}

fn Trial.work(edit self) {
  while @batches.size > @rng.below(3) { @report_batch() }
  @schedule.take_steps(@rng.below(4))
  @run_batch(1 + @rng.below(1 << @rng.below(11)))
  if @rng.below(10) == 0 { expect @schedule.active_key_count() == @plain.chains.size }
}

fn Trial.drain(edit self) {
  while @schedule.unfinished_count > 0 {
    expect @plain.ready_count() > 0 or not @batches.is_empty()
    @work()
  }

  expect @plain.chains.is_empty()
    and @plain.ready_count() == 0
    and @schedule.active_key_count() == 0

  // Nothing is pending now, so this counts the keys that are really kept.
  @schedule.catch_up()
  expect @schedule.active_key_count() == 0
}

fn Trial.pick_keys(edit self, count: Int, key_count: Int, busy_count: Int) -> List<Int> {
  List.filled_by(count, _ => @rng.below(if @rng.below(5) == 0 { busy_count } else { key_count }))
}

test "a document server's jobs get the plain version's turns, in a stream and then a burst" {
  set_time_limit(120s)
  var trial = Trial.new(1, 16)
  for job in 0..30_000 {
    trial.submit(trial.pick_keys(if job % 10 == 0 { 2 } else { 1 }, 10_000, 10))
    if job < 10_000 and job % 50 == 0 { trial.work() }
  }

  trial.drain()
}

// These turn sizes and counts of keys are on both sides of the most that one Shape can count.
const turn_sizes = [1, 2, 16, 254, 255, 1000]
const wide_counts = [0, 3, 254, 255, 600]

type BurstCount = Int where 1 <= it <= 3

test "generated bursts get the plain version's turns" (seed: u32, burst_count: BurstCount) {
  set_time_limit(120s)
  var rng = random.new(seed), trial = Trial.new(seed, turn_sizes[rng.below(turn_sizes.size)])
  for _ in 0..burst_count {
    key_count = 1 << rng.below(12)
    pair_percent = [0, 10, 90][rng.below(3)]
    for _ in 0..rng.below(1500) {
      count = if rng.below(500) == 0 {
        wide_counts[rng.below(wide_counts.size)]
      } else {
        1 + Int(rng.below(100) < pair_percent)
      }

      trial.submit(trial.pick_keys(count, key_count, min(key_count, 4)))
    }

    for _ in 0..rng.below(300) { trial.work() }
  }

  trial.drain()
}

test "followed jobs, and those behind withdrawn ones, get the plain version's turns" (
  seed: u32,
  burst_count: BurstCount,
) {
  set_time_limit(120s)
  var rng = random.new(seed), trial = Trial.new(seed, turn_sizes[rng.below(turn_sizes.size)])
  for _ in 0..burst_count {
    key_count = 1 << rng.below(9)
    followed_percent = [3, 50, 100][rng.below(3)]
    for _ in 0..rng.below(800) {
      keys = trial.pick_keys([0, 1, 1, 1, 2, 3][rng.below(6)], key_count, min(key_count, 4))
      if rng.below(100) < followed_percent { trial.follow(keys) } else { trial.submit(keys) }
    }

    // Withdrawing most of them has the links compacted while others still wait.
    withdrawn_percent = [0, 30, 90][rng.below(3)]
    for _ in 0..rng.below(600) {
      if rng.below(100) < withdrawn_percent { trial.withdraw() } else { trial.work() }
    }
  }

  trial.drain()
}

test "urgent jobs get the plain version's turns, in bursts and one by one" (seed: u32) {
  set_time_limit(120s)
  var rng = random.new(seed), trial = Trial.new(seed, [1, 2, 16][rng.below(3)])
  for _ in 0..5 {
    key_count = 1 << rng.below(9)
    (followed_percent, work_percent) = ([3, 30, 90][rng.below(3)], [0, 30, 80][rng.below(3)])
    for _ in 0..rng.below(300) {
      keys = trial.pick_keys([0, 1, 1, 1, 2, 3][rng.below(6)], key_count, min(key_count, 4))
      if rng.below(100) < work_percent {
        if rng.below(10) == 0 { trial.withdraw() } else { trial.work() }
      } else if rng.below(100) < followed_percent {
        trial.follow(keys, is_urgent: rng.below(4) > 0)
      } else {
        trial.submit(keys)
      }
    }
  }

  trial.drain()
}
