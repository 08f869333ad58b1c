// These arrange moments that are too brief for a test with threads to be sure of reaching.

import ./roster { max_seat_count }
import ./schedule { Pause }
import ./tray { Tray }
import ./turns { Turn }

type Jobs = Board<Char, Int>

fn at(second: Int) -> MonotonicTime { MonotonicTime.distant_past() + 1s * second }

fn finished(take turn: Turn<Char, Int>) -> Report<Char, Int> {
  Report { ended_count: turn.jobs.size, finished_keys: [turn.keys] }
}

fn paused(take turn: Turn<Char, Int>, second: Int) -> Report<Char, Int> {
  Report { pauses: [Pause { ends: at(second), turn }] }
}

// Returns the worker's next batch, which is empty if it's told to sleep.
fn Board.visit(
  edit self,
  worker: Worker,
  take reports: List<Report<K, J>>,
  second: Int,
) -> List<Turn<K, J>> {
  var all = Report<K, J> {}
  for report in take reports { all.add(report) }
  var me = worker
  if @exchange(edit me, Parcel { report: all }, at(second)) is :run_batch(_, limit, _) {
    var batch = @deal(me.badge.next_trip(), limit) else panic("no turn is ready")
    return List.filled_by(batch.size, _ => {
      var turn = Turn<K, J> { keys: [], jobs: [] }
      batch.pop(edit turn.keys, edit turn.jobs)
      turn
    })
  }

  []
}

fn Board.deal_one(edit self, worker: Worker) -> Turn<K, J> {
  var turns = @visit(worker, [], 0)
  expect turns.size == 1
  turns.remove(0)
}

test "a worker that frees more jobs than it takes wakes the sleepers" {
  var board = Jobs.new(16)
  busy = board.enroll()
  sleeper = board.enroll()
  board.submit(['a', 'b'], 1)
  board.submit(['a'], 2)
  board.submit(['b'], 3)
  var reports: List<Report<Char, Int>> = [finished(board.deal_one(busy))]
  expect board.visit(sleeper, [], 0).is_empty()

  sleeper.has_news.watch(watch => {
    expect board.visit(busy, replace(edit reports, []), 0).size == 1
    expect watch.was_woken()
  })
}

test "a pause that ends before the sleepers' alarms wakes them to set new ones" {
  var board = Jobs.new(16)
  busy = board.enroll()
  sleeper = board.enroll()
  board.submit(['a'], 1)
  var reports: List<Report<Char, Int>> = [paused(board.deal_one(busy), 5)]
  expect board.visit(sleeper, [], 0).is_empty()

  sleeper.has_news.watch(watch => {
    expect board.visit(busy, replace(edit reports, []), 0).is_empty()
    expect watch.was_woken()
  })
}

test "a job whose pause ends during a busy key's turn goes before that key's next" {
  var board = Jobs.new(1)
  worker = board.enroll()
  board.submit(['a'], 1)
  first = paused(board.deal_one(worker), 5)
  board.submit(['b'], 2)
  board.submit(['b'], 3)
  second = finished(board.deal_one(worker))

  // The pause is reported either beforehand, or only once it has ended.
  turns = if each(true, false) {
    expect board.visit(worker, [first], 0).is_empty()
    board.visit(worker, [second], 6)
  } else {
    board.visit(worker, [first, second], 6)
  }

  expect turns.map(turn => turn.jobs[0]) == [1, 3]
}

// Submits jobs that each have a key of their own.
fn submit_many(edit board: Board<Int, Int>, count: Int) {
  for _ in 0..count {
    id = board.schedule.submitted_count()
    board.submit([id], id)
  }
}

test "a worker lingers only once for a batch, and not if a caller is waiting or has closed" {
  var board = Board<Int, Int>.new(16), worker = board.enroll()
  submit_many(edit board, 300)
  match each("streaming", "waiting", "closed") {
    "streaming" => expect board.exchange(edit worker, Parcel {}, at(0)) is :linger
    "waiting" => expect board.begin_wait(0) is not none
    else => board.close()
  }

  expect board.exchange(edit worker, Parcel {}, at(0)) is :run_batch(_, _, _)
}

test "a caller keeps up with its own jobs" {
  var board = Board<Int, Int>.new(16)
  submit_many(edit board, 2000)
  expect board.schedule.ready_count() >= 2000 - 2 * block_size
}

test "a job wakes the sleepers, unless it has to wait for a key" {
  var board = Jobs.new(16)
  busy = board.enroll()
  sleeper = board.enroll()
  board.submit(['a'], 1)
  _ = board.deal_one(busy)
  expect board.visit(sleeper, [], 0).is_empty()

  sleeper.has_news.watch(watch => {
    board.submit(['b', 'a'], 2)
    expect not watch.was_woken()

    board.submit(['c'], 3)
    expect watch.was_woken()
  })
}

fn Board.next_batch(edit self, edit worker: Worker, take report: Report<K, J>) -> Turns<K, J> {
  :run_batch(_, limit, _) =
    @exchange(edit worker, Parcel { report }, at(0)) else panic("the worker wasn't told to run")
  @deal(worker.badge.next_trip(), limit) else panic("no turn is ready")
}

// Reports that a whole batch is done, as a tray would.
fn finished_batch(take batch: Turns<Int, Int>) -> Report<Int, Int> {
  var tray = Tray<Int, Int>.new(), hand = List<Int>(), report = Report<Int, Int> {}
  tray.fill(batch, edit hand)
  hand.clear()
  while tray.next(:finished, edit hand) { hand.clear() }
  tray.empty(edit report)
  report
}

test "a worker that takes every ready turn wakes the sleepers, if a pending step would free more" {
  var board = Board<Int, Int>.new(16), busy = board.enroll(), sleeper = board.enroll()
  busy.batch_limit = 1024
  submit_many(edit board, 2 * block_size)
  board.close()  // Nobody lingers now.
  board.schedule.catch_up()
  var report = finished_batch(board.next_batch(edit busy, Report {}))
  expect board.exchange(edit sleeper, Parcel {}, at(0)) is :sleep(_)

  sleeper.has_news.watch(watch => {
    for key in 0..2 * block_size { board.submit([key], -key) }
    expect not watch.was_woken()

    // The worker releases just the first block of keys, and takes all of their jobs.
    _ = board.next_batch(edit busy, replace(edit report, Report {}))
    expect board.schedule.ready_count() == 0 and watch.was_woken()
  })

  expect board.exchange(edit sleeper, Parcel {}, at(0)) is :run_batch(_, _, _)
}

test "a second caller leaves the steps to the first, until that one has stopped taking them" {
  var board = Board<Int, Int>.new(16)
  board.helper = tasks.isolated(() => tasks.current_unit())
  submit_many(edit board, 32 * block_size)
  expect board.schedule.ready_count() == 0

  submit_many(edit board, 8 * block_size)
  expect board.helper == tasks.current_unit() and board.schedule.pending_count() <= 2
}

test "a worker that leaves gives its seat to the next, however many come and go" {
  var board = Jobs.new(16)
  expect board.enroll().badge.seat == 1
  for _ in 0..2 * max_seat_count {
    visitor = board.enroll()
    expect visitor.badge.seat == 2
    _ = board.leave(visitor.badge.id, at(0))
  }

  expect board.roster.last_seat == 2 and board.roster.worker_count() == 1
}

test "a worker doesn't linger while a followed job is ready" {
  var board = Board<Int, Int>.new(16), worker = board.enroll()
  _ = board.follow([-1], -1)
  submit_many(edit board, 300)
  expect board.exchange(edit worker, Parcel {}, at(0)) is :run_followed(_)
}

test "a worker that takes a followed job wakes the sleepers, if it leaves another job ready" {
  var board = Jobs.new(16), busy = board.enroll(), sleeper = board.enroll()
  board.submit(['a', 'b'], 1)
  _ = board.follow(['a'], 2)
  board.submit(['b'], 3)
  var report = finished(board.deal_one(busy))
  expect board.visit(sleeper, [], 0).is_empty()

  sleeper.has_news.watch(watch => {
    parcel = Parcel { report: replace(edit report, Report {}) }
    expect board.exchange(edit busy, parcel, at(0)) is :run_followed(_)
    expect board.lend_followed(busy.badge.id) == 2 and watch.was_woken()
  })
}

test "a followed job's pause wakes the sleepers to set their alarms" {
  var board = Jobs.new(16), busy = board.enroll(), sleeper = board.enroll()
  _ = board.follow(['a'], 1)
  expect board.lend_followed(busy.badge.id) == 1
  expect board.visit(sleeper, [], 0).is_empty()

  sleeper.has_news.watch(watch => {
    expect board.end_attempt(busy.badge.id, 1, at(5), at(0)) is none and watch.was_woken()
  })

  expect board.exchange(edit sleeper, Parcel {}, at(0)) == :sleep(at(5))
}

test "one job's end wakes its own follower, and no other" {
  var board = Jobs.new(16), worker = board.enroll()
  first = board.follow(['a'], 1)
  second = board.follow(['a'], 2)
  expect board.lend_followed(worker.badge.id) == 1

  first.has_fate.watch(own => second.has_fate.watch(other => {
    _ = board.end_attempt(worker.badge.id, 1, none, at(0))
    expect own.was_woken() and not other.was_woken()
  }))
}

test "a job whose pause ends during a followed job goes before the next on that one's key" {
  var board = Jobs.new(1), worker = board.enroll()
  board.submit(['a'], 1)
  expect board.visit(worker, [paused(board.deal_one(worker), 5)], 0).is_empty()

  _ = board.follow(['b'], 2)
  board.submit(['b'], 3)
  expect board.lend_followed(worker.badge.id) == 2
  expect board.end_attempt(worker.badge.id, 2, none, at(6)) is none
  expect board.visit(worker, [], 6).map(turn => turn.jobs[0]) == [1, 3]
}

test "a stream of urgent jobs that wait for a key can't keep a worker from running any" {
  var board = Jobs.new(16), worker = board.enroll()
  for job, key in ['a', 'b', 'c'] { board.submit([key], job) }
  expect board.visit(worker, [], 0).size == 3

  board.submit(['d'], 3)
  _ = board.follow_urgent(['a'], 4, at(0))
  :recall(recall) = board.exchange(edit worker, Parcel {}, at(0)) else panic("it wasn't a recall")
  _ = board.follow_urgent(['a'], 5, at(0))
  expect board.exchange(edit worker, Parcel { recall }, at(0)) is :run_batch(_, _, _)
}
