// The loop that each worker runs.
//
// No call can hold both the board's lock and a shelf's, so a worker carries turns between them in
// its own memory. It does that inside `as_cleanup`, where a limit on CPU time waits about a
// millisecond before it strikes. src/receipts.stet covers a longer trip, and a limit on memory.
// src/unseated.stet has the way of working that carries nothing.

import semaphore
import tasks
import ../keyorder { Executor, Outcome }
import ./board { Order, Worker, min_batch_limit, shelf_at, the_board }
import ./desk { Next }
import ./recalls { Recall }
import ./roster { Badge, Seat, WorkerId }
import ./shelf { Parcel, Pickup }
import ./unseated

// A worker asks for as many turns as it ran in `batch_time` last time, within limits. A visit
// to the board can take 10 us if a caller is busy there, but a batch keeps its keys until it ends.
const batch_time = 200us
const max_batch_limit = 1024

// A worker may spend about half as long on the schedule's steps as on jobs, even with enough turns
// ready. Otherwise the keys of slow jobs could be kept long after they were idle.
const min_spare_steps = 8
const job_time_per_spare_step = 20us

const linger_time = 100us

// Something to pick up, and its shelf's position.
data Errand { at: Int, pickup: Pickup }

// What a worker will collect on its way to the board, and any recall that it's doing so for.
data Route { errands: List<Errand> = [], recall: Recall? = none }

fn Route.past_every_seat(last_seat: Seat, pickup: Pickup) -> Route {
  Route { errands: List.filled_by(last_seat, index => Errand { at: shelf_at(index + 1), pickup }) }
}

fn Route.add(edit self, seat: Seat, pickup: Pickup) {
  @errands.push(Errand { at: shelf_at(seat), pickup })
}

// The worker will take the contents of any tray that has fallen behind. Add those before its own,
// so that the jobs that they free get ahead of this worker's keys.
fn Route.add_stalled_trays(edit self, me: Worker, last_seat: Seat) {
  // A tray that keeps pace is passed about once by each other worker.
  patience = 2 * last_seat
  for seat in 1..=last_seat {
    if seat != me.badge.seat { @add(seat, :stalled(patience)) }
  }
}

// This keeps the list's room, so that a batch costs no allocation for it.
fn Route.clear(edit self) {
  @errands.clear()
  @recall = none
}

pub fn work<K: Key + Copy + Owned, J: Owned>(
  executor: port Executor<K, J>,
  handle: fn(edit J) -> Outcome,
) fails tasks.CancelReason uses tasks, Clock {
  var me = executor.enroll(the_board)
  id = me.badge.id

  // The permit is how the roster knows when a stopped worker's cleanups have run.
  semaphore.with_permit_from(
    request => executor.handle_permit(the_board, id, request),
    f: () => work_until_closed(executor, edit me, handle),
  ) catch reason {
    dismiss(executor, edit me, me.badge)
    fail reason
  }

  dismiss(executor, edit me, me.badge)
}

fn work_until_closed<K: Key + Copy + Owned, J: Owned>(
  executor: port Executor<K, J>,
  edit me: Worker,
  handle: fn(edit J) -> Outcome,
) fails tasks.CancelReason uses tasks, Clock {
  var route = Route {}, now = Clock.monotonic()
  while not tasks.is_canceled() {
    var order = visit_board(executor, edit me, route, now)
    route.clear()
    if order is :sleep(_) { order = search_then_sleep(executor, edit me) }
    match order {
      :leave => return
      :sleep(_) => now = Clock.monotonic()
      :linger => now = linger()
      :dismiss(stopped) => {
        dismiss(executor, edit me, stopped)
        let_followers_run()
      }
      :discard => _ = executor.take_unwanted(the_board)
      :recall(recall) => {
        send_recall(executor)
        route = Route.past_every_seat(executor.last_seat(the_board), :waiting)
        route.recall = recall
      }
      :run_batch(seat, turn_limit, last_seat) => {
        if not fetch_batch(executor, me, seat, turn_limit) { continue }
        began = Clock.monotonic()
        turn_count = run_batch(executor, me.badge.id, seat, handle)
        now = Clock.monotonic()
        set_pace(edit me, turn_count, now - began)
        route.add_stalled_trays(me, last_seat)
        route.add(seat, :finished)
      }
      :run_unseated(last_seat) => {
        if not executor.deal_turn(the_board, me.badge.id) { continue }
        began = Clock.monotonic()
        unseated.run_turn(executor, me.badge.id, handle)
        now = Clock.monotonic()
        set_pace(edit me, 1, now - began)
        route.add_stalled_trays(me, last_seat)
      }
      :run_followed(last_seat) => {
        if not run_followed_job(executor, me.badge.id, handle) { continue }
        now = Clock.monotonic()
        route.add_stalled_trays(me, last_seat)
      }
    }
  }

  fail tasks.cancel_reason() else panic("a cancel has a reason")
}

// Picks things up from the shelves, takes them to the board, and returns what to do next.
fn visit_board<K: Key + Copy + Owned, J: Owned>(
  executor: port Executor<K, J>,
  edit me: Worker,
  route: Route,
  now: MonotonicTime,
) -> Order uses tasks {
  trip = me.badge.next_trip()
  var sources = List<Int>()
  order = as_cleanup(() => {
    var all = Parcel<K, J> { recall: route.recall }
    for errand in route.errands {
      parcel = executor.pick_up(errand.at, trip, errand.pickup) else continue
      all.add(parcel)
      sources.push(errand.at)
    }

    executor.exchange(the_board, edit me, all, now)
  })

  for at in sources { executor.note_arrival(at, trip) }
  order
}

// Takes a batch from the board to the worker's desk, or returns false if none is left. It isn't
// part of the exchange, whose steps can take longer than a limit will wait.
fn fetch_batch<K: Key + Copy + Owned, J: Owned>(
  executor: port Executor<K, J>,
  me: Worker,
  seat: Seat,
  limit: Int,
) -> Bool uses tasks {
  trip = me.badge.next_trip()
  as_cleanup(() => {
    batch = executor.deal(the_board, trip, limit) else return false
    has_waiting_turns = batch.size > 1
    executor.fill_desk(shelf_at(seat), trip, batch)

    // A worker may have searched this tray and gone to sleep while these turns were on their way.
    if has_waiting_turns { me.has_news.wake_all() }
    true
  })
}

// Gives back all that a worker holds, and then forgets it. That's the caller itself, or one that
// was stopped. If the caller is stopped too, another worker can begin this again.
fn dismiss<K: Key + Copy + Owned, J: Owned>(
  executor: port Executor<K, J>,
  edit me: Worker,
  leaver: Badge,
) uses tasks, Clock {
  // Any shelf may have a receipt for what the worker was carrying.
  pickup = Pickup.left_after(leaver.last_trip())
  route = Route.past_every_seat(executor.last_seat(the_board), pickup)
  _ = visit_board(executor, edit me, route, Clock.monotonic())
  if leaver.seat is some(seat) { executor.remove_desk(shelf_at(seat), leaver.id) }
  if executor.leave(the_board, leaver.id, Clock.monotonic()) { send_recall(executor) }
}

// Has each worker come to the board when its running turn ends. src/recalls.stet says when.
pub fn send_recall<K: Key + Copy + Owned, J: Owned>(executor: port Executor<K, J>) {
  for seat in 1..=executor.last_seat(the_board) { executor.recall(shelf_at(seat)) }
}

// This spins, since a sleep this short would take twice as long, and would be a system call. The
// count is for a simulated clock, which stands still.
fn linger() -> MonotonicTime uses Clock {
  var now = Clock.monotonic()
  ends = now + linger_time
  for _ in 0..5000 {
    if now >= ends { break }
    now = Clock.monotonic()
  }

  now
}

fn set_pace(edit me: Worker, turn_count: Int, elapsed: Duration) {
  me.batch_limit = next_batch_limit(turn_count, elapsed)
  me.spare_steps = min_spare_steps + elapsed.micros() / job_time_per_spare_step.micros()
}

fn next_batch_limit(turn_count: Int, elapsed: Duration) -> Int {
  claim 64 <= result <= 1024

  (turn_count * batch_time.micros() / max(elapsed.micros(), 1)).clamp(
    min_batch_limit, max_batch_limit,
  )
}

// Returns everything in the trays to the board, and sleeps only if there's still nothing to run.
// The watch begins first, so a tray that is filled after the search isn't missed.
fn search_then_sleep<K: Key + Copy + Owned, J: Owned>(
  executor: port Executor<K, J>,
  edit me: Worker,
) -> Order uses tasks, Clock {
  has_news = me.has_news
  has_news.watch(watch => {
    route = Route.past_every_seat(executor.last_seat(the_board), :waiting)
    order = visit_board(executor, edit me, route, Clock.monotonic())
    if order is :sleep(alarm) {
      _ = watch.wait(if alarm is some(time) { time - Clock.monotonic() } else { forever })
    }

    order
  })
}

// Runs the turns, apart from any that another worker takes away meanwhile, or until the worker is
// canceled or recalled. Returns how many it began.
fn run_batch<K: Key + Copy + Owned, J: Owned>(
  executor: port Executor<K, J>,
  worker: WorkerId,
  seat: Seat,
  handle: fn(edit J) -> Outcome,
) -> Int uses tasks, Clock {
  at = shelf_at(seat)

  // In a canceled task, every wait in the handler would end at once. `is_canceled` wouldn't find
  // out, because a cancel only arrives at a wait, and a handler may have none. `yield_now` would,
  // but takes 40 ns to this call's 12.
  var turn_count = 1, next = Next.same_turn
  while next is not :next_batch and tasks.may_wait() {
    job = executor.lend_job(at, worker, next is :next_turn) else break
    turn_count += Int(next is :next_turn)
    next = run_job(executor, at, worker, job, handle)
  }

  turn_count
}

// Ending one job and borrowing the next would save a lock, but the worker would then hold a job
// through `may_wait`, where another task's panic can stop it.
inline fn run_job<K: Key + Copy + Owned, J: Owned>(
  executor: port Executor<K, J>,
  at: Int,
  worker: WorkerId,
  take job: J,
  handle: fn(edit J) -> Outcome,
) -> Next uses Clock {
  if handle(edit job) is :retry_after(delay) {
    return executor.pause_job(at, worker, job, Clock.monotonic() + delay)
  }

  // The job's own cleanup, if it has one, runs before its keys can pass on.
  _ = take job
  executor.finish_job(at, worker)
}

// Makes an attempt at the followed job that's next, or returns false if none is.
fn run_followed_job<K: Key + Copy + Owned, J: Owned>(
  executor: port Executor<K, J>,
  worker: WorkerId,
  handle: fn(edit J) -> Outcome,
) -> Bool uses tasks, Clock {
  if not tasks.may_wait() { return false }
  var job = executor.lend_followed(the_board, worker) else return false
  outcome = handle(edit job)
  now = Clock.monotonic()
  retry_at = if outcome is :retry_after(delay) { now + delay } else { none }
  unwanted = executor.end_attempt(the_board, worker, job, retry_at, now)
  if unwanted is none {
    let_followers_run()
    return true
  }

  // As for any other job, the record's cleanup runs before its keys can pass on.
  _ = take unwanted
  executor.finish_followed(the_board, worker, Clock.monotonic())
  true
}

// A follower on the worker's own thread would otherwise be held up by a next job that never waits.
fn let_followers_run() uses tasks { _ = tasks.sleep(0s) }
