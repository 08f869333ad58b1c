// Stops workers during generated jobs, in many orders. This goes by what handlers saw, and knows
// nothing of turns or trays.

import cores
import keyorder { Executor, Outcome }
import sim
import tasks
import ./support/runs { RunLog, Runs, keep_working }

type Name = a | b | c | d
type Few = Int where 0 <= it <= 2

// A bad job panics at its last attempt.
data Plan { keys: List<Name>, retries: Few, work_ms: Few, undo_ms: Few, is_bad: Bool }
type Plans = List<Plan> where it.size <= 10

data Job { id: Int, plan: Plan, attempts: Int = 0 }

locked port Jobs = Executor<Name, Job>

// Records what happens on every thread, in one order.
locked port Diary = Events { record, all }
type Events { events: List<(Int, Event)> = [] }

// `began` holds how many attempts the job's record has counted.
type Event = began(Int) | returned | undone

fn Events.record(edit self, id: Int, event: Event) { @events.push((id, event)) }

fn Events.all(self) -> List<(Int, Event)> { @events }

with Jobs = keyorder.new<Name, Job>(3), Diary = Events {}, Runs = RunLog.new()

// What a handler has half done.
unique type Draft { id: Int, undo_ms: Int } cleanup undo(id, undo_ms)

fn undo(id: Int, undo_ms: Int) {
  if undo_ms > 0 { _ = tasks.sleep(1ms * undo_ms) }
  Diary.record(id, :undone)
}

fn handle(edit job: Job) -> Outcome {
  draft = Draft { id: job.id, undo_ms: job.plan.undo_ms }
  Diary.record(job.id, :began(job.attempts))
  if job.plan.work_ms > 0 { _ = tasks.sleep(1ms * job.plan.work_ms) }
  job.attempts += 1
  is_last = job.attempts > job.plan.retries
  if is_last and job.plan.is_bad { panic("a bad job") }
  draft.cancel_cleanup()
  Diary.record(job.id, :returned)
  if is_last { :done } else { :retry_after(1ms) }
}

fn expect_rules_held(plans: [Plan]) {
  events = Diary.all()
  for id, plan in plans {
    seen = events.filter(((each, _)) => each == id).map(((_, event)) => event)

    // Its attempts all come once, unless it's stopped. Then that attempt is its last.
    was_stopped = seen.last() == :undone
    attempt_count = if was_stopped { seen.size / 2 } else { plan.retries + 1 }
    expect seen == List.filled_by(2 * attempt_count, at => {
      if at % 2 == 0 { return Event.began(at / 2) }
      if was_stopped and at == seen.size - 1 { :undone } else { :returned }
    })

    // A good job can be stopped only while it waits.
    expect was_stopped == plan.is_bad or (was_stopped and plan.work_ms > 0)
  }

  // All that a job does on a key, its cleanup too, comes before anything of the next job's.
  for key in Name.all {
    expect events.map(((id, _)) => id).filter(id => plans[id].keys.has(key)).is_sorted()
  }

  expect keyorder.abandoned_count(Jobs) == events.count(((_, event)) => event is :undone)
  expect keyorder.unfinished_count(Jobs) == 0 and keyorder.active_key_count(Jobs) == 0
}

fn run_and_check(plans: [Plan], more_threads: Few, shares_unit: Bool) {
  sim.allow_panics(plans.size)
  for id, plan in plans { keyorder.submit(Jobs, plan.keys, Job { id, plan }) }
  keyorder.close(Jobs)
  simulate(only: [], () => tasks.limit_waits(1h, () => cores.each(1 + more_threads, _ => {
    // Workers that are tasks of one unit are all stopped by one panic, and then replaced.
    worker_count = if shares_unit { 2 } else { 1 }
    keep_working(work: () => tasks.each_index(worker_count, _ => keyorder.work(Jobs, handle)))
  })))

  expect_rules_held(plans)
}

test "a stop costs only the jobs that were running, and keeps the order of the rest" (
  plans: Plans,
  more_threads: Few,
  shares_unit: Bool,
) {
  run_and_check(plans, more_threads, shares_unit)
}

test "the same holds with batches turned off" (plans: Plans, more_threads: Few, shares_unit: Bool) {
  with Jobs = keyorder.new<Name, Job>(3, is_batched: false) {
    run_and_check(plans, more_threads, shares_unit)
  }
}
