// Stops workers during generated jobs, in many orders. This goes by what handlers saw, and knows
// nothing of turns or trays.

import cores
import keyorder { Executor, Outcome }
import sim
import tasks
import ./support/diary { Diary, Draft, Event, Events }
import ./support/helpers { counts, pass_time }
import ./support/runs { RunLog, Runs, keep_working }

type Name = a | b | c | d
type Few = Int where 0 <= it <= 2

// A bad job panics at its last attempt.
data Plan { keys: List<Name>, retries: Few, work_ms: Few, undo_ms: Few, is_bad: Bool }
type Plans = List<Plan> where it.size <= 10

data Job { id: Int, plan: Plan, attempts: Int = 0 }

locked port Jobs = Executor<Name, Job>

with Jobs = keyorder.new<Name, Job>(3), Diary = Events.new(), Runs = RunLog.new()

fn handle(edit job: Job) -> Outcome {
  draft = Draft.new(job.id, 1ms * job.plan.undo_ms)
  Diary.record(job.id, :began(job.attempts))
  pass_time(1ms * job.plan.work_ms)
  job.attempts += 1
  is_last = job.attempts > job.plan.retries
  if is_last and job.plan.is_bad { panic("a bad job") }
  draft.keep()
  Diary.record(job.id, if is_last { :finished } else { :paused })
  if is_last { :done } else { :retry_after(1ms) }
}

fn expect_rules_held(plans: [Plan]) {
  events = Diary.all()
  for id, plan in plans {
    seen = Diary.of_job(id)

    // Its attempts all come once, unless it's stopped. Then that attempt is its last.
    was_stopped = seen.last() == :undone
    attempt_count = if was_stopped { seen.size / 2 } else { plan.retries + 1 }
    expect seen == List.filled_by(2 * attempt_count, at => {
      if at % 2 == 0 { return Event.began(at / 2) }
      if at < seen.size - 1 { :paused } else if was_stopped { :undone } else { :finished }
    })

    // A good job can be stopped only while it waits.
    expect was_stopped == plan.is_bad or (was_stopped and plan.work_ms > 0)
  }

  // All that a job does on a key, its cleanup too, comes before anything of the next job's.
  for key in Name.all {
    expect events.map(((id, _)) => id).filter(id => plans[id].keys.has(key)).is_sorted()
  }

  expect keyorder.abandoned_count(Jobs) == events.count(((_, event)) => event is :undone)
  expect counts(Jobs) == (0, 0)
}

fn run_and_check(plans: [Plan], more_threads: Few, shares_unit: Bool) {
  sim.allow_panics(plans.size)
  for id, plan in plans { keyorder.submit(Jobs, plan.keys, Job { id, plan }) }
  keyorder.close(Jobs)
  simulate(only: [], () => tasks.limit_waits(1h, () => cores.each(1 + more_threads, _ => {
    // Workers that are tasks of one unit are all stopped by one panic, and then replaced.
    worker_count = if shares_unit { 2 } else { 1 }
    keep_working(work: () => tasks.each_index(worker_count, _ => keyorder.work(Jobs, handle)))
  })))

  expect_rules_held(plans)
}

test "a stop costs only the jobs that were running, and keeps the order of the rest" (
  plans: Plans,
  more_threads: Few,
  shares_unit: Bool,
) {
  run_and_check(plans, more_threads, shares_unit)
}

test "without batches, a stop costs only the jobs that were running, and keeps the order" (
  plans: Plans,
  more_threads: Few,
  shares_unit: Bool,
) {
  with Jobs = keyorder.new<Name, Job>(3, is_batched: false) {
    run_and_check(plans, more_threads, shares_unit)
  }
}
