// Races withdrawals and followers' exits with workers that may be stopped, in many orders. This
// goes by what handlers and followers saw.

import cores
import keyorder { Executor, Fate, Following, Outcome }
import sim
import tasks
import ./support/diary { Diary, Draft, Event, Events }
import ./support/helpers { counts, pass_time }
import ./support/runs { RunLog, Runs, keep_working }

type Name = a | b | c
type Few = Int where 0 <= it <= 2

// What a job's caller does. A follower first waits for `patience_ms`.
type Caller = submits | waits | withdraws | withdraws_and_leaves | leaves | panics

// A bad job panics at its last attempt.
data Plan {
  keys: List<Name>,
  retries: Few,
  work_ms: Few,
  is_bad: Bool,
  caller: Caller,
  patience_ms: Few,
  is_urgent: Bool,
}

type Plans = List<Plan> where it.size <= 8

data Job { id: Int, plan: Plan, attempts: Int = 0 }

locked port Jobs = Executor<Name, Job>

// The fate that each follower was told.
locked port Fates = ToldFates { record, of_job }
type ToldFates { fates: Map<Int, Fate<Job>> = Map() }

fn ToldFates.record(edit self, id: Int, take fate: Fate<Job>) { @fates[id] = fate }

fn ToldFates.of_job(self, id: Int) -> Fate<Job>? { @fates.get(id) }

with Jobs = keyorder.new<Name, Job>(3), Diary = Events.new(), Runs = RunLog.new()
with Fates = ToldFates {}

fn handle(edit job: Job) -> Outcome {
  draft = Draft.new(job.id, 1ms)
  Diary.record(job.id, :began(job.attempts))
  pass_time(1ms * job.plan.work_ms)
  job.attempts += 1
  is_last = job.attempts > job.plan.retries
  if is_last and job.plan.is_bad { panic("a bad job") }
  draft.keep()
  Diary.record(job.id, if is_last { :finished } else { :paused })
  if is_last { :done } else { :retry_after(1ms) }
}

fn act_as_follower(id: Int, plan: Plan, job: Following) {
  pass_time(1ms * plan.patience_ms)
  if plan.caller is :panics { panic("a bad request") }
  if plan.caller is :withdraws | :withdraws_and_leaves {
    keyorder.withdraw(Jobs, job)
    Diary.record(id, :withdrew)
  }

  if plan.caller is :waits | :withdraws {
    fate = keyorder.wait_for_fate(Jobs, job)
    Diary.record(id, :told)
    Fates.record(id, fate)
  }
}

// The callers share a thread, so no other can submit between this one's event and its job.
fn call(id: Int, plan: Plan) {
  tasks.isolated(() => {
    Diary.record(id, :submitted)
    if plan.caller is :submits { return keyorder.submit(Jobs, plan.keys, Job { id, plan }) }
    if plan.is_urgent {
      keyorder.follow_urgent(
        Jobs,
        plan.keys,
        Job { id, plan },
        job => act_as_follower(id, plan, job),
      )
    } else {
      keyorder.follow(Jobs, plan.keys, Job { id, plan }, job => act_as_follower(id, plan, job))
    }
  }) catch tasks.StopReport(_) {}
}

fn expect_true_fate(id: Int, plan: Plan, seen: [Event]) {
  record = Job { id, plan, attempts: seen.count(event => event is :began(_)) }
  endings = seen.filter(event => event is :finished | :undone)
  expect endings.size <= 1
    and record.attempts == seen.count(event => event is :paused) + endings.size
  expect endings.size == 1 or seen.has(:withdrew)

  // A worker may have had the job in hand, but no attempt follows that one.
  if seen.find(:withdrew) is some(at) {
    expect seen[at..].count(event => event is :paused | :finished | :undone) <= 1
  }

  if plan.caller is not :waits | :withdraws { return }
  expect seen.last() == :told
    and Fates.of_job(id) == some(match endings {
      [] => :withdrawn(record)
      [:finished] => :done(record)
      else => :abandoned
    })
}

fn expect_rules_held(plans: [Plan]) {
  events = Diary.all()
  for id, plan in plans { expect_true_fate(id, plan, Diary.of_job(id)) }

  // All that a job does on a key, its cleanup too, comes before anything of the next job's.
  runs = events.filter(((_, event)) => event is :began(_) | :paused | :finished | :undone)
  for key in Name.all {
    ids = runs.map(((id, _)) => id).filter(id => plans[id].keys.has(key))
    expect ids.map(id => events.find((id, :submitted)) else panic("it ran unasked")).is_sorted()
  }

  expect keyorder.abandoned_count(Jobs) == events.count(((_, event)) => event is :undone)
  expect counts(Jobs) == (0, 0)
}

test "each followed job has one true fate, and the others keep their order" (
  plans: Plans,
  more_workers: Few,
) {
  set_time_limit(120s)
  sim.allow_panics(2 * plans.size)
  simulate(only: [], () => tasks.limit_waits(1h, () => cores.each(2 + more_workers, thread => {
    if thread > 0 { return keep_working(work: () => keyorder.work(Jobs, handle)) }
    tasks.each_index(plans.size, id => call(id, plans[id]))

    // Closing wakes the workers, which could hide a wake that was missed.
    keyorder.wait_for_backlog(Jobs, 0)
    keyorder.close(Jobs)
  })))

  expect_rules_held(plans)
}
