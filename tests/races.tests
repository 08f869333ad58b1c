// Several callers submit generated jobs while several workers run them, in many orders.

import cores
import keyorder { Executor, Outcome }
import sim
import tasks
import ./support/counter { Counter }
import ./support/diary { Diary, Event, Events }
import ./support/helpers { counts, pass_time }

type Name = a | b | c | d
type Few = Int where 0 <= it <= 2
data Plan { keys: List<Name>, retries: Few, work_ms: Few, pause_ms: Few }
type Plans = List<Plan> where it.size <= 12

data Job { id: Int, plan: Plan, attempts: Int = 0 }

locked port Jobs = Executor<Name, Job>

locked port EndedCallers = Counter

fn submit(id: Int, plan: Plan) {
  Diary.record(id, :submitting)
  keyorder.submit(Jobs, plan.keys, Job { id, plan })
  Diary.record(id, :submitted)
}

fn handle(edit job: Job) -> Outcome {
  Diary.record(job.id, :began(job.attempts))
  pass_time(1ms * job.plan.work_ms)
  job.attempts += 1
  is_last = job.attempts > job.plan.retries
  Diary.record(job.id, if is_last { :finished } else { :paused })
  if is_last { :done } else { :retry_after(1ms * job.plan.pause_ms) }
}

fn time_of(events: [(Int, Event)], id: Int, event: Event) -> Int {
  events.find((id, event)) else panic("job {id} has no {event}")
}

// This goes by the spec's words, and knows nothing of chains or turns.
fn expect_rules_held(plans: [Plan]) {
  events = Diary.all()
  for id, plan in plans {
    expect Diary.of_job(id).count(event => event is :began(_)) == plan.retries + 1
    for other in 0..plans.size {
      if other == id or not plan.keys.any(key => plans[other].keys.has(key)) { continue }

      // All of one job's attempts come before all of the other's. If their submissions overlapped,
      // either may be first.
      is_ahead = time_of(events, id, :finished) < time_of(events, other, :began(0))
      expect is_ahead or time_of(events, other, :finished) < time_of(events, id, :began(0))
      if time_of(events, id, :submitted) < time_of(events, other, :submitting) { expect is_ahead }
    }
  }

  expect counts(Jobs) == (0, 0)
}

with Jobs = keyorder.new<Name, Job>(2), Diary = Events.new(), EndedCallers = Counter.new()

test "jobs that share a key keep their order, however the threads interleave" (plans: Plans) {
  // Threads 0 and 1 submit alternate jobs, and the other three work.
  simulate(only: [], () => cores.each(5, thread => {
    if thread >= 2 { return keyorder.work(Jobs, handle) }
    for id in thread..plans.size by 2 { submit(id, plans[id]) }
    if EndedCallers.add(1) == 2 { keyorder.close(Jobs) }
  }))

  expect_rules_held(plans)
}

test "jobs that share a key keep their order, whenever some workers are canceled" (plans: Plans) {
  for id, plan in plans { submit(id, plan) }
  keyorder.close(Jobs)
  simulate(only: [], () => cores.each(3, thread => {
    limit = if thread == 2 { forever } else { 1ms * Sim.below(8) }
    tasks.limit_waits(limit, () => keyorder.work(Jobs, handle)) catch :timed_out {}
  }))

  expect_rules_held(plans)
}

// Enough jobs that the callers take the schedule's steps, and the workers linger.
const stream_size = 400

test "two callers that stream keep the order of their own jobs on each key" {
  set_time_limit(120s)
  plans = List.filled_by(2 * stream_size, id => Plan {
    keys: List.filled_by(id % 7 % 3, i => Name.all[(id / 3 + i) % 4]),
    retries: Int(id % 100 == 0),
    work_ms: 0,
    pause_ms: 1,
  })

  simulate(only: [], () => cores.each(4, thread => {
    if thread >= 2 { return keyorder.work(Jobs, handle) }
    for id in thread..plans.size by 2 {
      if id % 200 == thread { keyorder.wait_for_backlog(Jobs, 300) }
      keyorder.submit(Jobs, plans[id].keys, Job { id, plan: plans[id] })
    }

    if EndedCallers.add(1) == 2 { keyorder.close(Jobs) }
  }))

  // A job holds its keys from its first attempt until its last has ended.
  var holders = Map<Name, Int>(), latest = Map<(Name, Int), Int>()
  var attempts = List.filled(plans.size, 0)
  for (id, event) in Diary.all() {
    if event is :began(_) {
      for key in plans[id].keys {
        expect holders.get_or_insert(key, id) == id and (latest.put((key, id % 2), id) else 0) <= id
      }
    } else if event is :paused | :finished {
      attempts[id] += 1
      if attempts[id] > plans[id].retries { holders.retain((_, holder) => holder != id) }
    }
  }

  expect attempts == plans.map(plan => plan.retries + 1)
  expect counts(Jobs) == (0, 0)
}
