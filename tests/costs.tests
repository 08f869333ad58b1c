// Counts the steps that a run takes, which unlike its time is the same on every machine.

import keyorder { Executor, Outcome }
import runtime
import sim
import tasks
import ./support/helpers { warm_up }

// What happens at each job's first attempt. A cancel is of its worker, and the job is still done.
type Upset = nothing | retry | cancel
type Layout = one_key | own_keys | own_and_shared | mostly_one_key

data Job { upset: Upset }

locked port Jobs = Executor<Int, Job>

table keys_of(layout: Layout, id: Int) -> List<Int> {
  :one_key        | _ => [-1]
  :own_keys       | _ => [id]
  :own_and_shared | _ => [id, -1]
  :mostly_one_key | _ => if id % 10 == 0 { [id] } else { [-1] }
}

fn handle(edit job: Job) -> Outcome {
  match replace(edit job.upset, :nothing) {
    :nothing => {}
    :retry => return :retry_after(0s)
    :cancel => _ = tasks.sleep(forever)
  }

  :done
}

fn steps_so_far() -> Int {
  runtime.read(:test_steps) else panic("a test counts its steps")
}

fn steps_for(job_count: Int, turn_size: Int, layout: Layout, upset: Upset) -> Int {
  with Jobs = keyorder.new<Int, Job>(turn_size) {
    start = steps_so_far()
    for id in 0..job_count { keyorder.submit(Jobs, keys_of(layout, id), Job { upset }) }
    keyorder.close(Jobs)
    while keyorder.unfinished_count(Jobs) > 0 {
      tasks.limit_waits(1h, () => keyorder.work(Jobs, handle)) catch :timed_out {}
    }

    steps_so_far() - start
  }
}

test "twice the backlog takes about twice the steps, whatever the keys, turns and upsets" {
  set_time_limit(120s)
  warm_up()
  (turn_size, layout, upset) = (each(1, 16, Int.max_value()), each(Layout.all), each(Upset.all))
  expect steps_for(4000, turn_size, layout, upset) < 3 * steps_for(2000, turn_size, layout, upset)
}

// Stops some workers one after another, and then counts the steps for a chain of small batches.
fn steps_after_stops(stop_count: Int) -> Int {
  with Jobs = keyorder.new<Int, Job>() {
    for _ in 0..stop_count {
      keyorder.submit(Jobs, [1], Job { upset: :nothing })
      tasks.isolated(
        () => keyorder.work(Jobs, (edit _) => panic("a bad job"))
      ) catch tasks.StopReport(_) {}
    }

    start = steps_so_far()
    for _ in 0..200 { keyorder.submit(Jobs, [1, 2], Job { upset: :nothing }) }
    keyorder.close(Jobs)
    keyorder.work(Jobs, handle)
    steps_so_far() - start
  }
}

test "after a thousand stops, jobs take the steps that they do in a new executor" {
  set_time_limit(120s)
  sim.allow_panics(1000)
  warm_up()
  expect 100 * steps_after_stops(1000) < 102 * steps_after_stops(0)
}

// Follows a job on key 1, then `later_count` more inside it, and withdraws each on the way out. An
// ordinary job goes behind each, so none is at an end of the chain.
fn withdraw_from_middle(later_count: Int) fails keyorder.Closed {
  keyorder.follow(Jobs, [1, -1 - later_count], Job { upset: :nothing }, job => {
    keyorder.submit(Jobs, [1], Job { upset: :nothing })
    if later_count > 0 { withdraw_from_middle(later_count - 1) }
    keyorder.withdraw(Jobs, job)
  })
}

fn steps_to_withdraw(chain_length: Int) -> Int {
  with Jobs = keyorder.new<Int, Job>() {
    for _ in 0..chain_length { keyorder.submit(Jobs, [1], Job { upset: :nothing }) }
    withdraw_from_middle(0)
    start = steps_so_far()
    for _ in 0..100 { withdraw_from_middle(9) }
    steps = steps_so_far() - start
    expect keyorder.unfinished_count(Jobs) == chain_length + 1001
    steps
  }
}

test "a withdrawal takes about the same steps in a long chain as in a short one" {
  set_time_limit(120s)
  warm_up()
  expect 100 * steps_to_withdraw(50_000) < 110 * steps_to_withdraw(10)
}

fn steps_for_followers(follower_count: Int) -> Int {
  with Jobs = keyorder.new<Int, Job>() {
    start = steps_so_far()
    _ = tasks.all(
      () => {
        tasks.each_index(
          follower_count,
          _ => keyorder.follow(Jobs, [1], Job { upset: :nothing }, job => {
            expect keyorder.wait_for_fate(Jobs, job) is :done(_)
          }),
        )

        keyorder.close(Jobs)
      },
      () => keyorder.work(Jobs, (edit _) => if tasks.sleep(1s) is :woke {
        :done
      } else {
        panic("canceled")
      }),
    )

    steps_so_far() - start
  }
}

test "twice as many waiting followers take about twice the steps" {
  set_time_limit(120s)
  warm_up()
  expect steps_for_followers(2000) < 3 * steps_for_followers(1000)
}

// Counts the steps from when the handler of job number `asker` submits an urgent job until that
// begins.
fn steps_until_urgent(backlog: Int, asker: Int, keys_for: fn(Int) -> List<Int>) -> Int {
  with Jobs = keyorder.new<Int, Job>() {
    for id in 0..backlog { keyorder.submit(Jobs, keys_for(id), Job { upset: :nothing }) }
    keyorder.close(Jobs)
    var begun_count = 0, steps = 0
    keyorder.work(Jobs, (edit job) => {
      begun_count += 1
      if job.upset is :retry { steps += steps_so_far() }
      if begun_count == asker {
        steps -= steps_so_far()
        keyorder.follow_urgent(Jobs, [-2], Job { upset: :retry }, _ => {}) catch _ {
          panic("refused")
        }
      }

      :done
    })

    steps
  }
}

test "an urgent job waits about the same steps beside a large backlog as beside a small one" {
  set_time_limit(120s)
  warm_up()
  layout = each(Layout.all)
  small = steps_until_urgent(12_800, 100, id => keys_of(layout, id))
  expect 0 < 100 * steps_until_urgent(51_200, 100, id => keys_of(layout, id)) < 110 * small
}

fn four_keys(id: Int) -> List<Int> { List.filled_by(4, index => 4 * id + index) }

// Makes jobs seem to take no time, so that a worker earns few spare steps.
shared type StoppedClock {}

StoppedClock is Clock {
  forward now, monotonic_micros

  fn monotonic(self) -> MonotonicTime { MonotonicTime.distant_past() }
}

// A batch of these frees more keys than its worker has spare steps for.
test "an urgent job waits about the same steps after many quick, wide jobs as after a few"
    with Clock = StoppedClock {} {
  set_time_limit(120s)
  warm_up()
  after_few = steps_until_urgent(20_000, 100 + 4 * 1024, four_keys)
  expect 0 < 100 * steps_until_urgent(20_000, 100 + 12 * 1024, four_keys) < 110 * after_few
}
