// An action that isn't possible does nothing, so these show that a run really gets jobs done.

const start = MonotonicTime.distant_past()

// One worker's way of running a batch of one turn, with one job.
fn one_job(actions: [Action]) -> List<Action> {
  before: List<Action> = [:step, :step, :deal(0, 1)]
  before + actions + [:empty_tray(0, 0), :settle(0, start)]
}

test "a run takes jobs through a cancel and a pause to their ends, or to a stop" {
  submissions: List<Action> = [:submit([1]), :submit([1, 2])]
  canceled = one_job([:clear_desk(0, 0)])
  paused = one_job([:begin_job(0), :pause_job(0, start)])
  attempts = submissions + canceled + paused + one_job([:begin_job(0), :finish_job(0)])
  expect run(4, 1, attempts).is_done == [true, false]

  is_stopped = each(false, true)
  last = one_job([:begin_job(0), if is_stopped { :clear_desk(0, 0) } else { :finish_job(0) }])
  ended = run(4, 1, attempts + last + [:step])
  expect ended.schedule.abandoned_count == Int(is_stopped)
  expect ended.is_done == [true, true] and ended.schedule.unfinished_count == 0
  expect ended.schedule.pending_count() == 0 and not ended.schedule.is_any_held([1, 2])
}

test "a run takes followed jobs through a pause to their ends, a stop or a withdrawal" {
  submissions: List<Action> = [:follow([1]), :follow([1, 2]), :follow([2])]
  paused: List<Action> = [:begin_followed(0), :pause_followed(0, start), :resume_followed(start)]
  withdrawn = submissions + paused + [:withdraw(1), :step, :begin_followed(0), :finish_followed(0)]
  expect run(4, 1, withdrawn).is_done == [true, true, false]

  running = withdrawn + [:step, :begin_followed(0), :withdraw(2)]
  expect run(4, 1, running).is_done == [true, true, false]

  last =
    each(Action.finish_followed(0), Action.pause_followed(0, start), Action.abandon_followed(0))
  ended = run(4, 1, running + [last, :step])
  expect ended.schedule.abandoned_count == Int(last is :abandon_followed(_))
  expect ended.is_done == [true, true, true] and ended.schedule.unfinished_count == 0
  expect ended.schedule.pending_count() == 0 and not ended.schedule.is_any_held([1, 2])
}

test "a run takes an urgent job before a turn that was ready first" {
  submissions: List<Action> = [:submit([1]), :step, :follow_urgent([2])]
  attempts: List<Action> = [:deal(0, 1), :begin_followed(0), :finish_followed(0)]
  expect run(4, 1, submissions + attempts).is_done == [false, true]
}
