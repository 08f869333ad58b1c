// An action that isn't possible does nothing, so these show that a run really gets jobs done.

const start = MonotonicTime.distant_past()

// One worker's way of running a batch of one turn, with one job.
fn one_job(ending: Ending) -> List<Action> {
  [:step, :step, :deal(0, 1), :end_job(0, ending), :empty_tray(0, 0), :settle(0, start)]
}

test "a run takes jobs through a cancel and a pause to their ends" {
  submissions: List<Action> = [:submit([1]), :submit([1, 2])]
  attempts = submissions + one_job(:canceled) + one_job(:paused(start)) + one_job(:finished)
  expect run(4, 1, attempts).is_done == [true, false]

  ended = run(4, 1, attempts + one_job(:finished) + [:step])
  expect ended.is_done == [true, true] and ended.schedule.unfinished_count == 0
  expect ended.schedule.pending_count() == 0 and not ended.schedule.is_any_held([1, 2])
}
