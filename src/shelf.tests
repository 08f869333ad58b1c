test "workers that are stopped as they clear up after another lose no key and no count" {
  var shelf = Shelf<Int, Int>.new(), batch = Turns<Int, Int>.new()
  for key in 1..=3 { batch.push_single(key, key) }

  // Worker 1 finishes a job and is stopped in the next, with a third still waiting.
  shelf.fill(Trip { worker: 1, number: 2 }, batch)
  _ = shelf.desk(1).lend()
  _ = shelf.desk(1).finish_job()
  _ = shelf.desk(1).lend()

  // Each of the others picks up after the one before, and only the last reaches the board.
  var report = Report<Int, Int> {}
  for worker in 2..=each(3, 4) {
    pickup = Pickup.left_after(Trip { worker: worker - 1, number: 1 })
    parcel = shelf.pick_up(Trip { worker, number: 2 }, pickup) else panic("nothing was left")
    report = parcel.into_report()
  }

  expect report.finished_keys.flatten().sorted() == [1, 2, 3] and report.unfinished.is_empty()
  expect report.ended_count == 3 and report.abandoned_count == 2
}

test "a recall that comes before its batch ends that after one turn, and no later batch" {
  var shelf = Shelf<Int, Int>.new()
  shelf.is_recalled = true
  for number, was_recalled in [true, false] {
    var batch = Turns<Int, Int>.new()
    for key in 1..=3 { batch.push_single(key, key) }
    trip = Trip { worker: 1, number }
    shelf.fill(trip, batch)
    expect shelf.lend(1, is_later_turn: false) == 1 and shelf.desk(1).finish_job() is :next_turn
    expect (shelf.lend(1, is_later_turn: true) is none) == was_recalled
    if not was_recalled { return }
    parcel = shelf.pick_up(trip, :finished) else panic("nothing was left")
    expect parcel.report.ended_count == 1 and parcel.report.abandoned_count == 0
    expect parcel.report.unfinished.sum(turns => turns.size) == 2
  }
}
