// Decides when the workers have to be called back from their batches, for an urgent job.
//
// A *recall* marks each seat's shelf, so that its worker comes to the board when its running turn
// ends. The board can't reach the shelves, so someone outside its lock has to send one:
// - A caller sends one whenever it submits an urgent job.
// - A caller that withdraws a job, or a worker that leaves, may have freed an urgent job that it
//   won't run. It sends one if `is_needed_from_outside` says so.
// - A worker at the board is ordered to send one if `Recalls.due` says so. It also fetches what's
//   in the trays, since the urgent job may need a key that's lying there.

import ./schedule { Schedule }

// A recall that the board has ordered. A worker hands it back once it has carried it out.
pub type Recall { number: Int }

pub type Recalls {
  // A batch of several turns has been dealt since the last recall began.
  has_batches: Bool = false,
  // An urgent job has had to wait for a key, whose turn may be lying finished in some tray.
  has_new_waiter: Bool = false,
  begun_count: Int = 0,
  // Every worker is ordered to carry this out until one has, since any may be canceled or stopped
  // first.
  open: Recall? = none,
}

pub fn Recalls.new() -> Recalls { Recalls {} }

pub fn Recalls.note_batch(edit self, turn_count: Int) {
  if turn_count > 1 { @has_batches = true }
}

pub fn Recalls.note_waiter(edit self) { @has_new_waiter = true }

// A later recall stays open.
pub fn Recalls.note_carried_out(edit self, recall: Recall) {
  if @open == recall { @open = none }
}

// Returns the recall that the worker at the board should carry out, if any.
//
// One begins if an urgent job could otherwise wait for the end of some batch, because it needs a
// key or this worker won't take it. There's just one for the batches that are out, or a stream of
// urgent jobs could keep the workers from running any.
pub fn Recalls.due<K: Key + Copy + Owned, J: Owned>(
  edit self,
  schedule: Schedule<K, J>,
) -> Recall? {
  is_needed = replace(edit @has_new_waiter, false)
    or schedule.urgent_ready_count() > Int(schedule.is_urgent_next())
  if is_needed and replace(edit @has_batches, false) {
    @begun_count += 1
    @open = Recall { number: @begun_count }
  }

  @open
}

pub fn is_needed_from_outside<K: Key + Copy + Owned, J: Owned>(schedule: Schedule<K, J>) -> Bool {
  schedule.urgent_ready_count() > 0
}
