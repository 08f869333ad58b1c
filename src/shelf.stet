// The desks that share one lock. Each seat has a shelf, and the workers with no seat share one.

import ./by_worker { ByWorker, WorkerId }
import ./desk { Desk }
import ./schedule { Report }
import ./turns { Turns }

// What a worker takes from a shelf to the board. `finished` is a worker's batch that has ended, and
// `stalled` holds a tray's patience. `left_by` is all that remains of a worker that's leaving.
pub type Pickup = finished(WorkerId) | stalled(Int) | waiting | left_by(WorkerId)

pub type Shelf<K: Owned, J: Owned> { desks: ByWorker<Box<Desk<K, J>>> = ByWorker.new() }

pub fn Shelf.new() -> Shelf<K, J> { Shelf {} }

pub fn Shelf.fill(edit self, worker: WorkerId, take batch: Turns<K, J>) {
  @desks.entries.get_or_insert_by(worker, () => Box.of(Desk.new())).fill(batch)
}

pub inline fn Shelf.desk(self, worker: WorkerId) -> edit Desk<K, J> {
  @desks.entries.get(worker) else panic("a desk is filled first")
}

pub fn Shelf.pick_up(edit self, pickup: Pickup) -> Report<K, J> {
  var report = Report<K, J> {}
  match pickup {
    :finished(worker) => @desk(worker).empty(edit report)
    :stalled(patience) => for _, edit desk in @desks.entries { desk.pass(patience, edit report) }
    :waiting => for _, edit desk in @desks.entries { desk.empty(edit report) }
    :left_by(worker) => if edit @desks.entries.get(worker) is some(desk) { desk.clear(edit report) }
  }

  report
}

pub fn Shelf.remove_desk(edit self, worker: WorkerId) { _ = @desks.remove(worker) }
