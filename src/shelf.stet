// What's kept at one seat, behind a lock of its own. That's its worker's desk, and the desks of any
// that were stopped there and have yet to be dismissed.

import ./desk { Desk }
import ./lean_map { LeanMap }
import ./recalls { Recall }
import ./receipts { Loss, Receipts }
import ./roster { Trip, WorkerId }
import ./schedule { Report }
import ./turns { Turns }

// What a worker takes from a shelf to the board. `finished` is its own batch, run or not, and
// `stalled` holds a tray's patience. `left_after` is all that remains of a worker, given its last
// whole trip.
pub type Pickup = finished | stalled(Int) | waiting | left_after(Trip)

// All that a worker carries to the board on one trip.
pub data Parcel<K: Copy + Owned, J: Owned> {
  report: Report<K, J> = Report {},
  // Which batches reached their desks, so that the board can drop its receipts.
  arrivals: List<Trip> = [],
  // What stopped workers were carrying. A Frozen isn't copied into the next worker's memory, nor
  // counted against its limit, so whatever was too much for one worker can't stop another.
  losses: List<Frozen<Loss<K>>> = [],
  // The recall that this was collected for.
  recall: Recall? = none,
}

// Adds what was picked up at one shelf.
pub fn Parcel.add(edit self, take other: Parcel<K, J>) {
  Parcel { report, arrivals, losses, .. } = take other
  @report.add(report)
  @arrivals.append(arrivals)
  @losses.append(losses)
}

// Call this at the board, since it copies the losses.
pub fn Parcel.into_report(take self) -> Report<K, J> {
  var Parcel { report, losses, .. } = take self
  for loss in take losses { report.add(loss.into_owned().into_report<J>()) }
  report
}

type Slot<K: Owned, J: Owned> { desk: Desk<K, J> = Desk.new(), filled_on: Trip }

pub type Shelf<K: Copy + Owned, J: Owned> {
  slots: LeanMap<WorkerId, Box<Slot<K, J>>> = LeanMap.new(),
  pub receipts: Receipts<K> = Receipts.new(),
  // The worker should come to the board when its running turn ends, for an urgent job. This lasts
  // until it does, so it also reaches a batch that's still on its way here.
  pub is_recalled: Bool = false,
}

pub fn Shelf.new() -> Shelf<K, J> { Shelf {} }

pub fn Shelf.fill(edit self, trip: Trip, take batch: Turns<K, J>) {
  edit slot = @slots.entries.get_or_insert_by(trip.worker, () => Box.of(Slot { filled_on: trip }))
  slot.filled_on = trip
  slot.desk.fill(batch)
}

pub inline fn Shelf.desk(self, worker: WorkerId) -> edit Desk<K, J> {
  // This is called twice for each job, and a seat's shelf seldom has a second desk.
  at = if @slots.entries.key_at(0) == worker { 0 } else { @slots.entries.position(worker) }
  @slots.entries.value_at(at else panic("a desk is filled first")).desk
}

// `is_later_turn` says that the job begins a turn, and not the batch's first. Then it returns none
// if the worker has been recalled. The first turn always runs, so recalls can't keep a turn
// waiting.
pub inline fn Shelf.lend(edit self, worker: WorkerId, is_later_turn: Bool) -> J? {
  if is_later_turn and @is_recalled { return none }
  @desk(worker).lend()
}

// Returns none if there's nothing to carry. Otherwise it keeps a receipt.
pub fn Shelf.pick_up(edit self, trip: Trip, pickup: Pickup) -> Parcel<K, J>? {
  var parcel = Parcel<K, J> {}
  match pickup {
    :finished => {
      @is_recalled = false
      @desk(trip.worker).clear(edit parcel.report)
    }
    :stalled(patience) =>
      @take_from_each(edit parcel, (edit desk, edit report) => { desk.pass(patience, edit report) })
    :waiting => @take_from_each(edit parcel, (edit desk, edit report) => desk.empty(edit report))
    :left_after(last_trip) => @take_remains(edit parcel, last_trip)
  }

  if parcel.report.is_empty() and parcel.arrivals.is_empty() and parcel.losses.is_empty() {
    return none
  }

  @receipts.keep_for_report(trip, parcel.report, parcel.losses)
  parcel
}

fn Shelf.take_from_each(
  edit self,
  edit parcel: Parcel<K, J>,
  take_from: fn(edit Desk<K, J>, edit Report<K, J>),
) {
  for _, edit slot in @slots.entries {
    take_from(edit slot.desk, edit parcel.report)
    if not parcel.report.is_empty() { parcel.arrivals.push(slot.filled_on) }
  }
}

fn Shelf.take_remains(edit self, edit parcel: Parcel<K, J>, last_trip: Trip) {
  @receipts.note_arrival(last_trip)
  if @receipts.write_off(last_trip.worker) is some(loss) { parcel.losses.push(Frozen.of(loss)) }
  edit slot = @slots.entries.get(last_trip.worker) else return
  slot.desk.clear(edit parcel.report)
  parcel.arrivals.push(slot.filled_on)
}

pub fn Shelf.remove_desk(edit self, worker: WorkerId) { _ = @slots.remove(worker) }
