// Says what to do if a worker is stopped while it carries turns between the board and a shelf.
//
// A job can't be copied, so those that it carries are lost. But a key can. Whichever place the
// turns leave keeps a receipt until they've arrived, from which their keys are freed and their jobs
// counted.

import ./lean_map { LeanMap }
import ./roster { Trip, WorkerId }
import ./schedule { Report }
import ./turns { Turns }

// What can be made good if a trip never ends.
pub type Loss<K: Owned> { keys: List<K> = [], ended_count: Int = 0, abandoned_count: Int = 0 }

fn Loss.add_turns<K: Copy + Owned, J: Owned>(edit self, turns: Turns<K, J>) {
  turns.copy_keys_to(edit @keys)
  @abandon(turns.job_count())
}

fn Loss.abandon(edit self, job_count: Int) {
  @ended_count += job_count
  @abandoned_count += job_count
}

// Returns a report in place of what was lost.
pub fn Loss.into_report<K, J: Owned>(take self) -> Report<K, J> {
  Loss { keys, ended_count, abandoned_count } = take self
  Report { ended_count, abandoned_count, finished_keys: [keys] }
}

type Receipt<K: Owned> { trip_number: Int, loss: Loss<K> }

pub type Receipts<K: Copy + Owned> { receipts: LeanMap<WorkerId, Receipt<K>> = LeanMap.new() }

pub fn Receipts.new() -> Receipts<K> { Receipts {} }

pub fn Receipts.keep_for_batch<K, J: Owned>(edit self, trip: Trip, batch: Turns<K, J>) {
  var loss = Loss<K> {}
  loss.add_turns(batch)
  @receipts.entries[trip.worker] = Receipt { trip_number: trip.number, loss }
}

// `earlier` are other workers' losses, which are carried with the report.
pub fn Receipts.keep_for_report<K, J: Owned>(
  edit self,
  trip: Trip,
  report: Report<K, J>,
  earlier: [Frozen<Loss<K>>],
) {
  var loss = Loss<K> { ended_count: report.ended_count, abandoned_count: report.abandoned_count }
  for keys in report.finished_keys { loss.keys.extend(keys) }
  for turns in report.unfinished { loss.add_turns(turns) }
  for pause in report.pauses {
    loss.keys.extend(pause.turn.keys)
    loss.abandon(pause.turn.jobs.size)
  }

  for each in earlier {
    loss.keys.extend(each.keys)
    loss.ended_count += each.ended_count
    loss.abandoned_count += each.abandoned_count
  }

  @receipts.entries[trip.worker] = Receipt { trip_number: trip.number, loss }
}

// Notes that what was taken on this trip has arrived. The news may come after a later trip began.
pub fn Receipts.note_arrival(edit self, trip: Trip) {
  if @receipts.entries.get(trip.worker) is some(receipt) and receipt.trip_number <= trip.number {
    _ = @receipts.remove(trip.worker)
  }
}

// Returns whatever this worker took and never delivered.
pub fn Receipts.write_off(edit self, worker: WorkerId) -> Loss<K>? {
  Receipt { loss, .. } = try @receipts.remove(worker)
  loss
}
