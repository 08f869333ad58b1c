// Says what to do if a worker is stopped while it carries turns between the board and a shelf.
//
// A job can't be copied, so those that it carries are lost. But a key can. Whichever place the
// turns leave keeps a receipt until they've arrived, from which their keys are freed and their jobs
// counted.

import ./lean_map { LeanMap }
import ./roster { Trip, WorkerId }
import ./schedule { Report }
import ./turns { Turns }

type Receipt<K: Owned> {
  trip_number: Int,
  keys: List<K> = [],
  done_count: Int = 0,
  abandoned_count: Int = 0,
}

fn Receipt.add_turns<K: Copy + Owned, J: Owned>(edit self, turns: Turns<K, J>) {
  turns.copy_keys_to(edit @keys)
  @abandon(turns.job_count())
}

fn Receipt.abandon(edit self, job_count: Int) {
  @done_count += job_count
  @abandoned_count += job_count
}

pub type Receipts<K: Copy + Owned> { receipts: LeanMap<WorkerId, Receipt<K>> = LeanMap.new() }

pub fn Receipts.new() -> Receipts<K> { Receipts {} }

pub fn Receipts.keep_for_batch<K, J: Owned>(edit self, trip: Trip, batch: Turns<K, J>) {
  var receipt = Receipt<K> { trip_number: trip.number }
  receipt.add_turns(batch)
  @receipts.entries[trip.worker] = receipt
}

pub fn Receipts.keep_for_report<K, J: Owned>(edit self, trip: Trip, report: Report<K, J>) {
  var receipt = Receipt<K> {
    trip_number: trip.number,
    done_count: report.done_count,
    abandoned_count: report.abandoned_count,
  }

  for keys in report.finished_keys { receipt.keys.extend(keys) }
  for turns in report.unfinished { receipt.add_turns(turns) }
  for pause in report.pauses {
    receipt.keys.extend(pause.turn.keys)
    receipt.abandon(pause.turn.jobs.size)
  }

  @receipts.entries[trip.worker] = receipt
}

// Notes that what was taken on this trip has arrived. The news may come after a later trip began.
pub fn Receipts.note_arrival(edit self, trip: Trip) {
  if @receipts.entries.get(trip.worker) is some(receipt) and receipt.trip_number <= trip.number {
    _ = @receipts.remove(trip.worker)
  }
}

// Returns a report in place of whatever this worker took and never delivered.
pub fn Receipts.write_off<K, J: Owned>(edit self, worker: WorkerId) -> Report<K, J>? {
  Receipt { keys, done_count, abandoned_count, .. } = try @receipts.remove(worker)
  Report { done_count, abandoned_count, finished_keys: [keys] }
}
