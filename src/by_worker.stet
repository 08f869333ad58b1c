// A map from workers' ids, which gives back its room when a crowd of them has gone.

import ./peak { Peak }

// No two workers ever have the same id.
pub type WorkerId = Int

pub type ByWorker<V: Owned> { pub entries: Map<WorkerId, V> = Map(), peak: Peak = Peak.new() }

pub fn ByWorker.new() -> ByWorker<V> { ByWorker {} }

pub fn ByWorker.remove(edit self, worker: WorkerId) -> V? {
  value = try @entries.swap_remove(worker)
  if @peak.has_fallen_to(@entries.size) { @entries.shrink_to_fit() }
  value
}
