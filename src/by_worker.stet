// A map from workers' ids, which gives back its room when a crowd of them has gone.

// A map that has held no more than this keeps its room. It's less than src/peak.stet allows, since
// every shelf has its own maps.
const small_size = 8

// No two workers ever have the same id.
pub type WorkerId = Int

pub type ByWorker<V: Owned> { pub entries: Map<WorkerId, V> = Map(), peak: Int = 0 }

pub fn ByWorker.new() -> ByWorker<V> { ByWorker {} }

pub fn ByWorker.remove(edit self, worker: WorkerId) -> V? {
  @peak = max(@peak, @entries.size)
  value = try @entries.swap_remove(worker)
  if @peak > small_size and @peak >= 4 * @entries.size {
    @entries.shrink_to_fit()
    @peak = @entries.size
  }

  value
}
