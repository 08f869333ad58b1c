// A map with an entry for each worker or caller, which gives back its room when a crowd has gone.

// A map that has held no more than this keeps its room. It's less than src/peak.stet allows, since
// every shelf has its own maps.
const small_size = 8

pub type LeanMap<K: Key + Copy + Owned, V: Owned> { pub entries: Map<K, V> = Map(), peak: Int = 0 }

pub fn LeanMap.new() -> LeanMap<K, V> { LeanMap {} }

pub fn LeanMap.remove(edit self, key: K) -> V? {
  @peak = max(@peak, @entries.size)
  value = try @entries.swap_remove(key)
  if @peak > small_size and @peak >= 4 * @entries.size {
    @entries.shrink_to_fit()
    @peak = @entries.size
  }

  value
}
