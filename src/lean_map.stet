// A map with an entry for each worker or caller, which gives back its room when a crowd has gone.

import ./peak { Peak }

// A map that has held no more than this keeps its room. It's less than for other collections, since
// every shelf has its own maps.
const small_size = 8

pub type LeanMap<K: Key + Copy + Owned, V: Owned> {
  pub entries: Map<K, V> = Map(),
  peak: Peak = Peak.new(),
}

pub fn LeanMap.new() -> LeanMap<K, V> { LeanMap {} }

pub fn LeanMap.remove(edit self, key: K) -> V? {
  value = try @entries.swap_remove(key)
  if @peak.has_fallen_to(@entries.size, small_size: small_size) { @entries.shrink_to_fit() }
  value
}
