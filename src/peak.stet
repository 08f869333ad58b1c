// Says when to shrink a collection, which would otherwise keep the room of its largest burst.

// A collection that has held no more than its `small_size` keeps its room, so light traffic never
// reallocates.
const usual_small_size = 256

// The most items that a collection has held since it was last shrunk.
pub type Peak { size: Int }

pub fn Peak.new() -> Peak { Peak { size: 0 } }

// Waiting until three quarters are gone makes the cost of shrinking constant for each removal.
pub fn is_oversized(peak: Int, size: Size, small_size: Size = usual_small_size) -> Bool {
  peak > small_size and peak >= 4 * size
}

// Call this after each removal, of one item or more, and shrink the collection if it returns true.
pub fn Peak.has_fallen_to(
  edit self,
  size: Size,
  removed_count: Size = 1,
  small_size: Size = usual_small_size,
) -> Bool {
  // A collection that isn't shrunk has at least a quarter of its peak, unless that was small.
  claim @size >= size and (@size <= small_size or @size < 4 * size)
  claim @size == if result { size } else { max(old @size, size + removed_count) }

  @size = max(@size, size + removed_count)
  if not is_oversized(@size, size, small_size) { return false }
  @size = size
  true
}

test "a burst is shrunk each time that it falls to a quarter, until it's small" {
  var peak = Peak.new(), shrunk_at = List<Int>()
  for size in reverse 0..4096 {
    if peak.has_fallen_to(size) { shrunk_at.push(size) }
  }

  expect shrunk_at == [1024, 256]
}
