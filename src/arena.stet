// Keeps values in one list, where others can point to them by position. Unlike a Box, a position
// can be prefetched.

import ./peak { is_oversized }

// The free slots form a stack.
type Slot<T: Owned> = used(T) | free(Size?)

pub type Arena<T: Owned> {
  slots: List<Slot<T>> = [],
  first_free: Size? = none,
  pub readonly size: Size = 0,
}
  claim @size == @slots.count(slot => slot is :used(_))
  claim is_stack(@slots, @first_free)

// Each free slot leads to another, if to any, and nothing else leads there.
spec fn is_stack<T: Owned>(slots: [Slot<T>], top: Size?) -> Bool {
  (if top is some(at) { slots.get(at) is some(:free(_)) }) and every i in 0..slots.size {
    if slots[i] is :free(some(next)) {
      slots.get(next) is some(:free(_)) and top != next and every j in 0..slots.size {
        if slots[j] is :free(some(other)) { i == j or other != next }
      }
    }
  }
}

// What each position holds.
pub spec fn Arena.get(self, position: Int) -> T? {
  if 0 <= position < @slots.size and @slots[position] is :used(value) { value } else { none }
}

pub spec fn Arena.has(self, position: Int) -> Bool { @get(position) is not none }

pub fn Arena.new() -> Arena<T> {
  claim result.size == 0 and result.slot_count() == 0

  Arena {}
}

// Returns the position that `add` will use next.
pub inline fn Arena.next_position(self) -> Size {
  claim not @has(result) and result <= @slot_count()

  @first_free else @slots.size
}

pub inline fn Arena.add(edit self, take value: T) {
  spec added = (old self).next_position()

  claim @get(added) == old value and @slot_count() == max((old self).slot_count(), added + 1)
  claim every other: Int { other == added or @get(other) == (old self).get(other) }

  @size += 1
  at = @first_free else return @slots.push(:used(value))
  :free(next) = replace(edit @slots[at], :used(value)) else panic("a free slot is in use")
  @first_free = next
}

pub inline fn Arena.at(self, position: Int) -> edit T {
  if edit @slots[position] is :used(value) { value } else { panic("a position is stale") }
}

pub inline fn Arena.is_used(self, position: Int) -> Bool { @slots[position] is :used(_) }

pub inline fn Arena.prefetch(self, position: Int) { @slots.prefetch(position) }

pub inline fn Arena.remove(edit self, position: Int) -> T {
  claim (old self).get(position) == result and not @has(position)
  claim every other: Int { other == position or @get(other) == (old self).get(other) }
  claim @slot_count() == (old self).slot_count()

  :used(value) =
    replace(edit @slots[position], :free(@first_free)) else panic("a position is stale")
  @first_free = position
  @size -= 1
  value
}

pub fn Arena.slot_count(self) -> Size { @slots.size }

// `scan_size` is how many other items the caller would have to visit to follow the moves. A small
// arena isn't compacted beside many of those, or that cost could be paid every few removals.
pub fn Arena.is_worth_compacting(self, scan_size: Size) -> Bool {
  is_oversized(@slots.size, @size) and 8 * @slots.size >= scan_size
}

// Moves the last values into the gaps before them, and frees the room that's left. The caller must
// then pass every position that it has kept through the result.
pub fn Arena.compact(edit self) -> Moves {
  claim @slot_count() == @size == old @size == result.sources.size

  // Each value is where the moves say, and no position has anything else.
  claim every source: Int {
    if (old self).has(source) {
      to = result.target(source)
      0 <= to < @size and result.sources[to] == source
    }
  }

  claim every to in 0..@size {
    source = result.sources[to]
    @has(to) and @get(to) == (old self).get(source) and result.target(source) == to
  }

  var gap = 0, targets = List.filled(@slots.size - @size, Size(0))
  spec var sources = range_list(0, @size)
  for i in 0..targets.size {
    invariant @size == @slots.count(slot => slot is :used(_)) and sources.size == @size
    invariant 0 <= gap <= @size and every j in 0..gap { @slots[j] is :used(_) }
    invariant every j in @size..@size + i { @slots[j] is :free(_) }
    invariant every j in @size + i..@slots.size { @slots[j] == old @slots[j] }
    invariant every to in 0..@size {
      source = sources[to]
      if source == to {
        @slots[to] == old @slots[to]
      } else {
        @size <= source < @size + i
          and targets[source - @size] == to
          and @slots[to] == old @slots[source]
          and @slots[to] is :used(_)
          and old @slots[to] is :free(_)
      }
    }

    // Each value that has moved is at its target.
    invariant every j in 0..i {
      if old @slots[@size + j] is :used(_) {
        targets[j] < @size and sources[targets[j]] == @size + j
      }
    }

    if @slots[@size + i] is :free(_) { continue }
    proof has_gap(@slots, @size, @size + i)
    while @slots[gap] is :used(_) { gap += 1 }

    @slots.swap(gap, @size + i)
    targets[i] = gap
    spec sources = sources.with_item_at(gap, @size + i)
  }

  @slots.truncate(@size)
  @slots.shrink_to_fit()
  @first_free = none
  Moves { first_moved: @size, targets, sources: proof_only(sources) }
}

proof fn has_gap<T: Owned>(slots: [Slot<T>], size: Int, beyond: Int) {
  require size == slots.count(slot => slot is :used(_)), 0 <= size <= beyond < slots.size
  require slots[beyond] is :used(_)
  claim any j in 0..size { slots[j] is :free(_) }

  prove slots[size..].count(slot => slot is :used(_)) > 0
}

// Where a compaction put the values from `first_moved` on.
pub type Moves {
  first_moved: Size,
  targets: List<Size>,
  // Where the value at each position came from.
  pub readonly sources: ProofOnly<List<Int>>,
}

pub spec fn Moves.target(self, position: Int) -> Int {
  if position < @first_moved { position } else { @targets.get(position - @first_moved) else 0 }
}

pub fn Moves.follow(self, edit position: Int) {
  claim position == @target(old position)

  if position >= @first_moved { position = @targets[position - @first_moved] }
}

type Step = add | remove(u8) | compact

test "an arena agrees with a plain list" (steps: List<Step>) {
  var arena = Arena<Int>.new(), model = List<(Int, Int)>()
  for number, step in steps {
    match step {
      :add => {
        model.push((arena.next_position(), number))
        arena.add(number)
      }
      :remove(pick) => if not model.is_empty() {
        (position, value) = model.remove(Int(pick) % model.size)
        expect arena.remove(position) == value
      }
      :compact => {
        moves = arena.compact()
        for edit entry in model { moves.follow(edit entry.0) }
        expect arena.slots.size == model.size
      }
    }

    expect arena.size == model.size and model.all(((at, value)) => arena.at(at) == value)
  }
}
