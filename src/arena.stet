// Keeps values in one list, where others can point to them by position. Unlike a Box, a position
// can be prefetched.

import ./peak { is_oversized }

// The free slots form a stack.
type Slot<T: Owned> = used(T) | free(Size?)

pub type Arena<T: Owned> {
  slots: List<Slot<T>> = [],
  first_free: Size? = none,
  pub readonly size: Size = 0,
}

pub fn Arena.new() -> Arena<T> { Arena {} }

// Returns the position that `add` will use next.
pub inline fn Arena.next_position(self) -> Size { @first_free else @slots.size }

pub inline fn Arena.add(edit self, take value: T) {
  @size += 1
  at = @first_free else return @slots.push(:used(value))
  :free(next) = replace(edit @slots[at], :used(value)) else panic("a free slot is in use")
  @first_free = next
}

pub inline fn Arena.at(self, position: Int) -> edit T {
  if edit @slots[position] is :used(value) { value } else { panic("a position is stale") }
}

pub inline fn Arena.prefetch(self, position: Int) { @slots.prefetch(position) }

pub inline fn Arena.remove(edit self, position: Int) -> T {
  :used(value) =
    replace(edit @slots[position], :free(@first_free)) else panic("a position is stale")
  @first_free = position
  @size -= 1
  value
}

pub fn Arena.slot_count(self) -> Size { @slots.size }

// `scan_size` is how many other items the caller would have to visit to follow the moves. A small
// arena isn't compacted beside many of those, or that cost could be paid every few removals.
pub fn Arena.is_worth_compacting(self, scan_size: Size) -> Bool {
  is_oversized(@slots.size, @size) and 8 * @slots.size >= scan_size
}

// Moves the last values into the gaps before them, and frees the room that's left. The caller must
// then pass every position that it has kept through the result.
pub fn Arena.compact(edit self) -> Moves {
  var gap = 0
  moves = Moves {
    first_moved: @size,
    targets: List.filled_by(@slots.size - @size, i => {
      if @slots[@size + i] is :free(_) { return 0 }
      while @slots[gap] is :used(_) { gap += 1 }
      @slots.swap(gap, @size + i)
      gap
    }),
  }

  @slots.truncate(@size)
  @slots.shrink_to_fit()
  @first_free = none
  moves
}

pub fn Arena.edit_each(edit self, f: fn(edit T)) {
  for edit slot in @slots {
    if edit slot is :used(value) { f(edit value) }
  }
}

// Where a compaction put the values from `first_moved` on.
pub type Moves { first_moved: Size, targets: List<Size> }

pub fn Moves.follow(self, edit position: Int) {
  if position >= @first_moved { position = @targets[position - @first_moved] }
}

type Step = add | remove(u8) | compact

test "an arena agrees with a plain list" (steps: List<Step>) {
  var arena = Arena<Int>.new(), model = List<(Int, Int)>()
  for number, step in steps {
    match step {
      :add => {
        model.push((arena.next_position(), number))
        arena.add(number)
      }
      :remove(pick) => if not model.is_empty() {
        (position, value) = model.remove(Int(pick) % model.size)
        expect arena.remove(position) == value
      }
      :compact => {
        moves = arena.compact()
        for edit entry in model { moves.follow(edit entry.0) }
        expect arena.slots.size == model.size
      }
    }

    expect arena.size == model.size and model.all(((at, value)) => arena.at(at) == value)
  }
}
