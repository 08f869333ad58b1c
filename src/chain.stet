// A queue that allocates nothing until it has two items. With a million keys, most chains are that
// short, and following a pointer to each would cost a cache miss under the board's lock.

import ./peak { Peak }

pub type Chain<T: Owned> = empty | one(T) | many(Box<Items<T>>)

// This is freed as soon as it's empty.
pub type Items<T: Owned> { queue: Deque<T>, peak: Peak }

pub fn Chain.first(self) -> read T? {
  match self {
    :empty => none
    :one(item) => item
    :many(items) => try items.queue.first()
  }
}

pub fn Chain.last(self) -> read T? {
  if self is :many(items) { try items.queue.last() } else { @first() }
}

pub fn Chain.push(edit self, take item: T) {
  if edit self is :many(items) { return items.queue.push_back(item) }
  self = if @pop() is some(first) {
    :many(Box.of(Items { queue: Deque.of([first, item]), peak: Peak.new() }))
  } else {
    :one(item)
  }
}

pub fn Chain.pop(edit self) -> T? {
  if edit self is :many(items) {
    item = items.queue.pop_front()
    if items.peak.has_fallen_to(items.queue.size) { items.queue.shrink_to_fit() }
    if items.queue.is_empty() { self = :empty }
    return item
  }

  if replace(edit self, :empty) is :one(item) { item } else { none }
}

test "a chain agrees with a plain list" (pushes: List<Bool>) {
  var chain = Chain<Int>.empty, model = List<Int>()
  for number, is_push in pushes {
    if is_push {
      chain.push(number)
      model.push(number)
    } else {
      expect chain.pop() == if model.is_empty() { none } else { some(model.remove(0)) }
    }

    expect chain.first() == model.first() and chain.last() == model.last()
    expect (chain is :empty) == model.is_empty()
  }
}
