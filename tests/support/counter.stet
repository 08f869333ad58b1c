// A count that several threads share. Make a locked port from it.

pub port type Counter { value: Int = 0 }

pub fn Counter.new() -> Counter { Counter {} }

// Returns the new total.
pub fn Counter.add(edit self, amount: Int) -> Int {
  @value += amount
  @value
}

pub fn Counter.total(self) -> Int { @value }
