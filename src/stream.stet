// Tells when callers are submitting so fast that a worker should keep out of their way.
//
// Each visit to the board stalls a caller for about as long as ten submissions take. So workers
// that are ahead of the callers, and come back for a job or two at a time, slow the whole executor
// by five times. It's better for them to linger a moment, while a batch builds up.

// Callers are streaming if they submit this many jobs between two visits of one worker.
pub const stream_size = 64

// How many jobs have to be submitted before workers linger again, once that has done no good. It
// doubles each time, so that callers who wait for each job's result lose next to nothing.
const min_gap = 256
const max_gap = 65_536

pub type Stream { lingers_from: Int = min_gap, gap: Int = min_gap }

pub fn Stream.new() -> Stream { Stream {} }

pub fn Stream.may_linger(self, submitted_count: Int) -> Bool { submitted_count >= @lingers_from }

// `arrived_count` is how many jobs were submitted while a worker lingered.
pub fn Stream.note_linger(edit self, submitted_count: Int, arrived_count: Int) {
  if arrived_count >= stream_size {
    @gap = min_gap
  } else if @may_linger(submitted_count) {
    @lingers_from = submitted_count + @gap
    @gap = min(2 * @gap, max_gap)
  }
}

test "workers seldom linger for callers that don't stream, and soon do again for those that do" {
  var stream = Stream.new(), linger_count = 0
  for submitted_count in 0..200_000 {
    if not stream.may_linger(submitted_count) { continue }
    stream.note_linger(submitted_count, 1)
    linger_count += 1
  }

  expect linger_count == 11

  stream.note_linger(300_000, stream_size)
  expect stream.may_linger(300_000)
  stream.note_linger(300_000, 0)
  expect not stream.may_linger(300_255) and stream.may_linger(300_256)
}
