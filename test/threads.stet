// Checks the order of jobs on real threads, with a million documents. Each job knows what version
// each of its documents must have when its time comes, and panics if it finds another.

import cores
import keyorder { Outcome }
import random

const document_count = 1_000_000
const job_count = 2_000_000
const worker_count = 4
const stripe_count = 64

data Touch { document: Int, version: Int }
data Job { touches: List<Touch>, retries: Int }

locked port Jobs = keyorder.Executor<Int, Job>

// The document's number picks a stripe.
locked port Documents = Stripe { begin, end }
type Stripe { versions: Map<Int, Int> = Map(), in_use: Set<Int> = Set() }

fn Stripe.begin(edit self, document: Int, version: Int) {
  if @in_use.has(document) { panic("two jobs overlap on a document") }
  if (@versions.get(document) else 0) != version { panic("a job is out of order") }
  @in_use.add(document)
}

fn Stripe.end(edit self, document: Int, is_done: Bool) {
  @in_use.swap_remove(document)
  if is_done { @versions.increment(document) }
}

fn handle(edit job: Job) -> Outcome {
  for touch in job.touches { Documents.begin(touch.document, touch.version) }
  for touch in job.touches { Documents.end(touch.document, job.retries == 0) }
  if job.retries == 0 { return :done }
  job.retries -= 1
  :retry_after(50us)
}

// Most documents are seldom named, some often, and a few all the time.
fn pick_document(edit rng: random.Rng) -> Int {
  among = match rng.below(10) {
    0 => 4
    1..=2 => 1000
    else => document_count
  }

  rng.below(among)
}

// Returns the version that each document should end with.
fn submit_jobs() -> List<Int> {
  var rng = random.new(1), versions = List.filled(document_count, 0)
  for number in 0..job_count {
    // One job in the middle names every document.
    keys = if number == job_count / 2 {
      List.filled_by(document_count, document => document)
    } else {
      List.filled_by(if rng.below(5) == 0 { 3 } else { 1 }, _ => pick_document(edit rng))
    }

    touches = Set.of(keys).map(document => Touch { document, version: versions[document] })
    for touch in touches { versions[touch.document] += 1 }
    keyorder.submit(Jobs, keys, Job { touches, retries: if rng.below(1000) == 0 { 2 } else { 0 } })

    // This makes the workers run dry and sleep, thousands of times.
    if number < job_count / 10 and number % 100 == 0 { keyorder.wait_for_backlog(Jobs, 0) }
  }

  versions
}

fn main() {
  stripes = List.filled_by(stripe_count, _ => Stripe {})
  with Jobs = keyorder.new<Int, Job>(), Documents = stripes {
    cores.each(worker_count + 1, thread => {
      if thread > 0 { return keyorder.work(Jobs, handle) }
      versions = submit_jobs()
      keyorder.close(Jobs)
      keyorder.wait_for_backlog(Jobs, 0)

      // This catches a lost job that had none behind it.
      for document, version in versions { Documents.begin(document, version) }
    })

    if keyorder.active_key_count(Jobs) != 0 { panic("an idle key was kept") }
  }
}
