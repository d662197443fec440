// Ranks steps by positional weight: a step's own time, plus the time of every step that depends on
// it, directly or not.

import ./job { Job }

// These only serve to show that no sum overflows, so they're generous.
const max_entry: i128 = 64 * i128(Int.max_value())
const max_batch_total: i128 = 8 * max_entry

// Returns all the steps, heaviest first. Steps of equal weight stay in the caller's order.
pub fn heaviest_first(job: Job) -> List<Size> {
  claim is_ranking(result, job)

  weights = positional_weights(job)
  var steps = List.filled_by(job.step_count(), step => Size(step))
  steps.sort_with((a, b) => weights[a] > weights[b])
  steps
}

// A step that's reached by two paths has to count once, so the weights of followers can't just be
// added up. Keeping each step's whole set of dependents would take quadratic memory, so this goes
// through the steps in batches of 64, and keeps one word for each step.
fn positional_weights(job: Job) -> List<i128> {
  claim result.size == job.times.size
  claim never panics

  order = job.dependency_order
  var weights = List.filled(order.size, i128(0))

  // For each step, a bit for each step of the batch that counts toward its weight.
  var counted = List.filled(order.size, u64(0))
  for start in 0..order.size by 64 {
    invariant every weight in weights { 0 <= weight <= start * max_batch_total }

    end = min(start + 64, order.size)
    batch = order[start..end]
    totals = SubsetTotals.new(batch.map(step => job.times[step]))
    for bit, step in batch { counted[step] = u64(1) << bit }

    // Going backward, a step has all its bits by its turn. It leaves 0 for the next batch.
    spec before = weights
    for at, step in reverse order[..end] {
      // A batch adds to each weight just once, which is why none overflows.
      invariant every other, weight in weights { 0 <= weight <= before[other] + max_batch_total }
      invariant every other in order[..at] { weights[other] == before[other] }

      bits = replace(edit counted[step], 0)
      if bits == 0 { continue }
      weights[step] += totals.total(bits)
      for need in job.needs[step] { counted[need] |= bits }
    }
  }

  weights
}

// Adds up any subset of 64 times in eight lookups, with a table for each byte of the subset's bits.
type SubsetTotals { by_byte: [[i128; 256]; 8] }
  claim every totals in @by_byte {
    every total in totals { 0 <= total <= max_entry }
  }

fn SubsetTotals.new(times: [Int]) -> SubsetTotals {
  require times.size <= 64
  proved require every time in times { time >= 0 }
  claim never panics

  var by_byte = [[i128(0); 256]; 8]
  for at, time in times {
    invariant every row in by_byte {
      every total in row { 0 <= total <= at * Int.max_value() }
    }

    edit totals = by_byte[at / 8]
    bit = 1 << (at % 8)
    for lower_bits in 0..bit {
      invariant every subset, total in totals {
        0 <= total <= (at + Int(subset >= bit)) * Int.max_value()
      }

      totals[bit + lower_bits] = totals[lower_bits] + time
    }
  }

  SubsetTotals { by_byte }
}

fn SubsetTotals.total(self, bits: u64) -> i128 {
  claim 0 <= result <= max_batch_total
  claim never panics

  var total = i128(0)
  for at, byte in bits.le_bytes() { total += @by_byte[at][byte] }
  total
}

// Whether it has each of the job's steps once.
pub spec fn is_ranking(steps: [Size], job: Job) -> Bool {
  steps.size == job.times.size
    and (every step in 0..steps.size { steps.has(step) })
    and every step in steps { step < steps.size }
}
