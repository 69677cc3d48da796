// Tries again when the adapter misses a reply.
import ./adapter { Adapter, Problem }
import ./chain { MaxBits, Measurement }

const max_retries = 2

// Measures whatever is between the input and the return lead.
//
// A retry starts again from the first request. One whose reply was missed may have moved the chain,
// and each reading relies on what the pass before it left there.
pub fn measure(edit adapter: Adapter, max_bits: MaxBits) -> Measurement {
  // Only a miss is retried, and only twice. A miss only ends it when there's no retry left.
  claim before chain.measure(_, _) {
    chain.measure never returned _
      and every chain.measure failed problem { problem is Problem(:no_reply | :garbled) }
  }

  claim chain.measure.calls.size <= 3
  claim if fails Problem(:no_reply | :garbled) { chain.measure.calls.size == 3 }

  adapter.while_open((edit opened) => {
    for _ in 0..max_retries {
      return chain.measure(edit opened, max_bits) catch Problem(:no_reply | :garbled) {
        Console.print("No good reply from the adapter; trying again.")
        continue
      }
    }

    chain.measure(edit opened, max_bits)
  })
}
