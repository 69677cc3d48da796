// Measures the chain and reads it, by shifting a known pattern through it.
import ./adapter { Adapter }

// It begins with a one, so it can't seem to return early from a chain that's full of zeros.
const pattern: List<Bool> = List.filled_by(32, at => ((0xB5C3_96E1 >> at) & 1) == 1)

// A measurement holds a few bytes for each bit that it looks for, and shifts twice as many bits. At
// this limit, that's over six minutes at 115,200 baud.
pub type MaxBits = Int where 0 <= it <= 1_000_000

pub type Problem = stuck(at_one: Bool) | no_return | unsteady | readings_differ

pub Problem is Shown {
  fn text(self) -> Text {
    match self {
      :stuck(true) =>
        "the pattern never returned, and the output is stuck at one; the chain may be open"
      :stuck(false) => "the pattern never returned, and the output stayed at zero; the chain may be open, shorted or longer than --max-bits"
      :no_return => "the pattern never returned; the chain may be noisy or longer than --max-bits"
      :unsteady => "the chain gave inconsistent bits; it may be noisy or longer than --max-bits"
      :readings_differ => "the two readings differ; the chain may be noisy, or a device may not load its code at a capture"
    }
  }
}

fn zeros(count: Size) -> List<Bool> { List.filled(count, false) }

spec fn returns_after(output: [Bool], shifts: Int) -> Bool {
  0 <= shifts <= output.size - pattern.size and output[shifts..shifts + pattern.size] == pattern
}

// Whether the output has the pattern after this many shifts, and zeros everywhere else.
spec fn returns_cleanly_after(output: [Bool], shifts: Int) -> Bool {
  returns_after(output, shifts) and every at, bit in output {
    if bit { shifts <= at < shifts + pattern.size }
  }
}

// `output` is what came out while the pattern, and then zeros, went into a chain full of zeros.
fn length_from(output: [Bool]) -> Size {
  // The length is the number of shifts after which the pattern first returns.
  claim if succeeds {
    returns_after(output, result)
      and every shifts in 0..result { not returns_after(output, shifts) }
  }

  // A sound chain is never refused, or given a length other than its own.
  claim every length: Size {
    if returns_cleanly_after(output, length) { succeeds and result == length }
  }

  length = first_return(output) else {
    if not output.has(true) { fail Problem.stuck(false) }
    if not output.has(false) { fail Problem.stuck(true) }
    fail Problem.no_return
  }

  if output[..length].has(true) or output[length + pattern.size..].has(true) {
    fail Problem.unsteady
  }

  length
}

fn first_return(output: [Bool]) -> Size? {
  for shifts in 0..output.size - pattern.size + 1 {
    if output[shifts..shifts + pattern.size] == pattern { return shifts }
  }

  none
}

// Whether a pass gave what a shift register would that held these bits: those, and then the input.
spec fn is_faithful(captured: [Bool], input: [Bool], output: [Bool]) -> Bool {
  output == (captured + input)[..input.size]
}

// Whether every pass so far was a faithful one, through a chain whose devices give these bits.
pub spec fn is_sound_chain(captured: [Bool]) -> Bool {
  every Adapter.pass(_, input) returned output { is_faithful(captured, input, output) }
}

// The same, except that the pass with this input may have given anything at all.
spec fn is_sound_but_for(captured: [Bool], spoiled_input: [Bool]) -> Bool {
  every Adapter.pass(_, input) returned output {
    input == spoiled_input or is_faithful(captured, input, output)
  }
}

// The chain's length in bits, and what its devices give at a capture. That's read twice, since one
// wrong bit in an identity would be blamed on a good device, and `reading` is none if they differ.
pub data Measurement { length: Size, reading: List<Bool>? }

pub fn Measurement.agreed_reading(take self) -> List<Bool> {
  claim if @reading is some(bits) { succeeds and result == bits } else { fails }

  @reading else fail Problem.readings_differ
}

// Fails if the chain is longer than `max_bits`.
pub fn measure(edit adapter: Adapter, max_bits: MaxBits) -> Measurement {
  // What's given is the chain's own, however long it is and whatever its devices hold.
  claim every captured: List<Bool> {
    if succeeds and is_sound_chain(captured) {
      result.length == captured.size and result.reading == captured
    }
  }

  // Only the adapter can keep a sound chain within the limit from being measured and read.
  claim every captured: List<Bool> {
    if is_sound_chain(captured) and captured.size <= max_bits { succeeds or Adapter.pass failed _ }
  }

  // No noise in one of the passes, however bad, gives a chain within the limit a wrong length or a
  // wrong reading.
  claim every captured: List<Bool>, spoiled_input: List<Bool> {
    if succeeds and is_sound_but_for(captured, spoiled_input) and captured.size <= max_bits {
      result.length == captured.size and (result.reading is none or result.reading == captured)
    }
  }

  claim if succeeds { result.length <= max_bits and Adapter.pass never failed }
  claim if succeeds and result.reading is some(bits) { bits.size == result.length }

  // The adapter's trouble is never put down to the chain.
  claim if fails Problem(_) { Adapter.pass never failed }

  length = apparent_length(edit adapter, max_bits)
  (first, second) = read_twice(edit adapter, length)
  Measurement { length, reading: if first == second { first } else { none } }
}

// A chain that's longer than `max_bits` isn't flushed, so one of its identities can pass for the
// pattern. The length can't be trusted until `read_twice` has confirmed it.
fn apparent_length(edit adapter: Adapter, max_bits: MaxBits) -> Size {
  claim every captured: List<Bool> {
    if is_sound_chain(captured) and captured.size <= max_bits {
      if succeeds { result == captured.size } else { Adapter.pass failed _ }
    }
  }

  flush = zeros(max_bits)
  input = flush + pattern + flush
  output = adapter.pass(input)
  prove every captured: List<Bool> {
    if is_faithful(captured, input, output) and captured.size <= max_bits {
      returns_cleanly_after(output[max_bits..], captured.size)
    }
  }

  length_from(output[max_bits..])
}

// The two inputs are opposites. No identity can pass for both, and a device that doesn't load its
// code at a capture gives zeros the first time and ones the second.
fn read_twice(edit adapter: Adapter, length: Size) -> (List<Bool>, List<Bool>) {
  input = pattern + zeros(length)
  first = read_once(edit adapter, length, input.map(bit => not bit))
  (first, read_once(edit adapter, length, input))
}

// The input follows the codes through the chain, and has to return after `length` shifts.
fn read_once(edit adapter: Adapter, length: Size, input: [Bool]) -> List<Bool> {
  output = adapter.pass(input)
  if output[length..] != input[..pattern.size] { fail Problem.unsteady }
  output[..length]
}
