import sim
import ./adapter { Serial }
import ./bench { Bench, Fate, adapter_on_bench, after }
import ./fake_chain { FakeChain, Glitch, Mishap }
import ./reading { bits_of }

with Serial = Bench { is_open: true }

fn measure_up_to(max_bits: MaxBits) -> Size {
  var on_line = adapter_on_bench()
  measure(edit on_line, max_bits).length
}

fn scan_up_to(max_bits: MaxBits) -> List<Bool> {
  var on_line = adapter_on_bench()
  measure(edit on_line, max_bits).agreed_reading()
}

test "a chain is measured and read, whatever it holds" (captured: List<Bool>, spare_bits: u8) {
  Serial.chain.view = :bits(captured)
  expect scan_up_to(captured.size + spare_bits) == captured
}

test "an identity that equals the pattern doesn't shorten the chain" {
  captured = zeros(each(0, 1)) + pattern + pattern + zeros(3)
  Serial.chain.view = :bits(captured)
  expect measure_up_to(100) == captured.size
}

test "a chain with no devices has no length" { expect measure_up_to(100) == 0 }

test "a chain that's too long isn't given a length" {
  Serial.chain.view = :bits(zeros(101))
  expect scan_up_to(100) fails Problem.no_return
  Serial.chain.view = :bits(zeros(200))
  expect scan_up_to(100) fails Problem.stuck(false)
  Serial.chain.view = :bits(zeros(100) + pattern + [true])
  expect measure_up_to(100) fails Problem.unsteady
}

test "an identity that's left in a chain that's too long doesn't pass for the pattern" {
  max_bits = each(0, 32, 100)
  lookalike = each(pattern, pattern.map(bit => not bit), zeros(32))
  gap = each(0, 1, 7)
  flushed = (zeros(gap) + lookalike + zeros(max_bits))[..max_bits]
  Serial.chain.view = :bits(flushed + zeros(gap) + pattern)
  expect measure_up_to(max_bits) fails Problem(_)
  expect scan_up_to(max_bits) fails Problem(_)
}

test "a chain that ignores a capture isn't read as bypass devices" {
  Serial.chain.view = :ignores_captures(pattern + zeros(1))
  expect scan_up_to(100) fails Problem.readings_differ
  expect measure_up_to(100) == 33
}

test "an output that's stuck is reported" {
  level = each(false, true)
  Serial.chain.view = :stuck(level)
  expect scan_up_to(100) fails Problem.stuck(level)
}

test "a chain that changes its length after it was measured isn't read" {
  Serial.chain.view = :bits(zeros(each(4, 6)))
  var on_line = adapter_on_bench()
  expect read_twice(edit on_line, 5) fails Problem.unsteady
}

test "one wrong bit never changes a reading" {
  captured = bits_of([:bypass, :identity(0x4BA0_0477), :bypass])
  flipped = each(0..244)
  Serial.chain.view = :bits(captured)
  Serial.chain.mishap = Mishap { glitch: :flips_output, after_shifts: flipped }
  reading = scan_up_to(40) catch Problem(_) {
    expect flipped >= 40  // What's flushed out isn't looked at.
    return
  }

  expect flipped < 40 and reading == captured and Serial.chain.shifts == 244
}

// Pieces of a chain, among them those that look most like what's shifted in.
type Piece = bypass | pattern | opposite | ones | other(u32)
type Pieces = List<Piece> where it.size <= 4

fn bits_in(pieces: [Piece]) -> List<Bool> {
  pieces.flat_map(piece => match piece {
    :bypass => zeros(1)
    :pattern => pattern
    :opposite => pattern.map(bit => not bit)
    :ones => List.filled(32, true)
    :other(identity) => bits_of([:identity(identity | 1)])
  })
}

test "a chain is read just when it's within the limit" (pieces: Pieces, max_bits: u8) {
  captured = bits_in(pieces)
  Serial.chain.view = :bits(captured)
  if captured.size <= max_bits {
    expect measure_up_to(max_bits) == captured.size
    expect scan_up_to(max_bits) == captured
  } else {
    expect measure_up_to(max_bits) fails Problem(_)
    expect scan_up_to(max_bits) fails Problem(_)
  }
}

test "any bit that isn't loaded is put down to the capture" (pieces: Pieces, pick: u8) {
  captured = bits_in(pieces) + zeros(1)
  Serial.chain.view = :dead_cell(captured, Int(pick) % captured.size)
  expect measure_up_to(200) == captured.size

  _ = scan_up_to(200) catch Problem(problem) {
    expect problem.text().contains("capture") and not problem.text().contains("--max-bits")
    return
  }

  panic("the chain was read")
}

fn shifts_in_scan(length: Int, max_bits: Int) -> Int { 2 * max_bits + 2 * length + 3 * 32 }

// A mishap may be harmless, as when it only spoils what's flushed out.
fn expect_failure_or_truth(captured: [Bool], max_bits: Size, mishap: Mishap) {
  with Serial = Bench { is_open: true, chain: FakeChain { view: :bits(captured), mishap } } {
    reading = scan_up_to(max_bits) catch _ {
      expect Serial.chain.mishap is none  // It has happened.
      return
    }

    expect reading == captured
  }
}

test "no mishap changes a reading" (pieces: Pieces, spare_bits: u8, glitch: Glitch) {
  captured = bits_in(pieces)
  max_bits = captured.size + spare_bits
  after_shifts = Sim.below(shifts_in_scan(captured.size, max_bits))
  expect_failure_or_truth(captured, max_bits, Mishap { glitch, after_shifts })
}

test "no mishap at any shift changes the reading of a chain that looks like the pattern" {
  captured = bits_in(each([], [:bypass], [:bypass, :pattern], [:ones, :pattern]))
  glitch = each(Glitch.all)
  for after_shifts in 0..shifts_in_scan(captured.size, 64) {
    expect_failure_or_truth(captured, 64, Mishap { glitch, after_shifts })
  }
}

// Each pass is a capture, and a request for each 256 shifts.
fn requests_in_scan(length: Int, max_bits: Int) -> Int {
  3 + (2 * max_bits + 32).ceil_div(256) + 2 * (length + 32).ceil_div(256)
}

test "an error, a garbled reply or a lost one fails a scan, at any request" (
  pieces: Pieces,
  spare_bits: u8,
) {
  captured = bits_in(pieces)
  max_bits = captured.size + spare_bits
  Serial.chain.view = :bits(captured)
  for fate in [Fate.replied("ERR brownout"), :replied("OK ?"), :reply_lost] {
    for answered in 0..requests_in_scan(captured.size, max_bits) {
      Serial.fates = after(answered, fate)
      expect scan_up_to(max_bits) fails adapter.Problem(_)
      expect Serial.fates.is_empty()
    }
  }
}

test "a board that's swapped between the readings isn't read" (first: Pieces, second: Pieces) {
  Serial.chain.view = :swapped(bits_in(first), bits_in(second))

  length = bits_in(first).size
  last_pass = bits_in(second) + pattern + zeros(128)
  if last_pass[length..length + 32] != pattern {
    expect scan_up_to(128) fails Problem.unsteady
  } else if last_pass[..length] != bits_in(first) {
    expect scan_up_to(128) fails Problem.readings_differ
  } else {
    // No console can tell a board that gives the very same bits in the last pass.
    expect scan_up_to(128) == bits_in(first)
  }
}
