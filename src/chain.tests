import sim
import ./adapter { Serial }
import ./bench { Bench, Mishap, adapter_on_bench }
import ./reading { bits_of }

with Serial = Bench { is_open: true }

test "a chain is measured and read, whatever it holds" (captured: List<Bool>, spare_bits: u8) {
  Serial.captured = captured
  expect scan(adapter_on_bench, captured.size + spare_bits) == captured
}

test "an identity that equals the pattern doesn't shorten the chain" {
  Serial.captured = zeros(each(0, 1)) + pattern + pattern + zeros(3)
  expect measure(adapter_on_bench, 100) == Serial.captured.size
}

test "a chain with no devices has no length" { expect measure(adapter_on_bench, 100) == 0 }

test "a chain that's too long isn't given a length" {
  Serial.captured = zeros(101)
  expect scan(adapter_on_bench, 100) fails Problem.no_return
  Serial.captured = zeros(200)
  expect scan(adapter_on_bench, 100) fails Problem.stuck(false)
  Serial.captured = zeros(100) + pattern + [true]
  expect measure(adapter_on_bench, 100) fails Problem.unsteady
}

test "an identity that's left in a chain that's too long doesn't pass for the pattern" {
  max_bits = each(0, 32, 100)
  lookalike = each(pattern, pattern.map(bit => not bit), zeros(32))
  gap = each(0, 1, 7)
  Serial.captured = (zeros(gap) + lookalike + zeros(max_bits))[..max_bits] + zeros(gap) + pattern
  expect measure(adapter_on_bench, max_bits) fails Problem(_)
  expect scan(adapter_on_bench, max_bits) fails Problem(_)
}

test "a chain that ignores a capture isn't read as bypass devices" {
  Serial.chain = pattern + zeros(1)
  Serial.ignores_capture = true
  expect scan(adapter_on_bench, 100) fails Problem.readings_differ
  expect measure(adapter_on_bench, 100) == 33
}

test "an output that's stuck is reported" {
  level = each(false, true)
  Serial.stuck_at = level
  expect scan(adapter_on_bench, 100) fails Problem.stuck(level)
}

test "a chain that changes its length after it was measured isn't read" {
  Serial.captured = zeros(each(4, 6))
  expect read_twice(adapter_on_bench, 5) fails Problem.unsteady
}

test "one wrong bit never changes a reading" {
  Serial.captured = bits_of([:bypass, :identity(0x4BA0_0477), :bypass])
  flipped = each(0..244)
  Serial.mishap = :flips_output
  Serial.mishap_at = flipped
  reading = scan(adapter_on_bench, 40) catch Problem(_) {
    expect flipped >= 40  // What's flushed out isn't looked at.
    return
  }

  expect flipped < 40 and reading == Serial.captured and Serial.shifts == 244
}

// Pieces of a chain, among them those that look most like what's shifted in.
type Piece = bypass | pattern | opposite | ones | other(u32)
type Pieces = List<Piece> where it.size <= 4

fn bits_in(pieces: [Piece]) -> List<Bool> {
  pieces.flat_map(piece => match piece {
    :bypass => zeros(1)
    :pattern => pattern
    :opposite => pattern.map(bit => not bit)
    :ones => List.filled(32, true)
    :other(identity) => bits_of([:identity(identity | 1)])
  })
}

test "a chain is read just when it's within the limit" (pieces: Pieces, max_bits: u8) {
  captured = bits_in(pieces)
  Serial.captured = captured
  if captured.size <= max_bits {
    expect measure(adapter_on_bench, max_bits) == captured.size
    expect scan(adapter_on_bench, max_bits) == captured
  } else {
    expect measure(adapter_on_bench, max_bits) fails Problem(_)
    expect scan(adapter_on_bench, max_bits) fails Problem(_)
  }
}

test "any bit that isn't loaded is put down to the capture" (pieces: Pieces, pick: u8) {
  captured = bits_in(pieces) + zeros(1)
  Serial.captured = captured
  Serial.chain = captured
  Serial.dead_cell = Int(pick) % captured.size
  expect measure(adapter_on_bench, 200) == captured.size

  _ = scan(adapter_on_bench, 200) catch Problem(problem) {
    expect problem.text().contains("capture") and not problem.text().contains("--max-bits")
    return
  }

  panic("the chain was read")
}

fn shifts_in_scan(length: Int, max_bits: Int) -> Int { 2 * max_bits + 2 * length + 3 * 32 }

// A mishap may be harmless, as when it only spoils what's flushed out.
fn expect_failure_or_truth(captured: [Bool], max_bits: Size, mishap: Mishap, mishap_at: Int) {
  with Serial = Bench { is_open: true, captured, mishap, mishap_at } {
    reading = scan(adapter_on_bench, max_bits) catch _ {
      expect Serial.mishap is none  // It has happened.
      return
    }

    expect reading == captured
    if mishap is :reports_error | :garbles_reply | :falls_silent { expect Serial.mishap == mishap }
  }
}

test "no mishap changes a reading" (pieces: Pieces, spare_bits: u8, mishap: Mishap) {
  captured = bits_in(pieces)
  max_bits = captured.size + spare_bits
  at = Sim.below(shifts_in_scan(captured.size, max_bits))
  expect_failure_or_truth(captured, max_bits, mishap, at)
}

test "no mishap at any shift changes the reading of a chain that looks like the pattern" {
  captured = bits_in(each([], [:bypass], [:bypass, :pattern], [:ones, :pattern]))
  mishap = each(Mishap.all)
  for at in 0..shifts_in_scan(captured.size, 64) {
    expect_failure_or_truth(captured, 64, mishap, at)
  }
}

test "a board that's swapped between the readings isn't read" (first: Pieces, second: Pieces) {
  Serial.captured = bits_in(first)
  Serial.next_board = (2, bits_in(second))

  length = bits_in(first).size
  last_pass = bits_in(second) + pattern + zeros(128)
  if last_pass[length..length + 32] != pattern {
    expect scan(adapter_on_bench, 128) fails Problem.unsteady
  } else if last_pass[..length] != bits_in(first) {
    expect scan(adapter_on_bench, 128) fails Problem.readings_differ
  } else {
    // No console can tell a board that gives the very same bits in the last pass.
    expect scan(adapter_on_bench, 128) == bits_in(first)
  }
}
