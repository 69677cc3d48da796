import ./adapter { Serial }
import ./bench { Bench, adapter_on_bench }

with Serial = Bench { is_open: true }

test "a chain is measured and read, whatever it holds" (captured: List<Bool>, spare_bits: u8) {
  Serial.captured = captured
  expect scan(adapter_on_bench, captured.size + spare_bits) == captured
}

test "an identity that equals the pattern doesn't shorten the chain" {
  Serial.captured = zeros(each(0, 1)) + pattern + pattern + zeros(3)
  expect measure(adapter_on_bench, 100) == Serial.captured.size
}

test "a chain with no devices has no length" { expect measure(adapter_on_bench, 100) == 0 }

test "a chain that's too long isn't given a length" {
  Serial.captured = zeros(101)
  expect scan(adapter_on_bench, 100) fails Problem.no_return
  Serial.captured = zeros(200)
  expect scan(adapter_on_bench, 100) fails Problem.stuck(false)
  Serial.captured = zeros(100) + pattern + [true]
  expect measure(adapter_on_bench, 100) fails Problem.unsteady
}

test "an identity that's left in a chain that's too long doesn't pass for the pattern" {
  max_bits = each(0, 32, 100)
  lookalike = each(pattern, pattern.map(bit => not bit), zeros(32))
  gap = each(0, 1, 7)
  Serial.captured = (zeros(gap) + lookalike + zeros(max_bits))[..max_bits] + zeros(gap) + pattern
  expect measure(adapter_on_bench, max_bits) fails Problem(_)
  expect scan(adapter_on_bench, max_bits) fails Problem(_)
}

test "a chain that ignores a capture isn't read as bypass devices" {
  Serial.chain = pattern + zeros(1)
  Serial.ignores_capture = true
  expect scan(adapter_on_bench, 100) fails Problem.unsteady
  expect measure(adapter_on_bench, 100) == 33
}

test "an output that's stuck is reported" {
  level = each(false, true)
  Serial.stuck_at = level
  expect scan(adapter_on_bench, 100) fails Problem.stuck(level)
}

test "a chain that changes its length after it was measured isn't read" {
  Serial.captured = zeros(each(4, 6))
  expect read_twice(adapter_on_bench, 5) fails Problem.unsteady
}

test "one wrong bit never changes a reading" {
  Serial.captured = bench.bits_of([:bypass, :identity(0x4BA0_0477), :bypass])
  flipped = each(0..244)
  Serial.flipped_shift = flipped
  reading = scan(adapter_on_bench, 40) catch Problem(_) {
    expect flipped >= 40  // What's flushed out isn't looked at.
    return
  }

  expect flipped < 40 and reading == Serial.captured and Serial.shifts == 244
}
