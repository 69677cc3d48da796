import ./adapter { Serial }
import ./bench { Bench, adapter_on_bench }

with Serial = Bench { is_open: true }

fn scan(max_bits: Size) -> List<Bool> {
  read_codes(adapter_on_bench, measure(adapter_on_bench, max_bits))
}

test "a chain is measured and read, whatever it holds" (captured: List<Bool>, spare_bits: u8) {
  Serial.captured = captured
  expect scan(captured.size + spare_bits) == captured
}

test "an identity that equals the pattern doesn't shorten the chain" {
  Serial.captured = zeros(each(0, 1)) + pattern + pattern + zeros(3)
  expect measure(adapter_on_bench, 100) == Serial.captured.size
}

test "a chain with no devices has no length" { expect measure(adapter_on_bench, 100) == 0 }

test "a chain that's too long isn't given a length" {
  Serial.captured = zeros(101)
  expect scan(100) fails Problem.no_return
  Serial.captured = zeros(200)
  expect scan(100) fails Problem.stuck(false)
  Serial.captured = zeros(100) + pattern + [true]
  expect measure(adapter_on_bench, 100) fails Problem.unsteady
}

test "an output that's stuck is reported" {
  level = each(false, true)
  Serial.stuck_at = level
  expect scan(100) fails Problem.stuck(level)
}

test "a chain that changes its length after it was measured isn't read" {
  Serial.captured = zeros(each(4, 6))
  expect read_codes(adapter_on_bench, 5) fails Problem.unsteady
}

test "one wrong bit never changes a reading" {
  Serial.captured = bench.bits_of([:bypass, :identity(0x4BA0_0477), :bypass])
  flipped = each(0..244)
  Serial.flipped_shift = flipped
  reading = scan(40) catch Problem(_) {
    expect flipped >= 40  // What's flushed out isn't looked at.
    return
  }

  expect flipped < 40 and reading == Serial.captured and Serial.shifts == 244
}
