import ./bench { Bench, Turn, adapter_on_bench }

const captured: List<Bool> = [true, false, true]

with Serial = Bench { turns: [Turn { view: :bits(captured) }] }

fn capture_and_shift(input: [Bool]) -> List<Bool> {
  var adapter = adapter_on_bench()
  adapter.while_open((edit opened) => opened.pass(input))
}

test "a shift of any length gives the captured bits, and then its own" {
  input = List.filled_by(each(0, 1, 256, 257, 600), at => at % 3 == 0)
  expect capture_and_shift(input) == (captured + input)[..input.size]
  expect not Serial.is_open
}

test "a reply that comes too late isn't taken for a later request's" {
  Serial.turns[0].fates = [:reply_late]
  expect capture_and_shift([false]) fails Problem.no_reply

  Serial.unread.push("adapter v2 ready")
  expect capture_and_shift([false, false]) == [true, false]
}

test "a reply that isn't one bit for each shift is garbled" {
  reply = each("OK 0", "OK 011", "OK 0x", "OK", "", "SHIFT 00", "OKAY 00")
  Serial.turns[0].fates = [:replied(reply)]
  var adapter = adapter_on_bench()
  expect adapter.while_open((edit opened) => opened.shift([false, false])) fails Problem.garbled
  expect not Serial.is_open
}

test "the adapter's own error is passed on" {
  Serial.turns[0].fates = [:replied("ERR board has no power")]
  expect capture_and_shift([]) fails Problem.refused("board has no power")
}

test "a line that's missing or unplugged is reported" {
  Serial.open.answer_next(:failed(:missing))
  expect capture_and_shift([]) fails Problem.cannot_open(:missing)
  Serial.write_line.answer_next(:closed)
  expect capture_and_shift([]) fails Problem.disconnected
  Serial.read_line.answer_next(:closed)
  expect capture_and_shift([]) fails Problem.disconnected
}

test "a slow line gets longer to reply" {
  expect Adapter.new("tty", 300).timeout() > 20s
  expect adapter_on_bench().timeout() < 3s
}
