// These tests try the retries against a fake adapter. Those of whole commands are in scenes/.
import clock { FakeRandom }
import ./adapter { Serial }
import ./bench { Bench, Fate, Turn, adapter_on_bench, after, gone_quiet }
import ./fake_chain { View }

with Serial = Bench {}

fn measure_up_to(max_bits: MaxBits) -> Measurement {
  var on_line = adapter_on_bench()
  measure(edit on_line, max_bits)
}

fn read_up_to(max_bits: MaxBits) -> List<Bool> { measure_up_to(max_bits).agreed_reading() }

table Miss | fate: Fate         | problem: Problem {
  dropped  | :dropped           | :no_reply
  lost     | :reply_lost        | :no_reply
  late     | :reply_late        | :no_reply
  garbled  | :replied("O?K")    | :garbled
  too_long | :replied("OK 0 0") | :garbled
}

// Each try makes at least six requests, so a miss that comes after fewer always happens.
type Answered = Int where 0 <= it < 6
data Try { answered: Answered, miss: Miss }
type Tries = List<Try> where it.size <= 3

fn fates_of(tries: [Try]) -> List<Fate> {
  tries.flat_map(one => after(one.answered, one.miss.fate))
}

// FakeRandom's tags differ, as real ones do. Generated ones often repeat, as in the next test.
test "two misses of any kind, anywhere, change nothing, and a third is an error" (
  captured: List<Bool>,
  spare_bits: u8,
  tries: Tries,
) with Random = FakeRandom.new() {
  Serial.turns = List.filled(2, Turn { view: :bits(captured), fates: fates_of(tries) })
  max_bits = captured.size + spare_bits
  if tries is [_, _, third] {
    expect read_up_to(max_bits) fails Problem(third.miss.problem)
    expect measure_up_to(max_bits) fails Problem(third.miss.problem)
  } else {
    expect read_up_to(max_bits) == captured
    expect measure_up_to(max_bits).length == captured.size
  }

  expect Console.print.calls.size == 2 * min(tries.size, 2)
  expect not Serial.is_open
}

test "a late reply never changes a reading, even if a tag repeats" (
  captured: List<Bool>,
  spare_bits: u8,
  tries: Tries,
) {
  Serial.turns = [Turn { view: :bits(captured), fates: fates_of(tries) }]
  bits = read_up_to(captured.size + spare_bits) catch Problem(_) {
    expect tries.size == 3 or tries.any(one => one.miss is :late)
    expect Console.print.calls.size == 2
    return
  }

  expect bits == captured
}

test "a late shift's reply that has the next capture's tag counts as another miss"
    with Random = FakeRandom.new() {
  for tag in [1, 2, 2] { Random.below.answer_next(tag) }
  Serial.turns = [Turn { view: :bits([true, false]), fates: after(1, :reply_late) }]
  expect read_up_to(100) == [true, false]
  expect Console.print.calls.size == 2
}

// If only the request or its pass were repeated, both readings could find the same bit left there.
test "a miss at any request doesn't hide a bit that isn't loaded" {
  view = View.dead_cell(List.filled(300, false), each(0, 150, 299))
  Serial.turns = [Turn { view, fates: after(each(0..10), each(Miss.all).fate) }]
  expect read_up_to(300) fails chain.Problem.readings_differ
  expect Console.print.calls.size == 1
}

test "a quiet adapter gets three requests, and the usual time for each" {
  Serial.turns = [Turn { fates: gone_quiet }]
  started = Clock.monotonic()
  expect read_up_to(100) fails Problem.no_reply
  expect 6s <= Clock.monotonic() - started < 6.2s
  expect Serial.write_line.calls.size == 3
}

test "a line that can't be opened isn't retried" {
  Serial.open.answer_next(:failed(:missing))
  expect read_up_to(100) fails Problem.cannot_open(:missing)
  expect Console.print never called
}

test "a line that's disconnected isn't retried" {
  if each(true, false) {
    Serial.write_line.answer_next(:closed)
  } else {
    Serial.read_line.answer_next(:closed)
  }

  expect read_up_to(100) fails Problem.disconnected
  expect Console.print never called
}

test "no trouble with the chain is retried" {
  Serial.turns = [Turn { view: :ignores_captures(List.filled(each(50, 101, 200), false)) }]
  expect read_up_to(100) fails chain.Problem(_)
  expect Console.print never called
}
