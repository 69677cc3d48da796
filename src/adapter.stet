// The bench adapter's protocol, which README.md describes. A request and its reply are one line
// each, and begin with the same tag.
import system { FsError }
import tasks
import ./replies { Replies }

pub type Baud = Int where it > 0

pub port Serial {
  open(device: Path, baud: Baud) reads device, writes device -> opened | failed(FsError)
  write_line(line: Str) within forever -> sent | closed
  read_line() within forever -> line(List<u8>) | closed
  close()
}

pub type Adapter { device: Path, baud: Baud, replies: Replies }

pub fn Adapter.new(take device: Path, baud: Baud) -> Adapter {
  Adapter { device, baud, replies: Replies.new() }
}

pub type Problem = cannot_open(FsError) | disconnected | no_reply | garbled | refused(Text)

pub Problem is Shown {
  fn text(self) -> Text {
    match self {
      :cannot_open(:invalid) => "the adapter's device isn't a serial line that runs at this speed"
      :cannot_open(reason) => "can't open the adapter's serial line: {reason}"
      :disconnected => "the adapter was disconnected"
      :no_reply => "the adapter didn't reply; check its cable and --baud"
      :garbled => "the adapter's reply was garbled"
      :refused(reason) => "the adapter reported an error: {reason}"
    }
  }
}

const max_shift_bits = 256

// No request or reply is longer, apart from an error's text.
const max_line_bytes = max_shift_bits + 20

// Holds the line only while `work` runs, so that the adapter can be unplugged between scans.
pub fn Adapter.while_open<R: Owned, E>(
  edit self,
  work: fn(edit Adapter) -> R fails E | Problem,
) -> R {
  if Serial.open(@device, @baud) is :failed(reason) { fail Problem.cannot_open(reason) }
  outcome = work(edit self) catch problem {
    Serial.close()
    fail problem
  }

  Serial.close()
  outcome
}

// One pass through the chain: a capture, and then a shift for each bit of the input. Returns the
// bit that came out at each shift.
pub fn Adapter.pass(edit self, input: [Bool]) -> List<Bool> {
  claim if succeeds { result.size == input.size }

  // A request that went wrong is never passed over.
  claim if succeeds { Adapter.request never failed }

  {
    @capture()
    @shift(input)
  } catch problem {
    @replies.note_failed_request()
    fail problem
  }
}

// Has every device load its identity or its bypass bit into the chain.
fn Adapter.capture(edit self) {
  if not @request("CAPTURE").is_empty() { fail Problem.garbled }
}

pub fn digits(bits: [Bool]) -> Text {
  bits.map(bit => if bit { "1" } else { "0" }).join("")
}

fn Adapter.shift(edit self, input: [Bool]) -> List<Bool> {
  var output = List<Bool>()
  for chunk in input.chunks(max_shift_bits) {
    reply = @request("SHIFT {digits(chunk)}")
    if reply.size != chunk.size or reply.any(digit => digit is not '0' | '1') {
      fail Problem.garbled
    }

    output.extend(reply.map(digit => digit == '1'))
  }

  output
}

// Two seconds for the adapter, after a request and a reply have crossed at ten bits a byte.
fn Adapter.timeout(self) -> Duration { 2s + 1s * (2 * max_line_bytes * 10) / @baud }

// Returns what follows OK in the reply. A request is never repeated, since a shift whose reply was
// lost has still moved the chain.
fn Adapter.request(edit self, command: Str) -> List<u8> {
  // The tag is random, so that a late reply can't be taken for this one, even from an earlier run.
  tag = Random.below(1 << 32).hex(8)
  reply = tasks.limit_waits(@timeout(), () => @exchange(tag, command))
  (status, rest) = reply.cut(' ')
  if status == "ERR".bytes { fail Problem.refused((rest else []).utf8_lossy()) }
  if status != "OK".bytes { fail Problem.garbled }
  copy (rest else [])
}

fn Adapter.exchange(edit self, tag: Str, command: Str) -> List<u8> {
  match Serial.write_line("{tag} {command}") {
    :sent => {}
    :closed | :malformed => fail Problem.disconnected
    :timed_out | :canceled => fail Problem.no_reply
  }

  loop {
    match Serial.read_line() {
      :line(line) => if @replies.accept(line, tag) is some(reply) { return reply }
      :closed | :malformed => fail Problem.disconnected
      :timed_out | :canceled => fail Problem.no_reply
    }
  }
}
