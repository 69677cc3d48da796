// A fake adapter, with a board on it.
import io
import tasks
import ./adapter { Adapter, Baud, Serial }

pub const adapter_on_bench = Adapter { device: "tty", baud: 115_200 }

// Something that goes wrong in the middle of a scan.
pub type Mishap =
  | flips_output
  | flips_input
  | loses_clock
  | doubles_clock
  | sticks_at_zero
  | sticks_at_one
  | misses_capture
  | reports_error
  | garbles_reply
  | falls_silent

// What the return lead is given, wherever it is.
pub type View = bits(List<Bool>) | stuck(at_one: Bool) | trouble(Mishap)

// What becomes of one request.
pub type Fate =
  | answered
  | dropped     // It never reaches the adapter.
  | reply_lost  // It's carried out, as are those with the next two fates.
  | reply_late  // The reply comes just before the next request's.
  | replied(Text)
  | never_sent  // The test fails if it is.

// - `fates`: for each scan, probe or measure in turn, those of its first requests.
// - `views`: one for each scan, probe or measure, in turn. Once they run out, the last one stays.
// - `view_file`: has the bits to give instead, as digits, for a test that decides as it goes.
// - `captured`: what the devices load at a capture.
// - `stuck_at`: what the output always reads, if the chain is open or shorted.
// - `mishap`: happens at its first chance after `mishap_at` shifts, and is none from then on.
// - `ignores_capture`: whether the devices keep what was last shifted into them.
// - `dead_cell`: the one place in the chain that does so, if the rest don't.
// - `next_board`: after this many captures, the devices load these bits.
// - `next_reply`: replaces the next reply, after its tag.
pub data Bench {
  fates: List<List<Fate>> = [],
  views: List<View> = [],
  view_file: Path? = none,
  captured: List<Bool> = [],
  stuck_at: Bool? = none,
  mishap: Mishap? = none,
  mishap_at: Int = 0,
  ignores_capture: Bool = false,
  dead_cell: Size? = none,
  next_board: (Int, List<Bool>)? = none,
  next_reply: Text? = none,
  is_silent: Bool = false,
  is_open: Bool = false,
  captures: Int = 0,
  shifts: Int = 0,
  chain: List<Bool> = [],
  unread: List<Text> = [],
  next_fates: List<Fate> = [],
  late_reply: Text? = none,
}

fn Bench.happens(edit self, mishap: Mishap) -> Bool {
  if @mishap != mishap or @shifts < @mishap_at { return false }
  @mishap = none
  true
}

fn Bench.switch_to(edit self, view: View) {
  @stuck_at = none
  match view {
    :bits(bits) => @captured = bits
    :stuck(at_one) => @stuck_at = at_one
    :trouble(mishap) => @mishap = mishap
  }
}

fn Bench.clock(edit self, input: Bool) -> Bool {
  @chain.push(input)
  @chain.remove(0)
}

fn Bench.shift(edit self, input: Bool) -> Bool {
  if @happens(:sticks_at_zero) { @stuck_at = false }
  if @happens(:sticks_at_one) { @stuck_at = true }
  if @happens(:doubles_clock) { _ = @clock(input) }
  received = input != @happens(:flips_input)
  bit = if @happens(:loses_clock) { @chain.first() else received } else { @clock(received) }
  output = bit != @happens(:flips_output)
  @shifts += 1
  @stuck_at else output
}

fn Bench.load(edit self) {
  var loaded = @captured
  if @dead_cell is some(at) { loaded[at] = @chain[at] }
  @chain = loaded
}

fn Bench.run(edit self, command: Str) -> Text {
  if @happens(:reports_error) { return "ERR brownout" }
  if @happens(:garbles_reply) { @next_reply = "OK ?" }
  if @happens(:falls_silent) { @is_silent = true }
  if command == "CAPTURE" {
    if @next_board is some((after, bits)) and after == @captures { @captured = bits }
    @captures += 1
    if not @ignores_capture and not @happens(:misses_capture) { @load() }
    return "OK"
  }

  digits = command.strip_prefix("SHIFT ") else panic("not a command")
  expect 1 <= digits.size <= 256
  var reply = "OK "
  for digit in digits.bytes {
    reply.push(if @shift(digit == '1') { '1' } else { '0' })
  }

  reply
}

pub Bench is Serial {
  fn open(edit self, _device: Path, _baud: Baud) -> Serial.open {
    expect not @is_open
    @is_open = true
    if not @views.is_empty() { @switch_to(@views.remove(0)) }
    @next_fates = if @fates.is_empty() { [] } else { @fates.remove(0) }
    :opened
  }

  fn write_line(edit self, line: Str) -> Serial.write_line {
    expect @is_open
    if @view_file is some(file) {
      digits = io.read(file) catch _ { panic("the test has written the file") }
      @captured = digits.map(digit => digit == '1')
    }

    (tag, some(command)) = line.cut(' ') else panic("no tag")
    fate = if @next_fates.is_empty() { Fate.answered } else { @next_fates.remove(0) }
    expect fate is not :never_sent
    if @late_reply.take() is some(late) { @unread.push(late) }
    if fate is :dropped { return :sent }

    reply = @run(command)
    match fate {
      :answered => @unread.push("{tag} {@next_reply.take() else reply}")
      :replied(text) => @unread.push("{tag} {text}")
      :reply_late => @late_reply = "{tag} {reply}"
      :reply_lost | :dropped | :never_sent => {}
    }

    :sent
  }

  fn read_line(edit self) -> Serial.read_line {
    if @is_silent or @unread.is_empty() {
      expect tasks.sleep(1h) is not :woke
      return :timed_out
    }

    :line(@unread.remove(0).into_bytes())
  }

  fn close(edit self) { @is_open = false }

  // Its lines are always whole. Those that aren't are in serial_device.tests.
  fn expect_remains(self) {}
  fn take_remains(self) -> Bool { false }
}
