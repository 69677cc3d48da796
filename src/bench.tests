// A fake adapter. A test gives it a Turn for each measure, scan or probe.
import tasks
import ./adapter { Adapter, Baud, Serial }
import ./fake_chain { FakeChain, Mishap, View }

pub fn adapter_on_bench() -> Adapter { Adapter.new("tty", 115_200) }

// What becomes of one request.
pub type Fate =
  | answered
  | dropped         // It never reaches the adapter.
  | reply_lost      // It's carried out, as are those with the next three fates.
  | reply_late      // The reply comes just before the next request's.
  | replied(Text)   // This follows the tag, in place of the reply.
  | prefixed(Text)  // This comes in front of the reply, on its line.
  | never_sent      // The test fails if it is.

// Returns the fates of requests that are all answered, until one has this fate.
pub fn after(answered: Size, take fate: Fate) -> List<Fate> {
  List.filled(answered, Fate.answered) + [fate]
}

pub const gone_quiet: List<Fate> = [:dropped, :dropped, :dropped, :never_sent]

// What happens from one opening of the line to the next. Requests beyond `fates` are answered.
pub data Turn {
  view: View = :bits([]),
  mishap: Mishap? = none,
  fates: List<Fate> = [],
  is_unplugged: Bool = false,
}

// `turns` and `fates` have those still to come. Once the turns run out, the last chain stays.
pub data Bench {
  turns: List<Turn> = [],
  chain: FakeChain = FakeChain {},
  fates: List<Fate> = [],
  unread: List<Text> = [],
  late_reply: Text? = none,
  is_open: Bool = false,
}

fn Bench.run(edit self, command: Str) -> Text {
  if command == "CAPTURE" {
    @chain.capture()
    return "OK"
  }

  digits = command.strip_prefix("SHIFT ") else panic("not a command")
  expect 1 <= digits.size <= 256
  var reply = "OK "
  for digit in digits.bytes {
    reply.push(if @chain.shift(digit == '1') { '1' } else { '0' })
  }

  reply
}

pub Bench is Serial {
  fn open(edit self, _device: Path, _baud: Baud) -> Serial.open {
    expect not @is_open
    @fates = []
    if not @turns.is_empty() {
      Turn { view, mishap, fates, is_unplugged } = @turns.remove(0)
      if is_unplugged { return :failed(:missing) }
      @chain = FakeChain { view, mishap }
      @fates = fates
    }

    @is_open = true
    :opened
  }

  fn write_line(edit self, line: Str) -> Serial.write_line {
    expect @is_open
    (tag, some(command)) = line.cut(' ') else panic("no tag")
    fate = if @fates.is_empty() { Fate.answered } else { @fates.remove(0) }
    expect fate is not :never_sent
    if @late_reply.take() is some(late) { @unread.push(late) }
    if fate is :dropped { return :sent }

    reply = @run(command)
    match fate {
      :answered => @unread.push("{tag} {reply}")
      :replied(text) => @unread.push("{tag} {text}")
      :prefixed(text) => @unread.push("{text}{tag} {reply}")
      :reply_late => @late_reply = "{tag} {reply}"
      :reply_lost | :dropped | :never_sent => {}
    }

    :sent
  }

  fn read_line(edit self) -> Serial.read_line {
    if @unread.is_empty() {
      expect tasks.sleep(1h) is not :woke
      return :timed_out
    }

    :line(@unread.remove(0).into_bytes())
  }

  fn close(edit self) { @is_open = false }
}
