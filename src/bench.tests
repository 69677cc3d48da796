// A fake adapter, with a board on it.
import tasks
import ./adapter { Adapter, Baud, Serial }
import ./reading { Code }

pub const adapter_on_bench = Adapter { device: "tty", baud: 115_200 }

pub fn bits_of(codes: [Code]) -> List<Bool> {
  codes.flat_map(code => match code {
    :bypass => [false]
    :identity(identity) => List.filled_by(32, at => ((identity >> at) & 1) == 1)
  })
}

// - `captured`: what the devices load at a capture.
// - `stuck_at`: what the output always reads, if the chain is open or shorted.
// - `flipped_shift`: the number of the one shift whose output is wrong.
// - `ignores_capture`: whether the devices keep what was last shifted into them.
// - `next_reply`: replaces the next reply, after its tag.
pub data Bench {
  captured: List<Bool> = [],
  stuck_at: Bool? = none,
  flipped_shift: Int? = none,
  ignores_capture: Bool = false,
  next_reply: Text? = none,
  is_silent: Bool = false,
  is_open: Bool = false,
  shifts: Int = 0,
  chain: List<Bool> = [],
  unread: List<Text> = [],
}

fn Bench.run(edit self, command: Str) -> Text {
  if command == "CAPTURE" {
    if not @ignores_capture { @chain = @captured }
    return "OK"
  }

  digits = command.strip_prefix("SHIFT ") else panic("not a command")
  expect 1 <= digits.size <= 256
  var reply = "OK "
  for digit in digits.bytes {
    @chain.push(digit == '1')
    bit = @chain.remove(0) != (@flipped_shift == @shifts)
    reply.push(if @stuck_at else bit { '1' } else { '0' })
    @shifts += 1
  }

  reply
}

pub Bench is Serial {
  fn open(edit self, _device: Path, _baud: Baud) -> Serial.open {
    expect not @is_open
    @is_open = true
    :opened
  }

  fn write_line(edit self, line: Str) -> Serial.write_line {
    expect @is_open
    (tag, some(command)) = line.cut(' ') else panic("no tag")
    reply = @run(command)
    @unread.push("{tag} {@next_reply.take() else reply}")
    :sent
  }

  fn read_line(edit self) -> Serial.read_line {
    if @is_silent or @unread.is_empty() {
      expect tasks.sleep(1h) is not :woke
      return :timed_out
    }

    :line(@unread.remove(0).into_bytes())
  }

  fn close(edit self) { @is_open = false }
}
