// The real serial line, which is a terminal device such as /dev/ttyUSB0.
import exec { Exec }
import net { Conn, Net }
import system { FsError }
import ./adapter { Baud, Serial }

// `unread` is what has arrived after the last whole line.
pub type SerialDevice { connection: Conn? = none, unread: List<u8> = [] }

pub fn SerialDevice.new() -> SerialDevice { SerialDevice {} }

fn set_up(connection: Conn, baud: Baud) {
  // A terminal that's refused, at whichever step, is given back the modes that it had.
  claim succeeds
    or Exec.set_modes never called
    or (last Exec.modes returned :ok(before_set_up)
      and last Exec.set_modes(_, final_modes) returned _
      and final_modes == before_set_up)

  claim before Exec.modes(_) { Exec.set_modes never called }

  found = match Exec.modes(connection) {
    :ok(modes) => modes
    :failed(reason) => fail reason
  }

  configure(connection, baud) catch reason {
    _ = Exec.set_modes(connection, found)  // The first failure is the one to report.
    fail reason
  }
}

// Sets the line to eight data bits, no parity, one stop bit and no flow control, and keeps other
// programs off it, unless they're root's.
fn configure(connection: Conn, baud: Baud) {
  // With no other flag set, bytes aren't echoed or translated.
  var modes = exec.TerminalModes { input: 0, output: 0, local: 0 }
  modes.set([:clocal], true)
  if Exec.set_modes(connection, modes) is :failed(reason) { fail reason }
  if Exec.control_line(connection, :speed(baud)) is :failed(reason) { fail reason }
  if Exec.control_line(connection, :exclusive(true)) is :failed(reason) { fail reason }
}

pub SerialDevice is Serial {
  fn open(edit self, device: Path, baud: Baud) -> Serial.open {
    connection = match Exec.open_stream(device, :both) {
      :ok(opened) => opened
      :failed(reason) => return :failed(reason)
    }

    set_up(connection, baud) catch FsError(reason) { return :failed(reason) }
    @connection = connection
    :opened
  }

  fn write_line(edit self, line: Str) -> Serial.write_line {
    @unread.clear()  // Nothing that came before a request is part of its reply.
    connection = @connection else return :closed
    match Net.write(connection, "{line}\n") {
      :sent => :sent
      :closed | :malformed => :closed
      :timed_out | :canceled => :canceled
    }
  }

  fn read_line(edit self) -> Serial.read_line {
    connection = @connection else return :closed
    loop {
      if @unread.find('\n') is some(end) {
        line = copy @unread[..end]
        @unread.remove_range(0, end + 1)
        return :line(line)
      }

      match Net.read(connection, edit @unread, 4096) {
        :ok(_) => {}
        :closed | :malformed => return :closed
        :timed_out | :canceled => return :canceled
      }
    }
  }

  fn close(edit self) {
    connection = @connection.take() else return

    // A pseudo-terminal would stay exclusive after it's closed. This only fails if the line is
    // gone.
    _ = Exec.control_line(connection, :exclusive(false))
  }
}
