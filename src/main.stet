import cli
import io
import system
import ./adapter { Adapter, Baud, Serial }
import ./bill
import ./chain { MaxBits }
import ./rig { Rig }
import ./serial_device { SerialDevice }
import ./session { Session }

// Finds the missing or extra device on a board's test chain.
data Options {
  bill: cli.File,            // the board's bill of materials
  device: cli.File,          // the bench adapter's serial line, such as /dev/ttyUSB0
  baud: Baud = 115_200,      // the line's speed
  max_bits: MaxBits = 4096,  // the longest chain to look for
}

Options is cli.Cli { bill as "BILL", device as "DEVICE" }

fn report(code: u8, message: Str) -> u8 {
  io.report(code, "chainfind: {system.unquoted_line(message)}")
}

fn run_console() -> u8 {
  // A device may never end, so none is read as a bill. A pipe ends when its writer does.
  claim before io.read_text(_, _) {
    last io.stat returned found and found?.kind is not some(:char_device | :block_device)
  }

  options = cli.read<Options>("chainfind") catch e { return cli.report(e) }
  details = io.stat(options.bill.path()) catch e { return report(2, e.unquoted()) }
  if details?.kind is some(:char_device | :block_device) {
    return report(2, "can't use the bill: it is a device; give BILL first, and then DEVICE")
  }

  text = io.read_text(options.bill.path()) catch e { return report(2, e.unquoted()) }
  listed = bill.parse(text) catch problem { return report(2, "can't use the bill: {problem}") }

  rig = Rig.new(Adapter.new(options.device.path(), options.baud), options.max_bits)
  var console = Session.new(listed, rig)
  console.run() catch e { return report(2, "can't read the input: {e}") }
  if console.has_failed { 1 } else { 0 }
}

fn main() -> u8 {
  with Serial = SerialDevice.new() { run_console() }
}
