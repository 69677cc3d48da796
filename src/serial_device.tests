// This test puts the real line's code on a simulated connection, so that a reply can be spoiled
// byte by byte.
import clock { FakeRandom }
import fake_net { FakeNet }
import tasks
import ./adapter
import ./bench { adapter_on_bench }
import ./model { Few }

with fake_net.Network = fake_net.new_fake_network(fake_net.no_faults),
  Net = FakeNet {},
  Random = FakeRandom.new()

type Harm = noise(at: u8, byte: u8) | line_feed(at: u8) | cut(at: u8)
type UpToThree = Int where 0 <= it <= 3

// What becomes of the reply to one request. If it stalls before its line's end, the rest comes just
// before a later reply, once it has been overtaken by so many others.
data Spoiling { request: UpToThree, harms: Few<Harm>, stalls_at: u8?, overtaken_by: UpToThree }

// Returns the bytes that are sent on time, and those that are late.
fn Spoiling.apply(self, reply: Str) -> (List<u8>, List<u8>) {
  var bytes = copy reply.bytes
  for harm in @harms {
    if bytes.is_empty() { break }
    match harm {
      :noise(at, byte) => bytes[Int(at) % bytes.size] = byte
      :line_feed(at) => bytes.insert(Int(at) % bytes.size, '\n')
      :cut(at) => bytes.truncate(Int(at) % bytes.size)
    }
  }

  stall = @stalls_at else return (bytes, [])
  late = bytes.split_off(min(Int(stall) % (reply.size - 1), bytes.size))
  (bytes, late)
}

// Plays an adapter whose chain has no devices, so that each shift gives its own bits back.
fn serve(connection: Conn, spoiling: Spoiling) {
  var late = List<u8>(), number = 0
  loop {
    var request = List<u8>()
    while not request.has('\n') {
      if Net.read(connection, edit request, 4096) is not :ok(_) { return }
    }

    reply =
      request.utf8_lossy().replace("CAPTURE", "OK").replace("SHIFT", "OK").replace("\n", "\r\n")
    var sent = copy reply.bytes
    if number == spoiling.request { (sent, late) = spoiling.apply(reply) }
    if number == spoiling.request + 1 + spoiling.overtaken_by { sent = late + sent }
    _ = Net.write(connection, sent)
    number += 1
  }
}

test "however one reply is spoiled, every other pass succeeds" (spoiling: Spoiling) {
  listener = net.listen("127.0.0.1", 7000)
  :ok(near_end) = Net.connect("127.0.0.1", 7000) else panic("it's listening")
  :ok(far_end) = Net.accept(listener) else panic("it has been called")
  var device = SerialDevice { connection: near_end }, on_line = adapter_on_bench()

  bits: List<Bool> = [true, false, false, true, true]
  outputs = tasks.cancel_when(
    () => with Serial = edit device {
      List.filled_by(5, _ => on_line.pass(bits) catch adapter.Problem(_) { [] })
    },
    () => serve(far_end, spoiling),
  )

  // Each pass is two requests.
  for at, output in outputs { expect output == bits or at == spoiling.request / 2 }
}
