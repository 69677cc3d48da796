// What the tests of the whole console share: boards, chains, a way to type commands, and the lines
// that several commands print.
import server/scenarios { CommandResult, run_command }
import ../bench { Turn }
import ../reading { Code, bits_of }

pub const cpu = Code.identity(0x4BA0_0477)
pub const fpga = Code.identity(0x0362_D093)

pub const board = """
  U1 0x4BA00477
  U2 bypass     socket
  U3 bypass     jumper JP1
  U4 bypass     bridge JP2
  U5 0x0362D093
  X6 spare      socket
  """

pub const board_with_points = """
  U1  0x4BA00477
  TP1 point
  U2  bypass
  TP2 point
  U3  bypass
  TP3 point
  U4  bypass
  U5  bypass
  TP4 point
  U6  0x0362D093
  """

pub const one_bypass_short: List<Code> = [cpu, :bypass, :bypass, fpga]
pub const one_bypass_over: List<Code> = [cpu, :bypass, :bypass, :bypass, :bypass, fpga]

pub fn chain_of(codes: [Code]) -> Turn { Turn { view: :bits(bits_of(codes)) } }

// With four bypasses, this is what `board_with_points` should have.
pub fn whole_chain(bypasses: Size) -> Turn {
  chain_of([cpu] + List.filled(bypasses, Code.bypass) + [fpga])
}

// The last devices of such a chain.
pub fn last_devices(count: Size) -> Turn { chain_of(List.filled(count - 1, Code.bypass) + [fpga]) }

pub const dead = Turn { view: :stuck(true) }
pub const brownout = Turn { fates: [:replied("ERR brownout")] }

// Types the lines, and returns what's printed after the greeting.
pub fn converse(lines: [Str], max_bits: Int = 200) -> CommandResult {
  input = lines.map(line => "{line}\n").join("")
  outcome = run_command("board tty --max-bits {max_bits}", input: input)
  (_, some(stdout)) = outcome.stdout.cut('\n') else panic("no greeting")
  CommandResult { ..outcome, stdout }
}

// Returns what the lines print, after a scan.
pub fn after_scan(lines: [Str]) -> CommandResult {
  outcome = converse(["scan"] + lines)
  stdout = outcome.stdout.strip_prefix(converse(["scan"]).stdout) else panic("the scans differ")
  CommandResult { ..outcome, stdout }
}

pub fn lead_on(place: Str) -> Text { "Is the return lead on {place}? [yes/no/skip/stop]\n" }

pub const notice = "No good reply from the adapter; trying again.\n"
pub const lead_warning = "  No point has been live, so check the return lead first.\n"
pub const no_reading = "Error: there's no reading; type scan first.\n"

pub const output_stuck =
  "Error: the output is stuck, so there's no reading; type bisect to probe for the break.\n"

pub const stuck_at_one =
  "Error: the pattern never returned, and the output is stuck at one; the chain may be open.\n"

pub const none_fits = "Error: no arrangement fits the reading and your answers; see answers, and then undo or check one.\n"
pub const no_answer = "Error: there's no answer to withdraw.\n"
