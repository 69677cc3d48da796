// The console's loop, and the two commands that decide what it has found: `scan` and `measure`. The
// others are in reading_commands.stet and break_commands.stet.
import io
import printf
import ./adapter { Adapter }
import ./bill { Bill }
import ./break_commands
import ./broken_chain { BrokenChain, shows_break }
import ./chain
import ./command { Inquiry }
import ./diagnosis { Diagnosis }
import ./keyboard { Keyboard }
import ./reading { is_split }
import ./reading_commands
import ./refusal { Refusal, no_reading }
import ./retries
import ./rig { Rig, devices_in }
import ./wording

// What the last scan found, with the answers about it.
type Finding = nothing | reading(Diagnosis) | broken(BrokenChain)

fn Finding.has_answers(self) -> Bool {
  match self {
    :nothing => false
    :reading(current) => not current.topics.is_empty()
    :broken(broken) => not broken.probes.is_empty()
  }
}

// `has_failed` is whether the last attempt to measure or scan the whole chain went wrong.
pub type Session {
  bill: Bill,
  rig: Rig,
  finding: Finding = :nothing,
  pub readonly has_failed: Bool = false,
}

pub fn Session.new(take bill: Bill, take rig: Rig) -> Session { Session { bill, rig } }

// Runs commands until the technician quits or the input ends.
pub fn Session.run(edit self) {
  // No command has its own way to reach the chain, to make a diagnosis, to ask, record or withdraw
  // an answer, or to print a result.
  claim never uses Adapter.pass except [
    Session.measure,
    Session.scan,
    reading_commands.count_devices,
    break_commands.test_liveness,
  ]
  claim never uses Adapter.pass except [retries.measure]
  claim never uses Diagnosis.new except [Session.scan]
  claim never uses BrokenChain.new except [Session.scan]
  claim never uses keyboard.ask except [reading_commands.put, Rig.confirm_point, Rig.confirm_output]
  claim never uses Diagnosis.answer except [reading_commands.put]
  claim never uses Diagnosis.record_probe except [reading_commands.count_devices]
  claim never uses BrokenChain.record_probe except [break_commands.test_liveness]
  claim never uses Diagnosis.withdraw except [reading_commands.undo]
  claim never uses BrokenChain.withdraw except [break_commands.undo, BrokenChain.record_probe]
  claim never uses wording.conclusion except [reading_commands.print_result]
  claim never uses wording.break_location except [break_commands.print_result]

  Console.print(
    "The bill lists {@bill.sites.size.with_noun("site", "sites")}. Type scan to begin, or help."
  )
  var keys = Keyboard.new()
  while keys.read_command() is some(line) {
    words = line.words().list()
    if words is ["quit"] { return }
    @run_command(words) catch problem {
      match problem {
        Refusal(refusal) => {
          print_error(refusal.reason)
          if refusal.advice is some(advice) { Console.print(advice) }
        }
        adapter.Problem(cause) => print_error(cause.text())
        chain.Problem(cause) => print_error(cause.text())
        else => fail problem
      }
    }
  }
}

fn Session.run_command(edit self, words: [Str]) {
  // No command takes the lead to be back on the output without asking.
  claim if old @rig.is_lead_on_point and not @rig.is_lead_on_point {
    Rig.confirm_output returned true
  }

  // No command advises a scan while there's a finding that the scan would throw away.
  claim if fails Refusal(refusal) and refusal.advises_scan() { @finding is :nothing }

  if words.is_empty() { return }
  match command.parse(words, @bill) {
    :measure => if @rig.confirm_output() { @measure() }
    :scan => if @rig.confirm_output() { @scan() }
    :help => Console.print(command.help)
    :inquiry(inquiry) => @inquire(inquiry)
  }
}

fn Session.inquire(edit self, inquiry: Inquiry) {
  spec is_probing = inquiry is :probe(_) | :bisect

  // A probe only scans after a yes, which is remembered even if the scan fails.
  claim before chain.measure(_, _) { last keyboard.ask returned :yes }
  claim @rig.is_lead_on_point
    == (old @rig.is_lead_on_point or (is_probing and keyboard.ask returned :yes))

  // Without a yes, a probe records nothing and loses nothing. The exit code never changes.
  claim if is_probing and keyboard.ask never returned :yes { identical(@finding, old @finding) }
  claim @has_failed == old @has_failed

  // There's no result without a finding, and no advice to scan with one.
  claim if old @finding is :nothing { fails and Console.print never called }
  claim if fails Refusal(refusal) and refusal.advises_scan() { @finding is :nothing }

  match edit @finding {
    :nothing => fail no_reading
    :reading(current) => reading_commands.run(edit current, edit @rig, @bill, inquiry)
    :broken(broken) => break_commands.run(edit broken, edit @rig, @bill, inquiry)
  }
}

fn Session.measure(edit self) {
  proved require not @rig.is_lead_on_point
  claim before print_length(bits) { last chain.measure returned found and found.length == bits }
  claim @has_failed == fails

  // No arrangement is kept that doesn't fit the length just given, and no answer is lost otherwise.
  claim every bits: List<Bool> {
    if succeeds
        and old @finding is :reading(earlier)
        and is_split(bits, 0, earlier.evidence.codes) {
      last chain.measure returned found
        and if found.length == bits.size {
          identical(@finding, old @finding)
        } else {
          @finding is :nothing
        }
    }
  }

  claim if fails { identical(@finding, old @finding) }

  // A chain that can be measured isn't broken.
  claim if succeeds and old @finding is not :reading(_) { @finding is :nothing }

  @has_failed = true
  measured = @rig.measure().length
  print_length(measured)
  @has_failed = false

  if @finding is :reading(current) and reading.length_of(current.evidence.codes) != measured {
    @finding = :nothing
    Console.print("The chain has changed, so the last reading and its answers no longer apply.")
  }

  if @finding is :broken(_) {
    if @finding.has_answers() {
      Console.print("The chain has changed, so the probes no longer apply.")
    }

    @finding = :nothing
  }
}

fn Session.scan(edit self) {
  proved require not @rig.is_lead_on_point
  claim before print_length(length) {
    last chain.measure returned found and found.reading?.size == length
  }

  // A diagnosis is only ever about what this scan read, and starts with no answers.
  claim if @finding is :reading(current) {
    last chain.measure returned found
      and found.reading is some(bits)
      and is_split(bits, 0, current.evidence.codes)
      and current.evidence.sites == @bill.sites
      and current.evidence.answers.is_empty()
      and current.evidence.probes.is_empty()
  }

  // A scan that leaves none is reported, in an error and in the exit code.
  claim @has_failed == (@finding is not :reading(_))
  claim if @has_failed { fails }

  // A chain is only taken to be broken if this scan showed a break, and starts with no probes.
  claim if @finding is :broken(broken) {
    broken.probes.is_empty() and any chain.measure failed chain.Problem(problem) {
      shows_break(problem, @bill, @rig.max_bits)
    }
  }

  // The board may have been repaired or swapped, even if it reads the same.
  if replace(edit @finding, :nothing).has_answers() {
    Console.print("Starting over, without the answers about the last reading.")
  }

  @has_failed = true
  bits = @rig.measure().agreed_reading() catch chain.Problem(problem) {
    if @bill.points.is_empty() or not shows_break(problem, @bill, @rig.max_bits) { fail problem }
    @finding = :broken(BrokenChain.new())
    fail Refusal { reason: problem.text(), advice: wording.bisect_advice }
  }

  print_length(bits.size)
  codes = devices_in(bits)
  Console.print("One split fits the reading, with {codes.size.with_noun("device", "devices")}:")
  for device, code in codes { Console.print("  device {device + 1}: {code}") }

  current = Diagnosis.new(@bill.sites, codes)
  reading_commands.print_overview(current, @bill)
  @finding = :reading(current)
  @has_failed = false
}

fn print_error(reason: Str) {
  io.print_error("Error: {printf.replace_control_chars(reason)}.")
}

fn print_length(bits: Int) {
  Console.print("The chain is {bits.with_noun("bit", "bits")} long.")
}
