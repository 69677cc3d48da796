// The console's commands.
import big { Nat }
import io
import printf
import terminal { NoTerminal }
import ./adapter { Adapter }
import ./arrangement { Question, are_probes_in_order }
import ./bill { Bill, TestPoint }
import ./broken_chain { BrokenChain, shows_break }
import ./chain { is_sound_chain }
import ./command { Inquiry, arrangement_numbered, device_numbered }
import ./diagnosis { Diagnosis, differ_only_on }
import ./guide
import ./keyboard { Keyboard, Reply }
import ./reading { is_split }
import ./refusal { Refusal, no_answer, no_reading, output_stuck }
import ./remaining { Remaining }
import ./retries
import ./rig { Rig, devices_in }
import ./wording

const bisect_advice = "Type bisect to probe for it."

// What the last scan found, with the answers about it.
type Finding = nothing | reading(Diagnosis) | broken(BrokenChain)

fn Finding.has_answers(self) -> Bool {
  match self {
    :nothing => false
    :reading(current) => not current.topics.is_empty()
    :broken(broken) => not broken.probes.is_empty()
  }
}

// `has_failed` is whether the last attempt to measure or scan the whole chain went wrong.
pub type Session {
  bill: Bill,
  rig: Rig,
  finding: Finding = :nothing,
  pub readonly has_failed: Bool = false,
}

pub fn Session.new(take bill: Bill, take rig: Rig) -> Session { Session { bill, rig } }

// Runs commands until the technician quits or the input ends.
pub fn Session.run(edit self) {
  // No command has its own way to reach the chain, to make a diagnosis, to ask, record or withdraw
  // an answer, or to print a result.
  claim never uses Adapter.pass except [Session.measure, Session.scan, Session.offer]
  claim never uses Adapter.pass except [retries.measure]
  claim never uses Diagnosis.new except [Session.scan]
  claim never uses BrokenChain.new except [Session.scan]
  claim never uses keyboard.ask except [Session.put, Rig.confirm_point, Rig.confirm_output]
  claim never uses Diagnosis.answer except [Session.put]
  claim never uses Diagnosis.record_probe except [Session.offer]
  claim never uses BrokenChain.record_probe except [Session.offer]
  claim never uses Diagnosis.withdraw except [Session.undo]
  claim never uses BrokenChain.withdraw except [Session.undo, BrokenChain.record_probe]
  claim never uses wording.conclusion except [Session.print_result]
  claim never uses wording.break_location except [Session.print_result]

  Console.print(
    "The bill lists {@bill.sites.size.with_noun("site", "sites")}. Type scan to begin, or help."
  )
  var keys = Keyboard.new()
  while keys.read_command() is some(line) {
    words = line.words().list()
    if words is ["quit"] { return }
    @run_command(words) catch problem {
      match problem {
        Refusal(refusal) => {
          print_error(refusal.reason)
          if refusal.advice is some(advice) { Console.print(advice) }
        }
        adapter.Problem(cause) => print_error(cause.text())
        chain.Problem(cause) => print_error(cause.text())
        else => fail problem
      }
    }
  }
}

fn Session.run_command(edit self, words: [Str]) {
  // No command takes the lead to be back on the output without asking.
  claim if old @rig.is_lead_on_point and not @rig.is_lead_on_point {
    Rig.confirm_output returned true
  }

  // No command advises a scan while there's a finding that the scan would throw away.
  claim if fails Refusal(refusal) and refusal.advises_scan() { @finding is :nothing }

  if words.is_empty() { return }
  match command.parse(words, @bill) {
    :measure => if @rig.confirm_output() { @measure() }
    :scan => if @rig.confirm_output() { @scan() }
    :help => Console.print(command.help)
    :inquiry(inquiry) => @inquire(inquiry)
  }
}

fn Session.inquire(edit self, inquiry: Inquiry) {
  match inquiry {
    :ask => @ask()
    :check_site(site) => @check(:has_device(site))
    :check_device(number) => @check(:is_listed(device_numbered(@current().evidence, number)))
    :probe(point) => @probe(point)
    :bisect => @bisect()
    :answers => @print_answers()
    :undo => @undo()
    :list(none) => Console.print(wording.listing(@remaining(), Nat.zero()))
    :list(some(number)) =>
      Console.print(wording.listing(@remaining(), arrangement_numbered(@remaining(), number)))
    :show(none) => @show_from_menu()
    :show(some(number)) => @show(arrangement_numbered(@remaining(), number))
    :result => @print_result()
  }
}

fn Session.measure(edit self) {
  proved require not @rig.is_lead_on_point
  claim before print_length(bits) { last chain.measure returned found and found.length == bits }
  claim @has_failed == fails

  // No arrangement is kept that doesn't fit the length just given, and no answer is lost otherwise.
  claim every bits: List<Bool> {
    if succeeds
        and old @finding is :reading(earlier)
        and is_split(bits, 0, earlier.evidence.codes) {
      last chain.measure returned found
        and if found.length == bits.size {
          identical(@finding, old @finding)
        } else {
          @finding is :nothing
        }
    }
  }

  claim if fails { identical(@finding, old @finding) }

  // A chain that can be measured isn't broken.
  claim if succeeds and old @finding is not :reading(_) { @finding is :nothing }

  @has_failed = true
  measured = @rig.measure().length
  print_length(measured)
  @has_failed = false

  if @finding is :reading(current) and reading.length_of(current.evidence.codes) != measured {
    @finding = :nothing
    Console.print("The chain has changed, so the last reading and its answers no longer apply.")
  }

  if @finding is :broken(_) {
    if @finding.has_answers() {
      Console.print("The chain has changed, so the probes no longer apply.")
    }

    @finding = :nothing
  }
}

fn Session.scan(edit self) {
  proved require not @rig.is_lead_on_point
  claim before print_length(length) {
    last chain.measure returned found and found.reading?.size == length
  }

  // A diagnosis is only ever about what this scan read, and starts with no answers.
  claim if @finding is :reading(current) {
    last chain.measure returned found
      and found.reading is some(bits)
      and is_split(bits, 0, current.evidence.codes)
      and current.evidence.sites == @bill.sites
      and current.evidence.answers.is_empty()
      and current.evidence.probes.is_empty()
  }

  // A scan that leaves none is reported, in an error and in the exit code.
  claim @has_failed == (@finding is not :reading(_))
  claim if @has_failed { fails }

  // A chain is only taken to be broken if this scan showed a break, and starts with no probes.
  claim if @finding is :broken(broken) {
    broken.probes.is_empty() and any chain.measure failed chain.Problem(problem) {
      shows_break(problem, @bill, @rig.max_bits)
    }
  }

  // The board may have been repaired or swapped, even if it reads the same.
  if replace(edit @finding, :nothing).has_answers() {
    Console.print("Starting over, without the answers about the last reading.")
  }

  @has_failed = true
  bits = @rig.measure().agreed_reading() catch chain.Problem(problem) {
    if @bill.points.is_empty() or not shows_break(problem, @bill, @rig.max_bits) { fail problem }
    @finding = :broken(BrokenChain.new())
    fail Refusal { reason: problem.text(), advice: bisect_advice }
  }

  print_length(bits.size)
  codes = devices_in(bits)
  Console.print("One split fits the reading, with {codes.size.with_noun("device", "devices")}:")
  for device, code in codes { Console.print("  device {device + 1}: {code}") }
  @has_failed = false

  @finding = :reading(Diagnosis.new(@bill.sites, codes))
  Console.print(wording.listing(@remaining(), Nat.zero()))
  @print_result()
  if guide.next_question(@remaining(), Set()) is not none {
    Console.print("Type ask to narrow it down.")
  }

  if @next_point(@bill.points) is not none { Console.print(bisect_advice) }
}

fn Session.ask(edit self) {
  var skipped = Set<Question>()
  while guide.next_question(@remaining(), skipped) is some(question) {
    match @put(question) {
      :yes | :no => @print_count()
      :skip => skipped.add(question)
      :stop => break
    }
  }

  @print_result()
}

fn Session.check(edit self, question: Question) {
  if @put(question) is :yes | :no { @print_progress() }
}

fn Session.probe(edit self, point: TestPoint) {
  claim @has_failed == old @has_failed

  if @offer(point) is :yes { @print_progress() }
}

fn Session.bisect(edit self) {
  claim @has_failed == old @has_failed

  var unskipped = copy @bill.points
  while @next_point(unskipped) is some(point) {
    match @offer(point) {
      :yes => @print_count()
      :no | :skip => unskipped.retain(other => other != point)
      :stop => break
    }
  }

  @print_result()
}

fn Session.next_point(self, points: [TestPoint]) -> TestPoint? {
  if @finding is :broken(broken) { return broken.next_point(points) }
  guide.next_point(@remaining(), points)
}

// Asks whether the return lead is on this point, and if so, records what it sees.
fn Session.offer(edit self, point: TestPoint) -> Reply {
  // Only a yes goes on, and it's remembered even if the scan fails.
  claim before chain.measure(_, _) { last keyboard.ask returned :yes }
  claim @rig.is_lead_on_point == (old @rig.is_lead_on_point or keyboard.ask returned :yes)

  // Nothing is recorded or lost without a yes and a good scan, and the exit code never changes.
  claim if fails or result is not :yes { identical(@finding, old @finding) }
  claim @has_failed == old @has_failed

  claim if fails Refusal(refusal) and refusal.advises_scan() { @finding is :nothing }

  if @finding is :nothing { fail no_reading }
  reply = @rig.confirm_point(point)
  if reply is not :yes { return reply }

  if @finding is :broken(_) { @test_liveness(point) } else { @count_devices(point) }
  reply
}

fn Session.count_devices(edit self, probed: TestPoint) {
  // What's recorded is how many of the reading's last devices this scan read.
  claim if succeeds {
    last chain.measure returned found
      and found.reading is some(bits)
      and @finding is :reading(current)
      and current.evidence.probes.get(probed) is some(count)
      and count <= current.evidence.codes.size
      and is_split(bits, 0, current.evidence.codes[current.evidence.codes.size - count..])
  }

  // These are compared as devices, since the last bits of an identity can look like bypasses.
  seen = devices_in(@rig.measure().agreed_reading())
  edit current = @current()
  if current.evidence.codes.last_items(seen.size) != seen {
    fail Refusal {
      reason: "the devices that {probed.name} sees aren't the reading's last ones; check the lead, or scan again",
    }
  }

  Console.print(wording.sighting(probed, seen.size))
  current.record_probe(probed, seen.size)
}

fn Session.test_liveness(edit self, point: TestPoint) {
  claim if succeeds {
    last Session.is_live_at_lead returned found
      and @finding is :broken(recorded)
      and recorded.probes.get(point) == found
  }

  is_live = @is_live_at_lead()
  Console.print(wording.liveness(point, is_live))
  :broken(broken) = edit @finding else panic("the chain is broken")
  broken.record_probe(point, is_live)
}

fn Session.is_live_at_lead(edit self) -> Bool {
  claim if succeeds and result {
    last chain.measure returned found and found.reading is not none
  }

  claim if succeeds and not result {
    any chain.measure failed chain.Problem(problem) { shows_break(problem, @bill, @rig.max_bits) }
  }

  // A sound chain within the limit is never taken for a dead one.
  claim every captured: List<Bool> {
    if succeeds and is_sound_chain(captured) and captured.size <= @rig.max_bits { result }
  }

  bits = @rig.measure().agreed_reading() catch chain.Problem(problem) {
    if shows_break(problem, @bill, @rig.max_bits) { return false }
    fail problem
  }

  _ = devices_in(bits)  // Bits that have no split fail a probe, as they do a scan.
  true
}

fn Session.undo(edit self) {
  if edit @finding is :broken(broken) {
    last = broken.probes.entry_list().last() else fail no_answer
    Console.print("Withdrawn: {wording.liveness(last.key, last.value)}")
    broken.withdraw(last.key)
    if broken.probes.is_empty() { return }  // There's no result without one.
  } else {
    edit current = @current()
    last = current.topics.last() else fail no_answer
    Console.print("Withdrawn: {wording.recalled(current.evidence, last)}")
    current.withdraw(last)
  }

  @print_progress()
}

fn Session.print_count(self) {
  if @finding is :reading(_) { Console.print("{wording.count(@remaining())}.") }
}

fn Session.print_progress(self) {
  @print_count()
  @print_result()
}

fn Session.print_result(self) {
  // What's printed is the conclusion from this reading and the answers as they now stand.
  claim if succeeds and @finding is :reading(current) {
    current.remaining is some(remaining)
      and io.printed() == wording.conclusion(remaining).bytes + ['\n']
  }

  // For a broken chain, it's the stretch that the probes leave. A warning follows just if none of
  // them is live, since a lead that touches nothing would give the same.
  spec warning = "  No point has been live, so check the return lead first.\n"
  claim if succeeds and @finding is :broken(broken) {
    broken.stretch() is some(stretch)
      and if (any _, is_live in broken.probes { is_live }) {
        io.printed() == wording.break_location(@bill, stretch).bytes + ['\n']
      } else {
        io.printed() == wording.break_location(@bill, stretch).bytes + ['\n'] + warning.bytes
      }
  }

  claim succeeds == match @finding {
    :nothing => false
    :reading(current) => current.remaining is not none
    :broken(broken) => not broken.probes.is_empty() and broken.stretch() is not none
  }

  claim if fails { Console.print never called }

  // Nothing is named while a point sees fewer devices than one below it.
  claim if @finding is :reading(current) and not are_probes_in_order(current.evidence) { fails }

  if @finding is :broken(broken) and not broken.probes.is_empty() {
    stretch = broken.stretch() else fail Refusal {
      reason: "no break fits your answers, since a live point is above a dead one; see answers, and then undo or probe one",
    }

    Console.print(wording.break_location(@bill, stretch))
    if not broken.probes.any((_, is_live) => is_live) {
      Console.print("  No point has been live, so check the return lead first.")
    }
  } else {
    Console.print(wording.conclusion(@remaining()))
  }
}

fn Session.print_answers(self) {
  match @finding {
    :nothing => fail no_reading
    :reading(current) => for topic in current.topics {
      Console.print(wording.recalled(current.evidence, topic))
    }
    :broken(broken) => for point, is_live in broken.probes {
      Console.print(wording.liveness(point, is_live))
    }
  }

  if not @finding.has_answers() { Console.print("You've given no answers about this reading.") }
}

// Puts a question to the technician, and records the answer if there is one.
fn Session.put(edit self, question: Question) -> Reply {
  claim keyboard.ask.calls.size <= 1

  // What's recorded is what the reply means, for the question as it was worded.
  claim if succeeds and result is :yes | :no {
    last keyboard.ask(words) returned reply
      and @finding is :reading(current)
      and current.evidence.answers.get(question) is some(recorded)
      and wording.means(current.evidence, words, reply is :yes, question, recorded)
  }

  // No yes or no is dropped, and nothing else is taken for one.
  claim if succeeds { last keyboard.ask returned reply and reply == result }
  claim if fails or result is :skip | :stop { identical(@finding, old @finding) }

  // The reading and the other answers stay as they were.
  claim if old @finding is :reading(earlier) {
    @finding is :reading(current)
      and differ_only_on(:question(question), earlier.evidence, current.evidence)
  }

  edit current = @current()
  phrasing = wording.phrase(current.evidence, question)
  reply = keyboard.ask(phrasing.text)
  if reply is :yes | :no {
    current.answer(question, (reply is :yes) != phrasing.is_negated)
  }

  reply
}

fn Session.show_from_menu(self) {
  // A menu has every arrangement, or else it says how many there are.
  claim before keyboard.choose(title, offered) {
    @finding is :reading(current)
      and current.remaining is some(listed)
      and (offered.size == listed.count().value()
        or title.contains(decimal(listed.count().value())))
  }

  choices = wording.page(@remaining(), Nat.zero())
  if choices.size == 1 { return @show(Nat.zero()) }
  chosen = keyboard.choose(
    wording.menu_title(@remaining(), choices.size),
    choices,
  ) catch NoTerminal(_) {
    fail Refusal { reason: "there's no terminal for a menu; give a number, as in show 1" }
  }

  if chosen is some(position) { @show(Nat.from_u64(u64(position))) }
}

fn Session.show(self, position: Nat) {
  remaining = @remaining()
  steps = remaining.get(position) else panic("the position has been checked")
  Console.print(wording.layout(remaining.evidence(), steps))
}

fn Session.current(self) -> edit Diagnosis fails Refusal {
  if @finding is :broken(_) { fail output_stuck }
  :reading(current) = edit @finding else fail no_reading
  current
}

fn Session.remaining(self) -> read Remaining {
  @current().remaining else fail Refusal {
    reason: "no arrangement fits the reading and your answers; see answers, and then undo or check one",
  }
}

fn print_error(reason: Str) {
  io.print_error("Error: {printf.replace_control_chars(reason)}.")
}

fn print_length(bits: Int) {
  Console.print("The chain is {bits.with_noun("bit", "bits")} long.")
}
