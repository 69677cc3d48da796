// The console's commands.
import big { Nat }
import io
import printf
import terminal { NoTerminal }
import ./adapter { Adapter }
import ./arrangement { Question }
import ./bill { Bill }
import ./chain { MaxBits }
import ./diagnosis { Diagnosis, differ_only_on }
import ./guide
import ./keyboard { Keyboard, Reply }
import ./reading { Code, is_split }
import ./remaining { Remaining }
import ./wording

const help = """
  measure          measure the chain's length
  scan             measure and read the chain, and list the arrangements that fit
  ask              answer questions until none is left that would narrow it down
  check SITE       answer the question about one site, even if it isn't in doubt
  check device N   do the same for a device of the reading
  probe POINT      scan with the return lead on a test point
  bisect           probe one point after another, while that would narrow it down
  answers          list your answers and probes
  undo             withdraw your last answer or probe
  list [N]         list the remaining arrangements, from number N on
  show [N]         lay out arrangement N site by site, or one from a menu
  result           name what's missing, silent or extra
  help             show this
  quit             leave
  """

// - `is_lead_on_point`: whether the technician last said that the return lead is on a test point.
// - `has_failed`: whether the last attempt to measure or scan the whole chain went wrong.
pub type Session {
  bill: Bill,
  adapter: Adapter,
  max_bits: MaxBits,
  diagnosis: Diagnosis? = none,
  is_lead_on_point: Bool = false,
  pub readonly has_failed: Bool = false,
}

// Why a command couldn't be carried out.
type Refusal { reason: Text }

pub fn Session.new(take bill: Bill, take adapter: Adapter, max_bits: MaxBits) -> Session {
  Session { bill, adapter, max_bits }
}

// Runs commands until the technician quits or the input ends.
pub fn Session.run(edit self) {
  // No command has its own way to reach the chain, to make a diagnosis, to ask, record or withdraw
  // an answer, or to print a result.
  claim never uses Adapter.pass except [Session.measure, Session.scan, Session.offer]
  claim never uses Diagnosis.new except [Session.scan]
  claim never uses keyboard.ask except [Session.put, Session.offer, Session.confirm_output]
  claim never uses Diagnosis.answer except [Session.put]
  claim never uses Diagnosis.record_probe except [Session.offer]
  claim never uses Diagnosis.withdraw except [Session.undo]
  claim never uses wording.conclusion except [Session.print_result]

  Console.print(
    "The bill lists {@bill.sites.size.with_noun("site", "sites")}. Type scan to begin, or help."
  )
  var keys = Keyboard.new()
  while keys.read_command() is some(command) {
    words = command.words().list()
    if words is ["quit"] { return }
    @run_command(words) catch Refusal(refusal) {
      io.print_error("Error: {printf.replace_control_chars(refusal.reason)}.")
    }
  }
}

fn Session.run_command(edit self, words: [Str]) {
  match words {
    [] => {}
    ["measure"] => if @confirm_output() { @measure() }
    ["scan"] => if @confirm_output() { @scan() }
    ["ask"] => @ask()
    ["check", name] => @check(@question_about_site(name))
    ["check", "device", number] => @check(@question_about_device(number))
    ["probe", name] => @probe(@point_named(name))
    ["bisect"] => @bisect()
    ["answers"] => @print_answers()
    ["undo"] => @undo()
    ["list"] => Console.print(wording.listing(@remaining(), Nat.zero()))
    ["list", number] => Console.print(wording.listing(@remaining(), @arrangement_numbered(number)))
    ["show"] => @show_from_menu()
    ["show", number] => @show(@arrangement_numbered(number))
    ["result"] => @print_result()
    ["help"] => Console.print(help)
    else => fail Refusal { reason: "that isn't a command; type help to list them" }
  }
}

// Returns whether the return lead is on the output, and asks if it has been moved.
fn Session.confirm_output(edit self) -> Bool {
  claim if succeeds { result == not @is_lead_on_point }
  claim identical(self, Session { ..old self, is_lead_on_point: @is_lead_on_point })
  claim if old @is_lead_on_point and not @is_lead_on_point {
    last keyboard.ask(words) returned :yes and words == "Is the return lead on the output?"
  }

  if @is_lead_on_point and keyboard.ask("Is the return lead on the output?") is :yes {
    @is_lead_on_point = false
  }

  not @is_lead_on_point
}

fn Session.measure(edit self) {
  proved require not @is_lead_on_point
  claim before print_length(bits) { last chain.measure returned length and length == bits }
  claim @has_failed == fails

  // No arrangement is kept that doesn't fit the length just given, and no answer is lost otherwise.
  claim every bits: List<Bool> {
    if succeeds and old @diagnosis is some(earlier) and is_split(bits, 0, earlier.evidence.codes) {
      last chain.measure returned length
        and if length == bits.size {
          identical(@diagnosis, old @diagnosis)
        } else {
          @diagnosis is none
        }
    }
  }

  claim if fails or old @diagnosis is none { identical(@diagnosis, old @diagnosis) }

  @has_failed = true
  measured = on_bench(@adapter, () => chain.measure(@adapter, @max_bits))
  print_length(measured)
  @has_failed = false

  if @diagnosis is some(current) and reading.length_of(current.evidence.codes) != measured {
    @diagnosis = none
    Console.print("The chain has changed, so the last reading and its answers no longer apply.")
  }
}

fn Session.scan(edit self) {
  proved require not @is_lead_on_point
  claim before print_length(length) { last chain.scan returned bits and bits.size == length }

  // A diagnosis is only ever about what this scan read, and starts with no answers.
  claim if @diagnosis is some(current) {
    last chain.scan returned bits
      and is_split(bits, 0, current.evidence.codes)
      and current.evidence.sites == @bill.sites
      and current.evidence.answers.is_empty()
      and current.evidence.probes.is_empty()
  }

  // A scan that leaves none is reported, in an error and in the exit code.
  claim @has_failed == (@diagnosis is none)
  claim if @has_failed { fails }

  // The board may have been repaired or swapped, even if it reads the same.
  if @diagnosis.take() is some(earlier) and not earlier.topics.is_empty() {
    Console.print("Starting over, without the answers about the last reading.")
  }

  @has_failed = true
  bits = on_bench(@adapter, () => chain.scan(@adapter, @max_bits))
  print_length(bits.size)
  codes = devices_in(bits)
  Console.print("One split fits the reading, with {codes.size.with_noun("device", "devices")}:")
  for device, code in codes { Console.print("  device {device + 1}: {code}") }
  @has_failed = false

  @diagnosis = Diagnosis.new(@bill.sites, codes)
  Console.print(wording.listing(@remaining(), Nat.zero()))
  @print_result()
  if guide.next_question(@remaining(), Set()) is not none {
    Console.print("Type ask to narrow it down.")
  }

  if @next_point(Set()) is not none { Console.print("Type bisect to probe for it.") }
}

fn Session.ask(edit self) {
  var skipped = Set<Question>()
  while guide.next_question(@remaining(), skipped) is some(question) {
    match @put(question) {
      :yes | :no => Console.print("{wording.count(@remaining())}.")
      :skip => skipped.add(question)
      :stop => break
    }
  }

  @print_result()
}

fn Session.check(edit self, question: Question) {
  if @put(question) is :yes | :no { @print_progress() }
}

fn Session.probe(edit self, point: Size) {
  if @offer(point) is :yes { @print_progress() }
}

fn Session.bisect(edit self) {
  var skipped = Set<Size>()
  while @next_point(skipped) is some(point) {
    match @offer(point) {
      :yes => Console.print("{wording.count(@remaining())}.")
      :no | :skip => skipped.add(point)
      :stop => break
    }
  }

  @print_result()
}

fn Session.next_point(self, skipped: Set<Size>) -> Size? {
  guide.next_point(@remaining(), @bill.points, skipped)
}

// Asks whether the return lead is on this point of the bill, and if so, records what it sees.
fn Session.offer(edit self, point: Size) -> Reply {
  edit current = @current()
  probed = @bill.points[point]
  reply = keyboard.ask("Is the return lead on {probed.name}?")
  if reply is not :yes { return reply }
  @is_lead_on_point = true

  // These are compared as devices, since the last bits of an identity can look like bypasses.
  seen = devices_in(on_bench(@adapter, () => chain.scan(@adapter, @max_bits)))
  if current.evidence.codes.last_items(seen.size) != seen {
    fail Refusal {
      reason: "the devices that {probed.name} sees aren't the reading's last ones; check the lead, or scan again",
    }
  }

  Console.print(wording.sighting(probed, seen.size))
  current.record_probe(probed, seen.size)
  reply
}

fn Session.undo(edit self) {
  edit current = @current()
  last = current.topics.last() else fail Refusal { reason: "there's no answer to withdraw" }
  Console.print("Withdrawn: {wording.recalled(current.evidence, last)}")
  current.withdraw(last)
  @print_progress()
}

fn Session.print_progress(self) {
  Console.print("{wording.count(@remaining())}.")
  @print_result()
}

fn Session.print_result(self) {
  // What's printed is the conclusion from this reading and the answers as they now stand.
  claim if succeeds {
    @diagnosis is some(current)
      and current.remaining is some(remaining)
      and io.printed() == wording.conclusion(remaining).bytes + ['\n']
  }

  claim succeeds == (@diagnosis is some(current) and current.remaining is not none)
  claim if fails { Console.print never called }

  Console.print(wording.conclusion(@remaining()))
}

fn Session.print_answers(self) {
  current = @current()
  if current.topics.is_empty() { Console.print("You've given no answers about this reading.") }
  for topic in current.topics { Console.print(wording.recalled(current.evidence, topic)) }
}

// Puts a question to the technician, and records the answer if there is one.
fn Session.put(edit self, question: Question) -> Reply {
  claim keyboard.ask.calls.size <= 1

  // What's recorded is what the reply means, for the question as it was worded.
  claim if succeeds and result is :yes | :no {
    last keyboard.ask(words) returned reply
      and @diagnosis is some(current)
      and current.evidence.answers.get(question) is some(recorded)
      and wording.means(current.evidence, words, reply is :yes, question, recorded)
  }

  // No yes or no is dropped, and nothing else is taken for one.
  claim if succeeds { last keyboard.ask returned reply and reply == result }
  claim if fails or result is :skip | :stop { identical(@diagnosis, old @diagnosis) }

  // The reading and the other answers stay as they were.
  claim if old @diagnosis is some(earlier) {
    @diagnosis is some(current)
      and differ_only_on(:question(question), earlier.evidence, current.evidence)
  }

  edit current = @current()
  phrasing = wording.phrase(current.evidence, question)
  reply = keyboard.ask(phrasing.text)
  if reply is :yes | :no {
    current.answer(question, (reply is :yes) != phrasing.is_negated)
  }

  reply
}

fn Session.show_from_menu(self) {
  // A menu has every arrangement, or else it says how many there are.
  claim before keyboard.choose(title, offered) {
    @diagnosis is some(current)
      and current.remaining is some(listed)
      and (offered.size == listed.count().value()
        or title.contains(decimal(listed.count().value())))
  }

  choices = wording.page(@remaining(), Nat.zero())
  if choices.size == 1 { return @show(Nat.zero()) }
  chosen = keyboard.choose(
    wording.menu_title(@remaining(), choices.size),
    choices,
  ) catch NoTerminal(_) {
    fail Refusal { reason: "there's no terminal for a menu; give a number, as in show 1" }
  }

  if chosen is some(position) { @show(Nat.from_u64(u64(position))) }
}

fn Session.show(self, position: Nat) {
  remaining = @remaining()
  steps = remaining.get(position) else panic("the position has been checked")
  Console.print(wording.layout(remaining.evidence(), steps))
}

fn Session.current(self) -> edit Diagnosis fails Refusal {
  edit current = @diagnosis else fail Refusal { reason: "there's no reading; type scan first" }
  current
}

fn Session.remaining(self) -> read Remaining {
  @current().remaining else fail Refusal {
    reason: "no arrangement fits the reading and your answers; see answers, and then undo or check one",
  }
}

// Turns a number as it's printed, counting from 1, into a position.
fn parse_position(number: Str) -> Nat? {
  (try Nat.parse_decimal(number, max_digits: number.size)).checked_sub(Nat.from_u64(1))
}

fn Session.arrangement_numbered(self, number: Str) -> Nat {
  // Each number from 1 to the count stands for the arrangement at that place in the list.
  claim every typed: Nat {
    if number == decimal(typed.value())
        and @diagnosis is some(current)
        and current.remaining is some(listed) {
      succeeds == (1 <= typed.value() <= listed.count().value())
        and if succeeds { result.value() == typed.value() - 1 }
    }
  }

  remaining = @remaining()
  if parse_position(number) is some(position) and position.compare(remaining.count()) < 0 {
    return position
  }

  fail Refusal { reason: "no arrangement is numbered {number}" }
}

fn Session.question_about_device(self, number: Str) -> Question {
  device_count = @current().evidence.codes.size
  if parse_position(number)?.to_u64() is some(device) and device < u64(device_count) {
    return :is_listed(Int(device))
  }

  fail Refusal { reason: "no device is numbered {number}" }
}

fn Session.question_about_site(self, name: Str) -> Question {
  site = @bill.sites.find_where(listed => listed.name.equals_no_case_ascii(name))
  :has_device(site else fail Refusal { reason: "the bill has no site named {name}" })
}

fn Session.point_named(self, name: Str) -> Size {
  @bill.points.find_where(listed => listed.name.equals_no_case_ascii(name))
    else fail Refusal { reason: "the bill has no test point named {name}" }
}

fn devices_in(bits: [Bool]) -> List<Code> {
  reading.split(bits) else {
    Console.print("The reading is {adapter.digits(bits)}")
    fail Refusal {
      reason: "no split fits, since a one bit starts an identity with fewer than 32 bits remaining",
    }
  }
}

fn on_bench<R: Owned>(line: Adapter, work: fn() -> R fails adapter.Problem | chain.Problem) -> R {
  line.while_open(work) catch problem {
    fail Refusal {
      reason: match problem {
        adapter.Problem(cause) => cause.text()
        chain.Problem(cause) => cause.text()
      },
    }
  }
}

fn print_length(bits: Int) {
  Console.print("The chain is {bits.with_noun("bit", "bits")} long.")
}
