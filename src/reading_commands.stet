// What the commands do when there's a reading.
import big { Nat }
import io
import terminal { NoTerminal }
import ./arrangement { Question, are_probes_in_order }
import ./bill { Bill, TestPoint }
import ./command { Inquiry, arrangement_numbered, device_numbered }
import ./diagnosis { Diagnosis, differ_only_on }
import ./guide
import ./keyboard { Reply }
import ./reading { is_split }
import ./refusal { Refusal, no_answer }
import ./remaining { Remaining }
import ./rig { Rig, devices_in }
import ./wording
import ./chain

pub fn run(edit current: Diagnosis, edit rig: Rig, bill: Bill, inquiry: Inquiry) {
  claim if fails Refusal(refusal) { not refusal.advises_scan() }

  match inquiry {
    :ask => ask(edit current)
    :check_site(site) => check(edit current, :has_device(site))
    :check_device(number) => {
      device = device_numbered(current.evidence, number)
      check(edit current, :is_listed(device))
    }
    :probe(point) => probe(edit current, edit rig, point)
    :bisect => bisect(edit current, edit rig, bill)
    :answers => print_answers(current)
    :undo => undo(edit current)
    :list(number) => list(remaining_in(current), number)
    :show(number) => show(remaining_in(current), number)
    :result => print_result(current)
  }
}

fn remaining_in(current: Diagnosis) -> read Remaining {
  current.remaining else fail Refusal {
    reason: "no arrangement fits the reading and your answers; see answers, and then undo or check one",
  }
}

// Ends a scan with the arrangements, the result, and the commands that would tell more.
pub fn print_overview(current: Diagnosis, bill: Bill) {
  remaining = remaining_in(current)
  list(remaining, none)
  print_result(current)
  if guide.next_question(remaining, Set()) is not none { Console.print(wording.ask_advice) }
  if guide.next_point(remaining, bill.points) is not none { Console.print(wording.bisect_advice) }
}

fn ask(edit current: Diagnosis) {
  var skipped = Set<Question>()
  while guide.next_question(remaining_in(current), skipped) is some(question) {
    match put(edit current, question) {
      :yes | :no => print_count(current)
      :skip => skipped.add(question)
      :stop => break
    }
  }

  print_result(current)
}

fn check(edit current: Diagnosis, question: Question) {
  if put(edit current, question) is :yes | :no { print_progress(current) }
}

// Puts a question to the technician, and records the answer if there is one.
fn put(edit current: Diagnosis, question: Question) -> Reply {
  claim keyboard.ask.calls.size <= 1

  // What's recorded is what the reply means, for the question as it was worded.
  claim if succeeds and result is :yes | :no {
    last keyboard.ask(words) returned reply
      and current.evidence.answers.get(question) is some(recorded)
      and wording.means(current.evidence, words, reply is :yes, question, recorded)
  }

  // No yes or no is dropped, and nothing else is taken for one.
  claim if succeeds { last keyboard.ask returned reply and reply == result }
  claim if fails or result is :skip | :stop { identical(current, old current) }

  // The reading and the other answers stay as they were.
  claim differ_only_on(:question(question), (old current).evidence, current.evidence)

  phrasing = wording.phrase(current.evidence, question)
  reply = keyboard.ask(phrasing.text)
  if reply is :yes | :no {
    current.answer(question, (reply is :yes) != phrasing.is_negated)
  }

  reply
}

fn probe(edit current: Diagnosis, edit rig: Rig, point: TestPoint) {
  if rig.confirm_point(point) is not :yes { return }
  count_devices(edit current, edit rig, point)
  print_progress(current)
}

fn bisect(edit current: Diagnosis, edit rig: Rig, bill: Bill) {
  var unskipped = copy bill.points
  while guide.next_point(remaining_in(current), unskipped) is some(point) {
    match rig.confirm_point(point) {
      :yes => {
        count_devices(edit current, edit rig, point)
        print_count(current)
      }
      :no | :skip => unskipped.retain(other => other != point)
      :stop => break
    }
  }

  print_result(current)
}

// The lead has to be on the point.
fn count_devices(edit current: Diagnosis, edit rig: Rig, point: TestPoint) {
  // What's recorded is how many of the reading's last devices this scan read.
  claim if succeeds {
    last chain.measure returned found
      and found.reading is some(bits)
      and current.evidence.probes.get(point) is some(count)
      and count <= current.evidence.codes.size
      and is_split(bits, 0, current.evidence.codes[current.evidence.codes.size - count..])
  }

  // Nothing is recorded or lost without a good scan.
  claim if fails { identical(current, old current) }

  // These are compared as devices, since the last bits of an identity can look like bypasses.
  seen = devices_in(rig.measure().agreed_reading())
  if current.evidence.codes.last_items(seen.size) != seen {
    fail Refusal {
      reason: "the devices that {point.name} sees aren't the reading's last ones; check the lead, or scan again",
    }
  }

  Console.print(wording.sighting(point, seen.size))
  current.record_probe(point, seen.size)
}

fn print_answers(current: Diagnosis) {
  for topic in current.topics { Console.print(wording.recalled(current.evidence, topic)) }
  if current.topics.is_empty() { Console.print(wording.no_answers) }
}

fn undo(edit current: Diagnosis) {
  last = current.topics.last() else fail no_answer
  Console.print("Withdrawn: {wording.recalled(current.evidence, last)}")
  current.withdraw(last)
  print_progress(current)
}

fn list(remaining: Remaining, number: Str?) {
  first = if number is some(typed) { arrangement_numbered(remaining, typed) } else { Nat.zero() }
  Console.print(wording.listing(remaining, first))
}

fn show(remaining: Remaining, number: Str?) {
  position = match number {
    some(typed) => arrangement_numbered(remaining, typed)
    none => Nat.from_u64(u64(choose_from_menu(remaining) else return))
  }

  steps = remaining.get(position) else panic("the position has been checked")
  Console.print(wording.layout(remaining.evidence(), steps))
}

// Returns an arrangement's position, or none if the technician backs out.
fn choose_from_menu(remaining: Remaining) -> Size? {
  // A menu has every arrangement, or else it says how many there are.
  claim before keyboard.choose(title, offered) {
    offered.size == remaining.count().value() or title.contains(decimal(remaining.count().value()))
  }

  choices = wording.page(remaining, Nat.zero())
  if choices.size == 1 { return 0 }
  keyboard.choose(wording.menu_title(remaining, choices.size), choices) catch NoTerminal(_) {
    fail Refusal { reason: "there's no terminal for a menu; give a number, as in show 1" }
  }
}

fn print_count(current: Diagnosis) { Console.print("{wording.count(remaining_in(current))}.") }

fn print_progress(current: Diagnosis) {
  print_count(current)
  print_result(current)
}

fn print_result(current: Diagnosis) {
  // What's printed is the conclusion from this reading and the answers as they now stand.
  claim if succeeds {
    current.remaining is some(remaining)
      and io.printed() == wording.conclusion(remaining).bytes + ['\n']
  }

  claim succeeds == (current.remaining is not none)
  claim if fails { Console.print never called }

  // Nothing is named while a point sees fewer devices than one below it.
  claim if not are_probes_in_order(current.evidence) { fails }

  Console.print(wording.conclusion(remaining_in(current)))
}
