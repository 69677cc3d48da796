// Generated sessions, with a model of them from the technician's side. The model knows the console
// only by the lines that are typed and printed, and takes the arrangements from model.tests.
import server/scenarios { HostProcess, start_command, wait, write_file }
import ../adapter
import ../arrangement { Evidence, Fault }
import ../bench { Turn }
import ../bill { Site, TestPoint }
import ../main { on_bench }
import ../model { Chip, Few, Placing, Position }
import ../reading { bits_of }
import ./console { none_fits }

// In a question, # stands for the site's number. The last column says whether a technician who
// looks at a site that has a device, even a silent one, will answer yes.
table Mounting | word: Str | question: Str                                       | is_yes_if_full: Bool {
  soldered     | ""        | "Is a device fitted at U#?"                         | true
  socket       | "socket"  | "Is socket U# empty?"                               | false
  jumper       | "jumper"  | "Is a device fitted at U#, with jumper JP# fitted?" | true
  bridge       | "bridge"  | "Is a device fitted at U#, with jumper JP# open?"   | true
}

// `chip` is none for a spare.
data Listed { chip: Chip?, mounting: Mounting }

// A question as it was worded, with whether the answer was yes, or what a probe saw.
type Given = reply(question: Text, is_yes: Bool) | probe(point: TestPoint, seen: Size)

// `points` are in the bill's order, and `given` has the oldest first.
data Technician {
  bill: Few<Listed>,
  chain: Few<Chip>,
  points: List<TestPoint> = [],
  given: List<Given> = [],
  has_moved_lead: Bool = false,
}

fn Technician.point_lines(self, sites_above: Size) -> Text {
  @points
    .filter(point => point.sites_above == sites_above)
    .map(point => "{point.name} point\n")
    .join("")
}

fn Technician.bill_text(self) -> Text {
  var text = @point_lines(0)
  for at, Listed { chip, mounting } in @bill {
    jumper = if mounting is :jumper | :bridge { "JP{at + 1}" } else { "" }
    text.add("U{at + 1} {chip?.code.text() else "spare"} {mounting.word} {jumper}\n")
    text.add(@point_lines(at + 1))
  }

  text
}

fn Technician.site_question(self, site: Size) -> Text {
  @bill[site].mounting.question.replace("#", "{site + 1}")
}

fn Technician.device_question(self, device: Size) -> Text {
  "Is device {device + 1} ({@chain[device].code}) from the output in a listed site?"
}

// What a look at the board would answer, if this were where its devices are.
fn Technician.sees(self, placing: Placing, question: Str) -> Bool {
  for site, listed in @bill {
    if question == @site_question(site) {
      return (placing[site] is not :nothing) == listed.mounting.is_yes_if_full
    }
  }

  for device in 0..@chain.size {
    if question == @device_question(device) { return placing.has(:device(device)) }
  }

  panic("the question isn't about this board")
}

fn Technician.answer(edit self, question: Str, is_yes: Bool) {
  @given.retain(given => not (given is :reply(asked, _) and asked == question))
  @given.push(:reply(question, is_yes))
}

fn Technician.probe(edit self, point: TestPoint, seen: Size) {
  @given.retain(given => not (given is :probe(probed, _) and probed == point))
  @given.push(:probe(point, seen))
  @has_moved_lead = true
}

fn Technician.best_point(self, skipped: Set<Size>) -> Size? {
  model.best_point(@evidence(), @remaining(), @points, skipped)
}

fn Technician.evidence(self) -> Evidence {
  sites = @bill.map(listed => Site {
    name: "",
    codes: if listed.chip is some(chip) { [chip.code] } else { [] },
  })

  var evidence = Evidence { sites, codes: @chain.map(chip => chip.code) }
  for given in @given {
    if given is :probe(point, seen) { evidence.probes[point] = seen }
  }

  evidence
}

fn Technician.remaining(self) -> List<Placing> {
  evidence = @evidence()
  if model.has_contradiction(evidence) { return [] }
  model.fewest_faults(evidence, model.placings(@bill.size, @chain.size).filter(placing => {
    @given.all(given => match given {
      :reply(question, is_yes) => @sees(placing, question) == is_yes
      :probe(point, seen) => model.fits_probe(evidence, placing, point, seen)
    })
  }))
}

// The faults of each remaining arrangement.
fn Technician.fault_sets(self) -> List<Set<Fault>> {
  @remaining().map(placing => model.faults(@evidence(), placing))
}

fn Technician.in_words(self, faults: [Fault]) -> List<Text> {
  if faults.is_empty() { return ["the chain matches the bill"] }
  faults
    .map(fault => match fault {
      :missing(site) => "U{site + 1} is missing"
      :silent(site) if @bill[site].chip is none => "spare U{site + 1} holds a silent device"
      :silent(site) => "U{site + 1} is fitted but silent"
      :replaced(site) => "U{site + 1} is replaced by a wrong device"
      :filled_spare(site) => "spare U{site + 1} holds an extra device"
      :unlisted(device) => "device {device + 1} ({@chain[device].code}) is extra"
    })
    .sorted()
}

fn suspect(fault: Fault) -> Text {
  match fault {
    :missing(site) | :silent(site) | :replaced(site) | :filled_spare(site) => "U{site + 1}"
    :unlisted(device) => "device {device + 1}"
  }
}

// Returns the items of a line, in order. The order that they're printed in is left open.
fn items(line: Str, before: Str, separator: Str, after: Str) -> List<Text> {
  expect line.starts_with(before) and line.ends_with(after)
  line[before.size..line.size - after.size].split_text(separator).map(item => "{item}").sorted()
}

fn Technician.count_in_words(self) -> Text {
  count = @remaining().size
  if count == 1 { "1 arrangement remains" } else { "{count} arrangements remain" }
}

fn Technician.expect_result(self, lines: [Str]) {
  sets = @fault_sets()
  in_any = Set.of(sets.flat_map(faults => faults.keys())).keys()
  shared = in_any.filter(fault => sets.all(faults => faults.has(fault)))
  if sets.size == 1 {
    expect lines.size == 1 and items(lines[0], "Result: ", "; ", ".") == @in_words(shared)
    return
  }

  expect lines.size == (if shared.is_empty() { 2 } else { 3 }) and lines[0] == "Result: ambiguous."
  if not shared.is_empty() {
    expect items(lines[1], "  All arrangements agree that ", "; ", ".") == @in_words(shared)
  }

  suspects = Set.of(in_any.filter(fault => not shared.has(fault)).map(fault => suspect(fault)))
  expect items(lines[lines.size - 1], "  In doubt: ", ", ", ".") == suspects.keys().sorted()
}

// `lines` has the heading, and then the arrangements from every page.
fn Technician.expect_list(self, lines: [Str]) {
  expect lines[0] == "{@count_in_words()}:"
  listed = List.filled_by(lines.size - 1, at => items(lines[at + 1], "  {at + 1}. ", "; ", ""))
  expect listed.sorted() == @fault_sets().map(faults => @in_words(faults.keys())).sorted()
}

fn Technician.answers_in_words(self) -> List<Text> {
  @given.map(given => match given {
    :reply(question, is_yes) => "{question} {if is_yes { "yes" } else { "no" }}"
    :probe(point, 1) => "{point.name} sees 1 device."
    :probe(point, seen) => "{point.name} sees {seen} devices."
  })
}

// The rest of this file drives the console, and holds it to the model.

table Typed | line: Str | is_yes: Bool? {
  y         | "y"       | true
  yes       | " Yes "   | true
  n         | "N"       | false
  no        | "no"      | false
  skip      | "skip"    | none
}

// The reply about the lead, and how many of the chain's last devices it then sees.
data ProbeReply { typed: Typed, seen: u8 }

type Action =
  | ask(Few<Typed>)
  | check_site(Position, Typed)
  | check_device(Position, Typed)
  | probe(Position, ProbeReply)
  | bisect(Few<ProbeReply>)
  | undo
  | scan

const choices = " [yes/no/skip/stop]"
const none_fits_line = none_fits.trim_end()

// Types a line, and returns the lines that it prints, with any errors last.
fn type_line(console: HostProcess, line: Str) -> List<Text> {
  (printed, errors) = (console.stdout().size, console.stderr().size)
  console.type_text("{line}\n")
  wait(1s)
  "{console.stdout()[printed..]}{console.stderr()[errors..]}".lines()
    .map(each_line => "{each_line}")
}

fn list_every_page(console: HostProcess) -> List<Text> {
  var lines = type_line(console, "list")
  while lines[lines.size - 1] == "Type list {lines.size - 1} for more." {
    _ = lines.pop()
    page = type_line(console, "list {lines.size}")
    expect page[0] == lines[0]
    lines.extend(page[1..])
  }

  lines
}

fn answer_questions(console: HostProcess, edit person: Technician, replies: [Typed]) {
  var lines = type_line(console, "ask")
  if person.remaining().is_empty() {
    expect lines == [none_fits_line]
    return
  }

  for typed in replies {
    question = "{lines[0].strip_suffix(choices) else break}"
    yes_count = person.remaining().count(placing => person.sees(placing, question))
    expect 0 < yes_count < person.remaining().size
    lines = type_line(console, typed.line)
    is_yes = typed.is_yes else continue
    person.answer(question, is_yes)
    expect lines.remove(0) == "{person.count_in_words()}."
  }

  if lines[0].ends_with(choices) { lines = type_line(console, "stop") }
  person.expect_result(lines)
}

fn expect_progress(person: Technician, lines: [Text]) {
  if person.remaining().is_empty() {
    expect lines == [none_fits_line]
  } else {
    expect lines[0] == "{person.count_in_words()}."
    person.expect_result(lines[1..])
  }
}

fn check_one(
  console: HostProcess,
  edit person: Technician,
  subject: Str,
  question: Str,
  typed: Typed,
) {
  expect type_line(console, "check {subject}") == ["{question}{choices}"]
  lines = type_line(console, typed.line)
  if typed.is_yes is some(is_yes) {
    person.answer(question, is_yes)
    expect_progress(person, lines)
  } else {
    expect lines.is_empty()
  }
}

fn show_to_lead(devices: [Chip]) {
  write_file("view", adapter.digits(bits_of(devices.map(chip => chip.code))))
}

// Replies about the lead, and returns the lines that follow what the point sees.
fn probe_one(
  console: HostProcess,
  edit person: Technician,
  at: Size,
  reply: ProbeReply,
) -> List<Text> {
  seen = Int(reply.seen) % (person.chain.size + 1)
  show_to_lead(person.chain.last_items(seen))
  var lines = type_line(console, reply.typed.line)
  if reply.typed.is_yes == true {
    person.probe(person.points[at], seen)
    expect person.answers_in_words().last() == lines.remove(0)
  }

  lines
}

fn bisect(console: HostProcess, edit person: Technician, replies: [ProbeReply]) {
  var lines = type_line(console, "bisect"), skipped = Set<Size>(), left = copy replies
  while person.best_point(skipped) is some(at) {
    expect lines == ["Is the return lead on {person.points[at].name}?{choices}"]
    reply = left.pop() else {
      lines = type_line(console, "stop")
      break
    }

    earlier = person.remaining()
    lines = probe_one(console, edit person, at, reply)
    if reply.typed.is_yes != true {
      skipped.add(at)
    } else if not person.remaining().is_empty() {
      expect not Set.of(person.remaining()).has_all(Set.of(earlier))
      expect lines.remove(0) == "{person.count_in_words()}."
    }
  }

  if person.remaining().is_empty() {
    expect lines == [none_fits_line]
  } else {
    person.expect_result(lines)
  }
}

fn scan(console: HostProcess, edit person: Technician) {
  show_to_lead(person.chain)
  var lines = type_line(console, "scan")
  if person.has_moved_lead {
    expect lines == ["Is the return lead on the output?{choices}"]
    lines = type_line(console, "yes")
  }

  person.given.clear()
  person.has_moved_lead = false
  if person.best_point(Set()) is not none { expect lines.pop() == "Type bisect to probe for it." }
  lines.retain(line => not line.starts_with("Type ask"))
  result_at = lines.find_where(line => line.starts_with("Result: ")) else panic("no result")
  person.expect_result(lines[result_at..])
}

fn carry_out(console: HostProcess, edit person: Technician, action: Action) {
  match action {
    :ask(replies) => answer_questions(console, edit person, replies)
    :check_site(position, typed) => {
      site = position % person.bill.size
      check_one(console, edit person, "U{site + 1}", person.site_question(site), typed)
    }
    :check_device(position, typed) => if not person.chain.is_empty() {
      device = position % person.chain.size
      check_one(console, edit person, "device {device + 1}", person.device_question(device), typed)
    }
    :probe(position, reply) => if not person.points.is_empty() {
      at = position % person.points.size
      name = person.points[at].name
      expect type_line(console, "probe {name}") == ["Is the return lead on {name}?{choices}"]
      lines = probe_one(console, edit person, at, reply)
      if reply.typed.is_yes == true {
        expect_progress(person, lines)
      } else {
        expect lines.is_empty()
      }
    }
    :bisect(replies) => bisect(console, edit person, replies)
    :undo => if person.answers_in_words().last() is some(newest) {
      lines = type_line(console, "undo")
      expect lines[0] == "Withdrawn: {newest}"
      _ = person.given.pop()
      expect_progress(person, lines[1..])
    }
    :scan => scan(console, edit person)
  }
}

// Expects the console to show just what the technician's own answers leave, after each action.
fn run_session(take person: Technician, actions: [Action]) {
  on_bench(person.bill_text(), [Turn { view: :in_file("view") }], () => {
    console = start_command("board tty --max-bits 200")
    for action in [Action.scan] + actions {
      carry_out(console, edit person, action)
      if person.remaining().is_empty() {
        expect type_line(console, "list") == [none_fits_line]
        expect type_line(console, "result") == [none_fits_line]
      } else {
        person.expect_list(list_every_page(console))
        person.expect_result(type_line(console, "result"))
      }

      if not person.given.is_empty() {
        expect type_line(console, "answers") == person.answers_in_words()
      }
    }

    console.close_input()
    expect console.wait_for_exit(1s) == 0
  })
}

type Bill = List<Listed> where 1 <= it.size <= 5

test "any session shows what the typed answers leave" (
  sites: Bill,
  chain: Few<Chip>,
  actions: Few<Action>,
) with scenarios {
  run_session(Technician { bill: sites, chain }, actions)
}

test "any session on a board with test points shows what the answers and probes leave" (
  sites: Bill,
  chain: Few<Chip>,
  places: Few<u8>,
  first: Few<ProbeReply>,
  actions: Few<Action>,
) with scenarios {
  above = places.map(place => Int(place) % (sites.size + 1)).sorted()
  points = List.filled_by(above.size, at => TestPoint {
    name: "TP{at + 1}",
    sites_above: above[at],
    points_above: at,
  })

  run_session(Technician { bill: sites, chain, points }, [Action.bisect(first)] + actions)
}

test "each way to answer each kind of question is taken as it's meant" with scenarios {
  asked = Listed { chip: each<Chip?>(:plain, none), mounting: each(Mounting.all) }
  sites = [asked, Listed { chip: asked.chip, mounting: :soldered }]
  run_session(Technician { bill: sites, chain: [:plain] }, [:ask([each(Typed.all)]), :undo])
}

test "a list of two pages has each arrangement once" with scenarios {
  spares = List.filled(3, Listed { chip: none, mounting: :soldered })
  person = Technician { bill: spares, chain: List.filled(4, Chip.plain) }
  expect person.remaining().size == 35
  run_session(person, [])
}
