// How the console words what it knows. Devices and arrangements are numbered from 1 here.
import big { Nat }
import unicode
import ./arrangement { Evidence, Fault, Question, Step, all_have, is_in_doubt }
import ./bill { Bill, Site, TestPoint }
import ./blame { has_only_lost, is_confirmed }
import ./broken_chain { BrokenChain, Stretch }
import ./diagnosis { Topic }
import ./remaining { Remaining }

pub const page_size = 20

pub const ask_advice = "Type ask to narrow it down."
pub const bisect_advice = "Type bisect to probe for it."
pub const no_answers = "You've given no answers about this reading."

fn device_name(evidence: Evidence, device: Size) -> Text {
  "device {device + 1} ({evidence.codes[device]})"
}

fn describe_fault(evidence: Evidence, fault: Fault) -> Text {
  match fault {
    :missing(site) => "{evidence.sites[site].name} is missing"
    :silent(site) if evidence.sites[site].is_spare() =>
      "spare {evidence.sites[site].name} holds a silent device"
    :silent(site) => "{evidence.sites[site].name} is fitted but silent"
    :replaced(site) => "{evidence.sites[site].name} is replaced by a wrong device"
    :filled_spare(site) => "spare {evidence.sites[site].name} holds an extra device"
    :unlisted(device) => "{device_name(evidence, device)} is extra"
  }
}

fn describe_faults(evidence: Evidence, faults: [Fault]) -> Text {
  claim (result == "the chain matches the bill") == faults.is_empty()
  claim every fault in faults { result.contains(describe_fault(evidence, fault)) }

  if faults.is_empty() { return "the chain matches the bill" }
  faults.map(fault => describe_fault(evidence, fault)).join("; ")
}

pub fn count(remaining: Remaining) -> Text {
  total = remaining.count()
  if total.to_u64() == 1 {
    "1 arrangement remains"
  } else {
    "{total.decimal()} arrangements remain"
  }
}

// Positions are as large as the count, which can be far beyond 64 bits.
fn advanced(position: Nat, places: Size) -> Nat {
  claim result.value() == position.value() + places

  position.add(Nat.from_u64(u64(places)))
}

// Returns a line for each arrangement on the page that starts at this position.
pub fn page(remaining: Remaining, first: Nat) -> List<Text> {
  spec known = remaining.evidence()

  // Each line has the number and the faults of one arrangement, and none is left out.
  claim every at, line in result {
    remaining.get(advanced(first, at)) is some(steps)
      and line
        == "{advanced(first, at + 1).decimal()}. {describe_faults(known, known.faults_in(steps))}"
  }

  claim result.size == page_size or remaining.get(advanced(first, result.size)) is none

  evidence = remaining.evidence()
  var lines = List<Text>()
  for at in 0..page_size {
    steps = remaining.get(advanced(first, at)) else break
    number = advanced(first, at + 1).decimal()
    lines.push("{number}. {describe_faults(evidence, evidence.faults_in(steps))}")
  }

  lines
}

pub fn listing(remaining: Remaining, first: Nat) -> Text {
  var text = "{count(remaining)}:"
  for line in page(remaining, first) { text.add("\n  {line}") }

  next = advanced(first, page_size)
  if next.compare(remaining.count()) < 0 {
    text.add("\nType list {advanced(next, 1).decimal()} for more.")
  }

  text
}

pub fn menu_title(remaining: Remaining, offered: Size) -> Text {
  total = remaining.count()
  if total.compare(Nat.from_u64(u64(offered))) == 0 { return "Arrangement" }
  "Arrangement (the first {offered} of {total.decimal()}; show N gives any)"
}

// Returns a table of which device is in which site.
pub fn layout(evidence: Evidence, steps: [Step]) -> Text {
  heading: List<Text> = ["Site", "Bill", "Chain", "Fault"]
  rows = [heading] + steps.map(step => layout_row(evidence, step))
  unicode.format_table(rows, []).trim_end()
}

fn layout_row(evidence: Evidence, step: Step) -> List<Text> {
  var row: List<Text> = ["-", "-", "-"]
  if step.move is not :unlisted {
    site = evidence.sites[step.from.site]
    row[0] = site.name
    row[1] = if site.is_spare() { "spare" } else { site.codes.map(code => code.text()).join(",") }
  }

  if step.move.takes_device() { row[2] = device_name(evidence, step.from.device) }
  if evidence.fault_at(step) is some(fault) { row.push(describe_fault(evidence, fault)) }
  row
}

pub fn conclusion(remaining: Remaining) -> Text {
  spec known = remaining.evidence()
  spec is_ambiguous = any fault: Fault { is_in_doubt(known, fault) }

  // It never names a fault that a remaining arrangement lacks, and names each one that all have.
  claim before describe_fault(_, fault) { all_have(known, fault) }
  claim every fault: Fault {
    if all_have(known, fault) { result.contains(describe_fault(known, fault)) }
  }

  // A reading can't show whether a site that gives nothing has a device, so only an answer can.
  claim before describe_fault(_, fault) { is_confirmed(known, fault) }

  // If all that's wrong is that one site gives nothing, true answers get nothing else blamed.
  claim before describe_fault(_, fault) {
    every lost: Size {
      if has_only_lost(known, lost) { fault == :missing(lost) or fault == :silent(lost) }
    }
  }

  // It says that the result is ambiguous if they disagree, and otherwise just gives the faults.
  claim if is_ambiguous {
    result.starts_with("Result: ambiguous.\n")
  } else {
    last Remaining.verdict returned verdict
      and result == "Result: {describe_faults(known, verdict.certain)}."
  }

  // It gives each site and device that they disagree on, and no other.
  claim before subject(_, fault) { is_in_doubt(known, fault) }
  claim every fault: Fault {
    if is_in_doubt(known, fault) { result.contains(subject(known, fault)) }
  }

  evidence = remaining.evidence()
  verdict = remaining.verdict()
  if not verdict.is_ambiguous() {
    return "Result: {describe_faults(evidence, verdict.certain)}."
  }

  var text = "Result: ambiguous."
  if not verdict.certain.is_empty() {
    text.add("\n  All arrangements agree that {describe_faults(evidence, verdict.certain)}.")
  }

  suspects = Set.of(verdict.possible.map(fault => subject(evidence, fault)))
  names = suspects.keys().join(", ")
  prove every fault in verdict.possible { suspects.keys().has(subject(evidence, fault)) }
  prove every name in suspects.keys() { names.contains(name) }
  prove every fault in verdict.possible { names.contains(subject(evidence, fault)) }
  text + "\n  In doubt: {names}."
}

fn subject(evidence: Evidence, fault: Fault) -> Text {
  match fault.question() {
    :has_device(site) => evidence.sites[site].name
    :is_listed(device) => "device {device + 1}"
  }
}

// Whether a technician who gives this answer to a question in these words has said that `question`
// is true, or if `is_true` is false, that it isn't.
pub spec fn means(
  evidence: Evidence,
  words: Str,
  said_yes: Bool,
  question: Question,
  is_true: Bool,
) -> Bool {
  match question {
    :has_device(at) =>
      evidence.sites.get(at) is some(site) and means_for_site(site, words, said_yes, is_true)
    :is_listed(device) => evidence.codes.get(device) is some(code)
      and words == "Is device {device + 1} ({code}) from the output in a listed site?"
      and is_true == said_yes
  }
}

spec fn means_for_site(site: Site, words: Str, said_yes: Bool, has_device: Bool) -> Bool {
  match site.mount {
    :soldered => words == "Is a device fitted at {site.name}?" and has_device == said_yes
    // An empty socket has no device.
    :socket => words == "Is socket {site.name} empty?" and has_device != said_yes
    // It takes a chip as well as a fitted jumper, or an open bridge, to put a device on the chain.
    :jumper(jumper) => words == "Is a device fitted at {site.name}, with jumper {jumper} fitted?"
      and has_device == said_yes
    :bridge(jumper) => words == "Is a device fitted at {site.name}, with jumper {jumper} open?"
      and has_device == said_yes
  }
}

// A question as it's put to the technician. If it `is_negated`, their yes is the Question's no.
pub data Phrasing { text: Text, is_negated: Bool = false }

pub fn phrase(evidence: Evidence, question: Question) -> Phrasing {
  claim every said_yes: Bool {
    means(evidence, result.text, said_yes, question, said_yes != result.is_negated)
  }

  match question {
    :has_device(site) => phrase_for_site(evidence.sites[site])
    :is_listed(device) => Phrasing {
      text: "Is {device_name(evidence, device)} from the output in a listed site?",
    }
  }
}

// Returns a question with its answer, as the technician gave it.
pub fn answered(evidence: Evidence, question: Question, is_yes: Bool) -> Text {
  spec words = phrase(evidence, question).text
  claim result
    == if means(evidence, words, true, question, is_yes) { "{words} yes" } else { "{words} no" }

  phrasing = phrase(evidence, question)
  "{phrasing.text} {if is_yes != phrasing.is_negated { "yes" } else { "no" }}"
}

pub fn sighting(point: TestPoint, seen: Size) -> Text {
  "{point.name} sees {seen.with_noun("device", "devices")}."
}

pub fn liveness(point: TestPoint, is_live: Bool) -> Text {
  "{point.name} is {if is_live { "live" } else { "dead" }}."
}

// Returns none if the probes contradict each other.
pub fn break_conclusion(bill: Bill, broken: BrokenChain) -> Text? {
  claim (result is none) == (broken.stretch() is none)

  // It's the stretch that the probes leave. A warning follows just if none of them is live, since a
  // lead that touches nothing would give the same.
  spec warning = "\n  No point has been live, so check the return lead first."
  claim if broken.stretch() is some(stretch) {
    if (any _, is_live in broken.probes { is_live }) {
      result == break_location(bill, stretch)
    } else {
      result == break_location(bill, stretch) + warning
    }
  }

  stretch = try broken.stretch()
  location = break_location(bill, stretch)
  if stretch.live is not none { return location }
  location + "\n  No point has been live, so check the return lead first."
}

fn break_location(bill: Bill, stretch: Stretch) -> Text {
  Stretch { dead, live } = stretch
  between = "between {dead?.name else "the output"} and {live?.name else "the input"}"
  sites = bill.sites[(dead?.sites_above else 0)..(live?.sites_above else bill.sites.size)]
  at = if sites.is_empty() { "" } else { ", at {sites.map(site => site.name).join(", ")}" }
  "Result: the chain is broken {between}{at}."
}

// Returns the recorded answer on this topic.
pub fn recalled(evidence: Evidence, topic: Topic) -> Text {
  match topic {
    :question(question) => answered(
      evidence,
      question,
      evidence.answers.get(question) else panic("the question has been answered"),
    )
    :point(point) =>
      sighting(point, evidence.probes.get(point) else panic("the point has been probed"))
  }
}

fn phrase_for_site(site: Site) -> Phrasing {
  match site.mount {
    :soldered => Phrasing { text: "Is a device fitted at {site.name}?" }
    :socket => Phrasing { text: "Is socket {site.name} empty?", is_negated: true }
    :jumper(jumper) => Phrasing {
      text: "Is a device fitted at {site.name}, with jumper {jumper} fitted?",
    }
    :bridge(jumper) => Phrasing {
      text: "Is a device fitted at {site.name}, with jumper {jumper} open?",
    }
  }
}
