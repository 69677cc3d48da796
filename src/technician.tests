// A model of a whole session, from the technician's side. It knows the console only by the lines
// that are typed and printed, and takes the arrangements from the slow model.
import ./arrangement { Evidence, Fault }
import ./bill { Site, TestPoint }
import ./model { Chip, Few, Placing }

// In a question, # stands for the site's number. The last column says whether a technician who
// looks at a site that has a device, even a silent one, will answer yes.
pub table Mounting | word: Str | question: Str                                       | is_yes_if_full: Bool {
  soldered         | ""        | "Is a device fitted at U#?"                         | true
  socket           | "socket"  | "Is socket U# empty?"                               | false
  jumper           | "jumper"  | "Is a device fitted at U#, with jumper JP# fitted?" | true
  bridge           | "bridge"  | "Is a device fitted at U#, with jumper JP# open?"   | true
}

// `chip` is none for a spare.
pub data Listed { chip: Chip?, mounting: Mounting }

// A question as it was worded, with whether the answer was yes, or what a probe saw.
pub type Given = reply(question: Text, is_yes: Bool) | probe(point: TestPoint, seen: Size)

// `points` are in the bill's order, and `given` has the oldest first.
pub data Technician {
  bill: Few<Listed>,
  chain: Few<Chip>,
  points: List<TestPoint> = [],
  given: List<Given> = [],
  has_moved_lead: Bool = false,
}

fn Technician.point_lines(self, sites_above: Size) -> Text {
  @points
    .filter(point => point.sites_above == sites_above)
    .map(point => "{point.name} point\n")
    .join("")
}

pub fn Technician.bill_text(self) -> Text {
  var text = @point_lines(0)
  for at, Listed { chip, mounting } in @bill {
    jumper = if mounting is :jumper | :bridge { "JP{at + 1}" } else { "" }
    text.add("U{at + 1} {chip?.code.text() else "spare"} {mounting.word} {jumper}\n")
    text.add(@point_lines(at + 1))
  }

  text
}

pub fn Technician.site_question(self, site: Size) -> Text {
  @bill[site].mounting.question.replace("#", "{site + 1}")
}

pub fn Technician.device_question(self, device: Size) -> Text {
  "Is device {device + 1} ({@chain[device].code}) from the output in a listed site?"
}

// What a look at the board would answer, if this were where its devices are.
pub fn Technician.sees(self, placing: Placing, question: Str) -> Bool {
  for site, listed in @bill {
    if question == @site_question(site) {
      return (placing[site] is not :nothing) == listed.mounting.is_yes_if_full
    }
  }

  for device in 0..@chain.size {
    if question == @device_question(device) { return placing.has(:device(device)) }
  }

  panic("the question isn't about this board")
}

pub fn Technician.answer(edit self, question: Str, is_yes: Bool) {
  @given.retain(given => not (given is :reply(asked, _) and asked == question))
  @given.push(:reply(question, is_yes))
}

pub fn Technician.probe(edit self, point: TestPoint, seen: Size) {
  @given.retain(given => not (given is :probe(probed, _) and probed == point))
  @given.push(:probe(point, seen))
  @has_moved_lead = true
}

pub fn Technician.best_point(self, skipped: Set<Size>) -> Size? {
  model.best_point(@evidence(), @remaining(), @points, skipped)
}

fn Technician.evidence(self) -> Evidence {
  sites = @bill.map(listed => Site {
    name: "",
    codes: if listed.chip is some(chip) { [chip.code] } else { [] },
  })

  var evidence = Evidence { sites, codes: @chain.map(chip => chip.code) }
  for given in @given {
    if given is :probe(point, seen) { evidence.probes[point] = seen }
  }

  evidence
}

pub fn Technician.remaining(self) -> List<Placing> {
  evidence = @evidence()
  if model.has_contradiction(evidence) { return [] }
  model.fewest_faults(evidence, model.placings(@bill.size, @chain.size).filter(placing => {
    @given.all(given => match given {
      :reply(question, is_yes) => @sees(placing, question) == is_yes
      :probe(point, seen) => model.fits_probe(evidence, placing, point, seen)
    })
  }))
}

// The faults of each remaining arrangement.
fn Technician.fault_sets(self) -> List<Set<Fault>> {
  @remaining().map(placing => model.faults(@evidence(), placing))
}

fn Technician.in_words(self, faults: [Fault]) -> List<Text> {
  if faults.is_empty() { return ["the chain matches the bill"] }
  faults
    .map(fault => match fault {
      :missing(site) => "U{site + 1} is missing"
      :silent(site) if @bill[site].chip is none => "spare U{site + 1} holds a silent device"
      :silent(site) => "U{site + 1} is fitted but silent"
      :replaced(site) => "U{site + 1} is replaced by a wrong device"
      :filled_spare(site) => "spare U{site + 1} holds an extra device"
      :unlisted(device) => "device {device + 1} ({@chain[device].code}) is extra"
    })
    .sorted()
}

fn suspect(fault: Fault) -> Text {
  match fault {
    :missing(site) | :silent(site) | :replaced(site) | :filled_spare(site) => "U{site + 1}"
    :unlisted(device) => "device {device + 1}"
  }
}

// Returns the items of a line, in order. The order that they're printed in is left open.
fn items(line: Str, before: Str, separator: Str, after: Str) -> List<Text> {
  expect line.starts_with(before) and line.ends_with(after)
  line[before.size..line.size - after.size].split_text(separator).map(item => "{item}").sorted()
}

pub fn Technician.count_in_words(self) -> Text {
  count = @remaining().size
  if count == 1 { "1 arrangement remains" } else { "{count} arrangements remain" }
}

pub fn Technician.expect_result(self, lines: [Str]) {
  sets = @fault_sets()
  in_any = Set.of(sets.flat_map(faults => faults.keys())).keys()
  shared = in_any.filter(fault => sets.all(faults => faults.has(fault)))
  if sets.size == 1 {
    expect lines.size == 1 and items(lines[0], "Result: ", "; ", ".") == @in_words(shared)
    return
  }

  expect lines.size == (if shared.is_empty() { 2 } else { 3 }) and lines[0] == "Result: ambiguous."
  if not shared.is_empty() {
    expect items(lines[1], "  All arrangements agree that ", "; ", ".") == @in_words(shared)
  }

  suspects = Set.of(in_any.filter(fault => not shared.has(fault)).map(fault => suspect(fault)))
  expect items(lines[lines.size - 1], "  In doubt: ", ", ", ".") == suspects.keys().sorted()
}

// `lines` has the heading, and then the arrangements from every page.
pub fn Technician.expect_list(self, lines: [Str]) {
  expect lines[0] == "{@count_in_words()}:"
  listed = List.filled_by(lines.size - 1, at => items(lines[at + 1], "  {at + 1}. ", "; ", ""))
  expect listed.sorted() == @fault_sets().map(faults => @in_words(faults.keys())).sorted()
}

pub fn Technician.answers_in_words(self) -> List<Text> {
  @given.map(given => match given {
    :reply(question, is_yes) => "{question} {if is_yes { "yes" } else { "no" }}"
    :probe(point, 1) => "{point.name} sees 1 device."
    :probe(point, seen) => "{point.name} sees {seen} devices."
  })
}
