// The bill of materials lists the sites and test points of a board's chain, from its output on.
import ./reading { Code, Identity }

// What a technician looks at, to tell whether a site has a device.
pub type Mount =
  | soldered
  | socket
  | jumper(Text)  // The device is on the chain when this jumper is fitted.
  | bridge(Text)  // The device is off the chain when this jumper is fitted.

// A place for one device. `codes` are those that the right device may give, and a spare has none.
pub data Site { name: Text, codes: List<Code>, mount: Mount = :soldered }

pub fn Site.is_spare(self) -> Bool { @codes.is_empty() }

// A place where the adapter's return lead can go. It sees the devices below it in the bill.
pub data TestPoint { name: Text, sites_above: Size, points_above: Size }

pub fn TestPoint.is_above(self, other: TestPoint) -> Bool {
  @sites_above <= other.sites_above and @points_above < other.points_above
}

// Both lists start nearest the chain's output.
pub data Bill { sites: List<Site>, points: List<TestPoint> = [] }

// Returns the length in bits if each device gives its longest code.
pub fn Bill.longest_chain(self) -> Int {
  @sites.filter_map(site => site.codes.map(code => code.width()).max()).sum()
}

pub type Problem =
  | no_sites
  | malformed(line: Int)
  | bad_code(line: Int, word: Text)
  | repeated_name(line: Int, name: Text)

pub Problem is Shown {
  fn text(self) -> Text {
    match self {
      :no_sites => "it lists no devices"
      :malformed(line) =>
        "line {line}: expected NAME CODES, and then socket, jumper NAME, bridge NAME or nothing"
      :bad_code(line, word) => "line {line}: '{word}' isn't bypass or a 32-bit identity whose lowest bit is one, such as 0x4BA00477"
      :repeated_name(line, name) => "line {line}: {name} is listed twice"
    }
  }
}

fn parse_code(word: Str) -> Code? {
  if word == "bypass" { return :bypass }
  digits = try word.strip_prefix("0x")
  :identity(try Identity.of(try digits.parse_digits(16)))
}

fn parse_mount(words: [Str]) -> Mount? {
  match words {
    [] => :soldered
    ["socket"] => :socket
    ["jumper", name] => :jumper(name)
    ["bridge", name] => :bridge(name)
    else => none
  }
}

fn parse_site(words: [Str], line: Int) -> Site {
  [name, code_list, ..] = words else fail Problem.malformed(line)
  mount = parse_mount(words[2..]) else fail Problem.malformed(line)

  var codes = List<Code>()
  if code_list != "spare" {
    for word in code_list.split(',') {
      codes.push(parse_code(word.lower_ascii()) else fail Problem.bad_code(line, word))
    }
  }

  Site { name, codes, mount }
}

// Returns the names of the site and of its jumper, if it has one.
fn Site.names(self) -> List<Text> {
  match @mount {
    :soldered | :socket => [@name]
    :jumper(jumper) | :bridge(jumper) => [@name, jumper]
  }
}

// Adds what the line lists, and returns the names that it uses.
fn Bill.add_line(edit self, words: [Str], line: Int) -> List<Text> {
  if words.any(word => word.chars.any(c => c.is_unsafe_to_print())) { fail Problem.malformed(line) }
  if words is [name, "point"] {
    @points.push(TestPoint { name, sites_above: @sites.size, points_above: @points.size })
    return [name]
  }

  site = parse_site(words, line)
  names = site.names()
  @sites.push(site)
  names
}

pub fn parse(text: Str) -> Bill {
  // Each point is above just those that come after it.
  claim if succeeds {
    every at, point in result.points {
      every other_at, other in result.points { point.is_above(other) == (at < other_at) }
    }
  }

  var bill = Bill { sites: [] }, names = Set<Text>()
  for index, line in text.trim_prefix("\u{FEFF}").lines() {
    invariant every at, point in bill.points {
      point.points_above == at and point.sites_above <= bill.sites.size
    }

    (content, _) = line.cut('#')
    if content.is_blank() { continue }

    // Each site gets its own question, so a shared jumper could be given two opposite answers.
    for name in bill.add_line(content.words().list(), index + 1) {
      if not names.add(name.lower_ascii()) { fail Problem.repeated_name(index + 1, name) }
    }
  }

  if bill.sites.is_empty() { fail Problem.no_sites }
  bill
}
