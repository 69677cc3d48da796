// Small generated boards, and a slow model that tries every way to put the devices in the sites.
import ./arrangement { Evidence, Fault, Question, Step }
import ./bill { Site, TestPoint }
import ./reading { Code }

// With so few codes, devices often look alike.
pub table Chip | code: Code {
  plain        | :bypass
  first        | :identity(0x11)
  second       | :identity(0x21)
}

pub type Few<T> = List<T> where it.size <= 5
pub type Position = Int where 0 <= it < 5

pub data Answer { is_about_site: Bool, position: Position, is_yes: Bool }
pub data Probe { sites_above: u8, seen: u8 }
pub type Probes = List<Probe> where it.size <= 2

pub data Board {
  sites: Few<Few<Chip>>,
  devices: Few<Chip>,
  answers: Few<Answer>,
  probes: Probes = [],
}

// There are three points before each site, and three after the last. A board's probes are at the
// first or the last of those, and `slot` is 1 for the one between them.
pub fn point_at(sites_above: Size, slot: Size) -> TestPoint {
  points_above = 3 * sites_above + slot
  TestPoint { name: "TP{points_above + 1}", sites_above, points_above }
}

pub fn Board.evidence(self) -> Evidence {
  var evidence = Evidence { sites: [], codes: @devices.map(chip => chip.code) }
  for at, chips in @sites {
    evidence.sites.push(Site {
      name: "U{at + 1}",
      codes: chips.first_items(2).map(chip => chip.code),
    })
  }

  for Answer { is_about_site, position, is_yes } in @answers {
    if is_about_site and position < @sites.size { evidence.answers[:has_device(position)] = is_yes }
    if not is_about_site and position < @devices.size {
      evidence.answers[:is_listed(position)] = is_yes
    }
  }

  for at, Probe { sites_above, seen } in @probes {
    point = point_at(Int(sites_above) % (@sites.size + 1), 2 * at)
    evidence.probes[point] = Int(seen) % (@devices.size + 1)
  }

  evidence
}

// What's in a site. Only a device that isn't silent has a number in the reading.
pub type Content = nothing | silent | device(Int)
pub type Placing = List<Content>

pub fn placings(site_count: Int, device_count: Int) -> List<Placing> {
  if site_count == 0 { return [[]] }
  var all = List<Placing>()
  for placing in placings(site_count - 1, device_count) {
    all.extend([placing + [:nothing], placing + [:silent]])
  }

  for last in 0..device_count {
    for placing in placings(site_count - 1, last) { all.push(placing + [:device(last)]) }
  }

  all
}

pub fn true_answer(placing: Placing, question: Question) -> Bool {
  match question {
    :has_device(site) => placing[site] is not :nothing
    :is_listed(device) => placing.has(:device(device))
  }
}

// Whether no site above the point holds one of the last `seen` devices, and no site below holds
// another.
pub fn fits_probe(evidence: Evidence, placing: Placing, point: TestPoint, seen: Int) -> Bool {
  devices = List.filled_by(evidence.codes.size, device => Content.device(device))
  last_ones = devices.last_items(seen)
  others = devices.filter(device => not last_ones.has(device))
  not placing[..point.sites_above].any(content => last_ones.has(content))
    and not placing[point.sites_above..].any(content => others.has(content))
}

// Whether seeing this many devices there would leave a point seeing fewer than one below it.
pub fn contradicts_a_probe(evidence: Evidence, point: TestPoint, seen: Int) -> Bool {
  evidence.probes.any((other, count) => {
    (other.points_above > point.points_above and count > seen)
      or (other.points_above < point.points_above and count < seen)
  })
}

pub fn has_contradiction(evidence: Evidence) -> Bool {
  evidence.probes.any((point, seen) => contradicts_a_probe(evidence, point, seen))
}

pub fn faults(evidence: Evidence, placing: Placing) -> Set<Fault> {
  var found = Set<Fault>()
  for at, site in evidence.sites {
    match placing[at] {
      :nothing => if not site.codes.is_empty() { found.add(:missing(at)) }
      :silent => found.add(:silent(at))
      :device(_) if site.codes.is_empty() => found.add(:filled_spare(at))
      :device(device) => if not site.codes.has(evidence.codes[device]) { found.add(:replaced(at)) }
    }
  }

  for device in 0..evidence.codes.size {
    if not placing.has(:device(device)) { found.add(:unlisted(device)) }
  }

  found
}

pub fn remaining_placings(evidence: Evidence) -> List<Placing> {
  if has_contradiction(evidence) { [] } else { best_placings(evidence) }
}

// Tests each answer and probe by itself.
pub fn best_placings(evidence: Evidence) -> List<Placing> {
  fitting = placings(evidence.sites.size, evidence.codes.size).filter(placing => {
    evidence.answers.all((question, is_yes) => true_answer(placing, question) == is_yes)
      and evidence.probes.all((point, seen) => fits_probe(evidence, placing, point, seen))
  })

  fewest_faults(evidence, fitting)
}

pub fn fewest_faults(evidence: Evidence, fitting: [Placing]) -> List<Placing> {
  fewest = fitting.map(placing => faults(evidence, placing).size).min()
  fitting.filter(placing => faults(evidence, placing).size == fewest)
}

// How many of the placings the point's worst outcome keeps.
pub fn most_kept(evidence: Evidence, remaining: [Placing], point: TestPoint) -> Int {
  var most = 0
  for seen in 0..=evidence.codes.size {
    if contradicts_a_probe(evidence, point, seen) { continue }
    most = max(most, remaining.count(placing => fits_probe(evidence, placing, point, seen)))
  }

  most
}

// The position of the point that `bisect` should offer, if there's a reading.
pub fn best_point(
  evidence: Evidence,
  remaining: [Placing],
  points: [TestPoint],
  skipped: Set<Size>,
) -> Size? {
  worst = points.map(point => most_kept(evidence, remaining, point))
  for kept in 0..remaining.size {
    for at in 0..points.size {
      if not skipped.has(at) and worst[at] == kept { return at }
    }
  }

  none
}

pub fn placing_of(evidence: Evidence, steps: [Step]) -> Placing {
  var placing: Placing = List.filled(evidence.sites.size, Content.nothing)
  for step in steps {
    if step.move is :holds { placing[step.from.site] = :device(step.from.device) }
    if step.move is :silent { placing[step.from.site] = :silent }
  }

  placing
}
