// An arrangement says which site each device of a reading sits in. It's a walk along the bill and
// the reading together, in which each step accounts for a site, a device or both.
import ./bill { Site, TestPoint }
import ./reading { Code }

// Sites and devices are numbered from 0, by their positions in the bill and in the reading. A
// device that's fitted but silent isn't in the reading, and no question tells it from one that is.
pub type Question = has_device(site: Size) | is_listed(device: Size)

// All that's known about one board. `probes` has how many of the reading's last devices each test
// point saw.
pub data Evidence {
  sites: List<Site>,
  codes: List<Code>,
  answers: Map<Question, Bool> = Map(),
  probes: Map<TestPoint, Size> = Map(),
}

// A way in which the chain differs from the bill.
pub type Fault =
  | missing(site: Size)
  | silent(site: Size)    // The site has a device, which gives the chain nothing.
  | replaced(site: Size)  // The site's device is missing, and another is in its place.
  | filled_spare(site: Size)
  | unlisted(device: Size)

// Returns the question about the site or the device that has this fault.
pub fn Fault.question(self) -> Question {
  match self {
    :missing(site) | :silent(site) | :replaced(site) | :filled_spare(site) => :has_device(site)
    :unlisted(device) => :is_listed(device)
  }
}

// How far a walk has got: the next site and the next device that it has to account for.
pub data Stage { site: Size = 0, device: Size = 0, follows_unlisted: Bool = false }

pub const start = Stage {}

pub type Move =
  | holds     // The site holds the device.
  | empty     // The site has no device.
  | silent    // The site has a device, but the chain passes through as if it were empty.
  | unlisted  // The device isn't in any site.

pub fn Move.takes_device(self) -> Bool { self is :holds | :unlisted }

pub data Step { from: Stage, move: Move }

pub type Arrangement = List<Step>

pub fn Step.to(self) -> Stage {
  match @move {
    :holds => Stage { site: @from.site + 1, device: @from.device + 1 }
    :empty | :silent => Stage { site: @from.site + 1, device: @from.device }
    :unlisted => Stage { site: @from.site, device: @from.device + 1, follows_unlisted: true }
  }
}

// Returns what a question's answer would be if this step were true, or none if it doesn't say.
pub fn Step.answer_to(self, question: Question) -> Bool? {
  match question {
    :has_device(site) if site == @from.site and @move is not :unlisted => @move is not :empty
    :is_listed(device) if device == @from.device and @move.takes_device() => @move is :holds
    else => none
  }
}

// Returns the questions that a step from this stage may answer.
pub fn Stage.questions(self) -> [Question; 2] { [:has_device(@site), :is_listed(@device)] }

pub fn Evidence.is_end(self, stage: Stage) -> Bool {
  stage.site == @sites.size and stage.device == @codes.size
}

// Whether the step has a site and a device left to use, as far as it needs them.
pub fn Evidence.has_room_for(self, step: Step) -> Bool {
  from = step.from
  match step.move {
    :holds => from.site < @sites.size and from.device < @codes.size
    // Nothing shows whether an unlisted device is before or after an empty or a silent site. It's
    // always put after, so that one arrangement isn't listed twice.
    :empty | :silent =>
      from.site < @sites.size and from.device <= @codes.size and not from.follows_unlisted
    :unlisted => from.site <= @sites.size and from.device < @codes.size
  }
}

// Whether there's room for the step, and no answer contradicts it. The probes have their say in
// `window_for`.
pub fn Evidence.answers_allow(self, step: Step) -> Bool {
  claim result == (@has_room_for(step) and agrees(step, @answers))

  @has_room_for(step) and step.from.questions().all(question => {
    implied = step.answer_to(question) else return true
    given = @answers.get(question) else return true
    implied == given
  })
}

// The devices from `first` up to, but not including, `end`.
pub data Window { first: Int, end: Int }

pub fn Window.has(self, device: Size) -> Bool { @first <= device < @end }

// Returns the devices that the probes let this site hold.
pub fn Evidence.window_for(self, site: Size) -> Window {
  claim every device in 0..@codes.size { result.has(device) == may_hold(self, site, device) }

  var first = 0, end = @codes.size
  for point, seen in @probes {
    unseen = @codes.size - seen
    if site < point.sites_above { end = min(end, unseen) } else { first = max(first, unseen) }
  }

  Window { first, end }
}

// Whether a point saw fewer devices than one below it, which no board allows.
pub fn Evidence.has_clashing_probes(self) -> Bool {
  claim result == not are_probes_in_order(self)

  @probes.any((upper, upper_seen) => {
    @probes.any((lower, lower_seen) => upper_seen < lower_seen and upper.is_above(lower))
  })
}

pub fn Evidence.fault_at(self, step: Step) -> Fault? {
  require @has_room_for(step)

  // A site is only blamed for what's in it, and a device only for being in no site.
  spec at = step.from.site
  spec found = step.from.device
  claim match result {
    some(:missing(blamed)) => blamed == at and step.move is :empty and @sites[at].codes.size > 0
    some(:silent(blamed)) => blamed == at and step.move is :silent
    some(:filled_spare(blamed)) =>
      blamed == at and step.move is :holds and @sites[at].codes.size == 0
    some(:replaced(blamed)) => blamed == at
      and step.move is :holds
      and @sites[at].codes.size > 0
      and not @sites[at].codes.has(@codes[found])
    some(:unlisted(blamed)) => blamed == found and step.move is :unlisted
    // Nothing is wrong only with a site that has the right device, or a spare that has none.
    none => (step.move is :holds and @sites[at].codes.has(@codes[found]))
      or (step.move is :empty and @sites[at].codes.size == 0)
  }

  Stage { site, device, .. } = step.from
  match step.move {
    :holds if @sites[site].is_spare() => :filled_spare(site)
    :holds if not @sites[site].codes.has(@codes[device]) => :replaced(site)
    :empty if not @sites[site].is_spare() => :missing(site)
    :silent => :silent(site)
    :unlisted => :unlisted(device)
    :holds | :empty => none
  }
}

pub fn Evidence.faults_in(self, arrangement: [Step]) -> List<Fault> {
  claim every fault: Fault { result.has(fault) == has_fault(self, arrangement, fault) }

  arrangement.filter_map(step => @fault_at(step))
}

// The rest of this file defines the terms that the claims about arrangements use.

// Whether the step contradicts none of the technician's answers.
pub spec fn agrees(step: Step, answers: Map<Question, Bool>) -> Bool {
  has_device = answers.get(:has_device(step.from.site))
  is_listed = answers.get(:is_listed(step.from.device))
  match step.move {
    :holds => has_device != false and is_listed != false
    :empty => has_device != true
    :silent => has_device != false
    :unlisted => is_listed != true
  }
}

// Whether the point would see this many devices with this one in this site: it sees the device just
// if the site is below it.
pub spec fn is_on_its_side(
  evidence: Evidence,
  site: Int,
  device: Int,
  point: TestPoint,
  seen: Int,
) -> Bool {
  (site >= point.sites_above) == (device >= evidence.codes.size - seen)
}

pub spec fn may_hold(evidence: Evidence, site: Int, device: Int) -> Bool {
  every point, seen in evidence.probes { is_on_its_side(evidence, site, device, point, seen) }
}

// Whether no site above the point holds a device that it saw, and no site below holds another. A
// device that's in no site may be on either side.
pub spec fn fits_probe(evidence: Evidence, steps: [Step], point: TestPoint, seen: Int) -> Bool {
  every step in steps {
    if step.move is :holds {
      is_on_its_side(evidence, step.from.site, step.from.device, point, seen)
    }
  }
}

// Whether each point saw at least as many devices as any that's below it.
pub spec fn are_probes_in_order(evidence: Evidence) -> Bool {
  every upper, upper_seen in evidence.probes {
    every lower, lower_seen in evidence.probes {
      if upper.is_above(lower) { upper_seen >= lower_seen }
    }
  }
}

pub spec fn is_possible(evidence: Evidence, step: Step) -> Bool {
  evidence.has_room_for(step)
    and agrees(step, evidence.answers)
    and (step.move is not :holds or may_hold(evidence, step.from.site, step.from.device))
}

// Returns where a walk is after its first `count` steps.
pub spec fn stage_after(evidence: Evidence, steps: [Step], count: Int) -> Stage {
  if 0 < count <= steps.size and evidence.has_room_for(steps[count - 1]) {
    steps[count - 1].to()
  } else {
    start
  }
}

pub spec fn is_walk(evidence: Evidence, steps: [Step]) -> Bool {
  every at, step in steps {
    step.from == stage_after(evidence, steps, at) and is_possible(evidence, step)
  }
}

// Whether the steps account for each site and each device, in order, and agree with every answer
// and probe. None do if the probes contradict each other.
pub spec fn fits(evidence: Evidence, steps: [Step]) -> Bool {
  are_probes_in_order(evidence)
    and is_walk(evidence, steps)
    and evidence.is_end(stage_after(evidence, steps, steps.size))
}

pub spec fn is_faulty(evidence: Evidence, step: Step) -> Bool {
  evidence.has_room_for(step) and evidence.fault_at(step) is not none
}

pub spec fn has_fault(evidence: Evidence, steps: [Step], fault: Fault) -> Bool {
  any step in steps {
    evidence.has_room_for(step) and evidence.fault_at(step) == fault
  }
}

// Whether this would be the question's answer, if the arrangement were the true one.
pub spec fn says(steps: [Step], question: Question, is_yes: Bool) -> Bool {
  any step in steps { step.answer_to(question) == is_yes }
}

pub spec fn fault_count(evidence: Evidence, steps: [Step]) -> Int {
  steps.count(step => is_faulty(evidence, step))
}

// Steps for a claim to range over. Unlike a List, there's no limit on how many it has.
pub spec data Walk { steps: List<Step> }

// Whether the arrangement fits, and none that fits has fewer faults.
pub spec fn is_remaining(evidence: Evidence, steps: [Step]) -> Bool {
  fits(evidence, steps) and every other: Walk {
    if fits(evidence, other.steps) {
      fault_count(evidence, steps) <= fault_count(evidence, other.steps)
    }
  }
}

pub spec fn all_have(evidence: Evidence, fault: Fault) -> Bool {
  every walk: Walk {
    if is_remaining(evidence, walk.steps) { has_fault(evidence, walk.steps, fault) }
  }
}

pub spec fn any_has(evidence: Evidence, fault: Fault) -> Bool {
  any walk: Walk {
    is_remaining(evidence, walk.steps) and has_fault(evidence, walk.steps, fault)
  }
}

// Whether the remaining arrangements disagree about this fault.
pub spec fn is_in_doubt(evidence: Evidence, fault: Fault) -> Bool {
  any_has(evidence, fault) and not all_have(evidence, fault)
}

pub spec fn any_says(evidence: Evidence, question: Question, is_yes: Bool) -> Bool {
  any walk: Walk {
    is_remaining(evidence, walk.steps) and says(walk.steps, question, is_yes)
  }
}

// Whether either answer to the question would rule out a remaining arrangement, and keep another.
pub spec fn is_open(evidence: Evidence, question: Question) -> Bool {
  any_says(evidence, question, true) and any_says(evidence, question, false)
}

pub spec fn rules_out_any(evidence: Evidence, point: TestPoint, seen: Int) -> Bool {
  any walk: Walk {
    is_remaining(evidence, walk.steps) and not fits_probe(evidence, walk.steps, point, seen)
  }
}

// Whether a probe there would rule out a remaining arrangement, whatever it saw.
pub spec fn is_worth_probing(evidence: Evidence, point: TestPoint) -> Bool {
  every seen in 0..=evidence.codes.size { rules_out_any(evidence, point, seen) }
}
