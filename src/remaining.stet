// The arrangements that remain, given the evidence. They're kept as the set of steps that any of
// them takes, which stays small however many of them there are.
import big { Nat }
import ./arrangement {
  Arrangement, Evidence, Fault, Move, Stage, Question, Step, Walk, Window, all_have, any_has,
  any_says, are_probes_in_order, fault_count, fits, fits_probe, has_fault, is_faulty, is_in_doubt,
  is_on_its_side, is_remaining, is_walk, is_worth_probing, rules_out_any, stage_after, says, start,
}
import ./bill { TestPoint }
import ./blame { blames_only_the_lost, has_only_lost, is_confirmed }
import ./distances { Distances, cost, fewest_from, is_best }

part proofs/remaining, proofs/listing

// `ways_from` counts the ways to finish a remaining arrangement, from each stage that one passes.
pub type Remaining { distances: Distances, steps: List<Step>, ways_from: Map<Stage, Nat> }
  claim has_all_best_steps(@distances.evidence, @steps)
  claim every step in @steps { leads_to(@steps, step.from) }
  claim fewest_from(@distances.evidence, start) is not none
  claim are_probes_in_order(@distances.evidence)
  claim every stage, ways in @ways_from { ways.value() == ways_to_end(@distances.evidence, stage) }

// Whether the stage is the start, or one of the steps ends there.
spec fn leads_to(steps: [Step], stage: Stage) -> Bool {
  stage == start or any step in steps { step.to() == stage }
}

// Whether the list has every best step from the start, and from wherever its own steps lead.
spec fn has_all_best_steps(evidence: Evidence, steps: [Step]) -> Bool {
  has_best_steps_from(evidence, steps, start) and every step in steps {
    is_best(evidence, step) and has_best_steps_from(evidence, steps, step.to())
  }
}

spec fn has_best_steps_from(evidence: Evidence, steps: [Step], from: Stage) -> Bool {
  every move: Move {
    if is_best(evidence, Step { from, move }) { steps.has(Step { from, move }) }
  }
}

// How many ways there are from this stage to the end, by best steps.
spec fn ways_to_end(evidence: Evidence, from: Stage) -> Int {
  decreases evidence.sites.size - from.site + evidence.codes.size - from.device
  claim result >= 0

  if evidence.is_end(from) { return 1 }
  holds = Step { from, move: :holds }
  empty = Step { from, move: :empty }
  silent = Step { from, move: :silent }
  unlisted = Step { from, move: :unlisted }
  by_holds = if is_best(evidence, holds) { ways_to_end(evidence, holds.to()) } else { 0 }
  by_empty = if is_best(evidence, empty) { ways_to_end(evidence, empty.to()) } else { 0 }
  by_silent = if is_best(evidence, silent) { ways_to_end(evidence, silent.to()) } else { 0 }
  by_unlisted = if is_best(evidence, unlisted) { ways_to_end(evidence, unlisted.to()) } else { 0 }
  by_holds + by_empty + by_silent + by_unlisted
}

spec fn ways_by(evidence: Evidence, from: Stage, move: Move) -> Int {
  step = Step { from, move }
  if is_best(evidence, step) { ways_to_end(evidence, step.to()) } else { 0 }
}

// How many arrangements the list passes over, to reach those that take this step.
spec fn passed_over(evidence: Evidence, step: Step) -> Int {
  match step.move {
    :holds => 0
    :empty => ways_by(evidence, step.from, :holds)
    :silent => ways_by(evidence, step.from, :holds) + ways_by(evidence, step.from, :empty)
    :unlisted => ways_by(evidence, step.from, :holds)
      + ways_by(evidence, step.from, :empty)
      + ways_by(evidence, step.from, :silent)
  }
}

// Where a remaining arrangement comes in the list.
pub spec fn position_of(evidence: Evidence, steps: [Step]) -> Int {
  steps.sum(step => passed_over(evidence, step))
}

// Returns none if the answers rule out every arrangement.
pub fn Remaining.of(take evidence: Evidence) -> Remaining? {
  claim if result is some(remaining) { identical(remaining.evidence(), old evidence) }
  claim if result is none {
    every steps: List<Step> { not fits(old evidence, steps) }
  }

  if evidence.has_clashing_probes() { return none }

  distances = Distances.of(evidence)
  if distances.at(start) is none {
    prove every steps: List<Step> { not fits(distances.evidence, steps) } by {
      none_has_fewer(distances.evidence, steps, 0)
    }

    return none
  }

  // In this order, a step comes after all those that lead to it.
  unsorted = reachable_steps(distances)
  spec found = unsorted
  steps = unsorted.sorted_by(step => step.from.site + step.from.device)
  prove every step: Step { steps.has(step) == found.has(step) }  // Sorting loses none.

  ways_from = count_ways_to_end(distances.evidence, steps)
  Remaining { distances, steps, ways_from }
}

fn reachable_steps(distances: Distances) -> List<Step> {
  claim has_all_best_steps(distances.evidence, result)
  claim every step in result { leads_to(result, step.from) }
  claim has_no_repeats(result)

  var steps = List<Step>(), pending: List<Stage> = [start], reached = Set.of([start])
  while pending.pop() is some(stage) {
    invariant reached.has(start)
    invariant has_no_repeats(steps) and has_no_repeats(pending)
    invariant every next in pending { reached.has(next) }
    invariant every step in steps { reached.has(step.from) and not pending.has(step.from) }
    invariant every step in steps { leads_to(steps, step.from) }
    invariant every next in pending { leads_to(steps, next) }
    invariant every step in steps { is_best(distances.evidence, step) and reached.has(step.to()) }
    invariant every known in reached {
      pending.has(known) or has_best_steps_from(distances.evidence, steps, known)
    }

    best = distances.best_steps(stage)
    for step in best {
      if reached.add(step.to()) { pending.push(step.to()) }
    }

    steps.extend(best)
  }

  steps
}

fn count_ways_to_end(evidence: Evidence, steps: [Step]) -> Map<Stage, Nat> {
  proved require has_all_best_steps(evidence, steps), has_no_repeats(steps), is_in_order(steps)
  proved require every step in steps { leads_to(steps, step.from) }
  claim every stage, ways in result { ways.value() == ways_to_end(evidence, stage) }

  var ways = Map<Stage, Nat>()
  for follows_unlisted in [false, true] {
    end = Stage { site: evidence.sites.size, device: evidence.codes.size, follows_unlisted }
    ways[end] = Nat.from_u64(1)
  }

  for at, step in reverse steps {
    invariant every stage: Stage {
      value_at(ways, stage) == ways_among(evidence, steps[at..], stage)
    }

    invariant every stage, _ in ways {
      evidence.is_end(stage) or has_best_steps_from(evidence, steps, stage)
    }

    proof is_fully_counted(evidence, steps, at)
    proof counts_one_more(evidence, steps, at)
    add_ways(edit ways, step.from, ways_at(ways, step.to()))
  }

  prove every stage, counted in ways { counted.value() == ways_to_end(evidence, stage) } by {
    among_all(evidence, steps, stage)
  }

  ways
}

fn add_ways<K: Key + Copy + Owned>(edit ways: Map<K, Nat>, key: K, more: Nat) {
  edit total = ways.get_or_insert(key, Nat.zero())
  total = total.add(more)
}

fn ways_at(ways: Map<Stage, Nat>, stage: Stage) -> Nat {
  ways.get(stage) else panic("each stage of a remaining arrangement has been counted")
}

pub fn Remaining.evidence(self) -> read Evidence { @distances.evidence }

pub fn Remaining.count(self) -> Nat {
  claim result.value() == ways_to_end(@evidence(), start)

  // Each remaining arrangement has a position below the count.
  claim every walk: Walk {
    if is_remaining(@evidence(), walk.steps) {
      0 <= position_of(@evidence(), walk.steps) < result.value()
    }
  } by {
    has_a_position(self, walk.steps)
  }

  ways_at(@ways_from, start)
}

// Returns the arrangement at this position, counting from 0, or none if there aren't that many.
pub fn Remaining.get(self, index: Nat) -> Arrangement? {
  claim if result is some(steps) { is_remaining(@evidence(), steps) }
  claim if result is some(steps) {
    every question, is_yes in @evidence().answers { not says(steps, question, not is_yes) }
  }

  claim if result is some(steps) {
    every point, seen in @evidence().probes { fits_probe(@evidence(), steps, point, seen) }
  }

  claim (result is not none) == (index.value() < ways_to_end(@evidence(), start))
  claim if result is some(steps) {
    fewest_from(@evidence(), start) == fault_count(@evidence(), steps)
  }

  // Each remaining arrangement is listed at its own position, and nowhere else.
  claim every walk: Walk {
    if is_remaining(@evidence(), walk.steps) {
      (result is some(steps) and steps == walk.steps)
        == (index.value() == position_of(@evidence(), walk.steps))
    }
  }

  var to_skip = copy index
  if to_skip.compare(@count()) >= 0 { return none }

  var steps = List<Step>(), stage = start
  while not @evidence().is_end(stage) {
    invariant is_walk(@evidence(), steps) and stage == stage_after(@evidence(), steps, steps.size)
    invariant fewest_from(@evidence(), start) is some(all)
      and fewest_from(@evidence(), stage) is some(rest)
      and all == fault_count(@evidence(), steps) + rest
    invariant index.value() == position_of(@evidence(), steps) + to_skip.value()
    invariant to_skip.value() < ways_to_end(@evidence(), stage)

    step = @next_step(stage, edit to_skip)
    steps.push(step)
    stage = step.to()
  }

  proof fewest_is_remaining(@evidence(), steps)
  prove index.value() == position_of(@evidence(), steps)
  prove every walk: Walk {
    if is_remaining(@evidence(), walk.steps)
        and index.value() == position_of(@evidence(), walk.steps) {
      steps == walk.steps
    }
  } by {
    positions_differ(self, steps, walk.steps)
  }

  steps
}

// Two arrangements never have the same faults, so no two lines of a list say the same thing.
pub proof fn faults_tell_apart(evidence: Evidence, a: [Step], b: [Step]) {
  require fits(evidence, a), fits(evidence, b)
  require every fault: Fault {
    has_fault(evidence, a, fault) == has_fault(evidence, b, fault)
  }

  claim a == b

  prove every question: Question { settle_alike(a, b, question) } by {
    same_faults_give_same_moves(evidence, a, b, question)
  }

  same_moves_give_same_steps(evidence, a, b, 0)
}

// Passes over `to_skip` arrangements, and returns the step that the next one takes from here.
fn Remaining.next_step(self, from: Stage, edit to_skip: Nat) -> Step {
  claim result.from == from and is_best(@evidence(), result)
  claim to_skip.value() == (old to_skip).value() - passed_over(@evidence(), result)
  claim to_skip.value() < ways_to_end(@evidence(), result.to())

  best = @distances.best_steps(from)
  for at, step in best {
    invariant if at < best.size {
      to_skip.value() == (old to_skip).value() - passed_over(@evidence(), best[at])
    }

    to_skip = to_skip.checked_sub(ways_at(@ways_from, step.to())) else return step
  }

  panic("the ways from a stage are the sum of the ways after each of its steps")
}

// Counts the ways to begin a remaining arrangement, up to each stage that one passes.
fn Remaining.ways_to(self) -> Map<Stage, Nat> {
  var ways = Map.of_pairs([(start, Nat.from_u64(1))])
  for step in @steps { add_ways(edit ways, step.to(), ways_at(ways, step.from)) }
  ways
}

// Returns how many arrangements would answer yes to each question, if any would.
pub fn Remaining.yes_counts(self) -> Map<Question, Nat> {
  claim every question: Question {
    result.has(question) == any_says(@evidence(), question, true)
  } by {
    any_says_if_a_step_says(self, question, true)
  }

  ways_to = @ways_to()
  var counts = Map<Question, Nat>()
  for at, step in @steps {
    invariant every question: Question {
      counts.has(question) == says(@steps[..at], question, true)
    }

    if step.move is :empty | :unlisted { continue }

    ways_through = ways_at(ways_to, step.from).mul(ways_at(@ways_from, step.to()))
    for question in step.from.questions() {
      if step.answer_to(question) == true { add_ways(edit counts, question, ways_through) }
    }
  }

  counts
}

// Returns the questions to which some arrangement would answer no.
pub fn Remaining.denied_questions(self) -> Set<Question> {
  claim every question: Question {
    result.has(question) == any_says(@evidence(), question, false)
  } by {
    any_says_if_a_step_says(self, question, false)
  }

  var denied = Set<Question>()
  for at, step in @steps {
    invariant every question: Question {
      denied.has(question) == says(@steps[..at], question, false)
    }

    for question in step.from.questions() {
      if step.answer_to(question) == false { denied.add(question) }
    }
  }

  denied
}

// Returns, for each test point, how many arrangements the worst outcome of a probe there would
// keep.
pub fn Remaining.most_kept(self, points: [TestPoint]) -> List<Nat> {
  claim result.size == points.size

  ways_to = @ways_to()
  points.map(point => @most_kept_at(point.sites_above, ways_to))
}

// An outcome says which device is the first that the point sees. The arrangements that it keeps are
// each way to place the earlier devices above the point, with each way to place the rest below it.
//
// A walk gets to `site` just after the last device that a site above holds. If unlisted devices
// come next, it also fits the outcomes that put those above the point, so its ways are carried past
// them. An outcome at which no walk arrives only keeps some of those that the one before it keeps.
fn Remaining.most_kept_at(self, site: Size, ways_to: Map<Stage, Nat>) -> Nat {
  var most = Nat.zero(), ways_above = Nat.zero()
  Window { first, end } = @distances.devices_at(site)
  for device in first..end {
    if ways_to.get(Stage { site, device }) is some(arriving) {
      ways_above = ways_above.add(arriving)
      kept = ways_above.mul(ways_at(@ways_from, Stage { site, device }))
      if kept.compare(most) > 0 { most = kept }
    }

    if not @distances.can_pass_over(site, device) { ways_above = Nat.zero() }
  }

  most
}

// Whether the arrangements disagree on what the point sees, so that no outcome would keep them all.
pub fn Remaining.disagree_at(self, point: TestPoint) -> Bool {
  claim result == is_worth_probing(@evidence(), point)

  device_count = @evidence().codes.size
  var last_above = -1, first_below = device_count
  for at, step in @steps {
    invariant every seen in 0..=device_count {
      fits_probe(@evidence(), @steps[..at], point, seen)
        == (last_above < device_count - seen <= first_below)
    }

    if step.move is not :holds { continue }
    if step.from.site < point.sites_above {
      last_above = max(last_above, step.from.device)
    } else {
      first_below = min(first_below, step.from.device)
    }
  }

  prove every seen in 0..=device_count {
    rules_out_any(@evidence(), point, seen) == not fits_probe(@evidence(), @steps, point, seen)
  } by {
    rules_out_if_a_step_strays(self, point, seen)
  }

  // If they agree, this is an outcome that keeps them all.
  prove if last_above < first_below {
    not rules_out_any(@evidence(), point, device_count - first_below)
  }

  first_below <= last_above
}

// `certain` has the faults that every remaining arrangement has, and `possible` has those that only
// some of them have.
pub data Verdict { certain: List<Fault>, possible: List<Fault> }

pub fn Verdict.is_ambiguous(self) -> Bool { not @possible.is_empty() }

pub fn Remaining.verdict(self) -> Verdict {
  // A fault is named just when every remaining arrangement has it.
  claim every fault: Fault { result.certain.has(fault) == all_have(@evidence(), fault) }

  // The result is ambiguous just when they disagree, and it has each fault that they disagree on.
  claim every fault: Fault {
    result.possible.has(fault) == is_in_doubt(@evidence(), fault)
  }

  claim result.is_ambiguous() == any fault: Fault { is_in_doubt(@evidence(), fault) }

  // These are the limits on blame, which the printed result relies on.
  claim every fault in result.certain { is_confirmed(@evidence(), fault) }
  claim every fault in result.certain {
    every lost: Size {
      if has_only_lost(@evidence(), lost) { fault == :missing(lost) or fault == :silent(lost) }
    }
  }

  first = @get(Nat.zero()) else panic("at least one arrangement remains")
  certain = @unanimous_among(@evidence().faults_in(first))
  possible = Set.of(@evidence().faults_in(@steps)).difference(Set.of(certain)).keys()

  // What the code found about the steps is what the claims say about whole arrangements.
  prove every fault: Fault {
    certain.has(fault) == (has_fault(@evidence(), first, fault) and are_unanimous(self, fault))
  }

  prove every fault: Fault { certain.has(fault) == all_have(@evidence(), fault) } by {
    all_have_if_unanimous(self, first, fault)
  }

  prove every fault: Fault { possible.has(fault) == is_in_doubt(@evidence(), fault) } by {
    any_has_if_a_step_has(self, fault)
  }

  prove every fault in certain { is_confirmed(@evidence(), fault) } by {
    confirmed_if_unanimous(self, first, fault)
  }

  prove every fault in certain {
    every lost: Size {
      if has_only_lost(@evidence(), lost) { fault == :missing(lost) or fault == :silent(lost) }
    }
  } by {
    blames_only_the_lost(@evidence(), first, lost, fault)
  }

  // This is the fault that shows why an ambiguous result is so.
  prove if possible.first() is some(fault) { is_in_doubt(@evidence(), fault) }

  Verdict { certain, possible }
}

fn Remaining.unanimous_among(self, faults: [Fault]) -> List<Fault> {
  claim every fault: Fault {
    result.has(fault) == (faults.has(fault) and are_unanimous(self, fault))
  }

  attributions = @attributions()
  faults.filter(fault => @is_unanimous(attributions, fault))
}

// Whether each step that accounts for the fault's site or device has that fault.
fn Remaining.is_unanimous(self, attributions: Set<Attribution>, fault: Fault) -> Bool {
  proved require every attribution: Attribution {
    attributions.has(attribution) == any_attributes(@evidence(), @steps, attribution)
  }

  claim result == are_unanimous(self, fault)

  prove every step in @steps {
    if step.answer_to(fault.question()) is not none {
      attributions.has(Attribution.of(fault.question(), @evidence().fault_at(step)))
    }
  }

  attributions.all(
    attribution => attribution.question != fault.question() or attribution.fault == fault
  )
}

// The fault, if any, that a step blames on the question's site or device.
data Attribution { question: Question, fault: Fault? }

fn Attribution.of(question: Question, fault: Fault?) -> Attribution {
  Attribution { question, fault: if fault?.question() == question { fault } else { none } }
}

// There are only a few for each site and device, however many steps there are.
fn Remaining.attributions(self) -> Set<Attribution> {
  claim every attribution: Attribution {
    result.has(attribution) == any_attributes(@evidence(), @steps, attribution)
  }

  var attributions = Set<Attribution>()
  for step in @steps {
    fault = @evidence().fault_at(step)
    for question in step.from.questions() {
      if step.answer_to(question) is not none { attributions.add(Attribution.of(question, fault)) }
    }
  }

  attributions
}

spec fn any_attributes(evidence: Evidence, steps: [Step], attribution: Attribution) -> Bool {
  any step in steps {
    step.answer_to(attribution.question) is not none
      and evidence.has_room_for(step)
      and Attribution.of(attribution.question, evidence.fault_at(step)) == attribution
  }
}
