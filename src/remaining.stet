// The arrangements that remain, given the evidence. They're kept as the set of steps that any of
// them takes, which stays small however many of them there are.
//
// This file finds those steps, and counts the ways through them. The parts in remaining/ use them.
import big { Nat }
import ./arrangement {
  Arrangement, Evidence, Fault, Move, Stage, Question, Step, Walk, Window, all_have, any_has,
  any_says, are_probes_in_order, fault_count, fits, fits_probe, has_fault, is_faulty, is_in_doubt,
  is_on_its_side, is_remaining, is_walk, is_worth_probing, rules_out_any, stage_after, says, start,
}
import ./bill { TestPoint }
import ./blame { blames_only_the_lost, has_only_lost, is_confirmed }
import ./distances { Distances, cost, fewest_from, is_best }

part remaining/listing, remaining/questions, remaining/probes, remaining/verdict
part proofs/remaining, proofs/listing

// `ways_from` counts the ways to finish a remaining arrangement, from each stage that one passes.
pub type Remaining { distances: Distances, steps: List<Step>, ways_from: Map<Stage, Nat> }
  claim has_all_best_steps(@distances.evidence, @steps)
  claim every step in @steps { leads_to(@steps, step.from) }
  claim fewest_from(@distances.evidence, start) is not none
  claim are_probes_in_order(@distances.evidence)
  claim every stage, ways in @ways_from { ways.value() == ways_to_end(@distances.evidence, stage) }

// Whether the stage is the start, or one of the steps ends there.
spec fn leads_to(steps: [Step], stage: Stage) -> Bool {
  stage == start or any step in steps { step.to() == stage }
}

// Whether the list has every best step from the start, and from wherever its own steps lead.
spec fn has_all_best_steps(evidence: Evidence, steps: [Step]) -> Bool {
  has_best_steps_from(evidence, steps, start) and every step in steps {
    is_best(evidence, step) and has_best_steps_from(evidence, steps, step.to())
  }
}

spec fn has_best_steps_from(evidence: Evidence, steps: [Step], from: Stage) -> Bool {
  every move: Move {
    if is_best(evidence, Step { from, move }) { steps.has(Step { from, move }) }
  }
}

// How many ways there are from this stage to the end, by best steps.
spec fn ways_to_end(evidence: Evidence, from: Stage) -> Int {
  decreases evidence.sites.size - from.site + evidence.codes.size - from.device
  claim result >= 0

  if evidence.is_end(from) { return 1 }
  holds = Step { from, move: :holds }
  empty = Step { from, move: :empty }
  silent = Step { from, move: :silent }
  unlisted = Step { from, move: :unlisted }
  by_holds = if is_best(evidence, holds) { ways_to_end(evidence, holds.to()) } else { 0 }
  by_empty = if is_best(evidence, empty) { ways_to_end(evidence, empty.to()) } else { 0 }
  by_silent = if is_best(evidence, silent) { ways_to_end(evidence, silent.to()) } else { 0 }
  by_unlisted = if is_best(evidence, unlisted) { ways_to_end(evidence, unlisted.to()) } else { 0 }
  by_holds + by_empty + by_silent + by_unlisted
}

spec fn ways_by(evidence: Evidence, from: Stage, move: Move) -> Int {
  step = Step { from, move }
  if is_best(evidence, step) { ways_to_end(evidence, step.to()) } else { 0 }
}

// Returns none if the answers rule out every arrangement.
pub fn Remaining.of(take evidence: Evidence) -> Remaining? {
  claim if result is some(remaining) { identical(remaining.evidence(), old evidence) }
  claim if result is none {
    every steps: List<Step> { not fits(old evidence, steps) }
  }

  if evidence.has_clashing_probes() { return none }

  distances = Distances.of(evidence)
  if distances.at(start) is none {
    prove every steps: List<Step> { not fits(distances.evidence, steps) } by {
      none_has_fewer(distances.evidence, steps, 0)
    }

    return none
  }

  // In this order, a step comes after all those that lead to it.
  unsorted = reachable_steps(distances)
  spec found = unsorted
  steps = unsorted.sorted_by(step => step.from.site + step.from.device)
  prove every step: Step { steps.has(step) == found.has(step) }  // Sorting loses none.

  ways_from = count_ways_to_end(distances.evidence, steps)
  Remaining { distances, steps, ways_from }
}

pub fn Remaining.evidence(self) -> read Evidence { @distances.evidence }

fn reachable_steps(distances: Distances) -> List<Step> {
  claim has_all_best_steps(distances.evidence, result)
  claim every step in result { leads_to(result, step.from) }
  claim has_no_repeats(result)

  var steps = List<Step>(), pending: List<Stage> = [start], reached = Set.of([start])
  while pending.pop() is some(stage) {
    invariant reached.has(start)
    invariant has_no_repeats(steps) and has_no_repeats(pending)
    invariant every next in pending { reached.has(next) }
    invariant every step in steps { reached.has(step.from) and not pending.has(step.from) }
    invariant every step in steps { leads_to(steps, step.from) }
    invariant every next in pending { leads_to(steps, next) }
    invariant every step in steps { is_best(distances.evidence, step) and reached.has(step.to()) }
    invariant every known in reached {
      pending.has(known) or has_best_steps_from(distances.evidence, steps, known)
    }

    best = distances.best_steps(stage)
    for step in best {
      if reached.add(step.to()) { pending.push(step.to()) }
    }

    steps.extend(best)
  }

  steps
}

fn count_ways_to_end(evidence: Evidence, steps: [Step]) -> Map<Stage, Nat> {
  proved require has_all_best_steps(evidence, steps), has_no_repeats(steps), is_in_order(steps)
  proved require every step in steps { leads_to(steps, step.from) }
  claim every stage, ways in result { ways.value() == ways_to_end(evidence, stage) }

  var ways = Map<Stage, Nat>()
  for follows_unlisted in [false, true] {
    end = Stage { site: evidence.sites.size, device: evidence.codes.size, follows_unlisted }
    ways[end] = Nat.from_u64(1)
  }

  for at, step in reverse steps {
    invariant every stage: Stage {
      value_at(ways, stage) == ways_among(evidence, steps[at..], stage)
    }

    invariant every stage, _ in ways {
      evidence.is_end(stage) or has_best_steps_from(evidence, steps, stage)
    }

    proof is_fully_counted(evidence, steps, at)
    proof counts_one_more(evidence, steps, at)
    add_ways(edit ways, step.from, ways_at(ways, step.to()))
  }

  prove every stage, counted in ways { counted.value() == ways_to_end(evidence, stage) } by {
    among_all(evidence, steps, stage)
  }

  ways
}

// Counts the ways to begin a remaining arrangement, up to each stage that one passes.
fn Remaining.ways_to(self) -> Map<Stage, Nat> {
  var ways = Map.of_pairs([(start, Nat.from_u64(1))])
  for step in @steps { add_ways(edit ways, step.to(), ways_at(ways, step.from)) }
  ways
}

fn add_ways<K: Key + Copy + Owned>(edit ways: Map<K, Nat>, key: K, more: Nat) {
  edit total = ways.get_or_insert(key, Nat.zero())
  total = total.add(more)
}

fn ways_at(ways: Map<Stage, Nat>, stage: Stage) -> Nat {
  ways.get(stage) else panic("each stage of a remaining arrangement has been counted")
}
