// Counts the remaining arrangements, and finds the one at each position in their list.
part of remaining

// How many arrangements the list passes over, to reach those that take this step.
spec fn passed_over(evidence: Evidence, step: Step) -> Int {
  match step.move {
    :holds => 0
    :empty => ways_by(evidence, step.from, :holds)
    :silent => ways_by(evidence, step.from, :holds) + ways_by(evidence, step.from, :empty)
    :unlisted => ways_by(evidence, step.from, :holds)
      + ways_by(evidence, step.from, :empty)
      + ways_by(evidence, step.from, :silent)
  }
}

// Where a remaining arrangement comes in the list.
pub spec fn position_of(evidence: Evidence, steps: [Step]) -> Int {
  steps.sum(step => passed_over(evidence, step))
}

pub fn Remaining.count(self) -> Nat {
  claim result.value() == ways_to_end(@evidence(), start)

  // Each remaining arrangement has a position below the count.
  claim every walk: Walk {
    if is_remaining(@evidence(), walk.steps) {
      0 <= position_of(@evidence(), walk.steps) < result.value()
    }
  } by {
    has_a_position(self, walk.steps)
  }

  ways_at(@ways_from, start)
}

// Returns the arrangement at this position, counting from 0, or none if there aren't that many.
pub fn Remaining.get(self, index: Nat) -> Arrangement? {
  claim if result is some(steps) { is_remaining(@evidence(), steps) }
  claim if result is some(steps) {
    every question, is_yes in @evidence().answers { not says(steps, question, not is_yes) }
  }

  claim if result is some(steps) {
    every point, seen in @evidence().probes { fits_probe(@evidence(), steps, point, seen) }
  }

  claim (result is not none) == (index.value() < ways_to_end(@evidence(), start))
  claim if result is some(steps) {
    fewest_from(@evidence(), start) == fault_count(@evidence(), steps)
  }

  // Each remaining arrangement is listed at its own position, and nowhere else.
  claim every walk: Walk {
    if is_remaining(@evidence(), walk.steps) {
      (result is some(steps) and steps == walk.steps)
        == (index.value() == position_of(@evidence(), walk.steps))
    }
  }

  var to_skip = copy index
  if to_skip.compare(@count()) >= 0 { return none }

  var steps = List<Step>(), stage = start
  while not @evidence().is_end(stage) {
    invariant is_walk(@evidence(), steps) and stage == stage_after(@evidence(), steps, steps.size)
    invariant fewest_from(@evidence(), start) is some(all)
      and fewest_from(@evidence(), stage) is some(rest)
      and all == fault_count(@evidence(), steps) + rest
    invariant index.value() == position_of(@evidence(), steps) + to_skip.value()
    invariant to_skip.value() < ways_to_end(@evidence(), stage)

    step = @next_step(stage, edit to_skip)
    steps.push(step)
    stage = step.to()
  }

  proof fewest_is_remaining(@evidence(), steps)
  prove index.value() == position_of(@evidence(), steps)
  prove every walk: Walk {
    if is_remaining(@evidence(), walk.steps)
        and index.value() == position_of(@evidence(), walk.steps) {
      steps == walk.steps
    }
  } by {
    positions_differ(self, steps, walk.steps)
  }

  steps
}

// Two arrangements never have the same faults, so no two lines of a list say the same thing.
pub proof fn faults_tell_apart(evidence: Evidence, a: [Step], b: [Step]) {
  require fits(evidence, a), fits(evidence, b)
  require every fault: Fault {
    has_fault(evidence, a, fault) == has_fault(evidence, b, fault)
  }

  claim a == b

  prove every question: Question { settle_alike(a, b, question) } by {
    same_faults_give_same_moves(evidence, a, b, question)
  }

  same_moves_give_same_steps(evidence, a, b, 0)
}

// Passes over `to_skip` arrangements, and returns the step that the next one takes from here.
fn Remaining.next_step(self, from: Stage, edit to_skip: Nat) -> Step {
  claim result.from == from and is_best(@evidence(), result)
  claim to_skip.value() == (old to_skip).value() - passed_over(@evidence(), result)
  claim to_skip.value() < ways_to_end(@evidence(), result.to())

  best = @distances.best_steps(from)
  for at, step in best {
    invariant if at < best.size {
      to_skip.value() == (old to_skip).value() - passed_over(@evidence(), best[at])
    }

    to_skip = to_skip.checked_sub(ways_at(@ways_from, step.to())) else return step
  }

  panic("the ways from a stage are the sum of the ways after each of its steps")
}
