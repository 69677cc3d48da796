part of remaining

// From any of its stages on, an arrangement has at least the faults that `fewest_from` gives.
proof fn none_has_fewer(evidence: Evidence, steps: [Step], at: Int) {
  require 0 <= at <= steps.size
  decreases steps.size - at
  claim if fits(evidence, steps) {
    fewest_from(evidence, stage_after(evidence, steps, at)) is some(fewest)
      and fewest <= fault_count(evidence, steps[at..])
  }

  if at < steps.size { none_has_fewer(evidence, steps, at + 1) }
}

proof fn fewest_is_remaining(evidence: Evidence, steps: [Step]) {
  require fits(evidence, steps), fewest_from(evidence, start) == fault_count(evidence, steps)
  claim is_remaining(evidence, steps)

  prove every other: Walk {
    if fits(evidence, other.steps) {
      fault_count(evidence, steps) <= fault_count(evidence, other.steps)
    }
  } by {
    none_has_fewer(evidence, other.steps, 0)
  }
}

// An arrangement that has the fewest faults takes a best step each time.
proof fn takes_only_best_steps(evidence: Evidence, best: [Step], steps: [Step], count: Int) {
  require has_all_best_steps(evidence, best), fits(evidence, steps), 0 <= count <= steps.size
  require fewest_from(evidence, start) is some(fewest) and fault_count(evidence, steps) <= fewest
  decreases count
  claim every at in 0..count { best.has(steps[at]) }
  claim fewest_from(evidence, stage_after(evidence, steps, count))
    == fault_count(evidence, steps[count..])

  none_has_fewer(evidence, steps, count)
  if count > 0 {
    takes_only_best_steps(evidence, best, steps, count - 1)
    prove is_best(evidence, steps[count - 1])
    prove has_best_steps_from(evidence, best, steps[count - 1].from)
  }
}

// A walk has a step for each site and each device that it has passed.
proof fn answers_what_it_passes(evidence: Evidence, steps: [Step], question: Question, count: Int) {
  require is_walk(evidence, steps), 0 <= count <= steps.size
  decreases count
  claim if is_behind(question, stage_after(evidence, steps, count)) {
    any step in steps { step.answer_to(question) is not none }
  }

  if count > 0 { answers_what_it_passes(evidence, steps, question, count - 1) }
}

spec fn is_behind(question: Question, stage: Stage) -> Bool {
  match question {
    :has_device(site) => site < stage.site
    :is_listed(device) => device < stage.device
  }
}

// A walk never goes back.
proof fn moves_on(evidence: Evidence, steps: [Step], earlier: Int, later: Int) {
  require is_walk(evidence, steps), 0 <= earlier < later < steps.size
  decreases later
  claim steps[earlier].to().site <= steps[later].from.site
  claim steps[earlier].to().device <= steps[later].from.device

  if earlier + 1 < later { moves_on(evidence, steps, earlier, later - 1) }
}

// So it has only one step for each site, and one for each device.
proof fn answers_once(evidence: Evidence, steps: [Step], question: Question) {
  require is_walk(evidence, steps)
  claim every later in 0..steps.size {
    every earlier in 0..later {
      steps[earlier].answer_to(question) is none or steps[later].answer_to(question) is none
    }
  } by {
    moves_on(evidence, steps, earlier, later)
  }
}

spec fn is_best_walk(evidence: Evidence, steps: [Step]) -> Bool {
  is_walk(evidence, steps) and every step in steps { is_best(evidence, step) }
}

proof fn best_walk_keeps_to_fewest(evidence: Evidence, steps: [Step], count: Int) {
  require is_best_walk(evidence, steps), 0 <= count <= steps.size
  require fewest_from(evidence, start) is not none
  decreases count
  claim fewest_from(evidence, stage_after(evidence, steps, count)) is some(rest)
    and fewest_from(evidence, start) == fault_count(evidence, steps[..count]) + rest

  if count > 0 { best_walk_keeps_to_fewest(evidence, steps, count - 1) }
}

proof fn best_walk_remains(evidence: Evidence, steps: [Step]) {
  require is_best_walk(evidence, steps), fits(evidence, steps)
  require fewest_from(evidence, start) is not none
  claim is_remaining(evidence, steps)

  best_walk_keeps_to_fewest(evidence, steps, steps.size)
  fewest_is_remaining(evidence, steps)
}

proof fn best_walk_goes_on(evidence: Evidence, steps: [Step], step: Step) {
  require is_best_walk(evidence, steps), is_best(evidence, step)
  require step.from == stage_after(evidence, steps, steps.size)
  claim is_best_walk(evidence, steps + [step])
  claim stage_after(evidence, steps + [step], steps.size + 1) == step.to()
}

// A best walk from the start that ends with this step.
spec fn walk_to(remaining: Remaining, last: Step) -> [Step] {
  require remaining.steps.has(last)
  decreases last.from.site + last.from.device
  claim is_best_walk(remaining.evidence(), result) and result.has(last)
  claim stage_after(remaining.evidence(), result, result.size) == last.to()

  previous = remaining.steps.first_where(step => step.to() == last.from) else return [last]
  steps = walk_to(remaining, previous)
  proof best_walk_goes_on(remaining.evidence(), steps, last)
  steps + [last]
}

// A best walk to the end, which begins with these steps. They lead to `from`.
spec fn finished(evidence: Evidence, steps: [Step], from: Stage) -> [Step] {
  require is_best_walk(evidence, steps), from == stage_after(evidence, steps, steps.size)
  require fewest_from(evidence, from) is not none, are_probes_in_order(evidence)
  decreases evidence.sites.size - from.site + evidence.codes.size - from.device
  claim is_best_walk(evidence, result) and fits(evidence, result)
  claim every step in steps { result.has(step) }

  if evidence.is_end(from) { return steps }
  holds = Step { from, move: :holds }
  empty = Step { from, move: :empty }
  silent = Step { from, move: :silent }
  unlisted = Step { from, move: :unlisted }
  next = if is_best(evidence, holds) {
    holds
  } else if is_best(evidence, empty) {
    empty
  } else if is_best(evidence, silent) {
    silent
  } else {
    unlisted
  }

  proof best_walk_goes_on(evidence, steps, next)
  finished(evidence, steps + [next], next.to())
}

// Each step that's kept is taken by a remaining arrangement, such as this one.
spec fn walk_through(remaining: Remaining, step: Step) -> Walk {
  opaque

  require remaining.steps.has(step)
  claim is_remaining(remaining.evidence(), result.steps) and result.steps.has(step)

  steps = finished(remaining.evidence(), walk_to(remaining, step), step.to())
  proof best_walk_remains(remaining.evidence(), steps)
  Walk { steps }
}

// A remaining arrangement takes no step that isn't kept.
proof fn takes_only_kept_steps(remaining: Remaining, steps: [Step]) {
  claim if is_remaining(remaining.evidence(), steps) {
    every step in steps { remaining.steps.has(step) }
  }

  evidence = remaining.evidence()
  if not is_remaining(evidence, steps) { return }
  best = Walk { steps: finished(evidence, [], start) }
  best_walk_keeps_to_fewest(evidence, best.steps, best.steps.size)
  takes_only_best_steps(evidence, remaining.steps, steps, steps.size)
}

proof fn any_has_if_a_step_has(remaining: Remaining, fault: Fault) {
  spec evidence = remaining.evidence()

  claim any_has(evidence, fault) == has_fault(evidence, remaining.steps, fault)

  prove every walk: Walk {
    if is_remaining(evidence, walk.steps) and has_fault(evidence, walk.steps, fault) {
      has_fault(evidence, remaining.steps, fault)
    }
  } by {
    takes_only_kept_steps(remaining, walk.steps)
  }

  prove every step in remaining.steps {
    if evidence.fault_at(step) == fault { any_has(evidence, fault) }
  } by {
    prove has_fault(evidence, walk_through(remaining, step).steps, fault)
  }
}

spec fn are_unanimous(remaining: Remaining, fault: Fault) -> Bool {
  every step in remaining.steps {
    step.answer_to(fault.question()) is none
      or (remaining.evidence().has_room_for(step) and remaining.evidence().fault_at(step) == fault)
  }
}

// `known` is any remaining arrangement.
proof fn all_have_if_unanimous(remaining: Remaining, known: [Step], fault: Fault) {
  spec evidence = remaining.evidence()
  spec is_unanimous = are_unanimous(remaining, fault)

  require is_remaining(evidence, known)

  claim all_have(evidence, fault) == (has_fault(evidence, known, fault) and is_unanimous)

  prove if all_have(evidence, fault) { has_fault(evidence, Walk { steps: known }.steps, fault) }
  prove every walk: Walk {
    if is_remaining(evidence, walk.steps) and has_fault(evidence, known, fault) and is_unanimous {
      has_fault(evidence, walk.steps, fault)
    }
  } by {
    takes_only_kept_steps(remaining, walk.steps)
    answers_what_it_passes(evidence, walk.steps, fault.question(), walk.steps.size)
  }

  prove every step in remaining.steps {
    if all_have(evidence, fault) and step.answer_to(fault.question()) is not none {
      evidence.fault_at(step) == fault
    }
  } by {
    prove has_fault(evidence, walk_through(remaining, step).steps, fault)
    answers_once(evidence, walk_through(remaining, step).steps, fault.question())
  }
}

// Until a site has been answered for, a step that has it silent is no better than one that has it
// empty, nor the other way round if that's a fault. `known` is any remaining arrangement.
proof fn confirmed_if_unanimous(remaining: Remaining, known: [Step], fault: Fault) {
  spec evidence = remaining.evidence()

  require is_remaining(evidence, known), has_fault(evidence, known, fault)
  require are_unanimous(remaining, fault)

  claim is_confirmed(evidence, fault)

  takes_only_kept_steps(remaining, known)
  prove every step in remaining.steps {
    if evidence.fault_at(step) == fault { is_confirmed(evidence, fault) }
  } by {
    prove has_best_steps_from(evidence, remaining.steps, step.from)
    twin = Step { from: step.from, move: if step.move is :empty { :silent } else { :empty } }
    prove if not is_confirmed(evidence, fault) { is_best(evidence, twin) }
    prove if not is_confirmed(evidence, fault) { remaining.steps.has(twin) }
  }
}

proof fn any_says_if_a_step_says(remaining: Remaining, question: Question, is_yes: Bool) {
  spec evidence = remaining.evidence()
  claim any_says(evidence, question, is_yes) == says(remaining.steps, question, is_yes)

  prove every walk: Walk {
    if is_remaining(evidence, walk.steps) and says(walk.steps, question, is_yes) {
      says(remaining.steps, question, is_yes)
    }
  } by {
    takes_only_kept_steps(remaining, walk.steps)
  }

  prove every step in remaining.steps {
    if step.answer_to(question) == is_yes { any_says(evidence, question, is_yes) }
  } by {
    prove says(walk_through(remaining, step).steps, question, is_yes)
  }
}

proof fn rules_out_if_a_step_strays(remaining: Remaining, point: TestPoint, seen: Int) {
  spec evidence = remaining.evidence()
  claim rules_out_any(evidence, point, seen)
    == not fits_probe(evidence, remaining.steps, point, seen)

  prove every walk: Walk {
    if is_remaining(evidence, walk.steps) and fits_probe(evidence, remaining.steps, point, seen) {
      fits_probe(evidence, walk.steps, point, seen)
    }
  } by {
    takes_only_kept_steps(remaining, walk.steps)
  }

  prove every step in remaining.steps {
    if step.move is :holds
        and not is_on_its_side(evidence, step.from.site, step.from.device, point, seen) {
      rules_out_any(evidence, point, seen)
    }
  } by {
    prove not fits_probe(evidence, walk_through(remaining, step).steps, point, seen)
  }
}
