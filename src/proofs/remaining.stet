part of remaining

// From any of its points on, an arrangement has at least the faults that `fewest_from` gives.
proof fn none_has_fewer(evidence: Evidence, steps: [Step], at: Int) {
  require 0 <= at <= steps.size
  decreases steps.size - at
  claim if fits(evidence, steps) {
    fewest_from(evidence, point_after(evidence, steps, at)) is some(fewest)
      and fewest <= fault_count(evidence, steps[at..])
  }

  if at < steps.size { none_has_fewer(evidence, steps, at + 1) }
}

// An arrangement that has the fewest faults takes a best step each time.
proof fn takes_only_best_steps(evidence: Evidence, best: [Step], steps: [Step], count: Int) {
  require has_all_best_steps(evidence, best), fits(evidence, steps), 0 <= count <= steps.size
  require fewest_from(evidence, start) is some(fewest) and fault_count(evidence, steps) <= fewest
  decreases count
  claim every at in 0..count { best.has(steps[at]) }
  claim fewest_from(evidence, point_after(evidence, steps, count))
    == fault_count(evidence, steps[count..])

  none_has_fewer(evidence, steps, count)
  if count > 0 {
    takes_only_best_steps(evidence, best, steps, count - 1)
    prove is_best(evidence, steps[count - 1])
    prove has_best_steps_from(evidence, best, steps[count - 1].from)
  }
}

// A walk has a step for each site and each device that it has passed.
proof fn answers_what_it_passes(evidence: Evidence, steps: [Step], question: Question, count: Int) {
  require is_walk(evidence, steps), 0 <= count <= steps.size
  decreases count
  claim if is_behind(question, point_after(evidence, steps, count)) {
    any step in steps { step.answer_to(question) is not none }
  }

  if count > 0 { answers_what_it_passes(evidence, steps, question, count - 1) }
}

spec fn is_behind(question: Question, point: Point) -> Bool {
  match question {
    :has_device(site) => site < point.site
    :is_listed(device) => device < point.device
  }
}
