part of remaining

// From any of its points on, an arrangement has at least the faults that `fewest_from` gives.
proof fn none_has_fewer(evidence: Evidence, steps: [Step], at: Int) {
  require 0 <= at <= steps.size
  decreases steps.size - at
  claim if fits(evidence, steps) {
    fewest_from(evidence, point_after(evidence, steps, at)) is some(fewest)
      and fewest <= fault_count(evidence, steps[at..])
  }

  if at < steps.size { none_has_fewer(evidence, steps, at + 1) }
}
