// Why the arrangements are counted exactly, and each is listed once.
part of remaining

spec fn has_no_repeats<T: Exact + Equal>(items: [T]) -> Bool {
  every later in 0..items.size {
    every earlier in 0..later { items[earlier] != items[later] }
  }
}

spec fn depth(stage: Stage) -> Int { stage.site + stage.device }

spec fn is_in_order(steps: [Step]) -> Bool {
  every later in 0..steps.size {
    every earlier in 0..later { depth(steps[earlier].from) <= depth(steps[later].from) }
  }
}

spec fn value_at(ways: Map<Stage, Nat>, stage: Stage) -> Int {
  if ways.get(stage) is some(counted) { counted.value() } else { 0 }
}

spec fn ways_if_among(evidence: Evidence, steps: [Step], from: Stage, move: Move) -> Int {
  if steps.has(Step { from, move }) { ways_by(evidence, from, move) } else { 0 }
}

// The ways from a stage to the end whose first step is among these.
spec fn ways_among(evidence: Evidence, steps: [Step], from: Stage) -> Int {
  if evidence.is_end(from) { return 1 }
  ways_if_among(evidence, steps, from, :holds)
    + ways_if_among(evidence, steps, from, :empty)
    + ways_if_among(evidence, steps, from, :silent)
    + ways_if_among(evidence, steps, from, :unlisted)
}

proof fn among_all(evidence: Evidence, steps: [Step], from: Stage) {
  require evidence.is_end(from) or has_best_steps_from(evidence, steps, from)
  claim ways_among(evidence, steps, from) == ways_to_end(evidence, from)
}

// The steps from where a step leads all come after it.
proof fn is_fully_counted(evidence: Evidence, steps: [Step], at: Int) {
  require has_all_best_steps(evidence, steps), is_in_order(steps), 0 <= at < steps.size
  claim ways_among(evidence, steps[at + 1..], steps[at].to())
    == ways_to_end(evidence, steps[at].to())

  prove has_best_steps_from(evidence, steps, steps[at].to())
}

proof fn counts_one_more(evidence: Evidence, steps: [Step], at: Int) {
  require 0 <= at < steps.size, has_no_repeats(steps), is_best(evidence, steps[at])
  claim every stage: Stage {
    ways_among(evidence, steps[at..], stage)
      == ways_among(evidence, steps[at + 1..], stage)
        + if stage == steps[at].from { ways_to_end(evidence, steps[at].to()) } else { 0 }
  }

  prove not steps[at + 1..].has(steps[at])
}

// What's left of a best walk has a position among the ways from where it has got to.
proof fn rest_has_a_position(evidence: Evidence, steps: [Step], at: Int) {
  require is_best_walk(evidence, steps), fits(evidence, steps), 0 <= at <= steps.size
  decreases steps.size - at
  claim 0
    <= position_of(evidence, steps[at..])
    < ways_to_end(evidence, stage_after(evidence, steps, at))

  if at < steps.size {
    rest_has_a_position(evidence, steps, at + 1)
    prove position_of(evidence, steps[at..])
      == passed_over(evidence, steps[at]) + position_of(evidence, steps[at + 1..])
  }
}

proof fn has_a_position(remaining: Remaining, steps: [Step]) {
  spec evidence = remaining.evidence()
  claim if is_remaining(evidence, steps) {
    0 <= position_of(evidence, steps) < ways_to_end(evidence, start)
  }

  if not is_remaining(evidence, steps) { return }
  takes_only_kept_steps(remaining, steps)
  rest_has_a_position(evidence, steps, 0)
}

proof fn rests_differ(evidence: Evidence, a: [Step], b: [Step], at: Int) {
  require is_best_walk(evidence, a), fits(evidence, a), is_best_walk(evidence, b), fits(evidence, b)
  require 0 <= at <= a.size,
    at <= b.size,
    stage_after(evidence, a, at) == stage_after(evidence, b, at)
  require position_of(evidence, a[at..]) == position_of(evidence, b[at..])
  decreases a.size - at
  claim a[at..] == b[at..]

  prove (at == a.size) == (at == b.size)

  if at == a.size { return }
  rest_has_a_position(evidence, a, at + 1)
  rest_has_a_position(evidence, b, at + 1)
  prove position_of(evidence, a[at..])
    == passed_over(evidence, a[at]) + position_of(evidence, a[at + 1..])
  prove position_of(evidence, b[at..])
    == passed_over(evidence, b[at]) + position_of(evidence, b[at + 1..])
  prove a[at] == b[at]
  rests_differ(evidence, a, b, at + 1)
}

// No two remaining arrangements have the same position.
proof fn positions_differ(remaining: Remaining, a: [Step], b: [Step]) {
  spec evidence = remaining.evidence()
  claim if is_remaining(evidence, a)
      and is_remaining(evidence, b)
      and position_of(evidence, a) == position_of(evidence, b) {
    a == b
  }

  if not (is_remaining(evidence, a)
      and is_remaining(evidence, b)
      and position_of(evidence, a) == position_of(evidence, b)) {
    return
  }

  takes_only_kept_steps(remaining, a)
  takes_only_kept_steps(remaining, b)
  rests_differ(evidence, a, b, 0)
}

// Whether the walk accounts for the question's site or device by this move.
spec fn settles(steps: [Step], question: Question, move: Move) -> Bool {
  any step in steps { step.answer_to(question) is not none and step.move == move }
}

// After an unlisted device, the next site holds a device of the reading.
proof fn fills_the_next_site(evidence: Evidence, steps: [Step], at: Int) {
  require fits(evidence, steps), 0 <= at <= steps.size

  spec from = stage_after(evidence, steps, at)

  require from.follows_unlisted, from.site < evidence.sites.size
  decreases steps.size - at

  claim settles(steps, :has_device(from.site), :holds)

  if steps[at].move is :unlisted { fills_the_next_site(evidence, steps, at + 1) }
}

spec fn have_same_faults(evidence: Evidence, a: [Step], b: [Step]) -> Bool {
  every fault: Fault {
    has_fault(evidence, a, fault) == has_fault(evidence, b, fault)
  }
}

// The faults show what's in each site, and whether each device is in one.
proof fn same_faults_give_same_moves(evidence: Evidence, a: [Step], b: [Step], question: Question) {
  require is_walk(evidence, a), is_walk(evidence, b), have_same_faults(evidence, a, b)
  claim settle_alike(a, b, question)

  answers_once(evidence, a, question)
  answers_once(evidence, b, question)
  if question is :has_device(site) {
    prove has_fault(evidence, a, :missing(site)) == has_fault(evidence, b, :missing(site))
    prove has_fault(evidence, a, :silent(site)) == has_fault(evidence, b, :silent(site))
    prove has_fault(evidence, a, :filled_spare(site)) == has_fault(evidence, b, :filled_spare(site))
  }

  if question is :is_listed(device) {
    prove has_fault(evidence, a, :unlisted(device)) == has_fault(evidence, b, :unlisted(device))
  }
}

spec fn settle_alike(a: [Step], b: [Step], question: Question) -> Bool {
  every in_a: Move {
    every in_b: Move {
      if settles(a, question, in_a) and settles(b, question, in_b) { in_a == in_b }
    }
  }
}

// The moves for all of the sites and devices single out one arrangement.
proof fn same_moves_give_same_steps(evidence: Evidence, a: [Step], b: [Step], at: Int) {
  require fits(evidence, a), fits(evidence, b)
  require every question: Question { settle_alike(a, b, question) }
  require 0 <= at <= a.size,
    at <= b.size,
    stage_after(evidence, a, at) == stage_after(evidence, b, at)
  decreases a.size - at
  claim a[at..] == b[at..]

  if at == a.size { return }
  from = a[at].from

  // Each step accounts for its site, its device or both.
  prove if a[at].move is not :unlisted { settles(a, :has_device(from.site), a[at].move) }
  prove if b[at].move is not :unlisted { settles(b, :has_device(from.site), b[at].move) }
  prove if a[at].move.takes_device() { settles(a, :is_listed(from.device), a[at].move) }
  prove if b[at].move.takes_device() { settles(b, :is_listed(from.device), b[at].move) }

  // An unlisted device and a site that gives nothing don't disagree at once, but they do when the
  // site is filled.
  if a[at].move is :unlisted and b[at].move is :empty | :silent {
    fills_the_next_site(evidence, a, at + 1)
  }

  // The same goes with the two walks swapped.
  if b[at].move is :unlisted and a[at].move is :empty | :silent {
    fills_the_next_site(evidence, b, at + 1)
  }

  same_moves_give_same_steps(evidence, a, b, at + 1)
}
