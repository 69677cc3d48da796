// Finds the remaining arrangements: those with the fewest faults, among all that fit the evidence.
//
// There can be far too many to store, as when half of a long run of bypass devices is missing. So
// this works out the fewest faults from each stage to the end, as an edit distance is worked out.
// The remaining arrangements are then the walks that only take steps which keep to that number.
//
// Most stages can't be reached without many faults, since they've passed far more sites than
// devices, or far fewer. So it works in rounds, each of which sets a limit on the faults and leaves
// out the stages that are beyond it. The limit doubles from one round to the next while it's small,
// and then jumps to one that leaves nothing out. The rounds end when an arrangement is found, or
// when distances/shortcut.stet shows that there is none.
import ./arrangement {
  Evidence, Move, Stage, Step, Window, is_faulty, is_possible, may_hold, start,
}

part distances/shortcut

// - `expected`: for each site, and for the end, how many devices the bill has before it.
// - `windows`: for each site, the devices that the probes let it hold.
// - `fewest`: for each stage, the fewest faults on the way to the end, or none if there's no way
//   within the limit.
pub type Distances {
  pub readonly evidence: Evidence,
  pub readonly limit: Int,
  expected: List<Size>,
  windows: List<Window>,
  fewest: Map<Stage, Int?>,
}
  claim @expected.size == @evidence.sites.size + 1
  claim every site, devices in @expected { devices == expected_before(@evidence, site) }
  claim @windows.size == @evidence.sites.size
  claim every site, window in @windows {
    every device in 0..@evidence.codes.size {
      window.has(device) == may_hold(@evidence, site, device)
    }
  }
  claim every stage, faults in @fewest { faults == fewest_within(@evidence, @limit, stage) }

pub fn Distances.of(take evidence: Evidence) -> Distances {
  claim identical(result.evidence, old evidence)

  // The limit never hides an arrangement that has the fewest faults.
  claim fewest_within(result.evidence, result.limit, start) == fewest_from(result.evidence, start)

  var limit = (evidence.sites.count(site => not site.is_spare()) - evidence.codes.size).abs()
  most_faults = evidence.sites.size + evidence.codes.size
  loop {
    distances = Distances.within(evidence, limit)
    if distances.at(start) is not none or limit >= most_faults { return distances }
    if distances.runs_out_of_sites() { return distances }

    // Once a round takes in a good part of the stages, it's cheaper to do them all.
    limit = if limit < evidence.codes.size / 16 { 2 * limit + 1 } else { most_faults }
  }
}

fn Distances.within(evidence: Evidence, limit: Int) -> Distances {
  claim identical(result.evidence, evidence) and result.limit == limit

  var distances = Distances {
    evidence,
    limit,
    expected: expected_counts(evidence),
    windows: List.filled_by(evidence.sites.size, site => evidence.window_for(site)),
    fewest: Map(),
  }

  for site in reverse 0..=evidence.sites.size {
    expected = distances.expected[site]
    for device in reverse max(expected - limit, 0)..=min(expected + limit, evidence.codes.size) {
      for follows_unlisted in [false, true] {
        distances.work_out(Stage { site, device, follows_unlisted })
      }
    }
  }

  distances
}

fn expected_counts(evidence: Evidence) -> List<Size> {
  claim result.size == evidence.sites.size + 1
  claim every site, devices in result { devices == expected_before(evidence, site) }

  var counts: List<Size> = [0]
  for at, site in evidence.sites {
    counts.push(counts[at] + if site.is_spare() { 0 } else { 1 })
  }

  counts
}

fn Distances.work_out(edit self, from: Stage) {
  claim identical(@evidence, old @evidence) and @limit == old @limit

  var fewest: Int? = if @evidence.is_end(from) { 0 } else { none }
  for move in Move.all {
    faults = @fewest_by(Step { from, move }) else continue
    fewest = min(faults, fewest else faults)
  }

  @fewest[from] = if fewest is some(faults) and faults <= @allowance(from) { faults } else { none }
}

// Returns how many faults the limit leaves, at most, for the way from this stage to the end.
fn Distances.allowance(self, stage: Stage) -> Int {
  claim result == @limit - drift(@evidence, stage)

  @limit - (stage.device - @expected[stage.site]).abs()
}

pub fn Distances.at(self, stage: Stage) -> Int? {
  claim result == fewest_within(@evidence, @limit, stage)

  if @allowance(stage) < 0 { return none }
  @fewest.get(stage) else panic("a stage is worked out before any that leads to it")
}

// Whether the answers and the probes allow this step.
fn Distances.allows(self, step: Step) -> Bool {
  claim result == is_possible(@evidence, step)

  @evidence.answers_allow(step)
    and (step.move is not :holds or @windows[step.from.site].has(step.from.device))
}

// Returns the fewest faults on the way to the end, for a walk that takes this step next.
fn Distances.fewest_by(self, step: Step) -> Int? {
  if not @allows(step) { return none }
  rest = try @at(step.to())
  if @evidence.fault_at(step) is none { rest } else { rest + 1 }
}

// `from` has to be a stage of a remaining arrangement.
pub fn Distances.best_steps(self, from: Stage) -> List<Step> {
  claim every step in result { step.from == from and is_best(@evidence, step) }
  claim every move: Move {
    if is_best(@evidence, Step { from, move }) { result.has(Step { from, move }) }
  }

  claim every at in 1..result.size { Int(result[at - 1].move) < Int(result[at].move) }

  fewest = @at(from) else panic("a remaining arrangement stays within the limit")
  Move.all.map(move => Step { from, move }).filter(step => @fewest_by(step) == fewest)
}

// Returns the devices that a walk within the limit may have got to, when it's at this site.
pub fn Distances.devices_at(self, site: Size) -> Window {
  expected = @expected[site]
  Window { first: max(expected - @limit, 0), end: min(expected + @limit, @evidence.codes.size) + 1 }
}

// Whether the fewest faults from here to the end can be had with this device in no site. Unlike a
// step, that leaves the next sites free to be empty or silent.
pub fn Distances.can_pass_over(self, site: Size, device: Size) -> Bool {
  from = Stage { site, device }
  @allows(Step { from, move: :unlisted })
    and @at(Stage { site, device: device + 1 }) is some(rest)
    and @at(from) == rest + 1
}

// The rest of this file defines the terms that the claims about distances use.

spec fn expected_before(evidence: Evidence, site: Int) -> Int {
  decreases site

  if not (0 < site <= evidence.sites.size) { return 0 }
  expected_before(evidence, site - 1) + if evidence.sites[site - 1].codes.size > 0 { 1 } else { 0 }
}

// A walk to this stage has a fault for each device that it's ahead of the bill, or behind it.
spec fn drift(evidence: Evidence, stage: Stage) -> Int {
  (stage.device - expected_before(evidence, stage.site)).abs()
}

pub spec fn fewest_within(evidence: Evidence, limit: Int, from: Stage) -> Int? {
  faults = try fewest_from(evidence, from)
  if drift(evidence, from) + faults <= limit { faults } else { none }
}

spec fn lesser(a: Int?, b: Int?) -> Int? {
  first = a else return b
  second = b else return a
  min(first, second)
}

pub spec fn cost(evidence: Evidence, step: Step) -> Int {
  if is_faulty(evidence, step) { 1 } else { 0 }
}

pub spec fn fewest_from(evidence: Evidence, from: Stage) -> Int? {
  decreases evidence.sites.size - from.site + evidence.codes.size - from.device
  claim if result is some(faults) {
    0 <= faults <= evidence.sites.size - from.site + evidence.codes.size - from.device
  }

  if evidence.is_end(from) { return 0 }
  holds = Step { from, move: :holds }
  empty = Step { from, move: :empty }
  silent = Step { from, move: :silent }
  unlisted = Step { from, move: :unlisted }
  lesser(
    lesser(
      if is_possible(evidence, holds) {
        plus(fewest_from(evidence, holds.to()), cost(evidence, holds))
      } else {
        none
      },
      if is_possible(evidence, empty) {
        plus(fewest_from(evidence, empty.to()), cost(evidence, empty))
      } else {
        none
      },
    ),
    lesser(
      if is_possible(evidence, silent) {
        plus(fewest_from(evidence, silent.to()), cost(evidence, silent))
      } else {
        none
      },
      if is_possible(evidence, unlisted) {
        plus(fewest_from(evidence, unlisted.to()), cost(evidence, unlisted))
      } else {
        none
      },
    ),
  )
}

spec fn plus(faults: Int?, more: Int) -> Int? { (try faults) + more }

// Whether a walk can take this step, and still end with as few faults as were possible before it.
pub spec fn is_best(evidence: Evidence, step: Step) -> Bool {
  is_possible(evidence, step)
    and fewest_from(evidence, step.to()) is some(rest)
    and fewest_from(evidence, step.from) == cost(evidence, step) + rest
}
