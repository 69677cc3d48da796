// Finds the remaining arrangements: those with the fewest faults, among all that fit the evidence.
//
// There can be far too many to store, as when half of a long run of bypass devices is missing. So
// this works out the fewest faults from each point to the end, as an edit distance is worked out.
// The remaining arrangements are then the walks that only take steps which keep to that number.
import ./arrangement { Evidence, Move, Point, Step, is_faulty, is_possible, start }

// For each point, the fewest faults on the way to the end, or none if there's no way.
pub type Distances { pub readonly evidence: Evidence, fewest: Map<Point, Int?> }
  claim every point, faults in @fewest { faults == fewest_from(@evidence, point) }

spec fn lesser(a: Int?, b: Int?) -> Int? {
  first = a else return b
  second = b else return a
  min(first, second)
}

pub spec fn cost(evidence: Evidence, step: Step) -> Int {
  if is_faulty(evidence, step) { 1 } else { 0 }
}

pub spec fn fewest_from(evidence: Evidence, from: Point) -> Int? {
  decreases evidence.sites.size - from.site + evidence.codes.size - from.device

  if evidence.is_end(from) { return 0 }
  holds = Step { from, move: :holds }
  empty = Step { from, move: :empty }
  unlisted = Step { from, move: :unlisted }
  lesser(
    if is_possible(evidence, holds) {
      plus(fewest_from(evidence, holds.to()), cost(evidence, holds))
    } else {
      none
    },
    lesser(
      if is_possible(evidence, empty) {
        plus(fewest_from(evidence, empty.to()), cost(evidence, empty))
      } else {
        none
      },
      if is_possible(evidence, unlisted) {
        plus(fewest_from(evidence, unlisted.to()), cost(evidence, unlisted))
      } else {
        none
      },
    ),
  )
}

spec fn plus(faults: Int?, more: Int) -> Int? { (try faults) + more }

// Whether a walk can take this step, and still end with as few faults as were possible before it.
pub spec fn is_best(evidence: Evidence, step: Step) -> Bool {
  is_possible(evidence, step)
    and fewest_from(evidence, step.to()) is some(rest)
    and fewest_from(evidence, step.from) == cost(evidence, step) + rest
}

pub fn Distances.of(take evidence: Evidence) -> Distances {
  claim identical(result.evidence, old evidence)

  var distances = Distances { evidence, fewest: Map() }
  for site in reverse 0..=distances.evidence.sites.size {
    for device in reverse 0..=distances.evidence.codes.size {
      for follows_unlisted in [false, true] {
        distances.work_out(Point { site, device, follows_unlisted })
      }
    }
  }

  distances
}

fn Distances.work_out(edit self, from: Point) {
  claim identical(@evidence, old @evidence)

  var fewest: Int? = if @evidence.is_end(from) { 0 } else { none }
  for move in Move.all {
    faults = @fewest_by(Step { from, move }) else continue
    fewest = min(faults, fewest else faults)
  }

  @fewest[from] = fewest
}

pub fn Distances.at(self, point: Point) -> Int? {
  claim result == fewest_from(@evidence, point)

  @fewest.get(point) else panic("a point is worked out before any that leads to it")
}

// Returns the fewest faults on the way to the end, for a walk that takes this step next.
fn Distances.fewest_by(self, step: Step) -> Int? {
  if not @evidence.allows(step) { return none }
  rest = try @at(step.to())
  if @evidence.fault_at(step) is none { rest } else { rest + 1 }
}

pub fn Distances.best_steps(self, from: Point) -> List<Step> {
  claim every step in result { step.from == from and is_best(@evidence, step) }
  claim every move: Move {
    if is_best(@evidence, Step { from, move }) { result.has(Step { from, move }) }
  }

  claim every at in 1..result.size { Int(result[at - 1].move) < Int(result[at].move) }

  fewest = @at(from) else return []
  Move.all.map(move => Step { from, move }).filter(step => @fewest_by(step) == fewest)
}
