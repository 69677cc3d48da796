// Narrows down where a chain is broken, from which of its test points are live.
//
// A break is in one of the gaps between the points, and a gap is numbered by how many points are
// above it. The first begins at the output, and the last ends at the input.
import ./bill { Bill, TestPoint }
import ./chain { MaxBits }

// Whether a scan that failed in this way shows a break. A sound chain that's too long can stay at
// zero too.
pub fn shows_break(problem: chain.Problem, bill: Bill, max_bits: MaxBits) -> Bool {
  claim if result { problem is :stuck(_) }

  problem is :stuck(at_one) and (at_one or bill.longest_chain() <= max_bits)
}

// `probes` says whether each point that has been probed is live, and has the oldest first.
pub type BrokenChain { pub readonly probes: Map<TestPoint, Bool> }

pub fn BrokenChain.new() -> BrokenChain { BrokenChain { probes: Map() } }

// Records a probe, in place of any earlier one there.
pub fn BrokenChain.record_probe(edit self, point: TestPoint, is_live: Bool) {
  claim @probes.get(point) == is_live
  claim every other: TestPoint {
    if other != point { @probes.get(other) == (old @probes).get(other) }
  }

  @withdraw(point)  // This makes it the newest.
  @probes[point] = is_live
}

pub fn BrokenChain.withdraw(edit self, point: TestPoint) {
  claim not @probes.has(point)
  claim every other: TestPoint {
    if other != point { @probes.get(other) == (old @probes).get(other) }
  }

  @probes.retain((probed, _) => probed != point)
}

// The part of the chain from a dead point, or else the output, to a live one, or else the input.
pub data Stretch { dead: TestPoint?, live: TestPoint? }
  where dead is not some(upper)
    or live is not some(lower)
    or upper.points_above < lower.points_above

fn Stretch.has_gap(self, gap: Int) -> Bool {
  (@dead is not some(dead) or dead.points_above < gap)
    and (@live is not some(live) or gap <= live.points_above)
}

fn Stretch.surrounds(self, point: TestPoint) -> Bool {
  @has_gap(point.points_above) and @has_gap(point.points_above + 1)
}

// Whether the probes are those of a chain whose break nearest the input is in this gap.
pub spec fn BrokenChain.may_be_at(self, gap: Int) -> Bool {
  every point, is_live in @probes { is_live == (point.points_above >= gap) }
}

// Whether a break may be just above the point or just below it, so that a probe would rule one out.
spec fn BrokenChain.is_worth_probing(self, point: TestPoint) -> Bool {
  @may_be_at(point.points_above) and @may_be_at(point.points_above + 1)
}

// Whether the output is dead, and the probes are true, if the chain is broken in just these gaps.
pub spec fn BrokenChain.is_true_of(self, breaks: [Size]) -> Bool {
  breaks.size > 0 and every point, is_live in @probes {
    is_live == not (any gap in breaks { gap > point.points_above })
  }
}

// Returns the stretch from the lowest dead point to the highest live one, or none if a live point
// is above a dead one.
pub fn BrokenChain.stretch(self) -> Stretch? {
  claim every gap: Int {
    @may_be_at(gap) == (result is some(found) and found.has_gap(gap))
  }

  // However many breaks there are, true probes name a stretch, and it has one of them.
  claim every breaks: List<Size> {
    if @is_true_of(breaks) {
      result is some(found) and any gap in breaks { found.has_gap(gap) }
    }
  }

  // Its ends are points that were found so, and it only lacks a live one if no probe is live.
  claim if result is some(found) {
    (found.dead is not some(dead) or @probes.get(dead) == false)
      and (found.live is not some(live) or @probes.get(live) == true)
      and (found.live is not none) == any _, is_live in @probes { is_live }
  }

  var dead: TestPoint? = none, live: TestPoint? = none
  for point, is_live in @probes {
    if is_live {
      if live is not some(highest) or point.points_above < highest.points_above { live = point }
    } else if dead is not some(lowest) or point.points_above > lowest.points_above {
      dead = point
    }
  }

  if dead is some(lowest)
      and live is some(highest)
      and highest.points_above <= lowest.points_above {
    return none
  }

  Stretch { dead, live }
}

// Returns the middle one of these points that are inside the stretch, or the first of two.
pub fn BrokenChain.next_point(self, points: [TestPoint]) -> TestPoint? {
  claim if result is some(point) { @is_worth_probing(point) }
  claim if result is none {
    every point in points { not @is_worth_probing(point) }
  }

  // The probes come to an end, since each is new.
  claim if result is some(point) { points.has(point) and not @probes.has(point) }

  stretch = try @stretch()
  var inside = List<Size>()
  for at, point in points {
    if stretch.surrounds(point) { inside.push(at) }
  }

  if inside.is_empty() { none } else { points[inside[(inside.size - 1) / 2]] }
}
