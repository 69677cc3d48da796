// Narrows down where a chain is broken, from which of its test points are live.
//
// Points are numbered by their positions in the bill, and so are the gaps between them: a gap has
// the number of the point just below it. The first begins at the output, and the last ends at the
// input.
import ./bill { Bill }
import ./chain { MaxBits }

// Whether a scan that failed in this way shows a break. A sound chain that's too long can stay at
// zero too.
pub fn shows_break(problem: chain.Problem, bill: Bill, max_bits: MaxBits) -> Bool {
  claim if result { problem is :stuck(_) }

  problem is :stuck(at_one) and (at_one or bill.longest_chain() <= max_bits)
}

// `probes` says whether each point that has been probed is live, and has the oldest first.
pub type BrokenChain { pub readonly point_count: Size, pub readonly probes: Map<Size, Bool> }
  claim every point, _ in @probes { point < @point_count }

pub fn BrokenChain.new(point_count: Size) -> BrokenChain {
  BrokenChain { point_count, probes: Map() }
}

// Records a probe, in place of any earlier one there.
pub fn BrokenChain.record_probe(edit self, point: Size, is_live: Bool) {
  require point < @point_count
  claim @probes.get(point) == is_live and @point_count == old @point_count
  claim every other: Size {
    if other != point { @probes.get(other) == (old @probes).get(other) }
  }

  @withdraw(point)  // This makes it the newest.
  @probes[point] = is_live
}

pub fn BrokenChain.withdraw(edit self, point: Size) {
  claim not @probes.has(point) and @point_count == old @point_count
  claim every other: Size {
    if other != point { @probes.get(other) == (old @probes).get(other) }
  }

  @probes.retain((probed, _) => probed != point)
}

// The gaps from `first` to `last`, and the points between them.
pub data Stretch { first: Size, last: Size } where first <= last

// Whether the probes are those of a chain whose break nearest the input is in this gap.
pub spec fn BrokenChain.may_be_at(self, gap: Int) -> Bool {
  0 <= gap <= @point_count and every point, is_live in @probes { is_live == (point >= gap) }
}

// Whether the output is dead, and the probes are true, if the chain is broken in just these gaps.
pub spec fn BrokenChain.is_true_of(self, breaks: [Size]) -> Bool {
  breaks.size > 0
    and (every gap in breaks { gap <= @point_count })
    and every point, is_live in @probes {
      is_live == not (any gap in breaks { gap > point })
    }
}

// Returns the stretch from the lowest dead point to the highest live one, or none if a live point
// is above a dead one.
pub fn BrokenChain.stretch(self) -> Stretch? {
  claim every gap: Size {
    @may_be_at(gap) == (result is some(found) and found.first <= gap <= found.last)
  }

  // However many breaks there are, true probes name a stretch, and it has one of them.
  claim every breaks: List<Size> {
    if @is_true_of(breaks) {
      result is some(found) and any gap in breaks { found.first <= gap <= found.last }
    }
  }

  var first = 0, last = @point_count
  for point, is_live in @probes {
    if is_live { last = min(last, point) } else { first = max(first, point + 1) }
  }

  if first <= last { Stretch { first, last } } else { none }
}

// Returns the middle one of the unskipped points inside the stretch, or the first of two.
pub fn BrokenChain.next_point(self, skipped: Set<Size>) -> Size? {
  // A break may be just above the point or just below it, and the probe rules one of those out.
  claim if result is some(point) { @may_be_at(point) and @may_be_at(point + 1) }
  claim if result is none {
    every point: Size {
      skipped.has(point) or not (@may_be_at(point) and @may_be_at(point + 1))
    }
  }

  // The probes come to an end, since each is new.
  claim if result is some(point) {
    point < @point_count and not skipped.has(point) and not @probes.has(point)
  }

  Stretch { first, last } = try @stretch()
  var inside = List<Size>()
  for point in first..last {
    if not skipped.has(point) { inside.push(point) }
  }

  if inside.is_empty() { none } else { inside[(inside.size - 1) / 2] }
}
