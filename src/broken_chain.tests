import ./bill { Site }
import ./model { Few }

test "staying at zero only shows a break if the bill fits, at its longest" {
  bill = Bill {
    sites: [
      Site { name: "U1", codes: [:bypass, :identity(0x11), :identity(0x21)] },
      Site { name: "U2", codes: [:bypass] },
      Site { name: "X3", codes: [] },
    ],
  }

  expect shows_break(:stuck(false), bill, 33) and not shows_break(:stuck(false), bill, 32)
  expect shows_break(:stuck(true), bill, each(0, 33))
  expect not shows_break(each<chain.Problem>(:no_return, :unsteady, :readings_differ), bill, 33)
}

// A bill's points, with one site above each.
fn points_of(count: Size) -> List<TestPoint> {
  List.filled_by(count, at => TestPoint { name: "TP{at}", sites_above: at + 1, points_above: at })
}

test "the middle one of the unskipped points is offered, or the first of two" {
  points = points_of(7)
  var broken = BrokenChain.new()
  expect broken.next_point(points) == points[3]
  expect broken.next_point(points[..3] + points[4..]) == points[2]
  expect broken.next_point(points[2..]) == points[4]
  broken.record_probe(points[4], false)
  expect broken.next_point(points) == points[5]
  expect broken.next_point(points[..5]) is none
}

test "a live point above a dead one leaves no stretch, until one is changed" {
  points = points_of(3)
  var broken = BrokenChain.new()
  broken.record_probe(points[1], true)
  broken.record_probe(points[2], false)
  expect broken.stretch() is none and broken.next_point(points) is none
  broken.record_probe(points[1], false)
  expect broken.stretch() == Stretch { dead: points[2], live: none }
  expect broken.probes.keys() == [points[2], points[1]]
}

test "true probes close in on the break nearest the input" (point_count: u8, picks: Few<u8>) {
  points = points_of(point_count)
  breaks = picks.map(pick => Int(pick) % (points.size + 1))
  nearest = breaks.max() else return
  var broken = BrokenChain.new()
  while broken.next_point(points) is some(point) {
    broken.record_probe(point, not breaks.any(gap => gap > point.points_above))
    expect broken.stretch() is some(found) and found.has_gap(nearest)
    expect broken.probes.size <= 8
  }

  expect broken.stretch() == Stretch { dead: points.get(nearest - 1), live: points.get(nearest) }
}
