import ./bill { Site }
import ./model { Few }

test "staying at zero only shows a break if the bill fits, at its longest" {
  bill = Bill {
    sites: [
      Site { name: "U1", codes: [:bypass, :identity(0x11), :identity(0x21)] },
      Site { name: "U2", codes: [:bypass] },
      Site { name: "X3", codes: [] },
    ],
  }

  expect shows_break(:stuck(false), bill, 33) and not shows_break(:stuck(false), bill, 32)
  expect shows_break(:stuck(true), bill, each(0, 33))
  expect not shows_break(each<chain.Problem>(:no_return, :unsteady, :readings_differ), bill, 33)
}

test "the middle one of the unskipped points is offered, or the first of two" {
  var broken = BrokenChain.new(7)
  expect broken.next_point(Set()) == 3
  expect broken.next_point(Set.of([3])) == 2
  expect broken.next_point(Set.of([0, 1])) == 4
  broken.record_probe(4, false)
  expect broken.next_point(Set()) == 5
  expect broken.next_point(Set.of([5, 6])) is none
}

test "a live point above a dead one leaves no stretch, until one is changed" {
  var broken = BrokenChain.new(3)
  broken.record_probe(1, true)
  broken.record_probe(2, false)
  expect broken.stretch() is none and broken.next_point(Set()) is none
  broken.record_probe(1, false)
  expect broken.stretch() == Stretch { first: 3, last: 3 } and broken.probes.keys() == [2, 1]
}

test "true probes close in on the break nearest the input" (point_count: u8, picks: Few<u8>) {
  breaks = picks.map(pick => Int(pick) % (Int(point_count) + 1))
  nearest = breaks.max() else return
  var broken = BrokenChain.new(point_count)
  while broken.next_point(Set()) is some(point) {
    broken.record_probe(point, not breaks.any(gap => gap > point))
    expect broken.stretch() is some(found) and found.first <= nearest <= found.last
    expect broken.probes.size <= 8
  }

  expect broken.stretch() == Stretch { first: nearest, last: nearest }
}
