import ./model { Board }
import ./bill { Site }
import ./reading { Code }

// A chain of bypass devices, of which only some answer.
fn lookalikes(listed: Size, found: Size) -> Remaining {
  sites = List.filled_by(listed, at => Site { name: "U{at + 1}", codes: [:bypass] })
  Remaining.of(Evidence { sites, codes: List.filled(found, Code.bypass) }) else panic("none fits")
}

test "each of the model's arrangements is listed once, and no other" (board: Board) {
  evidence = board.evidence()
  expected = model.remaining_placings(evidence)
  remaining = Remaining.of(evidence) else {
    expect expected.is_empty()
    return
  }

  expect remaining.count().decimal() == "{expected.size}"
  expect remaining.get(Nat.from_u64(u64(expected.size))) is none
  var listed = List<model.Placing>()
  for index in 0..expected.size {
    steps = remaining.get(Nat.from_u64(u64(index))) else panic("too few arrangements")
    placing = model.placing_of(evidence, steps)
    expect Set.of(evidence.faults_in(steps)) == model.faults(evidence, placing)
    listed.push(placing)
  }

  expect expected.all(placing => listed.has(placing))
}

test "arrangements are counted exactly, even past 64 bits" {
  remaining = lookalikes(100, 50)
  expect remaining.count().decimal() == "113593555425077806298992700032708703623839744"
  expect remaining.get(Nat.from_u64(1).shl(each(50, 90))) is some(steps)
    and remaining.evidence().faults_in(steps).size == 50
}

test "if two sites have a device and only one is read, either may be silent" {
  var evidence = copy lookalikes(2, 1).evidence()
  for site in 0..2 { evidence.answers[:has_device(site)] = true }
  expect Remaining.of(evidence)?.verdict()
    == Verdict { certain: [], possible: [:silent(0), :silent(1)] }
}

test "nothing remains if two devices are said to be in the only site" {
  var evidence = copy lookalikes(1, 2).evidence()
  for device in 0..2 { evidence.answers[:is_listed(device)] = true }
  expect Remaining.of(evidence) is none
}

test "a fault is certain just when all of the model's arrangements have it" (board: Board) {
  evidence = board.evidence()
  remaining = Remaining.of(evidence) else return
  expected = model.remaining_placings(evidence).map(placing => model.faults(evidence, placing))
  in_any = Set.of(expected.flat_map(faults => faults.keys()))
  in_all = in_any.filter(fault => expected.all(faults => faults.has(fault)))

  verdict = remaining.verdict()
  expect Set.of(verdict.certain) == in_all and verdict.certain.size == in_all.size
  expect Set.of(verdict.possible) == in_any.difference(in_all)
  expect verdict.is_ambiguous() == (expected.size > 1)
}

test "one fault can be certain while another isn't" {
  board = Board {
    sites: [[:plain], [:plain], [:first], [:second]],
    devices: [:plain, :first],
    answers: [model.Answer { is_about_site: true, position: 3, is_yes: false }],
  }

  expect Remaining.of(board.evidence())?.verdict() == Verdict {
    certain: [:missing(3)],
    possible: [:missing(0), :silent(0), :missing(1), :silent(1)],
  }
}

test "a bypass device isn't blamed for a wrong device beside it" {
  board = Board { sites: [[:plain], [:plain]], devices: [:first, :plain], answers: [] }
  expect Remaining.of(board.evidence())?.verdict()
    == Verdict { certain: [:replaced(0)], possible: [] }
}

test "a probe keeps the sites on each side of it to their own devices" {
  var evidence = copy lookalikes(3, 2).evidence()
  evidence.probes[model.point_at(1, 0)] = 2
  expect Remaining.of(evidence)?.verdict()
    == Verdict { certain: [], possible: [:missing(0), :silent(0)] }
}

test "a device that only the upper of two adjacent points sees is in no site" {
  var evidence = copy lookalikes(2, 3).evidence()
  evidence.probes[model.point_at(1, 0)] = 2
  evidence.probes[model.point_at(1, 1)] = 1
  expect Remaining.of(evidence)?.verdict() == Verdict { certain: [:unlisted(1)], possible: [] }
}

test "nothing remains just when a point sees fewer devices than one below it" {
  var evidence = copy lookalikes(2, 3).evidence()
  (upper, lower) = (each(0..=3), each(0..=3))
  evidence.probes[model.point_at(each(1, 2), 1)] = lower
  evidence.probes[model.point_at(each(0, 1), 0)] = upper
  expect (Remaining.of(evidence) is none) == (upper < lower)
}
