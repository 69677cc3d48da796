import random
import ./arrangement { Evidence }
import ./bill { Site }
import ./model { Board, Chip, Placing }

fn remaining_of(evidence: Evidence) -> Remaining { Remaining.of(evidence) else panic("none fits") }

fn yes_count(evidence: Evidence, question: Question) -> Int {
  model.remaining_placings(evidence).count(placing => model.true_answer(placing, question))
}

// What a technician would answer to each question, if this were where the devices are.
fn all_answers(evidence: Evidence, placing: Placing) -> List<Bool> {
  List.filled_by(evidence.sites.size, site => model.true_answer(placing, :has_device(site)))
    + List.filled_by(evidence.codes.size, device => model.true_answer(placing, :is_listed(device)))
}

// Expects that the verdict leaves room for the truth, and is just that unless a device is silent.
fn expect_true_verdict(evidence: Evidence, truth: Placing) {
  verdict = remaining_of(evidence).verdict()
  faults = model.faults(evidence, truth)
  expect faults.has_all(Set.of(verdict.certain))
  expect Set.of(verdict.certain + verdict.possible).has_all(faults)
  if not truth.has(:silent) { expect not verdict.is_ambiguous() }
}

test "true answers leave just what looks like the truth, and each rules something out" (
  board: Board,
  pick: u8,
) {
  var evidence = board.evidence()
  placings = model.remaining_placings(evidence)
  if placings.is_empty() { return }
  truth = placings[Int(pick) % placings.size]

  while next_question(remaining_of(evidence), Set()) is some(question) {
    expect 0 < yes_count(evidence, question) < model.remaining_placings(evidence).size
    evidence.answers[question] = model.true_answer(truth, question)
  }

  expect model.remaining_placings(evidence)
    == placings.filter(placing => all_answers(evidence, placing) == all_answers(evidence, truth))
  expect_true_verdict(evidence, truth)
}

test "no question about a site comes closer to halving the arrangements" (board: Board) {
  evidence = board.evidence()
  remaining = Remaining.of(evidence) else return
  placings = model.remaining_placings(evidence)
  total = placings.size
  asked = next_question(remaining, Set()) else {
    expect Set.of(placings.map(placing => all_answers(evidence, placing))).size == 1
    return
  }

  for site in 0..evidence.sites.size {
    yes = yes_count(evidence, :has_device(site))
    if yes == 0 or yes == total { continue }
    expect asked is :has_device(_)
    expect (2 * yes_count(evidence, asked) - total).abs() <= (2 * yes - total).abs()
  }
}

test "a question that was skipped isn't asked again" {
  board = Board { sites: [[:plain], [:plain]], devices: [:plain], answers: [] }
  remaining = remaining_of(board.evidence())
  expect next_question(remaining, Set()) == Question.has_device(0)
  expect next_question(remaining, Set.of([:has_device(0)])) == Question.has_device(1)
  expect next_question(remaining, Set.of([:has_device(0), :has_device(1)])) is none
}

// Too long for the model. Half of its devices are bypasses, so that many arrangements remain.
fn long_board(seed: u32) -> Evidence {
  var rng = random.new(seed)
  chips: List<Chip> = [:plain, :plain, :first, :second]
  sites = List.filled_by(6 + rng.below(15), at => Site {
    name: "U{at + 1}",
    codes: List.filled_by(rng.below(3), _ => chips[rng.below(4)].code),
  })

  Evidence { sites, codes: List.filled_by(6 + rng.below(15), _ => chips[rng.below(4)].code) }
}

fn count_after(take evidence: Evidence, question: Question, is_yes: Bool) -> Nat {
  evidence.answers[question] = is_yes
  remaining_of(evidence).count()
}

fn picked(remaining: Remaining, pick: u16) -> Placing {
  count = remaining.count().to_u64() else panic("too many arrangements")
  steps = remaining.get(Nat.from_u64(u64(pick) % count)) else panic("too few arrangements")
  model.placing_of(remaining.evidence(), steps)
}

test "on a long board, each question divides the arrangements as counted" (
  seed: u32,
  pick: u16,
  has_silent: Bool,
) {
  var evidence = long_board(seed), remaining = remaining_of(evidence)
  var truth = picked(remaining, pick)
  for edit content in truth {
    if content is :silent and not has_silent { content = :nothing }
  }

  while next_question(remaining, Set()) is some(question) {
    yes = count_after(evidence, question, true)
    expect remaining.yes_counts().get(question) == yes
    expect yes.add(count_after(evidence, question, false)) == remaining.count()
    evidence.answers[question] = model.true_answer(truth, question)
    remaining = remaining_of(evidence)
  }

  expect all_answers(evidence, picked(remaining, pick)) == all_answers(evidence, truth)
  expect_true_verdict(evidence, truth)
  if not truth.has(:silent) {
    expect picked(remaining, 0) == truth and remaining.get(Nat.from_u64(1)) is none
  }
}

// There's one before each site, and one after the last.
fn all_points(evidence: Evidence) -> List<TestPoint> {
  List.filled_by(evidence.sites.size + 1, at => model.point_at(at, 1))
}

// Expects each point's worst outcome, and the point that's offered, to be the model's.
fn expect_best_point(remaining: Remaining, placings: [Placing], skipped: Set<Size>) {
  evidence = remaining.evidence()
  points = all_points(evidence)
  expected = points.map(point => model.most_kept(evidence, placings, point))
  expect remaining.most_kept(points) == expected.map(kept => Nat.from_u64(u64(kept)))
  expect points.map(point => remaining.disagree_at(point))
    == expected.map(kept => kept < placings.size)
  unskipped = points.filter(point => not skipped.has(point.sites_above))
  expect next_point(remaining, unskipped)
    == model.best_point(evidence, placings, points, skipped).map(at => points[at])
}

test "the point that's offered is the one whose worst outcome keeps the fewest" (
  board: Board,
  skipped: model.Few<model.Position>,
) {
  evidence = board.evidence()
  remaining = Remaining.of(evidence) else return
  expect_best_point(
    remaining,
    model.remaining_placings(evidence),
    Set.of(skipped.map(at => Size(at))),
  )
}

test "an extra device beside empty spares may be on either side of a point among them" {
  sites: model.Few<model.Few<Chip>> = [[:plain], [], [], [:plain]]
  devices = List.filled(each(2..=5), Chip.plain)
  var evidence = Board { sites, devices, answers: [] }.evidence()
  if each<Bool?>(none, false, true) is some(is_listed) {
    evidence.answers[:is_listed(each(0..devices.size))] = is_listed
  }

  expect_best_point(remaining_of(evidence), model.remaining_placings(evidence), Set())
}

// Returns none if there are too many to compare one by one.
fn all_listed(remaining: Remaining) -> List<Placing>? {
  count = try remaining.count().to_u64()
  if count > 100 { return none }
  List.filled_by(Int(count), at => picked(remaining, u16(at)))
}

test "on a long board, true probes run out, and each rules out something but the truth" (
  seed: u32,
  pick: u16,
) {
  var evidence = long_board(seed), remaining = remaining_of(evidence)
  truth = picked(remaining, pick)
  points = all_points(evidence)
  loop {
    if all_listed(remaining) is some(placings) {
      expect placings.has(truth)
      expect_best_point(remaining, placings, Set())
    }

    point = next_point(remaining, points) else return
    expect not evidence.probes.has(point)
    outcomes = List
      .filled_by(evidence.codes.size + 1, seen => seen)
      .filter(seen => model.fits_probe(evidence, truth, point, seen))
      .filter(seen => not model.contradicts_a_probe(evidence, point, seen))
    evidence.probes[point] = outcomes[Int(pick) % outcomes.size]

    narrowed = remaining_of(evidence)
    worst = remaining.most_kept([point])[0]
    expect narrowed.count().compare(worst) <= 0 and worst.compare(remaining.count()) < 0
    remaining = narrowed
  }
}
