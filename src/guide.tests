import random
import ./arrangement { Evidence }
import ./bill { Site }
import ./model { Board, Chip, Placing }

fn remaining_of(evidence: Evidence) -> Remaining { Remaining.of(evidence) else panic("none fits") }

fn yes_count(evidence: Evidence, question: Question) -> Int {
  model.remaining_placings(evidence).count(placing => model.true_answer(placing, question))
}

// What a technician would answer to each question, if this were where the devices are.
fn all_answers(evidence: Evidence, placing: Placing) -> List<Bool> {
  List.filled_by(evidence.sites.size, site => model.true_answer(placing, :has_device(site)))
    + List.filled_by(evidence.codes.size, device => model.true_answer(placing, :is_listed(device)))
}

// Expects that the verdict leaves room for the truth, and is just that unless a device is silent.
fn expect_true_verdict(evidence: Evidence, truth: Placing) {
  verdict = remaining_of(evidence).verdict()
  faults = model.faults(evidence, truth)
  expect faults.has_all(Set.of(verdict.certain))
  expect Set.of(verdict.certain + verdict.possible).has_all(faults)
  if not truth.has(:silent) { expect not verdict.is_ambiguous() }
}

test "true answers leave just what looks like the truth, and each rules something out" (
  board: Board,
  pick: u8,
) {
  var evidence = board.evidence()
  placings = model.remaining_placings(evidence)
  if placings.is_empty() { return }
  truth = placings[Int(pick) % placings.size]

  while next_question(remaining_of(evidence), Set()) is some(question) {
    expect 0 < yes_count(evidence, question) < model.remaining_placings(evidence).size
    evidence.answers[question] = model.true_answer(truth, question)
  }

  expect model.remaining_placings(evidence)
    == placings.filter(placing => all_answers(evidence, placing) == all_answers(evidence, truth))
  expect_true_verdict(evidence, truth)
}

test "no question about a site comes closer to halving the arrangements" (board: Board) {
  evidence = board.evidence()
  remaining = Remaining.of(evidence) else return
  placings = model.remaining_placings(evidence)
  total = placings.size
  asked = next_question(remaining, Set()) else {
    expect Set.of(placings.map(placing => all_answers(evidence, placing))).size == 1
    return
  }

  for site in 0..evidence.sites.size {
    yes = yes_count(evidence, :has_device(site))
    if yes == 0 or yes == total { continue }
    expect asked is :has_device(_)
    expect (2 * yes_count(evidence, asked) - total).abs() <= (2 * yes - total).abs()
  }
}

test "a question that was skipped isn't asked again" {
  board = Board { sites: [[:plain], [:plain]], devices: [:plain], answers: [] }
  remaining = remaining_of(board.evidence())
  expect next_question(remaining, Set()) == Question.has_device(0)
  expect next_question(remaining, Set.of([:has_device(0)])) == Question.has_device(1)
  expect next_question(remaining, Set.of([:has_device(0), :has_device(1)])) is none
}

// Too long for the model. Half of its devices are bypasses, so that many arrangements remain.
fn long_board(seed: u32) -> Evidence {
  var rng = random.new(seed)
  chips: List<Chip> = [:plain, :plain, :first, :second]
  sites = List.filled_by(6 + rng.below(15), at => Site {
    name: "U{at + 1}",
    codes: List.filled_by(rng.below(3), _ => chips[rng.below(4)].code),
  })

  Evidence { sites, codes: List.filled_by(6 + rng.below(15), _ => chips[rng.below(4)].code) }
}

fn count_after(take evidence: Evidence, question: Question, is_yes: Bool) -> Nat {
  evidence.answers[question] = is_yes
  remaining_of(evidence).count()
}

fn picked(remaining: Remaining, pick: u16) -> Placing {
  count = remaining.count().to_u64() else panic("too many arrangements")
  steps = remaining.get(Nat.from_u64(u64(pick) % count)) else panic("too few arrangements")
  model.placing_of(remaining.evidence(), steps)
}

test "on a long board, each question divides the arrangements as counted" (
  seed: u32,
  pick: u16,
  has_silent: Bool,
) {
  var evidence = long_board(seed), remaining = remaining_of(evidence)
  var truth = picked(remaining, pick)
  for edit content in truth {
    if content is :silent and not has_silent { content = :nothing }
  }

  while next_question(remaining, Set()) is some(question) {
    yes = count_after(evidence, question, true)
    expect remaining.yes_counts().get(question) == yes
    expect yes.add(count_after(evidence, question, false)) == remaining.count()
    evidence.answers[question] = model.true_answer(truth, question)
    remaining = remaining_of(evidence)
  }

  expect all_answers(evidence, picked(remaining, pick)) == all_answers(evidence, truth)
  expect_true_verdict(evidence, truth)
  if not truth.has(:silent) {
    expect picked(remaining, 0) == truth and remaining.get(Nat.from_u64(1)) is none
  }
}
