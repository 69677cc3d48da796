import ./diagnosis { Diagnosis }
import ./guide
import ./model { Chip, Few }

// Each site's chip, or none for a spare.
type Chips = List<Chip?> where 1 <= it.size <= 24

// A board that's as its bill says, except that the site `lost` is empty or has a silent device.
data OneFault { bill: Chips, lost: Size, is_silent: Bool }

fn OneFault.scanned(self) -> Diagnosis {
  var sites = List<Site>(), codes = List<Chip>()
  for at, listed in @bill {
    sites.push(Site {
      name: "U{at + 1}",
      codes: if listed is some(chip) { [chip.code] } else { [] },
    })

    if at != @lost and listed is some(chip) { codes.push(chip) }
  }

  Diagnosis.new(sites, codes.map(chip => chip.code))
}

fn OneFault.true_answer(self, question: Question) -> Bool {
  match question {
    :has_device(site) => if site == @lost { @is_silent } else { @bill[site] is not none }
    :is_listed(_) => true
  }
}

fn OneFault.in_words(self) -> Text {
  name = "U{@lost + 1}"
  match (@bill[@lost], @is_silent) {
    (some(_), false) => "{name} is missing"
    (some(_), true) => "{name} is fitted but silent"
    (none, false) => "the chain matches the bill"
    (none, true) => "spare {name} holds a silent device"
  }
}

fn remaining_in(current: Diagnosis) -> read Remaining { current.remaining else panic("none fits") }

// Expects the result to name nothing, or the true fault once its site has been answered for.
fn OneFault.expect_no_wrong_blame(self, current: Diagnosis) {
  text = conclusion(remaining_in(current))
  if text.starts_with("Result: ambiguous.\n  In doubt: ") { return }
  if current.evidence.answers.has(:has_device(@lost)) {
    expect text == "Result: {@in_words()}."
  } else {
    expect text == "Result: the chain matches the bill." and @bill[@lost] is none
  }
}

test "one missing or silent device never gets another fault named" (
  sites: Chips,
  lost: u8,
  is_silent: Bool,
  checks: Few<u8>,
) {
  board = OneFault { bill: sites, lost: Int(lost) % sites.size, is_silent }
  var current = board.scanned()
  board.expect_no_wrong_blame(current)

  // The technician checks some sites and devices unasked, and then answers the guided questions.
  questions: List<Question> = List.filled_by(sites.size, site => Question.has_device(site))
    + List.filled_by(current.evidence.codes.size, device => Question.is_listed(device))
  var unasked = checks.map(pick => questions[Int(pick) % questions.size])
  while (unasked.pop() else guide.next_question(remaining_in(current), Set())) is some(question) {
    current.answer(question, board.true_answer(question))
    board.expect_no_wrong_blame(current)
  }

  // Only a silent device can be left in doubt.
  if not is_silent {
    expect conclusion(remaining_in(current)) == "Result: {board.in_words()}."
  }
}
