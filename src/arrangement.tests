const chip = Code.identity(0x11)
const other_chip = Code.identity(0x21)

fn step(site: Size, device: Size, move: Move) -> Step {
  Step { from: Stage { site, device }, move }
}

fn board() -> Evidence {
  Evidence {
    sites: [Site { name: "U1", codes: [chip, :bypass] }, Site { name: "X2", codes: [] }],
    codes: [chip, :bypass, other_chip],
  }
}

test "a step is a fault where it differs from the bill" {
  expect board().fault_at(step(0, each(0, 1), :holds)) is none
  expect board().fault_at(step(0, 2, :holds)) == Fault.replaced(0)
  expect board().fault_at(step(0, 0, :empty)) == Fault.missing(0)
  expect board().fault_at(step(0, 0, :silent)) == Fault.silent(0)
  expect board().fault_at(step(1, 0, :empty)) is none
  expect board().fault_at(step(1, 0, :silent)) == Fault.silent(1)
  expect board().fault_at(step(1, 1, :holds)) == Fault.filled_spare(1)
  expect board().fault_at(step(2, 1, :unlisted)) == Fault.unlisted(1)
}

test "an answer rules out the steps that contradict it" {
  cases: List<(Question, Bool, List<Move>)> = [
    (:has_device(0), true, [:holds, :silent, :unlisted]),
    (:has_device(0), false, [:empty, :unlisted]),
    (:is_listed(1), true, [:holds, :empty, :silent]),
    (:is_listed(1), false, [:empty, :silent, :unlisted]),
    (:has_device(1), false, [:holds, :empty, :silent, :unlisted]),
  ]
  (question, answer, allowed) = each(cases)
  var evidence = board()
  evidence.answers[question] = answer
  expect Move.all.filter(move => evidence.answers_allow(step(0, 1, move))) == allowed
}
