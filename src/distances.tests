import ./model { Board }

test "the fewest faults are those of the model" (board: Board) {
  evidence = board.evidence()
  expected =
    model.remaining_placings(evidence).first().map(placing => model.faults(evidence, placing).size)
  expect Distances.of(evidence).at(start) == expected
}

test "both of two bypass sites may be the one that's empty" {
  evidence = Board { sites: [[:plain], [:plain]], devices: [:plain], answers: [] }.evidence()
  expect Distances.of(evidence).best_steps(start).map(step => step.move) == [:holds, :empty]
}
