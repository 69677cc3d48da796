import random
import ./bill { Site }
import ./model { Board, Chip }
import ./reading { Code }

test "the fewest faults are those of the model" (board: Board) {
  evidence = board.evidence()
  expected =
    model.best_placings(evidence).first().map(placing => model.faults(evidence, placing).size)
  expect Distances.of(evidence).at(start) == expected
}

test "both of two bypass sites may be the one that's empty or silent" {
  evidence = Board { sites: [[:plain], [:plain]], devices: [:plain], answers: [] }.evidence()
  expect Distances.of(evidence).best_steps(start).map(step => step.move)
    == [:holds, :empty, :silent]
}

// A board of 300 sites, some of them spares, with at most this many faults.
fn board_with_faults(seed: u32, faults: Size) -> Evidence {
  var rng = random.new(seed)
  sites = List.filled_by(300, at => Site {
    name: "U{at + 1}",
    codes: if rng.below(4) == 0 { [] } else { [Chip.all[rng.below(3)].code] },
  })

  var codes = sites.flat_map(site => site.codes)
  for _ in 0..faults {
    at = rng.below(codes.size)
    match rng.below(3) {
      0 => _ = codes.remove(at)
      1 => codes.insert(at, Code.bypass)
      else => codes[at] = :identity(0x31)
    }
  }

  Evidence { sites, codes }
}

type FewFaults = Int where 0 <= it <= 8

test "the work for each site grows with the faults, and not with the chain" (
  seed: u32,
  faults: FewFaults,
) {
  distances = Distances.of(board_with_faults(seed, faults))
  expect distances.at(start) is some(fewest) and fewest <= faults
  expect distances.fewest.size <= 301 * 10 * (faults + 1)
}

// The board, then a probed point, and then 300 sites that are as the bill says.
fn with_sound_tail(board: Board) -> Evidence {
  var evidence = board.evidence()
  for _, edit seen in evidence.probes { seen += 300 }
  evidence.probes[model.point_at(evidence.sites.size, 1)] = 300
  for at in 0..300 {
    evidence.sites.push(Site { name: "T{at + 1}", codes: [:bypass] })
    evidence.codes.push(:bypass)
  }

  evidence
}

test "finding that nothing fits the answers and probes takes no more work than having none" (
  board: Board,
) {
  evidence = with_sound_tail(board)
  distances = Distances.of(evidence)
  expect (distances.at(start) is none) == model.best_placings(board.evidence()).is_empty()
  if distances.at(start) is none {
    unanswered = Distances.of(Evidence { sites: evidence.sites, codes: evidence.codes })
    expect distances.fewest.size <= unanswered.fewest.size
  }
}
