// The evidence about the board on the bench, with the arrangements that it leaves.
import ./arrangement { Evidence }
import ./bill { Site }
import ./reading { Code }
import ./remaining { Remaining }

pub type Diagnosis { pub readonly evidence: Evidence, pub readonly remaining: Remaining? }
  // What remains is never out of date with the answers.
  claim if @remaining is some(remaining) { identical(remaining.evidence(), @evidence) }

pub fn Diagnosis.new(take sites: List<Site>, take codes: List<Code>) -> Diagnosis {
  Diagnosis.of(Evidence { sites, codes })
}

fn Diagnosis.of(take evidence: Evidence) -> Diagnosis {
  Diagnosis { remaining: Remaining.of(evidence), evidence }
}
