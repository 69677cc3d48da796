// The evidence about the board on the bench, with the arrangements that it leaves.
import ./arrangement { Evidence, Question, Step, fits }
import ./bill { Site }
import ./reading { Code }
import ./remaining { Remaining }

pub type Diagnosis { pub readonly evidence: Evidence, pub readonly remaining: Remaining? }
  // What remains is never out of date with the answers.
  claim if @remaining is some(remaining) { identical(remaining.evidence(), @evidence) }
  claim if @remaining is none {
    every steps: List<Step> { not fits(@evidence, steps) }
  }

pub fn Diagnosis.new(take sites: List<Site>, take codes: List<Code>) -> Diagnosis {
  Diagnosis.of(Evidence { sites, codes })
}

fn Diagnosis.of(take evidence: Evidence) -> Diagnosis {
  Diagnosis { remaining: Remaining.of(evidence), evidence }
}

// Records an answer, in place of any earlier one to the same question.
pub fn Diagnosis.answer(edit self, question: Question, is_yes: Bool) {
  claim @evidence.answers.get(question) == is_yes
  claim every other: Question {
    if other != question {
      @evidence.answers.get(other) == (old @evidence).answers.get(other)
    }
  }

  claim @evidence.sites == (old @evidence).sites and @evidence.codes == (old @evidence).codes

  var evidence = @evidence
  evidence.answers.retain((asked, _) => asked != question)  // This makes it the newest.
  evidence.answers[question] = is_yes
  self = Diagnosis.of(evidence)
}

pub fn Diagnosis.withdraw(edit self, question: Question) {
  claim not @evidence.answers.has(question)
  claim every other: Question {
    if other != question {
      @evidence.answers.get(other) == (old @evidence).answers.get(other)
    }
  }

  claim @evidence.sites == (old @evidence).sites and @evidence.codes == (old @evidence).codes

  var evidence = @evidence
  evidence.answers.retain((asked, _) => asked != question)
  self = Diagnosis.of(evidence)
}
