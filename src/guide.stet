// Chooses the next question to ask the technician.
import big { Nat }
import ./arrangement { Question }
import ./remaining { Remaining }

// `ruled_out` is how many arrangements the question's less helpful answer would rule out.
data Candidate { question: Question, ruled_out: Nat }

// Questions about sites come first, since one about a device means following the chain's traces.
// Among those, the best is the one that comes closest to halving the arrangements.
fn Candidate.is_better_than(self, other: Candidate) -> Bool {
  is_about_site = @question is :has_device(_)
  if is_about_site != (other.question is :has_device(_)) { return is_about_site }
  @ruled_out.compare(other.ruled_out) > 0
}

// Returns none if no question, apart from those that were skipped, could rule anything out.
pub fn next_question(remaining: Remaining, skipped: Set<Question>) -> Question? {
  total = remaining.count()
  var best: Candidate? = none
  for question, yes in remaining.yes_counts() {
    no = total.checked_sub(yes) else panic("the arrangements that say yes are among the total")
    if no.is_zero() or skipped.has(question) { continue }

    candidate = Candidate { question, ruled_out: if yes.compare(no) < 0 { yes } else { no } }
    if best is some(so_far) and not candidate.is_better_than(so_far) { continue }
    best = candidate
  }

  best?.question
}
