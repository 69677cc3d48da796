// Chooses the next question to ask the technician, and the next test point to probe.
import big { Nat }
import ./arrangement { Question, is_open, is_worth_probing }
import ./bill { TestPoint }
import ./remaining { Remaining }

// `ruled_out` is how many arrangements the question's less helpful answer would rule out.
data Candidate { question: Question, ruled_out: Nat }

// Questions about sites come first, since one about a device means following the chain's traces.
// Among those, the best is the one that comes closest to halving the arrangements.
fn Candidate.is_better_than(self, other: Candidate) -> Bool {
  is_about_site = @question is :has_device(_)
  if is_about_site != (other.question is :has_device(_)) { return is_about_site }
  @ruled_out.compare(other.ruled_out) > 0
}

// Returns none if no question, apart from those that were skipped, could rule anything out.
pub fn next_question(remaining: Remaining, skipped: Set<Question>) -> Question? {
  spec evidence = remaining.evidence()

  // Each question rules something out, whatever its answer, and the questions only stop when no
  // other would.
  claim if result is some(question) { is_open(evidence, question) and not skipped.has(question) }
  claim if result is none {
    every question: Question { skipped.has(question) or not is_open(evidence, question) }
  }

  // The questions come to an end: each is about a site or a device that there is, and is new.
  claim if result is some(question) { not evidence.answers.has(question) }
  claim if result is some(:has_device(site)) { site < evidence.sites.size }
  claim if result is some(:is_listed(device)) { device < evidence.codes.size }

  total = remaining.count()
  denied = remaining.denied_questions()
  var best: Candidate? = none
  for question, yes in remaining.yes_counts() {
    if not denied.has(question) or skipped.has(question) { continue }
    no = total.checked_sub(yes) else panic("the arrangements that say yes are among the total")

    candidate = Candidate { question, ruled_out: if yes.compare(no) < 0 { yes } else { no } }
    if best is some(so_far) and not candidate.is_better_than(so_far) { continue }
    best = candidate
  }

  best?.question
}

// Returns the one of these points whose worst outcome keeps the fewest arrangements, or none if
// that would keep them all. Ties go to the first.
pub fn next_point(remaining: Remaining, points: [TestPoint]) -> TestPoint? {
  spec evidence = remaining.evidence()

  // Each probe rules something out, whatever it sees. They come to an end, since each is new.
  claim if result is some(point) {
    points.has(point) and is_worth_probing(evidence, point) and not evidence.probes.has(point)
  }

  if points.is_empty() { return none }  // Counting takes a pass over every step.
  kept = remaining.most_kept(points)
  var best = 0
  for at, count in kept {
    if count.compare(kept[best]) < 0 { best = at }
  }

  if remaining.disagree_at(points[best]) { points[best] } else { none }
}
