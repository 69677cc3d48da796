// The evidence about the board on the bench, with the arrangements that it leaves.
import ./arrangement { Evidence, Question, Step, fits }
import ./bill { Site, TestPoint }
import ./reading { Code }
import ./remaining { Remaining }

// What an answer is about. A probe counts as an answer.
pub type Topic = question(Question) | point(TestPoint)

// `topics` has the oldest answer's first.
pub type Diagnosis {
  pub readonly evidence: Evidence,
  pub readonly remaining: Remaining?,
  pub readonly topics: List<Topic>,
}
  // What remains is never out of date with the answers.
  claim if @remaining is some(remaining) { identical(remaining.evidence(), @evidence) }
  claim if @remaining is none {
    every steps: List<Step> { not fits(@evidence, steps) }
  }

  // No answer counts that isn't listed, and none is listed that doesn't count.
  claim every question: Question {
    @topics.has(:question(question)) == @evidence.answers.has(question)
  }
  claim every point: TestPoint { @topics.has(:point(point)) == @evidence.probes.has(point) }

// Whether the reading, and the answers on all other topics, are the same in both.
pub spec fn differ_only_on(topic: Topic, earlier: Evidence, later: Evidence) -> Bool {
  later.sites == earlier.sites
    and later.codes == earlier.codes
    and (every other: Question {
      if topic != :question(other) { later.answers.get(other) == earlier.answers.get(other) }
    })
    and every other: TestPoint {
      if topic != :point(other) { later.probes.get(other) == earlier.probes.get(other) }
    }
}

pub fn Diagnosis.new(take sites: List<Site>, take codes: List<Code>) -> Diagnosis {
  Diagnosis.of(Evidence { sites, codes }, [])
}

fn Diagnosis.of(take evidence: Evidence, take topics: List<Topic>) -> Diagnosis {
  proved require every question: Question {
    topics.has(:question(question)) == evidence.answers.has(question)
  }

  proved require every point: TestPoint { topics.has(:point(point)) == evidence.probes.has(point) }

  Diagnosis { remaining: Remaining.of(evidence), evidence, topics }
}

fn Diagnosis.topics_but(self, topic: Topic) -> List<Topic> {
  @topics.filter(other => other != topic)
}

// Records an answer, in place of any earlier one to the same question.
pub fn Diagnosis.answer(edit self, question: Question, is_yes: Bool) {
  claim @evidence.answers.get(question) == is_yes
  claim differ_only_on(:question(question), old @evidence, @evidence)

  var evidence = @evidence
  evidence.answers[question] = is_yes
  topic = Topic.question(question)
  self = Diagnosis.of(evidence, @topics_but(topic) + [topic])
}

// Records how many devices a point sees, in place of any earlier probe there.
pub fn Diagnosis.record_probe(edit self, point: TestPoint, seen: Size) {
  claim @evidence.probes.get(point) == seen
  claim differ_only_on(:point(point), old @evidence, @evidence)

  var evidence = @evidence
  evidence.probes[point] = seen
  topic = Topic.point(point)
  self = Diagnosis.of(evidence, @topics_but(topic) + [topic])
}

pub fn Diagnosis.withdraw(edit self, topic: Topic) {
  claim if topic is :question(question) { not @evidence.answers.has(question) }
  claim if topic is :point(point) { not @evidence.probes.has(point) }
  claim differ_only_on(topic, old @evidence, @evidence)

  var evidence = @evidence
  match topic {
    :question(question) => _ = evidence.answers.swap_remove(question)
    :point(point) => _ = evidence.probes.swap_remove(point)
  }

  self = Diagnosis.of(evidence, @topics_but(topic))
}
