// Which faults all of the remaining arrangements have, and which only some have.
part of remaining

// `certain` has the faults that every remaining arrangement has, and `possible` has those that only
// some of them have.
pub data Verdict { certain: List<Fault>, possible: List<Fault> }

pub fn Verdict.is_ambiguous(self) -> Bool { not @possible.is_empty() }

pub fn Remaining.verdict(self) -> Verdict {
  // A fault is named just when every remaining arrangement has it.
  claim every fault: Fault { result.certain.has(fault) == all_have(@evidence(), fault) }

  // The result is ambiguous just when they disagree, and it has each fault that they disagree on.
  claim every fault: Fault {
    result.possible.has(fault) == is_in_doubt(@evidence(), fault)
  }

  claim result.is_ambiguous() == any fault: Fault { is_in_doubt(@evidence(), fault) }

  // These are the limits on blame, which the printed result relies on.
  claim every fault in result.certain { is_confirmed(@evidence(), fault) }
  claim every fault in result.certain {
    every lost: Size {
      if has_only_lost(@evidence(), lost) { fault == :missing(lost) or fault == :silent(lost) }
    }
  }

  first = @get(Nat.zero()) else panic("at least one arrangement remains")
  certain = @unanimous_among(@evidence().faults_in(first))
  possible = Set.of(@evidence().faults_in(@steps)).difference(Set.of(certain)).keys()

  // What the code found about the steps is what the claims say about whole arrangements.
  prove every fault: Fault {
    certain.has(fault) == (has_fault(@evidence(), first, fault) and are_unanimous(self, fault))
  }

  prove every fault: Fault { certain.has(fault) == all_have(@evidence(), fault) } by {
    all_have_if_unanimous(self, first, fault)
  }

  prove every fault: Fault { possible.has(fault) == is_in_doubt(@evidence(), fault) } by {
    any_has_if_a_step_has(self, fault)
  }

  prove every fault in certain { is_confirmed(@evidence(), fault) } by {
    confirmed_if_unanimous(self, first, fault)
  }

  prove every fault in certain {
    every lost: Size {
      if has_only_lost(@evidence(), lost) { fault == :missing(lost) or fault == :silent(lost) }
    }
  } by {
    blames_only_the_lost(@evidence(), first, lost, fault)
  }

  // This is the fault that shows why an ambiguous result is so.
  prove if possible.first() is some(fault) { is_in_doubt(@evidence(), fault) }

  Verdict { certain, possible }
}

fn Remaining.unanimous_among(self, faults: [Fault]) -> List<Fault> {
  claim every fault: Fault {
    result.has(fault) == (faults.has(fault) and are_unanimous(self, fault))
  }

  attributions = @attributions()
  faults.filter(fault => @is_unanimous(attributions, fault))
}

// Whether each step that accounts for the fault's site or device has that fault.
fn Remaining.is_unanimous(self, attributions: Set<Attribution>, fault: Fault) -> Bool {
  proved require every attribution: Attribution {
    attributions.has(attribution) == any_attributes(@evidence(), @steps, attribution)
  }

  claim result == are_unanimous(self, fault)

  prove every step in @steps {
    if step.answer_to(fault.question()) is not none {
      attributions.has(Attribution.of(fault.question(), @evidence().fault_at(step)))
    }
  }

  attributions.all(
    attribution => attribution.question != fault.question() or attribution.fault == fault
  )
}

// The fault, if any, that a step blames on the question's site or device.
data Attribution { question: Question, fault: Fault? }

fn Attribution.of(question: Question, fault: Fault?) -> Attribution {
  Attribution { question, fault: if fault?.question() == question { fault } else { none } }
}

// There are only a few for each site and device, however many steps there are.
fn Remaining.attributions(self) -> Set<Attribution> {
  claim every attribution: Attribution {
    result.has(attribution) == any_attributes(@evidence(), @steps, attribution)
  }

  var attributions = Set<Attribution>()
  for step in @steps {
    fault = @evidence().fault_at(step)
    for question in step.from.questions() {
      if step.answer_to(question) is not none { attributions.add(Attribution.of(question, fault)) }
    }
  }

  attributions
}

spec fn any_attributes(evidence: Evidence, steps: [Step], attribution: Attribution) -> Bool {
  any step in steps {
    step.answer_to(attribution.question) is not none
      and evidence.has_room_for(step)
      and Attribution.of(attribution.question, evidence.fault_at(step)) == attribution
  }
}
