// How the answer to each question would divide the remaining arrangements.
part of remaining

// Returns how many arrangements would answer yes to each question, if any would.
pub fn Remaining.yes_counts(self) -> Map<Question, Nat> {
  claim every question: Question {
    result.has(question) == any_says(@evidence(), question, true)
  } by {
    any_says_if_a_step_says(self, question, true)
  }

  ways_to = @ways_to()
  var counts = Map<Question, Nat>()
  for at, step in @steps {
    invariant every question: Question {
      counts.has(question) == says(@steps[..at], question, true)
    }

    if step.move is :empty | :unlisted { continue }

    ways_through = ways_at(ways_to, step.from).mul(ways_at(@ways_from, step.to()))
    for question in step.from.questions() {
      if step.answer_to(question) == true { add_ways(edit counts, question, ways_through) }
    }
  }

  counts
}

// Returns the questions to which some arrangement would answer no.
pub fn Remaining.denied_questions(self) -> Set<Question> {
  claim every question: Question {
    result.has(question) == any_says(@evidence(), question, false)
  } by {
    any_says_if_a_step_says(self, question, false)
  }

  var denied = Set<Question>()
  for at, step in @steps {
    invariant every question: Question {
      denied.has(question) == says(@steps[..at], question, false)
    }

    for question in step.from.questions() {
      if step.answer_to(question) == false { denied.add(question) }
    }
  }

  denied
}
