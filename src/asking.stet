// How a written question is asked: from left to right, skipping any part that can no longer change
// the outcome. It shares nothing with the code that puts questions together.
import ./chart { Arrow, exit_for }
import ./questions { Question, Term, Test }

// What an answer leads to: the part at this position, or the whole question's outcome.
pub type Lead = part(Size) | outcome(holds: Bool)

pub data Fork { test: Test, if_so: Lead, if_not: Lead }

// Returns a fork for each part of a well-formed question, in order.
pub fn forks(question: Question) -> List<Fork> {
  count = question.parts().size

  // This works from the right. `leads` are those of the part or the bracket that ends here, and
  // `around` has those of the whole question and of each bracket that's around it.
  var leads = (Lead.outcome(true), Lead.outcome(false))
  var around: List<(Lead, Lead)> = [leads], found = List<Fork>()
  for term in reverse question.terms {
    next = Lead.part(count - found.size)
    match term {
      :part(test) => found.push(Fork { test, if_so: leads.0, if_not: leads.1 })
      :both => leads = (next, around[around.size - 1].1)
      :either => leads = (around[around.size - 1].0, next)
      :close => around.push(leads)
      :open => _ = around.pop()
    }
  }

  found.reversed()
}

// Returns each arrow that settles the question, and whether the question then holds.
pub fn outcomes(question: Question) -> List<(Arrow, Bool)> {
  var found = List<(Arrow, Bool)>()
  for fork in forks(question) {
    for (answer, lead) in [(fork.test.answer, fork.if_so), (not fork.test.answer, fork.if_not)] {
      :outcome(holds) = lead else continue
      found.push((Arrow { from: fork.test.diamond, exit: exit_for(answer) }, holds))
    }
  }

  found
}

// Returns whether parts take turns with "and" or "or", and matching brackets keep those two apart.
pub fn is_well_formed(question: Question) -> Bool {
  var wants_part = true, word: Term? = none, outer_words = List<Term?>()
  for term in question.terms {
    if wants_part != (term is :part(_) | :open) { return false }
    wants_part = term is :both | :either | :open
    match term {
      :part(_) => {}
      :both | :either => {
        if word is some(earlier) and earlier != term { return false }
        word = term
      }
      :open => outer_words.push(word.take())
      :close => word = outer_words.pop() else return false
    }
  }

  not wants_part and outer_words.is_empty()
}
