// What a step asks: one diamond's question, or several with "and" or "or" between them.
import ./chart { Id }

// Holds when the diamond's question gets this answer.
pub data Test { diamond: Id, answer: Bool }

// `both` is "and", `either` is "or", and the last two are brackets.
pub type Term = part(Test) | both | either | open | close

// The terms are in the order that they're written.
pub data Question { terms: List<Term> }

pub fn Question.of(test: Test) -> Question { Question { terms: [:part(test)] } }

pub fn Question.parts(self) -> List<Test> {
  @terms.filter_map(term => if term is :part(test) { test } else { none })
}

// The first part's answer is what the whole question counts as: a yes, or a no.
pub fn Question.first(self) -> Test {
  for term in @terms {
    if term is :part(test) { return test }
  }

  panic("a question has a part")
}

// Returns the question that asks the same things, and holds just when this one doesn't.
pub fn Question.opposite(self) -> Question {
  terms = @terms.map(term => match term {
    :part(test) => Term.part(Test { ..test, answer: not test.answer })
    :both => :either
    :either => :both
    :open | :close => term
  })

  Question { terms }
}

// `word` is `both` or `either`.
pub fn Question.joined(self, word: Term, next: Question) -> Question {
  Question { terms: @beside(word) + [word] + next.beside(word) }
}

// Returns the terms, in brackets if their outermost word is the other one.
fn Question.beside(self, word: Term) -> List<Term> {
  var depth = 0
  for term in @terms {
    if term is :open { depth += 1 }
    if term is :close { depth -= 1 }
    if depth > 0 or term is not :both | :either { continue }
    return if term == word { @terms } else { [Term.open] + @terms + [Term.close] }
  }

  @terms
}
