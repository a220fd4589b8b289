// What a step asks: one diamond's question, or several with "and" or "or" between them.
import ./chart { Id }

// Holds when the diamond's question gets this answer.
pub data Test { diamond: Id, answer: Bool }

// `both` is "and", `either` is "or", and the last two are brackets.
pub type Term = part(Test) | both | either | open | close

// The terms are in the order that they're written.
pub data Question { terms: List<Term> }

pub fn Question.of(test: Test) -> Question { Question { terms: [:part(test)] } }

pub fn Question.parts(self) -> List<Test> {
  @terms.filter_map(term => if term is :part(test) { test } else { none })
}

// The first part's answer is what the whole question counts as: a yes, or a no.
pub fn Question.first(self) -> Test {
  for term in @terms {
    if term is :part(test) { return test }
  }

  panic("a question has a part")
}
