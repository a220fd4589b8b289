// Shows that a question's words read back as its terms, by taking them off the front one at a time.
part of sense

pub spec fn term_words(term: Term, chart: Chart) -> [u8] { words_for(sense_of_term(term, chart)) }

pub spec fn terms_words(terms: [Term], chart: Chart) -> [u8] {
  terms.flat_map(term => term_words(term, chart))
}

spec fn words_for(term: TermSense) -> [u8] {
  match term {
    :part(label, answer) => "“" + label + if answer { "” is yes" } else { "” is no" }
    :both => " and "
    :either => " or "
    :open => "("
    :close => ")"
  }
}

pub proof fn questions_read_back(question: Question, chart: Chart) {
  claim question_reads_as(terms_words(question.terms, chart), question, chart)

  if question.terms is [only] { lone_part_reads_back(sense_of_term(only, chart)) }

  if question.terms.all(term => not can_mislead(sense_of_term(term, chart))) {
    terms_read_back(question.terms, chart)
  }
}

proof fn lone_part_reads_back(term: TermSense) {
  claim if term is :part(_, _) { lone_part(words_for(term)) == term }
}

proof fn terms_read_back(terms: [Term], chart: Chart) {
  require terms.all(term => not can_mislead(sense_of_term(term, chart)))
  claim terms_in(terms_words(terms, chart)) == terms.map(term => sense_of_term(term, chart))

  if terms.is_empty() { return }
  rest = terms_words(terms[1..], chart)
  prove terms == [terms[0]] + terms[1..]
  first_term_reads_back(sense_of_term(terms[0], chart), rest)
  terms_read_back(terms[1..], chart)
}

proof fn first_term_reads_back(term: TermSense, rest: [u8]) {
  require not can_mislead(term)
  claim first_term(words_for(term) + rest) == (term, rest)

  if term is :part(label, answer) {
    label_end_is_found(label, (if answer { "yes" } else { "no" }) + rest)
  }
}

proof fn label_end_is_found(label: [u8], rest: [u8]) {
  require not label.contains(label_end)
  claim (label + label_end + rest).find_bytes(label_end) == label.size

  words = label + label_end + rest
  prove appears_at(words, label_end, label.size)

  // It can't begin in the label and end after it, since its first byte is unlike its others.
  prove every at in 0..label.size { not appears_at(words, label_end, at) }
}
