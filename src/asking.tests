import ./sketches { question }

fn leads_of(text: Str) -> List<(Lead, Lead)> {
  forks(question(text)).map(fork => (fork.if_so, fork.if_not))
}

const met = Lead.outcome(true)
const unmet = Lead.outcome(false)

test "an and stops at a part that fails, and an or at one that holds" {
  expect leads_of("1") == [(met, unmet)]
  expect leads_of("1 and 2") == [(:part(1), unmet), (met, unmet)]
  expect leads_of("1 or 2") == [(met, :part(1)), (met, unmet)]
}

test "the rest of a bracket is skipped once its outcome is known" {
  expect leads_of("( 1 or 2 ) and ( 3 or 4 )")
    == [(:part(2), :part(1)), (:part(2), unmet), (met, :part(3)), (met, unmet)]
}

test "a question needs a word between its parts, and brackets where the words differ" {
  expect is_well_formed(question(each("1", "1 or 2 or 3", "( ( 1 or 2 ) and 3 ) or 4")))
  for text in ["", "1 2", "1 and", "or 1", "1 and 2 or 3", "( 1 or 2", "1 or 2 )", "1 or ( )"] {
    expect not is_well_formed(question(text))
  }
}
