// Charts that tests in several files use.
import ./drawing { Drawing }
import ./sketches { at, drawn, in_a_column }

pub fn a_loop() -> Drawing { drawn("Q?A,. A>Q", [at(0, 0), at(0, 1), at(0, 2), at(1, 1)]) }

pub fn a_tangle() -> Drawing {
  drawn("P?Q,B Q?A,. A>B B>Q", [at(0, 0), at(0, 1), at(0, 2), at(0, 3), at(0, 4), at(-1, 2)])
}

// A column of so many actions, labeled from b1.
pub fn actions_in_a_column(count: Size) -> Drawing {
  names = List.filled_by(count, id => "b{id + 1}>{if id + 1 < count { "b{id + 2}" } else { "-" }}")
  in_a_column(names.join(" "))
}

// The diamonds q1 to q200, which ask one question with "or", and then "match" and "done".
pub fn a_question_of_200_parts() -> Drawing {
  names = List.filled_by(200, id => "q{id + 1}?match,{if id < 199 { "q{id + 2}" } else { "done" }}")
  in_a_column(names.join(" ") + " match>done done>.")
}

// Two diamonds that are joined into one question.
pub const joined_rain = "Rain?Umbrella,Coat Umbrella?Take,Coat Take>Out Coat>Out Out>."

// An action between the two keeps them apart, so the box that they share makes a tangle.
pub const tangled_rain = "Rain?Look,Coat Look>Umbrella Umbrella?Take,Coat Take>Out Coat>Out Out>."

pub const cash_machine_that_may_refuse = "Ok?Menu,Card Menu>Ask Ask>Cancel Cancel?Menu,Enough Enough?Pay,Ask Pay>Done Done?Card,Menu Card>."
