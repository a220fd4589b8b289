// What a chart does when it's followed, and a proved way to tell that two charts do the same.
import ./chart { Chart, Id, Shape }

// What someone who follows a chart can notice. `stuck` is a diamond's missing exit.
pub spec type Event = did([u8]) | asked([u8]) | stopped | stuck

// Says that the charts do and ask the same things in the same order, and end in the same way,
// whatever the answers are and however far they're followed.
pub spec fn behave_alike(one: Chart, other: Chart) -> Bool {
  every answers: [Bool] {
    every limit: Int {
      events(one, 0, answers, limit) == events(other, 0, answers, limit)
    }
  }
}

// Follows the chart from a box, until it ends, the answers run out or `limit` boxes have been
// passed. The limit is there because a chart may go round for ever without asking anything.
pub spec fn events(chart: Chart, at: Id?, answers: [Bool], limit: Int) -> [Event] {
  decreases limit

  if limit <= 0 { return [] }
  id = at else return [:stopped]
  shape = chart.shapes.get(id) else return [:stuck]
  match shape.kind {
    :start => events(chart, shape.next, answers, limit - 1)
    :end => [:stopped]
    :action => [Event.did(shape.label.bytes)] + events(chart, shape.next, answers, limit - 1)
    :diamond => {
      asked = [Event.asked(shape.label.bytes)]
      answer = answers.first() else return asked
      exit = if answer { shape.yes } else { shape.no }
      if exit is none { return asked + [Event.stuck] }
      asked + events(chart, exit, answers[1..], limit - 1)
    }
  }
}

// Returns whether `unfolded` is `original` with its boxes renumbered, and perhaps with some of them
// repeated or left out. `origins` says which box of the original each one stands for, if any.
pub fn is_unfolding(unfolded: Chart, original: Chart, origins: [Id?]) -> Bool {
  claim if result { behave_alike(unfolded, original) }

  pairing = Pairing { unfolded, original, origins }
  if origins.size != unfolded.size() or origins[0] != 0 { return false }
  for id in 0..unfolded.size() {
    if not pairing.matches(id) { return false }
  }

  proof pairing_behaves_alike(pairing)
  true
}

data Pairing { unfolded: read Chart, original: read Chart, origins: [Id?] }

// Returns whether a box of the unfolded chart does what its origin does, and leads on in the same
// way.
fn Pairing.matches(self, id: Id) -> Bool {
  shape = @unfolded.shapes.get(id) else return false
  some(some(origin_id)) = @origins.get(id) else return true
  origin = @original.shapes.get(origin_id) else return false
  shape.kind == origin.kind and match shape.kind {
    :start => @leads_alike(shape.next, origin.next)
    :action => shape.label == origin.label and @leads_alike(shape.next, origin.next)
    :diamond => shape.label == origin.label
      and @answers_alike(shape.yes, origin.yes)
      and @answers_alike(shape.no, origin.no)
    :end => true
  }
}

fn Pairing.answers_alike(self, target: Id?, origin: Id?) -> Bool {
  (target is none) == (origin is none) and @leads_alike(target, origin)
}

fn Pairing.leads_alike(self, target: Id?, origin: Id?) -> Bool {
  if is_stop(@unfolded, target) and is_stop(@original, origin) { return true }
  target is some(id)
    and origin is not none
    and @origins.get(id) is some(paired)
    and paired == origin
}

fn is_stop(chart: Chart, target: Id?) -> Bool {
  id = target else return true
  chart.shapes.get(id) is some(shape) and shape.kind is :end
}

spec fn is_sound(pairing: Pairing) -> Bool {
  pairing.origins.size == pairing.unfolded.shapes.size
    and every id in 0..pairing.origins.size { pairing.matches(id) }
}

proof fn pairing_behaves_alike(pairing: Pairing) {
  require is_sound(pairing), pairing.origins[0] == 0
  claim behave_alike(pairing.unfolded, pairing.original)

  prove every answers: [Bool] {
    every limit: Int {
      events(pairing.unfolded, 0, answers, limit) == events(pairing.original, 0, answers, limit)
    }
  } by {
    paired_events_match(pairing, 0, 0, answers, limit)
  }
}

proof fn paired_events_match(pairing: Pairing, at: Id?, origin: Id?, answers: [Bool], limit: Int) {
  require is_sound(pairing), pairing.leads_alike(at, origin)
  claim events(pairing.unfolded, at, answers, limit)
    == events(pairing.original, origin, answers, limit)
  decreases limit

  if limit <= 0 or (is_stop(pairing.unfolded, at) and is_stop(pairing.original, origin)) { return }
  (some(id), some(origin_id)) = (at, origin) else return
  shape = pairing.unfolded.shapes[id]
  other = pairing.original.shapes[origin_id]
  if shape.kind is :start | :action {
    paired_events_match(pairing, shape.next, other.next, answers, limit - 1)
  } else if shape.kind is :diamond and answers.size > 0 {
    paired_events_match(pairing, shape.yes, other.yes, answers[1..], limit - 1)
    paired_events_match(pairing, shape.no, other.no, answers[1..], limit - 1)
  }
}
