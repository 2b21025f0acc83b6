// The last check before an action is played: that it accounts for all that the player said. Asking
// again is free, but a wrong guess takes a minute and may spoil something.
import ./parts { Part }
import ./passers { Passer }
import ./sentence { Confusion, Landmark, Noun, Sentence }
import ./turn { Action }

// Fails with a Confusion if the action would pass over something in the sentence.
pub fn confirm(said: Sentence, action: Action) {
  // Every part that's named has a share in the action. Waiting for what a passer brings counts.
  claim if succeeds {
    every part: Part {
      if said.objects.has(:part(part)) or said.instrument == :part(part) {
        handles(action, part) or (action is :wait and is_cargo(part))
      }
    }
  }

  if said.objects.first_where(noun => not has_role(action, noun)) is some(noun) { fail stray(noun) }

  // Anything can be done with your hands.
  if said.instrument is some(noun) and noun != :landmark(:me) and not has_role(action, noun) {
    fail stray(noun)
  }
}

// The same for a command such as UNDO, which takes no noun.
pub fn confirm_bare(said: Sentence) {
  claim succeeds == (said.objects.is_empty() and said.instrument is none)

  if (said.objects.first() else said.instrument) is some(noun) { fail stray(noun) }
}

fn stray(noun: Noun) -> Confusion {
  what = match noun {
    :part(part) => "the {part.label}"
    :passer(passer) => "the {passer.name}"
    :landmark(:me) => "your own person"
    :landmark(landmark) => "the {landmark.name}"
  }

  Confusion { reply: "I don't see where {what} comes into that. Type HELP for ways to put it." }
}

fn has_role(action: Action, noun: Noun) -> Bool {
  match noun {
    :part(part) => handles(action, part) or (action is :wait and is_cargo(part))
    :landmark(landmark) => goes_with(action, landmark)
    :passer(passer) => match action {
      :wait => true
      :pick_up(part) | :fetch(part, _) => passer.cargo == part
      :haul(:tractor, _) => passer is :tractor
      else => false
    }
  }
}

fn handles(action: Action, part: Part) -> Bool {
  match action {
    :wait | :struggle | :give_up => false
    :pick_up(a) | :drop(a) | :tread_in(a) | :reshape(a, _) | :reverse(a) => part == a
    :dismantle(a) | :lever(a) | :haul(_, a) => part == a
    :join(a, b, _) | :fetch(a, b) => part == a or part == b
    :lash(a, b, cord) => part == a or part == b or part == cord
    :untie(a, from) => part == a or from == part
    :dig(tool) => tool == part
  }
}

fn is_cargo(part: Part) -> Bool { Passer.all.any(passer => passer.cargo == part) }

// As in "dig round the boot", or "pull myself out of the mud".
table goes_with(action: Action, landmark: Landmark) -> Bool {
  :wait                             | :mud or :field                 => true
  :pick_up(_) or :fetch(_, _)       | :mud or :field or :me          => true
  :drop(_)                          | :mud                           => true
  :tread_in(_)                      | :mud or :boot                  => true
  :dig(_) or :struggle or :lever(_) | :mud or :boot or :me or :field => true
  :haul(_, _)                       | :mud or :boot or :me or :field => true
  :haul(:gate, _)                   | :gate                          => true
  _                                 | _                              => false
}
