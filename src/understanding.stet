// The last check before an action is played: that it accounts for all that the player said. Asking
// again is free, but a wrong guess takes a minute and may spoil something.
import ./levering
import ./parts { Part }
import ./passers { Passer, bringer_of }
import ./sentence { Confusion, Landmark, Noun, Sentence, is_among }
import ./things { Stock, Thing }
import ./turn { Action }

// Fails with a Confusion if the action would pass over something in the sentence.
pub fn confirm(said: Sentence, action: Action, stock: Stock) {
  // Every part that's named has a share in the action. Waiting for what a passer brings counts.
  claim if succeeds {
    every part: Part {
      if said.objects.has(:part(part)) or said.instrument == :part(part) {
        handles(action, part) or (action is :wait and any passer: Passer { passer.cargo == part })
      }
    }
  }

  // Nothing is taken from a passer that doesn't have it.
  claim if succeeds and action is :pick_up(part) | :fetch(part, _) {
    every passer: Passer {
      if said.objects.has(:passer(passer)) { stock.place_of(part) == :passing(passer) }
    }
  }

  if said.objects.first_where(noun => not has_role(action, noun, stock)) is some(noun) {
    fail stray(noun)
  }

  // Anything can be done with your hands.
  if said.instrument is some(noun)
      and noun != :landmark(:me)
      and not has_role(action, noun, stock) {
    fail stray(noun)
  }

  misfit = said.odd_word else said.small_words.first_where(word => not fits(word, said, action))
  if misfit is some(word) {
    fail Confusion { reply: "I followed all of that but \"{word}\". Type HELP for ways to put it." }
  }

  if action is :join(_, _, _) | :lash(_, _, _) and not asks_for_a_joint(said) {
    fail Confusion { reply: "One thing at a time. To fasten them, say TOGETHER." }
  }

  // Putting something to the boot only means levering if it's good for nothing else there.
  is_guess = said.verb is not :lever | :again
  if is_guess and action is :lever(tool) and not is_just_a_lever(stock.thing(tool)) {
    fail Confusion {
      reply: "Say which: STAND ON it, DIG WITH it or LEVER WITH it.",
      except_in: (:frost, "Say which: STAND ON it or LEVER WITH it."),
    }
  }
}

const linking_words = "to on onto in into inside round around through against under over"

// A verb such as "put" or "bend" has a meaning of its own, which a list of two things doesn't
// change.
fn asks_for_a_joint(said: Sentence) -> Bool {
  if said.verb is :tie | :wedge | :twist | :join { return true }
  if said.objects.size < 2 or said.says("together") { return true }
  not said.says("and") and said.small_words.any(word => is_among(word, linking_words))
}

fn is_just_a_lever(thing: Thing) -> Bool {
  tool = thing.tool()
  tool.stiffness() > 0 and thing.footing() == 0 and levering.scoop(tool) is none
}

// The same for a command such as UNDO, which takes no noun.
pub fn confirm_bare(said: Sentence) {
  claim succeeds == (said.objects.is_empty() and said.instrument is none)

  if (said.objects.first() else said.instrument) is some(noun) { fail stray(noun) }
}

fn stray(noun: Noun) -> Confusion {
  what = match noun {
    :part(part) => "the {part.label}"
    :passer(passer) => "the {passer.name}"
    :landmark(:me) => "your own person"
    :landmark(landmark) => "the {landmark.name}"
  }

  Confusion { reply: "I don't see where {what} comes into that. Type HELP for ways to put it." }
}

fn has_role(action: Action, noun: Noun, stock: Stock) -> Bool {
  match noun {
    :part(part) => handles(action, part) or (action is :wait and bringer_of(part) is not none)
    :landmark(landmark) => goes_with(action, landmark)
    :passer(passer) => match action {
      :wait => true
      :wait_for(awaited) => passer == awaited
      :pick_up(part) | :fetch(part, _) => stock.thing(part).place == :passing(passer)
      :haul(:tractor, _) => passer is :tractor
      else => false
    }
  }
}

fn handles(action: Action, part: Part) -> Bool {
  match action {
    :wait | :struggle | :give_up => false
    :wait_for(passer) => passer.cargo == part
    :pick_up(a) | :drop(a) | :tread_in(a) | :reshape(a, _) | :reverse(a) => part == a
    :dismantle(a) | :lever(a) | :haul(_, a) => part == a
    :join(a, b, _) | :fetch(a, b) => part == a or part == b
    :lash(a, b, cord) => part == a or part == b or part == cord
    :untie(a, from) => part == a or from == part
    :dig(tool) => tool == part
  }
}

// As in "dig round the boot", or "pull myself out of the mud".
table goes_with(action: Action, landmark: Landmark) -> Bool {
  :wait or :wait_for(_)             | :mud or :field                 => true
  :pick_up(_) or :fetch(_, _)       | :mud or :field or :me          => true
  :drop(_)                          | :mud                           => true
  :tread_in(_)                      | :mud or :boot                  => true
  :dig(_) or :struggle or :lever(_) | :mud or :boot or :me or :field => true
  :haul(_, _)                       | :mud or :boot or :me or :field => true
  :haul(:gate, _)                   | :gate                          => true
  _                                 | _                              => false
}

fn fits(word: Str, said: Sentence, action: Action) -> Bool {
  // "Take the tin off the ground" picks it up, but "get off the tin" doesn't.
  if word == "off" and action is :pick_up(_) { return said.objects.size > 1 }
  word == "again" or is_among(word, small_words_for(action))
}

// A word is left out where it could mean another action, as in "roll it out" or "twist it off".
table small_words_for(action: Action) -> Str {
  :wait or :wait_for(_)            => "for in on round around"
  :pick_up(_)                      => "up out from for back towards"
  :fetch(_, _) or :haul(_, _)      => "up out from for back towards to on onto in into off over round around through against"
  :drop(_)                         => "down in into on onto back"
  :tread_in(_)                     => "on onto in into down up against back"
  :reshape(_, :bend)               => "in into up down over round around together"
  :reshape(_, :roll)               => "in into up back"
  :reshape(_, :straighten)         => "out up back"
  :reshape(_, :extend)             => "out up back"
  :reshape(_, :collapse)           => "up down in back"
  :join(_, _, _) or :lash(_, _, _) => "to on onto in into inside round around through against under over up down back and together"
  :reverse(_)                      => "round around over back"
  :untie(_, _)                     => "from off out and"
  :dismantle(_)                    => "apart"
  :dig(_)                          => "in into on out up down from round around under through"
  :struggle or :lever(_)           => "up out from on against under"
  :give_up                         => ""
}
