// Works out which action a sentence asks for.
import ./body { Reshaping }
import ./parts { Part }
import ./sentence { Confusion, Noun, Sentence }
import ./turn { Action }

// Asks the question if the noun is missing.
pub fn part_named(noun: Noun?, question: Str) -> Part {
  match noun {
    some(:part(part)) => part
    some(_) => fail Confusion { reply: "That's not something that you can get your hands round." }
    none => fail Confusion { reply: question }
  }
}

fn only_object(said: Sentence, question: Str) -> Part {
  if said.objects.count(noun => noun is :part(_)) > 1 {
    fail Confusion { reply: "One thing at a time." }
  }

  part_named(said.objects.first(), question)
}

pub fn get(said: Sentence) -> Action { :pick_up(only_object(said, "Take what?")) }

pub fn drop(said: Sentence) -> Action { :drop(only_object(said, "Drop what?")) }

pub fn tread(said: Sentence) -> Action { :tread_in(only_object(said, "Stand on what?")) }

pub fn reshape(said: Sentence, reshaping: Reshaping) -> Action {
  :reshape(only_object(said, "What do you want to {reshaping.name}?"), reshaping)
}
