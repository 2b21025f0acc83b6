// Turns a typed line into a verb and its nouns. It knows words, but nothing of what they do.
import ./parts { Part }
import ./passers { Passer }
import ./weather { Weather }

pub table Verb | words: Str {
  look         | "look l examine x inspect read search"
  inventory    | "inventory inv i pockets"
  weather      | "weather"
  help         | "help commands verbs"
  quit         | "quit q exit"
  walk         | "walk go step run jump climb leave north south east west n s e w"
  wait         | "wait z rest"
  get          | "take get grab pick hook catch snag fetch fish reach lasso"
  use          | "use"
  throw        | "throw cast swing"
  drop         | "drop lay discard"
  tread        | "stand tread stamp trample"
  bend         | "bend loop curl"
  straighten   | "straighten unbend unloop unroll unfold flatten"
  roll         | "roll"
  extend       | "extend open lengthen stretch"
  collapse     | "collapse close shorten retract fold"
  tie          | "tie knot lash bind"
  wedge        | "wedge jam insert stick slot shove"
  put          | "put place"
  twist        | "twist wind wrap"
  join         | "join attach fasten fix connect combine add"
  reverse      | "reverse turn flip swap"
  untie        | "untie unfasten detach remove unwedge untwist unwind separate"
  dismantle    | "dismantle disassemble"
  dig          | "dig scoop shovel"
  pull         | "pull haul heave tug drag struggle free lift"
  push         | "push"
  lever        | "lever prise pry prize"
  give_up      | "surrender"
  again        | "again g repeat"
  undo         | "undo oops"
  hint         | "hint hints clue think"
  shout        | "shout call yell scream cry whistle wave sing pray swear"
  eat          | "eat taste"
  wear         | "wear don"
  make         | "make build craft invent"
}

pub table Landmark | words: Str {
  boot             | "boot boots foot leg"
  mud              | "mud ground"
  gate             | "gate post"
  church           | "church tower steeple"
  field            | "field tussock tussocks grass"
  me               | "me myself self hand hands arm fingers"
}

// A word that stands for whichever thing is of that kind. One that `is_whole` may be a contraption.
pub table Kind | words: Str    | is_whole: Bool {
  contraption  | "contraption" | true
  tool         | "tool"        | true
  line         | "line rope"   | true
  pole         | "pole lever"  | true
  hook         | "hook"        | false
  loop         | "loop noose"  | false
  tube         | "tube"        | false
}

pub type Noun = part(Part) | landmark(Landmark) | passer(Passer)

// `instrument` is the noun after "with", and `objects` are the others, in the order typed.
// `small_words` are those such as "back" and "under", which can change what a verb means.
// `odd_word` is the first word of a walk that's neither a noun nor a way to go.
pub data Sentence {
  verb: Verb,
  objects: List<Noun> = [],
  instrument: Noun? = none,
  small_words: List<Text> = [],
  odd_word: Text? = none,
}

pub fn Sentence.says(self, word: Str) -> Bool { @small_words.any(said => said == word) }

// What "it", "with it", the word for each kind and names such as "belt-umbrella" mean at the
// moment. references.stet works that out.
pub data Context {
  it: Noun? = none,
  with_it: Noun? = none,
  kinds: Map<Kind, Part> = Map(),
  contraptions: Map<Text, Part> = Map(),
}

// The line can't be acted on. The reply says why. If some weather would make that reply untrue or
// bad advice, `except_in` has another for that weather.
pub data Confusion { reply: Text, except_in: (Weather, Text)? = none }

pub fn Confusion.reply_in(self, weather: Weather) -> Text {
  if @except_in is some((exception, reply)) and exception == weather { reply } else { @reply }
}

const filler = "the a an my your some this that at of end tip please free muddy hooked looped straightened rolled extended"
const small_words = "to on onto in into inside from off out up down over round around and through together apart under against for back again towards"

pub fn is_among(word: Str, words: Str) -> Bool { words.words().has(word) }

fn verb_for(word: Str) -> Verb? { Verb.all.first_where(verb => is_among(word, verb.words)) }

fn kind_for(word: Str) -> Kind? { Kind.all.first_where(kind => is_among(word, kind.words)) }

fn noun_called(word: Str) -> Noun? {
  for part in Part.all {
    if is_among(word, part.words) { return :part(part) }
  }

  for landmark in Landmark.all {
    if is_among(word, landmark.words) { return :landmark(landmark) }
  }

  for passer in Passer.all {
    if is_among(word, passer.words) { return :passer(passer) }
  }

  none
}

// `meaning_of_it` is whichever of the context's two applies where the word stands.
fn noun_for(word: Str, meaning_of_it: Noun?, context: Context) -> Noun {
  if noun_called(word) is some(noun) { return noun }
  if context.contraptions.get(word) is some(handle) { return :part(handle) }
  if word == "it" or word == "them" { return meaning_of_it else fail unclear(word) }
  kind = kind_for(word) else fail Confusion { reply: "I don't know the word \"{word}\"." }
  :part(context.kinds.get(kind) else fail unclear(word))
}

fn unclear(word: Str) -> Confusion {
  Confusion { reply: "I'm not sure what you mean by \"{word}\"." }
}

// Phrases that are read as one word. One with spaces round it has to be whole words, so "tow
// barrel" stays as it is, where "boot laces" becomes "bootlaces".
const rewordings: List<(Text, Text)> = [
  ("boot lace", "bootlace"),
  ("give up", "surrender"),
  ("take off", "remove"),
  (" tow bar ", " towbar "),
]

fn with_phrases_joined(take text: Text) -> Text {
  for (phrase, wording) in rewordings {
    // A loose hyphen, as in "tow - bar", leaves a wide gap, and the line's ends have none.
    if phrase.starts_with(" ") { text = " {text.words().list().join(" ")} " }

    // Two matches may share a space, and then one pass doesn't get both.
    while text.contains(phrase) { text = text.replace(phrase, wording) }
  }

  text
}

fn words_of(line: Str, context: Context) -> List<Text> {
  var plain = ""
  for letter in line.lower_ascii().replace("'s", "").chars {
    is_gap = letter.is_unsafe_to_print() or letter is '.' | ',' | '!' | '?' | ';' | '"'
    plain.push_char(if is_gap { ' ' } else { letter })
  }

  with_phrases_joined(with_names_whole(plain, context)).words().map(word => copy word)
}

// A hyphen is a gap, except in "belt-umbrella contraption", which becomes one word.
fn with_names_whole(line: Str, context: Context) -> Text {
  var words = List<Text>(), follows_name = false
  for word in line.words() {
    is_name = context.contraptions.has(word)
    if is_name {
      words.push(word)
    } else if not (follows_name and word == "contraption") {
      words.push(word.replace("-", " "))
    }

    follows_name = is_name
  }

  words.join(" ")
}

table can_make(verb: Verb, kind: Kind) -> Bool {
  :bend | :hook or :loop or :tube => true
  :roll | :tube                   => true
  :tie  | :loop                   => true
  _     | _                       => false
}

// In "bend the hanger into a hook" and "tie a loop in the belt", the shape isn't a second object.
fn without_resulting_shape(words: [Text], verb: Verb) -> List<Text> {
  into = words.find_where(word => word == "into" or word == "in")
  var kept = List<Text>()
  for at, word in words {
    is_result = words.get(at - 1) == "a" or (into is some(place) and at >= place - 1)
    if not (is_result and kind_for(word) is some(kind) and can_make(verb, kind)) { kept.push(word) }
  }

  kept
}

// "Use the stick to lever the boot" becomes "lever the boot with the stick". This is none for a
// line of any other form.
fn with_real_verb_first(words: [Text]) -> List<Text>? {
  if words.first() != "use" { return none }
  to = try words.find("to")
  if to + 1 == words.size or verb_for(words[to + 1]) is none { return none }
  words[to + 1..] + ["with"] + words[1..to]
}

// "On the plank" is, but "onto the grass" isn't.
fn is_onto_a_thing(words: [Text]) -> Bool {
  name = words.find_where(word => not is_among(word, small_words) and not is_among(word, filler))
  is_onto = words[..name else words.size].any(word => is_among(word, "on onto"))
  is_a_place = name is some(at) and noun_called(words[at]) is some(:landmark(_))
  is_onto and not is_a_place
}

// The first word's verb, unless the rest makes another of it, as in "step on", "put on" and "take
// apart".
fn verb_of(first: Str, rest: [Text]) -> Verb {
  verb = verb_for(first)
    else fail Confusion { reply: "I don't know how to \"{first}\". Type HELP for what I do know." }

  match verb {
    :walk if first == "step" and is_onto_a_thing(rest) => :tread
    :put if rest.first() == "on" or rest.last() == "on" => :wear
    :get | :pull | :lever | :untie if rest.has("apart") => :dismantle
    else => verb
  }
}

const ways_to_walk =
  "to towards out from away over through across home christening north south east west n s e w"

// In "leave this", it isn't the field that's left.
fn suits_a_walk(word: Str) -> Bool {
  is_among(word, ways_to_walk) or (is_among(word, filler) and not is_among(word, "this that"))
}

// While you're stuck, you may try to walk anywhere, in any words. But "go and get the hat" may not
// be about walking, so what doesn't belong is kept, to be checked before a walk can end the game.
fn walking(words: [Text]) -> Sentence {
  var sentence = Sentence { verb: :walk }
  for word in words {
    match noun_called(word) {
      some(:landmark(_)) => {}
      some(noun) => sentence.objects.push(noun)
      none => if sentence.odd_word is none and not suits_a_walk(word) { sentence.odd_word = word }
    }
  }

  sentence
}

// Reads the nouns and the small words that follow a verb.
fn with_nouns(verb: Verb, words: [Text], context: Context) -> Sentence {
  // In "pull that", it isn't the boot that's meant.
  if words.last() is some(last) and is_among(last, "this that") and verb is not :undo | :again {
    fail unclear(last)
  }

  mentions_tip = words.has("tip")
  var sentence = Sentence { verb }, is_after_with = false, previous: Noun? = none
  for word in without_resulting_shape(words, verb) {
    if word == "with" or word == "using" {
      is_after_with = true
      previous = none
    } else if is_among(word, small_words) {
      sentence.small_words.push_unique(word)
      previous = none
    } else if not is_among(word, filler) {
      // "The contraption" stands for its handle, which is the wrong end to tie something to.
      is_whole = kind_for(word)?.is_whole == true or context.contraptions.has(word)
      if mentions_tip and not is_after_with and is_whole { fail unclear("tip") }

      noun = noun_for(word, if is_after_with { context.with_it } else { context.it }, context)
      if previous == noun { continue }  // "Cake tin" names the tin twice.
      previous = noun
      if not is_after_with {
        sentence.objects.push(noun)
      } else if sentence.instrument is none {
        sentence.instrument = noun
      } else {
        fail Confusion { reply: "One tool at a time. To use two things, fasten them together." }
      }
    }
  }

  if is_after_with and sentence.instrument is none { fail Confusion { reply: "With what?" } }
  sentence
}

fn sentence_of(words: [Text], context: Context) -> Sentence {
  first = words.first() else fail Confusion { reply: "The mud waits. Type HELP for some ideas." }
  verb = verb_of(first, words[1..])
  match verb {
    :make | :shout => Sentence { verb }  // The rest of the line makes no difference.
    :walk => walking(words[1..])
    else => with_nouns(verb, words[1..], context)
  }
}

pub fn parse(line: Str, context: Context) -> Sentence {
  words = words_of(line, context)
  reworded = with_real_verb_first(words) else return sentence_of(words, context)

  // The "with" isn't the player's own, so in "use it to dig", "it" has its plain meaning.
  sentence_of(reworded, Context { ..context, with_it: context.it })
}
