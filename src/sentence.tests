import ./playing { play }

fn read(line: Str) -> Sentence { parse(line, Context {}) }

test "case, punctuation, small words and double names don't matter" {
  line = each("look tin", "  Look at the CAKE-TIN! ", "x my cake", "examine\ttin")
  expect read(line) == Sentence { verb: :look, objects: [:part(:tin)] }
}

test "a boot lace isn't a boot" {
  expect read("x boot lace").objects == [:part(:bootlace)]
  expect read("x boot").objects == [:landmark(:boot)]
}

test "the tow bar is the tractor, but neither of its words is" {
  expect read(
    each("x tow bar", "x the TOW-BAR", "x tow   bar!", "x tow - bar", "x tow bar tow bar")
  ).objects == [:passer(:tractor)]
  expect read(each("x tow", "x tow barrel", "x tow the bar")) fails Confusion {
    reply: "I don't know the word \"tow\".",
    ..,
  }

  expect read("x bar") fails Confusion { reply: "I don't know the word \"bar\".", .. }
}

test "the noun after \"with\" is the instrument" {
  expect read("look at hat with the tape measure")
    == Sentence { verb: :look, objects: [:part(:hat)], instrument: some(:part(:tape)) }
  expect read("look at hat with tape and belt") fails Confusion { .. }
}

test "\"it\" and \"the contraption\" come from the context" {
  context = Context { it: Noun.part(:hat), kinds: Map.of_pairs([(Kind.contraption, Part.belt)]) }
  expect parse("x it contraption", context).objects == [:part(:hat), :part(:belt)]
  expect read("x it") fails Confusion { reply: "I'm not sure what you mean by \"it\".", .. }
}

test "an unknown word is named" {
  expect read("x the moon") fails Confusion { reply: "I don't know the word \"moon\".", .. }
  expect read(each("dance", "", " ?")) fails Confusion { .. }
}

test "a walk keeps its first odd word, and has no small words" {
  expect read("go out to the church") == Sentence { verb: :walk }
  expect read("go and get the hat")
    == Sentence { verb: :walk, objects: [:part(:hat)], odd_word: "and" }
}

test "every word means what its table says, and so no two rows share one" {
  for verb in Verb.all {
    for word in verb.words.words() { expect read(word).verb == verb }
  }

  for part in Part.all {
    for word in "{part.label} {part.words}".words() {
      expect read("x {word}").objects == [:part(part)]
    }
  }

  for kind in Kind.all {
    context = Context { kinds: Map.of_pairs([(kind, Part.hat)]) }
    for word in kind.words.words() { expect parse("x {word}", context).objects == [:part(:hat)] }
  }

  for passer in Passer.all {
    for word in passer.words.words() { expect read("x {word}").objects == [:passer(passer)] }
  }

  for landmark in Landmark.all {
    for word in landmark.words.words() { expect read("x {word}").objects == [:landmark(landmark)] }
  }
}

const transcripts = embed "transcripts/"
const punctuation = ascii_set(".,:()\"")

// Each name that the game prints in two words, though a table has it as one.
fn names_printed_in_two() -> Set<Text> {
  var names = Set<Text>()
  for (_, bytes) in transcripts {
    text = bytes.utf8() else panic("a transcript is text")
    prose = text.lines().filter(line => not line.starts_with("> ")).join(" ").lower_ascii()
    var previous = ""
    for printed in prose.words() {
      word = printed.trim_chars(punctuation)
      if not previous.is_empty()
          and not word.is_empty()
          and noun_called("{previous}{word}") is not none {
        _ = names.add("{previous} {word}")
      }

      previous = word
    }
  }

  names
}

test "a name works as the game prints it, wherever it would as one word" {
  scene = each("look", "extend umbrella; wait for tractor")
  names = names_printed_in_two()
  expect names.has("tow bar") and names.has("coat hanger")
  for name in names {
    for verb in Verb.all {
      for rest in ["X", "for the X", "X with belt", "belt to X", "hat with X", "X to dig", "X X"] {
        line = "{verb.words.cut(' ').0} {rest}"
        typed = line.replace("X", name)
        as_one = line.replace("X", name.replace(" ", ""))
        expect (typed, play("{scene}; {typed}")) == (typed, play("{scene}; {as_one}"))
      }
    }
  }
}
