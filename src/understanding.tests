import ./parts { Part }
import ./playing { costs_nothing, from_start, play, trial }
import ./scenery
import ./scenes { loosened }
import ./tinkering { tinker }

test "\"dig tin\" doesn't dig with bare hands" {
  expect play("dig tin").starts_with("I don't see where the cake tin comes into that.")
  expect play("dig tin; give up").contains("your suit is spotless")
}

test "a noun that has no share in the action stops it" {
  line = each(
    "dig hat with spoon",
    "dig gate",
    "lever hat with umbrella",
    "drop spoon on gate",
    "drop spoon with tin",
    "drop tin on ewe",
    "stand on tin with spoon",
    "bend hanger with spoon",
    "take newspaper from dog",
    "throw umbrella at hat with belt",
    "hook gate and hat with umbrella",
    "untie belt with spoon",
    "untie belt scarf spoon",
    "rest tin on mud",
    "repeat spoon",
    "give up hat",
    "undo belt",
    "exit field",
  )
  expect costs_nothing("stand on paper; tie belt to scarf; extend umbrella", line)
}

test "a passer that has gone home doesn't stand for what it once brought" {
  scene = "extend umbrella; z; z; take twine with umbrella; tie tin to twine; stand on tin"
  expect costs_nothing(scene, each("catch ewe", "hook ewe with umbrella", "take twine from ewe"))
}

test "wherever a bystander is named, the command either uses it or costs nothing" {
  scene = "stand on paper; tie belt to scarf; extend umbrella"
  for verb in sentence.Verb.all {
    for rest in ["", "spoon", "belt", "tin", "with tin", "hat with umbrella", "lace to spoon"] {
      words = "{verb.words.cut(' ').0} {rest}".words().map(word => copy word)
      for at in 1..=words.size {
        for bystander in ["tape", "with tape"] {
          line = (words[..at] + [bystander] + words[at..]).join(" ")
          expect (line, costs_nothing(scene, line) or play("{scene}; {line}").contains("tape"))
            == (line, true)
        }
      }
    }
  }
}

test "once the mud has lost, \"step on the hat\" doesn't walk you out of the game" {
  expect costs_nothing(loosened, each("step on the hat", "go and get the hat", "leave it"))
  walk = each("walk to the church", "go north", "step out of the mud", "climb over the gate")
  expect play("{loosened}; {walk}").contains("you step out")
}

test "once the mud has lost, a walk to something misspelt, unnamed or passing costs nothing" {
  line = each("step on teh sakc", "step on that", "leave this", "go back", "run after the dog")
  expect costs_nothing(loosened, line)
}

test "once the mud has lost, \"go to the christening\" gets you out" {
  expect play("{loosened}; go to the christening").contains("you step out of the mud")
}

test "however you set off for the christening, it's the same as setting off for the church" {
  scene = from_start(each("x tin", loosened)).game
  for verb in sentence.Verb.walk.words.words() {
    for rest in [
      "X",
      "to X",
      "to the X",
      "towards my X",
      "over the gate to the X",
      "to the X cake",
    ] {
      line = "{verb} {rest}"
      expect (line, trial(scene, line.replace("X", "christening")))
        == (line, trial(scene, line.replace("X", "church")))
    }
  }
}

test "stepping on an object is the same as standing on it, whatever it's called" {
  scene = from_start(each("tie paper to belt; x tin", "{loosened}; x hat")).game
  names = Part.all.map(part => copy part.label) + [
    "it", "that", "contraption", "belt-newspaper", "muddy tin", "tin with my foot", "tin and hat",
  ]
  for way in ["on", "onto", "on the", "up onto my"] {
    for name in names + ["tni", "teh tin"] {
      rest = "{way} {name}"
      expect (rest, trial(scene, "step {rest}")) == (rest, trial(scene, "stand {rest}"))
    }
  }
}

test "a step on to a misspelt object costs nothing" {
  expect costs_nothing(each("look", loosened), each("step on tni", "step onto teh tin"))
}

test "a step on to a place is still a walk" {
  expect play(each("step onto the grass", "step out on to the field")).starts_with("You set off.")
}

test "a line with a word that the game doesn't know never costs anything" {
  scene = from_start(each("stand on paper; extend umbrella", loosened)).game
  for verb in sentence.Verb.all {
    for rest in ["", "on", "to the church", "spoon", "with spoon", "hat with umbrella"] {
      words = "{verb.words.cut(' ').0} {rest}".words().map(word => copy word)
      for at in 0..=words.size {
        line = (words[..at] + ["plugh"] + words[at..]).join(" ")
        game = trial(scene, line).game
        expect (line, game.status(), game.is_over) == (line, scene.status(), false)
      }
    }
  }
}

test "\"put spoon back\" doesn't drop the spoon" {
  expect play("put spoon back").starts_with("Put it where?")
  expect play("put spoon back; give up").contains("The baby gets a silver spoon.")
}

test "a small word that could mean another action stops this one" {
  line = each(
    "put spoon",
    "put spoon up",
    "put spoon in",
    "x spoon; put spoon in it",
    "get on newspaper",
    "get off newspaper",
    "stand off tin",
    "twist hanger off umbrella",
    "bend spoon back",
    "fold out umbrella",
    "tie lace to",
    "tie lace to lace",
    "tie lace to the tip of the contraption",
    "drop belt apart",
    "dig with",
    "dig with that",
    "pull that",
  )
  expect costs_nothing("stand on paper; tie belt to scarf; extend umbrella", line)
}

test "putting two things down, or bending both, doesn't join them" {
  expect costs_nothing(
    "roll paper",
    each("put umbrella and newspaper down", "bend hanger and spoon"),
  )
}

test "two things that are only listed are joined only by a verb that means to fasten" {
  pair = each("hanger and spoon", "hanger, spoon", "umbrella and paper", "belt and scarf")
  for verb in sentence.Verb.all {
    if verb is :tie | :wedge | :twist | :join { continue }
    for ending in ["", "down", "up", "back", "with lace"] {
      line = "{verb.words.cut(' ').0} {pair} {ending}"
      expect (line, play("roll paper; {line}; i").contains("contraption")) == (line, false)
    }
  }
}

test "a small word that goes with the action is fine" {
  line = each(
    "put spoon down",
    "put spoon back in the mud",
    "pick newspaper up off the ground",
    "take newspaper back",
    "fish for hat with umbrella",
    "take twine off ewe with umbrella",
    "tread tin down into the mud",
    "bend the end of the hanger over",
    "straighten out hanger",
    "fold up umbrella",
    "tie lace and spoon together",
    "bend hanger and spoon together",
    "tie lace on to the end of the contraption",
    "turn contraption round",
    "pull contraption apart",
    "dig boot out with spoon",
    "pull boot free",
    "pull again",
    "wait around",
    "repeat that",
    "undo that",
  )
  expect not costs_nothing("stand on paper; tie belt to scarf; extend umbrella; wait", line)
}

test "a noun that only says where, or with what limb, is fine" {
  line = each(
    "dig round my boot with the spoon",
    "dig in the mud with my hands",
    "pull my foot out of the mud",
    "drop spoon in the mud",
    "stand on tin with my free foot",
    "take newspaper from the mud",
    "take twine from ewe with umbrella",
    "bend hanger with my fingers",
    "lever myself out of the mud with umbrella",
    "wait for the dog",
    "wait for the sack",
  )
  expect not costs_nothing("stand on paper; extend umbrella; z", line)
}

test "putting something under your foot only levers if that's all it's good for" {
  expect play("stand on paper; put tin under foot").starts_with("Say which: STAND ON it")
  expect play("stand on paper; put tin under foot; give up").contains("The cake is perfect.")
  thing = each("tin", "spoon", "scarf")
  line = each("put {thing} under foot", "wedge {thing} under boot", "use {thing} on boot")
  expect costs_nothing("stand on paper", line)
  expect play("stand on paper; put umbrella under boot").contains("under your heel")
  expect costs_nothing("stand on paper", "put umbrella on boot")
}

test "whether a thing levers goes by all of it as it is now, and not by the part as made" {
  with_cake = "stand on paper; tie tin to umbrella with lace; reverse it"
  expect costs_nothing(with_cake, "put umbrella under boot")
  expect play("stand on tin; roll paper; put paper under boot").contains("under your heel")
}

test "without the word LEVER, a thing levers exactly if it's stiff, and not broad or a scoop" {
  phrase = each("put A under boot", "use A on boot", "pull boot with A", "push with A")
  var levers = 0
  for seed in 0..12 {
    tinker(u64(seed), game => {
      if game.world.footholds().is_empty() or game.world.shortfall() == 0 { return }
      for thing in game.world.stock.things {
        if thing.place is not :carried { continue }
        is_just_a_lever = not scenery.entry(thing).contains("limp")
          and thing.pieces.all(piece => piece.body.footing() == 0 and piece.body.scoop() == 0)

        answer = trial(game, phrase.replace("A", thing.tip().part.name)).answer
        expect (answer, answer.contains("under your heel")) == (answer, is_just_a_lever)
        if is_just_a_lever and thing.is_contraption() { levers += 1 }
      }
    })
  }

  expect levers >= 10
}

test "a verb isn't taken for its opposite, or for a way to dig" {
  line = each(
    "push newspaper",
    "push hat with umbrella",
    "pull out of the mud",
    "get out of the mud",
    "throw spoon in the mud",
    "throw umbrella at my foot",
  )
  expect costs_nothing("stand on paper; extend umbrella", line)
  expect play("push").contains("You heave")
  expect play("use spoon on mud").contains("with the spoon")
}

test "\"again with my hands\" doesn't dig with the cake" {
  expect costs_nothing("dig with tin", "again with my hands")
}

test "AGAIN with a tool does what the whole command would with that tool, or costs nothing" {
  (order, first_tool) = each(
    ("dig", "tin"),
    ("take cane", "umbrella"),
    ("lever boot", "umbrella"),
    ("tie spoon", "belt"),
  )
  scene = "stand on paper; {order} with {first_tool}"
  for tool in ["hands", "foot", "tin", "umbrella", "cane", "spoon", "belt"] {
    line = "again with {tool}"
    is_as_asked = play("{scene}; {line}") == play("{scene}; {order} with {tool}")
    expect (line, is_as_asked or costs_nothing(scene, line)) == (line, true)
  }
}

test "\"dig again\" keeps to the same spade" {
  expect play("dig with spoon; wait; dig again").contains("with the spoon")
  expect play("dig with spoon; dig again with tin").contains("with the cake tin")
  expect play(each("dig again", "dig with spoon; dig; dig again")).contains("with your hands")
}
