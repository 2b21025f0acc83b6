import random
import ./passers { Passer }
import ./playing { play, trial, type_in }
import ./tinkering { tinker }

// Only this file sees inside a Game, so it has the helpers that other tests need for that.

pub fn game_in(world: World) -> Game { Game { world } }

// A game is much quicker to copy without its history.
pub fn forget_history(edit game: Game) { game.history.clear() }

test "undo takes back one action at a time, and its minute" {
  var game = Game.new()
  _ = type_in(edit game, "extend umbrella; tie it to scarf")
  before = game.world
  _ = type_in(edit game, "take plank with umbrella; look; frob; undo")
  expect game.world == before
  expect type_in(edit game, "undo; undo").contains("10:25") and game.world == World.new()
  expect type_in(edit game, "undo") == "There's nothing to undo, short of the footpath."
}

test "\"again\" repeats the last action" {
  expect play("dig with tin; again; look; g; dig").contains("Digging has done all it can.")
  expect play("again") == "You haven't done anything yet."
}

test "\"again\" doesn't go back past a refusal" {
  var game = Game.new()
  expect type_in(edit game, "dig with tin; take twine with umbrella; look; again")
    == "There's no sign of the ewe just now."
  expect game.status() == "[10:26, and the mud is winning by 45kg]"
  expect type_in(edit game, "wait; again").starts_with("You stand in a field.")
  expect play("stand on spoon; undo; again") == play("stand on spoon")
}

test "following the hints gets you out" {
  var game = Game.new()
  steps = [
    ("EXTEND UMBRELLA", "extend umbrella; take hat with umbrella"),
    ("WAIT FOR EWE", "wait for ewe"),
    ("TAKE TWINE WITH", "take twine with umbrella"),
    ("The plank", "tie umbrella to twine; take plank with umbrella"),
    ("STAND ON something", "stand on plank"),
    ("down to 25kg", "dig with tin"),
    ("HOOK the GATE", "tie belt to twine; hook gate with umbrella"),
  ]

  for (hint, commands) in steps {
    expect type_in(edit game, "hint").contains(hint)
    _ = type_in(edit game, commands)
  }

  expect game.is_over and game.world.has_boot and game.world.now <= 10 * 60 + 55
}

test "the hints move on once the umbrella is lost" {
  expect play("drop umbrella; z; z; z; z; z; z; z; hint").contains("The ewe")
}

test "the obvious things to try have answers" {
  expect play("shout").contains("rook")
  expect play("eat cake").contains("christening")
  expect play("wear hat").contains("put back on")
  expect play(each("take off boot", "remove boot", "untie boot")).contains("sock")
}

test "phrasings that came up in play" {
  expect play("twist hanger around umbrella").contains("The twist bears")
  expect play(each("put on hat", "put the scarf on")).contains("put back on")
  expect play("look around") == play("look")
  expect play("tie belt to scarf; bend hanger; take hat with the hook")
    .contains("the coat hanger out")
  expect play("x cane; x contraption").contains("not sure what you mean")
  expect play("make a long hook").starts_with("Say how")
  expect play("wedge umbrella").starts_with("Name both things")
  expect play("dig; x me").contains("looked better")
}

const vocabulary: List<Text> = Part.all.map(part => copy part.name)
  + "it contraption hook with with to into apart on boot mud gate ewe tractor me lever moon".words()
    .map(word => copy word)

test "any jumble of words gets an answer, and either takes its minute or changes nothing" (
  seed: u64,
) {
  var rng = random.new(seed), game = Game.new(each(Weather.all))
  verbs = sentence.Verb.all
    .filter(verb => verb is not :quit | :give_up | :undo)
    .map(verb => copy verb.words)
  for _ in 0..300 {
    var line = copy verbs[rng.below(verbs.size)].cut(' ').0
    for _ in 0..rng.below(5) { line.add(" {vocabulary[rng.below(vocabulary.size)]}") }
    before = game.world
    expect not game.respond(line).is_blank()
    if game.is_over { return }
    expect game.world == before or game.world.now == before.now + 1
  }
}

test "any text at all gets an answer" (line: Text) {
  var game = Game.new()
  expect not game.respond(line).is_blank()
}

test "without the word LEVER, a thing levers exactly if it's stiff, and not broad or a scoop" {
  phrase = each("put A under boot", "use A on boot", "pull boot with A", "push with A")
  var levers = 0
  for seed in 0..12 {
    tinker(u64(seed), game => {
      if game.world.footholds().is_empty() or game.world.shortfall() == 0 { return }
      for thing in game.world.stock.things {
        if thing.place is not :carried { continue }
        is_just_a_lever = not scenery.entry(thing).contains("limp")
          and thing.pieces.all(piece => piece.body.footing() == 0 and piece.body.scoop() == 0)

        answer = trial(game, phrase.replace("A", thing.tip().part.name)).answer
        expect (answer, answer.contains("under your heel")) == (answer, is_just_a_lever)
        if is_just_a_lever and thing.is_contraption() { levers += 1 }
      }
    })
  }

  expect levers >= 10
}

test "typing a hint's commands leaves you holding every object that they name" {
  var followed = 0
  for seed in 0..40 {
    tinker(u64(seed), game => {
      hint = hints.next_step(game.world)
      named = Part.all.filter(part => hint.contains(part.name.upper_ascii()))
      if named.is_empty() { return }

      // This leaves the player to find a tool, so it isn't a whole command.
      if hint.ends_with("WITH a hook that reaches it.") { return }

      // Its commands are the runs of words in capitals.
      var after = copy game
      for run in hint.words().list().split_where(word => word != word.upper_ascii()) {
        _ = after.respond(run.join(" "))
      }

      expect (hint, named.all(part => after.world.stock.thing(part).place is :carried))
        == (hint, true)
      followed += 1
    })
  }

  expect followed >= 30
}

// Each of these is understood, and is then either played or refused.
const actions: List<Text> = [
  "wait",
  "wait for ewe",
  "wait for sack",
  "dig with tin",
  "dig with belt",
  "drop spoon",
  "take spoon",
  "stand on paper",
  "extend umbrella",
  "take twine with umbrella",
  "tie belt to scarf",
  "tie tin to umbrella with lace",
  "untie belt",
  "lever with umbrella",
  "hook tractor with umbrella",
]

// These are misunderstood or questioned, or never take time.
const asides: List<Text> = [
  "frob", "drop", "dig tin", "put spoon back", "again with tin", "look", "hint", "go north", "eat",
  "weather",
]

test "AGAIN is the same as retyping the latest action that was refused, or played and not undone" (
  seed: u64,
) {
  var rng = random.new(seed)
  var game = Game.new(each(Weather.all))
  var played = List<Text>()
  var refused: Text? = none
  for _ in 0..30 {
    if game.is_over { return }
    before = game.world.now
    latest = refused else played.last()
    var action: Text? = none
    match rng.below(6) {
      0 => _ = game.respond(asides[rng.below(asides.size)])
      1 => {
        _ = game.respond("undo")
        if played.pop() is not none { refused = none }
      }
      2 | 3 => {
        var retyped = copy game
        expected = if latest is some(line) {
          retyped.respond(line)
        } else {
          "You haven't done anything yet."
        }

        expect (latest, game.respond("again")) == (latest, expected)
        expect game.world == retyped.world
        if refused is not none { expect game.world.now == before }
        action = latest
      }
      else => {
        line = actions[rng.below(actions.size)]
        _ = game.respond(line)
        action = line
      }
    }

    if action is some(line) {
      refused = if game.world.now == before { line } else { none }
      if refused is none { played.push(line) }
    }
  }
}

// The slow way: types WAIT until the narrator tells of the passer's arrival, or says that something
// is nearly under, or the game ends. Returns what WAIT FOR should have said.
fn wait_by_hand(edit game: Game, passer: Passer) -> Text {
  var minutes = 0, told = ""
  while not game.is_over
      and not told.contains(passer.arrival())
      and not told.contains("nearly under") {
    told.add(game.respond("wait").trim_prefix("You stand in a field."))
    minutes += 1
  }

  "You stand in a field{if minutes == 1 { "" } else { " for {minutes} minutes" }}.{told}"
}

// These leave things sinking, a hole to refill and passers with nothing to bring.
const before_a_wait: List<Text> = [
  "dig with tin",
  "drop spoon",
  "drop paper",
  "drop twine",
  "take twine with hanger",
  "take sack with hanger",
  "wait",
  "wait for ewe",
  "wait for wind",
]

test "at any point, WAIT FOR does and tells what plain WAITs would, and one UNDO takes it back" {
  weather = each(Weather.all)
  var unheard: List<Text> = ["for 2 minutes", "is here already", "nothing more", "half past eleven"]
  if weather is not :frost { unheard += ["stops sinking", "nearly under", "closes over"] }
  for seed in 0..6 {
    var rng = random.new(u64(seed)), game = Game.new(weather)
    _ = type_in(edit game, "extend umbrella; bend hanger; twist hanger round umbrella")
    while not game.is_over {
      for passer in Passer.all {
        var quick = copy game, slow = copy game
        answer = quick.respond("wait for {passer.name}")
        unheard.retain(phrase => not answer.contains(phrase))
        expected = if passer.cargo is some(cargo)
            and game.world.stock.thing(cargo).place is not :passing(_) {
          "The {passer.name} has nothing more to bring you."
        } else if slow.respond("x {passer.name}").starts_with(passer.arrival()) {
          "The {passer.name} is here already."
        } else {
          wait_by_hand(edit slow, passer)
        }

        expect (answer, quick.is_over) == (expected, slow.is_over)
        expect quick.world == slow.world
        if quick.is_over { continue }
        if answer.starts_with("You stand") { _ = quick.respond("undo") }
        expect quick.world == game.world and quick.history == game.history
      }

      _ = game.respond(before_a_wait[rng.below(before_a_wait.size)])
    }
  }

  expect unheard == []
}
