import random
import ./playing { play, type_in }
import ./scenes { loosened }

// Only this file can set up a Game or see its history, so it has the other tests' helpers for that.

pub fn game_in(world: World) -> Game { Game { world } }

// A game is much quicker to copy without its history.
pub fn forget_history(edit game: Game) { game.history.clear() }

pub fn have_same_history(a: Game, b: Game) -> Bool { a.history == b.history }

test "undo takes back one action at a time, and its minute" {
  var game = Game.new()
  _ = type_in(edit game, "extend umbrella; tie it to scarf")
  before = game.world
  _ = type_in(edit game, "take plank with umbrella; look; frob; undo")
  expect game.world == before
  expect type_in(edit game, "undo; undo").contains("10:25") and game.world == World.new()
  expect type_in(edit game, "undo") == "There's nothing to undo, short of the footpath."
}

test "\"again\" repeats the last action" {
  expect play("dig with tin; again; look; g; dig").contains("Digging has done all it can.")
  expect play("again") == "You haven't done anything yet."
}

test "\"again\" doesn't go back past a refusal" {
  var game = Game.new()
  expect type_in(edit game, "dig with tin; take twine with umbrella; look; again")
    == "There's no sign of the ewe just now."
  expect game.status() == "[10:26, and the mud is winning by 45kg]"
  expect type_in(edit game, "wait; again").starts_with("You stand in a field.")
  expect play("stand on spoon; undo; again") == play("stand on spoon")
}

test "every verb gets an answer, whether or not the mud is winning" {
  scene = each("look", loosened)
  verb = each(sentence.Verb.all)
  expect not play("{scene}; {verb.words.cut(' ').0}").is_blank()
}

const vocabulary: List<Text> = Part.all.map(part => copy part.name)
  + "it contraption hook with with to into apart on boot mud gate ewe tractor me lever moon".words()
    .map(word => copy word)

test "any jumble of words gets an answer, and either takes its minute or changes nothing" (
  seed: u64,
) {
  var rng = random.new(seed), game = Game.new(each(Weather.all))
  verbs = sentence.Verb.all
    .filter(verb => verb is not :quit | :give_up | :undo)
    .map(verb => copy verb.words)
  for _ in 0..300 {
    var line = copy verbs[rng.below(verbs.size)].cut(' ').0
    for _ in 0..rng.below(5) { line.add(" {vocabulary[rng.below(vocabulary.size)]}") }
    before = game.world
    expect not game.respond(line).is_blank()
    if game.is_over { return }
    expect game.world == before or game.world.now == before.now + 1
  }
}

test "any text at all gets an answer" (line: Text) {
  var game = Game.new()
  expect not game.respond(line).is_blank()
}

// Each of these is understood, and is then either played or refused.
const actions: List<Text> = [
  "wait",
  "wait for ewe",
  "wait for sack",
  "dig with tin",
  "dig with belt",
  "drop spoon",
  "take spoon",
  "stand on paper",
  "extend umbrella",
  "take twine with umbrella",
  "tie belt to scarf",
  "tie tin to umbrella with lace",
  "untie belt",
  "lever with umbrella",
  "hook tractor with umbrella",
]

// These are misunderstood or questioned, or never take time.
const asides: List<Text> = [
  "frob", "drop", "dig tin", "put spoon back", "again with tin", "look", "hint", "go north", "eat",
  "weather",
]

test "AGAIN is the same as retyping the latest action that was refused, or played and not undone" (
  seed: u64,
) {
  var rng = random.new(seed)
  var game = Game.new(each(Weather.all))
  var played = List<Text>()
  var refused: Text? = none
  for _ in 0..30 {
    if game.is_over { return }
    before = game.world.now
    latest = refused else played.last()
    var action: Text? = none
    match rng.below(6) {
      0 => _ = game.respond(asides[rng.below(asides.size)])
      1 => {
        _ = game.respond("undo")
        if played.pop() is not none { refused = none }
      }
      2 | 3 => {
        var retyped = copy game
        expected = if latest is some(line) {
          retyped.respond(line)
        } else {
          "You haven't done anything yet."
        }

        expect (latest, game.respond("again")) == (latest, expected)
        expect game.world == retyped.world
        if refused is not none { expect game.world.now == before }
        action = latest
      }
      else => {
        line = actions[rng.below(actions.size)]
        _ = game.respond(line)
        action = line
      }
    }

    if action is some(line) {
      refused = if game.world.now == before { line } else { none }
      if refused is none { played.push(line) }
    }
  }
}
