import random
import ./game { Game }
import ./playing { play, type_in, waits }
import ./tinkering { random_line, tinker }
import ./weather { Weather }

const bad_weathers: List<Weather> = [:gale, :rain, :frost]

// The first run of words in capitals.
fn command_in(hint: Str) -> Text {
  runs = hint.words().list().split_where(word => word.size < 2 or word != word.upper_ascii())
  (runs.first_where(run => not run.is_empty()) else panic("a hint has a command")).join(" ")
}

fn ruled_out(weather: Weather) -> List<Text> {
  match weather {
    :gale => ["throw", "loop", "line"]
    :frost => ["dig", "scoop", "gate", "tractor", "sink"]
    :fair | :rain => []
  }
}

// Types each hint's command until the game ends, and returns the last answer. Every one of them has
// to be understood, and to work.
fn follow_hints(edit game: Game, weather: Weather) -> Text {
  for _ in 0..130 {
    before = game.status()
    hint = game.respond("hint")
    expect game.status() == before
    expect (hint, ruled_out(weather).any(word => hint.lower_ascii().contains(word)))
      == (hint, false)

    answer = game.respond(command_in(hint))
    mishaps = ["droops", "short of", "It needs", "nothing on it that would"]
    expect (hint, answer, mishaps.any(words => answer.contains(words))) == (hint, answer, false)
    if game.is_over { return answer }
    expect (hint, game.status() == before) == (hint, false)
  }

  panic("a game has 65 minutes, and each could be undone once")
}

test "in bad weather, the hints get you to the church by eleven in both boots" {
  (weather, time) = each((Weather.gale, "10:43"), (Weather.rain, "10:42"), (Weather.frost, "10:46"))
  var game = Game.new(weather)
  expect follow_hints(edit game, weather)
    .contains("St Swithin's at {time}, with time to be shown to your pew. You have both boots")
}

test "in bad weather, the hints get you there in time even if you waste a few minutes" {
  weather = each(bad_weathers)
  var game = Game.new(weather)
  for _ in 0..each(0..12) { _ = game.respond(command_in(game.respond("hint"))) }
  _ = type_in(edit game, waits(each(1, 3)))
  ending = follow_hints(edit game, weather)
  expect ending.contains("both boots")
  expect ending.contains("shown to your pew") or ending.contains("ahead of the first hymn")
}

const straying: List<Text> = [
  "wait",
  "dig with A",
  "bend A",
  "roll A",
  "extend A",
  "tie A to B",
  "tie A to B with C",
  "join A to B",
  "reverse A",
  "dismantle A",
  "drop A",
  "stand on A",
  "take A with B",
  "hook gate with A",
  "lever with A",
]

test "however you stray from the hints, following them again gets you out in both boots" (
  seed: u64,
) {
  weather = each(bad_weathers)
  var rng = random.new(seed), game = Game.new(weather)
  for _ in 0..rng.below(10) { _ = game.respond(command_in(game.respond("hint"))) }

  for _ in 0..rng.below(40) {
    _ = game.respond(random_line(edit rng, straying))
    if game.is_over { return }
  }

  expect follow_hints(edit game, weather).contains("You have both boots")
}

test "a hint has you wait only for someone who's away, in words that work, and then take something" {
  var waited = 0, taken = 0
  for weather in Weather.all {
    for seed in 0..8 {
      var rng = random.new(u64(seed)), game = Game.new(weather)
      while not game.is_over {
        hint = game.respond("hint")
        passer = Passer.all.first_where(passer => hint.contains("he {passer.name} "))
        var after = copy game
        if passer is some(named) and after.respond("x {named.name}").starts_with(named.arrival()) {
          cargo = named.cargo else panic("a hint names a passer for what it brings")
          expect (hint, hint.contains("TAKE {cargo.name.upper_ascii()} WITH")) == (hint, true)
          expect (hint, hint.contains("WAIT")) == (hint, false)
          taken += 1
        } else if hint.cut_text("WAIT") is (_, some(rest)) {
          answer = after.respond("wait{rest.cut('.').0}")
          expect (hint, answer.starts_with("You stand in a field")) == (hint, true)
          waited += 1
        }

        _ = game.respond(
          if rng.below(2) == 0 { command_in(hint) } else { random_line(edit rng, straying) }
        )
      }
    }
  }

  expect waited >= 30 and taken >= 30
}

test "a hint gets back what you've dropped or tied up, before it resorts to UNDO" {
  weather = each(bad_weathers)
  expect play("drop umbrella; hint", weather).ends_with("TAKE UMBRELLA.")
  expect play("tie umbrella to scarf; tie tin to umbrella with lace; hint", weather)
    .contains("DISMANTLE")
  expect play("drop umbrella; {waits(60)}; hint", weather).contains("you could UNDO")
}

test "in fair weather, the hint about the ewe goes by whether she's in sight" {
  scene = "extend umbrella; take hat with umbrella"
  expect play("{scene}; {waits(each(1, 5, 16))}; hint")
    == "Your own clothes make a weak line, and the ewe has something better. TAKE TWINE WITH a hook that reaches it."
  expect play("{scene}; {waits(each(0, 6, 15))}; hint")
    == "Your own clothes make a weak line. The ewe comes round every quarter of an hour with something better. WAIT FOR EWE."
}

test "in fair weather, following the hints gets you out" {
  var game = Game.new()
  steps = [
    ("EXTEND UMBRELLA", "extend umbrella; take hat with umbrella"),
    ("WAIT FOR EWE", "wait for ewe"),
    ("TAKE TWINE WITH", "take twine with umbrella"),
    ("The plank", "tie umbrella to twine; take plank with umbrella"),
    ("STAND ON something", "stand on plank"),
    ("down to 25kg", "dig with tin"),
    ("HOOK the GATE", "tie belt to twine; hook gate with umbrella"),
  ]

  for (hint, commands) in steps {
    expect type_in(edit game, "hint").contains(hint)
    _ = type_in(edit game, commands)
  }

  expect game.is_over and game.world.has_boot and game.world.now <= 10 * 60 + 55
}

test "the hints move on once the umbrella is lost" {
  expect play("drop umbrella; z; z; z; z; z; z; z; hint").contains("The ewe")
}

test "typing a hint's commands leaves you holding every object that they name" {
  var followed = 0
  for seed in 0..40 {
    tinker(u64(seed), game => {
      hint = next_step(game.world)
      named = Part.all.filter(part => hint.contains(part.name.upper_ascii()))
      if named.is_empty() { return }

      // This leaves the player to find a tool, so it isn't a whole command.
      if hint.ends_with("WITH a hook that reaches it.") { return }

      // Its commands are the runs of words in capitals.
      var after = copy game
      for run in hint.words().list().split_where(word => word != word.upper_ascii()) {
        _ = after.respond(run.join(" "))
      }

      expect (hint, named.all(part => after.world.stock.thing(part).place is :carried))
        == (hint, true)
      followed += 1
    })
  }

  expect followed >= 30
}
