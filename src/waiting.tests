// WAIT FOR, as a player types it.
import random
import ./game { Game, have_same_history }
import ./passers { Passer }
import ./playing { from_start, play, type_in, waits }
import ./weather { Weather }

test "WAIT FOR lasts until the passer arrives, by any name for it or for what it brings" {
  (names, minutes, time) = each(
    ("ewe,sheep,fleece,twine,baler twine,string,ewe's twine", 3, "10:28"),
    ("wind,gust,breeze,sack,feed sack,bag", 8, "10:33"),
    ("spaniel,dog,stick,hazel stick,dog with the stick", 13, "10:38"),
    ("tractor,trailer,towbar,farmer", 24, "10:49"),
  )
  for name in names.split(',') {
    for line in ["wait for {name}", "z for the {name}", "wait around in the field for {name}"] {
      waited = from_start(line)
      expect (line, waited.answer.lines()[0], waited.time())
        == (line, "You stand in a field for {minutes} minutes.", time)
    }
  }
}

test "a wait of one minute isn't counted out" {
  expect play("z; z; wait for ewe") == play("z; z; z")
}

test "WAIT FOR is refused for as long as the passer is in sight, and then waits for the next visit" {
  line = each("wait for sheep", "wait for twine")
  weather = each(Weather.all)
  for (minutes, time) in [(3, "10:28"), (7, "10:32")] {
    refused = from_start("{waits(minutes)}; {line}", weather)
    expect (refused.answer, refused.time()) == ("The ewe is here already.", time)
  }

  expect from_start("{waits(8)}; {line}", weather).time() == "10:43"
}

test "WAIT FOR is refused once you've taken what the passer brings, wherever that is now" {
  since = each("look", "drop twine", "drop twine; {waits(9)}", "tie spoon to tin with twine")
  scene = "extend umbrella; wait for ewe; take twine with umbrella; {since}"
  refused = from_start("{scene}; {each("wait for ewe", "wait for string")}")
  expect refused.answer == "The ewe has nothing more to bring you."
  expect refused.time() == from_start(scene).time()
}

test "the farmer lifts you out if half past eleven comes first" {
  var game = Game.new()
  answer = type_in(edit game, "{waits(63)}; wait for dog")
  expect answer.starts_with("You stand in a field for 2 minutes.") and game.is_over
  expect answer.ends_with(play(waits(65)).trim_prefix("You stand in a field."))
}

test "WAIT FOR ends with the minute in which something is nearly under, and in time to take it" {
  (weather, time) = each((Weather.fair, "10:31"), (Weather.gale, "10:31"), (Weather.rain, "10:28"))
  waited = from_start("drop spoon; wait for tractor", weather)
  expect waited.answer.contains("The spoon is nearly under.") and waited.time() == time
  expect play("drop spoon; wait for tractor; take spoon", weather)
    .starts_with("You work the spoon out of the mud")
}

test "once you've been warned, only a fresh warning ends WAIT FOR early" {
  line = each("wait for tractor", "again")
  expect from_start("drop spoon; wait for tractor; {line}").time() == "10:49"
  expect from_start("drop spoon; drop belt; wait for tractor; {line}").time() == "10:32"
}

test "a new foothold doesn't end WAIT FOR, and nor does what lies on the frost" {
  expect from_start("drop tin; drop paper; wait for tractor").time() == "10:49"
  expect from_start("drop spoon; wait for tractor", :frost).time() == "10:49"
}

test "AGAIN asks for the same passer, and UNDO takes back the whole wait" {
  expect play("wait for stick; again") == "The spaniel is here already."
  expect play("wait for ewe; wait for dog; undo; again") == "The ewe is here already."
  expect play("dig; wait for tractor; undo").contains("it's still 10:26")
  expect play("wait for ewe; again dog").starts_with("I don't see where the spaniel comes into")
}

test "a wait that isn't FOR just one passer takes one minute" {
  line = each(
    "wait",
    "wait for",
    "wait for mud",
    "wait ewe",
    "wait on the sack",
    "wait for ewe, dog",
    "wait for ewe with stick",
  )
  waited = from_start(line)
  expect (waited.answer, waited.time()) == ("You stand in a field.", "10:26")
}

test "a wait that's questioned costs nothing" {
  (line, reply) = each(
    ("wait for hat", "I don't see where the hat comes into that."),
    ("wait for gate", "I don't see where the gate comes into that."),
    ("wait for ewe with umbrella", "I don't see where the umbrella comes into that."),
    ("wait for ewe and dog", "I followed all of that but \"and\"."),
    ("wait for godot", "I don't know the word \"godot\"."),
  )
  questioned = from_start(line)
  expect questioned.answer.starts_with(reply) and questioned.time() == "10:25"
}

test "HELP mentions WAIT FOR" {
  expect play("help", each(Weather.all)).contains("\n  WAIT FOR the ewe, the wind, the spaniel or")
}

// The slow way: types WAIT until the narrator tells of the passer's arrival, or says that something
// is nearly under, or the game ends. Returns what WAIT FOR should have said.
fn wait_by_hand(edit game: Game, passer: Passer) -> Text {
  var minutes = 0, told = ""
  while not game.is_over
      and not told.contains(passer.arrival())
      and not told.contains("nearly under") {
    told.add(game.respond("wait").trim_prefix("You stand in a field."))
    minutes += 1
  }

  "You stand in a field{if minutes == 1 { "" } else { " for {minutes} minutes" }}.{told}"
}

// These leave things sinking, a hole to refill and passers with nothing to bring.
const before_a_wait: List<Text> = [
  "dig with tin",
  "drop spoon",
  "drop paper",
  "drop twine",
  "take twine with hanger",
  "take sack with hanger",
  "wait",
  "wait for ewe",
  "wait for wind",
]

test "at any point, WAIT FOR does and tells what plain WAITs would, and one UNDO takes it back" {
  weather = each(Weather.all)
  var unheard: List<Text> = ["for 2 minutes", "is here already", "nothing more", "half past eleven"]
  if weather is not :frost { unheard += ["stops sinking", "nearly under", "closes over"] }
  for seed in 0..6 {
    var rng = random.new(u64(seed)), game = Game.new(weather)
    _ = type_in(edit game, "extend umbrella; bend hanger; twist hanger round umbrella")
    while not game.is_over {
      for passer in Passer.all {
        var quick = copy game, slow = copy game
        answer = quick.respond("wait for {passer.name}")
        unheard.retain(phrase => not answer.contains(phrase))
        expected = if passer.cargo is some(cargo)
            and game.world.stock.thing(cargo).place is not :passing(_) {
          "The {passer.name} has nothing more to bring you."
        } else if slow.respond("x {passer.name}").starts_with(passer.arrival()) {
          "The {passer.name} is here already."
        } else {
          wait_by_hand(edit slow, passer)
        }

        expect (answer, quick.is_over) == (expected, slow.is_over)
        expect quick.world == slow.world
        if quick.is_over { continue }
        if answer.starts_with("You stand") { _ = quick.respond("undo") }
        expect quick.world == game.world and have_same_history(quick, game)
      }

      _ = game.respond(before_a_wait[rng.below(before_a_wait.size)])
    }
  }

  expect unheard == []
}
