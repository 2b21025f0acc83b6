// WAIT FOR, as a player types it.
import ./game { Game }
import ./playing { play, type_in, waits }
import ./weather { Weather }

// The answer to a line after a scene, and the time on the status line after that.
fn answer_and_time(scene: Str, line: Str, weather: Weather = :fair) -> (Text, Text) {
  var game = Game.new(weather)
  answer = type_in(edit game, "{scene}; {line}")
  (answer, game.status().trim_prefix("[").cut(',').0)
}

test "it lasts until the passer arrives, by any name for it or for what it brings" {
  (names, minutes, time) = each(
    ("ewe,sheep,fleece,twine,baler twine,string,ewe's twine", 3, "10:28"),
    ("wind,gust,breeze,sack,feed sack,bag", 8, "10:33"),
    ("spaniel,dog,stick,hazel stick,dog with the stick", 13, "10:38"),
    ("tractor,trailer,towbar,farmer", 24, "10:49"),
  )
  for name in names.split(',') {
    for line in ["wait for {name}", "z for the {name}", "wait around in the field for {name}"] {
      (answer, now) = answer_and_time("look", line)
      expect (line, answer.lines()[0], now)
        == (line, "You stand in a field for {minutes} minutes.", time)
    }
  }
}

test "a wait of one minute isn't counted out" {
  expect play("z; z; wait for ewe") == play("z; z; z")
}

test "it's refused for as long as the passer is in sight, and then waits for the next visit" {
  line = each("wait for sheep", "wait for twine")
  weather = each(Weather.all)
  expect answer_and_time(waits(3), line, weather) == ("The ewe is here already.", "10:28")
  expect answer_and_time(waits(7), line, weather) == ("The ewe is here already.", "10:32")
  expect answer_and_time(waits(8), line, weather).1 == "10:43"
}

test "it's refused once you've taken what the passer brings, wherever that is now" {
  since = each("look", "drop twine", "drop twine; {waits(9)}", "tie spoon to tin with twine")
  scene = "extend umbrella; wait for ewe; take twine with umbrella; {since}"
  expect answer_and_time(scene, each("wait for ewe", "wait for string"))
    == ("The ewe has nothing more to bring you.", answer_and_time(scene, "look").1)
}

test "the farmer lifts you out if half past eleven comes first" {
  var game = Game.new()
  answer = type_in(edit game, "{waits(63)}; wait for dog")
  expect answer.starts_with("You stand in a field for 2 minutes.") and game.is_over
  expect answer.ends_with(play(waits(65)).trim_prefix("You stand in a field."))
}

test "it ends with the minute in which something is nearly under, and in time to take it" {
  (weather, time) = each((Weather.fair, "10:31"), (Weather.gale, "10:31"), (Weather.rain, "10:28"))
  (answer, now) = answer_and_time("drop spoon", "wait for tractor", weather)
  expect answer.contains("The spoon is nearly under.") and now == time
  expect play("drop spoon; wait for tractor; take spoon", weather)
    .starts_with("You work the spoon out of the mud")
}

test "once you've been warned, only a fresh warning ends it early" {
  line = each("wait for tractor", "again")
  expect answer_and_time("drop spoon; wait for tractor", line).1 == "10:49"
  expect answer_and_time("drop spoon; drop belt; wait for tractor", line).1 == "10:32"
}

test "a new foothold doesn't end it, and nor does what lies on the frost" {
  expect answer_and_time("drop tin; drop paper", "wait for tractor").1 == "10:49"
  expect answer_and_time("drop spoon", "wait for tractor", :frost).1 == "10:49"
}

test "AGAIN asks for the same passer, and UNDO takes back the whole wait" {
  expect play("wait for stick; again") == "The spaniel is here already."
  expect play("wait for ewe; wait for dog; undo; again") == "The ewe is here already."
  expect play("dig; wait for tractor; undo").contains("it's still 10:26")
  expect play("wait for ewe; again dog").starts_with("I don't see where the spaniel comes into")
}

test "any other wait is one minute" {
  line = each(
    "wait",
    "wait for",
    "wait for mud",
    "wait ewe",
    "wait on the sack",
    "wait for ewe, dog",
    "wait for ewe with stick",
  )
  expect answer_and_time("look", line) == ("You stand in a field.", "10:26")
}

test "a wait that's questioned costs nothing" {
  (line, reply) = each(
    ("wait for hat", "I don't see where the hat comes into that."),
    ("wait for gate", "I don't see where the gate comes into that."),
    ("wait for ewe with umbrella", "I don't see where the umbrella comes into that."),
    ("wait for ewe and dog", "I followed all of that but \"and\"."),
    ("wait for godot", "I don't know the word \"godot\"."),
  )
  (answer, now) = answer_and_time("look", line)
  expect answer.starts_with(reply) and now == "10:25"
}

test "HELP mentions it" {
  expect play("help", each(Weather.all)).contains("\n  WAIT FOR the ewe, the wind, the spaniel or")
}
