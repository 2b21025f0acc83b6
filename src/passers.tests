import ./game { Game }
import ./playing { play, type_in, waits }

test "a passer arrives, gives a minute's warning, leaves and comes back" {
  var game = Game.new()
  expect type_in(edit game, waits(3)).contains("A ewe wanders up")
  expect type_in(edit game, "look").contains("the twine (1.65m, with the ewe)")
  expect type_in(edit game, waits(4)).contains("The ewe is losing interest.")
  expect type_in(edit game, waits(1)).contains("another slow lap")
  expect not type_in(edit game, "look").contains("twine")
  expect type_in(edit game, waits(10)).contains("A ewe wanders up")
}

test "a passer's cargo can be had for just as long as it's there" {
  minute = each(1..25)
  story = play(
    "extend umbrella; {waits(minute - 1)}; {each("take twine", "hook the sheep")} with umbrella"
  )
  is_there = 3 <= minute <= 7 or 18 <= minute <= 22
  expect story.contains("the twine is yours") == is_there
  expect story.contains("no sign of the ewe") != is_there
}

test "a passer hangs on to its cargo" {
  expect play("extend tape; {waits(12)}; take stick with tape").contains("a pull of 6kg")
}

test "a passer that has lost its cargo stays away" {
  var game = Game.new()
  expect type_in(edit game, "extend umbrella; z; z; take twine with umbrella")
    .contains("visibly tidier")
  for _ in 0..20 { expect not type_in(edit game, "z").contains("ewe") }
  expect type_in(edit game, "x ewe") == "There's no sign of the ewe."
}

test "what hasn't come yet can't be examined" { expect play("x stick") == "It's nowhere in sight." }
