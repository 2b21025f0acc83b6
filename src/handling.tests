import ./game { Game }
import ./playing { play, type_in }

test "a narrow thing sinks for eight minutes, with a warning, and is then gone for good" {
  var game = Game.new()
  expect type_in(edit game, "drop spoon").contains("It begins, slowly, to sink.")
  expect type_in(edit game, "z; z; z; z; z").contains("The spoon is nearly under.")
  expect not type_in(edit game, "z").contains("spoon")
  expect type_in(edit game, "z").contains("the mud closes over the spoon")
  expect type_in(edit game, "take spoon") == "Your arm won't reach the spoon. The mud has had it."
}

test "a sinking thing can be snatched back at the last moment, but it's muddy" {
  expect play("drop spoon; z; z; z; z; z; z; pick it up; i").contains("muddy spoon")
}

test "a broad thing settles into a foothold, and sooner if it's heavy" {
  expect play("drop tin; z")
    .contains("The cake tin stops sinking. It's now a foothold, worth 12kg.")
  expect play("drop newspaper; z; z; z").contains("The newspaper stops sinking.")
  expect play("drop tin; z; z; z; z; z; z; z; z; look").contains("Underfoot you have the cake tin")
}

test "treading makes a foothold at once, but only of something broad that's to hand" {
  expect play("stand on tin").contains("a foothold worth 12kg")
  expect play("drop paper; stand on it").contains("a foothold worth 4kg")
  expect play("stand on tin; stand on tin") == "You're standing on the cake tin already."
  expect play("stand on spoon").contains("A foothold has to be broad.")
  expect play("stand on plank").contains("Your arm won't reach the plank.")
}

test "stepping on something makes a foothold of it" {
  expect play("step on tin").starts_with("You tread the cake tin in")
  expect play("step onto the newspaper").starts_with("You tread the newspaper in")
}

test "a lashing's weight counts, so it can tip a contraption over a kilo" {
  heavy = "tie umbrella to newspaper with belt; tie tape to umbrella with scarf; drop it; z"
  light = "tie umbrella to newspaper with belt; tie tape to umbrella with lace; drop it; z"
  expect play(heavy).contains("stops sinking")      // 1,100g
  expect not play(light).contains("stops sinking")  // 955g
}

test "a foothold can be taken up again, and it's muddy" {
  expect not play("stand on tin; take tin; look").contains("Underfoot")
  expect play("stand on tin; take tin; i").contains("muddy cake tin")
}

test "a lashing that has lain in the mud comes out muddy" {
  scene = "tie tin to newspaper with scarf; stand on tin; take tin; dismantle tin"
  expect play("{scene}; i").lines().has("  muddy scarf: 1.40m, limp, no grip")
  expect play("{scene}; give up").contains("The great-aunt sees what is on her scarf.")
}

test "an action takes a minute, and a refusal takes none" {
  var game = Game.new()
  _ = type_in(
    edit game,
    "take hat; drop hat; take spoon; drop; drop tin spoon; drop gate; frob; look",
  )
  expect game.status().contains("10:25")
  _ = type_in(edit game, "drop spoon")
  expect game.status().contains("10:26")
}
