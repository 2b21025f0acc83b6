import ./playing { play }

test "shouting, eating, dressing and taking off the boot each have an answer" {
  expect play("shout").contains("rook")
  expect play("eat cake").contains("christening")
  expect play("wear hat").contains("put back on")
  expect play(each("take off boot", "remove boot", "untie boot")).contains("sock")
}

test "PUT ON means to wear, wherever the ON comes" {
  expect play(each("put on hat", "put the scarf on")).contains("put back on")
}

test "MAKE asks you to say how" { expect play("make a long hook").starts_with("Say how") }

test "a walk gets you nowhere while the mud is winning" {
  expect play("go to the pub").contains("Your left boot does not")
}
