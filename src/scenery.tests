import ./playing { play }

test "looking lists what's in the field, nearest first" {
  expect play("look").contains("the hat (1.60m), the cane (2.10m)")
}

test "LOOK AROUND is the same as LOOK" { expect play("look around") == play("look") }

test "examining yourself shows that you've dug by hand" {
  expect play("dig; x me").contains("looked better")
}

test "the inventory gives each thing's reach, stiffness and grip" {
  expect play("i").lines().has("  umbrella: 55cm, springy (to 14kg), grips 35kg")
  expect play("i").lines().has("  scarf: 1.40m, limp, no grip")
}

test "examining something says where it is and what it's good for" {
  expect play("x plank").contains("It's lying 3.30m away. It weighs 6,000g")
  expect play("x plank; x it").contains("broad enough to stand on")
  expect play("x umbrella").contains("could be extended")
}
