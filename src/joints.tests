import ./parts { Part }

fn limits(joint: Joint?) -> (Kg, Kg)? { joint.map(made => (made.max_pull, made.max_bend)) }

test "a knot needs a cord, is as strong as its weaker side, and is a hinge" {
  expect limits(knot(Part.scarf.body(), Part.belt.body())) == (18, 0)
  expect limits(knot(Part.belt.body(), Part.umbrella.body())) == (30, 0)
  expect knot(Part.cane.body(), Part.umbrella.body()) is none
}

test "a lashing is as good as its cord" {
  cane = Part.cane.body()
  umbrella = Part.umbrella.body()
  expect limits(lashing(cane, umbrella, Part.bootlace.body())) == (14, 9)
  expect limits(lashing(cane, umbrella, Part.belt.body())) == (25, 16)
  expect lashing(cane, umbrella, Part.spoon.body()) is none
}

test "a wedge has to fit, and is better when it's snug" {
  expect limits(wedge(Part.stick.body(), Part.pipe.body())) == (6, 40)
  expect limits(wedge(Part.umbrella.body(), Part.pipe.body())) == (2, 20)
  expect wedge(Part.stick.body(), Part.cane.body()) is none
  expect wedge(Part.scarf.body(), Part.pipe.body()) is none
}

test "a twist needs something pliable" {
  expect limits(twist(Part.hanger.body(), Part.umbrella.body())) == (6, 2)
  expect twist(Part.cane.body(), Part.umbrella.body()) is none
}

test "it doesn't matter which object is named first, or that the handiest joint was left to us" {
  a = each(Part.all).body()
  b = each(Part.all).body()
  expect knot(a, b) == knot(b, a)
  expect wedge(a, b) == wedge(b, a)
  expect twist(a, b) == twist(b, a)
  expect (handiest(a, b) is none) == [knot(a, b), wedge(a, b), twist(a, b)].all(it => it is none)
}
