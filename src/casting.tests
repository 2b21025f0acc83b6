import ./body { Body, Make }
import ./joints { Joint }

// Two parts of a metre each, which reach 270cm with the arm. The second has the hook.
fn tool(handle_stiffness: Kg, max_bend: Kg, tip_stiffness: Kg, tip_grams: Int = 0) -> Tool {
  handle = Make { length: 100, stiffness: handle_stiffness, strength: 9, grams: 999 }
  tip = Make { length: 100, stiffness: tip_stiffness, strength: 9, grip: 9, grams: tip_grams }
  Tool {
    bodies: [Body { make: handle }, Body { make: tip }],
    joints: [Joint { fastening: :lashing, max_pull: 5, max_bend }],
  }
}

fn target(distance: Cm, is_broad: Bool = true, load: Kg = 1) -> Target {
  Target { distance, load, is_broad }
}

test "a tool reaches exactly as far as the arm and its hook" {
  expect cast(tool(9, 9, 9), target(270)) == :caught(false, :holds)
  expect cast(tool(9, 9, 9), target(271)) == :missed(:short(1))
  expect cast(tool(9, 9, 9).reversed(), target(270)) == :missed(:short(90))
}

test "a whippy part will do at the tip, but not as the handle" {
  expect cast(tool(9, 9, 2), target(200)) == :caught(false, :holds)
  expect cast(tool(2, 9, 9), target(200)) == :missed(:too_light_to_throw(:part(0), 100))
}

test "a pole droops at a hinge" {
  expect cast(tool(9, 0, 9), target(200)) == :missed(:too_light_to_throw(:joint(0), 100))
}

test "a line can be thrown as far as its tip's weight carries it, at something broad" {
  expect cast(tool(0, 0, 9, 100), target(200)) == :caught(true, :holds)
  expect cast(tool(0, 0, 9, 99), target(200)) == :missed(:too_light_to_throw(:part(0), 199))
  expect cast(tool(0, 0, 9, 100), target(200, false)) == :missed(:too_slender_to_throw_at(:part(0)))
}

test "what's caught loads the joints" {
  expect cast(tool(9, 9, 9), target(200, load: 6)) == :caught(false, :breaks(0, 5))
}
