import ./body { Make }

// A rod with a hook on it.
fn rod(length: Cm, stiffness: Kg = 50, grip: Kg = 50, grams: Int = 0) -> Body {
  Body { make: Make { length, stiffness, strength: 50, grip, grams } }
}

fn joint(max_pull: Kg, max_bend: Kg = 50) -> Joint {
  Joint { fastening: :lashing, max_pull, max_bend }
}

// Rods of a metre, with these joints between them.
fn rods(joints: [Joint]) -> Tool {
  Tool { bodies: List.filled(joints.size + 1, rod(100)), joints }
}

test "a tool gets its length, stiffness and grip from its parts" {
  tool = Tool {
    bodies: [rod(100, 20, 0), rod(60, 9, 7), rod(10, 30, 0)],
    joints: [joint(5, 12), joint(5, 40)],
  }

  expect (tool.length(), tool.stiffness(), tool.hook(), tool.grip()) == (155, 9, some(1), 7)
  expect rods([joint(5, 4)]).stiffness() == 4
}

test "the weakest joint breaks, and of two equals the nearer" {
  expect rods([joint(20), joint(8), joint(12)]).bear(3, :pull, 30) == :breaks(1, 8)
  expect rods([joint(20), joint(8), joint(8)]).bear(3, :pull, 30) == :breaks(1, 8)
}

test "a joint holds right up to its limit" {
  expect rods([joint(8)]).bear(1, :pull, 8) == :holds
  expect rods([joint(8)]).bear(1, :pull, 9) == :breaks(0, 8)
}

test "a joint beyond the tip isn't loaded, however weak it is" {
  tool = rods([joint(20), joint(1)])
  expect tool.bear(1, :pull, 15) == :holds
  expect tool.bear(1, :pull, 25) == :breaks(0, 20)
}

test "which joint is weakest depends on the strain" {
  tool = rods([joint(6, 40), joint(14, 9)])
  expect tool.bear(2, :pull, 20) == :breaks(0, 6)
  expect tool.bear(2, :bend, 20) == :breaks(1, 9)
}

test "a part that yields first spares the joints" {
  tool = Tool { bodies: [rod(100, 4), rod(100, 50, 3)], joints: [joint(8, 8)] }
  expect tool.bear(1, :pull, 20) == :yields(1, 3)
  expect tool.bear(1, :bend, 20) == :yields(0, 4)
}

test "when a hook and a joint are both too weak, the weaker gives, and in a tie the hook" {
  hook = rod(100, grip: 12)
  expect Tool { bodies: [rod(100), hook], joints: [joint(9)] }.bear(1, :pull, 19) == :breaks(0, 9)
  expect Tool { bodies: [rod(100), hook], joints: [joint(12)] }.bear(1, :pull, 19) == :yields(1, 12)
}

test "on something slippery, a hook slips at the lower of two grips unless a joint is weaker" {
  expect rods([joint(10)]).bear(1, :pull, 10, max_grip: 10) == :holds
  expect rods([joint(10)]).bear(1, :pull, 11, max_grip: 10) == :yields(1, 10)
  expect rods([joint(9)]).bear(1, :pull, 60, max_grip: 10) == :breaks(0, 9)
  expect Tool { bodies: [rod(100, grip: 8)], joints: [] }.bear(0, :pull, 60, 10) == :yields(0, 8)
}

type Small = Int where 0 <= it <= 6
data Link { max_pull: Small, max_bend: Small, stiffness: Small, grip: Small }

// Adds a kilo at a time, and looks along the tool for whatever that's too much for.
fn first_to_give(tool: Tool, tip: Size, strain: Strain, load: Kg, max_grip: Kg?) -> Outcome {
  for kilos in 1..=load {
    for at in 0..=tip {
      body = tool.bodies[at]
      is_too_slippery = max_grip is some(most) and most < kilos
      slips = strain is :pull and at == tip and (body.grip() < kilos or is_too_slippery)
      bows = strain is :bend and body.stiffness() < kilos
      if slips or bows { return :yields(at, kilos - 1) }
    }

    for at, each_joint in tool.joints[..tip] {
      limit = if strain is :pull { each_joint.max_pull } else { each_joint.max_bend }
      if limit < kilos { return :breaks(at, kilos - 1) }
    }
  }

  :holds
}

test "a tool gives way just as if it were loaded a kilo at a time" (
  links: List<Link>,
  strain: Strain,
  load: Small,
  max_grip: Small?,
) {
  tool = Tool {
    bodies: [rod(100)] + links.map(link => rod(100, link.stiffness, link.grip)),
    joints: links.map(link => joint(link.max_pull, link.max_bend)),
  }

  for tip in 0..=links.size {
    expect tool.bear(tip, strain, load, max_grip)
      == first_to_give(tool, tip, strain, load, max_grip)
  }
}
