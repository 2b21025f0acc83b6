import random
import ./body { Body, Make }
import ./joints { Joint }
import ./parts { Part }
import ./scenes { everything_in_hand }
import ./things { Thing }
import ./workshop
import ./world { World }

// Two parts of a metre each, which reach 270cm with the arm. The second has the hook.
fn tool(handle_stiffness: Kg, max_bend: Kg, tip_stiffness: Kg, tip_grams: Int = 0) -> Tool {
  handle = Make { length: 100, stiffness: handle_stiffness, strength: 9, grams: 999 }
  tip = Make { length: 100, stiffness: tip_stiffness, strength: 9, grip: 9, grams: tip_grams }
  Tool {
    bodies: [Body { make: handle }, Body { make: tip }],
    joints: [Joint { fastening: :lashing, max_pull: 5, max_bend }],
  }
}

fn target(distance: Cm, is_broad: Bool = true, load: Kg = 1) -> Target {
  Target { distance, load, is_broad }
}

test "a tool reaches exactly as far as the arm and its hook" {
  expect cast(tool(9, 9, 9), target(270), :fair) == :caught(false, :holds)
  expect cast(tool(9, 9, 9), target(271), :fair) == :missed(:short(1))
  expect cast(tool(9, 9, 9).reversed(), target(270), :fair) == :missed(:short(90))
}

test "a whippy part will do at the tip, but not as the handle" {
  expect cast(tool(9, 9, 2), target(200), :fair) == :caught(false, :holds)
  expect cast(tool(2, 9, 9), target(200), :fair) == :missed(:too_light_to_throw(:part(0), 100))
}

test "a pole droops at a hinge" {
  expect cast(tool(9, 0, 9), target(200), :fair) == :missed(:too_light_to_throw(:joint(0), 100))
}

test "a line can be thrown as far as its tip's weight carries it, at something broad" {
  expect cast(tool(0, 0, 9, 100), target(200), :fair) == :caught(true, :holds)
  expect cast(tool(0, 0, 9, 99), target(200), :fair) == :missed(:too_light_to_throw(:part(0), 199))
  expect cast(tool(0, 0, 9, 100), target(200, false), :fair)
    == :missed(:too_slender_to_throw_at(:part(0)))
}

test "a gale blows back whatever reaches and would droop, whatever its weight or its target" {
  aim = target(200, each(true, false))
  expect cast(tool(0, 0, 9, each(0, 5000)), aim, :gale) == :missed(:blown_back(:part(0)))
  expect cast(tool(9, 0, 9), aim, :gale) == :missed(:blown_back(:joint(0)))
  expect cast(tool(9, 9, 9), aim, :gale) == :caught(false, :holds)
  expect cast(tool(0, 0, 9), target(271), :gale) == :missed(:short(1))
}

test "what's caught loads the joints" {
  expect cast(tool(9, 9, 9), target(200, load: 6), :fair) == :caught(false, :breaks(0, 5))
}

// Weighs the pieces from the hook outward, and each cord that's wound on one of them.
fn far_end_grams(thing: Thing, hook: Size) -> Int {
  far_end = thing.pieces[hook..].map(piece => piece.part)
  var grams = far_end.sum(part => part.body().make.grams)
  for at, link in thing.links {
    is_on_far_end = far_end.has(thing.pieces[at].part) or far_end.has(thing.pieces[at + 1].part)
    if is_on_far_end and link.cord is some(cord) { grams += cord.part.body().make.grams }
  }

  grams
}

test "whatever is built, a throw is carried by its far end and the lashings on that" (seed: u64) {
  var rng = random.new(seed), parts = Part.all.map(part => part)
  rng.shuffle(edit parts)
  var world = World { stock: everything_in_hand() }
  rods = parts.filter(part => not part.body().is_cord())

  // Each cord either lashes a rod on, or is knotted on as a piece.
  for at, cord in parts.filter(part => part.body().is_cord()) {
    end = world.stock.thing(rods[0]).tip().part
    _ = if rng.below(4) == 0 {
      workshop.join(edit world, cord, end, :tie)
    } else {
      workshop.lash(edit world, rods[at + 1], end, cord)
    }

    if rng.below(2) == 0 { world.stock.reverse(end) }
    thing = world.stock.thing(end)
    for hook in 0..thing.pieces.size {
      expect throwing_range(thing.tool(), hook) == 100 + far_end_grams(thing, hook)
    }
  }
}
