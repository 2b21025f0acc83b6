// Jobs that bend a tool: prising and digging. It sees only properties.
import ./body { Kg }
import ./mechanics { Outcome, Tool }

const cm_per_kg = 4
pub const digging_load: Kg = 3

// `blade` is the body that went under the heel, `force` is the most that a lever of that length can
// give, and `load` is what was put on it.
pub data Heave { blade: Size, force: Kg, load: Kg, outcome: Outcome }

// A limp tail isn't part of the lever.
fn blade(tool: Tool) -> Size {
  tool.bodies.find_last_where(body => body.stiffness() > 0) else 0
}

pub fn heave(tool: Tool, needed: Kg) -> Heave {
  // The blade is the farthest body that isn't limp, or the handle if they all are.
  claim result.blade < tool.bodies.size
  claim result.blade == 0 or tool.bodies[result.blade].stiffness() > 0
  claim every at in result.blade + 1..tool.bodies.size { tool.bodies[at].stiffness() <= 0 }

  // It gives 1kg for every 4cm up to the blade, and is loaded with no more than the boot needs.
  claim result.force == tool.span(0, result.blade) / 4
  claim result.load == min(result.force, needed)
  claim result.outcome == tool.bear(result.blade, :bend, result.load)

  tip = blade(tool)
  force = tool.length_between(0, tip) / cm_per_kg
  load = min(force, needed)
  Heave { blade: tip, force, load, outcome: tool.bear(tip, :bend, load) }
}

// The farthest body that would lift mud.
pub fn scoop(tool: Tool) -> Size? {
  claim (result is none) == every body in tool.bodies { body.scoop() <= 0 }
  claim if result is some(tip) {
    tip < tool.bodies.size
      and tool.bodies[tip].scoop() > 0
      and every at in tip + 1..tool.bodies.size { tool.bodies[at].scoop() <= 0 }
  }

  tool.bodies.find_last_where(body => body.scoop() > 0)
}
