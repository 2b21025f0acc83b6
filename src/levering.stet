// Jobs that bend a tool: prising and digging. It sees only properties.
import ./body { Kg }
import ./mechanics { Outcome, Tool }

const cm_per_kg = 4
pub const digging_load: Kg = 3

// `force` is the most that a lever of this length can give, and `load` is what was put on it.
pub data Heave { force: Kg, load: Kg, outcome: Outcome }

// A limp tail isn't part of the lever.
fn blade(tool: Tool) -> Size {
  claim result < tool.bodies.size

  tool.bodies.find_last_where(body => body.stiffness() > 0) else 0
}

pub fn heave(tool: Tool, needed: Kg) -> Heave {
  claim result.load == min(result.force, needed)
  claim result.outcome == tool.bear(blade(tool), :bend, result.load)

  tip = blade(tool)
  force = tool.length_between(0, tip) / cm_per_kg
  load = min(force, needed)
  Heave { force, load, outcome: tool.bear(tip, :bend, load) }
}

pub fn scoop(tool: Tool) -> Size? { tool.bodies.find_last_where(body => body.scoop() > 0) }
