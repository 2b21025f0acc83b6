// Getting a tool's hook to something out of reach, and pulling. It sees only properties.
import ./body { Cm, Kg }
import ./mechanics { Outcome, Spot, Tool }
import ./weather { Weather }

pub const arm_reach: Cm = 80

// A thrown hook can't be steered, so it only catches a target that's broad. A slippery one has a
// `max_grip`, which no hook can better.
pub data Target { distance: Cm, load: Kg, is_broad: Bool, max_grip: Kg? = none }

// Why a hook never got hold. Nothing was loaded, so nothing breaks.
pub type Miss =
  | no_hook
  | short(by: Cm)
  | too_light_to_throw(droop: Spot, range: Cm)
  | too_slender_to_throw_at(droop: Spot)
  | blown_back(droop: Spot)

pub type Cast = missed(Miss) | caught(is_thrown: Bool, Outcome)

// The length that something of this stiffness can hold out level.
fn overhang_limit(stiffness: Kg) -> Cm {
  if stiffness == 0 { 0 } else { 100 + 25 * stiffness }
}

// The spot nearest the hand that can't hold up all that lies between it and the tip.
fn droop(tool: Tool, tip: Size) -> Spot? {
  require tip < tool.bodies.size

  // Only for other proofs.
  claim (result is none) == stays_level(tool, tip)
  claim if result is some(spot) { droops_at(tool, tip, spot) }

  for at in 0..=tip {
    if tool.length_between(at, tip) > overhang_limit(tool.bodies[at].stiffness()) {
      return :part(at)
    }

    if at < tip and tool.length_between(at + 1, tip) > overhang_limit(tool.joints[at].max_bend) {
      return :joint(at)
    }
  }

  none
}

// It's the weight at the far end that carries a line, from the joint that holds the hook outward.
fn throwing_range(tool: Tool, tip: Size) -> Cm {
  lashings = tool.joints[max(tip - 1, 0)..].sum(joint => joint.grams)
  100 + tool.bodies[tip..].sum(body => body.make.grams) + lashings
}

// Holds the tool out if it's stiff enough, and otherwise throws it.
pub fn cast(tool: Tool, target: Target, weather: Weather) -> Cast {
  // Nothing is caught beyond the arm and the tool, and what then happens is up to the loaded
  // joints. It's thrown only if it would droop.
  claim if result is :caught(is_thrown, outcome) {
    tool.hook() is some(tip)
      and reaches(tool, tip, target)
      and outcome == tool.bear(tip, :pull, target.load, target.max_grip)
      and is_thrown == not stays_level(tool, tip)
  }

  // A hook that reaches always catches if it stays level, or can be thrown at something broad.
  // Nothing can be thrown in a gale.
  claim (result is :caught(_, _))
    == (tool.hook() is some(tip)
      and reaches(tool, tip, target)
      and (stays_level(tool, tip)
        or (weather is not :gale and carries(tool, tip, target) and target.is_broad)))

  // The reason that's given for a miss is true.
  claim if result is :missed(miss) { explains(tool, target, weather, miss) }

  tip = tool.hook() else return :missed(:no_hook)
  gap = target.distance - arm_reach - tool.length_between(0, tip)
  if gap > 0 { return :missed(:short(gap)) }

  slack = droop(tool, tip)
  if slack is some(spot) {
    if weather is :gale { return :missed(:blown_back(spot)) }
    range = throwing_range(tool, tip)
    if range < target.distance { return :missed(:too_light_to_throw(spot, range)) }
    if not target.is_broad { return :missed(:too_slender_to_throw_at(spot)) }
  }

  :caught(slack is not none, tool.bear(tip, :pull, target.load, target.max_grip))
}

// The rules above as the claims read them. These have their own numbers, so that a slip in the
// code's can't change both.

spec fn reaches(tool: Tool, tip: Size, target: Target) -> Bool {
  tip < tool.bodies.size and target.distance <= 80 + tool.span(0, tip)
}

spec fn holds_up(stiffness: Kg, length: Int) -> Bool {
  length <= if stiffness == 0 { 0 } else { 100 + 25 * stiffness }
}

spec fn droops_at(tool: Tool, tip: Size, spot: Spot) -> Bool {
  tip < tool.bodies.size and match spot {
    :part(at) => at <= tip and not holds_up(tool.bodies[at].stiffness(), tool.span(at, tip))
    :joint(at) => at < tip and not holds_up(tool.joints[at].max_bend, tool.span(at + 1, tip))
  }
}

spec fn stays_level(tool: Tool, tip: Size) -> Bool {
  tip < tool.bodies.size
    and every at in 0..=tip { holds_up(tool.bodies[at].stiffness(), tool.span(at, tip)) }
    and every at in 0..tip { holds_up(tool.joints[at].max_bend, tool.span(at + 1, tip)) }
}

// The hook, the joint that holds it on, and all that's beyond it.
spec fn thrown_grams(tool: Tool, tip: Size) -> Int {
  require tip < tool.bodies.size

  tool.bodies[tip].make.grams
    + (if tip > 0 { tool.joints[tip - 1].grams } else { 0 })
    + tool.bodies[tip + 1..].sum(body => body.make.grams)
    + tool.joints[tip..].sum(joint => joint.grams)
}

spec fn carries(tool: Tool, tip: Size, target: Target) -> Bool {
  tip < tool.bodies.size and target.distance <= 100 + thrown_grams(tool, tip)
}

spec fn explains(tool: Tool, target: Target, weather: Weather, miss: Miss) -> Bool {
  tip = tool.hook() else return miss is :no_hook
  match miss {
    :no_hook => false
    :short(gap) => gap > 0 and target.distance == 80 + tool.span(0, tip) + gap
    :too_light_to_throw(spot, range) => droops_at(tool, tip, spot)
      and weather is not :gale
      and not carries(tool, tip, target)
      and range == 100 + thrown_grams(tool, tip)
    :too_slender_to_throw_at(spot) =>
      droops_at(tool, tip, spot) and weather is not :gale and not target.is_broad
    :blown_back(spot) =>
      droops_at(tool, tip, spot) and weather is :gale and reaches(tool, tip, target)
  }
}
