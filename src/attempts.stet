// Putting a tool to work on the world, and living with the result.
import ./body { Kg }
import ./casting { Target, arm_reach }
import ./events { Event, Refusal }
import ./handling
import ./mechanics { Outcome }
import ./parts { Part }
import ./things { Place, Thing }
import ./world { World }

// The pull that it takes to drag something through the mud.
fn drag(thing: Thing) -> Kg { 1 + thing.grams() * 3 / 1000 }

pub fn fetch(edit world: World, part: Part, tool_part: Part) -> Event {
  tool = world.carried(tool_part)
  wanted = world.stock.thing(part)
  (distance, tug) = match wanted.place {
    :lying(away) => (away, 0)
    :passing(passer) if world.can_see(passer) => (passer.distance, passer.tug)
    else => return handling.pick_up(edit world, part)  // A tool makes no difference.
  }

  target = Target { distance, load: drag(wanted) + tug, is_broad: wanted.footing() > 0 }
  cast = casting.cast(tool.tool(), target)
  if cast is :caught(_, outcome) {
    if outcome is :holds { world.stock.move(part, :carried) }
    break_if_overloaded(edit world, tool, outcome, is_at_boot: false)
  }

  :fished(wanted, tool, target, cast)
}

// The handle stays in the hand. The rest falls where the joint was, which is in the mud if the work
// was at the boot, and a lashing always drops there.
pub fn break_if_overloaded(edit world: World, tool: Thing, outcome: Outcome, is_at_boot: Bool) {
  :breaks(joint, _) = outcome else return
  distance = tool.tool().length_between(0, joint)
  landing: Place = if is_at_boot or distance <= arm_reach { :sinking(0) } else { :lying(distance) }
  world.stock.split(tool.handle().part, joint, landing, :sinking(0))
}
