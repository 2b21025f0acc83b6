// Putting a tool to work on the world, and living with the result.
import ./body { Cm, Kg }
import ./casting { Target, arm_reach }
import ./events { Event, Refusal }
import ./handling
import ./mechanics { Outcome }
import ./parts { Part }
import ./things { Place, Thing }
import ./workshop
import ./world { World }

// The pull that it takes to drag something through the mud.
fn drag(thing: Thing) -> Kg { 1 + thing.grams() * 3 / 1000 }

// Whether a tool is in hand, and has a hook that reaches something that's there to be caught.
pub spec fn is_within_reach(world: World, wanted: Part, tool_part: Part) -> Bool {
  tool = world.stock.thing(tool_part).tool()
  tip = tool.hook() else return false
  reach = 80 + tool.span(0, tip)
  world.stock.place_of(tool_part) is :carried and match world.stock.place_of(wanted) {
    :lying(distance) => distance <= reach
    :passing(passer) => world.can_see(passer) and passer.distance <= reach
    else => false
  }
}

// Whether all that was in hand is now no more than a distance away.
pub spec fn leaves_nothing_beyond(before: World, after: World, distance: Cm) -> Bool {
  every part: Part {
    if before.stock.place_of(part) is :carried and after.stock.place_of(part) is :lying(away) {
      away <= distance
    }
  }
}

pub fn fetch(edit world: World, part: Part, tool_part: Part) -> Event {
  // Of all that's beyond the arm, only what's asked for can come, and only if the tool reaches it.
  claim every other: Part {
    was = (old world).stock.place_of(other)
    if was is :lying(_) | :passing(_) and world.stock.place_of(other) != was {
      (old world).stock.thing(part).includes(other) and is_within_reach(old world, part, tool_part)
    }
  }

  // Nothing that leaves the hand ends up farther off than what was being fetched.
  claim if succeeds and result is :fished(_, _, target, _) {
    leaves_nothing_beyond(old world, world, target.distance)
  }

  // What's caught by a tool that holds ends up in hand.
  claim if succeeds and result is :fished(_, _, _, :caught(_, :holds)) {
    world.stock.place_of(part) is :carried
  }

  tool = world.carried(tool_part)
  wanted = world.stock.thing(part)
  (distance, tug) = match wanted.place {
    :lying(away) => (away, 0)
    :passing(passer) if world.can_see(passer) => (passer.distance, passer.tug)
    else => return handling.pick_up(edit world, part)  // A tool makes no difference.
  }

  target = Target { distance, load: drag(wanted) + tug, is_broad: wanted.footing() > 0 }
  cast = casting.cast(tool.tool(), target, world.weather)
  if cast is :caught(_, outcome) {
    if outcome is :holds { world.stock.move(part, :carried) }
    break_if_overloaded(edit world, tool, outcome, distance)
  }

  :fished(wanted, tool, target, cast)
}

// The handle's side stays in the hand, hook outward, and a lashing drops by the boot. The rest
// falls where the joint was. However much slack there was, that's no farther off than the work,
// which is 0 at the boot.
pub fn break_if_overloaded(edit world: World, tool: Thing, outcome: Outcome, work_distance: Cm) {
  // Unless a joint broke, nothing changes.
  claim if outcome is not :breaks(_, _) { world == old world }

  // If one did, then only what's beyond it and its own lashing leave the hand.
  claim if outcome is :breaks(joint, _) {
    every part: Part {
      whole = (old world).stock.thing(tool.handle().part)
      place = world.stock.place_of(part)
      if whole.is_beyond(joint, part) {
        place == (old world).beside_boot()
          or (place is :lying(distance) and 80 < distance <= work_distance)
      } else if whole.is_lashed_at(joint, part) {
        place == (old world).beside_boot()
      } else {
        place == (old world).stock.place_of(part)
      }
    }
  }

  // What's kept wouldn't reach farther the other way round.
  claim if outcome is :breaks(_, _) { world.stock.has_hook_outward(tool.handle().part) }

  // Only for other proofs.
  claim if (old world).stock.place_of(tool.handle().part) is :carried {
    world.stock.leaves_distant_parts((old world).stock)
  }

  :breaks(joint, _) = outcome else return
  distance = min(tool.tool().length_between(0, joint), work_distance)
  landing: Place = if distance <= arm_reach { world.beside_boot() } else { :lying(distance) }
  world.stock.split(tool.handle().part, joint, landing, world.beside_boot())
  workshop.point_hook_outward(edit world, tool.handle().part)
}
