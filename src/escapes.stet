// Loosening the mud's hold, and the ways of getting out of it.
import ./attempts { break_if_overloaded }
import ./body { Kg }
import ./casting { Target }
import ./events { Event, Refusal }
import ./levering
import ./mud
import ./parts { Part }
import ./passers { Passer }
import ./world { Anchor, World, gate_distance }

const handful: Kg = 2

// A line pulls on the leg and not the boot. With any more than this, the foot comes out alone.
pub const boot_grip: Kg = 25

// The most that a hook grips on the gate or the tow bar, when a frost has glazed them.
const glazed_grip: Kg = 10

pub fn dig(edit world: World, tool_part: Part?) -> Event {
  // There's no digging in a frost, with a tool or without.
  claim if (old world).weather is :frost { fails }

  // The hole grows by just what's reported, and not at all if the dig fails.
  claim if succeeds {
    world.dug == (old world).dug + if result is :dug(_, gained) { gained } else { 0 }
  }

  // Only for other proofs.
  claim world.stock.leaves_distant_parts((old world).stock)

  if world.weather is :frost { fail Refusal.frozen }
  if world.dug == mud.max_dug { fail Refusal.dug_enough }
  part = tool_part else {
    world.has_muddy_hands = true
    return :dug(none, loosen(edit world, handful))
  }

  thing = world.carried(part)
  tool = thing.tool()
  tip = levering.scoop(tool) else fail Refusal.no_scoop(part)
  world.muddy(thing.pieces[tip].part)
  outcome = tool.bear(tip, :bend, levering.digging_load)
  if outcome is :holds {
    return :dug(thing.pieces[tip].part, loosen(edit world, tool.bodies[tip].scoop()))
  }

  break_if_overloaded(edit world, thing, outcome, work_distance: 0)
  :failed_to_dig(thing, outcome)
}

// Returns how much was gained. Past a certain depth the hole refills as fast as it's dug.
fn loosen(edit world: World, amount: Kg) -> Kg {
  gained = min(amount, mud.max_dug - world.dug)
  world.dug += gained
  gained
}

pub fn struggle(edit world: World) -> Event {
  // While the mud is winning, a heave changes nothing.
  claim if (old world).shortfall() > 0 { world == old world }

  if world.shortfall() == 0 { world.exit = :stepped_out }
  :struggled(world.shortfall())
}

pub fn lever(edit world: World, part: Part) -> Event {
  // It frees you only with a foothold, and a lever that's long enough and bears the load.
  claim if world.exit != (old world).exit and (old world).shortfall() > 0 {
    needed = (old world).shortfall()
    heave = levering.heave((old world).stock.thing(part).tool(), needed)
    not (old world).footholds().is_empty() and heave.load == needed and heave.outcome is :holds
  }

  // Only for other proofs.
  claim world.stock.leaves_distant_parts((old world).stock)

  thing = world.carried(part)
  needed = world.shortfall()
  if needed == 0 { return struggle(edit world) }
  if world.footholds().is_empty() { fail Refusal.no_fulcrum }

  heave = levering.heave(thing.tool(), needed)
  if heave.outcome is :holds and heave.force >= needed { world.exit = :levered_out }
  world.muddy(thing.pieces[heave.blade].part)
  break_if_overloaded(edit world, thing, heave.outcome, work_distance: 0)
  :levered(thing, heave, needed)
}

pub fn haul(edit world: World, anchor: Anchor, part: Part) -> Event {
  // It frees you only with a line in hand that reaches, and that bears all of the mud's lead.
  claim if world.exit != (old world).exit {
    line = (old world).stock.thing(part).tool()
    (old world).stock.place_of(part) is :carried
      and line.hook() is some(tip)
      and 80 + line.span(0, tip) >= (if anchor is :gate { 460 } else { 250 })
      and line.bear(tip, :pull, (old world).shortfall()) is :holds
      and (anchor is :gate or (old world).can_see(:tractor))
  }

  // In a frost, no line frees you from a lead of more than 10kg.
  claim if (old world).weather is :frost and (old world).shortfall() > 10 {
    world.exit == (old world).exit
  }

  // No piece of a line that breaks ends up farther off than what it was hooked to.
  claim attempts.leaves_nothing_beyond(old world, world, if anchor is :gate { 460 } else { 250 })

  // Only for other proofs.
  claim world.stock.leaves_distant_parts((old world).stock)

  thing = world.carried(part)
  if anchor is :tractor and not world.can_see(:tractor) { fail Refusal.out_of_sight(:tractor) }
  distance = match anchor {
    :gate => gate_distance
    :tractor => Passer.tractor.distance
  }

  max_grip: Kg? = if world.weather is :frost { glazed_grip } else { none }
  target = Target { distance, load: world.shortfall(), is_broad: true, max_grip }
  cast = casting.cast(thing.tool(), target, world.weather)
  if cast is :caught(_, outcome) {
    if outcome is :holds {
      world.exit = :hauled_out(anchor)
      world.has_boot = target.load <= boot_grip
    }

    if outcome is :breaks(_, _) { world.has_fallen = true }
    break_if_overloaded(edit world, thing, outcome, distance)
  }

  :hauled(anchor, thing, target, cast)
}

pub fn give_up(edit world: World) -> Event {
  // Giving up ends the game, and it's the farmer who gets you out.
  claim world.exit is not none
  claim if (old world).exit is none { world.exit == :rescued }

  // Only for other proofs.
  claim world.stock.leaves_distant_parts((old world).stock)

  while world.exit is none { _ = world.pass_minute(has_dug: false) }

  :gave_up
}
