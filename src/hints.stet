// Suggests a next step. Hints name particular things, but they're only one way through.
import ./parts { Part }
import ./world { World, starting_place }

fn is_with_a_passer(world: World, part: Part) -> Bool {
  world.stock.thing(part).place is :passing(_)
}

fn is_lying(world: World, part: Part) -> Bool { world.stock.thing(part).place is :lying(_) }

// Whether a part is still loose, in its first shape and where it began.
fn is_untried(world: World, part: Part) -> Bool {
  thing = world.stock.thing(part)
  thing.place == starting_place(part)
    and not thing.is_contraption()
    and thing.tip().body.shape is :as_made
}

pub fn next_step(world: World) -> Str {
  if world.shortfall() == 0 { return "You've done the hard part. PULL." }
  if world.stock.things.all(thing => thing.place is not :carried or thing.tool().grip() == 0) {
    return "Nothing that you're holding would catch hold. You can BEND soft metal into a hook, or LOOP a cord."
  }

  if is_untried(world, :hat) and is_untried(world, :umbrella) {
    return "Start small. EXTEND UMBRELLA, and then TAKE HAT WITH UMBRELLA."
  }

  if is_with_a_passer(world, :twine) {
    return "Your own clothes make a weak line. The ewe comes round every quarter of an hour with something better, and you can WAIT for her."
  }

  if is_lying(world, :plank) {
    return "The plank would be a fine foothold, and it's broad enough to catch by throwing. TIE a strong hook TO a long, strong cord."
  }

  if world.footholds().is_empty() {
    return "Your free leg has nothing to push on. STAND ON something broad."
  }

  if world.shortfall() > 25 {
    return "Get the mud's lead down to 25kg, or a line will pull you out of your boot. DIG, or STAND ON more."
  }

  "Now HOOK the GATE with a line whose every joint is up to it, or LEVER with something long and rigid. EXAMINE a contraption to find its weak spot."
}
