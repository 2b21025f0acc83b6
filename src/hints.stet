// Suggests a next step. Hints name particular things, but they're only one way through.
import ./escapes { boot_grip }
import ./parts { Part }
import ./passers { Passer }
import ./routes { Step }
import ./turn { Action }
import ./world { World, starting_place }

fn is_with_a_passer(world: World, part: Part) -> Bool {
  world.stock.thing(part).place is :passing(_)
}

fn is_lying(world: World, part: Part) -> Bool { world.stock.thing(part).place is :lying(_) }

// Whether a part is still loose, in its first shape and where it began.
fn is_untried(world: World, part: Part) -> Bool {
  thing = world.stock.thing(part)
  thing.place == starting_place(part)
    and not thing.is_contraption()
    and thing.tip().body.shape is :as_made
}

fn in_fair_weather(world: World) -> Text {
  if world.stock.things.all(thing => thing.place is not :carried or thing.tool().grip() == 0) {
    return "Nothing that you're holding would catch hold. You can BEND soft metal into a hook, or LOOP a cord."
  }

  if is_untried(world, :hat) and is_untried(world, :umbrella) {
    return "Start small. EXTEND UMBRELLA, and then TAKE HAT WITH UMBRELLA."
  }

  if world.can_see(:ewe) {
    return "Your own clothes make a weak line, and the ewe has something better. TAKE TWINE WITH a hook that reaches it."
  }

  if is_with_a_passer(world, :twine) {
    return "Your own clothes make a weak line. The ewe comes round every quarter of an hour with something better. WAIT FOR EWE."
  }

  if is_lying(world, :plank) {
    return "The plank would be a fine foothold, and it's broad enough to catch by throwing. TIE a strong hook TO a long, strong cord."
  }

  if world.footholds().is_empty() {
    return "Your free leg has nothing to push on. STAND ON something broad."
  }

  if world.shortfall() > boot_grip {
    return "Get the mud's lead down to {boot_grip}kg, or a line will pull you out of your boot. DIG, or STAND ON more."
  }

  "Now HOOK the GATE with a line whose every joint is up to it, or LEVER with something long and rigid. EXAMINE a contraption to find its weak spot."
}

// Whoever has what an action would fetch, if they're out of sight.
fn awaited(world: World, action: Action) -> Passer? {
  :fetch(part, _) = action else return none
  :passing(passer) = world.stock.thing(part).place else return none
  if world.can_see(passer) { none } else { passer }
}

// The world as an action would leave it, after any wait for a passer. That's none if the action
// would be refused, or if a catch or a dig would fail.
fn rehearse(world: World, action: Action) -> World? {
  if world.exit is not none { return none }
  if awaited(world, action) is not none { return rehearse(try rehearse(world, :wait), action) }

  played = turn.play(world, action) catch _ { return none }
  match played.events[0] {
    :fished(_, _, _, cast) if cast is not :caught(_, :holds) => none
    :failed_to_dig(_, _) => none
    else => played.world
  }
}

// Whether these steps would get the player out in both boots, passing over any that wouldn't work.
fn leads_out(take world: World, steps: [Step]) -> Bool {
  for step in steps {
    if rehearse(world, step.action) is some(after) { world = after }
  }

  world.exit is not none and world.has_boot
}

// Advises the latest step from which the rest of a route would work. Once the player has taken it,
// that's true of a later one, so the hints can't go round in circles.
fn along(route: [Step], world: World, otherwise: Str) -> Text {
  for at, step in reverse route {
    after = rehearse(world, step.action) else continue
    if not leads_out(after, route[at + 1..]) { continue }
    passer = awaited(world, step.action) else return step.advice
    return "The {passer.name} brings what you need next, every quarter of an hour. WAIT."
  }

  "The way that I know won't work from here, though you could UNDO until it does. {otherwise}"
}

pub fn next_step(world: World) -> Text {
  if world.shortfall() == 0 { return "You've done the hard part. PULL." }
  match world.weather {
    :fair => in_fair_weather(world)
    :gale => along(
      routes.through_a_gale,
      world,
      "Or else fish with a stiff pole, DIG, STAND ON something broad, and LEVER with something long and rigid.",
    )
    :rain => along(
      routes.through_rain,
      world,
      "Or else STAND ON something broad, DIG last of all, and then LEVER, or HOOK the GATE once the mud's lead is down to {boot_grip}kg and your wet joints are up to it.",
    )
    :frost => along(
      routes.through_a_frost,
      world,
      "Or else STAND ON all that's broad, and LEVER with something long and rigid. WEDGE two things together for length.",
    )
  }
}
