// One turn: the player's action, and then the time that it took.
import ./attempts
import ./body { Reshaping }
import ./escapes
import ./events { Event, Refusal }
import ./handling
import ./joints { Method }
import ./parts { Part }
import ./passers { Passer }
import ./workshop
import ./world { Anchor, World, gives_fair_warning }

pub type Action =
  | wait
  | wait_for(Passer)
  | pick_up(Part)
  | drop(Part)
  | tread_in(Part)
  | reshape(Part, Reshaping)
  | join(part: Part, onto: Part, Method)
  | lash(part: Part, onto: Part, cord: Part)
  | reverse(Part)
  | untie(part: Part, from: Part?)
  | dismantle(Part)
  | fetch(part: Part, tool: Part)
  | dig(Part?)
  | struggle
  | lever(Part)
  | haul(Anchor, tool: Part)
  | give_up

pub data Turn { world: World, events: List<Event> }

// Fails with a Refusal. It works on a copy of the world, so a refused action changes nothing.
pub fn play(before: World, action: Action) -> Turn {
  // An action takes one minute, unless it ends the game or is a wait for a passer.
  claim if succeeds and result.world.exit is none and action is not :wait_for(_) {
    result.world.now == before.now + 1
  }

  // A plain wait leaves the world a minute on, and does nothing else to it.
  claim if action is :wait and before.exit is none {
    succeeds and result.world == after_waits(before, 1)
  }

  // A wait for a passer is refused exactly if it's in sight, or has lost what it brings.
  claim if action is :wait_for(passer) {
    fails == (before.can_see(passer) or not before.is_visiting(passer))
  }

  // Otherwise it leaves the world as so many plain waits would, and reports how many. It stops at
  // the first minute in which the passer is in sight, the game is over or a warning is given.
  claim if succeeds and action is :wait_for(passer) and before.exit is none {
    minutes = result.world.now - before.now
    minutes >= 1
      and result.world == after_waits(before, minutes)
      and (result.events.first() is some(:waited(reported)) and reported == minutes)
      and ends_wait(before, minutes, passer)
      and every earlier in 0..minutes { not ends_wait(before, earlier, passer) }
  }

  // However long a wait lasts, it only swallows what was nearly under when it began, and so could
  // have been taken instead. Whatever comes to be nearly under is warned of in that same wait.
  claim if succeeds and action is :wait | :wait_for(_) {
    gives_fair_warning(before.stock, result.world.stock, result.events)
  }

  // The weather lasts the whole game.
  claim if succeeds { result.world.weather == before.weather }

  // A minute of digging keeps all that it gains. After any other, rain wins back 1kg if it can.
  claim if succeeds and result.world.exit is none and action is not :wait_for(_) {
    result.world.dug
      == if result.events.first() is some(:dug(_, gained)) and gained > 0 {
        before.dug + gained
      } else if before.weather is :rain and before.dug > 0 {
        before.dug - 1
      } else {
        before.dug
      }
  }

  // That goes for each minute of a wait for a passer.
  claim if succeeds and action is :wait_for(_) { has_only_refilled(before, result.world) }

  // While the mud is winning, only a lever, a line or the farmer gets you out.
  claim if succeeds and before.exit is none and before.shortfall() > 0 {
    action is :lever(_) | :haul(_, _) or result.world.exit is none | some(:rescued)
  }

  // There's no taking a step. Whatever is beyond the arm stays there until it's fetched, with a
  // tool in hand whose hook reaches it.
  claim if succeeds {
    every part: Part {
      was = before.stock.place_of(part)
      if was is :lying(_) | :passing(_) and result.world.stock.place_of(part) != was {
        action is :fetch(wanted, tool)
          and before.stock.thing(wanted).includes(part)
          and attempts.is_within_reach(before, wanted, tool)
      }
    }
  }

  var world = before
  event: Event = match action {
    :wait => :waited(1)
    :wait_for(passer) => return wait_for(before, passer)
    :pick_up(part) => handling.pick_up(edit world, part)
    :drop(part) => handling.drop(edit world, part)
    :tread_in(part) => handling.tread_in(edit world, part)
    :reshape(part, reshaping) => workshop.reshape(edit world, part, reshaping)
    :join(part, onto, method) => workshop.join(edit world, part, onto, method)
    :lash(part, onto, cord) => workshop.lash(edit world, part, onto, cord)
    :reverse(part) => workshop.reverse(edit world, part)
    :untie(part, from) => workshop.untie(edit world, part, from)
    :dismantle(part) => workshop.dismantle(edit world, part)
    :fetch(part, tool) => attempts.fetch(edit world, part, tool)
    :dig(tool) => escapes.dig(edit world, tool)
    :struggle => escapes.struggle(edit world)
    :lever(tool) => escapes.lever(edit world, tool)
    :haul(anchor, tool) => escapes.haul(edit world, anchor, tool)
    :give_up => escapes.give_up(edit world)
  }

  if world.exit is not none { return Turn { world, events: [event] } }
  meanwhile = world.pass_minute(has_dug: world.dug > before.dug)
  Turn { world, events: [event] + meanwhile }
}

// Lets the minutes go by until a passer next arrives, something is said to be nearly under, or the
// farmer ends the game.
fn wait_for(before: World, passer: Passer) -> Turn {
  if before.can_see(passer) { fail Refusal.already_here(passer) }
  if not before.is_visiting(passer) { fail Refusal.nothing_to_bring(passer) }

  var world = before, meanwhile = List<Event>()
  while world.exit is none and not world.can_see(passer) {
    invariant world.now >= before.now and world == after_waits(before, world.now - before.now)
    invariant every earlier in 0..world.now - before.now { not ends_wait(before, earlier, passer) }
    invariant not warns_in_minute(before, world.now - before.now)
    invariant gives_fair_warning(before.stock, world.stock, [])
    invariant world.weather == before.weather
    invariant world.exit == before.exit or world.exit == :rescued
    invariant world.stock.leaves_distant_parts(before.stock)
    invariant has_only_refilled(before, world)

    events = world.pass_minute(has_dug: false)
    meanwhile += events
    if events.any(event => event is :going_under(_)) { break }
  }

  Turn { world, events: [Event.waited(world.now - before.now)] + meanwhile }
}

// The world after so many plain waits.
spec fn after_waits(world: World, minutes: Int) -> World {
  if minutes <= 0 { world } else { a_minute_on(after_waits(world, minutes - 1)) }
}

fn a_minute_on(take world: World) -> World {
  _ = world.pass_minute(has_dug: false)
  world
}

fn events_of_a_minute(take world: World) -> List<Event> { world.pass_minute(has_dug: false) }

// Whether the last of so many plain waits says that something is nearly under.
spec fn warns_in_minute(before: World, minutes: Int) -> Bool {
  minutes > 0
    and events_of_a_minute(after_waits(before, minutes - 1)).any(event => event is :going_under(_))
}

spec fn ends_wait(before: World, minutes: Int, passer: Passer) -> Bool {
  world = after_waits(before, minutes)
  world.can_see(passer) or world.exit is not none or warns_in_minute(before, minutes)
}

spec fn has_only_refilled(before: World, after: World) -> Bool {
  lost = if before.weather is :rain { after.now - before.now } else { 0 }
  after.dug == max(before.dug - lost, 0)
}
