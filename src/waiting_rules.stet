// The rules of waiting, which `turn.play` claims to keep, and the slow model that they go by. The
// game runs nothing in this file.
import ./events { Event }
import ./passers { Passer }
import ./turn { Action, Turn }
import ./world { World, gives_fair_warning }

// A wait for a passer is refused exactly if it's in sight, or has lost what it brings. A plain wait
// never is.
pub spec fn is_pointless(before: World, wait: Action) -> Bool {
  wait is :wait_for(passer) and (before.can_see(passer) or not before.is_visiting(passer))
}

// All the rules for a wait that isn't refused.
pub spec fn is_true_wait(before: World, wait: Action, turn: Turn) -> Bool {
  // However long a wait lasts, it only swallows what was nearly under when it began, and so could
  // have been taken instead. Whatever comes to be nearly under is warned of in that same wait.
  gives_fair_warning(before.stock, turn.world.stock, turn.events)
    and if wait is :wait_for(passer) {
      is_so_many_waits(before, passer, turn) and has_only_refilled(before, turn.world)
    } else {
      is_one_wait(before, turn)
    }
}

// A plain wait leaves the world a minute on, and does nothing else to it.
spec fn is_one_wait(before: World, turn: Turn) -> Bool {
  if before.exit is none { turn.world == after_waits(before, 1) }
}

// A wait for a passer leaves the world as so many plain waits would, and reports how many. It stops
// at the first minute that ends it.
spec fn is_so_many_waits(before: World, passer: Passer, turn: Turn) -> Bool {
  minutes = turn.world.now - before.now
  if before.exit is none {
    minutes >= 1
      and turn.world == after_waits(before, minutes)
      and (turn.events.first() is some(:waited(reported)) and reported == minutes)
      and ends_wait(before, minutes, passer)
      and every earlier in 0..minutes { not ends_wait(before, earlier, passer) }
  }
}

// A wait ends when the passer is in sight, the game is over or a warning is given.
pub spec fn ends_wait(before: World, minutes: Int, passer: Passer) -> Bool {
  world = after_waits(before, minutes)
  world.can_see(passer) or world.exit is not none or warns_in_minute(before, minutes)
}

// Rain wins back 1kg of what's dug in each minute of a wait. Other weather wins back none.
pub spec fn has_only_refilled(before: World, after: World) -> Bool {
  lost = if before.weather is :rain { after.now - before.now } else { 0 }
  after.dug == max(before.dug - lost, 0)
}

// The world after so many plain waits.
pub spec fn after_waits(world: World, minutes: Int) -> World {
  if minutes <= 0 { world } else { a_minute_on(after_waits(world, minutes - 1)) }
}

// Whether the last of so many plain waits says that something is nearly under.
pub spec fn warns_in_minute(before: World, minutes: Int) -> Bool {
  minutes > 0
    and events_of_a_minute(after_waits(before, minutes - 1)).any(event => event is :going_under(_))
}

// These two can't be spec functions, since one of those would have to prove that `pass_minute`
// never panics.

fn a_minute_on(take world: World) -> World {
  _ = world.pass_minute(has_dug: false)
  world
}

fn events_of_a_minute(take world: World) -> List<Event> { world.pass_minute(has_dug: false) }
