// Waiting for a passer. What's proved of it is set out in waiting_rules.stet.
import ./events { Event, Refusal }
import ./passers { Passer }
import ./waiting_rules { after_waits, ends_wait, has_only_refilled, warns_in_minute }
import ./world { World, gives_fair_warning }

// Lets the minutes go by until a passer next arrives, something is said to be nearly under, or the
// farmer ends the game.
pub fn wait_for(edit world: World, passer: Passer) -> List<Event> {
  if world.can_see(passer) { fail Refusal.already_here(passer) }
  if not world.is_visiting(passer) { fail Refusal.nothing_to_bring(passer) }

  spec before = world
  began = world.now
  var meanwhile = List<Event>()
  while world.exit is none and not world.can_see(passer) {
    invariant world.now >= began and world == after_waits(before, world.now - began)
    invariant every earlier in 0..world.now - began { not ends_wait(before, earlier, passer) }
    invariant not warns_in_minute(before, world.now - began)

    // The list of events is empty because no warning has been needed so far. Nothing has come to be
    // nearly under, or the loop would have stopped.
    invariant gives_fair_warning(before.stock, world.stock, [])
    invariant has_only_refilled(before, world)

    // These carry the claims that `turn.play` makes of every action.
    invariant world.weather == before.weather
    invariant world.exit == before.exit or world.exit == :rescued
    invariant world.stock.leaves_distant_parts(before.stock)

    events = world.pass_minute(has_dug: false)
    meanwhile += events
    if events.any(event => event is :going_under(_)) { break }
  }

  [Event.waited(world.now - began)] + meanwhile
}
