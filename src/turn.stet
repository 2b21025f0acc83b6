// One turn: the player's action, and then the time that it took.
import ./attempts
import ./body { Reshaping }
import ./escapes
import ./events { Event }
import ./handling
import ./joints { Method }
import ./parts { Part }
import ./passers { Passer }
import ./waiting
import ./waiting_rules { is_pointless, is_true_wait }
import ./workshop
import ./world { Anchor, World }

pub type Action =
  | wait
  | wait_for(Passer)
  | pick_up(Part)
  | drop(Part)
  | tread_in(Part)
  | reshape(Part, Reshaping)
  | join(part: Part, onto: Part, Method)
  | lash(part: Part, onto: Part, cord: Part)
  | reverse(Part)
  | untie(part: Part, from: Part?)
  | dismantle(Part)
  | fetch(part: Part, tool: Part)
  | dig(Part?)
  | struggle
  | lever(Part)
  | haul(Anchor, tool: Part)
  | give_up

pub data Turn { world: World, events: List<Event> }

// Fails with a Refusal. It works on a copy of the world, so a refused action changes nothing.
pub fn play(before: World, action: Action) -> Turn {
  // An action takes one minute, unless it ends the game or is a wait for a passer.
  claim if succeeds and result.world.exit is none and action is not :wait_for(_) {
    result.world.now == before.now + 1
  }

  // The weather lasts the whole game.
  claim if succeeds { result.world.weather == before.weather }

  // A minute of digging keeps all that it gains. After any other, rain wins back 1kg if it can.
  claim if succeeds and result.world.exit is none and action is not :wait_for(_) {
    result.world.dug
      == if result.events.first() is some(:dug(_, gained)) and gained > 0 {
        before.dug + gained
      } else if before.weather is :rain and before.dug > 0 {
        before.dug - 1
      } else {
        before.dug
      }
  }

  // While the mud is winning, only a lever, a line or the farmer gets you out.
  claim if succeeds and before.exit is none and before.shortfall() > 0 {
    action is :lever(_) | :haul(_, _) or result.world.exit is none | some(:rescued)
  }

  // There's no taking a step. Whatever is beyond the arm stays there until it's fetched, with a
  // tool in hand whose hook reaches it.
  claim if succeeds {
    every part: Part {
      was = before.stock.place_of(part)
      if was is :lying(_) | :passing(_) and result.world.stock.place_of(part) != was {
        action is :fetch(wanted, tool)
          and before.stock.thing(wanted).includes(part)
          and attempts.is_within_reach(before, wanted, tool)
      }
    }
  }

  // A wait, plain or long, keeps the rules in waiting_rules.stet.
  claim if action is :wait | :wait_for(_) {
    fails == is_pointless(before, action) and if succeeds { is_true_wait(before, action, result) }
  }

  var world = before
  var events: List<Event> = match action {
    :wait => [:waited(1)]
    :wait_for(passer) => waiting.wait_for(edit world, passer)
    :pick_up(part) => [handling.pick_up(edit world, part)]
    :drop(part) => [handling.drop(edit world, part)]
    :tread_in(part) => [handling.tread_in(edit world, part)]
    :reshape(part, reshaping) => [workshop.reshape(edit world, part, reshaping)]
    :join(part, onto, method) => [workshop.join(edit world, part, onto, method)]
    :lash(part, onto, cord) => [workshop.lash(edit world, part, onto, cord)]
    :reverse(part) => [workshop.reverse(edit world, part)]
    :untie(part, from) => [workshop.untie(edit world, part, from)]
    :dismantle(part) => [workshop.dismantle(edit world, part)]
    :fetch(part, tool) => [attempts.fetch(edit world, part, tool)]
    :dig(tool) => [escapes.dig(edit world, tool)]
    :struggle => [escapes.struggle(edit world)]
    :lever(tool) => [escapes.lever(edit world, tool)]
    :haul(anchor, tool) => [escapes.haul(edit world, anchor, tool)]
    :give_up => [escapes.give_up(edit world)]
  }

  // WAIT FOR has passed its own minutes.
  if world.exit is none and action is not :wait_for(_) {
    events.append(world.pass_minute(has_dug: world.dug > before.dug))
  }

  Turn { world, events }
}
