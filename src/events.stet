// What the rules tell the narrator. A Thing in an event is a copy, as it was at that moment.
import ./body { Kg, Reshaping }
import ./casting { Cast, Target }
import ./joints { Method }
import ./levering { Heave }
import ./mechanics { Outcome }
import ./parts { Part }
import ./passers { Passer }
import ./things { Link, Piece, Thing }
import ./world { Anchor }

pub type Event =
  | waited(minutes: Int)
  | picked_up(Thing)
  | dropped(Thing)
  | trodden_in(Thing)
  | bedded_in(Thing)
  | going_under(Thing)
  | swallowed(Thing)
  | reshaped(Piece, Thing)
  | joined(part: Part, onto: Part, Link, Thing)
  | reversed(Thing)
  | separated(List<Thing>)
  | fished(wanted: Thing, tool: Thing, Target, Cast)
  | arrived(Passer)
  | restless(Passer)
  | departed(Passer)
  | dug(scoop: Part?, gained: Kg)
  | failed_to_dig(Thing, Outcome)
  | struggled(shortfall: Kg)
  | levered(Thing, Heave, needed: Kg)
  | hauled(Anchor, Thing, Target, Cast)
  | bells
  | christening_began
  | gave_up
  | rescued

// Why an action wasn't even begun.
pub type Refusal =
  | not_carried(Part)
  | already_carried(Part)
  | out_of_reach(Part)
  | too_narrow(Part)
  | already_underfoot(Part)
  | keeps_shape(Part, Reshaping)
  | already_shaped(Part)
  | built_in(Part)
  | already_joined(Part, Part)
  | no_free_end(Part)
  | not_a_cord(Part)
  | wont_fasten(Part, Part, Method)
  | not_a_contraption(Part)
  | not_joined(Part, Part)
  | out_of_sight(Passer)
  | already_here(Passer)
  | nothing_to_bring(Passer)
  | dug_enough
  | frozen
  | no_scoop(Part)
  | no_fulcrum
