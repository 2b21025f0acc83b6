// What the rules tell the narrator. A Thing in an event is a copy, as it was at that moment.
import ./body { Reshaping }
import ./parts { Part }
import ./things { Piece, Thing }

pub type Event =
  | waited
  | picked_up(Thing)
  | dropped(Thing)
  | trodden_in(Thing)
  | bedded_in(Thing)
  | going_under(Thing)
  | swallowed(Thing)
  | reshaped(Piece, Thing)

// Why an action wasn't even begun.
pub type Refusal =
  | not_carried(Part)
  | already_carried(Part)
  | out_of_reach(Part)
  | too_narrow(Part)
  | already_underfoot(Part)
  | keeps_shape(Part, Reshaping)
  | already_shaped(Part)
