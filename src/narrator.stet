// Puts events and refusals into words.
import ./events { Event, Refusal }
import ./scenery { entry, whereabouts }
import ./things { Piece }
import ./wording { capitalized, name }
import ./world { World }

pub fn tell(event: Event) -> Text {
  match event {
    :waited => "You stand in a field."
    :picked_up(thing) => "You work {name(thing)} out of the mud, which parts with it noisily."
    :dropped(thing) => "You let {name(thing)} fall beside your boot. It begins, slowly, to sink."
    :trodden_in(thing) => "You tread {name(thing)} in with your free foot, and have a foothold worth {thing.footing()}kg."
    :bedded_in(thing) =>
      "{capitalized(name(thing))} stops sinking. It's now a foothold, worth {thing.footing()}kg."
    :going_under(thing) => "{capitalized(name(thing))} is nearly under. It's now or never."
    :swallowed(thing) => "With a small, satisfied noise, the mud closes over {name(thing)}."
    :reshaped(piece, thing) => "{reshaping(piece)}\n{entry(thing)}"
  }
}

fn reshaping(piece: Piece) -> Text {
  label = piece.part.label
  match piece.body.shape {
    :as_made => "You put the {label} back the way its maker intended."
    :hooked => "You work the {label} into a shaft with a tight hook at the end."
    :looped => "You tie a running loop in the end of the {label}."
    :straightened => "You pull the {label} as straight as it will go."
    :rolled => "You roll the {label} into a tight tube."
    :extended => "You draw the {label} out to its full length."
  }
}

pub fn explain(refusal: Refusal, world: World) -> Text {
  match refusal {
    :not_carried(part) => "You aren't holding the {part.label}. {whereabouts(world, part)}"
    :already_carried(part) => "You already have the {part.label}."
    :out_of_reach(part) => "Your arm won't reach the {part.label}. {whereabouts(world, part)}"
    :too_narrow(part) => "You'd only push the {part.label} under. A foothold has to be broad."
    :already_underfoot(part) => "You're standing on the {part.label} already."
    :keeps_shape(part, attempted) => "The {part.label} won't {attempted.name}."
    :already_shaped(part) => "The {part.label} is like that already."
  }
}
