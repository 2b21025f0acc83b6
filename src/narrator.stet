// Puts events and refusals into words.
import ./body { Kg }
import ./casting { Cast, Target }
import ./events { Event, Refusal }
import ./joints { Method }
import ./levering { Heave, digging_load }
import ./mishaps
import ./parts { Part }
import ./scenery { entry, whereabouts }
import ./things { Link, Piece, Thing }
import ./wording { capitalized, kind_of, listed, name, rating }
import ./world { Anchor, World }

const rescue = "At half past eleven the farmer stops for his flask, sees you, and lifts you out under the arms like a lamb. The boot stays."

// `world` is as the turn left it.
pub fn tell(event: Event, world: World) -> Text {
  match event {
    :waited(1) => "You stand in a field."
    :waited(minutes) => "You stand in a field for {minutes} minutes."
    :picked_up(thing) if world.weather is :frost => "You pick up {name(thing)}."
    :picked_up(thing) => "You work {name(thing)} out of the mud, which parts with it noisily."
    :dropped(thing) if world.weather is :frost =>
      "You let {name(thing)} fall beside your boot, where it lies on the frost."
    :dropped(thing) => "You let {name(thing)} fall beside your boot. It begins, slowly, to sink."
    :trodden_in(thing) => "You tread {name(thing)} in with your free foot, and have a foothold worth {thing.footing()}kg."
    :bedded_in(thing) =>
      "{capitalized(name(thing))} stops sinking. It's now a foothold, worth {thing.footing()}kg."
    :going_under(thing) => "{capitalized(name(thing))} is nearly under. It's now or never."
    :swallowed(thing) => "With a small, satisfied noise, the mud closes over {name(thing)}."
    :reshaped(piece, thing) => "{reshaping(piece)}{in_hand(thing)}"
    :joined(part, onto, link, thing) =>
      "{joining(part, onto, link)} The {kind_of(link)} {rating(link.joint)}.{in_hand(thing)}"
    :reversed(thing) => "You pass it hand over hand.{in_hand(thing)}"
    :separated(things) => "You pick it apart, which gives you {listed(things.map(name))}."
    :fished(wanted, tool, target, cast) => {
      var success = "You draw it in, a little at a time, and {name(wanted)} is yours."
      if wanted.place is :passing(passer) and passer.farewell() is some(farewell) {
        success.add(" {farewell}")
      }

      casting_at(name(wanted), tool, target, cast, success, world)
    }
    :arrived(passer) => scenery.sighting(passer)
    :restless(passer) => passer.restlessness()
    :departed(passer) => passer.departure()
    :dug(none, gained) => "You push back your cuffs, for all the good it does, and dig with your hands. That loosens the mud's hold by {gained}kg."
    :dug(some(scoop), gained) => "You ladle mud away from your ankle with the {scoop.label}, which loosens its hold by {gained}kg."
    :failed_to_dig(tool, outcome) =>
      "You dig in with {name(tool)}. {mishaps.under_bending(world, tool, outcome, digging_load)}"
    :struggled(0) => "You plant your free foot and push. There is a long, low, personal noise, and you step out of the mud."
    :struggled(shortfall) =>
      "You heave until you see stars, and are {shortfall}kg short. The mud hardly notices."
    :levered(tool, heave, needed) => levering_with(tool, heave, needed, world)
    :hauled(anchor, tool, target, cast) => hauling(anchor, tool, target, cast, world)
    :bells => "The bells of St Swithin's start up. If you were free in five minutes, you'd make it."
    :christening_began => "The tower clock strikes eleven. Faintly, an organ begins without you."
    :gave_up => "You fold your arms and become part of the landscape. {rescue}"
    :rescued => rescue
  }
}

fn casting_at(
  what: Str,
  tool: Thing,
  target: Target,
  cast: Cast,
  success: Str,
  world: World,
) -> Text {
  match cast {
    :missed(miss) => mishaps.missed(tool, what, miss)
    :caught(is_thrown, outcome) => {
      delivery = if is_thrown {
        "whirl {name(tool)} round and let fly"
      } else {
        "ease {name(tool)} out over the mud"
      }

      ending = match outcome {
        :holds => success
        :yields(at, held) => mishaps.slipped(tool, at, held, target.load)
        :breaks(at, held) => mishaps.broke(world, tool, at, held, target.load)
      }

      "You {delivery}, and it catches {what}. {ending}"
    }
  }
}

fn hauling(anchor: Anchor, tool: Thing, target: Target, cast: Cast, world: World) -> Text {
  how = match anchor {
    :gate => "You haul, and everything holds."
    :tractor => "The slack runs out, and everything holds, including you, for rather longer than you meant to."
  }

  boot = if world.has_boot {
    "The mud lets go, boot and all."
  } else {
    "At {target.load}kg, something has to give, and your foot comes out of its boot."
  }

  story = casting_at("the {anchor.name}", tool, target, cast, "{how} {boot}", world)
  if cast is :caught(_, :breaks(_, _)) {
    "{story} You sit down, suddenly and {if world.is_messy() { "deeply" } else { "hard" }}."
  } else {
    story
  }
}

fn levering_with(tool: Thing, heave: Heave, needed: Kg, world: World) -> Text {
  var result = mishaps.under_bending(world, tool, heave.outcome, needed)
  if heave.outcome is :holds {
    result.add(
      if heave.force < needed {
        " But a lever of this length is only good for {heave.force}kg, and it needs {needed}kg."
      } else {
        " The boot comes up like a cork."
      }
    )
  }

  "You work {name(tool)} under your heel, across your foothold, and lean. {result}"
}

fn reshaping(piece: Piece) -> Text {
  label = piece.part.label
  match piece.body.shape {
    :as_made => "You put the {label} back the way its maker intended."
    :hooked => "You work the {label} into a shaft with a tight hook at the end."
    :looped => "You tie a running loop in the end of the {label}."
    :straightened => "You pull the {label} as straight as it will go."
    :rolled => "You roll the {label} into a tight tube."
    :extended => "You draw the {label} out to its full length."
  }
}

fn joining(part: Part, onto: Part, link: Link) -> Text {
  both = "the {part.label} and the {onto.label}"
  match link.joint.fastening {
    :knot => "You tie {both} together."
    :lashing => "You lay {both} side by side, and bind them."
    :wedge => "You jam {both} together, one inside the other."
    :twist => "You wind {both} together."
  }
}

// Says which way round a new tool is held, and what it can do.
fn in_hand(thing: Thing) -> Text {
  if not thing.is_contraption() { return "\n{entry(thing)}" }
  business = match thing.tool().hook() {
    none => "nothing on it would catch hold"
    some(at) if at == thing.links.size => "the {thing.tip().part.label} is the business end"
    some(at) => "whatever is beyond the {thing.pieces[at].part.label} just dangles"
  }

  " You hold it by the {thing.handle().part.label}, and {business}.\n{entry(thing)}"
}

table why_not(method: Method) -> Str {
  :tie            => "Neither is a cord. Name one to lash them with, as in TIE ... TO ... WITH BOOTLACE."
  :wedge          => "Neither has a socket that the other would fit."
  :twist          => "Neither is soft metal that would stay wound."
  :whatever_works => "Neither ties, fits or winds round the other. TIE them WITH a cord."
}

pub fn explain(refusal: Refusal, world: World) -> Text {
  match refusal {
    :not_carried(part) => "You aren't holding the {part.label}. {whereabouts(world, part)}"
    :already_carried(part) => "You already have the {part.label}."
    :out_of_reach(part) => "Your arm won't reach the {part.label}. {whereabouts(world, part)}"
    :too_narrow(part) if world.weather is :frost =>
      "Your foot would only skid off the {part.label}. A foothold has to be broad."
    :too_narrow(part) => "You'd only push the {part.label} under. A foothold has to be broad."
    :already_underfoot(part) => "You're standing on the {part.label} already."
    :keeps_shape(part, attempted) => "The {part.label} won't {attempted.name}."
    :already_shaped(part) => "The {part.label} is like that already."
    :built_in(part) => "You'd have to UNTIE the {part.label} first."
    :already_joined(part, onto) if part == onto =>
      "The {part.label} is already firmly attached to itself."
    :already_joined(part, onto) =>
      "The {part.label} and the {onto.label} are already in the same contraption."
    :no_free_end(part) => "The {part.label} has no free end. Add to one end of the contraption."
    :not_a_cord(part) => "You can't lash anything with the {part.label}. It takes a cord."
    :wont_fasten(part, onto, method) =>
      "You offer the {part.label} up to the {onto.label}. {why_not(method)}"
    :not_a_contraption(part) => "The {part.label} isn't joined to anything."
    :not_joined(part, other) => "There's no joint between the {part.label} and the {other.label}."
    :out_of_sight(passer) => scenery.absence(passer, world.weather, " just now")
    :already_here(passer) => "The {passer.name} is here already."
    :nothing_to_bring(passer) => "The {passer.name} has nothing more to bring you."
    :dug_enough => "The hole now fills as fast as you empty it. Digging has done all it can."
    :frozen => "The mud is frozen hard. There'll be no digging today."
    :no_scoop(part) => "The {part.label} wouldn't lift any mud. It takes something with a bowl."
    :no_fulcrum => "You need something to lever against. A foothold would do."
  }
}
