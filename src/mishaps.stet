// Says exactly where an attempt gave way.
import ./body { Kg }
import ./casting { Miss }
import ./mechanics { Outcome, Spot }
import ./scenery { whereabouts }
import ./things { Thing }
import ./wording { capitalized, kind_of, listed, metres, name }
import ./world { World }

fn joint_name(tool: Thing, at: Size) -> Text {
  near = tool.pieces[at].part.label
  far = tool.pieces[at + 1].part.label
  "the {kind_of(tool.links[at])} between the {near} and the {far}"
}

fn spot_name(tool: Thing, spot: Spot) -> Text {
  match spot {
    :part(at) => "the {tool.pieces[at].part.label}"
    :joint(at) => joint_name(tool, at)
  }
}

pub fn missed(tool: Thing, target: Str, miss: Miss) -> Text {
  match miss {
    :no_hook =>
      "You wave {name(tool)} at {target}, but there's nothing on it that would catch hold."
    :short(gap) => "You stretch until something in your back files a complaint. {capitalized(name(tool))} falls {metres(gap)} short of {target}."
    :too_light_to_throw(droop, range) => "Held out, it droops at {spot_name(tool, droop)}, so you throw it instead. The far end is too light to carry, and flops down after {metres(range)}, short of {target}."
    :too_slender_to_throw_at(droop) => "Held out, it droops at {spot_name(tool, droop)}, so you throw it instead. It skids over {target}, which is too slender to catch by luck. This needs something stiff enough to steer."
    :blown_back(droop) => "Held out, it droops at {spot_name(tool, droop)}, so you throw it instead. The gale hands it straight back."
  }
}

pub fn slipped(tool: Thing, at: Size, held: Kg, needed: Kg) -> Text {
  "It needs a pull of {needed}kg, and at {held}kg the {tool.pieces[at].part.label} loses its grip and comes skittering home alone."
}

pub fn under_bending(world: World, tool: Thing, outcome: Outcome, needed: Kg) -> Text {
  match outcome {
    :holds => "It creaks, and it holds."
    :yields(at, 0) => "It needs {needed}kg, and the {tool.pieces[at].part.label} just folds."
    :yields(at, held) => "It needs {needed}kg, and at {held}kg the {tool.pieces[at].part.label} bows and will give no more."
    :breaks(at, held) => broke(world, tool, at, held, needed)
  }
}

// `world` is as the break left it.
pub fn broke(world: World, tool: Thing, at: Size, held: Kg, needed: Kg) -> Text {
  link = tool.links[at]
  manner = match link.joint.fastening {
    :knot => "pulls through"
    :lashing => "bursts"
    :wedge => "pops apart"
    :twist => "unwinds"
  }

  kept = name(world.stock.thing(tool.handle().part))
  far = tool.tip().part
  ground = if world.weather is :frost { "on the frost" } else { "in the mud" }
  cord = if link.cord is some(piece) { " The {piece.part.label} drops {ground}." } else { "" }
  "It needs {needed}kg, and at {held}kg {joint_name(tool, at)} {manner}. You're left holding {kept}, and {name(world.stock.thing(far))} goes its own way. {whereabouts(world, far)}{cord}"
}
