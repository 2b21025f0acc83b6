// What the player sees by looking, which takes no time and changes nothing.
import ./body { Body, Shape, Temper }
import ./casting { arm_reach }
import ./joints { when_wet }
import ./parts { Part }
import ./passers { Passer }
import ./sentence { Landmark }
import ./things { Piece, Thing }
import ./weather { Weather }
import ./wording { capitalized, clock, kind_of, listed, metres, name, rating, stiffness_word }
import ./world { World, gate_distance }

pub const opening = """
  ONE BOOT IN THE MUD

  The christening is at eleven, you are the godparent, and the footpath was going to be a short cut. Halfway across the field your left boot went in to the shin, and there it has stayed. The wind has had your hat. The church is five minutes' walk beyond the gate, for those who can walk.
  """

pub fn surroundings(world: World) -> Text {
  var in_sight = List<(Int, Text)>(), underfoot = List<Text>()
  var sinking = List<Text>(), on_frost = List<Text>()
  for thing in world.stock.things {
    match thing.place {
      :lying(distance) => in_sight.push((distance, "{name(thing)} ({metres(distance)})"))
      :passing(passer) => if world.can_see(passer) {
        in_sight.push(
          (passer.distance, "{name(thing)} ({metres(passer.distance)}, with the {passer.name})")
        )
      }
      :sinking(_) => sinking.push(name(thing))
      :on_frost => on_frost.push(name(thing))
      :foothold => underfoot.push(name(thing))
      :carried | :swallowed => {}
    }
  }

  var view =
    "Stooping, you can reach {metres(arm_reach)}. The gate is {metres(gate_distance)} away."
  if world.can_see(:tractor) {
    view.add(" A tractor is passing at {metres(Passer.tractor.distance)}.")
  }

  sights = in_sight.sorted().map(((_, sight)) => sight)
  if not sights.is_empty() {
    view.add(" Out on the tussocks you can see {listed(sights)}.")
  }

  if not sinking.is_empty() { view.add(" The mud is working on {listed(sinking)}.") }
  if not on_frost.is_empty() { view.add(" Beside your boot you have {listed(on_frost)}.") }
  if not underfoot.is_empty() { view.add(" Underfoot you have {listed(underfoot)}.") }
  view
}

pub fn inventory(world: World) -> Text {
  var lines: List<Text> = ["You have:"]
  for thing in world.stock.things {
    if thing.place is :carried { lines.push(entry(thing)) }
  }

  if lines.size == 1 { "You have nothing left but your resolve." } else { lines.join("\n") }
}

fn heading(thing: Thing) -> Text {
  if thing.is_contraption() { name(thing).trim_prefix("the ") } else { condition(thing.tip()) }
}

fn condition(piece: Piece) -> Text {
  shape = if piece.body.shape is :as_made { "" } else { "{piece.body.shape.name} " }
  "{if piece.is_muddy { "muddy " } else { "" }}{shape}{piece.part.label}"
}

// An indented line with the reach, stiffness and grip of an object or a contraption.
pub fn entry(thing: Thing) -> Text {
  tool = thing.tool()
  stiffness = tool.stiffness()
  bows = if stiffness > 0 { " (to {stiffness}kg)" } else { "" }
  grip = if tool.grip() > 0 { "grips {tool.grip()}kg" } else { "no grip" }
  "  {heading(thing)}: {metres(tool.length())}, {stiffness_word(stiffness)}{bows}, {grip}"
}

pub fn whereabouts(world: World, part: Part) -> Text {
  match world.stock.thing(part).place {
    :carried => "You have it."
    :lying(distance) => "It's lying {metres(distance)} away."
    :sinking(_) => "It's sinking beside your boot."
    :on_frost => "It's on the frost beside your boot."
    :passing(passer) if world.can_see(passer) =>
      "The {passer.name} has it, {metres(passer.distance)} away."
    :passing(_) => "It's nowhere in sight."
    :foothold => "You're standing on it."
    :swallowed => "The mud has had it."
  }
}

pub fn part_in_detail(world: World, part: Part) -> Text {
  thing = world.stock.thing(part)
  if thing.place is :passing(passer) and not world.can_see(passer) {
    return whereabouts(world, part)
  }

  body = world.stock.piece(part).body
  place = if thing.place is :carried { "" } else { " {whereabouts(world, part)}" }

  about = "{part.description()}{place} {capitalized(listed(qualities(body, world.weather)))}."
  if not thing.is_contraption() { return "{about}\n{entry(thing)}" }
  "{about}\n\nIt's part of this, from your hand outward:\n{anatomy(thing)}\nAll told:\n{entry(thing)}"
}

fn anatomy(thing: Thing) -> Text {
  var lines = List<Text>()
  for at, piece in thing.pieces {
    lines.push("  {condition(piece)}, {metres(piece.body.length())}")
    if thing.links.get(at) is some(link) {
      lines.push("    a {kind_of(link)}, which {rating(link.joint)}")
    }
  }

  lines.join("\n")
}

fn qualities(body: Body, weather: Weather) -> List<Text> {
  strength = body.make.strength
  wet = if weather is :rain { " ({when_wet(strength)}kg in a wet knot or lashing)" } else { "" }
  var found: List<Text> = [
    "it weighs {body.make.grams.with_commas()}g",
    "is good for {strength}kg in a joint{wet}",
  ]
  if body.girth() > 0 {
    found.push("is {body.girth().with_noun("finger", "fingers")} thick")
  }

  if body.bore() > 0 {
    found.push("has a socket {body.bore().with_noun("finger", "fingers")} wide")
  }

  if body.scoop() > 0 and weather is not :frost { found.push("would scoop mud") }
  if body.footing() > 0 { found.push("is broad enough to stand on") }
  if possibility(body.make.temper, body.shape) is some(words) { found.push(words) }
  found
}

table possibility(temper: Temper, shape: Shape) -> Str? {
  :pliable    | _        => "could be bent, straightened or twisted round something"
  :cord       | :as_made => "could be tied, or bent into a loop"
  :cord       | _        => "could be tied, or straightened"
  :sheet      | :as_made => "could be rolled into a tube"
  :sheet      | _        => "could be unrolled"
  :telescopic | :as_made => "could be extended"
  :telescopic | _        => "could be collapsed"
  :fixed      | _        => none
}

fn mud_in_detail(world: World) -> Text {
  (state, advice) = if world.weather is :frost {
    ("frozen hard", "Something broad to stand on would help.")
  } else {
    ("cold", "Digging would help, and so would something broad to stand on.")
  }

  "The mud is grey, {state} and in no hurry, and has your left boot to the shin. Freeing it would take {world.shortfall()}kg more than your other leg can push. {advice}"
}

const gate = "A five-barred gate, hung on a post that has outlasted three farmers."

pub fn landmark_in_detail(world: World, landmark: Landmark) -> Text {
  match landmark {
    :boot | :mud => mud_in_detail(world)
    :gate if world.weather is :gale => "{gate} It would take your weight, if you could hold something stiff across the {metres(gate_distance)} to it."
    :gate if world.weather is :frost => "{gate} It's {metres(gate_distance)} away, and so glazed with ice that a hook would hardly grip it."
    :gate => "{gate} It would take your weight, if you could get a line across the {metres(gate_distance)} to it."
    :church => "St Swithin's, very pretty from here. The tower clock says {clock(world.now)}."
    :field => surroundings(world)
    :me if world.has_muddy_back() or world.has_muddy_hands =>
      "You have looked better, and recently."
    :me => "From the left knee up, a credit to any font."
  }
}

pub fn sighting(passer: Passer) -> Text {
  "{passer.arrival()} That's {metres(passer.distance)} away."
}

// `when` is any words that end the usual sentence, such as " just now".
pub fn absence(passer: Passer, weather: Weather, when: Str = "") -> Text {
  // Nobody could say that there's no sign of the wind in a gale.
  if passer is :wind and weather is :gale {
    "The wind is all around you, but has nothing for you just now."
  } else {
    "There's no sign of the {passer.name}{when}."
  }
}

pub fn passer_in_detail(world: World, passer: Passer) -> Text {
  if world.can_see(passer) { sighting(passer) } else { absence(passer, world.weather) }
}
