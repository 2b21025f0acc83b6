// A listener who can't see the field, and knows only what the narrator has said. Tests compare what
// it believes with the world, and with the closing paragraph.
import ./parts { Part }
import ./things { Piece, Thing }
import ./world { World }

pub type Whereabouts =
  | held
  | away(distance: Int)
  | with_a_passer
  | sinking
  | on_frost
  | underfoot
  | gone

pub data Listener {
  whereabouts: Map<Part, Whereabouts>,
  is_frosty: Bool,
  muddied: Set<Part> = Set(),
  has_muddy_hands: Bool = false,
  has_fallen: Bool = false,
  was_ploughed: Bool = false,
  has_boot: Bool = true,
  now: Int = 10 * 60 + 25,
}

pub fn whereabouts_of(thing: Thing) -> Whereabouts {
  match thing.place {
    :carried => :held
    :lying(distance) => :away(distance)
    :passing(_) => :with_a_passer
    :sinking(_) => :sinking
    :on_frost => :on_frost
    :foothold => :underfoot
    :swallowed => :gone
  }
}

// It's told where everything starts, and whether there's a frost.
pub fn Listener.new(world: World) -> Listener {
  Listener {
    whereabouts: Map.of(Part.all, part => (part, whereabouts_of(world.stock.thing(part)))),
    is_frosty: world.weather is :frost,
  }
}

// What the narrator would call a thing, in lower case.
pub fn called(thing: Thing) -> Text {
  if thing.pieces.size == 1 { return "the {thing.pieces[0].part.label}" }
  "the {thing.pieces.map(piece => copy piece.part.name).join("-")} contraption"
}

// Takes in one turn's narration. The worlds only tell it which parts a name stands for.
pub fn Listener.hear(edit self, narration: Str, before: World, after: World) {
  story = narration.lower_ascii()
  for thing in before.stock.things { @hear_of_work(story, thing) }
  for thing in after.stock.things { @hear_of_moves(story, thing) }
  if story.contains("dig with your hands") { @has_muddy_hands = true }
  if story.contains("you sit down") { @has_fallen = true }
  if story.contains("the slack runs out") { @was_ploughed = true }
  if story.contains("comes out of its boot") or story.contains("the boot stays") {
    @has_boot = false
  }

  // In a frost, nothing gets muddy.
  if @is_frosty { @muddied = Set() }

  // Every action takes a minute, except the one that frees you and a wait that's said to be longer.
  escapes = ["you step out of the mud", "comes up like a cork", "and everything holds"]
  if story.cut_text("you stand in a field for ") is (_, some(rest)) {
    @now += rest.cut(' ').0.to_int() else panic("a wait is so many minutes")
  } else if not escapes.any(phrase => story.contains(phrase)) {
    @now += 1
  }
}

// The end of a spade or a lever that goes into the mud is the farthest one that suits the job.
fn Listener.hear_of_work(edit self, story: Str, thing: Thing) {
  for piece in thing.pieces {
    if story.contains("from your ankle with the {piece.part.label},") { @muddied.add(piece.part) }
  }

  if story.contains("you dig in with {called(thing)}.") {
    bowl = thing.pieces.last_where(piece => piece.body.scoop() > 0) else panic("a spade has a bowl")
    @muddied.add(bowl.part)
  }

  if story.contains("you work {called(thing)} under your heel") {
    @muddied.add((thing.pieces.last_where(is_stiff) else thing.pieces[0]).part)
  }
}

fn is_stiff(piece: Piece) -> Bool { piece.body.stiffness() > 0 }

// A later phrase here is about something that happens later in a turn.
fn Listener.hear_of_moves(edit self, story: Str, thing: Thing) {
  name = called(thing)
  phrases: List<(Text, Whereabouts)> = [
    ("you work {name} out of the mud", :held),
    ("you pick up {name}.", :held),
    ("and {name} is yours", :held),
    ("you're left holding {name},", :held),
    ("you let {name} fall beside your boot. it begins, slowly, to sink", :sinking),
    ("{name} goes its own way. it's sinking", :sinking),
    ("{name} drops in the mud", :sinking),
    ("you let {name} fall beside your boot, where it lies on the frost", :on_frost),
    ("{name} goes its own way. it's on the frost", :on_frost),
    ("{name} drops on the frost", :on_frost),
    ("you tread {name} in", :underfoot),
    ("{name} stops sinking", :underfoot),
    ("the mud closes over {name}.", :gone),
  ]

  for (phrase, whereabouts) in phrases {
    if story.contains(phrase) { @move(thing, whereabouts) }
  }

  if story.cut_text("{name} goes its own way. it's lying ") is (_, some(rest)) {
    digits = rest.cut(' ').0.trim_chars(units).replace(".", "")
    @move(thing, :away(digits.to_int() else panic("a distance is 95cm or 2.30m")))
  }
}

const units = ascii_set("cm")

fn Listener.move(edit self, thing: Thing, whereabouts: Whereabouts) {
  for piece in thing.pieces + thing.links.filter_map(link => link.cord) {
    @whereabouts[piece.part] = whereabouts
    if whereabouts is :sinking | :underfoot { @muddied.add(piece.part) }
  }
}
