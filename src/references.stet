// Works out what "it", "with it" and words such as "hook" or "contraption" stand for.
import ./body { Body, Cm }
import ./parts { Part }
import ./sentence { Context, Kind, Noun, Sentence }
import ./things { Stock, Thing }
import ./turn { Action }
import ./wording

const shortest_pole: Cm = 50

// What the player has in mind. Only the two `note_` methods change it, so UNDO doesn't.
pub type Focus {
  // The first object of the latest sentence that had one, though a tool comes before a landmark or
  // a passer.
  pub readonly it: Noun? = none,
  // The last thing that was used as a tool, named first while it was in hand, or picked up by hand.
  pub readonly latest_tool: Part? = none,
}

pub fn Focus.new() -> Focus { Focus {} }

// Every sentence counts, even if it's then questioned or refused.
pub fn Focus.note_sentence(edit self, said: Sentence, stock: Stock) {
  if said.objects.first() is some(:part(part)) {
    @it = Noun.part(part)
    if stock.thing(part).place is :carried { @latest_tool = part }
  } else if said.instrument is some(:part(_)) {
    @it = said.instrument
  } else {
    @it = said.objects.first() else @it
  }

  if said.verb is :get | :pull | :push | :dig | :lever and said.instrument is some(:part(part)) {
    @latest_tool = part
  }
}

// Picking something up only counts once it has been played, since the arm may not reach.
pub fn Focus.note_played(edit self, action: Action) {
  if action is :pick_up(part) { @latest_tool = part }
}

// What each of these words means in the next line.
pub fn Focus.context(self, stock: Stock) -> Context {
  Context {
    it: @it,
    with_it: if @latest_tool is some(tool) { Noun.part(tool) } else { @it },
    kinds: meanings(stock, @latest_tool),
    contraptions: contraptions(stock),
  }
}

// Leaves out each kind that nothing fits, or that could mean several things.
fn meanings(stock: Stock, latest_tool: Part?) -> Map<Kind, Part> {
  Map.of_pairs(Kind.all.filter_map(kind => (kind, try meaning(kind, stock, latest_tool))))
}

// Each contraption's name, and the handle that stands for it.
fn contraptions(stock: Stock) -> Map<Text, Part> {
  Map.of(
    stock.things.filter(thing => thing.is_contraption()),
    thing => (wording.hyphenated(thing), thing.handle().part),
  )
}

fn meaning(kind: Kind, stock: Stock, latest_tool: Part?) -> Part? {
  match kind {
    :tool => whole(stock, latest_tool, _ => true)
    :contraption => whole(stock, latest_tool, thing => thing.is_contraption())
    :line => whole(stock, latest_tool, thing => thing.pieces.any(piece => piece.body.is_cord()))
    :pole => whole(stock, latest_tool, thing => thing.pieces.any(piece => is_pole(piece.body)))
    :hook => one_of(hooks(stock), latest_tool)
    :loop => one_of(parts_where(stock, body => body.shape is :looped), latest_tool)
    :tube => one_of(parts_where(stock, body => body.shape is :rolled), latest_tool)
  }
}

fn is_pole(body: Body) -> Bool { body.stiffness() > 0 and body.length() >= shortest_pole }

// The newest contraption in hand that fits, or else the latest tool if that does. A contraption's
// handle stands for it, since that's the end to add to.
fn whole(stock: Stock, latest_tool: Part?, fits: fn(Thing) -> Bool) -> Part? {
  newest = stock.things.last_where(thing => {
    thing.place is :carried and thing.is_contraption() and fits(thing)
  })

  if newest is some(thing) { return thing.handle().part }
  if fits(stock.thing(try latest_tool)) { latest_tool } else { none }
}

// What has been bent into a hook, or failing that, what was made with one.
fn hooks(stock: Stock) -> List<Part> {
  bent = parts_where(stock, body => body.shape is :hooked)
  if bent.is_empty() {
    parts_where(stock, body => body.grip() > 0 and not body.is_cord())
  } else {
    bent
  }
}

fn parts_where(stock: Stock, fits: fn(Body) -> Bool) -> List<Part> {
  stock.things
    .filter(thing => thing.place is not :swallowed)
    .flat_map(thing => thing.pieces.filter(piece => fits(piece.body)).map(piece => piece.part))
}

fn one_of(candidates: [Part], latest_tool: Part?) -> Part? {
  if candidates is [only] { return only }
  if candidates.has(try latest_tool) { latest_tool } else { none }
}
