// Works out which part a word such as "hook" or "contraption" stands for.
import ./body { Body, Cm }
import ./parts { Part }
import ./sentence { Kind }
import ./things { Stock, Thing }
import ./wording

const shortest_pole: Cm = 50

// Leaves out each kind that nothing fits, or that could mean several things. `latest` is the tool
// that was last used or named.
pub fn meanings(stock: Stock, latest: Part?) -> Map<Kind, Part> {
  Map.of_pairs(Kind.all.filter_map(kind => (kind, try meaning(kind, stock, latest))))
}

// Each contraption's name, and the handle that stands for it.
pub fn contraptions(stock: Stock) -> Map<Text, Part> {
  Map.of(
    stock.things.filter(thing => thing.is_contraption()),
    thing => (wording.hyphenated(thing), thing.handle().part),
  )
}

fn meaning(kind: Kind, stock: Stock, latest: Part?) -> Part? {
  match kind {
    :tool => whole(stock, latest, _ => true)
    :contraption => whole(stock, latest, thing => thing.is_contraption())
    :line => whole(stock, latest, thing => thing.pieces.any(piece => piece.body.is_cord()))
    :pole => whole(stock, latest, thing => thing.pieces.any(piece => is_pole(piece.body)))
    :hook => one_of(hooks(stock), latest)
    :loop => one_of(parts_where(stock, body => body.shape is :looped), latest)
    :tube => one_of(parts_where(stock, body => body.shape is :rolled), latest)
  }
}

fn is_pole(body: Body) -> Bool { body.stiffness() > 0 and body.length() >= shortest_pole }

// The newest contraption in hand that fits, or else the latest tool if that does. A contraption's
// handle stands for it, since that's the end to add to.
fn whole(stock: Stock, latest: Part?, fits: fn(Thing) -> Bool) -> Part? {
  newest = stock.things.last_where(thing => {
    thing.place is :carried and thing.is_contraption() and fits(thing)
  })

  if newest is some(thing) { return thing.handle().part }
  if fits(stock.thing(try latest)) { latest } else { none }
}

// What has been bent into a hook, or failing that, what was made with one.
fn hooks(stock: Stock) -> List<Part> {
  bent = parts_where(stock, body => body.shape is :hooked)
  if bent.is_empty() {
    parts_where(stock, body => body.grip() > 0 and not body.is_cord())
  } else {
    bent
  }
}

fn parts_where(stock: Stock, fits: fn(Body) -> Bool) -> List<Part> {
  stock.things
    .filter(thing => thing.place is not :swallowed)
    .flat_map(thing => thing.pieces.filter(piece => fits(piece.body)).map(piece => piece.part))
}

fn one_of(candidates: [Part], latest: Part?) -> Part? {
  if candidates is [only] { return only }
  if candidates.has(try latest) { latest } else { none }
}
