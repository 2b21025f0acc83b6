// Where everything is. Only this module can move, join or split things, so it alone has to keep the
// rule that every part is in exactly one place.
import ./body { Body, Cm, Kg, Shape }
import ./joints { Joint }
import ./mechanics { Tool }
import ./parts { Part }
import ./passers { Passer }

pub type Place =
  | carried
  | lying(distance: Cm)   // on a tussock, out of arm's reach
  | sinking(depth: Size)  // in the mud beside the boot
  | passing(Passer)       // with a passer, who may be out of sight
  | foothold
  | swallowed

pub data Piece { part: Part, body: Body, is_muddy: Bool = false }

// A lashing uses up a cord, which is then in the link and nowhere else.
pub data Link { joint: Joint, cord: Piece? = none }

// A single object, or a contraption with its pieces in order from the handle to the tip.
pub data Thing { pieces: List<Piece>, links: List<Link>, place: Place }
  where pieces.size == links.size + 1

fn Thing.single(take piece: Piece, place: Place) -> Thing {
  Thing { pieces: [piece], links: [], place }
}

pub fn Thing.is_contraption(self) -> Bool { not @links.is_empty() }

pub fn Thing.handle(self) -> Piece { @pieces[0] }

pub fn Thing.tip(self) -> Piece { @pieces[@links.size] }

// Returns none for a part that's elsewhere, or is only a lashing here.
pub fn Thing.position(self, part: Part) -> Size? { @pieces.find_where(piece => piece.part == part) }

// The pieces, and then the cords that lash them.
pub fn Thing.all_pieces(self) -> List<Piece> { @pieces + @links.filter_map(link => link.cord) }

pub fn Thing.has(self, part: Part) -> Bool { @all_pieces().any(piece => piece.part == part) }

pub fn Thing.grams(self) -> Int { @all_pieces().sum(piece => piece.body.make.grams) }

pub fn Thing.footing(self) -> Kg { @pieces.sum(piece => piece.body.footing()) }

pub fn Thing.tool(self) -> Tool {
  Tool { bodies: @pieces.map(piece => piece.body), joints: @links.map(link => link.joint) }
}

spec fn Thing.count(self, part: Part) -> Int {
  @pieces.count(piece => piece.part == part) + @links.count(link => link.is_lashed_with(part))
}

spec fn Link.is_lashed_with(self, part: Part) -> Bool { @cord is some(cord) and cord.part == part }

spec fn total(things: [Thing], part: Part) -> Int { things.sum(thing => thing.count(part)) }

pub type Stock { pub readonly things: List<Thing> }
  // Every part is in exactly one thing, once, and a thing has one place.
  claim every part: Part { total(@things, part) == 1 }

pub fn Stock.new(body_of: fn(Part) -> Body, place_of: fn(Part) -> Place) -> Stock {
  var things = List<Thing>()
  for at, part in Part.all {
    invariant every other: Part {
      total(things, other) == if Int(other) < at { 1 } else { 0 }
    }

    things.push(Thing.single(Piece { part, body: body_of(part) }, place_of(part)))
  }

  Stock { things }
}

fn index_of(things: [Thing], part: Part) -> Size {
  claim result < things.size

  things.find_where(thing => thing.has(part)) else panic("every part is somewhere")
}

// The thing that a part belongs to. The methods below also name a thing by any one of its parts.
pub fn Stock.thing(self, part: Part) -> Thing { @things[index_of(@things, part)] }

pub fn Stock.piece(self, part: Part) -> Piece {
  @thing(part).all_pieces().first_where(piece => piece.part == part) else panic("its thing has it")
}

pub fn Stock.move(edit self, part: Part, place: Place) {
  @things[index_of(@things, part)].place = place
}

// A lashing is wound too tightly to get dirty.
pub fn Stock.muddy(edit self, part: Part) {
  edit thing = @things[index_of(@things, part)]
  if thing.position(part) is some(at) { thing.pieces[at].is_muddy = true }
}

pub fn Stock.reshape(edit self, part: Part, shape: Shape) {
  edit thing = @things[index_of(@things, part)]
  at = thing.position(part) else panic("a lashing can't be reshaped")
  thing.pieces[at].body.shape = shape
}

// Swaps a contraption's handle and tip.
pub fn Stock.reverse(edit self, part: Part) {
  edit thing = @things[index_of(@things, part)]
  thing.pieces.reverse()
  thing.links.reverse()
}

// Fastens the handle of `far` to the tip of `near`. They and the cord have to be separate things.
pub fn Stock.join(edit self, near: Part, far: Part, joint: Joint, cord: Part?) {
  handle = remove(edit @things, near)
  extension = remove(edit @things, far)
  var link = Link { joint }
  if cord is some(part) { link.cord = remove(edit @things, part).only_piece() }
  @things.push(joined(handle, link, extension))
}

fn remove(edit things: List<Thing>, wanted: Part) -> Thing {
  claim every part: Part {
    total(things, part) + result.count(part) == total(old things, part)
  }

  things.remove(index_of(things, wanted))
}

fn Thing.only_piece(self) -> Piece {
  claim every part: Part {
    @count(part) == if result.part == part { 1 } else { 0 }
  }

  if @is_contraption() { panic("only a loose cord can be a lashing") }
  @pieces[0]
}

fn joined(near: Thing, link: Link, far: Thing) -> Thing {
  claim every part: Part {
    result.count(part)
      == near.count(part) + far.count(part) + if link.is_lashed_with(part) { 1 } else { 0 }
  }

  Thing {
    pieces: near.pieces + far.pieces,
    links: near.links + [link] + far.links,
    place: near.place,
  }
}

// Parts a contraption at one joint. The handle's side stays where it was.
pub fn Stock.split(edit self, part: Part, at: Size, far_place: Place, cord_place: Place) {
  Thing { pieces, links, place } = remove(edit @things, part)
  @things.push(Thing { pieces: pieces[..at + 1], links: links[..at], place })
  @things.push(Thing { pieces: pieces[at + 1..], links: links[at + 1..], place: far_place })
  if links[at].cord is some(cord) { @things.push(Thing.single(cord, cord_place)) }
}
