// Where everything is. Only this module can move, join or split things, so it alone has to keep the
// rule that every part is in exactly one place.
part things_lemmas

import ./body { Body, Cm, Kg, Shape }
import ./joints { Joint }
import ./mechanics { Tool, reach_of }
import ./parts { Part }
import ./passers { Passer }

pub type Place =
  | carried
  | lying(distance: Cm)   // on a tussock, out of arm's reach
  | sinking(depth: Size)  // in the mud beside the boot
  | on_frost              // beside the boot, where the mud is too hard to sink in
  | passing(Passer)       // with a passer, who may be out of sight
  | foothold
  | swallowed

pub data Piece { part: Part, body: Body, is_muddy: Bool = false }

// A lashing uses up a cord, which is then in the link and nowhere else.
pub data Link { joint: Joint, cord: Piece? = none }

// A single object, or a contraption with its pieces in order from the handle to the tip.
pub data Thing { pieces: List<Piece>, links: List<Link>, place: Place }
  where pieces.size == links.size + 1

fn Thing.single(take piece: Piece, place: Place) -> Thing {
  Thing { pieces: [piece], links: [], place }
}

pub fn Thing.is_contraption(self) -> Bool { not @links.is_empty() }

pub fn Thing.handle(self) -> Piece {
  // Only for other proofs.
  claim @includes(result.part)

  @pieces[0]
}

pub fn Thing.tip(self) -> Piece {
  // Only for other proofs.
  claim @includes(result.part)

  @pieces[@links.size]
}

// Returns none for a part that's elsewhere, or is only a lashing here.
pub fn Thing.position(self, part: Part) -> Size? { @pieces.find_where(piece => piece.part == part) }

// The pieces, and then the cords that lash them.
pub fn Thing.all_pieces(self) -> List<Piece> { @pieces + @links.filter_map(link => link.cord) }

pub fn Thing.has(self, part: Part) -> Bool {
  // Only for other proofs.
  claim result == @includes(part)

  @all_pieces().any(piece => piece.part == part)
}

pub fn Thing.grams(self) -> Int {
  // The lashings count too.
  claim result
    == @pieces.sum(piece => piece.body.make.grams)
      + @links.sum(link => if link.cord is some(cord) { cord.body.make.grams } else { 0 })

  proof weight_of_cords(@links)
  @all_pieces().sum(piece => piece.body.make.grams)
}

pub fn Thing.footing(self) -> Kg { @pieces.sum(piece => piece.body.footing()) }

pub fn Thing.tool(self) -> Tool {
  // Only for other proofs.
  claim result.bodies.size == @pieces.size
  claim every at, piece in @pieces { result.bodies[at] == piece.body }
  claim every at, link in @links { result.joints[at] == link.joint }

  Tool { bodies: @pieces.map(piece => piece.body), joints: @links.map(link => link.joint) }
}

spec fn Thing.count(self, part: Part) -> Int {
  @pieces.count(piece => piece.part == part) + @links.count(link => link.is_lashed_with(part))
}

pub spec fn Thing.includes(self, part: Part) -> Bool { @count(part) > 0 }

pub spec fn Link.is_lashed_with(self, part: Part) -> Bool {
  @cord is some(cord) and cord.part == part
}

spec fn total(things: [Thing], part: Part) -> Int { things.sum(thing => thing.count(part)) }

pub type Stock { pub readonly things: List<Thing> }
  // Every part is in exactly one thing, once, and a thing has one place.
  claim every part: Part { total(@things, part) == 1 }

// Where a part is, whether it's loose, a piece or a lashing.
pub spec fn Stock.place_of(self, part: Part) -> Place { place_among(@things, part) }

// Whether no part has changed place.
pub spec fn Stock.is_placed_as(self, before: Stock) -> Bool {
  every part: Part { @place_of(part) == before.place_of(part) }
}

// Whether whatever was out on the tussocks or with a passer is still just where it was.
pub spec fn Stock.leaves_distant_parts(self, before: Stock) -> Bool {
  every part: Part {
    if before.place_of(part) is :lying(_) | :passing(_) { @place_of(part) == before.place_of(part) }
  }
}

// Whether the thing that has a part would reach no farther if it were held by its other end.
pub spec fn Stock.has_hook_outward(self, part: Part) -> Bool {
  every thing in @things {
    bodies = thing.pieces.map(piece => piece.body)
    if thing.includes(part) { reach_of(bodies.reversed()) <= reach_of(bodies) }
  }
}

// Whether each thing is made of the same parts as it was.
pub spec fn Stock.is_grouped_as(self, before: Stock) -> Bool {
  @things.size == before.things.size and every at, thing in @things {
    every part: Part { thing.includes(part) == before.things[at].includes(part) }
  }
}

spec fn place_among(things: [Thing], part: Part) -> Place {
  if things.find_where(thing => thing.includes(part)) is some(at) {
    things[at].place
  } else {
    :swallowed
  }
}

pub fn Stock.new(body_of: fn(Part) -> Body, place_of: fn(Part) -> Place) -> Stock {
  var things = List<Thing>()
  for at, part in Part.all {
    invariant every other: Part {
      total(things, other) == if Int(other) < at { 1 } else { 0 }
    }

    things.push(Thing.single(Piece { part, body: body_of(part) }, place_of(part)))
  }

  Stock { things }
}

fn index_of(things: [Thing], part: Part) -> Size {
  // Only for other proofs.
  claim result < things.size and things[result].includes(part)

  things.find_where(thing => thing.has(part)) else panic("every part is somewhere")
}

// The thing that a part belongs to. The methods below also name a thing by any one of its parts.
pub fn Stock.thing(self, part: Part) -> Thing {
  // Only for other proofs.
  claim result.includes(part)
  claim every other: Part {
    if result.includes(other) { @place_of(other) == result.place }
  }

  claim every thing in @things {
    if thing.includes(part) { thing == result }
  } by {
    one_home(@things, part)
  }

  prove every other: Part {
    every thing in @things {
      if thing.includes(other) { @place_of(other) == thing.place }
    }
  } by {
    one_home(@things, other)
  }

  @things[index_of(@things, part)]
}

pub fn Stock.piece(self, part: Part) -> Piece {
  @thing(part).all_pieces().first_where(piece => piece.part == part) else panic("its thing has it")
}

pub fn Stock.move(edit self, part: Part, place: Place) {
  // The whole thing that has the part moves, with its lashings, and nothing else does.
  claim every other: Part {
    every thing in old @things {
      if thing.includes(part) {
        @place_of(other) == if thing.includes(other) { place } else { (old self).place_of(other) }
      }
    }
  } by {
    one_home(old @things, other)
  }

  // Only for other proofs.
  claim @is_grouped_as(old self)

  proof one_home(@things, part)
  @things[index_of(@things, part)].place = place
}

// Muddies just that part, whether it's a piece or a lashing.
pub fn Stock.muddy(edit self, part: Part) {
  // Only for other proofs.
  claim @is_placed_as(old self)
  claim @is_grouped_as(old self)

  edit thing = @things[index_of(@things, part)]
  if thing.position(part) is some(at) {
    thing.pieces[at].is_muddy = true
  } else if thing.links.find_where(link => link.cord?.part == part) is some(at) {
    if edit thing.links[at].cord is some(cord) { cord.is_muddy = true }
  }
}

pub fn Stock.reshape(edit self, part: Part, shape: Shape) {
  // Only for other proofs.
  claim @is_placed_as(old self)

  edit thing = @things[index_of(@things, part)]
  at = thing.position(part) else panic("a lashing can't be reshaped")
  thing.pieces[at].body.shape = shape
}

// Swaps a contraption's handle and tip.
pub fn Stock.reverse(edit self, part: Part) {
  // Only for other proofs.
  claim @is_placed_as(old self)
  claim @is_grouped_as(old self)
  claim every at, thing in old @things {
    if thing.includes(part) {
      @things[at].pieces == thing.pieces.reversed() and @things[at].links == thing.links.reversed()
    }
  } by {
    one_home(old @things, part)
  }

  edit thing = @things[index_of(@things, part)]
  thing.pieces.reverse()
  thing.links.reverse()
}

// Fastens the handle of `far` to the tip of `near`. They and the cord have to be separate things.
pub fn Stock.join(edit self, near: Part, far: Part, joint: Joint, cord: Part?) {
  // Joining things that are in hand moves nothing.
  claim if (old self).are_carried(near, far, cord) { @is_placed_as(old self) }

  // The steps follow each part: it's either in what has been removed, or still where it was.
  spec before = self
  handle = remove(edit @things, near)
  prove handle.place == before.place_of(near)
  prove every other: Part {
    if handle.includes(other) {
      total(@things, other) == 0 and before.place_of(other) == handle.place
    } else {
      total(@things, other) == 1 and place_among(@things, other) == before.place_of(other)
    }
  }

  extension = remove(edit @things, far)
  prove extension.place == before.place_of(far)
  prove every other: Part {
    if handle.includes(other) or extension.includes(other) {
      total(@things, other) == 0
        and (before.place_of(other) == handle.place or before.place_of(other) == extension.place)
    } else {
      total(@things, other) == 1 and place_among(@things, other) == before.place_of(other)
    }
  }

  var link = Link { joint }
  if cord is some(part) { link.cord = remove(edit @things, part).only_piece() }
  prove every other: Part {
    if link.is_lashed_with(other) { cord == other }
  }

  whole = joined(handle, link, extension)
  prove every other: Part {
    whole.includes(other)
      == (handle.includes(other) or extension.includes(other) or link.is_lashed_with(other))
  }

  prove every other: Part {
    if whole.includes(other) {
      total(@things, other) == 0
    } else {
      place_among(@things, other) == before.place_of(other)
    }
  }

  add(edit @things, whole)
}

pub spec fn Stock.are_carried(self, near: Part, far: Part, cord: Part?) -> Bool {
  @place_of(near) is :carried
    and @place_of(far) is :carried
    and (if cord is some(part) { @place_of(part) is :carried })
}

fn remove(edit things: List<Thing>, wanted: Part) -> Thing {
  // Only for other proofs.
  claim every part: Part {
    total(things, part) + result.count(part) == total(old things, part)
  }

  claim result == (old things)[index_of(old things, wanted)]
  claim result.includes(wanted)
  claim every part: Part {
    if result.includes(part) and total(old things, part) == 1 {
      place_among(old things, part) == result.place
    }
  }

  claim every part: Part {
    if not result.includes(part) { place_among(things, part) == place_among(old things, part) }
  }

  things.remove(index_of(things, wanted))
}

fn add(edit things: List<Thing>, thing: Thing) {
  // Only for other proofs.
  claim every part: Part {
    total(things, part) == total(old things, part) + thing.count(part)
  }

  claim every part: Part {
    if not thing.includes(part) {
      place_among(things, part) == place_among(old things, part)
    } else if total(old things, part) == 0 {
      place_among(things, part) == thing.place
    }
  }

  things.push(thing)
}

fn Thing.only_piece(self) -> Piece {
  // Only for other proofs.
  claim every part: Part {
    @count(part) == if result.part == part { 1 } else { 0 }
  }

  if @is_contraption() { panic("only a loose cord can be a lashing") }
  @pieces[0]
}

fn joined(near: Thing, link: Link, far: Thing) -> Thing {
  // Only for other proofs.
  claim every part: Part {
    result.count(part)
      == near.count(part) + far.count(part) + if link.is_lashed_with(part) { 1 } else { 0 }
  }

  Thing {
    pieces: near.pieces + far.pieces,
    links: near.links + [link] + far.links,
    place: near.place,
  }
}

// Whether a part is one of the pieces or lashings that are farther from the hand than a joint.
pub spec fn Thing.is_beyond(self, joint: Size, part: Part) -> Bool {
  // Only for other proofs.
  claim if result { @includes(part) }

  joint < @links.size
    and (@pieces[joint + 1..].any(piece => piece.part == part)
      or @links[joint + 1..].any(link => link.is_lashed_with(part)))
}

pub spec fn Thing.is_lashed_at(self, joint: Size, part: Part) -> Bool {
  // Only for other proofs.
  claim if result { @includes(part) }

  joint < @links.size and @links[joint].is_lashed_with(part)
}

// Parts a contraption at one joint. The handle's side stays where it was.
pub fn Stock.split(edit self, part: Part, at: Size, far_place: Place, cord_place: Place) {
  // What's beyond the joint goes to one place and its lashing to another, and nothing else moves.
  claim every other: Part {
    whole = (old self).thing(part)
    @place_of(other)
      == if whole.is_beyond(at, other) {
        far_place
      } else if whole.is_lashed_at(at, other) {
        cord_place
      } else {
        (old self).place_of(other)
      }
  }

  spec before = self
  whole = remove(edit @things, part)
  prove whole == before.thing(part)
  prove every other: Part {
    if whole.includes(other) {
      whole.count(other) == 1
        and total(@things, other) == 0
        and before.place_of(other) == whole.place
    }
  }

  (near, far) = halves(whole, at, far_place)
  add(edit @things, near)
  add(edit @things, far)
  prove every other: Part {
    if not whole.is_lashed_at(at, other) {
      place_among(@things, other)
        == if whole.is_beyond(at, other) { far_place } else { before.place_of(other) }
    }
  }

  prove every other: Part {
    if whole.is_lashed_at(at, other) {
      total(@things, other) == 0 and not whole.is_beyond(at, other)
    }
  }

  if whole.links[at].cord is some(cord) { add(edit @things, Thing.single(cord, cord_place)) }
}

fn halves(whole: Thing, at: Size, far_place: Place) -> (Thing, Thing) {
  require at < whole.links.size

  // Only for other proofs.
  claim result.0.place == whole.place and result.1.place == far_place
  claim every part: Part {
    result.0.count(part) >= 0
      and result.1.count(part) >= 0
      and result.1.includes(part) == whole.is_beyond(at, part)
      and whole.count(part)
        == result.0.count(part)
          + result.1.count(part)
          + if whole.is_lashed_at(at, part) { 1 } else { 0 }
  }

  near = Thing { pieces: whole.pieces[..at + 1], links: whole.links[..at], place: whole.place }
  far = Thing { pieces: whole.pieces[at + 1..], links: whole.links[at + 1..], place: far_place }
  (near, far)
}
