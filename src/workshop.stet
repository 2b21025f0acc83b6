// Building tools: changing an object's shape, and fastening objects together.
import ./body { Reshaping, shape_after }
import ./events { Event, Refusal }
import ./joints { Joint, Method }
import ./parts { Part }
import ./things { Link, Thing }
import ./world { World }

pub fn reshape(edit world: World, part: Part, reshaping: Reshaping) -> Event {
  // Only for other proofs.
  claim world.stock.leaves_distant_parts((old world).stock)

  thing = world.carried(part)
  body = world.stock.piece(part).body
  shape = shape_after(body.make.temper, reshaping) else fail Refusal.keeps_shape(part, reshaping)
  if shape == body.shape { fail Refusal.already_shaped(part) }

  // Rolling or unrolling a sheet would change the joints that were made on it.
  is_fixed = thing.position(part) is none or (thing.is_contraption() and body.make.temper is :sheet)
  if is_fixed { fail Refusal.built_in(part) }

  world.stock.reshape(part, shape)
  point_hook_outward(edit world, part)
  :reshaped(world.stock.piece(part), world.stock.thing(part))
}

pub fn join(edit world: World, part: Part, onto: Part, method: Method) -> Event {
  // Only for other proofs.
  claim world.stock.leaves_distant_parts((old world).stock)

  check_ends(world, part, onto)
  joint = joints.fasten(world.stock.piece(part).body, world.stock.piece(onto).body, method)
    else fail Refusal.wont_fasten(part, onto, method)
  assemble(edit world, part, onto, joint, none)
}

pub fn lash(edit world: World, part: Part, onto: Part, cord: Part) -> Event {
  // Only for other proofs.
  claim world.stock.leaves_distant_parts((old world).stock)

  if cord == part or cord == onto { return join(edit world, part, onto, :tie) }
  check_ends(world, part, onto)
  binding = world.carried(cord)
  if binding.is_contraption() { fail Refusal.built_in(cord) }
  joint = joints.lashing(
    world.stock.piece(part).body,
    world.stock.piece(onto).body,
    binding.tip().body,
  ) else fail Refusal.not_a_cord(cord)
  assemble(edit world, part, onto, joint, cord)
}

// A contraption is a chain, so it can only be added to at its two ends.
fn check_ends(world: World, part: Part, onto: Part) {
  if world.carried(part).has(onto) { fail Refusal.already_joined(part, onto) }
  for end in [part, onto] {
    thing = world.carried(end)
    if thing.handle().part != end and thing.tip().part != end { fail Refusal.no_free_end(end) }
  }
}

fn assemble(edit world: World, part: Part, onto: Part, dry: Joint, cord: Part?) -> Event {
  joint = dry.weathered(world.weather)
  link = Link { joint, cord: cord.map(used => world.stock.piece(used)) }
  if world.stock.thing(onto).tip().part != onto { world.stock.reverse(onto) }
  if world.stock.thing(part).handle().part != part { world.stock.reverse(part) }
  world.stock.join(onto, part, joint, cord)
  point_hook_outward(edit world, part)
  :joined(part, onto, link, world.stock.thing(part))
}

// Nobody holds a boathook by the hook, whichever way round they said it or a break left it.
pub fn point_hook_outward(edit world: World, part: Part) {
  // The thing wouldn't reach farther the other way round.
  claim world.stock.has_hook_outward(part)

  // Only for other proofs.
  claim world.stock.is_placed_as((old world).stock)

  thing = world.stock.thing(part)
  tool = thing.tool()

  // The code measures the tool, and the claim measures the pieces. They agree either way round.
  prove identical(tool.bodies, thing.pieces.map(piece => piece.body))
  prove identical(tool.bodies.reversed(), thing.pieces.reversed().map(piece => piece.body))
  if tool.reversed().reach() > tool.reach() { world.stock.reverse(part) }
}

pub fn reverse(edit world: World, part: Part) -> Event {
  // Only for other proofs.
  claim world.stock.leaves_distant_parts((old world).stock)

  _ = contraption_with(world, part)
  world.stock.reverse(part)
  :reversed(world.stock.thing(part))
}

fn contraption_with(world: World, part: Part) -> Thing {
  thing = world.carried(part)
  if not thing.is_contraption() { fail Refusal.not_a_contraption(part) }
  thing
}

// Undoes the joints that a part is in, or just the one that it shares with another part.
pub fn untie(edit world: World, part: Part, from: Part?) -> Event {
  // Only for other proofs.
  claim world.stock.leaves_distant_parts((old world).stock)

  thing = contraption_with(world, part)
  if from is some(other) and not any_joint_involves(thing, [part, other]) {
    fail Refusal.not_joined(part, other)
  }

  take_apart(edit world, thing, if from is some(other) { [part, other] } else { [part] })
}

pub fn dismantle(edit world: World, part: Part) -> Event {
  // Only for other proofs.
  claim world.stock.leaves_distant_parts((old world).stock)

  take_apart(edit world, contraption_with(world, part), [])
}

fn joint_involves(thing: Thing, at: Size, involved: [Part]) -> Bool {
  involved.all(part => {
    thing.pieces[at].part == part
      or thing.pieces[at + 1].part == part
      or thing.links[at].cord?.part == part
  })
}

fn any_joint_involves(thing: Thing, involved: [Part]) -> Bool {
  for at in 0..thing.links.size {
    if joint_involves(thing, at, involved) { return true }
  }

  false
}

// Undoes each joint that all of the given parts are in.
fn take_apart(edit world: World, thing: Thing, involved: [Part]) -> Event {
  proved require world.stock.place_of(thing.handle().part) is :carried

  // Only for other proofs.
  claim world.stock.is_placed_as((old world).stock)

  // Working back from the tip leaves the nearer joints' numbers as they were.
  for at in reverse 0..thing.links.size {
    invariant world.stock.is_placed_as((old world).stock)

    if joint_involves(thing, at, involved) {
      world.stock.split(thing.handle().part, at, :carried, :carried)
    }
  }

  for piece in thing.pieces { point_hook_outward(edit world, piece.part) }

  :separated(world.stock.things.filter(each => thing.has(each.tip().part)))
}
