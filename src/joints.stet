// The four ways to fasten two objects together, and how much each joint will bear.
import ./body { Body, Kg }
import ./weather { Weather }

pub type Fastening = knot | lashing | wedge | twist

// A hook or a line is pulled along its length. A lever or a spade is bent across it.
pub type Strain = pull | bend

// Only a lashing weighs anything, since no other joint uses up a cord.
pub data Joint { fastening: Fastening, max_pull: Kg, max_bend: Kg, grams: Int = 0 }

pub fn Joint.limit(self, strain: Strain) -> Kg {
  match strain {
    :pull => @max_pull
    :bend => @max_bend
  }
}

// What a knot or a lashing bears in the rain.
pub fn when_wet(dry: Kg) -> Kg { dry * 2 / 3 }

// The weather never changes, so it's applied just once, when a joint is made. Whatever shows the
// joint's figures or loads it then reads the same ones.
pub fn Joint.weathered(self, weather: Weather) -> Joint {
  // Rain leaves a knot or a lashing two thirds of each figure, and nothing else is changed.
  claim result
    == if weather is :rain and @fastening is not :wedge | :twist {
      Joint { ..self, max_pull: @max_pull * 2 / 3, max_bend: @max_bend * 2 / 3 }
    } else {
      self
    }

  if weather is not :rain or @fastening is not :knot | :lashing { return self }
  Joint { ..self, max_pull: when_wet(@max_pull), max_bend: when_wet(@max_bend) }
}

const snug_wedge_pull = 6
const loose_wedge_pull = 2

// Ties one object straight to the other, so one of them has to be a cord. The knot is a hinge, and
// it holds less well on something that can't be knotted back.
fn knot(a: Body, b: Body) -> Joint? {
  if not a.is_cord() and not b.is_cord() { return none }
  weaker = min(a.make.strength, b.make.strength)
  max_pull = if a.is_cord() and b.is_cord() { weaker } else { weaker * 3 / 4 }
  Joint { fastening: :knot, max_pull, max_bend: 0 }
}

// Binds two objects side by side with a third, which has to be a cord.
pub fn lashing(a: Body, b: Body, cord: Body) -> Joint? {
  if not cord.is_cord() { return none }
  weakest = min(cord.make.strength, min(a.make.strength, b.make.strength))
  Joint {
    fastening: :lashing,
    max_pull: weakest,
    max_bend: weakest * 2 / 3,
    grams: cord.make.grams,
  }
}

// Pushes the end of either object into the other. That resists bending, but pulls out easily.
fn wedge(a: Body, b: Body) -> Joint? { wedge_into(a, b) else wedge_into(b, a) }

fn wedge_into(peg: Body, socket: Body) -> Joint? {
  if not (0 < peg.girth() <= socket.bore()) { return none }
  strength = socket.make.strength
  if peg.girth() == socket.bore() {
    Joint { fastening: :wedge, max_pull: snug_wedge_pull, max_bend: strength * 2 / 3 }
  } else {
    Joint { fastening: :wedge, max_pull: loose_wedge_pull, max_bend: strength / 3 }
  }
}

// Winds one object around the other, so it has to be pliable. If both are, the softer one is wound.
fn twist(a: Body, b: Body) -> Joint? {
  (softer, stiffer) = if a.stiffness() <= b.stiffness() { (a, b) } else { (b, a) }
  twist_around(softer, stiffer) else twist_around(stiffer, softer)
}

fn twist_around(wire: Body, post: Body) -> Joint? {
  if wire.make.temper is not :pliable { return none }
  weaker = min(wire.make.strength, post.make.strength)
  Joint { fastening: :twist, max_pull: weaker / 2, max_bend: wire.stiffness() * 2 / 3 }
}

// Picks a joint for a player who hasn't said how to fasten two objects, and has offered no cord.
fn handiest(a: Body, b: Body) -> Joint? { knot(a, b) else wedge(a, b) else twist(a, b) }

// How the player asked for two objects to be fastened, apart from by a lashing.
pub type Method = tie | wedge | twist | whatever_works

pub fn fasten(a: Body, b: Body, method: Method) -> Joint? {
  match method {
    :tie => knot(a, b)
    :wedge => wedge(a, b)
    :twist => twist(a, b)
    :whatever_works => handiest(a, b)
  }
}
