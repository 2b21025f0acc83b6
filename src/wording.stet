// Small phrases that all of the narration shares.
import ./body { Cm, Kg }
import ./joints { Joint }
import ./things { Link, Thing }
import ./world { Minute }

pub fn metres(length: Cm) -> Text {
  if length < 100 { "{length}cm" } else { "{length / 100}.{(length % 100).zero_pad(2)}m" }
}

pub fn clock(time: Minute) -> Text { "{time / 60}:{(time % 60).zero_pad(2)}" }

// Joins items as in "a, b and c".
pub fn listed(items: [Text]) -> Text {
  last = items.last() else return "nothing"
  if items.size == 1 { last } else { "{items[..items.size - 1].join(", ")} and {last}" }
}

pub fn capitalized(text: Str) -> Text {
  first = text.first_chars(1)
  "{first.upper_ascii()}{text[first.size..]}"
}

// "The hat", or "the belt-umbrella contraption".
pub fn name(thing: Thing) -> Text {
  if not thing.is_contraption() { return "the {thing.tip().part.label}" }
  "the {hyphenated(thing)} contraption"
}

// "Belt-umbrella".
pub fn hyphenated(thing: Thing) -> Text {
  thing.pieces.map(piece => copy piece.part.name).join("-")
}

// "Knot", or "belt lashing".
pub fn kind_of(link: Link) -> Text {
  if link.cord is some(cord) { return "{cord.part.label} lashing" }
  if link.joint.fastening is :wedge { "wedged joint" } else { link.joint.fastening.name }
}

pub fn rating(joint: Joint) -> Text {
  if joint.max_bend == 0 { return "bears {joint.max_pull}kg pulled, and swings freely" }
  "bears {joint.max_pull}kg pulled or {joint.max_bend}kg bent"
}

pub table stiffness_word(stiffness: Kg) -> Str {
  0      => "limp"
  1..=4  => "whippy"
  5..=19 => "springy"
  else   => "rigid"
}

test metres {
  90  => "90cm"
  205 => "2.05m"
}

expect clock(11 * 60 + 5) == "11:05"
expect listed(["a", "b", "c"]) == "a, b and c"
expect listed(["a"]) == "a"
