// What a true closing paragraph says, worked out from what a listener has heard.
import ./listening { Listener, called }
import ./parts { Part }
import ./wording { listed }
import ./world { World }

// A phrase that belongs in the paragraph exactly if `is_true`, and what it counts against you.
pub data Fact { phrase: Text, is_true: Bool, shame: Int }

fn fact(phrase: Str, is_true: Bool, shame: Int = 0) -> Fact { Fact { phrase, is_true, shame } }

fn about_you(heard: Listener) -> List<Fact> {
  time = heard.now + if heard.has_boot { 5 } else { 8 }
  past_ten = time - 600
  [
    fact("St Swithin's at {time / 60}:{(time % 60).zero_pad(2)},", true),
    fact("shown to your pew", past_ten <= 50),
    fact("ahead of the first hymn", 50 < past_ten <= 60),
    fact("the whole congregation", 60 < past_ten < 90, 2),
    fact("for the photographs", past_ten >= 90, 5),
    fact("both boots", heard.has_boot),
    fact("one boot", not heard.has_boot, 2),
  ]
}

type State = clean | dirty | tied | lost

// The world only says how the parts are joined.
fn state(heard: Listener, world: World, part: Part) -> State {
  if heard.whereabouts[part] is not :held { return :lost }
  if world.stock.thing(part).pieces.size > 1 { return :tied }
  if heard.muddied.has(part) { :dirty } else { :clean }
}

// The stains are listed in one sentence, in this order.
fn about_your_suit(heard: Listener, world: World) -> List<Fact> {
  stains = [
    fact("to the elbows", heard.has_muddy_hands, 1),
    fact("round the waist", state(heard, world, :belt) is :dirty, 1),
    fact("all down the back", heard.has_fallen and not heard.is_frosty, 1),
    fact("all up the front, with a furrow", heard.was_ploughed and not heard.is_frosty, 2),
  ]

  shown = stains.filter(stain => stain.is_true).map(stain => stain.phrase)
  [fact("spotless", shown.is_empty()), fact("You are mud {listed(shown)}.", not shown.is_empty())]
    + stains
}

// Bad weather has a sentence of its own, which counts nothing against you.
fn about_the_weather(world: World) -> List<Fact> {
  [
    fact("Your ears are still ringing.", world.weather is :gale),
    fact("You are wet through.", world.weather is :rain),
    fact("Your teeth can be heard from the font.", world.weather is :frost),
  ]
}

// The mud on something that's tied up comes straight after the remark on its being tied.
fn mud_too(heard: Listener, world: World, part: Part, remark: Str, noun: Str) -> List<Fact> {
  is_true = state(heard, world, part) is :tied and heard.muddied.has(part)
  [
    fact("mud on the {noun}", is_true, 1),
    fact("{remark}. There is mud on the {noun}, too.", is_true),
  ]
}

pub fn about_your_things(heard: Listener, world: World) -> List<Fact> {
  hat = state(heard, world, :hat)
  scarf = state(heard, world, :scarf)
  tin = state(heard, world, :tin)
  spoon = state(heard, world, :spoon)
  [
    fact("hat is on your head.", hat is :clean),
    fact("some of the field is under it", hat is :dirty, 1),
    fact("hat has become a component", hat is :tied, 1),
    fact("hat is still in the field", hat is :lost, 1),
    fact("the job of your belt", state(heard, world, :belt) is :tied | :lost, 1),
    fact("having no lace", state(heard, world, :bootlace) is :tied | :lost, 1),
    fact("what is on her scarf", scarf is :dirty, 1),
    fact("what her scarf is tied to", scarf is :tied, 1),
    fact("where your scarf is", scarf is :lost, 1),
    fact("cake is perfect", tin is :clean),
    fact("passed off as chocolate", tin is :dirty, 1),
    fact("cake has to be untied", tin is :tied, 1),
    fact("There is no cake", tin is :lost, 2),
    fact("gets a silver spoon.", spoon is :clean),
    fact("has seen service", spoon is :dirty, 1),
    fact("all that is attached to it", spoon is :tied, 1),
    fact("awaits an archaeologist", spoon is :lost, 2),
    fact("hook-shaped", spoon is not :lost and world.stock.piece(:spoon).body.shape is :hooked, 1),
  ]
    + mud_too(heard, world, :hat, "a component", "hat")
    + mud_too(heard, world, :scarf, "is tied to", "scarf")
    + mud_too(heard, world, :tin, "can be cut", "cake")
    + mud_too(heard, world, :spoon, "attached to it", "spoon")
}

// All that the paragraph might say of you and your things, and the verdict that follows from it.
pub fn facts(heard: Listener, world: World) -> List<Fact> {
  known = about_you(heard)
    + about_your_suit(heard, world)
    + about_the_weather(world)
    + about_your_things(heard, world)
  shame = known.filter(each_fact => each_fact.is_true).sum(each_fact => each_fact.shame)
  known + [
    fact("named after you", shame == 0),
    fact("without a moment's hesitation", 1 <= shame <= 2),
    fact("in a towel", 3 <= shame <= 5),
    fact("allowed to look", 6 <= shame <= 8),
    fact("laughs", shame >= 9),
  ]
}

// The items of the list that's between two phrases, in alphabetical order.
fn items_between(paragraph: Str, opening: Str, close: Str) -> List<Text> {
  rest = paragraph.cut_text(opening).1 else return []
  rest.cut_text(close).0.replace(" and ", ", ").split_text(", ").map(item => copy item).sorted()
}

const found_in_the_field: List<Part> = [:cane, :pipe, :plank, :twine, :sack, :stick]
const seldom_missed: List<Part> = [:umbrella, :hanger, :tape, :newspaper]

// Describes each thing that the paragraph gets wrong or leaves out.
pub fn mistakes_in(paragraph: Str, heard: Listener, world: World) -> List<Text> {
  var mistakes = facts(heard, world)
    .filter(each_fact => paragraph.contains(each_fact.phrase) != each_fact.is_true)
    .map(each_fact => "\"{each_fact.phrase}\" is {each_fact.is_true}")

  brought = world.stock.things.filter(thing => {
    part = thing.pieces[0].part
    heard.whereabouts[part] is :held and (thing.pieces.size > 1 or found_in_the_field.has(part))
  })

  names = brought.map(called).sorted()
  if items_between(paragraph, "You bring with you ", ", and nobody") != names {
    mistakes.push("you bring {names}")
  }

  kept = seldom_missed.filter(part => heard.whereabouts[part] is not :held)
  labels = kept.map(part => copy part.label).sorted()
  if items_between(paragraph, "The field keeps your ", ".") != labels {
    mistakes.push("the field keeps {labels}")
  }

  mistakes
}
