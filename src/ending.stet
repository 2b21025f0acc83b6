// The closing paragraph, which describes the state in which the player arrives.
import ./parts { Part }
import ./weather { Weather }
import ./wording { clock, listed, name }
import ./world { Minute, World, christening_time, rescue_time, starting_place }

// What has become of a part.
type Fate = fine | muddy | built_in | left_behind

// A sentence of the paragraph, and how much it counts against the player.
data Remark { text: Text, shame: Size = 0 }

fn fate_of(world: World, part: Part) -> Fate {
  thing = world.stock.thing(part)
  if thing.place is not :carried { return :left_behind }
  if thing.is_contraption() { return :built_in }
  if thing.tip().is_muddy { :muddy } else { :fine }
}

fn arrival_time(world: World) -> Minute {
  world.now + if world.has_boot { 5 } else { 8 }
}

fn punctuality(world: World) -> Remark {
  time = arrival_time(world)
  (scene, shame) = if time <= christening_time - 10 {
    ("with time to be shown to your pew", 0)
  } else if time <= christening_time {
    ("just ahead of the first hymn", 0)
  } else if time < rescue_time {
    ("and the door lets the whole congregation know", 2)
  } else {
    ("in time for the photographs, a verger having renounced evil on your behalf", 5)
  }

  Remark { text: "You reach St Swithin's at {clock(time)}, {scene}.", shame }
}

fn footwear(world: World) -> Remark {
  if world.has_boot {
    return Remark { text: "You have both boots, one brown and one grey." }
  }

  Remark { text: "You have one boot, and a sock that prints your route up the aisle.", shame: 2 }
}

fn dirt(world: World) -> Remark {
  var stains = List<Text>(), shame = 0
  if world.has_muddy_hands {
    stains.push("to the elbows")
    shame += 1
  }

  if fate_of(world, :belt) is :muddy {
    stains.push("round the waist")
    shame += 1
  }

  if world.has_muddy_back() {
    stains.push("all down the back")
    shame += 1
  }

  if world.exit == :hauled_out(:tractor) and world.is_messy() {
    stains.push("all up the front, with a furrow")
    shame += 2
  }

  if stains.is_empty() {
    return Remark { text: "From the knee up, your suit is spotless." }
  }

  Remark { text: "You are mud {listed(stains)}.", shame }
}

// Nobody is blamed for the weather.
table exposure(weather: Weather) -> Str? {
  :fair  => none
  :gale  => "Your ears are still ringing."
  :rain  => "You are wet through."
  :frost => "Your teeth can be heard from the font."
}

// The parts that people will notice.
const noticed: List<Part> = [:hat, :belt, :bootlace, :scarf, :tin, :spoon]

table comment(part: Part, fate: Fate) -> (Str, Size)? {
  :hat      | :fine                     => ("Your hat is on your head.", 0)
  :hat      | :muddy                    => ("Your hat is on your head, and some of the field is under it.", 1)
  :hat      | :built_in                 => ("Your hat has become a component.", 1)
  :hat      | :left_behind              => ("Your hat is still in the field.", 1)
  :belt     | :built_in or :left_behind => ("One hand is fully employed in doing the job of your belt.", 1)
  :bootlace | :built_in or :left_behind => ("Your right boot, having no lace, applauds every step.", 1)
  :scarf    | :muddy                    => ("The great-aunt sees what is on her scarf.", 1)
  :scarf    | :built_in                 => ("The great-aunt sees what her scarf is tied to.", 1)
  :scarf    | :left_behind              => ("The great-aunt asks, loudly, where your scarf is.", 1)
  :tin      | :fine                     => ("The cake is perfect.", 0)
  :tin      | :muddy                    => ("The cake is passed off as chocolate.", 1)
  :tin      | :built_in                 => ("The cake has to be untied before it can be cut.", 1)
  :tin      | :left_behind              => ("There is no cake.", 2)
  :spoon    | :fine                     => ("The baby gets a silver spoon.", 0)
  :spoon    | :muddy                    => ("The baby gets a silver spoon that has seen service.", 1)
  :spoon    | :built_in                 => ("The baby gets a silver spoon, and all that is attached to it.", 1)
  :spoon    | :left_behind              => ("The baby's silver spoon awaits an archaeologist.", 2)
  _         | _                         => none
}

// What's said of the mud on a part that's built in, whose comment only says that it's tied up.
table mud_comment(part: Part) -> Str? {
  :hat   => "There is mud on the hat, too."
  :scarf => "There is mud on the scarf, too."
  :tin   => "There is mud on the cake, too."
  :spoon => "There is mud on the spoon, too."
  else   => none
}

fn belongings(world: World) -> List<Remark> {
  var remarks = List<Remark>()
  for part in noticed {
    fate = fate_of(world, part)
    if comment(part, fate) is some((text, shame)) { remarks.push(Remark { text, shame }) }
    if fate is :built_in and world.stock.piece(part).is_muddy and mud_comment(part) is some(text) {
      remarks.push(Remark { text, shame: 1 })
    }
  }

  if fate_of(world, :spoon) is not :left_behind
      and world.stock.piece(:spoon).body.shape is :hooked {
    remarks.push(Remark {
      text: "You explain that they are making them hook-shaped now.",
      shame: 1,
    })
  }

  remarks
}

fn luggage(world: World) -> List<Remark> {
  oddities = world.stock.things.filter(thing => {
    thing.place is :carried and (thing.is_contraption() or not is_own(thing.tip().part))
  })

  lost = Part.all.filter(
    part => is_own(part) and not noticed.has(part) and fate_of(world, part) is :left_behind
  )
  var remarks = List<Remark>()
  if not oddities.is_empty() {
    remarks.push(Remark {
      text: "You bring with you {listed(oddities.map(name))}, and nobody likes to ask.",
    })
  }

  if not lost.is_empty() {
    remarks.push(Remark {
      text: "The field keeps your {listed(lost.map(part => copy part.label))}.",
    })
  }

  remarks
}

fn is_own(part: Part) -> Bool { part is :hat or starting_place(part) is :carried }

table verdict(shame: Size) -> Str {
  0     => "Nobody will ever believe you, and the baby is named after you on the spot."
  1..=2 => "You are handed the baby without a moment's hesitation."
  3..=5 => "You are handed the baby, in a towel."
  6..=8 => "You are allowed to look at the baby."
  else  => "The baby takes one look at you and, for the first time in its life, laughs."
}

pub fn closing_paragraph(world: World) -> Text {
  var remarks: List<Remark> = [punctuality(world), footwear(world), dirt(world)]
  if exposure(world.weather) is some(text) { remarks.push(Remark { text }) }
  remarks += belongings(world) + luggage(world)
  "{remarks.map(remark => remark.text).join(" ")} {verdict(remarks.sum(remark => remark.shame))}"
}

// This follows the closing paragraph in fair weather.
pub const postscript = "It could have been worse. Try --weather gale, rain or frost."
