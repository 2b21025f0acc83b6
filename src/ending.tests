import ./arriving { mistakes_in }
import ./game { Game }
import ./joints { Joint }
import ./listening { Listener }
import ./playing { play, type_in, waits }
import ./scenes { everything_in_hand }
import ./world { Exit }

// The last paragraph of a fair-weather game's last answer, before the line that has to follow it.
fn closing_of(answer: Str) -> Text {
  story = answer.strip_suffix("\n\nIt could have been worse. Try --weather gale, rain or frost.")
    else panic("the game has ended, and suggests worse weather")
  story.lines().last() else panic("every answer has a line")
}

fn closing(commands: Str) -> Text { closing_of(play(commands)) }

const get_hat_and_foothold = "extend umbrella; take hat with umbrella; z; take twine with umbrella; tie umbrella to twine; take plank with umbrella; stand on plank"

const to_the_gate =
  "{get_hat_and_foothold}; stand on paper; tie belt to twine; hook gate with umbrella"

test "a careful escape arrives on time, with everything but the belt" {
  expect closing(
    "{get_hat_and_foothold}; stand on paper; z; z; take sack with umbrella; stand on sack; tie belt to twine; hook gate with umbrella"
  )
    == "You reach St Swithin's at 10:43, with time to be shown to your pew. You have both boots, one brown and one grey. From the knee up, your suit is spotless. Your hat is on your head. One hand is fully employed in doing the job of your belt. The cake is perfect. The baby gets a silver spoon. You bring with you the belt-twine-umbrella contraption, and nobody likes to ask. The field keeps your newspaper. You are handed the baby without a moment's hesitation."
}

test "a lost boot shows, and slows the walk" {
  expect closing(to_the_gate).starts_with(
    "You reach St Swithin's at 10:42, with time to be shown to your pew. You have one boot"
  )
}

test "eleven o'clock is on time, and a minute past isn't" {
  expect closing(
    "{waits(15)}; {get_hat_and_foothold}; stand on paper; {waits(3)}; tie belt to twine; hook gate with umbrella"
  ).contains("at 11:00, just ahead")
  expect closing(
    "{waits(15)}; {get_hat_and_foothold}; stand on paper; {waits(4)}; tie belt to twine; hook gate with umbrella"
  ).contains("at 11:01, and the door")
}

test "the closing paragraph tells what was done to the presents" {
  expect closing("dig with spoon; bend spoon; dig with tin; give up").contains(
    "passed off as chocolate. The baby gets a silver spoon that has seen service. You explain"
  )
  expect closing("drop spoon; stand on tin; give up")
    .contains("There is no cake. The baby's silver spoon awaits")
}

test "the closing paragraph tells each way in which you got dirty" {
  expect closing(
    "dig; extend umbrella; tie it to belt; tie scarf to belt; {waits(20)}; hook tractor with umbrella; give up"
  ).contains("You are mud to the elbows and all down the back.")
  expect closing(
    "extend umbrella; tie it to belt; dig with tin; dig with tin; stand on tin; {waits(19)}; hook tractor with umbrella"
  ).contains("You are mud all up the front")
}

test "the farmer comes at half past eleven, whether you give up or not" {
  var game = Game.new()
  expect type_in(edit game, waits(35)).contains("strikes eleven")
  _ = type_in(edit game, waits(29))
  expect not game.is_over
  last = type_in(edit game, "wait")
  expect game.is_over and last.contains("lifts you out")
  expect closing_of(last) == closing("give up")
  expect closing("give up")
    .starts_with("You reach St Swithin's at 11:38, in time for the photographs")
}

test "you can get out without a stain on you" {
  var game = Game.new()
  _ = type_in(
    edit game,
    "{get_hat_and_foothold}; stand on paper; take sack with umbrella; stand on sack; untie umbrella",
  )
  _ = type_in(
    edit game,
    "bend hanger; twist it round umbrella; take stick with hanger; untie hanger",
  )
  expect closing_of(type_in(edit game, "lever boot with stick"))
    .ends_with("named after you on the spot.")
}

test "a bootlace that's built in is missed, whether it's a piece or a lashing" {
  built = each("tie lace to belt", "tie spoon to tin with lace")
  expect closing("{built}; give up").contains("Your right boot, having no lace")
  expect not closing("{built}; untie lace; give up").contains("no lace")
}

test "what was trodden in and taken back arrives muddy" {
  expect closing("stand on tin; take tin; give up").contains("passed off as chocolate")
}

test "a muddy belt leaves you mud round the waist" {
  expect closing("drop belt; take belt; give up")
    .contains("up the aisle. You are mud round the waist. Your hat is still in the field.")
}

test "mud on the cake is noticed when it's in a contraption" {
  muddy_cake = "dig with tin; dig with tin; dig with tin; twist hanger round tin"
  expect closing("{get_hat_and_foothold}; {muddy_cake}; tie belt to twine; hook gate with it")
    .contains(
      "The cake has to be untied before it can be cut. There is mud on the cake, too. The baby gets"
    )
}

test "the paragraph is true at every minute, with or without each stain and the boot" {
  var world = World.new(each(Weather.all))
  var heard = Listener.new(world)
  heard.has_boot = each(true, false)
  heard.has_muddy_hands = each(true, false)
  heard.has_fallen = each(true, false)
  world.exit =
    each(Exit.stepped_out, :levered_out, :hauled_out(:gate), :hauled_out(:tractor), :rescued)
  world.has_boot = heard.has_boot
  world.has_muddy_hands = heard.has_muddy_hands
  world.has_fallen = heard.has_fallen
  heard.was_ploughed = world.exit == :hauled_out(:tractor)
  if each(true, false) {
    world.stock.muddy(:belt)
    heard.muddied.add(:belt)
  }

  for now in 10 * 60 + 25..=11 * 60 + 30 {
    world.now = now
    heard.now = now
    expect mistakes_in(closing_paragraph(world), heard, world) == []
  }
}

test "mud on a belonging is told truly, whether it's loose, a piece, a lashing or left behind" {
  var world = World { stock: everything_in_hand() }
  part = each(Part.all)
  world.stock.muddy(part)

  [near, far, ..] = Part.all.filter(other => other != part) else panic("there are many parts")
  joint = Joint { fastening: :lashing, max_pull: 1, max_bend: 1 }
  match each("loose", "piece", "lashing") {
    "piece" => world.stock.join(near, part, joint, none)
    "lashing" => world.stock.join(near, far, joint, part)
    else => {}
  }

  if each(true, false) { world.stock.move(part, :swallowed) }
  var heard = Listener.new(world)
  heard.muddied.add(part)

  // The boot and the time move the total, so that a point too few or too many changes a verdict.
  world.has_boot = each(true, false)
  heard.has_boot = world.has_boot
  for now in [10 * 60 + 25, 11 * 60, 11 * 60 + 30] {
    world.now = now
    heard.now = now
    expect mistakes_in(closing_paragraph(world), heard, world) == []
  }
}

test "bad weather has its sentence just after the suit's, and no line after the paragraph" {
  (weather, sentence) = each(
    (Weather.gale, "Your ears are still ringing."),
    (Weather.rain, "You are wet through."),
    (Weather.frost, "Your teeth can be heard from the font."),
  )
  expect play("give up", weather).lines().last()
    == closing("give up").replace("spotless.", "spotless. {sentence}")
}

test "quitting doesn't suggest other weather" { expect not play("quit").contains("--weather") }
