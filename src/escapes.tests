import ./game { Game }
import ./playing { play, type_in, waits }
import ./scenes { get_plank, line_to_the_gate, loosened }

const dig_out = "dig with tin; dig with tin; dig with tin"
const get_stick = "extend umbrella; bend hanger; tie hanger to umbrella with lace; {waits(10)}; take stick with hanger"

test "digging and footholds each count against the mud, which the status line shows" {
  var game = Game.new()
  expect game.status() == "[10:25, and the mud is winning by 50kg]"
  _ = type_in(edit game, "dig; dig with spoon; stand on tin")
  expect game.status() == "[10:28, and the mud is winning by 33kg]"
}

test "digging needs a scoop, and only helps so far" {
  expect play("dig with belt").contains("wouldn't lift")
  expect play("dig with hands; {dig_out}").contains("by 3kg")
  expect play("{dig_out}; dig").contains("as fast as")
}

test "a spade on a weak joint breaks there, and its end starts to sink" {
  story =
    play("twist hanger round umbrella; tie spoon to umbrella with lace; reverse it; dig with spoon")
  expect story.contains("at 2kg the twist between the coat hanger and the umbrella unwinds")
  expect story.contains("It's sinking beside your boot.")
}

test "what breaks off a spade or a lever sinks at your boot, however far along the joint was" {
  spade = "extend umbrella; twist hanger round umbrella; tie spoon to hanger with lace; reverse it"
  expect play("stand on paper; {spade}; {each("dig", "lever")} with spoon").contains(
    "You're left holding the umbrella, and the hanger-spoon contraption goes its own way. It's sinking"
  )
}

test "a lever that bows is blamed on its floppiest part, and not on its blade" {
  expect play("stand on paper; tie tin to hanger with belt; reverse it; lever with tin")
    .contains("at 3kg the coat hanger bows")
}

test "with enough underfoot you can simply pull, and not before" {
  var game = Game.new()
  _ = type_in(edit game, "{get_plank}; stand on plank; {dig_out}; stand on tin")
  expect type_in(edit game, "pull").contains("3kg short") and not game.is_over
  expect type_in(edit game, "stand on paper; pull boot").contains("step out") and game.is_over
}

test "a lever needs a fulcrum, stiffness and length" {
  expect play("lever boot with umbrella").contains("something to lever against")
  expect play("stand on paper; lever boot with belt").contains("the belt just folds")
  expect play("stand on paper; extend umbrella; prise boot with it")
    .contains("at 14kg the umbrella bows")
  expect play("{get_stick}; stand on tin; wedge stick under boot")
    .contains("only good for 22kg, and it needs 38kg")
}

test "a long, stiff lever with a fulcrum gets you out" {
  var game = Game.new()
  _ = type_in(edit game, "{get_stick}; {dig_out}; stand on tin; stand on paper")
  expect type_in(edit game, "use stick to lever boot").contains("comes up") and game.is_over
}

test "a lever breaks at the joint that's weakest in bending" {
  expect play(
    "{get_stick}; dismantle hanger; tie stick to umbrella with lace; stand on tin; lever with stick"
  ).contains("at 9kg the bootlace lashing between the stick and the umbrella bursts")
}

test "the mud goes on the part that went under the heel, and not on what dangles from it" {
  lever = "stand on newspaper; tie scarf to tin; {each("", "reverse it; ")}lever boot with tin"
  closing = play("{lever}; untie scarf; give up")
  expect closing.contains("The cake is passed off as chocolate.")
  expect not closing.contains("great-aunt")
}

test "digging or levering doesn't muddy the lashing that holds the working end on" {
  work =
    "stand on paper; tie spoon to umbrella with scarf; reverse it; {each("dig", "lever")} with it"
  inventory = play("{work}; dismantle spoon; i")
  expect inventory.contains("muddy spoon") and inventory.contains("\n  scarf:")
}

const long_line =
  "extend umbrella; z; z; take twine with umbrella; tie belt to twine; tie umbrella to belt"

test "your own clothes will just reach the gate, and part at the bootlace" {
  story = play(line_to_the_gate)
  expect story.contains("It needs 50kg, and at 14kg the knot between the bootlace and the scarf")
  expect story.contains("You sit down")
}

test "a line that holds gets you out, with the boot only if the mud has been loosened enough" {
  haul = each("hook gate with umbrella", "throw umbrella at gate", "tie umbrella to gate")
  expect play("{long_line}; {dig_out}; stand on paper; {haul}")
    .contains("It needs 31kg, and at 30kg the knot")
  expect play("{long_line}; {dig_out}; dig with spoon; stand on tin; {haul}")
    .contains("boot and all")
  expect play("{long_line}; dig with tin; dig with tin; stand on tin; {haul}")
    .contains("At 28kg, something has to give")
}

test "the tractor is nearer than the gate, while it's there" {
  prepare = "extend umbrella; tie it to belt; {dig_out}; stand on tin"
  expect play("{prepare}; hook tractor with umbrella").contains("no sign of the tractor")
  expect play("{prepare}; {waits(18)}; hook tractor with umbrella").contains("The slack runs out")
}

test "two short levers wedged together do what neither could" {
  var game = Game.new()
  _ = type_in(
    edit game,
    "{get_stick}; take cane with hanger; untie hanger; tie umbrella to cane with lace",
  )
  expect type_in(edit game, "take pipe with umbrella").contains("the pipe is yours")
  expect type_in(edit game, "dig with tin; stand on tin; lever with pipe")
    .contains("only good for 27kg")
  expect type_in(edit game, "wedge stick into pipe; lever with it").contains("comes up")
    and game.is_over
}

test "once the mud has lost, any way of trying gets you out" {
  var game = Game.new()
  _ = type_in(edit game, loosened)
  expect game.status().contains("one good PULL") and type_in(edit game, "hint").contains("PULL")
  expect type_in(edit game, each("walk", "lever with scarf")).contains("you step out")
}
