import ./game { Game }
import ./playing { play, type_in }
import ./turn

const get_cane =
  "extend umbrella; bend hanger; twist hanger round umbrella; take cane with contraption"

test "a tool that falls short says by how much" {
  expect play("take hat with umbrella").ends_with("The umbrella falls 25cm short of the hat.")
  expect play("take hat with scarf").contains("nothing on it that would catch hold")
}

test "anything that's long enough and grips will fetch the hat" {
  tool = each(
    "extend umbrella",
    "extend tape",
    "bend hanger",
    "loop scarf",
    "bend spoon; tie spoon to scarf",
  )
  expect play(
    "{tool}; {each("take hat with it", "use it on the hat", "throw it at hat", "hook hat using it")}; i"
  ).contains("\n  hat: ")
}

test "a grip that's too weak slips, and breaks nothing" {
  expect play("extend tape; take cane with tape")
    .contains("a pull of 2kg, and at 1kg the tape measure loses its grip")
}

test "something slender needs a pole, and the narrator says where a line droops" {
  expect play("tie umbrella to scarf; take cane with it").contains("droops at the scarf")
  expect play(get_cane).contains("the cane is yours")
}

test "the lashing that holds a hook on helps to carry a throw" {
  expect play("bend hanger; tie hanger to belt with scarf; take hat with it")
    .starts_with("You whirl the belt-hanger contraption round and let fly, and it catches the hat.")
  expect play("bend hanger; tie hanger to belt with bootlace; take hat with it")
    .contains("too light to carry, and flops down after 1.45m, short of the hat.")
}

test "a failed contraption breaks at its weakest loaded joint, which is named" {
  var game = Game.new()
  story = type_in(
    edit game,
    "extend umbrella; tie belt to scarf; tie umbrella to belt; take plank with it",
  )
  expect story.contains(
    "It needs 19kg, and at 18kg the knot between the scarf and the belt pulls through."
  )
  expect story.contains("You're left holding the scarf, and the belt-umbrella contraption goes")
  expect type_in(edit game, "look").contains("the belt-umbrella contraption (1.40m)")
  expect type_in(edit game, "loop scarf; take umbrella with scarf").contains("too slender")
}

test "a burst lashing's cord drops in the mud, and sinks like anything else" {
  var game = Game.new()
  story = type_in(
    edit game,
    "extend umbrella; tie belt to scarf; tie umbrella to belt with lace; take plank with umbrella",
  )
  expect story.contains("lashing between the belt and the umbrella bursts.")
  expect story.contains("The bootlace drops in the mud.")
  expect type_in(edit game, "look").contains("The mud is working on the bootlace.")
  expect type_in(edit game, "take lace; i").contains("muddy bootlace")
}

test "a slip is blamed on the hook, and not on what dangles beyond it" {
  expect play("extend tape; tie lace to tape; reverse it; take cane with tape")
    .contains("at 1kg the tape measure loses its grip")
}

test "a contraption is as hard to drag as all of its pieces and lashings" {
  world = turn.play(World.new(), :lash(:tin, :umbrella, :belt)).world
  expect drag(world.stock.thing(:tin)) == 7  // 2,100g, of which the belt is 200g.
}

test "a hook that breaks off a long line stays by what it caught, and doesn't fly on past it" {
  line = "tie belt to twine; tie scarf to belt; tie lace to scarf; tie umbrella to lace"
  expect play("extend umbrella; z; z; take twine with umbrella; {line}; take plank with umbrella")
    .contains("the umbrella goes its own way. It's lying 3.30m away.")
}

test "what's left after a break is turned round, if that puts its hook farther out" {
  pole = "{get_cane}; dismantle hanger; tie umbrella to cane with belt; wedge hanger into cane"
  expect play("{pole}; take pipe with it")
    .contains("You're left holding the cane-umbrella contraption, and the coat hanger goes")
  expect play("{pole}; take pipe with it; take pipe with contraption").contains("the pipe is yours")
}

test "a broken spade or lever that was held by its hook is turned round" {
  tool = "tie spoon to umbrella with belt; twist hanger round spoon; tie tin to hanger with scarf"
  job = each("dig with tin", "lever with tin")
  expect play("stand on paper; {tool}; reverse tin; {job}")
    .contains("You're left holding the spoon-umbrella contraption, and the hanger-tin contraption")
}
