import ./passers { Passer }
import ./playing { play }
import ./sentence { Landmark }

test "\"the hook\" and \"the rope\" aren't just whatever was last named" {
  expect play("bend hanger; x tin; drop hook").starts_with("You let the coat hanger fall")
  expect play("x tin; drop rope") == "I'm not sure what you mean by \"rope\"."
  expect play("tie belt to scarf; tie spoon to umbrella with lace; drop rope")
    .starts_with("You let the scarf-belt contraption fall")
}

test "\"the tube\" is whichever sheet was rolled" {
  get_sack = "extend umbrella; tie it to belt; z; z; z; z; z; z; take sack with umbrella"
  expect play("{get_sack}; roll sack; drop tube").starts_with("You let the feed sack fall")
}

test "a shape that's yet to be made isn't a second object" {
  scene = each("extend umbrella", "loop scarf", "bend spoon")
  expect play("{scene}; tie a loop in the belt").contains("running loop in the end of the belt")
  expect play("{scene}; bend a hook in the hanger").starts_with("You work the coat hanger into")
}

test "of two hooks, it's the one that was last named, or else you're asked" {
  expect play("bend hanger; bend spoon; drop hook").starts_with("You let the spoon fall")
  expect play("bend hanger; bend spoon; x tin; drop hook").starts_with("I'm not sure")
  expect play("extend umbrella; take hat with the hook").contains("the hat is yours")
}

test "\"it\" doesn't reach back past something that was named since" {
  expect play("x spoon; dig with tin; drop it").starts_with("You let the cake tin fall")
  expect play("extend umbrella; x hat; x gate; hook it with umbrella").contains("short of the gate")
}

test "after a tool has been tried on the gate or the mud, \"it\" is the tool" {
  expect play("hook gate with umbrella; extend it with belt").contains("belt-umbrella contraption")
  expect play("dig in the mud with tin; stand on it").starts_with("You tread the cake tin in")
}

test "after a line that names just one thing or one tool, \"it\" is that thing" {
  parts = Part.all.map(part => copy part.name)
  others =
    Landmark.all.map(landmark => copy landmark.name) + Passer.all.map(passer => copy passer.name)
  opening = each("x", "take", "wait for", "dig with", "lever with")
  for name in if opening.ends_with("with") { parts } else { parts + others } {
    scene = "x spoon; {opening} {name}"
    expect (scene, play("{scene}; x it")) == (scene, play("{scene}; x {name}"))
  }
}

test "in USE IT TO, \"it\" is the latest catch and not the tool that caught it" {
  expect play("extend umbrella; take hat with umbrella; use it to dig").contains("with the hat")
}

test "what's picked up by hand becomes the latest tool" {
  take_spoon = each("take spoon", "pick spoon up", "take spoon with my hands")
  expect play("drop spoon; x tin; {take_spoon}; dig with it").contains("with the spoon")
  expect play("bend hanger; drop hanger; bend spoon; take hanger; tie hook to belt")
    .starts_with("You tie the coat hanger and the belt together.")
}

test "it doesn't if you couldn't reach it, or if you named a tool to get it with" {
  line = each("take hat", "take hat with umbrella", "take spoon with umbrella")
  expect play("drop spoon; extend umbrella; {line}; dig with it")
    .starts_with("The umbrella wouldn't")
}

test "UNDO doesn't change what \"it\" means" {
  expect play("x tin; wait for ewe; undo; x it") == "There's no sign of the ewe."
  expect play("x tin; dig with spoon; undo; dig with it").contains("with the spoon")
}

test "a thing answers to the name that the narrator gives it" {
  expect play("tie belt to umbrella; take hat with the belt-umbrella contraption")
    .contains("the hat is yours")
  expect play("extend umbrella; drop extended umbrella").starts_with("You let the umbrella fall")
}

test "a contraption's name means that one, and stands for its handle" {
  two = "tie belt to umbrella; tie scarf to spoon"
  expect play("{two}; tie lace to belt-umbrella{each("", " contraption")}")
    .contains("bootlace-belt-umbrella contraption")
  expect play("{two}; tie lace to the tip of the belt-umbrella").starts_with("I'm not sure")
}
