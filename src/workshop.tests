import ./playing { play }

test "reshaping something reports its new reach, stiffness and grip" {
  expect play("extend umbrella").ends_with("umbrella: 90cm, springy (to 14kg), grips 35kg")
  expect play("extend tape; close it").ends_with("tape measure: 10cm, whippy (to 2kg), grips 1kg")
  expect play("straighten hanger").ends_with("hanger: 95cm, whippy (to 3kg), no grip")
  expect play("bend the hanger into a hook").ends_with("hanger: 90cm, whippy (to 3kg), grips 8kg")
  expect play("loop belt").ends_with("looped belt: 80cm, limp, grips 30kg")
  expect play("roll paper into a tube").ends_with("newspaper: 60cm, springy (to 5kg), no grip")
}

test "a shape has to suit the material, and be a change" {
  expect play("bend tin") == "The cake tin won't bend."
  expect play("roll spoon") == "The spoon won't roll."
  expect play("extend umbrella; extend umbrella") == "The umbrella is like that already."
  expect play("bend cane") == "You aren't holding the cane. It's lying 2.10m away."
}

test "a rolled newspaper is no foothold until it's unrolled" {
  expect play("roll paper; stand on it").contains("has to be broad")
  expect play("roll paper; unroll it; stand on it").contains("worth 4kg")
}

test "a contraption gets its reach, stiffness and grip from its parts" {
  expect play("extend umbrella; tie it to the belt")
    .ends_with("belt-umbrella contraption: 1.80m, limp, grips 35kg")
  expect play("extend umbrella; bend hanger; tie hanger to umbrella with lace")
    .lines()
    .has("  umbrella-hanger contraption: 1.70m, whippy (to 3kg), grips 8kg")
}

test "each way of asking for a joint makes that joint" {
  expect play(
    each(
      "tie scarf to belt",
      "tie scarf with belt",
      "tie scarf to belt with belt",
      "extend scarf with belt",
    )
  ).contains("The knot bears 18kg pulled, and swings freely.")
  expect play("lash spoon and umbrella together using belt").contains("The belt lashing bears 30kg")
  expect play("roll paper; put umbrella in tube")
    .contains("wedged joint bears 6kg pulled or 6kg bent")
  expect play("bend hanger round umbrella").contains("The twist bears 6kg pulled or 2kg bent.")
}

test "TWIST AROUND makes a twist" {
  expect play("twist hanger around umbrella").contains("The twist bears")
}

test "a joint with only one thing named asks for both" {
  expect play("wedge umbrella").starts_with("Name both things")
}

test "tying one cord makes a loop, and putting one thing down drops it" {
  expect play("tie belt in a loop").contains("running loop")
  expect play(each("put tin down", "stick tin in the mud")).contains("You let the cake tin fall")
}

test "the hook ends up outward, whichever way it was said, until it's reversed" {
  expect play(each("tie belt to umbrella", "tie umbrella to belt"))
    .contains("You hold it by the belt, and the umbrella is the business end.")
  expect play("tie belt to umbrella; reverse it")
    .contains("whatever is beyond the umbrella just dangles")
}

test "a contraption grows at the end that's named, or else at its handle" {
  expect play(
    each(
      "tie belt to umbrella; tie scarf to belt",
      "tie belt to umbrella; tie scarf to contraption",
    )
  ).contains("scarf-belt-umbrella contraption")
  expect play("tie belt to umbrella; tie scarf to lace; tie scarf to belt")
    .contains("bootlace-scarf-belt-umbrella contraption")
}

test "examining a contraption lists its joints" {
  expect play("tie spoon to umbrella with lace; x lace").contains(
    "  spoon, 20cm\n    a bootlace lashing, which bears 14kg pulled or 9kg bent\n  umbrella, 55cm"
  )
}

test "a joint that can't be made is refused, with the reason" {
  expect play("tie spoon to umbrella").contains("Neither is a cord.")
  expect play("wedge spoon in umbrella").contains("Neither has a socket")
  expect play("tie spoon to umbrella with tin").contains("It takes a cord.")
  expect play("tie belt to cane").contains("You aren't holding the cane.")
  expect play("tie belt to scarf; tie scarf to belt").contains("already in the same contraption")
  expect play("tie belt to scarf; tie lace to belt; tie tin to belt").contains("has no free end")
  expect play("tie belt to scarf; tie spoon to tin with belt").contains("UNTIE the belt first")
  expect play("roll paper; wedge umbrella in it; unroll paper")
    .contains("UNTIE the newspaper first")
  expect play("tie spoon to tin with belt; loop belt").contains("UNTIE the belt first")
}

const chain = "tie spoon to umbrella with lace; tie belt to spoon; tie scarf to belt"

test "untying a piece undoes its joints, and gives back their lashings" {
  expect play("{chain}; untie spoon")
    .ends_with("the umbrella, the bootlace, the scarf-belt contraption and the spoon.")
}

test "one joint can be undone, by naming its two sides or its lashing" {
  expect play("{chain}; {each("untie spoon from umbrella", "remove lace")}")
    .ends_with("the scarf-belt-spoon contraption, the umbrella and the bootlace.")
  expect play("{chain}; untie scarf from umbrella").contains("There's no joint between")
  expect play("untie scarf") == "The scarf isn't joined to anything."
}

test "dismantling undoes every joint" {
  expect not play("{chain}; {each("dismantle it", "take contraption apart")}; i")
    .contains("contraption")
}
