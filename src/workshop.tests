import ./playing { play }

test "reshaping something reports its new reach, stiffness and grip" {
  expect play("extend umbrella").ends_with("umbrella: 90cm, springy (to 14kg), grips 35kg")
  expect play("extend tape; close it").ends_with("tape measure: 10cm, whippy (to 2kg), grips 1kg")
  expect play("straighten hanger").ends_with("hanger: 95cm, whippy (to 3kg), no grip")
  expect play("bend the hanger into a hook").ends_with("hanger: 90cm, whippy (to 3kg), grips 8kg")
  expect play("loop belt").ends_with("looped belt: 80cm, limp, grips 30kg")
  expect play("roll paper into a tube").ends_with("newspaper: 60cm, springy (to 5kg), no grip")
}

test "a shape has to suit the material, and be a change" {
  expect play("bend tin") == "The cake tin won't bend."
  expect play("roll spoon") == "The spoon won't roll."
  expect play("extend umbrella; extend umbrella") == "The umbrella is like that already."
  expect play("bend cane") == "You aren't holding the cane. It's lying 2.10m away."
}

test "a rolled newspaper is no foothold until it's unrolled" {
  expect play("roll paper; stand on it").contains("has to be broad")
  expect play("roll paper; unroll it; stand on it").contains("worth 4kg")
}
