import ./body { Reshaping, shape_after }

fn reshaped(part: Part, reshaping: Reshaping) -> Body? {
  make = part.body().make
  Body { make, shape: try shape_after(make.temper, reshaping) }
}

test "straightening a hanger trades its hook for length, and bending it makes a better one" {
  straight = reshaped(:hanger, :straighten) else panic("wire straightens")
  hooked = reshaped(:hanger, :bend) else panic("wire bends")
  expect (Part.hanger.body().length(), Part.hanger.body().grip()) == (40, 3)
  expect (straight.length(), straight.grip()) == (95, 0)
  expect (hooked.length(), hooked.grip()) == (90, 8)
}

test "a rolled sheet is a socket, and no longer a foothold" {
  tube = reshaped(each(Part.newspaper, Part.sack), :roll) else panic("a sheet rolls")
  expect (tube.bore(), tube.stiffness(), tube.footing()) == (2, 5, 0)
}

test "a bent spoon grips, and no longer digs" {
  hook = reshaped(:spoon, :bend) else panic("silver bends")
  expect (hook.grip(), hook.scoop()) == (20, 0)
}

test "iron and wood keep their shape" {
  expect reshaped(each(Part.pipe, Part.plank), each(Reshaping.all)) is none
}

test "every shape of every part has some length" {
  if reshaped(each(Part.all), each(Reshaping.all)) is some(changed) {
    expect changed.length() >= 10
  }
}
