import ./game { Game }
import ./playing { play, type_in }

test "bad weather adds one paragraph to the opening, which WEATHER repeats" {
  weather = each(Weather.gale, :rain, :frost)
  expect Game.new(weather).opening().split_text("\n\n").get(2) == play("weather", weather)
  expect not Game.new().opening().contains(play("weather"))
}

test "WEATHER takes no time, and AGAIN passes over it" {
  var game = Game.new(each(Weather.all))
  expect type_in(edit game, "wait; weather; again") == "You stand in a field."
  expect game.status().starts_with("[10:27")
}

test "HELP lists WEATHER and mentions the option" {
  expect play("help").contains(each("WEATHER,", "--weather"))
}

const line_to_the_gate =
  "extend umbrella; tie belt to it; tie scarf to belt; tie lace to scarf; hook gate with it"

test "a gale blows a line back from the gate too, whole, and that takes its minute" {
  var game = Game.new(:gale)
  expect type_in(edit game, line_to_the_gate)
    == "Held out, it droops at the bootlace, so you throw it instead. The gale hands it straight back."
  expect game.status().starts_with("[10:30")
  expect type_in(edit game, "i").contains("bootlace-scarf-belt-umbrella contraption")
}

test "in a gale, a tool with no hook is reported as ever" {
  expect play("take hat with scarf", :gale) == play("take hat with scarf")
}

test "in a gale, nothing suggests a throw or says that there's no wind" {
  expect not play("throw spoon in the mud", :gale).contains("Throw")
  expect not play("x gate", :gale).contains("a line")
  expect play(each("x wind", "take sack", "take sack with umbrella"), :gale)
    .starts_with("The wind is all around you")
}
