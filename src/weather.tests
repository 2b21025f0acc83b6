import ./game { Game }
import ./playing { play, type_in }

test "bad weather adds one paragraph to the opening, which WEATHER repeats" {
  weather = each(Weather.gale, :rain, :frost)
  expect Game.new(weather).opening().split_text("\n\n").get(2) == play("weather", weather)
  expect not Game.new().opening().contains(play("weather"))
}

test "WEATHER takes no time, and AGAIN passes over it" {
  var game = Game.new(each(Weather.all))
  expect type_in(edit game, "wait; weather; again") == "You stand in a field."
  expect game.status().starts_with("[10:27")
}

test "HELP lists WEATHER and mentions the option" {
  expect play("help").contains(each("WEATHER,", "--weather"))
}
