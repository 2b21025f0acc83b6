// Helpers for tests that play the game by typing at it.
import ./game { Game }
import ./weather { Weather }

// Types commands that are separated by semicolons, and returns the answer to the last one.
pub fn type_in(edit game: Game, commands: Str) -> Text {
  var answer = ""
  for command in commands.split(';') { answer = game.respond(command) }
  answer
}

// Does the same in a new game.
pub fn play(commands: Str, weather: Weather = :fair) -> Text {
  var game = Game.new(weather)
  type_in(edit game, commands)
}

// The commands that let some minutes pass.
pub fn waits(minutes: Size) -> Text { (["look"] + List.filled(minutes, "wait")).join("; ") }
