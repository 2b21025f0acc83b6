// Helpers for tests that play the game by typing at it.
import ./game { Game }
import ./weather { Weather }

// Types commands that are separated by semicolons, and returns the answer to the last one.
pub fn type_in(edit game: Game, commands: Str) -> Text {
  var answer = ""
  for command in commands.split(';') { answer = game.respond(command) }
  answer
}

// The answer to the last of some commands, and the game as they left it.
pub data Trial { answer: Text, game: Game }

// The time on the status line.
pub fn Trial.time(self) -> Text { @game.status().trim_prefix("[").cut(',').0 }

// Types at a copy of a game, so that several lines can be tried from one point.
pub fn trial(take game: Game, commands: Str) -> Trial {
  answer = type_in(edit game, commands)
  Trial { answer, game }
}

pub fn from_start(commands: Str, weather: Weather = :fair) -> Trial {
  trial(Game.new(weather), commands)
}

pub fn play(commands: Str, weather: Weather = :fair) -> Text {
  from_start(commands, weather).answer
}

// Whether a line leaves the game as it was, after some commands have set the scene.
pub fn costs_nothing(scene: Str, line: Str) -> Bool {
  before = from_start(scene).game
  after = trial(before, line).game
  after.status() == before.status() and not after.is_over
}

// The commands that let some minutes pass.
pub fn waits(minutes: Size) -> Text { (["look"] + List.filled(minutes, "wait")).join("; ") }
