// Helpers for tests that type commands at random.
import random
import ./game { Game, forget_history, game_in }
import ./parts { Part }
import ./scenes { everything_in_hand }
import ./world { World }

// One of the forms, with any part's name in place of each A, B and C.
pub fn random_line(edit rng: random.Rng, forms: [Text]) -> Text {
  var line = copy forms[rng.below(forms.size)]
  for blank in ["A", "B", "C"] {
    line = line.replace(blank, Part.all[rng.below(Part.all.size)].name)
  }

  line
}

const tinkering: List<Text> = [
  "x A",
  "bend A",
  "bend A",
  "roll A",
  "extend A",
  "tie A to B",
  "tie A to B with C",
  "join A to B",
  "reverse A",
  "untie A",
  "drop A",
  "stand on A",
  "take A",
  "take A with B",
]

// Types commands at random, and calls `check` with the game after each. Half of the games begin
// with everything in hand.
pub fn tinker(seed: u64, check: fn(Game)) {
  var rng = random.new(seed)
  var game = if seed % 2 == 0 { Game.new() } else { game_in(World { stock: everything_in_hand() }) }
  for _ in 0..60 {
    _ = game.respond(random_line(edit rng, tinkering))
    forget_history(edit game)
    check(game)
  }
}
