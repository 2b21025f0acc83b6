// Starting points that several files of tests share.
import ./things { Stock }

// The stock after a lucky morning's fishing.
pub fn everything_in_hand() -> Stock { Stock.new(part => part.body(), _ => :carried) }

pub const get_plank =
  "extend umbrella; z; z; take twine with umbrella; tie umbrella to twine; take plank with umbrella"

// After this, one PULL would end the game.
pub const loosened = "{get_plank}; stand on plank; dig with tin; g; g; stand on tin; stand on paper"

// Your own clothes, which just reach.
pub const line_to_the_gate =
  "extend umbrella; tie belt to it; tie scarf to belt; tie lace to scarf; hook gate with it"
