// Every object in the game: what it's called, and what it's made of.
import ./body { Body, Make }

// `words` are what the player may call it.
pub table Part | label: Str     | words: Str {
  umbrella     | "umbrella"     | "umbrella brolly crook"
  scarf        | "scarf"        | "scarf wool woollen"
  belt         | "belt"         | "belt leather"
  bootlace     | "bootlace"     | "bootlace lace laces shoelace"
  hanger       | "coat hanger"  | "hanger coat coathanger wire"
  tape         | "tape measure" | "tape measure"
  newspaper    | "newspaper"    | "newspaper paper"
  spoon        | "spoon"        | "spoon silver present gift"
  tin          | "cake tin"     | "tin cake"
  hat          | "hat"          | "hat"
  cane         | "cane"         | "cane bamboo"
  pipe         | "pipe"         | "pipe iron"
  plank        | "plank"        | "plank board"
  twine        | "twine"        | "twine baler string"
  sack         | "feed sack"    | "sack feed bag"
  stick        | "stick"        | "stick hazel"
}

pub fn Part.body(self) -> Body { Body { make: make_of(self) } }

fn make_of(part: Part) -> Make {
  match part {
    :umbrella => Make {
      temper: :telescopic,
      length: 55,
      spare_length: 35,
      stiffness: 14,
      strength: 40,
      grip: 35,
      grams: 400,
      girth: 2,
    }
    :scarf => Make { temper: :cord, length: 140, strength: 18, grams: 150 }
    :belt => Make { temper: :cord, length: 100, strength: 45, grams: 200 }
    :bootlace => Make { temper: :cord, length: 80, strength: 14, grams: 5 }
    :hanger => Make {
      temper: :pliable,
      length: 40,
      spare_length: 55,
      stiffness: 3,
      strength: 12,
      grip: 3,
      grams: 40,
      girth: 1,
    }
    :tape => Make {
      temper: :telescopic,
      length: 10,
      spare_length: 140,
      stiffness: 2,
      strength: 8,
      grip: 1,
      grams: 150,
      girth: 1,
    }
    :newspaper => Make {
      temper: :sheet,
      length: 40,
      spare_length: 20,
      strength: 9,
      grams: 200,
      footing: 4,
    }
    :spoon => Make {
      temper: :pliable,
      length: 20,
      stiffness: 8,
      strength: 30,
      grams: 60,
      girth: 1,
      scoop: 3,
    }
    :tin => Make { length: 25, stiffness: 30, strength: 30, grams: 1500, scoop: 5, footing: 12 }
    :hat => Make { length: 30, stiffness: 3, strength: 10, grams: 120, scoop: 5, footing: 4 }
    :cane => Make { length: 150, stiffness: 10, strength: 25, grams: 400, girth: 2, bore: 1 }
    :pipe => Make { length: 110, stiffness: 60, strength: 60, grams: 3000, girth: 4, bore: 3 }
    :plank => Make { length: 120, stiffness: 45, strength: 60, grams: 6000, footing: 20 }
    :twine => Make { temper: :cord, length: 220, strength: 36, grams: 20 }
    :sack => Make {
      temper: :sheet,
      length: 70,
      spare_length: 10,
      strength: 21,
      grams: 100,
      footing: 8,
    }
    :stick => Make { length: 90, stiffness: 35, strength: 50, grams: 500, girth: 3 }
  }
}

pub table Part.description(self) -> Str {
  :umbrella  => "A telescopic umbrella with a crook handle. The canopy hasn't opened since March."
  :scarf     => "Knitted by the baby's great-aunt, who will be looking out for it."
  :belt      => "Good leather, and all that stands between these trousers and the ground."
  :bootlace  => "From the boot that you still have some say over."
  :hanger    => "Wire. It came back from the cleaner's inside your jacket, which explains the ride."
  :tape      => "A steel tape with a tiny lip. You had promised to measure for a stair gate."
  :newspaper => "The local weekly. FOOTPATH \"PERFECTLY PASSABLE\", SAYS COUNCIL."
  :spoon     => "Your present to the baby: soft, engraved silver, meant to last a lifetime."
  :tin       => "Broad, flat and sturdy. The christening cake is inside it."
  :hat       => "Your best hat, with a wide brim and a deep crown."
  :cane      => "A bamboo bean cane, hollow at the ends."
  :pipe      => "A length of iron water pipe that nothing could bend."
  :plank     => "Somebody laid it across this very mud once. The mud has moved."
  :twine     => "Orange baler twine, which holds most of the countryside together."
  :sack      => "Heavy plastic. It once held twenty-five kilos of ewe nuts."
  :stick     => "Stout hazel, thoroughly tested by spaniel."
}
