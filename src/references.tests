import ./game { Game }
import ./passers { Passer }
import ./playing { play, trial }
import ./scenery
import ./sentence { Landmark }
import ./tinkering { tinker }

test "\"the hook\" and \"the rope\" aren't just whatever was last named" {
  expect play("bend hanger; x tin; drop hook").starts_with("You let the coat hanger fall")
  expect play("x tin; drop rope") == "I'm not sure what you mean by \"rope\"."
  expect play("tie belt to scarf; tie spoon to umbrella with lace; drop rope")
    .starts_with("You let the scarf-belt contraption fall")
}

test "\"the hook\" is what was bent into one, and not the newest contraption" {
  expect play("tie belt to scarf; bend hanger; take hat with the hook")
    .contains("the coat hanger out")
}

test "\"the contraption\" is questioned if nothing has been built" {
  expect play("x cane; x contraption").contains("not sure what you mean")
}

test "\"the tube\" is whichever sheet was rolled" {
  get_sack = "extend umbrella; tie it to belt; z; z; z; z; z; z; take sack with umbrella"
  expect play("{get_sack}; roll sack; drop tube").starts_with("You let the feed sack fall")
}

test "a shape that's yet to be made isn't a second object" {
  scene = each("extend umbrella", "loop scarf", "bend spoon")
  expect play("{scene}; tie a loop in the belt").contains("running loop in the end of the belt")
  expect play("{scene}; bend a hook in the hanger").starts_with("You work the coat hanger into")
}

test "of two hooks, it's the one that was last named, or else you're asked" {
  expect play("bend hanger; bend spoon; drop hook").starts_with("You let the spoon fall")
  expect play("bend hanger; bend spoon; x tin; drop hook").starts_with("I'm not sure")
  expect play("extend umbrella; take hat with the hook").contains("the hat is yours")
}

test "\"it\" doesn't reach back past something that was named since" {
  expect play("x spoon; dig with tin; drop it").starts_with("You let the cake tin fall")
  expect play("extend umbrella; x hat; x gate; hook it with umbrella").contains("short of the gate")
}

test "after a tool has been tried on the gate or the mud, \"it\" is the tool" {
  expect play("hook gate with umbrella; extend it with belt").contains("belt-umbrella contraption")
  expect play("dig in the mud with tin; stand on it").starts_with("You tread the cake tin in")
}

test "after a line that names just one thing or one tool, \"it\" is that thing" {
  parts = Part.all.map(part => copy part.name)
  others =
    Landmark.all.map(landmark => copy landmark.name) + Passer.all.map(passer => copy passer.name)
  opening = each("x", "take", "wait for", "dig with", "lever with")
  for name in if opening.ends_with("with") { parts } else { parts + others } {
    scene = "x spoon; {opening} {name}"
    expect (scene, play("{scene}; x it")) == (scene, play("{scene}; x {name}"))
  }
}

test "in USE IT TO, \"it\" is the latest catch and not the tool that caught it" {
  expect play("extend umbrella; take hat with umbrella; use it to dig").contains("with the hat")
}

test "what's picked up by hand becomes the latest tool" {
  take_spoon = each("take spoon", "pick spoon up", "take spoon with my hands")
  expect play("drop spoon; x tin; {take_spoon}; dig with it").contains("with the spoon")
  expect play("bend hanger; drop hanger; bend spoon; take hanger; tie hook to belt")
    .starts_with("You tie the coat hanger and the belt together.")
}

test "what's out of reach, or is taken with a tool, doesn't become the latest tool" {
  line = each("take hat", "take hat with umbrella", "take spoon with umbrella")
  expect play("drop spoon; extend umbrella; {line}; dig with it")
    .starts_with("The umbrella wouldn't")
}

test "UNDO doesn't change what \"it\" means" {
  expect play("x tin; wait for ewe; undo; x it") == "There's no sign of the ewe."
  expect play("x tin; dig with spoon; undo; dig with it").contains("with the spoon")
}

test "a thing answers to the name that the narrator gives it" {
  expect play("tie belt to umbrella; take hat with the belt-umbrella contraption")
    .contains("the hat is yours")
  expect play("extend umbrella; drop extended umbrella").starts_with("You let the umbrella fall")
}

test "a contraption's name means that one, and stands for its handle" {
  two = "tie belt to umbrella; tie scarf to spoon"
  expect play("{two}; tie lace to belt-umbrella{each("", " contraption")}")
    .contains("bootlace-belt-umbrella contraption")
  expect play("{two}; tie lace to the tip of the belt-umbrella").starts_with("I'm not sure")
}

test "after \"with\", \"it\" is the latest tool and not the latest catch" {
  expect play("extend umbrella; take hat with it; take cane with it").contains("The umbrella falls")
  expect play("extend umbrella; take hat with it; drop it").contains("You let the hat fall")
  expect play("extend umbrella; x tin; dig with it").contains("with the cake tin")
}

// What a line would take out of the player's hands.
fn let_go_by(game: Game, line: Str) -> Thing? {
  after = trial(game, line).game
  game.world.stock.things.first_where(thing => {
    thing.place is :carried and after.world.stock.thing(thing.handle().part).place is not :carried
  })
}

// What anyone would accept under each word, by the objects' names.
fn could_be_called(thing: Thing, word: Str) -> Bool {
  if word == "contraption" { return thing.pieces.size > 1 }
  thing.pieces.any(piece => {
    is_rolled = piece.body.shape is :rolled
    match word {
      "hook" => piece.body.shape is :hooked or piece.part is :umbrella | :hanger | :tape
      "loop" | "noose" => piece.body.shape is :looped
      "tube" => is_rolled
      "line" | "rope" => piece.part is :scarf | :belt | :bootlace | :twine
      else =>
        is_rolled or piece.part is :umbrella | :hanger | :tape | :cane | :pipe | :plank | :stick
    }
  })
}

test "a word for a kind of thing only ever stands for something of that kind" {
  word = each("hook", "loop", "noose", "tube", "line", "rope", "pole", "lever", "contraption")
  var understood = 0
  for seed in 0..20 {
    tinker(u64(seed), game => {
      thing = let_go_by(game, "drop {word}") else return
      expect (wording.name(thing), could_be_called(thing, word)) == (wording.name(thing), true)
      understood += 1
    })
  }

  expect understood >= 30
}

test "however USE is worded, \"it\" is the same as the name of what IT means" {
  purpose = each(
    "on my boot",
    "on the hat",
    "to lever my boot",
    "to dig",
    "to take the hat",
    "to hook the gate",
    "to tie belt to scarf",
  )
  var unlike_the_tool = 0
  for seed in 0..6 {
    tinker(u64(seed), game => {
      some(:part(part)) = game.focus.it else return
      for word in ["it", "them"] {
        expect trial(game, "use {word} {purpose}").answer
          == trial(game, "use {part.name} {purpose}").answer
      }

      if game.focus.latest_tool != part { unlike_the_tool += 1 }
    })
  }

  expect unlike_the_tool >= 30
}

// Each of these can go by the latest tool.
const tool_words: List<Text> = ["hook", "loop", "tube", "tool", "line", "pole", "contraption"]

test "whatever you pick up is the latest tool, as if you'd named it in hand" {
  var picked_up = 0
  for seed in 0..6 {
    tinker(u64(seed), game => {
      for part in Part.all {
        if game.world.stock.thing(part).place is not :sinking(_) | :foothold { continue }
        take_it = "take {part.name}"
        expect trial(game, "{take_it}; dig with it").answer
          == trial(game, "{take_it}; dig with {part.name}").answer
        for word in tool_words {
          expect trial(game, "{take_it}; x {word}").answer
            == trial(game, "{take_it}; x {part.name}; x {word}").answer
        }

        picked_up += 1
      }
    })
  }

  expect picked_up >= 30
}

test "whatever you fetch with a tool, WITH IT is still that tool" {
  var fetched = 0
  for seed in 0..8 {
    tinker(u64(seed), game => {
      for thing in game.world.stock.things {
        if thing.place is not :carried or thing.tool().grip() == 0 { continue }
        tool = thing.tip().part.name
        for fetch in ["take hat with {tool}", "use {tool} on twine", "use {tool} to take sack"] {
          if not trial(game, fetch).answer.contains("is yours") { continue }
          expect trial(game, "{fetch}; dig with it").answer
            == trial(game, "{fetch}; dig with {tool}").answer
          fetched += 1
        }
      }
    })
  }

  expect fetched >= 30
}

test "whatever is in hand can be dropped by its name in the inventory" {
  var unseen: List<Text> = ["muddy", "hooked", "looped", "straightened", "rolled", "extended", "-"]
  for seed in 0..12 {
    tinker(u64(seed), game => {
      for thing in game.world.stock.things {
        if thing.place is not :carried { continue }
        listing = scenery.entry(thing)
        line = "drop the {listing.cut(':').0.trim()}"
        unseen.retain(word => not line.contains(word))
        expect (line, let_go_by(game, line) == thing) == (line, true)
      }
    })
  }

  expect unseen == []
}
