// Plays whole games at random, and checks the rules in NOTES.md after every turn.
import random
import ./arriving
import ./ending
import ./events { Refusal }
import ./joints { Joint, Strain }
import ./listening { Listener, called, whereabouts_of }
import ./narrator
import ./passers { Passer }
import ./scenery
import ./scenes { everything_in_hand }
import ./things { Place, Stock, Thing }
import ./weather { Weather }
import ./world { starting_place }

// Choosing among things in hand makes most actions possible. `names` says what each part is called.
fn random_action(edit rng: random.Rng, world: World, names: [Part]) -> Action {
  held = names.filter(part => world.stock.thing(part).place is :carried)
  anything = names[rng.below(names.size)]
  a = rng.choice(held) else anything
  b = rng.choice(held) else anything
  c = rng.choice(held) else anything
  match rng.below(24) {
    0 => if rng.below(4) == 0 { :wait_for(Passer.all[rng.below(Passer.all.size)]) } else { :wait }
    1 => :pick_up(anything)
    2 => :drop(a)
    3 => :tread_in(a)
    4..=6 => :reshape(a, Reshaping.all[rng.below(Reshaping.all.size)])
    7..=10 => :join(a, b, Method.all[rng.below(Method.all.size)])
    11..=12 => :lash(a, b, c)
    13 => :reverse(a)
    14 => if rng.below(3) == 0 { :dismantle(a) } else { :untie(a, none) }
    15..=18 => :fetch(anything, a)
    19 => if rng.below(4) == 0 { :dig(none) } else { :dig(a) }
    20..=21 => :lever(a)
    22 => :haul(Anchor.all[rng.below(2)], a)
    else => :struggle
  }
}

// Plays on to the end of the game, and calls `check` with each world and the turn that was played
// in it.
fn play_at_random(seed: u64, take world: World, check: fn(World, Turn)) {
  var rng = random.new(seed)
  while world.exit is none {
    turn = play(world, random_action(edit rng, world, Part.all)) catch Refusal(_) { continue }
    check(world, turn)
    world = turn.world
  }
}

fn story_of(turn: Turn) -> Text {
  turn.events.map(event => narrator.tell(event, turn.world)).join("\n")
}

test "every part is in exactly one place, and only moves as the rules allow" (seed: u64) {
  play_at_random(seed, World.new(each(Weather.all)), (before, turn) => {
    var found = List<Int>()
    for thing in turn.world.stock.things {
      for piece in thing.pieces { found.push(Int(piece.part)) }
      for link in thing.links {
        if link.cord is some(cord) { found.push(Int(cord.part)) }
      }

      if thing.place is :foothold { expect thing.pieces.any(piece => piece.body.footing() > 0) }
    }

    expect found.sorted() == Part.all.map(part => Int(part))
    for part in Part.all {
      was = before.stock.thing(part).place
      now = turn.world.stock.thing(part).place
      if was is :swallowed { expect now is :swallowed }
      if now is :swallowed { expect was is :sinking(_) | :swallowed }
      if was is :lying(distance) and now != was {
        // Laid end to end with no overlap, the tool's pieces have to be long enough.
        :fished(_, tool, _, _) =
          turn.events[0] else panic("only a tool fetches what's lying out there")
        expect now is :carried and distance <= 80 + tool.pieces.sum(piece => piece.body.length())
      }
    }
  })
}

test "nothing is lost until you've been warned, and have then had a turn in which to take it" {
  weather = each(Weather.all)
  var losses = 0, losses_in_long_waits = 0
  for seed in 0..200 {
    var warned = Set<Part>()
    play_at_random(u64(seed), World.new(weather), (before, turn) => {
      story = story_of(turn).lower_ascii()
      for part in Part.all {
        thing = turn.world.stock.thing(part)
        if thing.place is :swallowed and before.stock.thing(part).place is not :swallowed {
          expect (story, part, warned.has(part)) == (story, part, true)
          expect play(before, :pick_up(part)).world.stock.thing(part).place is :carried
          losses += 1
          if turn.world.now > before.now + 1 { losses_in_long_waits += 1 }
        }

        // A warning only counts for as long as the thing stays in the mud.
        if thing.place is not :sinking(_) { _ = warned.swap_remove(part) }
        if story.contains("{called(thing)} is nearly under") { _ = warned.add(part) }
      }
    })
  }

  expect if weather is :frost { losses == 0 } else { losses >= 100 and losses_in_long_waits >= 5 }
}

// The tool that an event put to work, and how.
fn work_in(event: Event) -> (Thing, Strain, Int)? {
  match event {
    :fished(_, tool, _, _) | :hauled(_, tool, _, _) => {
      (tool, :pull, try tool.pieces.find_last_where(piece => piece.body.grip() > 0))
    }
    :levered(tool, _, _) =>
      (tool, :bend, try tool.pieces.find_last_where(piece => piece.body.stiffness() > 0))
    :failed_to_dig(tool, _) =>
      (tool, :bend, try tool.pieces.find_last_where(piece => piece.body.scoop() > 0))
    else => none
  }
}

test "a tool that comes apart does so at its weakest loaded joint, and the narrator names it" {
  weather = each(Weather.all)
  var breaks = 0
  for seed in 0..300 {
    play_at_random(u64(seed), World.new(weather), (before, turn) => {
      (tool, strain, tip) = work_in(turn.events[0]) else return
      kept = turn.world.stock.thing(tool.pieces[0].part).pieces.size
      story = narrator.tell(turn.events[0], turn.world)
      expect story.contains("You're left holding") == (kept < tool.pieces.size)
      if kept == tool.pieces.size { return }

      breaks += 1
      limits = tool.links[..tip].map(link => if strain is :pull {
        link.joint.max_pull
      } else {
        link.joint.max_bend
      })

      expect limits.find(limits.min() else panic("a loaded joint broke")) == kept - 1
      near = tool.pieces[kept - 1].part.label
      expect story.contains("between the {near} and the {tool.pieces[kept].part.label}")

      // It broke at the figure that EXAMINE gave for it.
      limit = limits[kept - 1]
      figure = if strain is :pull { "bears {limit}kg pulled" } else { "or {limit}kg bent" }
      joints = scenery.part_in_detail(before, tool.handle().part)
        .lines()
        .filter(line => line.contains("which bears"))
      expect story.contains("at {limit}kg the") and joints[kept - 1].contains(figure)
    })
  }

  expect breaks >= 30
}

// A chain of random parts and joints, with a foothold to lever on and the plank to fish for. Whole
// games seldom build one that has a hook on both sides of its weakest joint.
fn with_random_chain(edit rng: random.Rng, weather: Weather) -> (World, Part) {
  var world = World { stock: everything_in_hand(), weather }
  world.stock.move(:sack, :foothold)
  world.stock.move(:plank, :lying(100))
  var parts = Part.all.filter(part => part is not :sack | :plank)
  rng.shuffle(edit parts)
  for at, part in parts[..3 + rng.below(4)] {
    if rng.below(2) == 0 {
      world = play(world, :reshape(part, :bend)).world catch Refusal(_) { world }
    }

    joint = Joint { fastening: :wedge, max_pull: rng.below(12), max_bend: rng.below(12) }
    if at > 0 { world.stock.join(parts[0], part, joint, none) }
  }

  (world, parts[0])
}

test "a break leaves the handle's side in hand, turned round just if it then reaches farther" {
  weather = each(Weather.all)
  var turned = 0, unturned = 0
  for seed in 0..800 {
    var rng = random.new(u64(seed))
    (world, part) = with_random_chain(edit rng, weather)
    jobs: List<Action> = [:fetch(:plank, part), :haul(:gate, part), :lever(part), :dig(part)]
    for job in jobs {
      turn = play(world, job) catch Refusal(_) { continue }
      tool = world.stock.thing(part)
      kept = turn.world.stock.thing(tool.handle().part)
      size = kept.pieces.size
      if size == tool.pieces.size { continue }

      as_it_broke = Thing { ..tool, pieces: tool.pieces[..size], links: tool.links[..size - 1] }
      other_way = Thing {
        ..tool,
        pieces: as_it_broke.pieces.reversed(),
        links: as_it_broke.links.reversed(),
      }

      is_turned = other_way.tool().reach() > as_it_broke.tool().reach()
      expected = if is_turned { other_way } else { as_it_broke }
      expect (called(kept), kept.place) == (called(expected), :carried)
      expect kept.tool() == expected.tool() and turn.world.now == world.now + 1
      expect narrator.tell(turn.events[0], turn.world)
        .contains("You're left holding {called(kept)},")
      if is_turned { turned += 1 } else if size > 1 { unturned += 1 }
    }
  }

  expect turned >= 20 and unturned >= 20
}

// Plays a game to a listener, and calls `check` after each turn with the turn's narration.
fn narrate_at_random(seed: u64, weather: Weather, check: fn(Listener, World, Text)) {
  start = if seed % 2 == 0 {
    World.new(weather)
  } else {
    World { stock: everything_in_hand(), weather }
  }

  var listener = Listener.new(start)
  play_at_random(seed, start, (before, turn) => {
    story = story_of(turn)
    listener.hear(story, before, turn.world)
    check(listener, turn.world, story)
  })
}

const said_of_soft_mud: List<Text> = [
  "out of the mud, which",
  "own way. It's sinking",
  "drops in the mud",
  "stops sinking",
  "closes over",
  "You dig in",
]

const said_of_frost: List<Text> = [
  "You pick up",
  "lies on the frost",
  "own way. It's on the frost",
  "drops on the frost",
]

test "each part is where the narrator last said, and is muddy only if it was heard to go in" {
  // Random play has to reach each of these.
  weather = each(Weather.all)
  var unheard: List<Text> = ["is yours", "under your heel"]
  unheard += if weather is :frost { said_of_frost } else { said_of_soft_mud }

  // In a gale this takes a long, stiff pole, which chance seldom builds. weather.tests has one.
  if weather is not :gale { unheard.push("own way. It's lying") }
  for seed in 0..400 {
    narrate_at_random(u64(seed), weather, (listener, world, story) => {
      unheard.retain(phrase => not story.contains(phrase))
      for thing in world.stock.things {
        for piece in thing.pieces + thing.links.filter_map(link => link.cord) {
          part = piece.part
          expect (story, part, whereabouts_of(thing), piece.is_muddy)
            == (story, part, listener.whereabouts[part], listener.muddied.has(part))
        }
      }
    })
  }

  expect unheard == []
}

test "the closing paragraph agrees with all that was narrated, whenever the game might end" {
  // Random play has to reach every remark about a belonging. ending.tests tries all the others.
  var unsaid =
    arriving.about_your_things(Listener.new(World.new()), World.new()).map(fact => fact.phrase)
  weather = each(Weather.all)
  for seed in 0..200 {
    narrate_at_random(u64(seed), weather, (listener, world, _) => {
      paragraph = ending.closing_paragraph(world)
      unsaid.retain(phrase => not paragraph.contains(phrase))
      expect (paragraph, arriving.mistakes_in(paragraph, listener, world)) == (paragraph, [])
    })
  }

  // A frost rules out the remarks on mud.
  if weather is not :frost { expect unsaid == [] }
}

// Everything about a world except what its parts are called.
fn nameless(world: World) -> Text {
  things = world.stock.things.map(thing => "{thing.place} {thing.tool()}")
  "{things.sorted()} {world.now} {world.shortfall()} {world.has_boot} {world.exit is none}"
}

test "a game goes the same way when every object has another's name" (seed: u64) {
  var rng = random.new(seed), names = Part.all.map(part => part)
  rng.shuffle(edit names)
  original = Map.of(Part.all, part => (names[Int(part)], part))
  weather = each(Weather.all)
  var renamed = World {
    weather,
    stock: Stock.new(part => original[part].body(), part => starting_place(original[part])),
  }

  var plain = World.new(weather), twin_rng = copy rng
  while plain.exit is none {
    plain = play(plain, random_action(edit rng, plain, Part.all)).world catch Refusal(_) { plain }
    renamed = play(renamed, random_action(edit twin_rng, renamed, names)).world catch Refusal(_) {
      renamed
    }

    expect nameless(plain) == nameless(renamed)
    expect Passer.all.all(passer => plain.can_see(passer) == renamed.can_see(passer))
  }
}

// What mustn't be said in each weather, since it would be untrue of the day.
fn unseasonable(weather: Weather) -> List<Text> {
  match weather {
    :fair | :rain => ["gale", "frost", "frozen", "glazed"]
    :gale => ["let fly", "flops", "skids over", "no sign of the wind", "frost", "frozen"]
    :frost => ["sink", "muddy", "in the mud", "working on", "scoop", "ladle", "deeply", "gale"]
  }
}

test "nothing that's narrated or seen is out of season" (seed: u64) {
  weather = each(Weather.all)
  narrate_at_random(seed, weather, (_, world, story) => {
    sights = [story, scenery.surroundings(world), scenery.inventory(world)]
      + Part.all.map(part => scenery.part_in_detail(world, part))
      + Passer.all.map(passer => scenery.passer_in_detail(world, passer))
    for sight in sights {
      expect (sight, unseasonable(weather).filter(words => sight.contains(words))) == (sight, [])
    }
  })
}
