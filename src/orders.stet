// Works out which action a sentence asks for.
import ./body { Reshaping }
import ./joints { Method }
import ./parts { Part }
import ./passers { Passer, bringer_of }
import ./sentence { Confusion, Noun, Sentence }
import ./turn { Action }
import ./world { Anchor }

// Fails with a Confusion if the sentence doesn't settle it. `latest_spade` is for DIG AGAIN.
pub fn action(said: Sentence, latest_spade: Part?) -> Action {
  match said.verb {
    :walk => :struggle
    :wait => wait(said)
    :get => get(said)
    :use => use(said)
    :throw => throw(said)
    :drop => drop(said)
    :tread => tread(said)
    :bend => reshape(said, :bend)
    :straighten => reshape(said, :straighten)
    :roll => reshape(said, :roll)
    :extend => reshape(said, :extend)
    :collapse => reshape(said, :collapse)
    :tie => tie(said)
    :wedge => wedge(said)
    :put => put(said)
    :twist => join(said, :twist)
    :join => join(said, :whatever_works)
    :reverse => reverse(said)
    :untie => untie(said)
    :dismantle => dismantle(said)
    :dig => dig(said, latest_spade)
    :pull => pull(said)
    :push => push(said)
    :lever => lever(said)
    :give_up => :give_up
    :look | :inventory | :weather | :help | :hint | :shout | :eat | :wear | :make =>
      panic("replies.stet answers these")
    :again | :undo | :quit => panic("the game carries these out itself")
  }
}

// Asks the question if the noun is missing.
fn part_named(noun: Noun?, question: Str) -> Part {
  match noun {
    some(:part(part)) => part
    some(_) => fail Confusion { reply: "That's not something that you can get your hands round." }
    none => fail Confusion { reply: question }
  }
}

fn only_object(said: Sentence, question: Str) -> Part {
  if said.objects.count(noun => noun is :part(_)) > 1 {
    fail Confusion { reply: "One thing at a time." }
  }

  part_named(said.objects.first(), question)
}

// Bare hands count as no tool.
fn tool_if_any(said: Sentence) -> Part? {
  if said.instrument is none | some(:landmark(:me)) {
    none
  } else {
    part_named(said.instrument, "With what?")
  }
}

fn anchor_among(nouns: [Noun]) -> Anchor? {
  if nouns.has(:landmark(:gate)) { return :gate }
  if nouns.has(:passer(:tractor)) { :tractor } else { none }
}

// Naming what a passer brings means that passer.
fn passer_meant(noun: Noun) -> Passer? {
  match noun {
    :passer(passer) => passer
    :part(part) => bringer_of(part)
    :landmark(_) => none
  }
}

// "Wait for the dog with the stick" names one passer twice. With two passers, it's a plain wait.
fn wait(said: Sentence) -> Action {
  if not said.says("for") { return :wait }
  [passer, ..] = said.objects.filter_map(passer_meant) else return :wait
  named = if said.instrument is some(noun) { said.objects + [noun] } else { said.objects }
  if named.filter_map(passer_meant).all(other => other == passer) {
    :wait_for(passer)
  } else {
    :wait
  }
}

fn get(said: Sentence) -> Action {
  if anchor_among(said.objects) is some(anchor) {
    question = "It's far beyond your arm. Try HOOK {anchor.name.upper_ascii()} WITH something."
    tool = said.instrument else said.objects.first_where(noun => noun is :part(_))
    return :haul(anchor, part_named(tool, question))
  }

  if said.objects is [:landmark(:boot | :me), ..] {
    return if tool_if_any(said) is some(tool) { :lever(tool) } else { :struggle }
  }

  // "Take some mud" digs, but "get out of the mud" doesn't.
  if said.objects is [:landmark(:mud)] {
    if said.verb is not :get or said.says("out") or said.says("from") {
      fail Confusion {
        reply: "Say which: PULL at your boot, or DIG.",
        except_in: (:frost, "The mud is frozen hard. You could PULL at your boot."),
      }
    }

    return :dig(tool_if_any(said))
  }

  part = match said.objects {
    [:passer(passer)] if passer.cargo is some(cargo) => cargo
    else => only_object(said, "Take what?")
  }

  if tool_if_any(said) is some(tool) { :fetch(part, tool) } else { :pick_up(part) }
}

// "Use the umbrella on the hat" is "take the hat with the umbrella".
fn use(said: Sentence) -> Action {
  [tool, target] = said.objects
    else fail Confusion { reply: "Name a tool and then a target, as in USE UMBRELLA ON HAT." }

  get(Sentence { ..said, verb: :get, objects: [target], instrument: tool })
}

// "Throw the spoon in the mud" is no way to dig.
fn throw(said: Sentence) -> Action {
  if said.objects is [_, :landmark(:mud | :boot | :me)] {
    fail Confusion {
      reply: "Throw it at something out in the field, or else DROP it.",
      except_in: (:gale, "The gale would hand it straight back. You could DROP it."),
    }
  }

  use(said)
}

fn drop(said: Sentence) -> Action { :drop(only_object(said, "Drop what?")) }

fn tread(said: Sentence) -> Action { :tread_in(only_object(said, "Stand on what?")) }

fn reshape(said: Sentence, reshaping: Reshaping) -> Action {
  // "Extend the umbrella with the cane" and "bend the hanger round the cane" both make a joint.
  if reshaping is :extend and said.instrument is not none { return join(said, :whatever_works) }
  if reshaping is :bend and said.objects.size == 2 { return join(said, :twist) }
  :reshape(only_object(said, "What do you want to {reshaping.name}?"), reshaping)
}

fn join(said: Sentence, method: Method) -> Action {
  if anchor_among(said.objects) is not none { return get(said) }
  question = "Name both things, as in TIE BELT TO UMBRELLA or WEDGE SPOON INTO CANE."
  first = part_named(said.objects.first(), question)
  match (said.objects.size, said.instrument) {
    (1, _) => :join(part_named(said.instrument, question), first, method)
    (2, none) => :join(first, part_named(said.objects[1], question), method)
    (2, some(cord)) =>
      :lash(first, part_named(said.objects[1], question), part_named(cord, question))
    else => fail Confusion { reply: "One joint at a time." }
  }
}

// "Tie the belt in a loop" names one thing, and makes no joint.
fn tie(said: Sentence) -> Action {
  if said is Sentence { objects: [:part(cord)], instrument: none, .. } and cord.body().is_cord() {
    return :reshape(cord, :bend)
  }

  join(said, :tie)
}

fn put(said: Sentence) -> Action {
  if said.objects is not [_] { return wedge(said) }
  if not said.says("down") {
    fail Confusion {
      reply: "Put it where? PUT it DOWN would leave it in the mud.",
      except_in: (:frost, "Put it where? PUT it DOWN would leave it on the frost."),
    }
  }

  drop(said)
}

// "Stick it in the mud" and "wedge it under the boot" make no joint either.
fn wedge(said: Sentence) -> Action {
  if said.objects is [_, :landmark(:mud)] { return drop(said) }
  if said.objects is [:part(tool), :landmark(:boot)] and said.says("under") { return :lever(tool) }

  join(said, :wedge)
}

fn reverse(said: Sentence) -> Action { :reverse(only_object(said, "Reverse what?")) }

fn untie(said: Sentence) -> Action {
  if said.objects is [:landmark(:boot)] {
    fail Confusion {
      reply: "The mud is over the top of it. You'd need a good pull even to leave in your sock.",
    }
  }

  part = part_named(said.objects.first(), "Untie what?")
  if said.objects.size == 1 { return :untie(part, none) }
  :untie(part, part_named(said.objects[1], "Untie it from what?"))
}

fn dismantle(said: Sentence) -> Action { :dismantle(only_object(said, "Dismantle what?")) }

// "Dig again" keeps to the spade that was last used.
fn dig(said: Sentence, latest_spade: Part?) -> Action {
  :dig(
    if said.says("again") and said.instrument is none { latest_spade } else { tool_if_any(said) }
  )
}

// With nothing named, it's the boot that's pulled.
fn pull(said: Sentence) -> Action {
  get(if said.objects.is_empty() { Sentence { ..said, objects: [:landmark(:boot)] } } else { said })
}

// Pushing is a way to heave at the boot, but never to get hold of something.
fn push(said: Sentence) -> Action {
  if said.objects is not [] | [:landmark(:boot | :me), ..] {
    fail Confusion {
      reply: "You can PUSH with your free leg, STAND ON a thing, or WEDGE it INTO another.",
    }
  }

  pull(said)
}

fn lever(said: Sentence) -> Action { :lever(part_named(said.instrument, "Lever with what?")) }

pub fn again(said: Sentence, latest: Action) -> Action {
  if said.instrument is not none {
    fail Confusion { reply: "AGAIN does just the same. To choose a tool, give the whole command." }
  }

  latest
}
