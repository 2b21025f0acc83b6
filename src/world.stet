// The state of the field and of the person stuck in it.
import ./body { Cm, Kg }
import ./events { Event, Refusal }
import ./mud
import ./parts { Part }
import ./passers { Passer, bringer_of }
import ./things { Place, Stock, Thing }
import ./weather { Weather }

// Minutes since midnight.
pub type Minute = Int

pub const start_time: Minute = 10 * 60 + 25
pub const christening_time: Minute = 11 * 60
pub const rescue_time: Minute = 11 * 60 + 30

pub const gate_distance: Cm = 460

// Something that a line can be hooked to, and that won't come to you.
pub type Anchor = gate | tractor

pub type Exit = stepped_out | levered_out | hauled_out(Anchor) | rescued

pub data World {
  stock: Stock,
  weather: Weather = :fair,
  now: Minute = start_time,
  dug: mud.Dug = 0,
  has_muddy_hands: Bool = false,
  has_fallen: Bool = false,
  has_boot: Bool = true,
  exit: Exit? = none,  // This is none for as long as the player is stuck.
}

pub fn starting_place(part: Part) -> Place {
  if bringer_of(part) is some(passer) { return :passing(passer) }
  match part {
    :hat => :lying(160)
    :cane => :lying(210)
    :pipe => :lying(290)
    :plank => :lying(330)
    else => :carried
  }
}

pub fn World.new(weather: Weather = :fair) -> World {
  World { stock: Stock.new(part => part.body(), starting_place), weather }
}

// The thing that a part belongs to, which has to be in the player's hands.
pub fn World.carried(self, part: Part) -> Thing {
  // Only for other proofs.
  claim succeeds == (@stock.place_of(part) is :carried)
  claim if succeeds {
    result == @stock.thing(part) and @stock.place_of(result.handle().part) is :carried
  }

  thing = @stock.thing(part)
  if thing.place is not :carried { fail Refusal.not_carried(part) }
  thing
}

// Where something is once it has been dropped, or has fallen within reach.
pub fn World.beside_boot(self) -> Place {
  // It lies on the frost if there is one, and otherwise it starts to sink.
  claim if @weather is :frost { result is :on_frost } else { result is :sinking(0) }

  if @weather is :frost { :on_frost } else { :sinking(0) }
}

// Nothing gets muddy in a frost, and that goes for the player too.
pub fn World.is_messy(self) -> Bool { @weather is not :frost }

pub fn World.muddy(edit self, part: Part) {
  // Only for other proofs.
  claim @stock.is_placed_as(old @stock)
  claim @stock.is_grouped_as(old @stock)

  if @is_messy() { @stock.muddy(part) }
}

pub fn World.has_muddy_back(self) -> Bool { @has_fallen and @is_messy() }

pub fn World.footholds(self) -> List<Thing> {
  @stock.things.filter(thing => thing.place is :foothold)
}

pub fn World.shortfall(self) -> Kg {
  mud.shortfall(@dug, @footholds().sum(thing => thing.footing()), @weather)
}

// A passer that has lost its cargo has no more reason to visit.
pub fn World.is_visiting(self, passer: Passer) -> Bool {
  passer.cargo is none or @stock.things.any(thing => thing.place == :passing(passer))
}

pub fn World.can_see(self, passer: Passer) -> Bool {
  @is_visiting(passer) and passer.is_present(@now - start_time)
}

// `has_dug` is whether digging gained anything in this minute.
pub fn World.pass_minute(edit self, has_dug: Bool) -> List<Event> {
  // Only for other proofs. These are a minute's share of the rules on `turn.play`.
  claim @now == old @now + 1
  claim @dug == old @dug - if @weather is :rain and not has_dug and old @dug > 0 { 1 } else { 0 }
  claim @exit == old @exit or @exit == :rescued
  claim @stock.leaves_distant_parts(old @stock)
  claim gives_fair_warning(old @stock, @stock, result)

  // What's on the frost neither sinks nor becomes a foothold, however long it lies there.
  claim every part: Part {
    if (old @stock).place_of(part) is :on_frost { @stock.place_of(part) is :on_frost }
  }

  @now += 1
  if not has_dug { @dug = mud.refill(@dug, @weather) }
  var events = @let_things_sink()
  if @now >= rescue_time {
    @exit = :rescued
    @has_boot = false
    return events + [:rescued]
  }

  if @now == christening_time - 10 { events.push(:bells) }
  if @now == christening_time { events.push(:christening_began) }
  events + Passer.all.filter_map(passer => @movement_of(passer))
}

fn World.movement_of(self, passer: Passer) -> Event? {
  if not @is_visiting(passer) { return none }
  minutes = try passer.since_arrival(@now - start_time)
  if minutes == 0 { return :arrived(passer) }
  if minutes == passers.stay - 1 { return :restless(passer) }
  if minutes == passers.stay { :departed(passer) } else { none }
}

fn World.let_things_sink(edit self) -> List<Event> {
  // Only for other proofs.
  claim only_mud_moved(old @stock, @stock)
  claim gives_fair_warning(old @stock, @stock, result)

  var events = List<Event>()
  proof @stock.things_are_in_place()
  for thing in copy @stock.things {
    invariant @stock.is_grouped_as(old @stock)

    if thing.place is :sinking(_) | :foothold { @muddy_each_piece(thing) }
    :sinking(depth) = thing.place else continue
    place = mud.sink(depth, thing.grams(), thing.footing(), @weather)
    prove every part: Part {
      if thing.includes(part) { (old @stock).place_of(part) == :sinking(depth) }
    }

    spec unmoved = @stock
    @stock.move(thing.tip().part, place)
    prove every part: Part {
      @stock.place_of(part) == if thing.includes(part) { place } else { unmoved.place_of(part) }
    }

    match place {
      :foothold => events.push(:bedded_in(thing))
      :swallowed => events.push(:swallowed(thing))
      :sinking(deeper) if depth < mud.warning_depth <= deeper => events.push(:going_under(thing))
      else => {}
    }
  }

  events
}

fn World.muddy_each_piece(edit self, thing: Thing) {
  // Only for other proofs.
  claim @stock.is_placed_as(old @stock)
  claim @stock.is_grouped_as(old @stock)

  for piece in thing.all_pieces() { @muddy(piece.part) }
}

spec fn is_in_mud(place: Place) -> Bool { place is :sinking(_) | :foothold | :swallowed }

// What's in the mud stays in it, and everything else stays just where it is.
spec fn only_mud_moved(before: Stock, after: Stock) -> Bool {
  every part: Part {
    if is_in_mud(before.place_of(part)) {
      is_in_mud(after.place_of(part))
    } else {
      after.place_of(part) == before.place_of(part)
    }
  }
}

spec fn is_nearly_under(place: Place) -> Bool { place is :sinking(depth) and depth >= 6 }

// Nothing is lost that wasn't nearly under before, and the events warn of all that has got there.
pub spec fn gives_fair_warning(before: Stock, after: Stock, events: [Event]) -> Bool {
  every part: Part {
    was = before.place_of(part)
    place = after.place_of(part)
    is_nearly_under(was)
      or ((if place is :swallowed { was is :swallowed })
        and (if is_nearly_under(place) { warns_of(events, part) }))
  }
}

spec fn warns_of(events: [Event], part: Part) -> Bool {
  events.any(event => event is :going_under(thing) and thing.includes(part))
}
