// What can be done with bare hands and one free foot.
import ./events { Event, Refusal }
import ./parts { Part }
import ./world { World }

pub fn pick_up(edit world: World, part: Part) -> Event {
  // An arm gets whatever is beside the boot and hasn't gone under, and nothing else.
  claim succeeds == ((old world).stock.place_of(part) is :sinking(_) | :on_frost | :foothold)
  claim if succeeds { world.stock.place_of(part) is :carried }

  // Only for other proofs.
  claim world.stock.leaves_distant_parts((old world).stock)

  thing = world.stock.thing(part)
  match thing.place {
    :carried => fail Refusal.already_carried(part)
    :passing(passer) if not world.can_see(passer) => fail Refusal.out_of_sight(passer)
    :lying(_) | :passing(_) | :swallowed => fail Refusal.out_of_reach(part)
    :sinking(_) | :on_frost | :foothold => world.stock.move(part, :carried)
  }

  :picked_up(thing)
}

pub fn drop(edit world: World, part: Part) -> Event {
  // Whatever is in hand can be dropped, and lands beside the boot.
  claim succeeds == ((old world).stock.place_of(part) is :carried)
  claim if succeeds { world.stock.place_of(part) == (old world).beside_boot() }

  // Only for other proofs.
  claim world.stock.leaves_distant_parts((old world).stock)

  thing = world.carried(part)
  world.stock.move(part, world.beside_boot())
  :dropped(thing)
}

// Makes a foothold at once of something broad.
pub fn tread_in(edit world: World, part: Part) -> Event {
  // It has to be to hand, and to have a broad piece.
  claim if succeeds {
    (old world).stock.place_of(part) is :carried | :sinking(_) | :on_frost
      and (old world).stock.thing(part).pieces.any(piece => piece.body.footing() != 0)
      and world.stock.place_of(part) is :foothold
  }

  // Only for other proofs.
  claim world.stock.leaves_distant_parts((old world).stock)

  thing = world.stock.thing(part)
  if thing.place is :foothold { fail Refusal.already_underfoot(part) }
  if thing.place is not :carried | :sinking(_) | :on_frost { fail Refusal.out_of_reach(part) }
  if thing.footing() == 0 { fail Refusal.too_narrow(part) }
  world.stock.move(part, :foothold)
  :trodden_in(thing)
}
