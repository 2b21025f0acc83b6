// Answers the commands that only look, ask or can't be done, and so change nothing.
import ./hints
import ./scenery
import ./sentence { Sentence }
import ./weather { Weather }
import ./world { World }

// Returns none for any other command.
pub fn answer(said: Sentence, world: World) -> Text? {
  match said.verb {
    :look => match said.objects.first() {
      none => scenery.surroundings(world)
      some(:part(part)) => scenery.part_in_detail(world, part)
      some(:landmark(landmark)) => scenery.landmark_in_detail(world, landmark)
      some(:passer(passer)) => scenery.passer_in_detail(world, passer)
    }
    :inventory => scenery.inventory(world)
    :weather => world.weather.report()
    :help => help(world.weather)
    :hint => hints.next_step(world)
    :walk if world.shortfall() > 0 =>
      "You set off. Your left boot does not, and after a moment you rejoin it."
    :shout => "A rook passes on your remarks to another rook."
    :eat => "Not before the christening."
    :wear => "Whatever is still in one piece and tied to nothing, you'll put back on at the gate."
    :make => "Say how: BEND the hanger, say, or TIE the belt TO the umbrella. HELP has more."
    else => none
  }
}

fn help(weather: Weather) -> Text {
  dig = if weather is :frost { "" } else { "DIG (WITH something), " }
  """
    Each of these takes a minute:
      TAKE something (WITH a tool), DROP it or STAND ON it
      BEND, STRAIGHTEN, EXTEND, COLLAPSE, ROLL, UNROLL or LOOP something
      TIE one thing TO another (WITH a cord, if neither of them is one)
      WEDGE one thing INTO another, or TWIST one thing ROUND another
      EXTEND one thing WITH another, by whichever joint is handiest
      REVERSE a contraption, to hold it by the other end
      UNTIE one thing (FROM another), or DISMANTLE a whole contraption
      {dig}PULL at your boot, or LEVER it WITH something
      HOOK something solid WITH a tool, to haul yourself out
      WAIT, do the same AGAIN, or GIVE UP and wait as long as it takes
    This lasts until the one you name arrives:
      WAIT FOR the ewe, the wind, the spaniel or the tractor
    These take no time:
      LOOK, INVENTORY, EXAMINE something, WEATHER, HINT, UNDO, HELP, QUIT
    To choose the day, start the game with --weather fair, gale, rain or frost.
    """
}
