// One way out for each kind of bad weather, for the hints to follow.
import ./parts { Part }
import ./turn { Action }

// The words in capitals in `advice` are the command for `action`.
pub data Step { action: Action, advice: Text }

fn step(action: Action, advice: Str) -> Step { Step { action, advice } }

fn typed(part: Part) -> Text { part.name.upper_ascii() }

fn retrieving(part: Part) -> Step {
  step(:pick_up(part), "There's something by your boot that you'll need. TAKE {typed(part)}.")
}

fn dismantling(part: Part) -> Step {
  step(:dismantle(part), "You need the pieces for something else. DISMANTLE {typed(part)}.")
}

fn standing_on(part: Part) -> Step {
  step(:tread_in(part), "Give your free leg more to push on. STAND ON {typed(part)}.")
}

fn fetching(part: Part, tool: Part, why: Str) -> Step {
  step(:fetch(part, tool), "{why} TAKE {typed(part)} WITH {typed(tool)}.")
}

// Gets back whatever the player has let fall or built into something else.
const regroup: List<Step> = Part.all.map(retrieving) + Part.all.map(dismantling)

const extend_umbrella = step(:reshape(:umbrella, :extend), "You need more reach. EXTEND UMBRELLA.")
const get_hat = fetching(:hat, :umbrella, "Your hat would make a scoop.")
const get_plank = fetching(:plank, :umbrella, "The plank would be a fine foothold.")
const lever_with_pipe = step(:lever(:pipe), "Your lever is up to it now. LEVER WITH PIPE.")

const make_light_pole: List<Step> = [
  step(:reshape(:hanger, :bend), "Wire makes a light hook. BEND HANGER."),
  step(
    :join(:hanger, :umbrella, :twist),
    "Two stiff things make a pole. TWIST HANGER ROUND UMBRELLA.",
  ),
]

const get_cane: List<Step> = [
  fetching(:cane, :hanger, "The cane would make a longer pole."),
  dismantling(:hanger),
]

const get_pipe: List<Step> = [
  step(
    :lash(:umbrella, :cane, :bootlace),
    "A lashing keeps a pole stiff. TIE UMBRELLA TO CANE WITH BOOTLACE.",
  ),
  fetching(:pipe, :umbrella, "The pipe would make a rigid lever."),
]

// Poles fetch the pipe, which is just long enough to lever with.
pub const through_a_gale: List<Step> = regroup
  + [extend_umbrella, get_hat]
  + make_light_pole
  + get_cane
  + get_pipe
  + List.filled(3, step(:dig(:hat), "Loosen the mud until a lever can do the rest. DIG WITH HAT."))
  + [standing_on(:newspaper), standing_on(:hat), lever_with_pipe]

// A wet line only holds if the digging comes last.
pub const through_rain: List<Step> = regroup
  + [
    extend_umbrella,
    get_hat,
    fetching(:twine, :umbrella, "Twine would make a long line."),
    step(
      :lash(:twine, :umbrella, :belt),
      "A wet lashing bears more than a wet knot. TIE TWINE TO UMBRELLA WITH BELT.",
    ),
    get_plank,
    standing_on(:plank),
    standing_on(:newspaper),
    step(:join(:scarf, :twine, :tie), "Your line has to reach the gate. TIE SCARF TO TWINE."),
  ]
  + List.filled(3, step(:dig(:hat), "The hole fills when you stop, so keep at it. DIG WITH HAT."))
  + [step(:haul(:gate, :umbrella), "Your line is up to it now. HOOK GATE WITH UMBRELLA.")]

// No line will do, so the pipe and the stick are wedged into one long lever.
pub const through_a_frost: List<Step> = regroup
  + [extend_umbrella]
  + make_light_pole
  + [fetching(:twine, :hanger, "Twine would make a long line.")]
  + get_cane
  + [
    step(:join(:twine, :umbrella, :tie), "A line needs a heavy hook. TIE TWINE TO UMBRELLA."),
    get_plank,
    fetching(:sack, :umbrella, "The feed sack is broad enough to stand on."),
    dismantling(:twine),
  ]
  + get_pipe
  + [
    standing_on(:plank),
    standing_on(:sack),
    fetching(:stick, :umbrella, "The stick would fit the pipe."),
    step(:join(:stick, :pipe, :wedge), "A longer lever gives more. WEDGE STICK INTO PIPE."),
    lever_with_pipe,
  ]
