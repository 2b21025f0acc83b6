# One Boot in the Mud

This is a text adventure for anyone who likes a puzzle that can be solved by tinkering. You're due at
a christening at eleven, your left boot is stuck in a field, and you can't take a step. You tie,
wedge, bend and extend your belongings into tools, fish for whatever lies near or passes by, and try
to get out in a fit state to hold a baby. A tool works or fails by its reach, stiffness and grip, so
there's more than one way out.

## Building and playing
Run these in the project's folder:

    stet build
    tmp/main

Type one command on each line, such as EXTEND UMBRELLA or TAKE HAT WITH IT. HELP lists the commands,
HINT suggests a next step, and UNDO takes one back. An action takes a minute, and the line above
your command gives the time and how far the mud is winning.

The game also reads commands from a pipe. Here is one way to go wrong:

    printf '%s\n' 'extend umbrella' 'tie it to scarf' 'tie belt to scarf' 'take plank with it' | tmp/main | tail -n 7

That prints:

    > take plank with it
    You whirl the belt-scarf-umbrella contraption round and let fly, and it
    catches the plank. It needs 19kg, and at 13kg the knot between the scarf and
    the umbrella pulls through. You're left holding the belt-scarf contraption,
    and the umbrella goes its own way. It's lying 2.30m away.

    [10:29, and the mud is winning by 50kg]

### Waiting for a passer
WAIT passes one minute. WAIT FOR the ewe, the wind, the spaniel or the tractor lets the minutes go by
until that passer next arrives, and tells you all that happened meanwhile. You can name what it
brings instead, as in WAIT FOR TWINE. It stops early if something is said to be nearly under, so that
you can take it, and AGAIN waits on. It's one action, so UNDO takes back the whole wait. It's refused,
at no cost, if the passer is here already or you've taken what it brings.

### Choosing the weather
Once you've got out, try the same field on a worse day, where you'll need to build something else.
The weather lasts the whole game. WEATHER repeats the day's rules, and HINT suits them.

    tmp/main --weather gale

| `--weather` | The day |
|-|-|
| `fair` | It's a lovely morning. This is the default. |
| `gale` | Nothing can be thrown, so a tool has to be stiff enough to hold out. |
| `rain` | Knots and lashings lose a third of their strength, everything sinks fast, and a hole refills. |
| `frost` | The mud holds tighter and can't be dug. Nothing sinks or gets muddy. A hook grips 10kg at most on the gate or the tow bar. |

NOTES.md has the rest of the rules.

## Limits
- EXAMINE's figure for an object in a joint, wet or dry, is a ceiling. Making the joint gives you the
  true one.
- A contraption is listed at its whole length, even if some of it dangles beyond the hook.
- X MUD still says that digging would help when it has done all it can, and HELP doesn't say that a
  warning ends WAIT FOR.
- Some natural wordings are turned down, at no cost, such as WAIT FOR HER, TAKE THE EWE'S TWINE and
  GO INTO THE CHURCH. I GIVE UP is turned down for a word that you didn't type.

## What's proved
`stet prove --thorough` proves each of these rules by itself, for every case and in every weather.
- Every object is always in exactly one place.
- You only get something from out in the field, or from a passer, with a tool that reaches it.
- A tool catches just when it reaches, and is either stiff enough to hold out or can be thrown. It
  holds just when it's up to the load, and otherwise it gives at its weakest loaded point. What you
  keep after a break wouldn't reach farther the other way round.
- While the mud is winning, only a good enough line or lever gets you out, or else the farmer.
- A minute in the mud sinks a thing at the speed that NOTES.md gives, and only a broad one becomes a
  foothold. A wait never loses anything that wasn't already nearly under, and warns you of anything
  else that gets there.
- Rain takes a third off a knot or a lashing, and refills a hole. In a frost you can't dig, and no
  line gets you out while the mud is winning by more than 10kg.
- A command that's refused or not understood costs nothing. An action that doesn't end the game takes
  one minute, except WAIT FOR, which does just what that many WAITs would. UNDO puts the field and the
  clock back as they were before one action.

Before an action is played, the game checks it against what you typed. It's proved that this check is
always made, and that it stops you taking something from a passer that doesn't have it. It also stops
an action that has no use for an object you named, though a plain WAIT may name what a passer brings.

The proofs take each object's and joint's figures, the mud's lead and the passers' timetable as given.
They say nothing about the words that are printed, or about a crash.

## What's only tested
`stet test --thorough --scripts` tries the rest, in written games and in random ones.
- The game reads a line as you meant it, including IT, AGAIN, UNDO and the passer that you wait for.
- The proved rules are put together rightly. Each is applied to the right things, in the right weather
  and with the right figures, and a tool comes apart at the joint that gave.
- The narrator tells the truth about where things are, what is muddy and which joint broke. So does
  the closing paragraph, and the wording suits the day.
- Actions other than waiting also warn you before anything is lost.
- What works goes by an object's properties, so a game goes the same way with the names shuffled.
- Each way out can succeed, and the hints get you to the church by eleven in both boots. In fair
  weather they leave you to work out some of the commands.

## Where things are in src/
| Modules | Job |
|-|-|
| body, joints, mechanics, casting, levering, mud | The physics, which never sees an object's name |
| parts, passers, things, weather, world | What there is, and where |
| turn, handling, workshop, attempts, escapes, waiting, events | Actions, and what they report |
| sentence, references, orders, understanding | From a typed line to an action |
| narrator, mishaps, scenery, replies, ending, hints, routes, wording | From events and the world to prose |
| game, main | A session, and its input and output |
| waiting_rules, things_lemmas | Definitions and lemmas that only the proofs use |

A claim in the code is a rule of the game, unless it's marked "Only for other proofs". A module's tests
are in the .tests file of the same name. The files playing, scenes, tinkering, listening and arriving
hold the tests' helpers, and transcripts/ holds whole games.
