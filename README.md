# One Boot in the Mud

A one-room text adventure in which you can't take a step. You're due at a christening at eleven, and
your left boot is stuck in a field. Tie, wedge, bend and extend your belongings into tools, fish for
whatever lies near or passes by, and get out in a fit state to hold a baby.

Build it with `stet build`, and run `tmp/main`. It reads and prints whole lines. In the game, HELP
lists the commands, HINT suggests a next step, and UNDO takes one back. Here is one way to go wrong:

    printf '%s\n' 'extend umbrella' 'tie it to scarf' 'tie belt to scarf' 'take plank with it' | tmp/main

It ends:

    > take plank with it
    You whirl the belt-scarf-umbrella contraption round and let fly, and it
    catches the plank. It needs 19kg, and at 13kg the knot between the scarf and
    the umbrella pulls through. You're left holding the belt-scarf contraption,
    and the umbrella goes its own way. It's lying 2.30m away.

    [10:29, and the mud is winning by 50kg]

## Waiting for someone
WAIT passes one minute. WAIT FOR the ewe, the wind, the spaniel or the tractor lets the minutes go by
until that passer next arrives, and tells you all that happened meanwhile. You can name what it
brings instead, as in WAIT FOR TWINE. It stops early if something is said to be nearly under, so that
you can take it, and AGAIN waits on. It's one action, so UNDO takes back the whole wait. It's refused,
at no cost, if the passer is here already or you've taken what it brings.

## Choosing the weather
Once you've got out, try the same field on a worse day. Each needs you to build something else.

    tmp/main --weather gale

| `--weather` | The day |
|-|-|
| `fair` | A lovely morning, and the default. |
| `gale` | Nothing can be thrown, so a tool has to be stiff enough to hold out. |
| `rain` | Knots and lashings lose a third of their strength, everything sinks fast, and a hole refills. |
| `frost` | The mud holds tighter and can't be dug. Nothing sinks or gets muddy. A hook grips 10kg at most on the gate or the tow bar. |

In the game, WEATHER repeats the day's rules, and HINT suits them.

## What's proved
- **Places.** Every part is always in exactly one place. A thing that's moved takes its lashings
  along, and nothing else. When a contraption is parted at a broken joint, the pieces beyond it fall
  out of arm's reach or beside your boot, that joint's lashing falls beside your boot, and nothing
  else moves. When you fish or haul, nothing lands farther off than what the tool was after.
- **Breaks.** A loaded tool holds exactly when its loaded parts and joints are all up to the load.
  Otherwise the weakest of them gives, at its own limit. A part gives before an equally weak joint,
  and a joint before an equally weak one that's farther out. On something slippery, a hook's limit
  is the lower of its own grip and the one that the target allows. What you keep when a tool is
  parted wouldn't reach farther the other way round.
- **Catching.** A tool catches exactly when its hook reaches, and it either stays level or can be
  thrown that far at something broad. In a gale it has to stay level. A throw is carried by the
  weight of the hook, the joint that holds it on and all that's beyond it. The kind of miss that's
  reported is true, as is the spot where it droops, the distance at which it flops or the gap by
  which it's short.
- **No stepping.** In any turn, what's on a tussock or with a passer stays there, unless you fetch it
  with a tool in hand that reaches it. Your arm alone gets just what's sinking, on the frost or
  underfoot.
- **Getting out.** While the mud is winning, only a line, a lever or the farmer gets you out. A line
  has to reach and bear the load. A lever needs a foothold, and has to be long enough and bear the
  load.
- **Sinking.** The rule for one minute gives exactly the speeds in NOTES.md, makes a foothold only of
  something broad, and never swallows anything broad. Only something broad can be trodden in. A
  contraption's weight includes its lashings.
- **Weather.** No turn changes it. The rule for rain leaves a knot or a lashing two thirds of each
  figure, and other joints as they were. In rain the mud wins back 1kg of what's dug after each
  minute in which digging gained nothing, and in other weather it wins back none. In a frost digging
  is refused, and no line frees you from a lead of more than 10kg. What's dropped or falls beside your
  boot in a frost lands on the frost, and the passing of a minute doesn't move it.
- **Cost.** A line that's refused, or reported as not understood, leaves the field, the clock and
  the undo history as they were. So does AGAIN, when what it retries is a refused action. An action
  that doesn't end the game takes one minute, unless it's WAIT FOR.
- **Waiting.** In every weather, a wait for a passer leaves the field and the clock just as that many
  plain WAITs would. It stops at the first minute in which the passer is in sight, the game is over or
  a warning is given, and the number of minutes that it gives the narrator is right. It's refused
  exactly if the passer is in sight or has nothing more to bring.
- **Warnings.** A wait, plain or long, only swallows what was already nearly under when it began. If
  it leaves anything else nearly under, it gives the narrator a warning about it.
- **Undo.** An action, however long, adds one step to the history, which holds the field and the
  clock as they were. An UNDO that's carried out takes off one step, and puts those back.

The proofs say nothing of a call that panics, or of the words that are printed. They take as given
each shape's length, stiffness, grip and breadth, each joint's limits and weight, the mud's lead, and
whether a passer is in sight or still has something to bring.

Most of these rules are proved one at a time, and the way they're put together is only tested. That
includes giving the rules for catching and breaking the right tool, target and weather, and carrying
on from the field that a turn leaves.

## What's checked on every command
It's proved that no action is played until it has been checked against the sentence that was read.
The check is proved to refuse two things:
- An object that has no share in the action. The exception is a plain WAIT, which may name the twine,
  the sack or the stick, and still takes its minute.
- A passer that doesn't have what you're taking.

The rest is only tested: which objects, other nouns and small words go with each action, and when the
game asks before making a joint or levering. In bad weather HINT rehearses actions on a copy of the
field without that check, and is proved to leave the game as it was.

## What's only tested
The random games that are checked against the rules are played in all four weathers.
- The values that the proofs take as given, the pull that a catch needs, and that each minute applies
  the rule for sinking to the right things.
- That the other actions keep to the rule for warnings too, so that nothing is lost until you've been
  told and have had a turn in which to take it. GIVE UP ends the game with no warning.
- That the game parts a tool at the joint that broke, and that the narrator names that joint, or the
  part that slipped or bowed. What you keep is only turned round if it then reaches farther, and is
  named as you hold it.
- That each part is where the narration says, and which parts are muddy. A listener follows random
  games by their prose, and has to agree with the game after every turn.
- That the closing paragraph is true. Each remark and the verdict are compared with what that
  listener heard.
- That success goes by properties. Random games are played twice, once with all the objects' names
  shuffled, and have to go the same way.
- That the parser reads a line as it was meant, including what "it" or "the hook" stands for and
  names of two words such as "tow bar", and that AGAIN picks the right action to repeat.
- That WAIT FOR picks the passer that you named, and tells all that so many WAITs would, in order.
- That each way out can succeed, that UNDO is carried out when you ask for it, and that following
  the hints from the start gets you to the church by eleven in both boots, in every weather. In fair
  weather the hints leave you to work out some of the commands. A hint only has you wait for a passer
  that's out of sight.
- That rain's rule is applied to each joint that's made, that a joint breaks at the figure that
  EXAMINE gave for that joint, and that a frost glazes only the gate and the tow bar.
- That nothing gets muddy in a frost, and that the wording suits the day. Whole games are also
  compared with the transcripts in src/transcripts/.

## Where things are in src/
| Modules | Job |
|-|-|
| body, joints, mechanics, casting, levering, mud | The physics, which never sees an object's name |
| parts, passers, things, weather, world | What there is, and where |
| turn, handling, workshop, attempts, escapes | Actions, which report events or are refused |
| sentence, references, orders, understanding | From a typed line to an action |
| narrator, mishaps, scenery, ending, hints, routes, wording | From events and the world to prose |
| game, main | A session, and its input and output |
