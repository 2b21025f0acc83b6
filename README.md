# One Boot in the Mud

A one-room text adventure in which you can't take a step. You're due at a christening at eleven, and
your left boot is stuck in a field. Tie, wedge, bend and extend your belongings into tools, fish for
whatever lies near or passes by, and get out in a fit state to hold a baby.

Build it with `stet build`, and run `tmp/main`. It reads and prints whole lines. In the game, HELP
lists the commands, HINT suggests a next step, and UNDO takes one back. Here is one way to go wrong:

    printf '%s\n' 'extend umbrella' 'tie it to scarf' 'tie belt to scarf' 'take plank with it' | tmp/main

It ends:

    > take plank with it
    You whirl the belt-scarf-umbrella contraption round and let fly, and it
    catches the plank. It needs 19kg, and at 13kg the knot between the scarf and
    the umbrella pulls through. You're left holding the belt-scarf contraption,
    and the umbrella goes its own way. It's lying 2.30m away.

    [10:29, and the mud is winning by 50kg]

## What's proved
- Every part is always in exactly one place, however things are moved, joined, lashed and split.
- A loaded tool holds exactly when its loaded parts and joints are all up to the load. If it breaks,
  it's at a loaded joint that was overloaded, and no other loaded joint is weaker. If its parts are
  up to the load, any failure is such a break.
- A hook never catches something farther off than your arm plus the tool's length up to that hook.
- The rule for sinking makes a foothold only of something broad, never swallows anything broad, and
  sinks the rest a little each minute.

## What's only tested
- That the game applies those rules to the right things: working out a tool's length, its working
  end and its load, splitting it at the joint that broke, and naming that joint.
- That success goes by properties. Random games are played twice, once with all the objects' names
  shuffled, and have to go the same way.
- That a refused or misunderstood command costs nothing.
- Joint strengths, drooping and throwing, the passers' timetable, the parser, each way out and the
  closing paragraph.

## Where things are in src/
| Modules | Job |
|-|-|
| body, joints, mechanics, casting, levering, mud | The physics, which never sees an object's name |
| parts, passers, things, world | What there is, and where |
| turn, handling, workshop, attempts, escapes | Actions, which report events or are refused |
| sentence, orders | From a typed line to an action |
| narrator, mishaps, scenery, ending, hints, wording | From events and the world to prose |
| game, main | A session, and its input and output |
