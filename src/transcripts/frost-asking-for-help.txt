ONE BOOT IN THE MUD

The christening is at eleven, you are the godparent, and the footpath was
going to be a short cut. Halfway across the field your left boot went in to
the shin, and there it has stayed. The wind has had your hat. The church is
five minutes' walk beyond the gate, for those who can walk.

There's a hard frost. The mud holds tighter and is too hard to dig, but
nothing sinks. The gate and the tow bar are glazed, and no hook will grip more
than 10kg on them.

Stooping, you can reach 80cm. The gate is 4.60m away. Out on the tussocks you
can see the hat (1.60m), the cane (2.10m), the pipe (2.90m) and the plank
(3.30m).

You have:
  umbrella: 55cm, springy (to 14kg), grips 35kg
  scarf: 1.40m, limp, no grip
  belt: 1.00m, limp, no grip
  bootlace: 80cm, limp, no grip
  coat hanger: 40cm, whippy (to 3kg), grips 3kg
  tape measure: 10cm, whippy (to 2kg), grips 1kg
  newspaper: 40cm, limp, no grip
  spoon: 20cm, springy (to 8kg), no grip
  cake tin: 25cm, rigid (to 30kg), no grip

Type HELP for the commands.

[10:25, and the mud is winning by 60kg]
> help
Each of these takes a minute:
  TAKE something (WITH a tool), DROP it or STAND ON it
  BEND, STRAIGHTEN, EXTEND, COLLAPSE, ROLL, UNROLL or LOOP something
  TIE one thing TO another (WITH a cord, if neither of them is one)
  WEDGE one thing INTO another, or TWIST one thing ROUND another
  EXTEND one thing WITH another, by whichever joint is handiest
  REVERSE a contraption, to hold it by the other end
  UNTIE one thing (FROM another), or DISMANTLE a whole contraption
  PULL at your boot, or LEVER it WITH something
  HOOK something solid WITH a tool, to haul yourself out
  WAIT, do the same AGAIN, or GIVE UP and wait as long as it takes
This lasts until the one you name arrives:
  WAIT FOR the ewe, the wind, the spaniel or the tractor
These take no time:
  LOOK, INVENTORY, EXAMINE something, WEATHER, HINT, UNDO, HELP, QUIT
To choose the day, start the game with --weather fair, gale, rain or frost.

[10:25, and the mud is winning by 60kg]
> x gate
A five-barred gate, hung on a post that has outlasted three farmers. It's
4.60m away, and so glazed with ice that a hook would hardly grip it.

[10:25, and the mud is winning by 60kg]
> get out of the mud
The mud is frozen hard. You could PULL at your boot.

[10:25, and the mud is winning by 60kg]
> put spoon
Put it where? PUT it DOWN would leave it on the frost.

[10:25, and the mud is winning by 60kg]
> stand on newspaper
You tread the newspaper in with your free foot, and have a foothold worth 4kg.

[10:26, and the mud is winning by 56kg]
> put tin under boot
Say which: STAND ON it or LEVER WITH it.

[10:26, and the mud is winning by 56kg]
> quit
You are, for all anyone knows, still there.

