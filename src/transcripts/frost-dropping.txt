ONE BOOT IN THE MUD

The christening is at eleven, you are the godparent, and the footpath was
going to be a short cut. Halfway across the field your left boot went in to
the shin, and there it has stayed. The wind has had your hat. The church is
five minutes' walk beyond the gate, for those who can walk.

There's a hard frost. The mud holds tighter and is too hard to dig, but
nothing sinks. The gate and the tow bar are glazed, and no hook will grip more
than 10kg on them.

Stooping, you can reach 80cm. The gate is 4.60m away. Out on the tussocks you
can see the hat (1.60m), the cane (2.10m), the pipe (2.90m) and the plank
(3.30m).

You have:
  umbrella: 55cm, springy (to 14kg), grips 35kg
  scarf: 1.40m, limp, no grip
  belt: 1.00m, limp, no grip
  bootlace: 80cm, limp, no grip
  coat hanger: 40cm, whippy (to 3kg), grips 3kg
  tape measure: 10cm, whippy (to 2kg), grips 1kg
  newspaper: 40cm, limp, no grip
  spoon: 20cm, springy (to 8kg), no grip
  cake tin: 25cm, rigid (to 30kg), no grip

Type HELP for the commands.

[10:25, and the mud is winning by 60kg]
> dig with tin
The mud is frozen hard. There'll be no digging today.

[10:25, and the mud is winning by 60kg]
> drop spoon
You let the spoon fall beside your boot, where it lies on the frost.

[10:26, and the mud is winning by 60kg]
> drop tin
You let the cake tin fall beside your boot, where it lies on the frost.

[10:27, and the mud is winning by 60kg]
> look
Stooping, you can reach 80cm. The gate is 4.60m away. Out on the tussocks you
can see the hat (1.60m), the cane (2.10m), the pipe (2.90m) and the plank
(3.30m). Beside your boot you have the spoon and the cake tin.

[10:27, and the mud is winning by 60kg]
> extend umbrella
You draw the umbrella out to its full length.
  extended umbrella: 90cm, springy (to 14kg), grips 35kg

A ewe wanders up to look at you. A long hank of orange twine trails from her
fleece. That's 1.65m away.

[10:28, and the mud is winning by 60kg]
> take twine with umbrella
You ease the umbrella out over the mud, and it catches the twine. You draw it
in, a little at a time, and the twine is yours. The ewe, visibly tidier,
leaves without a word of thanks.

[10:29, and the mud is winning by 60kg]
> tie twine to umbrella
You tie the twine and the umbrella together. The knot bears 27kg pulled, and
swings freely. You hold it by the twine, and the umbrella is the business end.
  twine-umbrella contraption: 3.00m, limp, grips 35kg

[10:30, and the mud is winning by 60kg]
> tie belt to twine
You tie the belt and the twine together. The knot bears 36kg pulled, and
swings freely. You hold it by the belt, and the umbrella is the business end.
  belt-twine-umbrella contraption: 3.90m, limp, grips 35kg

[10:31, and the mud is winning by 60kg]
> hook gate with belt
You whirl the belt-twine-umbrella contraption round and let fly, and it
catches the gate. It needs a pull of 60kg, and at 10kg the umbrella loses its
grip and comes skittering home alone.

[10:32, and the mud is winning by 60kg]
> wait
You stand in a field.

The wind bowls an empty feed sack across the field, and pins it to a thistle.
That's 2.20m away.

[10:33, and the mud is winning by 60kg]
> wait
You stand in a field.

[10:34, and the mud is winning by 60kg]
> take spoon
You pick up the spoon.

[10:35, and the mud is winning by 60kg]
> take tin
You pick up the cake tin.

[10:36, and the mud is winning by 60kg]
> i
You have:
  scarf: 1.40m, limp, no grip
  bootlace: 80cm, limp, no grip
  coat hanger: 40cm, whippy (to 3kg), grips 3kg
  tape measure: 10cm, whippy (to 2kg), grips 1kg
  newspaper: 40cm, limp, no grip
  spoon: 20cm, springy (to 8kg), no grip
  cake tin: 25cm, rigid (to 30kg), no grip
  belt-twine-umbrella contraption: 3.90m, limp, grips 35kg

[10:36, and the mud is winning by 60kg]
