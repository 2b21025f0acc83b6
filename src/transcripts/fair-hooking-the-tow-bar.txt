ONE BOOT IN THE MUD

The christening is at eleven, you are the godparent, and the footpath was
going to be a short cut. Halfway across the field your left boot went in to
the shin, and there it has stayed. The wind has had your hat. The church is
five minutes' walk beyond the gate, for those who can walk.

Stooping, you can reach 80cm. The gate is 4.60m away. Out on the tussocks you
can see the hat (1.60m), the cane (2.10m), the pipe (2.90m) and the plank
(3.30m).

You have:
  umbrella: 55cm, springy (to 14kg), grips 35kg
  scarf: 1.40m, limp, no grip
  belt: 1.00m, limp, no grip
  bootlace: 80cm, limp, no grip
  coat hanger: 40cm, whippy (to 3kg), grips 3kg
  tape measure: 10cm, whippy (to 2kg), grips 1kg
  newspaper: 40cm, limp, no grip
  spoon: 20cm, springy (to 8kg), no grip
  cake tin: 25cm, rigid (to 30kg), no grip

Type HELP for the commands.

[10:25, and the mud is winning by 50kg]
> extend umbrella
You draw the umbrella out to its full length.
  extended umbrella: 90cm, springy (to 14kg), grips 35kg

[10:26, and the mud is winning by 50kg]
> wait for the tow bar
You stand in a field for 23 minutes.

A ewe wanders up to look at you. A long hank of orange twine trails from her
fleece. That's 1.65m away.

The ewe is losing interest.

The ewe takes her twine off on another slow lap of the field.

The wind bowls an empty feed sack across the field, and pins it to a thistle.
That's 2.20m away.

The feed sack is working loose from its thistle.

The feed sack cartwheels away. The wind goes in circles here.

A spaniel arrives with a stout stick, which he would like you to want. That's
1.90m away.

Somebody a long way off is whistling for the spaniel.

A ewe wanders up to look at you. A long hank of orange twine trails from her
fleece. That's 1.65m away.

The spaniel races off with his stick, though probably not for good.

The ewe is losing interest.

The ewe takes her twine off on another slow lap of the field.

The wind bowls an empty feed sack across the field, and pins it to a thistle.
That's 2.20m away.

A tractor grinds along the headland at a walking pace. The farmer is wearing
ear defenders and looking the other way. There's a tow bar on the back. That's
2.50m away.

[10:49, and the mud is winning by 50kg]
> x tow bar
A tractor grinds along the headland at a walking pace. The farmer is wearing
ear defenders and looking the other way. There's a tow bar on the back. That's
2.50m away.

[10:49, and the mud is winning by 50kg]
> hook tow bar with umbrella
You stretch until something in your back files a complaint. The umbrella falls
80cm short of the tractor.

The bells of St Swithin's start up. If you were free in five minutes, you'd
make it.

[10:50, and the mud is winning by 50kg]
