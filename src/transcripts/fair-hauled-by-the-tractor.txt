ONE BOOT IN THE MUD

The christening is at eleven, you are the godparent, and the footpath was
going to be a short cut. Halfway across the field your left boot went in to
the shin, and there it has stayed. The wind has had your hat. The church is
five minutes' walk beyond the gate, for those who can walk.

Stooping, you can reach 80cm. The gate is 4.60m away. Out on the tussocks you
can see the hat (1.60m), the cane (2.10m), the pipe (2.90m) and the plank
(3.30m).

You have:
  umbrella: 55cm, springy (to 14kg), grips 35kg
  scarf: 1.40m, limp, no grip
  belt: 1.00m, limp, no grip
  bootlace: 80cm, limp, no grip
  coat hanger: 40cm, whippy (to 3kg), grips 3kg
  tape measure: 10cm, whippy (to 2kg), grips 1kg
  newspaper: 40cm, limp, no grip
  spoon: 20cm, springy (to 8kg), no grip
  cake tin: 25cm, rigid (to 30kg), no grip

Type HELP for the commands.

[10:25, and the mud is winning by 50kg]
> extend umbrella
You draw the umbrella out to its full length.
  extended umbrella: 90cm, springy (to 14kg), grips 35kg

[10:26, and the mud is winning by 50kg]
> tie it to belt
You tie the umbrella and the belt together. The knot bears 30kg pulled, and
swings freely. You hold it by the belt, and the umbrella is the business end.
  belt-umbrella contraption: 1.80m, limp, grips 35kg

[10:27, and the mud is winning by 50kg]
> x tractor
There's no sign of the tractor.

[10:27, and the mud is winning by 50kg]
> hook tractor with umbrella
There's no sign of the tractor just now.

[10:27, and the mud is winning by 50kg]
> dig with tin
You ladle mud away from your ankle with the cake tin, which loosens its hold
by 5kg.

A ewe wanders up to look at you. A long hank of orange twine trails from her
fleece. That's 1.65m away.

[10:28, and the mud is winning by 45kg]
> again
You ladle mud away from your ankle with the cake tin, which loosens its hold
by 5kg.

[10:29, and the mud is winning by 40kg]
> stand on tin
You tread the cake tin in with your free foot, and have a foothold worth 12kg.

[10:30, and the mud is winning by 28kg]
> wait for tractor
You stand in a field for 19 minutes.

The ewe is losing interest.

The ewe takes her twine off on another slow lap of the field.

The wind bowls an empty feed sack across the field, and pins it to a thistle.
That's 2.20m away.

The feed sack is working loose from its thistle.

The feed sack cartwheels away. The wind goes in circles here.

A spaniel arrives with a stout stick, which he would like you to want. That's
1.90m away.

Somebody a long way off is whistling for the spaniel.

A ewe wanders up to look at you. A long hank of orange twine trails from her
fleece. That's 1.65m away.

The spaniel races off with his stick, though probably not for good.

The ewe is losing interest.

The ewe takes her twine off on another slow lap of the field.

The wind bowls an empty feed sack across the field, and pins it to a thistle.
That's 2.20m away.

A tractor grinds along the headland at a walking pace. The farmer is wearing
ear defenders and looking the other way. There's a tow bar on the back. That's
2.50m away.

[10:49, and the mud is winning by 28kg]
> x tractor
A tractor grinds along the headland at a walking pace. The farmer is wearing
ear defenders and looking the other way. There's a tow bar on the back. That's
2.50m away.

[10:49, and the mud is winning by 28kg]
> hook tow bar with umbrella
You whirl the belt-umbrella contraption round and let fly, and it catches the
tractor. The slack runs out, and everything holds, including you, for rather
longer than you meant to. At 28kg, something has to give, and your foot comes
out of its boot.

You reach St Swithin's at 10:57, just ahead of the first hymn. You have one
boot, and a sock that prints your route up the aisle. You are mud all up the
front, with a furrow. Your hat is still in the field. One hand is fully
employed in doing the job of your belt. There is no cake. The baby gets a
silver spoon. You bring with you the belt-umbrella contraption, and nobody
likes to ask. You are allowed to look at the baby.

It could have been worse. Try --weather gale, rain or frost.

