ONE BOOT IN THE MUD

The christening is at eleven, you are the godparent, and the footpath was
going to be a short cut. Halfway across the field your left boot went in to
the shin, and there it has stayed. The wind has had your hat. The church is
five minutes' walk beyond the gate, for those who can walk.

Stooping, you can reach 80cm. The gate is 4.60m away. Out on the tussocks you
can see the hat (1.60m), the cane (2.10m), the pipe (2.90m) and the plank
(3.30m).

You have:
  umbrella: 55cm, springy (to 14kg), grips 35kg
  scarf: 1.40m, limp, no grip
  belt: 1.00m, limp, no grip
  bootlace: 80cm, limp, no grip
  coat hanger: 40cm, whippy (to 3kg), grips 3kg
  tape measure: 10cm, whippy (to 2kg), grips 1kg
  newspaper: 40cm, limp, no grip
  spoon: 20cm, springy (to 8kg), no grip
  cake tin: 25cm, rigid (to 30kg), no grip

Type HELP for the commands.

[10:25, and the mud is winning by 50kg]
> extend umbrella
You draw the umbrella out to its full length.
  extended umbrella: 90cm, springy (to 14kg), grips 35kg

[10:26, and the mud is winning by 50kg]
> wait for ewe
You stand in a field for 2 minutes.

A ewe wanders up to look at you. A long hank of orange twine trails from her
fleece. That's 1.65m away.

[10:28, and the mud is winning by 50kg]
> take twine with umbrella
You ease the umbrella out over the mud, and it catches the twine. You draw it
in, a little at a time, and the twine is yours. The ewe, visibly tidier,
leaves without a word of thanks.

[10:29, and the mud is winning by 50kg]
> wait for farmer
You stand in a field for 20 minutes.

The wind bowls an empty feed sack across the field, and pins it to a thistle.
That's 2.20m away.

The feed sack is working loose from its thistle.

The feed sack cartwheels away. The wind goes in circles here.

A spaniel arrives with a stout stick, which he would like you to want. That's
1.90m away.

Somebody a long way off is whistling for the spaniel.

The spaniel races off with his stick, though probably not for good.

The wind bowls an empty feed sack across the field, and pins it to a thistle.
That's 2.20m away.

A tractor grinds along the headland at a walking pace. The farmer is wearing
ear defenders and looking the other way. There's a tow bar on the back. That's
2.50m away.

[10:49, and the mud is winning by 50kg]
> wait for spaniel
You stand in a field for 4 minutes.

The bells of St Swithin's start up. If you were free in five minutes, you'd
make it.

The feed sack is working loose from its thistle.

The feed sack cartwheels away. The wind goes in circles here.

A spaniel arrives with a stout stick, which he would like you to want. That's
1.90m away.

The tractor has almost gone by.

[10:53, and the mud is winning by 50kg]
> wait for tractor
The tractor is here already.

[10:53, and the mud is winning by 50kg]
> wait for wind
You stand in a field for 10 minutes.

The tractor turns away up the field. It will be back for the next row.

Somebody a long way off is whistling for the spaniel.

The spaniel races off with his stick, though probably not for good.

The tower clock strikes eleven. Faintly, an organ begins without you.

The wind bowls an empty feed sack across the field, and pins it to a thistle.
That's 2.20m away.

[11:03, and the mud is winning by 50kg]
> wait for tractor
You stand in a field for 6 minutes.

The feed sack is working loose from its thistle.

The feed sack cartwheels away. The wind goes in circles here.

A spaniel arrives with a stout stick, which he would like you to want. That's
1.90m away.

A tractor grinds along the headland at a walking pace. The farmer is wearing
ear defenders and looking the other way. There's a tow bar on the back. That's
2.50m away.

[11:09, and the mud is winning by 50kg]
> wait for wind
You stand in a field for 9 minutes.

Somebody a long way off is whistling for the spaniel.

The spaniel races off with his stick, though probably not for good.

The tractor has almost gone by.

The tractor turns away up the field. It will be back for the next row.

The wind bowls an empty feed sack across the field, and pins it to a thistle.
That's 2.20m away.

[11:18, and the mud is winning by 50kg]
> wait for spaniel
You stand in a field for 5 minutes.

The feed sack is working loose from its thistle.

The feed sack cartwheels away. The wind goes in circles here.

A spaniel arrives with a stout stick, which he would like you to want. That's
1.90m away.

[11:23, and the mud is winning by 50kg]
> wait for wind
You stand in a field for 7 minutes.

Somebody a long way off is whistling for the spaniel.

The spaniel races off with his stick, though probably not for good.

A tractor grinds along the headland at a walking pace. The farmer is wearing
ear defenders and looking the other way. There's a tow bar on the back. That's
2.50m away.

At half past eleven the farmer stops for his flask, sees you, and lifts you
out under the arms like a lamb. The boot stays.

You reach St Swithin's at 11:38, in time for the photographs, a verger having
renounced evil on your behalf. You have one boot, and a sock that prints your
route up the aisle. From the knee up, your suit is spotless. Your hat is still
in the field. The cake is perfect. The baby gets a silver spoon. You bring
with you the twine, and nobody likes to ask. You are allowed to look at the
baby.

It could have been worse. Try --weather gale, rain or frost.

