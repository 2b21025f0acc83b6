ONE BOOT IN THE MUD

The christening is at eleven, you are the godparent, and the footpath was
going to be a short cut. Halfway across the field your left boot went in to
the shin, and there it has stayed. The wind has had your hat. The church is
five minutes' walk beyond the gate, for those who can walk.

It's pouring. Wet knots and lashings lose a third of their strength,
everything sinks fast, and a hole starts to fill as soon as you stop digging.

Stooping, you can reach 80cm. The gate is 4.60m away. Out on the tussocks you
can see the hat (1.60m), the cane (2.10m), the pipe (2.90m) and the plank
(3.30m).

You have:
  umbrella: 55cm, springy (to 14kg), grips 35kg
  scarf: 1.40m, limp, no grip
  belt: 1.00m, limp, no grip
  bootlace: 80cm, limp, no grip
  coat hanger: 40cm, whippy (to 3kg), grips 3kg
  tape measure: 10cm, whippy (to 2kg), grips 1kg
  newspaper: 40cm, limp, no grip
  spoon: 20cm, springy (to 8kg), no grip
  cake tin: 25cm, rigid (to 30kg), no grip

Type HELP for the commands.

[10:25, and the mud is winning by 50kg]
> extend umbrella
You draw the umbrella out to its full length.
  extended umbrella: 90cm, springy (to 14kg), grips 35kg

[10:26, and the mud is winning by 50kg]
> take hat with umbrella
You ease the umbrella out over the mud, and it catches the hat. You draw it
in, a little at a time, and the hat is yours.

[10:27, and the mud is winning by 50kg]
> dig with hat
You ladle mud away from your ankle with the hat, which loosens its hold by
5kg.

A ewe wanders up to look at you. A long hank of orange twine trails from her
fleece. That's 1.65m away.

[10:28, and the mud is winning by 45kg]
> dig with hat
You ladle mud away from your ankle with the hat, which loosens its hold by
5kg.

[10:29, and the mud is winning by 40kg]
> dig with hat
You ladle mud away from your ankle with the hat, which loosens its hold by
5kg.

[10:30, and the mud is winning by 35kg]
> wait for dog
You stand in a field for 8 minutes.

The ewe is losing interest.

The ewe takes her twine off on another slow lap of the field.

The wind bowls an empty feed sack across the field, and pins it to a thistle.
That's 2.20m away.

The feed sack is working loose from its thistle.

The feed sack cartwheels away. The wind goes in circles here.

A spaniel arrives with a stout stick, which he would like you to want. That's
1.90m away.

[10:38, and the mud is winning by 43kg]
> undo
On second thoughts, it's still 10:30 and you never did that.

[10:30, and the mud is winning by 35kg]
> wait for wind
You stand in a field for 3 minutes.

The ewe is losing interest.

The ewe takes her twine off on another slow lap of the field.

The wind bowls an empty feed sack across the field, and pins it to a thistle.
That's 2.20m away.

[10:33, and the mud is winning by 38kg]
