ONE BOOT IN THE MUD

The christening is at eleven, you are the godparent, and the footpath was
going to be a short cut. Halfway across the field your left boot went in to
the shin, and there it has stayed. The wind has had your hat. The church is
five minutes' walk beyond the gate, for those who can walk.

Stooping, you can reach 80cm. The gate is 4.60m away. Out on the tussocks you
can see the hat (1.60m), the cane (2.10m), the pipe (2.90m) and the plank
(3.30m).

You have:
  umbrella: 55cm, springy (to 14kg), grips 35kg
  scarf: 1.40m, limp, no grip
  belt: 1.00m, limp, no grip
  bootlace: 80cm, limp, no grip
  coat hanger: 40cm, whippy (to 3kg), grips 3kg
  tape measure: 10cm, whippy (to 2kg), grips 1kg
  newspaper: 40cm, limp, no grip
  spoon: 20cm, springy (to 8kg), no grip
  cake tin: 25cm, rigid (to 30kg), no grip

Type HELP for the commands.

[10:25, and the mud is winning by 50kg]
> extend umbrella
You draw the umbrella out to its full length.
  extended umbrella: 90cm, springy (to 14kg), grips 35kg

[10:26, and the mud is winning by 50kg]
> bend hanger
You work the coat hanger into a shaft with a tight hook at the end.
  hooked coat hanger: 90cm, whippy (to 3kg), grips 8kg

[10:27, and the mud is winning by 50kg]
> twist hanger round umbrella
You wind the coat hanger and the umbrella together. The twist bears 6kg pulled
or 2kg bent. You hold it by the umbrella, and the coat hanger is the business
end.
  umbrella-hanger contraption: 1.70m, whippy (to 2kg), grips 8kg

A ewe wanders up to look at you. A long hank of orange twine trails from her
fleece. That's 1.65m away.

[10:28, and the mud is winning by 50kg]
> take cane with it
You ease the umbrella-hanger contraption out over the mud, and it catches the
cane. You draw it in, a little at a time, and the cane is yours.

[10:29, and the mud is winning by 50kg]
> dismantle hanger
You pick it apart, which gives you the umbrella and the coat hanger.

[10:30, and the mud is winning by 50kg]
> tie umbrella to cane with belt
You lay the umbrella and the cane side by side, and bind them. The belt
lashing bears 25kg pulled or 16kg bent. You hold it by the cane, and the
umbrella is the business end.
  cane-umbrella contraption: 2.30m, springy (to 10kg), grips 35kg

[10:31, and the mud is winning by 50kg]
> wedge hanger into cane
You jam the coat hanger and the cane together, one inside the other. The
wedged joint bears 6kg pulled or 16kg bent. You hold it by the umbrella, and
the coat hanger is the business end.
  umbrella-cane-hanger contraption: 3.10m, whippy (to 3kg), grips 8kg

The ewe is losing interest.

[10:32, and the mud is winning by 50kg]
> take pipe with it
You ease the umbrella-cane-hanger contraption out over the mud, and it catches
the pipe. It needs 10kg, and at 6kg the wedged joint between the cane and the
coat hanger pops apart. You're left holding the cane-umbrella contraption, and
the coat hanger goes its own way. It's lying 2.30m away.

The ewe takes her twine off on another slow lap of the field.

The wind bowls an empty feed sack across the field, and pins it to a thistle.
That's 2.20m away.

[10:33, and the mud is winning by 50kg]
> take pipe with contraption
You ease the cane-umbrella contraption out over the mud, and it catches the
pipe. You draw it in, a little at a time, and the pipe is yours.

[10:34, and the mud is winning by 50kg]
