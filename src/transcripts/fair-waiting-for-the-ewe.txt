ONE BOOT IN THE MUD

The christening is at eleven, you are the godparent, and the footpath was
going to be a short cut. Halfway across the field your left boot went in to
the shin, and there it has stayed. The wind has had your hat. The church is
five minutes' walk beyond the gate, for those who can walk.

Stooping, you can reach 80cm. The gate is 4.60m away. Out on the tussocks you
can see the hat (1.60m), the cane (2.10m), the pipe (2.90m) and the plank
(3.30m).

You have:
  umbrella: 55cm, springy (to 14kg), grips 35kg
  scarf: 1.40m, limp, no grip
  belt: 1.00m, limp, no grip
  bootlace: 80cm, limp, no grip
  coat hanger: 40cm, whippy (to 3kg), grips 3kg
  tape measure: 10cm, whippy (to 2kg), grips 1kg
  newspaper: 40cm, limp, no grip
  spoon: 20cm, springy (to 8kg), no grip
  cake tin: 25cm, rigid (to 30kg), no grip

Type HELP for the commands.

[10:25, and the mud is winning by 50kg]
> wait for ewe
You stand in a field for 3 minutes.

A ewe wanders up to look at you. A long hank of orange twine trails from her
fleece. That's 1.65m away.

[10:28, and the mud is winning by 50kg]
> wait for the ewe
The ewe is here already.

[10:28, and the mud is winning by 50kg]
> again
The ewe is here already.

[10:28, and the mud is winning by 50kg]
> wait for twine
The ewe is here already.

[10:28, and the mud is winning by 50kg]
> wait
You stand in a field.

[10:29, and the mud is winning by 50kg]
