ONE BOOT IN THE MUD

The christening is at eleven, you are the godparent, and the footpath was
going to be a short cut. Halfway across the field your left boot went in to
the shin, and there it has stayed. The wind has had your hat. The church is
five minutes' walk beyond the gate, for those who can walk.

Stooping, you can reach 80cm. The gate is 4.60m away. Out on the tussocks you
can see the hat (1.60m), the cane (2.10m), the pipe (2.90m) and the plank
(3.30m).

You have:
  umbrella: 55cm, springy (to 14kg), grips 35kg
  scarf: 1.40m, limp, no grip
  belt: 1.00m, limp, no grip
  bootlace: 80cm, limp, no grip
  coat hanger: 40cm, whippy (to 3kg), grips 3kg
  tape measure: 10cm, whippy (to 2kg), grips 1kg
  newspaper: 40cm, limp, no grip
  spoon: 20cm, springy (to 8kg), no grip
  cake tin: 25cm, rigid (to 30kg), no grip

Type HELP for the commands.

[10:25, and the mud is winning by 50kg]
> extend umbrella
You draw the umbrella out to its full length.
  extended umbrella: 90cm, springy (to 14kg), grips 35kg

[10:26, and the mud is winning by 50kg]
> take hat with umbrella
You ease the umbrella out over the mud, and it catches the hat. You draw it
in, a little at a time, and the hat is yours.

[10:27, and the mud is winning by 50kg]
> hint
Your own clothes make a weak line. The ewe comes round every quarter of an
hour with something better. WAIT FOR EWE.

[10:27, and the mud is winning by 50kg]
> wait for ewe
You stand in a field.

A ewe wanders up to look at you. A long hank of orange twine trails from her
fleece. That's 1.65m away.

[10:28, and the mud is winning by 50kg]
> hint
Your own clothes make a weak line, and the ewe has something better. TAKE
TWINE WITH a hook that reaches it.

[10:28, and the mud is winning by 50kg]
> take twine with umbrella
You ease the umbrella out over the mud, and it catches the twine. You draw it
in, a little at a time, and the twine is yours. The ewe, visibly tidier,
leaves without a word of thanks.

[10:29, and the mud is winning by 50kg]
> hint
The plank would be a fine foothold, and it's broad enough to catch by
throwing. TIE a strong hook TO a long, strong cord.

[10:29, and the mud is winning by 50kg]
