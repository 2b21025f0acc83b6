ONE BOOT IN THE MUD

The christening is at eleven, you are the godparent, and the footpath was
going to be a short cut. Halfway across the field your left boot went in to
the shin, and there it has stayed. The wind has had your hat. The church is
five minutes' walk beyond the gate, for those who can walk.

It's pouring. Wet knots and lashings lose a third of their strength,
everything sinks fast, and a hole starts to fill as soon as you stop digging.

Stooping, you can reach 80cm. The gate is 4.60m away. Out on the tussocks you
can see the hat (1.60m), the cane (2.10m), the pipe (2.90m) and the plank
(3.30m).

You have:
  umbrella: 55cm, springy (to 14kg), grips 35kg
  scarf: 1.40m, limp, no grip
  belt: 1.00m, limp, no grip
  bootlace: 80cm, limp, no grip
  coat hanger: 40cm, whippy (to 3kg), grips 3kg
  tape measure: 10cm, whippy (to 2kg), grips 1kg
  newspaper: 40cm, limp, no grip
  spoon: 20cm, springy (to 8kg), no grip
  cake tin: 25cm, rigid (to 30kg), no grip

Type HELP for the commands.

[10:25, and the mud is winning by 50kg]
> extend umbrella
You draw the umbrella out to its full length.
  extended umbrella: 90cm, springy (to 14kg), grips 35kg

[10:26, and the mud is winning by 50kg]
> take hat with umbrella
You ease the umbrella out over the mud, and it catches the hat. You draw it
in, a little at a time, and the hat is yours.

[10:27, and the mud is winning by 50kg]
> hint
The ewe brings what you need next, every quarter of an hour. WAIT.

[10:27, and the mud is winning by 50kg]
> wait
You stand in a field.

A ewe wanders up to look at you. A long hank of orange twine trails from her
fleece. That's 1.65m away.

[10:28, and the mud is winning by 50kg]
> hint
Twine would make a long line. TAKE TWINE WITH UMBRELLA.

[10:28, and the mud is winning by 50kg]
> take twine with umbrella
You ease the umbrella out over the mud, and it catches the twine. You draw it
in, a little at a time, and the twine is yours. The ewe, visibly tidier,
leaves without a word of thanks.

[10:29, and the mud is winning by 50kg]
> hint
A wet lashing bears more than a wet knot. TIE TWINE TO UMBRELLA WITH BELT.

[10:29, and the mud is winning by 50kg]
> tie twine to umbrella with belt
You lay the twine and the umbrella side by side, and bind them. The belt
lashing bears 24kg pulled or 16kg bent. You hold it by the twine, and the
umbrella is the business end.
  twine-umbrella contraption: 3.00m, limp, grips 35kg

[10:30, and the mud is winning by 50kg]
> x belt
Good leather, and all that stands between these trousers and the ground. It
weighs 200g, is good for 45kg in a joint (30kg in a wet knot or lashing) and
could be tied, or bent into a loop.

It's part of this, from your hand outward:
  twine, 2.20m
    a belt lashing, which bears 24kg pulled or 16kg bent
  extended umbrella, 90cm
All told:
  twine-umbrella contraption: 3.00m, limp, grips 35kg

[10:30, and the mud is winning by 50kg]
> hint
The plank would be a fine foothold. TAKE PLANK WITH UMBRELLA.

[10:30, and the mud is winning by 50kg]
