ONE BOOT IN THE MUD

The christening is at eleven, you are the godparent, and the footpath was
going to be a short cut. Halfway across the field your left boot went in to
the shin, and there it has stayed. The wind has had your hat. The church is
five minutes' walk beyond the gate, for those who can walk.

Stooping, you can reach 80cm. The gate is 4.60m away. Out on the tussocks you
can see the hat (1.60m), the cane (2.10m), the pipe (2.90m) and the plank
(3.30m).

You have:
  umbrella: 55cm, springy (to 14kg), grips 35kg
  scarf: 1.40m, limp, no grip
  belt: 1.00m, limp, no grip
  bootlace: 80cm, limp, no grip
  coat hanger: 40cm, whippy (to 3kg), grips 3kg
  tape measure: 10cm, whippy (to 2kg), grips 1kg
  newspaper: 40cm, limp, no grip
  spoon: 20cm, springy (to 8kg), no grip
  cake tin: 25cm, rigid (to 30kg), no grip

Type HELP for the commands.

[10:25, and the mud is winning by 50kg]
> loop belt
You tie a running loop in the end of the belt.
  looped belt: 80cm, limp, grips 30kg

[10:26, and the mud is winning by 50kg]
> roll paper
You roll the newspaper into a tight tube.
  rolled newspaper: 60cm, springy (to 5kg), no grip

[10:27, and the mud is winning by 50kg]
> wedge umbrella into tube
You jam the umbrella and the newspaper together, one inside the other. The
wedged joint bears 6kg pulled or 6kg bent. You hold it by the newspaper, and
the umbrella is the business end.
  newspaper-umbrella contraption: 1.05m, springy (to 5kg), grips 35kg

A ewe wanders up to look at you. A long hank of orange twine trails from her
fleece. That's 1.65m away.

[10:28, and the mud is winning by 50kg]
> reverse contraption
You pass it hand over hand. You hold it by the umbrella, and whatever is
beyond the umbrella just dangles.
  umbrella-newspaper contraption: 1.05m, springy (to 5kg), grips 35kg

[10:29, and the mud is winning by 50kg]
> x tube
The local weekly. FOOTPATH "PERFECTLY PASSABLE", SAYS COUNCIL. It weighs 200g,
is good for 9kg in a joint, is 3 fingers thick, has a socket 2 fingers wide
and could be unrolled.

It's part of this, from your hand outward:
  umbrella, 55cm
    a wedged joint, which bears 6kg pulled or 6kg bent
  rolled newspaper, 60cm
All told:
  umbrella-newspaper contraption: 1.05m, springy (to 5kg), grips 35kg

[10:29, and the mud is winning by 50kg]
> unroll paper
You'd have to UNTIE the newspaper first.

[10:29, and the mud is winning by 50kg]
> take contraption apart
You pick it apart, which gives you the umbrella and the newspaper.

[10:30, and the mud is winning by 50kg]
> take hat with loop
You whirl the belt round and let fly, and it catches the hat. You draw it in,
a little at a time, and the hat is yours.

[10:31, and the mud is winning by 50kg]
