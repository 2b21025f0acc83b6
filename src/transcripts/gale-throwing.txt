ONE BOOT IN THE MUD

The christening is at eleven, you are the godparent, and the footpath was
going to be a short cut. Halfway across the field your left boot went in to
the shin, and there it has stayed. The wind has had your hat. The church is
five minutes' walk beyond the gate, for those who can walk.

It's blowing a gale. Whatever you throw will come straight back, so a tool has
to be stiff enough to hold out.

Stooping, you can reach 80cm. The gate is 4.60m away. Out on the tussocks you
can see the hat (1.60m), the cane (2.10m), the pipe (2.90m) and the plank
(3.30m).

You have:
  umbrella: 55cm, springy (to 14kg), grips 35kg
  scarf: 1.40m, limp, no grip
  belt: 1.00m, limp, no grip
  bootlace: 80cm, limp, no grip
  coat hanger: 40cm, whippy (to 3kg), grips 3kg
  tape measure: 10cm, whippy (to 2kg), grips 1kg
  newspaper: 40cm, limp, no grip
  spoon: 20cm, springy (to 8kg), no grip
  cake tin: 25cm, rigid (to 30kg), no grip

Type HELP for the commands.

[10:25, and the mud is winning by 50kg]
> bend hanger
You work the coat hanger into a shaft with a tight hook at the end.
  hooked coat hanger: 90cm, whippy (to 3kg), grips 8kg

[10:26, and the mud is winning by 50kg]
> tie hanger to belt with bootlace
You lay the coat hanger and the belt side by side, and bind them. The bootlace
lashing bears 12kg pulled or 8kg bent. You hold it by the belt, and the coat
hanger is the business end.
  belt-hanger contraption: 1.80m, limp, grips 8kg

[10:27, and the mud is winning by 50kg]
> take hat with hanger
Held out, it droops at the belt, so you throw it instead. The gale hands it
straight back.

A ewe wanders up to look at you. A long hank of orange twine trails from her
fleece. That's 1.65m away.

[10:28, and the mud is winning by 50kg]
> take plank with hanger
You stretch until something in your back files a complaint. The belt-hanger
contraption falls 70cm short of the plank.

[10:29, and the mud is winning by 50kg]
> extend umbrella
You draw the umbrella out to its full length.
  extended umbrella: 90cm, springy (to 14kg), grips 35kg

[10:30, and the mud is winning by 50kg]
> tie scarf to umbrella
You tie the scarf and the umbrella together. The knot bears 13kg pulled, and
swings freely. You hold it by the scarf, and the umbrella is the business end.
  scarf-umbrella contraption: 2.20m, limp, grips 35kg

[10:31, and the mud is winning by 50kg]
> take hat with umbrella
Held out, it droops at the scarf, so you throw it instead. The gale hands it
straight back.

The ewe is losing interest.

[10:32, and the mud is winning by 50kg]
> weather
It's blowing a gale. Whatever you throw will come straight back, so a tool has
to be stiff enough to hold out.

[10:32, and the mud is winning by 50kg]
