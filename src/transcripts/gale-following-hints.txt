ONE BOOT IN THE MUD

The christening is at eleven, you are the godparent, and the footpath was
going to be a short cut. Halfway across the field your left boot went in to
the shin, and there it has stayed. The wind has had your hat. The church is
five minutes' walk beyond the gate, for those who can walk.

It's blowing a gale. Whatever you throw will come straight back, so a tool has
to be stiff enough to hold out.

Stooping, you can reach 80cm. The gate is 4.60m away. Out on the tussocks you
can see the hat (1.60m), the cane (2.10m), the pipe (2.90m) and the plank
(3.30m).

You have:
  umbrella: 55cm, springy (to 14kg), grips 35kg
  scarf: 1.40m, limp, no grip
  belt: 1.00m, limp, no grip
  bootlace: 80cm, limp, no grip
  coat hanger: 40cm, whippy (to 3kg), grips 3kg
  tape measure: 10cm, whippy (to 2kg), grips 1kg
  newspaper: 40cm, limp, no grip
  spoon: 20cm, springy (to 8kg), no grip
  cake tin: 25cm, rigid (to 30kg), no grip

Type HELP for the commands.

[10:25, and the mud is winning by 50kg]
> throw spoon in the mud
The gale would hand it straight back. You could DROP it.

[10:25, and the mud is winning by 50kg]
> x wind
The wind is all around you, but has nothing for you just now.

[10:25, and the mud is winning by 50kg]
> take sack
The wind is all around you, but has nothing for you just now.

[10:25, and the mud is winning by 50kg]
> x gate
A five-barred gate, hung on a post that has outlasted three farmers. It would
take your weight, if you could hold something stiff across the 4.60m to it.

[10:25, and the mud is winning by 50kg]
> hint
You need more reach. EXTEND UMBRELLA.

[10:25, and the mud is winning by 50kg]
> drop umbrella
You let the umbrella fall beside your boot. It begins, slowly, to sink.

[10:26, and the mud is winning by 50kg]
> hint
There's something by your boot that you'll need. TAKE UMBRELLA.

[10:26, and the mud is winning by 50kg]
> take umbrella
You work the umbrella out of the mud, which parts with it noisily.

[10:27, and the mud is winning by 50kg]
> extend umbrella
You draw the umbrella out to its full length.
  muddy extended umbrella: 90cm, springy (to 14kg), grips 35kg

A ewe wanders up to look at you. A long hank of orange twine trails from her
fleece. That's 1.65m away.

[10:28, and the mud is winning by 50kg]
> hint
Your hat would make a scoop. TAKE HAT WITH UMBRELLA.

[10:28, and the mud is winning by 50kg]
