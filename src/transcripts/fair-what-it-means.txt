ONE BOOT IN THE MUD

The christening is at eleven, you are the godparent, and the footpath was
going to be a short cut. Halfway across the field your left boot went in to
the shin, and there it has stayed. The wind has had your hat. The church is
five minutes' walk beyond the gate, for those who can walk.

Stooping, you can reach 80cm. The gate is 4.60m away. Out on the tussocks you
can see the hat (1.60m), the cane (2.10m), the pipe (2.90m) and the plank
(3.30m).

You have:
  umbrella: 55cm, springy (to 14kg), grips 35kg
  scarf: 1.40m, limp, no grip
  belt: 1.00m, limp, no grip
  bootlace: 80cm, limp, no grip
  coat hanger: 40cm, whippy (to 3kg), grips 3kg
  tape measure: 10cm, whippy (to 2kg), grips 1kg
  newspaper: 40cm, limp, no grip
  spoon: 20cm, springy (to 8kg), no grip
  cake tin: 25cm, rigid (to 30kg), no grip

Type HELP for the commands.

[10:25, and the mud is winning by 50kg]
> drop spoon
You let the spoon fall beside your boot. It begins, slowly, to sink.

[10:26, and the mud is winning by 50kg]
> extend umbrella
You draw the umbrella out to its full length.
  extended umbrella: 90cm, springy (to 14kg), grips 35kg

[10:27, and the mud is winning by 50kg]
> take spoon with umbrella
You work the spoon out of the mud, which parts with it noisily.

A ewe wanders up to look at you. A long hank of orange twine trails from her
fleece. That's 1.65m away.

[10:28, and the mud is winning by 50kg]
> dig with it
The umbrella wouldn't lift any mud. It takes something with a bowl.

[10:28, and the mud is winning by 50kg]
> x spoon
Your present to the baby: soft, engraved silver, meant to last a lifetime. It
weighs 60g, is good for 30kg in a joint, is 1 finger thick, would scoop mud
and could be bent, straightened or twisted round something.
  muddy spoon: 20cm, springy (to 8kg), no grip

[10:28, and the mud is winning by 50kg]
> take hat
Your arm won't reach the hat. It's lying 1.60m away.

[10:28, and the mud is winning by 50kg]
> dig with it
You ladle mud away from your ankle with the spoon, which loosens its hold by
3kg.

[10:29, and the mud is winning by 47kg]
> take hat with umbrella
You ease the umbrella out over the mud, and it catches the hat. You draw it
in, a little at a time, and the hat is yours.

[10:30, and the mud is winning by 47kg]
> use it to dig
You ladle mud away from your ankle with the hat, which loosens its hold by
5kg.

[10:31, and the mud is winning by 42kg]
> dig with tin
You ladle mud away from your ankle with the cake tin, which loosens its hold
by 5kg.

The ewe is losing interest.

[10:32, and the mud is winning by 37kg]
> undo
On second thoughts, it's still 10:31 and you never did that.

[10:31, and the mud is winning by 42kg]
> x it
Broad, flat and sturdy. The christening cake is inside it. It weighs 1,500g,
is good for 30kg in a joint, would scoop mud and is broad enough to stand on.
  cake tin: 25cm, rigid (to 30kg), no grip

[10:31, and the mud is winning by 42kg]
