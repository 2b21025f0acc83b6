ONE BOOT IN THE MUD

The christening is at eleven, you are the godparent, and the footpath was
going to be a short cut. Halfway across the field your left boot went in to
the shin, and there it has stayed. The wind has had your hat. The church is
five minutes' walk beyond the gate, for those who can walk.

Stooping, you can reach 80cm. The gate is 4.60m away. Out on the tussocks you
can see the hat (1.60m), the cane (2.10m), the pipe (2.90m) and the plank
(3.30m).

You have:
  umbrella: 55cm, springy (to 14kg), grips 35kg
  scarf: 1.40m, limp, no grip
  belt: 1.00m, limp, no grip
  bootlace: 80cm, limp, no grip
  coat hanger: 40cm, whippy (to 3kg), grips 3kg
  tape measure: 10cm, whippy (to 2kg), grips 1kg
  newspaper: 40cm, limp, no grip
  spoon: 20cm, springy (to 8kg), no grip
  cake tin: 25cm, rigid (to 30kg), no grip

Type HELP for the commands.

[10:25, and the mud is winning by 50kg]
> 
The mud waits. Type HELP for some ideas.

[10:25, and the mud is winning by 50kg]
> take off boot
The mud is over the top of it. You'd need a good pull even to leave in your
sock.

[10:25, and the mud is winning by 50kg]
> put on hat
Whatever is still in one piece and tied to nothing, you'll put back on at the
gate.

[10:25, and the mud is winning by 50kg]
> eat cake
Not before the christening.

[10:25, and the mud is winning by 50kg]
> shout for help
A rook passes on your remarks to another rook.

[10:25, and the mud is winning by 50kg]
> make a hook
Say how: BEND the hanger, say, or TIE the belt TO the umbrella. HELP has more.

[10:25, and the mud is winning by 50kg]
> go north
You set off. Your left boot does not, and after a moment you rejoin it.

[10:25, and the mud is winning by 50kg]
> step onto the grass
You set off. Your left boot does not, and after a moment you rejoin it.

[10:25, and the mud is winning by 50kg]
> pull that
I'm not sure what you mean by "that".

[10:25, and the mud is winning by 50kg]
> dig with
With what?

[10:25, and the mud is winning by 50kg]
> x tow barrel
I don't know the word "tow".

[10:25, and the mud is winning by 50kg]
> bend hanger and spoon
One thing at a time. To fasten them, say TOGETHER.

[10:25, and the mud is winning by 50kg]
> undo
There's nothing to undo, short of the footpath.

[10:25, and the mud is winning by 50kg]
> again
You haven't done anything yet.

[10:25, and the mud is winning by 50kg]
