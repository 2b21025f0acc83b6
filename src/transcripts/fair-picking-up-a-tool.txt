ONE BOOT IN THE MUD

The christening is at eleven, you are the godparent, and the footpath was
going to be a short cut. Halfway across the field your left boot went in to
the shin, and there it has stayed. The wind has had your hat. The church is
five minutes' walk beyond the gate, for those who can walk.

Stooping, you can reach 80cm. The gate is 4.60m away. Out on the tussocks you
can see the hat (1.60m), the cane (2.10m), the pipe (2.90m) and the plank
(3.30m).

You have:
  umbrella: 55cm, springy (to 14kg), grips 35kg
  scarf: 1.40m, limp, no grip
  belt: 1.00m, limp, no grip
  bootlace: 80cm, limp, no grip
  coat hanger: 40cm, whippy (to 3kg), grips 3kg
  tape measure: 10cm, whippy (to 2kg), grips 1kg
  newspaper: 40cm, limp, no grip
  spoon: 20cm, springy (to 8kg), no grip
  cake tin: 25cm, rigid (to 30kg), no grip

Type HELP for the commands.

[10:25, and the mud is winning by 50kg]
> dig with spoon
You ladle mud away from your ankle with the spoon, which loosens its hold by
3kg.

[10:26, and the mud is winning by 47kg]
> drop spoon
You let the spoon fall beside your boot. It begins, slowly, to sink.

[10:27, and the mud is winning by 47kg]
> x tin
Broad, flat and sturdy. The christening cake is inside it. It weighs 1,500g,
is good for 30kg in a joint, would scoop mud and is broad enough to stand on.
  cake tin: 25cm, rigid (to 30kg), no grip

[10:27, and the mud is winning by 47kg]
> take spoon
You work the spoon out of the mud, which parts with it noisily.

A ewe wanders up to look at you. A long hank of orange twine trails from her
fleece. That's 1.65m away.

[10:28, and the mud is winning by 47kg]
> dig with it
You ladle mud away from your ankle with the spoon, which loosens its hold by
3kg.

[10:29, and the mud is winning by 44kg]
> bend hanger
You work the coat hanger into a shaft with a tight hook at the end.
  hooked coat hanger: 90cm, whippy (to 3kg), grips 8kg

[10:30, and the mud is winning by 44kg]
> drop hanger
You let the coat hanger fall beside your boot. It begins, slowly, to sink.

[10:31, and the mud is winning by 44kg]
> bend spoon
You work the spoon into a shaft with a tight hook at the end.
  muddy hooked spoon: 15cm, springy (to 8kg), grips 20kg

The ewe is losing interest.

[10:32, and the mud is winning by 44kg]
> take hanger
You work the coat hanger out of the mud, which parts with it noisily.

The ewe takes her twine off on another slow lap of the field.

The wind bowls an empty feed sack across the field, and pins it to a thistle.
That's 2.20m away.

[10:33, and the mud is winning by 44kg]
> tie hook to belt
You tie the coat hanger and the belt together. The knot bears 9kg pulled, and
swings freely. You hold it by the belt, and the coat hanger is the business
end.
  belt-hanger contraption: 1.80m, limp, grips 8kg

[10:34, and the mud is winning by 44kg]
