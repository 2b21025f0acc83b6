ONE BOOT IN THE MUD

The christening is at eleven, you are the godparent, and the footpath was
going to be a short cut. Halfway across the field your left boot went in to
the shin, and there it has stayed. The wind has had your hat. The church is
five minutes' walk beyond the gate, for those who can walk.

It's pouring. Wet knots and lashings lose a third of their strength,
everything sinks fast, and a hole starts to fill as soon as you stop digging.

Stooping, you can reach 80cm. The gate is 4.60m away. Out on the tussocks you
can see the hat (1.60m), the cane (2.10m), the pipe (2.90m) and the plank
(3.30m).

You have:
  umbrella: 55cm, springy (to 14kg), grips 35kg
  scarf: 1.40m, limp, no grip
  belt: 1.00m, limp, no grip
  bootlace: 80cm, limp, no grip
  coat hanger: 40cm, whippy (to 3kg), grips 3kg
  tape measure: 10cm, whippy (to 2kg), grips 1kg
  newspaper: 40cm, limp, no grip
  spoon: 20cm, springy (to 8kg), no grip
  cake tin: 25cm, rigid (to 30kg), no grip

Type HELP for the commands.

[10:25, and the mud is winning by 50kg]
> dig with tin
You ladle mud away from your ankle with the cake tin, which loosens its hold
by 5kg.

[10:26, and the mud is winning by 45kg]
> dig with tin
You ladle mud away from your ankle with the cake tin, which loosens its hold
by 5kg.

[10:27, and the mud is winning by 40kg]
> dig with tin
You ladle mud away from your ankle with the cake tin, which loosens its hold
by 5kg.

A ewe wanders up to look at you. A long hank of orange twine trails from her
fleece. That's 1.65m away.

[10:28, and the mud is winning by 35kg]
> dig with tin
The hole now fills as fast as you empty it. Digging has done all it can.

[10:28, and the mud is winning by 35kg]
> drop spoon
You let the spoon fall beside your boot. It begins, slowly, to sink.

[10:29, and the mud is winning by 36kg]
> twist hanger round umbrella
You wind the coat hanger and the umbrella together. The twist bears 6kg pulled
or 2kg bent. You hold it by the umbrella, and the coat hanger is the business
end.
  umbrella-hanger contraption: 85cm, whippy (to 2kg), grips 3kg

[10:30, and the mud is winning by 37kg]
> dig with tin
You ladle mud away from your ankle with the cake tin, which loosens its hold
by 2kg.

The spoon is nearly under. It's now or never.

[10:31, and the mud is winning by 35kg]
> wait
You stand in a field.

With a small, satisfied noise, the mud closes over the spoon.

The ewe is losing interest.

[10:32, and the mud is winning by 36kg]
> undo
On second thoughts, it's still 10:31 and you never did that.

[10:31, and the mud is winning by 35kg]
> take spoon
You work the spoon out of the mud, which parts with it noisily.

The ewe is losing interest.

[10:32, and the mud is winning by 36kg]
