ONE BOOT IN THE MUD

The christening is at eleven, you are the godparent, and the footpath was
going to be a short cut. Halfway across the field your left boot went in to
the shin, and there it has stayed. The wind has had your hat. The church is
five minutes' walk beyond the gate, for those who can walk.

Stooping, you can reach 80cm. The gate is 4.60m away. Out on the tussocks you
can see the hat (1.60m), the cane (2.10m), the pipe (2.90m) and the plank
(3.30m).

You have:
  umbrella: 55cm, springy (to 14kg), grips 35kg
  scarf: 1.40m, limp, no grip
  belt: 1.00m, limp, no grip
  bootlace: 80cm, limp, no grip
  coat hanger: 40cm, whippy (to 3kg), grips 3kg
  tape measure: 10cm, whippy (to 2kg), grips 1kg
  newspaper: 40cm, limp, no grip
  spoon: 20cm, springy (to 8kg), no grip
  cake tin: 25cm, rigid (to 30kg), no grip

Type HELP for the commands.

[10:25, and the mud is winning by 50kg]
> extend umbrella
You draw the umbrella out to its full length.
  extended umbrella: 90cm, springy (to 14kg), grips 35kg

[10:26, and the mud is winning by 50kg]
> bend hanger
You work the coat hanger into a shaft with a tight hook at the end.
  hooked coat hanger: 90cm, whippy (to 3kg), grips 8kg

[10:27, and the mud is winning by 50kg]
> twist hanger round umbrella
You wind the coat hanger and the umbrella together. The twist bears 6kg pulled
or 2kg bent. You hold it by the umbrella, and the coat hanger is the business
end.
  umbrella-hanger contraption: 1.70m, whippy (to 2kg), grips 8kg

A ewe wanders up to look at you. A long hank of orange twine trails from her
fleece. That's 1.65m away.

[10:28, and the mud is winning by 50kg]
> take cane with hanger
You ease the umbrella-hanger contraption out over the mud, and it catches the
cane. You draw it in, a little at a time, and the cane is yours.

[10:29, and the mud is winning by 50kg]
> dismantle hanger
You pick it apart, which gives you the umbrella and the coat hanger.

[10:30, and the mud is winning by 50kg]
> tie umbrella to cane with bootlace
You lay the umbrella and the cane side by side, and bind them. The bootlace
lashing bears 14kg pulled or 9kg bent. You hold it by the cane, and the
umbrella is the business end.
  cane-umbrella contraption: 2.30m, springy (to 9kg), grips 35kg

[10:31, and the mud is winning by 50kg]
> stand on tin
You tread the cake tin in with your free foot, and have a foothold worth 12kg.

The ewe is losing interest.

[10:32, and the mud is winning by 38kg]
> dig with spoon
You ladle mud away from your ankle with the spoon, which loosens its hold by
3kg.

The ewe takes her twine off on another slow lap of the field.

The wind bowls an empty feed sack across the field, and pins it to a thistle.
That's 2.20m away.

[10:33, and the mud is winning by 35kg]
> again
You ladle mud away from your ankle with the spoon, which loosens its hold by
3kg.

[10:34, and the mud is winning by 32kg]
> again
You ladle mud away from your ankle with the spoon, which loosens its hold by
3kg.

[10:35, and the mud is winning by 29kg]
> again
You ladle mud away from your ankle with the spoon, which loosens its hold by
3kg.

[10:36, and the mud is winning by 26kg]
> take pipe with umbrella
You ease the cane-umbrella contraption out over the mud, and it catches the
pipe. You draw it in, a little at a time, and the pipe is yours.

The feed sack is working loose from its thistle.

[10:37, and the mud is winning by 26kg]
> use it to lever my boot
You work the pipe under your heel, across your foothold, and lean. It creaks,
and it holds. The boot comes up like a cork.

You reach St Swithin's at 10:42, with time to be shown to your pew. You have
both boots, one brown and one grey. From the knee up, your suit is spotless.
Your hat is still in the field. Your right boot, having no lace, applauds
every step. There is no cake. The baby gets a silver spoon that has seen
service. You bring with you the pipe and the cane-umbrella contraption, and
nobody likes to ask. You are handed the baby, in a towel.

It could have been worse. Try --weather gale, rain or frost.

