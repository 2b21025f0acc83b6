ONE BOOT IN THE MUD

The christening is at eleven, you are the godparent, and the footpath was
going to be a short cut. Halfway across the field your left boot went in to
the shin, and there it has stayed. The wind has had your hat. The church is
five minutes' walk beyond the gate, for those who can walk.

It's blowing a gale. Whatever you throw will come straight back, so a tool has
to be stiff enough to hold out.

Stooping, you can reach 80cm. The gate is 4.60m away. Out on the tussocks you
can see the hat (1.60m), the cane (2.10m), the pipe (2.90m) and the plank
(3.30m).

You have:
  umbrella: 55cm, springy (to 14kg), grips 35kg
  scarf: 1.40m, limp, no grip
  belt: 1.00m, limp, no grip
  bootlace: 80cm, limp, no grip
  coat hanger: 40cm, whippy (to 3kg), grips 3kg
  tape measure: 10cm, whippy (to 2kg), grips 1kg
  newspaper: 40cm, limp, no grip
  spoon: 20cm, springy (to 8kg), no grip
  cake tin: 25cm, rigid (to 30kg), no grip

Type HELP for the commands.

[10:25, and the mud is winning by 50kg]
> extend umbrella
You draw the umbrella out to its full length.
  extended umbrella: 90cm, springy (to 14kg), grips 35kg

[10:26, and the mud is winning by 50kg]
> take hat with umbrella
You ease the umbrella out over the mud, and it catches the hat. You draw it
in, a little at a time, and the hat is yours.

[10:27, and the mud is winning by 50kg]
> bend hanger
You work the coat hanger into a shaft with a tight hook at the end.
  hooked coat hanger: 90cm, whippy (to 3kg), grips 8kg

A ewe wanders up to look at you. A long hank of orange twine trails from her
fleece. That's 1.65m away.

[10:28, and the mud is winning by 50kg]
> tie hanger to umbrella with bootlace
You lay the coat hanger and the umbrella side by side, and bind them. The
bootlace lashing bears 12kg pulled or 8kg bent. You hold it by the umbrella,
and the coat hanger is the business end.
  umbrella-hanger contraption: 1.70m, whippy (to 3kg), grips 8kg

[10:29, and the mud is winning by 50kg]
> take cane with hanger
You ease the umbrella-hanger contraption out over the mud, and it catches the
cane. You draw it in, a little at a time, and the cane is yours.

[10:30, and the mud is winning by 50kg]
> dismantle hanger
You pick it apart, which gives you the umbrella, the coat hanger and the
bootlace.

[10:31, and the mud is winning by 50kg]
> tie umbrella to cane with bootlace
You lay the umbrella and the cane side by side, and bind them. The bootlace
lashing bears 14kg pulled or 9kg bent. You hold it by the cane, and the
umbrella is the business end.
  cane-umbrella contraption: 2.30m, springy (to 9kg), grips 35kg

The ewe is losing interest.

[10:32, and the mud is winning by 50kg]
> dig with hat
You ladle mud away from your ankle with the hat, which loosens its hold by
5kg.

The ewe takes her twine off on another slow lap of the field.

The wind bowls an empty feed sack across the field, and pins it to a thistle.
That's 2.20m away.

[10:33, and the mud is winning by 45kg]
> dig with hat
You ladle mud away from your ankle with the hat, which loosens its hold by
5kg.

[10:34, and the mud is winning by 40kg]
> take sack with cane
You ease the cane-umbrella contraption out over the mud, and it catches the
feed sack. You draw it in, a little at a time, and the feed sack is yours. The
wind goes to look for something else.

[10:35, and the mud is winning by 40kg]
> dig with hat
You ladle mud away from your ankle with the hat, which loosens its hold by
5kg.

[10:36, and the mud is winning by 35kg]
> stand on sack
You tread the feed sack in with your free foot, and have a foothold worth 8kg.

[10:37, and the mud is winning by 27kg]
> stand on newspaper
You tread the newspaper in with your free foot, and have a foothold worth 4kg.

A spaniel arrives with a stout stick, which he would like you to want. That's
1.90m away.

[10:38, and the mud is winning by 23kg]
> take stick with cane
You ease the cane-umbrella contraption out over the mud, and it catches the
stick. You draw it in, a little at a time, and the stick is yours. The spaniel
waits for you to throw it, understands that you won't, and goes home.

[10:39, and the mud is winning by 23kg]
> stand on hat
You tread the hat in with your free foot, and have a foothold worth 4kg.

[10:40, and the mud is winning by 19kg]
> lever with stick
You work the stick under your heel, across your foothold, and lean. It creaks,
and it holds. The boot comes up like a cork.

You reach St Swithin's at 10:45, with time to be shown to your pew. You have
both boots, one brown and one grey. From the knee up, your suit is spotless.
Your ears are still ringing. Your hat is still in the field. Your right boot,
having no lace, applauds every step. The cake is perfect. The baby gets a
silver spoon. You bring with you the stick and the cane-umbrella contraption,
and nobody likes to ask. The field keeps your newspaper. You are handed the
baby without a moment's hesitation.

