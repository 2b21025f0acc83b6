ONE BOOT IN THE MUD

The christening is at eleven, you are the godparent, and the footpath was
going to be a short cut. Halfway across the field your left boot went in to
the shin, and there it has stayed. The wind has had your hat. The church is
five minutes' walk beyond the gate, for those who can walk.

It's pouring. Wet knots and lashings lose a third of their strength,
everything sinks fast, and a hole starts to fill as soon as you stop digging.

Stooping, you can reach 80cm. The gate is 4.60m away. Out on the tussocks you
can see the hat (1.60m), the cane (2.10m), the pipe (2.90m) and the plank
(3.30m).

You have:
  umbrella: 55cm, springy (to 14kg), grips 35kg
  scarf: 1.40m, limp, no grip
  belt: 1.00m, limp, no grip
  bootlace: 80cm, limp, no grip
  coat hanger: 40cm, whippy (to 3kg), grips 3kg
  tape measure: 10cm, whippy (to 2kg), grips 1kg
  newspaper: 40cm, limp, no grip
  spoon: 20cm, springy (to 8kg), no grip
  cake tin: 25cm, rigid (to 30kg), no grip

Type HELP for the commands.

[10:25, and the mud is winning by 50kg]
> extend umbrella
You draw the umbrella out to its full length.
  extended umbrella: 90cm, springy (to 14kg), grips 35kg

[10:26, and the mud is winning by 50kg]
> take hat with umbrella
You ease the umbrella out over the mud, and it catches the hat. You draw it
in, a little at a time, and the hat is yours.

[10:27, and the mud is winning by 50kg]
> wait
You stand in a field.

A ewe wanders up to look at you. A long hank of orange twine trails from her
fleece. That's 1.65m away.

[10:28, and the mud is winning by 50kg]
> take twine with umbrella
You ease the umbrella out over the mud, and it catches the twine. You draw it
in, a little at a time, and the twine is yours. The ewe, visibly tidier,
leaves without a word of thanks.

[10:29, and the mud is winning by 50kg]
> tie twine to umbrella
You tie the twine and the umbrella together. The knot bears 18kg pulled, and
swings freely. You hold it by the twine, and the umbrella is the business end.
  twine-umbrella contraption: 3.00m, limp, grips 35kg

[10:30, and the mud is winning by 50kg]
> take plank with umbrella
You whirl the twine-umbrella contraption round and let fly, and it catches the
plank. It needs 19kg, and at 18kg the knot between the twine and the umbrella
pulls through. You're left holding the twine, and the umbrella goes its own
way. It's lying 2.20m away.

[10:31, and the mud is winning by 50kg]
> undo
On second thoughts, it's still 10:30 and you never did that.

[10:30, and the mud is winning by 50kg]
> undo
On second thoughts, it's still 10:29 and you never did that.

[10:29, and the mud is winning by 50kg]
> tie twine to umbrella with belt
You lay the twine and the umbrella side by side, and bind them. The belt
lashing bears 24kg pulled or 16kg bent. You hold it by the twine, and the
umbrella is the business end.
  twine-umbrella contraption: 3.00m, limp, grips 35kg

[10:30, and the mud is winning by 50kg]
> take plank with umbrella
You whirl the twine-umbrella contraption round and let fly, and it catches the
plank. You draw it in, a little at a time, and the plank is yours.

[10:31, and the mud is winning by 50kg]
> stand on plank
You tread the plank in with your free foot, and have a foothold worth 20kg.

[10:32, and the mud is winning by 30kg]
> stand on newspaper
You tread the newspaper in with your free foot, and have a foothold worth 4kg.

The wind bowls an empty feed sack across the field, and pins it to a thistle.
That's 2.20m away.

[10:33, and the mud is winning by 26kg]
> tie scarf to twine
You tie the scarf and the twine together. The knot bears 12kg pulled, and
swings freely. You hold it by the scarf, and the umbrella is the business end.
  scarf-twine-umbrella contraption: 4.30m, limp, grips 35kg

[10:34, and the mud is winning by 26kg]
> dig with hat
You ladle mud away from your ankle with the hat, which loosens its hold by
5kg.

[10:35, and the mud is winning by 21kg]
> dig with hat
You ladle mud away from your ankle with the hat, which loosens its hold by
5kg.

[10:36, and the mud is winning by 16kg]
> dig with hat
You ladle mud away from your ankle with the hat, which loosens its hold by
5kg.

The feed sack is working loose from its thistle.

[10:37, and the mud is winning by 11kg]
> hook gate with scarf
You whirl the scarf-twine-umbrella contraption round and let fly, and it
catches the gate. You haul, and everything holds. The mud lets go, boot and
all.

You reach St Swithin's at 10:42, with time to be shown to your pew. You have
both boots, one brown and one grey. From the knee up, your suit is spotless.
You are wet through. Your hat is on your head, and some of the field is under
it. One hand is fully employed in doing the job of your belt. The great-aunt
sees what her scarf is tied to. The cake is perfect. The baby gets a silver
spoon. You bring with you the scarf-twine-umbrella contraption, and nobody
likes to ask. The field keeps your newspaper. You are handed the baby, in a
towel.

