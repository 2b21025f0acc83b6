ONE BOOT IN THE MUD

The christening is at eleven, you are the godparent, and the footpath was
going to be a short cut. Halfway across the field your left boot went in to
the shin, and there it has stayed. The wind has had your hat. The church is
five minutes' walk beyond the gate, for those who can walk.

There's a hard frost. The mud holds tighter and is too hard to dig, but
nothing sinks. The gate and the tow bar are glazed, and no hook will grip more
than 10kg on them.

Stooping, you can reach 80cm. The gate is 4.60m away. Out on the tussocks you
can see the hat (1.60m), the cane (2.10m), the pipe (2.90m) and the plank
(3.30m).

You have:
  umbrella: 55cm, springy (to 14kg), grips 35kg
  scarf: 1.40m, limp, no grip
  belt: 1.00m, limp, no grip
  bootlace: 80cm, limp, no grip
  coat hanger: 40cm, whippy (to 3kg), grips 3kg
  tape measure: 10cm, whippy (to 2kg), grips 1kg
  newspaper: 40cm, limp, no grip
  spoon: 20cm, springy (to 8kg), no grip
  cake tin: 25cm, rigid (to 30kg), no grip

Type HELP for the commands.

[10:25, and the mud is winning by 60kg]
> extend umbrella
You draw the umbrella out to its full length.
  extended umbrella: 90cm, springy (to 14kg), grips 35kg

[10:26, and the mud is winning by 60kg]
> bend hanger
You work the coat hanger into a shaft with a tight hook at the end.
  hooked coat hanger: 90cm, whippy (to 3kg), grips 8kg

[10:27, and the mud is winning by 60kg]
> twist hanger round umbrella
You wind the coat hanger and the umbrella together. The twist bears 6kg pulled
or 2kg bent. You hold it by the umbrella, and the coat hanger is the business
end.
  umbrella-hanger contraption: 1.70m, whippy (to 2kg), grips 8kg

A ewe wanders up to look at you. A long hank of orange twine trails from her
fleece. That's 1.65m away.

[10:28, and the mud is winning by 60kg]
> take twine with hanger
You ease the umbrella-hanger contraption out over the mud, and it catches the
twine. You draw it in, a little at a time, and the twine is yours. The ewe,
visibly tidier, leaves without a word of thanks.

[10:29, and the mud is winning by 60kg]
> take cane with hanger
You ease the umbrella-hanger contraption out over the mud, and it catches the
cane. You draw it in, a little at a time, and the cane is yours.

[10:30, and the mud is winning by 60kg]
> dismantle hanger
You pick it apart, which gives you the umbrella and the coat hanger.

[10:31, and the mud is winning by 60kg]
> tie twine to umbrella
You tie the twine and the umbrella together. The knot bears 27kg pulled, and
swings freely. You hold it by the twine, and the umbrella is the business end.
  twine-umbrella contraption: 3.00m, limp, grips 35kg

[10:32, and the mud is winning by 60kg]
> take plank with umbrella
You whirl the twine-umbrella contraption round and let fly, and it catches the
plank. You draw it in, a little at a time, and the plank is yours.

The wind bowls an empty feed sack across the field, and pins it to a thistle.
That's 2.20m away.

[10:33, and the mud is winning by 60kg]
> take sack with umbrella
You whirl the twine-umbrella contraption round and let fly, and it catches the
feed sack. You draw it in, a little at a time, and the feed sack is yours. The
wind goes to look for something else.

[10:34, and the mud is winning by 60kg]
> dismantle twine
You pick it apart, which gives you the twine and the umbrella.

[10:35, and the mud is winning by 60kg]
> tie umbrella to cane with bootlace
You lay the umbrella and the cane side by side, and bind them. The bootlace
lashing bears 14kg pulled or 9kg bent. You hold it by the cane, and the
umbrella is the business end.
  cane-umbrella contraption: 2.30m, springy (to 9kg), grips 35kg

[10:36, and the mud is winning by 60kg]
> take pipe with cane
You ease the cane-umbrella contraption out over the mud, and it catches the
pipe. You draw it in, a little at a time, and the pipe is yours.

[10:37, and the mud is winning by 60kg]
> stand on plank
You tread the plank in with your free foot, and have a foothold worth 20kg.

A spaniel arrives with a stout stick, which he would like you to want. That's
1.90m away.

[10:38, and the mud is winning by 40kg]
> take stick with cane
You ease the cane-umbrella contraption out over the mud, and it catches the
stick. You draw it in, a little at a time, and the stick is yours. The spaniel
waits for you to throw it, understands that you won't, and goes home.

[10:39, and the mud is winning by 40kg]
> stand on sack
You tread the feed sack in with your free foot, and have a foothold worth 8kg.

[10:40, and the mud is winning by 32kg]
> wedge stick into pipe
You jam the stick and the pipe together, one inside the other. The wedged
joint bears 6kg pulled or 40kg bent. You hold it by the pipe, and nothing on
it would catch hold.
  pipe-stick contraption: 1.90m, rigid (to 35kg), no grip

[10:41, and the mud is winning by 32kg]
> lever with pipe
You work the pipe-stick contraption under your heel, across your foothold, and
lean. It creaks, and it holds. The boot comes up like a cork.

You reach St Swithin's at 10:46, with time to be shown to your pew. You have
both boots, one brown and one grey. From the knee up, your suit is spotless.
Your teeth can be heard from the font. Your hat is still in the field. Your
right boot, having no lace, applauds every step. The cake is perfect. The baby
gets a silver spoon. You bring with you the twine, the cane-umbrella
contraption and the pipe-stick contraption, and nobody likes to ask. You are
handed the baby without a moment's hesitation.

