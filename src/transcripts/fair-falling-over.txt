ONE BOOT IN THE MUD

The christening is at eleven, you are the godparent, and the footpath was
going to be a short cut. Halfway across the field your left boot went in to
the shin, and there it has stayed. The wind has had your hat. The church is
five minutes' walk beyond the gate, for those who can walk.

Stooping, you can reach 80cm. The gate is 4.60m away. Out on the tussocks you
can see the hat (1.60m), the cane (2.10m), the pipe (2.90m) and the plank
(3.30m).

You have:
  umbrella: 55cm, springy (to 14kg), grips 35kg
  scarf: 1.40m, limp, no grip
  belt: 1.00m, limp, no grip
  bootlace: 80cm, limp, no grip
  coat hanger: 40cm, whippy (to 3kg), grips 3kg
  tape measure: 10cm, whippy (to 2kg), grips 1kg
  newspaper: 40cm, limp, no grip
  spoon: 20cm, springy (to 8kg), no grip
  cake tin: 25cm, rigid (to 30kg), no grip

Type HELP for the commands.

[10:25, and the mud is winning by 50kg]
> x me
From the left knee up, a credit to any font.

[10:25, and the mud is winning by 50kg]
> extend umbrella
You draw the umbrella out to its full length.
  extended umbrella: 90cm, springy (to 14kg), grips 35kg

[10:26, and the mud is winning by 50kg]
> tie belt to it
You tie the belt and the umbrella together. The knot bears 30kg pulled, and
swings freely. You hold it by the belt, and the umbrella is the business end.
  belt-umbrella contraption: 1.80m, limp, grips 35kg

[10:27, and the mud is winning by 50kg]
> tie scarf to belt
You tie the scarf and the belt together. The knot bears 18kg pulled, and
swings freely. You hold it by the scarf, and the umbrella is the business end.
  scarf-belt-umbrella contraption: 3.10m, limp, grips 35kg

A ewe wanders up to look at you. A long hank of orange twine trails from her
fleece. That's 1.65m away.

[10:28, and the mud is winning by 50kg]
> tie boot lace to scarf
You tie the bootlace and the scarf together. The knot bears 14kg pulled, and
swings freely. You hold it by the bootlace, and the umbrella is the business
end.
  bootlace-scarf-belt-umbrella contraption: 3.80m, limp, grips 35kg

[10:29, and the mud is winning by 50kg]
> hook gate with it
You whirl the bootlace-scarf-belt-umbrella contraption round and let fly, and
it catches the gate. It needs 50kg, and at 14kg the knot between the bootlace
and the scarf pulls through. You're left holding the bootlace, and the
scarf-belt-umbrella contraption goes its own way. It's sinking beside your
boot. You sit down, suddenly and deeply.

[10:30, and the mud is winning by 50kg]
> x me
You have looked better, and recently.

[10:30, and the mud is winning by 50kg]
> give up
You fold your arms and become part of the landscape. At half past eleven the
farmer stops for his flask, sees you, and lifts you out under the arms like a
lamb. The boot stays.

You reach St Swithin's at 11:38, in time for the photographs, a verger having
renounced evil on your behalf. You have one boot, and a sock that prints your
route up the aisle. You are mud all down the back. Your hat is still in the
field. One hand is fully employed in doing the job of your belt. The
great-aunt asks, loudly, where your scarf is. The cake is perfect. The baby
gets a silver spoon. The field keeps your umbrella. The baby takes one look at
you and, for the first time in its life, laughs.

It could have been worse. Try --weather gale, rain or frost.

