ONE BOOT IN THE MUD

The christening is at eleven, you are the godparent, and the footpath was
going to be a short cut. Halfway across the field your left boot went in to
the shin, and there it has stayed. The wind has had your hat. The church is
five minutes' walk beyond the gate, for those who can walk.

Stooping, you can reach 80cm. The gate is 4.60m away. Out on the tussocks you
can see the hat (1.60m), the cane (2.10m), the pipe (2.90m) and the plank
(3.30m).

You have:
  umbrella: 55cm, springy (to 14kg), grips 35kg
  scarf: 1.40m, limp, no grip
  belt: 1.00m, limp, no grip
  bootlace: 80cm, limp, no grip
  coat hanger: 40cm, whippy (to 3kg), grips 3kg
  tape measure: 10cm, whippy (to 2kg), grips 1kg
  newspaper: 40cm, limp, no grip
  spoon: 20cm, springy (to 8kg), no grip
  cake tin: 25cm, rigid (to 30kg), no grip

Type HELP for the commands.

[10:25, and the mud is winning by 50kg]
> weather
It's a lovely morning, for those on the footpath.

[10:25, and the mud is winning by 50kg]
> give up
You fold your arms and become part of the landscape. At half past eleven the
farmer stops for his flask, sees you, and lifts you out under the arms like a
lamb. The boot stays.

You reach St Swithin's at 11:38, in time for the photographs, a verger having
renounced evil on your behalf. You have one boot, and a sock that prints your
route up the aisle. From the knee up, your suit is spotless. Your hat is still
in the field. The cake is perfect. The baby gets a silver spoon. You are
allowed to look at the baby.

It could have been worse. Try --weather gale, rain or frost.

