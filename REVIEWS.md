# Reviews

## 2027-01-07, at 7e40632

### What I tried
- By hand: WAIT FOR with each passer and odd wordings, UNDO and AGAIN around it, breaks and what's
  left after them, and typing back the names and commands that the game itself prints.
- 3,000 random games over the four weathers. Each ended in up to 300 lines of random known words,
  with no panic. WAIT FOR matched that many WAITs in its prose and in all that can be looked at, and
  UNDO restored all of that. In bad weather, following the hints after random play never went round
  in circles or lost a boot.
- Bad options, a terminal, CRLF, bad UTF-8, a 5MB line, 20,000 waits undone, and the game piped into
  itself. All were fine, and none took a second.
- The given cases. All match, but for the blank line that's the open question in NOTES.md.

### Bugs, worst first
All are small. Commands are typed one to a line, from a new game.

**1. After a break, a tool isn't turned round, and falls short of what it can reach.** In fair weather:

    extend umbrella; bend hanger; twist hanger round umbrella; take cane with it; dismantle hanger
    tie umbrella to cane with belt; wedge hanger into cane; take pipe with it
    take pipe with contraption

- Right: the hanger pops off, and the last command gets the pipe. What's left is 2.30m long and grips
  35kg, and the pipe is at 2.90m. NOTES.md says that a contraption is "turned round by itself if that
  puts a hook farther out". With UNTIE HANGER in place of TAKE PIPE WITH IT, it is, and gets the pipe.
- Got: "The umbrella-cane contraption falls 1.20m short of the pipe", which costs a minute. The player
  is holding it by its only hook, and neither the break nor the miss says so. REVERSE makes it work.

**2. In rain, EXAMINE promises a wet knot more than it can bear.** With `--weather rain`:

    extend umbrella; wait for ewe; take twine with umbrella; x twine; x umbrella
    tie twine to umbrella; take plank with it

- Right: the figures that are shown are the ones that are applied (rule 8 in NOTES.md). The plank
  needs 19kg, so EXAMINE shouldn't say that a knot between these two is good for more.
- Got: "24kg in a wet knot or lashing" for the twine, and "26kg in a wet knot or lashing" for the
  umbrella. The knot bears 18kg, as TIE then says, and pulls through. The figure is too high for any
  knot on something that isn't a cord: the best wet knot on the umbrella, with the belt, bears 20kg.

**3. The game doesn't know "tow bar", its own name for the thing to hook.**

    wait for tractor; hook tow bar with umbrella

- Right: what HOOK TOWBAR WITH UMBRELLA does. The tractor's arrival and the frost's rules both say
  "tow bar", and the game never prints "towbar".
- Got: `I don't know the word "tow".` The same goes for X TOW BAR, and for WAIT FOR THE TOW BAR, though
  the ticket lets a passer be named by any of its names. It costs no time.

**4. The game suggests a command, and then rejects it.**

    push tin; push with my free leg

- Right: a heave at the boot, as for a plain PUSH. The first answer is "You can PUSH with your free
  leg, …".
- Got: "That's not something that you can get your hands round." It costs no time.

### For the owner to decide
- **Should the fair-weather hint change once the ewe is in sight?** After EXTEND UMBRELLA and TAKE HAT
  WITH UMBRELLA she has just arrived, yet HINT says "you can WAIT for her", and WAIT FOR EWE answers
  "The ewe is here already." No hint says to take the twine. Someone who types only what the hints say
  gets that hint 63 times, and arrives at 11:38 in one boot, against rule 9. The tickets say that these
  hints stay as they are. WAIT FOR HER, the hint's own wording, isn't understood either.
- **Should UNDO put back what IT means?** After X TIN, WAIT FOR EWE, UNDO, IT is still the ewe, so DROP
  IT is questioned. That follows the rule for IT in NOTES.md, but rule 11 says "everything".
- **Should a plain WAIT accept the twine, the sack or the stick?** REST is a word for WAIT, so with the
  sack in hand REST SACK ON THE MUD takes a minute and does nothing. REST TIN ON THE MUD is questioned,
  at no cost.
- **What should WAIT FOR EWE AND DOG do?** It's questioned, at no cost, though NOTES.md says that naming
  two passers is a plain WAIT. WAIT FOR EWE, DOG is one.

## 2027-01-07, at bb71496

### What I tried
I left alone what the review above covers. The code hasn't changed since, so its bugs still stand.
- By hand: what IT, WITH IT and HOOK stand for after fetching, dropping and examining; USE … TO;
  possessives; and ways to walk off once the mud has lost.
- Edges, which were all right: a line at 25kg and 26kg, arriving at 11:00 and 11:01, a haul and a break
  at 11:29, a glazed gate with every foothold down, and a chain of nine pieces that was reversed,
  thrown, trodden in, dug with and untied in the middle.
- Following the bad-weather hints from 719 starts: after 1 to 49 WAITs, and after each of 13 slips at
  every step of the three ways out. All got out in both boots, but for one very late start, where HINT
  said that its way wouldn't work.

### Bugs, worst first
All are in fair weather, from a new game. The first two play the wrong action, which UNDO takes back.
The rest cost no time.

**1. USE IT TO … uses the wrong thing, and can break it.**

    extend umbrella; bend hanger; twist hanger round umbrella; take cane with hanger; dismantle hanger
    tie umbrella to cane with bootlace; stand on tin; dig with spoon; again; again; again
    take pipe with umbrella; use it to lever my boot

- Right: the pipe levers you out. NOTES.md says that IT is the first thing named in the latest command,
  and makes an exception only of WITH IT. USE IT ON MY BOOT, typed there, takes the pipe and wins.
- Got: "You work the cane-umbrella contraption under your heel", and its lashing bursts. The umbrella
  and the bootlace fall in the mud. In the same way, after TAKE HAT WITH UMBRELLA, USE IT TO DIG answers
  "The umbrella wouldn't lift any mud", while USE IT ON THE MUD digs with the hat.

**2. WITH IT and HOOK pass over what you've just picked up.**

    dig with spoon; drop spoon; x tin; take spoon; dig with it

- Right: it digs with the spoon, which is both the latest tool and the latest thing named.
- Got: "You ladle mud away from your ankle with the cake tin", which was only looked at. The cake is
  then "passed off as chocolate" at the end.

The same goes for HOOK, which NOTES.md says is "the one that you last named":

    bend hanger; drop hanger; bend spoon; take hanger; tie hook to belt

- Right: it ties the hanger. Got: "You tie the spoon and the belt together."

**3. Once the mud has lost, some walks to a place don't get you out.**

    extend umbrella; wait for ewe; take twine with umbrella; tie twine to umbrella; take plank with it
    stand on plank; dig with tin; again; again; stand on tin; stand on newspaper; step onto the grass

- Right: you step out. NOTES.md gives a step on to the grass as a walk, and says that a walk gets you
  out unless it names more than a place or a direction. STEP TO THE GRASS does.
- Got: `I followed all of that but "onto".` STEP ON THE GRASS, GO INTO THE CHURCH, GO LEFT and WALK TO
  ST SWITHIN'S are turned down in the same way.

**4. THE EWE'S TWINE is read as the ewe.**

    extend umbrella; wait for ewe; take the ewe's twine with umbrella

- Right: it gets the twine, as TAKE TWINE FROM EWE WITH UMBRELLA does, or else says what it didn't
  follow.
- Got: "That's not something that you can get your hands round", which tells the player that the twine
  can't be had. X EWE'S TWINE describes the ewe.

**5. EXAMINE recommends digging when no more is possible.**

    dig with tin; again; again; x mud; dig

- Right: no such advice, since rule 8 in NOTES.md has the game print nothing untrue.
- Got: "Digging would help", and then "Digging has done all it can."

**6. The game complains of a word that wasn't typed.** I GIVE UP and HELP GIVE UP both get `I don't
know the word "surrender".` X BOOT LACES gets `I don't know the word "bootlaces".` A complaint should
quote the player's own word.

### For the owner to decide
- **Should a contraption's line show how far its hook reaches?** After EXTEND UMBRELLA, TIE BELT TO
  UMBRELLA and TIE SCARF TO UMBRELLA, it's listed as "3.10m, limp, grips 35kg". With the arm's 80cm
  that's ample for the plank at 3.30m, but it "falls 30cm short", since the belt dangles beyond the
  hook. TIE mentions the dangling once. Neither INVENTORY nor EXAMINE does, and nothing shows the 2.20m
  that's applied, though rule 8 says that the figures shown are the ones applied.
