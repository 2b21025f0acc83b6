# Reviews

## 2027-01-07, at 7e40632

### What I tried
- By hand: WAIT FOR with each passer and odd wordings, UNDO and AGAIN around it, breaks and what's
  left after them, and typing back the names and commands that the game itself prints.
- 3,000 random games over the four weathers. Each ended in up to 300 lines of random known words,
  with no panic. WAIT FOR matched that many WAITs in its prose and in all that can be looked at, and
  UNDO restored all of that. In bad weather, following the hints after random play never went round
  in circles or lost a boot.
- Bad options, a terminal, CRLF, bad UTF-8, a 5MB line, 20,000 waits undone, and the game piped into
  itself. All were fine, and none took a second.
- The given cases. All match, but for the blank line that's the open question in NOTES.md.

### Bugs, worst first
All are small. Commands are typed one to a line, from a new game.

**1. After a break, a tool isn't turned round, and falls short of what it can reach.** In fair weather:

    extend umbrella; bend hanger; twist hanger round umbrella; take cane with it; dismantle hanger
    tie umbrella to cane with belt; wedge hanger into cane; take pipe with it
    take pipe with contraption

- Right: the hanger pops off, and the last command gets the pipe. What's left is 2.30m long and grips
  35kg, and the pipe is at 2.90m. NOTES.md says that a contraption is "turned round by itself if that
  puts a hook farther out". With UNTIE HANGER in place of TAKE PIPE WITH IT, it is, and gets the pipe.
- Got: "The umbrella-cane contraption falls 1.20m short of the pipe", which costs a minute. The player
  is holding it by its only hook, and neither the break nor the miss says so. REVERSE makes it work.

**2. In rain, EXAMINE promises a wet knot more than it can bear.** With `--weather rain`:

    extend umbrella; wait for ewe; take twine with umbrella; x twine; x umbrella
    tie twine to umbrella; take plank with it

- Right: the figures that are shown are the ones that are applied (rule 8 in NOTES.md). The plank
  needs 19kg, so EXAMINE shouldn't say that a knot between these two is good for more.
- Got: "24kg in a wet knot or lashing" for the twine, and "26kg in a wet knot or lashing" for the
  umbrella. The knot bears 18kg, as TIE then says, and pulls through. The figure is too high for any
  knot on something that isn't a cord: the best wet knot on the umbrella, with the belt, bears 20kg.

**3. The game doesn't know "tow bar", its own name for the thing to hook.**

    wait for tractor; hook tow bar with umbrella

- Right: what HOOK TOWBAR WITH UMBRELLA does. The tractor's arrival and the frost's rules both say
  "tow bar", and the game never prints "towbar".
- Got: `I don't know the word "tow".` The same goes for X TOW BAR, and for WAIT FOR THE TOW BAR, though
  the ticket lets a passer be named by any of its names. It costs no time.

**4. The game suggests a command, and then rejects it.**

    push tin; push with my free leg

- Right: a heave at the boot, as for a plain PUSH. The first answer is "You can PUSH with your free
  leg, …".
- Got: "That's not something that you can get your hands round." It costs no time.

### For the owner to decide
- **Should the fair-weather hint change once the ewe is in sight?** After EXTEND UMBRELLA and TAKE HAT
  WITH UMBRELLA she has just arrived, yet HINT says "you can WAIT for her", and WAIT FOR EWE answers
  "The ewe is here already." No hint says to take the twine. Someone who types only what the hints say
  gets that hint 63 times, and arrives at 11:38 in one boot, against rule 9. The tickets say that these
  hints stay as they are. WAIT FOR HER, the hint's own wording, isn't understood either.
- **Should UNDO put back what IT means?** After X TIN, WAIT FOR EWE, UNDO, IT is still the ewe, so DROP
  IT is questioned. That follows the rule for IT in NOTES.md, but rule 11 says "everything".
- **Should a plain WAIT accept the twine, the sack or the stick?** REST is a word for WAIT, so with the
  sack in hand REST SACK ON THE MUD takes a minute and does nothing. REST TIN ON THE MUD is questioned,
  at no cost.
- **What should WAIT FOR EWE AND DOG do?** It's questioned, at no cost, though NOTES.md says that naming
  two passers is a plain WAIT. WAIT FOR EWE, DOG is one.
