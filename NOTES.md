# Notes

## Rules that must always hold
Each of these holds in every weather.
1. Every part is always in exactly one place. Nothing I tie, break or drop is doubled or forgotten.
2. A contraption that breaks does so at its weakest loaded joint, as the weather leaves it, and only if that joint was overloaded. The narrator names that joint.
3. What works depends on properties and never on names, so an equally suitable object works too.
4. I can't take a step: I only get what my arm or my tool really reaches.
5. While the game goes on, nothing that sinks is lost until I've been warned and have then had a turn in which to take it. GIVE UP ends the game, so it gives no warning. Only something broad becomes a foothold.
6. A command that's refused or misunderstood costs me nothing, and nor does repeating a refused one.
7. The closing paragraph tells the truth about the state I'm in, mud included.
8. The figures that I'm shown for a joint that I've made are the ones that are applied. So are the others, except that EXAMINE's figure for an object in a joint is a ceiling, and that a contraption is listed at its whole length though it only reaches as far as its hook. Nothing that the game prints is untrue of the day, though X MUD still recommends digging when it has done all it can.
9. Following the hints from the start gets me to the church by eleven in both boots. No hint recommends what the weather rules out.
10. WAIT FOR leaves the field and the clock just as that many plain WAITs would, and one UNDO puts them back as they were before it.
11. A break never leaves me holding a contraption whose hook would reach farther the other way round.

## Other rules that a player would notice
These are in addition to what SPEC.md and README.md say. They're fair weather's, until the last part.

### Time
- The game starts at 10:25. An action takes its minute even if it fails, but the one that frees you takes none. Nor do looking, WEATHER, hints and UNDO. There's no UNDO once you're out.
- The walk to church takes 5 minutes, or 8 in one boot. At 11:30 the farmer lifts you out, without the boot, so every finished game ends in an arrival.
- The ewe, the feed sack and the spaniel each stay 5 minutes in every 15, until you take what they bring. The tractor stays 5 in every 20.
- WAIT FOR lasts until 11:30 at most. Only a fresh warning ends it early, at the end of that minute, and a new foothold doesn't. The narrator says how many minutes went by, if it's more than one, and then all else that so many WAITs would have told. A refusal names the passer.
- A WAIT is a plain one unless it says FOR and names just one passer, or what that passer brings. So WAIT FOR EWE, DOG takes one minute. WAIT FOR EWE AND DOG is questioned for its AND, and costs nothing.

### The mud
- The mud holds with 60kg, and your free leg pushes 10kg. Digging takes off up to 15kg, and each foothold adds its worth. A pull, a lever or a line has to make up the rest.
- A lever needs a foothold, and gives 1kg for every 4cm of its length.
- A line that has to pull more than 25kg takes you out of your boot. If a line to the gate or the tractor breaks, you fall over.
- Only what's beside your boot sinks. A narrow thing is gone for good after 8 minutes, and a broad one is a foothold after 4, or at once if you stand on it. Something of a kilo or more takes half as long. Footholds stay behind when you leave.
- Mud gets on every piece and lashing of what lies in it, and on just the working piece of a lever or a spade, even if the attempt fails. It never comes off.
- The closing paragraph notices mud on the hat, scarf, cake and spoon if you bring them, even as pieces or lashings. A muddy belt that you bring tied to nothing leaves you "mud round the waist". Each counts 1 against you.

### Tools
- A contraption is one chain, and grows only at its ends. Each joint overlaps by up to 10cm. It's turned round by itself if that puts a hook farther out.
- The working end is the farthest part that suits the job, and joints beyond it aren't loaded. A hook's joints are pulled, and a lever's or a spade's are bent. Of two equally weak joints, the one nearer the hand breaks. If a part and a joint would give at the same load, the part slips or bows and the joint stays whole.
- A tool that falls short, droops, bows or slips stays whole. A single object has no joint, so it never breaks.
- Your arm reaches 80cm. A tool that would droop is thrown instead, which needs weight at the tip, and only catches something broad, the gate or the tractor. That weight is the hook, every piece beyond it, and every lashing on one of those, including the one that holds the hook on.
- After a break you keep the handle's side, which is named as you hold it once rule 11 has been applied. The rest isn't turned. It lands as far off as the joint was, but no farther than what it had caught, or sinks if that's within your reach or you were levering or digging. A lashing's cord drops in the mud.

### Commands
- A command that names something with no share in its action, such as DIG TIN or UNDO BELT, or has a small word that could mean another action, such as PUT SPOON BACK, is questioned and costs nothing. So are AGAIN with a tool, and a list such as BEND HANGER AND SPOON, unless the verb or TOGETHER asks for a joint.
- Putting, wedging or using something at your boot means levering only if all of it is stiff, and no piece is broad or a scoop. Otherwise you're asked which you mean.
- AGAIN retries the latest refused action, if there has been one since an action was last played or undone. Otherwise it repeats the latest that was played and not undone. It passes over lines that were misunderstood or questioned, and commands that never take time, such as LOOK, WEATHER or a walk. DIG AGAIN keeps to the spade that you last used.
- A walk gets you nowhere while the mud is winning. Once it has lost, a walk gets you out as PULL does, if it names nothing but places, such as the church or the christening, and its way is put in these words: TO, TOWARDS, OUT, FROM, AWAY, OVER, THROUGH, ACROSS, HOME and the four points of the compass. Any other is questioned, as GO LEFT and GO TO THE HAT are. STEP ON and STEP ONTO always mean STAND ON, unless a place follows. So STEP ONTO THE GRASS is a walk, and is questioned for its ONTO once the mud has lost.
- IT means the first thing named in the latest command that named any, though a tool comes before a place or a passer, and a walk's places don't count. That goes for USE IT TO too, but WITH IT means the latest tool, if there is one. That's the last thing that you used as one, named first while it was in hand, or picked up by hand. After TAKE something WITH a tool it's that tool, even if your arm would have done. UNDO changes neither.
- CONTRAPTION, TOOL, LINE and POLE mean the newest such contraption in hand, or else the latest tool if it's of that kind. HOOK, LOOP and TUBE mean the only one there is, or else the latest tool if it's one of them. Otherwise you're asked.
- A contraption answers to its printed name, and the tractor to TOW BAR. A contraption's name, or CONTRAPTION, stands for its handle, so that's where something is tied on or untied.
- The hint about the twine says to WAIT FOR EWE while she's away, and to TAKE TWINE while she's in sight.
- QUIT, or the end of the input, stops the game with no closing paragraph. Every answer ends with a blank line. When the input isn't a terminal, each command is echoed.

### The weather
- Any `--weather` but the four in README.md is a usage error, and no game starts.
- In bad weather the opening gains a paragraph of the day's rules. The closing paragraph gains a sentence after the one about your suit, which counts nothing against you. In fair weather it's followed by a line that suggests the other three.
- In bad weather HINT gives the next command of one way out, and only if the rest of that way would still get you out in both boots, however late. Otherwise it gives general advice, and suggests UNDO.
- In a gale, a tool whose hook reaches, but which would droop, is blown back whole, whatever its weight or its target. That takes its minute.
- In rain, knots and lashings bear two thirds of their dry figures, pulled or bent, rounded down. A loop's grip isn't a knot. EXAMINE gives an object's strength both dry and in a wet knot or lashing.
- In rain, everything sinks as something of a kilo does. At the end of each minute in which digging gained nothing, the mud wins back 1kg of what has been dug, which can be dug again. Only the status line shows it.
- In a frost, the mud holds with 70kg, and HELP leaves out DIG. What's dropped or falls beside your boot stays there, and becomes a foothold only if you stand on it. Even a fall leaves you clean.
