# Notes

## Open questions
- **Does every failure break something?** SPEC.md says that a failed contraption breaks at its weakest loaded joint. Here it does whenever a joint is given more than it can bear. A tool that falls short, droops, bows or loses its grip before then stays whole, and the narrator names the part or joint at fault. A single object has no joint, so it never breaks.
- **Can you lose?** SPEC.md promises an arrival, so every finished game ends in one. If you're still stuck when the christening is over, the farmer lifts you out.

## Rules that must always hold
1. Every part is always in exactly one place. Nothing I tie, break or drop is doubled or forgotten.
2. A contraption that breaks does so at its weakest loaded joint, and only if that joint was overloaded. The narrator names that joint.
3. What works depends on properties and never on names, so an equally suitable object works too.
4. I can't take a step: I only get what my arm or my tool really reaches.
5. What I drop sinks slowly enough to be snatched back, and only something broad becomes a foothold.
6. A command that's refused or misunderstood costs me nothing.
7. The closing paragraph tells the truth about the state I'm in.
