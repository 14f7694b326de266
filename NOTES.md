# Notes

## Open questions
SPEC.md is a brief, so these were decided without the owner. The first five affect the casting.

- **Does the dresser have to walk too?** Taken as yes, at the actors' pace. The dresser starts the evening wherever the first call is.
- **Where does a change happen?** In one piece, either at the side of the exit, before the walk, or at the side of the entrance, after it. Nobody changes while walking, and the dresser stays for the whole change.
- **Is a costume a single garment?** Taken as no. It's a look, and each actor who needs it has a copy, waiting at the right side.
- **What is "even" stage time?** The least sum of the squares of the actors' times, so that the others are still evened out when one lead dwarfs them. It counts for more than roomy changes do.
- **What will a hired actor play?** Anyone.
- **How much time to spare is enough?** A minute. It decides who gets the dresser's free time, and whose call may be put off. The casting ignores it, so a plan may have gaps with 0:00 to spare that another would avoid.
- **May the search give up?** Taken as yes, with exit code 4. It can happen at six actors, if nearly every change needs the dresser. If some thirty actors need the dresser at once, a larger `--effort` may never settle it, and each unit of effort takes about 60 MB more memory.

## Rules that must always hold
1. Each character belongs to exactly one actor, who is willing to play them.
2. Nobody is needed on stage as two people at once.
3. Every gap between an exit and that actor's next entrance covers the costume change and the backstage walk, to the second.
4. The dresser helps one person at a time, and has time to walk from one to the next. Each call is for a real change of costume, and no change has two.
5. We're never told to hire someone if we could have managed, and the scenes that get the blame really can't be cast.

## Other rules
- The dresser first covers every change that can't be made alone. Free time then goes to changes with under a minute to spare, tightest first, if that gets the actor ready sooner. Other calls are put off to make room, as long as each still leaves a minute to spare. They keep their order and their sides.
- No margin is added. A gap with 0:00 to spare is allowed, even between two characters who share a costume.
- A character's own exit and return need the walk and any change, just as two roles do.
- If no number of hires would help, only the scenes that cause that are shown.
- A diagnosis counts everyone who is on stage at a crowded moment, but only names the blamed.
- A character who never comes on stage, or is on stage twice at once, is a mistake in the file. A file with no actors isn't, and gets told how many it needs.
- A character's name can't have a comma, or begin with the word "anyone" in any case.
- `--hire` can't exceed the number of characters.
- The number of hires that's advised is the smallest `--hire` that gets a plan with the same `--effort`.
- A larger `--effort` searches afresh, so a casting that isn't known to be the most even may come out slightly less even.
- The same file and options always give the same output.
