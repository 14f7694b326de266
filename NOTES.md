# Notes

## Open questions
- **May a change lose its help once a call has moved?** Taken as yes, since free time still goes to the tightest changes. If the move makes room for a tighter change, and help for a looser one is all that's still in its way, the looser one is helped at another time or else managed alone.

## Rules that must always hold
1. Each character belongs to exactly one actor, who is willing to play them.
2. Nobody is needed on stage as two people at once.
3. Every gap between an exit and that actor's next entrance covers the costume change, the backstage walk and any wait for the dresser, and then has what it's owed, to the second. It's owed the margin, even between two characters who share a costume and a side. But if the actor next enters as the same character, it's owed no more than it would have with the dresser to itself, and never less than 0:00.
4. The dresser helps one person at a time, and has time to walk from one to the next. Each call is for a real change of costume, and no change has two.
5. We're never told to hire someone if we could have managed and kept the margin and the cast lines, and the scenes that get the blame really can't be cast with those.
6. A margin that's offered gets a plan with the same effort, and one that's called the widest is so.
7. A margin of 0:00 is the same as none, in its answer and its speed.
8. In every plan, a fixed role is played by the actor who is named for it.
9. No call with under a minute to spare could have more by moving that call alone, to another time or to its other side.
10. A play with no cast lines gets the plan or refusal that it got before there were any, as quickly, except where that would break rule 9, or a comment has a line break that could hide the next line.

## Other rules
- The dresser walks at the actors' pace, starts the evening wherever the first call is, and needs no margin between calls.
- A change happens in one piece, either at the side of the exit, before the walk, or at the side of the entrance, after it. The dresser stays for all of it.
- A costume is a look. Each actor who needs it has a copy, waiting at the right side.
- The most even casting has the least sum of the squares of the actors' times, among those that keep the margin and the cast lines. A fixed role counts toward its actor's time. Room beyond the margin doesn't count.
- The dresser first covers every change that can't have what it's owed alone. Free time then goes to changes with under a minute to spare, tightest first, if that gets the actor ready sooner. Other calls are put off to make room, as long as each still leaves a minute to spare, and what it's owed. They keep their order and their sides.
- After that, a call with under a minute to spare goes where it leaves the most with no other call moved. If two places leave the same, it takes the earlier. Any time that's freed goes to the change that then has the least to spare, whether or not it has a call yet. A plan with no call to move stays as it is.
- Unless a margin is asked for, a gap with 0:00 to spare is allowed.
- Printed times are the true ones, with the margin counted in what's to spare. Only a diagnosis's "short" counts what a gap is owed.
- A change or a walk that takes 0:00 is still one. An own return is only left out of "The script leaves less for these" if it keeps both its costume and its side.
- The margin that a refusal offers may be over 1:00.
- `most` is only for the option, and a wrong margin line is a mistake even if the option replaces it.
- If the play can't be cast at 0:00, or that search gives up, `--margin most` answers as if there were no margin.
- If a search gives up while looking for the widest margin, wider ones only get a brief try. A refusal offers no margin if the searches found none, even if some gave up.
- A character's own exit and return need the walk and any change, just as two roles do.
- If no number of hires would help, only the scenes that cause that are shown.
- A diagnosis counts everyone who is on stage at a crowded moment, but only names the blamed.
- A refusal's section has a line such as "Bo is cast as Thief and Queen." for each actor of its fixed roles, whether or not they cause the trouble. Actors are in the order that they're declared, and roles in the order of the section's table. The lines on who will play what come next, and leave the fixed roles out.
- A cast line that names an unwilling actor makes a play that can't be cast, with exit code 1, and the advice says who is unwilling.
- If no hire would help, the advice names the cast lines when a section shows two roles that are fixed to one actor, or one that's fixed to an unwilling actor. So it does when a section has a fixed role, and enough actors could manage it with no cast lines, or that can't be settled. Otherwise it blames "characters' own changes and walks".
- A cast line is a mistake in the file if it has no role, has a name that isn't declared above, or fixes a role a second time, even to the same actor. A hire isn't declared, so can't be named.
- A character who never comes on stage, or is on stage twice at once, is a mistake in the file. A file with no actors isn't, and gets told how many it needs.
- A character's name can't have a comma, or begin with the word "anyone" in any case.
- `--hire` can't exceed the number of characters.
- The number of hires that's advised is the smallest `--hire` that gets a plan with the same `--effort`.
- A larger `--effort` searches afresh, so a casting that isn't known to be the most even may come out slightly less even.
- The search may give up, with exit code 4. It can happen at six actors, if nearly every change needs the dresser. If some thirty actors need the dresser at once, a larger `--effort` may never settle it, and each unit of effort takes about 60 MB more memory.
- If a crowd is refused at once, so it is when a company of 6 to 20 have cast lines for roles elsewhere in the evening, and those roles aren't blamed.
- The same file and options always give the same output.
