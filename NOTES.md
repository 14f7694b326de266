# Notes

## Rules that must always hold
1. Each character belongs to exactly one actor, who is willing to play them, and is the one that any cast line names.
2. Nobody is needed on stage as two people at once.
3. Every gap between an exit and that actor's next entrance, even as the same character, covers the costume change, the backstage walk and any wait for the dresser, and then has what it's owed, to the second. It's owed the margin, even between two characters who share a costume and a side. But a character's own return is owed no more than it would have with the dresser to itself, and never less than 0:00.
4. The dresser helps one person at a time, and has time to walk from one to the next. Each call is for a real change of costume, and no change has two.
5. We're never told to hire someone if we could have managed and kept the margin and the cast lines, and the scenes that get the blame really can't be cast with those.
6. A margin that's offered gets a plan with the same effort, and one that's called the widest is so.
7. Having no margin is the same as a margin of 0:00, in its answer and its speed, so a gap may then have nothing to spare.
8. No call with under a minute to spare could have more by moving that call alone, to another time or to its other side.

## Other rules
### Changes and the dresser
- A costume is a look. Each actor who needs it has a copy, waiting at the right side.
- A change happens in one piece, either at the side of the exit, before the walk, or at the side of the entrance, after it. The dresser stays for all of it.
- The dresser walks at the actors' pace, starts the evening wherever the first call is, and needs no margin between calls.
- The dresser's free time goes to the changes with under a minute to spare, tightest first, if that gets the actor ready sooner. To make room, other calls are put off, in their order and on their sides, as long as each still leaves a minute to spare and what it's owed. A call that rule 8 moves goes where it leaves the most, or to the earlier of two such places. The time that this frees goes to the tightest change too, whether or not it has a call yet, and a looser change that can be managed alone may lose its help to it.

### Plans
- The most even casting has the least sum of the squares of the actors' times. A fixed role counts toward its actor's time, and room beyond the margin doesn't count.
- A change or a walk that takes 0:00 is still one. An own return is only left out of "The script leaves less for these" if it keeps both its costume and its side.
- If the play can't be cast at 0:00, or that search gives up, `--margin most` answers as if there were no margin.

### Refusals
- The number of hires that's advised is the smallest `--hire` that gets a plan with the same `--effort`.
- If no number of hires would help, only the scenes that cause that are shown. The advice names the cast lines if a section shows two roles that are fixed to one actor, or one that's fixed to an unwilling actor, and it says who is unwilling. It also names them if a section has a fixed role, and enough actors could manage it with no cast lines, or that can't be settled. Otherwise it blames "characters' own changes and walks".
- A section counts everyone who is on stage at a crowded moment, but only names the blamed.
- A section says whose its fixed roles are whether or not they cause the trouble. Actors are in the order that they're declared, and roles in the order of the section's table. The lines on who will play what come next, and leave the fixed roles out.
- If a crowd is refused at once, so it is when a company of 6 to 20 have cast lines for roles elsewhere in the evening, and those roles aren't blamed.
- The margin that a refusal offers may be over 1:00. It offers none if the searches found none, even if some gave up.

### Effort
- A larger `--effort` searches afresh, so a casting that isn't known to be the most even may come out slightly less even.
- If a search gives up while looking for the widest margin, wider ones only get a brief try.

### Mistakes in the input
- A character who never comes on stage, or is on stage twice at once, is a mistake. A file with no actors isn't, and gets told how many it needs.
- A character's name can't have a comma, or begin with the word "anyone" in any case.
- A cast line is a mistake if it has no role, or fixes a role a second time even to the same actor. One that names an unwilling actor isn't, and makes a play that can't be cast.
- `most` is only for the option, and a wrong margin line is a mistake even if the option replaces it.
- `--hire` can't exceed the number of characters.
