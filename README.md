# Doubling a Small Cast

`doubling` is a command for a theater company that has fewer actors than its play has characters. You list the entrances and exits, the costumes, and who is willing to play what. It shares the roles among the actors, allowing for costume changes and the walk from each exit to the next entrance. It evens out stage time, sends the only dresser to the quickest changes, and prints everyone's evening. If the play can't be cast, it prints the scenes that are to blame, and how many actors to hire.

## Running it
Build it in this folder, and give it a play file. Ringbahn has 31 characters and 6 actors, and takes a few seconds.

    $ stet build -o tmp/doubling
    ...
    $ tmp/doubling examples/ringbahn.play
    == The cast ==
    Actor   On stage  Roles
    Anke     1:04:20  Mira
    Bo         36:10  Driver, Tourist, Inspector, Aunt Gül, Tenant
    ...

A sheet for each actor and one for the dresser follow. "Reading the answer" below shows a small play's in full.

| Argument | Meaning |
|-|-|
| `PLAY` | The play file, or `-` for standard input. |
| `--hire N` | Add N actors who will play anyone. |
| `--margin TIME` | Leave this much to spare in every gap, in place of the play's own `margin`. |
| `--margin most` | Leave as much as these actors can, up to 1:00. |
| `--effort N` | Search N times as long. For a play of this size, the default takes a few seconds, or that long for each number of hires or margin that's hard to settle. |

It exits with 0 for a plan, 1 for a refusal of a play that can't be cast, 2 for a mistake in the input, 3 if the output couldn't be written, and 4 if the search gave up without an answer either way. The same file and options always give the same output.

## Writing a play
This is examples/gate.play.

    sides left, right
    walk left to right: 0:30

    costume coat: on 0:40 off 0:20, with dresser on 0:15 off 0:05
    costume gown: on 1:30 off 0:40, with dresser on 0:30 off 0:10

    character Guard: coat
    character Thief: coat
    character Queen: gown

    actor Anke: Guard, Queen
    actor Bo: anyone but Queen

    scene The gate
      Guard: 0:00 left to 4:00 left
      Thief: 1:00 right to 4:30 right

    scene The ball
      Queen: 5:10 right to 9:00 right
      Thief: 8:00 left to 12:00 left, in gown

- Times are M:SS or H:MM:SS, up to 999:59:59. Entrances and exits count from the start of the show.
- There can be any number of `sides`, each named by one word. Every two need a `walk`, which is the same both ways and can't be slower than going round by a third.
- A change takes the old costume's `off` plus the new one's `on`, and no time if the costume is the same. Leave out `with dresser` if help makes no difference.
- A `character` has a usual costume, which `, in gown` replaces for one appearance.
- An `actor` is willing to play a list of characters, `anyone`, or `anyone but` a list.
- A line such as `cast Bo: Thief, Queen` fixes those roles to that actor. See "Keeping rehearsed roles" below.
- One line such as `margin 0:20` may go anywhere. See "Leaving a margin" below.
- Only appearances are indented. Declare a name before you use it. Names may have spaces, and their case doesn't matter, with one exception that's under "Limits" below.
- `#` begins a comment. It can have any character but those that an editor may show as a new line: U+2028, U+2029, U+0085, a vertical tab, a form feed, or a carriage return that isn't part of a Windows line ending.

## Reading the answer
    $ tmp/doubling examples/gate.play
    == The cast ==
    Actor  On stage  Roles
    Anke       7:50  Guard, Queen
    Bo         7:30  Thief

    No casting that works shares the stage time more evenly.

    == Anke ==
    Enter  From   Exit  To     As     In    Scene
     0:00  left   4:00  left   Guard  coat  The gate
             > change WITH THE DRESSER at left (4:00 to 4:35), walk to right (0:30), 0:05 to spare
     5:10  right  9:00  right  Queen  gown  The ball

    == Bo ==
    Enter  From    Exit  To     As     In    Scene
     1:00  right   4:30  right  Thief  coat  The gate
             > change (1:50), walk to left (0:30), 1:10 to spare
     8:00  left   12:00  left   Thief  gown  The ball

    == The dresser ==
    From  Until  Side  Actor  Change        To spare  Alone
    4:00   4:35  left  Anke   coat to gown      0:05  1:10 late

If the Queen enters six seconds sooner, it no longer works:

    $ sed s/5:10/5:04/ examples/gate.play | tmp/doubling -
    The play can't be cast with 2 actors. These scenes are why.

    == The gate + The ball ==
    Enter  From   Exit  To     As     In    Scene
     0:00  left   4:00  left   Guard  coat  The gate
     1:00  right  4:30  right  Thief  coat  The gate
     5:04  right  9:00  right  Queen  gown  The ball

    At 1:00, 2 characters are on stage together: Guard and Thief.
    Only Bo will play Thief.
    Only Anke will play Queen.

    Change and walk    At   Gap  Alone  With dresser
    Guard to Queen   4:00  1:04   2:20          1:05  0:01 short
    Thief to Queen   4:30  0:34   1:50          0:35  0:01 short

    You need 1 more actor. Run again with --hire 1 for the plan.

Each section is pared down to the appearances that make the trouble, as far as the effort allows. A second problem in the same scene, or one that's very hard to pin down, may only show once the others are mended.

## Leaving a margin
Every gap is owed the margin: that much has to be left after the change, the walk and any wait for the dresser. The dresser comes to each change that can't have it otherwise, and stage time is evened out among the castings that keep it. All printed times are still the true ones.

No casting can widen a character's own return. If an actor exits and next enters as the same character, the gap is owed no more than it would have with the dresser to itself. The plan lists those that get less than the margin, unless they have no change and no walk.

    $ tmp/doubling examples/ringbahn.play --margin most
    ...
    == The margin ==
    The margin is 0:45, the widest that works.
    ...

If the margin can't be kept, the scenes, the hires and the "short" column are for that margin. A last line offers the widest that these actors can keep, if one is found.

    $ tmp/doubling examples/gate.play --margin 0:20
    The play can't be cast with 2 actors and a margin of 0:20. These scenes are why.
    ...
    You need 1 more actor. Run again with --hire 1 for the plan.
    Or run with --margin 0:05, the widest that works.

Where a search gave up on a second more, both say "A larger --effort might widen it" in place of "the widest".

## Keeping rehearsed roles
A small change to the script can deal most of the roles afresh. To keep those that are learned, add `cast` lines anywhere below the names that they use. An actor may have several, and may still be dealt other roles. A role can only be fixed once, and not to someone from `--hire`. The cast table marks a fixed role with `*`, so in a play that has a cast line, a character's name that ends in `*` is a mistake. One like `Techniker*in` is always fine.

    $ (cat examples/gate.play; echo 'cast Bo: Thief') | tmp/doubling -
    == The cast ==
    Actor  On stage  Roles
    Anke       7:50  Guard, Queen
    Bo         7:30  Thief*
    * Fixed by a cast line.
    ...

Stage time, margins and hires are all worked out among the castings that keep the cast lines. If there's none, the play is refused, and a section that shows fixed roles says whose they are, as in "Bo is cast as Thief." A cast line doesn't make an actor willing, so the `actor` line has to allow the role too.

## Limits
- With about twelve actors or more, the search may give up on an ordinary play. It can happen at six too, if nearly every change needs the dresser. If that leaves the number of hires, the margin or the evenness in doubt, the output says so.
- A larger `--effort` can take much more memory. If some thirty actors need the dresser at once, each unit takes about 60 MB more, and no effort may be enough.
- A time with one colon is always minutes and seconds, so 1:11 is never an hour and eleven minutes. Write 1:11:00 or 71:00 for that.
- The Turkish ı doesn't match I in a name, so IŞIK isn't taken for Işık.

## How sure it is
The program searches for a casting, and a search either finds one, rules them all out, or gives up. The searches themselves are only tested. The proofs cover a check that every plan has to pass, and what's concluded from a search's answer.

### What is proved
- Every plan is checked on every run, and the program stops rather than print one that fails. The check is proved to accept just the plans that keep these rules (src/plan.stet and src/rules.stet):
  - Each character belongs to exactly one actor, who is willing to play them, and is the one that any cast line names.
  - Nobody is on stage as two people at once, or due with the dresser while on stage.
  - Every gap covers the costume change, the backstage walk and any wait for the dresser, and then has what it's owed, to the second.
  - The dresser helps one person at a time, and has time to walk to the next.
  - The dresser is only called for a real change of costume, and only once for each.
- A play is only refused once a search has ruled it out. What gets the blame is a part of the play that a search ruled out, or else the whole play.
- "You need N more" is only concluded if one search found a casting with N hires, and another ruled out one fewer. If the second gave up, the answer is "at most N", and every smaller number that isn't ruled out was tried.
- "No number of actors would help" is only concluded if a search ruled the play out even with a hire for every character.
- A margin is only offered, or chosen by `most`, if a search found a casting for it at your `--effort`. It's only called the widest if a search ruled out a second more. That rules out all that are wider, since a plan that keeps a margin keeps every narrower one.
- The dresser's evening is split into busy stretches that are planned one at a time. This loses no change, and leaves time to walk from one stretch to the next.
- A walk is refused as too slow if going round by a third side is quicker, and only then.

The compiler also keeps the clock and the system's random numbers out of the planning, which is why an answer can be repeated.

### What is only tested
- **The searches.** The proofs take a search's word for its answer, so it's only tested that a search is set up rightly, and never says "ruled out" when it really gave up. Tests compare the program with trying every casting, on hundreds or thousands of plays with up to six actors and eight characters. They check that a casting is found if there is one, that the blamed scenes can't be cast, and that the fewest hires, the widest margin and the most even casting really are so. They run with and without cast lines, and again with the effort running out part way.
- **The advice.** On those small plays, a run with the margin that was offered gets a plan with the same effort. When no hire would help, the timings only get all the blame if no blamed section could be managed without the cast lines.
- **Larger plays.** Six actors and thirty-one characters are too many to try every casting, so those tests use plays that are written around a known plan. Such a play gets a plan even with some or all of its roles fixed, and if actors drop out, no more hires are demanded than have left. On one hard play, no fewer hires than advised would get a plan. On plays of a few shapes for up to twenty actors, cast lines for roles far from the trouble don't change a refusal.
- **The dresser's time.** A test tries every order of the changes, to check that the dresser's round is found if there is one. Others try every second, to check that free time goes to the tightest changes, with comfortable calls put off for them. They also check, on plays of up to thirty-one characters, that no call with under a minute to spare could have more by moving that call alone.
- **Reading the play.** Tests write out generated plays, with their cast lines and margins, and read them back. Others check that `--margin` replaces the file's margin.
- **Printing.** One test follows the printed sheets with a stopwatch, and another works out each line of a diagnosis afresh. It's only tested that the hires and scenes that are printed are the ones that were concluded.
