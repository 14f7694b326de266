# Doubling a Small Cast

`doubling` shares a play's many roles among a few actors, allowing for costume changes and the walk from each exit to the next entrance. It evens out stage time, sends the only dresser to the quickest changes, and prints everyone's evening. If the play can't be cast, it prints the scenes that are to blame, and how many actors to hire.

    stet build -o tmp/doubling
    tmp/doubling examples/ringbahn.play     # 31 characters and 6 actors

| Argument | Meaning |
|-|-|
| `PLAY` | The play file, or `-` for standard input. |
| `--hire N` | Add N actors who will play anyone. |
| `--margin TIME` | Leave this much to spare in every gap, in place of the play's own `margin`. |
| `--margin most` | Leave as much as these actors can, up to 1:00. |
| `--effort N` | Search N times as long. For a play of this size, the default takes a few seconds, or that long for each number of hires or margin that's hard to settle. |

It exits with 0 for a plan, 1 if the play can't be cast, 2 for a mistake in the input, 3 if the output couldn't be written, and 4 if the search gave up without an answer either way.

## Writing a play
This is examples/gate.play.

    sides left, right
    walk left to right: 0:30

    costume coat: on 0:40 off 0:20, with dresser on 0:15 off 0:05
    costume gown: on 1:30 off 0:40, with dresser on 0:30 off 0:10

    character Guard: coat
    character Thief: coat
    character Queen: gown

    actor Anke: Guard, Queen
    actor Bo: anyone but Queen

    scene The gate
      Guard: 0:00 left to 4:00 left
      Thief: 1:00 right to 4:30 right

    scene The ball
      Queen: 5:10 right to 9:00 right
      Thief: 8:00 left to 12:00 left, in gown

- Times are M:SS or H:MM:SS, up to 999:59:59. Entrances and exits count from the start of the show.
- There can be any number of `sides`, each named by one word. Every two need a `walk`, which is the same both ways and can't be slower than going round by a third.
- A change takes the old costume's `off` plus the new one's `on`, and no time if the costume is the same. Leave out `with dresser` if help makes no difference.
- A `character` has a usual costume, which `, in gown` replaces for one appearance.
- An `actor` is willing to play a list of characters, `anyone`, or `anyone but` a list.
- A line such as `cast Bo: Thief, Queen` fixes those roles to that actor. See "Keeping rehearsed roles" below.
- One line such as `margin 0:20` may go anywhere. See "Leaving a margin" below.
- Only appearances are indented. Declare a name before you use it. Names may have spaces, and their case doesn't matter.
- `#` begins a comment. It can have any character but those that an editor may show as a new line: U+2028, U+2029, U+0085, a vertical tab, a form feed, or a carriage return that isn't part of a Windows line ending.

## Reading the answer
    $ tmp/doubling examples/gate.play
    == The cast ==
    Actor  On stage  Roles
    Anke       7:50  Guard, Queen
    Bo         7:30  Thief

    No casting that works shares the stage time more evenly.

    == Anke ==
    Enter  From   Exit  To     As     In    Scene
     0:00  left   4:00  left   Guard  coat  The gate
             > change WITH THE DRESSER at left (4:00 to 4:35), walk to right (0:30), 0:05 to spare
     5:10  right  9:00  right  Queen  gown  The ball

    == Bo ==
    Enter  From    Exit  To     As     In    Scene
     1:00  right   4:30  right  Thief  coat  The gate
             > change (1:50), walk to left (0:30), 1:10 to spare
     8:00  left   12:00  left   Thief  gown  The ball

    == The dresser ==
    From  Until  Side  Actor  Change        To spare  Alone
    4:00   4:35  left  Anke   coat to gown      0:05  1:10 late

If the Queen enters six seconds sooner, it no longer works:

    $ sed s/5:10/5:04/ examples/gate.play | tmp/doubling -
    The play can't be cast with 2 actors. These scenes are why.

    == The gate + The ball ==
    Enter  From   Exit  To     As     In    Scene
     0:00  left   4:00  left   Guard  coat  The gate
     1:00  right  4:30  right  Thief  coat  The gate
     5:04  right  9:00  right  Queen  gown  The ball

    At 1:00, 2 characters are on stage together: Guard and Thief.
    Only Bo will play Thief.
    Only Anke will play Queen.

    Change and walk    At   Gap  Alone  With dresser
    Guard to Queen   4:00  1:04   2:20          1:05  0:01 short
    Thief to Queen   4:30  0:34   1:50          0:35  0:01 short

    You need 1 more actor. Run again with --hire 1 for the plan.

Each section is pared down to the appearances that make the trouble, as far as the effort allows. A second problem in the same scene, or one that's very hard to pin down, may only show once the others are mended.

## Leaving a margin
Every gap is owed the margin: that much has to be left after the change, the walk and any wait for the dresser. The dresser comes to each change that can't have it otherwise, and stage time is evened out among the castings that keep it. All printed times are still the true ones.

No casting can widen a character's own return. If an actor exits and next enters as the same character, the gap is owed no more than it would have with the dresser to itself. The plan lists those that get less than the margin, unless they have no change and no walk.

    $ tmp/doubling examples/ringbahn.play --margin most
    ...
    == The margin ==
    The margin is 0:45, the widest that works.
    ...

If the margin can't be kept, the scenes, the hires and the "short" column are for that margin. A last line offers the widest that these actors can keep, if one is found.

    $ tmp/doubling examples/gate.play --margin 0:20
    The play can't be cast with 2 actors and a margin of 0:20. These scenes are why.
    ...
    You need 1 more actor. Run again with --hire 1 for the plan.
    Or run with --margin 0:05, the widest that works.

Where a search gave up on a second more, both say "A larger --effort might widen it" in place of "the widest".

## Keeping rehearsed roles
A small change to the script can deal most of the roles afresh. To keep those that are learned, add `cast` lines anywhere below the names that they use. An actor may have several, and may still be dealt other roles. A role can only be fixed once, and not to someone from `--hire`. The cast table marks a fixed role with `*`, so in a play that has a cast line, a character's name that ends in `*` is a mistake. One like `Techniker*in` is always fine.

    $ (cat examples/gate.play; echo 'cast Bo: Thief') | tmp/doubling -
    == The cast ==
    Actor  On stage  Roles
    Anke       7:50  Guard, Queen
    Bo         7:30  Thief*
    * Fixed by a cast line.
    ...

Stage time, margins and hires are all worked out among the castings that keep the cast lines. If there's none, the play is refused, and a section that shows fixed roles says whose they are, as in "Bo is cast as Thief." A cast line doesn't make an actor willing, so the `actor` line has to allow the role too.

## How sure it is
**Checked on every run, by a check that's proved.** The search only proposes a plan. The check is proved to accept just the plans that keep these rules (src/plan.stet and src/rules.stet), and the program stops rather than print any other. Reading the play, with its cast lines and margin, and printing the plan are only tested.
- Each character belongs to exactly one actor, who is willing to play them.
- A fixed role is played by the actor who is named for it.
- Nobody is on stage as two people at once, or due with the dresser while on stage.
- Every gap covers the costume change, the backstage walk and any wait for the dresser, and then has what it's owed, to the second.
- The dresser helps one person at a time, and has time to walk to the next.
- The dresser is only called for a real change of costume, and only once for each.

**Proved: what's concluded from a search.** A search finds a casting, rules them all out, or gives up. These proofs take its word for which it did.
- A play is only refused once a search has ruled it out.
- "You need N more" is only concluded if one search found a casting with N hires, and another ruled out one fewer. If the second gave up, the answer is "at most N", and every smaller number that isn't ruled out was tried.
- "No number of actors would help" is only concluded if a search ruled the play out even with a hire for every character.
- A margin is only offered, or chosen by `most`, if a search found a casting for it at your `--effort`. It's only called the widest if a search ruled out a second more.
- What gets the blame is a part of the play that a search ruled out, or else the whole play.

It's only tested that a search is set up rightly, that it never says "ruled out" when it really gave up, and that the hires and scenes that are printed are the ones that were concluded. The reason given for why no hire would help isn't proved either.

**Also proved.**
- The dresser's evening is planned one busy stretch at a time. Splitting it up loses no change, and leaves time to walk from one stretch to the next.
- A plan that keeps a margin keeps every narrower one, so ruling out a second more rules out all that are wider.
- A walk is refused as too slow if going round by a third side is quicker, and only then.

The compiler keeps the clock and the system's random numbers out of the planning, so an answer can be repeated.

**Only tested.**
- That a casting is found if there is one, that the blamed scenes can't be cast, that the number of hires is the least, that a margin called the widest is so, and that a casting called the most even is so. These are compared with trying every casting, on hundreds or thousands of plays with up to six actors and eight characters, with and without cast lines, and again with the effort running out part way. If the number of hires, the margin or the evenness is left in doubt, the output says so.
- That when no hire would help, the timings only get all the blame if no blamed section could be managed without the cast lines, on small plays too.
- That a run with the margin that was offered gets a plan with the same effort, on those same small plays.
- At six actors and thirty-one characters, only that a play written around a known plan gets a plan, even with some or all of that plan's roles fixed, and that no more hires are demanded than actors have dropped out of it. On one hard play, that no fewer hires than advised would get a plan.
- That cast lines for roles far from the trouble don't change a refusal, on plays of a few shapes for up to twenty actors.
- That the dresser's round is found if there is one, against trying every order, and that free time goes to the tightest changes, with comfortable calls put off for them, against trying every second.
- That no call with under a minute to spare could have more at another time or on its other side, with no other call moved. This is against trying every second too, on plays of up to thirty-one characters.
- Reading the play file, cast lines included, by reading back generated plays, and that `--margin` replaces its margin.
- Printing. A test follows the sheets with a stopwatch, and another works out each line of a diagnosis afresh.
