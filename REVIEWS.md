# Reviews

## 2027-01-08, after cast lines (1fba446)
Two bugs, both with cast lines that make a play impossible. I saw no wrong plan, no wrong number of hires and no panic.

### What I tried
- 125,000 generated plays of up to four actors and six characters, with cast lines, hires and margins, against a separate program that tries every casting. It checked the verdict, evenness, hires, the widest margin, the blame, the times to spare, the dresser's calls, the `*` marks and the "is cast as" lines. Only bug 2 turned up, in 21 of them.
- 4,000 sets of cast lines on Ringbahn and on test/farce.play with a seventh actor. None gave up or took over 15 s.
- 2,000 sets on generated plays for 6, 8 and 12 actors, following each plan's sheets. Fixing part of a plan always got a plan.
- 300 such plays with no cast lines, against the build before the ticket. The output was the same, and the total time within 1%.
- Broken cast lines, odd case, accents and spaces, an actor called "Hire 1", a file cut at every byte, a file given twice, a link, a folder, and the program's own output as its input.

### Bug 1: cast lines that cause no trouble turn an instant answer into none
`sh party.sh N` prints a play for N actors, who have each rehearsed one lead. A1 also has the Maid and the Cook.

    n=$1
    printf 'sides left\ncostume k: on 0:10 off 0:10\nscene Party\n'
    for i in $(seq $n); do
      printf "character Lead $i: k\ncharacter Guest $i: k\nactor A$i: anyone\ncast A$i: Lead $i\n"
      echo "  Lead $i: $i:00 left to $i:50 left"
      echo "  Guest $i: $((30 + i % 2 * 2)):00 left to $((38 + i % 2 * 2)):00 left"
    done
    printf 'character Maid: k\ncharacter Cook: k\ncast A1: Maid, Cook\n'
    printf '  Maid: 29:00 left to 31:00 left\n  Cook: 39:00 left to 41:00 left\n'

**Right answer:** "You need 1 more actor", blaming the guests, the Maid and the Cook. All N guests are on stage together, and each meets the Maid or the Cook, so A1 can't play any of them. The leads are long gone by then. With the leads' cast lines deleted, the program says so in 4 ms for 13 actors.

**What it did:**

| Actors | Result |
|-|-|
| 6 or 9 | The right answer. |
| 10 | One more actor, but it blames the whole play, with all ten leads. |
| 11 | Exit code 4: "no casting was found yet, but there may be one: try a larger --effort". |
| 12 | The same, also with `--effort 10`. It takes 58 s to answer with `--effort 100`. |
| 13 | Exit code 4. With `--effort 1000`, I stopped it after 400 s. |

NOTES.md lets the search give up, but warns only of plays that lean on the dresser. This is minutes of work for 28 appearances and no change of costume. I built it by hand, and no generated play did this.

### Bug 2: a cast line is why no hire would help, but the advice only blames the script
    sides left, right
    walk left to right: 1:00
    costume coat: on 0:10 off 0:10
    character Guard: coat
    character Runner: coat
    actor Anke: anyone
    actor Bo: anyone
    cast Anke: Guard
    cast Bo: Runner
    scene The gate
      Guard: 0:00 left to 1:00 left
      Runner: 1:10 left to 1:30 right
      Guard: 1:40 right to 3:00 right

**Right answer:** a refusal that advises changing the cast lines or the timings. Without `cast Bo: Runner` the play gets a plan, since Anke crosses the stage as the Runner. NOTES.md says that when cast lines are why no hire would help, the old words "would be untrue". The two cases that it goes on to list leave this one out.

**What it did:** it shows who is cast as both roles, but ends with the old words, which send the company to retime a scene that works.

    No number of actors would help, since these are characters' own changes and walks.
    Give them more time or quicker costumes, and run again to check the rest of the play.

### For the owner to decide
- **A name that ends in `*` looks fixed.** With a character called `Frau*` and only the Thief fixed, the cast table shows `Thief*, Frau*`. Someone could learn a role that the next run deals to another. Should such a name be refused?
- **"Try a larger --effort" may only use up memory,** as NOTES.md says. The thirty-actor chorus in test/run.sh gives up using 70 MB, and with `--effort 10` using 660 MB, with the same advice. The option goes up to 1,000,000. Should the message warn of that?
- **Case does matter for the Turkish ı.** `cast IŞIK: Thief` doesn't find the actor Işık, and is reported as a mistake on that line. ß and umlauts match as they should.

## 2027-01-09, a second look at the same code (623879e)
Two more bugs, and neither needs a cast line. The code hasn't changed, so bugs 1 and 2 are still open.

### What I tried
The last review was mostly of cast lines, so I left them out.
- 100 copies of Ringbahn with some cues moved by up to 0:20 and some exits moved to another side, and 500 generated plays of 31 to 50 characters for 6 to 12 actors. A separate program checked that each plan's casting works, and whether a dresser's call could be bettered without touching any other. That found bug 3.
- Following the advice in those plays' 457 refusals. The advised hires and every offered margin got a plan, and one hire fewer never did.
- 4,000 plays of 8 to 10 characters and 3 to 5 actors, against trying every casting. They had up to five sides, margins, and walks and helped changes of 0:00. The verdict, evenness, number of hires and `--margin most` all agreed.
- 1,500 full-size plays pushed to extremes: costumes ten times as slow, walks twenty times as long, margins up to 20:00, and no actors. There was no panic and no exit code 4, and the slowest took 4 s.
- Odd line endings, pasted spaces, Persian, Hebrew and Chinese names, `#` in a name, and mistyped times and indents. That found bug 4.

### Bug 3: an actor is left 0:00 to spare, after waiting minutes for a dresser who is free
    sides left
    costume coat: on 4:00 off 2:00, with dresser on 0:20 off 0:10
    costume gown: on 4:00 off 2:00, with dresser on 0:20 off 0:10
    character Guard: coat
    character Thief: coat
    actor Anke: Guard
    actor Bo: Thief
    scene The ball
      Guard: 0:00 left to 1:00 left
      Thief: 0:00 left to 5:00 left
      Thief: 5:50 left to 9:00 left, in gown
      Guard: 6:00 left to 9:00 left, in gown

**Right answer:** Anke changes from 1:00 to 1:30, with 4:30 to spare, and Bo's call stays as it is. `--margin most` prints just that. NOTES.md says that the dresser's free time "goes to changes with under a minute to spare, tightest first, if that gets the actor ready sooner". It also allows a gap with 0:00 to spare, but this one is a risk that buys nothing.

**What it did:** Anke and the dresser both stand idle at left from 1:00 to 5:00. Then Anke is late if either change slips by a second.

    From  Until  Side  Actor  Change        To spare  Alone
    5:00   5:30  left  Bo     coat to gown      0:20  5:10 late
    5:30   6:00  left  Anke   coat to gown      0:00  1:00 late

The side of a change can waste time too. Make the first line `sides left, right`, add `walk left to right: 0:30`, and use these appearances:

      Guard: 0:00 left to 4:00 left
      Thief: 0:00 right to 4:00 right
      Thief: 4:50 right to 9:00 right, in gown
      Guard: 6:00 right to 9:00 right, in gown

The dresser finishes with Bo at right at 4:30. Anke could be there by then, and have 1:00 to spare. Instead Anke waits for the dresser to cross to left, changes from 5:00 to 5:30, and walks to right with 0:00 to spare.

This is common. In 40 of the 100 copies of Ringbahn, a call with under a minute to spare could have had more, with no other call moved. One had 0:07 and could have had 0:36. Some were changes that could be managed alone. Ringbahn itself has no such call.

### Bug 4: a comment can swallow the next line, and the plan leaves out an appearance
This file's comment ends in U+2028, the line separator, which some editors write for Shift-Return and show as an ordinary new line. A lone carriage return (`\r` for `\342\200\250`) does the same.

    { printf 'sides left\ncostume coat: on 0:10 off 0:10\n'
      printf 'character Guard: coat\ncharacter Thief: coat\nactor Anke: anyone\n'
      printf 'scene The gate\n  Thief: 0:00 left to 1:00 left\n'
      printf '  Guard: 2:00 left to 4:00 left  # asleep\342\200\250'
      printf '  Thief: 3:00 left to 5:00 left\n'
    } | tmp/doubling -

**Right answer:** "You need 1 more actor", since the Guard and the Thief are on stage together at 3:00. Or else "line 8: this line has a control character", which is what the same file gets without `# asleep`.

**What it did:** exit code 0 with no warning. Anke plays both, and the Thief's second appearance is on no sheet. This will be rare, since the file's only such line breaks have to come after comments.

### For the owner to decide
- **The search also gives up on ordinary plays, once the company reaches about twelve.** NOTES.md warns only of plays that lean on the dresser. Of 123 generated plays for 10 or 12 actors, 11 were told "You need at most N more", and got exit code 4 with one hire fewer. I tried eight of those with `--effort 100`, which took 16 to 89 s and left two unsettled. None of the 377 plays for 6 to 8 actors did this. Should README.md say what size of company it's meant for?
- **A time that's meant as hours and minutes is silently taken as minutes and seconds.** Write Ringbahn's Cleaner as `1:11 left to 1:17 left`, and the plan has Dascha open the evening with six seconds from the last scene. That's the format as README.md gives it. Should an appearance that's far from the rest of its scene get a warning?
