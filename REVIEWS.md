# Reviews

## 2027-01-08, after cast lines (1fba446)
Two bugs, both with cast lines that make a play impossible. I saw no wrong plan, no wrong number of hires and no panic.

### What I tried
- 125,000 generated plays of up to four actors and six characters, with cast lines, hires and margins, against a separate program that tries every casting. It checked the verdict, evenness, hires, the widest margin, the blame, the times to spare, the dresser's calls, the `*` marks and the "is cast as" lines. Only bug 2 turned up, in 21 of them.
- 4,000 sets of cast lines on Ringbahn and on test/farce.play with a seventh actor. None gave up or took over 15 s.
- 2,000 sets on generated plays for 6, 8 and 12 actors, following each plan's sheets. Fixing part of a plan always got a plan.
- 300 such plays with no cast lines, against the build before the ticket. The output was the same, and the total time within 1%.
- Broken cast lines, odd case, accents and spaces, an actor called "Hire 1", a file cut at every byte, a file given twice, a link, a folder, and the program's own output as its input.

### Bug 1: cast lines that cause no trouble turn an instant answer into none
`sh party.sh N` prints a play for N actors, who have each rehearsed one lead. A1 also has the Maid and the Cook.

    n=$1
    printf 'sides left\ncostume k: on 0:10 off 0:10\nscene Party\n'
    for i in $(seq $n); do
      printf "character Lead $i: k\ncharacter Guest $i: k\nactor A$i: anyone\ncast A$i: Lead $i\n"
      echo "  Lead $i: $i:00 left to $i:50 left"
      echo "  Guest $i: $((30 + i % 2 * 2)):00 left to $((38 + i % 2 * 2)):00 left"
    done
    printf 'character Maid: k\ncharacter Cook: k\ncast A1: Maid, Cook\n'
    printf '  Maid: 29:00 left to 31:00 left\n  Cook: 39:00 left to 41:00 left\n'

**Right answer:** "You need 1 more actor", blaming the guests, the Maid and the Cook. All N guests are on stage together, and each meets the Maid or the Cook, so A1 can't play any of them. The leads are long gone by then. With the leads' cast lines deleted, the program says so in 4 ms for 13 actors.

**What it did:**

| Actors | Result |
|-|-|
| 6 or 9 | The right answer. |
| 10 | One more actor, but it blames the whole play, with all ten leads. |
| 11 | Exit code 4: "no casting was found yet, but there may be one: try a larger --effort". |
| 12 | The same, also with `--effort 10`. It takes 58 s to answer with `--effort 100`. |
| 13 | Exit code 4. With `--effort 1000`, I stopped it after 400 s. |

NOTES.md lets the search give up, but warns only of plays that lean on the dresser. This is minutes of work for 28 appearances and no change of costume. I built it by hand, and no generated play did this.

### Bug 2: a cast line is why no hire would help, but the advice only blames the script
    sides left, right
    walk left to right: 1:00
    costume coat: on 0:10 off 0:10
    character Guard: coat
    character Runner: coat
    actor Anke: anyone
    actor Bo: anyone
    cast Anke: Guard
    cast Bo: Runner
    scene The gate
      Guard: 0:00 left to 1:00 left
      Runner: 1:10 left to 1:30 right
      Guard: 1:40 right to 3:00 right

**Right answer:** a refusal that advises changing the cast lines or the timings. Without `cast Bo: Runner` the play gets a plan, since Anke crosses the stage as the Runner. NOTES.md says that when cast lines are why no hire would help, the old words "would be untrue". The two cases that it goes on to list leave this one out.

**What it did:** it shows who is cast as both roles, but ends with the old words, which send the company to retime a scene that works.

    No number of actors would help, since these are characters' own changes and walks.
    Give them more time or quicker costumes, and run again to check the rest of the play.

### For the owner to decide
- **A name that ends in `*` looks fixed.** With a character called `Frau*` and only the Thief fixed, the cast table shows `Thief*, Frau*`. Someone could learn a role that the next run deals to another. Should such a name be refused?
- **"Try a larger --effort" may only use up memory,** as NOTES.md says. The thirty-actor chorus in test/run.sh gives up using 70 MB, and with `--effort 10` using 660 MB, with the same advice. The option goes up to 1,000,000. Should the message warn of that?
- **Case does matter for the Turkish ı.** `cast IŞIK: Thief` doesn't find the actor Işık, and is reported as a mistake on that line. ß and umlauts match as they should.
