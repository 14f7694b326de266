#!/bin/sh
# Runs the built program, $PROGRAM, on a play far larger than any real one.
set -eu

expect_exit() {
  wanted=$1
  shift
  code=0
  "$PROGRAM" "$@" > out 2> err || code=$?
  [ "$code" = "$wanted" ] || { echo "$*: expected exit code $wanted, but got $code: $(cat err)"; exit 1; }
}

expect_count() {
  found=$(grep -c -- "$2" out || true)
  [ "$found" = "$1" ] || { echo "expected $1 lines with '$2', but found $found"; exit 1; }
}

# Prints a play of 300 characters and 200 scenes, with ten characters in each scene, for $1 actors.
epic() {
  awk -v actors="$1" 'BEGIN {
    print "sides left, right\nwalk left to right: 0:30"
    for (c = 0; c < 300; c++) {
      print "costume k" c ": on 1:00 off 0:40, with dresser on 0:03 off 0:02"
      print "character C" c ": k" c
    }
    for (a = 0; a < actors; a++) print "actor A" a ": anyone but C" a
    for (s = 0; s < 200; s++) {
      print "scene Scene " s
      for (i = 0; i < 10; i++) {
        printf "  C%d: %d:00 left to %d:%02d right\n", (s * 10 + i) % 300, s * 5, s * 5 + 3, (s + i * i) % 30
      }
    }
  }'
}

epic 20 > epic.play
expect_exit 0 epic.play
expect_count 2000 ' Scene [0-9]'

# There are far too many castings to rule out, so this one mustn't be called the most even.
expect_count 1 '^This is the most even casting found'

expect_exit 0 epic.play --margin most
expect_count 1 '^The margin is 1:00.$'

# Every role is fixed, so there's only one casting.
awk 'BEGIN { for (c = 0; c < 300; c++) print "cast A" (c + 1) % 20 ": C" c }' | cat epic.play - > fixed.play
expect_exit 0 fixed.play
expect_count 1 '^A1  .*  C0\*, C20\*, .*, C280\*$'
expect_count 1 '^No casting that works'

# These two are on stage together in six scenes.
echo 'cast A1: C298, C299' | cat epic.play - > clash.play
expect_exit 1 clash.play
expect_count 6 '^A1 is cast as C298 and C299.$'
expect_count 1 '^No number of actors would help, since these are fixed roles'

epic 8 > short.play
expect_exit 1 short.play
expect_count 200 '^== Scene '
expect_count 1 '^You need 2 more actors'

# The dresser now has all ten actors to change between each scene and the next.
expect_exit 0 short.play --hire 2
expect_count 1990 'WITH THE DRESSER'

# In each of 500 scenes, Anke's change is the less urgent, but can be over before Bo's begins.
awk 'BEGIN {
  print "sides left"
  for (k = 0; k < 2; k++) print "costume k" k ": on 4:00 off 2:00, with dresser on 0:20 off 0:10"
  print "character Guard: k0\ncharacter Thief: k0\nactor Anke: Guard\nactor Bo: Thief"
  for (s = 0; s < 500; s++) {
    print "scene Scene " s
    print "  Guard: " s "0:00 left to " s "1:00 left, in k" s % 2
    print "  Thief: " s "0:00 left to " s "5:00 left, in k" s % 2
    print "  Thief: " s "5:50 left to " s "9:00 left, in k" (s + 1) % 2
    print "  Guard: " s "6:00 left to " s "9:00 left, in k" (s + 1) % 2
  }
}' > idle.play
expect_exit 0 idle.play
expect_count 500 'WITH THE DRESSER.*, 4:30 to spare$'

# Thirty changes of 20 seconds don't fit in 9:59, but the search can only learn that by trying them.
awk 'BEGIN {
  print "sides left\nscene Finale"
  for (k = 0; k < 2; k++) print "costume k" k ": on 9:00 off 9:00, with dresser on 0:10 off 0:10"
  for (c = 0; c < 30; c++) {
    print "character C" c ": k0\nactor A" c ": C" c
    print "  C" c ": 0:00 left to 1:00 left\n  C" c ": 10:59 left to 12:00 left, in k1"
  }
}' > chorus.play
expect_exit 4 chorus.play
grep -q 'there may be one: try a larger --effort' err
expect_exit 4 chorus.play --margin most

# In 10:10 they fit with 0:10 to spare, and the search gives up on every margin that's wider.
sed 's/10:59/11:10/' chorus.play > roomier.play
expect_exit 0 roomier.play --margin most
expect_count 1 '^The margin is 0:10. A larger --effort might widen it.$'

# With a margin longer than the evening, none of the thirty can wait for the dresser.
expect_exit 1 roomier.play --margin 999:59:59
expect_count 1 '^Or run with --margin 0:10. A larger --effort might widen it.$'

# An easy play is answered at once, however much effort is allowed.
cat > duet.play <<'END'
sides left
costume coat: on 0:01 off 0:01
character Guard: coat
character Thief: coat
actor Anke: anyone
actor Bo: anyone
scene One
  Guard: 0:00 left to 1:00 left
  Thief: 2:00 left to 4:00 left
END
timeout 20 "$PROGRAM" duet.play --effort 1000000 > out || { echo "no plan for duet.play in 20 s"; exit 1; }
expect_count 1 '^No casting that works'

expect_exit 2 missing.play

# Sheets that couldn't be written aren't reported as a plan.
if [ -w /dev/full ]; then
  code=0
  printf 'sides left\ncostume k: on 0:01 off 0:01\ncharacter C: k\nactor A: C\nscene S\n  C: 0:00 left to 1:00 left\n' |
    "$PROGRAM" - > /dev/full 2> err || code=$?
  [ "$code" = 3 ] || { echo "expected exit code 3 for a full disk, but got $code: $(cat err)"; exit 1; }
fi
